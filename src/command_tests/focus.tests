// A bill in FOCUS.
import csv
import server/scenarios { CommandResult }
import ./harness {
  Files, bill_header, december, focus_commitment_columns, focus_header, full_focus_header,
  full_plans_header, list_header, monthly_plan, refusal, totals, usage_header, web_json,
}

test "a FOCUS bill's rows go to their owners" with scenarios {
  owners = "rule,owner,tags\nweb-tag,web,team=web\ncentre,search,centre=42;live=true"
  bill = """
    {focus_header},EffectiveCost
    2026-12-01 00:00:00,2026-12-02 00:00:00,prod,compute,vm-1,"\{""team"": ""w\\u0065b"", ""old"": null}",100.5,USD,Usage,1
    2026-12-01T09:00Z,2026-12-01T10:00Z,prod,database,db-1,"\{""centre"":42,""live"":true}",40,USD,Purchase,1
    {december},prod,storage,b-1,"\{""memo"":""x;team=web""}",7,USD,Usage,1
    {december},prod,compute,null,{web_json},-10,USD,Credit,1
    {december},NULL,tax,NULL,NULL,8,USD,Tax,1
    """
  expect Files { owners }.run("--show csv", bills: "-", input: bill) == CommandResult {
    stdout: totals([
      "web,90.50,0.00,0.00,90.50,",
      "search,40.00,0.00,0.00,40.00,",
      `,8.00,0.00,0.00,8.00,"no rule: account """", service ""tax"""`,
      `,7.00,0.00,0.00,7.00,"no rule: account ""prod"", service ""storage"""`,
    ]),
  }
}

test "NULL is blank in FOCUS, but a bill that has cost isn't FOCUS" with scenarios {
  a = "{focus_header.replace(",", " , ")}\n{december}, NULL ,null,Null,NULL,1,NULL,Adjustment"
  b = "{bill_header},BilledCost,currency\n{december},NULL,null,NULL,,2,9,EUR"
  c = "{focus_header}\n{december},a,b,NULL,null,3,null,Usage"
  run = Files { others: [("a", a), ("b", b), ("c", c)] }.run("--show unassigned", bills: "a b c")
  expect csv.rows(run.stdout, ',')[1..].map(row => row[..6].join(","))
    == ["a:2,,,Null,,1", "b:2,NULL,null,NULL,,2", "c:2,a,b,,,3"]

  bill = "{bill_header},BilledCost\n2026-12-01T09:00Z,2026-12-02,,,,,2,9"
  expect Files { bill }.run() == refusal(
    `bill:2: start: expected 2026-12-01 or 2026-12-01T09:00:00Z, but found "2026-12-01T09:00Z"`
  )
}

test "a FOCUS row that can't be understood stops the report" with scenarios {
  first = "{focus_header}\n{december},prod,compute,vm-1,{web_json},5,USD,Usage"
  for (rest, message) in [
    (",5,EUR,Usage", `BillingCurrency: expected USD, as on earlier lines, but found "EUR"`),
    (",NULL,USD,Usage", `BilledCost: expected a number below 10^19, such as 12.50, but found ""`),
    ("a=b,5,USD,Usage", `Tags: expected a JSON object with nothing nested, but found "a=b"`),
    (
      ",5,USD,usage",
      `ChargeCategory: expected Usage, Purchase, Tax, Credit or Adjustment, but found "usage"`,
    ),
    (
      ",5,USD,NULL",
      `ChargeCategory: expected Usage, Purchase, Tax, Credit or Adjustment, but found ""`,
    ),
  ] {
    second = "{focus_header}\n{december},prod,compute,vm-1,{rest}"
    files = Files { others: [("part1.csv", first), ("part2.csv", second)] }
    expect files.run("--show csv", bills: "part1.csv part2.csv")
      == refusal("part2.csv:2: {message}")
  }
}

test "a FOCUS column that's missing, or only looks right, is refused" with scenarios {
  for column in focus_header.split(',') {
    if column == "BilledCost" { continue }  // Without that, it isn't FOCUS.
    expect Files { bill: focus_header.replace(column, "Other") }.run()
      == refusal("bill:1: the column \"{column}\" is missing")
    lookalike = column.lower_ascii()
    expect Files { bill: focus_header.replace(column, lookalike) }.run()
      == refusal("bill:1: the column \"{lookalike}\" has to be written \"{column}\"")
  }
}

test "a lookalike of an optional FOCUS column is refused" with scenarios {
  for column in focus_commitment_columns.split(',') {
    lookalike = column.lower_ascii()
    expect Files { bill: "{focus_header},{lookalike}" }.run()
      == refusal("bill:1: the column \"{lookalike}\" has to be written \"{column}\"")
  }
}

test "an export in parts has a commitment that's paid for both up front and monthly"
    with scenarios {
  first = """
    {full_focus_header}
    2026-12-01T00:00:00Z,2027-12-01T00:00:00Z,prod,plans,plan,{web_json},8760,USD,Purchase,One-Time,plan,NULL,8760
    {december},prod,plans,plan,{web_json},744,USD,Purchase,Recurring,plan,NULL,744
    {december},prod,compute,vm-1,{web_json},0,USD,Usage,Usage-Based,plan,Used,558
    """
  second = """
    {full_focus_header}
    {december},prod,plans,plan,{web_json},0,USD,Usage,Usage-Based,plan,Unused,186
    {december},prod,tax,NULL,\{},50,USD,Tax,One-Time,plan,NULL,NULL
    {december},prod,storage,logs,"\{""app"":""logging""}",400,USD,Usage,Usage-Based,NULL,NULL,NULL
    """
  expected = """
    Cloud costs for 2026-12

    Team           Direct  Shared  Unused prepaid     Total
    web          1,116.00  100.00           93.00  1,309.00
    search           0.00  300.00          279.00    579.00

    All teams    1,116.00  400.00          372.00  1,888.00
    Unassigned      50.00    0.00            0.00     50.00
    Spread cost  1,166.00  400.00          372.00  1,938.00

    Unassigned  Lines  First line  Why
         50.00      1    p2.csv:3  no rule: account "prod", service "tax"

    Platform  Paid for by  Shared  Unused prepaid
    logging   search       300.00          279.00
    logging   web          100.00           93.00

    Commitment  Buyer        Used  Unused  This month
    plan        logging  1,116.00  372.00    1,488.00

    Billed                           9,954.00
    Less prepayments                -8,760.00
    Less commitment fees              -744.00
    Plus this month of commitments   1,488.00
    Spread cost                      1,938.00

    """
  files = Files {
    plans: "{full_plans_header}\nplan,logging,2026-12-01,2027-12-01,17520,1,8760",
    usage: "{usage_header}\nlogging,web,1\nlogging,search,3",
    others: [("p1.csv", first), ("p2.csv", second)],
  }

  expect files.run(bills: "p1.csv p2.csv") == CommandResult { stdout: expected }
}

test "the list has lines of both formats, and no fee or unused commitment" with scenarios {
  own = "{bill_header}\n{december},prod,storage,b-1,,1.50"
  backward = """
    {full_focus_header.split(',').list().reversed().join(",")}
    144,Unused,plan,Usage-Based,Usage,USD,0,,plan,plans,dev,2027-01-01T00:00:00Z,2026-12-01T00:00:00Z
    600,Used,plan,Usage-Based,Usage,USD,0,\{},vm-2,compute,dev,2027-01-01T00:00:00Z,2026-12-01T00:00:00Z
    ,,plan,Recurring,Purchase,USD,744,,plan,plans,dev,2027-01-01T00:00:00Z,2026-12-01T00:00:00Z
    """
  files = Files {
    plans: "{full_plans_header}\n{monthly_plan}",
    others: [("part1.csv", own), ("part2.csv", backward)],
  }

  run = files.run("--show unassigned", bills: "part1.csv part2.csv")
  expect run.exit_code == 0 and run.stderr == ""
  expect run.stdout.lines() == [
    list_header,
    `part1.csv:2,prod,storage,b-1,,1.5,0,"no rule: account ""prod"", service ""storage"""`,
    `part2.csv:3,dev,compute,vm-2,,0,600,"no rule: account ""dev"", service ""compute"""`,
  ]
}

// The bill has web's use of the plan for half of the month, and then `row`.
fn ending_with(row: Str) -> Files {
  used = "2026-12-01,2026-12-16,prod,compute,vm-1,{web_json},0,USD,Usage,Usage-Based,plan,Used,300"
  Files {
    bill: "{full_focus_header}\n{used}\n{row}",
    plans: "{full_plans_header}\n{monthly_plan}\nended,web,2025-01-01,2026-01-01,1,1,",
  }
}

test "a row that names a commitment, and fits none of its kinds, stops the report" with scenarios {
  unknown = "the commitment other isn't among the --commitments"
  cases: List<(Text, Text)> = [
    (
      "144,USD,Usage,Usage-Based,plan,Unused,144",
      `BilledCost: expected 0 for unused commitment, but found "144"`,
    ),
    (
      "-1e-9,USD,Usage,,plan,Unused,",
      `BilledCost: expected 0 for unused commitment, but found "-1e-9"`,
    ),
    (
      "0,USD,Usage,,plan,Used,NULL",
      `CommitmentDiscountQuantity: expected a number below 10^19, such as 12.50, but found ""`,
    ),
    ("0,USD,Usage,,plan,Used,-1", `CommitmentDiscountQuantity: expected 0 or more, but found "-1"`),
    (
      "0,USD,Usage,Recurring,plan,NULL,1",
      `CommitmentDiscountStatus: expected Used or Unused, but found ""`,
    ),
    (
      "1,USD,Purchase,Usage-Based,plan,Used,1",
      `ChargeFrequency: expected One-Time or Recurring, but found "Usage-Based"`,
    ),
    ("1,USD,Purchase,NULL,plan,,", `ChargeFrequency: expected One-Time or Recurring, but found ""`),
    ("0,USD,Usage,,other,Used,1", unknown),
    ("0,USD,Usage,,other,Unused,1", unknown),
    ("1,USD,Purchase,One-Time,other,,", unknown),
    ("1,USD,Purchase,Recurring,other,,", unknown),
  ]
  for (rest, message) in cases {
    expect ending_with("{december},prod,plans,plan,{web_json},{rest}").run()
      == refusal("bill:3: {message}")
  }
}

test "used or unused commitment that names none is refused, in any month or capitals, at any cost"
    with scenarios {
  period = each<Str>(december, "2026-11-01,2026-12-01", "2027-01-01,2027-02-01")
  row = "{period},web,plans,NULL,{web_json},{each(300, 0, -1)},USD,Usage"
  (status, expected) = each(("Used", "was used"), ("Unused", "went unused"))
  message = "CommitmentDiscountId: expected the commitment that {expected}, but found \"\""
  for written in [Text(status), " {status} ", status.lower_ascii(), status.upper_ascii()] {
    for blank in ["NULL", "null", ""] {
      expect ending_with("{row},Usage-Based,{blank},{written},300").run()
        == refusal("bill:3: {message}")
    }

    // A bill with no column for the id is no different.
    expect Files { bill: "{focus_header},CommitmentDiscountStatus\n{row},{written}" }.run()
      == refusal("bill:2: {message}")
  }
}

test "any other row is an ordinary line, whatever it says of commitments" with scenarios {
  rest = each(
    "Tax,One-Time,other,,",
    "Credit,Recurring,plan,Used,9",
    "Adjustment,,plan,Unused,x",
    "Usage,,NULL,NULL,9",
    "Tax,,NULL,Used,9",
    "Purchase,,,Unused,9",
    "Credit,,NULL,Unused,9",
    "Purchase,Recurring,null,,",
  )
  expect ending_with("{december},prod,plans,plan,{web_json},5,USD,{rest}").run("--show csv").stdout
    == totals(["logging,0.00,0.00,444.00,444.00,", "web,305.00,0.00,0.00,305.00,"])
}

test "a row for unused commitment changes no figure, list or warning" with scenarios {
  options = "--show {each("report", "csv", "unassigned")}"
  without = ending_with("").run(options)
  expect without.exit_code == 0 and without.stderr.contains("doesn't span the month")
  for row in [
    "2026-12-16,2027-01-01,prod,plans,plan,{web_json},0,USD,Usage,,plan,Unused,384",
    "{december},prod,plans,plan,,-0.00,USD,Usage,,plan,Unused,NULL",
    "{december},prod,plans,plan,,0,USD,Usage,,ended,Unused,1",
    "2026-11-01,2026-12-01,prod,plans,plan,{web_json},0,USD,Usage,,other,Unused,1",
  ] {
    expect ending_with(row).run(options) == without
  }
}
