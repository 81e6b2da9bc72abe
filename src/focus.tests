import server/scenarios { CommandResult, run_command, write_file }
import ./main

fn pairs(text: Str) -> List<(Text, Text)> { parse_tags(text).map(tag => (tag.key, tag.value)) }

test "tags keep their order, and their values as written" {
  expect pairs("") == [] and pairs("\{ }") == []
  expect pairs(`{"z": 1.50, "y": -1E3, "x": true, "w": false, "v": null, "u": "NULL"}`)
    == [("z", "1.50"), ("y", "-1E3"), ("x", "true"), ("w", "false"), ("v", ""), ("u", "NULL")]
  expect pairs(`{"a=b;c": "d;e=f"}`) == [("a=b;c", "d;e=f")]
  expect pairs(`{" team ": " a ", "team": "b"}`) == [("team", "a"), ("team", "b")]
}

test "tags that are nested, or aren't a JSON object, are refused" {
  text = each(
    `{"a": {}}`,
    `{"a": 1, "b": []}`,
    `{"a": [1], "a": 1}`,
    "[]",
    "1",
    `"a"`,
    "a=b",
    `{"a": 1`,
    `{} {}`,
  )
  expect read_tags(text) is none
}

test "a time may leave out its zone or its seconds, but only in FOCUS's two forms" {
  for text in ["2026-12-01 09:30:00", "2026-12-01T09:30Z", "2026-12-01T10:30:00+01:00"] {
    expect time.parse("2026-12-01T09:30:00Z") == parse_time("start", text)
  }

  expect parse_time("start", "2026-12-01") == parse_time("start", "2026-12-01 00:00:00")
  for text in [
    "2026-12-01T09:30:00",
    "2026-12-01 09:30",
    "2026-12-01 09:30+01",
    "2026-02-30 09:30:00",
    "2026-12-01T24:30Z",
  ] {
    expect parse_time("start", text) fails sheet.Mistake { .. }
  }
}

const owners = """
  rule,owner,tags
  web-tag,web,team=web
  log-tag,logging,app=logging
  centre,search,centre=42;live=true
  """

const header = "ChargePeriodStart,ChargePeriodEnd,SubAccountId,ServiceName,ResourceId,Tags,BilledCost,BillingCurrency,ChargeCategory"
const own_header = "start,end,account,service,resource,tags,cost"
const december = "2026-12-01T00:00:00Z,2027-01-01T00:00:00Z"
const web = `"{""team"":""web""}"`
const options = "--month 2026-12 --owners owners.csv"

fn with_tool(scene: fn()) {
  scenarios.run(main.main, autostart: false, files: [("owners.csv", owners)], scene)
}

fn refusal(message: Str) -> CommandResult {
  CommandResult { exit_code: 1, stderr: "cloud-costs: {message}\n" }
}

test "a FOCUS bill's rows go to their owners" with scenarios {
  bill = """
    {header},EffectiveCost
    2026-12-01 00:00:00,2026-12-02 00:00:00,prod,compute,vm-1,"\{""team"": ""w\\u0065b"", ""old"": null}",100.5,USD,Usage,1
    2026-12-01T09:00Z,2026-12-01T10:00Z,prod,database,db-1,"\{""centre"":42,""live"":true}",40,USD,Purchase,1
    {december},prod,storage,b-1,"\{""memo"":""x;team=web""}",7,USD,Usage,1
    {december},prod,compute,null,{web},-10,USD,Credit,1
    {december},NULL,tax,NULL,NULL,8,USD,Tax,1
    """
  with_tool(() => {
    run = run_command("- {options} --show csv", input: bill)
    expect run.exit_code == 0 and run.stderr == ""
    expect run.stdout.lines() == [
      "team,direct,shared,unused_prepaid,total,why_unassigned",
      "web,90.50,0.00,0.00,90.50,",
      "search,40.00,0.00,0.00,40.00,",
      `,8.00,0.00,0.00,8.00,"no rule: account """", service ""tax"""`,
      `,7.00,0.00,0.00,7.00,"no rule: account ""prod"", service ""storage"""`,
    ]
  })
}

test "NULL is blank in FOCUS, but a bill that has cost isn't FOCUS" with scenarios {
  with_tool(() => {
    write_file(
      "a",
      "{header.replace(",", " , ")}\n{december}, NULL ,null,Null,NULL,1,NULL,Adjustment",
    )
    write_file("b", "{own_header},BilledCost,currency\n{december},NULL,null,NULL,,2,9,EUR")
    write_file("c", "{header}\n{december},a,b,NULL,null,3,null,Usage")
    list = csv.rows(run_command("a b c {options} --show unassigned").stdout, ',')
    expect list[1..].map(row => row[..6].join(","))
      == ["a:2,,,Null,,1", "b:2,NULL,null,NULL,,2", "c:2,a,b,,,3"]

    write_file("b", "{own_header},BilledCost\n2026-12-01T09:00Z,2026-12-02,,,,,2,9")
    expect run_command("b {options}") == refusal(
      `b:2: start: expected 2026-12-01 or 2026-12-01T09:00:00Z, but found "2026-12-01T09:00Z"`
    )
  })
}

test "a FOCUS row that can't be understood stops the report" with scenarios {
  with_tool(() => {
    write_file("part1.csv", "{header}\n{december},prod,compute,vm-1,{web},5,USD,Usage")
    for (rest, message) in [
      (",5,EUR,Usage", `BillingCurrency: expected USD, as on earlier lines, but found "EUR"`),
      (",NULL,USD,Usage", `BilledCost: expected a number below 10^19, such as 12.50, but found ""`),
      ("a=b,5,USD,Usage", `Tags: expected a JSON object with nothing nested, but found "a=b"`),
      (
        ",5,USD,usage",
        `ChargeCategory: expected Usage, Purchase, Tax, Credit or Adjustment, but found "usage"`,
      ),
      (
        ",5,USD,NULL",
        `ChargeCategory: expected Usage, Purchase, Tax, Credit or Adjustment, but found ""`,
      ),
    ] {
      write_file("part2.csv", "{header}\n{december},prod,compute,vm-1,{rest}")
      expect run_command("part1.csv part2.csv {options} --show csv")
        == refusal("part2.csv:2: {message}")
    }
  })
}

test "a FOCUS column that's missing, or only looks right, is refused" with scenarios {
  with_tool(() => {
    for column in header.split(',') {
      if column == "BilledCost" { continue }  // Without that, it isn't FOCUS.
      expect run_command("- {options}", input: header.replace(column, "Other"))
        == refusal("standard input:1: the column \"{column}\" is missing")
      lookalike = column.lower_ascii()
      expect run_command("- {options}", input: header.replace(column, lookalike))
        == refusal("standard input:1: the column \"{lookalike}\" has to be written \"{column}\"")
    }
  })
}

const optional =
  "ChargeFrequency,CommitmentDiscountId,CommitmentDiscountStatus,CommitmentDiscountQuantity"

const plans_header = "commitment,buyer,start,end,price,units_per_hour,upfront"
const monthly_plan = "plan,logging,2026-06-01,2027-06-01,8760,1,0"

test "a lookalike of an optional FOCUS column is refused" with scenarios {
  with_tool(() => {
    for column in optional.split(',') {
      lookalike = column.lower_ascii()
      expect run_command("- {options}", input: "{header},{lookalike}")
        == refusal("standard input:1: the column \"{lookalike}\" has to be written \"{column}\"")
    }
  })
}

test "an export in parts has a commitment that's paid for both up front and monthly"
    with scenarios {
  first = """
    {header},{optional}
    2026-12-01T00:00:00Z,2027-12-01T00:00:00Z,prod,plans,plan,{web},8760,USD,Purchase,One-Time,plan,NULL,8760
    {december},prod,plans,plan,{web},744,USD,Purchase,Recurring,plan,NULL,744
    {december},prod,compute,vm-1,{web},0,USD,Usage,Usage-Based,plan,Used,558
    """
  second = """
    {header},{optional}
    {december},prod,plans,plan,{web},0,USD,Usage,Usage-Based,plan,Unused,186
    {december},prod,tax,NULL,\{},50,USD,Tax,One-Time,plan,NULL,NULL
    {december},prod,storage,logs,"\{""app"":""logging""}",400,USD,Usage,Usage-Based,NULL,NULL,NULL
    """
  expected = """
    Cloud costs for 2026-12

    Team           Direct  Shared  Unused prepaid     Total
    web          1,116.00  100.00           93.00  1,309.00
    search           0.00  300.00          279.00    579.00

    All teams    1,116.00  400.00          372.00  1,888.00
    Unassigned      50.00    0.00            0.00     50.00
    Spread cost  1,166.00  400.00          372.00  1,938.00

    Unassigned  Lines  First line  Why
         50.00      1    p2.csv:3  no rule: account "prod", service "tax"

    Platform  Paid for by  Shared  Unused prepaid
    logging   search       300.00          279.00
    logging   web          100.00           93.00

    Commitment  Buyer        Used  Unused  This month
    plan        logging  1,116.00  372.00    1,488.00

    Billed                           9,954.00
    Less prepayments                -8,760.00
    Less commitment fees              -744.00
    Plus this month of commitments   1,488.00
    Spread cost                      1,938.00

    """
  with_tool(() => {
    write_file("p1.csv", first)
    write_file("p2.csv", second)
    write_file("plans", "{plans_header}\nplan,logging,2026-12-01,2027-12-01,17520,1,8760")
    write_file("usage", "platform,user,amount\nlogging,web,1\nlogging,search,3")
    expect run_command("p1.csv p2.csv {options} --commitments plans --usage usage")
      == CommandResult { stdout: expected }
  })
}

test "the list has lines of both formats, and no fee or unused commitment" with scenarios {
  backward = """
    {"{header},{optional}".split(',').list().reversed().join(",")}
    144,Unused,plan,Usage-Based,Usage,USD,0,,plan,plans,lab,2027-01-01T00:00:00Z,2026-12-01T00:00:00Z
    600,Used,plan,Usage-Based,Usage,USD,0,\{},vm-2,compute,lab,2027-01-01T00:00:00Z,2026-12-01T00:00:00Z
    ,,plan,Recurring,Purchase,USD,744,,plan,plans,lab,2027-01-01T00:00:00Z,2026-12-01T00:00:00Z
    """
  with_tool(() => {
    write_file("part1.csv", "{own_header}\n{december},prod,storage,b-1,,1.50")
    write_file("part2.csv", backward)
    write_file("plans", "{plans_header}\n{monthly_plan}")
    run = run_command("part1.csv part2.csv {options} --commitments plans --show unassigned")
    expect run.exit_code == 0 and run.stderr == ""
    expect run.stdout.lines() == [
      "line,account,service,resource,tags,cost,covered_cost,why_unassigned",
      `part1.csv:2,prod,storage,b-1,,1.5,0,"no rule: account ""prod"", service ""storage"""`,
      `part2.csv:3,lab,compute,vm-2,,0,600,"no rule: account ""lab"", service ""compute"""`,
    ]
  })
}

// The bill has web's use of the plan for half of the month, and then `row`.
fn run_with_row(row: Str, view: Str = "csv") -> CommandResult {
  used = "2026-12-01,2026-12-16,prod,compute,vm-1,{web},0,USD,Usage,Usage-Based,plan,Used,300"
  write_file("bill.csv", "{header},{optional}\n{used}\n{row}")
  write_file("plans", "{plans_header}\n{monthly_plan}\nended,web,2025-01-01,2026-01-01,1,1,")
  run_command("bill.csv {options} --commitments plans --show {view}")
}

test "a row that names a commitment, and fits none of its kinds, stops the report" with scenarios {
  unknown = "the commitment other isn't among the --commitments"
  cases: List<(Text, Text)> = [
    (
      "144,USD,Usage,Usage-Based,plan,Unused,144",
      `BilledCost: expected 0 for unused commitment, but found "144"`,
    ),
    (
      "-1e-9,USD,Usage,,plan,Unused,",
      `BilledCost: expected 0 for unused commitment, but found "-1e-9"`,
    ),
    (
      "0,USD,Usage,,plan,Used,NULL",
      `CommitmentDiscountQuantity: expected a number below 10^19, such as 12.50, but found ""`,
    ),
    ("0,USD,Usage,,plan,Used,-1", `CommitmentDiscountQuantity: expected 0 or more, but found "-1"`),
    (
      "0,USD,Usage,Recurring,plan,NULL,1",
      `CommitmentDiscountStatus: expected Used or Unused, but found ""`,
    ),
    (
      "1,USD,Purchase,Usage-Based,plan,Used,1",
      `ChargeFrequency: expected One-Time or Recurring, but found "Usage-Based"`,
    ),
    ("1,USD,Purchase,NULL,plan,,", `ChargeFrequency: expected One-Time or Recurring, but found ""`),
    ("0,USD,Usage,,other,Used,1", unknown),
    ("0,USD,Usage,,other,Unused,1", unknown),
    ("1,USD,Purchase,One-Time,other,,", unknown),
    ("1,USD,Purchase,Recurring,other,,", unknown),
  ]
  with_tool(() => {
    for (rest, message) in cases {
      expect run_with_row("{december},prod,plans,plan,{web},{rest}")
        == refusal("bill.csv:3: {message}")
    }
  })
}

test "used or unused commitment that names none is refused, in any month and at any cost"
    with scenarios {
  period = each<Str>(december, "2026-11-01,2026-12-01", "2027-01-01,2027-02-01")
  row = "{period},web,plans,NULL,{web},{each(300, 0, -1)},USD,Usage"
  (status, expected) = each(("Used", "was used"), ("Unused", "went unused"))
  message = "CommitmentDiscountId: expected the commitment that {expected}, but found \"\""
  with_tool(() => {
    for blank in ["NULL", "null", ""] {
      expect run_with_row("{row},Usage-Based,{blank},{status},300")
        == refusal("bill.csv:3: {message}")
    }

    for written in [" {status} ", status.lower_ascii(), status.upper_ascii()] {
      expect run_command("- {options}", input: "{header},CommitmentDiscountStatus\n{row},{written}")
        == refusal("standard input:2: {message}")
    }
  })
}

test "a row that used a commitment and names none is refused, as is one that's unused in lower case"
    with scenarios {
  (row, expected) = each(
    ("{december},b,vm,NULL,NULL,0,USD,Usage,Usage-Based,NULL,Used,372", "was used"),
    ("2026-11-01,2026-12-01,b,plans,NULL,NULL,50,USD,Usage,,NULL,unused,50", "went unused"),
  )
  message = "CommitmentDiscountId: expected the commitment that {expected}, but found \"\""
  with_tool(() => { expect run_with_row(row) == refusal("bill.csv:3: {message}") })
}

test "any other row is an ordinary line, whatever it says of commitments" with scenarios {
  rest = each(
    "Tax,One-Time,other,,",
    "Credit,Recurring,plan,Used,9",
    "Adjustment,,plan,Unused,x",
    "Usage,,NULL,NULL,9",
    "Tax,,NULL,Used,9",
    "Purchase,,,Unused,9",
    "Credit,,NULL,Unused,9",
    "Purchase,Recurring,null,,",
  )
  with_tool(() => {
    run = run_with_row("{december},prod,plans,plan,{web},5,USD,{rest}")
    expect run.stdout.lines()[1..]
      == ["logging,0.00,0.00,444.00,444.00,", "web,305.00,0.00,0.00,305.00,"]
  })
}

test "a row for unused commitment changes no figure, list or warning" with scenarios {
  view = each("report", "csv", "unassigned")
  with_tool(() => {
    without = run_with_row("", view)
    expect without.exit_code == 0 and without.stderr.contains("doesn't span the month")
    for row in [
      "2026-12-16,2027-01-01,prod,plans,plan,{web},0,USD,Usage,,plan,Unused,384",
      "{december},prod,plans,plan,,-0.00,USD,Usage,,plan,Unused,NULL",
      "{december},prod,plans,plan,,0,USD,Usage,,ended,Unused,1",
      "2026-11-01,2026-12-01,prod,plans,plan,{web},0,USD,Usage,,other,Unused,1",
    ] {
      expect run_with_row(row, view) == without
    }
  })
}

test "rows for unused commitment are passed over in looking for a part's first line"
    with scenarios {
  unused = "{header},{optional}\n{december},prod,plans,plan,,0,USD,Usage,,plan,Unused,1\n"
  with_tool(() => {
    write_file("plans", "{plans_header}\n{monthly_plan}")
    write_file("a", "{unused}{december},prod,vm,NULL,{web},5,USD,Usage,,,,")
    write_file("b", "{unused}{december},prod,vm,NULL,{web},6,USD,Usage,,,,")
    write_file("c", unused)
    write_file("d", "{own_header}\n{december},prod,vm,,team=web,6")
    warnings = run_command("a b c d {options} --commitments plans").stderr.lines()
    expect warnings.filter(warning => warning.contains("copy"))
      == ["cloud-costs: warning: d begins with the same line as b, so check that it isn't a copy"]
  })
}

test "a late correction's cost is warned of, and charged when its month is run with both bills"
    with scenarios {
  november = "2026-11-01,2026-12-01,a,vm,NULL,{web}"
  bill = """
    {header}
    {december},a,vm,NULL,{web},100,USD,Usage
    {november},5000.004,USD,Usage
    2026-10-01,2026-11-01,b,vm,NULL,NULL,-199.996,USD,Credit
    """
  with_tool(() => {
    write_file("dec", bill)
    run = run_command("dec {options} --show csv")
    expect run.exit_code == 0 and run.stdout.lines()[1..] == ["web,100.00,0.00,0.00,100.00,"]
    expect run.stderr
      == "cloud-costs: warning: left out 2 lines of other months, costing 4,800.01\n"

    write_file("nov", "{header}\n{november},70,USD,Usage")
    again = run_command("nov dec --month 2026-11 --owners owners.csv --show csv")
    expect again.exit_code == 0 and again.stdout.lines()[1..] == ["web,5070.00,0.00,0.00,5070.00,"]
  })
}
