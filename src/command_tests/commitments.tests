// Spreading commitments over their hours. Paying for them is in payments.tests.
import csv
import server/scenarios { CommandResult }
import ./harness { Files, owners_of_accounts, plan_files, refusal, totals }

// These cost 1.00 an hour, for 2 units.
const plans = """
  year,shop,2026-12-01,2027-12-01,8760,2
  ending,,2026-11-01,2026-12-02,744,2
  ended,shop,2025-01-01,2026-01-01,8760,2
  """

test "commitments are spread, and the report leads from the bill to the spread cost"
    with scenarios {
  lines = """
    2026-12-01,2027-12-01,prod,plans,,team=shop,8760,prepayment,year,
    2026-12-01,2027-01-01,prod,vm,,team=search,10,usage,year,1116
    2026-12-01,2026-12-02,prod,vm,,team=shop,0,,ending,12
    """
  expected = """
    Cloud costs for 2026-12

    Team         Direct  Shared  Unused prepaid   Total
    search       568.00    0.00            0.00  568.00
    shop           6.00    0.00          186.00  192.00

    All teams    574.00    0.00          186.00  760.00
    Unassigned     0.00    0.00           18.00   18.00
    Spread cost  574.00    0.00          204.00  778.00

    Unassigned  Lines  First line  Why
         18.00                     unused part of commitment "ending", which has no buyer

    Commitment  Buyer    Used  Unused  This month
    year        shop   558.00  186.00      744.00
    ending               6.00   18.00       24.00

    Billed                           8,770.00
    Less prepayments                -8,760.00
    Plus this month of commitments     768.00
    Spread cost                        778.00

    """
  expect plan_files(plans, lines).run() == CommandResult { stdout: expected }
}

// Each team and its total.
fn team_totals(files: Files) -> List<(Text, Text)> {
  csv.rows(files.run("--show csv").stdout, ',')[1..].map(row => (row[0], row[4]))
}

// In the next three tests, the commitment costs 1.00 a minute, for a unit a minute.
test "lines that change over in mid-hour can use all of a commitment" with scenarios {
  plan = "plan,buyer,2026-12-01,2026-12-01T02:00:00Z,120,60"
  lines = """
    2026-12-01T00:00:00Z,2026-12-01T00:50:00Z,,vm,,team=shop,0,,plan,50
    2026-12-01T00:50:00Z,2026-12-01T02:00:00Z,,vm,,team=search,0,,plan,70
    """
  expect team_totals(plan_files(plan, lines)) == [("search", "70.00"), ("shop", "50.00")]
}

test "a line that runs for the month's last minute isn't charged for the idle ones before it"
    with scenarios {
  plan = "plan,buyer,2026-12-31T23:00:00Z,2027-01-01T01:00:00Z,120,60"
  line = "2026-12-31T23:59:00Z,2027-01-01T01:00:00Z,,vm,,team=shop,0,,plan,61"
  expect team_totals(plan_files(plan, line)) == [("buyer", "59.00"), ("shop", "1.00")]
}

test "a line that ends at 23:59:59 fills its day" with scenarios {
  plan = "plan,buyer,2026-12-01,2026-12-02,1440,60"
  line = "2026-12-01,2026-12-01T{each("23:59:59", "23:59:59.999")}Z,,vm,,team=shop,0,,plan,1440"
  expect team_totals(plan_files(plan, line)) == [("shop", "1440.00")]
}

test "a line that runs into the next month has its cost here, and only this month's units"
    with scenarios {
  lines = """
    2026-12-31,2026-12-31T11:59:59Z,b,vm,,,0,,plan,12
    2026-12-31T23:30:00Z,2027-01-01T01:00:00Z,c,vm,,,2,,plan,1.5
    """
  owners = owners_of_accounts(["a", "b", "c"])
  run = Files { ..plan_files("plan,a,2026-12-31,2027-01-02,48,1", lines), owners }.run("--show csv")
  expect run.exit_code == 0 and run.stderr.contains("plan is due 48.00 up front")
  expect run.stdout
    == totals(["b,12.00,0.00,0.00,12.00,", "a,0.00,0.00,11.50,11.50,", "c,2.50,0.00,0.00,2.50,"])
}

test "an overdrawn hour costs only its price, which its users share" with scenarios {
  lines = """
    2026-12-01,2026-12-01T01:00:00Z,a,vm,,,0,,plan,6
    2026-12-01,2026-12-01T01:00:00Z,b,vm,,,0,,plan,2
    """
  owners = owners_of_accounts(["a", "b"])
  run = Files { ..plan_files("plan,,2026-11-01,2027-01-01,1464,1", lines), owners }.run(
    "--show csv"
  )
  expect run.exit_code == 0 and run.stderr.contains("draws more on plan than its units_per_hour")
  expect run.stdout == totals([
    "a,0.75,0.00,0.00,0.75,",
    "b,0.25,0.00,0.00,0.25,",
    `,0.00,0.00,743.00,743.00,"unused part of commitment ""plan"", which has no buyer"`,
  ])
}

test "a line that doesn't fit the commitments stops the report" with scenarios {
  for (cells, message) in [
    ("usage,other,1", "the commitment other isn't among the --commitments"),
    ("prepayment,other,", "the commitment other isn't among the --commitments"),
    ("usage,ended,1", "the line is outside the term of the commitment ended"),
    ("usage,year,", "usage needs both commitment and covered_units, or neither"),
    ("usage,,1", "usage needs both commitment and covered_units, or neither"),
    ("prepayment,,", "a prepayment needs a commitment, and no covered_units"),
    ("prepayment,year,1", "a prepayment needs a commitment, and no covered_units"),
    ("fee,other,", "the commitment other isn't among the --commitments"),
    ("fee,,", "a fee needs a commitment, and no covered_units"),
    ("fee,year,1", "a fee needs a commitment, and no covered_units"),
    ("usage,year,-1", `covered_units: expected 0 or more, but found "-1"`),
    ("upfront,year,", `kind: expected usage, prepayment or fee, but found "upfront"`),
  ] {
    expect plan_files(plans, "2026-12-01,2026-12-02,lab,vm,,,5,{cells}").run()
      == refusal("bill:2: {message}")
  }
}

test "units that are too many to count stop the report" with scenarios {
  line = "2026-12-01,2026-12-02,lab,vm,,,0,,year,5e18\n"
  expect plan_files(plans, "{line}{line}").run()
    == refusal("bill:3: the units that year covers add up to 10^19 or more")
}

test "a commitment that can't be understood stops the report" with scenarios {
  for (row, message) in [
    ("b,,2026-12-01,2026-12-01,1,1", "the term has to end after it starts"),
    (
      "b,,2026-12-01T00:30:00Z,2027-01-01,1,1",
      `start: expected a whole hour in UTC, but found "2026-12-01T00:30:00Z"`,
    ),
    (
      "b,,2026-12-01,2027-01-01,-1,1",
      `price: expected 0 or more in whole cents, below 10^15, but found "-1"`,
    ),
    ("b,,2026-12-01,2027-01-01,1,0", `units_per_hour: expected a number above 0, but found "0"`),
    (
      "b,,2026-12-01,2027-01-01T00:30:00Z,1,1",
      `end: expected a whole hour in UTC, but found "2027-01-01T00:30:00Z"`,
    ),
    (",,2026-12-01,2027-01-01,1,1", "commitment: can't be blank"),
    ("a,,2026-12-01,2027-01-01,1,1", "there's already a commitment named a"),
  ] {
    expect plan_files("a,,2026-01-01,2027-01-01,1,1\n{row}").run() == refusal("plans:3: {message}")
  }
}
