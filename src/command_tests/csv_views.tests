// --show csv and --show unassigned.
import csv
import server/scenarios { CommandResult }
import ./harness { Files, bill_header, list_header, plan_files, refusal, totals, web_plan }

const mixed_bill = """
  {bill_header}
  2026-12-01,2026-12-02,prod,vm,vm-1,team=shop,1200.50
  2026-12-01,2026-12-02,lab,vm,vm-2,team=search,0.0000125
  2026-11-01,2026-11-02,lab,vm,vm-2,team=search,9
  2026-12-01,2026-12-02,prod,db,=1+1,,-30
  """

const tie = `claimed equally by rules "search-tag" and "lab-account"`
const no_rule = `no rule: account "prod", service "db"`

test "the totals can be printed as CSV" with scenarios {
  expect csv.rows(Files { bill: mixed_bill }.run("--show csv").stdout, ',') == [
    ["team", "direct", "shared", "unused_prepaid", "total", "why_unassigned"],
    ["shop", "1200.50", "0.00", "0.00", "1200.50", ""],
    ["", "0.00", "0.00", "0.00", "0.00", tie],
    ["", "-30.00", "0.00", "0.00", "-30.00", no_rule],
  ]
}

test "spare cents go by name, and a name that looks like a formula is escaped" with scenarios {
  owners = "rule,owner,account\nrc,c,c\nrb,b,b\npay,@acme/pay,pay\n"
  bill = """
    {bill_header}
    2026-12-01,2027-01-01,c,vm,,,10.005
    2026-12-01,2027-01-01,b,vm,,,10.005
    2026-12-01,2027-01-01,pay,vm,,,10.005
    """
  expect Files { bill, owners }.run("--show csv") == CommandResult {
    stdout: totals([
      `"'@acme/pay","10.01","0.00","0.00","10.01",""`,
      "b,10.01,0.00,0.00,10.01,",
      "c,10.00,0.00,0.00,10.00,",
    ]),
  }
}

test "each unassigned line of the month can be listed" with scenarios {
  expect csv.rows(Files { bill: mixed_bill }.run("--show unassigned").stdout, ',') == [
    ["line", "account", "service", "resource", "tags", "cost", "covered_cost", "why_unassigned"],
    ["3", "lab", "vm", "vm-2", "team=search", "0.0000125", "0", tie],
    ["5", "prod", "db", "'=1+1", "", "-30", "0", no_rule],
  ]
}

test "a bad line ends the list of unassigned lines, which are numbered as in the file"
    with scenarios {
  bill = """
    {bill_header}
    2026-12-01,2026-12-02,prod,db,"two
    lines",,1

    2026-12-01,2026-12-02,prod,db,,,2
    2026-12-01,2026-12-02,prod,db,,,?
    2026-12-01,2026-12-02,prod,db,,,4
    """
  run = Files { bill }.run("--show unassigned")
  expect run.exit_code == 1 and run.stderr.starts_with("cloud-costs: bill:6: cost:")
  expect csv.rows(run.stdout, ',').map(row => row[0]) == ["line", "2", "5"]
}

test "the list has a header just when the first part can be opened" with scenarios {
  missing = refusal(`"gone": no such file or folder`)
  expect Files { bill: mixed_bill }.run("--show unassigned", bills: "gone bill") == missing
  expect Files {}.run("--show unassigned", bills: "bill gone")
    == CommandResult { ..missing, stdout: "{list_header}\n" }
  expect Files { bill: "" }.run("--show unassigned")
    == CommandResult { ..refusal("bill:1: expected a header row"), stdout: "{list_header}\n" }
}

test "the unassigned list has what covered lines cost, even if they started last month"
    with scenarios {
  lines = """
    2026-12-01,2027-01-01,prod,compute,vm-1,,0,usage,plan,600
    2026-11-30,2026-12-02,prod,compute,vm-2,,7,usage,plan,4
    2026-12-01,2027-01-01,prod,storage,b-1,,1.50,,,
    2026-11-30,2026-12-02,prod,storage,b-2,,9,,,
    """
  run = plan_files(web_plan, lines).run("--show unassigned")
  expect run.exit_code == 0
  expect run.stdout.lines() == [
    list_header,
    `2,prod,compute,vm-1,,0,600,"no rule: account ""prod"", service ""compute"""`,
    `3,prod,compute,vm-2,,0,2,"no rule: account ""prod"", service ""compute"""`,
    `4,prod,storage,b-1,,1.5,0,"no rule: account ""prod"", service ""storage"""`,
  ]
}

test "a covered cost is for the units in the month, to six places" with scenarios {
  owners = """
    rule,owner,account,service,tags
    web-tag,web,,,team=web
    lab,research,lab,,
    gpus,vision,,gpu,
    """
  lines = """
    2026-12-01,2027-02-01,prod,plans,,,1000,prepayment,plan,
    2026-12-31,2027-01-02,lab,gpu,vm-1,,0.25,usage,plan,20
    2026-12-05T09:00:00Z,2026-12-05T10:00:00Z,prod,compute,vm-2,,0,usage,plan,2
    2026-12-01,2027-01-01,prod,compute,vm-3,team=web,0,usage,plan,744
    """
  files = Files { ..plan_files("plan,web,2026-12-01,2027-02-01,1000,3", lines), owners }
  run = files.run("--show unassigned")
  expect run.exit_code == 0
  expect run.stdout.lines() == [
    list_header,
    `3,lab,gpu,vm-1,,0.25,2.240143,"claimed equally by rules ""lab"" and ""gpus"""`,
    `4,prod,compute,vm-2,,0,0.448029,"no rule: account ""prod"", service ""compute"""`,
  ]
}

test "an overdrawn hour doesn't lower a covered cost" with scenarios {
  line = "2026-12-01T00:00:00Z,2026-12-01T01:00:00Z,prod,compute,vm-1,,0,usage,plan,2.5"
  run = plan_files(web_plan, line).run("--show unassigned")
  expect run.exit_code == 0 and run.stderr.contains("draws more on plan than its units_per_hour")
  expect run.stdout.lines()
    == [list_header, `2,prod,compute,vm-1,,0,2.5,"no rule: account ""prod"", service ""compute"""`]
}

test "a covered cost is exact at the edges" with scenarios {
  first_hour = "2026-12-01,2026-12-01T01:00:00Z"

  // The commitment's term, price and units_per_hour, the line's period and units, and what's
  // listed.
  cases: List<(Text, Text, Text, List<Text>)> = [
    ("{first_hour},1,1", first_hour, "0.0000005", ["7,0.000001"]),
    ("{first_hour},1,1", first_hour, "0.000000499999999999", ["7,0"]),
    ("{first_hour},1,1", first_hour, "0", ["7,0"]),
    ("{first_hour},1e14,1e-18", first_hour, "9e18", ["7,9{"0".repeat(50)}"]),
    // This month's line, whose units are all next month's.
    ("2027-01-01,2027-01-02,24,1", "2026-12-31,2027-01-02", "24", ["7,0"]),
    // Last month's line is listed for its units here, even free ones, and not without any.
    ("2026-11-01,2027-01-01,0,1", "2026-11-30,2026-12-02", "4", ["0,0"]),
    ("2026-11-01,2027-01-01,1464,1", "2026-11-30,2026-12-02", "0", []),
    ("2026-11-01,2026-12-01,720,1", "2026-11-30,2026-12-02", "4", []),
  ]
  for (plan, period, units, listed) in cases {
    files = plan_files("plan,web,{plan}", "{period},prod,vm,,,7,,plan,{units}")
    run = files.run("--show unassigned")
    expect run.exit_code == 0
    expect csv.rows(run.stdout, ',')[1..].map(row => row[5..7].join(",")) == listed
  }
}
