// --overhead.
import server/scenarios { CommandResult }
import ./harness {
  Files, bill_header, december, full_focus_header, full_plans_header, owners_of_accounts,
  plan_files, totals, usage_header, wrong_command,
}

const owners = owners_of_accounts(["web", "data", "ml", "logs"]) + "payer,central,payer"

// Each of the bill's lines is an account, a service and a cost.
fn spending(lines: [(Str, Str, Str)], usage_rows: Str? = none) -> Files {
  var bill = "{bill_header}\n"
  for (account, service, cost) in lines { bill += "{december},{account},{service},,,{cost}\n" }
  Files { bill, owners, usage: usage_rows.map(rows => "{usage_header}\n{rows}") }
}

const as_csv = "--overhead central --show csv"
const stray_row = `,500.00,0.00,0.00,500.00,"no rule: account ""stray"", service ""vm"""`

test "the overhead goes to the teams by their totals, and not to what's unassigned" with scenarios {
  files = spending([
    ("web", "vm", "600"),
    ("data", "db", "300"),
    ("ml", "gpu", "100"),
    ("payer", "support", "80"),
    ("payer", "tax", "20"),
    ("stray", "vm", "500"),
  ])
  expect files.run(as_csv) == CommandResult {
    stdout: totals([
      "web,600.00,60.00,0.00,660.00,",
      "data,300.00,30.00,0.00,330.00,",
      "ml,100.00,10.00,0.00,110.00,",
      stray_row,
    ]),
  }
}

test "a team's total includes its platforms and its unused commitment" with scenarios {
  bill = """
    {full_focus_header}
    {december},payer,plans,NULL,NULL,744,USD,Purchase,Recurring,plan,NULL,NULL
    {december},web,vm,NULL,NULL,156,USD,Usage,Usage-Based,plan,Used,558
    {december},data,db,NULL,NULL,500,USD,Usage,Usage-Based,NULL,NULL,NULL
    {december},logs,storage,NULL,NULL,600,USD,Usage,Usage-Based,NULL,NULL,NULL
    {december},payer,support,NULL,NULL,150,USD,Purchase,Recurring,NULL,NULL,NULL
    {december},payer,tax,NULL,NULL,50,USD,Tax,One-Time,NULL,NULL,NULL
    """
  plans = """
    {full_plans_header}
    plan,web,{december},744,1,0
    """
  expected = """
    Cloud costs for 2026-12

    Team           Direct  Shared  Unused prepaid     Total
    web            714.00  420.00          186.00  1,320.00
    data           500.00  270.00            0.00    770.00
    ml               0.00  110.00            0.00    110.00

    All teams    1,214.00  800.00          186.00  2,200.00
    Unassigned       0.00    0.00            0.00      0.00
    Spread cost  1,214.00  800.00          186.00  2,200.00

    Platform  Paid for by  Shared  Unused prepaid
    central   web          120.00            0.00
    central   data          70.00            0.00
    central   ml            10.00            0.00
    logs      web          300.00            0.00
    logs      data         200.00            0.00
    logs      ml           100.00            0.00

    Commitment  Buyer    Used  Unused  This month
    plan        web    558.00  186.00      744.00

    Billed                          2,200.00
    Less prepayments                    0.00
    Less commitment fees             -744.00
    Plus this month of commitments    744.00
    Spread cost                     2,200.00

    """
  usage = "{usage_header}\nlogs,web,3\nlogs,data,2\nlogs,ml,1"
  expect Files { bill, owners, plans, usage }.run("--overhead central")
    == CommandResult { stdout: expected }
}

test "the overhead's unused commitment reaches the teams as unused" with scenarios {
  lines = """
    {december},web,vm,,,0,,plan,372
    {december},data,db,,,124,,,
    {december},payer,support,,,100,,,
    """
  files = Files { ..plan_files("plan,central,2026-11-01,2027-01-01,1464,1", lines), owners }
  expect files.run(as_csv) == CommandResult {
    stdout: totals(["web,372.00,75.00,279.00,726.00,", "data,124.00,25.00,93.00,242.00,"]),
  }
}

test "a team whose total is 0 or less takes no part" with scenarios {
  files = spending([
    ("web", "vm", "50"),
    ("data", "db", "50"),
    ("ml", "credit", "-20"),
    ("logs", "storage", "0"),
    ("payer", "support", "10.01"),
  ])
  expect files.run(as_csv) == CommandResult {
    stdout: totals([
      "data,50.00,5.01,0.00,55.01,",
      "web,50.00,5.00,0.00,55.00,",
      "logs,0.00,0.00,0.00,0.00,",
      `"ml","-20.00","0.00","0.00","-20.00",""`,
    ]),
  }
}

test "a negative overhead is divided too" with scenarios {
  files = spending([
    ("web", "vm", "200"),
    ("data", "db", "100"),
    ("payer", "support", "20"),
    ("payer", "credit", "-120"),
  ])
  expect files.run(as_csv) == CommandResult {
    stdout: totals([
      `"web","200.00","-66.67","0.00","133.33",""`,
      `"data","100.00","-33.33","0.00","66.67",""`,
    ]),
  }
}

test "what the overhead pays for a platform is divided, and keeps its row" with scenarios {
  lines = [
    ("web", "vm", "240"),
    ("data", "db", "100"),
    ("logs", "storage", "100"),
    ("payer", "support", "60"),
  ]
  files = spending(lines, "logs,web,3\nlogs,central,2")
  expect files.run(as_csv) == CommandResult {
    stdout: totals(["web,240.00,135.00,0.00,375.00,", "data,100.00,25.00,0.00,125.00,"]),
  }

  expect files.run("--overhead central").stdout.lines().last_items(5) == [
    "Platform  Paid for by  Shared  Unused prepaid",
    "central   web           75.00            0.00",
    "central   data          25.00            0.00",
    "logs      web           60.00            0.00",
    "logs      central       40.00            0.00",
  ]
}

test "equal parts are listed by name, as a platform's are" with scenarios {
  lines = [("web", "vm", "50"), ("logs", "storage", "50"), ("payer", "support", "10")]
  expect spending(lines, "logs,data,1").run("--overhead central").stdout.lines().last_items(3) == [
    "central   data           5.00            0.00",
    "central   web            5.00            0.00",
    "logs      data          50.00            0.00",
  ]
}

test "with no team to pay, the overhead is unassigned, but its lines aren't listed" with scenarios {
  files = spending([("stray", "vm", "500"), ("payer", "support", "80")])
  overhead_row = `,0.00,80.00,0.00,80.00,"part of platform ""central"" that no team uses"`
  expect files.run(as_csv) == CommandResult { stdout: totals([stray_row, overhead_row]) }

  list = files.run("--show unassigned")
  expect list.stdout.lines().size == 2
  expect files.run("--show unassigned --overhead central") == list
}

test "an overhead that's no rule's owner, or is a platform, gets only an error" with scenarios {
  view = each("report", "csv", "unassigned")
  lines = [("web", "vm", "600"), ("payer", "support", "80"), ("stray", "vm", "1")]
  for (name, problem) in [
    ("centrl", "isn't any rule's owner"),
    ("Central", "isn't any rule's owner"),
    ("payer", "isn't any rule's owner"),
    ("guest", "isn't any rule's owner"),
    ("logs", "can't be a platform"),
  ] {
    expect spending(lines, "logs,guest,0").run("--overhead {name} --show {view}")
      == wrong_command("--overhead {name} {problem}")
  }
}

test "the spaces around the overhead's name don't count" with scenarios {
  files = spending([("web", "vm", "600"), ("payer", "support", "80")])
  expect files.run("--overhead ' central ' --show csv").stdout
    == totals(["web,600.00,80.00,0.00,680.00,"])
}
