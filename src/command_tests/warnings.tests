// The warnings about the bill, idle time and names. Those about copies are in parts.tests, and
// those about prepayments and fees are in payments.tests.
import time
import server/scenarios { CommandResult }
import ./harness {
  Files, bill_header, december, focus_header, good_row, plan_files, plans_header, totals,
  usage_header, usual_owners, warned, web_json, web_plan,
}

test "a short bill, a missing purchase and an overdrawn hour each get a warning" with scenarios {
  plans = """
    year,shop,2026-12-01,2027-12-01,8760,2
    ending,,2026-11-01,2026-12-02,744,2
    ended,shop,2025-01-01,2026-01-01,8760,2
    """
  expect plan_files(plans, "2026-12-01,2026-12-02,lab,vm,,,0,,year,49").run().stderr == warned([
    "the bill doesn't span the month, and commitments count as unused where it's silent",
    "no line draws on year on 30 days, starting with 2026-12-02, so check that the bill is whole",
    "in some hours the bill draws more on year than its units_per_hour",
    "year is due 8,760.00 up front, but this month's prepayment lines for it come to 0.00",
    "no line has covered_units of ending, so it all counts as unused",
  ])
}

test "other months' costs are summed and rounded once, unless the sum is too large" with scenarios {
  huge = List.filled(40, Text("9e18"))
  huge_credits = List.filled(40, Text("-9e18"))
  cases: List<(List<Text>, Text)> = [
    (["5000"], "1 line of other months, costing 5,000.00"),
    (["0.004", "0.001"], "2 lines of other months, costing 0.01"),
    (["-1234.565"], "1 line of other months, costing -1,234.57"),
    (["-0.004"], "1 line of other months, costing 0.00"),
    (["999999999999999.99"], "1 line of other months, costing 999,999,999,999,999.99"),
    (["1e15"], "1 line of other months"),
    (["-5e14", "-5e14"], "2 lines of other months"),
    (huge, "40 lines of other months"),
    (huge_credits, "40 lines of other months"),
    (huge + ["7"] + huge_credits, "81 lines of other months, costing 7.00"),
  ]
  for (costs, message) in cases {
    lines = costs.map(cost => "2026-11-01,2026-12-01,lab,vm,,,{cost}\n").join("")
    expect Files { bill: "{bill_header}\n{lines}{good_row}" }.run("--show csv") == CommandResult {
      stdout: totals(["research,1.00,0.00,0.00,1.00,"]),
      stderr: warned(["left out {message}"]),
    }
  }
}

test "a late correction's cost is warned of, and charged when its month is run with both bills"
    with scenarios {
  november = "2026-11-01,2026-12-01,a,vm,NULL,{web_json}"
  bill = """
    {focus_header}
    {december},a,vm,NULL,{web_json},100,USD,Usage
    {november},5000.004,USD,Usage
    2026-10-01,2026-11-01,b,vm,NULL,NULL,-199.996,USD,Credit
    """
  files = Files { bill, others: [("earlier", "{focus_header}\n{november},70,USD,Usage")] }
  expect files.run("--show csv") == CommandResult {
    stdout: totals(["web,100.00,0.00,0.00,100.00,"]),
    stderr: warned(["left out 2 lines of other months, costing 4,800.01"]),
  }

  again = files.run_exactly("earlier bill --month 2026-11 --owners owners --show csv")
  expect again.exit_code == 0 and again.stdout == totals(["web,5070.00,0.00,0.00,5070.00,"])
}

test "a bill that keeps the cloud's names for the commitment columns gets a warning"
    with scenarios {
  bill = "{bill_header},plan_id,quantity\n2026-12-01,2027-01-01,lab,vm,,,0,old,1488"
  plans = "{plans_header}\nold,shop,2026-06-01,2027-06-01,8760,2"
  expect Files { bill, plans }.run().stderr
    == warned(["no line has covered_units of old, so it all counts as unused"])
}

test "a bill that stops early gets a warning, even with a line for the whole month" with scenarios {
  lines = """
    2026-12-01,2026-12-16,prod,compute,vm-1,team=web,0,usage,plan,360
    2026-12-01,2027-01-01,prod,support,,team=web,100,,,
    """
  stderr = warned([
    "no line draws on plan on 16 days, starting with 2026-12-16, so check that the bill is whole",
  ])
  expect plan_files(web_plan, lines).run("--show csv")
    == CommandResult { stdout: totals(["web,460.00,0.00,384.00,844.00,"]), stderr }
}

test "a day that's missing from the middle of the bill gets a warning" with scenarios {
  lines = """
    2026-12-01,2026-12-10T01:00:00Z,prod,compute,vm-1,team=web,0,usage,plan,217
    2026-12-12,2027-01-01,prod,compute,vm-1,team=web,0,usage,plan,480
    """
  stderr = warned([
    "no line draws on plan on 1 day, starting with 2026-12-11, so check that the bill is whole",
  ])
  expect plan_files(web_plan, lines).run("--show csv")
    == CommandResult { stdout: totals(["web,697.00,0.00,47.00,744.00,"]), stderr }
}

// Hours from the start of December 2026, and some of the months on either side.
type NearDecember = Int where -48 <= it <= 792
data Draw { start: NearDecember, end: NearDecember, has_units: Bool }

fn hour_text(hour: Int) -> Text {
  time.format((time.parse("2026-12-01T00:00:00Z") else panic("it's a time")) + 1h * hour)
}

test "a commitment's days without units are all warned of, wherever they fall" (
  ends: (NearDecember, NearDecember),
  draws: List<Draw>,
) with scenarios {
  (start, end) = (min(ends.0, ends.1), max(ends.0, ends.1) + 1)
  var lines = "2026-11-01,2027-02-01,prod,support,,team=web,100,,,\n", busy_days = Set<Int>()
  for draw in draws {
    (from, to) = (min(draw.start, draw.end), max(draw.start, draw.end) + 1)
    if to <= start or end <= from { continue }
    lines += "{hour_text(from)},{hour_text(to)},prod,vm,,team=web,0,,plan,{Int(draw.has_units)}\n"
    for hour in max(max(from, start), 0)..min(min(to, end), 744) {
      if draw.has_units { busy_days.add(hour / 24 + 1) }
    }
  }

  var idle_days = List<Int>()
  for hour in max(start, 0)..min(end, 744) {
    if not busy_days.has(hour / 24 + 1) { idle_days.push_unique(hour / 24 + 1) }
  }

  expected: List<Text> = match idle_days.first() {
    none => []
    some(_) if busy_days.is_empty() => [
      "no line has covered_units of plan, so it all counts as unused",
    ]
    some(first) => [
      "no line draws on plan on {idle_days.size} day{if idle_days.size == 1 { "" } else { "s" }},"
        + " starting with 2026-12-{first.zero_pad(2)}, so check that the bill is whole",
    ]
  }

  plan = "plan,web,{hour_text(start)},{hour_text(end)},1000,1"
  run = plan_files(plan, lines).run("--show {each("report", "csv", "unassigned")}")
  warnings = run.stderr.lines().map(line => Text(line.trim_prefix("cloud-costs: warning: ")))
  expect run.exit_code == 0
  expect warnings.filter(warning => warning.starts_with("no line ")) == expected
}

test "idle days get no warning if their commitment costs nothing in the month" with scenarios {
  lines = """
    2026-12-01,2026-12-02,prod,compute,vm-1,team=web,0,usage,plan,24
    2026-12-01,2027-01-01,prod,support,,team=web,100,,,
    """
  expect plan_files("plan,web,2026-11-01,2027-01-01,0,1", lines).run("--show csv").stderr == ""
}

test "a misspelled user gets a warning, and keeps its costs" with scenarios {
  bill = "{bill_header}\n2026-12-01,2027-01-01,prod,storage,logs,app=logging,400"
  usage = "{usage_header}\nlogging,web,1\nlogging,wbe,3"
  expect Files { bill, usage }.run("--show csv") == CommandResult {
    stdout: totals(["wbe,0.00,300.00,0.00,300.00,", "web,0.00,100.00,0.00,100.00,"]),
    stderr: warned(["no rule has the team wbe as its owner"]),
  }
}

test "a misspelled buyer gets a warning, and keeps its costs" with scenarios {
  plan = "plan,loging,2026-11-01,2027-01-01,1464,1"
  line = "2026-12-01,2027-01-01,prod,compute,vm-1,team=web,0,usage,plan,558"
  expect plan_files(plan, line).run("--show csv") == CommandResult {
    stdout: totals(["web,558.00,0.00,0.00,558.00,", "loging,0.00,0.00,186.00,186.00,"]),
    stderr: warned(["no rule has the team loging as its owner"]),
  }
}

test "a team is warned of once, even if it pays nothing, until it has a rule" with scenarios {
  options = "--show {each("report", "csv", "unassigned")}"
  files = Files {
    bill: "{bill_header}\n2026-12-01,2026-12-02,prod,vm,,,1",
    plans: "{plans_header}\nold,data,2025-01-01,2026-01-01,8760,2",
    usage: "{usage_header}\nlogging,web,1\nlogging,data,0\nlogging,data,0",
  }

  before = files.run(options)
  expect before.exit_code == 0
  expect before.stderr == warned(["no rule has the team data as its owner"])

  owners = "{usual_owners}\ndata-tag,data,,,,team=data,"
  expect Files { ..files, owners }.run(options) == CommandResult { stdout: before.stdout }
}
