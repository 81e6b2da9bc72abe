// These tests run the real main on a simulated machine.
import csv
import time
import server/scenarios { CommandResult, run_command, write_file }

const owners = """
  rule,owner,account,service,resource,tags,note
  shop-tag,shop,,,,team=shop,
  search-tag,search,,,,team=search,
  lab-account,research,lab,,,,asked for by Ann
  shop-db,shop,,,db-1,,
  """

const bill_header = "start,end,account,service,resource,tags,cost\n"
const command = "bill --month 2026-12 --owners owners"

fn with_tool(scene: fn()) {
  scenarios.run(main, autostart: false, files: [("owners", owners), ("bill", bill_header)], scene)
}

// Expects the command to print nothing but this message, once the file holds `contents`.
fn expect_refusal(file: Str, contents: Str, message: Str, arguments: Str = command) {
  write_file(file, contents)
  expect run_command(arguments)
    == CommandResult { exit_code: 1, stderr: "cloud-costs: {message}\n" }
}

const plans_header = "commitment,buyer,start,end,price,units_per_hour\n"
const full_header = "start,end,account,service,resource,tags,cost,kind,commitment,covered_units\n"
const with_plans = "bill --month 2026-12 --owners owners --commitments plans"

// These cost 1.00 an hour, for 2 units.
const plans = """
  commitment,buyer,start,end,price,units_per_hour
  year,shop,2026-12-01,2027-12-01,8760,2
  ending,,2026-11-01,2026-12-02,744,2
  ended,shop,2025-01-01,2026-01-01,8760,2
  """

test "a short bill, a missing purchase and an overdrawn hour each get a warning" with scenarios {
  expected = """
    cloud-costs: warning: the bill doesn't span the month, and commitments count as unused where it's silent
    cloud-costs: warning: no line draws on year on 30 days, starting with 2026-12-02, so check that the bill is whole
    cloud-costs: warning: in some hours the bill draws more on year than its units_per_hour
    cloud-costs: warning: year is due 8,760.00 up front, but this month's prepayment lines for it come to 0.00
    cloud-costs: warning: no line has covered_units of ending, so it all counts as unused

    """
  with_tool(() => {
    write_file("plans", plans)
    write_file("bill", "{full_header}2026-12-01,2026-12-02,lab,vm,,,0,,year,49")
    expect run_command(with_plans).stderr == expected
  })
}

const with_usage = "bill --month 2026-12 --owners owners --usage usage"

const no_rule = `no rule: account "prod", service "db"`

const good_row = "2026-12-01,2026-12-02,lab,vm,,,1"

test "a bill that keeps the cloud's names for the commitment columns gets a warning"
    with scenarios {
  bill = "{bill_header.trim()},plan_id,quantity\n2026-12-01,2027-01-01,lab,vm,,,0,old,1488"
  with_tool(() => {
    write_file("plans", "{plans_header}old,shop,2026-06-01,2027-06-01,8760,2")
    write_file("bill", bill)
    expect run_command(with_plans).stderr
      == "cloud-costs: warning: no line has covered_units of old, so it all counts as unused\n"
  })
}

const web_owners = "rule,owner,tags\nweb-tag,web,team=web\nlog-tag,logging,app=logging\n"
const web_plan = "plan,web,2026-11-01,2027-01-01,1464,1"  // 1.00 an hour, for 1 unit

fn run_with_plans(view: Str, plan_rows: Str, lines: Str, rules: Str = web_owners) -> CommandResult {
  write_file("owners", rules)
  write_file("plans", "{plans_header}{plan_rows}")
  write_file("bill", "{full_header}{lines}")
  run_command("{with_plans} --show {view}")
}

const totals_header = "team,direct,shared,unused_prepaid,total,why_unassigned\n"

fn warned(messages: [Str]) -> Text {
  messages.map(message => "cloud-costs: warning: {message}\n").join("")
}

test "a bill that stops early gets a warning, even with a line for the whole month" with scenarios {
  lines = """
    2026-12-01,2026-12-16,prod,compute,vm-1,team=web,0,usage,plan,360
    2026-12-01,2027-01-01,prod,support,,team=web,100,,,
    """
  stderr = warned([
    "no line draws on plan on 16 days, starting with 2026-12-16, so check that the bill is whole",
  ])
  with_tool(() => {
    expect run_with_plans("csv", web_plan, lines)
      == CommandResult { stdout: "{totals_header}web,460.00,0.00,384.00,844.00,\n", stderr }
  })
}

test "a day that's missing from the middle of the bill gets a warning" with scenarios {
  lines = """
    2026-12-01,2026-12-10T01:00:00Z,prod,compute,vm-1,team=web,0,usage,plan,217
    2026-12-12,2027-01-01,prod,compute,vm-1,team=web,0,usage,plan,480
    """
  stderr = warned([
    "no line draws on plan on 1 day, starting with 2026-12-11, so check that the bill is whole",
  ])
  with_tool(() => {
    expect run_with_plans("csv", web_plan, lines)
      == CommandResult { stdout: "{totals_header}web,697.00,0.00,47.00,744.00,\n", stderr }
  })
}

// Hours from the start of December 2026, and some of the months on either side.
type NearDecember = Int where -48 <= it <= 792
data Draw { start: NearDecember, end: NearDecember, has_units: Bool }

fn hour_text(hour: Int) -> Text {
  time.format((time.parse("2026-12-01T00:00:00Z") else panic("it's a time")) + 1h * hour)
}

test "a commitment's days without units are all warned of, wherever they fall" (
  ends: (NearDecember, NearDecember),
  draws: List<Draw>,
) with scenarios {
  (start, end) = (min(ends.0, ends.1), max(ends.0, ends.1) + 1)
  var lines = "2026-11-01,2027-02-01,prod,support,,team=web,100,,,\n", busy_days = Set<Int>()
  for draw in draws {
    (from, to) = (min(draw.start, draw.end), max(draw.start, draw.end) + 1)
    if to <= start or end <= from { continue }
    lines += "{hour_text(from)},{hour_text(to)},prod,vm,,team=web,0,,plan,{Int(draw.has_units)}\n"
    for hour in max(max(from, start), 0)..min(min(to, end), 744) {
      if draw.has_units { busy_days.add(hour / 24 + 1) }
    }
  }

  var idle_days = List<Int>()
  for hour in max(start, 0)..min(end, 744) {
    if not busy_days.has(hour / 24 + 1) { idle_days.push_unique(hour / 24 + 1) }
  }

  expected: List<Text> = match idle_days.first() {
    none => []
    some(_) if busy_days.is_empty() => [
      "no line has covered_units of plan, so it all counts as unused",
    ]
    some(first) => [
      "no line draws on plan on {idle_days.size} day{if idle_days.size == 1 { "" } else { "s" }},"
        + " starting with 2026-12-{first.zero_pad(2)}, so check that the bill is whole",
    ]
  }

  plan = "plan,web,{hour_text(start)},{hour_text(end)},1000,1"
  with_tool(() => {
    run = run_with_plans(each("report", "csv", "unassigned"), plan, lines)
    warnings = run.stderr.lines().map(line => Text(line.trim_prefix("cloud-costs: warning: ")))
    expect run.exit_code == 0
    expect warnings.filter(warning => warning.starts_with("no line ")) == expected
  })
}

test "idle days get no warning if their commitment costs nothing in the month" with scenarios {
  lines = """
    2026-12-01,2026-12-02,prod,compute,vm-1,team=web,0,usage,plan,24
    2026-12-01,2027-01-01,prod,support,,team=web,100,,,
    """
  with_tool(() => {
    expect run_with_plans("csv", "plan,web,2026-11-01,2027-01-01,0,1", lines).stderr == ""
  })
}

test "a misspelled user gets a warning, and keeps its costs" with scenarios {
  with_tool(() => {
    write_file("owners", web_owners)
    write_file("bill", "{full_header}2026-12-01,2027-01-01,prod,storage,logs,app=logging,400,,,")
    write_file("usage", "platform,user,amount\nlogging,web,1\nlogging,wbe,3")
    expect run_command("{with_usage} --show csv") == CommandResult {
      stdout: "{totals_header}wbe,0.00,300.00,0.00,300.00,\nweb,0.00,100.00,0.00,100.00,\n",
      stderr: warned(["no rule has the team wbe as its owner"]),
    }
  })
}

test "a misspelled buyer gets a warning, and keeps its costs" with scenarios {
  line = "2026-12-01,2027-01-01,prod,compute,vm-1,team=web,0,usage,plan,558"
  with_tool(() => {
    expect run_with_plans("csv", "plan,loging,2026-11-01,2027-01-01,1464,1", line)
      == CommandResult {
        stdout: "{totals_header}web,558.00,0.00,0.00,558.00,\nloging,0.00,0.00,186.00,186.00,\n",
        stderr: warned(["no rule has the team loging as its owner"]),
      }
  })
}

test "a team is warned of once, even if it pays nothing, until it has a rule" with scenarios {
  arguments = "{with_plans} --usage usage --show {each("report", "csv", "unassigned")}"
  with_tool(() => {
    write_file("owners", web_owners)
    write_file("bill", "{bill_header}{good_row}")
    write_file("plans", "{plans_header}old,data,2025-01-01,2026-01-01,8760,2")
    write_file("usage", "platform,user,amount\nlogging,web,1\nlogging,data,0\nlogging,data,0")
    before = run_command(arguments)
    expect before.exit_code == 0
    expect before.stderr == warned(["no rule has the team data as its owner"])

    write_file("owners", "{web_owners}data-tag,data,team=data")
    expect run_command(arguments) == CommandResult { stdout: before.stdout }
  })
}

const options = "--month 2026-12 --owners owners"

test "parts are read in order, each by its own header, and their lines are named as in an error"
    with scenarios {
  second = "cost,tags,resource,service,account,end,start\n2,,,db,prod,2026-12-02,2026-12-01"
  with_tool(() => {
    write_file("b.csv", "{bill_header}{good_row}\n2026-12-01,2026-12-02,prod,db,,,1")
    write_file("a.csv", second)
    list = run_command("b.csv bill a.csv {options} --show unassigned").stdout
    expect csv.rows(list, ',').map(row => (row[0], row[5]))
      == [("line", "cost"), ("b.csv:3", "1"), ("a.csv:2", "2")]
    expect run_command("b.csv a.csv {options}").stdout
      .ends_with("3.00      2     b.csv:3  {no_rule}\n")

    piped = run_command("bill - {options} --show unassigned", input: "{second}\nx")
    expect csv.rows(piped.stdout, ',').map(row => row[0]) == ["line", "standard input:2"]
    expect piped.exit_code == 1 and piped.stderr.starts_with("cloud-costs: standard input:3: ")
  })
}

test "a part that's missing, has no header or is in another currency stops the report"
    with scenarios {
  header = "{bill_header.trim()},currency\n"
  arguments = "first bill last {options}"
  with_tool(() => {
    write_file("first", "{header}{good_row},USD")
    expect run_command(arguments)
      == CommandResult { exit_code: 1, stderr: "cloud-costs: \"last\": no such file or folder\n" }
    expect_refusal("last", good_row, `last:1: the column "start" is missing`, arguments)
    expect_refusal("last", "", "last:1: expected a header row", arguments)
    message = `last:2: currency: expected USD, as on earlier lines, but found "EUR"`
    expect_refusal("last", "{header}{good_row},EUR", message, arguments)
  })
}

fn copy_warning(part: Str, original: Str) -> Text {
  "{part} begins with the same line as {original}, so check that it isn't a copy"
}

test "a part that begins as an earlier one does gets a warning, and is still counted"
    with scenarios {
  first = "{bill_header}2026-12-01,2027-01-01,a,vm,,,10\n"
  with_tool(() => {
    write_file("owners", "rule,owner,account\nra,a,a\nrb,b,b")
    write_file("bill.csv", first)
    write_file("other.csv", "{bill_header}2026-12-01,2027-01-01,b,vm,,,10")
    write_file("copy.csv", "{first}2026-12-01,2027-01-01,b,db,,,3")
    expect run_command("bill.csv other.csv copy.csv {options} --show csv") == CommandResult {
      stdout: "{totals_header}a,20.00,0.00,0.00,20.00,\nb,13.00,0.00,0.00,13.00,\n",
      stderr: warned([copy_warning("copy.csv", "bill.csv")]),
    }

    // The file `bill` has no lines.
    parts = "bill ./bill copy.csv other.csv bill.csv ./other.csv -"
    expect run_command("{parts} {options}", input: first).stderr == warned([
      copy_warning("bill.csv", "copy.csv"),
      copy_warning("./other.csv", "other.csv"),
      copy_warning("standard input", "copy.csv"),
    ])
  })
}

test "first lines are the same just when their times, names, tags and cost are" with scenarios {
  first = "2026-11-01,2026-11-02,a,vm,r,x=1;y=2,10"
  cases: List<(Text, Bool)> = [
    (first, true),
    ("2026-11-01T01:00:00+01:00,2026-11-01T23:59:59Z, a,vm,r,y=2;x=1;y=2,1.00E1", true),
    ("2026-11-01T00:00:01Z,2026-11-02,a,vm,r,x=1;y=2,10", false),
    ("2026-11-01,2026-11-02T00:00:01Z,a,vm,r,x=1;y=2,10", false),
    ("2026-11-01,2026-11-02,A,vm,r,x=1;y=2,10", false),
    ("2026-11-01,2026-11-02,a,db,r,x=1;y=2,10", false),
    ("2026-11-01,2026-11-02,a,vm,,x=1;y=2,10", false),
    ("2026-11-01,2026-11-02,a,vm,r,x=2;y=1,10", false),
    ("2026-11-01,2026-11-02,a,vm,r,x=1,10", false),
    ("2026-11-01,2026-11-02,a,vm,r,x=1;y=2,10.000001", false),
    (good_row, false),
    ("{good_row}\n{first}", false),
  ]
  with_tool(() => {
    write_file("one", "{bill_header}{first}\n{good_row}")
    for (lines, is_same) in cases {
      write_file("two", "{bill_header}{lines}")
      run = run_command("one two {options}")
      expect run.exit_code == 0 and run.stderr.count(copy_warning("two", "one")) == Int(is_same)
    }
  })
}

test "other months' costs are summed and rounded once, unless the sum is too large" with scenarios {
  huge = List.filled(40, Text("9e18"))
  huge_credits = List.filled(40, Text("-9e18"))
  cases: List<(List<Text>, Text)> = [
    (["5000"], "1 line of other months, costing 5,000.00"),
    (["0.004", "0.001"], "2 lines of other months, costing 0.01"),
    (["-1234.565"], "1 line of other months, costing -1,234.57"),
    (["-0.004"], "1 line of other months, costing 0.00"),
    (["999999999999999.99"], "1 line of other months, costing 999,999,999,999,999.99"),
    (["1e15"], "1 line of other months"),
    (["-5e14", "-5e14"], "2 lines of other months"),
    (huge, "40 lines of other months"),
    (huge_credits, "40 lines of other months"),
    (huge + ["7"] + huge_credits, "81 lines of other months, costing 7.00"),
  ]
  with_tool(() => {
    for (costs, message) in cases {
      lines = costs.map(cost => "2026-11-01,2026-12-01,lab,vm,,,{cost}\n").join("")
      write_file("bill", "{bill_header}{lines}{good_row}")
      expect run_command("{command} --show csv") == CommandResult {
        stdout: "{totals_header}research,1.00,0.00,0.00,1.00,\n",
        stderr: warned(["left out {message}"]),
      }
    }
  })
}
