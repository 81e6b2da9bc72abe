// A bill in several files, and the warning about a copy.
import csv
import server/scenarios { CommandResult }
import ./harness {
  Files, bill_header, december, full_focus_header, full_plans_header, good_row, monthly_plan,
  owners_of_accounts, refusal, totals, warned, web_json,
}

test "parts are read in order, each by its own header, and their lines are named as in an error"
    with scenarios {
  first = "{bill_header}\n{good_row}\n2026-12-01,2026-12-02,prod,db,,,1"
  second = "cost,tags,resource,service,account,end,start\n2,,,db,prod,2026-12-02,2026-12-01"
  files = Files { others: [("b.csv", first), ("a.csv", second)] }
  list = files.run("--show unassigned", bills: "b.csv bill a.csv").stdout
  expect csv.rows(list, ',').map(row => (row[0], row[5]))
    == [("line", "cost"), ("b.csv:3", "1"), ("a.csv:2", "2")]
  expect files.run(bills: "b.csv a.csv").stdout
    .ends_with("3.00      2     b.csv:3  no rule: account \"prod\", service \"db\"\n")

  piped = files.run("--show unassigned", bills: "bill -", input: "{second}\nx")
  expect csv.rows(piped.stdout, ',').map(row => row[0]) == ["line", "standard input:2"]
  expect piped.exit_code == 1 and piped.stderr.starts_with("cloud-costs: standard input:3: ")
}

test "a part that's missing, has no header or is in another currency stops the report"
    with scenarios {
  header = "{bill_header},currency\n"
  first = "{header}{good_row},USD"
  bills = "first bill last"
  expect Files { others: [("first", first)] }.run(bills: bills)
    == refusal(`"last": no such file or folder`)

  cases: List<(Text, Text)> = [
    (good_row, `last:1: the column "start" is missing`),
    ("", "last:1: expected a header row"),
    (
      "{header}{good_row},EUR",
      `last:2: currency: expected USD, as on earlier lines, but found "EUR"`,
    ),
  ]
  for (last, message) in cases {
    expect Files { others: [("first", first), ("last", last)] }.run(bills: bills)
      == refusal(message)
  }
}

fn copy_warning(part: Str, original: Str) -> Text {
  "{part} begins with the same line as {original}, so check that it isn't a copy"
}

test "a part that begins as an earlier one does gets a warning, and is still counted"
    with scenarios {
  first = "{bill_header}\n2026-12-01,2027-01-01,a,vm,,,10\n"
  files = Files {
    owners: owners_of_accounts(["a", "b"]),
    others: [
      ("bill.csv", first),
      ("other.csv", "{bill_header}\n2026-12-01,2027-01-01,b,vm,,,10"),
      ("copy.csv", "{first}2026-12-01,2027-01-01,b,db,,,3"),
    ],
  }

  expect files.run("--show csv", bills: "bill.csv other.csv copy.csv") == CommandResult {
    stdout: totals(["a,20.00,0.00,0.00,20.00,", "b,13.00,0.00,0.00,13.00,"]),
    stderr: warned([copy_warning("copy.csv", "bill.csv")]),
  }

  // The file `bill` has no lines.
  parts = "bill ./bill copy.csv other.csv bill.csv ./other.csv -"
  expect files.run(bills: parts, input: first).stderr == warned([
    copy_warning("bill.csv", "copy.csv"),
    copy_warning("./other.csv", "other.csv"),
    copy_warning("standard input", "copy.csv"),
  ])
}

test "first lines are the same just when their times, names, tags and cost are" with scenarios {
  first = "2026-11-01,2026-11-02,a,vm,r,x=1;y=2,10"
  cases: List<(Text, Bool)> = [
    (first, true),
    ("2026-11-01T01:00:00+01:00,2026-11-01T23:59:59Z, a,vm,r,y=2;x=1;y=2,1.00E1", true),
    ("2026-11-01T00:00:01Z,2026-11-02,a,vm,r,x=1;y=2,10", false),
    ("2026-11-01,2026-11-02T00:00:01Z,a,vm,r,x=1;y=2,10", false),
    ("2026-11-01,2026-11-02,A,vm,r,x=1;y=2,10", false),
    ("2026-11-01,2026-11-02,a,db,r,x=1;y=2,10", false),
    ("2026-11-01,2026-11-02,a,vm,,x=1;y=2,10", false),
    ("2026-11-01,2026-11-02,a,vm,r,x=2;y=1,10", false),
    ("2026-11-01,2026-11-02,a,vm,r,x=1,10", false),
    ("2026-11-01,2026-11-02,a,vm,r,x=1;y=2,10.000001", false),
    (good_row, false),
    ("{good_row}\n{first}", false),
  ]
  one = "{bill_header}\n{first}\n{good_row}"
  for (lines, is_same) in cases {
    run = Files { others: [("one", one), ("two", "{bill_header}\n{lines}")] }.run(bills: "one two")
    expect run.exit_code == 0 and run.stderr.count(copy_warning("two", "one")) == Int(is_same)
  }
}

test "rows for unused commitment are passed over in looking for a part's first line"
    with scenarios {
  unused = "{full_focus_header}\n{december},prod,plans,plan,,0,USD,Usage,,plan,Unused,1\n"
  files = Files {
    plans: "{full_plans_header}\n{monthly_plan}",
    others: [
      ("a", "{unused}{december},prod,vm,NULL,{web_json},5,USD,Usage,,,,"),
      ("b", "{unused}{december},prod,vm,NULL,{web_json},6,USD,Usage,,,,"),
      ("c", unused),
      ("d", "{bill_header}\n{december},prod,vm,,team=web,6"),
    ],
  }

  warnings = files.run(bills: "a b c d").stderr.lines()
  expect warnings.filter(warning => warning.contains("copy"))
    == warned([copy_warning("d", "b")]).lines()
}
