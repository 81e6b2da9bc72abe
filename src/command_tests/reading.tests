// Reading a bill in our own format, and the columns of every file.
import server/scenarios { CommandResult }
import ./harness { Files, bill_header, good_row, plans_header, refusal, totals, usage_header }

test "a bill that can't be understood stops the report" with scenarios {
  for (row, message) in [
    (
      "2026-12-01,2026-12-02,a,b,c,,",
      `cost: expected a number below 10^19, such as 12.50, but found ""`,
    ),
    (
      "12/1/26,2026-12-02,a,b,c,,1",
      `start: expected 2026-12-01 or 2026-12-01T09:00:00Z, but found "12/1/26"`,
    ),
    ("2026-12-02,2026-12-01,a,b,c,,1", "the line ends before it starts"),
    ("2026-12-01,2026-12-02,a,b,c,x,1", `tags: expected key=value;key=value, but found "x"`),
    (
      "2026-12-01,2026-12-02,a,b,c,,1e15",
      "the amounts add up to 10^15 or more, which is too much to count",
    ),
    ("2026-12-01,2026-12-02,a,b,c,,1,200", "a row has a different number of cells than the header"),
    ("2026-12-01,2026-12-02,\"a\nb", "a quote isn't closed"),
  ] {
    expect Files { bill: "{bill_header}\n{row}\n" }.run() == refusal("bill:2: {message}")
  }

  expect Files { bill: "" }.run() == refusal("bill:1: expected a header row")
  expect Files { bill: "start,end\n" }.run() == refusal(`bill:1: the column "account" is missing`)
}

test "a damaged file stops the report, wherever the damage is" with scenarios {
  start = "{bill_header}\n{good_row}\n"
  for (row, message) in [
    (",,,,,,", `start: expected 2026-12-01 or 2026-12-01T09:00:00Z, but found ""`),
    ("2026-12-01,2026-12-02,lab", "a row has a different number of cells than the header"),
    ("{good_row}\r{good_row}", "a CR isn't followed by an LF"),
    (`2026-12-01,2026-12-02,lab,vm,a"b,,1`, "an unquoted cell contains a quote"),
    (
      "2026-11-01,2026-11-02,lab,vm,,,x",
      `cost: expected a number below 10^19, such as 12.50, but found "x"`,
    ),
  ] {
    expect Files { bill: "{start}{row}\n{good_row}\n" }.run() == refusal("bill:3: {message}")
    expect Files { bill: "{start}{row}" }.run() == refusal("bill:3: {message}")
  }

  expect Files {}.run(bills: "-", input: concat([start, [u8(255)], good_row]))
    == refusal("standard input:3: the data isn't valid UTF-8")
  expect Files { bill: "cost,{bill_header}\n" }.run()
    == refusal("bill:1: two columns have the same name")
}

test "a bill in two currencies stops the report" with scenarios {
  bill = """
    {bill_header},currency
    2026-12-01,2026-12-02,,,,,1,
    2026-12-01,2026-12-02,,,,,1,USD
    2026-12-01,2026-12-02,,,,,1,
    2026-12-01,2026-12-02,,,,,1,EUR
    """
  expect Files { bill }.run()
    == refusal(`bill:5: currency: expected USD, as on earlier lines, but found "EUR"`)
}

test "a line that's an instant long, or has a great many tags, is charged" with scenarios {
  bill = """
    {bill_header}
    2026-12-31,2026-12-31,lab,vm,,,1
    2026-12-01,2026-12-02,,vm,,{"k=v;".repeat(20_000)}team=shop,2
    """
  expect Files { bill }.run("--show csv") == CommandResult {
    stdout: totals(["shop,2.00,0.00,0.00,2.00,", "research,1.00,0.00,0.00,1.00,"]),
  }
}

test "a bill whose optional columns are in capitals is refused" with scenarios {
  plans = "{plans_header}\nyear,shop,2027-01-01,2028-01-01,8760,2"
  bill = "{bill_header},Kind,Commitment\n2026-12-01,2026-12-02,lab,plans,,,8760,prepayment,year"
  expect Files { bill, plans }.run()
    == refusal(`bill:1: the column "Kind" has to be written "kind"`)
  expect Files { bill: "{bill_header},Currency\n{good_row},USD\n{good_row},JPY" }.run()
    == refusal(`bill:1: the column "Currency" has to be written "currency"`)
}

test "no column of the bill is skipped for the way that it's written" (capitals: u16)
    with scenarios {
  column = each("kind", "commitment", "covered_units", "currency")
  var written = ""
  for at, letter in column.replace("_", each("_", " ", "-", ".", "")).char_list() {
    written.push_char(if (capitals >> at) & 1 == 1 { letter.upper_ascii() } else { letter })
  }

  written += each("", "\u{a0}", ":")
  if written == column { return }

  header = "{bill_header},{written}"
  expect Files { bill: "{header}\n{good_row},x" }.run()
    == refusal("bill:1: the column \"{written}\" has to be written \"{column}\"")

  // Beside the real column, it's just one of the cloud's own.
  expect Files { bill: "{header},{column}\n{good_row},x," }.run("--show csv").stdout
    == totals(["research,1.00,0.00,0.00,1.00,"])
}

test "two columns of the same name are refused, even if they'd be ignored" with scenarios {
  expect Files { bill: "{bill_header},region,region\n{good_row},eu,eu\n" }.run("--show csv")
    == refusal("bill:1: two columns have the same name")
}

test "a misspelled column of the commitments or the usage is refused" with scenarios {
  expect Files { plans: "commitment,start,end,price,units_per_hour\n" }.run()
    == refusal(`plans:1: the column "buyer" is missing`)
  expect Files { usage: "{usage_header},amuont\n" }.run()
    == refusal(`usage:1: unknown column "amuont" (expected platform, user, amount or note)`)
}
