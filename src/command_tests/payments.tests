// Paying for commitments with prepayments and fees, and the warnings about those.
import server/scenarios { CommandResult }
import ./harness {
  Files, full_plans_header, good_row, monthly_plan, plan_files, refusal, totals, warned,
}

// Web uses all of the plan's December, and `payments` are the bill's other lines.
fn paid_by(plan: Str, payments: Str) -> Files {
  used = "2026-12-01T00:00:00Z,2027-01-01T00:00:00Z,prod,compute,vm-1,team=web,0,usage,plan,744"
  plan_files(plan, "{used}\n{payments}", header: full_plans_header)
}

// What web then pays, whatever the payments are.
const web_totals = totals(["web,744.00,0.00,0.00,744.00,"])

fn fee_lines(amounts: [Text]) -> Text {
  amounts.map(amount => "2026-12-01,2027-01-01,prod,plans,,team=web,{amount},fee,plan,\n").join("")
}

test "an upfront is in whole cents, from 0 to the price" with scenarios {
  upfront = each("8760.01", "-0.01", "0.005", "half", "NULL")
  plans = "{full_plans_header}\nplan,logging,2026-06-01,2027-06-01,8760,1,{upfront}"
  message = "plans:2: upfront: expected whole cents from 0 to the price, but found \"{upfront}\""
  expect Files { plans }.run() == refusal(message)
}

test "prepayments are compared with the upfront, which is the whole price if it's blank"
    with scenarios {
  cases: List<(Text, Text, Text?)> = [
    ("500", "500.00", none),
    ("500", "744.00", "500.00"),
    ("0", "0.00", none),
    ("0", "0.01", "0.00"),
    ("744", "744.00", none),
    ("", "744.00", none),
    ("", "500.00", "744.00"),
  ]
  for (upfront, paid, shown) in cases {
    plan = "plan,web,2026-12-01,2027-01-01,744,1,{upfront}"
    run = paid_by(plan, "2026-12-01,2027-01-01,,,,,{paid},prepayment,plan,").run("--show csv")
    expect run.stdout == web_totals
    expect match shown {
      some(due) => run.stderr.contains(
        "plan is due {due} up front, but this month's prepayment lines for it come to {paid}\n"
      )
      none => not run.stderr.contains("prepayment")
    }
  }
}

test "a missing prepayment's warning doesn't call the upfront the commitment's cost"
    with scenarios {
  plan = "plan,web,2026-12-01,2027-01-01,744,1,500"
  expect paid_by(plan, fee_lines(["244"])).run("--show csv") == CommandResult {
    stdout: web_totals,
    stderr: warned([
      "plan is due 500.00 up front, but this month's prepayment lines for it come to 0.00",
    ]),
  }
}

const may_be_new =
  "so this month's prepayment for it may be a new purchase, which needs a name of its own"

test "a renewal that's missing from the commitments gets a warning" with scenarios {
  renewal = "2026-12-01,2027-12-01,prod,plans,,,8760,prepayment,old,"
  files = plan_files("old,shop,2025-12-01,2026-12-01,8760,2", "{renewal}\n{good_row},,,")
  expect files.run().stderr == warned([
    "old is prepaid after its term, so a renewal may be missing",
    "old started in 2025-12, {may_be_new}",
  ])
}

test "prepayments for an earlier month's commitment get one warning, and change no figure"
    with scenarios {
  renewal = "2026-12-31,2028-01-01,a,plans,,"
  warning = "plan started in 2026-01, {may_be_new}"
  cases: List<(List<Text>, List<Text>)> = [
    (["8760"], [warning]),
    (["4380", "4380"], [warning]),
    (["8760", "-8760"], [warning]),
    (["0"], [warning]),
    (
      ["5"],
      [
        warning,
        "plan is due 8,760.00 up front, but this month's prepayment lines for it come to 5.00",
      ],
    ),
  ]
  for (amounts, messages) in cases {
    payments = amounts.map(amount => "{renewal},{amount},prepayment,plan,\n").join("")
    expect paid_by("plan,web,2026-01-01,2027-01-01,8760,1,", payments).run("--show csv")
      == CommandResult { stdout: web_totals, stderr: warned(messages) }
  }
}

test "a payment may be a new purchase by the months, in UTC, in which it and its commitment start"
    with scenarios {
  // The commitment's start, the payment's start and kind, and the month that's warned of.
  cases: List<(Text, Text, Text, Text?)> = [
    ("2026-11-30T23:00:00Z", "2026-12-01", "prepayment", "2026-11"),
    ("2026-12-01T00:00:00+01:00", "2026-12-31T23:59:59Z", "prepayment", "2026-11"),
    ("1969-12-31T23:00:00Z", "2026-12-01", "prepayment", "1969-12"),
    ("0000-01-01", "2026-12-01", "prepayment", "0000-01"),
    ("2026-12-01", "2026-12-31", "prepayment", none),
    ("2026-11-01", "2026-11-30T23:59:59Z", "prepayment", none),
    ("2026-11-01", "2027-01-01", "prepayment", none),
    ("2026-11-01", "2026-12-01", "fee", none),
  ]
  for (start, paid, kind, month) in cases {
    plan = "plan,web,{start},2027-06-01,1,1,"
    run = paid_by(plan, "{paid},2027-06-01,,,,,1,{kind},plan,").run("--show csv")
    expect run.exit_code == 0
    expect match month {
      some(started) => run.stderr == warned(["plan started in {started}, {may_be_new}"])
      none => not run.stderr.contains("started in")
    }
  }
}

test "fees are charged to nobody, and get a warning if they're over a cent from what's due"
    with scenarios {
  cases: List<(List<Text>, Text?)> = [
    (["744"], none),
    (["720"], "720.00"),
    (["730"], "730.00"),  // a twelfth of the price
    ([], "0.00"),
    (["743.985"], none),
    (["743.984"], "743.98"),
    (["372.007", "372.007"], none),
    (["800", "-55.985"], "744.02"),
  ]
  for (amounts, shown) in cases {
    warning = shown.map(sum => warned([
      "plan is due 744.00 in fees, but this month's fee lines for it come to {sum}",
    ]))
    expect paid_by(monthly_plan, fee_lines(amounts)).run("--show csv")
      == CommandResult { stdout: web_totals, stderr: warning else "" }
  }
}

test "the report takes off fees just when a fee line starts in the month" with scenarios {
  expected = """
    Billed                           744.00
    Less prepayments                   0.00
    Less commitment fees            -744.00
    Plus this month of commitments   744.00
    Spread cost                      744.00

    """
  earlier = "2026-11-15,2026-12-15,,,,,720,fee,plan,"
  expect paid_by(monthly_plan, fee_lines(["744"])).run().stdout.ends_with(expected)
  expect paid_by(monthly_plan, fee_lines(["0"])).run().stdout.contains("fees")
  expect not paid_by(monthly_plan, earlier).run().stdout.contains("fees")
}
