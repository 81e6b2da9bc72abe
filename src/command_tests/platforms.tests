// Passing the platforms' costs on to their users.
import server/scenarios { CommandResult }
import ./harness { Files, bill_header, owners_of_accounts, refusal, totals, usage_header, warned }

test "platforms that use each other are passed on to teams" with scenarios {
  owners = owners_of_accounts(["cluster", "logs", "attic"])
  bill = """
    {bill_header}
    2026-12-01,2026-12-02,cluster,,,,300
    2026-12-01,2026-12-02,logs,,,,100
    2026-12-01,2026-12-02,attic,,,,5
    """
  usage = """
    {usage_header}
    cluster,shop,50
    cluster,logs,50
    logs,cluster,0.25
    logs,search,0.25
    attic,shop,0
    lgos,shop,1
    """
  expected = """
    Cloud costs for 2026-12

    Team         Direct  Shared  Unused prepaid   Total
    shop           0.00  233.33            0.00  233.33
    search         0.00  166.67            0.00  166.67

    All teams      0.00  400.00            0.00  400.00
    Unassigned     0.00    5.00            0.00    5.00
    Spread cost    0.00  405.00            0.00  405.00

    Unassigned  Lines  First line  Why
          5.00                     part of platform "attic" that no team uses

    Platform  Paid for by   Shared  Unused prepaid
    attic     (unassigned)    5.00            0.00
    cluster   shop          200.00            0.00
    cluster   search        100.00            0.00
    logs      search         66.67            0.00
    logs      shop           33.33            0.00

    """
  expect Files { bill, owners, usage }.run() == CommandResult {
    stdout: expected,
    stderr: warned([
      "no rule has the platform lgos as its owner",
      "no rule has the team shop as its owner",
      "no rule has the team search as its owner",
    ]),
  }
}

test "a platform's use of itself is ignored, and a closed loop is unassigned" with scenarios {
  owners = owners_of_accounts(["a", "b", "p", "q", "r", "s"])
  bill = """
    {bill_header}
    2026-12-01,2027-01-01,p,vm,,,300
    2026-12-01,2027-01-01,q,vm,,,100
    2026-12-01,2027-01-01,r,vm,,,5
    2026-12-01,2027-01-01,s,vm,,,7
    """
  usage = "{usage_header}\np,a,1\np,q,1\np,p,9\nq,b,1\nq,p,1\nr,s,1\ns,r,1\n"
  expect Files { bill, owners, usage }.run("--show csv") == CommandResult {
    stdout: totals([
      "a,0.00,233.33,0.00,233.33,",
      "b,0.00,166.67,0.00,166.67,",
      `,0.00,7.00,0.00,7.00,"part of platform ""s"" that no team uses"`,
      `,0.00,5.00,0.00,5.00,"part of platform ""r"" that no team uses"`,
    ]),
  }
}

test "usage that can't be understood stops the report" with scenarios {
  for (row, message) in [
    ("logs,shop,-1", `amount: expected 0 or more, but found "-1"`),
    (",shop,1", "platform: can't be blank"),
    ("logs,,1", "user: can't be blank"),
  ] {
    expect Files { usage: "{usage_header}\n{row}" }.run() == refusal("usage:2: {message}")
  }
}
