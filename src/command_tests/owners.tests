// Whose each line is.
import csv
import server/scenarios { CommandResult }
import ./harness { Files, bill_header, refusal, totals, warned }

test "each line goes to its owner, or is explained" with scenarios {
  bill = """
    start,end,region,account,service,resource,tags,cost
    2026-12-01,2026-12-02,eu,prod,vm,vm-1,env=prod; team = shop,1200.504
    2026-12-01,2026-12-02,eu,lab,db,db-1,team=search,"1E2"
    2026-12-01T09:00:00Z,2026-12-01T10:00:00Z,eu,lab,vm,vm-2,team=search,7
    2026-12-02,2026-12-03,eu,lab,vm,vm-2,team=search,7
    2026-12-02,2026-12-03,eu,lab,vm,vm-3,,-0.50
    2026-12-31T20:00:00-08:00,2026-12-31T21:00:00-08:00,eu,lab,vm,vm-3,,99
    2026-12-31,2027-01-01,eu,prod,support,,,30
    """
  expected = """
    Cloud costs for 2026-12

    Team           Direct  Shared  Unused prepaid     Total
    shop         1,300.50    0.00            0.00  1,300.50
    research        -0.50    0.00            0.00     -0.50

    All teams    1,300.00    0.00            0.00  1,300.00
    Unassigned      44.00    0.00            0.00     44.00
    Spread cost  1,344.00    0.00            0.00  1,344.00

    Unassigned  Lines  First line  Why
         30.00      1           8  no rule: account "prod", service "support"
         14.00      2           4  claimed equally by rules "search-tag" and "lab-account"

    """
  expect Files {}.run(bills: "-", input: bill) == CommandResult {
    stdout: expected,
    stderr: warned(["left out 1 line of other months, costing 99.00"]),
  }
}

test "the most specific rule wins, one owner's rules can tie, and a comma doesn't end a tag"
    with scenarios {
  owners = """
    rule,owner,account,service,resource,tags
    rest,c,,,,
    wide,a,prod,db,,team=a
    exact,b,,,db-1,
    lab,a,lab,,,
    gpus,a,,gpu,,
    """
  bill = """
    {bill_header}
    2026-12-01,2027-01-01,prod,db,db-1,team=a,100
    2026-12-01,2027-01-01,prod,db,db-2,team=a,40
    2026-12-01,2027-01-01,lab,gpu,,,7
    2026-12-01,2027-01-01,prod,db,db-3,"team=a,env=live",2
    """
  expect Files { owners }.run("--show csv", bills: "-", input: bill) == CommandResult {
    stdout: totals([
      "b,100.00,0.00,0.00,100.00,",
      "a,40.00,0.00,0.00,40.00,",
      "c,2.00,0.00,0.00,2.00,",
      `,7.00,0.00,0.00,7.00,"claimed equally by rules ""lab"" and ""gpus"""`,
    ]),
  }
}

test "repeating a tag doesn't make a rule more specific" with scenarios {
  owners = "rule, owner, tags\none, x, a=1;a=1\ntwo, y, b=2"
  bill = "{bill_header}\n2026-12-01,2026-12-02,,,,a=1;b=2,5"
  expect Files { bill, owners }.run().stdout.contains(`claimed equally by rules "one" and "two"`)
}

test "names and tags keep their case, and lose the spaces around them" with scenarios {
  bill = """
    {bill_header}
    2026-12-01,2026-12-02, lab ,vm,,,1
    2026-12-01,2026-12-02,Lab,vm,,,2
    2026-12-01,2026-12-02,Lab,vm,,Team=shop;team=Shop;team=shop=x,4
    2026-12-01,2026-12-02,Lab,vm,, ; team = shop ;,8
    """
  rows = csv.rows(Files { bill }.run("--show csv").stdout, ',')
  expect rows[1..].map(row => (row[0], row[4]))
    == [("shop", "8.00"), ("research", "1.00"), ("", "6.00")]
}

test "rules that can't be understood stop the report" with scenarios {
  for (owners, message) in [
    ("rule,owner\na,x\na,y", "owners:3: there's already a rule named a"),
    ("rule,owner\n,x", "owners:2: rule: can't be blank"),
    ("rule,owner\na, ", "owners:2: owner: can't be blank"),
    (
      "rule,owner,acount\na,x,prod",
      `owners:1: unknown column "acount" (expected rule, owner, account, service, resource, tags or note)`,
    ),
  ] {
    expect Files { owners }.run() == refusal(message)
  }
}
