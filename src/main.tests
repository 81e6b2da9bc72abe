// These tests run the real main on a simulated machine.
import server/scenarios { CommandResult, run_command, write_file }

const owners = """
  rule,owner,account,service,resource,tags,note
  shop-tag,shop,,,,team=shop,
  search-tag,search,,,,team=search,
  lab-account,research,lab,,,,asked for by Ann
  shop-db,shop,,,db-1,,
  """

const bill_header = "start,end,account,service,resource,tags,cost\n"
const command = "bill --month 2026-12 --owners owners"

fn with_tool(scene: fn()) {
  scenarios.run(main, autostart: false, files: [("owners", owners), ("bill", bill_header)], scene)
}

// Expects the command to print nothing but this message, once the file holds `contents`.
fn expect_refusal(file: Str, contents: Str, message: Str, arguments: Str = command) {
  write_file(file, contents)
  expect run_command(arguments)
    == CommandResult { exit_code: 1, stderr: "cloud-costs: {message}\n" }
}

test "each line goes to its owner, or is explained" with scenarios {
  bill = """
    start,end,region,account,service,resource,tags,cost
    2026-12-01,2026-12-02,eu,prod,vm,vm-1,env=prod; team = shop,1200.504
    2026-12-01,2026-12-02,eu,lab,db,db-1,team=search,"1E2"
    2026-12-01T09:00:00Z,2026-12-01T10:00:00Z,eu,lab,vm,vm-2,team=search,7
    2026-12-02,2026-12-03,eu,lab,vm,vm-2,team=search,7
    2026-12-02,2026-12-03,eu,lab,vm,vm-3,,-0.50
    2026-12-31T20:00:00-08:00,2026-12-31T21:00:00-08:00,eu,lab,vm,vm-3,,99
    2026-12-31,2027-01-01,eu,prod,support,,,30
    """
  expected = """
    Cloud costs for 2026-12

    Team           Direct  Unused prepaid     Total
    shop         1,300.50            0.00  1,300.50
    research        -0.50            0.00     -0.50

    All teams    1,300.00            0.00  1,300.00
    Unassigned      44.00            0.00     44.00
    Spread cost  1,344.00            0.00  1,344.00

    Unassigned  Lines  First line  Why
         30.00      1           8  no rule: account "prod", service "support"
         14.00      2           4  claimed equally by rules "search-tag" and "lab-account"

    """
  with_tool(() => {
    expect run_command("- --month 2026-12 --owners owners", input: bill) == CommandResult {
      stdout: expected,
      stderr: "cloud-costs: warning: left out 1 line of other months\n",
    }
  })
}

test "a bill that can't be understood stops the report" with scenarios {
  with_tool(() => {
    for (row, message) in [
      (
        "2026-12-01,2026-12-02,a,b,c,,",
        `cost: expected a number below 10^19, such as 12.50, but found ""`,
      ),
      (
        "12/1/26,2026-12-02,a,b,c,,1",
        `start: expected 2026-12-01 or 2026-12-01T09:00:00Z, but found "12/1/26"`,
      ),
      ("2026-12-02,2026-12-01,a,b,c,,1", "the line ends before it starts"),
      ("2026-12-01,2026-12-02,a,b,c,x,1", `tags: expected key=value;key=value, but found "x"`),
      (
        "2026-12-01,2026-12-02,a,b,c,,1e15",
        "the amounts add up to 10^15 or more, which is too much to count",
      ),
      (
        "2026-12-01,2026-12-02,a,b,c,,1,200",
        "a row has a different number of cells than the header",
      ),
      ("2026-12-01,2026-12-02,\"a\nb", "a quote isn't closed"),
    ] {
      expect_refusal("bill", "{bill_header}{row}\n", "bill:2: {message}")
    }

    expect_refusal("bill", "", "bill:1: expected a header row")
    expect_refusal("bill", "start,end\n", `bill:1: the column "account" is missing`)
  })
}

test "rules that can't be understood stop the report" with scenarios {
  with_tool(() => {
    expect_refusal("owners", "rule,owner\na,x\na,y", "owners:3: there's already a rule named a")
    expect_refusal("owners", "rule,owner\na, ", "owners:2: owner: can't be blank")
    expect_refusal(
      "owners",
      "rule,owner,acount\na,x,prod",
      `owners:1: unknown column "acount" (expected rule, owner, account, service, resource, tags or note)`,
    )
  })
}

test "repeating a tag doesn't make a rule more specific" with scenarios {
  with_tool(() => {
    write_file("owners", "rule, owner, tags\none, x, a=1;a=1\ntwo, y, b=2")
    write_file("bill", "{bill_header}2026-12-01,2026-12-02,,,,a=1;b=2,5")
    expect run_command(command).stdout.contains(`claimed equally by rules "one" and "two"`)
  })
}

test "a wrong command line, a missing file and an empty month are each reported" with scenarios {
  with_tool(() => {
    expect run_command("bill --month December --owners owners").exit_code == 2
    expect run_command("gone --month 2026-12 --owners owners")
      == CommandResult { exit_code: 1, stderr: "cloud-costs: \"gone\": no such file or folder\n" }
    expect run_command(command).stderr
      == "cloud-costs: warning: the bill has no charges for 2026-12\n"
  })
}
