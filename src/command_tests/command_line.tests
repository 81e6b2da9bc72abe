// The command line. The check of --overhead's name is in overhead.tests.
import server/scenarios
import ./harness { Files, plans_header, refusal, usage_header, warned, wrong_command }

test "a wrong command line, a missing file and an empty month are each reported" with scenarios {
  expect Files {}.run_exactly("bill --month December --owners owners").exit_code == 2
  expect Files {}.run(bills: "gone") == refusal(`"gone": no such file or folder`)
  expect Files {}.run().stderr == warned(["the bill has no charges for 2026-12"])
}

test "an option that's given twice is refused, so that no file is left unread" with scenarios {
  (option, first, second) = each(
    ("--usage", "usage", "more-usage"),
    ("--commitments", "plans", "more-plans"),
    ("--owners", "more-owners", "more-owners"),
    ("--month", "2026-11", "2026-10"),
  )
  files = Files {
    others: [
      ("usage", "{usage_header}\nlogs,shop,1"),
      ("more-usage", "{usage_header}\ncluster,shop,1"),
      ("plans", "{plans_header}\nyear,shop,2026-12-01,2027-12-01,8760,2"),
      ("more-plans", plans_header),
      ("more-owners", "rule,owner\nall,shop"),
    ],
  }

  expect files.run("{option} {first} {option} {second}")
    == wrong_command("{option} was given twice")
}

test "no bill, or the same name twice, is a wrong command line" with scenarios {
  name = each("part1.csv", "-")
  expect Files {}.run(bills: "")
    == wrong_command("too few arguments for BILL...: expected at least 1")
  expect Files {}.run(bills: "{name} bill {name}") == wrong_command("{name} was given twice")
}
