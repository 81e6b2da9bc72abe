// The command line, and all of the ways in which it can be wrong. Each fails with a cli.Error.
import cli
import time
import ./ownership { Rulebook }
import ./platforms { Usage }

const program = "cloud-costs"

// Turns a cloud billing export into each team's monthly cost. Every file is CSV with a header row.
pub data Options {
  // start, end, account, service, resource, tags, cost [, kind, commitment, covered_units,
  // currency], or a FOCUS export. Several are read in order, as one bill
  bills: Bills,
  month: time.YearMonth,   // the month to report, in UTC
  owners: cli.File,        // rule, owner [, account, service, resource, tags]
  commitments: cli.File?,  // commitment, buyer, start, end, price, units_per_hour [, upfront]
  usage: cli.File?,        // platform, user, amount
  overhead: Text?,         // an owner whose costs are divided among the teams by what they spend
  show: View = :report,    // the report, its totals as CSV, or each unassigned line as CSV
}

pub type Bills = List<cli.FileOrDash> where it.size > 0

pub type View = report | csv | unassigned

pub Options is cli.Cli {
  bills as "BILL"
  month as "--month YYYY-MM"
  owners as "--owners FILE"
  commitments as "--commitments FILE"
  usage as "--usage FILE"
  overhead as "--overhead NAME"
  show as "--show"
}

pub fn read() -> Options {
  options = cli.read<Options>(program, reject_repeats: true)
  var names = Set<Text>()
  for bill in options.bills {
    if not names.add(bill.text()) { fail cli.invalid(program, "{bill} was given twice") }
  }

  options
}

// The overhead's name. `read` can't check it, since that needs the owners and the usage.
pub fn Options.checked_overhead(self, rulebook: Rulebook, usages: [Usage]) -> Text? {
  name = (try @overhead).trim()
  if usages.any(usage => usage.platform == name) {
    fail cli.invalid(program, "--overhead {name} can't be a platform")
  }

  if not rulebook.rules.any(rule => rule.owner == name) {
    fail cli.invalid(program, "--overhead {name} isn't any rule's owner")
  }

  Text(name)
}
