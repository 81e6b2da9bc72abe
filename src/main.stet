// The command: reads the files that it's given, and prints the report.
import cli
import io
import system
import time
import ./bill { BillReader }
import ./inputs
import ./ledger { Ledger }
import ./ownership { Rulebook }
import ./platforms { Usage }
import ./report
import ./csv_output
import ./statement { Statement }
import ./warnings

// Turns a cloud billing export into each team's monthly cost. Every file is CSV with a header row.
data Options {
  // start, end, account, service, resource, tags, cost [, kind, commitment, covered_units,
  // currency], or a FOCUS export. Several are read in order, as one bill
  bills: Bills,
  month: time.YearMonth,   // the month to report, in UTC
  owners: cli.File,        // rule, owner [, account, service, resource, tags]
  commitments: cli.File?,  // commitment, buyer, start, end, price, units_per_hour [, upfront]
  usage: cli.File?,        // platform, user, amount
  overhead: Text?,         // an owner whose costs are divided among the teams by what they spend
  show: View = :report,    // the report, its totals as CSV, or each unassigned line as CSV
}

type Bills = List<cli.FileOrDash> where it.size > 0

type View = report | csv | unassigned

Options is cli.Cli {
  bills as "BILL"
  month as "--month YYYY-MM"
  owners as "--owners FILE"
  commitments as "--commitments FILE"
  usage as "--usage FILE"
  overhead as "--overhead NAME"
  show as "--show"
}

fn print(lines: Str) { Console.print(lines.trim_suffix("\n")) }

fn check_overhead(name: Str, rulebook: Rulebook, usages: [Usage]) {
  if usages.any(usage => usage.platform == name) {
    fail cli.invalid("cloud-costs", "--overhead {name} can't be a platform")
  }

  if not rulebook.rules.any(rule => rule.owner == name) {
    fail cli.invalid("cloud-costs", "--overhead {name} isn't any rule's owner")
  }
}

fn final_statement(ledger: Ledger, usages: [Usage], overhead: Text?) -> Statement {
  var statement = Statement.of(ledger, platforms.final_payers(usages))
  if overhead is some(name) { statement.spread_overhead(name) }
  statement
}

fn run(options: Options) {
  rulebook = inputs.read_rules(io.reader(options.owners.path()))
  usages = match options.usage {
    some(file) => inputs.read_usages(io.reader(file.path()))
    none => List<Usage>()
  }

  overhead = options.overhead.map(name => Text(name.trim()))
  if overhead is some(name) { check_overhead(name, rulebook, usages) }

  var ledger = Ledger.new(options.month)
  if options.commitments is some(file) {
    inputs.each_commitment(io.reader(file.path()), commitment => ledger.add_commitment(commitment))
  }

  var reader = BillReader.new(options.bills.size)
  for at, bill in options.bills {
    input = io.reader_or_stdin(bill.path())
    if at == 0 and options.show == :unassigned { print(csv_output.unassigned_header()) }
    reader.each_line(input, line => {
      charge = ledger.add(line, rulebook) else return
      if options.show == :unassigned and charge.holder is :nobody(reason) {
        print(
          csv_output.unassigned_row(line, charge.cost, ledger.covered_cost(line, charge), reason)
        )
      }
    })
  }

  match options.show {
    :report => print(report.text(ledger, final_statement(ledger, usages, overhead)))
    :csv => print(csv_output.totals(final_statement(ledger, usages, overhead).books))
    :unassigned => {}  // Those were printed as they were read, since there may be millions.
  }

  found = reader.copy_finder.possible_copies.map(warnings.about_copy)
    + warnings.about_bill(ledger)
    + warnings.about_names(usages, ledger, rulebook)
  for warning in found {
    Log.line("cloud-costs: warning: {system.unquoted_line(warning)}")
  }
}

fn main() -> u8 {
  options = cli.read<Options>("cloud-costs", reject_repeats: true) catch e { return cli.report(e) }
  var names = Set<Text>()
  for bill in options.bills {
    if not names.add(bill.text()) {
      return cli.report(cli.invalid("cloud-costs", "{bill} was given twice"))
    }
  }

  run(options) catch e {
    if e is cli.Error(mistake) { return cli.report(mistake) }
    return io.report(1, "cloud-costs: {system.unquoted_line("{e}")}")
  }

  0
}
