// The command: reads the files that it's given, and prints the report.
import cli
import io
import system
import ./bill { BillReader }
import ./command_line { Options, View }
import ./copies { PossibleCopy }
import ./csv_output
import ./inputs
import ./ledger { Ledger, Line }
import ./ownership { Rulebook }
import ./platforms { Usage }
import ./report
import ./statement { Statement }
import ./warnings

fn print(lines: Str) { Console.print(lines.trim_suffix("\n")) }

// Unassigned lines are listed as they're read, since there may be millions.
fn add_line(edit ledger: Ledger, line: Line, rulebook: Rulebook, view: View) {
  charge = ledger.add(line, rulebook) else return
  if view == :unassigned and charge.holder is :nobody(reason) {
    print(csv_output.unassigned_row(line, charge.cost, ledger.covered_cost(line, charge), reason))
  }
}

// Adds every part's lines to the ledger, and returns the parts that look like copies.
fn add_bill(edit ledger: Ledger, options: Options, rulebook: Rulebook) -> List<PossibleCopy> {
  // The list's header waits until the first part is open, so that a bill that isn't there gets only
  // an error, and not what looks like an empty list.
  first = io.reader_or_stdin(options.bills[0].path())
  if options.show == :unassigned { print(csv_output.unassigned_header()) }

  var reader = BillReader.new(options.bills.size)
  reader.each_line(first, line => add_line(edit ledger, line, rulebook, options.show))
  for part in options.bills[1..] {
    input = io.reader_or_stdin(part.path())
    reader.each_line(input, line => add_line(edit ledger, line, rulebook, options.show))
  }

  reader.copy_finder.possible_copies
}

fn final_statement(ledger: Ledger, usages: [Usage], overhead: Text?) -> Statement {
  var statement = Statement.of(ledger, platforms.final_payers(usages))
  if overhead is some(name) { statement.divide_overhead(name) }
  statement
}

fn run(options: Options) {
  rulebook = inputs.read_rules(io.reader(options.owners.path()))
  usages = match options.usage {
    some(file) => inputs.read_usages(io.reader(file.path()))
    none => List<Usage>()
  }

  overhead = options.checked_overhead(rulebook, usages)

  var ledger = Ledger.new(options.month)
  if options.commitments is some(file) {
    inputs.each_commitment(io.reader(file.path()), commitment => ledger.add_commitment(commitment))
  }

  possible_copies = add_bill(edit ledger, options, rulebook)
  match options.show {
    :report => print(report.text(ledger, final_statement(ledger, usages, overhead)))
    :csv => print(csv_output.totals(final_statement(ledger, usages, overhead).books))
    :unassigned => {}  // `add_bill` has printed it.
  }

  for warning in warnings.find(possible_copies, ledger, usages, rulebook) {
    Log.line("cloud-costs: warning: {system.unquoted_line(warning)}")
  }
}

fn main() -> u8 {
  run(command_line.read()) catch e {
    if e is cli.Error(mistake) { return cli.report(mistake) }
    return io.report(1, "cloud-costs: {system.unquoted_line("{e}")}")
  }

  0
}
