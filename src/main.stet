// The command: reads the files that it's given, and prints the report.
import cli
import io
import system
import time
import ./inputs
import ./ledger { Ledger }
import ./platforms { Usage }
import ./report
import ./statement { Statement }
import ./warnings

// Turns a cloud billing export into each team's monthly cost. Every file is CSV with a header row.
data Options {
  // start, end, account, service, resource, tags, cost [, kind, commitment, covered_units]
  bill: cli.FileOrDash,
  month: time.YearMonth,   // the month to report, in UTC
  owners: cli.File,        // rule, owner [, account, service, resource, tags]
  commitments: cli.File?,  // commitment, buyer, start, end, price, units_per_hour
  usage: cli.File?,        // platform, user, amount
}

Options is cli.Cli {
  bill as "BILL", month as "--month YYYY-MM", owners as "--owners FILE"
  commitments as "--commitments FILE"
  usage as "--usage FILE"
}

fn run(options: Options) {
  rulebook = inputs.read_rules(io.reader(options.owners.path()))
  usages = match options.usage {
    some(file) => inputs.read_usages(io.reader(file.path()))
    none => List<Usage>()
  }

  var ledger = Ledger.new(options.month)
  if options.commitments is some(file) {
    inputs.each_commitment(io.reader(file.path()), commitment => ledger.add_commitment(commitment))
  }

  bill = io.reader_or_stdin(options.bill.path())
  inputs.each_billing_line(bill, line => ledger.add(line, rulebook))

  payers = platforms.final_payers(usages)
  io.with_stdout(add => add(report.text(ledger, Statement.of(ledger, payers))))
  for warning in warnings.about_bill(ledger) + warnings.about_platforms(payers.keys(), rulebook) {
    Log.line("cloud-costs: warning: {system.unquoted_line(warning)}")
  }
}

fn main() -> u8 {
  options = cli.read<Options>("cloud-costs") catch e { return cli.report(e) }
  run(options) catch e {
    return io.report(1, "cloud-costs: {system.unquoted_line("{e}")}")
  }

  0
}
