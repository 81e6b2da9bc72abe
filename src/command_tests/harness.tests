// What the tests in this folder share. Each of them runs the real main on a simulated machine:
//
//     expect Files { bill, plans }.run("--show csv") == CommandResult { stdout, stderr: warned([…]) }
import server/scenarios { CommandResult, run_command }
import ../main

pub const bill_header = "start,end,account,service,resource,tags,cost"
pub const full_bill_header = "{bill_header},kind,commitment,covered_units"
pub const plans_header = "commitment,buyer,start,end,price,units_per_hour"
pub const full_plans_header = "{plans_header},upfront"
pub const usage_header = "platform,user,amount"
pub const totals_header = "team,direct,shared,unused_prepaid,total,why_unassigned"

pub const usual_owners = """
  rule,owner,account,service,resource,tags,note
  shop-tag,shop,,,,team=shop,
  search-tag,search,,,,team=search,
  lab-account,research,lab,,,,asked for by Ann
  shop-db,shop,,,db-1,,
  web-tag,web,,,,team=web,
  log-tag,logging,,,,app=logging,
  """

pub const good_row = "2026-12-01,2026-12-02,lab,vm,,,1"  // 1.00 for research

// The files on the machine. Each of the first four is named as its field is.
pub data Files {
  bill: [u8] = bill_header,
  owners: Str = usual_owners,
  plans: Str? = none,  // the commitments
  usage: Str? = none,
  others: [(Str, Str)] = [],  // each with its name
}

// Reports December 2026, with the commitments and the usage if there are any.
pub fn Files.run(self, options: Str = "", bills: Str = "bill", input: Str = "") -> CommandResult {
  var arguments = "{bills} --month 2026-12 --owners owners {options}"
  if @plans is not none { arguments += " --commitments plans" }
  if @usage is not none { arguments += " --usage usage" }
  @run_exactly(arguments, input)
}

pub fn Files.run_exactly(self, arguments: Str, input: Str = "") -> CommandResult {
  var outcome = CommandResult {}
  scenarios.run(main.main, autostart: false, files: [("bill", @bill), ("owners", @owners)], () => {
    if @plans is some(plans) { scenarios.write_file("plans", plans) }
    if @usage is some(usage) { scenarios.write_file("usage", usage) }
    for (name, contents) in @others { scenarios.write_file(name, contents) }
    outcome = run_command(arguments, input)
  })

  outcome
}

// What `--show csv` prints.
pub fn totals(rows: [Str]) -> Text { "{totals_header}\n{rows.join("\n")}\n" }

// What goes to standard error.
pub fn warned(messages: [Str]) -> Text {
  messages.map(message => "cloud-costs: warning: {message}\n").join("")
}

// How a run ends if a file can't be read or understood.
pub fn refusal(message: Str) -> CommandResult {
  CommandResult { exit_code: 1, stderr: "cloud-costs: {message}\n" }
}

// How a run ends if its command line is wrong.
pub fn wrong_command(message: Str) -> CommandResult {
  CommandResult { exit_code: 2, stderr: "cloud-costs: {message} (see --help)\n" }
}
