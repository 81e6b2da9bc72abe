// What the tests in this folder share. Each of them runs the real main on a simulated machine:
//
//     expect Files { bill, plans }.run("--show csv") == CommandResult { stdout: totals([…]) }
import server/scenarios { CommandResult, run_command }
import ../main

pub const bill_header = "start,end,account,service,resource,tags,cost"
pub const full_bill_header = "{bill_header},kind,commitment,covered_units"
pub const plans_header = "commitment,buyer,start,end,price,units_per_hour"
pub const full_plans_header = "{plans_header},upfront"
pub const usage_header = "platform,user,amount"
pub const totals_header = "team,direct,shared,unused_prepaid,total,why_unassigned"
pub const list_header = "line,account,service,resource,tags,cost,covered_cost,why_unassigned"

pub const focus_header = "ChargePeriodStart,ChargePeriodEnd,SubAccountId,ServiceName,ResourceId,"
  + "Tags,BilledCost,BillingCurrency,ChargeCategory"

pub const focus_commitment_columns =
  "ChargeFrequency,CommitmentDiscountId,CommitmentDiscountStatus,CommitmentDiscountQuantity"

pub const full_focus_header = "{focus_header},{focus_commitment_columns}"

pub const usual_owners = """
  rule,owner,account,service,resource,tags,note
  shop-tag,shop,,,,team=shop,
  search-tag,search,,,,team=search,
  lab-account,research,lab,,,,asked for by Ann
  shop-db,shop,,,db-1,,
  web-tag,web,,,,team=web,
  log-tag,logging,,,,app=logging,
  """

pub const december = "2026-12-01T00:00:00Z,2027-01-01T00:00:00Z"  // a start and an end
pub const web_json = `"{""team"":""web""}"`  // the tag team=web, as a cell of FOCUS
pub const good_row = "2026-12-01,2026-12-02,lab,vm,,,1"  // 1.00 for research
pub const web_plan = "plan,web,2026-11-01,2027-01-01,1464,1"  // 1.00 an hour, for 1 unit

// It has an upfront of 0, so 744.00 is due in fees for December.
pub const monthly_plan = "plan,logging,2026-06-01,2027-06-01,8760,1,0"

// Each of these teams owns the account that has its name.
pub fn owners_of_accounts(teams: [Str]) -> Text {
  "rule,owner,account\n" + teams.map(team => "r{team},{team},{team}\n").join("")
}

// The files on the machine. Each of the first four is named as its field is.
pub data Files {
  bill: Text = bill_header,
  owners: Text = usual_owners,
  plans: Text? = none,  // the commitments
  usage: Text? = none,
  others: List<(Text, Text)> = [],  // each with its name
}

// The rows of some commitments, and of a bill that has the columns for them.
pub fn plan_files(plans: Str, lines: Str = "", header: Str = plans_header) -> Files {
  Files { bill: "{full_bill_header}\n{lines}", plans: "{header}\n{plans}" }
}

// Reports December 2026, with the commitments and the usage if there are any.
pub fn Files.run(self, options: Str = "", bills: Str = "bill", input: [u8] = []) -> CommandResult {
  var arguments = "{bills} --month 2026-12 --owners owners {options}"
  if @plans is not none { arguments += " --commitments plans" }
  if @usage is not none { arguments += " --usage usage" }
  @run_exactly(arguments, input)
}

pub fn Files.run_exactly(self, arguments: Str, input: [u8] = []) -> CommandResult {
  var outcome = CommandResult {}
  scenarios.run(main.main, autostart: false, files: [("bill", @bill), ("owners", @owners)], () => {
    if @plans is some(plans) { scenarios.write_file("plans", plans) }
    if @usage is some(usage) { scenarios.write_file("usage", usage) }
    for (name, contents) in @others { scenarios.write_file(name, contents) }
    outcome = run_command(arguments, input)
  })

  outcome
}

// What `--show csv` prints.
pub fn totals(rows: [Str]) -> Text { "{totals_header}\n{rows.join("\n")}\n" }

// What goes to standard error.
pub fn warned(messages: [Str]) -> Text {
  messages.map(message => "cloud-costs: warning: {message}\n").join("")
}

// How a run ends if a file can't be read or understood.
pub fn refusal(message: Str) -> CommandResult {
  CommandResult { exit_code: 1, stderr: "cloud-costs: {message}\n" }
}

// How a run ends if its command line is wrong.
pub fn wrong_command(message: Str) -> CommandResult {
  CommandResult { exit_code: 2, stderr: "cloud-costs: {message} (see --help)\n" }
}
