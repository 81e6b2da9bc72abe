// Runs the command on files that have line breaks around their headings and values.
import server/scenarios { CommandResult, run_command }
import ./main

const december = "2026-12-01,2027-01-01"
const totals_header = "team,direct,shared,unused_prepaid,total,why_unassigned\n"
const command = "bill --month 2026-12 --owners owners --show csv"

test "a heading, an owner and an account may end in a line break" with scenarios {
  owners = "rule,owner,account,\"tags\n\"\nra,a,prod,team=a\nlab,\"a\n\",lab,\n"
  bill = """
    start,end,account,service,resource,tags,cost
    {december},prod,vm,,team=a,10
    {december},prod,vm,,team=b,20
    {december},"lab\n",vm,,,5
    """
  unassigned = `,20.00,0.00,0.00,20.00,"no rule: account ""prod"", service ""vm"""`
  scenarios.run(main.main, autostart: false, files: [("owners", owners), ("bill", bill)], () => {
    expect run_command(command)
      == CommandResult { stdout: "{totals_header}a,15.00,0.00,0.00,15.00,\n{unassigned}\n" }
  })
}

test "a prepayment isn't charged too when its column starts with a line break" with scenarios {
  bill = """
    ChargePeriodStart,ChargePeriodEnd,SubAccountId,ServiceName,ResourceId,Tags,BilledCost,BillingCurrency,ChargeCategory,ChargeFrequency,"\r\nCommitmentDiscountId",CommitmentDiscountStatus,CommitmentDiscountQuantity
    {december},a,plans,NULL,NULL,8760,USD,Purchase,One-Time,plan,NULL,NULL
    {december},b,vm,NULL,NULL,0,USD,Usage,Usage-Based,plan,Used,558
    """
  plans = "commitment,buyer,start,end,price,units_per_hour\nplan,a,2026-12-01,2027-12-01,8760,1"
  owners = "rule,owner,account\nra,a,a\nrb,b,b"
  files: [(Str, [u8])] = [("owners", owners), ("bill", bill), ("plans", plans)]
  scenarios.run(main.main, autostart: false, files: files, () => {
    expect run_command("{command} --commitments plans") == CommandResult {
      stdout: "{totals_header}b,558.00,0.00,0.00,558.00,\na,0.00,0.00,186.00,186.00,\n",
    }
  })
}
