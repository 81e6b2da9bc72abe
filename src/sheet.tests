// Runs the command on files that have line breaks around their headings and values.
import csv
import json
import random { Rng }
import server/scenarios { CommandResult, run_command, write_file }
import ./main

const december = "2026-12-01,2027-01-01"
const totals_header = "team,direct,shared,unused_prepaid,total,why_unassigned\n"
const command = "bill --month 2026-12 --owners owners --show csv"

test "a heading, an owner and an account may end in a line break" with scenarios {
  rules = "rule,owner,account,\"tags\n\"\nra,a,prod,team=a\nlab,\"a\n\",lab,\n"
  bill = """
    start,end,account,service,resource,tags,cost
    {december},prod,vm,,team=a,10
    {december},prod,vm,,team=b,20
    {december},"lab\n",vm,,,5
    """
  unassigned = `,20.00,0.00,0.00,20.00,"no rule: account ""prod"", service ""vm"""`
  scenarios.run(main.main, autostart: false, files: [("owners", rules), ("bill", bill)], () => {
    expect run_command(command)
      == CommandResult { stdout: "{totals_header}a,15.00,0.00,0.00,15.00,\n{unassigned}\n" }
  })
}

test "a prepayment isn't charged too when its column starts with a line break" with scenarios {
  bill = """
    ChargePeriodStart,ChargePeriodEnd,SubAccountId,ServiceName,ResourceId,Tags,BilledCost,BillingCurrency,ChargeCategory,ChargeFrequency,"\r\nCommitmentDiscountId",CommitmentDiscountStatus,CommitmentDiscountQuantity
    {december},a,plans,NULL,NULL,8760,USD,Purchase,One-Time,plan,NULL,NULL
    {december},b,vm,NULL,NULL,0,USD,Usage,Usage-Based,plan,Used,558
    """
  plan = "commitment,buyer,start,end,price,units_per_hour\nplan,a,2026-12-01,2027-12-01,8760,1"
  scenarios.run(main.main, autostart: false, files: [("bill", bill), ("plans", plan)], () => {
    write_file("owners", "rule,owner,account\nra,a,a\nrb,b,b")
    expect run_command("{command} --commitments plans") == CommandResult {
      stdout: "{totals_header}b,558.00,0.00,0.00,558.00,\na,0.00,0.00,186.00,186.00,\n",
    }
  })
}

test "a line break inside a value is kept, and lines are numbered as in the file" with scenarios {
  bill = """
    start,end,account,service,resource,tags,"cost\n"
    {december},"\na\n\nb\n","c\r\r\nd","e\rf\u{c}""g",,1
    {december},h,i,,,"2\n"
    {december},h,i,,,"x\n"
    """
  scenarios.run(
    main.main,
    autostart: false,
    files: [("owners", "rule,owner"), ("bill", bill)],
    () => {
      run = run_command("bill --month 2026-12 --owners owners --show unassigned")
      expect csv.rows(run.stdout, ',')[1..].map(row => row[..4].join("|"))
        == ["3|a\n\nb|c\r\nd|e\rf\u{c}\"g", "9|h|i|"]
      expect run.exit_code == 1 and run.stderr.starts_with("cloud-costs: bill:11: cost:")
    },
  )
}

// Every kind of file, with every column, and each column changes the output. A | separates cells,
// and a ~ is a place inside one where spaces are dropped.
const owners = """
  rule|owner|account|service|resource|tags|note
  ra|a|prod|||team~=~a~;~;~env~=~live|
  rb|b||db|||
  rc|c|||vm-1||
  rp|p|lab||||why
  """

const plans = """
  commitment|buyer|start|end|price|units_per_hour|upfront
  plan|a|2026-12-01|2027-01-01|744|1|500
  spare||2026-11-01|2027-01-01|61|2|
  """

const usage = """
  platform|user|amount
  p|a|1
  p|b|3
  """

const own_bill = """
  start|end|account|service|resource|tags|cost|kind|commitment|covered_units|currency|region
  2026-12-01|2027-01-01|prod|vm||team~=~a~;~env~=~live|1||plan|100|USD|eu
  2026-12-01|2027-01-01|prod|vm|vm-2|team~=~b|2|usage||||
  2026-12-01|2027-01-01|lab|db|||4||||USD|
  2026-12-01|2027-01-01|lab|vm|vm-1||8||||USD|
  2026-12-01|2027-01-01|lab|plans|||500|prepayment|plan||USD|
  """

const focus_bill = """
  ChargePeriodStart|ChargePeriodEnd|SubAccountId|ServiceName|ResourceId|Tags|BilledCost|BillingCurrency|ChargeCategory|ChargeFrequency|CommitmentDiscountId|CommitmentDiscountStatus|CommitmentDiscountQuantity
  2026-12-01 00:00:00|2027-01-01T00:00Z|lab|vm|NULL|NULL|16|USD|Usage|NULL|plan|Used|200
  2026-12-01|2027-01-01|prod|vm|null|\{"~team~":"~a~","env":"~live~"}|32|NULL|Usage||NULL||
  2026-12-01|2027-01-01|NULL|tax|NULL||64|USD|Tax||||
  2026-12-01|2027-01-01|lab|plans|||244|USD|Purchase|Recurring|plan||
  2026-12-01|2027-01-01|lab|plans|||0|USD|Usage||plan|Unused|444
  """

const files: List<(Text, Text)> = [
  ("owners", owners),
  ("plans", plans),
  ("usage", usage),
  ("own", own_bill),
  ("focus", focus_bill),
]

const whitespace: List<Text> = [" ", "\t", "\n", "\r", "\r\n", "\u{c}"]

fn padding(edit rng: Rng, probability: F64) -> Text {
  var text = ""
  while rng.chance(probability) { text += whitespace[rng.below(whitespace.size)] }
  text
}

fn padded_cell(cell: Str, edit rng: Rng, probability: F64) -> Text {
  var text = padding(edit rng, probability)
  for at, piece in cell.split('~').list() {
    if at > 0 {
      inner = padding(edit rng, probability)
      text += if cell.starts_with("\{") { json.encode(inner).trim_chars("\"") } else { inner }
    }

    text += piece
  }

  text + padding(edit rng, probability)
}

// Returns what each view prints, with N for the numbers of lines, which line breaks do change.
fn run_padded(seed: u64, probability: F64, mistake: (Str, Str)? = none) -> List<CommandResult> {
  var rng = random.new(seed)
  for (name, contents) in files {
    written = if mistake is some((right, wrong)) {
      contents.replace(right, wrong)
    } else {
      contents
    }

    var text = ""
    for row in written.lines() {
      var cells = List<Text>()
      for cell in row.split('|') { cells.push(padded_cell(cell, edit rng, probability)) }
      csv.add_exact_row(edit text, cells, ',')
    }

    write_file(name, text)
  }

  arguments = "own focus --month 2026-12 --owners owners --commitments plans --usage usage"
  ["csv", "unassigned"].map(view => {
    run = run_command("{arguments} --show {view}")
    CommandResult { ..run, stdout: unnumbered(run.stdout), stderr: unnumbered(run.stderr) }
  })
}

fn unnumbered(printed: Str) -> Text {
  pieces = printed.split(':').map(piece => {
    digits = piece.bytes.skip(0, ascii_set("0123456789"))
    if digits > 0 { "N{piece[digits..]}" } else { Text(piece) }
  })

  pieces.join(":")
}

// At the lower odds, most rows are left alone, and the header often is.
fn check_padding_changes_nothing(seed: u64) {
  scenarios.run(main.main, autostart: false, () => {
    plain = run_padded(seed, 0.0)
    expect plain.all(run => run.exit_code == 0)
    for probability in [0.02, 0.5] { expect run_padded(seed, probability) == plain }
  })
}

test "whitespace around any heading or value, in any file, changes nothing" (seed: u64)
    with scenarios {
  check_padding_changes_nothing(seed)
}

test "whitespace changes nothing in fifty fixed sets of files" with scenarios {
  check_padding_changes_nothing(u64(each(0..50)))
}

test "whitespace hides no mistake, and doesn't change its message" (seed: u64) with scenarios {
  mistake = each<(Str, Str)>(
    ("8||||USD", "8||||JPY"),
    ("64|USD", "64|JPY"),
    ("rb|b", "rb|"),
    ("rb|b", "ra|b"),
    ("spare|", "plan|"),
    ("p|b|3", "p||3"),
    ("|note", "|notes"),
    ("|kind", "|Kind"),
    ("0|USD|Usage||plan|Unused", "0|USD|Usage|||Unused"),
  )
  scenarios.run(main.main, autostart: false, () => {
    plain = run_padded(seed, 0.0, mistake)
    expect plain.all(run => run.exit_code == 1)
    expect run_padded(seed, 0.5, mistake) == plain
  })
}

test "headings that differ only in line breaks clash just as they do with spaces" with scenarios {
  header =
    each("tags,tags~", "~tags,tags", "tags~,tags~", "tags~,tags ", "note,note~", "note~,note ")
  line_break = each("\n", "\r", "\u{c}")
  scenarios.run(main.main, autostart: false, () => {
    write_file("bill", "start,end,account,service,resource,tags,cost\n{december},,,,,1")
    runs = [" ", line_break].map(filler => {
      quoted = "\"{header.replace("~", filler).replace(",", "\",\"")}\""
      write_file("owners", "rule,owner,{quoted}\nra,a,team=a,team=b")
      run = run_command(command)
      CommandResult { ..run, stderr: unnumbered(run.stderr) }
    })

    expect runs[0] == runs[1]
  })
}
