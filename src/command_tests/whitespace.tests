// Spaces and line breaks around headings and values.
import csv
import json
import random { Rng }
import server/scenarios { CommandResult }
import ./harness {
  Files, bill_header, december, full_bill_header, full_focus_header, full_plans_header,
  owners_of_accounts, plans_header, totals, usage_header,
}

test "a heading, an owner and an account may end in a line break" with scenarios {
  owners = "rule,owner,account,\"tags\n\"\nra,a,prod,team=a\nlab,\"a\n\",lab,\n"
  bill = """
    {bill_header}
    {december},prod,vm,,team=a,10
    {december},prod,vm,,team=b,20
    {december},"lab\n",vm,,,5
    """
  unassigned = `,20.00,0.00,0.00,20.00,"no rule: account ""prod"", service ""vm"""`
  expect Files { bill, owners }.run("--show csv")
    == CommandResult { stdout: totals(["a,15.00,0.00,0.00,15.00,", unassigned]) }
}

test "a prepayment isn't charged too when its column starts with a line break" with scenarios {
  header = full_focus_header.replace("CommitmentDiscountId", "\"\r\nCommitmentDiscountId\"")
  bill = """
    {header}
    {december},a,plans,NULL,NULL,8760,USD,Purchase,One-Time,plan,NULL,NULL
    {december},b,vm,NULL,NULL,0,USD,Usage,Usage-Based,plan,Used,558
    """
  plans = "{plans_header}\nplan,a,2026-12-01,2027-12-01,8760,1"
  expect Files { bill, owners: owners_of_accounts(["a", "b"]), plans }.run("--show csv")
    == CommandResult {
      stdout: totals(["b,558.00,0.00,0.00,558.00,", "a,0.00,0.00,186.00,186.00,"]),
    }
}

test "a line break inside a value is kept, and lines are numbered as in the file" with scenarios {
  bill = """
    start,end,account,service,resource,tags,"cost\n"
    {december},"\na\n\nb\n","c\r\r\nd","e\rf\u{c}""g",,1
    {december},h,i,,,"2\n"
    {december},h,i,,,"x\n"
    """
  run = Files { bill, owners: "rule,owner" }.run("--show unassigned")
  expect csv.rows(run.stdout, ',')[1..].map(row => row[..4].join("|"))
    == ["3|a\n\nb|c\r\nd|e\rf\u{c}\"g", "9|h|i|"]
  expect run.exit_code == 1 and run.stderr.starts_with("cloud-costs: bill:11: cost:")
}

// Every kind of file, with every column, and each column changes the output. A | separates cells,
// and a ~ is a place inside one where spaces are dropped.
const sample_owners = """
  rule|owner|account|service|resource|tags|note
  ra|a|prod|||team~=~a~;~;~env~=~live|
  rb|b||db|||
  rc|c|||vm-1||
  rp|p|lab||||why
  """

const sample_plans = """
  {full_plans_header.replace(",", "|")}
  plan|a|2026-12-01|2027-01-01|744|1|500
  spare||2026-11-01|2027-01-01|61|2|
  """

const sample_usage = """
  {usage_header.replace(",", "|")}
  p|a|1
  p|b|3
  """

const own_bill = """
  {full_bill_header.replace(",", "|")}|currency|region
  2026-12-01|2027-01-01|prod|vm||team~=~a~;~env~=~live|1||plan|100|USD|eu
  2026-12-01|2027-01-01|prod|vm|vm-2|team~=~b|2|usage||||
  2026-12-01|2027-01-01|lab|db|||4||||USD|
  2026-12-01|2027-01-01|lab|vm|vm-1||8||||USD|
  2026-12-01|2027-01-01|lab|plans|||500|prepayment|plan||USD|
  """

const focus_bill = """
  {full_focus_header.replace(",", "|")}
  2026-12-01 00:00:00|2027-01-01T00:00Z|lab|vm|NULL|NULL|16|USD|Usage|NULL|plan|Used|200
  2026-12-01|2027-01-01|prod|vm|null|\{"~team~":"~a~","env":"~live~"}|32|NULL|Usage||NULL||
  2026-12-01|2027-01-01|NULL|tax|NULL||64|USD|Tax||||
  2026-12-01|2027-01-01|lab|plans|||244|USD|Purchase|Recurring|plan||
  2026-12-01|2027-01-01|lab|plans|||0|USD|Usage||plan|Unused|444
  """

const whitespace: List<Text> = [" ", "\t", "\n", "\r", "\r\n", "\u{c}"]

fn padding(edit rng: Rng, probability: F64) -> Text {
  var text = ""
  while rng.chance(probability) { text += whitespace[rng.below(whitespace.size)] }
  text
}

fn padded_cell(cell: Str, edit rng: Rng, probability: F64) -> Text {
  var text = padding(edit rng, probability)
  for at, piece in cell.split('~').list() {
    if at > 0 {
      inner = padding(edit rng, probability)
      text += if cell.starts_with("\{") { json.encode(inner).trim_chars("\"") } else { inner }
    }

    text += piece
  }

  text + padding(edit rng, probability)
}

fn padded_file(sample: Str, edit rng: Rng, probability: F64, mistake: (Str, Str)?) -> Text {
  written = if mistake is some((right, wrong)) {
    sample.replace(right, wrong)
  } else {
    Text(sample)
  }

  var text = ""
  for row in written.lines() {
    var cells = List<Text>()
    for cell in row.split('|') { cells.push(padded_cell(cell, edit rng, probability)) }
    csv.add_exact_row(edit text, cells, ',')
  }

  text
}

// Returns what each view prints, with N for the numbers of lines, which line breaks do change.
fn run_padded(seed: u64, probability: F64, mistake: (Str, Str)? = none) -> List<CommandResult> {
  var rng = random.new(seed)
  files = Files {
    owners: padded_file(sample_owners, edit rng, probability, mistake),
    plans: padded_file(sample_plans, edit rng, probability, mistake),
    usage: padded_file(sample_usage, edit rng, probability, mistake),
    bill: padded_file(own_bill, edit rng, probability, mistake),
    others: [("focus", padded_file(focus_bill, edit rng, probability, mistake))],
  }

  ["csv", "unassigned"].map(view => {
    run = files.run("--show {view}", bills: "bill focus")
    CommandResult { ..run, stdout: unnumbered(run.stdout), stderr: unnumbered(run.stderr) }
  })
}

fn unnumbered(printed: Str) -> Text {
  pieces = printed.split(':').map(piece => {
    digits = piece.bytes.skip(0, ascii_set("0123456789"))
    if digits > 0 { "N{piece[digits..]}" } else { Text(piece) }
  })

  pieces.join(":")
}

// At the lower odds, most rows are left alone, and the header often is.
fn check_padding_changes_nothing(seed: u64) {
  plain = run_padded(seed, 0.0)
  expect plain.all(run => run.exit_code == 0)
  for probability in [0.02, 0.5] { expect run_padded(seed, probability) == plain }
}

test "whitespace around any heading or value, in any file, changes nothing" (seed: u64)
    with scenarios {
  check_padding_changes_nothing(seed)
}

test "whitespace changes nothing in fifty fixed sets of files" with scenarios {
  check_padding_changes_nothing(u64(each(0..50)))
}

test "whitespace hides no mistake, and doesn't change its message" (seed: u64) with scenarios {
  mistake = each<(Str, Str)>(
    ("8||||USD", "8||||JPY"),
    ("64|USD", "64|JPY"),
    ("rb|b", "rb|"),
    ("rb|b", "ra|b"),
    ("spare|", "plan|"),
    ("p|b|3", "p||3"),
    ("|note", "|notes"),
    ("|kind", "|Kind"),
    ("0|USD|Usage||plan|Unused", "0|USD|Usage|||Unused"),
  )
  plain = run_padded(seed, 0.0, mistake)
  expect plain.all(run => run.exit_code == 1)
  expect run_padded(seed, 0.5, mistake) == plain
}

test "headings that differ only in line breaks clash just as they do with spaces" with scenarios {
  header =
    each("tags,tags~", "~tags,tags", "tags~,tags~", "tags~,tags ", "note,note~", "note~,note ")
  line_break = each("\n", "\r", "\u{c}")
  bill = "{bill_header}\n{december},,,,,1"
  runs = [" ", line_break].map(filler => {
    quoted = "\"{header.replace("~", filler).replace(",", "\",\"")}\""
    run = Files { bill, owners: "rule,owner,{quoted}\nra,a,team=a,team=b" }.run("--show csv")
    CommandResult { ..run, stderr: unnumbered(run.stderr) }
  })

  expect runs[0] == runs[1]
}
