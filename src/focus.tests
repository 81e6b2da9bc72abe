import server/scenarios { CommandResult, run_command, write_file }
import ./main

fn pairs(text: Str) -> List<(Text, Text)> { parse_tags(text).map(tag => (tag.key, tag.value)) }

test "tags keep their order, and their values as written" {
  expect pairs("") == [] and pairs("\{ }") == []
  expect pairs(`{"z": 1.50, "y": -1E3, "x": true, "w": false, "v": null, "u": "NULL"}`)
    == [("z", "1.50"), ("y", "-1E3"), ("x", "true"), ("w", "false"), ("v", ""), ("u", "NULL")]
  expect pairs(`{"a=b;c": "d;e=f"}`) == [("a=b;c", "d;e=f")]
  expect pairs(`{" team ": " a ", "team": "b"}`) == [("team", "a"), ("team", "b")]
}

test "tags that are nested, or aren't a JSON object, are refused" {
  text = each(
    `{"a": {}}`,
    `{"a": 1, "b": []}`,
    `{"a": [1], "a": 1}`,
    "[]",
    "1",
    `"a"`,
    "a=b",
    `{"a": 1`,
    `{} {}`,
  )
  expect read_tags(text) is none
}

test "a time may leave out its zone or its seconds, but only in FOCUS's two forms" {
  for text in ["2026-12-01 09:30:00", "2026-12-01T09:30Z", "2026-12-01T10:30:00+01:00"] {
    expect time.parse("2026-12-01T09:30:00Z") == parse_time("start", text)
  }

  expect parse_time("start", "2026-12-01") == parse_time("start", "2026-12-01 00:00:00")
  for text in [
    "2026-12-01T09:30:00",
    "2026-12-01 09:30",
    "2026-12-01 09:30+01",
    "2026-02-30 09:30:00",
    "2026-12-01T24:30Z",
  ] {
    expect parse_time("start", text) fails sheet.Mistake { .. }
  }
}

const owners = """
  rule,owner,tags
  web-tag,web,team=web
  log-tag,logging,app=logging
  centre,search,centre=42;live=true
  """

const header = "ChargePeriodStart,ChargePeriodEnd,SubAccountId,ServiceName,ResourceId,Tags,BilledCost,BillingCurrency,ChargeCategory"
const own_header = "start,end,account,service,resource,tags,cost"
const december = "2026-12-01T00:00:00Z,2027-01-01T00:00:00Z"
const web = `"{""team"":""web""}"`
const options = "--month 2026-12 --owners owners.csv"

fn with_tool(scene: fn()) {
  scenarios.run(main.main, autostart: false, files: [("owners.csv", owners)], scene)
}

fn refusal(message: Str) -> CommandResult {
  CommandResult { exit_code: 1, stderr: "cloud-costs: {message}\n" }
}

test "a FOCUS bill's rows go to their owners" with scenarios {
  bill = """
    {header},EffectiveCost
    2026-12-01 00:00:00,2026-12-02 00:00:00,prod,compute,vm-1,"\{""team"": ""w\\u0065b"", ""old"": null}",100.5,USD,Usage,1
    2026-12-01T09:00Z,2026-12-01T10:00Z,prod,database,db-1,"\{""centre"":42,""live"":true}",40,USD,Purchase,1
    {december},prod,storage,b-1,"\{""memo"":""x;team=web""}",7,USD,Usage,1
    {december},prod,compute,null,{web},-10,USD,Credit,1
    {december},NULL,tax,NULL,NULL,8,USD,Tax,1
    """
  with_tool(() => {
    run = run_command("- {options} --show csv", input: bill)
    expect run.exit_code == 0 and run.stderr == ""
    expect run.stdout.lines() == [
      "team,direct,shared,unused_prepaid,total,why_unassigned",
      "web,90.50,0.00,0.00,90.50,",
      "search,40.00,0.00,0.00,40.00,",
      `,8.00,0.00,0.00,8.00,"no rule: account """", service ""tax"""`,
      `,7.00,0.00,0.00,7.00,"no rule: account ""prod"", service ""storage"""`,
    ]
  })
}

test "NULL is blank in FOCUS, but a bill that has cost isn't FOCUS" with scenarios {
  with_tool(() => {
    write_file(
      "a",
      "{header.replace(",", " , ")}\n{december}, NULL ,null,Null,NULL,1,NULL,Adjustment",
    )
    write_file("b", "{own_header},BilledCost,currency\n{december},NULL,null,NULL,,2,9,EUR")
    write_file("c", "{header}\n{december},a,b,NULL,null,3,null,Usage")
    list = csv.rows(run_command("a b c {options} --show unassigned").stdout, ',')
    expect list[1..].map(row => row[..6].join(","))
      == ["a:2,,,Null,,1", "b:2,NULL,null,NULL,,2", "c:2,a,b,,,3"]

    write_file("b", "{own_header},BilledCost\n2026-12-01T09:00Z,2026-12-02,,,,,2,9")
    expect run_command("b {options}") == refusal(
      `b:2: start: expected 2026-12-01 or 2026-12-01T09:00:00Z, but found "2026-12-01T09:00Z"`
    )
  })
}

test "a FOCUS row that can't be understood stops the report" with scenarios {
  with_tool(() => {
    write_file("part1.csv", "{header}\n{december},prod,compute,vm-1,{web},5,USD,Usage")
    for (rest, message) in [
      (",5,EUR,Usage", `BillingCurrency: expected USD, as on earlier lines, but found "EUR"`),
      (",NULL,USD,Usage", `BilledCost: expected a number below 10^19, such as 12.50, but found ""`),
      ("a=b,5,USD,Usage", `Tags: expected a JSON object with nothing nested, but found "a=b"`),
      (
        ",5,USD,usage",
        `ChargeCategory: expected Usage, Purchase, Tax, Credit or Adjustment, but found "usage"`,
      ),
      (
        ",5,USD,NULL",
        `ChargeCategory: expected Usage, Purchase, Tax, Credit or Adjustment, but found ""`,
      ),
    ] {
      write_file("part2.csv", "{header}\n{december},prod,compute,vm-1,{rest}")
      expect run_command("part1.csv part2.csv {options} --show csv")
        == refusal("part2.csv:2: {message}")
    }
  })
}

test "a FOCUS column that's missing, or only looks right, is refused" with scenarios {
  with_tool(() => {
    for column in header.split(',') {
      if column == "BilledCost" { continue }  // Without that, it isn't FOCUS.
      expect run_command("- {options}", input: header.replace(column, "Other"))
        == refusal("standard input:1: the column \"{column}\" is missing")
      lookalike = column.lower_ascii()
      expect run_command("- {options}", input: header.replace(column, lookalike))
        == refusal("standard input:1: the column \"{lookalike}\" has to be written \"{column}\"")
    }
  })
}
