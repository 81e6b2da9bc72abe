// Each rule's owner is its name in capitals.
fn rulebook(rules: [(Str, List<Fact>)]) -> Rulebook {
  var book = Rulebook.new()
  for (name, conditions) in rules {
    book.add(Rule { name, owner: name.upper_ascii(), conditions })
  }

  book
}

fn line() -> List<Fact> {
  [:account("prod"), :service("db"), :resource("db-1"), :tag("team", "a")]
}

test "a rule has to meet all of its conditions" {
  expect rulebook([]).judge(line()) == :unclaimed
  expect rulebook([("a", [:account("prod"), :service("vm")])]).judge(line()) == :unclaimed
  expect rulebook([("a", [:service("prod")])]).judge(line()) == :unclaimed
  expect rulebook([("a", [:account("prod"), :service("db")])]).judge(line()) == :owned("A")
}

test "more conditions win, and a resource beats them all" {
  expect rulebook([("any", [])]).judge(line()) == :owned("ANY")
  expect rulebook([("any", []), ("a", [:service("db")])]).judge(line()) == :owned("A")
  expect rulebook([
    ("wide", [:account("prod"), :service("db"), :tag("team", "a")]),
    ("exact", [:resource("db-1")]),
  ]).judge(line()) == :owned("EXACT")
}

test "a tie names all of the best rules, in the order that they were given" {
  book = rulebook([
    ("tag", [:tag("team", "a")]),
    ("any", []),
    ("service", [:service("db")]),
    ("account", [:account("prod")]),
  ])
  expect book.judge(line()) == :contested(["tag", "service", "account"])
}

test "a more specific rule settles a tie" {
  book = rulebook([("a", [:service("db")]), ("b", [:account("prod")]), ("c", [:resource("db-1")])])
  expect book.judge(line()) == :owned("C")
}

test "two rules tie even if they name the same owner" {
  book = rulebook([("a", [:service("db")]), ("A", [:account("prod")])])
  expect book.judge(line()) == :contested(["a", "A"])
}

test "a repeated tag doesn't make a rule tie with itself" {
  book = rulebook([("a", [:tag("team", "a")])])
  expect book.judge([:tag("team", "a"), :tag("team", "a")]) == :owned("A")
}
