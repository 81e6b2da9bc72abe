// Values that several modules' tests start from. They're all in January 1970, so that hour 0 is the
// month's first and hour 743 its last.
import time
import ./commitments { Commitment }
import ./hours { Period, Span }
import ./ledger { Line, Place }
import ./numbers { Fine }
import ./ownership { Rule, Rulebook }

pub fn month() -> time.YearMonth { time.YearMonth { year: 1970, month: 1 } }

pub fn number(text: Str) -> Fine { numbers.read(text) else panic("not a number") }

// Accounts a, b and c belong to owners of the same names, and two rules claim the account "both".
pub fn rulebook() -> Rulebook {
  var book = Rulebook.new()
  for name in ["a", "b", "c"] {
    book.add(Rule { name, owner: name, conditions: [:account(name)] })
  }

  book.add(Rule { name: "one", owner: "a", conditions: [:account("both")] })
  book.add(Rule { name: "two", owner: "b", conditions: [:account("both")] })
  book
}

pub fn whole_hours(start: Int, end: Int) -> Period {
  Period.between(Moment.from_seconds(start * 3600), Moment.from_seconds(end * 3600))
}

pub fn line(account: Str, cost: Str, start: Int = 0, end: Int = 1) -> Line {
  Line {
    place: Place { number: 2 },
    period: whole_hours(start, end),
    account,
    service: "vm",
    resource: "",
    tags: [],
    cost: number(cost),
  }
}

pub fn commitment(price: Int, start: Int, end: Int, buyer: Text? = "c") -> Commitment {
  Commitment {
    name: "plan",
    buyer,
    term: Span { start, end },
    price,
    upfront: price,
    units_per_hour: number("1"),
  }
}
