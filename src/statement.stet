// Works out who pays what for the month, in whole cents.
import big { Integer }
import ./holders { Holder, Reason }
import ./ledger { Ledger }
import ./numbers { Cents }
import ./rounding

pub data Costs { direct: Cents = 0 }

pub fn Costs.total(self) -> Cents { @direct }

pub fn Costs.add(edit self, more: Costs) { @direct += more.direct }

pub data Books { owners: Map<Text, Costs> = Map(), unassigned: Map<Reason, Costs> = Map() }

spec fn Books.total(self) -> Int {
  @owners.values().sum(costs => costs.direct) + @unassigned.values().sum(costs => costs.direct)
}

fn Books.post(edit self, holder: Holder, costs: Costs) {
  claim @total() == (old self).total() + costs.direct

  match holder {
    :owner(name) => @owners.get_or_insert(name, Costs {}).add(costs)
    :nobody(reason) => @unassigned.get_or_insert(reason, Costs {}).add(costs)
  }
}

pub type Statement { pub readonly books: Books, pub readonly spread_cost: Cents }
  // Team totals plus the unassigned amount equal the month's spread cost, to the cent.
  claim @books.total() == @spread_cost

pub fn Statement.of(ledger: Ledger) -> Statement {
  claim result.spread_cost == numbers.nearest_cents(ledger.billed)

  Statement { books: billed_costs(ledger), spread_cost: numbers.nearest_cents(ledger.billed) }
}

fn billed_costs(ledger: Ledger) -> Books {
  claim result.total() == numbers.nearest_cents(ledger.billed)

  entries = ledger.tallies.entry_list().sorted_by(entry => entry.key.sort_key())
  shares = rounding.round_together(
    entries.map(entry => Integer.from_i128(entry.value.cost)),
    Integer.from_i128(numbers.fine_per_cent),
    numbers.nearest_cents(ledger.billed),
  )

  var books = Books {}
  for at, direct in shares {
    invariant books.total() == shares[..at].sum()

    books.post(entries[at].key, Costs { direct })
  }

  books
}
