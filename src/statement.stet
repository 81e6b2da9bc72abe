// Works out who pays what for the month, in whole cents.
import big { Integer }
import ./commitments { Commitment, Drawdown }
import ./holders { Holder, Reason }
import ./ledger { Ledger }
import ./numbers { Cents }
import ./rounding

pub data Costs { direct: Cents = 0, unused: Cents = 0 }

pub fn Costs.total(self) -> Cents { @direct + @unused }

pub fn Costs.add(edit self, more: Costs) {
  @direct += more.direct
  @unused += more.unused
}

pub data Books { owners: Map<Text, Costs> = Map(), unassigned: Map<Reason, Costs> = Map() }

spec fn Books.usage(self) -> Int {
  @owners.values().sum(costs => costs.direct) + @unassigned.values().sum(costs => costs.direct)
}

spec fn Books.unused(self) -> Int {
  @owners.values().sum(costs => costs.unused) + @unassigned.values().sum(costs => costs.unused)
}

fn Books.post(edit self, holder: Holder, costs: Costs) {
  claim @usage() == (old self).usage() + costs.direct
  claim @unused() == (old self).unused() + costs.unused

  match holder {
    :owner(name) => @owners.get_or_insert(name, Costs {}).add(costs)
    :nobody(reason) => @unassigned.get_or_insert(reason, Costs {}).add(costs)
  }
}

// A commitment's cost in the month.
pub data Spread { name: Text, buyer: Text?, used: Cents, unused: Cents }

pub fn Spread.cost(self) -> Cents { @used + @unused }

pub type Statement {
  pub readonly books: Books,
  pub readonly billed: Cents,  // apart from prepayments
  pub readonly spreads: List<Spread>,
}
  // Team totals plus the unassigned amount equal the month's spread cost, to the cent.
  claim @books.usage() + @books.unused()
    == @billed + @spreads.sum(spread => spread.used) + @spreads.sum(spread => spread.unused)

  // What went unused is all shown as unused, so none of it is in anyone's usage.
  claim @books.unused() == @spreads.sum(spread => spread.unused)

pub fn Statement.of(ledger: Ledger) -> Statement {
  claim result.billed == numbers.nearest_cents(ledger.billed)
  claim result.spreads.size == ledger.drawdowns.size
  claim every at, drawdown in ledger.drawdowns.values() {
    result.spreads[at].used == drawdown.used_cost()
      and result.spreads[at].used + result.spreads[at].unused == drawdown.cost()
  }

  billed = numbers.nearest_cents(ledger.billed)
  var books = billed_costs(ledger), spreads = List<Spread>()
  for drawdown in ledger.drawdowns.values() {
    invariant books.usage() == billed + spreads.sum(spread => spread.used)
    invariant books.unused() == spreads.sum(spread => spread.unused)

    spreads.push(books.post_commitment(drawdown))
  }

  Statement { books, billed, spreads }
}

fn Books.post_commitment(edit self, drawdown: Drawdown) -> Spread {
  claim result.used == drawdown.used_cost() and result.used + result.unused == drawdown.cost()
  claim @usage() == (old self).usage() + result.used
  claim @unused() == (old self).unused() + result.unused

  Commitment { name, buyer, .. } = drawdown.commitment
  spread = Spread { name, buyer, used: drawdown.used_cost(), unused: drawdown.unused_cost() }
  shares = drawdown.shares()
  for at, share in shares {
    invariant @usage() == (old self).usage() + shares[..at].sum(done => done.cents)
    invariant @unused() == (old self).unused()

    @post(share.holder, Costs { direct: share.cents })
  }

  if spread.unused != 0 {
    holder: Holder = if buyer is some(owner) { :owner(owner) } else { :nobody(:no_buyer(name)) }
    @post(holder, Costs { unused: spread.unused })
  }

  spread
}

fn billed_costs(ledger: Ledger) -> Books {
  claim result.usage() == numbers.nearest_cents(ledger.billed) and result.unused() == 0

  entries = ledger.tallies.entry_list().sorted_by(entry => entry.key.sort_key())
  shares = rounding.round_together(
    entries.map(entry => Integer.from_i128(entry.value.cost)),
    Integer.from_i128(numbers.fine_per_cent),
    numbers.nearest_cents(ledger.billed),
  )

  var books = Books {}
  for at, direct in shares {
    invariant books.usage() == shares[..at].sum() and books.unused() == 0

    books.post(entries[at].key, Costs { direct })
  }

  books
}
