// Works out who pays what for the month, in whole cents.
import big { Integer }
import ./commitments { Commitment, Drawdown }
import ./holders { Holder, Reason }
import ./ledger { Ledger }
import ./numbers { Cents }
import ./platforms { Payer }
import ./rounding

pub data Costs { direct: Cents = 0, shared: Cents = 0, unused: Cents = 0 }

pub fn Costs.total(self) -> Cents { @direct + @shared + @unused }

pub fn Costs.add(edit self, more: Costs) {
  @direct += more.direct
  @shared += more.shared
  @unused += more.unused
}

pub data Books { owners: Map<Text, Costs> = Map(), unassigned: Map<Reason, Costs> = Map() }

spec fn Books.usage(self) -> Int {
  @owners.values().sum(costs => costs.direct + costs.shared)
    + @unassigned.values().sum(costs => costs.direct + costs.shared)
}

spec fn Books.unused(self) -> Int {
  @owners.values().sum(costs => costs.unused) + @unassigned.values().sum(costs => costs.unused)
}

spec fn Books.row(self, holder: Holder) -> Costs {
  match holder {
    :owner(name) => @owners.get(name) else Costs {}
    :nobody(reason) => @unassigned.get(reason) else Costs {}
  }
}

spec fn Costs.exceeds(self, before: Costs, direct: Int, shared: Int, unused: Int) -> Bool {
  @direct == before.direct + direct
    and @shared == before.shared + shared
    and @unused == before.unused + unused
}

fn Books.post(edit self, holder: Holder, costs: Costs) {
  claim @row(holder).exceeds((old self).row(holder), costs.direct, costs.shared, costs.unused)
  claim every other: Holder { other == holder or @row(other) == (old self).row(other) }
  claim @usage() == (old self).usage() + costs.direct + costs.shared
  claim @unused() == (old self).unused() + costs.unused

  match holder {
    :owner(name) => @owners.get_or_insert(name, Costs {}).add(costs)
    :nobody(reason) => @unassigned.get_or_insert(reason, Costs {}).add(costs)
  }
}

// A commitment's cost in the month.
pub data Spread { name: Text, buyer: Text?, used: Cents, unused: Cents, shares: Map<Holder, Cents> }

spec fn Spread.is_of(self, drawdown: Drawdown) -> Bool {
  @name == drawdown.commitment.name
    and @buyer == drawdown.commitment.buyer
    and drawdown.is_divided_as(@used, @shares)
}

spec fn Spread.used_by(self, holder: Holder) -> Int { @shares.get(holder) else 0 }

// What went unused is the buyer's, or is unassigned if there's no buyer.
spec fn Spread.unused_by(self, holder: Holder) -> Int {
  is_buyer = match holder {
    :owner(name) => @buyer == name
    :nobody(reason) => @buyer is none and reason == :no_buyer(@name)
  }

  if is_buyer { @unused } else { 0 }
}

// Whether each holder has the cost of its own lines, its share of each commitment that it drew on,
// what went unused of those that it bought, and nothing else.
spec fn Books.are_own_costs(self, ledger: Ledger, spreads: [Spread]) -> Bool {
  every holder: Holder {
    row = @row(holder)
    for_lines = row.direct - spreads.sum(spread => spread.used_by(holder))
    rounding.is_within_a_cent(for_lines, ledger.cost_of(holder), numbers.fine_per_cent)
      and row.shared == 0
      and row.unused == spreads.sum(spread => spread.unused_by(holder))
  }
}

pub fn Spread.cost(self) -> Cents { @used + @unused }

// The part of a platform's own costs that a team, or nobody, ends up with.
pub data Transfer { platform: Text, team: Text?, costs: Costs }

pub type Statement {
  pub readonly books: Books,
  pub readonly billed: Cents,  // apart from prepayments
  pub readonly spreads: List<Spread>,
  pub readonly transfers: List<Transfer>,
  own: ProofOnly<Books>,  // before the platforms' costs are passed on
}
  // Team totals plus the unassigned amount equal the month's spread cost, to the cent.
  claim @books.usage() + @books.unused()
    == @billed + @spreads.sum(spread => spread.used) + @spreads.sum(spread => spread.unused)

  // What went unused is all shown as unused, so none of it is in anyone's usage.
  claim @books.unused() == @spreads.sum(spread => spread.unused)

pub fn Statement.of(ledger: Ledger, platforms: Map<Text, List<Payer>>) -> Statement {
  claim result.billed == numbers.nearest_cents(ledger.billed)
  claim result.spreads.size == ledger.drawdowns.size
  claim every at, drawdown in ledger.drawdowns.values() {
    result.spreads[at].used == drawdown.used_cost()
      and result.spreads[at].used + result.spreads[at].unused == drawdown.cost()
      and result.spreads[at].is_of(drawdown)
  }

  claim result.own.are_own_costs(ledger, result.spreads)

  billed = numbers.nearest_cents(ledger.billed)
  var books = billed_costs(ledger), spreads = List<Spread>()
  for drawdown in ledger.drawdowns.values() {
    invariant books.usage() == billed + spreads.sum(spread => spread.used)
    invariant books.unused() == spreads.sum(spread => spread.unused)
    invariant books.are_own_costs(ledger, spreads)

    spreads.push(books.post_commitment(drawdown))
  }

  (final_books, transfers) = pass_along(books, platforms)
  Statement { books: final_books, billed, spreads, transfers, own: proof_only(books) }
}

fn Books.post_commitment(edit self, drawdown: Drawdown) -> Spread {
  claim result.used == drawdown.used_cost() and result.used + result.unused == drawdown.cost()
  claim @usage() == (old self).usage() + result.used
  claim @unused() == (old self).unused() + result.unused
  claim result.is_of(drawdown)
  claim every holder: Holder {
    @row(holder)
      .exceeds((old self).row(holder), result.used_by(holder), 0, result.unused_by(holder))
  }

  Commitment { name, buyer, .. } = drawdown.commitment
  spread = Spread {
    name,
    buyer,
    used: drawdown.used_cost(),
    unused: drawdown.unused_cost(),
    shares: drawdown.shares(),
  }

  shares = spread.shares.entry_list()
  for at, share in shares {
    invariant @usage() == (old self).usage() + shares[..at].sum(done => done.value)
    invariant every holder: Holder {
      is_done = any i in 0..at { shares[i].key == holder }
      @row(holder)
        .exceeds((old self).row(holder), if is_done { spread.used_by(holder) } else { 0 }, 0, 0)
    }

    @post(share.key, Costs { direct: share.value })
  }

  if spread.unused != 0 {
    @post(Holder.of(buyer, :no_buyer(name)), Costs { unused: spread.unused })
  }

  spread
}

fn billed_costs(ledger: Ledger) -> Books {
  claim result.usage() == numbers.nearest_cents(ledger.billed) and result.unused() == 0
  claim result.are_own_costs(ledger, [])

  entries = ledger.tallies.entry_list().sorted_by(entry => entry.key.sort_key())
  shares = rounding.round_together(
    entries.map(entry => Integer.from_i128(entry.value.cost)),
    Integer.from_i128(numbers.fine_per_cent),
    numbers.nearest_cents(ledger.billed),
  )

  prove every i in 0..entries.size {
    every j in 0..i { entries[i].key != entries[j].key }
  }

  var books = Books {}
  for at, direct in shares {
    invariant every i in 0..at { books.row(entries[i].key) == Costs { direct: shares[i] } }
    invariant every holder: Holder {
      books.row(holder) == Costs {} or any i in 0..at { entries[i].key == holder }
    }

    invariant books.usage() == shares[..at].sum() and books.unused() == 0

    books.post(entries[at].key, Costs { direct })
  }

  books
}

// Moves each platform's own costs to those who end up paying for it.
fn pass_along(own: Books, platforms: Map<Text, List<Payer>>) -> (Books, List<Transfer>) {
  claim result.0.usage() == own.usage() and result.0.unused() == own.unused()

  var books = Books { unassigned: own.unassigned }, transfers = List<Transfer>()
  spec unassigned = books
  owners = own.owners.entry_list()
  for at, owner in owners {
    invariant books.usage()
      == unassigned.usage() + owners[..at].sum(done => done.value.direct + done.value.shared)
    invariant books.unused() == unassigned.unused() + owners[..at].sum(done => done.value.unused)

    match platforms.get(owner.key) {
      some(payers) => transfers.append(books.post_platform(owner.key, owner.value, payers))
      none => books.post(:owner(owner.key), owner.value)
    }
  }

  (books, transfers)
}

// A platform's unused commitment is split by itself, so that it stays unused on its users' books.
fn Books.post_platform(edit self, platform: Str, own: Costs, payers: [Payer]) -> List<Transfer> {
  claim @usage() == (old self).usage() + own.direct + own.shared
  claim @unused() == (old self).unused() + own.unused

  weights = payers.map(payer => payer.weight)
  usage_shares = rounding.split(own.direct + own.shared, weights)
  unused_shares = rounding.split(own.unused, weights)

  var transfers = List<Transfer>()
  for at, payer in payers {
    invariant @usage() == (old self).usage() + usage_shares[..at].sum()
    invariant @unused() == (old self).unused() + unused_shares[..at].sum()

    costs = Costs { shared: usage_shares[at], unused: unused_shares[at] }
    if costs == Costs {} { continue }

    @post(Holder.of(payer.team, :reaches_no_team(platform)), costs)
    transfers.push(Transfer { platform, team: payer.team, costs })
  }

  transfers
}
