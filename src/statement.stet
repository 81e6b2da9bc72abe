// Works out who pays what for the month, in whole cents.
part overhead, statement_proofs

import big { Integer }
import ./commitments { Commitment, Drawdown }
import ./holders { Holder, Reason }
import ./ledger { Ledger }
import ./numbers { Cents }
import ./platforms { Payer, are_final, can_share }
import ./rounding

pub data Costs { direct: Cents = 0, shared: Cents = 0, unused: Cents = 0 }

pub fn Costs.total(self) -> Cents { @direct + @shared + @unused }

pub fn Costs.add(edit self, more: Costs) {
  @direct += more.direct
  @shared += more.shared
  @unused += more.unused
}

pub data Books { owners: Map<Text, Costs> = Map(), unassigned: Map<Reason, Costs> = Map() }

spec fn Books.usage(self) -> Int {
  @owners.values().sum(costs => costs.direct + costs.shared)
    + @unassigned.values().sum(costs => costs.direct + costs.shared)
}

spec fn Books.unused(self) -> Int {
  @owners.values().sum(costs => costs.unused) + @unassigned.values().sum(costs => costs.unused)
}

spec fn Books.row(self, holder: Holder) -> Costs {
  match holder {
    :owner(name) => @owners.get(name) else Costs {}
    :nobody(reason) => @unassigned.get(reason) else Costs {}
  }
}

spec fn Costs.exceeds(self, before: Costs, direct: Int, shared: Int, unused: Int) -> Bool {
  @direct == before.direct + direct
    and @shared == before.shared + shared
    and @unused == before.unused + unused
}

fn Books.post(edit self, holder: Holder, costs: Costs) {
  claim @row(holder).exceeds((old self).row(holder), costs.direct, costs.shared, costs.unused)
  claim every other: Holder { other == holder or @row(other) == (old self).row(other) }
  claim @usage() == (old self).usage() + costs.direct + costs.shared
  claim @unused() == (old self).unused() + costs.unused

  match holder {
    :owner(name) => @owners.get_or_insert(name, Costs {}).add(costs)
    :nobody(reason) => @unassigned.get_or_insert(reason, Costs {}).add(costs)
  }
}

// A commitment's cost in the month.
pub data CommitmentCost {
  name: Text,
  buyer: Text?,
  used: Cents,
  unused: Cents,
  shares: Map<Holder, Cents>,
}

spec fn CommitmentCost.is_of(self, drawdown: Drawdown) -> Bool {
  @name == drawdown.commitment.name
    and @buyer == drawdown.commitment.buyer
    and drawdown.is_divided_as(@used, @shares)
}

spec fn CommitmentCost.used_by(self, holder: Holder) -> Int { @shares.get(holder) else 0 }

// What went unused is the buyer's, or is unassigned if there's no buyer.
spec fn CommitmentCost.unused_by(self, holder: Holder) -> Int {
  is_buyer = match holder {
    :owner(name) => @buyer == name
    :nobody(reason) => @buyer is none and reason == :no_buyer(@name)
  }

  if is_buyer { @unused } else { 0 }
}

// Whether each holder has the cost of its own lines, its share of each commitment that it drew on,
// what went unused of those that it bought, and nothing else.
spec fn Books.are_own_costs(self, ledger: Ledger, commitment_costs: [CommitmentCost]) -> Bool {
  every holder: Holder {
    row = @row(holder)
    for_lines = row.direct - commitment_costs.sum(cost => cost.used_by(holder))
    rounding.is_within_a_cent(for_lines, ledger.cost_of(holder), numbers.fine_per_cent)
      and row.shared == 0
      and row.unused == commitment_costs.sum(cost => cost.unused_by(holder))
  }
}

pub fn CommitmentCost.total(self) -> Cents { @used + @unused }

// The part of a platform's own costs that a team, or nobody, ends up with.
pub data Transfer { platform: Text, team: Text?, costs: Costs }

spec fn Transfer.goes_to(self, holder: Holder) -> Bool {
  match holder {
    :owner(name) => @team == name
    :nobody(reason) => @team is none and reason == :reaches_no_team(@platform)
  }
}

// Whether the row is `own` plus what the transfers bring to `holder`, each in its own column.
spec fn Costs.receives(self, own: Costs, holder: Holder, transfers: [Transfer]) -> Bool {
  @exceeds(
    own,
    0,
    transfers.sum(part => if part.goes_to(holder) { part.costs.shared } else { 0 }),
    transfers.sum(part => if part.goes_to(holder) { part.costs.unused } else { 0 }),
  )
}

spec fn sent_by(transfers: [Transfer], platform: Text) -> [Transfer] {
  transfers.filter(part => part.platform == platform)
}

// Whether the parts pass on all of a platform's own costs, and give each payer its share by weight.
spec fn divides(parts: [Transfer], own: Costs, payers: [Payer]) -> Bool {
  opaque
  total = payers.sum(payer => payer.weight.value())

  parts.sum(part => part.costs.shared) == own.direct + own.shared
    and parts.sum(part => part.costs.unused) == own.unused
    and every payer in payers {
      shared = parts.sum(part => if part.team == payer.team { part.costs.shared } else { 0 })
      unused = parts.sum(part => if part.team == payer.team { part.costs.unused } else { 0 })
      rounding.is_within_a_cent(shared, payer.weight.value() * (own.direct + own.shared), total)
        and rounding.is_within_a_cent(unused, payer.weight.value() * own.unused, total)
    }
}

spec fn Transfer.is_to_a_payer(self, platforms: Map<Text, List<Payer>>) -> Bool {
  platforms.get(@platform) is some(payers) and any payer in payers { payer.team == @team }
}

// Whether these are the books `own`, with each platform's costs moved to its payers.
spec fn Books.are_passed_along(
  self,
  own: Books,
  platforms: Map<Text, List<Payer>>,
  transfers: [Transfer],
) -> Bool {
  (every transfer in transfers { transfer.is_to_a_payer(platforms) })
    and (every platform, payers in platforms {
      divides(sent_by(transfers, platform), own.row(:owner(platform)), payers)
    })
    and every holder: Holder {
      if holder is :owner(name) and platforms.has(name) {
        @row(holder) == Costs {}
      } else {
        @row(holder).receives(own.row(holder), holder, transfers)
      }
    }
}

pub type Statement {
  pub readonly books: Books,
  pub readonly charged: Cents,  // apart from prepayments and fees
  pub readonly commitment_costs: List<CommitmentCost>,
  pub readonly transfers: List<Transfer>,
  own: ProofOnly<Books>,  // before the platforms' costs are passed on
}
  // Team totals plus the unassigned amount equal the month's spread cost, to the cent.
  claim @books.usage() + @books.unused()
    == @charged
      + @commitment_costs.sum(cost => cost.used)
      + @commitment_costs.sum(cost => cost.unused)

  // What went unused is all shown as unused, so none of it is in anyone's usage.
  claim @books.unused() == @commitment_costs.sum(cost => cost.unused)

pub fn Statement.of(ledger: Ledger, platforms: Map<Text, List<Payer>>) -> Statement {
  proved require are_final(platforms)
  claim result.charged == numbers.nearest_cents(ledger.charged)
  claim result.commitment_costs.size == ledger.drawdowns.size
  claim every at, drawdown in ledger.drawdowns.values() {
    result.commitment_costs[at].used == drawdown.used_cost()
      and result.commitment_costs[at].used + result.commitment_costs[at].unused == drawdown.cost()
      and result.commitment_costs[at].is_of(drawdown)
  }

  claim result.own.are_own_costs(ledger, result.commitment_costs)
  claim result.books.are_passed_along(result.own, platforms, result.transfers)

  // A team that's no platform's payer is charged nothing for any of them.
  claim every team: Text {
    is_payer = any _, payers in platforms {
      any payer in payers { payer.team == team }
    }

    is_payer
      or platforms.has(team)
      or result.books.row(:owner(team)) == result.own.row(:owner(team))
  }

  charged = numbers.nearest_cents(ledger.charged)
  var books = charged_costs(ledger), commitment_costs = List<CommitmentCost>()
  for drawdown in ledger.drawdowns.values() {
    invariant books.usage() == charged + commitment_costs.sum(cost => cost.used)
    invariant books.unused() == commitment_costs.sum(cost => cost.unused)

    // Each holder has just its own lines, and its part of each commitment that's posted so far.
    invariant books.are_own_costs(ledger, commitment_costs)

    commitment_costs.push(books.post_commitment(drawdown))
  }

  (final_books, transfers) = pass_along(books, platforms)
  prove every team: Text {
    if every part in transfers { part.team != team } {
      platforms.has(team) or final_books.row(:owner(team)) == books.row(:owner(team))
    }
  } by {
    others_receive_nothing(transfers, :owner(team))
  }

  Statement { books: final_books, charged, commitment_costs, transfers, own: proof_only(books) }
}

fn Books.post_commitment(edit self, drawdown: Drawdown) -> CommitmentCost {
  claim result.used == drawdown.used_cost() and result.used + result.unused == drawdown.cost()
  claim @usage() == (old self).usage() + result.used
  claim @unused() == (old self).unused() + result.unused
  claim result.is_of(drawdown)
  claim every holder: Holder {
    @row(holder)
      .exceeds((old self).row(holder), result.used_by(holder), 0, result.unused_by(holder))
  }

  Commitment { name, buyer, .. } = drawdown.commitment
  cost = CommitmentCost {
    name,
    buyer,
    used: drawdown.used_cost(),
    unused: drawdown.unused_cost(),
    shares: drawdown.shares(),
  }

  shares = cost.shares.entry_list()
  for at, share in shares {
    invariant @usage() == (old self).usage() + shares[..at].sum(done => done.value)
    invariant every holder: Holder {
      is_done = any i in 0..at { shares[i].key == holder }
      @row(holder)
        .exceeds((old self).row(holder), if is_done { cost.used_by(holder) } else { 0 }, 0, 0)
    }

    @post(share.key, Costs { direct: share.value })
  }

  if cost.unused != 0 {
    @post(Holder.of(buyer, :no_buyer(name)), Costs { unused: cost.unused })
  }

  cost
}

fn charged_costs(ledger: Ledger) -> Books {
  claim result.usage() == numbers.nearest_cents(ledger.charged) and result.unused() == 0
  claim result.are_own_costs(ledger, [])

  entries = ledger.tallies.entry_list().sorted_by(entry => entry.key.sort_key())
  shares = rounding.round_together(
    entries.map(entry => Integer.from_i128(entry.value.cost)),
    Integer.from_i128(numbers.fine_per_cent),
    numbers.nearest_cents(ledger.charged),
  )

  prove every i in 0..entries.size {
    every j in 0..i { entries[i].key != entries[j].key }
  }

  var books = Books {}
  for at, direct in shares {
    invariant every i in 0..at { books.row(entries[i].key) == Costs { direct: shares[i] } }
    invariant every holder: Holder {
      books.row(holder) == Costs {} or any i in 0..at { entries[i].key == holder }
    }

    invariant books.usage() == shares[..at].sum() and books.unused() == 0

    books.post(entries[at].key, Costs { direct })
  }

  books
}

// Moves each platform's own costs to those who end up paying for it.
fn pass_along(own: Books, platforms: Map<Text, List<Payer>>) -> (Books, List<Transfer>) {
  proved require are_final(platforms)
  claim result.0.usage() == own.usage() and result.0.unused() == own.unused()
  claim result.0.are_passed_along(own, platforms, result.1)

  var books = Books { unassigned: own.unassigned }, transfers = List<Transfer>()
  spec unassigned = books
  owners = own.owners.entry_list()
  for at, owner in owners {
    invariant books.usage()
      == unassigned.usage() + owners[..at].sum(done => done.value.direct + done.value.shared)
    invariant books.unused() == unassigned.unused() + owners[..at].sum(done => done.value.unused)
    invariant every transfer in transfers {
      transfer.is_to_a_payer(platforms) and any i in 0..at { owners[i].key == transfer.platform }
    }

    invariant every i in 0..at {
      if platforms.get(owners[i].key) is some(payers) {
        divides(sent_by(transfers, owners[i].key), owners[i].value, payers)
      }
    }

    invariant every holder: Holder {
      is_kept = match holder {
        :owner(name) => not platforms.has(name) and any i in 0..at { owners[i].key == name }
        :nobody(_) => true
      }

      books.row(holder)
        .receives(if is_kept { own.row(holder) } else { Costs {} }, holder, transfers)
    }

    match platforms.get(owner.key) {
      some(payers) => {
        parts = books.post_platform(owner.key, owner.value, payers)
        prove sent_by(transfers, owner.key).is_empty()
        prove every name: Text {
          sent_by(transfers + parts, name)
            == if name == owner.key { parts } else { sent_by(transfers, name) }
        } by {
          sent_by_one(transfers, parts, owner.key, name)
        }

        transfers.append(parts)
      }
      none => books.post(:owner(owner.key), owner.value)
    }
  }

  prove every platform, payers in platforms {
    if not own.owners.has(platform) { divides(sent_by(transfers, platform), Costs {}, payers) }
  } by {
    prove sent_by(transfers, platform).is_empty()
    total_weight_is_positive(payers)
    unfold divides(sent_by(transfers, platform), Costs {}, payers) 1
  }

  (books, transfers)
}

// A platform's unused commitment is split by itself, so that it stays unused on its users' books.
fn Books.post_platform(edit self, platform: Str, own: Costs, payers: [Payer]) -> List<Transfer> {
  proved require can_share(payers)
  claim @usage() == (old self).usage() + own.direct + own.shared
  claim @unused() == (old self).unused() + own.unused
  claim divides(result, own, payers)
  claim every part in result {
    part.platform == platform and any payer in payers { payer.team == part.team }
  }

  claim every holder: Holder {
    @row(holder).receives((old self).row(holder), holder, result)
  }

  weights = payers.map(payer => payer.weight)
  proof total_weight_is_positive(payers)
  prove weights.sum(weight => weight.value()) == payers.sum(payer => payer.weight.value())
  usage_shares = rounding.split(own.direct + own.shared, weights)
  unused_shares = rounding.split(own.unused, weights)

  var transfers = List<Transfer>()
  for at, payer in payers {
    invariant @usage() == (old self).usage() + usage_shares[..at].sum()
    invariant @unused() == (old self).unused() + unused_shares[..at].sum()
    invariant transfers.sum(part => part.costs.shared) == usage_shares[..at].sum()
    invariant transfers.sum(part => part.costs.unused) == unused_shares[..at].sum()
    invariant every part in transfers {
      part.platform == platform and any i in 0..at { payers[i].team == part.team }
    }

    invariant every holder: Holder {
      @row(holder).receives((old self).row(holder), holder, transfers)
    }

    invariant every i, each_payer in payers {
      shared =
        transfers.sum(part => if part.team == each_payer.team { part.costs.shared } else { 0 })
      unused =
        transfers.sum(part => if part.team == each_payer.team { part.costs.unused } else { 0 })
      if i < at {
        shared == usage_shares[i] and unused == unused_shares[i]
      } else {
        shared == 0 and unused == 0
      }
    }

    costs = Costs { shared: usage_shares[at], unused: unused_shares[at] }
    if costs == Costs {} { continue }

    @post(Holder.of(payer.team, :reaches_no_team(platform)), costs)
    transfers.push(Transfer { platform, team: payer.team, costs })
  }

  transfers
}
