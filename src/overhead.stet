// Divides one owner's costs, such as support and tax, among the other teams by what they spend.
part of statement

// What a team counts for when the overhead is divided: its total, or 0 if it takes no part.
spec fn spending(team: Text, costs: Costs, overhead: Text) -> Int {
  if team == overhead { 0 } else { max(costs.direct + costs.shared + costs.unused, 0) }
}

spec fn Books.spending_of(self, team: Text, overhead: Text) -> Int {
  spending(team, @row(:owner(team)), overhead)
}

spec fn Books.all_spending(self, overhead: Text) -> Int {
  @owners.entry_list().sum(team => spending(team.key, team.value, overhead))
}

// Whether the team has gained its proportion of the overhead, in each column, within a cent.
spec fn Books.has_part_of(self, overhead: Text, team: Text, before: Books) -> Bool {
  own = before.row(:owner(overhead))
  spent = before.spending_of(team, overhead)
  whole = before.all_spending(overhead)
  shared = @row(:owner(team)).shared - before.row(:owner(team)).shared
  unused = @row(:owner(team)).unused - before.row(:owner(team)).unused
  rounding.is_within_a_cent(shared, spent * (own.direct + own.shared), whole)
    and rounding.is_within_a_cent(unused, spent * own.unused, whole)
}

// The owner is passed along as one more platform, so its unused commitment stays unused.
pub fn Statement.divide_overhead(edit self, overhead: Text) {
  spec before = old @books
  spec own = before.row(:owner(overhead))
  spec whole = before.all_spending(overhead)

  // The overhead is passed on in full, and none of its unused commitment becomes usage.
  claim @books.row(:owner(overhead)) == Costs {}
  claim @books.usage() == before.usage() and @books.unused() == before.unused()
  claim @charged == old @charged and identical(@commitment_costs, old @commitment_costs)

  // Nobody else's direct cost changes.
  claim every holder: Holder {
    holder == :owner(overhead) or @books.row(holder).direct == before.row(holder).direct
  }

  // A team whose total is above 0 gets its proportion.
  claim every team: Text {
    if before.spending_of(team, overhead) > 0 { @books.has_part_of(overhead, team, before) }
  }

  // Any other team takes no part.
  claim every team: Text {
    if team != overhead and before.spending_of(team, overhead) == 0 {
      @books.row(:owner(team)) == before.row(:owner(team))
    }
  }

  // Nor does an unassigned amount, unless no team can pay. Then it all goes to one of its own.
  claim every reason: Reason {
    row = @books.row(:nobody(reason))
    if whole == 0 and reason == :reaches_no_team(overhead) {
      row.exceeds(before.row(:nobody(reason)), 0, own.direct + own.shared, own.unused)
    } else {
      row == before.row(:nobody(reason))
    }
  }

  as_platform = Map.of_pairs([(overhead, @books.overhead_payers(overhead))])
  (books, parts) = pass_along(@books, as_platform)
  spec payers = as_platform[overhead]
  prove sent_by(parts, overhead) == parts
  prove divides(parts, own, payers)
  proof sole_payer_receives_all(parts, own, payers)
  prove every part in parts {
    any payer in payers { payer.team == part.team }
  }

  prove every part in parts {
    match part.team {
      some(team) => before.spending_of(team, overhead) > 0
      none => whole == 0
    }
  }

  prove every holder: Holder {
    if holder != :owner(overhead) and every part in parts { not part.goes_to(holder) } {
      books.row(holder) == before.row(holder)
    }
  } by {
    others_receive_nothing(parts, holder)
  }

  prove every team: Text {
    if before.spending_of(team, overhead) > 0 { books.has_part_of(overhead, team, before) }
  } by {
    if before.spending_of(team, overhead) > 0 {
      prove books.row(:owner(team)).receives(before.row(:owner(team)), :owner(team), parts)
      team_receives_its_share(parts, own, payers, team, before.spending_of(team, overhead), whole)
    }
  }

  @books = books
  @transfers.append(parts)
}

// They're in order of name, which settles a tie for a spare cent.
fn Books.overhead_payers(self, overhead: Text) -> List<Payer> {
  claim can_share(result)
  claim every payer in result {
    match payer.team {
      some(team) =>
        payer.weight.value() == @spending_of(team, overhead) and @all_spending(overhead) > 0
      none => @all_spending(overhead) == 0
    }
  }

  claim every team: Text {
    if @spending_of(team, overhead) > 0 {
      any payer in result { payer.team == team }
    }
  }

  claim @all_spending(overhead) == 0
    or result.sum(payer => payer.weight.value()) == @all_spending(overhead)

  teams = @owners.entry_list().sorted_by(entry => entry.key[..])
  var payers = List<Payer>()
  for at, team in teams {
    invariant payers.is_empty() or can_share(payers)
    invariant payers.sum(payer => payer.weight.value())
      == teams[..at].sum(done => spending(done.key, done.value, overhead))
    invariant every payer in payers {
      any i in 0..at {
        payer.team == teams[i].key
          and payer.weight.value() == spending(teams[i].key, teams[i].value, overhead)
      }
    }

    invariant every i in 0..at {
      if spending(teams[i].key, teams[i].value, overhead) > 0 {
        any payer in payers { payer.team == teams[i].key }
      }
    }

    if team.key != overhead and team.value.total() > 0 {
      payers.push(Payer { team: team.key, weight: Integer.from_int(team.value.total()) })
    }
  }

  if payers.is_empty() {
    payers.push(Payer { team: none, weight: Integer.from_int(1) })
  }

  payers
}
