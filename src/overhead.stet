// Divides one owner's costs, such as support and tax, among the other teams by what they spend.
part of statement

// The owner is passed along as one more platform, so its unused commitment stays unused.
pub fn Statement.spread_overhead(edit self, overhead: Text) {
  payers = @books.overhead_payers(overhead)
  (books, parts) = pass_along(@books, Map.of_pairs([(overhead, payers)]))
  @books = books
  @transfers.append(parts)
}

// They're in order of name, which settles a tie for a spare cent.
fn Books.overhead_payers(self, overhead: Text) -> List<Payer> {
  var payers = List<Payer>()
  for team in @owners.entry_list().sorted_by(entry => entry.key[..]) {
    if team.key != overhead and team.value.total() > 0 {
      payers.push(Payer { team: team.key, weight: Integer.from_int(team.value.total()) })
    }
  }

  if payers.is_empty() {
    payers.push(Payer { team: none, weight: Integer.from_int(1) })
  }

  payers
}
