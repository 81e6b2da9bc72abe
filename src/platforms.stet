// Works out who ends up paying for each shared platform, when platforms also use each other.
//
// Each platform starts with a weight for each of its users. Then one platform at a time is
// replaced, wherever it's a user, by its own users, until only teams are left. That solves the
// reciprocal method's equations exactly, and the order of the platforms makes no difference.
import big { Integer }
import ./numbers { Fine }
import ./rounding

pub type Amount = Fine where it >= 0

// How much of `platform` a team or another platform used, in whatever unit that platform measures.
pub data Usage { platform: Text, user: Text, amount: Amount }

// A `team` of none stands for the part of a cost that never reaches one.
pub data Payer { team: Text?, weight: Integer }

// Returns each platform's final payers, in order of name. Their weights are all positive.
pub fn final_payers(usages: [Usage]) -> Map<Text, List<Payer>> {
  platforms = Set.of(usages.map(usage => usage.platform))
  teams = Set.of(usages.map(usage => usage.user)).difference(platforms).keys().sorted()

  // A row has a column for each platform, then for each team, and last for nobody.
  var columns = Map<Text, Int>()
  for name in platforms.keys() + teams { columns[name] = columns.size }
  var rows = List.filled(platforms.size, List.filled(columns.size + 1, Integer.from_int(0)))
  for usage in usages {
    edit weight = rows[columns[usage.platform]][columns[usage.user]]
    weight = weight.add(Integer.from_i128(usage.amount))
  }

  for edit row in rows { reduce(edit row) }
  for platform in 0..rows.size { eliminate(edit rows, platform) }

  var payers = Map<Text, List<Payer>>()
  for platform in platforms {
    edit found = payers.get_or_insert(platform, [])
    for at, weight in rows[columns[platform]][platforms.size..] {
      if not weight.is_zero() { found.push(Payer { team: teams.get(at), weight }) }
    }
  }

  payers
}

// Replaces `platform` by its users in every row.
fn eliminate(edit rows: [List<Integer>], platform: Int) {
  // What comes back to a platform goes out again in the same proportions, so it can be dropped.
  var users = copy rows[platform]
  users[platform] = Integer.from_int(0)
  if users.all(weight => weight.is_zero()) { users[users.size - 1] = Integer.from_int(1) }
  total = rounding.sum(users)

  for at, edit row in rows {
    passed = replace(edit row[platform], Integer.from_int(0))
    if at == platform or passed.is_zero() { continue }

    for column, edit weight in row { weight = weight.mul(total).add(passed.mul(users[column])) }
    reduce(edit row)
  }

  rows[platform] = users
}

// Only a row's proportions matter. Without this, its numbers would double in length at each step.
fn reduce(edit row: [Integer]) {
  var common = big.Nat.zero()
  for weight in row { common = weight.magnitude.gcd(common) }
  if common.is_zero() { return }

  for edit weight in row {
    division = weight.magnitude.div_rem(common) else panic("it isn't zero")
    weight = division.quotient.to_integer()
  }
}
