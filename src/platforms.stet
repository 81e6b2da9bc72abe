// Works out who ends up paying for each shared platform, when platforms also use each other.
//
// Each platform starts with a weight for each of its users. Then one platform at a time is
// replaced, wherever it's a user, by its own users, until only teams are left. That solves the
// reciprocal method's equations exactly, and the order of the platforms makes no difference.
part platform_specs, platform_proofs

import big { Integer }
import ./numbers { Units }

// How much of `platform` a team or another platform used, in whatever unit that platform measures.
pub data Usage { platform: Text, user: Text, amount: Units }

// A `team` of none stands for the part of a cost that never reaches one.
pub data Payer { team: Text?, weight: Integer }

spec fn is_platform(usages: [Usage], name: Text) -> Bool {
  any usage in usages { usage.platform == name }
}

// Whether `user` uses `platform`, either itself or through other platforms. That's so if it's in
// every group that has the platform, and has all who use any of its members.
spec fn reaches(usages: [Usage], platform: Text, user: Text) -> Bool {
  opaque
  every group: Set<Text> {
    has_its_users = every usage in usages {
      if usage.amount > 0 and group.has(usage.platform) { group.has(usage.user) }
    }

    if has_its_users and group.has(platform) { group.has(user) }
  }
}

// Whether a cost can be split among them: there's a payer, each has a weight, and none is there
// twice.
pub spec fn can_share(payers: [Payer]) -> Bool {
  payers.size > 0 and every at, payer in payers {
    payer.weight.value() > 0 and every earlier in 0..at { payers[earlier].team != payer.team }
  }
}

// Whether each platform's cost can be passed on in one step, with none of it left on a platform.
pub spec fn are_final(platforms: Map<Text, List<Payer>>) -> Bool {
  every _, payers in platforms {
    can_share(payers) and every payer in payers {
      if payer.team is some(team) { not platforms.has(team) }
    }
  }
}

// How much of a cost would end up with some team, if it started at each name. The parts are in any
// one unit, such as thirds. A distance counts the steps from a name to that team.
spec data Solution { parts: Map<Text, Integer>, distances: Map<Text, Int> }

spec fn Solution.part(self, name: Text?) -> Int {
  if name is some(known) and @parts.get(known) is some(part) { part.value() } else { 0 }
}

spec fn Solution.is_nearer(self, user: Text, platform: Text) -> Bool {
  @part(user) != 0 and (@distances.get(user) else 0) < (@distances.get(platform) else 0)
}

// How far `usage` pulls the platform's part toward that of its user.
spec fn Solution.pull(self, usage: Usage, platform: Text) -> Int {
  if usage.platform == platform { usage.amount * (@part(usage.user) - @part(platform)) } else { 0 }
}

// The reciprocal method's equations: each platform's part is the average of its users' parts, by
// usage. In a closed loop any part would do for that, so one that leads to no team has to be 0.
spec fn Solution.solves(self, usages: [Usage]) -> Bool {
  every platform: Text {
    leads_out = any usage in usages {
      usage.platform == platform and usage.amount > 0 and @is_nearer(usage.user, platform)
    }

    usages.sum(usage => @pull(usage, platform)) == 0
      and (leads_out or @part(platform) == 0 or not is_platform(usages, platform))
  }
}

// Whether the platform's part is also the average of its final payers' parts, by weight.
spec fn Solution.agrees_with(self, platform: Text, payers: [Payer]) -> Bool {
  payers.sum(payer => payer.weight.value() * (@part(payer.team) - @part(platform))) == 0
}

// Returns each platform's final payers, in order of name.
pub fn final_payers(usages: [Usage]) -> Map<Text, List<Payer>> {
  claim every name: Text { result.has(name) == is_platform(usages, name) }
  claim are_final(result)

  // A team that uses a platform neither itself nor through another isn't among its payers.
  claim every platform, payers in result {
    every payer in payers {
      if payer.team is some(team) { reaches(usages, platform, team) }
    }
  }

  // The weights are exactly the proportions that the equations give.
  claim every solution: Solution {
    if solution.solves(usages) {
      every platform, payers in result { solution.agrees_with(platform, payers) }
    }
  }

  (names, platform_count) = names_in(usages)
  var rows = usage_rows(usages, names, platform_count)
  for platform in 0..platform_count {
    invariant rows.size == platform_count and is_table(rows, names.size + 1)
    invariant is_solved_up_to(rows, platform)
    invariant has_only_users(rows, usages, names)
    invariant keeps_solutions(rows, usages, names)

    spec before = rows
    eliminate(edit rows, platform)
    proof keeps_only_users(before, rows, platform, usages, names)
    prove every solution: Solution {
      if solution.solves(usages) { solution.fits(rows, names) }
    } by {
      elimination_fits(solution, before, rows, platform, names)
    }
  }

  var payers = Map<Text, List<Payer>>()
  for at, row in rows {
    invariant every name: Text {
      payers.has(name) == any done in 0..at { names[done] == name }
    }

    invariant every done in 0..at {
      payers.get(names[done]) is some(found) and lists_row(found, rows[done], names)
    }

    payers[names[at]] = payers_in(row, names)
  }

  payers
}

// Returns the platforms and then the teams, and how many are platforms.
fn names_in(usages: [Usage]) -> (List<Text>, Size) {
  claim are_columns(result.0, result.1, usages)

  platforms = Set.of(usages.map(usage => usage.platform))
  users = Set.of(usages.map(usage => usage.user))
  teams = users.difference(platforms).keys().sorted()
  prove every usage in usages { platforms.has(usage.platform) and users.has(usage.user) }
  prove every name in platforms { (platforms.keys() + teams).has(name) }
  prove every name in users { platforms.has(name) or teams.has(name) }
  prove every name in users { (platforms.keys() + teams).has(name) }
  (platforms.keys() + teams, platforms.size)
}

// Each platform gets a row, with a column for each name, and a last one for nobody.
fn usage_rows(usages: [Usage], names: [Text], platform_count: Size) -> List<List<Integer>> {
  proved require are_columns(names, platform_count, usages)
  claim result.size == platform_count and is_table(result, names.size + 1)
  claim has_only_users(result, usages, names)
  claim keeps_solutions(result, usages, names)

  var columns = Map<Text, Int>()
  for at, name in names {
    invariant every done in 0..at { columns.get(names[done]) == done }

    columns[name] = at
  }

  var rows = List.filled(platform_count, List.filled(names.size + 1, Integer.from_int(0)))
  for done, usage in usages {
    invariant rows.size == platform_count and is_table(rows, names.size + 1)
    invariant has_only_users(rows, usages, names)
    invariant every solution: Solution { solution.tallies(rows, usages[..done], names) }
    invariant every seen in usages[..done] {
      if seen.amount > 0 { weighs(rows, columns[seen.platform], columns[seen.user]) }
    }

    spec before = rows

    prove names[columns[usage.platform]] == usage.platform
      and names[columns[usage.user]] == usage.user
    prove if usage.amount > 0 { reaches(usages, usage.platform, usage.user) }
    edit weight = rows[columns[usage.platform]][columns[usage.user]]
    weight = weight.add(Integer.from_i128(usage.amount))
    prove every solution: Solution { solution.tallies(rows, usages[..done] + [usage], names) } by {
      usage_is_tallied(
        solution,
        before,
        rows,
        usages[..done],
        usage,
        names,
        columns[usage.platform],
        columns[usage.user],
      )
    }

    prove usages[..done + 1] == usages[..done] + [usage]
  }

  spec summed = rows
  prove every solution: Solution {
    if solution.solves(usages) { solution.fits(summed, names) }
  }

  for done, edit row in rows {
    invariant every at in 0..done { is_reduced(rows[at], summed[at]) }
    invariant every at in done..rows.size { rows[at] == summed[at] }

    reduce(edit row)
  }

  prove every solution: Solution {
    if solution.solves(usages) { solution.fits(rows, names) }
  } by {
    reduced_rows_fit(solution, summed, rows, names)
  }

  rows
}

fn payers_in(row: [Integer], names: [Text]) -> List<Payer> {
  proved require row.size == names.size + 1 and are_weights(row) and has_weight(row)
  proved require are_distinct(names)
  claim lists_row(result, row, names)

  var payers = List<Payer>()
  for at, weight in row {
    invariant every payer in payers {
      payer.weight.value() > 0
        and any column in 0..at { row[column].value() > 0 and payer.team == names.get(column) }
    }

    invariant every i, payer in payers {
      every earlier in 0..i { payers[earlier].team != payer.team }
    }

    invariant every solution: Solution {
      every platform: Text {
        payers.sum(
          payer => payer.weight.value() * (solution.part(payer.team) - solution.part(platform))
        ) == solution.imbalance(row, at, names, platform)
      }
    }

    invariant every column in 0..at {
      if row[column].value() > 0 { payers.size > 0 }
    }

    if not weight.is_zero() { payers.push(Payer { team: names.get(at), weight }) }
  }

  payers
}

// Replaces `platform` by its users in every row.
fn eliminate(edit rows: [List<Integer>], platform: Int) {
  spec width = (old rows)[platform].size
  proved require 0 <= platform < rows.size < rows[platform].size
    and is_table(rows, rows[platform].size)
  proved require is_solved_up_to(rows, platform)
  claim is_table(rows, width) and is_solved_up_to(rows, platform + 1)
  claim passes_through(old rows, rows, platform)
  claim is_elimination(old rows, rows, platform)

  users = users_of(rows[platform], platform)
  total = numbers.sum(users)
  for at, edit row in rows {
    invariant every done in 0..at {
      done == platform or is_substituted(rows[done], (old rows)[done], platform, users)
    }

    invariant every later in at..rows.size { rows[later] == (old rows)[later] }

    if at != platform { substitute(edit row, platform, users, total) }
  }

  rows[platform] = users
}

// What comes back to a platform goes out again in the same proportions, so it can be dropped.
fn users_of(row: [Integer], platform: Int) -> List<Integer> {
  proved require 0 <= platform < row.size - 1 and are_weights(row)
  claim result.size == row.size and are_weights(result) and has_weight(result)
  claim are_users(result, row, platform)

  var users = copy row
  users[platform] = Integer.from_int(0)
  if users.all(weight => weight.is_zero()) { users[users.size - 1] = Integer.from_int(1) }
  users
}

// Hands the row's weight for `platform` on to `users`, whose weights add up to `total`.
fn substitute(edit row: [Integer], platform: Int, users: [Integer], total: Integer) {
  proved require 0 <= platform < row.size and users.size == row.size
  proved require are_weights(row)
    and are_weights(users)
    and users[platform].value() == 0
    and total.value() > 0
    and total.value() == users.sum(weight => weight.value())
  claim is_substituted(row, old row, platform, users)

  passed = replace(edit row[platform], Integer.from_int(0))
  if passed.is_zero() {
    proof has_factor(row, old row, platform, users, total.value())
    return
  }

  spec kept = row
  for column, edit weight in row {
    invariant every at in 0..row.size {
      row[at].value()
        == if at < column {
          kept[at].value() * total.value() + passed.value() * users[at].value()
        } else {
          kept[at].value()
        }
    }

    weight = weight.mul(total).add(passed.mul(users[column]))
  }

  spec mixed = row
  reduce(edit row)
  prove every factor: Factor {
    if is_multiple(mixed, row, factor.value) { is_mix(row, old row, platform, users, factor.value) }
  }
}

// Only a row's proportions matter. Without this, its numbers would double in length at each step.
fn reduce(edit row: [Integer]) {
  proved require are_weights(row)
  claim is_reduced(row, old row)

  var common = big.Nat.zero()
  for weight in row { common = weight.magnitude.gcd(common) }
  if common.is_zero() {
    proof is_reduced_by(row, row, 1)
    return
  }

  for done, edit weight in row {
    invariant every at in 0..row.size {
      (old row)[at].value() == row[at].value() * if at < done { common.value() } else { 1 }
    }

    // The library's gcd is only tested, so a proof can't take it to divide evenly.
    division = weight.magnitude.div_rem(common) else panic("it isn't zero")
    if not division.remainder.is_zero() { panic("the gcd divides each weight") }
    weight = division.quotient.to_integer()
  }

  proof is_reduced_by(row, old row, common.value())
}
