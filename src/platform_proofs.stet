// Lemmas: why each step adds no user that isn't one, and keeps the solutions of the reciprocal
// method's equations.
part of platforms

proof fn keeps_only_users(
  before: [List<Integer>],
  rows: [List<Integer>],
  platform: Int,
  usages: [Usage],
  names: [Text],
) {
  require 0 <= platform < names.size and is_table(rows, names.size + 1)
  require has_only_users(before, usages, names) and passes_through(before, rows, platform)
  claim has_only_users(rows, usages, names)
}

proof fn is_reduced_by(row: [Integer], whole: [Integer], factor: Int) {
  require is_multiple(whole, row, factor) and are_weights(whole)
  claim is_reduced(row, whole)
}

proof fn has_factor(
  row: [Integer],
  before: [Integer],
  platform: Int,
  users: [Integer],
  factor: Int,
) {
  require is_mix(row, before, platform, users, factor)
  claim any found: Factor { is_mix(row, before, platform, users, found.value) }
}

proof fn one_weight_differs(
  solution: Solution,
  before: [Integer],
  row: [Integer],
  column: Int,
  count: Int,
  names: [Text],
  platform: Text,
) {
  require row.size == before.size and 0 <= column < row.size and 0 <= count <= row.size
  require every at, weight in row { at == column or weight.value() == before[at].value() }
  claim solution.imbalance(row, count, names, platform)
    == solution.imbalance(before, count, names, platform)
      + if column < count {
        (row[column].value() - before[column].value())
          * (solution.part(names.get(column)) - solution.part(platform))
      } else {
        0
      }

  if count > 0 {
    one_weight_differs(solution, before, row, column, count - 1, names, platform)
  }
}

proof fn usage_is_tallied(
  solution: Solution,
  before: [List<Integer>],
  rows: [List<Integer>],
  done: [Usage],
  usage: Usage,
  names: [Text],
  at: Int,
  column: Int,
) {
  require rows.size == before.size
    and is_table(rows, names.size + 1)
    and is_table(before, names.size + 1)
  require solution.tallies(before, done, names) and are_distinct(names)
  require 0 <= at < rows.size <= names.size and 0 <= column < names.size
  require names[at] == usage.platform and names[column] == usage.user
  require every other, row in rows { other == at or row == before[other] }
  require every other, weight in rows[at] {
    weight.value() == before[at][other].value() + if other == column { usage.amount } else { 0 }
  }

  claim solution.tallies(rows, done + [usage], names)

  one_weight_differs(solution, before[at], rows[at], column, names.size + 1, names, names[at])
}

proof fn imbalance_scales(
  solution: Solution,
  whole: [Integer],
  row: [Integer],
  factor: Int,
  count: Int,
  names: [Text],
  platform: Text,
) {
  require is_multiple(whole, row, factor) and 0 <= count <= row.size
  claim solution.imbalance(whole, count, names, platform)
    == solution.imbalance(row, count, names, platform) * factor

  if count > 0 {
    imbalance_scales(solution, whole, row, factor, count - 1, names, platform)
  }
}

proof fn reduced_row_fits(
  solution: Solution,
  whole: [Integer],
  row: [Integer],
  names: [Text],
  platform: Text,
) {
  require is_reduced(row, whole) and solution.fits_row(whole, names, platform)
  claim solution.fits_row(row, names, platform)

  prove every factor: Factor {
    if is_multiple(whole, row, factor.value) {
      solution.imbalance(row, row.size, names, platform) == 0
    }
  } by {
    imbalance_scales(solution, whole, row, factor.value, row.size, names, platform)
  }
}

proof fn reduced_rows_fit(
  solution: Solution,
  before: [List<Integer>],
  rows: [List<Integer>],
  names: [Text],
) {
  require rows.size == before.size and solution.fits(before, names)
  require every at, row in rows { is_reduced(row, before[at]) }
  claim solution.fits(rows, names)

  prove every at, row in rows { at < names.size and solution.fits_row(row, names, names[at]) } by {
    reduced_row_fits(solution, before[at], row, names, names[at])
  }
}

proof fn users_fit(
  solution: Solution,
  row: [Integer],
  users: [Integer],
  platform: Int,
  names: [Text],
) {
  require 0 <= platform < names.size and row.size == names.size + 1
  require are_users(users, row, platform) and solution.fits_row(row, names, names[platform])
  claim solution.fits_row(users, names, names[platform])

  // If the platform has no other user, it can't lead out, so its part is 0 like nobody's.
  if any at, weight in row { at != platform and weight.value() != 0 } {
    one_weight_differs(solution, row, users, platform, row.size, names, names[platform])
  }
}

// What the users pull, seen from another platform, is what they pull on their own and the gap
// between the two.
proof fn imbalance_mixes(
  solution: Solution,
  row: [Integer],
  before: [Integer],
  via: Int,
  users: [Integer],
  factor: Int,
  count: Int,
  names: [Text],
  platform: Text,
) {
  require is_mix(row, before, via, users, factor)
    and users[via].value() == 0
    and via < names.size
    and 0 <= count <= row.size

  spec total = users.sum(weight => weight.value())
  spec gap = solution.part(names[via]) - solution.part(platform)
  spec left = users[..count].sum(weight => weight.value()) - if via < count { total } else { 0 }
  claim solution.imbalance(row, count, names, platform) * factor
    == solution.imbalance(before, count, names, platform) * total
      + before[via].value() * (solution.imbalance(users, count, names, names[via]) + left * gap)

  if count > 0 {
    imbalance_mixes(solution, row, before, via, users, factor, count - 1, names, platform)
    prove users[..count].sum(weight => weight.value())
      == users[..count - 1].sum(weight => weight.value()) + users[count - 1].value()
  }
}

proof fn substituted_row_fits(
  solution: Solution,
  row: [Integer],
  before: [Integer],
  via: Int,
  users: [Integer],
  names: [Text],
  platform: Text,
) {
  require is_substituted(row, before, via, users) and users[via].value() == 0 and via < names.size
  require solution.fits_row(before, names, platform) and solution.fits_row(users, names, names[via])
  claim solution.fits_row(row, names, platform)

  prove every factor: Factor {
    if is_mix(row, before, via, users, factor.value) {
      solution.imbalance(row, row.size, names, platform) == 0
    }
  } by {
    imbalance_mixes(solution, row, before, via, users, factor.value, row.size, names, platform)
  }
}

proof fn elimination_fits(
  solution: Solution,
  before: [List<Integer>],
  rows: [List<Integer>],
  platform: Int,
  names: [Text],
) {
  require is_elimination(before, rows, platform)
    and is_table(before, names.size + 1)
    and solution.fits(before, names)
  claim solution.fits(rows, names)

  users_fit(solution, before[platform], rows[platform], platform, names)
  prove every at, row in rows {
    if at != platform { at < names.size and solution.fits_row(row, names, names[at]) }
  } by {
    substituted_row_fits(solution, row, before[at], platform, rows[platform], names, names[at])
  }
}

// `solves` can be met, so the claim about it isn't empty. If p and q each give half to the other,
// and half to a and to b, then a ends up with two thirds of p and one third of q.
pub proof fn two_platforms_are_solved(solution: Solution) {
  require solution.part("a") == 3 and solution.part("b") == 0
  require solution.part("p") == 2 and solution.part("q") == 1
  require solution.distances.get("a") == 0
    and solution.distances.get("p") == 1
    and solution.distances.get("q") == 2
  claim solution.solves([
    Usage { platform: "p", user: "a", amount: 1 },
    Usage { platform: "p", user: "q", amount: 1 },
    Usage { platform: "q", user: "b", amount: 1 },
    Usage { platform: "q", user: "p", amount: 1 },
  ])
}
