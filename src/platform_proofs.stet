// What's true of the table of weights while it's being solved.
part of platforms

spec fn are_distinct(names: [Text]) -> Bool {
  every at, name in names {
    every earlier in 0..at { names[earlier] != name }
  }
}

// Every name is there once, and the platforms come first.
spec fn are_columns(names: [Text], platform_count: Int, usages: [Usage]) -> Bool {
  0 <= platform_count <= names.size
    and are_distinct(names)
    and (every at, name in names { is_platform(usages, name) == (at < platform_count) })
    and every usage in usages { names.has(usage.platform) and names.has(usage.user) }
}

spec fn are_weights(row: [Integer]) -> Bool {
  every weight in row { weight.value() >= 0 }
}

spec fn has_weight(row: [Integer]) -> Bool {
  any weight in row { weight.value() > 0 }
}

spec fn is_table(rows: [List<Integer>], width: Int) -> Bool {
  every row in rows { row.size == width and are_weights(row) }
}

spec fn weighs(rows: [List<Integer>], at: Int, column: Int) -> Bool {
  0 <= at < rows.size and 0 <= column < rows[at].size and rows[at][column].value() > 0
}

// The first `count` platforms are gone from every row, and each has somewhere to send its cost.
spec fn is_solved_up_to(rows: [List<Integer>], count: Int) -> Bool {
  every at, row in rows {
    (at >= count or has_weight(row)) and every column in 0..count { not weighs(rows, at, column) }
  }
}

spec fn has_only_users(rows: [List<Integer>], usages: [Usage], names: [Text]) -> Bool {
  every at, platform in names {
    every column, user in names {
      if weighs(rows, at, column) { reaches(usages, platform, user) }
    }
  }
}

spec fn is_substituted(row: [Integer], before: [Integer], platform: Int, users: [Integer]) -> Bool {
  0 <= platform < row.size
    and row.size == before.size
    and row.size == users.size
    and are_weights(row)
    and (any factor: Factor { is_mix(row, before, platform, users, factor.value) })
    and every column, weight in row {
      (weight.value() > 0)
        == (column != platform
          and (before[column].value() > 0
            or (before[platform].value() > 0 and users[column].value() > 0)))
    }
}

// Apart from nobody, a row's only new users are those that it had by way of `platform`.
spec fn passes_through(before: [List<Integer>], rows: [List<Integer>], platform: Int) -> Bool {
  every at, row in rows {
    every column in 0..row.size - 1 {
      weighs(rows, at, column)
        == (column != platform
          and (weighs(before, at, column)
            or (weighs(before, at, platform) and weighs(before, platform, column))))
    }
  }
}

spec fn lists_row(payers: [Payer], row: [Integer], names: [Text]) -> Bool {
  can_share(payers)
    and (every solution: Solution {
      every platform: Text {
        solution.agrees_with(platform, payers)
          == (solution.imbalance(row, row.size, names, platform) == 0)
      }
    })
    and every payer in payers {
      any column, weight in row { weight.value() > 0 and payer.team == names.get(column) }
    }
}

proof fn keeps_only_users(
  before: [List<Integer>],
  rows: [List<Integer>],
  platform: Int,
  usages: [Usage],
  names: [Text],
) {
  require 0 <= platform < names.size and is_table(rows, names.size + 1)
  require has_only_users(before, usages, names) and passes_through(before, rows, platform)
  claim has_only_users(rows, usages, names)
}
