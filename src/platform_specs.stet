// Definitions for the claims: what's true of the table of weights while it's being solved, and what
// it means for a solution of the equations to fit it.
part of platforms

spec fn are_distinct(names: [Text]) -> Bool {
  every at, name in names {
    every earlier in 0..at { names[earlier] != name }
  }
}

// Every name is there once, and the platforms come first.
spec fn are_columns(names: [Text], platform_count: Int, usages: [Usage]) -> Bool {
  0 <= platform_count <= names.size
    and are_distinct(names)
    and (every at, name in names { is_platform(usages, name) == (at < platform_count) })
    and every usage in usages { names.has(usage.platform) and names.has(usage.user) }
}

spec fn are_weights(row: [Integer]) -> Bool {
  every weight in row { weight.value() >= 0 }
}

spec fn has_weight(row: [Integer]) -> Bool {
  any weight in row { weight.value() > 0 }
}

spec fn is_table(rows: [List<Integer>], width: Int) -> Bool {
  every row in rows { row.size == width and are_weights(row) }
}

spec fn weighs(rows: [List<Integer>], at: Int, column: Int) -> Bool {
  0 <= at < rows.size and 0 <= column < rows[at].size and rows[at][column].value() > 0
}

// The first `count` platforms are gone from every row, and each has somewhere to send its cost.
spec fn is_solved_up_to(rows: [List<Integer>], count: Int) -> Bool {
  every at, row in rows {
    (at >= count or has_weight(row)) and every column in 0..count { not weighs(rows, at, column) }
  }
}

spec fn has_only_users(rows: [List<Integer>], usages: [Usage], names: [Text]) -> Bool {
  every at, platform in names {
    every column, user in names {
      if weighs(rows, at, column) { reaches(usages, platform, user) }
    }
  }
}

spec fn is_substituted(row: [Integer], before: [Integer], platform: Int, users: [Integer]) -> Bool {
  0 <= platform < row.size
    and row.size == before.size
    and row.size == users.size
    and are_weights(row)
    and (any factor: Factor { is_mix(row, before, platform, users, factor.value) })
    and every column, weight in row {
      (weight.value() > 0)
        == (column != platform
          and (before[column].value() > 0
            or (before[platform].value() > 0 and users[column].value() > 0)))
    }
}

// Apart from nobody, a row's only new users are those that it had by way of `platform`.
spec fn passes_through(before: [List<Integer>], rows: [List<Integer>], platform: Int) -> Bool {
  every at, row in rows {
    every column in 0..row.size - 1 {
      weighs(rows, at, column)
        == (column != platform
          and (weighs(before, at, column)
            or (weighs(before, at, platform) and weighs(before, platform, column))))
    }
  }
}

spec fn lists_row(payers: [Payer], row: [Integer], names: [Text]) -> Bool {
  can_share(payers)
    and (every solution: Solution {
      every platform: Text {
        solution.agrees_with(platform, payers)
          == (solution.imbalance(row, row.size, names, platform) == 0)
      }
    })
    and every payer in payers {
      any column, weight in row { weight.value() > 0 and payer.team == names.get(column) }
    }
}

spec data Factor { value: Int }

// How far the row's first `count` weights pull the platform's part toward those of their columns.
spec fn Solution.imbalance(self, row: [Integer], count: Int, names: [Text], platform: Text) -> Int {
  if count <= 0 or count > row.size { return 0 }
  @imbalance(row, count - 1, names, platform)
    + row[count - 1].value() * (@part(names.get(count - 1)) - @part(platform))
}

spec fn Solution.leads_out(self, row: [Integer], names: [Text], platform: Text) -> Bool {
  any column, user in names {
    column < row.size and row[column].value() > 0 and @is_nearer(user, platform)
  }
}

// `solves`, for one row of weights in place of the usage.
spec fn Solution.fits_row(self, row: [Integer], names: [Text], platform: Text) -> Bool {
  @imbalance(row, row.size, names, platform) == 0
    and (@part(platform) == 0 or @leads_out(row, names, platform))
}

spec fn Solution.fits(self, rows: [List<Integer>], names: [Text]) -> Bool {
  every at, row in rows { at < names.size and @fits_row(row, names, names[at]) }
}

spec fn keeps_solutions(rows: [List<Integer>], usages: [Usage], names: [Text]) -> Bool {
  every solution: Solution {
    if solution.solves(usages) { solution.fits(rows, names) }
  }
}

spec fn Solution.tallies(self, rows: [List<Integer>], usages: [Usage], names: [Text]) -> Bool {
  every at, row in rows {
    at < names.size
      and @imbalance(row, row.size, names, names[at])
        == usages.sum(usage => @pull(usage, names[at]))
  }
}

spec fn is_multiple(whole: [Integer], row: [Integer], factor: Int) -> Bool {
  factor > 0
    and whole.size == row.size
    and every at, weight in row { whole[at].value() == weight.value() * factor }
}

spec fn is_reduced(row: [Integer], whole: [Integer]) -> Bool {
  row.size == whole.size
    and are_weights(row)
    and (every at, weight in row { (weight.value() > 0) == (whole[at].value() > 0) })
    and any factor: Factor { is_multiple(whole, row, factor.value) }
}

// The row without the platform itself, or just nobody if that leaves nothing.
spec fn are_users(users: [Integer], row: [Integer], platform: Int) -> Bool {
  is_closed = every at, weight in row { at == platform or weight.value() == 0 }
  users.size == row.size and every at, weight in users {
    weight.value()
      == if at == platform {
        0
      } else if is_closed and at == row.size - 1 {
        1
      } else {
        row[at].value()
      }
  }
}

// Whether `row` is `before` with its weight for `platform` handed to `users`, divided by `factor`.
spec fn is_mix(
  row: [Integer],
  before: [Integer],
  platform: Int,
  users: [Integer],
  factor: Int,
) -> Bool {
  total = users.sum(weight => weight.value())
  factor > 0
    and 0 <= platform < row.size
    and row.size == before.size
    and row.size == users.size
    and every at, weight in row {
      weight.value() * factor
        == if at == platform {
          0
        } else {
          before[at].value() * total + before[platform].value() * users[at].value()
        }
    }
}

spec fn is_elimination(before: [List<Integer>], rows: [List<Integer>], platform: Int) -> Bool {
  0 <= platform < rows.size
    and rows.size == before.size
    and are_users(rows[platform], before[platform], platform)
    and every at, row in rows {
      at == platform or is_substituted(row, before[at], platform, rows[platform])
    }
}
