fn integers(values: [Int]) -> List<Integer> { values.map(value => Integer.from_int(value)) }

test "spare cents go to the largest fractions, and then to the earliest" {
  expect split(100, integers([1, 1, 1])) == [34, 33, 33]
  expect split(10, integers([1, 0, 2])) == [3, 0, 7]
  expect split(-10, integers([1, 0, 2])) == [-3, 0, -7]
}

test "charges and credits are rounded together" {
  expect round_together(integers([14, -25, 30, 17]), Integer.from_int(10), 4) == [1, -2, 3, 2]
  expect round_together([], Integer.from_int(10), 0) == []
}

test "any amount can be split by any weights" (total: i32, first: u32, rest: List<u32>) {
  weights = [Int(first) + 1] + rest.map(weight => Int(weight))
  shares = split(total, integers(weights))
  expect shares.sum() == total
  for at, share in shares {
    expect (i128(share) * weights.sum() - i128(total) * weights[at]).abs() < weights.sum()
  }
}
