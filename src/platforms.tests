fn payers_of(platform: Str, usages: [(Str, Str, Int)]) -> List<Text> {
  found = final_payers(usages.map(((name, user, amount)) => Usage { platform: name, user, amount }))
  found[platform].map(payer => "{payer.team else "nobody"} {payer.weight}")
}

test "a platform is divided by usage, and its use of itself is ignored" {
  usages = [("p", "b", 10), ("p", "a", 20), ("p", "p", 500), ("p", "c", 0), ("p", "b", 20)]
  expect payers_of("p", usages) == ["a 2", "b 3"]
}

test "two platforms that use each other" {
  // Half of p goes to q, and half of that comes back, so a has 1/2 + 1/8 + 1/32 + … = 2/3 of p.
  usages = [("p", "a", 1), ("p", "q", 1), ("q", "b", 1), ("q", "p", 1)]
  expect payers_of("p", usages) == ["a 2", "b 1"]
  expect payers_of("q", usages) == ["a 1", "b 2"]
}

test "the smallest way out of a loop takes all of its cost" {
  usages = [("p", "q", 1), ("q", "p", Int.max_value()), ("q", "a", 1)]
  expect payers_of("p", usages) == ["a 1"]
}

test "cost that reaches no team is nobody's" {
  expect payers_of("p", [("p", "a", 0)]) == ["nobody 1"]

  usages = [("p", "a", 3), ("p", "q", 1), ("q", "r", 1), ("r", "q", 1)]
  expect payers_of("p", usages) == ["a 3", "nobody 1"]
  expect payers_of("q", usages) == ["nobody 1"]
}

type Platform = p | q | r | s
type User = p | q | r | s | a | b

// The part of a platform's cost that a team ends up with, as a numerator and a denominator.
fn fraction(payers: Map<Text, List<Payer>>, name: Str, team: Str) -> (Integer, Integer) {
  found = payers.get(name) else return (Integer.from_int(Int(name == team)), Integer.from_int(1))
  own = found.filter(payer => payer.team == team)
  (numbers.sum(own.map(payer => payer.weight)), numbers.sum(found.map(payer => payer.weight)))
}

test "a team's part of a platform is exactly the average of its parts of that platform's users" (
  drawn: List<(Platform, User, u32)>,
) {
  usages = drawn.map(((platform, user, amount)) => Usage {
    platform: platform.name,
    user: user.name,
    amount,
  })

  payers = final_payers(usages)
  for platform, _ in payers {
    for team in User.all {
      var above = Integer.from_int(0), below = Integer.from_int(1), total = 0
      for usage in usages.filter(usage => usage.platform == platform) {
        (part, whole) = fraction(payers, usage.user, team.name)
        above = above.mul(whole).add(part.mul(below).mul_int(Int(usage.amount)))
        below = below.mul(whole)
        total += Int(usage.amount)
      }

      (part, whole) = fraction(payers, platform, team.name)
      expect part.mul(below).mul_int(total) == above.mul(whole)
    }
  }
}
