// Decides whose a billing line is.

// Something that's true of a line, and that a rule can ask for.
pub type Fact = account(Text) | service(Text) | resource(Text) | tag(key: Text, value: Text)

// A rule claims each line that meets all of its conditions. With none, it claims every line.
pub data Rule { name: Text, owner: Text, conditions: List<Fact> }

pub type Verdict = owned(owner: Text) | contested(rule_names: List<Text>) | unclaimed

// A bill has millions of lines and a company may have thousands of rules, so each rule is filed
// under one of its conditions, and is only tried on the lines that meet that one.
pub type Rulebook {
  pub readonly rules: List<Rule> = [],
  by_condition: Map<Fact, List<Int>> = Map(),
  catch_alls: List<Int> = [],
}
  claim every at in @catch_alls { 0 <= at < @rules.size }
  claim every _, filed in @by_condition {
    every at in filed { 0 <= at < @rules.size }
  }
  claim every at, rule in @rules {
    @catch_alls.has(at) or any condition in rule.conditions {
      @by_condition.get(condition) is some(filed) and filed.has(at)
    }
  }

spec fn claims_line(rule: Rule, facts: [Fact]) -> Bool {
  every condition in rule.conditions { facts.has(condition) }
}

spec fn names_resource(rule: Rule) -> Bool {
  any condition in rule.conditions { condition is :resource(_) }
}

spec fn is_more_specific(rule: Rule, other: Rule) -> Bool {
  if names_resource(rule) != names_resource(other) { return names_resource(rule) }
  rule.conditions.size > other.conditions.size
}

// Whether rule number `at` claims the line, and no more specific one does.
spec fn is_best_match(rules: [Rule], at: Int, facts: [Fact]) -> Bool {
  0 <= at < rules.size and claims_line(rules[at], facts) and every other in rules {
    not (claims_line(other, facts) and is_more_specific(other, rules[at]))
  }
}

pub spec fn is_unclaimed(rules: [Rule], facts: [Fact]) -> Bool {
  every rule in rules { not claims_line(rule, facts) }
}

// One of `owner`'s rules claims the line, and no other rule has as good a claim to it.
pub spec fn is_sole_owner(rules: [Rule], facts: [Fact], owner: Text) -> Bool {
  any at, rule in rules {
    rule.owner == owner and is_best_match(rules, at, facts) and every other in 0..rules.size {
      if is_best_match(rules, other, facts) { other == at }
    }
  }
}

// The line has two best rules or more, and just those are named.
pub spec fn is_tie(rules: [Rule], facts: [Fact], names: [Text]) -> Bool {
  (every at, rule in rules {
    if is_best_match(rules, at, facts) { names.has(rule.name) }
  })
    and (every name in names {
      any at, rule in rules { rule.name == name and is_best_match(rules, at, facts) }
    })
    and any first in 0..rules.size {
      any second in 0..first {
        is_best_match(rules, first, facts) and is_best_match(rules, second, facts)
      }
    }
}

fn Rule.specificity(self) -> (Bool, Int) {
  (@conditions.any(condition => condition is :resource(_)), @conditions.size)
}

pub fn Rulebook.new() -> Rulebook { Rulebook {} }

pub fn Rulebook.add(edit self, take rule: Rule) {
  claim @rules == old @rules + [old rule]

  match rule.conditions.min_by(condition => @by_condition.get(condition)?.size else 0) {
    some(least_used) => @by_condition.get_or_insert(least_used, []).push(@rules.size)
    none => @catch_alls.push(@rules.size)
  }

  @rules.push(rule)
}

// Returns the numbers of the rules that claim the line. One may be listed twice.
fn Rulebook.matches(self, facts: [Fact]) -> List<Int> {
  claim every at in result { 0 <= at < @rules.size and claims_line(@rules[at], facts) }
  claim every at, rule in @rules {
    if claims_line(rule, facts) { result.has(at) }
  }

  var candidates = @catch_alls
  for done, fact in facts {
    invariant every seen in facts[..done] {
      if @by_condition.get(seen) is some(filed) {
        every at in filed { candidates.has(at) }
      }
    }

    if @by_condition.get(fact) is some(filed) { candidates.extend(filed) }
  }

  candidates.retain(at => @rules[at].conditions.all(condition => facts.has(condition)))
  candidates
}

// Returns the numbers of the most specific rules that claim the line, in order.
fn Rulebook.best_matches(self, facts: [Fact]) -> List<Int> {
  claim every at: Int { result.has(at) == is_best_match(@rules, at, facts) }
  claim every i in 1..result.size { result[i - 1] < result[i] }
  claim result.is_empty() == every rule in @rules { not claims_line(rule, facts) }

  var found = @matches(facts)
  best = found.max_by(at => @rules[at].specificity()) else return []
  found.retain(at => @rules[at].specificity() == @rules[best].specificity())
  found.sort()
  found.dedup()
  found
}

pub fn Rulebook.judge(self, facts: [Fact]) -> Verdict {
  claim (result is :unclaimed) == is_unclaimed(@rules, facts)
  claim if result is :owned(owner) { is_sole_owner(@rules, facts, owner) }
  claim if result is :contested(names) { is_tie(@rules, facts, names) }

  best = @best_matches(facts)
  match best {
    [] => :unclaimed
    [only] => :owned(@rules[only].owner)
    else => :contested(best.map(at => @rules[at].name))
  }
}
