// Notices a part of a bill that may be a copy of an earlier one, by its first line.
import ./hours { Period }
import ./ledger { Line }
import ./numbers { Fine }

// What's compared of a part's first line, to notice a copy.
data Opening {
  period: Period,
  account: Text,
  service: Text,
  resource: Text,
  tags: List<(Text, Text)>,  // in order, and each once
  cost: Fine,
}

fn Opening.of(line: Line) -> Opening {
  Line { period, account, service, resource, cost, .. } = line
  var tags = line.tags.map(tag => (tag.key, tag.value)).sorted()
  tags.dedup()
  Opening { period, account, service, resource, tags, cost }
}

// A part that begins with the same line as an earlier one, and the earliest of those.
pub data PossibleCopy { part: Text, original: Text }

pub type CopyFinder {
  pub readonly possible_copies: List<PossibleCopy> = [],
  parts_by_opening: Map<Opening, Text> = Map(),
  unopened_part: Text? = none,  // the part that's being read, until its first line comes
}

pub fn CopyFinder.new() -> CopyFinder { CopyFinder {} }

pub fn CopyFinder.start_part(edit self, name: Str) { @unopened_part = name }

// Give it each of the part's lines. A row for unused commitment doesn't count as the first.
pub fn CopyFinder.see(edit self, line: Line) {
  if line.kind is :unused(_) { return }
  part = @unopened_part.take() else return
  opening = Opening.of(line)
  match @parts_by_opening.get(opening) {
    some(original) => @possible_copies.push(PossibleCopy { part, original })
    none => @parts_by_opening[opening] = part
  }
}
