// Lemmas about transfers and payers.
part of statement

proof fn sent_by_one(earlier: [Transfer], parts: [Transfer], platform: Text, name: Text) {
  require every part in parts { part.platform == platform }
  claim sent_by(earlier + parts, name)
    == sent_by(earlier, name) + if name == platform { parts } else { [] }
}

proof fn total_weight_is_positive(payers: [Payer]) {
  require can_share(payers)
  claim payers.sum(payer => payer.weight.value()) > 0
}

proof fn others_receive_nothing(parts: [Transfer], holder: Holder) {
  require every part in parts { not part.goes_to(holder) }
  claim parts.sum(part => if part.goes_to(holder) { part.costs.shared } else { 0 }) == 0
  claim parts.sum(part => if part.goes_to(holder) { part.costs.unused } else { 0 }) == 0
}

proof fn team_receives_its_share(
  parts: [Transfer],
  own: Costs,
  payers: [Payer],
  team: Text,
  weight: Int,
  total: Int,
) {
  require divides(parts, own, payers) and total == payers.sum(payer => payer.weight.value())
  require any payer in payers { payer.team == team and payer.weight.value() == weight }

  spec shared = parts.sum(part => if part.goes_to(:owner(team)) { part.costs.shared } else { 0 })
  spec unused = parts.sum(part => if part.goes_to(:owner(team)) { part.costs.unused } else { 0 })
  claim rounding.is_within_a_cent(shared, weight * (own.direct + own.shared), total)
  claim rounding.is_within_a_cent(unused, weight * own.unused, total)

  unfold divides(parts, own, payers) 1
}

proof fn sole_payer_receives_all(parts: [Transfer], own: Costs, payers: [Payer]) {
  require divides(parts, own, payers)
  claim every holder: Holder {
    if every part in parts { part.goes_to(holder) } {
      parts.sum(part => if part.goes_to(holder) { part.costs.shared } else { 0 })
          == own.direct + own.shared
        and parts.sum(part => if part.goes_to(holder) { part.costs.unused } else { 0 })
          == own.unused
    }
  }
}
