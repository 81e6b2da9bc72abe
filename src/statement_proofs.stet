// Lemmas about transfers and payers.
part of statement

proof fn sent_by_one(earlier: [Transfer], parts: [Transfer], platform: Text, name: Text) {
  require every part in parts { part.platform == platform }
  claim sent_by(earlier + parts, name)
    == sent_by(earlier, name) + if name == platform { parts } else { [] }
}

proof fn has_weight(payers: [Payer]) {
  require can_share(payers)
  claim payers.sum(payer => payer.weight.value()) > 0
}

proof fn only_payers_receive(transfers: [Transfer], team: Text) {
  require every part in transfers { part.team != team }
  claim transfers.sum(part => if part.goes_to(:owner(team)) { part.costs.shared } else { 0 }) == 0
  claim transfers.sum(part => if part.goes_to(:owner(team)) { part.costs.unused } else { 0 }) == 0
}
