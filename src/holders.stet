// Whom a cost is charged to.

// Why a cost is unassigned.
pub type Reason =
  | contested(rule_names: List<Text>)
  | unclaimed(account: Text, service: Text)
  | no_buyer(commitment: Text)
  | reaches_no_team(platform: Text)

pub type Holder = owner(Text) | nobody(Reason)

pub fn Holder.of(owner: Text?, otherwise: Reason) -> Holder {
  if owner is some(name) { :owner(name) } else { :nobody(otherwise) }
}

// Ties for a spare cent are settled in this order, and so not by the order of the bill's lines.
pub fn Holder.sort_key(self) -> (Int, List<Text>) {
  match self {
    :owner(name) => (0, [name])
    :nobody(:contested(rule_names)) => (1, rule_names)
    :nobody(:unclaimed(account, service)) => (2, [account, service])
    :nobody(:no_buyer(commitment)) => (3, [commitment])
    :nobody(:reaches_no_team(platform)) => (4, [platform])
  }
}
