// Checks that everyone who is asked about a merger has agreed to it.
part of merging

// Returns whether everyone who is asked has agreed to the sum of the orders they have now.
fn has_consent(groups: [Group], consents: Consents) -> Bool {
  claim result == all_agree(groups, consents)

  groups.all(
    group => group.orders.all((member_id, _) => not must_answer(groups, consents, member_id))
  )
}

fn must_answer(groups: [Group], consents: Consents, member_id: Int) -> Bool {
  claim result
    == (is_asked(groups, consents, member_id)
      and consents.agreed.get(member_id) != total_of(groups, member_id))

  last = groups.find_last_where(each => each.orders.has(member_id)) else return false
  has_another = groups[..last].any(each => each.orders.has(member_id))
  if last == 0 or not (has_another or consents.withdrawn.has(member_id)) { return false }
  consents.agreed.get(member_id) != groups.sum(each => each.orders.get(member_id)?.units else 0)
}
