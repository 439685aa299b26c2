// Checks a merger's terms against its groups, once they've been summed up.
part of merging

// Fails unless the terms are fair to everyone, and the host has room. Returns the room that's left.
pub fn check(groups: [read Candidate], terms: Terms) -> Size {
  claim succeeds == is_fair(groups, terms)
  claim if succeeds { result == spare_room(terms.host, groups) }

  check_together(groups)
  check_readiness(groups, terms.target_is_ready)
  target = groups[0]
  is_unchanged = target.offer == terms.offer
    and target.pickup_on == terms.pickup_on
    and target.host == terms.host
  if terms.target_is_ready and not is_unchanged { fail Refusal.not_short }

  units = total_units(groups)
  if objection(groups, terms.offer, units, terms.pickup_on) is some(reason) { fail reason }
  if terms.offer.unit_price(units) > terms.unit_price { fail Refusal.price_would_rise }
  if groups.any(each => not each.limits.areas.has(terms.host.area_id)) {
    fail Refusal.area_unsuitable
  }

  room_left(terms.host, groups) else fail Refusal.no_room
}

// Fails unless there are several different groups, for one product.
fn check_together(groups: [read Candidate]) {
  claim succeeds == belong_together(groups)

  if groups.size < 2 { fail Refusal.not_a_pair }
  for at, group in groups {
    if group.product_id != groups[0].product_id or groups[..at].any(each => each.id == group.id) {
      fail Refusal.not_a_pair
    }
  }
}

// Fails unless the target has its minimum just if `target_is_ready`, and the others are all short.
pub fn check_readiness(groups: [read Candidate], target_is_ready: Bool) {
  claim succeeds == only_target_is_ready(groups, target_is_ready)

  for at, group in groups {
    if at == 0 and target_is_ready {
      if group.shortfall > 0 { fail Refusal.short }
    } else if group.shortfall == 0 {
      fail Refusal.not_short
    }
  }
}

// Returns the objection of the first of these groups that has one.
pub fn objection(groups: [read Candidate], offer: Offer, units: Size, pickup_on: Date) -> Refusal? {
  claim (result is none)
    == every group in groups { group.objection(offer, units, pickup_on) is none }

  for group in groups {
    if group.objection(offer, units, pickup_on) is some(reason) { return reason }
  }

  none
}

// Says what's wrong, for this group, with a purchase of `units` in all.
pub fn Candidate.objection(self, offer: Offer, units: Size, pickup_on: Date) -> Refusal? {
  shortfall = offer.shortfall(units)
  if offer.unit_price(units) > @unit_price { return :price_would_rise }
  if shortfall > @shortfall { return :further_from_minimum }
  if pickup_on > @limits.latest_on { return :date_too_late }
  if shortfall > 0 and pickup_on < @pickup_on { return :less_time_to_fill }
  none
}

// Returns the room that a host would have left with all of these, or none if they wouldn't fit.
// `mergers.needs_more_than` has this rule in SQL, and the two have to agree.
pub fn room_left(host: Host, groups: [read Candidate]) -> Size? {
  claim (result is not none) == (spare_room(host, groups) >= 0)
  claim if result is some(room) { room == spare_room(host, groups) }

  Size.of(host.room + groups.sum(each => each.units_with(host)) - total_units(groups))
}

// Returns how much of this host's room the group already has.
fn Candidate.units_with(self, host: Host) -> Size {
  if @host?.id == host.id { @units } else { 0 }
}
