// What the claims about a merger mean. None of this is built, and it's kept apart from the code
// that it checks, however alike they look, so that one slip can't change both.
part of merging

// ## Acceptable terms

// These open groups may merge on these terms, once everyone who is asked has agreed.
pub spec fn is_acceptable(groups: [Group], terms: Terms, today: Date) -> Bool {
  Size.of(units_in(groups)) is some(units)
    and groups.size >= 2
    and today < terms.pickup_on
    and (every at in 0..groups.size {
      groups[at].product_id == groups[0].product_id
        and is_short(groups[at]) == (at > 0 or not terms.target_is_ready)
        and suits(groups[at], terms, units, today)
        and every earlier in 0..at { groups[earlier].id != groups[at].id }
    })
    and (not terms.target_is_ready or are_own(terms, groups[0]))
    and terms.offer.unit_price(units) <= terms.unit_price
    and units <= terms.host.room + room_used(groups, terms.host)
}

// These terms, for `units` in all, give the members of an open group nothing to object to.
spec fn suits(group: Group, terms: Terms, units: Size, today: Date) -> Bool {
  group.status == :open
    and today < group.pickup_on
    and terms.offer.unit_price(units) <= group.unit_price()
    and terms.offer.minimum - units <= group.offer.minimum - group.units()
    and (units >= terms.offer.minimum or group.pickup_on <= terms.pickup_on)
    and every _, order in group.orders { order.limits.allow(terms.host.area_id, terms.pickup_on) }
}

spec fn is_short(group: Group) -> Bool { size_of(group) < group.offer.minimum }

spec fn are_own(terms: Terms, group: Group) -> Bool {
  group.offer == terms.offer and group.pickup_on == terms.pickup_on and group.host == terms.host
}

// Every member of `former` can come to `merged`'s host, on its day.
spec fn can_all_come(former: Group, merged: Group) -> Bool {
  merged.host is some(host)
    and every _, order in former.orders { order.limits.allow(host.area_id, merged.pickup_on) }
}

spec fn size_of(group: Group) -> Int { maps.sum(group.orders, order => order.units) }

pub spec fn units_in(groups: [Group]) -> Int { groups.sum(each => size_of(each)) }

spec fn room_used(groups: [Group], host: Host) -> Int {
  groups.sum(each => if each.host?.id == host.id { size_of(each) } else { 0 })
}

// ## The same, for groups that have been summed up

// This is `is_acceptable`, for groups that have been summed up and a day that's still to come.
pub spec fn is_fair(groups: [read Candidate], terms: Terms) -> Bool {
  belong_together(groups)
    and only_target_is_ready(groups, terms.target_is_ready)
    and (not terms.target_is_ready
      or (groups[0].offer == terms.offer
        and groups[0].pickup_on == terms.pickup_on
        and groups[0].host == terms.host))
    and suits_all(groups, terms.offer, terms.pickup_on)
    and Size.of(groups.sum(each => each.units)) is some(units)
    and terms.offer.unit_price(units) <= terms.unit_price
    and is_near(terms.host, groups)
    and spare_room(terms.host, groups) >= 0
}

// There are several different groups, for one product.
pub spec fn belong_together(groups: [read Candidate]) -> Bool {
  groups.size >= 2 and every at in 0..groups.size {
    groups[at].product_id == groups[0].product_id
      and every earlier in 0..at { groups[earlier].id != groups[at].id }
  }
}

pub spec fn only_target_is_ready(groups: [read Candidate], target_is_ready: Bool) -> Bool {
  every at in 0..groups.size { (groups[at].shortfall == 0) == (at == 0 and target_is_ready) }
}

// None of the groups objects to this offer on this day.
pub spec fn suits_all(groups: [read Candidate], offer: Offer, day: Date) -> Bool {
  Size.of(groups.sum(each => each.units)) is some(units)
    and every group in groups { group.objection(offer, units, day) is none }
}

pub spec fn is_near(host: Host, groups: [read Candidate]) -> Bool {
  every group in groups { group.limits.areas.has(host.area_id) }
}

pub spec fn spare_room(host: Host, groups: [read Candidate]) -> Int {
  host.room + groups.sum(each => each.units_with(host)) - groups.sum(each => each.units)
}

// ## Why those two agree

pub spec fn Candidate.sums_up(self, group: Group) -> Bool {
  @id == group.id
    and @product_id == group.product_id
    and @offer == group.offer
    and @pickup_on == group.pickup_on
    and @host == group.host
    and @units == size_of(group)
    and @unit_price == group.offer.unit_price(@units)
    and @shortfall == max(group.offer.minimum - @units, 0)
    and (every area_id: Int {
      @limits.areas.has(area_id)
        == every _, order in group.orders { order.limits.areas.has(area_id) }
    })
    and (every _, order in group.orders { @limits.latest_on <= order.limits.latest_on })
    and any _, order in group.orders { @limits.latest_on == order.limits.latest_on }
}

pub spec fn sum_up(candidates: [read Candidate], groups: [Group], today: Date) -> Bool {
  candidates.size == groups.size and every at in 0..groups.size {
    candidates[at].sums_up(groups[at]) and groups[at].is_open(today)
  }
}

pub proof fn summing_up_keeps_totals(
  candidates: [read Candidate],
  groups: [Group],
  host: Host,
  today: Date,
) {
  require sum_up(candidates, groups, today)
  claim candidates.sum(each => each.units) == units_in(groups)
  claim candidates.sum(each => each.units_with(host)) == room_used(groups, host)

  if groups.size > 0 {
    summing_up_keeps_totals(candidates[..groups.size - 1], groups[..groups.size - 1], host, today)
  }
}

pub proof fn fair_is_acceptable(
  candidates: [read Candidate],
  groups: [Group],
  terms: Terms,
  today: Date,
) {
  require sum_up(candidates, groups, today)
  claim is_acceptable(groups, terms, today)
    == (is_fair(candidates, terms) and today < terms.pickup_on)

  summing_up_keeps_totals(candidates, groups, terms.host, today)
  if Size.of(units_in(groups)) is some(units) {
    prove every at in 0..groups.size {
      suits(groups[at], terms, units, today)
          == (candidates[at].objection(terms.offer, units, terms.pickup_on) is none
            and candidates[at].limits.areas.has(terms.host.area_id))
        or (candidates[at].shortfall == 0 and terms.offer != groups[at].offer)
    }
  }
}

// ## Consent

pub spec fn all_agree(groups: [Group], consents: Consents) -> Bool {
  every member_id: Int {
    if is_asked(groups, consents, member_id) {
      consents.agreed.get(member_id) == total_of(groups, member_id)
    }
  }
}

// The member has an order that would move, and either has another or has left the target.
spec fn is_asked(groups: [Group], consents: Consents, member_id: Int) -> Bool {
  any at in 1..groups.size {
    groups[at].orders.has(member_id)
      and (is_also_elsewhere(groups, at, member_id) or consents.withdrawn.has(member_id))
  }
}

// The member has an order in one of these groups, other than the one at `at`.
spec fn is_also_elsewhere(groups: [Group], at: Int, member_id: Int) -> Bool {
  any other in 0..groups.size { other != at and groups[other].orders.has(member_id) }
}

// ## Pooled orders and dates

spec fn units_of(orders: Map<Int, Order>, member_id: Int) -> Int {
  if orders.get(member_id) is some(order) { order.units } else { 0 }
}

spec fn total_of(groups: [Group], member_id: Int) -> Int {
  groups.sum(each => units_of(each.orders, member_id))
}

// Each member of `former` has an order in `merged`, which allows nothing that their old one didn't.
spec fn keeps_limits(former: Map<Int, Order>, merged: Map<Int, Order>) -> Bool {
  every member_id, order in former {
    merged.get(member_id) is some(moved)
      and moved.limits.latest_on <= order.limits.latest_on
      and every area_id: Int {
        order.limits.areas.has(area_id) or not moved.limits.areas.has(area_id)
      }
  }
}

// Each member of `former` has the same order in `merged`. If they had one in `other` as well, they
// keep each area that both accepted, and one of the two latest dates.
spec fn takes_nothing_away(
  former: Map<Int, Order>,
  other: Map<Int, Order>,
  merged: Map<Int, Order>,
) -> Bool {
  every member_id, order in former {
    merged.get(member_id) is some(moved)
      and if other.get(member_id) is some(twin) {
        (moved.limits.latest_on == order.limits.latest_on
            or moved.limits.latest_on == twin.limits.latest_on)
          and every area_id: Int {
            if order.limits.areas.has(area_id) and twin.limits.areas.has(area_id) {
              moved.limits.areas.has(area_id)
            }
          }
      } else {
        moved == order
      }
  }
}

// Each order in `merged` has the latest date of one of its member's orders, and each area that all
// of those accepted.
spec fn keeps_shared_limits(groups: [Group], merged: Map<Int, Order>) -> Bool {
  every member_id, moved in merged {
    (any group in groups {
      group.orders.get(member_id)?.limits.latest_on == moved.limits.latest_on
    })
      and every area_id: Int {
        moved.limits.areas.has(area_id) or any group in groups {
          group.orders.get(member_id) is some(order) and not order.limits.areas.has(area_id)
        }
      }
  }
}

// Whoever had just one order has the same one in `merged`.
spec fn keeps_sole_orders(groups: [Group], merged: Map<Int, Order>) -> Bool {
  every at in 0..groups.size {
    every member_id, order in groups[at].orders {
      merged.get(member_id) == order or is_also_elsewhere(groups, at, member_id)
    }
  }
}

// These are just the dates that the groups have, and their former ones.
spec fn are_dates_of(dates: [Date], groups: [Group]) -> Bool {
  every day: Date {
    dates.has(day) == any group in groups { group.pickup_on == day or group.former_dates.has(day) }
  }
}
