// The rules of a merger. Whoever proposes its terms, only `merge` can put two groups together.
import maps
import time { Date }
import ./group { Group, Order }
import ./pickup { Host, Limits }
import ./pricing { Offer, Rupiah }
import ./refusals { Refusal }

// `unit_price` is what members are promised. They pay less if more units have been ordered since.
pub data Terms { offer: Offer, unit_price: Rupiah, pickup_on: Date, host: Host }

pub data Consents {
  agreed: Map<Int, Int> = Map(),  // for each member who has said yes, to how many units in all
  withdrawn: Set<Int> = Set(),    // those who have left the first group while the merger waited
}

// A group that may merge, summed up so that trying it with many others is cheap.
pub data Candidate {
  id: Int,
  product_id: Int,
  offer: Offer,
  units: Size,
  unit_price: Rupiah,
  shortfall: Size,
  pickup_on: Date,
  host: Host?,
  limits: Limits,
}

pub fn Candidate.of(group: Group, today: Date) -> Candidate {
  if not group.is_open(today) { fail Refusal.not_open }
  units = group.units()
  shortfall = group.offer.shortfall(units)
  if shortfall == 0 { fail Refusal.not_short }

  Candidate {
    id: group.id,
    product_id: group.product_id,
    offer: group.offer,
    units,
    unit_price: group.unit_price(),
    shortfall,
    pickup_on: group.pickup_on,
    host: group.host,
    limits: group.common_limits() else panic("an open group has members"),
  }
}

// Says what's wrong, for this group, with a purchase of `units` in all.
pub fn Candidate.objection(self, offer: Offer, units: Size, pickup_on: Date) -> Refusal? {
  shortfall = offer.shortfall(units)
  if offer.unit_price(units) > @unit_price { return :price_would_rise }
  if shortfall > @shortfall { return :further_from_minimum }
  if pickup_on > @limits.latest_on { return :date_too_late }
  if shortfall > 0 and pickup_on < @pickup_on { return :less_time_to_fill }
  none
}

// Returns how much of this host's room the group already has.
fn Candidate.units_with(self, host: Host) -> Size {
  if @host?.id == host.id { @units } else { 0 }
}

// Returns the room that a host would have left with both groups, or none if they wouldn't fit.
pub fn room_left(host: Host, first: Candidate, second: Candidate) -> Size? {
  Size.of(host.room + first.units_with(host) + second.units_with(host) - first.units - second.units)
}

// Fails unless the terms are fair to everyone, and the host has room. Returns the room that's left.
pub fn check(first: Candidate, second: Candidate, terms: Terms) -> Size {
  if first.id == second.id or first.product_id != second.product_id { fail Refusal.not_a_pair }

  units = first.units + second.units
  if first.objection(terms.offer, units, terms.pickup_on) is some(reason) { fail reason }
  if second.objection(terms.offer, units, terms.pickup_on) is some(reason) { fail reason }
  if terms.offer.unit_price(units) > terms.unit_price { fail Refusal.price_would_rise }

  host = terms.host
  if not first.limits.areas.has(host.area_id) or not second.limits.areas.has(host.area_id) {
    fail Refusal.area_unsuitable
  }

  room_left(host, first, second) else fail Refusal.no_room
}

// Returns the members who are asked, and haven't agreed to the sum of the orders they have now.
pub fn still_to_ask(first: Group, second: Group, consents: Consents) -> List<Int> {
  claim every member_id: Int {
    result.has(member_id)
      == (second.orders.get(member_id) is some(other)
        and (first.orders.has(member_id) or consents.withdrawn.has(member_id))
        and consents.agreed.get(member_id) != units_of(first.orders, member_id) + other.units)
  }

  var members = List<Int>()
  for member_id, other in second.orders {
    if not first.orders.has(member_id) and not consents.withdrawn.has(member_id) { continue }
    units = (first.orders.get(member_id)?.units else 0) + other.units
    if consents.agreed.get(member_id) != units { members.push(member_id) }
  }

  members
}

// Returns one order for the units of both, within the limits of both.
fn added_together(one: Order, other: Order) -> Order {
  Order { units: one.units + other.units, limits: one.limits.shared_with(other.limits) }
}

spec fn units_of(orders: Map<Int, Order>, member_id: Int) -> Int {
  if orders.get(member_id) is some(order) { order.units } else { 0 }
}

// Each member of `former` has an order in `merged`, which allows nothing that their old one didn't.
spec fn keeps_limits(former: Map<Int, Order>, merged: Map<Int, Order>) -> Bool {
  every member_id, order in former {
    merged.get(member_id) is some(moved)
      and moved.limits.latest_on <= order.limits.latest_on
      and every area_id: Int {
        order.limits.areas.has(area_id) or not moved.limits.areas.has(area_id)
      }
  }
}

// Each member of `former` has the same order in `merged`. If they had one in `other` as well, they
// keep each area that both accepted, and one of the two latest dates.
spec fn takes_nothing_away(
  former: Map<Int, Order>,
  other: Map<Int, Order>,
  merged: Map<Int, Order>,
) -> Bool {
  every member_id, order in former {
    merged.get(member_id) is some(moved)
      and if other.get(member_id) is some(twin) {
        (moved.limits.latest_on == order.limits.latest_on
            or moved.limits.latest_on == twin.limits.latest_on)
          and every area_id: Int {
            if order.limits.areas.has(area_id) and twin.limits.areas.has(area_id) {
              moved.limits.areas.has(area_id)
            }
          }
      } else {
        moved == order
      }
  }
}

fn pooled(first: Map<Int, Order>, second: Map<Int, Order>) -> Map<Int, Order> {
  claim maps.sum(result, order => order.units)
    == maps.sum(first, order => order.units) + maps.sum(second, order => order.units)
  claim every member_id: Int {
    units_of(result, member_id) == units_of(first, member_id) + units_of(second, member_id)
  }

  claim keeps_limits(first, result) and keeps_limits(second, result)
  claim takes_nothing_away(first, second, result) and takes_nothing_away(second, first, result)

  var orders = copy first
  for member_id, order in second {
    invariant maps.sum(orders, each => each.units)
        + _rest.entry_list().sum(entry => entry.value.units)
      == maps.sum(first, each => each.units) + maps.sum(second, each => each.units)

    orders[member_id] = if orders.get(member_id) is some(own) {
      added_together(own, order)
    } else {
      order
    }
  }

  orders
}

// Every member of `former` can come to `merged`'s host, on its day.
spec fn can_all_come(former: Group, merged: Group) -> Bool {
  merged.host is some(host)
    and every _, order in former.orders { order.limits.allow(host.area_id, merged.pickup_on) }
}

spec fn room_used(group: Group, host: Host) -> Int {
  if group.host is some(own) and own.id == host.id { group.units() } else { 0 }
}

// These terms, for `units` in all, give the members of an open, short group nothing to object to.
spec fn suits(group: Group, terms: Terms, units: Size, today: Date) -> Bool {
  group.status == :open
    and today < group.pickup_on
    and group.units() < group.offer.minimum
    and terms.offer.unit_price(units) <= group.unit_price()
    and terms.offer.minimum - units <= group.offer.minimum - group.units()
    and (units >= terms.offer.minimum or group.pickup_on <= terms.pickup_on)
    and every _, order in group.orders { order.limits.allow(terms.host.area_id, terms.pickup_on) }
}

pub spec fn is_acceptable(first: Group, second: Group, terms: Terms, today: Date) -> Bool {
  Size.of(first.units() + second.units()) is some(units)
    and first.id != second.id
    and first.product_id == second.product_id
    and suits(first, terms, units, today)
    and suits(second, terms, units, today)
    and terms.offer.unit_price(units) <= terms.unit_price
    and units <= terms.host.room + room_used(first, terms.host) + room_used(second, terms.host)
}

pub spec fn all_agree(first: Group, second: Group, consents: Consents) -> Bool {
  every member_id, other in second.orders {
    if first.orders.has(member_id) or consents.withdrawn.has(member_id) {
      consents.agreed.get(member_id) == units_of(first.orders, member_id) + other.units
    }
  }
}

// Returns `first` as it is once it has taken in `second`'s orders.
pub fn merge(first: Group, second: Group, terms: Terms, consents: Consents, today: Date) -> Group {
  // An acceptable merger goes through, on its own terms. Until everyone agrees, it's kept waiting.
  claim succeeds
    == (is_acceptable(first, second, terms, today) and all_agree(first, second, consents))
  claim if fails and is_acceptable(first, second, terms, today) { fails :consent_needed }
  claim if succeeds {
    result.id == first.id
      and result.status == :open
      and result.offer == terms.offer
      and result.pickup_on == terms.pickup_on
      and result.host?.area_id == terms.host.area_id
  }

  // Nobody pays more than they did, or than they were promised.
  claim if succeeds {
    result.unit_price() <= min(min(first.unit_price(), second.unit_price()), terms.unit_price)
  }

  // Everyone's limits are met, and come with them, so that a later change meets them too.
  claim if succeeds { can_all_come(first, result) and can_all_come(second, result) }
  claim if succeeds {
    keeps_limits(first.orders, result.orders) and keeps_limits(second.orders, result.orders)
  }

  // Nobody loses an area or a day, except where their own two orders differ.
  claim if succeeds {
    takes_nothing_away(first.orders, second.orders, result.orders)
      and takes_nothing_away(second.orders, first.orders, result.orders)
  }

  // Each member has exactly the units that they ordered.
  claim if succeeds {
    every member_id: Int {
      units_of(result.orders, member_id)
        == units_of(first.orders, member_id) + units_of(second.orders, member_id)
    }
  }

  // The host has room for all of them.
  claim if succeeds {
    result.host is some(host)
      and host.id == terms.host.id
      and result.units() <= terms.host.room + room_used(first, host) + room_used(second, host)
  }

  // Two orders are only added together if their member agreed to that many units.
  claim if succeeds {
    every member_id, order in result.orders {
      if first.orders.has(member_id) and second.orders.has(member_id) {
        consents.agreed.get(member_id) == order.units
      }
    }
  }

  // Nobody who has left the first group finds an order moved into it, unless they agreed.
  claim if succeeds {
    every member_id, order in result.orders {
      if consents.withdrawn.has(member_id) and not first.orders.has(member_id) {
        consents.agreed.get(member_id) == order.units
      }
    }
  }

  // Nobody gets another product, or ends up further from having their purchase go ahead.
  claim if succeeds {
    result.product_id == first.product_id
      and result.product_id == second.product_id
      and result.offer.minimum - result.units() <= first.offer.minimum - first.units()
      and result.offer.minimum - result.units() <= second.offer.minimum - second.units()
  }

  room = check(Candidate.of(first, today), Candidate.of(second, today), terms)
  if not still_to_ask(first, second, consents).is_empty() { fail Refusal.consent_needed }

  orders = pooled(first.orders, second.orders)
  host = Host { ..terms.host, room }
  Group { ..first, offer: terms.offer, pickup_on: terms.pickup_on, host, orders }
}
