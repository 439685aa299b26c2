// The rules of a merger. Whoever proposes its terms, only `merge` can put groups together. The
// first of its groups is the target, which takes in the others' orders.
import maps
import time { Date }
import ./group { Group, Order }
import ./pickup { Host, Limits }
import ./pricing { Offer, Rupiah }
import ./refusals { Refusal }

// `unit_price` is what members are promised. They pay less if more units have been ordered since.
pub data Terms {
  offer: Offer,
  unit_price: Rupiah,
  pickup_on: Date,
  host: Host,
  target_is_ready: Bool = false,  // it had its minimum when these were proposed, so they're its own
}

pub data Consents {
  agreed: Map<Int, Int> = Map(),  // for each member who has said yes, to how many units in all
  withdrawn: Set<Int> = Set(),    // those who have left the target while the merger waited
}

// Sorting groups by this key puts the target first. It's the ready group, or else the oldest.
pub fn target_first(group_id: Int, shortfall: Size) -> (Bool, Int) { (shortfall > 0, group_id) }

// A group that may merge, summed up so that trying it with many others is cheap.
pub data Candidate {
  id: Int,
  product_id: Int,
  offer: Offer,
  units: Size,
  unit_price: Rupiah,
  shortfall: Size,
  pickup_on: Date,
  host: Host?,
  limits: Limits,
}

pub spec fn Candidate.sums_up(self, group: Group) -> Bool {
  @id == group.id
    and @product_id == group.product_id
    and @offer == group.offer
    and @pickup_on == group.pickup_on
    and @host == group.host
    and @units == size_of(group)
    and @unit_price == group.offer.unit_price(@units)
    and @shortfall == max(group.offer.minimum - @units, 0)
    and (every area_id: Int {
      @limits.areas.has(area_id)
        == every _, order in group.orders { order.limits.areas.has(area_id) }
    })
    and (every _, order in group.orders { @limits.latest_on <= order.limits.latest_on })
    and any _, order in group.orders { @limits.latest_on == order.limits.latest_on }
}

pub spec fn sum_up(candidates: [read Candidate], groups: [Group], today: Date) -> Bool {
  candidates.size == groups.size and every at in 0..groups.size {
    candidates[at].sums_up(groups[at]) and groups[at].is_open(today)
  }
}

pub fn Candidate.of(group: Group, today: Date) -> Candidate {
  claim succeeds == group.is_open(today)
  claim if succeeds { result.sums_up(group) }

  if not group.is_open(today) { fail Refusal.not_open }
  units = group.units()
  Candidate {
    id: group.id,
    product_id: group.product_id,
    offer: group.offer,
    units,
    unit_price: group.unit_price(),
    shortfall: group.offer.shortfall(units),
    pickup_on: group.pickup_on,
    host: group.host,
    limits: group.common_limits() else panic("an open group has members"),
  }
}

// Says what's wrong, for this group, with a purchase of `units` in all.
pub fn Candidate.objection(self, offer: Offer, units: Size, pickup_on: Date) -> Refusal? {
  shortfall = offer.shortfall(units)
  if offer.unit_price(units) > @unit_price { return :price_would_rise }
  if shortfall > @shortfall { return :further_from_minimum }
  if pickup_on > @limits.latest_on { return :date_too_late }
  if shortfall > 0 and pickup_on < @pickup_on { return :less_time_to_fill }
  none
}

// Returns how much of this host's room the group already has.
fn Candidate.units_with(self, host: Host) -> Size {
  if @host?.id == host.id { @units } else { 0 }
}

pub fn total_units(groups: [read Candidate]) -> Size { groups.sum(each => each.units) }

// Returns the room that a host would have left with all of these, or none if they wouldn't fit.
// `mergers.needs_more_than` has this rule in SQL, and the two have to agree.
pub fn room_left(host: Host, groups: [read Candidate]) -> Size? {
  claim (result is not none) == (spare_room(host, groups) >= 0)
  claim if result is some(room) { room == spare_room(host, groups) }

  Size.of(host.room + groups.sum(each => each.units_with(host)) - total_units(groups))
}

// There are several different groups, for one product.
pub spec fn belong_together(groups: [read Candidate]) -> Bool {
  groups.size >= 2 and every at in 0..groups.size {
    groups[at].product_id == groups[0].product_id
      and every earlier in 0..at { groups[earlier].id != groups[at].id }
  }
}

pub spec fn only_target_is_ready(groups: [read Candidate], target_is_ready: Bool) -> Bool {
  every at in 0..groups.size { (groups[at].shortfall == 0) == (at == 0 and target_is_ready) }
}

// None of the groups objects to this offer on this day.
pub spec fn suits_all(groups: [read Candidate], offer: Offer, day: Date) -> Bool {
  Size.of(groups.sum(each => each.units)) is some(units)
    and every group in groups { group.objection(offer, units, day) is none }
}

pub spec fn is_near(host: Host, groups: [read Candidate]) -> Bool {
  every group in groups { group.limits.areas.has(host.area_id) }
}

pub spec fn spare_room(host: Host, groups: [read Candidate]) -> Int {
  host.room + groups.sum(each => each.units_with(host)) - groups.sum(each => each.units)
}

// This is `is_acceptable`, for groups that have been summed up and a day that's still to come.
pub spec fn is_fair(groups: [read Candidate], terms: Terms) -> Bool {
  belong_together(groups)
    and only_target_is_ready(groups, terms.target_is_ready)
    and (not terms.target_is_ready
      or (groups[0].offer == terms.offer
        and groups[0].pickup_on == terms.pickup_on
        and groups[0].host == terms.host))
    and suits_all(groups, terms.offer, terms.pickup_on)
    and Size.of(groups.sum(each => each.units)) is some(units)
    and terms.offer.unit_price(units) <= terms.unit_price
    and is_near(terms.host, groups)
    and spare_room(terms.host, groups) >= 0
}

pub proof fn summing_up_keeps_totals(
  candidates: [read Candidate],
  groups: [Group],
  host: Host,
  today: Date,
) {
  require sum_up(candidates, groups, today)
  claim candidates.sum(each => each.units) == units_in(groups)
  claim candidates.sum(each => each.units_with(host)) == room_used(groups, host)

  if groups.size > 0 {
    summing_up_keeps_totals(candidates[..groups.size - 1], groups[..groups.size - 1], host, today)
  }
}

pub proof fn fair_is_acceptable(
  candidates: [read Candidate],
  groups: [Group],
  terms: Terms,
  today: Date,
) {
  require sum_up(candidates, groups, today)
  claim is_acceptable(groups, terms, today)
    == (is_fair(candidates, terms) and today < terms.pickup_on)

  summing_up_keeps_totals(candidates, groups, terms.host, today)
  if Size.of(units_in(groups)) is some(units) {
    prove every at in 0..groups.size {
      suits(groups[at], terms, units, today)
          == (candidates[at].objection(terms.offer, units, terms.pickup_on) is none
            and candidates[at].limits.areas.has(terms.host.area_id))
        or (candidates[at].shortfall == 0 and terms.offer != groups[at].offer)
    }
  }
}

// Fails unless the terms are fair to everyone, and the host has room. Returns the room that's left.
pub fn check(groups: [read Candidate], terms: Terms) -> Size {
  claim succeeds == is_fair(groups, terms)
  claim if succeeds { result == spare_room(terms.host, groups) }

  check_together(groups)
  check_readiness(groups, terms.target_is_ready)
  target = groups[0]
  is_unchanged = target.offer == terms.offer
    and target.pickup_on == terms.pickup_on
    and target.host == terms.host
  if terms.target_is_ready and not is_unchanged { fail Refusal.not_short }

  units = total_units(groups)
  if objection(groups, terms.offer, units, terms.pickup_on) is some(reason) { fail reason }
  if terms.offer.unit_price(units) > terms.unit_price { fail Refusal.price_would_rise }
  if groups.any(each => not each.limits.areas.has(terms.host.area_id)) {
    fail Refusal.area_unsuitable
  }

  room_left(terms.host, groups) else fail Refusal.no_room
}

// Fails unless there are several different groups, for one product.
fn check_together(groups: [read Candidate]) {
  claim succeeds == belong_together(groups)

  if groups.size < 2 { fail Refusal.not_a_pair }
  for at, group in groups {
    if group.product_id != groups[0].product_id or groups[..at].any(each => each.id == group.id) {
      fail Refusal.not_a_pair
    }
  }
}

// Fails unless the target has its minimum just if `target_is_ready`, and the others are all short.
pub fn check_readiness(groups: [read Candidate], target_is_ready: Bool) {
  claim succeeds == only_target_is_ready(groups, target_is_ready)

  for at, group in groups {
    if at == 0 and target_is_ready {
      if group.shortfall > 0 { fail Refusal.short }
    } else if group.shortfall == 0 {
      fail Refusal.not_short
    }
  }
}

// Returns the objection of the first of these groups that has one.
pub fn objection(groups: [read Candidate], offer: Offer, units: Size, pickup_on: Date) -> Refusal? {
  claim (result is none)
    == every group in groups { group.objection(offer, units, pickup_on) is none }

  for group in groups {
    if group.objection(offer, units, pickup_on) is some(reason) { return reason }
  }

  none
}

// Returns whether everyone who is asked has agreed to the sum of the orders they have now.
fn has_consent(groups: [Group], consents: Consents) -> Bool {
  claim result == all_agree(groups, consents)

  groups.all(
    group => group.orders.all((member_id, _) => not must_answer(groups, consents, member_id))
  )
}

fn must_answer(groups: [Group], consents: Consents, member_id: Int) -> Bool {
  claim result
    == (is_asked(groups, consents, member_id)
      and consents.agreed.get(member_id) != total_of(groups, member_id))

  last = groups.find_last_where(each => each.orders.has(member_id)) else return false
  has_another = groups[..last].any(each => each.orders.has(member_id))
  if last == 0 or not (has_another or consents.withdrawn.has(member_id)) { return false }
  consents.agreed.get(member_id) != groups.sum(each => each.orders.get(member_id)?.units else 0)
}

// Returns one order for the units of both, within the limits of both.
fn added_together(one: Order, other: Order) -> Order {
  Order { units: one.units + other.units, limits: one.limits.shared_with(other.limits) }
}

spec fn units_of(orders: Map<Int, Order>, member_id: Int) -> Int {
  if orders.get(member_id) is some(order) { order.units } else { 0 }
}

// Each member of `former` has an order in `merged`, which allows nothing that their old one didn't.
spec fn keeps_limits(former: Map<Int, Order>, merged: Map<Int, Order>) -> Bool {
  every member_id, order in former {
    merged.get(member_id) is some(moved)
      and moved.limits.latest_on <= order.limits.latest_on
      and every area_id: Int {
        order.limits.areas.has(area_id) or not moved.limits.areas.has(area_id)
      }
  }
}

// Each member of `former` has the same order in `merged`. If they had one in `other` as well, they
// keep each area that both accepted, and one of the two latest dates.
spec fn takes_nothing_away(
  former: Map<Int, Order>,
  other: Map<Int, Order>,
  merged: Map<Int, Order>,
) -> Bool {
  every member_id, order in former {
    merged.get(member_id) is some(moved)
      and if other.get(member_id) is some(twin) {
        (moved.limits.latest_on == order.limits.latest_on
            or moved.limits.latest_on == twin.limits.latest_on)
          and every area_id: Int {
            if order.limits.areas.has(area_id) and twin.limits.areas.has(area_id) {
              moved.limits.areas.has(area_id)
            }
          }
      } else {
        moved == order
      }
  }
}

fn pooled(first: Map<Int, Order>, second: Map<Int, Order>) -> Map<Int, Order> {
  claim maps.sum(result, order => order.units)
    == maps.sum(first, order => order.units) + maps.sum(second, order => order.units)
  claim every member_id: Int {
    units_of(result, member_id) == units_of(first, member_id) + units_of(second, member_id)
  }

  claim keeps_limits(first, result) and keeps_limits(second, result)
  claim takes_nothing_away(first, second, result) and takes_nothing_away(second, first, result)

  var orders = copy first
  for member_id, order in second {
    invariant maps.sum(orders, each => each.units)
        + _rest.entry_list().sum(entry => entry.value.units)
      == maps.sum(first, each => each.units) + maps.sum(second, each => each.units)

    orders[member_id] = if orders.get(member_id) is some(own) {
      added_together(own, order)
    } else {
      order
    }
  }

  orders
}

spec fn total_of(groups: [Group], member_id: Int) -> Int {
  groups.sum(each => units_of(each.orders, member_id))
}

spec fn size_of(group: Group) -> Int { maps.sum(group.orders, order => order.units) }

pub spec fn units_in(groups: [Group]) -> Int { groups.sum(each => size_of(each)) }

// The member has an order in one of these groups, other than the one at `at`.
spec fn is_also_elsewhere(groups: [Group], at: Int, member_id: Int) -> Bool {
  any other in 0..groups.size { other != at and groups[other].orders.has(member_id) }
}

// Each order in `merged` has the latest date of one of its member's orders, and each area that all
// of those accepted.
spec fn keeps_shared_limits(groups: [Group], merged: Map<Int, Order>) -> Bool {
  every member_id, moved in merged {
    (any group in groups {
      group.orders.get(member_id)?.limits.latest_on == moved.limits.latest_on
    })
      and every area_id: Int {
        moved.limits.areas.has(area_id) or any group in groups {
          group.orders.get(member_id) is some(order) and not order.limits.areas.has(area_id)
        }
      }
  }
}

// Whoever had just one order has the same one in `merged`.
spec fn keeps_sole_orders(groups: [Group], merged: Map<Int, Order>) -> Bool {
  every at in 0..groups.size {
    every member_id, order in groups[at].orders {
      merged.get(member_id) == order or is_also_elsewhere(groups, at, member_id)
    }
  }
}

fn all_orders(groups: [Group]) -> Map<Int, Order> {
  claim maps.sum(result, order => order.units) == units_in(groups)
  claim every member_id: Int { units_of(result, member_id) == total_of(groups, member_id) }
  claim every group in groups { keeps_limits(group.orders, result) }
  claim keeps_shared_limits(groups, result) and keeps_sole_orders(groups, result)

  var orders = Map<Int, Order>()
  for group in groups { orders = pooled(orders, group.orders) }
  orders
}

// These are just the dates that the groups have, and their former ones.
spec fn are_dates_of(dates: [Date], groups: [Group]) -> Bool {
  every day: Date {
    dates.has(day) == any group in groups { group.pickup_on == day or group.former_dates.has(day) }
  }
}

fn all_dates(groups: [Group]) -> List<Date> {
  claim are_dates_of(result, groups)

  var dates = Set<Date>()
  for group in groups {
    dates.extend(group.former_dates)
    dates.add(group.pickup_on)
  }

  dates.keys()
}

// Every member of `former` can come to `merged`'s host, on its day.
spec fn can_all_come(former: Group, merged: Group) -> Bool {
  merged.host is some(host)
    and every _, order in former.orders { order.limits.allow(host.area_id, merged.pickup_on) }
}

spec fn room_used(groups: [Group], host: Host) -> Int {
  groups.sum(each => if each.host?.id == host.id { size_of(each) } else { 0 })
}

// These terms, for `units` in all, give the members of an open group nothing to object to.
spec fn suits(group: Group, terms: Terms, units: Size, today: Date) -> Bool {
  group.status == :open
    and today < group.pickup_on
    and terms.offer.unit_price(units) <= group.unit_price()
    and terms.offer.minimum - units <= group.offer.minimum - group.units()
    and (units >= terms.offer.minimum or group.pickup_on <= terms.pickup_on)
    and every _, order in group.orders { order.limits.allow(terms.host.area_id, terms.pickup_on) }
}

spec fn is_short(group: Group) -> Bool { size_of(group) < group.offer.minimum }

spec fn are_own(terms: Terms, group: Group) -> Bool {
  group.offer == terms.offer and group.pickup_on == terms.pickup_on and group.host == terms.host
}

pub spec fn is_acceptable(groups: [Group], terms: Terms, today: Date) -> Bool {
  Size.of(units_in(groups)) is some(units)
    and groups.size >= 2
    and today < terms.pickup_on
    and (every at in 0..groups.size {
      groups[at].product_id == groups[0].product_id
        and is_short(groups[at]) == (at > 0 or not terms.target_is_ready)
        and suits(groups[at], terms, units, today)
        and every earlier in 0..at { groups[earlier].id != groups[at].id }
    })
    and (not terms.target_is_ready or are_own(terms, groups[0]))
    and terms.offer.unit_price(units) <= terms.unit_price
    and units <= terms.host.room + room_used(groups, terms.host)
}

// The member has an order that would move, and either has another or has left the target.
spec fn is_asked(groups: [Group], consents: Consents, member_id: Int) -> Bool {
  any at in 1..groups.size {
    groups[at].orders.has(member_id)
      and (is_also_elsewhere(groups, at, member_id) or consents.withdrawn.has(member_id))
  }
}

pub spec fn all_agree(groups: [Group], consents: Consents) -> Bool {
  every member_id: Int {
    if is_asked(groups, consents, member_id) {
      consents.agreed.get(member_id) == total_of(groups, member_id)
    }
  }
}

// Returns the first group as it is once it has taken in the others' orders.
pub fn merge(groups: [Group], terms: Terms, consents: Consents, today: Date) -> Group {
  // An acceptable merger goes through, on its own terms. Until everyone agrees, it's kept waiting.
  claim succeeds == (is_acceptable(groups, terms, today) and all_agree(groups, consents))
  claim if fails and is_acceptable(groups, terms, today) { fails :consent_needed }
  claim if succeeds {
    result.id == groups[0].id
      and result.is_open(today)
      and result.offer == terms.offer
      and result.pickup_on == terms.pickup_on
      and result.host?.area_id == terms.host.area_id
  }

  // A group that has its minimum keeps its id, offer, date and host, and can still be placed.
  claim if succeeds {
    every group in groups {
      if group.units() >= group.offer.minimum {
        result.keeps_terms_of(group)
          and result.is_open(today)
          and result.host is not none
          and result.units() >= result.offer.minimum
      }
    }
  }

  // Nobody pays more than they did, or than they were promised.
  claim if succeeds {
    result.unit_price() <= terms.unit_price
      and every group in groups { result.unit_price() <= group.unit_price() }
  }

  // Everyone's limits are met, and come with them, so that a later change meets them too.
  claim if succeeds {
    every group in groups { can_all_come(group, result) }
  }

  claim if succeeds {
    every group in groups { keeps_limits(group.orders, result.orders) }
  }

  // Nobody loses an area or a day, except where their own orders differ.
  claim if succeeds {
    keeps_shared_limits(groups, result.orders) and keeps_sole_orders(groups, result.orders)
  }

  // Each member has exactly the units that they ordered, in all of the groups.
  claim if succeeds {
    every member_id: Int {
      units_of(result.orders, member_id) == total_of(groups, member_id)
    }
  }

  // The host has room for all of them.
  claim if succeeds {
    result.host is some(host)
      and host.id == terms.host.id
      and result.units() <= terms.host.room + room_used(groups, host)
  }

  // Orders are only added together if their member agreed to that many units.
  claim if succeeds {
    every at in 0..groups.size {
      every member_id, _ in groups[at].orders {
        if is_also_elsewhere(groups, at, member_id) {
          consents.agreed.get(member_id) == units_of(result.orders, member_id)
        }
      }
    }
  }

  // Nobody who has left the target finds an order moved into it, unless they agreed.
  claim if succeeds {
    every member_id, order in result.orders {
      if consents.withdrawn.has(member_id) and not groups[0].orders.has(member_id) {
        consents.agreed.get(member_id) == order.units
      }
    }
  }

  // Nobody gets another product, or ends up further from having their purchase go ahead.
  claim if succeeds {
    every group in groups {
      result.product_id == group.product_id
        and result.offer.minimum - result.units() <= group.offer.minimum - group.units()
    }
  }

  // No date is forgotten, so that a withdrawal can give it back.
  claim if succeeds { are_dates_of(result.former_dates, groups) }

  // A withdrawal can move a group past the day that its waiting merger has kept.
  if terms.pickup_on <= today { fail Refusal.not_open }

  candidates = candidates_for(groups, today)
  summed = borrowed(candidates)
  proof fair_is_acceptable(summed, groups, terms, today)
  room = check(summed, terms)
  if not has_consent(groups, consents) { fail Refusal.consent_needed }

  (host, orders) = (Host { ..terms.host, room }, all_orders(groups))
  former_dates = all_dates(groups)
  Group { ..groups[0], offer: terms.offer, pickup_on: terms.pickup_on, host, orders, former_dates }
}

pub fn candidates_for(groups: [Group], today: Date) -> List<Candidate> {
  claim succeeds == every group in groups { group.is_open(today) }
  claim if succeeds {
    result.size == groups.size and every at in 0..groups.size { result[at].sums_up(groups[at]) }
  }

  groups.map(each => Candidate.of(each, today))
}

// The rules take borrowed candidates, so that a search can try many sets without copying them.
pub fn borrowed(candidates: [Candidate]) -> List<read Candidate> {
  claim result.size == candidates.size
    and every at in 0..result.size { identical(result[at], candidates[at]) }

  var groups = List<read Candidate>()
  for each in candidates { groups.push(each) }
  groups
}
