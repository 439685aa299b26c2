// Works out good terms for a merger. merging.stet decides whether they're allowed.
import time { Date }
import ./group { Group }
import ./merging { Candidate, Terms, is_near, suits_all }
import ./pickup { Host }
import ./pricing { Offer }
import ./refusals { Refusal }

// A host who is one of `hosts`, or a group's own, suits all of the groups and has room for them.
spec fn has_host(groups: [read Candidate], hosts: [Host]) -> Bool {
  (any group in groups { group.host is some(own) and can_stay(own, groups) }) or any host in hosts {
    is_near(host, groups) and groups.sum(each => each.units) <= host.room
  }
}

spec fn can_stay(host: Host, groups: [read Candidate]) -> Bool {
  is_near(host, groups) and merging.spare_room(host, groups) >= 0
}

spec fn has_day(groups: [read Candidate], offer: Offer) -> Bool {
  any group in groups { suits_all(groups, offer, group.pickup_on) }
}

// The groups are short. One of their offers, on one of their dates, suits all, and there's a host.
pub spec fn could_merge(groups: [read Candidate], hosts: [Host]) -> Bool {
  merging.belong_together(groups)
    and (every group in groups { group.shortfall > 0 })
    and has_host(groups, hosts)
    and any group in groups { has_day(groups, group.offer) }
}

// The offer, date and host of a ready target suit a short group, and that host has room for it.
pub spec fn could_join(short: Candidate, target: Candidate) -> Bool {
  merging.belong_together([target, short])
    and target.shortfall == 0
    and short.shortfall > 0
    and suits_all([target, short], target.offer, target.pickup_on)
    and target.host is some(host)
    and can_stay(host, [target, short])
}

// The terms have one of the groups' offers and dates, and one of their hosts or a free one.
spec fn is_available(terms: Terms, groups: [Group], hosts: [Host]) -> Bool {
  (any group in groups { terms.offer == group.offer })
    and (any group in groups { terms.pickup_on == group.pickup_on })
    and ((any group in groups { group.host == terms.host })
      or (hosts.has(terms.host) and merging.units_in(groups) <= terms.host.room))
}

// This is `is_available`, for groups that have been summed up.
spec fn is_offered(terms: Terms, groups: [read Candidate], hosts: [Host]) -> Bool {
  (any group in groups { terms.offer == group.offer })
    and (any group in groups { terms.pickup_on == group.pickup_on })
    and ((any group in groups { group.host == terms.host })
      or (hosts.has(terms.host) and groups.sum(each => each.units) <= terms.host.room))
}

proof fn offered_is_available(
  terms: Terms,
  summed: [read Candidate],
  groups: [Group],
  hosts: [Host],
  today: Date,
) {
  require merging.sum_up(summed, groups, today)
  claim is_offered(terms, summed, hosts) == is_available(terms, groups, hosts)

  merging.summing_up_keeps_totals(summed, groups, terms.host, today)
}

// Sorting the groups changes nothing about what they could do.
proof fn order_is_ignored(one: [read Candidate], other: [read Candidate]) {
  require is_permutation(one, other)
  claim one.sum(each => each.units) == other.sum(each => each.units)
  claim every host: Host { can_stay(host, one) == can_stay(host, other) }
  claim every offer: Offer {
    every day: Date { suits_all(one, offer, day) == suits_all(other, offer, day) }
  }

  claim every offer: Offer { has_day(one, offer) == has_day(other, offer) }
}

// Returns the first group's own terms if it's ready, and otherwise those that `propose` finds.
pub fn terms_for(groups: [Group], hosts: [Host], today: Date) -> Terms {
  claim if succeeds {
    is_available(result, groups, hosts) and merging.is_acceptable(groups, result, today)
  }

  // A merger is only refused if there were no acceptable terms to be had.
  claim if fails {
    every terms: Terms {
      not (is_available(terms, groups, hosts) and merging.is_acceptable(groups, terms, today))
    }
  }

  candidates = merging.candidates_for(groups, today)
  summed = merging.borrowed(candidates)
  prove merging.sum_up(summed, groups, today)
  prove every terms: Terms {
    merging.is_acceptable(groups, terms, today)
        == (merging.is_fair(summed, terms) and today < terms.pickup_on)
      and is_offered(terms, summed, hosts) == is_available(terms, groups, hosts)
  } by {
    merging.fair_is_acceptable(summed, groups, terms, today)
    offered_is_available(terms, summed, groups, hosts, today)
  }

  target_is_ready = summed.first()?.shortfall == 0
  merging.check_readiness(summed, target_is_ready)
  if target_is_ready { keep_terms(summed) } else { propose(summed, hosts) }
}

// Returns the terms on which the others can join the first group, which is ready. Its members have
// made plans, so no other offer, date or host is tried.
pub fn keep_terms(groups: [read Candidate]) -> Terms {
  claim if succeeds {
    is_offered(result, groups, []) and merging.is_fair(groups, result)
  }

  claim if fails {
    every terms: Terms {
      not (terms.target_is_ready and merging.is_fair(groups, terms))
    }
  }

  claim if fails and groups.size == 2 { not could_join(groups[1], groups[0]) }

  Candidate { offer, pickup_on, .. } = groups[0]
  host = groups[0].host else fail Refusal.no_host
  unit_price = offer.unit_price(merging.total_units(groups))
  terms = Terms { offer, unit_price, pickup_on, host, target_is_ready: true }
  _ = merging.check(groups, terms)
  terms
}

// Finds the best terms on which short groups can merge, or fails with what stands in their way.
// Their order doesn't matter. `hosts` are those who may step in if none of their own will do.
pub fn propose(groups: [read Candidate], hosts: [Host]) -> Terms {
  claim succeeds == could_merge(groups, hosts)
  claim if succeeds {
    is_offered(result, groups, hosts) and merging.is_fair(groups, result)
  }

  by_size = groups.sorted_by(each => (-each.units, each.id))
  proof order_is_ignored(by_size, groups)
  largest = by_size.first() else fail Refusal.not_a_pair
  areas = shared_areas(by_size)
  if areas.is_empty() { fail Refusal.area_unsuitable }

  (offer, pickup_on) = choose_offer(by_size)
  units = merging.total_units(groups)
  host = keep_host(by_size, areas)
    else pickup.choose_host(hosts, areas, units, usual_area: largest.host?.area_id)
    else fail Refusal.no_room

  terms = Terms { offer, unit_price: offer.unit_price(units), pickup_on, host }
  _ = merging.check(groups, terms)
  terms
}

fn shared_areas(groups: [read Candidate]) -> List<Int> {
  require not groups.is_empty()
  claim every area_id: Int {
    result.has(area_id) == every group in groups { group.limits.areas.has(area_id) }
  }

  var areas = copy groups[0].limits.areas
  for other in groups[1..] { areas.retain(area_id => other.limits.areas.has(area_id)) }
  areas
}

// Of the groups' offers, prefers the one that's nearest to going ahead, and then the cheapest.
fn choose_offer(groups: [read Candidate]) -> (Offer, Date) {
  claim if fails {
    every group in groups { not has_day(groups, group.offer) }
  }

  claim if succeeds {
    suits_all(groups, result.0, result.1)
      and (any group in groups { result.0 == group.offer })
      and any group in groups { result.1 == group.pickup_on }
  }

  units = merging.total_units(groups)
  ranked = groups.sorted_by(each => (each.offer.shortfall(units), each.offer.unit_price(units)))
  var first_objection: Refusal? = none
  for at, group in ranked {
    invariant every tried in ranked[..at] { not has_day(groups, tried.offer) }

    day = choose_day(groups, is_short: group.offer.shortfall(units) > 0)
    objection = merging.objection(groups, group.offer, units, day) else return (group.offer, day)
    first_objection = first_objection else objection
  }

  fail first_objection else panic("a merger has groups")
}

// Nobody waits longer for a purchase that can go ahead. One that can't yet needs the time to fill.
fn choose_day(groups: [read Candidate], is_short: Bool) -> Date {
  claim any group in groups { result == group.pickup_on }
  claim every group in groups {
    if is_short { group.pickup_on <= result } else { result <= group.pickup_on }
  }

  var day = groups[0].pickup_on
  for group in groups {
    if (group.pickup_on > day) == is_short { day = group.pickup_on }
  }

  day
}

// Returns the first of the groups' own hosts who will do, so that their group needn't move.
fn keep_host(groups: [read Candidate], areas: [Int]) -> Host? {
  claim if result is some(host) {
    areas.has(host.area_id)
      and merging.spare_room(host, groups) >= 0
      and any group in groups { group.host == host }
  }

  claim if result is none {
    every group in groups {
      if group.host is some(host) {
        not areas.has(host.area_id) or merging.spare_room(host, groups) < 0
      }
    }
  }

  for group in groups {
    host = group.host else continue
    if areas.has(host.area_id) and merging.room_left(host, groups) is not none { return host }
  }

  none
}
