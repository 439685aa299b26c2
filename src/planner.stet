// Works out good terms for a merger. merging.stet decides whether they're allowed.
import time { Date }
import ./group { Group }
import ./merging { Candidate, Terms }
import ./pickup { Host }
import ./pricing { Offer }
import ./refusals { Refusal }

// A host who is one of `hosts`, or either group's own, suits both groups and has room for them.
spec fn has_host(one: Candidate, other: Candidate, hosts: [Host]) -> Bool {
  (one.host is some(own) and can_stay(own, one, other))
    or (other.host is some(own) and can_stay(own, one, other))
    or any host in hosts {
      is_near(host, one, other) and one.units + other.units <= host.room
    }
}

spec fn is_near(host: Host, one: Candidate, other: Candidate) -> Bool {
  one.limits.areas.has(host.area_id) and other.limits.areas.has(host.area_id)
}

spec fn can_stay(host: Host, one: Candidate, other: Candidate) -> Bool {
  is_near(host, one, other) and merging.room_left(host, one, other) is not none
}

spec fn suits_both(one: Candidate, other: Candidate, offer: Offer, day: Date) -> Bool {
  Size.of(one.units + other.units) is some(units)
    and one.objection(offer, units, day) is none
    and other.objection(offer, units, day) is none
}

spec fn has_day(one: Candidate, other: Candidate, offer: Offer) -> Bool {
  suits_both(one, other, offer, one.pickup_on) or suits_both(one, other, offer, other.pickup_on)
}

// One of the two offers, on one of the two dates, suits both groups, and there's a host for them.
pub spec fn could_merge(one: Candidate, other: Candidate, hosts: [Host]) -> Bool {
  one.id != other.id
    and one.product_id == other.product_id
    and has_host(one, other, hosts)
    and (has_day(one, other, one.offer) or has_day(one, other, other.offer))
}

// The terms have one of the groups' offers and dates, and one of their hosts or a free one.
spec fn is_available(terms: Terms, first: Group, second: Group, hosts: [Host]) -> Bool {
  (terms.offer == first.offer or terms.offer == second.offer)
    and (terms.pickup_on == first.pickup_on or terms.pickup_on == second.pickup_on)
    and (first.host == terms.host
      or second.host == terms.host
      or (hosts.has(terms.host) and first.units() + second.units() <= terms.host.room))
}

// Like `propose`, for groups that haven't been summed up.
pub fn terms_for(first: Group, second: Group, hosts: [Host], today: Date) -> Terms {
  claim if succeeds {
    is_available(result, first, second, hosts)
      and merging.is_acceptable(first, second, result, today)
  }

  // A merger is only refused if there were no acceptable terms to be had.
  claim if fails {
    every terms: Terms {
      not (is_available(terms, first, second, hosts)
        and merging.is_acceptable(first, second, terms, today))
    }
  }

  propose(Candidate.of(first, today), Candidate.of(second, today), hosts)
}

// Finds the best terms on which two groups can merge, or fails with what stands in their way. The
// order of the two doesn't matter. `hosts` are those who may step in if neither's own host will do.
pub fn propose(one: Candidate, other: Candidate, hosts: [Host]) -> Terms {
  claim succeeds == could_merge(one, other, hosts)

  (larger, smaller) = if (one.units, other.id) > (other.units, one.id) {
    (one, other)
  } else {
    (other, one)
  }

  areas = larger.limits.shared_with(smaller.limits).areas
  if areas.is_empty() { fail Refusal.area_unsuitable }

  (offer, pickup_on) = choose_offer(larger, smaller)
  units = larger.units + smaller.units
  host = keep_host(larger, smaller, areas)
    else pickup.choose_host(hosts, areas, units, usual_area: larger.host?.area_id)
    else fail Refusal.no_room

  terms = Terms { offer, unit_price: offer.unit_price(units), pickup_on, host }
  _ = merging.check(larger, smaller, terms)
  terms
}

// Of the two groups' offers, prefers the one that's nearest to going ahead, and then the cheaper.
fn choose_offer(larger: Candidate, smaller: Candidate) -> (Offer, Date) {
  claim if fails {
    not has_day(larger, smaller, larger.offer) and not has_day(larger, smaller, smaller.offer)
  }

  claim if succeeds {
    suits_both(larger, smaller, result.0, result.1)
      and (result.0 == larger.offer or result.0 == smaller.offer)
      and (result.1 == larger.pickup_on or result.1 == smaller.pickup_on)
  }

  units = larger.units + smaller.units
  offers = [larger.offer, smaller.offer]
  var first_objection: Refusal? = none
  for offer in offers.sorted_by(each => (each.shortfall(units), each.unit_price(units))) {
    day = choose_day(larger.pickup_on, smaller.pickup_on, is_short: offer.shortfall(units) > 0)
    objection = larger.objection(offer, units, day)
      else smaller.objection(offer, units, day)
      else return (offer, day)
    first_objection = first_objection else objection
  }

  fail first_objection else panic("there were two offers")
}

// Nobody waits longer for a purchase that can go ahead. One that can't yet needs the time to fill.
fn choose_day(one: Date, other: Date, is_short: Bool) -> Date {
  (earlier, later) = if one <= other { (one, other) } else { (other, one) }
  if is_short { later } else { earlier }
}

// Returns one of the groups' own hosts, if either will do, so that only one group has to move.
fn keep_host(larger: Candidate, smaller: Candidate, areas: [Int]) -> Host? {
  for own in [larger.host, smaller.host] {
    host = own else continue
    if areas.has(host.area_id) and merging.room_left(host, larger, smaller) is not none {
      return host
    }
  }

  none
}
