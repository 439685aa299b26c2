// Works out good terms for a merger. merging.stet decides whether they're allowed.
import time { Date }
import ./merging { Candidate, Terms }
import ./pickup { Host }
import ./pricing { Offer }
import ./refusals { Refusal }

// Finds the best terms on which two groups can merge, or fails with what stands in their way. The
// order of the two doesn't matter. `hosts` are those who may step in if neither's own host will do.
pub fn propose(one: Candidate, other: Candidate, hosts: [Host]) -> Terms {
  (larger, smaller) = if (one.units, other.id) > (other.units, one.id) {
    (one, other)
  } else {
    (other, one)
  }

  areas = larger.limits.shared_with(smaller.limits).areas
  if areas.is_empty() { fail Refusal.area_unsuitable }

  (offer, pickup_on) = choose_offer(larger, smaller)
  units = larger.units + smaller.units
  host = keep_host(larger, smaller, areas)
    else pickup.choose_host(hosts, areas, units, usual_area: larger.host?.area_id)
    else fail Refusal.no_room

  terms = Terms { offer, unit_price: offer.unit_price(units), pickup_on, host }
  _ = merging.check(larger, smaller, terms)
  terms
}

// Of the two groups' offers, prefers the one that's nearest to going ahead, and then the cheaper.
fn choose_offer(larger: Candidate, smaller: Candidate) -> (Offer, Date) {
  units = larger.units + smaller.units
  offers = [larger.offer, smaller.offer]
  var first_objection: Refusal? = none
  for offer in offers.sorted_by(each => (each.shortfall(units), each.unit_price(units))) {
    day = choose_day(larger.pickup_on, smaller.pickup_on, is_short: offer.shortfall(units) > 0)
    objection = larger.objection(offer, units, day)
      else smaller.objection(offer, units, day)
      else return (offer, day)
    first_objection = first_objection else objection
  }

  fail first_objection else panic("there were two offers")
}

// Nobody waits longer for a purchase that can go ahead. One that can't yet needs the time to fill.
fn choose_day(one: Date, other: Date, is_short: Bool) -> Date {
  (earlier, later) = if one <= other { (one, other) } else { (other, one) }
  if is_short { later } else { earlier }
}

// Returns one of the groups' own hosts, if either will do, so that only one group has to move.
fn keep_host(larger: Candidate, smaller: Candidate, areas: [Int]) -> Host? {
  for own in [larger.host, smaller.host] {
    host = own else continue
    if areas.has(host.area_id) and merging.room_left(host, larger, smaller) is not none {
      return host
    }
  }

  none
}
