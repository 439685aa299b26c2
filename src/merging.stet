// The rules of a merger. Whoever proposes its terms, only `merge` can put groups together. The
// first of its groups is the target, which takes in the others' orders.
//
// Start with `merge`, below. Its steps are in the parts in merging/, in this order:
// - candidates.stet sums up each group.
// - checks.stet checks the terms against those sums.
// - consent.stet checks that everyone who is asked has agreed.
// - pooling.stet puts together the orders and the former dates.
//
// specs.stet has the spec functions that all of their claims use.
part merging/candidates, merging/checks, merging/consent, merging/pooling, merging/specs

import maps
import time { Date }
import ./group { Group, Order }
import ./pickup { Host, Limits }
import ./pricing { Offer, Rupiah }
import ./refusals { Refusal }

// `unit_price` is what members are promised. They pay less if more units have been ordered since.
pub data Terms {
  offer: Offer,
  unit_price: Rupiah,
  pickup_on: Date,
  host: Host,
  target_is_ready: Bool = false,  // it had its minimum when these were proposed, so they're its own
}

pub data Consents {
  agreed: Map<Int, Int> = Map(),  // for each member who has said yes, to how many units in all
  withdrawn: Set<Int> = Set(),    // those who have left the target while the merger waited
}

// Returns the first group as it is once it has taken in the others' orders.
pub fn merge(groups: [Group], terms: Terms, consents: Consents, today: Date) -> Group {
  // An acceptable merger goes through, on its own terms. Until everyone agrees, it's kept waiting.
  claim succeeds == (is_acceptable(groups, terms, today) and all_agree(groups, consents))
  claim if fails and is_acceptable(groups, terms, today) { fails :consent_needed }
  claim if succeeds {
    result.id == groups[0].id
      and result.is_open(today)
      and result.offer == terms.offer
      and result.pickup_on == terms.pickup_on
      and result.host?.area_id == terms.host.area_id
  }

  // A group that has its minimum keeps its id, offer, date and host, and can still be placed.
  claim if succeeds {
    every group in groups {
      if group.units() >= group.offer.minimum {
        result.keeps_terms_of(group)
          and result.is_open(today)
          and result.host is not none
          and result.units() >= result.offer.minimum
      }
    }
  }

  // Nobody pays more than they did, or than they were promised.
  claim if succeeds {
    result.unit_price() <= terms.unit_price
      and every group in groups { result.unit_price() <= group.unit_price() }
  }

  // Everyone's limits are met, and come with them, so that a later change meets them too.
  claim if succeeds {
    every group in groups { can_all_come(group, result) }
  }

  claim if succeeds {
    every group in groups { keeps_limits(group.orders, result.orders) }
  }

  // Nobody loses an area or a day, except where their own orders differ.
  claim if succeeds {
    keeps_shared_limits(groups, result.orders) and keeps_sole_orders(groups, result.orders)
  }

  // Each member has exactly the units that they ordered, in all of the groups.
  claim if succeeds {
    every member_id: Int {
      units_of(result.orders, member_id) == total_of(groups, member_id)
    }
  }

  // The host has room for all of them.
  claim if succeeds {
    result.host is some(host)
      and host.id == terms.host.id
      and result.units() <= terms.host.room + room_used(groups, host)
  }

  // Orders are only added together if their member agreed to that many units.
  claim if succeeds {
    every at in 0..groups.size {
      every member_id, _ in groups[at].orders {
        if is_also_elsewhere(groups, at, member_id) {
          consents.agreed.get(member_id) == units_of(result.orders, member_id)
        }
      }
    }
  }

  // Nobody who has left the target finds an order moved into it, unless they agreed.
  claim if succeeds {
    every member_id, order in result.orders {
      if consents.withdrawn.has(member_id) and not groups[0].orders.has(member_id) {
        consents.agreed.get(member_id) == order.units
      }
    }
  }

  // Nobody gets another product, or ends up further from having their purchase go ahead.
  claim if succeeds {
    every group in groups {
      result.product_id == group.product_id
        and result.offer.minimum - result.units() <= group.offer.minimum - group.units()
    }
  }

  // No date is forgotten, so that a withdrawal can give it back.
  claim if succeeds { are_dates_of(result.former_dates, groups) }

  // A withdrawal can move a group past the day that its waiting merger has kept.
  if terms.pickup_on <= today { fail Refusal.not_open }

  candidates = candidates_for(groups, today)
  summed = borrowed(candidates)
  proof fair_is_acceptable(summed, groups, terms, today)
  room = check(summed, terms)
  if not has_consent(groups, consents) { fail Refusal.consent_needed }

  (host, orders) = (Host { ..terms.host, room }, all_orders(groups))
  former_dates = all_dates(groups)
  Group { ..groups[0], offer: terms.offer, pickup_on: terms.pickup_on, host, orders, former_dates }
}

// Sorting groups by this key puts the target first. It's the ready group, or else the oldest.
pub fn target_first(group_id: Int, shortfall: Size) -> (Bool, Int) { (shortfall > 0, group_id) }
