import ./group { Group }
import ./pricing { Discount, Offer, Units }
import ./samples { group_of, on_day, order, rice }

// Each group has one member with this many units, and no host.
fn suggested_for(
  sizes: [Units],
  hosts: [Host],
  kept_apart: [(Int, Int)] = [],
  limit: Int = 9,
) -> List<List<Int>> {
  var groups = List<Group>()
  for id, units in sizes {
    groups.push(Group { ..group_of(id, [(id, order(units))]), host: none })
  }

  plans_for(groups, hosts, kept_apart, limit).map(plan => plan.group_ids)
}

fn plans_for(
  groups: [Group],
  hosts: [Host],
  kept_apart: [(Int, Int)] = [],
  limit: Int = 9,
) -> List<Plan> {
  candidates = groups.map(group => Candidate.of(group, on_day(0)))
  short = candidates.filter(each => each.shortfall > 0)
  ready = candidates.filter(each => each.shortfall == 0)
  choose_mergers(short, ready, hosts, Set.of(kept_apart), limit)
}

fn host(room: Size, id: Int = 1) -> Host { Host { id, area_id: 1, room } }

test "pairs that go ahead come before those that stay short" {
  expect suggested_for([1, 2, 5, 5], [host(99)]) == [[2, 3], [0, 1]]
  expect suggested_for([1, 2, 5, 5], [host(99)], limit: 1) == [[2, 3]]
  expect suggested_for([], [host(99)]) == [] and suggested_for([5], [host(99)]) == []
}

test "a group takes the partner that earns a discount, or else the smallest that's enough" {
  expect suggested_for([6, 4, 9], [host(99)]) == [[0, 2]]
  expect suggested_for([6, 8, 4, 2], [host(99)]) == [[0, 2], [1, 3]]
}

test "a pair that's kept apart is passed over" {
  expect suggested_for([5, 5, 6], [host(99)], kept_apart: [(0, 1)]) == [[0, 2]]
}

test "a host's room isn't promised twice" {
  expect suggested_for([5, 5, 5, 5], [host(19)]) == [[0, 1]]
  expect suggested_for([5, 5, 5, 5], [host(19), host(10, id: 2)]) == [[0, 1], [2, 3]]
}

// Group n has this many units, and is at this host's.
fn hosted(sizes: [(Units, Host)]) -> List<Group> {
  var groups = List<Group>()
  for id, (units, host) in sizes {
    groups.push(Group { ..group_of(id, [(id, order(units))]), host })
  }

  groups
}

fn ids_of(plans: [Plan]) -> List<List<Int>> { plans.map(plan => plan.group_ids) }

test "a short group joins the ready one with the lowest price, and then the oldest" {
  hadi = host(99)
  groups = hosted([(10, hadi), (11, hadi), (14, hadi), (1, hadi), (1, hadi)])
  expect ids_of(plans_for(groups, [hadi])) == [[2, 3], [0, 4]]
  expect ids_of(plans_for(groups, [hadi], kept_apart: [(2, 3)])) == [[0, 3], [2, 4]]
}

test "a ready group's host has the room that earlier suggestions leave" {
  (hadi, indah) = (host(1), host(0, id: 2))
  groups = hosted([(10, hadi), (10, hadi), (1, indah), (1, indah)])
  expect ids_of(plans_for(groups, [hadi, indah])) == [[0, 2]]
}

test "a pair that completes with freed room is never listed after a later kind" {
  // Groups 0 and 1 have no room until 2 and 3 have left Hadi for Indah.
  (hadi, indah, joko) = (host(0), Host { id: 2, area_id: 2, room: 5 }, host(0, id: 3))
  var groups = hosted([(5, hadi), (5, joko), (5, hadi), (5, indah)])
  for id in [0, 1] { groups[id].orders[id] = order(5, [1]) }
  groups[3].orders[3] = order(5, [2])
  kept_apart = [(0, 2), (1, 2)]
  expect ids_of(plans_for(groups, [hadi, indah, joko], kept_apart)) == [[2, 3], [0, 1]]

  groups[3].orders[3] = order(10, [2])
  expect ids_of(plans_for(groups, [hadi, indah, joko], kept_apart)) == [[3, 2]]
}

test "three to five groups are suggested if they go ahead, and not six" {
  expect suggested_for([3, 4, 3], [host(99)]) == [[0, 1, 2]]
  expect suggested_for([1, 2, 2, 2, 2, 2], [host(99)]) == [[1, 2, 3, 4, 5]]
  expect suggested_for([1, 1, 2, 2, 2, 2], [host(99)]) == [[0, 2], [1, 3], [4, 5]]
}

test "a larger set has no two groups that are kept apart, and those don't hide another set" {
  expect suggested_for([4, 4, 4], [host(99)], kept_apart: [(0, 2)]) == [[0, 1]]
  expect suggested_for([4, 4, 4], [host(99)], kept_apart: [(0, 9)]) == [[0, 1, 2]]
  expect suggested_for([4, 4, 4, 4, 4, 4, 4], [host(20)], kept_apart: [(1, 2), (4, 5)])[0]
    == [0, 3, 6]
}

test "a group that lists an area twice is only counted once" {
  groups = [0, 1, 2].map(id => group_of(id, [(id, order(4, [1, 1]))]))
  expect ids_of(plans_for(groups, [host(99, id: 9)])) == [[0, 1, 2]]
}

test "a larger set is found in the room that a later one frees" {
  // The first three only accept area 1, where Hadi is full until the others leave for Indah.
  (hadi, indah) = (host(0), Host { id: 2, area_id: 2, room: 12 })
  var groups = hosted(List.filled(6, (4, hadi)))
  for id in 0..3 {
    groups[id] = Group { ..group_of(id, [(id, order(4, [1]))]), host: none }
  }

  groups[5] = Group { ..group_of(5, [(5, order(4, [2]))]), host: none }
  groups[0].host = hadi
  expect ids_of(plans_for(groups, [hadi, indah])) == [[3, 4, 5], [0, 1, 2]]
}

type Few = Int where 0 <= it <= 2
type Short = Int where 1 <= it <= 9

test "pairs made in order never overfill a host, or share a group" (
  spare: [Few; 3],
  sizes: [(Few, Short); 8],
) {
  var loads = [0; 3]
  for (host_id, units) in sizes { loads[host_id] += units }
  capacities = [0, 1, 2].map(id => loads[id] + 3 * spare[id])
  hosts = [0, 1, 2].map(id => host(3 * spare[id], id))

  groups = hosted(sizes.map(((host_id, units)) => (Units(units), hosts[host_id])))
  var merged = Set<Int>()
  for plan in plans_for(groups, hosts) {
    for at in plan.group_ids {
      expect not merged.has(at)
      merged.add(at)
      (host_id, units) = sizes[at]
      loads[host_id] -= units
      loads[plan.terms.host.id] += units
    }

    expect loads[plan.terms.host.id] <= capacities[plan.terms.host.id]
  }
}

// ## Varied groups
// Host n lives in area n % 3. A group's member accepts their host's area, and any that are listed.

type HostId = Int where 0 <= it <= 3
type Varied = Int where 1 <= it <= 13

data Sketch {
  units: Varied,
  offer: Few,
  day: Few,
  patience: Few,
  host_id: HostId?,
  areas: [Few; 2],
}

fn offer_of(pick: Few) -> Offer {
  steep = Discount { from_units: 13, unit_price: 60_000 }
  match pick {
    0 => rice()
    1 => Offer { id: 2, minimum: 14, base_price: 68_000, discounts: [] }
    else => Offer { id: 3, minimum: 11, base_price: 75_000, discounts: [steep] }
  }
}

type Market { groups: List<Group>, hosts: List<Host> }

fn Market.new(sketches: [Sketch], spare: [Size]) -> Market {
  hosts = List.filled_by(spare.size, id => Host { id, area_id: id % 3, room: 6 * spare[id] })
  var groups = List<Group>()
  for id, sketch in sketches {
    own = if sketch.host_id is some(host_id) { some(hosts[host_id]) } else { none }
    areas: List<Int> = [own?.area_id else sketch.areas[0], sketch.areas[1]]
    group =
      group_of(id, [(id, order(sketch.units, areas, latest: 8 + sketch.day + sketch.patience))])
    groups.push(Group {
      ..group,
      offer: offer_of(sketch.offer),
      pickup_on: on_day(8 + sketch.day),
      host: own,
    })
  }

  Market { groups, hosts }
}

fn Market.is_ready(self, id: Int) -> Bool { @groups[id].units() >= @groups[id].offer.minimum }

// Tries every offer, date and host on some groups. Returns the least shortfall that they can have
// together, and then the lowest price, or none if they can't merge.
fn Market.best_outcome(self, ids: [Int]) -> (Int, Int)? {
  target_is_ready = ids.any(id => @is_ready(id))
  groups = ids.sorted_by(id => not @is_ready(id)).map(id => @groups[id])
  var outcomes = List<(Int, Int)>()
  for offer in groups.map(group => group.offer) {
    for pickup_on in groups.map(group => group.pickup_on) {
      for each in @hosts {
        terms = Terms {
          offer,
          unit_price: offer.base_price,
          pickup_on,
          host: each,
          target_is_ready,
        }

        merged = merging.merge(groups, terms, merging.Consents {}, on_day(0)) catch _ { continue }
        outcomes.push(outcome_of(merged))
      }
    }
  }

  outcomes.min()
}

fn outcome_of(merged: Group) -> (Int, Int) {
  (max(merged.offer.minimum - merged.units(), 0), merged.unit_price())
}

fn Market.possible_pairs(self, kept_apart: Set<(Int, Int)>) -> List<(Int, Int)> {
  var pairs = List<(Int, Int)>()
  for first in 0..@groups.size {
    for second in first + 1..@groups.size {
      if not kept_apart.has((first, second)) and @best_outcome([first, second]) is not none {
        pairs.push((first, second))
      }
    }
  }

  pairs
}

// Makes a suggested merger on the terms that starting it would give, and takes its groups off the
// market.
fn Market.make(edit self, plan: Plan) -> Group {
  groups = plan.group_ids.map(id => @groups[id])
  expect planner.terms_for(groups, @hosts, on_day(0)) == plan.terms
  merged = merging.merge(groups, plan.terms, merging.Consents {}, on_day(0))
  for group in groups {
    if group.host?.id is some(id) { @hosts[id].room += group.units() }
    @groups[group.id].status = :merged
  }

  expect plan.units == merged.units()
  @hosts[plan.terms.host.id].room -= merged.units()
  for edit group in @groups { group.host = group.host.map(host => @hosts[host.id]) }
  merged
}

// Numbers the kinds of suggestion as they're listed.
fn kind_of(plan: Plan) -> Int {
  if plan.terms.target_is_ready { return 3 }
  if plan.group_ids.size > 2 { return 2 }
  if plan.units >= plan.terms.offer.minimum { 1 } else { 4 }
}

test "each suggestion can be made, on its best terms, and no two groups that could merge are left" (
  sketches: [Sketch; 9],
  spare: [Few; 4],
  apart_from_next: [Few; 2],
) {
  var market = Market(sketches, spare.map(each => Size(each)))
  kept_apart = Set.of(apart_from_next.map(id => (Int(id), id + 1)))

  // A merger can free a host's room or use it up, so these are the pairs that stay possible.
  var possible = market.possible_pairs(kept_apart)
  can_complete = possible.any(
    ((first, second)) => not market.is_ready(first)
      and not market.is_ready(second)
      and market.best_outcome([first, second]) is some((0, _))
  )

  plans = plans_for(market.groups, market.hosts, kept_apart.keys())
  expect plans.map(kind_of).is_sorted()
  for at, plan in plans {
    expect not kept_apart.any(
      ((one, other)) => plan.group_ids.has(one) and plan.group_ids.has(other)
    )
    best = market.best_outcome(plan.group_ids)
    expect best == outcome_of(market.make(plan))
    if at == 0 { expect (kind_of(plan) == 1) == can_complete }

    still_possible = market.possible_pairs(kept_apart)
    possible.retain(each => still_possible.has(each))
  }

  expect possible == []
}

// Three to five of these groups share an offer and reach its minimum, with `chosen` among them, and
// a host in an area that they all accept has room for twice that.
fn Market.has_promised_set(self, ids: [Int], chosen: [Int] = []) -> Bool {
  groups = chosen.map(id => @groups[id])
  if groups.size >= 3 {
    offer = groups[0].offer
    is_promised = groups.all(group => group.offer == offer)
      and groups.sum(group => group.units()) >= offer.minimum
      and @hosts.any(
        each => each.room >= 2 * offer.minimum
          and groups.all(group => group.common_areas().has(each.area_id))
      )
    if is_promised { return true }
  }

  if chosen.size == 5 { return false }
  for at, id in ids {
    if @has_promised_set(ids[at + 1..], chosen + [id]) { return true }
  }

  false
}

type Small = Int where 1 <= it <= 6
type Spare = Int where 2 <= it <= 7

test "no set that the search has to find is left" (
  sketches: [(Sketch, Small); 11],
  spare: [Spare; 4],
  apart_from_next: [Few; 2],
) {
  small = sketches.map(((sketch, units)) => Sketch { ..sketch, units, offer: sketch.offer % 2 })
  var market = Market(small, spare.map(each => Size(each)))
  kept_apart = apart_from_next.map(id => (Int(id), id + 1))
  for plan in plans_for(market.groups, market.hosts, kept_apart) {
    expect not kept_apart.any(
      ((one, other)) => plan.group_ids.has(one) and plan.group_ids.has(other)
    )
    if kind_of(plan) > 2 { break }
    expect outcome_of(market.make(plan)).0 == 0
  }

  left = market.groups.filter(group => group.status == :open).map(group => group.id)
  expect not market.has_promised_set(
    left.filter(id => not kept_apart.any(((one, other)) => id == one or id == other))
  )
}
