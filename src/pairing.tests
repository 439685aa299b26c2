import ./group { Group }
import ./pricing { Discount, Offer, Units }
import ./samples { group_of, march, order, rice }

// Each group has one member with this many units, and no host.
fn paired(
  sizes: [Units],
  hosts: [Host],
  avoided: [(Int, Int)] = [],
  limit: Int = 9,
) -> List<(Int, Int)> {
  var candidates = List<Candidate>()
  for id, units in sizes {
    candidates.push(
      Candidate.of(Group { ..group_of(id, [(id, order(units))]), host: none }, march(1))
    )
  }

  pair_up(candidates, hosts, Set.of(avoided), limit)
    .map(pair => (Int(pair.first), Int(pair.second)))
}

fn host(room: Size, id: Int = 1) -> Host { Host { id, area_id: 1, room } }

test "pairs that go ahead come before those that stay short" {
  expect paired([1, 2, 5, 5], [host(99)]) == [(2, 3), (0, 1)]
  expect paired([1, 2, 5, 5], [host(99)], limit: 1) == [(2, 3)]
  expect paired([], [host(99)]) == [] and paired([5], [host(99)]) == []
}

test "a group takes the partner that earns a discount, or else the smallest that's enough" {
  expect paired([6, 4, 9], [host(99)]) == [(0, 2)]
  expect paired([6, 8, 4, 2], [host(99)]) == [(0, 2), (1, 3)]
}

test "an avoided pair is passed over" {
  expect paired([5, 5, 6], [host(99)], avoided: [(0, 1)]) == [(0, 2)]
}

test "a host's room isn't promised twice" {
  expect paired([5, 5, 5, 5], [host(19)]) == [(0, 1)]
  expect paired([5, 5, 5, 5], [host(19), host(10, id: 2)]) == [(0, 1), (2, 3)]
}

type Few = Int where 0 <= it <= 2
type Short = Int where 1 <= it <= 9

test "pairs made in order never overfill a host, or share a group" (
  spare: [Few; 3],
  sizes: [(Few, Short); 8],
) {
  var loads = [0; 3]
  for (host_id, units) in sizes { loads[host_id] += units }
  capacities = [0, 1, 2].map(id => loads[id] + 3 * spare[id])
  hosts = [0, 1, 2].map(id => host(3 * spare[id], id))

  var candidates = List<Candidate>()
  for id, (host_id, units) in sizes {
    group = Group { ..group_of(id, [(id, order(units))]), host: hosts[host_id] }
    candidates.push(Candidate.of(group, march(1)))
  }

  var merged = Set<Int>()
  for pair in pair_up(candidates, hosts, Set(), 9) {
    for at in [pair.first, pair.second] {
      expect not merged.has(at)
      merged.add(at)
      (host_id, units) = sizes[at]
      loads[host_id] -= units
      loads[pair.terms.host.id] += units
    }

    expect loads[pair.terms.host.id] <= capacities[pair.terms.host.id]
  }
}

// ## Varied groups
// Host n lives in area n % 3. A group's member accepts their host's area, and any that are listed.

type HostId = Int where 0 <= it <= 3
data Sketch { units: Short, offer: Few, day: Few, patience: Few, host_id: HostId?, areas: [Few; 2] }

fn offer_of(pick: Few) -> Offer {
  steep = Discount { from_units: 13, unit_price: 60_000 }
  match pick {
    0 => rice()
    1 => Offer { id: 2, minimum: 14, base_price: 68_000, discounts: [] }
    else => Offer { id: 3, minimum: 11, base_price: 75_000, discounts: [steep] }
  }
}

type Market { groups: List<Group>, hosts: List<Host> }

fn Market.new(sketches: [Sketch], spare: [Few]) -> Market {
  hosts = List.filled_by(spare.size, id => Host { id, area_id: id % 3, room: 6 * spare[id] })
  var groups = List<Group>()
  for id, sketch in sketches {
    own = if sketch.host_id is some(host_id) { some(hosts[host_id]) } else { none }
    areas: List<Int> = [own?.area_id else sketch.areas[0], sketch.areas[1]]
    group =
      group_of(id, [(id, order(sketch.units, areas, latest: 9 + sketch.day + sketch.patience))])
    groups.push(Group {
      ..group,
      offer: offer_of(sketch.offer),
      pickup_on: march(9 + sketch.day),
      host: own,
    })
  }

  Market { groups, hosts }
}

// Tries every offer, date and host on two groups. Returns the least shortfall that they can have
// together, and then the lowest price, or none if they can't merge.
fn Market.best_outcome(self, first: Int, second: Int) -> (Int, Int)? {
  (one, other) = (@groups[first], @groups[second])
  var outcomes = List<(Int, Int)>()
  for offer in [one.offer, other.offer] {
    for pickup_on in [one.pickup_on, other.pickup_on] {
      for each in @hosts {
        terms = Terms { offer, unit_price: offer.base_price, pickup_on, host: each }
        merged = merging.merge([one, other], terms, merging.Consents {}, march(1)) catch _ {
          continue
        }

        outcomes.push(outcome_of(merged))
      }
    }
  }

  outcomes.min()
}

fn outcome_of(merged: Group) -> (Int, Int) {
  (max(merged.offer.minimum - merged.units(), 0), merged.unit_price())
}

fn Market.possible_pairs(self, avoided: Set<(Int, Int)>) -> List<(Int, Int)> {
  var pairs = List<(Int, Int)>()
  for first in 0..@groups.size {
    for second in first + 1..@groups.size {
      if not avoided.has((first, second)) and @best_outcome(first, second) is not none {
        pairs.push((first, second))
      }
    }
  }

  pairs
}

// Makes a suggested merger, and takes both groups off the market.
fn Market.make(edit self, pair: Pair) -> Group {
  expect pair.terms.host == @hosts[pair.terms.host.id]
  merged = merging.merge(
    [@groups[pair.first], @groups[pair.second]],
    pair.terms,
    merging.Consents {},
    march(1),
  )
  for at in [pair.first, pair.second] {
    if @groups[at].host?.id is some(id) { @hosts[id].room += @groups[at].units() }
    @groups[at].status = :merged
  }

  @hosts[pair.terms.host.id].room -= merged.units()
  merged
}

test "each suggestion can be made, on its best terms, and no two groups that could merge are left" (
  sketches: [Sketch; 7],
  spare: [Few; 4],
  declined: [Few; 2],
) {
  var market = Market(sketches, spare)
  avoided = Set.of(declined.map(id => (Int(id), id + 1)))
  candidates = market.groups.map(group => Candidate.of(group, march(1)))

  // A merger can free a host's room or use it up, so these are the pairs that stay possible.
  var possible = market.possible_pairs(avoided)
  can_complete =
    possible.any(((first, second)) => market.best_outcome(first, second) is some((0, _)))
  for at, pair in pair_up(candidates, market.hosts, avoided, 9) {
    expect not avoided.has((Int(pair.first), Int(pair.second)))
    best = market.best_outcome(pair.first, pair.second)
    outcome = outcome_of(market.make(pair))
    expect best == outcome
    if at == 0 { expect (outcome.0 == 0) == can_complete }

    still_possible = market.possible_pairs(avoided)
    possible.retain(each => still_possible.has(each))
  }

  expect possible == []
}
