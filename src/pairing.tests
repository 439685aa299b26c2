import ./group { Group }
import ./pricing { Units }
import ./samples { group_of, march, order }

// Each group has one member with this many units, and no host.
fn paired(
  sizes: [Units],
  hosts: [Host],
  avoided: [(Int, Int)] = [],
  limit: Int = 9,
) -> List<(Int, Int)> {
  var candidates = List<Candidate>()
  for id, units in sizes {
    candidates.push(
      Candidate.of(Group { ..group_of(id, [(id, order(units))]), host: none }, march(1))
    )
  }

  pair_up(candidates, hosts, Set.of(avoided), limit)
    .map(pair => (Int(pair.first), Int(pair.second)))
}

fn host(room: Size, id: Int = 1) -> Host { Host { id, area_id: 1, room } }

test "pairs that go ahead come before those that stay short" {
  expect paired([1, 2, 5, 5], [host(99)]) == [(2, 3), (0, 1)]
  expect paired([1, 2, 5, 5], [host(99)], limit: 1) == [(2, 3)]
  expect paired([], [host(99)]) == [] and paired([5], [host(99)]) == []
}

test "a group takes the partner that earns a discount, or else the smallest that's enough" {
  expect paired([6, 4, 9], [host(99)]) == [(0, 2)]
  expect paired([6, 8, 4, 2], [host(99)]) == [(0, 2), (1, 3)]
}

test "an avoided pair is passed over" {
  expect paired([5, 5, 6], [host(99)], avoided: [(0, 1)]) == [(0, 2)]
}

test "a host's room isn't promised twice" {
  expect paired([5, 5, 5, 5], [host(19)]) == [(0, 1)]
  expect paired([5, 5, 5, 5], [host(19), host(10, id: 2)]) == [(0, 1), (2, 3)]
}

type Few = Int where 0 <= it <= 2
type Short = Int where 1 <= it <= 9

test "pairs made in order never overfill a host, or share a group" (
  spare: [Few; 3],
  sizes: [(Few, Short); 8],
) {
  var loads = [0; 3]
  for (host_id, units) in sizes { loads[host_id] += units }
  capacities = [0, 1, 2].map(id => loads[id] + 3 * spare[id])
  hosts = [0, 1, 2].map(id => host(3 * spare[id], id))

  var candidates = List<Candidate>()
  for id, (host_id, units) in sizes {
    group = Group { ..group_of(id, [(id, order(units))]), host: hosts[host_id] }
    candidates.push(Candidate.of(group, march(1)))
  }

  var merged = Set<Int>()
  for pair in pair_up(candidates, hosts, Set(), 9) {
    for at in [pair.first, pair.second] {
      expect not merged.has(at)
      merged.add(at)
      (host_id, units) = sizes[at]
      loads[host_id] -= units
      loads[pair.terms.host.id] += units
    }

    expect loads[pair.terms.host.id] <= capacities[pair.terms.host.id]
  }
}
