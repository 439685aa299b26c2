// Chooses which groups to put together. It's greedy, so another choice might complete more of them.
import ./merging { Candidate, Terms }
import ./pickup { Host }
import ./planner

// `first` and `second` are positions among the candidates.
pub data Pair { first: Size, second: Size, terms: Terms }

type Search {
  candidates: List<Candidate>,
  is_taken: List<Bool>,
  hosts: List<Host>,
  roomiest: Map<Int, Host>,  // by area. If that host can't take a pair, none there can
  avoided: read Set<(Int, Int)>,
}

spec fn is_match(
  one: Candidate,
  other: Candidate,
  hosts: [Host],
  avoided: Set<(Int, Int)>,
) -> Bool {
  not avoided.has((min(one.id, other.id), max(one.id, other.id)))
    and planner.could_merge([one, other], hosts)
}

spec fn has_no_match(
  candidates: [Candidate],
  first: Int,
  hosts: [Host],
  avoided: Set<(Int, Int)>,
) -> Bool {
  first >= 0 and every second in first + 1..candidates.size {
    not is_match(candidates[first], candidates[second], hosts, avoided)
  }
}

// Returns up to `limit` pairs with no group in two of them, which can all merge if that's done in
// this order. Those that reach their minimum come first, and earlier candidates choose first.
// `avoided` has pairs of ids, with the lower first.
pub fn pair_up(
  candidates: [Candidate],
  hosts: [Host],
  avoided: Set<(Int, Int)>,
  limit: Int,
) -> List<Pair> {
  // If any two groups could merge, something is suggested.
  claim if result.is_empty() and limit > 0 {
    every first in 0..candidates.size { has_no_match(candidates, first, hosts, avoided) }
  }

  var pairs = List<Pair>()
  var search = Search {
    candidates,
    is_taken: List.filled(candidates.size, false),
    hosts,
    roomiest: roomiest_by_area(hosts),
    avoided,
  }

  spec untouched = search
  for pass, must_complete in [true, false] {
    invariant if pairs.is_empty() { identical(search, untouched) }

    // The second pass tries every pair, so if it ends with none, there were none.
    invariant if pairs.is_empty() and pass == 2 {
      every earlier in 0..candidates.size { has_no_match(candidates, earlier, hosts, avoided) }
    }

    for first in 0..candidates.size {
      invariant if pairs.is_empty() and not must_complete {
        every earlier in 0..first { has_no_match(candidates, earlier, hosts, avoided) }
      }

      if pairs.size >= limit { return pairs }
      pair = search.best_pair(first, must_complete) else continue
      search.reserve(pair)
      pairs.push(pair)
    }
  }

  pairs
}

spec fn are_roomiest(by_area: Map<Int, Host>, hosts: [Host]) -> Bool {
  every host in hosts {
    by_area.get(host.area_id) is some(best)
      and best.area_id == host.area_id
      and best.room >= host.room
  }
}

fn roomiest_by_area(hosts: [Host]) -> Map<Int, Host> {
  claim are_roomiest(result, hosts)

  var roomiest = Map<Int, Host>()
  for host in hosts {
    if roomiest.get(host.area_id) is some(best) and (best.room, host.id) > (host.room, best.id) {
      continue
    }

    roomiest[host.area_id] = host
  }

  roomiest
}

// Finds the later candidate that leaves the least shortfall, then the lowest price, and then uses
// the fewest units, since a larger group may complete another.
fn Search.best_pair(self, first: Size, must_complete: Bool) -> Pair? {
  claim if result is none
      and not must_complete
      and not @is_taken.has(true)
      and are_roomiest(@roomiest, @hosts) {
    has_no_match(@candidates, first, @hosts, @avoided)
  }

  if @is_taken[first] { return none }
  own = @candidates[first]
  hosts = own.limits.areas.filter_map(area_id => @roomiest.get(area_id))
  var best: Pair? = none, best_rank = (0, 0, 0)
  for second in first + 1..@candidates.size {
    other = @candidates[second]
    units = own.units + other.units
    if @is_taken[second]
        or (must_complete and units < min(own.offer.minimum, other.offer.minimum)) {
      continue
    }

    if @avoided.has((min(own.id, other.id), max(own.id, other.id))) { continue }

    groups: [read Candidate; 2] = [own, other]
    terms = planner.propose(groups, hosts) catch _ { continue }
    shortfall = terms.offer.shortfall(units)
    if must_complete and shortfall > 0 { continue }

    rank: (Int, Int, Int) = (shortfall, terms.unit_price, units)
    if best is none or rank < best_rank {
      best = Pair { first, second, terms }
      best_rank = rank
    }
  }

  best
}

// Takes a pair out of the search, and leaves each host with the room that its merger would.
fn Search.reserve(edit self, pair: Pair) {
  for at in [pair.first, pair.second] {
    @is_taken[at] = true
    units = @candidates[at].units
    if @candidates[at].host?.id is some(id) { @add_room(id, units) }
  }

  @add_room(pair.terms.host.id, -@candidates[pair.first].units - @candidates[pair.second].units)
  @roomiest = roomiest_by_area(@hosts)
}

fn Search.add_room(edit self, host_id: Int, units: Int) {
  for edit host in @hosts {
    if host.id == host_id { host.room += units }
  }

  for edit candidate in @candidates {
    if edit candidate.host is some(host) and host.id == host_id { host.room += units }
  }
}
