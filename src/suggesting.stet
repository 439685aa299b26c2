// Chooses which groups to put together. It's greedy, so another choice might complete more of them.
import ./merging { Candidate, Terms }
import ./pickup { Host }
import ./planner

// The kinds of suggestion, in the order that they're listed.
type Kind =
  | complete_pair  // two short groups that reach their minimum
  | larger_set     // three to five that do
  | into_ready     // a short group that joins a ready one
  | short_pair     // two that stay short

// `group_ids` has the target first, and the rest ascending.
pub data Plan { group_ids: List<Int>, units: Size, terms: Terms }

fn Plan.of(groups: [read Candidate], take terms: Terms) -> Plan {
  group_ids =
    groups.sorted_by(each => merging.target_first(each.id, each.shortfall)).map(each => each.id)
  Plan { group_ids, units: merging.total_units(groups), terms }
}

fn Plan.kind(self) -> Kind {
  if @terms.target_is_ready { return :into_ready }
  if @group_ids.size > 2 { return :larger_set }
  kind_of_pair(@terms.offer.shortfall(@units))
}

fn kind_of_pair(shortfall: Size) -> Kind {
  if shortfall == 0 { :complete_pair } else { :short_pair }
}

// Returns up to `limit` mergers with no group in two of them, which can all be made if that's done
// in this order. `candidates` are short, and the earlier ones choose first. `kept_apart` has the
// pairs of ids that a member's no keeps out of any one merger, with the lower first.
pub fn choose_mergers(
  candidates: [Candidate],
  ready: [Candidate],
  hosts: [Host],
  kept_apart: Set<(Int, Int)>,
  limit: Int,
) -> List<Plan> {
  // If any two groups could merge, something is suggested.
  claim if result.is_empty() and limit > 0 {
    every first in 0..candidates.size {
      has_no_match(candidates, first, hosts, kept_apart)
        and can_join_none(candidates[first], ready, kept_apart)
    }
  }

  var search = Search {
    candidates,
    is_taken: List.filled(candidates.size, false),
    ready,
    hosts,
    roomiest: roomiest_by_area(hosts),
    kept_apart,
    limit,
  }

  search.add_complete_pairs()
  search.add_larger_sets()
  search.add_moves_into_ready()
  search.add_short_pairs()
  search.plans
}

// ## The search, and the room that it has left

type Search {
  candidates: List<Candidate>,  // the short groups
  is_taken: List<Bool>,
  ready: List<Candidate>,  // those that aren't taken
  hosts: List<Host>,
  roomiest: Map<Int, Host>,  // by area. If that host can't take a merger, none there can
  kept_apart: read Set<(Int, Int)>,
  limit: Int,
  plans: List<Plan> = [],
}

fn Search.is_full(self) -> Bool { @plans.size >= @limit }

fn are_kept_apart(one: Candidate, other: Candidate, kept_apart: Set<(Int, Int)>) -> Bool {
  kept_apart.has((min(one.id, other.id), max(one.id, other.id)))
}

fn roomiest_by_area(hosts: [Host]) -> Map<Int, Host> {
  claim are_roomiest(result, hosts)

  var roomiest = Map<Int, Host>()
  for host in hosts {
    if roomiest.get(host.area_id) is some(best) and (best.room, host.id) > (host.room, best.id) {
      continue
    }

    roomiest[host.area_id] = host
  }

  roomiest
}

// Returns the hosts who might step in for a merger that has this group.
fn Search.hosts_for(self, own: Candidate) -> List<Host> {
  own.limits.areas.filter_map(area_id => @roomiest.get(area_id))
}

// Lists a plan, takes its groups out of the search, and leaves each host with the room that its
// merger would. A ready group stays where it is, so only the short ones move any units.
fn Search.add(edit self, take plan: Plan) {
  claim not @plans.is_empty()

  var moved = 0
  for at in 0..@candidates.size {
    if not plan.group_ids.has(@candidates[at].id) { continue }
    @is_taken[at] = true
    units = @candidates[at].units
    if @candidates[at].host?.id is some(id) { @add_room(id, units) }
    moved += units
  }

  @ready.retain(each => not plan.group_ids.has(each.id))
  @add_room(plan.terms.host.id, -moved)
  @roomiest = roomiest_by_area(@hosts)
  @plans.push(plan)
}

fn Search.add_room(edit self, host_id: Int, units: Int) {
  for edit host in @hosts {
    if host.id == host_id { host.room += units }
  }

  for edit candidate in @candidates { add_room_at(edit candidate, host_id, units) }
  for edit candidate in @ready { add_room_at(edit candidate, host_id, units) }
}

fn add_room_at(edit candidate: Candidate, host_id: Int, units: Int) {
  if edit candidate.host is some(host) and host.id == host_id { host.room += units }
}

// ## Pairs of short groups, which have the first turn and the last

fn Search.add_complete_pairs(edit self) {
  claim if @plans.is_empty() { identical(self, old self) }

  for first in 0..@candidates.size {
    if @is_full() { return }
    @add(@best_pair(first, turn: :complete_pair) else continue)
  }
}

// This may also find a pair that completes, in room that was freed after its own turn.
fn Search.add_short_pairs(edit self) {
  claim if @plans.is_empty() { identical(self, old self) }
  claim if @is_untouched() and @limit > 0 {
    every first in 0..@candidates.size { has_no_match(@candidates, first, @hosts, @kept_apart) }
  }

  for first in 0..@candidates.size {
    if @is_full() { return }
    @add(@best_pair(first, turn: :short_pair) else continue)
  }
}

// A plan can't be listed before its kind's turn, or after a plan of a later kind.
fn Search.can_list(self, kind: Kind, turn: Kind) -> Bool {
  last = @plans.last()?.kind() else Kind.complete_pair
  Int(last) <= Int(kind) <= Int(turn)
}

// Finds the later candidate that leaves the least shortfall, then the lowest price, and then uses
// the fewest units, since a larger group may complete another. The pair has to be of a kind that
// can be listed in this turn.
fn Search.best_pair(self, first: Size, turn: Kind) -> Plan? {
  claim if result is none and turn == :short_pair and @is_untouched() {
    has_no_match(@candidates, first, @hosts, @kept_apart)
  }

  if @is_taken[first] { return none }
  own = @candidates[first]
  hosts = @hosts_for(own)
  var best: Plan? = none, best_rank = (0, 0, 0)
  for second in first + 1..@candidates.size {
    other = @candidates[second]
    units = own.units + other.units
    if @is_taken[second] { continue }

    // These are much cheaper than drawing up terms.
    if turn == :complete_pair and units < min(own.offer.minimum, other.offer.minimum) { continue }
    if are_kept_apart(own, other, @kept_apart) { continue }

    groups: [read Candidate; 2] = [own, other]
    terms = planner.propose(groups, hosts) catch _ { continue }
    shortfall = terms.offer.shortfall(units)
    if not @can_list(kind_of_pair(shortfall), turn) { continue }

    rank: (Int, Int, Int) = (shortfall, terms.unit_price, units)
    if best is none or rank < best_rank {
      best = Plan.of(groups, terms)
      best_rank = rank
    }
  }

  best
}

// ## Three to five short groups

// Short groups that are on one offer and accept one area, from the smallest to the largest. Any of
// them that reach its minimum can take the earliest of their dates, so they only need a host's
// room.
data Lineup { area_id: Int, positions: List<Size> }

fn Search.add_larger_sets(edit self) {
  claim if @plans.is_empty() { identical(self, old self) }

  if @is_full() { return }

  // A group that's kept apart from another could hide a set, so the first lineups leave those out.
  left_out = Set.of(@kept_apart.keys().flat_map(((one, other)) => [one, other]))
  var lineups = @line_up(left_out)
  if not left_out.is_empty() { lineups.append(@line_up(Set())) }

  // One set may free the room that another needs, so this goes round until it finds no more.
  loop {
    found_before = @plans.size
    for lineup in lineups {
      while not @is_full() { @add(@first_set(lineup) else break) }
    }

    if @plans.size == found_before { return }
  }
}

fn Search.line_up(self, left_out: Set<Int>) -> List<Lineup> {
  var by_size = List.filled_by(@candidates.size, at => at)
  by_size.retain(at => not left_out.has(@candidates[at].id))
  by_size.sort_by_int(at => @candidates[at].units)

  var lineups = Map<(Int, Int), List<Size>>()
  for at in by_size {
    for area_id in @candidates[at].limits.areas {
      edit positions = lineups.get_or_insert((@candidates[at].offer.id, area_id), [])
      if positions.last() != at { positions.push(at) }
    }
  }

  lineups.map(((_, area_id), positions) => Lineup { area_id, positions })
}

// Tries each run of three neighbors in a lineup, then of four and then of five. From one run to the
// next, the total grows by less than the minimum. So if any set reaches the minimum then some run
// does, with under twice as many units, unless even the three smallest have more.
fn Search.first_set(self, lineup: Lineup) -> Plan? {
  roomiest = try @roomiest.get(lineup.area_id)
  var free = List<read Candidate>()
  for at in lineup.positions {
    if not @is_taken[at] { free.push(@candidates[at]) }
  }

  for count in 3..=5 {
    for end in count..=free.size {
      groups = free[end - count..end]
      units = merging.total_units(groups)
      if units < groups[0].offer.minimum { continue }

      // This is much cheaper than drawing up terms.
      has_room = units <= roomiest.room
        or groups.any(
          each => each.host is some(own)
            and own.area_id == lineup.area_id
            and merging.room_left(own, groups) is not none
        )
      if not has_room
          or groups.any(one => groups.any(other => are_kept_apart(one, other, @kept_apart))) {
        continue
      }

      return Plan.of(groups, planner.propose(groups, @hosts_for(groups[0])) catch _ { continue })
    }
  }

  none
}

// ## A short group that joins a ready one

fn Search.add_moves_into_ready(edit self) {
  claim if @plans.is_empty() { identical(self, old self) }
  claim if @is_untouched() and @limit > 0 {
    every own in @candidates { can_join_none(own, @ready, @kept_apart) }
  }

  for first in 0..@candidates.size {
    if @is_full() { return }
    @add(@best_ready_group(first) else continue)
  }
}

// Finds the ready group that would give this candidate the lowest price, and then the oldest.
fn Search.best_ready_group(self, first: Size) -> Plan? {
  claim if result is none and not @is_taken.has(true) {
    can_join_none(@candidates[first], @ready, @kept_apart)
  }

  if @is_taken[first] { return none }
  own = @candidates[first]
  var best: Plan? = none
  for target in @ready {
    groups: [read Candidate; 2] = [target, own]
    host = target.host else continue
    units = target.units + own.units
    if best is some(plan)
        and (plan.terms.unit_price, plan.group_ids[0])
          < (target.offer.unit_price(units), target.id) {
      continue
    }

    // These are much cheaper than drawing up terms, and rule out most groups.
    if merging.room_left(host, groups) is none
        or own.objection(target.offer, units, target.pickup_on) is not none
        or not own.limits.areas.has(host.area_id)
        or are_kept_apart(own, target, @kept_apart) {
      continue
    }

    best = Plan.of(groups, planner.keep_terms(groups) catch _ { continue })
  }

  best
}

// ## The spec functions that the claims use

spec fn Search.is_untouched(self) -> Bool {
  @plans.is_empty() and not @is_taken.has(true) and are_roomiest(@roomiest, @hosts)
}

spec fn are_roomiest(by_area: Map<Int, Host>, hosts: [Host]) -> Bool {
  every host in hosts {
    by_area.get(host.area_id) is some(best)
      and best.area_id == host.area_id
      and best.room >= host.room
  }
}

spec fn is_match(
  one: Candidate,
  other: Candidate,
  hosts: [Host],
  kept_apart: Set<(Int, Int)>,
) -> Bool {
  not kept_apart.has((min(one.id, other.id), max(one.id, other.id)))
    and planner.could_merge([one, other], hosts)
}

spec fn can_join_none(own: Candidate, ready: [Candidate], kept_apart: Set<(Int, Int)>) -> Bool {
  every target in ready {
    kept_apart.has((min(own.id, target.id), max(own.id, target.id)))
      or not planner.could_join(own, target)
  }
}

spec fn has_no_match(
  candidates: [Candidate],
  first: Int,
  hosts: [Host],
  kept_apart: Set<(Int, Int)>,
) -> Bool {
  first >= 0 and every second in first + 1..candidates.size {
    not is_match(candidates[first], candidates[second], hosts, kept_apart)
  }
}
