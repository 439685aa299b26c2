// Shares out a departing host's groups among the other hosts. It only tries two orders of picking,
// so a third might give more of them a host.
import ./group { Group }
import ./pickup { Host }
import ./vacancies { Vacancies }

// Each group's new host, if it has one, is in an area that all of its members accept.
spec fn are_near(picks: [Host?], groups: [Group]) -> Bool {
  picks.size == groups.size and every at in 0..groups.size {
    if picks[at] is some(host) {
      every _, order in groups[at].orders { order.limits.areas.has(host.area_id) }
    }
  }
}

// Every group that has a host in `former` has one in `picks`, and so does another.
spec fn is_better(picks: [Host?], former: [Host?]) -> Bool {
  picks.size == former.size
    and (every at in 0..picks.size { former[at] is none or picks[at] is not none })
    and any at in 0..picks.size { former[at] is none and picks[at] is not none }
}

// Returns the new host of each of `groups`, if it gets one. The most urgent pick first, unless the
// other order finds a host for more of them.
pub fn new_hosts(groups: [Group], hosts: Vacancies) -> List<Host?> {
  claim are_near(result, groups)

  // The first order's picks stand, unless others leave none of its groups out, and take in another.
  claim result == pick_in_turn(groups, most_urgent_first(groups), hosts)
    or is_better(result, pick_in_turn(groups, most_urgent_first(groups), hosts))

  first = pick_in_turn(groups, most_urgent_first(groups), hosts)
  if first.all(host => host is not none) { return first }

  second = pick_in_turn(groups, fewest_choices_first(groups), hosts)
  if helps_without_harm(second, first) { second } else { first }
}

// The first order, as positions in `groups`: placed purchases, then the earliest dates, and then
// the oldest.
pub fn most_urgent_first(groups: [Group]) -> List<Size> {
  ranks = groups.map(each => (each.status != :placed, each.pickup_on, each.id))
  positions(groups).sorted_by(at => ranks[at])
}

// The second order: the fewest areas, then the most units, and then the oldest.
fn fewest_choices_first(groups: [Group]) -> List<Size> {
  ranks = groups.map(each => (each.common_areas().size, -each.units(), each.id))
  positions(groups).sorted_by(at => ranks[at])
}

fn positions(groups: [Group]) -> List<Size> { List.filled_by(groups.size, at => at) }

fn pick_in_turn(groups: [Group], turns: [Size], take hosts: Vacancies) -> List<Host?> {
  claim are_near(result, groups)

  var picks = List<Host?>.filled(groups.size, none)
  for at in turns {
    var group = copy groups[at]
    group.replace_host(edit hosts)
    picks[at] = group.host
  }

  picks
}

fn helps_without_harm(picks: [Host?], former: [Host?]) -> Bool {
  require picks.size == former.size
  claim result == is_better(picks, former)

  var helps = false
  for at, host in picks {
    if host is none and former[at] is not none { return false }
    if host is not none and former[at] is none { helps = true }
  }

  helps
}
