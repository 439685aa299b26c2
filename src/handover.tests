import ./samples { group_of, on_day, order }

// Takes each group's id, units and areas, from the earliest date to the latest, and each host's
// area and room. Returns the groups' new hosts, which are numbered from 1, or 0 for none.
fn picked(wanted: [(Int, Int, List<Int>)], volunteers: [(Int, Int)]) -> List<Int> {
  var groups = List<Group>()
  for at, (id, units, areas) in wanted {
    groups.push(Group { ..group_of(id, [(id, order(units, areas))]), pickup_on: on_day(1 + at) })
  }

  var hosts = List<Host>()
  for at, (area_id, room) in volunteers { hosts.push(Host { id: at + 1, area_id, room }) }
  new_hosts(groups, Vacancies.of(hosts)).map(host => host?.id else 0)
}

test "the first order takes placed purchases, then the earliest dates, and then the oldest" {
  var groups = [(4, 2), (3, 2), (1, 3), (2, 9)].map(((id, day)) => Group {
    ..group_of(id, [(id, order(5))]),
    pickup_on: on_day(day),
  })

  groups[3].status = :placed
  expect most_urgent_first(groups).map(at => groups[at].id) == [2, 3, 4, 1]

  room_for_two = Vacancies.of([Host { id: 7, area_id: 1, room: 10 }])
  expect new_hosts(groups, room_for_two).map(host => host?.id else 0) == [0, 7, 0, 7]
}

test "the second order takes the fewest areas, then the most units, and then the oldest" {
  expect picked([(1, 6, [1, 2]), (2, 5, [1])], [(1, 6), (2, 6)]) == [2, 1]
  expect picked([(1, 4, [1]), (2, 6, [1])], [(1, 6), (1, 4)]) == [2, 1]
  expect picked([(1, 5, [1, 2]), (3, 5, [1]), (2, 5, [1])], [(1, 6), (1, 5), (2, 5)]) == [3, 2, 1]
}

test "the second order isn't used if it costs one group its host, however many others gain" {
  expect picked([(1, 6, [1, 2]), (2, 3, [1]), (3, 3, [1])], [(1, 6)]) == [1, 0, 0]
}

test "the second order isn't used if it gives the same groups a host" {
  expect picked([(1, 2, [1]), (2, 3, [1]), (3, 9, [1])], [(1, 4), (1, 3)]) == [1, 2, 0]
}

test "the second order is used even if it leaves some group out" {
  expect picked([(1, 5, [1, 2]), (2, 5, [1]), (3, 9, [1])], [(1, 5), (2, 5)]) == [2, 1, 0]
}

// README.md gives this example. Group 1 could have gone to area 2, and group 2 to area 1.
test "both orders can miss a way to give every group a host" {
  expect picked([(1, 5, [1, 2]), (2, 5, [1, 3])], [(1, 5), (2, 5)]) == [1, 0]
}

type Area = Int where 1 <= it <= 3
type Few = Int where 1 <= it <= 6

test "whichever order is used, no host is overfilled, and none could take a group that's left" (
  wanted: [(Few, [Area; 2]); 5],
  volunteers: [(Area, Few); 4],
) {
  var groups = List<(Int, Int, List<Int>)>()
  for id, (units, areas) in wanted {
    groups.push((id, units, Set.of(areas.map(area_id => Int(area_id))).keys()))
  }

  hosts = volunteers.map(((area_id, room)) => (Int(area_id), Int(room)))
  picks = picked(groups, hosts)
  for at, (area_id, room) in hosts {
    left = room - groups.sum(((id, units, _)) => if picks[id] == at + 1 { units } else { 0 })
    expect left >= 0
    expect groups.all(
      ((id, units, areas)) => picks[id] > 0 or units > left or not areas.has(area_id)
    )
  }
}
