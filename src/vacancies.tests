type Area = Int where 0 <= it <= 2
type Room = Int where 0 <= it <= 9
data Wanted { areas: [Area; 2], units: Room, usual_area: Area? }

test "each group gets the host that a look through all of them would choose" (
  volunteers: [(Area, Room); 7],
  groups: [Wanted; 12],
) {
  var hosts = List<Host>()
  for id, (area_id, room) in volunteers { hosts.push(Host { id, area_id, room }) }

  var vacancies = Vacancies.of(hosts)
  for group in groups {
    areas = group.areas.map(area_id => Int(area_id))
    expected = pickup.choose_host(hosts, areas, group.units, group.usual_area)
    if expected is some(host) { hosts[host.id].room -= group.units }
    expect vacancies.fill(areas, group.units, group.usual_area)
      == expected.map(host => hosts[host.id])
  }
}
