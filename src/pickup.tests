fn host(id: Int, area_id: Int, room: Size) -> Host { Host { id, area_id, room } }

test "the day changes at midnight in Jakarta" {
  expect "{date_in_jakarta(try time.parse("2027-03-01T16:59:59Z"))}" == "2027-03-01"
  expect "{date_in_jakarta(try time.parse("2027-03-01T17:00:00Z"))}" == "2027-03-02"
}

test "a host is chosen by area, then by room, then by who came first" {
  hosts = [host(4, 2, 30), host(3, 2, 30), host(1, 1, 10), host(2, 3, 99)]
  expect choose_host(hosts, [1, 2], 10)?.id == 3
  expect choose_host(hosts, [1, 2], 10, usual_area: 1)?.id == 1
  expect choose_host(hosts, [1, 2], 11, usual_area: 1)?.id == 3
  expect choose_host(hosts, [1, 2], 31) is none and choose_host(hosts, [], 1) is none
}
