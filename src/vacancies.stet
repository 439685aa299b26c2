// The hosts who could take over a group. They're kept by area and by room, so that placing each of
// many groups doesn't look through them all.
import ./pickup { Host }

fn has_more_room(one: Host, other: Host) -> Bool {
  one.room > other.room or (one.room == other.room and one.id < other.id)
}

spec fn is_in_order(hosts: [Host], area_id: Int) -> Bool {
  is_heap(hosts, has_more_room) and every host in hosts { host.area_id == area_id }
}

pub type Vacancies { by_area: Map<Int, Heap<Host>> }
  claim every area_id, hosts in @by_area { is_in_order(hosts.items(), area_id) }

spec fn Vacancies.in_area(self, area_id: Int) -> [Host] {
  if @by_area.get(area_id) is some(hosts) { hosts.items() } else { [] }
}

pub spec fn Vacancies.has(self, host: Host) -> Bool { @in_area(host.area_id).has(host) }

// These are the hosts of `former`, except that `host` has taken `units` more.
pub spec fn Vacancies.follow(self, former: Vacancies, host: Host, units: Int) -> Bool {
  (every area_id: Int {
    area_id == host.area_id or @in_area(area_id) == former.in_area(area_id)
  })
    and any at, was in former.in_area(host.area_id) {
      was.id == host.id
        and was.room == host.room + units
        and is_permutation(
          @in_area(host.area_id),
          former.in_area(host.area_id).with_item_at(at, host),
        )
    }
}

pub fn Vacancies.of(hosts: [Host]) -> Vacancies {
  claim every host: Host { result.has(host) == hosts.has(host) }

  var by_area = Map<Int, Heap<Host>>()
  for at, host in hosts {
    invariant every area_id, heap in by_area { is_in_order(heap.items(), area_id) }
    invariant every other: Host {
      (by_area.get(other.area_id) is some(heap) and heap.items().has(other))
        == hosts[..at].has(other)
    }

    by_area.get_or_insert(host.area_id, Heap()).push(host, has_more_room)
  }

  Vacancies { by_area }
}

// If the one who is returned for an area can't take a group, nobody there can.
fn Vacancies.roomiest_in(self, area_id: Int) -> Host? {
  claim if result is some(best) { @has(best) and best.area_id == area_id }
  claim every host: Host {
    if @has(host) and host.area_id == area_id { result is some(best) and host.room <= best.room }
  }

  hosts = try @by_area.get(area_id)

  // Nobody in a heap comes before its first.
  proof heap_root_is_minimum(hosts.items(), has_more_room)
  hosts.peek()
}

// Chooses a host as `pickup.choose_host` does, and returns them with the room that they have left.
pub fn Vacancies.fill(edit self, areas: [Int], units: Size, usual_area: Int?) -> Host? {
  claim if result is some(host) {
    areas.has(host.area_id) and (old self).has(Host { ..host, room: host.room + units })
  }

  claim if result is some(host) {
    @follow(old self, host, units)
  } else {
    identical(self, old self)
  }

  claim if result is none {
    every host: Host {
      not ((old self).has(host) and areas.has(host.area_id) and units <= host.room)
    }
  }

  roomiest = areas.filter_map(area_id => @roomiest_in(area_id))
  var host = try pickup.choose_host(roomiest, areas, units, usual_area)
  host.room -= units
  @by_area[host.area_id].replace_first(host, has_more_room)
  host
}
