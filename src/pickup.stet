// Where and when a member can pick up, and which host suits.
import sql { Row }
import time { Date }

// Returns the date in Western Indonesia Time, which is UTC+7 all year.
pub fn date_in_jakarta(now: Moment) -> Date { time.date(now + 7h) }

pub data Limits { areas: List<Int>, latest_on: Date }

pub spec fn Limits.allow(self, area_id: Int, day: Date) -> Bool {
  @areas.has(area_id) and day <= @latest_on
}

// Returns the limits that allow just what both of these do.
pub fn Limits.shared_with(self, other: Limits) -> Limits {
  claim every area_id: Int {
    result.areas.has(area_id) == (@areas.has(area_id) and other.areas.has(area_id))
  }

  claim result.latest_on <= @latest_on and result.latest_on <= other.latest_on
  claim result.latest_on == @latest_on or result.latest_on == other.latest_on

  Limits {
    areas: @areas.filter(area_id => other.areas.has(area_id)),
    latest_on: if @latest_on <= other.latest_on { @latest_on } else { other.latest_on },
  }
}

// `room` is the host's capacity, less the units of all of the groups that they're waiting for.
pub data Host { id: Int, area_id: Int, room: Size }
pub Host is Row

// Chooses a host in one of `areas` who can take this many more units. One in `usual_area` comes
// first, then the one with the most room, so that the group can grow, and then the earliest.
pub fn choose_host(hosts: [Host], areas: [Int], units: Int, usual_area: Int? = none) -> Host? {
  claim if result is some(host) {
    hosts.has(host) and areas.has(host.area_id) and units <= host.room
  }

  claim if result is none {
    every host in hosts { not areas.has(host.area_id) or host.room < units }
  }

  hosts
    .filter(host => areas.has(host.area_id) and units <= host.room)
    .min_by(host => (usual_area != host.area_id, -host.room, host.id))
}
