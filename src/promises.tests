// Takes generated steps through the API, and after each one checks the rules of NOTES.md against
// what the members are shown. It keeps its own record of what they ordered, and calls no rule.
import json { Json }
import keys { KeyChecks }
import server/scenarios { TestClient }
import ./scenes { Town, add_member, coordinator, order, reply_to, try_join, try_merge }

with scenarios
with Keys, KeyChecks = scenes.fake_keys()

type Pick = Int where 0 <= it <= 2
type Amount = Int where 1 <= it <= 6
data Wish { units: Amount, areas: Pick, latest: Pick }

type Step =
  | open(member: Pick, wish: Wish, offer: Pick, day: Pick)
  | join(member: Pick, group: Pick, wish: Wish)
  | withdraw(member: Pick, group: Pick)
  | merge(Pick, Pick)
  | answer(member: Pick, combine: Bool)
  | leave(host: Pick)
  | place(Pick)

type Steps = List<Step> where it.size <= 12

// An order as its member made it, with the lowest price that they've been shown for it.
data Promise {
  member: Int,
  group_id: Int,
  units: Int,
  areas: List<Int>,
  latest_on: Text,
  price: Int,
}

data ShownOrder is Json {
  group_id: Int,
  units: Int,
  unit_price: Int,
  pickup_on: Text,
  area_id: Int?,
}

data ShownGroup is Json { id: Int, units: Int, host_id: Int? }
data ShownMerger is Json { id: Int, status: Text, first_id: Int, second_id: Int }

type World {
  town: Town,
  members: List<TestClient>,
  offers: List<Int>,
  promises: List<Promise> = [],
  agreed: Set<(Int, Int)> = Set(),  // members, with the mergers that they said yes to
  merged: Set<Int> = Set(),
}

fn items<T: Json + Owned>(client: TestClient, path: Str) -> List<T> {
  json.decode<List<T>>(client.get(path).json_at("items"))
}

fn Wish.body(self) -> scenes.OrderBody {
  order(
    @units,
    match @areas {
      0 => [1, 2]
      1 => [2, 1]
      else => [1]
    },
    latest: 12 - @latest,
  )
}

// Returns one of the newest open groups, or an id that no group has.
fn open_group(pick: Pick) -> Int {
  items<ShownGroup>(coordinator(), "/groups").reversed().get(pick)?.id else 99
}

fn World.remember(edit self, member: Int, wish: Wish, reply: scenarios.Reply) {
  expect reply.status() is 201 | 404 | 409
  if reply.status() != 201 { return }
  scenes.OrderBody { units, areas, latest_on } = wish.body()
  (group_id, price) = (reply.int_at("id"), reply.int_at("unit_price"))
  @promises.push(Promise { member, group_id, units, areas, latest_on, price })
}

fn World.run(edit self, step: Step) {
  match step {
    :open(member, wish, offer, day) => {
      reply = @town.try_open(@members[member], wish.body(), 9 + day, @offers[offer])
      @remember(member, wish, reply)
    }
    :join(member, group, wish) => {
      @remember(member, wish, try_join(@members[member], open_group(group), wish.body()))
    }
    :withdraw(member, group) => {
      id = open_group(group)
      if @members[member].delete("/groups/{id}/order").status() == 204 {
        @promises.retain(each => each.member != member or each.group_id != id)
      }
    }
    :merge(one, other) => expect try_merge(open_group(one), open_group(other)).status() < 500
    :answer(member, combine) => for merger in items<ShownMerger>(coordinator(), "/mergers") {
      if reply_to(@members[member], merger.id, combine).status() == 200 and combine {
        @agreed.add((member, merger.id))
      }
    }
    :leave(host) => expect coordinator().post("/hosts/{host + 1}/leave", "").status() < 500
    :place(group) => {
      reply = coordinator().post("/groups/{open_group(group)}/place", "")
      if reply.status() == 200 {
        expect reply.int_at("units") >= 8 and reply.int_at("host_id") > 0
      }
    }
  }
}

fn World.follow_mergers(edit self) {
  for merger in items<ShownMerger>(coordinator(), "/mergers").reversed() {
    if merger.status != "done" or @merged.has(merger.id) { continue }
    @merged.add(merger.id)
    for member in 0..3 {
      groups = @promises.filter(each => each.member == member).map(each => each.group_id)
      if groups.has(merger.first_id) and groups.has(merger.second_id) {
        expect @agreed.has((member, merger.id))
      }
    }

    for edit promise in @promises {
      if promise.group_id == merger.second_id { promise.group_id = merger.first_id }
    }
  }
}

fn World.check(edit self) {
  for member in 0..3 {
    orders = items<ShownOrder>(@members[member], "/orders")
    own = @promises.filter(each => each.member == member)
    for shown in orders {
      expect shown.units
        == own.filter(each => each.group_id == shown.group_id).sum(each => each.units)
    }

    for edit promise in @promises {
      if promise.member != member { continue }
      shown = orders.first_where(each => each.group_id == promise.group_id) else panic("it's lost")
      expect shown.unit_price <= promise.price and shown.pickup_on <= promise.latest_on
      if shown.area_id is some(area_id) { expect promise.areas.has(area_id) }
      promise.price = shown.unit_price
    }
  }

  groups = items<ShownGroup>(coordinator(), "/groups")
    + items<ShownGroup>(coordinator(), "/groups?status=placed")
  expect groups.sum(each => each.units) == @promises.sum(each => each.units)
  for host_id, capacity in Map.of_pairs([(1, 20), (2, 20), (3, 12)]) {
    expect groups.filter(each => each.host_id == host_id).sum(each => each.units) <= capacity
  }
}

test "whatever people do, every member keeps what they were promised" (
  first: [Wish; 4],
  steps: Steps,
) {
  set_time_limit(120s)
  scenes.with_town(town => {
    members: List<TestClient> = [town.hadi, town.indah, add_member("ani")]
    _ = scenes.volunteer(members[2], town.tebet, 12)
    flat = scenes.add_offer(town.rice, `{"minimum":8,"base_price":68000}`)
    steep = scenes.add_offer(
      town.rice,
      `{"minimum":8,"base_price":75000,"discounts":[{"from_units":9,"unit_price":60000}]}`,
    )

    // Every run begins with a merger, which has to ask if the third member could join both groups.
    opening: List<Step> = [
      :open(0, first[0], 0, 1),
      :open(1, first[1], 2, 0),
      :join(2, 0, first[2]),
      :join(2, 1, first[3]),
      :merge(0, 1),
    ]

    var world = World { town, members, offers: [town.offer_id, flat, steep] }
    for step in opening + steps {
      world.run(step)
      world.follow_mergers()
      world.check()
    }
  })
}
