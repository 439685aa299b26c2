// Takes generated steps through the API, and after each one checks the rules of NOTES.md against
// what the members are shown. It keeps its own record of what they ordered, and calls no rule.
import json { Json }
import keys { KeyChecks }
import server/scenarios { Reply, TestClient }
import ./model { Host, Model, Promise, ShownGroup, ShownMerger }
import ./scenes { Town, add_member, coordinator, on_day, reply_to, try_join, try_merge }

with scenarios
with Keys, KeyChecks = scenes.fake_keys()

type Pick = Int where 0 <= it <= 2
type Amount = Int where 1 <= it <= 6
type Capacity = Int where 1 <= it <= 24
type Days = Int where 1 <= it <= 6
data Wish { units: Amount, areas: [Pick; 3], latest: Days }

type Step =
  | open(member: Pick, wish: Wish, offer: Pick, day: Pick)
  | join(member: Pick, group: Pick, wish: Wish)
  | withdraw(member: Pick, group: Pick)
  | merge(Pick, Pick)
  | merge_newest(Pick)  // three to five groups
  | answer(member: Pick, combine: Bool)
  | cancel_merger
  | volunteer(member: Pick, area: Pick, size: Amount)
  | change_host(member: Pick, house: Pick?, capacity: Capacity?, by_coordinator: Bool)
  | leave(member: Pick, by_coordinator: Bool)
  | find_host(Pick)
  | place(Pick)
  | deliver(member: Pick, group: Pick)
  | cancel(Pick)
  | next_day

type World {
  town: Town,
  members: List<TestClient>,
  model: Model,
  notices_read: [Int; 3] = [0; 3],
  safe_to_repeat: List<(Int, Int)> = [],  // withdrawals, by member and group
  readdressed: Int? = none,               // the host whose address this step changed
  redated: ShownGroup? = none,            // the group that this step's withdrawal moved, as it was
}

fn items<T: Json + Owned>(client: TestClient, path: Str) -> List<T> {
  json.decode<List<T>>(client.get(path).json_at("items"))
}

// ## Taking a step

fn World.body(self, wish: Wish) -> scenes.OrderBody {
  scenes.order(wish.units, wish.areas.map(pick => pick + 1), latest: @model.today + wish.latest)
}

// Everyone volunteers at house 1.
fn World.address(self, member: Int, house: Int) -> Text { "Jalan {@members[member].name} {house}" }

// Returns one of the newest groups that fit, or else the first group, whatever has become of it.
fn World.choose(self, pick: Pick, fits: fn(ShownGroup) -> Bool) -> ShownGroup {
  found = @model.groups.values().filter(fits).sorted_by(group => -group.id)
  if found.is_empty() { @model.groups[1] } else { found[pick % found.size] }
}

fn World.open_group(self, pick: Pick) -> ShownGroup {
  @choose(pick, group => group.status == "open")
}

// A request has to work if the model allows it, and be refused if it doesn't.
fn worked(reply: Reply, is_allowed: Bool) -> Bool {
  if is_allowed { expect reply.status() is 200 | 201 | 204 } else { expect reply.status() == 409 }
  is_allowed
}

fn World.remember(edit self, member: Int, body: scenes.OrderBody, reply: Reply) {
  scenes.OrderBody { units, areas, latest_on } = body
  (group_id, price) = (reply.int_at("id"), reply.int_at("unit_price"))
  @model.promises.push(Promise { member, group_id, units, areas, latest_on, price })
  @safe_to_repeat.retain(each => each != (member, group_id))
}

fn World.run(edit self, step: Step) {
  match step {
    :open(member, wish, offer, days) => {
      (body, day) = (@body(wish), @model.today + 1 + days)
      reply = @town.try_open(@members[member], body, day, offer + 1)
      if worked(reply, @model.can_open(body, day)) { @remember(member, body, reply) }
    }
    :join(member, pick, wish) => {
      (body, group) = (@body(wish), @open_group(pick))
      reply = try_join(@members[member], group.id, body)
      if worked(reply, @model.can_join(member, group, body)) { @remember(member, body, reply) }
    }
    :withdraw(member, pick) => {
      group = @open_group(pick)
      reply = @members[member].delete("/groups/{group.id}/order")
      if worked(reply, @model.can_withdraw(member, group)) {
        @model.withdraw(member, group.id)
        if @model.groups[group.id].pickup_on != group.pickup_on { @redated = group }
        if @model.is_waiting(group.id) { @safe_to_repeat.push((member, group.id)) }
      }
    }
    :merge(one, other) => @merge([@open_group(one), @open_group(other)])
    :merge_newest(extra) => {
      open = @model.groups.values().filter(group => group.status == "open")
      if open.size >= 3 {
        @merge(open.sorted_by(group => -group.id).first_items(3 + extra))
      }
    }
    :answer(member, combine) => for merger in copy @model.mergers {
      @answer(member, merger, combine)
    }
    :cancel_merger => if @model.mergers.last() is some(merger) {
      _ = worked(coordinator().post("/mergers/{merger.id}/cancel", ""), merger.status == "asking")
    }
    :volunteer(member, area, size) => {
      (area_id, capacity) = (area + 1, 4 * size)
      reply = scenes.volunteer(@members[member], area_id, capacity)
      if worked(reply, @model.host_of(member) is none) {
        address = @address(member, 1)
        @model.hosts.push(Host { id: reply.int_at("id"), member, area_id, address, capacity })
      }
    }
    :change_host(member, house, capacity, by_coordinator) =>
      @change_host(member, house, capacity, by_coordinator)
    :leave(member, by_coordinator) => if @model.host_of(member) is some(leaver) {
      id = leaver.id
      caller = if by_coordinator { coordinator() } else { @members[member] }
      reply = caller.post("/hosts/{id}/leave", "")
      if worked(reply, @model.can_leave(id, by_coordinator)) {
        @model.hosts.retain(host => host.id != id)
        @model.departed.push(leaver)
      }
    }
    :find_host(pick) => {
      group = @choose(pick, each => each.is_active() and each.host_id is none)
      _ = worked(
        coordinator().post("/groups/{group.id}/find-host", ""),
        @model.can_find_host(group),
      )
    }
    :place(pick) => {
      group = @open_group(pick)
      _ = worked(coordinator().post("/groups/{group.id}/place", ""), group.can_be_placed())
    }
    :deliver(member, pick) => {
      group = @choose(pick, each => each.status == "placed")
      path = "/groups/{group.id}/deliver"
      is_host = @model.hosts_group(member, group)
      if not is_host { expect @members[member].post(path, "").status() == 403 }
      reply = if is_host { @members[member].post(path, "") } else { coordinator().post(path, "") }
      _ = worked(reply, @model.can_deliver(group))
    }
    :cancel(pick) => {
      group = @choose(pick, each => each.is_active())
      _ = worked(coordinator().post("/groups/{group.id}/cancel", ""), group.is_active())
    }
    :next_day => {
      scenarios.move_clock(24h)
      scenarios.wait(90s)  // for the groups that have lapsed to be canceled
      @model.today += 1
    }
  }
}

data HostChanges is Json { address: Text?, capacity: Int? }

fn World.change_host(
  edit self,
  member: Int,
  house: Pick?,
  capacity: Capacity?,
  by_coordinator: Bool,
) {
  was = @model.host_of(member) else return
  body = HostChanges { address: house.map(number => @address(member, number)), capacity }
  new = Host { ..was, address: body.address else was.address, capacity: capacity else was.capacity }
  caller = if by_coordinator { coordinator() } else { @members[member] }
  reply = caller.patch("/hosts/{was.id}", json.encode(body))
  if not worked(reply, @model.can_change_host(was, new, by_coordinator)) { return }

  expect reply.text_at("address") == new.address and reply.int_at("capacity") == new.capacity
  if new.address != was.address { @readdressed = was.id }
  @model.mergers = @model.mergers_after_change(was, new)
  for edit host in @model.hosts {
    if host.id == was.id { host = new }
  }
}

fn World.merge(edit self, groups: [ShownGroup]) {
  ids = groups.map(group => group.id)
  reply = scenes.try_merge_all(ids)
  if not worked(reply, @model.can_merge(groups)) { return }
  expect reply.json_at("group_ids") == json.encode(model.target_first(groups))
  for group in groups {
    if group.is_ready() { @model.began_ready.add((reply.int_at("id"), group.id)) }
  }

  @safe_to_repeat.clear()
}

// A yes is recorded with the total that the member has ordered as they give it.
fn World.answer(edit self, member: Int, merger: ShownMerger, combine: Bool) {
  total = if merger.status == "asking" { @model.total_asked(member, merger) } else { none }
  expect reply_to(@members[member], merger.id, combine).status()
    == if total is none { 404 } else { 200 }
  if total is some(units) {
    @model.agreed[(member, merger.id)] = if combine { units } else { 0 }
    if combine { @safe_to_repeat.retain(((who, _)) => who != member) }
  }
}

// ## Checking what came of it

// A withdrawal from a waiting merger's group finds nothing to take when it's sent again, until its
// member says yes or joins that group again, or a new merger is started.
fn World.repeat_withdrawals(self) {
  for (member, group_id) in @safe_to_repeat {
    expect @members[member].delete("/groups/{group_id}/order").status() == 409
  }
}

fn World.follow_mergers(edit self, before: Model) {
  mergers = items<ShownMerger>(coordinator(), "/mergers").reversed()
  for at, merger in mergers {
    if @model.mergers.get(at) is some(was) and was.status != "asking" {
      expect merger == was
      continue
    }

    expect (merger.status == "declined") == (@model.who_said_no(merger) is not none)
    if merger.status == "asking" {
      expect not @model.all_agree(merger) and @model.keeps_readiness(merger)
      expect merger.group_ids.all(id => @model.groups[id].status == "open")
      expect merger.pickup_on > on_day(@model.today)
    }

    if merger.status == "outdated" { expect not @model.can_keep_terms(merger) }
    expect merger.group_ids[..2] == [merger.first_id, merger.second_id]
    for id in merger.group_ids[1..] {
      expect (@model.groups[id].merged_into == merger.first_id) == (merger.status == "done")
    }

    if merger.status != "done" { continue }

    merged = @model.groups[merger.first_id]
    expect @model.all_agree(merger) and merged.unit_price <= merger.unit_price
    expect merged.pickup_on == merger.pickup_on and merged.host_id == merger.host_id
    for edit promise in @model.promises {
      if merger.group_ids.has(promise.group_id) { promise.group_id = merger.first_id }
    }

    @model.former_dates[merger.first_id] = merger.group_ids.flat_map(
      id => (before.former_dates.get(id) else []) + [before.groups[id].pickup_on]
    )
  }

  @model.mergers = mergers
}

fn World.read_groups(edit self) {
  statuses = ["open", "placed", "delivered", "canceled", "merged"]
  groups = statuses.flat_map(status => items<ShownGroup>(coordinator(), "/groups?status={status}"))
  @model.groups = Map.of(groups, group => (group.id, group))
}

// Returns whether this step merged another group into this one.
fn World.took_in(self, before: Model, id: Int) -> Bool {
  @model.groups.any(
    (other_id, other) => other.merged_into == id and before.groups[other_id].merged_into is none
  )
}

fn World.check_groups(self, before: Model) {
  for id, group in @model.groups {
    expect group.units == @model.promises_in(id).sum(each => each.units)
    expect group.unit_price == model.price(group.offer_id, group.units)
    if group.status == "open" { expect group.pickup_on > on_day(@model.today) }
    if group.status == "placed" and before.groups[id].status == "open" {
      expect group.units >= model.minimum(group.offer_id) and group.host_id is not none
    }

    if before.groups.get(id) is some(was) and not @took_in(before, id) {
      expect group.pickup_on == was.pickup_on
    }

    if before.groups.get(id) is some(was) and was.is_ready() {
      expect group.merged_into is none
      expect group.offer_id == was.offer_id and group.pickup_on == was.pickup_on
      if @model.hosts.any(host => was.host_id == host.id) { expect group.host_id == was.host_id }
    }

    if before.groups.get(id)?.host_id is not none { expect not @model.can_find_host(group) }
    if group.is_active() and group.host_id is some(host_id) {
      expect @model.hosts.any(host => host.id == host_id and group.area_id == host.area_id)
    }
  }

  for (id, host_id) in before.successors() { expect @model.groups[id].host_id == host_id }
  for host in @model.hosts { expect @model.room(host) >= 0 }
}

data ShownOrder is Json {
  group_id: Int,
  units: Int,
  areas: List<Int>,
  latest_on: Text,
  unit_price: Int,
  pickup_on: Text,
  area_id: Int?,
  address: Text?,
}

fn World.check_orders(edit self, member: Int) {
  orders = items<ShownOrder>(@members[member], "/orders")
  for shown in orders {
    expect shown.units == @model.units_of(member, shown.group_id)
    made = @model.promises_in(shown.group_id).filter(each => each.member == member)
    expect shown.areas.sorted() == [1, 2, 3].filter(id => made.all(each => each.areas.has(id)))
    expect shown.latest_on == made.map(each => copy each.latest_on).min()
    expect shown.address == @model.address_of(@model.groups[shown.group_id])
  }

  for edit promise in @model.promises {
    if promise.member != member { continue }
    shown = orders.first_where(each => each.group_id == promise.group_id) else panic("it's lost")
    expect shown.unit_price <= promise.price and shown.pickup_on <= promise.latest_on
    if shown.area_id is some(area_id) { expect promise.areas.has(area_id) }
    promise.price = shown.unit_price
  }
}

data Terms {
  group_id: Int,
  units: Int,
  unit_price: Int,
  pickup_on: Text,
  host_id: Int?,
  area_id: Int?,
}

data Notice is Json { kind: Text, old_terms: Terms, new_terms: Terms }

fn terms(state: Model, member: Int, group_id: Int) -> Terms {
  ShownGroup { unit_price, pickup_on, host_id, area_id, .. } = state.groups[group_id]
  Terms {
    group_id,
    units: state.units_of(member, group_id),
    unit_price,
    pickup_on,
    host_id,
    area_id,
  }
}

// Returns the notice that a member is owed for their order in this group, if any.
fn World.notice_owed(self, before: Model, member: Int, id: Int) -> Notice? {
  (was, now) = (before.groups[id], @model.groups[id])
  took_in = @took_in(before, id)
  kind: Text = if took_in {
    "merged"
  } else if now.status != was.status and now.status != "delivered" {
    now.status
  } else if now.host_id != was.host_id {
    if now.host_id is none { "host_lost" } else { "new_host" }
  } else if @model.has_pickups(now) and @readdressed is some(host_id) and now.host_id == host_id {
    "new_address"
  } else {
    return none
  }

  (old_terms, new_terms) =
    (terms(before, member, id), terms(@model, member, now.merged_into else id))
  if took_in and was.is_ready() and old_terms == new_terms { return none }
  Notice { kind, old_terms, new_terms }
}

// A withdrawal's new date is told before any merger that the same withdrawal completes.
fn World.notices_owed(self, before: Model, member: Int, id: Int) -> List<Notice> {
  var owed = List<Notice>()
  if @redated is some(was) and was.id == id {
    new_terms = terms(before, member, id)
    old_terms = Terms { ..new_terms, pickup_on: was.pickup_on }
    owed.push(Notice { kind: "new_date", old_terms, new_terms })
  }

  if @notice_owed(before, member, id) is some(notice) { owed.push(notice) }
  owed
}

fn World.check_notices(edit self, before: Model, member: Int) {
  joined = before.groups.keys().sorted().filter(id => before.units_of(member, id) > 0)
  notices = items<Notice>(@members[member], "/notices?limit=100").reversed()
  expect notices[@notices_read[member]..].sorted_by(notice => notice.old_terms.group_id)
    == joined.flat_map(id => @notices_owed(before, member, id))
  @notices_read[member] = notices.size
}

data Part { group_id: Int, units: Int }

data Question is Json {
  merger_id: Int,
  first_units: Int,
  second_units: Int,
  orders: List<Part>,
  units: Int,
  unit_price: Int,
  pickup_on: Text,
  area_id: Int,
  has_agreed: Bool,
}

fn World.check_questions(self, member: Int) {
  expected = @model.mergers.filter(merger => merger.status == "asking").filter_map(merger => {
    ShownMerger { id, unit_price, pickup_on, area_id, .. } = merger
    units = try @model.total_asked(member, merger)
    has_agreed = @model.agreed.get((member, id)) == units
    parts =
      merger.group_ids.map(group_id => Part { group_id, units: @model.units_of(member, group_id) })
    some(Question {
      merger_id: id,
      first_units: parts[0].units,
      second_units: parts[1].units,
      orders: parts.filter(part => part.units > 0),
      units,
      unit_price,
      pickup_on,
      area_id,
      has_agreed,
    })
  })

  expect items<Question>(@members[member], "/questions") == expected
}

data Suggestion is Json { group_ids: List<Int> }

fn World.check_suggestions(self) {
  ids = @model.groups.keys()
  suggestions = items<Suggestion>(coordinator(), "/products/{@town.rice}/suggestions")
  expect not suggestions.any(each => @model.is_declined(each.group_ids))
  match suggestions.first() {
    some(first) => expect @model.can_suggest(first.group_ids)
    none => expect not ids.any(one => ids.any(other => @model.can_suggest([one, other])))
  }
}

fn World.take_step(edit self, step: Step) {
  @readdressed = none
  @redated = none
  @run(step)
  @repeat_withdrawals()
  before = copy @model
  @read_groups()
  @follow_mergers(before)
  if step is :change_host(_, _, _, _) {
    expect @model.groups == before.groups and @model.mergers == before.mergers
  }

  @check_groups(before)
  @check_suggestions()
  for member in 0..3 {
    @check_orders(member)
    @check_notices(before, member)
    @check_questions(member)
  }
}

// Each of three members begins as the host of one of three areas.
fn play(steps: [Step], at_the_end: fn(Model)) {
  scenes.with_town(town => {
    _ = scenes.add_area("Cikini")
    for offer in model.other_offers { _ = scenes.add_offer(town.rice, offer) }
    members: List<TestClient> = [town.hadi, town.indah, add_member("ani")]
    hosts = [0, 1].map(member => Host {
      id: member + 1,
      member,
      area_id: member + 1,
      address: "Jalan {members[member].name} 1",
      capacity: 20,
    })

    var world = World { town, members, model: Model { hosts } }
    world.take_step(:volunteer(2, 2, 3))
    for step in steps { world.take_step(step) }
    at_the_end(world.model)
  })
}

fn anywhere(units: Amount) -> Wish { Wish { units, areas: [0, 1, 2], latest: 6 } }

test "whatever people do, every member keeps what they were promised" (
  first: [Wish; 4],
  common_area: Pick,
  steps: [Step; 20],
) {
  set_time_limit(120s)

  // Every run begins with a merger, which has to ask if the third member could join both groups.
  wishes = first.map(wish => Wish {
    ..wish,
    areas: [common_area, wish.areas[1], wish.areas[2]],
    latest: max(wish.latest, 3),
  })

  opening: List<Step> = [
    :open(0, wishes[0], 0, 2),
    :open(1, wishes[1], 2, 1),
    :join(2, 0, wishes[2]),
    :join(2, 1, wishes[3]),
    :merge(0, 1),
  ]

  play(opening + steps, _ => {})
}

test "whatever people do, a ready group keeps its terms" (
  spare: Pick,
  short: [Wish; 2],
  steps: [Step; 12],
) {
  set_time_limit(120s)

  // The second group is ready, with one to three units to spare. If it can merge, it has to ask.
  opening: List<Step> = [
    :open(0, Wish { ..short[0], areas: [0, 1, 2] }, 0, 0),
    :open(1, anywhere(6), 1, 0),
    :join(2, 0, anywhere(2)),
    :open(2, anywhere(1), 0, 0),
    :join(0, 1, anywhere(1 + spare)),
    :join(1, 0, short[1]),
    :merge_newest(0),
  ]

  play(opening + steps, _ => {})
}

// A member switches by joining that group, or withdrawing if they're in it. Group 0 is the newest.
type Move = switch(member: Pick, group: Pick) | agree(member: Pick)

test "however members come and go while a merger waits, a repeated withdrawal costs nothing" (
  has_three_groups: Bool,
  moves: [Move; 8],
) {
  set_time_limit(120s)

  // The first member is in every group, the second is in two, and the third is only in the oldest.
  count = if has_three_groups { 3 } else { 2 }
  var steps: List<Step> = List.filled(count, :open(0, anywhere(1), 0, 0))
  var joined: Set<(Int, Int)> = Set.of(List.filled_by(count, group => (0, Int(group))))
  opening: List<Move> = [:switch(1, 0), :switch(1, 1), :switch(2, count - 1)]
  for at, move in opening + moves {
    if at == opening.size {
      steps.push(if has_three_groups { :merge_newest(0) } else { :merge(0, 1) })
    }

    steps.push(match move {
      :agree(member) => :answer(member, true)
      :switch(member, group) => if joined.swap_remove((member, group % count)) {
        :withdraw(member, group)
      } else {
        joined.add((member, group % count))
        :join(member, group, anywhere(1))
      }
    })
  }

  play(steps, _ => {})
}

test "however a host's entry changes, their members keep their terms and hear of a new address" (
  days: Pick,
  changes: [(Pick?, Capacity?, Bool); 4],
  between: [Step; 4],
) {
  set_time_limit(120s)

  // The first host has a placed purchase for day 2, and two groups that are waiting to merge.
  here = Wish { units: 4, areas: [0, 0, 0], latest: 6 }
  var steps: List<Step> = [
    :open(1, here, 1, 1),
    :join(2, 0, here),
    :place(0),
    :open(1, here, 0, 2),
    :open(1, here, 0, 2),
    :merge(0, 1),
  ]

  steps.grow_by(days, :next_day)
  for at, (house, capacity, by_coordinator) in changes {
    steps.push(:change_host(0, house, capacity, by_coordinator))
    steps.push(between[at])
  }

  play(steps, _ => {})
}

test "however a host's capacity changes, no merger is left waiting for room that they've taken away" (
  units: [Amount; 2],
  filler: Amount?,
  changes: [(Pick, Capacity, Bool); 3],
) {
  set_time_limit(120s)

  // Two groups are at the first two hosts', and wait to merge at the larger one's. Another order
  // may then take some of the first host's room.
  var steps: List<Step> = [
    :open(2, anywhere(units[0]), 0, 0),
    :open(2, anywhere(units[1]), 0, 0),
    :merge(0, 1),
  ]

  if filler is some(amount) {
    steps.push(:open(1, Wish { units: amount, areas: [0, 0, 0], latest: 6 }, 0, 0))
  }

  for (member, capacity, by_coordinator) in changes {
    steps.push(:change_host(member, none, capacity, by_coordinator))
  }

  play(steps, _ => {})
}

type Sequel = merge(Pick, Pick) | withdraw(Pick) | answer(Bool)

test "whatever merges after a no, that member's two groups aren't suggested together" (
  units: [Pick; 4],
  first: Pick,
  sequels: [Sequel; 4],
) {
  set_time_limit(120s)

  // The third member has the two newest of four groups, and says no to their merger.
  var steps = List<Step>()
  for at, member in [0, 1, 2, 2] { steps.push(:open(member, anywhere(1 + units[at]), 0, 0)) }
  steps.append([:merge(0, 1), :answer(2, false), :merge(first, 2)])
  for sequel in sequels {
    steps.push(match sequel {
      :merge(one, other) => :merge(one, other)
      :withdraw(group) => :withdraw(2, group)
      :answer(combine) => :answer(2, combine)
    })
  }

  play(steps, _ => {})
}

type HostAct = move(house: Pick, by_coordinator: Bool) | quit(by_coordinator: Bool) | sleep

test "whatever a host does from the pickup day on, their members know where to collect" (
  acts: [HostAct; 3],
  marks_at: Pick,
) {
  set_time_limit(120s)

  // The first host has a placed purchase for today, and an open group for later.
  here = Wish { units: 4, areas: [0, 0, 0], latest: 6 }
  var steps: List<Step> = [
    :open(1, here, 1, 0),
    :join(2, 0, here),
    :place(0),
    :open(2, here, 0, 2),
    :next_day,
  ]

  for at, act in acts {
    if at == marks_at { steps.push(:deliver(0, 0)) }
    steps.push(match act {
      :move(house, by_coordinator) => :change_host(0, house, none, by_coordinator)
      :quit(by_coordinator) => :leave(0, by_coordinator)
      :sleep => :next_day
    })
  }

  play(steps, _ => {})
}

test "however little room is left, a departing host's groups get the hosts that they're due" (
  groups: [(Amount, Pick, Pick); 3],
  sizes: [Pick; 2],
) {
  set_time_limit(120s)

  // The groups all accept the first area, and may accept another. The first two areas get a new
  // host.
  var steps: List<Step> = [:leave(1, false), :leave(2, false)]
  for (units, area, day) in groups {
    steps.push(:open(0, Wish { units, areas: [0, 0, area], latest: 6 }, 0, day))
  }

  steps.append([:volunteer(1, 0, 1 + sizes[0]), :volunteer(2, 1, 1 + sizes[1]), :leave(0, false)])
  play(steps, _ => {})
}

test "whoever withdraws from a merged group, the rest get the date that they're due, and are told" (
  groups: [(Amount, Pick, Pick); 3],
  is_in_two_mergers: Bool,
  leaving: [Pick; 3],
  between: [Step; 3],
) {
  set_time_limit(120s)

  // Each member opens a group, for a day of their own choosing, and can wait up to two more.
  var steps = List<Step>()
  for member, (units, day, patience) in groups {
    steps.push(:open(member, Wish { ..anywhere(units), latest: 1 + day + patience }, 0, day))
  }

  if is_in_two_mergers {
    steps.append([:merge(0, 1), :merge(0, 1)])
  } else {
    steps.push(:merge_newest(0))
  }

  for at, member in leaving { steps.append([:withdraw(member, 0), between[at]]) }
  play(steps, _ => {})
}

// Generated steps seldom get this far.
test "promises are kept from a merger that asks twice, through a lost host, to the delivery" {
  set_time_limit(120s)
  steps: List<Step> = [
    :open(0, anywhere(4), 0, 1),
    :open(0, anywhere(4), 0, 0),
    :join(1, 0, anywhere(3)),
    :join(1, 1, anywhere(3)),
    :merge(0, 1),
    :cancel_merger,
    :merge(0, 1),
    :answer(1, true),
    :withdraw(1, 0),
    :join(1, 0, anywhere(4)),
    :answer(0, true),
    :answer(1, true),
    :place(0),
    :open(2, anywhere(1), 1, 0),
    :leave(0, false),
    :leave(1, true),
    :volunteer(1, 0, 4),
    :find_host(0),
    :deliver(1, 0),
    :next_day,
    :leave(1, false),
    :next_day,
    :leave(1, false),
    :leave(1, true),
    :deliver(1, 0),
  ]

  play(steps, end => {
    expect [1, 2, 3].map(id => copy end.groups[id].status) == ["delivered", "merged", "canceled"]
    expect end.groups[1].unit_price == 65_000 and end.groups[1].host_id == 4
  })
}
