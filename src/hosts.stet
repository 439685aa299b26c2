// Members volunteer to receive deliveries, and keep their entries up to date.
import error
import json { Json }
import sql { Row }
import server/db { Page, Tx }
import server/http { Created, MaybeStaff, SignedIn }
import server/row_ids { Id }
import server/verbs { Verbs }
import ./access
import ./api { Added, Paging }
import ./catalog
import ./group { Group }
import ./group_store
import ./hosting
import ./mergers
import ./notices { News }
import ./pricing { Units }
import ./refusals { Refusal }

pub fn add_routes(edit router: http.Router<Text>) {
  router.change("POST /hosts", add_host)
  router.read("GET /hosts", list_hosts)
  router.change("PATCH /hosts/:id", change_host)
}

type Address = Text where 1 <= it.char_count() <= 500
data NewHost is Json { area_id: Int, address: Address, capacity: Units }

fn add_host(member: SignedIn<Text>, edit tx: Tx, new: NewHost) -> Created<Added> {
  catalog.check_areas(edit tx, [new.area_id])
  added = tx.execute_one<Added>("""
    insert into {access.all_hosts()} (member_id, area_id, address, capacity)
    values ({access.account_id(member)}, {new.area_id}, {new.address}, {new.capacity})
    on conflict (member_id) where left_at is null do nothing returning id
    """)
  Created(added else fail error.conflict("You're a host already.", code: "already_a_host"))
}

data HostView is Row {
  id: Id<access.Hosts>,
  member_id: Int,
  area_id: Int,
  address: Text,
  capacity: Int,
}

HostView is Json

fn list_hosts(user: MaybeStaff<Text>, paging: Paging) -> Page<HostView> {
  db.page<HostView>(access.hosts_managed_by(user), "id", paging.page())
}

// What can be changed in a host's entry.
data Details is Json, Row { address: Address, capacity: Units }
data Entry is Row { id: Int, details: Details }

fn change_host(
  user: MaybeStaff<Text>,
  edit tx: Tx,
  id: Int,
  patch: http.Patch<Details>,
) -> HostView {
  // A host keeps room for all that they have to receive. Once a placed purchase's day has come,
  // only a coordinator can change where it's collected, even if it's been marked as delivered.
  claim before save(_, _, saved_id, was, now) {
    last group_store.collected_from(_, host_id, day) returned hosted
      and host_id == saved_id
      and (any api.today() returned date { date == day })
      and hosted.sum(each => if each.status == :delivered { 0 } else { each.units() })
        <= now.capacity
      and (now.address == was.address or user.staff is not none or every each in hosted {
        each.status is not (:placed | :delivered) or day < each.pickup_on
      })
  }

  // News is sent once for a new address, and otherwise not at all.
  claim if succeeds {
    last save(_, _, _, was, now) returned _
      and notices.send.calls.size == if now.address == was.address { 0 } else { 1 }
  }

  // It's about each of the host's groups, whose terms are as they were.
  claim before notices.send(_, news) {
    last group_store.collected_from(_, _, _) returned hosted
      and news.size == hosted.size
      and every at in 0..news.size {
        news[at].kind == :new_address
          and not news[at].only_if_changed
          and identical(news[at].before, hosted[at])
          and identical(news[at].after, hosted[at])
      }
  }

  managed = access.hosts_managed_by(user)
  former = error.found(tx.find<Entry>(managed, id)).details
  new = patch.applied_to(former)
  today = api.today()
  hosted = group_store.collected_from(edit tx, id, today)
  room = new.capacity - hosting.room_taken(hosted, today)
  if room < 0 {
    fail Refusal.no_room.saying("That capacity is below the units that this host already has.")
  }

  // Even a corrected number is another house to whoever is on their way.
  has_moved = new.address != former.address
  is_coordinator = user.staff is not none
  if has_moved and not hosting.may_change_address(hosted, today, is_coordinator) {
    fail Refusal.delivery_due.saying(
      "Members are due to collect here. Ask a coordinator to change the address."
    )
  }

  save(user, edit tx, id, former, new)
  if new.capacity < former.capacity { mergers.end_ruled_out(edit tx, :capacity_lowered(id, room)) }
  if has_moved { announce_address(edit tx, hosted) }
  error.found(tx.find<HostView>(managed, id))
}

fn announce_address(edit tx: Tx, hosted: [Group]) {
  notices.send(edit tx, hosted.map(each => News { kind: :new_address, before: each, after: each }))
}

fn save(user: MaybeStaff<Text>, edit tx: Tx, id: Int, former: Details, new: Details) {
  tx.save(access.hosts_managed_by(user), Entry { id, details: former }, Entry { id, details: new })
}
