// Members volunteer to receive deliveries.
import error
import json { Json }
import sql { Row }
import server/db { Page, Tx }
import server/http { Created, MaybeStaff, SignedIn }
import server/verbs { Verbs }
import ./access
import ./api { Added, Paging }
import ./catalog
import ./pricing { Units }

pub fn add_routes(edit router: http.Router<Text>) {
  router.change("POST /hosts", add_host)
  router.read("GET /hosts", list_hosts)
}

type Address = Text where 1 <= it.char_count() <= 500
data NewHost is Json { area_id: Int, address: Address, capacity: Units }

fn add_host(member: SignedIn<Text>, edit tx: Tx, new: NewHost) -> Created<Added> {
  catalog.check_areas(edit tx, [new.area_id])
  added = tx.execute_one<Added>("""
    insert into {access.all_hosts()} (member_id, area_id, address, capacity)
    values ({access.account_id(member)}, {new.area_id}, {new.address}, {new.capacity})
    on conflict (member_id) where left_at is null do nothing returning id
    """)
  Created(added else fail error.conflict("You're a host already.", code: "already_a_host"))
}

data HostView is Row { id: Int, member_id: Int, area_id: Int, address: Text, capacity: Int }
HostView is Json

fn list_hosts(user: MaybeStaff<Text>, paging: Paging) -> Page<HostView> {
  db.page<HostView>(access.hosts_managed_by(user), "id", paging.page())
}
