// The catalog, which coordinators add to and everyone reads.
import error
import json { Json }
import sql { Row }
import server/db { Page, Tx }
import server/http { Created, SignedIn, Staff }
import server/verbs { Verbs }
import ./api { Added, Name, Paging }

pub fn add_routes(edit router: http.Router<Text>) {
  router.change("POST /areas", add_area)
  router.read("GET /areas", list_areas)
}

data NewEntry is Json { name: Name }
data Entry is Json, Row { id: Int, name: Text }

fn add_area(_: Staff<Text>, edit tx: Tx, new: NewEntry) -> Created<Added> {
  added = tx.execute_one<Added>(
    "insert into area (name) values ({new.name}) on conflict (name) do nothing returning id"
  )
  Created(added else fail error.conflict("An area has that name.", code: "name_taken"))
}

fn list_areas(_: SignedIn<Text>, paging: Paging) -> Page<Entry> {
  rows: sql.Rows<Entry> = "select id, name from area"
  db.page<Entry>(rows, "id", paging.page())
}
