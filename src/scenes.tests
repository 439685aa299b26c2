// Helpers for scenes, which run the real server beside an empty database, on a simulated network
// and clock. The clock starts just after 16:00 in Jakarta on day 0, which is 2027-03-01, and every
// `day` and `latest` is counted from that day.
import json
import keys { FakeKeys }
import server/db { Schema }
import server/scenarios { Reply, TestClient, as_user }
import server/test_db
import ./database
import ./main
import ./samples

// ## The server, its accounts and its catalog

const admin_token: Str = "the admin's token for tests"

// The test database accepts any client, so its password is empty.
pub fn fake_keys() -> FakeKeys {
  FakeKeys.with_keys([("DATABASE_URL", "".bytes), ("ADMIN_TOKEN", admin_token.bytes)])
}

pub fn with_server(scene: fn()) { test_db.run(main.main, database.Migrations.steps, scene) }

// Time passes quickest while the server is off.
pub fn skip_days(days: Int) {
  scenarios.kill()
  scenarios.wait(24h * days)
  scenarios.start([])
}

fn with_token(name: Str, token: Str) -> TestClient {
  as_user(name).with_header("authorization", "Bearer {token}")
}

pub fn coordinator() -> TestClient { with_token("admin", admin_token) }

pub fn add_member(name: Str, role: Str = "member") -> TestClient {
  body = json.object().put("name", name).put("role", role).finish()
  sign_in(name, coordinator().post("/accounts", body).int_at("id"))
}

pub fn sign_in(name: Str, id: Int) -> TestClient {
  with_token(name, coordinator().post("/accounts/{id}/token", "").text_at("token"))
}

pub fn add_area(name: Str) -> Int {
  coordinator().post("/areas", json.object().put("name", name).finish()).int_at("id")
}

pub fn add_product(name: Str) -> Int {
  coordinator().post("/products", json.object().put("name", name).finish()).int_at("id")
}

// 10 units go ahead at Rp 70,000 each, and 15 at Rp 65,000.
pub const usual_offer: Str =
  `{"minimum":10,"base_price":70000,"discounts":[{"from_units":15,"unit_price":65000}]}`

pub fn add_offer(product_id: Int, offer: Str = usual_offer) -> Int {
  coordinator().post("/products/{product_id}/offers", offer).int_at("id")
}

pub fn volunteer(member: TestClient, area_id: Int, capacity: Int) -> Reply {
  body = json.object().put("area_id", area_id).put("address", "Jalan {member.name} 1")
  member.post("/hosts", body.put("capacity", capacity).finish())
}

// ## Towns

// Two areas, a host in the first, and one product. The functions below say what else each has.
pub data Town {
  tebet: Int,         // area 1
  menteng: Int,       // area 2
  hadi: TestClient,   // member 2, and host 1, in Tebet
  indah: TestClient,  // member 3
  rice: Int,          // product 1
  offer_id: Int,      // a group is on this offer, unless it's opened with another
  day: Int,           // and likewise picks up on this day
}

fn Town.set_up(capacity: Int, offer: Str, day: Int) -> Town {
  (tebet, menteng, rice) = (add_area("Tebet"), add_area("Menteng"), add_product("Beras"))
  (hadi, indah) = (add_member("hadi"), add_member("indah"))
  expect volunteer(hadi, tebet, capacity).int_at("id") == 1
  Town { tebet, menteng, hadi, indah, rice, offer_id: add_offer(rice, offer), day }
}

// Indah is host 2, in Menteng, and each host has room for 20 units. Groups are on the usual offer,
// for day 9.
pub fn set_up_town() -> Town {
  town = Town.set_up(capacity: 20, offer: usual_offer, day: 9)
  expect volunteer(town.indah, town.menteng, 20).int_at("id") == 2
  town
}

pub fn with_town(scene: fn(Town)) { with_server(() => scene(set_up_town())) }

// Only Hadi hosts. Groups go ahead at 20 units, with no discounts, and are for day 5.
pub fn with_one_host(scene: fn(Town), capacity: Int = 100) {
  with_server(() => scene(Town.set_up(capacity, `{"minimum":20,"base_price":70000}`, day: 5)))
}

// The same, but groups are on a second offer, which costs Rp 65,000 from 30 units.
pub fn with_discount_at_30(scene: fn(Town), capacity: Int = 100) {
  discounted =
    `{"minimum":20,"base_price":70000,"discounts":[{"from_units":30,"unit_price":65000}]}`
  with_one_host(
    town => scene(Town { ..town, offer_id: add_offer(town.rice, discounted) }),
    capacity,
  )
}

// ## Orders and mergers

pub fn on_day(day: Int) -> Text { "{samples.on_day(day)}" }

pub data OrderBody { units: Int, areas: List<Int>, latest_on: Text }
pub OrderBody is json.Json

// By default an order accepts both of the town's areas, until day 19.
pub fn order(units: Int, areas: [Int] = [1, 2], latest: Int = 19) -> OrderBody {
  OrderBody { units, areas, latest_on: on_day(latest) }
}

pub fn in_area_1(units: Int, latest: Int = 9) -> OrderBody { order(units, [1], latest) }

pub fn try_open_group(member: TestClient, first: OrderBody, day: Int, offer_id: Int) -> Reply {
  body = json.object().put("offer_id", offer_id).put("pickup_on", on_day(day))
  member.post("/groups", body.put("order", first).finish())
}

pub fn Town.try_open(
  self,
  member: TestClient,
  first: OrderBody,
  day: Int? = none,
  offer_id: Int? = none,
) -> Reply {
  try_open_group(member, first, day else @day, offer_id else @offer_id)
}

pub fn Town.open(
  self,
  member: TestClient,
  first: OrderBody,
  day: Int? = none,
  offer_id: Int? = none,
) -> Int {
  @try_open(member, first, day, offer_id).int_at("id")
}

// Opens a group for a new member, who is returned.
pub fn Town.newcomer(
  self,
  first: OrderBody,
  day: Int? = none,
  offer_id: Int? = none,
) -> TestClient {
  member = add_member("newcomer")
  _ = @open(member, first, day, offer_id)
  member
}

pub fn try_join(member: TestClient, group_id: Int, new: OrderBody) -> Reply {
  member.post("/groups/{group_id}/order", json.encode(new))
}

pub fn try_merge_all(group_ids: [Int]) -> Reply {
  coordinator().post("/mergers", json.object().put("group_ids", group_ids).finish())
}

pub fn try_merge(one: Int, other: Int) -> Reply { try_merge_all([one, other]) }

pub fn reply_to(member: TestClient, merger_id: Int, combine: Bool) -> Reply {
  member.post("/mergers/{merger_id}/answer", json.object().put("combine", combine).finish())
}

// ## Reading replies

// Returns the code of a 409.
pub fn refusal(reply: Reply) -> Text {
  expect reply.status() == 409
  reply.text_at("code")
}

// These two return a field as JSON.
pub fn group_field(id: Int, field: Str) -> Text { coordinator().get("/groups/{id}").json_at(field) }

pub fn merger_field(id: Int, field: Str) -> Text {
  coordinator().get("/mergers/{id}").json_at(field)
}

// Returns this field of each item in a list, as JSON, with spaces between them.
pub fn listed(caller: TestClient, path: Str, field: Str) -> Text {
  reply = caller.get(path)
  List
    .filled_by(Size(reply.int_at("items.size")), i => reply.json_at("items.{i}.{field}"))
    .join(" ")
}

// A member's orders and notices are listed with the newest first.
pub fn addresses(member: TestClient) -> Text { listed(member, "/orders", "address") }

pub fn kinds(member: TestClient) -> Text { listed(member, "/notices", "kind") }

pub fn notice_count(member: TestClient) -> Int { member.get("/notices").int_at("items.size") }

// Returns the ids of the groups in each suggestion for the first product, as in "[1,2] [4,3]".
pub fn suggested() -> Text {
  listed(coordinator(), "/products/1/suggestions", "group_ids")
}
