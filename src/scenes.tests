// Helpers for scenes, which run the real server beside an empty database, on a simulated network
// and clock. The clock starts just after 16:00 in Jakarta on day 0, which is 2027-03-01, and every
// `day` and `latest` is counted from that day.
import json
import keys { FakeKeys }
import server/db { Schema }
import server/scenarios { Reply, TestClient, as_user }
import server/test_db
import ./database
import ./main
import ./samples

const admin_token: Str = "the admin's token for tests"

// The test database accepts any client, so its password is empty.
pub fn fake_keys() -> FakeKeys {
  FakeKeys.with_keys([("DATABASE_URL", "".bytes), ("ADMIN_TOKEN", admin_token.bytes)])
}

pub fn with_server(scene: fn()) { test_db.run(main.main, database.Migrations.steps, scene) }

fn with_token(name: Str, token: Str) -> TestClient {
  as_user(name).with_header("authorization", "Bearer {token}")
}

pub fn coordinator() -> TestClient { with_token("admin", admin_token) }

pub fn add_member(name: Str, role: Str = "member") -> TestClient {
  body = json.object().put("name", name).put("role", role).finish()
  sign_in(name, coordinator().post("/accounts", body).int_at("id"))
}

pub fn sign_in(name: Str, id: Int) -> TestClient {
  with_token(name, coordinator().post("/accounts/{id}/token", "").text_at("token"))
}

pub fn add_area(name: Str) -> Int {
  coordinator().post("/areas", json.object().put("name", name).finish()).int_at("id")
}

pub fn add_product(name: Str) -> Int {
  coordinator().post("/products", json.object().put("name", name).finish()).int_at("id")
}

// 10 units go ahead at Rp 70,000 each, and 15 at Rp 65,000.
pub const usual_offer: Str =
  `{"minimum":10,"base_price":70000,"discounts":[{"from_units":15,"unit_price":65000}]}`

pub fn add_offer(product_id: Int, offer: Str = usual_offer) -> Int {
  coordinator().post("/products/{product_id}/offers", offer).int_at("id")
}

pub fn volunteer(member: TestClient, area_id: Int, capacity: Int) -> Reply {
  body = json.object().put("area_id", area_id).put("address", "Jalan {member.name} 1")
  member.post("/hosts", body.put("capacity", capacity).finish())
}

// Returns the code of a 409.
pub fn refusal(reply: Reply) -> Text {
  expect reply.status() == 409
  reply.text_at("code")
}

// Two areas, each with a host who has room for 20 units, and rice on the usual offer.
pub data Town {
  tebet: Int,
  menteng: Int,
  hadi: TestClient,   // host 1, in Tebet
  indah: TestClient,  // host 2, in Menteng
  rice: Int,
  offer_id: Int,
}

pub fn set_up_town() -> Town {
  (tebet, menteng, rice) = (add_area("Tebet"), add_area("Menteng"), add_product("Beras"))
  (hadi, indah) = (add_member("hadi"), add_member("indah"))
  expect volunteer(hadi, tebet, 20).int_at("id") == 1
  expect volunteer(indah, menteng, 20).int_at("id") == 2
  Town { tebet, menteng, hadi, indah, rice, offer_id: add_offer(rice) }
}

pub fn with_town(scene: fn(Town)) { with_server(() => scene(set_up_town())) }

pub fn on_day(day: Int) -> Text { "{samples.on_day(day)}" }

pub data OrderBody { units: Int, areas: List<Int>, latest_on: Text }
pub OrderBody is json.Json

// By default an order accepts both of the town's areas, until day 19.
pub fn order(units: Int, areas: [Int] = [1, 2], latest: Int = 19) -> OrderBody {
  OrderBody { units, areas, latest_on: on_day(latest) }
}

pub fn in_area_1(units: Int, latest: Int = 9) -> OrderBody { order(units, [1], latest) }

pub fn Town.try_open(
  self,
  member: TestClient,
  first: OrderBody,
  day: Int = 9,
  offer_id: Int? = none,
) -> Reply {
  body = json.object().put("offer_id", offer_id else @offer_id).put("pickup_on", on_day(day))
  member.post("/groups", body.put("order", first).finish())
}

pub fn Town.open(
  self,
  member: TestClient,
  first: OrderBody,
  day: Int = 9,
  offer_id: Int? = none,
) -> Int {
  @try_open(member, first, day, offer_id).int_at("id")
}

pub fn try_join(member: TestClient, group_id: Int, new: OrderBody) -> Reply {
  member.post("/groups/{group_id}/order", json.encode(new))
}

pub fn try_merge_all(group_ids: [Int]) -> Reply {
  coordinator().post("/mergers", json.object().put("group_ids", group_ids).finish())
}

pub fn try_merge(one: Int, other: Int) -> Reply { try_merge_all([one, other]) }

pub fn reply_to(member: TestClient, merger_id: Int, combine: Bool) -> Reply {
  member.post("/mergers/{merger_id}/answer", json.object().put("combine", combine).finish())
}

// A town where only Hadi hosts, with room for 100. Rice goes ahead at 20 units, with no discounts.
pub fn with_one_host(scene: fn(Town), capacity: Int = 100) {
  with_server(() => {
    (tebet, menteng, rice) = (add_area("Tebet"), add_area("Menteng"), add_product("Beras"))
    (hadi, indah) = (add_member("hadi"), add_member("indah"))
    expect volunteer(hadi, tebet, capacity).int_at("id") == 1
    offer_id = add_offer(rice, `{"minimum":20,"base_price":70000}`)
    scene(Town { tebet, menteng, hadi, indah, rice, offer_id })
  })
}

// The same, with a second offer that also goes ahead at 20 units, and costs Rp 65,000 from 30.
pub fn with_discount_at_30(scene: fn(Town), capacity: Int = 100) {
  discounted =
    `{"minimum":20,"base_price":70000,"discounts":[{"from_units":30,"unit_price":65000}]}`
  with_one_host(
    town => scene(Town { ..town, offer_id: add_offer(town.rice, discounted) }),
    capacity,
  )
}

// Opens a group for a new member, who is returned.
pub fn Town.newcomer(self, first: OrderBody, day: Int = 5, offer_id: Int? = none) -> TestClient {
  member = add_member("newcomer")
  _ = @open(member, first, day, offer_id)
  member
}

pub fn group_field(id: Int, field: Str) -> Text { coordinator().get("/groups/{id}").json_at(field) }

// Returns this field of each item in one of the member's lists, as JSON, with the newest first.
pub fn listed(member: TestClient, path: Str, field: Str) -> Text {
  reply = member.get(path)
  List
    .filled_by(Size(reply.int_at("items.size")), i => reply.json_at("items.{i}.{field}"))
    .join(" ")
}

pub fn kinds(member: TestClient) -> Text { listed(member, "/notices", "kind") }

// Returns the ids of the groups in each suggestion for the first product, as in "[1,2] [4,3]".
pub fn suggested() -> Text {
  reply = coordinator().get("/products/1/suggestions")
  List
    .filled_by(Size(reply.int_at("items.size")), i => reply.json_at("items.{i}.group_ids"))
    .join(" ")
}

// Time passes quickest while the server is off.
pub fn skip_days(days: Int) {
  scenarios.kill()
  scenarios.wait(24h * days)
  scenarios.start([])
}
