// Helpers for scenes, which run the real server beside an empty database, on a simulated network
// and clock. The clock starts on 2027-03-01, just after 16:00 in Jakarta.
import json
import keys { FakeKeys }
import server/db { Schema }
import server/scenarios { Reply, TestClient, as_user }
import server/test_db
import ./database
import ./main

const admin_token: Str = "the admin's token for tests"

// The test database accepts any client, so its password is empty.
pub fn fake_keys() -> FakeKeys {
  FakeKeys.with_keys([("DATABASE_URL", "".bytes), ("ADMIN_TOKEN", admin_token.bytes)])
}

pub fn with_server(scene: fn()) { test_db.run(main.main, database.Migrations.steps, scene) }

fn with_token(name: Str, token: Str) -> TestClient {
  as_user(name).with_header("authorization", "Bearer {token}")
}

pub fn coordinator() -> TestClient { with_token("admin", admin_token) }

pub fn add_member(name: Str) -> TestClient {
  body = json.object().put("name", name).put("role", "member").finish()
  id = coordinator().post("/accounts", body).int_at("id")
  with_token(name, coordinator().post("/accounts/{id}/token", "").text_at("token"))
}

pub fn add_area(name: Str) -> Int {
  coordinator().post("/areas", json.object().put("name", name).finish()).int_at("id")
}

// Returns the code of a 409.
pub fn refusal(reply: Reply) -> Text {
  expect reply.status() == 409
  reply.text_at("code")
}
