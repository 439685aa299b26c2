import keys { KeyChecks }
import server/scenarios
import ./scenes { add_member, coordinator, refusal, with_server }

with scenarios
with Keys, KeyChecks = scenes.fake_keys()

test "coordinators add areas, and members list them" {
  with_server(() => {
    ani = add_member("ani")
    expect ani.post("/areas", `{"name":"Tebet"}`).status() == 403
    expect coordinator().post("/areas", `{"name":"Tebet"}`).status() == 201
    expect refusal(coordinator().post("/areas", `{"name":"Tebet"}`)) == "name_taken"
    expect ani.get("/areas").json_at("items") == `[{"id":1,"name":"Tebet"}]`
  })
}

test "a product lists its own offers" {
  with_server(() => {
    (ani, rice, oil) =
      (add_member("ani"), scenes.add_product("Beras"), scenes.add_product("Minyak"))
    _ = scenes.add_offer(rice)
    expect ani.get("/products").int_at("items.size") == 2
    expect ani.get("/products/{rice}/offers").int_at("items.0.discounts.0.unit_price") == 65_000
    expect ani.get("/products/{oil}/offers").int_at("items.size") == 0
    expect ani.get("/products/99/offers").status() == 404
  })
}

test "an offer has to be a coordinator's, for a real product, with sensible prices" {
  with_server(() => {
    path = "/products/{scenes.add_product("Beras")}/offers"
    dearer = `{"minimum":10,"base_price":5,"discounts":[{"from_units":15,"unit_price":6}]}`
    expect add_member("ani").post(path, scenes.usual_offer).status() == 403
    expect coordinator().post("/products/99/offers", scenes.usual_offer).status() == 404
    expect coordinator().post(path, `{"minimum":0,"base_price":5}`).status() == 400
    expect coordinator().post(path, dearer).status() == 400
  })
}
