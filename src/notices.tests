import keys { KeyChecks }
import server/scenarios
import ./scenes { add_member, coordinator, order, try_join, with_town }

with scenarios
with Keys, KeyChecks = scenes.fake_keys()

test "each member is told of their own order, latest first" {
  with_town(town => {
    (ani, budi) = (add_member("ani"), add_member("budi"))
    id = town.open(ani, order(9))
    _ = try_join(budi, id, order(6))
    _ = coordinator().post("/groups/{id}/place", "")
    _ = coordinator().post("/groups/{id}/cancel", "")

    told = budi.get("/notices")
    expect told.int_at("items.size") == 2
    expect told.text_at("items.0.kind") == "canceled" and told.text_at("items.1.kind") == "placed"
    expect told.int_at("items.1.new_terms.units") == 6
    expect told.int_at("items.1.new_terms.unit_price") == 65_000

    first_page = budi.get("/notices?limit=1")
    second_page = budi.get("/notices?limit=1&after={first_page.text_at("next").percent_encode()}")
    expect first_page.int_at("items.0.id") == 2 and second_page.int_at("items.0.id") == 1
    expect town.indah.get("/notices").int_at("items.size") == 0
  })
}
