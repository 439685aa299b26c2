import keys { KeyChecks }
import server/scenarios
import ./scenes { add_member, order, refusal, with_town }

with scenarios
with Keys, KeyChecks = scenes.fake_keys()

test "a group opens with its first order, and a host in one of that member's areas" {
  with_town(town => {
    ani = add_member("ani")
    shown = ani.get("/groups/{town.open(ani, order(4, [town.menteng]))}")
    expect shown.text_at("status") == "open" and shown.int_at("area_id") == town.menteng
    expect shown.int_at("units_short") == 6 and shown.int_at("unit_price") == 70_000
    expect ani.get("/groups?area_id={town.menteng}").int_at("items.size") == 1
    expect ani.get("/groups?area_id={town.tebet}").int_at("items.size") == 0
    expect ani.get("/groups?product_id=99").int_at("items.size") == 0
    expect ani.get("/groups?status=placed").int_at("items.size") == 0
  })
}

test "a host's room is shared by all of their groups" {
  with_town(town => {
    ani = add_member("ani")
    _ = town.open(ani, order(12, [town.tebet]))
    expect refusal(town.try_open(ani, order(9, [town.tebet]))) == "no_room"
    expect town.try_open(ani, order(8, [town.tebet])).status() == 201
  })
}

test "a group needs a real offer, real areas and a date that's still to come" {
  with_town(town => {
    ani = add_member("ani")
    expect town.try_open(ani, order(1), offer_id: 99).status() == 400
    expect town.try_open(ani, order(1, [town.tebet, 99])).status() == 400
    expect town.try_open(ani, order(1, [])).status() == 400
    expect town.try_open(ani, order(1), day: 0).status() == 400
    expect refusal(town.try_open(ani, order(1, latest: 8), day: 9)) == "date_too_late"
    expect ani.get("/groups").int_at("items.size") == 0
  })
}
