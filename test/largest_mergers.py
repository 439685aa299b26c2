#!/usr/bin/env python3
"""Sends the largest mergers of five groups, and of ready ones, through the built program."""
from seeding import add_groups, seed, timed
from server import DAY, add_member, call, ok, running

with running():
    for product, minimum in [(1, 10_000), (2, 10), (3, 10)]:
        ok("POST", "/products", {"name": f"product {product}"})
        ok("POST", f"/products/{product}/offers", {"minimum": minimum, "base_price": 1_000_000_000})
    member = add_member("ani")
    seed("""
        insert into account (name, role) select 'member', 'member' from generate_series(1, 10000);
        insert into area (name) select n::text from generate_series(1, 109) n""")

    # Five groups of 9,999 members are too many for any host.
    seed(f"""
        insert into host (id, member_id, area_id, address, capacity)
        select 60000 + n, 10 + n, 109, 'j', 10000 from generate_series(1, 7) n;
        {add_groups(60_001, 60_005, 1, 9999, "n", 109)};
        insert into member_order
        select id, n, 1, array(select generate_series(60, 109)), '{DAY}'
        from generate_series(60001, 60005) id, generate_series(2, 10000) n""")
    status, reply = call("POST", "/mergers", {"group_ids": list(range(60_001, 60_006))})
    assert (status, reply["code"]) == (409, "no_room"), reply

    # 2,000 members are in all of five groups, and the last of them says yes.
    seed(f"""
        {add_groups(60_011, 60_015, 1, 2000, 60_006, 109)};
        insert into member_order
        select id, n, 1, array(select generate_series(60, 109)), '{DAY}'
        from generate_series(60011, 60015) id, generate_series(2, 2001) n""")
    merger = timed("POST", "/mergers", {"group_ids": list(range(60_011, 60_016))})["id"]
    seed(f"insert into answer select {merger}, n, 5, true from generate_series(3, 2001) n")
    assert len(timed("GET", "/questions", token=member)["items"][0]["orders"]) == 5
    assert timed("POST", f"/mergers/{merger}/answer", {"combine": True}, token=member)["status"] == "done"
    assert ok("GET", "/groups/60011")["units"] == 10_000

    # A ready group of 9,995 members takes in four others, and is placed while it waits for a fifth.
    seed(f"""
        {add_groups(60_021, 60_026, 2, "case when n = 60026 then 9995 else 1 end", 60_007, 109)};
        insert into member_order
        select least(60026, n + 60019), n, 1, array(select generate_series(60, 109)), '{DAY}'
        from generate_series(2, 10001) n""")
    assert timed("GET", "/products/2/suggestions")["items"][0]["group_ids"] == [60_026, 60_021]
    assert timed("POST", "/mergers", {"group_ids": list(range(60_022, 60_027))})["status"] == "done"
    timed("DELETE", "/groups/60021/order", token=member)
    seed(f"""
        {add_groups(60_027, 60_027, 2, 1, 60_007, 109)};
        insert into member_order values (60027, 3, 1, array[109], '{DAY}')""")
    merger = timed("POST", "/mergers", {"group_ids": [60_026, 60_027]})["id"]
    assert timed("POST", "/groups/60026/place")["units"] == 9999
    assert ok("GET", f"/mergers/{merger}")["reason"] == "not_open"

    # 2,500 ready groups and 2,500 short ones, all with 50 areas. Their hosts have room for two short
    # groups but not for three, until a host with room volunteers.
    seed(f"""
        insert into area (id, name) select n, n::text from generate_series(201, 250) n;
        insert into account (name, role) select 'host', 'member' from generate_series(1, 5000);
        insert into host (id, member_id, area_id, address, capacity)
        select n, n - 59998, 201 + n % 50, 'k', 8 + n % 2 * 2 from generate_series(70001, 75000) n;
        {add_groups(70_001, 75_000, 3, "4 + n % 2 * 6", "n", "201 + n % 50")};
        insert into member_order
        select n, n - 70000, 4 + n % 2 * 6, array(select generate_series(201, 250)), '{DAY}'
        from generate_series(70001, 75000) n""")
    suggested = timed("GET", "/products/3/suggestions?limit=100")["items"]
    assert [each["units"] for each in suggested] == [8] * 100
    ok("POST", "/hosts", {"area_id": 250, "address": "l", "capacity": 600}, add_member("budi"))
    suggested = timed("GET", "/products/3/suggestions?limit=100")["items"]
    assert [each["units"] for each in suggested] == [12] * 50 + [8] * 50
