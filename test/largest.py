#!/usr/bin/env python3
"""Sends the largest groups, and a crowded market, through the built program."""
from database import count
from seeding import add_groups, seed, timed
from server import DAY, add_member, call, ok, running


def change_full_host(host):
    """Gives the longest address to a host who has 10,000 orders, and checks that each gets one notice."""
    before = count("notice where kind = 'new_address'")
    assert call("PATCH", f"/hosts/{host}", {"capacity": 9999})[0] == 409
    assert timed("PATCH", f"/hosts/{host}", {"address": "é" * 500})["capacity"] == 10_000
    assert count("notice where kind = 'new_address'") == before + 10_000


with running():
    for product, minimum in [(1, 10_000), (2, 10), (3, 10)]:
        ok("POST", "/products", {"name": f"product {product}"})
        ok("POST", f"/products/{product}/offers", {"minimum": minimum, "base_price": 1_000_000_000})
    member = add_member("ani")
    seed("""
        insert into account (name, role) select 'member', 'member' from generate_series(1, 10000);
        insert into area (name) select n::text from generate_series(1, 109) n;
        insert into host (member_id, area_id, address, capacity)
        values (3, 1, 'a', 10000), (4, 2, 'b', 10000), (5, 51, 'c', 10000)""")

    # Two groups with 10,000 members between them, each of whom accepts 50 areas.
    seed(f"""
        {add_groups(1, 2, 1, "4998 + n", "n", "n")};
        insert into member_order
        select case when n < 5002 then 1 else 2 end, n, 1, array(select generate_series(1, 50)), '{DAY}'
        from generate_series(3, 10001) n""")
    order = {"units": 1, "areas": list(range(1, 51)), "latest_on": DAY}
    assert timed("POST", "/groups/1/order", order, token=member)["units"] == 5000
    assert timed("GET", "/products/1/suggestions")["items"][0]["units"] == 10_000
    assert timed("POST", "/mergers", {"group_ids": [1, 2]})["status"] == "done"
    assert timed("POST", "/hosts/1/leave")["groups"][0]["host_id"] == 2
    assert timed("POST", "/groups/1/place")["units"] == 10_000
    change_full_host(2)

    # 5,000 short groups, of which no two can merge until a host with room volunteers.
    seed(f"""
        insert into host (id, member_id, area_id, address, capacity)
        select n, n, 52, 'd', 5 from generate_series(101, 5100) n;
        {add_groups(101, 5100, 2, 5, "n", 52)};
        insert into member_order select n, n, 5, array[52, 53], '{DAY}' from generate_series(101, 5100) n""")
    assert timed("GET", "/products/2/suggestions")["items"] == []
    ok("POST", "/hosts", {"area_id": 53, "address": "e", "capacity": 10_000}, member)
    assert len(timed("GET", "/products/2/suggestions?limit=100")["items"]) == 100

    # A host leaves 10,000 groups, and there's room elsewhere for all but the 5 that can't move.
    seed(f"""
        {add_groups(10_001, 20_000, 3, 1, 3, 51)};
        insert into member_order
        select n, n - 9998, 1, case when n <= 10005 then array[51] else array[51, 53] end, '{DAY}'
        from generate_series(10001, 20000) n""")
    moved = timed("POST", "/hosts/3/leave")["groups"]
    assert len(moved) == 10_000 and sum(group["host_id"] is None for group in moved) == 5
    assert len(timed("GET", "/shortfalls?host_left=true&limit=100")["items"]) == 100

    # Others leave 10,000 groups whose members accept 50 areas, with 4,900 hosts to choose from.
    seed(f"""
        {add_groups(20_001, 30_000, 3, 1, "null", "null")};
        insert into member_order
        select n, n - 19998, 1, array(select generate_series(1, 50)), '{DAY}'
        from generate_series(20001, 30000) n""")
    for leaver, area, capacity in [(10_000, "3 + n % 48", 2), (20_000, "50", 3), (30_000, "1", 1)]:
        seed(f"""
            update host set left_at = now() where id >= 10000 and left_at is null;
            insert into host (id, member_id, area_id, address, capacity) values ({leaver}, 6, 1, 'f', 10000);
            insert into host (id, member_id, area_id, address, capacity)
            select {leaver} + n, 5100 + n, {area}, 'g', {capacity} from generate_series(1, 4900) n;
            update buying_group set host_id = {leaver}, area_id = 1 where id > 20000""")
        if leaver == 10_000:
            change_full_host(leaver)
        moved = timed("POST", f"/hosts/{leaver}/leave")["groups"]
        assert len(moved) == 10_000
        assert sum(group["host_id"] is not None for group in moved) == min(4900 * capacity, 10_000)

    # 5,000 members are in both of two groups, with 50 areas in each but only one shared, and the
    # last of them says yes.
    seed(f"""
        insert into host (id, member_id, area_id, address, capacity) values (40000, 6, 60, 'h', 10000);
        {add_groups(40_001, 40_002, 1, 5000, 40_000, 60)};
        insert into member_order
        select id, n, 1, array(select generate_series(lowest, lowest + 49)), '{DAY}'
        from (values (40001, 11), (40002, 60)) groups (id, lowest), generate_series(2, 5001) n""")
    merger = timed("POST", "/mergers", {"group_ids": [40_001, 40_002]})["id"]
    seed(f"insert into answer select {merger}, n, 2, true from generate_series(3, 5001) n; analyze answer, merger")
    assert timed("GET", f"/mergers/{merger}")["waiting_for"] == [2]
    assert timed("POST", f"/mergers/{merger}/answer", {"combine": True}, token=member)["status"] == "done"
    combined = ok("GET", "/orders", token=member)["items"][0]
    assert (combined["units"], combined["areas"]) == (2, [60])

    # 9,998 members have withdrawn from the older group, and the last of them says yes.
    seed(f"""
        insert into host (id, member_id, area_id, address, capacity) values (50000, 7, 109, 'i', 10000);
        {add_groups(50_001, 50_002, 1, "case when n = 50001 then 2 else 9998 end", 50_000, 109)};
        insert into member_order
        select id, n, 1, array(select generate_series(60, 109)), '{DAY}'
        from (values (50001, 1, 2), (50002, 2, 9999)) groups (id, first, last), generate_series(first, last) n""")
    merger = timed("POST", "/mergers", {"group_ids": [50_001, 50_002]})["id"]
    seed(f"insert into withdrawal select {merger}, n from generate_series(3, 9999) n")
    timed("DELETE", "/groups/50001/order", token=member)
    assert len(timed("GET", f"/mergers/{merger}")["waiting_for"]) == 9998
    seed(f"insert into answer select {merger}, n, 1, true from generate_series(3, 9999) n")
    assert timed("GET", f"/mergers/{merger}")["waiting_for"] == [2]
    assert timed("GET", "/questions", token=member)["items"][0]["first_units"] == 0
    assert timed("POST", f"/mergers/{merger}/answer", {"combine": True}, token=member)["status"] == "done"
    assert ok("GET", "/groups/50001")["units"] == 9999
