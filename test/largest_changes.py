#!/usr/bin/env python3
"""Sends the largest new date, second order of picking, lowered capacity and history of noes through
the built program."""
from database import count
from seeding import add_groups, seed, timed
from server import DAY, add_member, ok, running


def add_mergers(pairs, product, host, area, status):
    """`pairs` is a query for each merger's id and its two groups' ids."""
    return f"""
        insert into merger (id, first_id, second_id, offer_id, unit_price, pickup_on, host_id, area_id, status)
        select pair.*, {product}, 1000000000, '{DAY}', {host}, {area}, '{status}' from ({pairs}) pair;
        insert into merger_group select id, unnest(array[one, other]) from ({pairs}) pair (id, one, other)"""


with running():
    for product, minimum in [(1, 10_000), (2, 10), (3, 10), (4, 10)]:
        ok("POST", "/products", {"name": f"product {product}"})
        ok("POST", f"/products/{product}/offers", {"minimum": minimum, "base_price": 1_000_000_000})
    member = add_member("ani")
    seed("""
        insert into account (name, role) select 'member', 'member' from generate_series(1, 10000);
        insert into area (name) select n::text from generate_series(1, 60) n;
        insert into host (id, member_id, area_id, address, capacity)
        select n, 10 + n, area, 'a', 10000 from (values (1, 1), (2, 51), (3, 53), (4, 53), (5, 54)) hosts (n, area)""")

    # One of 10,000 members, who each accept 50 areas, withdraws from a group with 1,000 former dates.
    seed(f"""
        {add_groups(1, 1, 1, 10_000, 1, 1)};
        update buying_group set former_dates = array(select date '{DAY}' + n from generate_series(1, 1000) n);
        insert into member_order
        select 1, n, 1, array(select generate_series(1, 50)), date '{DAY}' + case when n = 10001 then 500 else 1000 end
        from generate_series(2, 10001) n""")
    timed("DELETE", "/groups/1/order", token=member)
    assert count(f"buying_group where pickup_on = date '{DAY}' + 500") == 1
    assert count("notice where kind = 'new_date'") == 9999

    # They're all told of a new address after the delivery, too.
    ok("POST", "/groups/1/order", {"units": 1, "areas": [1], "latest_on": "9999-12-31"}, member)
    seed("update buying_group set status = 'placed'; update buying_group set status = 'delivered'")
    timed("PATCH", "/hosts/1", {"address": "é" * 500, "capacity": 1})
    assert count("notice where kind = 'new_address'") == 10_000

    # A host leaves 10,000 groups. The older half would take the only room that suits the rest.
    seed(f"""
        insert into host (id, member_id, area_id, address, capacity) values (6, 16, 51, 'b', 5000), (7, 17, 52, 'b', 5000);
        {add_groups(10_001, 20_000, 2, 1, 2, 51)};
        insert into member_order
        select n, n - 9999, 1, array(select generate_series(3, case when n <= 15000 then 52 else 51 end)), '{DAY}'
        from generate_series(10001, 20000) n""")
    moved = timed("POST", "/hosts/2/leave")["groups"]
    assert [group["host_id"] for group in moved] == [7] * 5000 + [6] * 5000

    # 5,000 mergers each wait to bring a host one more unit, until there's no room for that.
    seed(f"""
        {add_groups(20_001, 30_000, 3, 1, "3 + n % 2", 53)};
        insert into member_order select n, 2 + (n - 20001) / 2, 1, array[53], '{DAY}' from generate_series(20001, 30000) n;
        {add_mergers("select n, 19999 + 2 * n, 20000 + 2 * n from generate_series(1, 5000) n", 3, 3, 53, "asking")}""")
    for capacity, outdated in [(5001, 0), (5000, 5000)]:
        timed("PATCH", "/hosts/3", {"capacity": capacity})
        assert count("merger where status = 'outdated' and reason = 'no_room'") == outdated

    # One of two groups has taken in 2,000, each by way of the next, and Ani said no to every one.
    seed(f"""
        {add_groups(30_001, 32_002, 4, "case when n <= 30002 then 1 else 0 end", 5, 54)};
        insert into member_order select n, 2, 1, array[54], '{DAY}' from generate_series(30001, 30002) n;
        update buying_group set status = 'merged', merged_into = id - 1 where id > 30002""")
    assert len(ok("GET", "/products/4/suggestions")["items"]) == 1
    seed(f"""
        {add_mergers("select n, 30001, n from generate_series(30003, 32002) n", 4, 5, 54, "declined")};
        insert into answer select n, 2, 2, false from generate_series(30003, 32002) n""")
    assert timed("GET", "/products/4/suggestions")["items"] == []
