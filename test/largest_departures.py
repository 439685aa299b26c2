#!/usr/bin/env python3
"""Has hosts of 10,000 units leave, in the built program. Each case has areas of its own."""
from seeding import (add_groups, add_host, add_hosts, add_largest_group, add_orders, areas_from, large_town, seed,
                     timed)


def leave(host):
    """Returns the new host of each of their groups, from the oldest."""
    return [group["host_id"] for group in timed("POST", f"/hosts/{host}/leave")["groups"]]


def one_large_group():
    seed(add_largest_group(1, host=101), add_host(102, area=2))
    assert leave(101) == [102]


def many_groups():
    """There's room elsewhere for all of 10,000 groups, but for the 5 that can't move."""
    areas = "case when n <= 10005 then array[51] else array[51, 53] end"
    seed(add_host(103, area=51),
         add_host(104, area=53),
         add_groups(10_001, 20_000, product=3, units=1, host=103, area=51),
         add_orders(10_001, 20_000, group="n", areas=areas, member="n - 9998"))
    assert leave(103) == [None] * 5 + [104] * 9995
    assert len(timed("GET", "/shortfalls?host_left=true&limit=100")["items"]) == 100


def second_order_of_picking():
    """The older half of 10,000 groups would take the only room that suits the rest."""
    areas = "array(select generate_series(61, case when n <= 25000 then 110 else 109 end))"
    seed(add_host(105, area=109),
         add_host(106, area=109, capacity=5000),
         add_host(107, area=110, capacity=5000),
         add_groups(20_001, 30_000, product=2, units=1, host=105, area=109),
         add_orders(20_001, 30_000, group="n", areas=areas, member="n - 19999"))
    assert leave(105) == [107] * 5000 + [106] * 5000


def many_other_hosts():
    """10,000 groups accept 50 areas, and have 4,900 hosts to choose from. Those are spread out, or all in
    one other area, or all in the groups' own."""
    seed(add_groups(30_001, 40_000, product=3, units=1, host="null", area="null"),
         add_orders(30_001, 40_000, group="n", areas=areas_from(201), member="n - 29998"))
    for leaver, area, capacity in [(10_000, "203 + n % 48", 2), (20_000, 250, 3), (30_000, 201, 1)]:
        seed("update host set left_at = now() where id >= 10000 and left_at is null",
             add_hosts(leaver, leaver, area=201, member=5100),
             add_hosts(leaver + 1, leaver + 4900, area, capacity, member=f"5100 + n - {leaver}"),
             f"update buying_group set host_id = {leaver}, area_id = 201 where id > 30000")
        hosts = leave(leaver)
        assert len(hosts) == 10_000
        assert sum(host is not None for host in hosts) == min(4900 * capacity, 10_000)


with large_town():
    one_large_group()
    many_groups()
    second_order_of_picking()
    many_other_hosts()
