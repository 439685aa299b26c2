#!/usr/bin/env python3
"""Sends the largest mergers through the built program. Those that wait for a yes are in largest_questions.py."""
from seeding import ANI, add_groups, add_host, add_hosts, add_orders, areas_from, large_town, seed, timed
from server import DAY, call, ok


def two_groups(ani):
    """Two groups have 10,000 members between them once Ani has joined, each of whom accepts 50 areas."""
    seed(add_hosts(101, 102, area="n - 100"),
         add_groups(1, 2, product=1, units="4998 + n", host="100 + n", area="n"),
         add_orders(3, 10_001, group="case when n < 5002 then 1 else 2 end", areas=areas_from(1)))
    order = {"units": 1, "areas": list(range(1, 51)), "latest_on": DAY}
    assert timed("POST", "/groups/1/order", order, token=ani)["units"] == 5000
    assert timed("GET", "/products/1/suggestions")["items"][0]["units"] == 10_000
    assert timed("POST", "/mergers", {"group_ids": [1, 2]})["status"] == "done"
    assert timed("POST", "/groups/1/place")["units"] == 10_000


def too_many_for_any_host():
    """Five groups have 9,999 members each, and another host has all of their room."""
    groups = range(111, 116)
    seed(add_hosts(111, 116, area=109),
         add_groups(111, 115, product=1, units=9999, host="n", area=109),
         *[add_orders(ANI, 10_000, group, areas_from(60)) for group in groups])
    status, reply = call("POST", "/mergers", {"group_ids": list(groups)})
    assert (status, reply["code"]) == (409, "no_room"), reply


def ready_target(ani):
    """A ready group of 9,995 members takes in four others, and is placed while it waits for a fifth."""
    seed(add_host(120, area=109),
         add_groups(121, 126, product=2, units="case when n = 126 then 9995 else 1 end", host=120, area=109),
         add_orders(ANI, 10_001, group="least(126, n + 119)", areas=areas_from(60)))
    assert timed("GET", "/products/2/suggestions")["items"][0]["group_ids"] == [126, 121]
    assert timed("POST", "/mergers", {"group_ids": list(range(122, 127))})["status"] == "done"

    # Ani's withdrawal makes room for the fifth, whose member is in the ready group too.
    timed("DELETE", "/groups/121/order", token=ani)
    seed(add_groups(127, 127, product=2, units=1, host=120, area=109), add_orders(3, 3, 127, "array[109]"))
    merger = timed("POST", "/mergers", {"group_ids": [126, 127]})["id"]
    assert timed("POST", "/groups/126/place")["units"] == 9999
    assert ok("GET", f"/mergers/{merger}")["reason"] == "not_open"


with large_town() as ani:
    two_groups(ani)
    too_many_for_any_host()
    ready_target(ani)
