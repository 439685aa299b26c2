#!/usr/bin/env python3
"""Sends the mergers that ask the most members through the built program. Ani is always the last to say yes."""
from seeding import ANI, add_answers, add_groups, add_host, add_orders, areas_from, large_town, seed, timed
from server import ok


def say_last_yes(ani, merger):
    assert timed("POST", f"/mergers/{merger}/answer", {"combine": True}, token=ani)["status"] == "done"


def all_in_two_groups(ani):
    """5,000 members are in both of two groups, with 50 areas in each but only one shared."""
    seed(add_host(101, area=60),
         add_groups(1, 2, product=1, units=5000, host=101, area=60),
         add_orders(ANI, 5001, 1, areas_from(11)),
         add_orders(ANI, 5001, 2, areas_from(60)))
    merger = timed("POST", "/mergers", {"group_ids": [1, 2]})["id"]
    seed(add_answers(3, 5001, merger, units=2), "analyze answer, merger")
    assert timed("GET", f"/mergers/{merger}")["waiting_for"] == [ANI]
    say_last_yes(ani, merger)
    combined = ok("GET", "/orders", token=ani)["items"][0]
    assert (combined["units"], combined["areas"]) == (2, [60])


def all_withdrawn(ani):
    """9,998 members have withdrawn from the target."""
    seed(add_host(102, area=109),
         add_groups(11, 12, product=1, units="case when n = 11 then 2 else 9998 end", host=102, area=109),
         add_orders(1, ANI, 11, areas_from(60)),
         add_orders(ANI, 9999, 12, areas_from(60)))
    merger = timed("POST", "/mergers", {"group_ids": [11, 12]})["id"]
    seed(f"insert into withdrawal select {merger}, n from generate_series(3, 9999) n")
    timed("DELETE", "/groups/11/order", token=ani)
    assert len(timed("GET", f"/mergers/{merger}")["waiting_for"]) == 9998
    seed(add_answers(3, 9999, merger, units=1))
    assert timed("GET", f"/mergers/{merger}")["waiting_for"] == [ANI]
    assert timed("GET", "/questions", token=ani)["items"][0]["first_units"] == 0
    say_last_yes(ani, merger)
    assert ok("GET", "/groups/11")["units"] == 9999


def all_in_five_groups(ani):
    """2,000 members are in all of five groups."""
    groups = range(21, 26)
    seed(add_host(103, area=109),
         add_groups(21, 25, product=1, units=2000, host=103, area=109),
         *[add_orders(ANI, 2001, group, areas_from(60)) for group in groups])
    merger = timed("POST", "/mergers", {"group_ids": list(groups)})["id"]
    seed(add_answers(3, 2001, merger, units=5))
    assert len(timed("GET", "/questions", token=ani)["items"][0]["orders"]) == 5
    say_last_yes(ani, merger)
    assert ok("GET", "/groups/21")["units"] == 10_000


with large_town() as ani:
    all_in_two_groups(ani)
    all_withdrawn(ani)
    all_in_five_groups(ani)
