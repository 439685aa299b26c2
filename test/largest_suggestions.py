#!/usr/bin/env python3
"""Asks the built program for suggestions in crowded markets, and after a long history of noes."""
from seeding import (ANI, add_answers, add_groups, add_host, add_hosts, add_mergers, add_orders, areas_from,
                     large_town, seed, timed)
from server import add_member, ok


def volunteer(area, capacity):
    ok("POST", "/hosts", {"area_id": area, "address": "Jalan Mawar", "capacity": capacity}, add_member("budi"))


def short_groups():
    """No two of 5,000 short groups can merge, until a host with room volunteers."""
    seed(add_hosts(101, 5100, area=52, capacity=5),
         add_groups(101, 5100, product=2, units=5, host="n", area=52),
         add_orders(101, 5100, group="n", areas="array[52, 53]", units=5))
    assert timed("GET", "/products/2/suggestions")["items"] == []
    volunteer(53, 10_000)
    assert len(timed("GET", "/products/2/suggestions?limit=100")["items"]) == 100


def ready_and_short_groups():
    """2,500 ready groups and 2,500 short ones all accept 50 areas. Their hosts have room for two short
    groups but not for three, until a host with room volunteers."""
    units, area = "4 + n % 2 * 6", "201 + n % 50"
    seed(add_hosts(10_001, 15_000, area, capacity="8 + n % 2 * 2"),
         add_groups(10_001, 15_000, product=3, units=units, host="n", area=area),
         add_orders(10_001, 15_000, group="n", areas=areas_from(201), member="n - 10000", units=units))
    suggested = timed("GET", "/products/3/suggestions?limit=100")["items"]
    assert [each["units"] for each in suggested] == [8] * 100
    volunteer(250, 600)
    suggested = timed("GET", "/products/3/suggestions?limit=100")["items"]
    assert [each["units"] for each in suggested] == [12] * 50 + [8] * 50


def many_noes():
    """One of two groups has taken in 2,000, each by way of the next, and Ani said no to every one."""
    seed(add_host(6000, area=54),
         add_groups(30_001, 32_002, product=4, units="case when n <= 30002 then 1 else 0 end", host=6000, area=54),
         add_orders(30_001, 30_002, group="n", areas="array[54]", member=ANI),
         "update buying_group set status = 'merged', merged_into = id - 1 where id > 30002")
    assert len(ok("GET", "/products/4/suggestions")["items"]) == 1
    seed(add_mergers(30_003, 32_002, target=30_001, source="n", product=4, host=6000, area=54, status="declined"),
         add_answers(30_003, 32_002, merger="n", units=2, member=ANI, agrees=False))
    assert timed("GET", "/products/4/suggestions")["items"] == []


with large_town():
    short_groups()
    ready_and_short_groups()
    many_noes()
