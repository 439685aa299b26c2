#!/usr/bin/env python3
"""Sends the changes to a host's entry that reach the most orders and mergers through the built program."""
from database import count
from seeding import (add_groups, add_host, add_hosts, add_largest_group, add_mergers, add_orders, areas_from,
                     large_town, seed, timed)
from server import call


def move(host, letter, **changes):
    """Gives the longest address to a host who has 10,000 orders, and checks that each gets one notice."""
    told = "notice where kind = 'new_address'"
    before = count(told)
    entry = timed("PATCH", f"/hosts/{host}", {"address": letter * 500, **changes})
    assert count(told) == before + 10_000
    return entry


def move_full_host(host):
    assert call("PATCH", f"/hosts/{host}", {"capacity": 9999})[0] == 409
    assert move(host, "é")["capacity"] == 10_000


def address_of_one_large_group():
    """Its members are told while it's placed, and after the delivery too, when it takes no room."""
    seed(add_largest_group(1, host=101), "update buying_group set status = 'placed' where id = 1")
    move_full_host(101)
    seed("update buying_group set status = 'delivered' where id = 1")
    move(101, "è", capacity=1)


def address_of_many_groups():
    seed(add_host(102, area=1),
         add_groups(10_001, 20_000, product=3, units=1, host=102, area=1),
         add_orders(10_001, 20_000, group="n", areas=areas_from(1), member="n - 9998"))
    move_full_host(102)


def capacity_for_many_mergers():
    """5,000 mergers each wait to bring a host one more unit, until there's no room for that."""
    seed(add_hosts(103, 104, area=53),
         add_groups(20_001, 30_000, product=3, units=1, host="103 + n % 2", area=53),
         add_orders(20_001, 30_000, group="n", areas="array[53]", member="2 + (n - 20001) / 2"),
         add_mergers(1, 5000, "19999 + 2 * n", "20000 + 2 * n", product=3, host=103, area=53, status="asking"))
    for capacity, outdated in [(5001, 0), (5000, 5000)]:
        timed("PATCH", "/hosts/103", {"capacity": capacity})
        assert count("merger where status = 'outdated' and reason = 'no_room'") == outdated


with large_town():
    address_of_one_large_group()
    address_of_many_groups()
    capacity_for_many_mergers()
