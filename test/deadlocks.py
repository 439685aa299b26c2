#!/usr/bin/env python3
"""Sends each pair of some requests on the same rows at once, and fails if any two deadlock.

Postgres takes a second to notice a deadlock, and the writes that pile up behind it can get a 503.
"""
import datetime
import itertools
from concurrent.futures import ThreadPoolExecutor

from database import psql
from server import DAY, PORT, add_member, call, ok, running

NEXT_DAY = str(datetime.date.fromisoformat(DAY) + datetime.timedelta(days=1))
names = (f"name {n}" for n in itertools.count())


def slow_down_writes():
    """Each row that's written then stays locked for a while, so that any two requests overlap."""
    statements = """
        create function linger() returns trigger language plpgsql
        as 'begin perform pg_sleep(tg_argv[0]::float); return null; end'"""
    for table, seconds in [("answer", 0.01), ("buying_group", 0.01), ("host", 0.01), ("merger", 0.01),
                           ("notice_count", 0.04)]:
        statements += f"""; create trigger linger after insert or update or delete on {table}
            for each row execute function linger({seconds})"""
    psql(statements)


class Street:
    """A new area with one host, so that each pair of requests has rows of its own."""

    def __init__(self):
        self.area = ok("POST", "/areas", {"name": next(names)})["id"]
        self.host = self.add_host("hadi", 100)

    def add_host(self, name, capacity):
        entry = {"area_id": self.area, "address": "Jalan Melati", "capacity": capacity}
        return ok("POST", "/hosts", entry, add_member(name))["id"]

    def order(self, units=1, day=DAY):
        return {"units": units, "areas": [self.area], "latest_on": day}

    def open(self, member, units=1, day=DAY):
        return ok("POST", "/groups", {"offer_id": 1, "pickup_on": day, "order": self.order(units, day)}, member)["id"]

    def join(self, member, *groups):
        for group in groups:
            ok("POST", f"/groups/{group}/order", self.order(), member)

    def change_host(self, capacity):
        return "PATCH", f"/hosts/{self.host}", {"address": "Jalan Mawar", "capacity": capacity}


def merge(*groups):
    return ok("POST", "/mergers", {"group_ids": groups})["id"]


# These and `Street.change_host` return a request, as the arguments of `call`.

def say_yes(member, merger):
    return "POST", f"/mergers/{merger}/answer", {"combine": True}, member


def withdraw(member, group):
    return "DELETE", f"/groups/{group}/order", None, member


def leave(host):
    return "POST", f"/hosts/{host}/leave"


# Each of these sets up some groups in a street, and returns the requests to try on them, by name.

def two_pairs(street):
    """The first pair waits for Citra. The second has the same two other members, the other way round."""
    ani, budi, citra = map(add_member, ["ani", "budi", "citra"])
    target, source, third, fourth = map(street.open, [ani, budi, budi, ani])
    street.join(citra, target, source)
    merger = merge(target, source)

    # She has said yes before, to another total.
    psql(f"insert into answer select {merger}, max(id), 3, true from account where name = 'citra'")
    return {
        "say yes": say_yes(citra, merger),
        "withdraw from the target": withdraw(citra, target),
        "withdraw from the other": withdraw(citra, source),
        "cancel the target": ("POST", f"/groups/{target}/cancel"),
        "merge the second pair": ("POST", "/mergers", {"group_ids": [third, fourth]}),
        "change the host's entry": street.change_host(90),
        "leave": leave(street.host),
    }


def ready_target(street):
    """A merger of three groups waits for Citra. Its target is ready, and isn't the oldest."""
    ani, budi, citra, dewi = map(add_member, ["ani", "budi", "citra", "dewi"])
    oldest, ready, newest = street.open(ani), street.open(budi, 10), street.open(dewi)
    street.join(citra, oldest, newest)
    merger = merge(oldest, ready, newest)
    return {
        "say yes": say_yes(citra, merger),
        "withdraw from the oldest": withdraw(citra, oldest),
        "withdraw from the newest": withdraw(citra, newest),
        "join the ready one": ("POST", f"/groups/{ready}/order", street.order(), ani),
        "place the ready one": ("POST", f"/groups/{ready}/place"),
        "change the host's entry": street.change_host(90),
        "leave": leave(street.host),
    }


def merged_group(street):
    """A merger waits for Citra, whose withdrawal would give one of its groups a later date."""
    ani, budi, citra, dewi = map(add_member, ["ani", "budi", "citra", "dewi"])

    # That withdrawal also completes the merger. Ani hears only of that, and Budi first of the date.
    target = street.open(ani, 7)
    other_host = street.add_host("indah", 200)
    merged, source = street.open(dewi, 7), street.open(budi, 3, NEXT_DAY)
    merge(merged, source)
    street.join(citra, target, merged)
    ok(*withdraw(dewi, merged))
    apart = street.open(ani)
    street.join(budi, apart)
    merger = merge(target, merged)
    return {
        "say yes": say_yes(citra, merger),
        "withdraw from the merged one": withdraw(citra, merged),
        "cancel a group that Ani and Budi share": ("POST", f"/groups/{apart}/cancel"),
        "take away the merger's room": street.change_host(8),
        "the other host leaves": leave(other_host),
    }


def count_deadlocks():
    with open(f"server-{PORT}.log") as log:
        return log.read().count("40P01")


with running(), ThreadPoolExecutor(2) as pool:
    ok("POST", "/products", {"name": "Beras"})
    ok("POST", "/products/1/offers", {"minimum": 10, "base_price": 70000})
    slow_down_writes()

    deadlocked = []
    for prepare in [two_pairs, ready_target, merged_group]:
        for pair in itertools.combinations(prepare(Street()), 2):
            requests, before = prepare(Street()), count_deadlocks()
            statuses = list(pool.map(lambda name: call(*requests[name])[0], pair))
            assert set(statuses) <= {200, 201, 204, 404, 409} and min(statuses) < 300, (pair, statuses)
            if count_deadlocks() > before:
                deadlocked.append(pair)
    assert not deadlocked, deadlocked
