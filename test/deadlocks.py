#!/usr/bin/env python3
"""Sends each pair of some requests on the same rows at once, and fails if any two deadlock.

Postgres takes a second to notice a deadlock, and the writes that pile up behind it can get a 503.
"""
import datetime
import itertools
import os
import subprocess
from concurrent.futures import ThreadPoolExecutor

from server import DAY, PORT, add_member, call, ok, running

names = (f"name {n}" for n in itertools.count())


def psql(statements):
    subprocess.run(["psql", os.environ["DATABASE_URL"], "-q1", "-c", statements], check=True)


def slow_down_writes():
    """Each row that's written then stays locked for a while, so that any two requests overlap."""
    statements = """
        create function linger() returns trigger language plpgsql
        as 'begin perform pg_sleep(tg_argv[0]::float); return null; end'"""
    for table, seconds in [("answer", 0.01), ("buying_group", 0.01), ("host", 0.01), ("merger", 0.01),
                           ("notice_count", 0.04)]:
        statements += f"""; create trigger linger after insert or update or delete on {table}
            for each row execute function linger({seconds})"""
    psql(statements)


def set_up():
    """Makes four groups at a new host's, and returns some requests on them, by name."""
    ani, budi, citra = map(add_member, ["ani", "budi", "citra"])
    area = ok("POST", "/areas", {"name": next(names)})["id"]
    volunteer = {"area_id": area, "address": "Jalan Melati", "capacity": 100}
    host = ok("POST", "/hosts", volunteer, add_member("hadi"))["id"]
    order = {"units": 1, "areas": [area], "latest_on": DAY}
    new = {"offer_id": 1, "pickup_on": DAY, "order": order}

    # The first pair waits for Citra. The second has the same two other members, the other way round.
    older, newer, third, fourth = [ok("POST", "/groups", new, who)["id"] for who in [ani, budi, budi, ani]]
    for group in [older, newer]:
        ok("POST", f"/groups/{group}/order", order, citra)
    merger = ok("POST", "/mergers", {"group_ids": [older, newer]})["id"]

    # She has said yes before, to another total.
    psql(f"insert into answer select {merger}, max(id), 3, true from account where name = 'citra'")
    return {
        "say yes": ("POST", f"/mergers/{merger}/answer", {"combine": True}, citra),
        "withdraw from the older": ("DELETE", f"/groups/{older}/order", None, citra),
        "withdraw from the newer": ("DELETE", f"/groups/{newer}/order", None, citra),
        "cancel the older": ("POST", f"/groups/{older}/cancel"),
        "merge the others": ("POST", "/mergers", {"group_ids": [third, fourth]}),
        "change the host's entry": ("PATCH", f"/hosts/{host}", {"address": "Jalan Mawar", "capacity": 90}),
        "leave": ("POST", f"/hosts/{host}/leave"),
    }


def set_up_ready():
    """The same for a merger of three groups, whose target is ready and isn't the oldest."""
    ani, citra = map(add_member, ["ani", "citra"])
    area = ok("POST", "/areas", {"name": next(names)})["id"]
    volunteer = {"area_id": area, "address": "Jalan Melati", "capacity": 100}
    host = ok("POST", "/hosts", volunteer, add_member("hadi"))["id"]
    order = {"units": 1, "areas": [area], "latest_on": DAY}
    oldest, ready, newest = [
        ok("POST", "/groups", {"offer_id": 1, "pickup_on": DAY, "order": {**order, "units": units}}, who)["id"]
        for who, units in [(ani, 1), (add_member("budi"), 10), (add_member("dewi"), 1)]]
    for group in [oldest, newest]:
        ok("POST", f"/groups/{group}/order", order, citra)
    merger = ok("POST", "/mergers", {"group_ids": [oldest, ready, newest]})["id"]
    return {
        "say yes": ("POST", f"/mergers/{merger}/answer", {"combine": True}, citra),
        "withdraw from the oldest": ("DELETE", f"/groups/{oldest}/order", None, citra),
        "withdraw from the newest": ("DELETE", f"/groups/{newest}/order", None, citra),
        "join the ready one": ("POST", f"/groups/{ready}/order", order, ani),
        "place the ready one": ("POST", f"/groups/{ready}/place"),
        "change the host's entry": ("PATCH", f"/hosts/{host}", {"address": "Jalan Mawar", "capacity": 90}),
        "leave": ("POST", f"/hosts/{host}/leave"),
    }


def set_up_merged():
    """The same for a waiting merger with a merged group, which Citra's withdrawal gives a later date."""
    ani, budi, citra, dewi = map(add_member, ["ani", "budi", "citra", "dewi"])
    area = ok("POST", "/areas", {"name": next(names)})["id"]
    volunteer = {"area_id": area, "address": "Jalan Melati", "capacity": 100}
    host = ok("POST", "/hosts", volunteer, add_member("hadi"))["id"]
    later = str(datetime.date.fromisoformat(DAY) + datetime.timedelta(days=1))

    def order(units, day):
        return {"units": units, "areas": [area], "latest_on": day}

    def open_group(who, units, day):
        return ok("POST", "/groups", {"offer_id": 1, "pickup_on": day, "order": order(units, day)}, who)["id"]

    # That withdrawal also completes the merger. Ani hears only of that, and Budi first of the date.
    target = open_group(ani, 7, DAY)
    other = ok("POST", "/hosts", {**volunteer, "capacity": 200}, add_member("indah"))["id"]
    merged, source = open_group(dewi, 7, DAY), open_group(budi, 3, later)
    ok("POST", "/mergers", {"group_ids": [merged, source]})
    for group in [target, merged]:
        ok("POST", f"/groups/{group}/order", order(1, DAY), citra)
    ok("DELETE", f"/groups/{merged}/order", None, dewi)
    apart = open_group(ani, 1, DAY)
    ok("POST", f"/groups/{apart}/order", order(1, DAY), budi)
    merger = ok("POST", "/mergers", {"group_ids": [target, merged]})["id"]
    return {
        "say yes": ("POST", f"/mergers/{merger}/answer", {"combine": True}, citra),
        "withdraw from the merged one": ("DELETE", f"/groups/{merged}/order", None, citra),
        "cancel a group that Ani and Budi share": ("POST", f"/groups/{apart}/cancel"),
        "take away the merger's room": ("PATCH", f"/hosts/{host}", {"address": "Jalan Mawar", "capacity": 8}),
        "the other host leaves": ("POST", f"/hosts/{other}/leave"),
    }


def count_deadlocks():
    with open(f"server-{PORT}.log") as log:
        return log.read().count("40P01")


with running(), ThreadPoolExecutor(2) as pool:
    ok("POST", "/products", {"name": "Beras"})
    ok("POST", "/products/1/offers", {"minimum": 10, "base_price": 70000})
    slow_down_writes()

    deadlocked = []
    for prepare in [set_up, set_up_ready, set_up_merged]:
        for pair in itertools.combinations(prepare(), 2):
            requests, before = prepare(), count_deadlocks()
            statuses = list(pool.map(lambda name: call(*requests[name])[0], pair))
            assert set(statuses) <= {200, 201, 204, 404, 409} and min(statuses) < 300, (pair, statuses)
            if count_deadlocks() > before:
                deadlocked.append(pair)
    assert not deadlocked, deadlocked
