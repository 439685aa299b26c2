"""Helps a script to set up large groups, and to time requests on them."""
import time

from database import psql
from server import DAY, ok


def seed(statements):
    """Adds rows directly, since so many requests would take minutes."""
    add_pledges = """
        insert into pledge (group_id, member_id, units, areas, latest_on)
        select * from member_order where group_id not in (select distinct group_id from pledge)"""
    analyze = "analyze host, buying_group, member_order, pledge"
    psql(f"{statements}; {add_pledges}; {analyze}")


def timed(method, path, body=None, **who):
    began = time.monotonic()
    reply = ok(method, path, body, **who)
    print(f"{time.monotonic() - began:6.2f} s  {method} {path}", flush=True)
    return reply


def add_groups(first, last, product, units, host, area):
    """`host` and `area` are expressions, in which n is the group's id."""
    return f"""
        insert into buying_group (id, product_id, offer_id, pickup_on, host_id, area_id, units, unit_price)
        select n, {product}, {product}, '{DAY}', {host}, {area}, {units}, 1000000000
        from generate_series({first}, {last}) n"""
