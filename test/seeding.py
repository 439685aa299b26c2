"""Helps the largest_ scripts to set up large groups, and to time requests on them."""
import contextlib
import time

from database import psql
from server import DAY, add_member, ok, running

ANI = 2  # her account's id
PRICE = 1_000_000_000


@contextlib.contextmanager
def large_town():
    """Runs the server with 250 areas, and members 2 to 15,002. Yields the token of Ani, who is the first.

    Products 1 to 4 each have one offer, with the same id. The first has a minimum of 10,000, and the others of 10.
    """
    with running():
        for product, minimum in [(1, 10_000), (2, 10), (3, 10), (4, 10)]:
            ok("POST", "/products", {"name": f"product {product}"})
            ok("POST", f"/products/{product}/offers", {"minimum": minimum, "base_price": PRICE})
        ani = add_member("ani")
        seed("""
            insert into account (name, role) select 'member', 'member' from generate_series(1, 15000);
            insert into area (name) select n::text from generate_series(1, 250) n""")
        yield ani


def seed(*statements):
    """Adds rows directly, since so many requests would take minutes."""
    add_pledges = """
        insert into pledge (group_id, member_id, units, areas, latest_on)
        select * from member_order where group_id not in (select distinct group_id from pledge)"""
    psql("; ".join([*statements, add_pledges, "analyze host, buying_group, member_order, pledge"]))


def timed(method, path, body=None, **who):
    began = time.monotonic()
    reply = ok(method, path, body, **who)
    print(f"{time.monotonic() - began:6.2f} s  {method} {path}", flush=True)
    return reply


# The rest return SQL for `seed`. Those that take `first` and `last` add a row for each n in that range,
# and their other arguments are expressions that may use n.

def areas_from(lowest):
    """The most areas that an order can accept, which is 50."""
    return f"array(select generate_series({lowest}, {lowest} + 49))"


def add_hosts(first, last, area, capacity=10_000, member="n"):
    """n is the host's id. Begin above 100, to leave some for those who volunteer by a request."""
    return f"""
        insert into host (id, member_id, area_id, address, capacity)
        select n, {member}, {area}, 'Jalan Melati', {capacity} from generate_series({first}, {last}) n"""


def add_host(host, area, capacity=10_000):
    return add_hosts(host, host, area, capacity)


def add_groups(first, last, product, units, host, area):
    """n is the group's id."""
    return f"""
        insert into buying_group (id, product_id, offer_id, pickup_on, host_id, area_id, units, unit_price)
        select n, {product}, {product}, '{DAY}', {host}, {area}, {units}, {PRICE}
        from generate_series({first}, {last}) n"""


def add_orders(first, last, group, areas, member="n", units=1, days_to_spare=0):
    return f"""
        insert into member_order
        select {group}, {member}, {units}, {areas}, date '{DAY}' + {days_to_spare}
        from generate_series({first}, {last}) n"""


def add_mergers(first, last, target, source, product, host, area, status):
    """n is the merger's id."""
    return f"""
        insert into merger (id, first_id, second_id, offer_id, unit_price, pickup_on, host_id, area_id, status)
        select n, {target}, {source}, {product}, {PRICE}, '{DAY}', {host}, {area}, '{status}'
        from generate_series({first}, {last}) n;
        insert into merger_group select n, unnest(array[{target}, {source}]) from generate_series({first}, {last}) n"""


def add_answers(first, last, merger, units, member="n", agrees=True):
    return f"insert into answer select {merger}, {member}, {units}, {agrees} from generate_series({first}, {last}) n"


def add_largest_group(group, host):
    """Ani and 9,999 others fill a new host in area 1, and each accepts 50 areas. The group has 1,000 former
    dates, on the days after its own. Its last member can wait for 500 of those, and the others for all."""
    return "; ".join([
        add_host(host, area=1),
        add_groups(group, group, product=1, units=10_000, host=host, area=1),
        f"""update buying_group set former_dates = array(select date '{DAY}' + n from generate_series(1, 1000) n)
            where id = {group}""",
        add_orders(ANI, 10_001, group, areas_from(1), days_to_spare="case when n = 10001 then 500 else 1000 end"),
    ])
