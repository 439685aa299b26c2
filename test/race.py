#!/usr/bin/env python3
"""Members, hosts and a coordinator act at once, on two copies of the server."""
import collections
import random
from concurrent.futures import ThreadPoolExecutor

from server import DAY, PORT, add_member, call, ok, running

CAPACITY = 60


def act(seed, token):
    """Sends some requests, and returns their statuses and how many units the member has ordered."""
    rng, statuses, ordered = random.Random(seed), [], 0

    def send(method, path, body=None, **who):
        status, reply = call(method, path, body, port=PORT + rng.randrange(2), **who)
        statuses.append(status)
        return status < 300, reply

    for turn in range(20):
        order = {"units": rng.randint(1, 3), "areas": [1, 2], "latest_on": DAY}
        groups = send("GET", "/groups", token=token)[1]["items"]
        if groups and rng.random() < 0.5:
            done, _ = send("POST", f"/groups/{rng.choice(groups)['id']}/order", order, token=token)
        else:
            done, _ = send("POST", "/groups", {"offer_id": 1, "pickup_on": DAY, "order": order}, token=token)
        ordered += order["units"] if done else 0

        for pair in send("GET", "/products/1/suggestions?limit=1")[1]["items"]:
            send("POST", "/mergers", {"group_ids": pair["group_ids"]})
        for question in send("GET", "/questions", token=token)[1]["items"]:
            send("POST", f"/mergers/{question['merger_id']}/answer", {"combine": True}, token=token)
        if 2 <= seed < 6:
            changes = {"address": f"Jalan Melati {turn}", "capacity": rng.randint(CAPACITY // 2, CAPACITY)}
            send("PATCH", f"/hosts/{seed + 1}", changes, token=token)
        if turn == 10 and seed < 2:
            send("POST", f"/hosts/{seed + 1}/leave", token=token)
    return statuses, ordered


with running(), running(PORT + 1):
    for name in ["Tebet", "Menteng"]:
        ok("POST", "/areas", {"name": name})
    ok("POST", "/products", {"name": "Beras"})
    ok("POST", "/products/1/offers", {"minimum": 10, "base_price": 70000})
    tokens = [add_member(f"member {n}") for n in range(8)]
    for n, token in enumerate(tokens[:6]):
        ok("POST", "/hosts", {"area_id": n % 2 + 1, "address": "Jalan Melati", "capacity": CAPACITY}, token)

    with ThreadPoolExecutor(len(tokens)) as pool:
        results = list(pool.map(act, range(len(tokens)), tokens))

    statuses = collections.Counter(status for sent, _ in results for status in sent)
    print(statuses)
    assert set(statuses) <= {200, 201, 404, 409}, statuses
    assert ok("GET", "/mergers?status=done")["items"]

    hosted = collections.Counter()
    for token, (_, ordered) in zip(tokens, results):
        orders = ok("GET", "/orders?limit=100", token=token)["items"]
        assert sum(order["units"] for order in orders) == ordered
        for order in orders:
            hosted[ok("GET", f"/groups/{order['group_id']}")["host_id"]] += order["units"]
    assert hosted[1] == hosted[2] == 0, hosted
    capacities = {host["id"]: host["capacity"] for host in ok("GET", "/hosts")["items"]}
    assert all(units <= capacities[host] for host, units in hosted.items() if host), (hosted, capacities)
