#!/usr/bin/env python3
"""Has a member withdraw from the largest group, which gives the rest a new date, and then join it again."""
from database import count
from seeding import add_largest_group, large_town, seed, timed
from server import DAY

with large_town() as ani:
    seed(add_largest_group(1, host=101))
    timed("DELETE", "/groups/1/order", token=ani)
    assert count(f"buying_group where pickup_on = date '{DAY}' + 500") == 1
    assert count("notice where kind = 'new_date'") == 9999

    order = {"units": 1, "areas": [1], "latest_on": "9999-12-31"}
    assert timed("POST", "/groups/1/order", order, token=ani)["units"] == 10_000
