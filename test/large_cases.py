#!/usr/bin/env python3
"""Checks the largest cases on the built server, with 20,000 batches and 20 notices in force. Each
batch has one can, so that the answers are as long as they can be."""
import sys
import time
from datetime import datetime, timedelta

sys.dont_write_bytecode = True
from large_cannery import call, in_a_crowd, publish, receive, sign_in, with_server

BATCHES = 20_000
NOTICES = 20
RECALLED = range(2, 10_001, 2)


def product(can):
    return f"Product {BATCHES - can:05}"


def record(can, tank_id, delivery_ids):
    sheet = {
        "code": f"B-{can}",
        "product": product(can) if can > RECALLED[-1] else "Cut green beans",
        "tank_id": tank_id,
        "started_at": f"{(datetime(2020, 1, 1) + timedelta(hours=can)).isoformat()}Z",
        "was_cleaned": True,
        "delivery_ids": delivery_ids,
        "leftover_ids": [],
        "cans": {"first": can, "last": can},
    }
    call("batches/record", sheet=sheet)


def check_case(first, last):
    start = time.monotonic()
    answer = call("shoppers/check_case", first=str(first), last=str(last))
    seconds = time.monotonic() - start
    print(f"checking {first} to {last} took {seconds:.2f} s")
    assert seconds < 1
    return answer


def run_checks():
    sign_in()
    tank_id, good = call("tanks/add", name="Tank"), receive("good")
    suspects = [receive(f"D-{number}") for number in range(NOTICES)]
    cans = range(1, BATCHES + 1)
    in_a_crowd("batches", lambda can: record(can, tank_id, suspects if can in RECALLED else [good]), cans)
    for delivery_id in suspects:
        publish(delivery_id)

    answer = check_case(1, 10_000)
    assert answer["recalled"] == {"ranges": [{"first": can, "last": can} for can in RECALLED], "count": 5_000}
    assert sorted(notice["id"] for notice in answer["notices"]) == sorted(suspects)

    answer = check_case(10_001, 20_000)
    assert answer["is_clear"] and answer["products"] == [product(can) for can in range(20_000, 10_000, -1)]


if __name__ == "__main__":
    with_server(run_checks)
