#!/usr/bin/env python3
"""Ships 20,000 batches to 300 stores in 50,000 shipments, with 20 notices in force, and times what
the desk and a delivery's screen ask for. It takes over a minute, so the gate doesn't run it.

After `stet build`, run this in an empty folder:

    PROGRAM=PROJECT/tmp/main PORT=8090 URL=http://127.0.0.1:8090 PROJECT/slow/large_shipping.py
"""
import sys
import time
from pathlib import Path

sys.dont_write_bytecode = True
sys.path.insert(0, str(Path(__file__).resolve().parent.parent / "test"))
from large_cannery import CANS_PER_BATCH, TANKS, call, in_a_crowd, publish, receive, record, sign_in, with_server

BATCHES = 20_000
STORES = 300
SHIPMENTS = 50_000
CANS_PER_SHIPMENT = BATCHES * CANS_PER_BATCH // SHIPMENTS

# Each of these batches passes its delivery on to three more in its tank.
WIDELY_USED = range(10_000, 15_000, 20)
USED_ONCE = range(1_000, 2_900, 100)


def shipped_cans(number):
    return {"first": number * CANS_PER_SHIPMENT + 1, "last": (number + 1) * CANS_PER_SHIPMENT}


def ship(number, store_ids):
    store_id = store_ids[(number + number // STORES) % STORES]
    call("shipments/record", details={"store_id": store_id, "shipped_on": "2026-12-01", "cans": shipped_cans(number)})


def tell(delivery_id, row):
    call("store_calls/record", id=delivery_id, store_id=row["id"], seen=row["ranges"], seen_withdrawal=0, note="")


def open_screen(what, exports, **arguments):
    start = time.monotonic()
    for export in exports:
        call(export, **arguments)
    seconds = time.monotonic() - start
    print(f"{what} took {seconds:.2f} s")
    assert seconds < 1, what


def run_recalls():
    sign_in()
    tank_ids = [call("tanks/add", name=f"Tank {number}") for number in range(TANKS)]
    good, bad = receive("good"), receive("bad")
    suspects = {number: receive(f"D-{number}") for number in USED_ONCE} | {number: bad for number in WIDELY_USED}
    in_a_crowd("batches", lambda n: record(n, tank_ids[n % TANKS], suspects.get(n, good)), range(BATCHES))
    store_ids = [call("stores/add", store={"name": f"Store {n}", "contact": "555-0100"}) for n in range(STORES)]
    in_a_crowd("shipments", lambda n: ship(n, store_ids), range(SHIPMENTS))
    in_a_crowd("returns", lambda n: call("returns/record", range=shipped_cans(n)), range(0, SHIPMENTS, 5))
    for delivery_id in set(suspects.values()):
        publish(delivery_id)
    rows = call("destinations/of_delivery", id=bad)["stores"]
    assert len(rows) == STORES
    in_a_crowd("calls", lambda row: tell(bad, row), rows[100:])

    # The first 400 cans of every batch with an even number are back, and that's half of those caught.
    caught = len(WIDELY_USED) * 4
    expected = {"id": bad, "to_call": 100, "shipped": caught * CANS_PER_BATCH, "back": caught // 2 * 400}
    assert expected in call("desk/progress")

    open_screen("the desk", ["desk/open_recalls", "desk/progress", "desk/latest_corrections", "tanks/list"])
    parts = ["traces", "recalls", "destinations", "store_calls"]
    open_screen("a delivery", [f"{part}/of_delivery" for part in parts] + ["notices/proposal"], id=bad)
    query = {"search": "", "filter": "", "sort": "", "page": 1, "page_size": 1_000}
    open_screen("the shipments", ["shipment_lists/list"], query=query | {"search": "Store 1"})
    open_screen("the returns", ["returns/list"], query=query)


with_server(run_recalls)
