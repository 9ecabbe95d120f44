#!/usr/bin/env python3
"""Records years of batches on the built server, recalls a delivery, and has a crowd check cans."""
import http.client
import json
import os
import subprocess
import time
import uuid
from concurrent.futures import ThreadPoolExecutor
from datetime import datetime, timedelta

BATCHES = 10_000
TANKS = 5
CANS_PER_BATCH = 1_000
BAD_BATCH = 5_000
LOGIN = {"email": "manager@example.com", "password": "a-password"}

cookie = ""


def call(export, **arguments):
    global cookie
    connection = http.client.HTTPConnection("127.0.0.1", int(os.environ["PORT"]), timeout=60)
    headers = {
        "content-type": "application/json",
        "origin": os.environ["URL"],
        "idempotency-key": str(uuid.uuid4()),
        "cookie": cookie,
    }
    connection.request("POST", f"/_calls/{export}", json.dumps(arguments), headers)
    reply = connection.getresponse()
    body = reply.read()
    connection.close()
    assert reply.status < 300, (export, reply.status, body)
    cookie = reply.getheader("set-cookie", cookie).split(";")[0]
    return json.loads(body or "null")


def sign_in():
    for _ in range(300):
        try:
            return call("account/sign_in", **LOGIN)
        except ConnectionError:
            time.sleep(0.1)
    raise SystemExit("The server didn't start.")


def receive(code):
    delivery = {"code": code, "produce": "Beans", "supplier": "A farm", "received_on": "2020-01-01"}
    return call("deliveries/add", delivery=delivery)


def first_can(number):
    return number * CANS_PER_BATCH + 1


def record(number, tank_id, delivery_id):
    """The tanks take turns, and each is cleaned before every fourth batch of its own."""
    started_at = datetime(2020, 1, 1) + timedelta(hours=3 * number)
    sheet = {
        "code": f"B-{number}",
        "product": "Cut green beans",
        "tank_id": tank_id,
        "started_at": f"{started_at.isoformat()}Z",
        "was_cleaned": number // TANKS % 4 == 0,
        "delivery_ids": [delivery_id],
        "leftover_ids": [],
        "cans": {"first": first_can(number), "last": first_can(number + 1) - 1},
    }
    call("batches/record", sheet=sheet)


def publish(delivery_id):
    wording = call("notices/wording", id=delivery_id)
    seen = call("notices/proposal", id=delivery_id)
    call("notices/publish", id=delivery_id, seen=seen, change={"was": wording, "now": wording})


def in_a_crowd(what, work, numbers):
    start = time.monotonic()
    with ThreadPoolExecutor(8) as pool:
        list(pool.map(work, numbers))
    print(f"{len(numbers)} {what} took {time.monotonic() - start:.1f} s")


def check_can(number):
    is_caught = number in range(BAD_BATCH, BAD_BATCH + 4 * TANKS, TANKS)
    expected = "recalled" if is_caught else "clear" if number < BATCHES else "unknown"
    answer = call("shoppers/check", typed=str(first_can(number)))
    assert answer["verdict"] == expected, (number, answer)


def run_recall():
    sign_in()
    tank_ids = [call("tanks/add", name=f"Tank {number}") for number in range(TANKS)]
    good, bad = receive("good"), receive("bad")
    in_a_crowd(
        "batches",
        lambda number: record(number, tank_ids[number % TANKS], bad if number == BAD_BATCH else good),
        range(BATCHES),
    )
    publish(bad)
    in_a_crowd("checks", check_can, [*range(BAD_BATCH - 200, BAD_BATCH + 200), BATCHES])
    in_a_crowd("views of the desk", lambda _: call("desk/open_recalls"), range(40))


def with_server(work):
    settings = {"ADMIN_EMAIL": LOGIN["email"], "ADMIN_PASSWORD": LOGIN["password"]}
    with open("server.log", "w") as log:
        server = subprocess.Popen([os.environ["PROGRAM"]], env=os.environ | settings, stderr=log)
        try:
            work()
        finally:
            server.terminate()
            server.wait()


if __name__ == "__main__":
    with_server(run_recall)
