#!/usr/bin/env python3
"""Fills one queue of the built server with 4,000 cases, and checks it against a count made here."""
import json
import os
import random
import re
import subprocess
import time
import urllib.request
import uuid
from collections import Counter
from concurrent.futures import ThreadPoolExecutor
from datetime import date, timedelta
from pathlib import Path

APPLICANTS, CASES_EACH, WEEKS = 200, 20, 150
PASSWORD = "a-long-enough-password"
LOG = Path("server.log")


def new_client():
    opener = urllib.request.build_opener(
        urllib.request.ProxyHandler({}), urllib.request.HTTPCookieProcessor()
    )

    def call(export, **arguments):
        headers = {"content-type": "application/json", "idempotency-key": str(uuid.uuid4())}
        address = f"{os.environ['URL']}/_calls/{export}"
        request = urllib.request.Request(address, json.dumps(arguments).encode(), headers)
        with opener.open(request, timeout=60) as reply:
            return json.loads(reply.read() or "null")

    return call


def wait_for_log(pattern):
    deadline = time.monotonic() + 60
    while not (found := re.search(pattern, LOG.read_text(), re.DOTALL)):
        assert time.monotonic() < deadline, f"the server never logged {pattern}"
        time.sleep(0.01)
    return found


def join(number):
    call, email = new_client(), f"p{number}@example.com"
    call("account/join", name="Someone", email=email, password=PASSWORD)
    code = wait_for_log(re.escape(email) + r".*?mail: +(\w{4}-\w{4}-\w{4})")[1]
    call("account/join", name="Someone", email=email, password=PASSWORD, code=code)
    return call


def add_cases(call, seed, permit_id):
    """Returns each case's Monday, and whether it's decided."""
    draw, today, added = random.Random(seed), date.today(), []
    for weeks_ago in draw.sample(range(1, WEEKS), CASES_EACH):
        monday = today - timedelta(days=today.weekday(), weeks=weeks_ago)
        filed = monday + timedelta(draw.randrange(7))
        heard = filed + timedelta(draw.randrange(150, 250))
        details = {"filed": str(filed), "decided": str(heard) if heard < today else None}
        call("cases/add", permit_id=permit_id, details=details)
        added.append((monday, heard < today))
    return added


def check(queue, cases, disputed):
    counts, mondays = Counter(cases), sorted({monday for monday, _ in cases})
    expected = [(monday, counts[monday, True], counts[monday, False]) for monday in mondays]
    shown = [(monday_of(pile["week"]), pile["decided"], pile["waiting"]) for pile in queue["piles"]]
    assert shown == expected
    reached = [day for day, done, left in expected if done + left >= 3 and done > (done + left) / 2]
    assert monday_of(queue["front"]) == max(set(reached) - {monday_of(week) for week in disputed})
    assert queue["disputed"] == disputed


def monday_of(week):
    return date(1969, 12, 29) + timedelta(weeks=week)


def fill_and_check():
    admin = new_client()
    admin("account/sign_in", email="admin@example.com", password=PASSWORD)
    permit_id = admin("permits/add", details={"office": "Town hall", "name": "Work"})
    people = [join(number) for number in range(APPLICANTS)]
    with ThreadPoolExecutor(4) as pool:
        cases = sum(pool.map(lambda n: add_cases(people[n], n, permit_id), range(APPLICANTS)), [])

    queue = read_and_check(admin, permit_id, cases, disputed=[])
    disputed = [pile["week"] for pile in queue["piles"][10:]]
    for week in reversed(disputed):
        admin("disputes/mark", permit_id=permit_id, week=week)
    read_and_check(admin, permit_id, cases, disputed)
    for week in disputed:
        admin("disputes/lift", permit_id=permit_id, week=week)
    read_and_check(admin, permit_id, cases, disputed=[])


def read_and_check(admin, permit_id, cases, disputed):
    started = time.monotonic()
    queue = new_client()("queues/one", permit_id=permit_id)
    skipped = admin("case_lists/list", permit_id=permit_id, which="skipped")
    print(f"Reading {len(cases)} cases took {(time.monotonic() - started) * 1000:.0f} ms.")
    check(queue, cases, disputed)
    front = monday_of(queue["front"])
    assert len(skipped) == sum(monday < front and not is_decided for monday, is_decided in cases)
    return queue


settings = {"ADMIN_EMAIL": "admin@example.com", "ADMIN_PASSWORD": PASSWORD, "SMTP": "log"}
with LOG.open("w") as log:
    program = os.environ["PROGRAM"]
    server = subprocess.Popen(program, env=os.environ | settings, stdout=log, stderr=log)
    try:
        wait_for_log("ready")
        fill_and_check()
    finally:
        server.terminate()
        server.wait()
