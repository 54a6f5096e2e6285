#!/usr/bin/env python3
"""Fills one queue of the built server with 4,000 cases, and checks it against a count made here."""
import random
import time
from collections import Counter
from concurrent.futures import ThreadPoolExecutor
from datetime import date, datetime, timedelta, timezone
from statistics import median_low

from built_server import join, new_client, play, sign_in

APPLICANTS, CASES_EACH, WEEKS = 200, 20, 150


def add_cases(call, seed, permit_id):
    """Returns each case's Monday, and whether it's decided."""
    draw, today, added = random.Random(seed), date.today(), []
    for weeks_ago in draw.sample(range(1, WEEKS), CASES_EACH):
        monday = today - timedelta(days=today.weekday(), weeks=weeks_ago)
        filed = monday + timedelta(draw.randrange(7))
        heard = filed + timedelta(draw.randrange(150, 250))
        details = {"filed": str(filed), "decided": str(heard) if heard < today else None}
        call("cases/add", permit_id=permit_id, details=details)
        added.append((monday, heard < today))
    return added


def check(queue, cases, disputed):
    counts, mondays = Counter(cases), sorted({monday for monday, _ in cases})
    expected = [(monday, counts[monday, True], counts[monday, False]) for monday in mondays]
    shown = [(monday_of(pile["week"]), pile["decided"], pile["waiting"]) for pile in queue["piles"]]
    assert shown == expected
    reached = [day for day, done, left in expected if done + left >= 3 and done > (done + left) / 2]
    assert monday_of(queue["front"]) == max(set(reached) - {monday_of(week) for week in disputed})
    assert queue["disputed"] == disputed


def monday_of(week):
    return date(1969, 12, 29) + timedelta(weeks=week)


def fill_and_check():
    admin = sign_in("admin")
    permit_id = admin("permits/add", details={"office": "Town hall", "name": "Work"})
    people = [join(f"p{number}") for number in range(APPLICANTS)]
    with ThreadPoolExecutor(4) as pool:
        cases = sum(pool.map(lambda n: add_cases(people[n], n, permit_id), range(APPLICANTS)), [])

    queue = read_and_check(admin, permit_id, cases, disputed=[])
    disputed = [pile["week"] for pile in queue["piles"][10:]]
    for week in reversed(disputed):
        admin("disputes/mark", permit_id=permit_id, week=week)
    read_and_check(admin, permit_id, cases, disputed)
    for week in disputed:
        admin("disputes/lift", permit_id=permit_id, week=week)
    read_and_check(admin, permit_id, cases, disputed=[])
    check_moves(admin, permit_id, people, cases)
    check_tracks(admin, permit_id, people, cases)


def move_cases(people, permit_id):
    def move_own(call):
        for mine in call("my_cases/list"):
            call("cases/move", id=mine["case"]["id"], permit_id=permit_id)

    with ThreadPoolExecutor(4) as pool:
        list(pool.map(move_own, people))


def check_moves(admin, permit_id, people, cases):
    """Moves the cases of half of the people to another permit, and back."""
    other_id = admin("permits/add", details={"office": "University", "name": "Study"})
    half, started = APPLICANTS // 2, time.monotonic()
    move_cases(people[:half], other_id)
    print(f"Moving {half * CASES_EACH} cases took {time.monotonic() - started:.1f} s.")
    read_and_check(admin, other_id, cases[: half * CASES_EACH], disputed=[])
    read_and_check(admin, permit_id, cases[half * CASES_EACH :], disputed=[])
    move_cases(people[:half], permit_id)
    read_and_check(admin, permit_id, cases, disputed=[])


def leave_the_line(call, news):
    """Gives all of a person's cases these days, on their filing day. Returns their recent waits."""
    waits, today = [], datetime.now(timezone.utc).date()
    for mine in call("my_cases/list"):
        case_id, details = mine["case"]["id"], mine["case"]["details"]
        if "decided" not in details:
            for kind in news:
                call("cases/record_news", id=case_id, news=kind, day=details["filed"])
            continue

        changed = details | {"track_days": dict.fromkeys(news, details["filed"])}
        call("cases/correct", id=case_id, change={"was": details, "now": changed})
        filed, decided = (date.fromisoformat(details[day]) for day in ["filed", "decided"])
        if (today - decided).days <= 60:
            waits.append((decided - filed).days)
    return waits


def check_tracks(admin, permit_id, people, cases):
    """Fast-tracks the first third of the people, and puts the next on the papers track."""
    third, began_on = APPLICANTS // 3, datetime.now(timezone.utc).date()
    fast = sum((leave_the_line(call, ["fast_tracked"]) for call in people[:third]), [])
    papers = sum((leave_the_line(call, ["asked", "sent"]) for call in people[third : 2 * third]), [])

    moved = third * CASES_EACH
    queue = read_and_check(admin, permit_id, cases[moved:], disputed=[], first_ordinary=moved)
    assert sum(pile["fast_tracked"] for pile in queue["piles"]) == moved

    # If midnight has passed, the server has a different sixty days.
    if datetime.now(timezone.utc).date() == began_on:
        for name, waits in [("fast_wait", fast), ("papers_wait", papers)]:
            assert queue[name] == {"days": median_low(waits), "decision_count": len(waits)}


def read_and_check(admin, permit_id, cases, disputed, first_ordinary=0):
    started = time.monotonic()
    queue = new_client()("queues/one", permit_id=permit_id)
    skipped = admin("case_lists/list", permit_id=permit_id, which="skipped")
    print(f"Reading the queue took {(time.monotonic() - started) * 1000:.0f} ms.")
    check(queue, cases, disputed)
    front = monday_of(queue["front"])
    ordinary = cases[first_ordinary:]
    assert len(skipped) == sum(monday < front and not is_decided for monday, is_decided in ordinary)
    return queue


play(fill_and_check)
