#!/usr/bin/env python3
"""Fills the built server to its quotas of clocks and of gaps at once, and checks that it still
answers every kind of request. It takes about ten minutes:

    stet build && PROGRAM=tmp/main PORT=7000 slow/fullest.py"""
import sys
import tempfile
from concurrent.futures import ThreadPoolExecutor
from itertools import islice
from pathlib import Path

sys.dont_write_bytecode = True
sys.path.insert(0, str(Path(__file__).parent.parent / "test"))
from harness import (
    CUTOFF, NEXT_CUTOFF, add_clock, fetch_aside, fetch_period, new_token, punch, running_server,
    settle, sign_in_clerk, sign_in_clock, unsettle,
)

NAMES = [f"{i:064}" for i in range(10_000)]


def evens(name):
    """These leave 1,000 gaps. Each clock has its own worker, so none is a duplicate."""
    return [punch(2 * i, worker=str(int(name))) for i in range(1, 1_001)]


def add_clock_with_gaps(name):
    clock = add_clock(sign_in_clerk(), name)
    clock.expect("acknowledged", type="upload", punches=evens(name))


def retire(name):
    sign_in_clerk().expect("status", type="retire", clock=name, reason="\x01" * 200)


def for_each_clock(action):
    with ThreadPoolExecutor(8) as pool:
        list(pool.map(action, NAMES))


with tempfile.TemporaryDirectory() as data, running_server(data) as server:
    for_each_clock(add_clock_with_gaps)
    clerk, first = sign_in_clerk(), NAMES[0]
    assert clerk.ask(type="register", clock="one-more") == {"error": "too_many_clocks"}
    holdouts = [{"clock": name, "reason": "missing"} for name in NAMES]
    assert clerk.ask(type="close", cutoff=CUTOFF) == {"error": "held_up", "clocks": holdouts}

    token = new_token(clerk, first)
    clock = sign_in_clock(first, token)
    clock.expect("acknowledged", type="upload", punches=evens(first))
    assert clock.expect("status", type="status")["first_missing"] == 1
    assert clock.ask(type="confirm", through=CUTOFF, last_number=2_000)["error"] == "missing"
    assert clock.ask(type="upload", punches=[punch(2, worker="bo")])["error"] == "conflict"
    assert "conflict" not in clerk.expect("status", type="end_conflict", clock=first, number=2)

    for_each_clock(retire)
    server.kill()
    server.start()
    clerk = sign_in_clerk()
    assert [c["clock"] for c in clerk.expect("clocks", type="clocks")["clocks"]] == NAMES
    assert clerk.expect("closed", type="close", cutoff=CUTOFF)["closed_without"] == NAMES
    assert len(clerk.expect("periods", type="periods")["periods"]) == 1

    # Every clock has punches at the same times, so the earliest comes from each.
    earliest = min(each["at"] for each in evens(first))
    expected = [{"clock": n, **each} for n in NAMES for each in evens(n) if each["at"] == earliest]
    assert list(islice(fetch_period(clerk), len(expected))) == expected

    clock = sign_in_clock(first, token)
    clock.expect("acknowledged", type="upload", punches=[punch(1)])
    assert [p["number"] for p in fetch_aside(clerk)] == [1]
    assert settle(clerk, [1], "dismiss")["type"] == "settled"
    assert unsettle(clerk, [1])["type"] == "unsettled"
    assert settle(clerk, [1], second=True)["type"] == "settled"
    assert "unsettled" not in clerk.expect("closed", type="close", cutoff=NEXT_CUTOFF)
    assert [p["number"] for p in fetch_period(clerk, NEXT_CUTOFF)] == [1]
