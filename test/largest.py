#!/usr/bin/env python3
"""Runs the built server on the largest requests and replies that the limits allow."""
from concurrent.futures import ThreadPoolExecutor

from harness import (
    CUTOFF, NEXT_CUTOFF, PUNCHES, add_clock, fetch_aside, fetch_period, punch, running_server,
    settle, sign_in_clerk, unsettle,
)

# Control characters have the longest escapes in JSON.
LONGEST_WORKER = "\x01" * 128
LONGEST_REMARK = "\x01" * 200


def like_punches(numbers):
    """They differ in nothing but their numbers."""
    return [{**punch(1, LONGEST_WORKER), "number": number} for number in numbers]


def upload_in_batches(clock, punches):
    for first in range(0, len(punches), 1_000):
        clock.expect("acknowledged", type="upload", punches=punches[first : first + 1_000])


def largest_uploads():
    with running_server("uploads"):
        clerk, name = sign_in_clerk(), "n" * 64
        clock = add_clock(clerk, name)

        # A full frame, with the most punches, the longest escapes and the most gaps.
        batch = [punch(10_000 * i, LONGEST_WORKER) for i in range(1, 1_001)]
        clock.expect("acknowledged", type="upload", punches=batch, pad_to=1 << 20)
        assert clock.ask(type="upload", punches=[punch(5)]) == {"error": "too_many_gaps"}
        assert clock.ask(type="upload", punches=batch + batch[:1])["error"] == "malformed"

        clerk.expect("status", type="retire", clock=name, reason="it skips numbers")
        clerk.expect("closed", type="close", cutoff=CUTOFF)
        assert sorted(p["number"] for p in fetch_period(clerk)) == [p["number"] for p in batch]


def largest_duplicates():
    with running_server("duplicates"):
        clerk = sign_in_clerk()
        gate = add_clock(clerk, "gate")
        yard = add_clock(clerk, "yard")

        # The search for another clock's punch has to get past any number of a clock's own.
        alike = like_punches(range(1, 10 * PUNCHES + 1))
        upload_in_batches(gate, alike)
        assert fetch_aside(clerk) == []

        clashing = alike[:999] + [punch(999)]
        assert yard.ask(type="upload", punches=clashing) == {"error": "conflict", "number": 999}
        clerk.expect("status", type="end_conflict", clock="yard", number=999)
        yard.expect("acknowledged", type="upload", punches=alike[:1_000], pad_to=1 << 20)
        aside = fetch_aside(clerk)
        assert [p["aside"]["reason"] for p in aside] == ["duplicate"] * 1_000


def largest_settlements():
    with running_server("settlements") as server:
        clerk, names = sign_in_clerk(), ["g" * 64, "y" * 64]
        clerk.expect("closed", type="close", cutoff=CUTOFF)

        # The search for a copy that's paid has to get past the clock's own, and all that aren't.
        numbers = range(1, PUNCHES + 1)
        for name in names:
            upload_in_batches(add_clock(clerk, name), like_punches(numbers))
            clerk.expect("status", type="retire", clock=name, reason="it repeats itself")

        note = LONGEST_REMARK
        refusal = settle(clerk, [*range(1, 1_000), PUNCHES + 1], note=note)
        assert refusal == {"error": "duplicate", "position": PUNCHES + 1}
        for action in ["carry", "dismiss"]:
            for _ in range(PUNCHES // 1_000):
                page = fetch_aside(clerk, unsettled=True)
                reply = settle(clerk, [p["aside"]["position"] for p in page], action, note)
                assert len(reply["punches"]) == 1_000

        server.kill()
        server.start()
        clerk, cutoff = sign_in_clerk(), NEXT_CUTOFF
        assert "unsettled" not in clerk.expect("closed", type="close", cutoff=cutoff)
        paid = ((p["number"], p["aside"]["settled"]) for p in fetch_period(clerk, cutoff))
        assert [n for n, s in paid if (s["note"], s["period"]) == (note, cutoff)] == list(numbers)
        assert list(fetch_period(clerk)) == []


def largest_take_backs():
    """Each punch ends with three records, all as long as they can be."""
    with running_server("take-backs") as server:
        clerk, name, note = sign_in_clerk(), "n" * 64, LONGEST_REMARK
        clerk.expect("closed", type="close", cutoff=CUTOFF)
        clock = add_clock(clerk, name)
        positions = range(1, 1_001)
        clock.expect("acknowledged", type="upload", punches=like_punches(positions))
        clerk.expect("status", type="retire", clock=name, reason="it repeats itself")

        first = [p["aside"]["settled"] for p in settle(clerk, positions, note=note)["punches"]]
        unsettled = unsettle(clerk, positions, note)["punches"]
        records = [p["aside"]["taken_back"] for p in unsettled]
        assert len(first) == 1_000 and [record["was"] for record in records] == first

        server.kill()
        server.start()
        clerk, cutoff = sign_in_clerk(), NEXT_CUTOFF
        assert fetch_aside(clerk, unsettled=True) == unsettled
        assert settle(clerk, positions, note=note) == {"error": "stale", "position": 1}
        assert settle(clerk, positions, note=note, second=True)["type"] == "settled"
        assert unsettle(clerk, positions, note) == {"error": "final", "position": 1}
        clerk.expect("closed", type="close", cutoff=cutoff)
        paid = list(fetch_period(clerk, cutoff))
        assert [p["aside"]["taken_back"] for p in paid] == records
        assert fetch_aside(clerk) == paid


def most_clocks():
    names = [f"{i:064}" for i in range(10_000)]

    def for_each_clock(action):
        def work(first):
            clerk = sign_in_clerk()
            for name in names[first::50]:
                action(clerk, name)

        with ThreadPoolExecutor(50) as pool:
            list(pool.map(work, range(50)))

    # With the longest escapes here and in the reason below, each status is as long as it can be.
    last, at = 10_000_000, "2020-02-01T08:00:00.000001Z"
    disputed = {**punch(last, LONGEST_WORKER), "at": at}

    def add_clock_in_conflict(clerk, name):
        clock = add_clock(clerk, name)
        clock.expect("confirmed", type="confirm", through=at, last_number=0)
        clock.expect("acknowledged", type="upload", punches=[punch(last, worker=name)])
        assert clock.ask(type="upload", punches=[disputed])["error"] == "conflict"

    with running_server("clocks"):
        for_each_clock(add_clock_in_conflict)
        clerk = sign_in_clerk()
        assert clerk.ask(type="register", clock="one-more") == {"error": "too_many_clocks"}
        assert [c["clock"] for c in clerk.ask(type="close", cutoff=CUTOFF)["clocks"]] == names

        reason = LONGEST_REMARK
        for_each_clock(lambda c, name: c.expect("status", type="retire", clock=name, reason=reason))
        listed = clerk.expect("clocks", type="clocks")["clocks"]
        assert [(c["clock"], c["disputed"]) for c in listed] == [(name, disputed) for name in names]
        for day in range(1, 22):
            closed = clerk.expect("closed", type="close", cutoff=f"2020-01-{day:02}T00:00:00Z")
            assert closed["closed_without"] == names
        page = clerk.expect("periods", type="periods")["periods"]
        rest = clerk.expect("periods", type="periods", after=page[-1]["cutoff"])["periods"]
        assert (len(page), len(rest)) == (20, 1)


if __name__ == "__main__":
    largest_uploads()
    largest_duplicates()
    largest_settlements()
    largest_take_backs()
    most_clocks()
