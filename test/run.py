#!/usr/bin/env python3
"""Runs the built server through kills, at its largest sizes and when it's full."""
import time
from concurrent.futures import ThreadPoolExecutor
from contextlib import ExitStack

from harness import (
    CUTOFF, NEXT_CUTOFF, PUNCHES, add_clock, connect, fetch_aside, fetch_period, frame,
    punch, read_reply, register, running_server, settle, sign_in_clerk, sign_in_clock,
    unsettle,
)


def drain(name, token):
    """Plays a clock, which erases only what's acknowledged, and reconnects if it's cut off."""
    backlog, deadline = range(1, PUNCHES + 1), time.monotonic() + 600
    while time.monotonic() < deadline:
        try:
            clock = sign_in_clock(name, token)
            while batch := list(backlog[:1_000]):
                punches = [punch(number, worker=name) for number in batch]
                reply = clock.expect("acknowledged", type="upload", punches=punches)
                assert reply["numbers"] == batch
                backlog = backlog[1_000:]
            return clock.expect("confirmed", type="confirm", through=CUTOFF, last_number=PUNCHES)
        except ConnectionError:
            time.sleep(0.05)
    raise TimeoutError(f"{name} couldn't drain")


def clocks_drain_through_kills():
    with running_server("kills") as server:
        clerk = sign_in_clerk()
        tokens = {f"site-{i}": register(clerk, f"site-{i}") for i in range(20)}
        total = len(tokens) * PUNCHES
        with ThreadPoolExecutor(len(tokens)) as pool:
            drains = [pool.submit(drain, name, token) for name, token in tokens.items()]
            for quarter in [1, 2, 3]:
                clerk = sign_in_clerk()
                while not all(each.done() for each in drains):
                    clocks = clerk.expect("clocks", type="clocks")["clocks"]
                    if sum(c["last_number"] for c in clocks) >= total * quarter / 4:
                        break
                server.kill()
                server.start()
            for each in drains:
                each.result()

        clerk = sign_in_clerk()
        clerk.expect("closed", type="close", cutoff=CUTOFF)
        unpaid = {name: set(range(1, PUNCHES + 1)) for name in tokens}
        for fetched in fetch_period(clerk):
            name, number = fetched["clock"], fetched["number"]
            unpaid[name].remove(number)  # This fails on a repeat.
            assert fetched == {"clock": name, **punch(number, worker=name)}
        assert not any(unpaid.values())
        assert fetch_aside(clerk) == []


def largest_uploads():
    with running_server("uploads"):
        clerk, name = sign_in_clerk(), "n" * 64
        clock = add_clock(clerk, name)

        # A full frame, with the most punches, the longest escapes and the most gaps.
        batch = [punch(10_000 * i, "\x01" * 128) for i in range(1, 1_001)]
        clock.expect("acknowledged", type="upload", punches=batch, pad_to=1 << 20)
        assert clock.ask(type="upload", punches=[punch(5)]) == {"error": "too_many_gaps"}
        assert clock.ask(type="upload", punches=batch + batch[:1])["error"] == "malformed"

        clerk.expect("status", type="retire", clock=name, reason="it skips numbers")
        clerk.expect("closed", type="close", cutoff=CUTOFF)
        assert sorted(p["number"] for p in fetch_period(clerk)) == [p["number"] for p in batch]


def largest_duplicates():
    with running_server("duplicates"):
        clerk = sign_in_clerk()
        gate = add_clock(clerk, "gate")
        yard = add_clock(clerk, "yard")

        # The search for another clock's punch has to get past any number of a clock's own.
        alike = [{**punch(1, "\x01" * 128), "number": n} for n in range(1, 10 * PUNCHES + 1)]
        for first in range(0, len(alike), 1_000):
            gate.expect("acknowledged", type="upload", punches=alike[first : first + 1_000])
        assert fetch_aside(clerk) == []

        clashing = alike[:999] + [punch(999)]
        assert yard.ask(type="upload", punches=clashing) == {"error": "conflict", "number": 999}
        clerk.expect("status", type="end_conflict", clock="yard", number=999)
        yard.expect("acknowledged", type="upload", punches=alike[:1_000], pad_to=1 << 20)
        aside = fetch_aside(clerk)
        assert [p["aside"]["reason"] for p in aside] == ["duplicate"] * 1_000


def largest_settlements():
    with running_server("settlements") as server:
        clerk, names = sign_in_clerk(), ["g" * 64, "y" * 64]
        clerk.expect("closed", type="close", cutoff=CUTOFF)

        # The search for a copy that's paid has to get past the clock's own, and all that aren't.
        numbers = range(1, PUNCHES + 1)
        alike = [{**punch(1, "\x01" * 128), "number": n} for n in numbers]
        for name in names:
            clock = add_clock(clerk, name)
            for first in range(0, PUNCHES, 1_000):
                clock.expect("acknowledged", type="upload", punches=alike[first : first + 1_000])
            clerk.expect("status", type="retire", clock=name, reason="it repeats itself")

        note = "\x01" * 200
        refusal = settle(clerk, [*range(1, 1_000), PUNCHES + 1], note=note)
        assert refusal == {"error": "duplicate", "position": PUNCHES + 1}
        for action in ["carry", "dismiss"]:
            for _ in range(PUNCHES // 1_000):
                page = fetch_aside(clerk, unsettled=True)
                reply = settle(clerk, [p["aside"]["position"] for p in page], action, note)
                assert len(reply["punches"]) == 1_000

        server.kill()
        server.start()
        clerk, cutoff = sign_in_clerk(), NEXT_CUTOFF
        assert "unsettled" not in clerk.expect("closed", type="close", cutoff=cutoff)
        paid = ((p["number"], p["aside"]["settled"]) for p in fetch_period(clerk, cutoff))
        assert [n for n, s in paid if (s["note"], s["period"]) == (note, cutoff)] == list(numbers)
        assert list(fetch_period(clerk)) == []


def largest_take_backs():
    """Each punch ends with three records, all as long as they can be."""
    with running_server("take-backs") as server:
        clerk, name, note = sign_in_clerk(), "n" * 64, "\x01" * 200
        clerk.expect("closed", type="close", cutoff=CUTOFF)
        clock = add_clock(clerk, name)
        positions = range(1, 1_001)
        alike = [{**punch(1, "\x01" * 128), "number": n} for n in positions]
        clock.expect("acknowledged", type="upload", punches=alike)
        clerk.expect("status", type="retire", clock=name, reason="it repeats itself")

        first = [p["aside"]["settled"] for p in settle(clerk, positions, note=note)["punches"]]
        unsettled = unsettle(clerk, positions, note)["punches"]
        records = [p["aside"]["taken_back"] for p in unsettled]
        assert len(first) == 1_000 and [record["was"] for record in records] == first

        server.kill()
        server.start()
        clerk, cutoff = sign_in_clerk(), NEXT_CUTOFF
        assert fetch_aside(clerk, unsettled=True) == unsettled
        assert settle(clerk, positions, note=note) == {"error": "stale", "position": 1}
        assert settle(clerk, positions, note=note, second=True)["type"] == "settled"
        assert unsettle(clerk, positions, note) == {"error": "final", "position": 1}
        clerk.expect("closed", type="close", cutoff=cutoff)
        paid = list(fetch_period(clerk, cutoff))
        assert [p["aside"]["taken_back"] for p in paid] == records
        assert fetch_aside(clerk) == paid


def most_clocks():
    names = [f"{i:064}" for i in range(10_000)]

    def for_each_clock(action):
        def work(first):
            clerk = sign_in_clerk()
            for name in names[first::50]:
                action(clerk, name)

        with ThreadPoolExecutor(50) as pool:
            list(pool.map(work, range(50)))

    # With the longest escapes here and in the reason below, each status is as long as it can be.
    last, at = 10_000_000, "2020-02-01T08:00:00.000001Z"
    disputed = {**punch(last, "\x01" * 128), "at": at}

    def add_clock_in_conflict(clerk, name):
        clock = add_clock(clerk, name)
        clock.expect("confirmed", type="confirm", through=at, last_number=0)
        clock.expect("acknowledged", type="upload", punches=[punch(last, worker=name)])
        assert clock.ask(type="upload", punches=[disputed])["error"] == "conflict"

    with running_server("clocks"):
        for_each_clock(add_clock_in_conflict)
        clerk = sign_in_clerk()
        assert clerk.ask(type="register", clock="one-more") == {"error": "too_many_clocks"}
        assert [c["clock"] for c in clerk.ask(type="close", cutoff=CUTOFF)["clocks"]] == names

        reason = "\x01" * 200
        for_each_clock(lambda c, name: c.expect("status", type="retire", clock=name, reason=reason))
        listed = clerk.expect("clocks", type="clocks")["clocks"]
        assert [(c["clock"], c["disputed"]) for c in listed] == [(name, disputed) for name in names]
        for day in range(1, 22):
            closed = clerk.expect("closed", type="close", cutoff=f"2020-01-{day:02}T00:00:00Z")
            assert closed["closed_without"] == names
        page = clerk.expect("periods", type="periods")["periods"]
        rest = clerk.expect("periods", type="periods", after=page[-1]["cutoff"])["periods"]
        assert (len(page), len(rest)) == (20, 1)


FEW_FILES = 400  # With this limit, the server has room for fewer connections than that.
SIGN_IN_GRACE = 6  # A full listener may evict a stranger after five seconds.
WRONG_SIGN_IN = frame({"type": "clerk", "token": "a-guess"})


def strangers_keep_nobody_out():
    with running_server("strangers", FEW_FILES):
        clerk = sign_in_clerk()
        token = register(clerk, "gate")
        with ExitStack() as strangers:
            for _ in range(FEW_FILES):
                stranger = strangers.enter_context(connect())
                stranger.sendall(WRONG_SIGN_IN[:4])
            time.sleep(SIGN_IN_GRACE)
            sign_in_clock("gate", token).expect("status", type="status")
            clerk.expect("clocks", type="clocks")


def is_hung_up(connection):
    connection.settimeout(2)
    try:
        while connection.recv(1 << 10):
            pass
    except ConnectionResetError:
        pass
    except TimeoutError:
        return False
    return True


def only_those_signed_in_keep_their_places():
    openings = [WRONG_SIGN_IN[:size] for size in range(len(WRONG_SIGN_IN) + 1)]
    openings += [frame({}, pad_to=1 << 10)[:-1], frame({}, pad_to=(1 << 10) + 1)[:-1]]
    with running_server("places", FEW_FILES), ExitStack() as stack:
        strangers = {}
        for opening in openings:
            strangers[opening] = stack.enter_context(connect())
            strangers[opening].sendall(opening)
        time.sleep(SIGN_IN_GRACE)

        clerks = []
        try:
            while len(clerks) < FEW_FILES:
                clerks.append(sign_in_clerk())
        except AssertionError as refusal:
            assert refusal.args == ({"error": "try_later"},)

        assert len(openings) < len(clerks) < FEW_FILES
        for opening, stranger in strangers.items():
            assert is_hung_up(stranger), f"a stranger kept its place by sending {opening}"
        for clerk in clerks:
            clerk.expect("clocks", type="clocks")


def one_clock_keeps_nobody_out():
    """Every caller has the same local address, as it would through a tunnel."""
    with running_server("greedy", FEW_FILES), ExitStack() as stack:
        sign_in = {"type": "clock", "clock": "gate", "token": register(sign_in_clerk(), "gate")}
        replies = []
        for _ in range(FEW_FILES):
            connection = stack.enter_context(connect())
            connection.sendall(frame(sign_in))
            with connection.makefile("rb") as reply:
                replies.append(read_reply(reply))

        clerk = sign_in_clerk()
        add_clock(clerk, "yard")
        assert replies == [{"type": "welcome"}] * 16 + [{"error": "try_later"}] * (FEW_FILES - 16)


if __name__ == "__main__":
    clocks_drain_through_kills()
    largest_uploads()
    largest_duplicates()
    largest_settlements()
    largest_take_backs()
    most_clocks()
    strangers_keep_nobody_out()
    only_those_signed_in_keep_their_places()
    one_clock_keeps_nobody_out()
