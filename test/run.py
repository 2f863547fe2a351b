#!/usr/bin/env python3
"""Runs the built server through kills, at its largest sizes, on older data and when it's full."""
import tarfile
import time
from concurrent.futures import ThreadPoolExecutor
from contextlib import ExitStack
from pathlib import Path

from harness import (
    CUTOFF, NEXT_CUTOFF, PUNCHES, SAM_TOKEN, add_clock, connect, fetch_aside, fetch_period, frame,
    new_token, punch, read_reply, register, running_server, settle, sign_in_clerk, sign_in_clock,
    unsettle,
)


def drain(name, token):
    """Plays a clock, which erases only what's acknowledged, and reconnects if it's cut off."""
    backlog, deadline = range(1, PUNCHES + 1), time.monotonic() + 600
    while time.monotonic() < deadline:
        try:
            clock = sign_in_clock(name, token)
            while batch := list(backlog[:1_000]):
                punches = [punch(number, worker=name) for number in batch]
                reply = clock.expect("acknowledged", type="upload", punches=punches)
                assert reply["numbers"] == batch
                backlog = backlog[1_000:]
            return clock.expect("confirmed", type="confirm", through=CUTOFF, last_number=PUNCHES)
        except ConnectionError:
            time.sleep(0.05)
    raise TimeoutError(f"{name} couldn't drain")


def clocks_drain_through_kills():
    with running_server("kills") as server:
        clerk = sign_in_clerk()
        tokens = {f"site-{i}": register(clerk, f"site-{i}") for i in range(20)}
        total = len(tokens) * PUNCHES
        with ThreadPoolExecutor(len(tokens)) as pool:
            drains = [pool.submit(drain, name, token) for name, token in tokens.items()]
            for quarter in [1, 2, 3]:
                clerk = sign_in_clerk()
                while not all(each.done() for each in drains):
                    clocks = clerk.expect("clocks", type="clocks")["clocks"]
                    if sum(c["last_number"] for c in clocks) >= total * quarter / 4:
                        break
                server.kill()
                server.start()
            for each in drains:
                each.result()

        clerk = sign_in_clerk()
        clerk.expect("closed", type="close", cutoff=CUTOFF)
        unpaid = {name: set(range(1, PUNCHES + 1)) for name in tokens}
        for fetched in fetch_period(clerk):
            name, number = fetched["clock"], fetched["number"]
            unpaid[name].remove(number)  # This fails on a repeat.
            assert fetched == {"clock": name, **punch(number, worker=name)}
        assert not any(unpaid.values())
        assert fetch_aside(clerk) == []


def largest_uploads():
    with running_server("uploads"):
        clerk, name = sign_in_clerk(), "n" * 64
        clock = add_clock(clerk, name)

        # A full frame, with the most punches, the longest escapes and the most gaps.
        batch = [punch(10_000 * i, "\x01" * 128) for i in range(1, 1_001)]
        clock.expect("acknowledged", type="upload", punches=batch, pad_to=1 << 20)
        assert clock.ask(type="upload", punches=[punch(5)]) == {"error": "too_many_gaps"}
        assert clock.ask(type="upload", punches=batch + batch[:1])["error"] == "malformed"

        clerk.expect("status", type="retire", clock=name, reason="it skips numbers")
        clerk.expect("closed", type="close", cutoff=CUTOFF)
        assert sorted(p["number"] for p in fetch_period(clerk)) == [p["number"] for p in batch]


def largest_duplicates():
    with running_server("duplicates"):
        clerk = sign_in_clerk()
        gate = add_clock(clerk, "gate")
        yard = add_clock(clerk, "yard")

        # The search for another clock's punch has to get past any number of a clock's own.
        alike = [{**punch(1, "\x01" * 128), "number": n} for n in range(1, 10 * PUNCHES + 1)]
        for first in range(0, len(alike), 1_000):
            gate.expect("acknowledged", type="upload", punches=alike[first : first + 1_000])
        assert fetch_aside(clerk) == []

        clashing = alike[:999] + [punch(999)]
        assert yard.ask(type="upload", punches=clashing) == {"error": "conflict", "number": 999}
        clerk.expect("status", type="end_conflict", clock="yard", number=999)
        yard.expect("acknowledged", type="upload", punches=alike[:1_000], pad_to=1 << 20)
        aside = fetch_aside(clerk)
        assert [p["aside"]["reason"] for p in aside] == ["duplicate"] * 1_000


def largest_settlements():
    with running_server("settlements") as server:
        clerk, names = sign_in_clerk(), ["g" * 64, "y" * 64]
        clerk.expect("closed", type="close", cutoff=CUTOFF)

        # The search for a copy that's paid has to get past the clock's own, and all that aren't.
        numbers = range(1, PUNCHES + 1)
        alike = [{**punch(1, "\x01" * 128), "number": n} for n in numbers]
        for name in names:
            clock = add_clock(clerk, name)
            for first in range(0, PUNCHES, 1_000):
                clock.expect("acknowledged", type="upload", punches=alike[first : first + 1_000])
            clerk.expect("status", type="retire", clock=name, reason="it repeats itself")

        note = "\x01" * 200
        refusal = settle(clerk, [*range(1, 1_000), PUNCHES + 1], note=note)
        assert refusal == {"error": "duplicate", "position": PUNCHES + 1}
        for action in ["carry", "dismiss"]:
            for _ in range(PUNCHES // 1_000):
                page = fetch_aside(clerk, unsettled=True)
                reply = settle(clerk, [p["aside"]["position"] for p in page], action, note)
                assert len(reply["punches"]) == 1_000

        server.kill()
        server.start()
        clerk, cutoff = sign_in_clerk(), NEXT_CUTOFF
        assert "unsettled" not in clerk.expect("closed", type="close", cutoff=cutoff)
        paid = ((p["number"], p["aside"]["settled"]) for p in fetch_period(clerk, cutoff))
        assert [n for n, s in paid if (s["note"], s["period"]) == (note, cutoff)] == list(numbers)
        assert list(fetch_period(clerk)) == []


def largest_take_backs():
    """Each punch ends with three records, all as long as they can be."""
    with running_server("take-backs") as server:
        clerk, name, note = sign_in_clerk(), "n" * 64, "\x01" * 200
        clerk.expect("closed", type="close", cutoff=CUTOFF)
        clock = add_clock(clerk, name)
        positions = range(1, 1_001)
        alike = [{**punch(1, "\x01" * 128), "number": n} for n in positions]
        clock.expect("acknowledged", type="upload", punches=alike)
        clerk.expect("status", type="retire", clock=name, reason="it repeats itself")

        first = [p["aside"]["settled"] for p in settle(clerk, positions, note=note)["punches"]]
        unsettled = unsettle(clerk, positions, note)["punches"]
        records = [p["aside"]["taken_back"] for p in unsettled]
        assert len(first) == 1_000 and [record["was"] for record in records] == first

        server.kill()
        server.start()
        clerk, cutoff = sign_in_clerk(), NEXT_CUTOFF
        assert fetch_aside(clerk, unsettled=True) == unsettled
        assert settle(clerk, positions, note=note) == {"error": "stale", "position": 1}
        assert settle(clerk, positions, note=note, second=True)["type"] == "settled"
        assert unsettle(clerk, positions, note) == {"error": "final", "position": 1}
        clerk.expect("closed", type="close", cutoff=cutoff)
        paid = list(fetch_period(clerk, cutoff))
        assert [p["aside"]["taken_back"] for p in paid] == records
        assert fetch_aside(clerk) == paid


def most_clocks():
    names = [f"{i:064}" for i in range(10_000)]

    def for_each_clock(action):
        def work(first):
            clerk = sign_in_clerk()
            for name in names[first::50]:
                action(clerk, name)

        with ThreadPoolExecutor(50) as pool:
            list(pool.map(work, range(50)))

    # With the longest escapes here and in the reason below, each status is as long as it can be.
    last, at = 10_000_000, "2020-02-01T08:00:00.000001Z"
    disputed = {**punch(last, "\x01" * 128), "at": at}

    def add_clock_in_conflict(clerk, name):
        clock = add_clock(clerk, name)
        clock.expect("confirmed", type="confirm", through=at, last_number=0)
        clock.expect("acknowledged", type="upload", punches=[punch(last, worker=name)])
        assert clock.ask(type="upload", punches=[disputed])["error"] == "conflict"

    with running_server("clocks"):
        for_each_clock(add_clock_in_conflict)
        clerk = sign_in_clerk()
        assert clerk.ask(type="register", clock="one-more") == {"error": "too_many_clocks"}
        assert [c["clock"] for c in clerk.ask(type="close", cutoff=CUTOFF)["clocks"]] == names

        reason = "\x01" * 200
        for_each_clock(lambda c, name: c.expect("status", type="retire", clock=name, reason=reason))
        listed = clerk.expect("clocks", type="clocks")["clocks"]
        assert [(c["clock"], c["disputed"]) for c in listed] == [(name, disputed) for name in names]
        for day in range(1, 22):
            closed = clerk.expect("closed", type="close", cutoff=f"2020-01-{day:02}T00:00:00Z")
            assert closed["closed_without"] == names
        page = clerk.expect("periods", type="periods")["periods"]
        rest = clerk.expect("periods", type="periods", after=page[-1]["cutoff"])["periods"]
        assert (len(page), len(rest)) == (20, 1)


def unpack(name):
    with tarfile.open(Path(__file__).parent / name) as archive:
        archive.extractall()


def old_data_still_opens():
    """The archive is from a build that kept no duplicates aside and no disputed punches. Its gate
    had uploaded punches 1 and 2 and then clashed over 1, and its yard had uploaded punch 1 too."""
    unpack("old_data.tar.gz")
    with running_server("old"):
        clerk = sign_in_clerk()
        gate = {"clock": "gate", "last_number": 2}
        assert clerk.expect("clocks", type="clocks")["clocks"][0] == {**gate, "conflict": 1}
        assert clerk.ask(type="end_conflict", clock="gate", number=1) == {"type": "status", **gate}

        dock = add_clock(clerk, "dock")
        dock.expect("acknowledged", type="upload", punches=[punch(2)])
        [kept] = fetch_aside(clerk)
        assert (kept["clock"], kept["aside"]["reason"]) == ("dock", "duplicate")

        for name in ["dock", "gate", "yard"]:
            clerk.expect("status", type="retire", clock=name, reason="the site has closed")
        clerk.expect("closed", type="close", cutoff=CUTOFF)
        paid = [(p["clock"], p["number"]) for p in fetch_period(clerk)]
        assert paid == [("gate", 1), ("yard", 1), ("gate", 2)]  # No saved punch has moved.


def old_twins_are_carried_once():
    """The archive is from a build that didn't look for duplicates. January closed with the gate's
    punch by ann. Then the yard uploaded that and one by bo, and the gate uploaded bo's too."""
    unpack("old_twins.tar.gz")
    with running_server("twins"):
        clerk = sign_in_clerk()
        unsettled = fetch_aside(clerk, unsettled=True)
        assert [(p["clock"], p["worker"], p["aside"]) for p in unsettled] == [
            ("yard", "ann", {"position": 1, "reason": "closed_period"}),
            ("yard", "bo", {"position": 2, "reason": "closed_period"}),
            ("gate", "bo", {"position": 3, "reason": "closed_period"}),
        ]
        [january] = clerk.expect("periods", type="periods")["periods"]
        assert "unsettled" not in january

        assert settle(clerk, [1]) == {"error": "duplicate", "position": 1}
        assert settle(clerk, [3, 2]) == {"error": "duplicate", "position": 2}
        assert settle(clerk, [2])["type"] == "settled"
        assert settle(clerk, [3]) == {"error": "duplicate", "position": 3}

        february = "2026-02-28T00:00:00Z"
        assert clerk.expect("closed", type="close", cutoff=february)["unsettled"] == 2
        for cutoff, paid in [(january["cutoff"], ("gate", "ann")), (february, ("yard", "bo"))]:
            assert [(p["clock"], p["worker"]) for p in fetch_period(clerk, cutoff)] == [paid]


def old_settlements_are_taken_back():
    """The archive is from a build in which every settlement was final. January closed, and then the
    gate uploaded strays by ann and bo, and a February punch by cy. Pat carried ann's and dismissed
    bo's."""
    unpack("old_settlements.tar.gz")
    with running_server("settled"):
        sam = sign_in_clerk(SAM_TOKEN)
        records = [p["aside"]["taken_back"] for p in unsettle(sam, [1, 2])["punches"]]
        assert [(record["by"], record["note"]) for record in records] == [("sam", "slip")] * 2
        assert [record["was"] for record in records] == [
            {"action": "carry", "by": "pat", "at": "2027-01-06T15:26:03.160Z", "note": "late"},
            {"action": "dismiss", "by": "pat", "at": "2027-01-06T15:26:03.161Z", "note": "late"},
        ]

        february = "2026-02-28T00:00:00Z"
        assert sam.expect("closed", type="close", cutoff=february)["unsettled"] == 2
        assert [p["worker"] for p in fetch_period(sam, february)] == ["cy"]


# How 0000-01-01T00:00:00+01:00 and 9999-12-31T23:59:59-05:00 come back, if they were saved.
TOO_EARLY, TOO_LATE = "-000001-12-31T23:00:00.000Z", "+010000-01-01T04:59:59.000Z"


def old_gap_lasts_until_the_confirmed_time():
    """The archive is from a build that took any year, and kept no time with a cited number. The
    gate uploaded a punch at TOO_EARLY and one in January, and confirmed through April 1. January
    closed, and the gate cited 5 through April 2."""
    unpack("old_gap.tar.gz")
    with running_server("gap"):
        clerk, january, february = sign_in_clerk(), "2026-01-31T00:00:00Z", "2026-02-28T00:00:00Z"
        first, second = fetch_period(clerk, january)
        assert (first["number"], first["at"]) == (1, TOO_EARLY)
        assert (second["number"], second["at"]) == (2, "2026-01-12T08:00:00.123456Z")
        assert clerk.ask(type="fetch", cutoff=january, after=first)["punches"] == [second]

        gate = sign_in_clock("gate", new_token(clerk, "gate"))
        gate.expect("confirmed", type="confirm", through="2026-03-01T00:00:00Z", last_number=2)
        holdouts = [{"clock": "gate", "reason": "missing"}]
        assert clerk.ask(type="close", cutoff=february) == {"error": "held_up", "clocks": holdouts}
        gate.expect("confirmed", type="confirm", through="2026-04-01T00:00:00Z", last_number=2)
        clerk.expect("closed", type="close", cutoff=february)
        assert list(fetch_period(clerk, february)) == []


def old_times_in_any_year_still_work():
    """The archive is from the same build. The gate uploaded punches at TOO_EARLY and TOO_LATE, and
    confirmed through TOO_EARLY, where a period closed. It then uploaded a stray at TOO_EARLY, and
    clashed over 1 with a punch at TOO_LATE."""
    unpack("old_years.tar.gz")
    with running_server("years"):
        clerk = sign_in_clerk()
        [status] = clerk.expect("clocks", type="clocks")["clocks"]
        assert (status["confirmed_through"], status["disputed"]["at"]) == (TOO_EARLY, TOO_LATE)
        assert [p["at"] for p in fetch_period(clerk, TOO_EARLY)] == [TOO_EARLY]
        aside = fetch_aside(clerk)
        assert [p["at"] for p in aside] == [TOO_LATE, TOO_EARLY]

        assert settle(clerk, [1], "dismiss")["type"] == settle(clerk, [2])["type"] == "settled"
        clerk.expect("status", type="retire", clock="gate", reason="its date is wrong")
        assert clerk.expect("closed", type="close", cutoff=CUTOFF)["after"] == TOO_EARLY
        assert [(p["number"], p["at"]) for p in fetch_period(clerk)] == [(3, TOO_EARLY)]
        first, second = clerk.expect("periods", type="periods")["periods"]
        assert first["cutoff"] == TOO_EARLY
        assert clerk.expect("periods", type="periods", after=TOO_EARLY)["periods"] == [second]


FEW_FILES = 400  # With this limit, the server has room for fewer connections than that.
SIGN_IN_GRACE = 6  # A full listener may evict a stranger after five seconds.
WRONG_SIGN_IN = frame({"type": "clerk", "token": "a-guess"})


def strangers_keep_nobody_out():
    with running_server("strangers", FEW_FILES):
        clerk = sign_in_clerk()
        token = register(clerk, "gate")
        with ExitStack() as strangers:
            for _ in range(FEW_FILES):
                stranger = strangers.enter_context(connect())
                stranger.sendall(WRONG_SIGN_IN[:4])
            time.sleep(SIGN_IN_GRACE)
            sign_in_clock("gate", token).expect("status", type="status")
            clerk.expect("clocks", type="clocks")


def is_hung_up(connection):
    connection.settimeout(2)
    try:
        while connection.recv(1 << 10):
            pass
    except ConnectionResetError:
        pass
    except TimeoutError:
        return False
    return True


def only_those_signed_in_keep_their_places():
    openings = [WRONG_SIGN_IN[:size] for size in range(len(WRONG_SIGN_IN) + 1)]
    openings += [frame({}, pad_to=1 << 10)[:-1], frame({}, pad_to=(1 << 10) + 1)[:-1]]
    with running_server("places", FEW_FILES), ExitStack() as stack:
        strangers = {}
        for opening in openings:
            strangers[opening] = stack.enter_context(connect())
            strangers[opening].sendall(opening)
        time.sleep(SIGN_IN_GRACE)

        clerks = []
        try:
            while len(clerks) < FEW_FILES:
                clerks.append(sign_in_clerk())
        except AssertionError as refusal:
            assert refusal.args == ({"error": "try_later"},)

        assert len(openings) < len(clerks) < FEW_FILES
        for opening, stranger in strangers.items():
            assert is_hung_up(stranger), f"a stranger kept its place by sending {opening}"
        for clerk in clerks:
            clerk.expect("clocks", type="clocks")


def one_clock_keeps_nobody_out():
    """Every caller has the same local address, as it would through a tunnel."""
    with running_server("greedy", FEW_FILES), ExitStack() as stack:
        sign_in = {"type": "clock", "clock": "gate", "token": register(sign_in_clerk(), "gate")}
        replies = []
        for _ in range(FEW_FILES):
            connection = stack.enter_context(connect())
            connection.sendall(frame(sign_in))
            with connection.makefile("rb") as reply:
                replies.append(read_reply(reply))

        clerk = sign_in_clerk()
        add_clock(clerk, "yard")
        assert replies == [{"type": "welcome"}] * 16 + [{"error": "try_later"}] * (FEW_FILES - 16)


if __name__ == "__main__":
    clocks_drain_through_kills()
    largest_uploads()
    largest_duplicates()
    largest_settlements()
    largest_take_backs()
    most_clocks()
    old_data_still_opens()
    old_twins_are_carried_once()
    old_settlements_are_taken_back()
    old_gap_lasts_until_the_confirmed_time()
    old_times_in_any_year_still_work()
    strangers_keep_nobody_out()
    only_those_signed_in_keep_their_places()
    one_clock_keeps_nobody_out()
