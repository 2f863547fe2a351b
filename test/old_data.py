#!/usr/bin/env python3
"""Starts the built server on data that older builds saved.

Each file in archives/ holds one data folder, and its name ends with the commit whose build saved
that. To add one, build the commit, make the requests, stop the server and pack its folder."""
import tarfile
from pathlib import Path

from harness import (
    CUTOFF, SAM_TOKEN, add_clock, fetch_aside, fetch_period, new_token, punch, running_server,
    settle, sign_in_clerk, sign_in_clock, unsettle,
)

ARCHIVES = Path(__file__).parent / "archives"
JANUARY_31, FEBRUARY_28 = "2026-01-31T00:00:00Z", "2026-02-28T00:00:00Z"

# How 0000-01-01T00:00:00+01:00 and 9999-12-31T23:59:59-05:00 come back, if they were saved.
TOO_EARLY, TOO_LATE = "-000001-12-31T23:00:00.000Z", "+010000-01-01T04:59:59.000Z"


def running_server_on(name):
    with tarfile.open(ARCHIVES / f"{name}.tar.gz") as archive:
        archive.extractall(name)
    [data] = Path(name).iterdir()
    return running_server(data)


def old_conflict_can_be_ended():
    """The archive is from a build that kept no duplicates aside and no disputed punches. Its gate
    had uploaded punches 1 and 2 and then clashed over 1, and its yard had uploaded punch 1 too."""
    with running_server_on("conflict-573d7d4"):
        clerk = sign_in_clerk()
        gate = {"clock": "gate", "last_number": 2}
        assert clerk.expect("clocks", type="clocks")["clocks"][0] == {**gate, "conflict": 1}
        assert clerk.ask(type="end_conflict", clock="gate", number=1) == {"type": "status", **gate}

        dock = add_clock(clerk, "dock")
        dock.expect("acknowledged", type="upload", punches=[punch(2)])
        [kept] = fetch_aside(clerk)
        assert (kept["clock"], kept["aside"]["reason"]) == ("dock", "duplicate")

        for name in ["dock", "gate", "yard"]:
            clerk.expect("status", type="retire", clock=name, reason="the site has closed")
        clerk.expect("closed", type="close", cutoff=CUTOFF)
        paid = [(p["clock"], p["number"]) for p in fetch_period(clerk)]
        assert paid == [("gate", 1), ("yard", 1), ("gate", 2)]  # No saved punch has moved.


def old_copies_are_carried_once():
    """The archive is from a build that didn't look for duplicates. January closed with the gate's
    punch by ann. Then the yard uploaded that and one by bo, and the gate uploaded bo's too."""
    with running_server_on("copies-573d7d4"):
        clerk = sign_in_clerk()
        unsettled = fetch_aside(clerk, unsettled=True)
        assert [(p["clock"], p["worker"], p["aside"]) for p in unsettled] == [
            ("yard", "ann", {"position": 1, "reason": "closed_period"}),
            ("yard", "bo", {"position": 2, "reason": "closed_period"}),
            ("gate", "bo", {"position": 3, "reason": "closed_period"}),
        ]
        [january] = clerk.expect("periods", type="periods")["periods"]
        assert "unsettled" not in january

        assert settle(clerk, [1]) == {"error": "duplicate", "position": 1}
        assert settle(clerk, [3, 2]) == {"error": "duplicate", "position": 2}
        assert settle(clerk, [2])["type"] == "settled"
        assert settle(clerk, [3]) == {"error": "duplicate", "position": 3}

        assert clerk.expect("closed", type="close", cutoff=FEBRUARY_28)["unsettled"] == 2
        for cutoff, paid in [(january["cutoff"], ("gate", "ann")), (FEBRUARY_28, ("yard", "bo"))]:
            assert [(p["clock"], p["worker"]) for p in fetch_period(clerk, cutoff)] == [paid]


def old_settlements_are_taken_back():
    """The archive is from a build in which every settlement was final. January closed, and then the
    gate uploaded strays by ann and bo, and a February punch by cy. Pat carried ann's and dismissed
    bo's."""
    with running_server_on("settlements-e45831a"):
        sam = sign_in_clerk(SAM_TOKEN)
        records = [p["aside"]["taken_back"] for p in unsettle(sam, [1, 2])["punches"]]
        assert [(record["by"], record["note"]) for record in records] == [("sam", "slip")] * 2
        assert [record["was"] for record in records] == [
            {"action": "carry", "by": "pat", "at": "2027-01-06T15:26:03.160Z", "note": "late"},
            {"action": "dismiss", "by": "pat", "at": "2027-01-06T15:26:03.161Z", "note": "late"},
        ]

        assert sam.expect("closed", type="close", cutoff=FEBRUARY_28)["unsettled"] == 2
        assert [p["worker"] for p in fetch_period(sam, FEBRUARY_28)] == ["cy"]


def old_gap_lasts_until_the_confirmed_time():
    """The archive is from a build that took any year, and kept no time with a cited number. The
    gate uploaded a punch at TOO_EARLY and one in January, and confirmed through April 1. January
    closed, and the gate cited 5 through April 2."""
    with running_server_on("gap-5c2560e"):
        clerk = sign_in_clerk()
        first, second = fetch_period(clerk, JANUARY_31)
        assert (first["number"], first["at"]) == (1, TOO_EARLY)
        assert (second["number"], second["at"]) == (2, "2026-01-12T08:00:00.123456Z")
        assert clerk.ask(type="fetch", cutoff=JANUARY_31, after=first)["punches"] == [second]

        gate = sign_in_clock("gate", new_token(clerk, "gate"))
        gate.expect("confirmed", type="confirm", through="2026-03-01T00:00:00Z", last_number=2)
        held_up = {"error": "held_up", "clocks": [{"clock": "gate", "reason": "missing"}]}
        assert clerk.ask(type="close", cutoff=FEBRUARY_28) == held_up
        gate.expect("confirmed", type="confirm", through="2026-04-01T00:00:00Z", last_number=2)
        clerk.expect("closed", type="close", cutoff=FEBRUARY_28)
        assert list(fetch_period(clerk, FEBRUARY_28)) == []


def old_times_in_any_year_still_work():
    """The archive is from a build that took any year. The gate uploaded punches at TOO_EARLY and
    TOO_LATE, and confirmed through TOO_EARLY, where a period closed. It then uploaded a stray at
    TOO_EARLY, and clashed over 1 with a punch at TOO_LATE."""
    with running_server_on("years-5c2560e"):
        clerk = sign_in_clerk()
        [status] = clerk.expect("clocks", type="clocks")["clocks"]
        assert (status["confirmed_through"], status["disputed"]["at"]) == (TOO_EARLY, TOO_LATE)
        assert [p["at"] for p in fetch_period(clerk, TOO_EARLY)] == [TOO_EARLY]
        aside = fetch_aside(clerk)
        assert [p["at"] for p in aside] == [TOO_LATE, TOO_EARLY]

        assert settle(clerk, [1], "dismiss")["type"] == settle(clerk, [2])["type"] == "settled"
        clerk.expect("status", type="retire", clock="gate", reason="its date is wrong")
        assert clerk.expect("closed", type="close", cutoff=CUTOFF)["after"] == TOO_EARLY
        assert [(p["number"], p["at"]) for p in fetch_period(clerk)] == [(3, TOO_EARLY)]
        first, second = clerk.expect("periods", type="periods")["periods"]
        assert first["cutoff"] == TOO_EARLY
        assert clerk.expect("periods", type="periods", after=TOO_EARLY)["periods"] == [second]


if __name__ == "__main__":
    old_conflict_can_be_ended()
    old_copies_are_carried_once()
    old_settlements_are_taken_back()
    old_gap_lasts_until_the_confirmed_time()
    old_times_in_any_year_still_work()
