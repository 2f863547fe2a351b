#!/usr/bin/env python3
"""Kills the built server three times while clocks drain, and checks what payroll gets."""
import time
from concurrent.futures import ThreadPoolExecutor

from harness import (
    CUTOFF, PUNCHES, fetch_aside, fetch_period, punch, register, running_server, sign_in_clerk,
    sign_in_clock,
)


def drain(name, token):
    """Plays a clock, which erases only what's acknowledged, and reconnects if it's cut off."""
    backlog, deadline = range(1, PUNCHES + 1), time.monotonic() + 600
    while time.monotonic() < deadline:
        try:
            clock = sign_in_clock(name, token)
            while batch := list(backlog[:1_000]):
                punches = [punch(number, worker=name) for number in batch]
                reply = clock.expect("acknowledged", type="upload", punches=punches)
                assert reply["numbers"] == batch
                backlog = backlog[1_000:]
            return clock.expect("confirmed", type="confirm", through=CUTOFF, last_number=PUNCHES)
        except ConnectionError:
            time.sleep(0.05)
    raise TimeoutError(f"{name} couldn't drain")


def clocks_drain_through_kills():
    with running_server("kills") as server:
        clerk = sign_in_clerk()
        tokens = {f"site-{i}": register(clerk, f"site-{i}") for i in range(20)}
        total = len(tokens) * PUNCHES
        with ThreadPoolExecutor(len(tokens)) as pool:
            drains = [pool.submit(drain, name, token) for name, token in tokens.items()]
            for quarter in [1, 2, 3]:
                clerk = sign_in_clerk()
                while not all(each.done() for each in drains):
                    clocks = clerk.expect("clocks", type="clocks")["clocks"]
                    if sum(c["last_number"] for c in clocks) >= total * quarter / 4:
                        break
                server.kill()
                server.start()
            for each in drains:
                each.result()

        clerk = sign_in_clerk()
        clerk.expect("closed", type="close", cutoff=CUTOFF)
        unpaid = {name: set(range(1, PUNCHES + 1)) for name in tokens}
        for fetched in fetch_period(clerk):
            name, number = fetched["clock"], fetched["number"]
            unpaid[name].remove(number)  # This fails on a repeat.
            assert fetched == {"clock": name, **punch(number, worker=name)}
        assert not any(unpaid.values())
        assert fetch_aside(clerk) == []


if __name__ == "__main__":
    clocks_drain_through_kills()
