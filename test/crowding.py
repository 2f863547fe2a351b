#!/usr/bin/env python3
"""Fills the built server with connections, and checks who can still sign in."""
import time
from contextlib import ExitStack

from harness import (
    add_clock, connect, frame, read_reply, register, running_server, sign_in_clerk, sign_in_clock,
)

FEW_FILES = 400  # With this limit, the server has room for fewer connections than that.
SIGN_IN_GRACE = 6  # A full listener may evict a stranger after five seconds.
WRONG_SIGN_IN = frame({"type": "clerk", "token": "a-guess"})


def is_hung_up(connection):
    connection.settimeout(2)
    try:
        while connection.recv(1 << 10):
            pass
    except ConnectionResetError:
        pass
    except TimeoutError:
        return False
    return True


def strangers_keep_nobody_out():
    with running_server("strangers", FEW_FILES):
        clerk = sign_in_clerk()
        token = register(clerk, "gate")
        with ExitStack() as strangers:
            for _ in range(FEW_FILES):
                stranger = strangers.enter_context(connect())
                stranger.sendall(WRONG_SIGN_IN[:4])
            time.sleep(SIGN_IN_GRACE)
            sign_in_clock("gate", token).expect("status", type="status")
            clerk.expect("clocks", type="clocks")


def only_those_signed_in_keep_their_places():
    openings = [WRONG_SIGN_IN[:size] for size in range(len(WRONG_SIGN_IN) + 1)]
    openings += [frame({}, pad_to=1 << 10)[:-1], frame({}, pad_to=(1 << 10) + 1)[:-1]]
    with running_server("places", FEW_FILES), ExitStack() as stack:
        strangers = {}
        for opening in openings:
            strangers[opening] = stack.enter_context(connect())
            strangers[opening].sendall(opening)
        time.sleep(SIGN_IN_GRACE)

        clerks = []
        try:
            while len(clerks) < FEW_FILES:
                clerks.append(sign_in_clerk())
        except AssertionError as refusal:
            assert refusal.args == ({"error": "try_later"},)

        assert len(openings) < len(clerks) < FEW_FILES
        for opening, stranger in strangers.items():
            assert is_hung_up(stranger), f"a stranger kept its place by sending {opening}"
        for clerk in clerks:
            clerk.expect("clocks", type="clocks")


def one_clock_keeps_nobody_out():
    """Every caller has the same local address, as it would through a tunnel."""
    with running_server("greedy", FEW_FILES), ExitStack() as stack:
        sign_in = {"type": "clock", "clock": "gate", "token": register(sign_in_clerk(), "gate")}
        replies = []
        for _ in range(FEW_FILES):
            connection = stack.enter_context(connect())
            connection.sendall(frame(sign_in))
            with connection.makefile("rb") as reply:
                replies.append(read_reply(reply))

        clerk = sign_in_clerk()
        add_clock(clerk, "yard")
        assert replies == [{"type": "welcome"}] * 16 + [{"error": "try_later"}] * (FEW_FILES - 16)


if __name__ == "__main__":
    strangers_keep_nobody_out()
    only_those_signed_in_keep_their_places()
    one_clock_keeps_nobody_out()
