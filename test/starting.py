#!/usr/bin/env python3
"""Checks that the built server won't start on data that's in use, or with a wrong setting."""
import os
import subprocess

from harness import CLERK_TOKEN, PORT, PROGRAM, add_clock, punch, running_server, sign_in_clerk

CLERK_TOKENS = f"pat:{CLERK_TOKEN}"


def exit_code_of_second_server(data, **settings):
    """It has its own port, and no settings but these."""
    command = [PROGRAM, "--listen", f"127.0.0.1:{PORT + 1}", "--data", data]
    return subprocess.run(command, env=settings, timeout=60).returncode


def a_failed_start_harms_nothing():
    with running_server("first"):
        gate = add_clock(sign_in_clerk(), "gate")
        gate.expect("acknowledged", type="upload", punches=[punch(1)])

        assert exit_code_of_second_server("first", CLERK_TOKENS=CLERK_TOKENS) == 3
        assert exit_code_of_second_server("absent") == 2
        assert exit_code_of_second_server("absent", CLERK_TOKENS=CLERK_TOKENS, DATA_THERE="1") == 2
        assert not os.path.exists("absent")
        assert gate.expect("status", type="status")["last_number"] == 1


if __name__ == "__main__":
    a_failed_start_harms_nothing()
