"""Starts the built server and talks to it, for the scripts in test/ and slow/. They're for what a
simulation can't show: real sockets, a real kill, and the largest sizes that the limits allow.

PROGRAM is the server's path, and PORT is a free port. PUNCHES, a multiple of 1,000, sets the size
of the loads that have no limit of their own."""
import json
import os
import resource
import socket
import struct
import subprocess
import time
from contextlib import contextmanager

PROGRAM = os.environ["PROGRAM"]
PORT = int(os.environ["PORT"])
PUNCHES = int(os.environ.get("PUNCHES", 5_000))
CLERK_NAME = "p" * 255  # the longest, since each retired clock's status has it
CLERK_TOKEN = os.urandom(16).hex()
SAM_TOKEN = os.urandom(16).hex()  # a second clerk's
CUTOFF = "2020-02-01T00:00:00Z"  # Its period has every `punch`.
NEXT_CUTOFF = "2020-03-01T00:00:00.000Z"


class Server:
    def __init__(self, data, max_files):
        self.data, self.max_files = data, max_files
        self.start()

    def limit_files(self):
        resource.setrlimit(resource.RLIMIT_NOFILE, (self.max_files, self.max_files))

    def start(self):
        self.process = subprocess.Popen(
            [PROGRAM, "--listen", f"127.0.0.1:{PORT}", "--data", self.data],
            env={**os.environ, "CLERK_TOKENS": f"{CLERK_NAME}:{CLERK_TOKEN},sam:{SAM_TOKEN}"},
            stdout=subprocess.PIPE,
            preexec_fn=self.limit_files if self.max_files else None,
        )
        assert self.process.stdout.readline().startswith(b"listening on"), "it didn't start"

    def kill(self):
        self.process.kill()
        self.process.wait()


@contextmanager
def running_server(data, max_files=None):
    server, began = Server(data, max_files), time.monotonic()
    try:
        yield server
        server.process.terminate()
        assert server.process.wait(30) == 0, "it didn't stop cleanly"
    finally:
        server.kill()
    print(f"{data}: {time.monotonic() - began:.1f} s")


def frame(message, pad_to=0):
    body = json.dumps(message).encode().ljust(pad_to)
    return struct.pack(">I", len(body)) + body


def connect():
    return socket.create_connection(("127.0.0.1", PORT), timeout=120)


def read_exactly(stream, size):
    contents = stream.read(size)
    if len(contents) < size:
        raise ConnectionError("the server hung up")
    return contents


def read_reply(stream):
    [size] = struct.unpack(">I", read_exactly(stream, 4))
    return json.loads(read_exactly(stream, size))


class Client:
    def __init__(self, **sign_in):
        self.socket = connect()
        self.replies = self.socket.makefile("rb")
        self.expect("welcome", **sign_in)

    def ask(self, pad_to=0, **request):
        self.socket.sendall(frame(request, pad_to))
        return read_reply(self.replies)

    def expect(self, reply_type, **request):
        reply = self.ask(**request)
        assert reply.get("type") == reply_type, reply
        return reply


def sign_in_clerk(token=CLERK_TOKEN):
    return Client(type="clerk", token=token)


def sign_in_clock(name, token):
    return Client(type="clock", clock=name, token=token)


def register(clerk, name):
    return clerk.expect("token", type="register", clock=name)["token"]


def new_token(clerk, name):
    return clerk.expect("token", type="new_token", clock=name)["token"]


def add_clock(clerk, name):
    """Registers a clock, and signs it in."""
    return sign_in_clock(name, register(clerk, name))


def punch(number, worker="ann"):
    at = f"2020-01-{1 + number % 31:02}T08:{number % 60:02}:00.000Z"
    return {"number": number, "worker": worker, "kind": "start", "at": at}


def settle(clerk, positions, action="carry", note="late", **rest):
    return clerk.ask(type="settle", positions=list(positions), action=action, note=note, **rest)


def unsettle(clerk, positions, note="slip"):
    return clerk.ask(type="unsettle", positions=list(positions), note=note)


def fetch_aside(clerk, **options):
    """The first page."""
    return clerk.expect("punches", type="fetch_aside", **options)["punches"]


def fetch_period(clerk, cutoff=CUTOFF):
    after = None
    while page := clerk.expect("punches", type="fetch", cutoff=cutoff, after=after)["punches"]:
        yield from page
        after = page[-1]
