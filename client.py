#!/usr/bin/env python3
"""client.py HOST:PORT MESSAGE...

Sends each message as a frame on one connection, and prints each reply. The first message has to be
a sign-in. It stops at a refusal, and exits with 1."""
import json
import socket
import struct
import sys

if len(sys.argv) < 3:
    sys.exit(__doc__)

host, _, port = sys.argv[1].rpartition(":")
with socket.create_connection((host, int(port))) as server:
    replies = server.makefile("rb")
    for message in sys.argv[2:]:
        body = message.encode()
        server.sendall(struct.pack(">I", len(body)) + body)
        header = replies.read(4)
        if len(header) < 4:
            sys.exit("the server hung up")
        reply = replies.read(*struct.unpack(">I", header)).decode()
        print(reply)
        if "error" in json.loads(reply):
            sys.exit(1)
