#!/usr/bin/env python3
"""Starts the built server in unusual ways."""
import json
import os
import signal
import sys

sys.dont_write_bytecode = True
from support.clients import Client
from support.markets import homes
from support.server import running


def test_a_hangup_during_the_first_read_is_harmless():
    os.mkfifo("listings.jsonl")  # The server is still reading this until we close it.
    with running() as server:
        with open("listings.jsonl", "w") as pipe:
            server.send_signal(signal.SIGHUP)
            pipe.write(json.dumps(next(homes(1))))
        assert server.stdout.readline().startswith(b"listening")
        assert Client().ask([{}])[0]["total"] == 1


def main():
    test_a_hangup_during_the_first_read_is_harmless()


if __name__ == "__main__":
    main()
