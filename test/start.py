#!/usr/bin/env python3
"""Starts the built server in unusual ways."""
import json
import os
import signal
import subprocess
import sys

sys.dont_write_bytecode = True
from support.clients import Client
from support.markets import example, homes
from support.server import COMMAND, running, serving


def test_a_hangup_during_the_first_read_is_harmless():
    os.mkfifo("listings.jsonl")  # The server is still reading this until we close it.
    with running() as server:
        with open("listings.jsonl", "w") as pipe:
            server.send_signal(signal.SIGHUP)
            pipe.write(json.dumps(next(homes(1))))
        assert server.stdout.readline().startswith(b"listening")
        assert Client().ask([{}])[0]["total"] == 1


def test_a_start_that_fails_says_why():
    with serving(example()):
        for options, code, reason in [
            (["--listings", "listings.jsonl"], 1, b"the address is already in use"),
            (["--listings", "missing.jsonl"], 1, b"missing.jsonl"),
            ([], 2, b"--listings is needed"),
        ]:
            second = subprocess.run(COMMAND + options, capture_output=True, timeout=20)
            assert (second.returncode, second.stdout) == (code, b""), second
            assert reason in second.stderr, second
        assert Client().ask([{}])[0]["total"] == 5


def main():
    test_a_hangup_during_the_first_read_is_harmless()
    test_a_start_that_fails_says_why()


if __name__ == "__main__":
    main()
