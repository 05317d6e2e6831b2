#!/usr/bin/env python3
"""Gives the built server files that near its memory limit, while it's being searched."""
import signal
import subprocess
import sys
import time

sys.dont_write_bytecode = True
from bursts import LONG
from reloads import next_reload
from run import Client, endings, homes, publish, serving


def test_searches_go_on_beside_a_large_file(count, seconds):
    with open("log", "wb") as log, serving(homes(1000, **LONG), log, STET_MEMORY="256M"):
        publish(homes(count))
        client, totals, stop = Client(), [], time.monotonic() + seconds
        while time.monotonic() < stop:
            replies = client.ask([dict(page_size=50)] * 500)
            assert endings(replies) == ["complete"] * 500
            totals += [reply["total"] for reply in replies if reply["type"] == "matches"]
    with open("log") as file:
        log = file.read()
    assert "task stopped" not in log, log
    assert set(totals) == {1000} and "reload: failed" in log, log


def test_a_file_like_the_last_is_taken(count, memory):
    with serving(homes(count), subprocess.PIPE, STET_MEMORY=memory) as server:
        publish(homes(count + 1))
        server.send_signal(signal.SIGHUP)
        assert b"reload: done" in next_reload(server)
        assert Client().ask([{}])[0]["total"] == count + 1


def main():
    test_searches_go_on_beside_a_large_file(400_000, seconds=7)
    test_a_file_like_the_last_is_taken(100_000, "256M")
    test_a_file_like_the_last_is_taken(1_000_000, "2G")


if __name__ == "__main__":
    main()
