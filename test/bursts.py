#!/usr/bin/env python3
"""Sends the built server the heaviest bursts that README.md allows, with the least memory."""
import sys
import threading
import time

sys.dont_write_bytecode = True
from run import MAX_OPEN_CALLS, Client, circle, endings, homes, serving

LONG = dict(agent="x" * 100, address="x" * 300)


def spread_homes(count):
    for i, home in enumerate(homes(count, **LONG)):
        yield dict(home, x=i % 200 * 1000, y=i // 200 * 1000)


def read_late(client, searches, delay=3):
    """Begins to read after the delay, while still sending, and returns how each search ended."""
    sender = threading.Thread(target=client.send, args=[searches], daemon=True)
    sender.start()
    time.sleep(delay)
    reasons = endings(client.receive(len(searches)))
    sender.join()
    assert len(reasons) == len(searches)
    return reasons


def test_a_burst_of_drawn_areas_is_answered(count, corners):
    with serving(spread_homes(15_000), STET_MEMORY="64M"):
        client = Client()
        reasons = read_late(client, [dict(page_size=6, area=circle(corners, 15_000))] * count)
        assert set(reasons) <= {"complete", "deadline"}, set(reasons)
        assert client.ask([{}])[0]["total"] == 15_000


def main():
    for count, corners in [(MAX_OPEN_CALLS, 256), (MAX_OPEN_CALLS, 8), (500, 256)]:
        test_a_burst_of_drawn_areas_is_answered(count, corners)


if __name__ == "__main__":
    main()
