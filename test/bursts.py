#!/usr/bin/env python3
"""Sends the built server the heaviest bursts that README.md allows, with the least memory."""
import sys
import threading
import time

sys.dont_write_bytecode = True
from memory import near_misses
from run import MAX_HOMES_OWED, MAX_OPEN_CALLS, Client, circle, endings, homes, serving

LONG = dict(agent="x" * 100, address="x" * 300)
ESCAPED = dict(agent="x" * 100, address="\1" * 300)  # Each of these takes six bytes in JSON.


def spread_homes(count):
    for i, home in enumerate(homes(count, **LONG)):
        yield dict(home, x=i % 200 * 1000, y=i // 200 * 1000)


def read_late(client, searches, delay=3, then=b""):
    """Begins to read after the delay, while still sending, and returns how each search ended."""
    def send():
        client.send(searches)
        client.socket.sendall(then)

    sender = threading.Thread(target=send, daemon=True)
    sender.start()
    time.sleep(delay)
    reasons = endings(client.receive(len(searches)))
    sender.join()
    assert len(reasons) == len(searches)
    return reasons


def test_a_burst_of_drawn_areas_is_answered(count, corners):
    with serving(spread_homes(15_000), STET_MEMORY="64M"):
        client = Client()
        reasons = read_late(client, [dict(page_size=6, area=circle(corners, 15_000))] * count)
        assert set(reasons) <= {"complete", "deadline"}, set(reasons)
        assert client.ask([{}])[0]["total"] == 15_000


def heaviest_burst(search, homes_in):
    """A schedule's worth of calls that get every stage, with as many homes as may be owed."""
    count, fields = {
        "pages": (MAX_HOMES_OWED // 50, dict(area=search["area"], within=None, page_size=50)),
        "previews": (MAX_HOMES_OWED // 75, dict(search, page_size=0, preview=5)),
    }[homes_in]
    return [dict(search, page_size=0)] * (MAX_OPEN_CALLS - count) + [fields] * count


def lengthened(search, name):
    """The same search, with one list as long as a request may have it."""
    items = search[name]
    repeats = 256 - len(items) if name == "area" else 60_000 // (len(items[0]) + 4)
    return {**search, name: items[:1] * repeats + items}


MORE_INPUT = (b'{"type":"cancel","id":9999}'.ljust(1023) + b"\n") * 12_000


def test_no_burst_costs_the_connection(longest, homes_in, words):
    """The market is as large as it may be, and the client holds all that the server will let it."""
    search, misses = near_misses(5, **words)
    search = dict(search, essential=["area"] * (longest == "essential"))
    searches = heaviest_burst(lengthened(search, longest), homes_in)
    market = [*homes(100, **words), *list(homes(24_000, **LONG))[100:], *misses]
    with serving(market, STET_MEMORY="64M"):
        client = Client()
        reasons = read_late(client, searches, 6, MORE_INPUT)
        assert set(reasons) <= {"complete", "deadline"}, set(reasons)
        assert client.ask([{}])[0]["total"] == len(market)


def main():
    for longest, homes_in, words in [
        ("area", "pages", LONG),
        ("area", "previews", ESCAPED),
        ("essential", "pages", ESCAPED),
        ("features", "previews", LONG),
    ]:
        test_no_burst_costs_the_connection(longest, homes_in, words)
    for count, corners in [(MAX_OPEN_CALLS, 256), (MAX_OPEN_CALLS, 8), (500, 256)]:
        test_a_burst_of_drawn_areas_is_answered(count, corners)


if __name__ == "__main__":
    main()
