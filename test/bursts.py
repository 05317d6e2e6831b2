#!/usr/bin/env python3
"""Sends the built server the heaviest bursts that README.md allows, with the least memory."""
import sys
import threading
import time

sys.dont_write_bytecode = True
from memory import near_misses
from run import MAX_HOMES_OWED, MAX_OPEN_CALLS, Client, circle, endings, homes, lines_for, serving

LONG = dict(agent="x" * 100, address="x" * 300)
ESCAPED = dict(agent="x" * 100, address="\1" * 300)  # Each of these takes six bytes in JSON.


def spread_homes(count):
    for i, home in enumerate(homes(count, **LONG)):
        yield dict(home, x=i % 200 * 1000, y=i // 200 * 1000)


class LateReader(Client):
    """It sends its searches, and then more bytes, on another thread."""

    def __init__(self, searches, then=b""):
        super().__init__()
        self.calls = len(searches)
        self.sender = threading.Thread(
            target=self.socket.sendall, args=[lines_for(searches) + then], daemon=True
        )
        self.sender.start()

    def expect_every_end(self):
        reasons = endings(self.receive(self.calls))
        self.sender.join()
        assert len(reasons) == self.calls and set(reasons) <= {"complete", "deadline"}, set(reasons)


def test_a_burst_of_drawn_areas_is_answered(count, corners):
    with serving(spread_homes(15_000), STET_MEMORY="64M"):
        client = LateReader([dict(page_size=6, area=circle(corners, 15_000))] * count)
        time.sleep(3)
        client.expect_every_end()
        assert client.ask([{}])[0]["total"] == 15_000


def heaviest_burst(search, homes_in):
    """A schedule's worth of calls that get every stage, with as many homes as may be owed."""
    count, fields = {
        "pages": (MAX_HOMES_OWED // 50, dict(area=search["area"], within=None, page_size=50)),
        "previews": (MAX_HOMES_OWED // 75, dict(search, page_size=0, preview=5)),
    }[homes_in]
    return [dict(search, page_size=0)] * (MAX_OPEN_CALLS - count) + [fields] * count


def lengthened(search, name):
    """The same search, with one list as long as a request may have it."""
    items = search[name]
    repeats = 256 - len(items) if name == "area" else 60_000 // (len(items[0]) + 4)
    return {**search, name: items[:1] * repeats + items}


def wait_until_idle(server):
    def cpu_time():
        with open(f"/proc/{server.pid}/stat") as file:
            return file.read().split()[13:15]

    before = None
    while before != (before := cpu_time()):
        time.sleep(0.5)


def hoarder(server, longest="area", homes_in="pages"):
    """A client that holds as many replies, and as much unread input, as the server will let it."""
    search, _ = near_misses()
    search["essential"] = ["area"] if longest == "essential" else []
    cancels = (b'{"type":"cancel","id":9999}'.ljust(1023) + b"\n") * 12_000
    client = LateReader(heaviest_burst(lengthened(search, longest), homes_in), cancels)
    wait_until_idle(server)
    return client


def market(count, words=LONG):
    """Homes for a hoarder's pages and previews, which have these words, and others that are long."""
    _, misses = near_misses(5, **words)
    return [*homes(100, **words), *list(homes(count - len(misses), **LONG))[100:], *misses]


def test_no_burst_costs_the_connection(longest, homes_in, words):
    with serving(market(25_000, words), STET_MEMORY="64M") as server:
        client = hoarder(server, longest, homes_in)
        client.expect_every_end()
        assert client.ask([{}])[0]["total"] == 25_000


def main():
    test_no_burst_costs_the_connection("area", "pages", LONG)
    test_no_burst_costs_the_connection("essential", "pages", ESCAPED)
    for count, corners in [(MAX_OPEN_CALLS, 256), (MAX_OPEN_CALLS, 8), (500, 256)]:
        test_a_burst_of_drawn_areas_is_answered(count, corners)


if __name__ == "__main__":
    main()
