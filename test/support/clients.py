"""Clients of the built server, and a check of the replies that they get."""
import concurrent.futures
import json
import random
import socket

from support.markets import near_misses
from support.server import PORT, wait_until_idle

MAX_OPEN_CALLS = 4096
MAX_HOMES_OWED = 25_000
STAGES = ["matches", "counts", "suggestions"]


def lines_for(searches):
    return "".join(
        json.dumps({"type": "search", "id": id, "deadline_ms": 10_000, **search}) + "\n"
        for id, search in enumerate(searches)
    ).encode()


def junk(kilobytes):
    """Lines that get no reply."""
    return (b'{"type":"cancel","id":9999}'.ljust(1023) + b"\n") * kilobytes


def endings(replies):
    """Checks that each call had its stages in order and one end, and returns how each ended."""
    calls = {}
    for reply in replies:
        calls.setdefault(reply["id"], []).append(reply)
    for *stages, last in calls.values():
        assert [stage["type"] for stage in stages] == STAGES[: len(stages)], stages
        if last["reason"] == "complete":
            assert len(stages) == (3 if stages[0]["total"] < 5 else 2), stages
    return [call[-1]["reason"] for call in calls.values()]


class Client:
    def __init__(self):
        self.socket = socket.create_connection(("127.0.0.1", PORT), timeout=60)
        self.lines = self.socket.makefile("rb")

    def send(self, searches):
        self.socket.sendall(lines_for(searches))

    def receive(self, calls):
        replies = []
        while calls > 0:
            replies.append(json.loads(self.lines.readline()))
            calls -= replies[-1]["type"] in ("end", "refused")
        return replies

    def ask(self, searches):
        self.send(searches)
        return self.receive(len(searches))


class LateReader(Client):
    """It sends on another thread, since the server may stop reading until this client does."""

    def __init__(self, searches):
        super().__init__()
        self.calls = len(searches)
        self.sender = concurrent.futures.ThreadPoolExecutor(1)
        self.send_in_background(lines_for(searches))

    def send_in_background(self, data):
        self.sender.submit(self.socket.sendall, data)

    def expect_every_end(self):
        reasons = endings(self.receive(self.calls))
        self.sender.shutdown()
        assert len(reasons) == self.calls and set(reasons) <= {"complete", "deadline"}, set(reasons)


def hoarder(server, search, fillers):
    """A client that holds all it can: the replies to a schedule's worth of `search`, as many homes
    as it may be owed, which `fillers` ask for, and as much unread input as the server will take."""
    excess = junk(12_000)
    client = LateReader([dict(search, page_size=0)] * (MAX_OPEN_CALLS - len(fillers)) + fillers)
    for _ in range(2):  # The server uses up the first lot, unless its writes have stalled by then.
        client.send_in_background(excess)
        wait_until_idle(server)
    return client


def differing_pages(calls):
    rng = random.Random(2)
    starts = (dict(price=rng.randrange(1_400_000), property=0) for _ in range(calls))
    return [dict(page_size=50, after=after) for after in starts]


def full_previews(search, size):
    """As many previews as may be owed, for a search that gets all 15 suggestions."""
    return [dict(search, page_size=0, preview=size)] * (MAX_HOMES_OWED // (15 * size))


def lengthened(search, name):
    """The same search, with one list as long as a request may have it."""
    items = search[name]
    repeats = 256 - len(items) if name == "area" else 60_000 // (len(items[0]) + 4)
    return {**search, name: items[:1] * repeats + items}


def heaviest_burst(longest="area", homes_in="pages"):
    """A hoarder's search and fillers, which get every stage from `hoarders_market`."""
    search, _ = near_misses()
    search["essential"] = ["area"] if longest == "essential" else []
    search = lengthened(search, longest)
    pages = [dict(area=search["area"], within=None, page_size=50)] * (MAX_HOMES_OWED // 50)
    return search, {"pages": pages, "previews": full_previews(search, 5)}[homes_in]
