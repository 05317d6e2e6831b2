"""Clients of the built server, and a check of the replies that they get."""
import json
import random
import socket
import threading

from support.markets import near_misses
from support.server import PORT, wait_until_idle

MAX_OPEN_CALLS = 4096
MAX_HOMES_OWED = 25_000
STAGES = ["matches", "counts", "suggestions"]


def lines_for(searches):
    return "".join(
        json.dumps({"type": "search", "id": id, "deadline_ms": 10_000, **search}) + "\n"
        for id, search in enumerate(searches)
    ).encode()


def endings(replies):
    """Checks that each call had its stages in order and one end, and returns how each ended."""
    calls = {}
    for reply in replies:
        calls.setdefault(reply["id"], []).append(reply)
    for *stages, last in calls.values():
        assert [stage["type"] for stage in stages] == STAGES[: len(stages)], stages
        if last["reason"] == "complete":
            assert len(stages) == (3 if stages[0]["total"] < 5 else 2), stages
    return [call[-1]["reason"] for call in calls.values()]


class Client:
    def __init__(self):
        self.socket = socket.create_connection(("127.0.0.1", PORT), timeout=60)
        self.lines = self.socket.makefile("rb")

    def send(self, searches):
        self.socket.sendall(lines_for(searches))

    def receive(self, calls):
        replies = []
        while calls > 0:
            replies.append(json.loads(self.lines.readline()))
            calls -= replies[-1]["type"] in ("end", "refused")
        return replies

    def ask(self, searches):
        self.send(searches)
        return self.receive(len(searches))


class LateReader(Client):
    """It sends its searches, and then more bytes, on another thread."""

    def __init__(self, searches, then=b""):
        super().__init__()
        self.calls = len(searches)
        self.sender = threading.Thread(
            target=self.socket.sendall, args=[lines_for(searches) + then], daemon=True
        )
        self.sender.start()

    def expect_every_end(self):
        reasons = endings(self.receive(self.calls))
        self.sender.join()
        assert len(reasons) == self.calls and set(reasons) <= {"complete", "deadline"}, set(reasons)


def heaviest_burst(search, homes_in):
    """A schedule's worth of calls that get every stage, with as many homes as may be owed."""
    count, fields = {
        "pages": (MAX_HOMES_OWED // 50, dict(area=search["area"], within=None, page_size=50)),
        "previews": (MAX_HOMES_OWED // 75, dict(search, page_size=0, preview=5)),
    }[homes_in]
    return [dict(search, page_size=0)] * (MAX_OPEN_CALLS - count) + [fields] * count


def lengthened(search, name):
    """The same search, with one list as long as a request may have it."""
    items = search[name]
    repeats = 256 - len(items) if name == "area" else 60_000 // (len(items[0]) + 4)
    return {**search, name: items[:1] * repeats + items}


def hoarder(server, longest="area", homes_in="pages"):
    """A client that holds as many replies, and as much unread input, as the server will let it."""
    search, _ = near_misses()
    search["essential"] = ["area"] if longest == "essential" else []
    cancels = (b'{"type":"cancel","id":9999}'.ljust(1023) + b"\n") * 12_000
    client = LateReader(heaviest_burst(lengthened(search, longest), homes_in), cancels)
    wait_until_idle(server)
    return client


def differing_pages(calls):
    rng = random.Random(2)
    starts = (dict(price=rng.randrange(1_400_000), property=0) for _ in range(calls))
    return [dict(page_size=50, after=after) for after in starts]
