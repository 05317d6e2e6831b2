#!/usr/bin/env python3
"""Gives the built server files that near or pass the memory that it has for listings."""
import json
import os
import signal
import subprocess
import sys
import time

sys.dont_write_bytecode = True
from support.clients import Client, endings, heaviest_burst, hoarder
from support.markets import ESCAPED, LONG, SIDE, circle, hoarders_market, homes, make_adverts
from support.server import next_reload, publish, running, serving

MB = 1 << 20
AWKWARD = dict(agent="x" * 65, address="x" * 257)  # The allocator rounds these up the most.


def test_the_first_listings_have_to_leave_room_too():
    publish(homes(25_100, **LONG))
    with running(subprocess.PIPE, STET_MEMORY="64M") as server:
        assert server.wait(20) == 1 and server.stdout.read() == b""
        assert b"doesn't fit in the 16 MB" in server.stderr.read()


def test_a_first_file_that_is_far_too_large_stops_the_process():
    publish(homes(200_000))
    with running(subprocess.PIPE, STET_MEMORY="64M") as server:
        assert server.wait(20) == 101 and server.stdout.read() == b""
        assert b"task stopped: Memory" in server.stderr.read()


def test_a_file_too_large_for_memory_is_refused(memory):
    adverts = list(make_adverts())
    with serving(adverts[:6], subprocess.PIPE, STET_MEMORY=memory) as server:
        client = Client()
        before = client.ask([{}])
        publish(dict(advert, address=LONG["address"]) for advert in adverts)
        server.send_signal(signal.SIGHUP)
        assert any(b"reload: failed" in line for line in server.stderr)
        assert client.ask([{}]) == before

        publish(adverts[:1])
        server.send_signal(signal.SIGHUP)
        assert any(b"reload: done" in line for line in server.stderr)
        assert client.ask([{}])[0]["total"] == 1


def test_a_reload_waits_for_the_listings_that_calls_hold():
    """Two such markets fit, but not three."""
    with serving(homes(100_000), subprocess.PIPE, STET_MEMORY="256M") as server:
        publish(homes(100_001), "second")
        publish(homes(100_002), "third")
        crowd = Client()
        crowd.send([dict(area=circle(256, SIDE), deadline_ms=4000)] * 1000)
        sent = time.monotonic()
        for name in ["second", "third"]:
            os.rename(name, "listings.jsonl")
            server.send_signal(signal.SIGHUP)
            assert b"reload: done" in next_reload(server)
        assert time.monotonic() - sent > 3.5
        assert len(endings(crowd.receive(1000))) == 1000
        assert crowd.ask([{}])[0]["total"] == 100_002


def size_in_memory(advert):
    """This and `reload_needs` are README.md's figures."""
    return 170 + len(advert["agent"] + advert["address"]) * 5 // 4


def reload_needs(advert):
    return len(json.dumps(advert)) + 1 + 2 * size_in_memory(advert)


def filling(room, need, adverts):
    """As many of the adverts as fit in that room."""
    for advert in adverts:
        room -= need(advert)
        if room < 0:
            return
        yield advert


def in_homes_of(size, adverts):
    return (dict(advert, property=i // size) for i, advert in enumerate(adverts))


SHAPES = {
    "short": lambda: homes(MB),
    "awkward": lambda: homes(MB, **AWKWARD),
    "escaped": lambda: homes(MB, **ESCAPED),
    "crowded": lambda: in_homes_of(33, homes(MB, agent="x", address="x")),
}


def test_no_file_costs_a_connection(megabytes):
    """Each file just fits, or just doesn't, and every connection holds all that it can."""
    small = hoarders_market(1000)
    room = (0.35 * megabytes - 12) * MB - sum(map(size_in_memory, small))
    files = []
    for name, adverts in SHAPES.items():
        for share, outcome in [(0.99, b"done"), (1.01, b"failed")]:
            files.append((f"{name}-{share}", outcome))
            publish(filling(room * share, reload_needs, adverts()), files[-1][0])
    publish([dict(small[0], features=[""] * MB)], "one-line")
    publish(small, "small")

    def reload(name, outcome):
        os.link(name, "new.jsonl")
        os.rename("new.jsonl", "listings.jsonl")
        server.send_signal(signal.SIGHUP)
        line = next_reload(server)
        assert line.startswith(b"reload: " + outcome), (name, line)

    with serving(small, subprocess.PIPE, STET_MEMORY=f"{megabytes}M") as server:
        clients = [hoarder(server, *heaviest_burst()) for _ in range(megabytes // 64)]
        for name, outcome in files + [("one-line", b"failed")]:
            reload(name, outcome)
            reload("small", b"done")
        for client in clients:
            client.expect_every_end()


def test_searches_go_on_beside_a_large_file(count, seconds):
    with open("log", "wb") as log, serving(homes(1000, **LONG), log, STET_MEMORY="256M"):
        publish(homes(count))
        client, totals, stop = Client(), [], time.monotonic() + seconds
        while time.monotonic() < stop:
            replies = client.ask([dict(page_size=50)] * 500)
            assert endings(replies) == ["complete"] * 500
            totals += [reply["total"] for reply in replies if reply["type"] == "matches"]
    with open("log") as file:
        log = file.read()
    assert "task stopped" not in log, log
    assert set(totals) == {1000} and "reload: failed" in log, log


def test_a_file_like_the_last_is_taken(count, memory):
    with serving(homes(count), subprocess.PIPE, STET_MEMORY=memory) as server:
        publish(homes(count + 1))
        server.send_signal(signal.SIGHUP)
        assert b"reload: done" in next_reload(server)
        assert Client().ask([{}])[0]["total"] == count + 1


def main():
    test_the_first_listings_have_to_leave_room_too()
    test_a_first_file_that_is_far_too_large_stops_the_process()
    test_a_file_too_large_for_memory_is_refused("32M")  # too little to read the file
    test_a_file_too_large_for_memory_is_refused("96M")  # too little to parse it
    test_a_reload_waits_for_the_listings_that_calls_hold()
    test_no_file_costs_a_connection(64)
    test_searches_go_on_beside_a_large_file(400_000, seconds=7)
    test_a_file_like_the_last_is_taken(100_000, "256M")
    test_a_file_like_the_last_is_taken(1_000_000, "2G")


if __name__ == "__main__":
    main()
