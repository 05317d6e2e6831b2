#!/usr/bin/env python3
"""Tries the built server under a memory limit."""
import random
import signal
import subprocess
import sys
import time

sys.dont_write_bytecode = True
from support.clients import MAX_HOMES_OWED, MAX_OPEN_CALLS, Client, endings
from support.markets import LONG, make_adverts, near_misses
from support.server import publish, serving


def test_a_connection_too_many_is_told_so(room):
    clients = []
    for _ in range(room):
        clients.append(Client())
        replies = clients[-1].ask([{}])
        assert replies[-1]["reason"] == "complete", (len(clients), replies)
    assert Client().ask([{}]) == [{"type": "refused", "reason": "busy"}]
    for client in clients:
        assert endings(client.ask([{}])) == ["complete"]


def differing_pages(calls):
    rng = random.Random(2)
    starts = (dict(price=rng.randrange(1_400_000), property=0) for _ in range(calls))
    return [dict(page_size=50, after=after) for after in starts]


def test_seven_late_readers_leave_room_for_an_eighth():
    clients = [Client() for _ in range(7)]
    for client in clients:
        client.send(differing_pages(MAX_OPEN_CALLS))
    time.sleep(15)
    assert endings(Client().ask([{}])) == ["complete"]
    for client in clients:
        reasons = endings(client.receive(MAX_OPEN_CALLS))
        assert len(reasons) == MAX_OPEN_CALLS and set(reasons) <= {"complete", "deadline", "busy"}


def test_late_readers_all_get_their_replies(search, fillers):
    """Every connection that's let in holds all that it can: a schedule's worth of calls, as many
    homes as it may be owed, which `fillers` ask for, and as much input as the server will take."""
    calls = MAX_OPEN_CALLS - 1
    probe, clients = Client(), []
    while (client := Client()).ask([{}])[0]["type"] != "refused":
        clients.append(client)
    assert clients
    for client in clients:
        client.send([dict(search, page_size=0)] * (calls - len(fillers)) + fillers)
        for _ in range(2):  # The first may be older than some of the client's calls.
            while endings(probe.ask([dict(max_price=0)])) != ["complete"]:
                pass  # Its last stage waits for the older calls.
        client.socket.sendall((b'{"type":"cancel","id":9999}'.ljust(1023) + b"\n") * 3500)
    for client in clients:
        assert set(endings(client.receive(calls))) <= {"complete", "deadline"}


def test_a_file_too_large_for_memory_is_refused(server, adverts):
    client = Client()
    before = client.ask([{}])
    publish(dict(advert, address=LONG["address"]) for advert in adverts)
    server.send_signal(signal.SIGHUP)
    assert any(b"reload: failed" in line for line in server.stderr)
    assert client.ask([{}]) == before

    publish(adverts[:1])
    server.send_signal(signal.SIGHUP)
    assert any(b"reload: done" in line for line in server.stderr)
    assert client.ask([{}])[0]["total"] == 1


def main():
    adverts = list(make_adverts())
    for megabytes, room in [(512, 8), (32, 1), (127, 1), (128, 2), (2560, 40)]:
        with serving(adverts[:6], STET_MEMORY=f"{megabytes}M"):
            test_a_connection_too_many_is_told_so(room)
    wordy = [dict(advert, **LONG) for advert in adverts[:10_000]]
    with serving(wordy, STET_MEMORY="512M"):
        test_seven_late_readers_leave_room_for_an_eighth()
    pages = differing_pages(MAX_HOMES_OWED // 50)
    with serving(wordy, STET_MEMORY="256M"):
        test_late_readers_all_get_their_replies({}, pages)
    search, misses = near_misses()
    with serving(wordy[:2000] + misses, STET_MEMORY="256M"):
        _, counts, suggestions, _ = Client().ask([search])
        assert (len(counts["menus"]), len(suggestions["suggestions"])) == (7, 15)
        test_late_readers_all_get_their_replies(search, pages)
    search, misses = near_misses(5, **LONG)
    for size in [1, 5]:
        previews = [dict(search, page_size=0, preview=size)] * (MAX_HOMES_OWED // (15 * size))
        with serving(misses, STET_MEMORY="256M"):
            _, _, suggestions, _ = Client().ask(previews[:1])
            assert [len(it["adds"]) for it in suggestions["suggestions"]] == [size] * 15
            test_late_readers_all_get_their_replies(search, previews)
    for megabytes in [32, 96]:  # too few to read the file, and too few to parse it
        with serving(adverts[:6], subprocess.PIPE, STET_MEMORY=f"{megabytes}M") as server:
            test_a_file_too_large_for_memory_is_refused(server, adverts)


if __name__ == "__main__":
    main()
