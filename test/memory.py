#!/usr/bin/env python3
"""Tries the built server under a memory limit."""
import random
import signal
import subprocess
import sys

sys.dont_write_bytecode = True
from run import MAX_OPEN_CALLS, Client, endings, make_adverts, publish, serving


def test_a_connection_too_many_is_told_so():
    clients = []
    for _ in range(20):
        clients.append(Client())
        replies = clients[-1].ask([{}])
        if replies[0]["type"] == "refused":
            break
    assert replies == [{"type": "refused", "reason": "busy"}], replies
    assert endings(clients[0].ask([{}])) == ["complete"]


def test_late_readers_all_get_their_replies():
    """Every connection that's let in holds all that it can: a schedule's worth of full pages that
    differ from each other, and behind those, as much input as the server will take."""
    rng, calls = random.Random(2), MAX_OPEN_CALLS - 1
    probe, clients = Client(), []
    while (client := Client()).ask([{}])[0]["type"] != "refused":
        clients.append(client)
    assert clients
    for client in clients:
        starts = [dict(price=rng.randrange(1_400_000), property=0) for _ in range(calls)]
        client.send(dict(page_size=50, after=after) for after in starts)
        while endings(probe.ask([dict(max_price=0)])) != ["complete"]:
            pass  # Its last stage waits for the client's calls.
        client.socket.sendall((b'{"type":"cancel","id":9999}'.ljust(1023) + b"\n") * 3500)
    for client in clients:
        assert set(endings(client.receive(calls))) <= {"complete", "deadline"}


def test_a_file_too_large_for_memory_is_refused(server, adverts):
    client = Client()
    before = client.ask([{}])
    publish(dict(advert, address="x" * 300) for advert in adverts)
    server.send_signal(signal.SIGHUP)
    assert any(b"reload: failed" in line for line in server.stderr)
    assert client.ask([{}]) == before

    publish(adverts[:1])
    server.send_signal(signal.SIGHUP)
    assert any(b"reload: done" in line for line in server.stderr)
    assert client.ask([{}])[0]["total"] == 1


def main():
    adverts = list(make_adverts())
    with serving(adverts[:6], STET_MEMORY="2560M"):  # room for eight connections
        test_a_connection_too_many_is_told_so()
    wordy = [dict(advert, agent="x" * 100, address="x" * 300) for advert in adverts[:10_000]]
    with serving(wordy, STET_MEMORY="1G"):
        test_late_readers_all_get_their_replies()
    for megabytes in [32, 96]:  # too few to read the file, and too few to parse it
        with serving(adverts[:6], subprocess.PIPE, STET_MEMORY=f"{megabytes}M") as server:
            test_a_file_too_large_for_memory_is_refused(server, adverts)


main()
