#!/usr/bin/env python3
"""Checks the limits that keep clients within memory: on connections, and on what each is owed."""
import sys
import time

sys.dont_write_bytecode = True
from support.clients import MAX_HOMES_OWED, MAX_OPEN_CALLS, Client, differing_pages, endings, junk
from support.markets import LONG, make_adverts, near_misses
from support.server import serving, wait_until_idle


def test_a_connection_too_many_is_told_so(room):
    clients = []
    for _ in range(room):
        clients.append(Client())
        replies = clients[-1].ask([{}])
        assert replies[-1]["reason"] == "complete", (len(clients), replies)
    assert Client().ask([{}]) == [{"type": "refused", "reason": "busy"}]
    for client in clients:
        assert endings(client.ask([{}])) == ["complete"]


def test_seven_late_readers_leave_room_for_an_eighth():
    clients = [Client() for _ in range(7)]
    for client in clients:
        client.send(differing_pages(MAX_OPEN_CALLS))
    time.sleep(15)
    assert endings(Client().ask([{}])) == ["complete"]
    for client in clients:
        reasons = endings(client.receive(MAX_OPEN_CALLS))
        assert len(reasons) == MAX_OPEN_CALLS and set(reasons) <= {"complete", "deadline", "busy"}


def test_previews_past_the_limit_are_busy(search):
    clients = [Client() for _ in range(3)]
    for client in clients:
        client.send([dict(search, page_size=0, preview=5)] * MAX_OPEN_CALLS)
    time.sleep(5)
    assert endings(Client().ask([{}])) == ["complete"]
    for client in clients:
        reasons = endings(client.receive(MAX_OPEN_CALLS))
        assert len(reasons) == MAX_OPEN_CALLS and set(reasons) == {"complete", "busy"}
        assert reasons.count("complete") >= MAX_HOMES_OWED // (15 * 5)


def test_a_late_reader_may_go_on_sending(server):
    client, calls = Client(), MAX_HOMES_OWED // 50
    client.send(differing_pages(calls))
    wait_until_idle(server)  # Its pages are more than a socket holds.
    client.socket.sendall(junk(3500))
    assert set(endings(client.receive(calls))) <= {"complete", "deadline"}


def main():
    adverts = list(make_adverts())
    for megabytes, room in [(512, 8), (32, 1), (127, 1), (128, 2), (2560, 40)]:
        with serving(adverts[:6], STET_MEMORY=f"{megabytes}M"):
            test_a_connection_too_many_is_told_so(room)
    wordy = [dict(advert, **LONG) for advert in adverts[:10_000]]
    with serving(wordy, STET_MEMORY="512M"):
        test_seven_late_readers_leave_room_for_an_eighth()
    with serving(wordy, STET_MEMORY="256M") as server:
        test_a_late_reader_may_go_on_sending(server)
    search, misses = near_misses(5, **LONG)
    with serving(misses, STET_MEMORY="256M"):
        test_previews_past_the_limit_are_busy(search)


if __name__ == "__main__":
    main()
