#!/usr/bin/env python3
"""Checks who goes first, and that deadlines are kept, where work takes real time."""
import json
import socket
import sys
import time

sys.dont_write_bytecode = True
from support.clients import MAX_HOMES_OWED, MAX_OPEN_CALLS, STAGES, Client, endings
from support.markets import SIDE, circle, make_adverts
from support.server import serving


def test_all_matches_come_first(searches):
    replies = Client().ask(searches)
    assert endings(replies) == ["complete"] * len(searches)
    order = [reply["type"] for reply in replies if reply["type"] != "end"]
    assert order == sorted(order, key=STAGES.index), order


def test_a_client_that_never_reads_holds_nobody_up():
    stuck = Client()
    stuck.socket.settimeout(1)
    try:
        # The server stops reading once its replies back up, so there's input left in the socket.
        for _ in range(100):
            stuck.socket.sendall(b'{"type":"search","id":1,"unknown":1}\n' * 50_000)
        raise AssertionError("the server went on reading")
    except socket.timeout:
        assert endings(Client().ask([{}])) == ["complete"]
    stuck.socket.close()


def test_a_half_closed_client_gets_its_answers():
    client = Client()
    client.send([{}] * 3)
    client.socket.shutdown(socket.SHUT_WR)
    assert endings(client.receive(3)) == ["complete"] * 3
    assert client.lines.read() == b""


def check_times_behind_a_crowd():
    """A busy machine can delay any one call, so only the quickest of several has to be prompt."""
    client, to_matches, to_end = Client(), [], []
    for _ in range(5):
        sent = time.monotonic()
        client.send([dict(deadline_ms=400, max_price=0)])
        assert json.loads(client.lines.readline())["type"] == "matches"
        to_matches.append(time.monotonic() - sent)
        assert client.receive(1)[-1]["reason"] == "deadline"
        to_end.append(time.monotonic() - sent)
    assert min(to_matches) < 0.05, to_matches
    assert 0.4 <= min(to_end) < 0.45, to_end


def test_a_newcomer_overtakes_later_stages():
    crowd = Client()
    crowd.send([dict(area=circle(256, SIDE), max_price=0)] * 200)
    for _ in range(200):
        assert json.loads(crowd.lines.readline())["type"] == "matches"
    first, *_, last = Client().ask([dict(deadline_ms=1000, max_price=0)])
    assert (first["type"], last["reason"]) == ("matches", "deadline"), last
    check_times_behind_a_crowd()

    crowd.socket.sendall(b"".join(b'{"type":"cancel","id":%d}\n' % id for id in range(200)))
    assert all(reply["type"] != "suggestions" for reply in crowd.receive(200))


def test_the_largest_overload_ends_on_time():
    page_size = MAX_HOMES_OWED // MAX_OPEN_CALLS  # the largest that can fill the schedule at once
    search = dict(area=circle(256, SIDE), page_size=page_size, deadline_ms=10_000)
    client = Client()
    client.send([search] * (MAX_OPEN_CALLS + 100))
    sent = time.monotonic()
    replies = client.receive(MAX_OPEN_CALLS + 100)
    assert time.monotonic() - sent < 15
    assert set(endings(replies)) == {"deadline", "busy"}
    assert endings(replies).count("busy") == 100
    assert {reply["type"] for reply in replies} == {"matches", "end", "refused"}


def main():
    adverts = list(make_adverts())

    # On a small market, a call can be finished in less time than it takes to read the next.
    with serving(adverts[:6]):
        test_all_matches_come_first([dict(max_price=1)] * 100)
        test_all_matches_come_first([dict(max_price=1)] * 500)
        test_all_matches_come_first([{}] * 1000)
        test_a_client_that_never_reads_holds_nobody_up()
    with serving(adverts[:6000]):
        test_all_matches_come_first([dict(area=circle(256, SIDE // 4), max_price=1)] * 2)
    with serving(adverts):
        test_all_matches_come_first([dict(max_price=0)] * 20)
        test_a_half_closed_client_gets_its_answers()
        test_a_newcomer_overtakes_later_stages()
        test_the_largest_overload_ends_on_time()


if __name__ == "__main__":
    main()
