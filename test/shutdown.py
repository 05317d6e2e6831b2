#!/usr/bin/env python3
"""Sends the built server SIGTERM while calls are open, and while clients go on sending."""
import json
import random
import socket
import sys
import threading
import time

sys.dont_write_bytecode = True
from support.clients import Client, endings
from support.markets import LONG, SIDE, circle, make_adverts
from support.server import serving

CALLS = 40  # Their counts are far more work than fits in their deadline.
DEADLINE = 4


def test_a_shutdown_finishes_open_calls(server):
    client = Client()
    client.send([dict(max_price=0)] * 20)
    first = json.loads(client.lines.readline())
    server.terminate()
    assert endings([first] + client.receive(20)) == ["complete"] * 20
    assert server.wait(20) == 0


def test_a_shutdown_starts_no_call(server):
    """A call that began now could have its deadline after the server has gone, and get no end."""
    crowd, client = Client(), Client()

    # The crowd's matches have to be quick, since it lets the client pass after half its time.
    crowd.send([dict(area=circle(256, SIDE), max_price=0)] * 200)
    for _ in range(200):
        crowd.lines.readline()
    client.send([dict(deadline_ms=2000)])
    first = json.loads(client.lines.readline())
    time.sleep(0.2)
    server.terminate()
    time.sleep(0.5)  # The client is still waiting for its counts.
    client.socket.sendall(b'{"type":"search","id":1,"deadline_ms":10000}\n')
    assert json.loads(client.lines.readline()) == dict(type="refused", id=1, reason="shutting_down")
    assert endings([first, *map(json.loads, client.lines)]) in (["complete"], ["deadline"])
    crowd.socket.shutdown(socket.SHUT_RDWR)
    assert server.wait(20) == 0


def search(id):
    return b'{"type":"search","id":%d}\n' % id


def shut_down_with_calls_open(server):
    client = Client()
    client.send([dict(area=circle(256, SIDE), deadline_ms=DEADLINE * 1000)] * CALLS)
    client.socket.sendall(search(0))
    *replies, refusal = client.receive(1)  # By now the server has read every search.
    assert refusal["reason"] == "duplicate_id"
    server.terminate()
    time.sleep(0.3)
    return client, replies


def keep_sending(client, line_for, lines_at_once):
    """Sends that many lines, for new ids, every millisecond, until the connection closes."""
    def send():
        try:
            for first in range(1000, sys.maxsize, lines_at_once):
                client.socket.sendall(b"".join(map(line_for, range(first, first + lines_at_once))))
                time.sleep(0.001)
        except OSError:
            pass

    threading.Thread(target=send, daemon=True).start()


def test_requests_are_answered_at_once(server):
    client, replies = shut_down_with_calls_open(server)
    client.socket.sendall(search(900) + search(1) + b'{"type":"cancel","id":2}\n')
    replies += client.receive(3)
    answers = [reply for reply in replies if "reason" in reply]
    assert answers == [
        {"type": "refused", "id": 900, "reason": "shutting_down"},
        {"type": "refused", "id": 1, "reason": "duplicate_id"},
        {"type": "end", "id": 2, "reason": "canceled"},
    ], answers
    replies += map(json.loads, client.lines)
    assert len(endings(reply for reply in replies if reply["type"] != "refused")) == CALLS


def test_a_sender_does_not_prolong_the_shutdown(server):
    client, replies = shut_down_with_calls_open(server)
    began = time.monotonic()
    keep_sending(client, search, 1)
    replies += map(json.loads, client.lines)
    assert time.monotonic() - began < DEADLINE + 3
    assert len(endings(reply for reply in replies if reply["id"] < CALLS)) == CALLS
    late = [reply for reply in replies if reply["id"] >= CALLS]
    assert late
    for id, reply in enumerate(late, 1000):
        assert reply == {"type": "refused", "id": id, "reason": "shutting_down"}


def test_refusals_do_not_bury_the_open_calls_replies(server):
    """This client never stops reading, but it sends far faster than it reads."""
    client, replies = shut_down_with_calls_open(server)
    client.socket.setsockopt(socket.SOL_SOCKET, socket.SO_RCVBUF, 64 << 10)
    give_up = time.monotonic() + DEADLINE + 4
    keep_sending(client, search, 500)
    for count, line in enumerate(client.lines):
        assert time.monotonic() < give_up
        replies.append(json.loads(line))
        if count % 100 == 0:
            time.sleep(0.02)
    assert len(endings(reply for reply in replies if reply["id"] < CALLS)) == CALLS


def test_later_stages_do_not_wait_for_a_flood(server):
    client = Client()
    client.send([dict(max_price=0)] * CALLS)
    first = json.loads(client.lines.readline())
    server.terminate()
    keep_sending(client, lambda _: b'{"type":"cancel","id":999}\n', 100_000)
    assert endings([first] + client.receive(CALLS)) == ["complete"] * CALLS


def any_line(rng, id):
    """A line, and the id and reason of each refusal that it gets during a shutdown."""
    return rng.choice([
        (search(id), [(id, "shutting_down")]),
        (b'{"type":"cancel","id":%d}\n' % id, []),
        (b'{"type":"search","id":%d,"page_size":51}\n' % id, [(id, "invalid")]),
        (b"\n", [(None, "invalid")]),
        (b" " * 70_000 + search(id), [(None, "too_long")]),
    ])


def test_a_late_reader_has_every_line_answered(server, rng):
    """Its calls have ended, but it's owed more replies than a socket holds."""
    client, exchanges = Client(), [any_line(rng, id) for id in range(1000, 1030)]
    client.send([dict(page_size=50)] * 500 + [dict(page_size=51)])
    early = []
    while (reply := json.loads(client.lines.readline()))["type"] != "refused":
        early.append(reply)  # Once the last search is refused, the server has read them all.
    time.sleep(1)
    server.terminate()
    time.sleep(0.3)
    client.socket.sendall(b"".join(line for line, _ in exchanges) + rng.choice([b"", b"{"]))
    time.sleep(0.3)
    began = time.monotonic()
    replies = early + [json.loads(line) for line in client.lines]
    assert time.monotonic() - began < 5
    refusals = [(it.get("id"), it["reason"]) for it in replies if it["type"] == "refused"]
    assert refusals == [refusal for _, due in exchanges for refusal in due], refusals
    assert endings(it for it in replies if it["type"] != "refused") == ["complete"] * 500


def main():
    adverts = list(make_adverts())
    for test in [test_a_shutdown_finishes_open_calls, test_a_shutdown_starts_no_call]:
        with serving(adverts) as server:
            test(server)
    for test in [
        test_requests_are_answered_at_once,
        test_a_sender_does_not_prolong_the_shutdown,
        test_refusals_do_not_bury_the_open_calls_replies,
        test_later_stages_do_not_wait_for_a_flood,
    ]:
        with serving(adverts) as server:
            test(server)
            assert server.wait(3) == 0

    wordy = [dict(advert, **LONG) for advert in adverts[:100]]
    for seed in range(4):
        with serving(wordy) as server:
            test_a_late_reader_has_every_line_answered(server, random.Random(seed))
            assert server.wait(3) == 0


if __name__ == "__main__":
    main()
