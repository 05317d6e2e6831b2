#!/usr/bin/env python3
"""Tries clients that go on sending to the built server after SIGTERM."""
import json
import sys
import threading
import time

sys.dont_write_bytecode = True
from run import SIDE, Client, circle, endings, make_adverts, serving

CALLS = 40  # Their counts are far more work than fits in their deadline.
DEADLINE = 4


def search(id):
    return b'{"type":"search","id":%d}\n' % id


def shut_down_with_calls_open(server):
    client = Client()
    client.send([dict(area=circle(256, SIDE), deadline_ms=DEADLINE * 1000)] * CALLS)
    client.socket.sendall(search(0))
    *replies, refusal = client.receive(1)  # By now the server has read every search.
    assert refusal["reason"] == "duplicate_id"
    server.terminate()
    time.sleep(0.3)
    return client, replies


def keep_sending(client, lines_at_once):
    """Sends that many new searches every millisecond, until the connection closes."""
    def send():
        try:
            for first in range(1000, sys.maxsize, lines_at_once):
                client.socket.sendall(b"".join(map(search, range(first, first + lines_at_once))))
                time.sleep(0.001)
        except OSError:
            pass

    threading.Thread(target=send, daemon=True).start()


def test_requests_are_answered_at_once(server):
    client, replies = shut_down_with_calls_open(server)
    client.socket.sendall(search(900) + search(1) + b'{"type":"cancel","id":2}\n')
    replies += client.receive(3)
    answers = [reply for reply in replies if "reason" in reply]
    assert answers == [
        {"type": "refused", "id": 900, "reason": "shutting_down"},
        {"type": "refused", "id": 1, "reason": "duplicate_id"},
        {"type": "end", "id": 2, "reason": "canceled"},
    ], answers
    replies += map(json.loads, client.lines)
    assert len(endings(reply for reply in replies if reply["type"] != "refused")) == CALLS


def test_a_sender_does_not_prolong_the_shutdown(server):
    client, replies = shut_down_with_calls_open(server)
    began = time.monotonic()
    keep_sending(client, 1)
    replies += map(json.loads, client.lines)
    assert time.monotonic() - began < DEADLINE + 3
    assert len(endings(reply for reply in replies if reply["id"] < CALLS)) == CALLS
    late = [reply for reply in replies if reply["id"] >= CALLS]
    assert late
    for id, reply in enumerate(late, 1000):
        assert reply == {"type": "refused", "id": id, "reason": "shutting_down"}


def main():
    adverts = list(make_adverts())
    for test in [test_requests_are_answered_at_once, test_a_sender_does_not_prolong_the_shutdown]:
        with serving(adverts) as server:
            test(server)
            assert server.wait(3) == 0


main()
