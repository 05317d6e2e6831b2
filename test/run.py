#!/usr/bin/env python3
"""Tries the built server where work takes real time: load, deadlines, reloads and shutdown."""
import json
import os
import signal
import socket
import sys
import time

sys.dont_write_bytecode = True
from support.clients import MAX_HOMES_OWED, MAX_OPEN_CALLS, STAGES, Client, endings
from support.markets import FEATURES, HOMES, KINDS, SIDE, circle, make_adverts
from support.server import publish, running, serving


def test_counts_agree_with_a_plain_search(adverts, **ticked):
    listed = {(a["property"], feature) for a in adverts for feature in a["features"]}

    def found(min_price=None, max_price=None, min_bedrooms=None, max_bedrooms=None, within=0,
              kinds=None, features=None):
        return len({
            a["property"] for a in adverts
            if (min_price is None or a["price"] >= min_price)
            and (max_price is None or a["price"] <= max_price)
            and (min_bedrooms is None or a["bedrooms"] >= min_bedrooms)
            and (max_bedrooms is None or a["bedrooms"] <= max_bedrooms)
            and (within is None
                 or max(a["x"] - 30_000, 0) ** 2 + max(a["y"] - 30_000, 0) ** 2 <= within ** 2)
            and (not kinds or a["kind"] in kinds)
            and all((a["property"], feature) in listed for feature in features or [])
        })

    wanted = dict(max_price=400_000, min_bedrooms=3, **ticked)
    corner = [[0, 0], [30_000, 0], [30_000, 30_000], [0, 30_000]]
    matches, counts, _ = Client().ask([dict(wanted, area=corner)])
    assert matches["total"] == found(**wanted)
    for menu in counts["menus"]:
        for choice in menu["choices"]:
            assert choice["homes"] == found(**{**wanted, menu["limit"]: choice["value"]}), choice


def test_all_matches_come_first(searches):
    replies = Client().ask(searches)
    assert endings(replies) == ["complete"] * len(searches)
    order = [reply["type"] for reply in replies if reply["type"] != "end"]
    assert order == sorted(order, key=STAGES.index), order


def test_a_client_that_never_reads_holds_nobody_up():
    stuck = Client()
    stuck.socket.settimeout(1)
    try:
        # The server stops reading once its replies back up, so there's input left in the socket.
        for _ in range(100):
            stuck.socket.sendall(b'{"type":"search","id":1,"unknown":1}\n' * 50_000)
        raise AssertionError("the server went on reading")
    except socket.timeout:
        assert endings(Client().ask([{}])) == ["complete"]
    stuck.socket.close()


def check_times_behind_a_crowd():
    """A busy machine can delay any one call, so only the quickest of several has to be prompt."""
    client, to_matches, to_end = Client(), [], []
    for _ in range(5):
        sent = time.monotonic()
        client.send([dict(deadline_ms=400, max_price=0)])
        assert json.loads(client.lines.readline())["type"] == "matches"
        to_matches.append(time.monotonic() - sent)
        assert client.receive(1)[-1]["reason"] == "deadline"
        to_end.append(time.monotonic() - sent)
    assert min(to_matches) < 0.05, to_matches
    assert 0.4 <= min(to_end) < 0.45, to_end


def test_a_newcomer_overtakes_later_stages():
    crowd = Client()
    crowd.send([dict(area=circle(256, SIDE), max_price=0)] * 200)
    for _ in range(200):
        assert json.loads(crowd.lines.readline())["type"] == "matches"
    first, *_, last = Client().ask([dict(deadline_ms=1000, max_price=0)])
    assert (first["type"], last["reason"]) == ("matches", "deadline"), last
    check_times_behind_a_crowd()

    crowd.socket.sendall(b"".join(b'{"type":"cancel","id":%d}\n' % id for id in range(200)))
    assert all(reply["type"] != "suggestions" for reply in crowd.receive(200))


def test_the_largest_overload_ends_on_time():
    page_size = MAX_HOMES_OWED // MAX_OPEN_CALLS  # the largest that can fill the schedule at once
    search = dict(area=circle(256, SIDE), page_size=page_size, deadline_ms=10_000)
    client = Client()
    client.send([search] * (MAX_OPEN_CALLS + 100))
    sent = time.monotonic()
    replies = client.receive(MAX_OPEN_CALLS + 100)
    assert time.monotonic() - sent < 15
    assert set(endings(replies)) == {"deadline", "busy"}
    assert endings(replies).count("busy") == 100
    assert {reply["type"] for reply in replies} == {"matches", "end", "refused"}


def test_a_half_closed_client_gets_its_answers():
    client = Client()
    client.send([{}] * 3)
    client.socket.shutdown(socket.SHUT_WR)
    assert endings(client.receive(3)) == ["complete"] * 3
    assert client.lines.read() == b""


def test_a_call_never_mixes_two_markets(server, adverts):
    publish(advert for advert in adverts if advert["property"] % 2 == 0)
    server.send_signal(signal.SIGHUP)
    client, total, give_up = Client(), HOMES, time.monotonic() + 60
    while total == HOMES:
        assert time.monotonic() < give_up
        matches, counts, _ = client.ask([{}])
        total = matches["total"]
        assert all(menu["choices"][-1]["homes"] == total for menu in counts["menus"])
    assert total == (HOMES + 1) // 2


def test_a_hangup_during_the_first_read_is_harmless(adverts):
    os.remove("listings.jsonl")
    os.mkfifo("listings.jsonl")  # The server is still reading this until we close it.
    with running() as server:
        with open("listings.jsonl", "w") as pipe:
            server.send_signal(signal.SIGHUP)
            pipe.write(json.dumps(adverts[0]))
        assert server.stdout.readline().startswith(b"listening")
        assert Client().ask([{}])[0]["total"] == 1


def test_a_shutdown_finishes_open_calls(server):
    client = Client()
    client.send([dict(max_price=0)] * 20)
    first = json.loads(client.lines.readline())
    server.terminate()
    assert endings([first] + client.receive(20)) == ["complete"] * 20
    assert server.wait(20) == 0


def test_a_shutdown_starts_no_call(server):
    """A call that began now could have its deadline after the server has gone, and get no end."""
    crowd, client = Client(), Client()

    # The crowd's matches have to be quick, since it lets the client pass after half its time.
    crowd.send([dict(area=circle(256, SIDE), max_price=0)] * 200)
    for _ in range(200):
        crowd.lines.readline()
    client.send([dict(deadline_ms=2000)])
    first = json.loads(client.lines.readline())
    time.sleep(0.2)
    server.terminate()
    time.sleep(0.5)  # The client is still waiting for its counts.
    client.socket.sendall(b'{"type":"search","id":1,"deadline_ms":10000}\n')
    assert json.loads(client.lines.readline()) == dict(type="refused", id=1, reason="shutting_down")
    assert endings([first, *map(json.loads, client.lines)]) in (["complete"], ["deadline"])
    crowd.socket.shutdown(socket.SHUT_RDWR)
    assert server.wait(20) == 0


def main():
    adverts = list(make_adverts())

    # On a small market, a call can be finished in less time than it takes to read the next.
    with serving(adverts[:6]):
        test_all_matches_come_first([dict(max_price=1)] * 100)
        test_all_matches_come_first([dict(max_price=1)] * 500)
        test_all_matches_come_first([{}] * 1000)
        test_a_client_that_never_reads_holds_nobody_up()
    test_a_hangup_during_the_first_read_is_harmless(adverts)
    with serving(adverts[:6000]):
        test_all_matches_come_first([dict(area=circle(256, SIDE // 4), max_price=1)] * 2)

    with serving(adverts) as server:
        test_counts_agree_with_a_plain_search(adverts)
        test_counts_agree_with_a_plain_search(adverts, kinds=KINDS[1:3], features=FEATURES[:2])
        test_all_matches_come_first([dict(max_price=0)] * 20)
        test_a_half_closed_client_gets_its_answers()
        test_a_newcomer_overtakes_later_stages()
        test_the_largest_overload_ends_on_time()
        test_a_call_never_mixes_two_markets(server, adverts)
        test_a_shutdown_finishes_open_calls(server)
    with serving(adverts) as server:
        test_a_shutdown_starts_no_call(server)


if __name__ == "__main__":
    main()
