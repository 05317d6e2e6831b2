#!/usr/bin/env python3
"""Tries the built server where work takes real time: load, deadlines, reloads and shutdown.

The test runner sets PROGRAM and PORT. Set HOMES for a larger market.
"""
import contextlib
import json
import math
import os
import random
import signal
import socket
import subprocess
import time

PORT = int(os.environ["PORT"])
HOMES = int(os.environ.get("HOMES", 100_000))
SIDE = 200_000  # of the map, in metres
MAX_OPEN_CALLS = 4096
MAX_HOMES_OWED = 25_000
STAGES = ["matches", "counts", "suggestions"]
KINDS = ["flat", "terraced", "semi_detached", "detached", "bungalow", "other"]
FEATURES = ["garden", "parking", "balcony", "step_free", "chain_free"]


def make_adverts():
    """Every fifth home has a second agent, who disagrees about all but its place."""
    rng, words = random.Random(1), random.Random(2)
    for number in range(HOMES):
        x, y = rng.randrange(SIDE), rng.randrange(SIDE)
        for agent in ["oak", "elm"] if number % 5 == 0 else ["oak"]:
            price, bedrooms = rng.randrange(50, 1500) * 1000, rng.randrange(6)
            yield dict(
                property=number, agent=agent, price=price, bedrooms=bedrooms, x=x, y=y,
                kind=words.choice(KINDS), features=words.sample(FEATURES, words.randrange(5)),
            )


def homes(count, agent="Oak & Co", address="4 Mill Lane"):
    for i in range(count):
        yield dict(
            property=i, agent=agent, address=address, price=100_000 + 10 * i, bedrooms=3, x=0, y=0,
        )


def publish(adverts, name="listings.jsonl"):
    with open("new.jsonl", "w") as file:
        file.writelines(json.dumps(advert) + "\n" for advert in adverts)
    os.rename("new.jsonl", name)


def circle(corners, radius):
    angles = [2 * math.pi * i / corners for i in range(corners)]
    return [[SIDE // 2 + int(radius * f(a)) for f in (math.cos, math.sin)] for a in angles]


def lines_for(searches):
    return "".join(
        json.dumps({"type": "search", "id": id, "deadline_ms": 10_000, **search}) + "\n"
        for id, search in enumerate(searches)
    ).encode()


class Client:
    def __init__(self):
        self.socket = socket.create_connection(("127.0.0.1", PORT), timeout=60)
        self.lines = self.socket.makefile("rb")

    def send(self, searches):
        self.socket.sendall(lines_for(searches))

    def receive(self, calls):
        replies = []
        while calls > 0:
            replies.append(json.loads(self.lines.readline()))
            calls -= replies[-1]["type"] in ("end", "refused")
        return replies

    def ask(self, searches):
        self.send(searches)
        return self.receive(len(searches))


def endings(replies):
    """Checks that each call had its stages in order and one end, and returns how each ended."""
    calls = {}
    for reply in replies:
        calls.setdefault(reply["id"], []).append(reply)
    for *stages, last in calls.values():
        assert [stage["type"] for stage in stages] == STAGES[: len(stages)], stages
        if last["reason"] == "complete":
            assert len(stages) == (3 if stages[0]["total"] < 5 else 2), stages
    return [call[-1]["reason"] for call in calls.values()]


def test_counts_agree_with_a_plain_search(adverts, **ticked):
    listed = {(a["property"], feature) for a in adverts for feature in a["features"]}

    def found(min_price=None, max_price=None, min_bedrooms=None, max_bedrooms=None, within=0,
              kinds=None, features=None):
        return len({
            a["property"] for a in adverts
            if (min_price is None or a["price"] >= min_price)
            and (max_price is None or a["price"] <= max_price)
            and (min_bedrooms is None or a["bedrooms"] >= min_bedrooms)
            and (max_bedrooms is None or a["bedrooms"] <= max_bedrooms)
            and (within is None
                 or max(a["x"] - 30_000, 0) ** 2 + max(a["y"] - 30_000, 0) ** 2 <= within ** 2)
            and (not kinds or a["kind"] in kinds)
            and all((a["property"], feature) in listed for feature in features or [])
        })

    wanted = dict(max_price=400_000, min_bedrooms=3, **ticked)
    corner = [[0, 0], [30_000, 0], [30_000, 30_000], [0, 30_000]]
    matches, counts, _ = Client().ask([dict(wanted, area=corner)])
    assert matches["total"] == found(**wanted)
    for menu in counts["menus"]:
        for choice in menu["choices"]:
            assert choice["homes"] == found(**{**wanted, menu["limit"]: choice["value"]}), choice


def test_all_matches_come_first(searches):
    replies = Client().ask(searches)
    assert endings(replies) == ["complete"] * len(searches)
    order = [reply["type"] for reply in replies if reply["type"] != "end"]
    assert order == sorted(order, key=STAGES.index), order


def test_a_client_that_never_reads_holds_nobody_up():
    stuck = Client()
    stuck.socket.settimeout(1)
    try:
        # The server stops reading once its replies back up, so there's input left in the socket.
        for _ in range(100):
            stuck.socket.sendall(b'{"type":"search","id":1,"unknown":1}\n' * 50_000)
        raise AssertionError("the server went on reading")
    except socket.timeout:
        assert endings(Client().ask([{}])) == ["complete"]
    stuck.socket.close()


def check_times_behind_a_crowd():
    """A busy machine can delay any one call, so only the quickest of several has to be prompt."""
    client, to_matches, to_end = Client(), [], []
    for _ in range(5):
        sent = time.monotonic()
        client.send([dict(deadline_ms=400, max_price=0)])
        assert json.loads(client.lines.readline())["type"] == "matches"
        to_matches.append(time.monotonic() - sent)
        assert client.receive(1)[-1]["reason"] == "deadline"
        to_end.append(time.monotonic() - sent)
    assert min(to_matches) < 0.05, to_matches
    assert 0.4 <= min(to_end) < 0.45, to_end


def test_a_newcomer_overtakes_later_stages():
    crowd = Client()
    crowd.send([dict(area=circle(256, SIDE), max_price=0)] * 200)
    for _ in range(200):
        assert json.loads(crowd.lines.readline())["type"] == "matches"
    first, *_, last = Client().ask([dict(deadline_ms=1000, max_price=0)])
    assert (first["type"], last["reason"]) == ("matches", "deadline"), last
    check_times_behind_a_crowd()

    crowd.socket.sendall(b"".join(b'{"type":"cancel","id":%d}\n' % id for id in range(200)))
    assert all(reply["type"] != "suggestions" for reply in crowd.receive(200))


def test_the_largest_overload_ends_on_time():
    page_size = MAX_HOMES_OWED // MAX_OPEN_CALLS  # the largest that can fill the schedule at once
    search = dict(area=circle(256, SIDE), page_size=page_size, deadline_ms=10_000)
    client = Client()
    client.send([search] * (MAX_OPEN_CALLS + 100))
    sent = time.monotonic()
    replies = client.receive(MAX_OPEN_CALLS + 100)
    assert time.monotonic() - sent < 15
    assert set(endings(replies)) == {"deadline", "busy"}
    assert endings(replies).count("busy") == 100
    assert {reply["type"] for reply in replies} == {"matches", "end", "refused"}


def test_a_half_closed_client_gets_its_answers():
    client = Client()
    client.send([{}] * 3)
    client.socket.shutdown(socket.SHUT_WR)
    assert endings(client.receive(3)) == ["complete"] * 3
    assert client.lines.read() == b""


def test_a_call_never_mixes_two_markets(server, adverts):
    publish(advert for advert in adverts if advert["property"] % 2 == 0)
    server.send_signal(signal.SIGHUP)
    client, total, give_up = Client(), HOMES, time.monotonic() + 60
    while total == HOMES:
        assert time.monotonic() < give_up
        matches, counts, _ = client.ask([{}])
        total = matches["total"]
        assert all(menu["choices"][-1]["homes"] == total for menu in counts["menus"])
    assert total == (HOMES + 1) // 2


def test_a_hangup_during_the_first_read_is_harmless(adverts):
    os.remove("listings.jsonl")
    os.mkfifo("listings.jsonl")  # The server is still reading this until we close it.
    with running() as server:
        with open("listings.jsonl", "w") as pipe:
            server.send_signal(signal.SIGHUP)
            pipe.write(json.dumps(adverts[0]))
        assert server.stdout.readline().startswith(b"listening")
        assert Client().ask([{}])[0]["total"] == 1


def test_a_shutdown_finishes_open_calls(server):
    client = Client()
    client.send([dict(max_price=0)] * 20)
    first = json.loads(client.lines.readline())
    server.terminate()
    assert endings([first] + client.receive(20)) == ["complete"] * 20
    assert server.wait(20) == 0


def test_a_shutdown_starts_no_call(server):
    """A call that began now could have its deadline after the server has gone, and get no end."""
    crowd, client = Client(), Client()

    # The crowd's matches have to be quick, since it lets the client pass after half its time.
    crowd.send([dict(area=circle(256, SIDE), max_price=0)] * 200)
    for _ in range(200):
        crowd.lines.readline()
    client.send([dict(deadline_ms=2000)])
    first = json.loads(client.lines.readline())
    time.sleep(0.2)
    server.terminate()
    time.sleep(0.5)  # The client is still waiting for its counts.
    client.socket.sendall(b'{"type":"search","id":1,"deadline_ms":10000}\n')
    assert json.loads(client.lines.readline()) == dict(type="refused", id=1, reason="shutting_down")
    assert endings([first, *map(json.loads, client.lines)]) in (["complete"], ["deadline"])
    crowd.socket.shutdown(socket.SHUT_RDWR)
    assert server.wait(20) == 0


@contextlib.contextmanager
def running(log=None, **environment):
    options = ["--listen", f"127.0.0.1:{PORT}", "--listings", "listings.jsonl"]
    server = subprocess.Popen(
        [os.environ["PROGRAM"], *options],
        stdout=subprocess.PIPE,
        stderr=log,
        env={**os.environ, **environment},
    )
    try:
        yield server
    finally:
        server.kill()
        server.wait()


@contextlib.contextmanager
def serving(adverts, log=None, **environment):
    publish(adverts)
    with running(log, **environment) as server:
        assert server.stdout.readline().startswith(b"listening")
        yield server


def main():
    adverts = list(make_adverts())

    # On a small market, a call can be finished in less time than it takes to read the next.
    with serving(adverts[:6]):
        test_all_matches_come_first([dict(max_price=1)] * 100)
        test_all_matches_come_first([dict(max_price=1)] * 500)
        test_all_matches_come_first([{}] * 1000)
        test_a_client_that_never_reads_holds_nobody_up()
    test_a_hangup_during_the_first_read_is_harmless(adverts)
    with serving(adverts[:6000]):
        test_all_matches_come_first([dict(area=circle(256, SIDE // 4), max_price=1)] * 2)

    with serving(adverts) as server:
        test_counts_agree_with_a_plain_search(adverts)
        test_counts_agree_with_a_plain_search(adverts, kinds=KINDS[1:3], features=FEATURES[:2])
        test_all_matches_come_first([dict(max_price=0)] * 20)
        test_a_half_closed_client_gets_its_answers()
        test_a_newcomer_overtakes_later_stages()
        test_the_largest_overload_ends_on_time()
        test_a_call_never_mixes_two_markets(server, adverts)
        test_a_shutdown_finishes_open_calls(server)
    with serving(adverts) as server:
        test_a_shutdown_starts_no_call(server)


if __name__ == "__main__":
    main()
