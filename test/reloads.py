#!/usr/bin/env python3
"""Replaces the built server's listings while it's being searched."""
import os
import signal
import subprocess
import sys
import threading
import time

sys.dont_write_bytecode = True
from support.clients import Client
from support.markets import HOMES, example, homes, make_adverts
from support.server import next_reload, publish, running, serving


def test_a_call_never_mixes_two_markets():
    adverts = list(make_adverts())
    with serving(adverts) as server:
        publish(advert for advert in adverts if advert["property"] % 2 == 0)
        server.send_signal(signal.SIGHUP)
        client, total, give_up = Client(), HOMES, time.monotonic() + 60
        while total == HOMES:
            assert time.monotonic() < give_up
            matches, counts, _ = client.ask([{}])
            total = matches["total"]
            assert all(menu["choices"][-1]["homes"] == total for menu in counts["menus"])
        assert total == (HOMES + 1) // 2


def test_a_rename_during_a_read_does_not_spoil_it():
    with serving(homes(6), subprocess.PIPE) as server:
        publish(homes(200_000))
        server.send_signal(signal.SIGHUP)
        time.sleep(0.05)
        publish(homes(1))
        assert b"reload: done" in next_reload(server)


def test_a_file_that_changes_during_its_read_is_refused():
    with serving(homes(6), subprocess.PIPE) as server:
        publish(homes(200_000))
        is_read = threading.Event()

        def keep_writing():
            with open("listings.jsonl", "r+b", buffering=0) as file:
                while not is_read.wait(0.005):
                    os.pwrite(file.fileno(), b"{", 0)

        threading.Thread(target=keep_writing, daemon=True).start()
        server.send_signal(signal.SIGHUP)
        outcome = next_reload(server)
        is_read.set()
        assert b"reload: failed" in outcome and b"changed" in outcome, outcome
        assert Client().ask([{}])[0]["total"] == 6
        assert b"reload: done" in next_reload(server)
        assert Client().ask([{}])[0]["total"] == 200_000


def test_a_busy_feed_is_followed(count, period, seconds):
    """Home 0's price is its file's number. Each file is written straight after the rename before,
    so that it gets the inode which that freed."""
    publish(homes(count))
    with open("listings.jsonl") as file:
        first, rest = file.readline(), file.read()

    def write_next(price):
        with open("next.jsonl", "w") as file:
            file.writelines([first.replace("100000", str(price)), rest])

    write_next(0)
    os.rename("next.jsonl", "listings.jsonl")
    began = time.monotonic()
    with running() as server:
        assert server.stdout.readline().startswith(b"listening")
        renamed = [time.monotonic()]
        bound = 15 + 2 * (renamed[0] - began)
        client = Client()
        for number in range(1, int(seconds / period) + 1):
            write_next(number)
            time.sleep(max(0, renamed[0] + number * period - time.monotonic()))
            os.rename("next.jsonl", "listings.jsonl")
            renamed.append(time.monotonic())
            shown = client.ask([dict(page_size=1)])[0]["homes"][0]["price"]
            assert shown == number or renamed[-1] - renamed[shown + 1] < bound, (number, shown)


def test_a_link_that_is_renamed_into_place_is_followed():
    with serving(example()):
        client = Client()
        for lines, total in [(3, 2), (4, 3)]:
            publish(example()[:lines], f"first-{lines}.jsonl")
            os.symlink(f"first-{lines}.jsonl", "link")
            os.rename("link", "listings.jsonl")
            give_up = time.monotonic() + 15
            while client.ask([{}])[0]["total"] != total:
                assert time.monotonic() < give_up
                time.sleep(0.1)


def main():
    test_a_call_never_mixes_two_markets()
    test_a_rename_during_a_read_does_not_spoil_it()
    test_a_file_that_changes_during_its_read_is_refused()
    test_a_busy_feed_is_followed(6, period=2.5, seconds=30)
    test_a_link_that_is_renamed_into_place_is_followed()


if __name__ == "__main__":
    main()
