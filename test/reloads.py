#!/usr/bin/env python3
"""Replaces the built server's listings while it's being searched."""
import os
import sys
import time

sys.dont_write_bytecode = True
from run import Client, homes, publish, running


def test_a_busy_feed_is_followed(count, period, seconds):
    """Home 0's price is its file's number. Each file is written straight after the rename before,
    so that it gets the inode which that freed."""
    publish(homes(count))
    with open("listings.jsonl") as file:
        first, rest = file.readline(), file.read()

    def write_next(price):
        with open("next.jsonl", "w") as file:
            file.writelines([first.replace("100000", str(price)), rest])

    write_next(0)
    os.rename("next.jsonl", "listings.jsonl")
    began = time.monotonic()
    with running() as server:
        assert server.stdout.readline().startswith(b"listening")
        renamed = [time.monotonic()]
        bound = 15 + 2 * (renamed[0] - began)
        client = Client()
        for number in range(1, int(seconds / period) + 1):
            write_next(number)
            time.sleep(max(0, renamed[0] + number * period - time.monotonic()))
            os.rename("next.jsonl", "listings.jsonl")
            renamed.append(time.monotonic())
            shown = client.ask([dict(page_size=1)])[0]["homes"][0]["price"]
            assert shown == number or renamed[-1] - renamed[shown + 1] < bound, (number, shown)


def main():
    test_a_busy_feed_is_followed(6, period=2.5, seconds=30)
    test_a_busy_feed_is_followed(200_000, period=0.1, seconds=20)


if __name__ == "__main__":
    main()
