#!/usr/bin/env python3
"""Sends the heaviest bursts that README.md allows down one connection, with the least memory."""
import sys
import time

sys.dont_write_bytecode = True
from support.clients import MAX_OPEN_CALLS, LateReader, heaviest_burst, hoarder
from support.markets import ESCAPED, LONG, circle, hoarders_market, homes
from support.server import serving


def spread_homes(count):
    for i, home in enumerate(homes(count, **LONG)):
        yield dict(home, x=i % 200 * 1000, y=i // 200 * 1000)


def test_a_burst_of_drawn_areas_is_answered(count, corners):
    with serving(spread_homes(15_000), STET_MEMORY="64M"):
        client = LateReader([dict(page_size=6, area=circle(corners, 15_000))] * count)
        time.sleep(3)
        client.expect_every_end()
        assert client.ask([{}])[0]["total"] == 15_000


def test_no_burst_costs_the_connection(longest, homes_in, words):
    with serving(hoarders_market(25_000, words), STET_MEMORY="64M") as server:
        client = hoarder(server, *heaviest_burst(longest, homes_in))
        client.expect_every_end()
        assert client.ask([{}])[0]["total"] == 25_000


def main():
    test_no_burst_costs_the_connection("area", "pages", LONG)
    test_no_burst_costs_the_connection("essential", "pages", ESCAPED)
    for count, corners in [(MAX_OPEN_CALLS, 256), (MAX_OPEN_CALLS, 8), (500, 256)]:
        test_a_burst_of_drawn_areas_is_answered(count, corners)


if __name__ == "__main__":
    main()
