#!/usr/bin/env python3
"""Tries previews on the built server, on a large market and with late readers."""
import sys
import time

sys.dont_write_bytecode = True
from support.clients import MAX_HOMES_OWED, MAX_OPEN_CALLS, Client, endings
from support.markets import FEATURES, KINDS, LONG, SIDE, circle, make_adverts, near_misses
from support.server import serving


def test_previews_agree_with_pages(search):
    client = Client()
    matches, _, reply, _ = client.ask([dict(search, preview=5)])
    found = {home["property"] for home in matches["homes"]}
    limits = [name.replace("area", "within") for name in search]
    helpful = {it for it in limits if client.ask([{**search, it: None}])[0]["total"] > len(found)}
    assert helpful and {it["limit"] for it in reply["suggestions"]} == helpful, reply
    for suggestion in reply["suggestions"]:
        page = client.ask([{**search, suggestion["limit"]: suggestion["value"]}])[0]["homes"]
        assert suggestion["adds"] == [home for home in page if home["property"] not in found][:5]


def test_previews_past_the_limit_are_busy(search):
    clients = [Client() for _ in range(3)]
    for client in clients:
        client.send([dict(search, page_size=0, preview=5)] * MAX_OPEN_CALLS)
    time.sleep(5)
    assert endings(Client().ask([{}])) == ["complete"]
    for client in clients:
        reasons = endings(client.receive(MAX_OPEN_CALLS))
        assert len(reasons) == MAX_OPEN_CALLS and set(reasons) == {"complete", "busy"}
        assert reasons.count("complete") >= MAX_HOMES_OWED // (15 * 5)


def main():
    with serving(make_adverts()):
        narrow = dict(
            min_price=300_000, max_price=500_000, min_bedrooms=2, max_bedrooms=3,
            area=circle(256, SIDE // 40), kinds=KINDS[:1], features=FEATURES[:2],
        )
        test_previews_agree_with_pages(narrow)
        test_previews_agree_with_pages(dict(min_bedrooms=6, area=circle(256, SIDE)))
    search, misses = near_misses(5, **LONG)
    with serving(misses, STET_MEMORY="256M"):
        test_previews_past_the_limit_are_busy(search)


if __name__ == "__main__":
    main()
