#!/usr/bin/env python3
"""Checks the built server's counts and previews on a large market."""
import sys

sys.dont_write_bytecode = True
from support.clients import Client
from support.markets import FEATURES, KINDS, SIDE, circle, make_adverts
from support.server import serving


def test_counts_agree_with_a_plain_search(adverts, **ticked):
    listed = {(a["property"], feature) for a in adverts for feature in a["features"]}

    def found(min_price=None, max_price=None, min_bedrooms=None, max_bedrooms=None, within=0,
              kinds=None, features=None):
        return len({
            a["property"] for a in adverts
            if (min_price is None or a["price"] >= min_price)
            and (max_price is None or a["price"] <= max_price)
            and (min_bedrooms is None or a["bedrooms"] >= min_bedrooms)
            and (max_bedrooms is None or a["bedrooms"] <= max_bedrooms)
            and (within is None
                 or max(a["x"] - 30_000, 0) ** 2 + max(a["y"] - 30_000, 0) ** 2 <= within ** 2)
            and (not kinds or a["kind"] in kinds)
            and all((a["property"], feature) in listed for feature in features or [])
        })

    wanted = dict(max_price=400_000, min_bedrooms=3, **ticked)
    corner = [[0, 0], [30_000, 0], [30_000, 30_000], [0, 30_000]]
    matches, counts, _ = Client().ask([dict(wanted, area=corner)])
    assert matches["total"] == found(**wanted)
    for menu in counts["menus"]:
        for choice in menu["choices"]:
            assert choice["homes"] == found(**{**wanted, menu["limit"]: choice["value"]}), choice


def test_previews_agree_with_pages(search):
    client = Client()
    matches, _, reply, _ = client.ask([dict(search, preview=5)])
    found = {home["property"] for home in matches["homes"]}
    limits = [name.replace("area", "within") for name in search]
    helpful = {it for it in limits if client.ask([{**search, it: None}])[0]["total"] > len(found)}
    assert helpful and {it["limit"] for it in reply["suggestions"]} == helpful, reply
    for suggestion in reply["suggestions"]:
        page = client.ask([{**search, suggestion["limit"]: suggestion["value"]}])[0]["homes"]
        assert suggestion["adds"] == [home for home in page if home["property"] not in found][:5]


def main():
    adverts = list(make_adverts())
    with serving(adverts):
        test_counts_agree_with_a_plain_search(adverts)
        test_counts_agree_with_a_plain_search(adverts, kinds=KINDS[1:3], features=FEATURES[:2])
        narrow = dict(
            min_price=300_000, max_price=500_000, min_bedrooms=2, max_bedrooms=3,
            area=circle(256, SIDE // 40), kinds=KINDS[:1], features=FEATURES[:2],
        )
        test_previews_agree_with_pages(narrow)
        test_previews_agree_with_pages(dict(min_bedrooms=6, area=circle(256, SIDE)))


if __name__ == "__main__":
    main()
