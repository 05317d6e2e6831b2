"""Adverts and outlines for the scripts. Set HOMES for a larger market from `make_adverts`."""
import json
import math
import os
import random

HOMES = int(os.environ.get("HOMES", 100_000))
SIDE = 200_000  # of the map, in metres
KINDS = ["flat", "terraced", "semi_detached", "detached", "bungalow", "other"]
FEATURES = ["garden", "parking", "balcony", "step_free", "chain_free"]
LONG = dict(agent="x" * 100, address="x" * 300)  # the longest that are allowed
ESCAPED = dict(LONG, address="\1" * 300)  # Each of these takes six bytes in JSON.


def example():
    with open(os.path.join(os.path.dirname(__file__), "../../example/listings.jsonl")) as file:
        return [json.loads(line) for line in file]


def make_adverts():
    """Every fifth home has a second agent, who disagrees about all but its place."""
    rng, words = random.Random(1), random.Random(2)
    for number in range(HOMES):
        x, y = rng.randrange(SIDE), rng.randrange(SIDE)
        for agent in ["oak", "elm"] if number % 5 == 0 else ["oak"]:
            price, bedrooms = rng.randrange(50, 1500) * 1000, rng.randrange(6)
            yield dict(
                property=number, agent=agent, price=price, bedrooms=bedrooms, x=x, y=y,
                kind=words.choice(KINDS), features=words.sample(FEATURES, words.randrange(5)),
            )


def homes(count, agent="Oak & Co", address="4 Mill Lane"):
    for i in range(count):
        yield dict(
            property=i, agent=agent, address=address, price=100_000 + 10 * i, bedrooms=3, x=0, y=0,
        )


def circle(corners, radius):
    angles = [2 * math.pi * i / corners for i in range(corners)]
    return [[SIDE // 2 + int(radius * f(a)) for f in (math.cos, math.sin)] for a in angles]


def near_misses(copies=1, **words):
    """A search that gets every menu and every suggestion, and the adverts that make it so."""
    search = dict(
        min_price=10, max_price=10, min_bedrooms=10, max_bedrooms=10,
        area=[[0, 0], [9, 0], [0, 9]], kinds=KINDS[:1], features=FEATURES,
    )
    fit = dict(agent="oak", price=10, bedrooms=10, x=0, y=0, kind=KINDS[0], features=FEATURES)
    changes = [dict(price=9), dict(price=11), dict(bedrooms=9), dict(bedrooms=11), dict(x=-5)]
    changes += [dict(kind=kind) for kind in KINDS[1:]]
    changes += [dict(features=[it for it in FEATURES if it != lacking]) for lacking in FEATURES]
    misses = [{**fit, **change, **words} for change in changes * copies]
    return search, [dict(miss, property=10**6 + i) for i, miss in enumerate(misses)]


def hoarders_market(count, words=LONG):
    """The homes for a hoarder's pages and previews have these words, and the others are long."""
    _, misses = near_misses(5, **words)
    return [*homes(100, **words), *list(homes(count - len(misses), **LONG))[100:], *misses]
