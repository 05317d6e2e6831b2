#!/usr/bin/env python3
"""Tries previews on the built server, with late readers under a memory limit."""
import sys
import time

sys.dont_write_bytecode = True
from memory import near_misses, test_late_readers_all_get_their_replies
from run import MAX_HOMES_OWED, MAX_OPEN_CALLS, Client, endings, serving


def test_previews_past_the_limit_are_busy(search):
    clients = [Client() for _ in range(3)]
    for client in clients:
        client.send([dict(search, page_size=0, preview=5)] * MAX_OPEN_CALLS)
    time.sleep(5)
    assert endings(Client().ask([{}])) == ["complete"]
    for client in clients:
        reasons = endings(client.receive(MAX_OPEN_CALLS))
        assert len(reasons) == MAX_OPEN_CALLS and set(reasons) == {"complete", "busy"}
        assert reasons.count("complete") >= MAX_HOMES_OWED // (15 * 5)


def main():
    search, misses = near_misses(5, agent="x" * 100, address="x" * 300)
    for size in [1, 5]:
        previews = [dict(search, page_size=0, preview=size)] * (MAX_HOMES_OWED // (15 * size))
        with serving(misses, STET_MEMORY="256M"):
            _, _, suggestions, _ = Client().ask(previews[:1])
            assert [len(it["adds"]) for it in suggestions["suggestions"]] == [size] * 15
            test_late_readers_all_get_their_replies(search, previews)
    with serving(misses, STET_MEMORY="256M"):
        test_previews_past_the_limit_are_busy(search)


main()
