#!/usr/bin/env python3
"""Has every connection that a memory limit lets in hold all that it can, at the same time."""
import sys

sys.dont_write_bytecode = True
from support.clients import MAX_HOMES_OWED, Client, differing_pages, endings, full_previews, hoarder
from support.markets import LONG, make_adverts, near_misses
from support.server import serving


def test_late_readers_all_get_their_replies(adverts, search, fillers):
    """Three connections hold all that they can, and the fourth is still served."""
    with serving(adverts, STET_MEMORY="256M") as server:
        prompt, hoarders = Client(), []
        for _ in range(3):
            hoarders.append(hoarder(server, search, fillers))
            assert endings(prompt.ask([dict(max_price=0)])) == ["complete"]
        assert Client().ask([{}]) == [{"type": "refused", "reason": "busy"}]
        for client in hoarders:
            client.expect_every_end()


def answer_from(adverts, search):
    with serving(adverts):
        return Client().ask([search])


def main():
    wordy = [dict(advert, **LONG) for advert in make_adverts()][:10_000]
    pages = differing_pages(MAX_HOMES_OWED // 50)
    test_late_readers_all_get_their_replies(wordy, {}, pages)

    search, misses = near_misses()
    _, counts, suggestions, _ = answer_from(wordy[:2000] + misses, search)
    assert (len(counts["menus"]), len(suggestions["suggestions"])) == (7, 15)
    test_late_readers_all_get_their_replies(wordy[:2000] + misses, search, pages)

    search, misses = near_misses(5, **LONG)
    for size in [1, 5]:
        previews = full_previews(search, size)
        _, _, suggestions, _ = answer_from(misses, previews[0])
        assert [len(it["adds"]) for it in suggestions["suggestions"]] == [size] * 15
        test_late_readers_all_get_their_replies(misses, search, previews)


if __name__ == "__main__":
    main()
