#!/usr/bin/env python3
"""Has every connection that a memory limit lets in hold all that it can, at the same time."""
import sys

sys.dont_write_bytecode = True
from support.clients import MAX_HOMES_OWED, MAX_OPEN_CALLS, Client, differing_pages, endings
from support.markets import LONG, make_adverts, near_misses
from support.server import serving


def test_late_readers_all_get_their_replies(search, fillers):
    """Every connection that's let in holds all that it can: a schedule's worth of calls, as many
    homes as it may be owed, which `fillers` ask for, and as much input as the server will take."""
    calls = MAX_OPEN_CALLS - 1
    probe, clients = Client(), []
    while (client := Client()).ask([{}])[0]["type"] != "refused":
        clients.append(client)
    assert clients
    for client in clients:
        client.send([dict(search, page_size=0)] * (calls - len(fillers)) + fillers)
        for _ in range(2):  # The first may be older than some of the client's calls.
            while endings(probe.ask([dict(max_price=0)])) != ["complete"]:
                pass  # Its last stage waits for the older calls.
        client.socket.sendall((b'{"type":"cancel","id":9999}'.ljust(1023) + b"\n") * 3500)
    for client in clients:
        assert set(endings(client.receive(calls))) <= {"complete", "deadline"}


def main():
    wordy = [dict(advert, **LONG) for advert in make_adverts()][:10_000]
    pages = differing_pages(MAX_HOMES_OWED // 50)
    with serving(wordy, STET_MEMORY="256M"):
        test_late_readers_all_get_their_replies({}, pages)
    search, misses = near_misses()
    with serving(wordy[:2000] + misses, STET_MEMORY="256M"):
        _, counts, suggestions, _ = Client().ask([search])
        assert (len(counts["menus"]), len(suggestions["suggestions"])) == (7, 15)
        test_late_readers_all_get_their_replies(search, pages)
    search, misses = near_misses(5, **LONG)
    for size in [1, 5]:
        previews = [dict(search, page_size=0, preview=size)] * (MAX_HOMES_OWED // (15 * size))
        with serving(misses, STET_MEMORY="256M"):
            _, _, suggestions, _ = Client().ask(previews[:1])
            assert [len(it["adds"]) for it in suggestions["suggestions"]] == [size] * 15
            test_late_readers_all_get_their_replies(search, previews)


if __name__ == "__main__":
    main()
