# Notes

## Rules that must always hold
1. I'm shown the homes that fit my filters, and no others.
2. The number beside a choice or a tick box is the number of homes that I get by picking it, from the same listings.
3. A home counts once, however many agents advertise it.
4. A home has a feature exactly when one of its agents lists it, whichever advert I'm shown.
5. I'm never asked to loosen anything that I marked essential, whether by changing a limit, adding a kind or dropping a feature.
6. A suggestion really finds more homes, and no smaller change to that limit would.
7. A home that I'm shown with a suggestion is one that I'd get by taking it, and don't get now. None of those is passed over for a dearer one.
8. While I'm waiting for my matches, the server doesn't work on anybody's counts or suggestions. README.md's "Who goes first" says where this stops.
9. Every search that the server reads, and every one that I send before closing my side, gets either one refusal, or whole stages in order and exactly one end. That holds at a deadline too, and for the 12 seconds or so that a shutdown may last.
10. Somebody else's bad line never costs me my search, once our connection has sent a readable `id`.
11. Given 64 MB of memory, neither new listings nor a burst of searches ever costs the website its connection. Nor does another client that's slow to read.
12. However often good listings are replaced, I'm shown recent ones.

## Other rules
Searches:
- If agents disagree about a home, one advert has to meet the filters of price, bedrooms, area and kind by itself. Of a home's equally cheap adverts, the first in the file is shown.
- A minimum above its maximum isn't an error. It finds nothing, and gets suggestions.
- An area includes its outline, and wherever the outline overlaps itself going the same way round. Distances are rounded up to a metre.
- Changes to different limits aren't compared, so each limit that's a number gets its own smallest change. Adding one kind and dropping one feature are all equally small, and two clicks are never suggested.
- Marking something essential does nothing if the search doesn't filter by it, and never affects the counts.
- On 250,000 homes, kinds and features may add at most a third to the time of a typical search's counts, whether or not it filters by them.

Turns:
- Within a stage the oldest call goes first, but one that has used half its time lets fresher calls pass. A call that has begun a stage gives way only to an earlier stage.
- A deadline may be noticed a turn or two late, and a stage that's completed in that turn is still sent. A turn never splits a home, so one with hundreds of adverts can make it a millisecond or two longer.
- Previews are part of the suggestions' stage, so a call whose deadline comes while they're being found gets no suggestions.
- Counts and suggestions wait while any connection has input to read, even if it turns out not to be a search. Junk may hold them up, since only the website can connect.

Requests and connections:
- A request with an unknown field or an unknown name is `invalid`.
- A valid search whose `id` is in use gets `duplicate_id`, even if it would also be `busy` or `shutting_down`.
- Canceling a call that isn't open gets no reply.
- A line with no readable `id`, even a blank one or a line of HTTP, gets one `invalid` refusal with a `detail` and no `id`. An `id` is never guessed, there or for `too_long`.
- A line that's too long is only skipped. It never closes a connection, and doesn't count as having sent an `id`.
- A connection may be silent for a minute before its first request, and for any time after that. It's dropped if it stalls for a minute within a line, or in reading its replies.
- When there's no room for another connection, it gets `busy` with no `id`.
- During a shutdown, lines that came while a connection's last replies were being written are answered before it closes, but only until about 1,024 of its lines have been read since SIGTERM.

The file of listings:
- An advert's unknown fields are ignored. Its `address` may be left out, but can't be `null`. A `kind` that isn't text, or `features` that aren't a list of texts, make a bad line unless they're `null`.
- When a home has too many adverts, the log gives the limit and one such property number.
- A file that has gone missing leaves the old listings in place.
- A refused file is tried again after 10, 20 and 40 seconds, and then every minute. Meanwhile, and while a file is settling, the server looks for a new one several times a second.
- The log warns of a file that's less than half the size of the one before, and of one that has been changing in place for 20 seconds.
- If the server started on a pipe, only SIGHUP makes it look at the file again.
