# Notes

## Open questions
SPEC.md is a short brief. These are the answers that the program gives for now.

- **Where do listings come from?** From one file of adverts, which the operator replaces. Agents don't talk to this server, and it saves nothing.
- **What are the map's coordinates?** Whole metres on a flat grid, such as a national grid or a UTM zone. The website converts from latitude and longitude.
- **How is a drawn area loosened?** By also taking homes within some distance of it.
- **How little is "little"?** Fewer than five homes.
- **Which change is smallest, when one is money and another is metres?** They aren't compared. Each limit that's a number gets its own smallest change.
- **What if a good file is replaced by a bad one before the server has looked?** The good one is gone and is never served, so the 15 seconds don't hold for it. The bad one is refused and logged.

## Rules that must always hold
1. I'm shown the homes that fit my filters, and no others.
2. The number beside a choice is the number of homes that I get by picking it, from the same listings.
3. A home counts once, however many agents advertise it.
4. I'm never asked to loosen a filter that I marked essential.
5. A suggestion really finds more homes, and no smaller change to that limit would.
6. While I'm waiting for my matches, the server doesn't work on anybody's counts or suggestions.
7. My call ends exactly once, and at its deadline I have whole stages, in order, and never part of one.
8. Somebody else's bad line never costs me my search, once our connection has sent a readable `id`.
9. A client that's slow to read never costs another its connection.
10. Every search that the server reads gets either one refusal, or its whole stages in order and one end, even during a shutdown.
11. A home has a feature exactly when one of its agents lists it, whichever advert I'm shown.
12. The number beside a tick box is the number of homes that I get by clicking it, each counted once.
13. I'm never asked to drop a feature that I marked essential, or to add a kind if I marked kinds essential.
14. A home that I'm shown with a suggestion is one that I'd get by taking it, and don't get now.
15. No home that a suggestion would add is passed over for a dearer one.
16. Every search that I send before closing my side gets one refusal, or its stages and one end.
17. However often good listings are replaced, I'm shown recent ones.
18. Neither new listings nor a burst of searches ever costs the website its connection, given 64 MB of memory.

## Other rules
The owner has decided these:
- If agents disagree about a home, one advert has to meet the filters of price, bedrooms, area and kind by itself. But the home has the features of all its adverts, even those that the search doesn't match.
- An advert's kind is `other` if it's missing, `null` or not exactly one of ours, and features that aren't exactly ours are ignored. Any other type of value makes a bad line. In a search, an unknown name is `invalid`.
- Adding one kind and dropping one feature are all equally small changes, so every one that finds more homes is suggested. Two clicks never are.
- Marking something essential does nothing if the search doesn't filter by it, and never affects the counts.
- On 250,000 homes, a typical search's counts may take at most a third longer than they did without kinds and features, whether or not it filters by them.
- A line with no readable `id`, even a blank one, gets one `invalid` refusal with a `detail` and no `id`. An `id` is never guessed, there or for `too_long`.
- A search during a shutdown is refused, for as long as its connection is owed replies.
- A file with more than 1,000 adverts for one property number is refused, and the log gives the limit and one such number.
- Junk may hold up counts, since only the website can connect. Counts and suggestions wait while any connection has input to read, even if it turns out not to be a search.
- Nobody waits for a client whose unread replies have filled its connection. README.md says where else rule 6 stops.
- During a shutdown, lines that came while a connection's last replies were being written are answered before it closes, but only until about 1,024 of its lines have been read since SIGTERM.
- A line of HTTP is refused like any other foreign line, so a connection that begins with one is told why and then closed.
- Previews count towards the 25,000 homes that a connection may be owed, so a burst of searches with previews is `busy` sooner than one without.
- A shutdown lasts about 12 seconds at most, and a client that hasn't read its replies by then loses them. Rule 10 stops there.
- An invalid request is `invalid` even if its `id` is in use. No refusal ends an open call.
- Each page comes from the listings of its own call, so paging across a reload may repeat or skip a home.
- A file that's cut at a line's end can't be told from a smaller market, and is taken.
- Where an outline loops back round the other way, it leaves a hole.

And these are the program's own:
- Within a stage the oldest call goes first, but one that has used half its time lets fresher calls pass. A call that has begun a stage gives way only to an earlier stage.
- Work goes in turns of about a millisecond, so a deadline or a new search may be noticed a turn or two later. A stage that's completed in that turn is still sent. A turn never splits a home, so one with hundreds of adverts can make it a millisecond or two longer.
- Previews are part of the suggestions' stage, so a call whose deadline comes while they're being found gets no suggestions.
- A minimum above its maximum isn't an error. It finds nothing, and gets suggestions.
- An area includes its outline, and wherever the outline overlaps itself going the same way round. Distances are rounded up to a metre.
- Homes of equal price are listed by property number. Of a home's equally cheap adverts, the first in the file is shown.
- An unknown field is refused in a request, but ignored in an advert. An advert's `address` may be left out, but can't be `null`.
- A file that has gone missing leaves the old listings in place.
- A refused file is tried again after 10, 20 and 40 seconds, and then every minute. Meanwhile, and while a file is settling, the server looks for a new one several times a second.
- The log warns of a file that's less than half the size of the one before, and of one that has been changing in place for 20 seconds.
- If the server started on a pipe, only SIGHUP makes it look at the file again.
- A valid search whose `id` is in use gets `duplicate_id`, even if it would also be `busy` or `shutting_down`.
- Canceling a call that isn't open gets no reply.
- If a connection sends a line with no readable `id` before any that has one, it may be speaking another protocol, so it's closed after the refusal. A line that's too long is only skipped, and counts as neither.
- A connection may be silent for a minute before its first request, and for any time after that. It's dropped if it stalls for a minute within a line, or in reading its replies.
- When there's no room for another connection, it gets `busy` with no `id`.
