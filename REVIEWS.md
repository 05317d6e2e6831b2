# Reviews

## 2027-01-07, at 290db02
One bug, which needs a small memory limit and thousands of large outlines. No wrong answer was found.

### What was tried
All of it was on the built server.
- 7,200 random searches on 150 markets, against a separate model. They had many ties, the largest prices and coordinates, outlines that cross themselves, odd text and agents who disagree. Every page, count, suggestion and preview agreed.
- About 75 odd requests and adverts, such as repeated names, `1.0`, `1e3`, bad UTF-8 and deep nesting.
- Listings that were doubled, cut short, emptied, removed and reached through swapped links. A million homes, reloaded five times. Files too large for 64 to 512 MB, reloaded during bursts.
- Steady overload, homes with 1,000 adverts, and late readers beside a prompt one. Connections that were quiet, slow to read or always partway through a line, each for over two minutes.
- SIGTERM with 300 calls open, also after a half-close or half a line, and during a reload.

### Bug: a burst of drawn areas, within every limit, gets the website's connection reset
**Input.** Start with `STET_MEMORY=64M` and 15,000 homes, and wait six seconds. Home `i`, from 0, has a 100-byte `agent`, a 300-byte `address`, a `price` of `100000 + 10 * i`, 3 `bedrooms`, an `x` of `i % 200 * 1000` and a `y` of `i // 200 * 1000`. On one connection, send 4,096 searches with different ids, `"page_size":6`, `"deadline_ms":10000` and an `area` of 256 corners on a circle of radius 15,000 around (100000, 100000). Begin to read after three seconds, while still sending.

**Right answer.** Each search gets its stages and one `end`, or else `busy` (rules 7 and 10). README.md allows a connection for each 64 MB, 256 corners, 4,096 open calls and 25,000 homes owed, and this asks for 24,576. NOTES.md gives a reader a minute.

**What it did.** It reset the connection, so every house hunter's open search was lost with no `end`. The log has `task stopped: Memory (the process's limit is 64 MB, with 53 MB in use…`. The process kept running. That happened in all six runs, with waits of three and eight seconds.
- With 8 corners, with no wait, or with 128 MB, all 4,096 got their ends.
- It also happened at 64 MB with 40,000 homes that have short names, and at 96 MB with 30,000 that have long ones. Both had a radius of 8,000 and a wait of eight seconds.
- At 32 MB, where README.md still allows one connection, it happens to a client that reads at once, with 1,000 homes and a radius of 90,000.
- It wasn't seen at 128 MB or more, and a late reader was never seen to cost another its connection.

### For the owner to decide
Each of these follows from a rule or a gap that README.md or NOTES.md names, and could hurt a user.
1. **One large drawing can cost other people their counts.** On 250,000 homes, a search for a 256-corner circle over the whole map came just before one with only `max_price`. That one needs about 20 ms, but ended at its default deadline with no counts. Should cheap work be allowed to pass?
2. **A file that's cut short can hide homes with no warning.** The example's first four lines were accepted as a market of three homes, and the log said only `reload: done`. An empty file is refused at a reload, but a restart on that same file serves no homes, and logs nothing. Should the start refuse it too?
3. **One advert can hold up all the listings.** `"address":null`, or a price of `5.5`, refuses the whole file, and the server won't start on it. A `null` kind or list of features is accepted.
4. **Previews can cost a search its suggestions.** On 250,000 homes, 24 narrow searches at once all had suggestions by the default deadline. With `"preview":5`, six had none. Should suggestions be sent without `adds` when time runs out?
5. **Previews can make an ordinary burst `busy`.** On the example listings, 1,000 searches had `max_price`, `min_bedrooms`, one kind, one feature and `"preview":5`, and 485 were refused. This is NOTES.md's open question.
6. **A refusal can look like the end of an open call.** With call 7 open, `{"type":"search","id":7,"preview":6}` got `invalid` with id 7, and the call's stages and `end` followed. NOTES.md says that a search whose `id` is in use gets `duplicate_id`, but doesn't say whether that includes an invalid one.
7. **A loop that's drawn the other way round makes a hole.** A home in the middle of a square area wasn't found once the outline also circled it backwards. It came only as a suggestion to raise `within`.
