# Reviews

## 2027-01-07, at 290db02
One bug, which needs a small memory limit and thousands of large outlines. No wrong answer was found.

### What was tried
All of it was on the built server.
- 7,200 random searches on 150 markets, against a separate model. They had many ties, the largest prices and coordinates, outlines that cross themselves, odd text and agents who disagree. Every page, count, suggestion and preview agreed.
- About 75 odd requests and adverts, such as repeated names, `1.0`, `1e3`, bad UTF-8 and deep nesting.
- Listings that were doubled, cut short, emptied, removed and reached through swapped links. A million homes, reloaded five times. Files too large for 64 to 512 MB, reloaded during bursts.
- Steady overload, homes with 1,000 adverts, and late readers beside a prompt one. Connections that were quiet, slow to read or always partway through a line, each for over two minutes.
- SIGTERM with 300 calls open, also after a half-close or half a line, and during a reload.

### Bug: a burst of drawn areas, within every limit, gets the website's connection reset
**Input.** Start with `STET_MEMORY=64M` and 15,000 homes, and wait six seconds. Home `i`, from 0, has a 100-byte `agent`, a 300-byte `address`, a `price` of `100000 + 10 * i`, 3 `bedrooms`, an `x` of `i % 200 * 1000` and a `y` of `i // 200 * 1000`. On one connection, send 4,096 searches with different ids, `"page_size":6`, `"deadline_ms":10000` and an `area` of 256 corners on a circle of radius 15,000 around (100000, 100000). Begin to read after three seconds, while still sending.

**Right answer.** Each search gets its stages and one `end`, or else `busy` (rules 7 and 10). README.md allows a connection for each 64 MB, 256 corners, 4,096 open calls and 25,000 homes owed, and this asks for 24,576. NOTES.md gives a reader a minute.

**What it did.** It reset the connection, so every house hunter's open search was lost with no `end`. The log has `task stopped: Memory (the process's limit is 64 MB, with 53 MB in use…`. The process kept running. That happened in all six runs, with waits of three and eight seconds.
- With 8 corners, with no wait, or with 128 MB, all 4,096 got their ends.
- It also happened at 64 MB with 40,000 homes that have short names, and at 96 MB with 30,000 that have long ones. Both had a radius of 8,000 and a wait of eight seconds.
- At 32 MB, where README.md still allows one connection, it happens to a client that reads at once, with 1,000 homes and a radius of 90,000.
- It wasn't seen at 128 MB or more, and a late reader was never seen to cost another its connection.

### For the owner to decide
Each of these follows from a rule or a gap that README.md or NOTES.md names, and could hurt a user.
1. **One large drawing can cost other people their counts.** On 250,000 homes, a search for a 256-corner circle over the whole map came just before one with only `max_price`. That one needs about 20 ms, but ended at its default deadline with no counts. Should cheap work be allowed to pass?
2. **A file that's cut short can hide homes with no warning.** The example's first four lines were accepted as a market of three homes, and the log said only `reload: done`. An empty file is refused at a reload, but a restart on that same file serves no homes, and logs nothing. Should the start refuse it too?
3. **One advert can hold up all the listings.** `"address":null`, or a price of `5.5`, refuses the whole file, and the server won't start on it. A `null` kind or list of features is accepted.
4. **Previews can cost a search its suggestions.** On 250,000 homes, 24 narrow searches at once all had suggestions by the default deadline. With `"preview":5`, six had none. Should suggestions be sent without `adds` when time runs out?
5. **Previews can make an ordinary burst `busy`.** On the example listings, 1,000 searches had `max_price`, `min_bedrooms`, one kind, one feature and `"preview":5`, and 485 were refused. This is NOTES.md's open question.
6. **A refusal can look like the end of an open call.** With call 7 open, `{"type":"search","id":7,"preview":6}` got `invalid` with id 7, and the call's stages and `end` followed. NOTES.md says that a search whose `id` is in use gets `duplicate_id`, but doesn't say whether that includes an invalid one.
7. **A loop that's drawn the other way round makes a hole.** A home in the middle of a square area wasn't found once the outline also circled it backwards. It came only as a suggestion to raise `within`.

## 2027-01-07, second review, at a30a79f
Two bugs, both in replacing the listings. No search got a wrong answer from the listings that were loaded. The first review's bug is still there, and the server answers a new connection properly after it.

### What was tried
All of it was on the built server.
- Reloads near the memory limit, with files of many sizes, and clients that read at different speeds. Files that are replaced again and again.
- A folder that's swapped, recreated or reached through a link. A file that's appended to, has an older date, or becomes a link, a folder or a pipe.
- Paging through 95,000 homes with 300,000 adverts and only six prices, with property numbers chosen to collide. Every home came once, in order, by the right advert.
- 15,000 connections that close, reset or stop partway through a line, beside 600,000 searches and 600 reloads. Memory and open files didn't grow.
- About 40 more odd requests and adverts, such as ids that are nearly whole, escaped names and two requests on a line.
- A half-close with 20,000 searches unanswered, SIGINT, and SIGTERM with slow and late readers. A late reader beside a prompt one at 128 MB, where neither lost its connection.

### Bug 1: a reload that nears the memory limit gets the website's connection reset
**Input.** Start with `STET_MEMORY=256M` and 1,000 homes. Home `i`, from 0, has a 100-byte `agent`, a 300-byte `address`, a `price` of `100000 + 10 * i`, 3 `bedrooms`, and an `x` and a `y` of 0. Rename over that file one of 400,000 such homes, but with the agent `Oak & Co` and the address `4 Mill Lane` (47 MB). Meanwhile, on one connection, send 500 searches with only an `id` and `"page_size":50`, read up to their 500 ends, and repeat. The client reads at once, and parses each line with Python's `json.loads`.

**Right answer.** README.md says that a file that doesn't fit in memory "is refused and logged, and the old listings stay". So the searches should go on, and each should get its stages and one `end` (rules 7 and 10). They're within every limit, and README.md allows four connections at this size.

**What it did.** It refused the file, but also reset the connection, so 500 open searches got no `end`. The log has `task stopped: Memory (the process's limit is 256 MB, with 190 MB in use, and this task is using 8599 KB…`. That happened in six runs of six, at the first reload or at its first retry. With no new file, the same client ran for 20 seconds without a fault, in five runs of five.
- It happened in 18 of 22 runs with files of 300,000 to 1,100,000 homes, and in three of four with bursts of 250.
- It also happens with a file that's **accepted**. With 265,000 homes, both runs had the reset and then `reload: done`.
- At 512 MB, with a million homes, it happened in one run of four.
- It wasn't seen at 1 GB, with short names, with the default `page_size`, with bursts of 100, or with a client that doesn't parse its replies.

Unlike the first review's bug, it needs no area and no late reader.

### Bug 2: listings that are replaced every few seconds aren't picked up
This one is smaller, since it's logged and needs a busy feed.

**Input.** Start with a million homes (about 225 MB, which take two seconds to read). Every two seconds, rename a whole, valid file over the old one, with one home's price changed. Search for that home after each rename.

**Right answer.** A price that's at most some seconds old. README.md says to change the listings in just this way, and that the server looks every five seconds. Neither it nor NOTES.md gives this as a reason to refuse a file.

**What it did.** In both runs it served the original listings for the whole two minutes, through 60 new files, and caught up only once they stopped. Each try logged `reload: failed… a file changed while it was read`, though no file was ever changed in place.
- It can happen with six homes too. With a rename every 2.5 or 0.5 seconds on ext4, the listings stuck for 35 to 95 seconds, and the log said `a file keeps changing`. That was in four runs of four where the next file was written straight after each rename, so that a few inode numbers kept coming back. It wasn't seen where each file was written just before its rename.

### For the owner to decide
1. **A shutdown gives a slow reader about 12 seconds, and not a minute.** A client had sent 500 searches before SIGTERM, and read 100 lines a second. It got 338 ends and then a reset. The server exited with 0 and logged nothing. Rule 10 says "even during a shutdown", and neither README.md nor NOTES.md gives this limit.
2. **Paging across a reload can repeat one home and skip another, with no sign.** Homes 1 to 4 cost 100, 200, 300 and 400, and the first page had 1 and 2. Then home 1 rose to 350 and home 3 fell to 150. The next page had 1 and 4, with the same `total`. Should a reply say which listings it's from?
3. **A file that starts the server may be too large ever to reload.** At 256 MB it started on 200,000 homes. It then read the unchanged file again, and logged `reload: failed` three times in 40 seconds. No later file of that size can be taken without a restart. Should the start warn of that?
4. **One line that's too long keeps a connection for good, with no `id` ever sent.** At 64 MB, a stranger sent 70,000 `x`s and a newline, and fell silent. The website was still `busy` 75 seconds later. NOTES.md allows only a minute's silence before a first request, but doesn't say whether such a line is one.
5. **A last search with no newline is dropped at a half-close,** with no refusal. The searches before it are answered.
