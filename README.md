# Home search with near misses
This is the search server behind a property website. House hunters keep adjusting a price, a number of bedrooms, some tick boxes and an area drawn on a map, and the website sends all their searches down one TCP connection. Each search starts a *call*, which the server answers in up to three stages:

1. The **matches** are the homes that fit the search.
2. The **counts** say how many homes each choice on the search form would find.
3. The **suggestions** are the smallest single changes that would find more homes. They come only if fewer than five homes match, and they never loosen a filter that's marked essential.

Under load, everybody's earlier stages go before anybody's later ones. When a call reaches its deadline, it ends with whichever stages are complete.

## Running a search
Build the server, and start it on the example listings:

    stet build
    tmp/main --listen 127.0.0.1:7070 --listings example/listings.jsonl

It prints `listening on 127.0.0.1:7070`, and runs until you stop it. In a second terminal, use bash to ask for a terraced house with a garden and parking. The counts take a long line, so this leaves them out:

    exec 3<> /dev/tcp/127.0.0.1/7070
    echo '{"type":"search","id":1,"max_price":320000,"min_bedrooms":3,"area":[[0,0],[1000,0],[1000,1000],[0,1000]],"kinds":["terraced"],"features":["garden","parking"],"essential":["bedrooms","garden"]}' >&3
    head -n 4 <&3 | grep -v '"type":"counts"'
    exec 3>&-

One home matches, and the server suggests that allowing semi-detached houses too would find two:

    {"type":"matches","id":1,"total":1,"homes":[{"property":101,"agent":"Elm Homes","address":"4 Mill Lane","price":295000,"bedrooms":3,"x":500,"y":500,"kind":"terraced","features":["garden","parking"]}]}
    {"type":"suggestions","id":1,"suggestions":[{"limit":"kinds","name":"semi_detached","value":["terraced","semi_detached"],"homes":2}]}
    {"type":"end","id":1,"reason":"complete"}

There's no sign-in or TLS, so listen where only the website can connect. The sections from Listings on describe the file and the messages in full.

## What's proved
The compiler proves the statements below for every input. The proofs begin once the adverts and a search have been read, and end when a reply joins its connection's queue. They don't say that anything happens in time, or at all.

These are proved about homes:
- No property number belongs to two homes, and each home has exactly the adverts with its number.
- No home has more than 1,000 adverts, and that limit never refuses a file that's within it.
- A home has a feature exactly when one of its adverts lists it.
- The filters find a home exactly when it has every feature that's wanted, and one of its adverts is within every limit and is of a wanted kind, if any are given.
- An area has every edge of its outline. A home is within some distance of it exactly when the outline goes round the home, or some spot on an edge is that near. "Goes round" is a count of the edges that pass to the east, and it's only tested that this agrees with trigonometry.

These are proved about answers:
- The total is the number of homes that the filters find.
- A page has the first of those homes after `after`, by price and then property number, and is full if there are enough. No home is on it twice, and each is shown by its cheapest advert that matches, with all of the home's features.
- The counts have every menu, with all of its choices. Each count is the number of homes that the filters find with that choice, in the same listings. A tick box's choice changes that box and no other.
- A suggestion leaves every essential filter as it was. It finds the number of homes that it says, which is more than before.
- If a suggestion changes a price, bedrooms or `within`, no smaller change to that limit finds another home. Each of those limits gets a suggestion if it could help and isn't essential.
- Any other suggestion adds just one kind to a search that has kinds, or drops just one feature. Every such click that finds more homes is suggested, unless it's for something essential.
- If a search asks for previews, every suggestion has one, and otherwise none does. A home in a preview is found after taking that suggestion, and isn't found now.
- A preview has the first of those homes, by price and then property number, and is full if there are enough. So none is passed over for a dearer one. No home is in it twice, and each is shown by its cheapest advert that would match, with all of the home's features.

These are proved about calls:
- A call has the filters, essentials, paging and `preview` of its request, and the listings that were current when it began. It keeps them for all of its stages, and each stage's answer is queued for it unchanged.
- A call's stages come once each and in order, and suggestions are its last stage exactly when fewer than five homes match.
- The replies that are queued for a call are its stages in order, then one end, and nothing after that. A call is never closed without its end while its connection lasts. That the server keeps the connection open isn't proved.
- No counts are worked on while an open call lacks its matches, and no suggestions while one lacks its matches or counts. Neither is worked on while a connection has reported unread input.
- Whenever deadlines are checked, every overdue call is ended, and no other.
- A stage is worked on in slices. Each is a single home, or has no more adverts than a size that the code sets.
- A connection starts no call after it has seen that a shutdown has begun, and it looks before each batch of requests.
- A call never starts if its `id` is in use on its connection, or if 4,096 calls are open.
- The pages and previews that are queued for a connection, and those still to come, never have more than 25,000 homes. That leaves out replies that are already being written, and it isn't a limit on memory.

The server's own code has no overflow or bad index, apart from counters that would have to pass 2^56. That every connected client has a queue of replies is only checked at run time.

## What's only tested
- Tests cover starting the server and reading its file, including a feed's words for kinds and features, and which of a home's equally cheap adverts is shown. They also cover reloads, how soon those come, and running short of memory.
- Tests cover turning a line into a search, with its defaults and limits, and turning a reply into a line. They check that the menus have the values listed under Protocol, that names and suggestions are in order, and that no number or tick box gets two suggestions.
- Tests check that a connection reports its unread input, and that it stops doing so when it has to wait for its client or a shutdown begins.
- Tests check that queued replies are written once, to the right client.
- Tests check that a search within the limits is accepted, and that any other gets one refusal, even if it's a last line with no newline.
- Tests check that bursts, late readers and reloads fit in memory, and so never cost a connection. They send the built server the heaviest bursts that the limits allow, and files that only just fit.
- Tests check that calls make progress, how long a turn of work lasts, the order of calls within a stage, and that a deadline ends a call on time. They use a fake clock, and the times are checked on the built server too.
- Tests check that a cancel ends the call that it names, and that an `end` or a refusal has the right `reason`.
- Tests cover a connection's timeouts and the limit on connections. They check that a shutdown lets open calls finish, and answers the lines that come meanwhile.

To run the proofs and the tests, use `stet prove --thorough` and then `stet test --thorough --scripts`. The longest checks take several minutes, so you run them by hand, after `stet build`:

    project=$PWD
    (cd "$(mktemp -d)" && PROGRAM="$project/tmp/main" PORT=7071 "$project/slow/full_size.py")

## Listings
The listings come from one file, which the operator replaces. Agents don't talk to this server, and it saves nothing.

The file has one advert on each line, as in example/listings.jsonl. Adverts with the same `property` number are one home, which matches if any one of them does. Numbers are whole, and `x` and `y` are metres on a flat map grid, within 20,000,000 of 0. That may be a national grid or a UTM zone, to which the website converts latitude and longitude. `agent` may take 100 bytes, and the optional `address` 300.

An advert may also have a `kind` and a list of `features`:

    {"property":101,"agent":"Oak & Co","address":"4 Mill Lane","price":300000,"bedrooms":3,"x":500,"y":500,"kind":"terraced","features":["garden"]}
    {"property":101,"agent":"Elm Homes","address":"4 Mill Lane","price":295000,"bedrooms":3,"x":500,"y":500,"kind":"terraced","features":["parking"]}

- The kinds are `flat`, `terraced`, `semi_detached`, `detached`, `bungalow` and `other`. A kind that's missing, `null` or any other text is `other`. It's the advert's own, like its price.
- The features are `garden`, `parking`, `balcony`, `step_free` and `chain_free`, and any other text is ignored. A home has every feature that any of its adverts lists, so this one has both a garden and parking.

Replies give names in those orders, with no repeats.

To change the listings, rename a new file over the old one. The server looks every five seconds, and on SIGHUP. However often files come, a good one that fits, or a newer one, is served within 15 seconds of its rename, plus twice the time that it takes to read. But if a bad file replaces a good one before the server has looked, the good one is never served. A file that's written in place is read once it has stayed the same for five seconds, and isn't taken if it changes while it's being read.

A file that has no bytes, a bad line or more than 1,000 adverts for one property number, or that doesn't fit in memory (see Memory), is refused and logged, and the old listings stay. If the file is bad or missing at the start, the server says why and exits with 1, except that a file that's far too large makes it exit with 101 (see Memory). To have no homes, leave a blank line in the file. A file that's cut at a line's end can't be told from a smaller market, and is taken.

A call uses the listings that it began with for all of its stages. Each page is a call of its own, so paging across a reload may repeat or skip a home.

## Memory
The server's memory limit is `STET_MEMORY`, or else the container's or the machine's. It takes one connection for each 64 MB of that, and always at least one. It needs 64 MB to keep its promises. With less it still runs, but a burst of searches may cost the website its connection.

Most of the memory limit is kept for searches, so that a reload never costs a connection or makes a search `busy`. Listings have the rest, which is 35% of the limit less 12 MB, and at least an eighth of it.
- Listings count for 170 bytes for each advert, plus 1.25 times the bytes of its `agent` and `address`.
- A reload needs room for the old listings, the file, and the new listings twice over. While it reads a line, it also needs 32 times that line's size. If open calls still hold earlier listings and there isn't room for those too, it waits until they end.
- At the start only the listings have to fit, and they may always have a quarter of the limit. So a file that starts the server may be too large to reload.
- If the first listings need more than that, the server says so and exits with 1. But it only finds that out once it has read them, so a file that's far too large runs it out of memory first. Then it prints a report on memory and exits with 101, as it does for 200,000 homes at 64 MB.

| Memory limit | For listings | Homes that can be replaced by as many, with 120-byte lines and 20 bytes of text |
|-|-|-|
| 64 MB | 10 MB | 15,000 |
| 256 MB | 77 MB | 115,000 |
| 2 GB | 704 MB | 1,040,000 |

## Protocol
Each message is a line of JSON. Send requests without waiting, and match replies to them by `id`, a whole number from 0 to 2^53 - 1 that none of the connection's open calls has. Once a connection has sent a readable `id`, a bad line is only refused. Before that, a line without one also closes it. A client that closes its sending side still gets its replies, and any bytes after its last newline are one more line.

| Field of a `search` | Meaning | Default |
|-|-|-|
| `min_price`, `max_price`, `min_bedrooms`, `max_bedrooms` | Limits, which include their own values | `null`, no limit |
| `area` | An outline of 3 to 256 `[x, y]` corners. Where it loops back round the other way, it leaves a hole | the whole map |
| `within` | How many metres outside the area a home may be, or `null` for any distance. Raising it is how an area is loosened | 0 |
| `kinds` | A list of kinds, of which any one will do | `null` or `[]`, any kind |
| `features` | A list of features, which are all needed | `null` or `[]`, none |
| `essential` | Which of `"price"`, `"bedrooms"`, `"area"`, `"kinds"` and the features' names mustn't be loosened | none |
| `page_size` | How many homes to list, up to 50 | 20 |
| `after` | The last home of the page before, as `{"price":…,"property":…}` | the first page |
| `preview` | How many of the homes that each suggestion would add to show with it, up to 5 | 0 |
| `deadline_ms` | How long the call may take once the server has read it, up to 10,000 | 1,000 |

`{"type":"cancel","id":1}` ends a call early, as when its house hunter has changed the search again.

| Reply | What it holds |
|-|-|
| `matches` | The `total`, and a page of `homes`, cheapest first. Each is shown by its cheapest advert that matches, with that advert's `kind` and all of the home's `features` |
| `counts` | A menu of `choices` for each `limit`. Setting that field of the search to a choice's `value` finds that many `homes` |
| `suggestions` | At most one for each `limit` that's a number, with a `value` and `homes` that mean the same. Then each click that finds more homes by adding one kind to the search's `kinds`, and then each that does by dropping one feature. Those have a `name` too. If `preview` is above 0, each has `adds` (see Previews) |
| `end` | The call's last reply. Its `reason` is `complete`, `deadline` or `canceled` |
| `refused` | The request did nothing. Its `reason` is `invalid` (with a `detail`), `duplicate_id`, `busy` (4,096 calls are open, or this connection is owed too much), `shutting_down` or `too_long` (over 64 KB, so it has no `id`) |

No refusal ends an open call. An invalid request is `invalid` even if its `id` is in use, and the call that has that `id` goes on.

A connection may be owed 25,000 homes in all, on pages and in previews. With no previews, that's 1,250 searches with the default `page_size`, or 500 with the largest. A search that would pass the limit is `busy`. Each connection has its own limit.
- A search counts for its `page_size` until its matches are found, and then for the homes on its page until that's sent.
- It also counts for its `preview` times the most suggestions that it could get, until those are found or it ends, and then for the homes in its `adds` until they're sent. It could get one for each limit that it sets (`within` only with an area), each kind that its `kinds` leave out and each feature that it needs, apart from what's essential. That's 15 at most.

A reply of counts looks like this, with most of its menus and choices left out:

    {"type":"counts","id":1,"menus":[{"limit":"min_price","choices":[{"value":50000,"homes":1},…,{"value":null,"homes":1}]},…,{"limit":"kinds","choices":[{"name":"flat","value":["flat","terraced"],"homes":1},…]},…]}

Every menu ends with `null`, for "any". Before that, it has these values:

| Menu | Values |
|-|-|
| `min_price`, `max_price` | 50,000 to 500,000 in steps of 50,000, then to 1,000,000 in steps of 100,000, then 1,500,000, 2,000,000, 3,000,000 and 5,000,000 |
| `min_bedrooms`, `max_bedrooms` | 0 to 6 |
| `within`, if the search has an area | 0, 500, 1,000, 2,000, 5,000, 10,000 and 20,000 |
| `kinds`, `features` | One for each `name`: the whole list after a click on that name's tick box, or `null` if that's empty. A click ticks a clear box, and clears a ticked one |

## Previews
A search with a `preview` gets the near misses themselves. On the example listings, this finds only home 101:

    {"type":"search","id":2,"max_price":300000,"min_bedrooms":3,"features":["parking"],"preview":2}

Its suggestions, which come on one line, are:

    {"type":"suggestions","id":2,"suggestions":[
      {"limit":"max_price","value":312500,"homes":2,"adds":[{"property":103,"agent":"Elm Homes","address":"7 Orchard Way","price":312500,"bedrooms":3,"x":800,"y":200,"kind":"semi_detached","features":["garden","parking"]}]},
      {"limit":"features","name":"parking","value":null,"homes":2,"adds":[{"property":104,"agent":"Elm Homes","address":"The Old Forge","price":280000,"bedrooms":4,"x":1350,"y":500,"kind":"detached","features":["garden","chain_free"]}]}]}

`adds` lists the homes that the search would find after taking that suggestion, and doesn't find now. It has the first `preview` of them, cheapest first and then by property number, and each is shown as a page of the changed search would show it. A home may be under several suggestions. `page_size` and `after` have no effect on `adds`, and previews change nothing else in the answers.

## Shutting down
After SIGTERM no call starts, and the open ones run to their ends. While a connection is still owed replies, a search that would otherwise start or be `busy` is refused at once as `shutting_down`, so the website can try another server. Cancels and the other refusals work as usual. A connection that's owed nothing closes, and lines still unread then get no reply.

A shutdown lasts about 12 seconds at most. A client that hasn't read its replies by then loses them.

## Who goes first
No counts or suggestions are worked on while a search that has reached the server, on any connection, is waiting for its matches. That includes searches that are still to be read. It stops at four places:
- A search that arrives during a turn of work is noticed a turn or two later. A turn is about a millisecond.
- A search hasn't arrived until its newline has, or its client has closed its sending side.
- A client whose unread replies have filled its connection starts no more calls until it reads them, and nobody waits for those.
- During a shutdown nobody waits for unread input, since no search in it will start.

## Speed
Each stage scans every home, and all searching is on one core. These times were measured by hand, and no test checks them.

| Work | 250,000 homes | 1,000,000 homes |
|-|-|-|
| A typical search's matches | 6 ms | 22 ms |
| Its counts | 20 ms | 80 ms |
| A search's two or three suggestions | 12 ms | 47 ms |
| The same with previews, which need a second scan | 20 ms | 90 ms |
| The matches for a 256-corner area over the whole map | 70 ms | 290 ms |
| The counts for that area | 510 ms | 2 s |
| Reading the file | 0.4 s | 1.5 s |

In those markets every fifth home has two adverts. The million homes take about 330 MB, or 540 MB while the file is being read. Freeing them after a reload pauses all searches for about 50 ms.

Behind other people's counts of 256-corner areas, on 100,000 homes, a newcomer's matches come in 3 to 6 ms, and its `end` reaches it 3 to 5 ms after its deadline.
