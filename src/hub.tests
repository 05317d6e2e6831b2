import ./protocol { EndReply, SearchRequest }
import ./samples { advert }

fn market(prices: [Int]) -> Frozen<Listings> {
  Frozen.of(Listings(List.filled_by(prices.size, i => advert(i, prices[i]))))
}

fn search(id: CallId) -> Incoming { :request(:search(SearchRequest { id, max_price: 100 })) }

fn submit(client: Int, lines: [Incoming]) { Hub.submit(client, lines, is_draining: false) }

fn take_replies(client: Client) -> List<Reply> { Hub.take_replies(client.id, Size.max_items()) }

// Runs call 1 for some turns, replaces the listings, and returns all of its replies.
fn replies_around_reload(turns_before: Int, take replacement: Frozen<Listings>) -> List<Reply> {
  with Hub = State(market([100, 150])) {
    client = Hub.join()
    submit(client.id, [search(1)])
    for _ in 0..turns_before { Hub.take_turn() }

    Hub.replace_listings(replacement)
    while not Hub.is_idle() { Hub.take_turn() }

    take_replies(client)
  }
}

test "every stage of a call uses the listings that it began with" {
  undisturbed = replies_around_reload(0, market([100, 150]))
  expect undisturbed.size == 4
  expect replies_around_reload(each(0..3), market([90, 95, 120])) == undisturbed
}

test "old listings are held until the last call that began with them ends"
    with Hub = State(market([1])) {
  client = Hub.join()
  submit(client.id, [search(1)])
  expect not Hub.holds_old_listings()

  Hub.replace_listings(market([2]))
  submit(client.id, [search(2)])
  expect Hub.holds_old_listings()

  submit(client.id, [:request(:cancel(protocol.CancelRequest { id: 1 }))])
  expect not Hub.holds_old_listings() and not Hub.is_idle()
}

test "replies that are taken a few at a time come once each, in order" {
  with Hub = State(market([100, 150])) {
    client = Hub.join()
    submit(client.id, [search(1)])
    while not Hub.is_idle() { Hub.take_turn() }

    most = each(1..=5)
    first = Hub.take_replies(client.id, most)
    expect first.size == min(most, 4)
    expect first + take_replies(client) == replies_around_reload(0, market([100, 150]))
  }
}

test "a client that leaves takes its calls with it, and no others" with Hub = State(market([1])) {
  stays = Hub.join()
  submit(stays.id, [search(1)])
  submit(Hub.join().id, [search(1)])

  for _ in 0..3 { Hub.take_turn() }

  expect Hub.is_idle()
  expect take_replies(stays).last() == protocol.end(1, :complete)
}

test "unread input holds up everybody's later stages, but not matches or deadlines"
    with Hub = State(market([1])) {
  (waiting, sender) = (Hub.join(), Hub.join())
  Hub.set_has_unread_input(sender.id, true)
  submit(waiting.id, [search(1), :request(:search(SearchRequest { id: 2, deadline_ms: 50 }))])
  tasks.cancel_when(() => { _ = tasks.sleep(100ms) }, work)
  expect take_replies(waiting)
    is [:matches(_), :matches(_), :end(EndReply { id: 2, reason: :deadline })]

  if each(true, false) { Hub.set_has_unread_input(sender.id, false) } else { Hub.leave(sender.id) }
  tasks.cancel_when(() => { _ = tasks.sleep(100ms) }, work)
  expect take_replies(waiting)
    is [:counts(_), :suggestions(_), :end(EndReply { id: 1, reason: :complete })]
}

// ## What a client may be owed

fn pages(first: CallId, count: Size, page_size: Int) -> List<Incoming> {
  List.filled_by(count, i => Incoming.request(:search(SearchRequest { id: first + i, page_size })))
}

fn refusal(id: CallId, reason: RefusalReason) -> Reply { :refused(Refusal { id, reason }) }

fn take_refusals(client: Client) -> List<Reply> {
  take_replies(client).filter(reply => reply is :refused(_))
}

test "a client may be owed 25,000 homes, whatever others are owed" with Hub = State(market([1])) {
  (count, page_size) = each((1_250, 20), (500, 50))
  clients = [Hub.join(), Hub.join()]
  for client in clients {
    submit(client.id, pages(0, count, page_size) + pages(count - 1, 2, 1) + pages(9_000, 1, 0))
    expect take_refusals(client) == [refusal(count - 1, :duplicate_id), refusal(count, :busy)]
  }
}

test "a page is owed until it's taken to be sent, though its call goes on"
    with Hub = State(market(List.filled(50, 1))) {
  client = Hub.join()
  submit(client.id, pages(0, 500, 50))
  for _ in 0..500 { Hub.take_turn() }

  submit(client.id, pages(500, 1, 1))
  expect take_refusals(client) == [refusal(500, :busy)]
  submit(client.id, pages(500, 501, 50))
  expect take_refusals(client) == [refusal(1_000, :busy)]
}

test "a call that ends without its page gives the room back" with Hub = State(market([1])) {
  client = Hub.join()
  submit(client.id, pages(0, 500, 50))
  if each(true, false) {
    for id in 0..500 {
      submit(client.id, [:request(:cancel(protocol.CancelRequest { id }))])
    }
  } else {
    _ = tasks.sleep(2s)
    Hub.take_turn()
  }

  submit(client.id, pages(500, 501, 50))
  expect take_refusals(client) == [refusal(1_000, :busy)]
}

// Each of these could get two suggestions, so it's owed ten homes.
fn previews(first: CallId, count: Size) -> List<Incoming> {
  request = SearchRequest { id: 0, min_price: 50, max_price: 100, page_size: 0, preview: 5 }
  List.filled_by(count, i => Incoming.request(:search(SearchRequest { ..request, id: first + i })))
}

test "previews are owed from the start, and their room is kept after the matches"
    with Hub = State(market([1])) {
  client = Hub.join()
  submit(client.id, previews(0, 2_499) + pages(5_000, 1, 11) + previews(2_499, 2))
  expect take_refusals(client) == [refusal(5_000, :busy), refusal(2_500, :busy)]
  for _ in 0..2_500 { Hub.take_turn() }

  submit(client.id, pages(5_000, 1, 1))
  expect take_refusals(client) == [refusal(5_000, :busy)]
}

test "once previews are found, only their homes are owed, until they're taken to be sent"
    with Hub = State(market([1, 1, 1, 200, 200])) {
  client = Hub.join()
  submit(client.id, previews(0, 10))
  while not Hub.is_idle() { Hub.take_turn() }

  submit(client.id, pages(0, 500, 50))
  expect take_refusals(client) == [refusal(499, :busy)]
  submit(client.id, pages(499, 2, 50))
  expect take_refusals(client) == [refusal(500, :busy)]
}

test "a call that ends without suggestions gives back its previews' room"
    with Hub = State(market(List.filled(5, 70))) {
  client = Hub.join()
  submit(client.id, previews(0, 10))
  if each(true, false) { _ = tasks.sleep(2s) }
  while not Hub.is_idle() { Hub.take_turn() }

  submit(client.id, pages(0, 501, 50))
  expect take_refusals(client) == [refusal(500, :busy)]
}

// ## Which refusal a search gets

test "with 4,096 calls open, anybody's search is `busy`, unless its id is in use"
    with Hub = State(market([1])) {
  (client, other) = (Hub.join(), Hub.join())
  submit(client.id, pages(0, 4_097, 0) + [search(1)])
  submit(other.id, [search(1)])
  expect take_refusals(client) == [refusal(4_096, :busy), refusal(1, :duplicate_id)]
  expect take_refusals(other) == [refusal(1, :busy)]
}

test "a shutdown refuses each search that would start or be busy, and lets cancels through"
    with Hub = State(market([1])) {
  (count, page_size) = each((3, 20), (500, 50), (4_096, 0))
  client = Hub.join()
  submit(client.id, pages(0, count, page_size))

  cancel = Incoming.request(:cancel(protocol.CancelRequest { id: 2 }))
  Hub.submit(client.id, [search(9_000), search(1), cancel, search(2)], is_draining: true)
  expect take_replies(client) == [
    refusal(9_000, :shutting_down),
    refusal(1, :duplicate_id),
    protocol.end(2, :canceled),
    refusal(2, :shutting_down),
  ]
}

// ## Timing

// The worker reads the clock after each slice of homes, so with this one, work takes time.
shared type WorkClock { elapsed: Duration = 0s }

WorkClock is Clock {
  fn now(self) -> Moment { Moment.epoch() + @elapsed }

  fn monotonic(edit self) -> MonotonicTime {
    @elapsed += 250us
    MonotonicTime.distant_past() + @elapsed
  }

  fn monotonic_micros(self) -> Int { @elapsed.micros() }
}

// A market of this many slices, in which `search` finds nothing.
fn dear_market(slices: Size) -> Frozen<Listings> { market(List.filled(256 * slices, 200)) }

// Takes turns until the client has a reply, and returns its replies and how long that took.
fn next_replies(client: Client) -> (List<Reply>, Duration) {
  start = Clock.now()
  while not Hub.has_replies(client.id) { Hub.take_turn() }

  (take_replies(client), Clock.now() - start)
}

test "a call ends at its deadline, and at most two turns after it"
    with Clock = WorkClock {}, Hub = State(market([1])) {
  (client, sender) = (Hub.join(), Hub.join())
  Hub.set_has_unread_input(sender.id, true)  // This keeps the call from finishing.

  (field, time) = each(("", 1s), (`,"deadline_ms":7`, 7ms), (`,"deadline_ms":10000`, 10s))
  start = Clock.now()
  submit(client.id, [:request(protocol.parse(`{"type":"search","id":1` + field + "}"))])
  expect next_replies(client).0 is [:matches(_)]
  expect next_replies(client).0 == [protocol.end(1, :deadline)]
  expect time <= Clock.now() - start <= time + 2ms
}

test "a deadline cuts into a long stage, whether it's the call's own or another's"
    with Clock = WorkClock {}, Hub = State(dear_market(100)) {
  (client, other) = (Hub.join(), Hub.join())
  if each(true, false) { submit(other.id, [search(1)]) }

  submit(client.id, [:request(:search(SearchRequest { id: 1, deadline_ms: 20 }))])
  (replies, time) = next_replies(client)
  expect replies == [protocol.end(1, :deadline)]
  expect 20ms <= time <= 23ms
}

// A connection can only read between turns, so this is how long a newcomer waits for its matches
// to begin.
test "a turn of any stage lasts about a millisecond"
    with Clock = WorkClock {}, Hub = State(dear_market(20)) {
  client = Hub.join()
  submit(client.id, [search(1)])
  while not Hub.is_idle() {
    start = Clock.now()
    Hub.take_turn()
    expect Clock.now() - start <= 1500us
  }

  expect take_replies(client).last() == protocol.end(1, :complete)

  // Each of the 60 slices was followed by a look at the clock.
  expect Clock.elapsed >= 60 * 250us
}

// These homes are few, but their adverts are as much work as `dear_market(117)`.
test "a deadline cuts into a stage however many agents advertise each home" {
  adverts = List.filled_by(300 * 100, i => advert(i % 300, 200))
  with Clock = WorkClock {}, Hub = State(Frozen.of(Listings(adverts))) {
    client = Hub.join()
    submit(client.id, [:request(:search(SearchRequest { id: 1, deadline_ms: 20 }))])
    expect next_replies(client).0 == [protocol.end(1, :deadline)]
  }
}
