import ./protocol { EndReply, SearchRequest }
import ./samples { advert }

fn market(prices: [Int]) -> Frozen<Listings> {
  Frozen.of(Listings(List.filled_by(prices.size, i => advert(i, prices[i]))))
}

fn search(id: CallId) -> Incoming { :request(:search(SearchRequest { id, max_price: 100 })) }

// Runs call 1 for some turns, replaces the listings, and returns all of its replies.
fn replies_around_reload(turns_before: Int, take replacement: Frozen<Listings>) -> List<Reply> {
  with Hub = State(market([100, 150])) {
    client = Hub.join()
    Hub.submit(client.id, [search(1)])
    for _ in 0..turns_before { Hub.take_turn() }

    Hub.replace_listings(replacement)
    while not Hub.is_idle() { Hub.take_turn() }

    Hub.take_replies(client.id)
  }
}

test "every stage of a call uses the listings that it began with" {
  undisturbed = replies_around_reload(0, market([100, 150]))
  expect undisturbed.size == 4
  expect replies_around_reload(each(0..3), market([90, 95, 120])) == undisturbed
}

test "a client that leaves takes its calls with it, and no others" with Hub = State(market([1])) {
  stays = Hub.join()
  Hub.submit(stays.id, [search(1)])
  Hub.submit(Hub.join().id, [search(1)])

  for _ in 0..3 { Hub.take_turn() }

  expect Hub.is_idle()
  expect Hub.take_replies(stays.id).last() == protocol.end(1, :complete)
}

test "unread input holds up everybody's later stages, but not matches or deadlines"
    with Hub = State(market([1])) {
  (waiting, sender) = (Hub.join(), Hub.join())
  Hub.set_has_unread_input(sender.id, true)
  Hub.submit(waiting.id, [search(1), :request(:search(SearchRequest { id: 2, deadline_ms: 50 }))])
  tasks.cancel_when(() => { _ = tasks.sleep(100ms) }, work)
  expect Hub.take_replies(waiting.id)
    is [:matches(_), :matches(_), :end(EndReply { id: 2, reason: :deadline })]

  if each(true, false) { Hub.set_has_unread_input(sender.id, false) } else { Hub.leave(sender.id) }
  tasks.cancel_when(() => { _ = tasks.sleep(100ms) }, work)
  expect Hub.take_replies(waiting.id)
    is [:counts(_), :suggestions(_), :end(EndReply { id: 1, reason: :complete })]
}
