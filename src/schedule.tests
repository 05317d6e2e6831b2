import ./call { Search }
import ./filters { Filters }
import ./listings { Listings }
import ./samples { advert }

// A search that finds nothing, so it has three stages, and each of them takes two slices.
fn slow_call() -> Call {
  market = Listings(List.filled_by(2 * slice_size, i => advert(i, 100)))
  Call(Frozen.of(market), Search { filters: Filters { max_price: 99 } })
}

fn at(ms: Int) -> MonotonicTime { MonotonicTime.distant_past() + Duration.from_ms(ms) }

fn ticket(id: Int) -> Ticket { Ticket { client: 0, id } }

// Takes this many turns of one slice, and lists the stages that they completed.
fn turns(edit schedule: Schedule, count: Int) -> List<Text> {
  var stages = List<Text>()
  for _ in 0..count {
    completed = schedule.take_turn(at(0), () => false) else continue
    name = match completed.answer {
      :matches(_) => "matches"
      :counts(_) => "counts"
      :suggestions(_) => "suggestions"
    }

    stages.push("{completed.ticket.id} {name}")
  }

  stages
}

test "calls go through each stage together, oldest first" {
  var schedule = Schedule {}
  for id in [7, 3] { schedule.admit(ticket(id), slow_call(), at(0), 1s) }

  expect turns(edit schedule, 12)
    == ["7 matches", "3 matches", "7 counts", "3 counts", "7 suggestions", "3 suggestions"]
  expect schedule.is_idle()
}

test "a new call interrupts a last stage that's half done" {
  var schedule = Schedule {}
  schedule.admit(ticket(1), slow_call(), at(0), 1s)
  expect turns(edit schedule, 5) == ["1 matches", "1 counts"]

  schedule.admit(ticket(2), slow_call(), at(0), 1s)
  expect turns(edit schedule, 5) == ["2 matches", "2 counts", "1 suggestions"]
}

test "a call lets fresher ones pass once half its time is gone, unless it has begun the stage" {
  (now, has_begun, first) = each((49, false, 1), (50, false, 2), (50, true, 1))
  var schedule = Schedule {}
  schedule.admit(ticket(1), slow_call(), at(0), 100ms)
  if has_begun { _ = turns(edit schedule, 1) }

  schedule.admit(ticket(2), slow_call(), at(40), 100ms)
  expect schedule.take_turn(at(now), () => true)?.ticket == ticket(first)
}

test "a call keeps its place between finding its suggestions and their previews" {
  var schedule = Schedule {}
  plain = slow_call()
  schedule.admit(ticket(1), Call(plain.listings, Search { ..plain.search, preview: 1 }), at(0), 1s)
  schedule.admit(ticket(2), plain, at(0), 10s)
  expect turns(edit schedule, 10) == ["1 matches", "2 matches", "1 counts", "2 counts"]
  expect schedule.take_turn(at(500), () => true)?.ticket == ticket(1)
}

test "a new call or a deadline interrupts previews, and no part of their stage is given" {
  var schedule = Schedule {}
  plain = slow_call()
  schedule.admit(ticket(1), Call(plain.listings, Search { ..plain.search, preview: 1 }), at(0), 1s)
  expect turns(edit schedule, 7) == ["1 matches", "1 counts"]

  schedule.admit(ticket(2), plain, at(0), 10s)
  expect turns(edit schedule, 4) == ["2 matches", "2 counts"]
  expect schedule.end_overdue(at(1000)) == [ticket(1)]
  expect turns(edit schedule, 9) == ["2 suggestions"]
}

test "an id is in use until its call ends, and only for its own client" {
  var schedule = Schedule {}
  schedule.admit(ticket(1), slow_call(), at(0), 1s)
  expect schedule.is_open(ticket(1)) and not schedule.is_open(Ticket { client: 1, id: 1 })
  schedule.admit(Ticket { client: 1, id: 1 }, slow_call(), at(0), 1s)

  schedule.drop_calls_of(0)
  expect not schedule.has_calls_of(0) and schedule.has_calls_of(1)
  expect not schedule.is_open(ticket(1))
}

test "a deadline ends its own call at any stage, and no other" {
  var schedule = Schedule {}
  schedule.admit(ticket(1), slow_call(), at(0), 10ms)
  schedule.admit(ticket(2), slow_call(), at(0), 11ms)
  _ = turns(edit schedule, each(0..10))

  expect schedule.end_overdue(at(9)).is_empty()
  expect schedule.end_overdue(at(10)) == [ticket(1)]
  expect turns(edit schedule, 10).all(stage => stage.starts_with("2 "))
  expect schedule.is_idle()
}

// A call arrives every millisecond, and its matches take two, so at best half can be served.
test "a long overload still serves as many as there's time for" {
  var schedule = Schedule {}, served = 0, overdue = 0
  call = slow_call()
  for ms in 0..1000 {
    schedule.admit(ticket(ms), call, at(ms), 50ms)
    overdue += schedule.end_overdue(at(ms)).size
    completed = schedule.take_turn(at(ms), () => false) else continue
    expect completed.answer is :matches(_)
    served += 1
  }

  expect (served, overdue) == (500, 950)
}

test "a client can cancel only its own call" {
  var schedule = Schedule {}
  schedule.admit(ticket(1), slow_call(), at(0), 1s)
  expect not schedule.cancel(Ticket { client: 1, id: 1 })
  expect turns(edit schedule, 3) == ["1 matches"]
  expect schedule.cancel(ticket(1))
  expect schedule.is_idle()
}
