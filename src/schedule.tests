import ./call { Search }
import ./filters { Filters }
import ./listings { Listings }
import ./samples { advert }

// A search that finds nothing, so it has three stages, and each of them takes two slices.
fn slow_call() -> Call {
  market = Listings(List.filled_by(2 * slice_size, i => advert(i, 100)))
  Call(Frozen.of(market), Search { filters: Filters { max_price: 99 } })
}

fn ticket(id: Int) -> Ticket { Ticket { client: 0, id } }

// Takes this many turns of one slice, and lists the stages that they completed.
fn turns(edit schedule: Schedule, count: Int) -> List<Text> {
  var stages = List<Text>()
  for _ in 0..count {
    completed = schedule.take_turn(() => false) else continue
    name = match completed.answer {
      :matches(_) => "matches"
      :counts(_) => "counts"
      :suggestions(_) => "suggestions"
    }

    stages.push("{completed.ticket.id} {name}")
  }

  stages
}

test "calls go through each stage together, oldest first" {
  var schedule = Schedule {}
  for id in [7, 3] { schedule.admit(ticket(id), slow_call()) }

  expect turns(edit schedule, 12)
    == ["7 matches", "3 matches", "7 counts", "3 counts", "7 suggestions", "3 suggestions"]
  expect schedule.is_idle()
}

test "a new call interrupts a last stage that's half done" {
  var schedule = Schedule {}
  schedule.admit(ticket(1), slow_call())
  expect turns(edit schedule, 5) == ["1 matches", "1 counts"]

  schedule.admit(ticket(2), slow_call())
  expect turns(edit schedule, 5) == ["2 matches", "2 counts", "1 suggestions"]
}

test "an id is in use until its call ends, and only for its own client" {
  var schedule = Schedule {}
  schedule.admit(ticket(1), slow_call())
  expect schedule.admit(ticket(1), slow_call()) fails :duplicate_id
  schedule.admit(Ticket { client: 1, id: 1 }, slow_call())

  schedule.drop_calls_of(0)
  expect not schedule.has_calls_of(0) and schedule.has_calls_of(1)
  schedule.admit(ticket(1), slow_call())
}

test "a full schedule refuses a call" {
  var schedule = Schedule {}
  call = slow_call()
  for id in 0..max_open_calls { schedule.admit(ticket(id), call) }

  expect schedule.admit(ticket(max_open_calls), call) fails :busy
}
