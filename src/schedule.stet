// Everybody's open calls, and whose turn it is.
import ./call { Answer, Call, Room, Stage, finds_few, is_right }

const max_open_calls = 4_096
const slice_size = 256  // adverts

// Each client picks the ids of its own calls.
pub type CallId = Int where 0 <= it < 1 << 53
pub data Ticket { client: Int, id: CallId }

type OpenCall {
  ticket: Ticket,
  call: Call,
  arrival: Int,
  halfway: MonotonicTime,  // when half of its time is gone
  deadline: MonotonicTime,
}

pub type Schedule { open: List<OpenCall> = [], pub readonly arrivals: Int = 0 }
  claim every i, open in @open {
    open.call.stage() is not :finished and every j in 0..i { @open[j].ticket != open.ticket }
  }

// The stage that a call is on, or none if it isn't open.
pub spec fn Schedule.stage_of(self, ticket: Ticket) -> Stage? {
  @open[try @open.find_where(open => open.ticket == ticket)].call.stage()
}

// Whether this call is open, and its search needs just this much room.
pub spec fn Schedule.asked_for(self, ticket: Ticket, room: Room) -> Bool {
  any open in @open { open.ticket == ticket and open.call.search.room() == room }
}

// Whether this call is open here too, with the same search, listings and deadline.
spec fn Schedule.has_same(self, other: OpenCall) -> Bool {
  any open in @open {
    open.ticket == other.ticket
      and open.deadline == other.deadline
      and identical(open.call.search, other.call.search)
      and identical(open.call.listings, other.call.listings)
  }
}

pub spec fn Schedule.is_full(self) -> Bool { @open.size >= 4_096 }

pub fn Schedule.new() -> Schedule {
  claim every ticket: Ticket { result.stage_of(ticket) is none }

  Schedule {}
}

pub fn Schedule.admit(
  edit self,
  ticket: Ticket,
  take call: Call,
  now: MonotonicTime,
  time: Duration,
) {
  proved require call.stage() is :matches
  proved require @stage_of(ticket) is none, not @is_full()
  claim every other: Ticket {
    @stage_of(other) == if other == ticket { Stage.matches } else { (old self).stage_of(other) }
  }

  claim any open in @open {
    open.ticket == ticket and identical(open.call, call) and open.deadline == now + time
  }

  claim every open in @open { open.ticket == ticket or (old self).has_same(open) }

  @open.push(OpenCall {
    ticket,
    call,
    arrival: @arrivals,
    halfway: now + time / 2,
    deadline: now + time,
  })

  @arrivals += 1
}

pub fn Schedule.is_open(self, ticket: Ticket) -> Bool { @open.any(open => open.ticket == ticket) }

pub fn Schedule.has_room(self) -> Bool { @open.size < max_open_calls }

pub fn Schedule.is_idle(self) -> Bool { @open.is_empty() }

pub fn Schedule.owes_matches(self) -> Bool { @open.any(open => open.call.stage() is :matches) }

pub fn Schedule.has_calls_of(self, client: Int) -> Bool {
  @open.any(open => open.ticket.client == client)
}

// Whether any of the first so many calls is still open.
pub fn Schedule.has_any_of_first(self, arrivals: Int) -> Bool {
  @open.any(open => open.arrival < arrivals)
}

// Returns false if there's no such open call.
pub fn Schedule.cancel(edit self, ticket: Ticket) -> Bool {
  claim every open in @open { (old self).has_same(open) }
  claim result == ((old self).stage_of(ticket) is not none)
  claim every other: Ticket {
    @stage_of(other) == if other == ticket { none } else { (old self).stage_of(other) }
  }

  index = @open.find_where(open => open.ticket == ticket) else return false
  _ = @open.swap_remove(index)
  true
}

pub fn Schedule.drop_calls_of(edit self, client: Int) {
  claim every open in @open { (old self).has_same(open) }
  claim every ticket: Ticket {
    @stage_of(ticket) == if ticket.client == client { none } else { (old self).stage_of(ticket) }
  }

  @open.retain(open => open.ticket.client != client)
}

// Ends the calls whose time is up, and returns them. Their unfinished stages are thrown away.
pub fn Schedule.end_overdue(edit self, now: MonotonicTime) -> List<Ticket> {
  claim every open in @open { now < open.deadline and (old self).has_same(open) }
  claim every open in old @open {
    if now < open.deadline {
      any kept in @open { identical(kept, open) }
    } else {
      result.has(open.ticket)
    }
  }

  // It names each call that it ends once, and no others.
  claim every i, ticket in result {
    (old self).stage_of(ticket) is not none and every j in 0..i { result[j] != ticket }
  }

  claim every ticket: Ticket {
    @stage_of(ticket) == if result.has(ticket) { none } else { (old self).stage_of(ticket) }
  }

  overdue = @open.filter_map(open => if open.deadline <= now { open.ticket } else { none })
  if not overdue.is_empty() { @open.retain(open => now < open.deadline) }
  overdue
}

// A stage that has just been completed. After the last one, its call is no longer open.
pub data Completed { ticket: Ticket, answer: Answer, is_last: Bool }

// Gives one call a turn, which lasts for a slice and then for as long as `has_time` says, but never
// past the end of a stage.
pub fn Schedule.take_turn(edit self, now: MonotonicTime, has_time: fn() -> Bool) -> Completed? {
  claim every open in @open { (old self).has_same(open) }
  claim every ticket: Ticket {
    every room: Room {
      if @asked_for(ticket, room) { (old self).asked_for(ticket, room) }
    }
  }

  // Nobody gets counts or suggestions while anybody is waiting for matches.
  claim if result is some(completed) and completed.answer is not :matches(_) {
    every open in old @open { open.call.stage() is not :matches }
  }

  // Nor suggestions while anybody is waiting for counts.
  claim if result is some(completed) and completed.answer is :suggestions(_) {
    every open in old @open { open.call.stage() is not :counts }
  }

  // Nor is any work done on a later stage, even if that doesn't complete it.
  claim every open in old @open {
    (any kept in @open { identical(kept, open) })
      or every other in old @open { Int(open.call.stage()) <= Int(other.call.stage()) }
  }

  // An answer is the right one for the call whose ticket it has, and counts are its last stage
  // unless little matches.
  claim if result is some(completed) {
    any open in old @open {
      open.ticket == completed.ticket
        and is_right(completed.answer, open.call.listings.homes, open.call.search)
        and if completed.answer is :counts(_) {
          completed.is_last == not finds_few(open.call.listings.homes, open.call.search.filters)
        }
    }
  }

  claim if result is some(completed) {
    any room: Room {
      (old self).asked_for(completed.ticket, room) and completed.answer.fits(room)
    }
  }

  claim if result is some(completed) {
    (old self).stage_of(completed.ticket) == completed.answer.stage()
  }

  claim if result is some(completed) { completed.is_last == (@stage_of(completed.ticket) is none) }
  claim every ticket: Ticket {
    if result is some(completed) and completed.ticket == ticket {
      match completed.answer {
        :matches(_) => @stage_of(ticket) == Stage.counts
        :counts(_) => @stage_of(ticket) is none | some(:suggestions)
        :suggestions(_) => @stage_of(ticket) is none
      }
    } else {
      @stage_of(ticket) == (old self).stage_of(ticket)
    }
  }

  index = try @next_in_turn(now)
  edit chosen = @open[index]
  loop {
    invariant chosen.ticket == (old @open)[index].ticket
      and chosen.call.stage() == (old @open)[index].call.stage()
    invariant identical(@open, (old @open).with_item_at(index, chosen))

    if chosen.call.advance(slice_size) is some(answer) {
      prove (old self).asked_for(chosen.ticket, chosen.call.search.room())
      is_last = chosen.call.stage() is :finished
      completed = Completed { ticket: chosen.ticket, answer, is_last }
      if is_last { _ = @open.swap_remove(index) }
      return completed
    }

    if not has_time() { return none }
  }
}

// The earliest stage always goes first. Within it, a call that has begun the stage finishes it, and
// then the oldest goes next. But one that has waited half its time lets fresher ones pass.
// Otherwise, in an overload, every call would get its turn just too late to finish, and nobody
// would be served.
fn Schedule.next_in_turn(self, now: MonotonicTime) -> Int? {
  claim (result is none) == @open.is_empty()
  claim if result is some(index) {
    0 <= index < @open.size
      and every other in @open { Int(@open[index].call.stage()) <= Int(other.call.stage()) }
  }

  @open.find_min_by(open => {
    is_waiting = not open.call.has_begun_stage()
    is_stale = open.halfway <= now
    (Int(open.call.stage()), is_waiting, is_stale, open.arrival)
  })
}
