// What the connections share: the listings, the schedule, and each client's unsent replies. One
// worker does all the searching, and only a client's own task writes to its socket.
import tasks
import ./call { Call, Room, Stage }
import ./listings { Listings }
import ./outbox { Outbox, is_awaited }
import ./protocol { Refusal, RefusalReason, Reply, Request }
import ./schedule { CallId, Schedule, Ticket }

// How long the worker may keep the connections from reading and sending.
const turn_length = 1ms

const work_added = tasks.Notify.new()
const reply_added = tasks.Notify.new()

pub shared port Hub = State {
  join,
  leave,
  submit,
  set_has_unread_input,
  has_calls,
  has_replies,
  take_replies,
  is_idle,
  is_held,
  take_turn,
  replace_listings,
  holds_old_listings,
}

pub type State {
  listings: Frozen<Listings>,
  schedule: Schedule = Schedule(),
  outboxes: Map<Int, Outbox> = Map(),
  clients_to_read: Set<Int> = Set(),  // those whose input has arrived and is still unread
  clients_so_far: Int = 0,
  calls_before_reload: Int = 0,
}
  // A client is waiting for a stage exactly when its call is open at that stage. So no call leaves
  // the schedule without its end, unless its client has gone.
  claim every ticket: Ticket { awaited(@outboxes, ticket) == @schedule.stage_of(ticket) }
  claim every client, _ in @outboxes { client <= @clients_so_far }
  claim keep_room(@outboxes, @schedule)

// Every page and preview that's still to come has its room in its client's outbox.
spec fn keep_room(outboxes: Map<Int, Outbox>, open: Schedule) -> Bool {
  every ticket: Ticket {
    every room: Room {
      if open.asked_for(ticket, room) { keeps(outboxes, ticket, room) }
    }
  }
}

spec fn keeps(outboxes: Map<Int, Outbox>, ticket: Ticket, room: Room) -> Bool {
  match awaited(outboxes, ticket) {
    some(:matches) => reserved(outboxes, ticket) == room
    some(:counts | :suggestions) => reserved(outboxes, ticket) == Room { ..room, page: 0 }
    some(:finished) | none => true
  }
}

spec fn awaited(outboxes: Map<Int, Outbox>, ticket: Ticket) -> Stage? {
  (try outboxes.get(ticket.client)).awaited.get(ticket.id)
}

spec fn reserved(outboxes: Map<Int, Outbox>, ticket: Ticket) -> Room? {
  (try outboxes.get(ticket.client)).reserved.get(ticket.id)
}

pub fn State.new(take listings: Frozen<Listings>) -> State { State { listings } }

// However a connection ends, its Client is dropped, and its calls go with it.
pub unique type Client { pub readonly id: Int } cleanup Hub.leave(id)

// This is woken whenever the client gets a reply.
pub fn replies_for(client: Int) -> tasks.Notify { reply_added.derive(client) }

// Works on the open calls until it's canceled.
pub fn work() {
  while work_added.wait_until(forever, () => not Hub.is_idle()) and tasks.yield_now() {
    // A hold leaves the time to the connections, but deadlines are still checked every turn.
    _ = work_added.wait_until(turn_length, () => not Hub.is_held())
    Hub.take_turn()
  }
}

// The calls that are open keep the listings that they began with.
pub fn State.replace_listings(edit self, take listings: Frozen<Listings>) {
  @listings = listings
  @calls_before_reload = @schedule.arrivals
}

pub fn State.holds_old_listings(self) -> Bool { @schedule.has_any_of_first(@calls_before_reload) }

pub fn State.join(edit self) -> Client {
  @clients_so_far += 1
  @outboxes[@clients_so_far] = Outbox()
  Client { id: @clients_so_far }
}

pub fn State.leave(edit self, client: Int) {
  @schedule.drop_calls_of(client)
  @outboxes.swap_remove(client)
  @set_has_unread_input(client, false)
}

// A line from a client, once it has been parsed.
pub type Incoming = request(Request) | refused(Refusal)

pub fn State.submit(edit self, client: Int, lines: [Incoming], is_draining: Bool) {
  claim if is_draining { Schedule.admit never called }
  claim before State.start(_, caller, request, _) {
    caller == client and lines.has(:request(:search(request)))
  }

  for line in lines {
    match line {
      :request(:search(request)) => @start(client, request, is_draining)
      :request(:cancel(request)) => @cancel(client, request.id)
      :refused(refusal) => send(edit @outboxes, client, :refused(refusal))
    }
  }
}

// Unread input may be a search that's waiting for its matches, so it holds up the later stages.
pub fn State.set_has_unread_input(edit self, client: Int, has_unread_input: Bool) {
  claim every other: Int {
    @clients_to_read.has(other)
      == if other == client { has_unread_input } else { (old @clients_to_read).has(other) }
  }

  if has_unread_input {
    @clients_to_read.add(client)
  } else if @clients_to_read.swap_remove(client) {
    work_added.wake_all()
  }
}

// Why a valid search can't start, if it can't. An id that's in use comes first, since any other
// refusal would seem to end its call.
fn refusal_for(
  ticket: Ticket,
  room: Room,
  schedule: Schedule,
  outbox: Outbox,
  is_draining: Bool,
) -> RefusalReason? {
  claim (result is some(:duplicate_id)) == (schedule.stage_of(ticket) is not none)
  claim (result is none)
    == (schedule.stage_of(ticket) is none
      and not is_draining
      and not schedule.is_full()
      and outbox.can_also_owe(room))

  if schedule.is_open(ticket) { return :duplicate_id }
  if is_draining { return :shutting_down }
  if not schedule.has_room() or not outbox.has_room_for(room) { return :busy }
  none
}

fn State.start(edit self, client: Int, request: protocol.SearchRequest, is_draining: Bool) {
  claim if is_draining { Schedule.admit never called }
  claim before Schedule.admit(_, ticket, admitted, _, _) {
    ticket == Ticket { client, id: request.id }
      and request.asks_for(admitted.search)
      and identical(admitted.listings, old @listings)
  }

  id = request.id
  edit outbox = @outboxes.get(client) else panic("a client has an outbox until it leaves")
  search = request.search()
  room = search.room()
  if refusal_for(Ticket { client, id }, room, @schedule, outbox, is_draining) is some(reason) {
    return send(edit @outboxes, client, :refused(Refusal { id, reason }))
  }

  time = Duration.from_ms(request.deadline_ms)
  @schedule.admit(Ticket { client, id }, Call(@listings, search), Clock.monotonic(), time)
  outbox.begin_call(id, room)
  prove every other: Ticket {
    awaited(@outboxes, other)
      == if other == (Ticket { client, id }) {
        Stage.matches
      } else {
        awaited(old @outboxes, other)
      }
  }

  work_added.wake_all()
}

// A call that isn't open has already been sent its end, so it gets no second one.
fn State.cancel(edit self, client: Int, id: CallId) {
  if @schedule.cancel(Ticket { client, id }) {
    send(edit @outboxes, client, protocol.end(id, :canceled))
  }
}

pub fn State.has_calls(self, client: Int) -> Bool { @schedule.has_calls_of(client) }

pub fn State.has_replies(self, client: Int) -> Bool {
  @outboxes.get(client) is some(outbox) and not outbox.unsent.is_empty()
}

pub fn State.take_replies(edit self, client: Int, most: Size) -> List<Reply> {
  edit outbox = @outboxes.get(client) else panic("a client has an outbox until it leaves")
  outbox.take_first(most)
}

pub fn State.is_idle(self) -> Bool { @schedule.is_idle() }

// Whether every open call has to wait until more input has been read.
pub fn State.is_held(self) -> Bool {
  not @clients_to_read.is_empty() and not @schedule.owes_matches()
}

// The worker takes turns for as long as any call is open, so deadlines need no timers.
pub fn State.take_turn(edit self) {
  // The schedule puts matches first, so no later stage is worked on while input is unread.
  claim before Schedule.take_turn(open, _, _) {
    (old @clients_to_read).is_empty()
      or any ticket: Ticket { open.stage_of(ticket) == Stage.matches }
  }

  // A stage's answer goes to its own client, just as it was worked out.
  claim before send(_, receiver, reply) {
    reply is :end(_)
      or any Schedule.take_turn returned turn {
        turn is some(done)
          and receiver == done.ticket.client
          and reply.answer_to(done.ticket.id) == done.answer
      }
  }

  now = Clock.monotonic()
  @end_overdue(now)
  if @is_held() { return }

  completed = @schedule.take_turn(now, () => Clock.monotonic() < now + turn_length) else return
  Ticket { client, id } = completed.ticket
  spec before = @outboxes
  send(edit @outboxes, client, protocol.reply_with(id, completed.answer))
  if completed.is_last { send(edit @outboxes, client, protocol.end(id, :complete)) }
  prove awaited(@outboxes, Ticket { client, id }) == @schedule.stage_of(Ticket { client, id })
  prove every other: Ticket {
    other == Ticket { client, id } or awaited(@outboxes, other) == awaited(before, other)
  }
}

fn State.end_overdue(edit self, now: MonotonicTime) {
  overdue = @schedule.end_overdue(now)
  for at, ticket in overdue {
    invariant every other: Ticket {
      awaited(@outboxes, other)
        == if overdue[..at].has(other) { none } else { awaited(old @outboxes, other) }
    }

    invariant every client, _ in @outboxes { client <= @clients_so_far }
    invariant keep_room(@outboxes, @schedule)

    send(edit @outboxes, ticket.client, protocol.end(ticket.id, :deadline))
  }
}

fn send(edit outboxes: Map<Int, Outbox>, client: Int, take reply: Reply) {
  proved require if outboxes.get(client) is some(outbox) {
    is_awaited(reply, outbox.awaited) and outbox.has_kept_room_for(reply)
  }

  claim before Outbox.add(_, added) { added == reply }
  claim if reply is :refused(_) {
    every ticket: Ticket { awaited(outboxes, ticket) == awaited(old outboxes, ticket) }
  }

  claim every ticket: Ticket {
    every room: Room {
      if keeps(old outboxes, ticket, room) { keeps(outboxes, ticket, room) }
    }
  }

  edit outbox = outboxes.get(client) else panic("a client has an outbox until it leaves")
  outbox.add(reply)
  replies_for(client).wake_all()
}
