// What the connections share: the listings, the schedule, and each client's unsent replies. One
// worker does all the searching, and only a client's own task writes to its socket.
import tasks
import ./call { Call }
import ./listings { Listings }
import ./protocol { Refusal, Reply, Request }
import ./schedule { CallId, Schedule, Ticket }

// How long the worker may keep the connections from reading and sending.
const turn_length = 1ms

const work_added = tasks.Notify.new()
const reply_added = tasks.Notify.new()

pub shared port Hub = State {
  join,
  leave,
  submit,
  set_has_unread_input,
  has_calls,
  has_replies,
  take_replies,
  is_idle,
  is_held,
  take_turn,
  replace_listings,
}

pub type State {
  listings: Frozen<Listings>,
  schedule: Schedule = Schedule(),
  outboxes: Map<Int, List<Reply>> = Map(),
  clients_to_read: Set<Int> = Set(),  // those whose input has arrived and is still unread
  clients_so_far: Int = 0,
}

pub fn State.new(take listings: Frozen<Listings>) -> State { State { listings } }

// However a connection ends, its Client is dropped, and its calls go with it.
pub unique type Client { pub readonly id: Int } cleanup Hub.leave(id)

// This is woken whenever the client gets a reply.
pub fn replies_for(client: Int) -> tasks.Notify { reply_added.derive(client) }

// Works on the open calls until it's canceled.
pub fn work() {
  while work_added.wait_until(forever, () => not Hub.is_idle()) and tasks.yield_now() {
    // A hold leaves the time to the connections, but deadlines are still checked every turn.
    _ = work_added.wait_until(turn_length, () => not Hub.is_held())
    Hub.take_turn()
  }
}

// The calls that are open keep the listings that they began with.
pub fn State.replace_listings(edit self, take listings: Frozen<Listings>) { @listings = listings }

pub fn State.join(edit self) -> Client {
  @clients_so_far += 1
  @outboxes[@clients_so_far] = []
  Client { id: @clients_so_far }
}

pub fn State.leave(edit self, client: Int) {
  @schedule.drop_calls_of(client)
  @set_has_unread_input(client, false)
  @outboxes.swap_remove(client)
}

// A line from a client, once it has been parsed.
pub type Incoming = request(Request) | refused(Refusal)

pub fn State.submit(edit self, client: Int, lines: [Incoming]) {
  for line in lines {
    match line {
      :request(:search(request)) => @start(client, request)
      :request(:cancel(request)) => @cancel(client, request.id)
      :refused(refusal) => @send(client, :refused(refusal))
    }
  }
}

// Unread input may be a search that's waiting for its matches, so it holds up the later stages.
pub fn State.set_has_unread_input(edit self, client: Int, has_unread_input: Bool) {
  if has_unread_input {
    @clients_to_read.add(client)
  } else if @clients_to_read.swap_remove(client) {
    work_added.wake_all()
  }
}

fn State.start(edit self, client: Int, request: protocol.SearchRequest) {
  call = Call(@listings, request.search())
  time = Duration.from_ms(request.deadline_ms)
  @schedule.admit(
    Ticket { client, id: request.id },
    call,
    Clock.monotonic(),
    time,
  ) catch rejection {
    reason: protocol.RefusalReason = match rejection {
      :busy => :busy
      :duplicate_id => :duplicate_id
    }

    return @send(client, :refused(Refusal { id: request.id, reason }))
  }

  work_added.wake_all()
}

// A call that isn't open has already been sent its end, so it gets no second one.
fn State.cancel(edit self, client: Int, id: CallId) {
  if @schedule.cancel(Ticket { client, id }) { @send(client, protocol.end(id, :canceled)) }
}

pub fn State.has_calls(self, client: Int) -> Bool { @schedule.has_calls_of(client) }

pub fn State.has_replies(self, client: Int) -> Bool {
  @outboxes.get(client) is some(outbox) and not outbox.is_empty()
}

pub fn State.take_replies(edit self, client: Int) -> List<Reply> {
  edit outbox = @outboxes.get(client) else panic("a client has an outbox until it leaves")
  replace(edit outbox, [])
}

pub fn State.is_idle(self) -> Bool { @schedule.is_idle() }

// Whether every open call has to wait until more input has been read.
pub fn State.is_held(self) -> Bool {
  not @clients_to_read.is_empty() and not @schedule.owes_matches()
}

// The worker takes turns for as long as any call is open, so deadlines need no timers.
pub fn State.take_turn(edit self) {
  now = Clock.monotonic()
  for ticket in @schedule.end_overdue(now) {
    @send(ticket.client, protocol.end(ticket.id, :deadline))
  }

  if @is_held() { return }
  completed = @schedule.take_turn(now, () => Clock.monotonic() < now + turn_length) else return
  Ticket { client, id } = completed.ticket
  @send(client, protocol.reply_with(id, completed.answer))
  if completed.is_last { @send(client, protocol.end(id, :complete)) }
}

fn State.send(edit self, client: Int, take reply: Reply) {
  edit outbox = @outboxes.get(client) else panic("a client's calls are dropped with its outbox")
  outbox.push(reply)
  replies_for(client).wake_all()
}
