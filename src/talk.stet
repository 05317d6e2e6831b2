// Handles one connection: it passes requests to the hub, and sends replies as they become ready.
import net
import tasks
import server/listener { Connection, EndReason }
import ./hub { Client, Hub, Incoming }
import ./memory
import ./protocol { Refusal }

const max_line_size = 64 << 10
const batch_size = max_line_size + 2  // the longest line, with CR LF
const lines_per_batch = 1_024         // A blank line is one byte, but its refusal is hundreds.

// Taking replies from the hub copies them, and so does writing them, so both go a little at a time.
const replies_per_take = 32
const write_size = 64 << 10

// A client may send this much before it reads anything, without both sides waiting for the other.
// memory.stet allows for it.
const max_unread_input = 4 << 20

// A client that has sent this many lines during a shutdown is cut off as soon as it's owed nothing.
const max_late_lines = 1_024

pub const options: listener.Options = listener.Options {
  files_per_connection: 0,
  http: true,  // A browser's request is refused and closed like any other foreign line.
  memory_per_connection: memory.per_connection,
  read_timeout: 60s,
  shutdown_timeout: Duration.from_ms(protocol.max_deadline_ms) + 2s,
}

// Until a client has sent a readable id, it may be speaking some other protocol. If it sends a bad
// line first, it's taken to be, and we read no more from it.
type Peer = unknown | website | foreign

// What's remembered of a connection's input from one batch to the next.
type Reader { peer: Peer = :unknown, is_line_too_long: Bool = false }

pub fn handle_connection(edit connection: Connection) fails EndReason {
  // `shutdown_timeout` allows for the longest call, so long as it began before the shutdown did.
  claim before Hub.submit(_, _, refuses_searches) {
    refuses_searches or last listener.is_draining returned false
  }

  client = Hub.join()
  var reader = Reader {}
  var late_lines = 0  // taken since the shutdown began
  loop {
    send_replies(edit connection, client)

    // A shutdown doesn't wait for a connection that is owed nothing. But lines may have come while
    // its last replies were being written, and those are answered unless they're a flood.
    is_flooding = late_lines >= max_late_lines
    if not is_owed_replies(client) and (is_flooding or not can_take_input(connection)) {
      if listener.is_draining() { break }
      connection.mark_idle()
    }

    var has_closed = false
    wait_for_input_or_reply(edit connection, client) catch :closed { has_closed = true }
    lines = if has_closed {
      reader.last_line(connection)
    } else {
      reader.take_lines(edit connection)
    }

    is_draining = listener.is_draining()
    if is_draining and not is_flooding { late_lines += lines.size }

    // Nothing may wait between these, or the worker could go on to the counts of half a burst.
    Hub.submit(client.id, lines, is_draining)
    Hub.set_has_unread_input(client.id, not is_draining and has_unread_input(connection))

    // A client that has closed its sending side may still be waiting for its answers.
    if has_closed or reader.peer is :foreign { break }

    // The website keeps its connection through a quiet night. TCP keepalive drops a dead one.
    if not lines.is_empty() { connection.idle_timeout = forever }
    _ = tasks.yield_now()  // A cancel ends the next wait.
  }

  finish_calls(edit connection, client)
}

fn wait_for_input_or_reply(edit connection: Connection, client: Client) fails EndReason {
  if can_take_input(connection) { return }
  event = connection.wait_for_more_input_or(
    hub.replies_for(client.id),
    connection.idle_timeout,
    () => Hub.has_replies(client.id),
  )

  if event is :timed_out { fail :idle }
}

// Whether more can be read without waiting for the client. Part of a line doesn't count, or a
// client that stalled there would hold up everybody's counts.
fn has_unread_input(connection: Connection) -> Bool {
  can_take_input(connection) or Net.peek(connection.socket) is :has_input
}

// Whether `take_lines` would consume anything.
fn can_take_input(connection: Connection) -> Bool {
  connection.buffered_size() >= batch_size or connection.buffered().has('\n')
}

// Consumes a batch of the whole lines that have been read, and never waits. One house hunter's
// oversized drawing mustn't close the connection that everybody shares, so it's dropped as it
// arrives, and `is_line_too_long` is set until it ends.
fn Reader.take_lines(edit self, edit connection: Connection) -> List<Incoming> {
  batch = connection.buffered().first_items(batch_size)
  end = batch.find_last('\n') else {
    if batch.size == batch_size {
      @is_line_too_long = true
      connection.skip(batch_size - 1)  // The byte that's left keeps `read_timeout` in force.
    }

    return []
  }

  var lines = List<Incoming>(), taken = 0
  while taken <= end and lines.size < lines_per_batch and @peer is not :foreign {
    (line, _) = batch[taken..end].cut('\n')
    taken += line.size + 1
    lines.push(@finish_line(line))
  }

  connection.skip(taken)
  lines
}

// Once a client has closed its sending side, any bytes after its last newline are one more line.
fn Reader.last_line(edit self, connection: Connection) -> List<Incoming> {
  if connection.buffered().is_empty() { [] } else { [@finish_line(connection.buffered())] }
}

fn Reader.finish_line(edit self, line: [u8]) -> Incoming {
  incoming = if @is_line_too_long { too_long() } else { parse(line.strip_suffix("\r") else line) }
  @is_line_too_long = false
  if @peer is :unknown { @peer = sender_of(incoming) }
  incoming
}

fn too_long() -> Incoming { :refused(Refusal { id: none, reason: :too_long }) }

fn parse(line: [u8]) -> Incoming {
  if line.size > max_line_size { return too_long() }
  :request(protocol.parse(line) catch refusal { return :refused(refusal) })
}

fn sender_of(line: Incoming) -> Peer {
  match line {
    :refused(Refusal { reason: :too_long, .. }) => :unknown
    :refused(Refusal { id: none, .. }) => :foreign
    :refused(_) | :request(_) => :website
  }
}

fn is_owed_replies(client: Client) -> Bool {
  Hub.has_calls(client.id) or Hub.has_replies(client.id)
}

fn send_replies(edit connection: Connection, client: Client) fails EndReason {
  while Hub.has_replies(client.id) {
    replies = Hub.take_replies(client.id, replies_per_take)
    var text = ""
    for index, reply in replies {
      text.add(protocol.encode(reply))
      if text.size >= write_size or index == replies.size - 1 {
        write(edit connection, client, text)
        text.clear()
      }
    }
  }
}

// While this waits for a slow client, that client starts no calls, which bounds its outbox. So its
// unread input stops holding up the later stages.
fn write(edit connection: Connection, client: Client, bytes: [u8]) fails EndReason {
  sent = if Net.write_some(connection.socket, bytes) is :sent(count) { count } else { 0 }
  if sent < bytes.size {
    Hub.set_has_unread_input(client.id, false)
    connection.send_while_reading(bytes[sent..], max_unread_input)
  }
}

fn finish_calls(edit connection: Connection, client: Client) fails EndReason {
  Hub.set_has_unread_input(client.id, false)  // Whatever is left will never be read.
  while is_owed_replies(client) {
    if not hub.replies_for(client.id).wait_until(forever, () => Hub.has_replies(client.id)) {
      fail :aborted
    }

    send_replies(edit connection, client)
  }
}

pub fn send_goodbye(socket: net.Conn, reason: EndReason) {
  match reason {
    :full => _ = Net.write(socket, protocol.encode(:refused(Refusal { id: none, reason: :busy })))
    :draining | :idle | :too_long | :stopped(_) | :closed | :aborted => {}
  }
}
