// Handles one connection: it passes requests to the hub, and sends replies as they become ready.
import net
import tasks
import server/listener { Connection, EndReason }
import ./hub { Client, Hub, Incoming }
import ./memory
import ./protocol { Refusal }
import ./reader { Reader, can_take_input, has_unread_input }

// Taking replies from the hub copies them, and so does writing them, so both go a little at a time.
const replies_per_take = 32
const write_size = 64 << 10

// A client may send this much before it reads anything, without both sides waiting for the other.
// memory.stet allows for it.
const max_unread_input = 4 << 20

pub const options: listener.Options = listener.Options {
  files_per_connection: 0,
  http: true,  // A browser's request is refused and closed like any other foreign line.
  memory_per_connection: memory.per_connection,
  read_timeout: 60s,
  shutdown_timeout: Duration.from_ms(protocol.max_deadline_ms) + 2s,
}

pub fn handle_connection(edit connection: Connection) fails EndReason {
  // `shutdown_timeout` allows for the longest call, so long as it began before the shutdown did.
  claim before Hub.submit(_, _, refuses_searches) {
    refuses_searches or last listener.is_draining returned false
  }

  client = Hub.join()
  var input = Reader(), shutdown = Shutdown {}
  loop {
    send_replies(edit connection, client)
    if shutdown.is_done_with(connection, client) { break }

    lines = next_lines(edit connection, edit input, client)
    shutdown.count(lines)
    submit(connection, client, lines)
    if input.has_ended() { break }

    _ = tasks.yield_now()  // A cancel ends the next wait.
  }

  // A client that will send no more may still be waiting for its answers.
  finish_calls(edit connection, client)
}

// ## Taking requests

// Waits for input, and returns no lines if there's a reply to send first.
fn next_lines(edit connection: Connection, edit input: Reader, client: Client) -> List<Incoming>
    fails EndReason {
  wait_for_input_or_reply(edit connection, client) catch :closed {
    return input.last_line(connection)
  }

  lines = input.take_lines(edit connection)

  // The website keeps its connection through a quiet night. TCP keepalive drops a dead one.
  if not lines.is_empty() { connection.idle_timeout = forever }
  lines
}

fn wait_for_input_or_reply(edit connection: Connection, client: Client) fails EndReason {
  if can_take_input(connection) { return }
  if not is_owed_replies(client) { connection.mark_idle() }  // So a shutdown won't wait for it.
  event = connection.wait_for_more_input_or(
    hub.replies_for(client.id),
    connection.idle_timeout,
    () => Hub.has_replies(client.id),
  )

  if event is :timed_out { fail :idle }
}

// Nothing may wait in here, or the worker could go on to the counts of half a burst.
fn submit(connection: Connection, client: Client, lines: [Incoming]) {
  is_draining = listener.is_draining()
  Hub.submit(client.id, lines, is_draining)
  Hub.set_has_unread_input(client.id, not is_draining and has_unread_input(connection))
}

// ## Shutting down

const max_late_lines = 1_024

// `late_lines` is how many have been taken from the connection since a shutdown began.
type Shutdown { late_lines: Int = 0 }

fn Shutdown.is_flooded(self) -> Bool { @late_lines >= max_late_lines }

fn Shutdown.count(edit self, lines: [Incoming]) {
  if listener.is_draining() and not @is_flooded() { @late_lines += lines.size }
}

// A shutdown doesn't wait for a connection that is owed nothing. But lines may have come while its
// last replies were being written, and those are answered unless they're a flood.
fn Shutdown.is_done_with(self, connection: Connection, client: Client) -> Bool {
  listener.is_draining()
    and not is_owed_replies(client)
    and (@is_flooded() or not can_take_input(connection))
}

// ## Sending replies

fn is_owed_replies(client: Client) -> Bool {
  Hub.has_calls(client.id) or Hub.has_replies(client.id)
}

fn send_replies(edit connection: Connection, client: Client) fails EndReason {
  while Hub.has_replies(client.id) {
    replies = Hub.take_replies(client.id, replies_per_take)
    var text = ""
    for index, reply in replies {
      text.add(protocol.encode(reply))
      if text.size >= write_size or index == replies.size - 1 {
        write(edit connection, client, text)
        text.clear()
      }
    }
  }
}

// While this waits for a slow client, that client starts no calls, which bounds its outbox. So its
// unread input stops holding up the later stages.
fn write(edit connection: Connection, client: Client, bytes: [u8]) fails EndReason {
  sent = if Net.write_some(connection.socket, bytes) is :sent(count) { count } else { 0 }
  if sent < bytes.size {
    Hub.set_has_unread_input(client.id, false)
    connection.send_while_reading(bytes[sent..], max_unread_input)
  }
}

fn finish_calls(edit connection: Connection, client: Client) fails EndReason {
  Hub.set_has_unread_input(client.id, false)  // Whatever is left will never be read.
  while is_owed_replies(client) {
    if not hub.replies_for(client.id).wait_until(forever, () => Hub.has_replies(client.id)) {
      fail :aborted
    }

    send_replies(edit connection, client)
  }
}

pub fn send_goodbye(socket: net.Conn, reason: EndReason) {
  match reason {
    :full => _ = Net.write(socket, protocol.encode(:refused(Refusal { id: none, reason: :busy })))
    :draining | :idle | :too_long | :stopped(_) | :closed | :aborted => {}
  }
}
