// Handles one connection: it passes requests to the hub, and sends replies as they become ready.
import net
import server/listener { Connection, EndReason }
import ./hub { Client, Hub, Incoming }
import ./protocol { Refusal }

const max_line_size = 64 << 10
const replies_per_write = 32

// A client may send this much before it reads anything, without both sides waiting for the other.
const max_unread_input = 4 << 20

pub const options: listener.Options = listener.Options {
  files_per_connection: 0,
  memory_per_connection: 32 << 20,  // unread input, and the replies to a full schedule
  read_timeout: 60s,
  shutdown_timeout: Duration.from_ms(protocol.max_deadline_ms) + 2s,
}

pub fn handle_connection(edit connection: Connection) fails EndReason {
  client = Hub.join()
  loop {
    send_replies(edit connection, client)

    // A shutdown doesn't wait for a connection that is owed nothing.
    if not is_owed_replies(client) { connection.mark_idle() }

    // A client that has closed its sending side may still be waiting for its answers.
    lines = read_lines(edit connection, client) catch :closed { break }
    Hub.submit(client.id, lines)
    if lines.last() is some(line) and is_foreign(line) { break }

    // Once a shutdown begins, the open calls run to their ends, and no more are read.
    if listener.is_draining() { break }

    // The website keeps its connection through a quiet night. TCP keepalive drops a dead one.
    connection.idle_timeout = forever
  }

  finish_calls(edit connection, client)
}

// Returns the whole lines that have arrived, or no lines if there's a reply to send first.
fn read_lines(edit connection: Connection, client: Client) -> List<Incoming> fails EndReason {
  first = connection.read_line_or(
    max_line_size,
    hub.replies_for(client.id),
    () => Hub.has_replies(client.id),
  ) catch :too_long {
    return [skip_long_line(edit connection)]
  }

  var lines: List<Incoming> = [parse(first else return [])]
  while has_whole_line(connection) and not is_foreign(lines[lines.size - 1]) {
    lines.push(parse(connection.read_line(max_line_size)))
  }

  lines
}

fn has_whole_line(connection: Connection) -> Bool {
  connection.buffered().first_items(max_line_size).has('\n')
}

// One house hunter's oversized drawing mustn't close the connection that everybody shares.
fn skip_long_line(edit connection: Connection) -> Incoming fails EndReason {
  connection.skip_line()
  :refused(Refusal { id: none, reason: :too_long })
}

fn parse(line: [u8]) -> Incoming {
  :request(protocol.parse(line) catch refusal { return :refused(refusal) })
}

// Without even an id, the client may be speaking some other protocol, so we read no more from it.
fn is_foreign(line: Incoming) -> Bool {
  line is :refused(Refusal { id: none, reason: :invalid, .. })
}

fn is_owed_replies(client: Client) -> Bool {
  Hub.has_calls(client.id) or Hub.has_replies(client.id)
}

// While this waits for a slow client, that client starts no calls, which bounds its outbox.
fn send_replies(edit connection: Connection, client: Client) fails EndReason {
  for replies in Hub.take_replies(client.id).chunks(replies_per_write) {
    connection.send_while_reading(replies.map(protocol.encode).join(""), max_unread_input)
  }
}

fn finish_calls(edit connection: Connection, client: Client) fails EndReason {
  while is_owed_replies(client) {
    if not hub.replies_for(client.id).wait_until(forever, () => Hub.has_replies(client.id)) {
      fail :aborted
    }

    send_replies(edit connection, client)
  }
}

pub fn send_goodbye(socket: net.Conn, reason: EndReason) {
  match reason {
    :full => _ = Net.write(socket, protocol.encode(:refused(Refusal { id: none, reason: :busy })))
    :draining | :idle | :too_long | :stopped(_) | :closed | :aborted => {}
  }
}
