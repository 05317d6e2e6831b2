// Turns what a connection has received into lines, and knows when there will be no more. Nothing
// here waits.
import server/listener { Connection }
import ./hub { Incoming }
import ./protocol { Refusal }

const max_line_size = 64 << 10
const batch_size = max_line_size + 2  // the longest line, with CR LF
const lines_per_batch = 1_024         // A blank line is one byte, but its refusal is hundreds.

// Until a client has sent a readable id, it may be speaking some other protocol. If it sends a bad
// line first, it's taken to be, and we read no more from it.
type Peer = unknown | website | foreign

// What's remembered of a connection's input from one batch to the next.
pub type Reader { peer: Peer = :unknown, is_line_too_long: Bool = false, is_closed: Bool = false }

pub fn Reader.new() -> Reader { Reader {} }

pub fn Reader.has_ended(self) -> Bool { @is_closed or @peer is :foreign }

// Whether more can be read without waiting for the client. Part of a line doesn't count, or a
// client that stalled there would hold up everybody's counts.
pub fn has_unread_input(connection: Connection) -> Bool {
  can_take_input(connection) or Net.peek(connection.socket) is :has_input
}

// Whether `take_lines` would consume anything.
pub fn can_take_input(connection: Connection) -> Bool {
  connection.buffered_size() >= batch_size or connection.buffered().has('\n')
}

// Consumes a batch of the whole lines that have been read, and never waits. One house hunter's
// oversized drawing mustn't close the connection that everybody shares, so it's dropped as it
// arrives, and `is_line_too_long` is set until it ends.
pub fn Reader.take_lines(edit self, edit connection: Connection) -> List<Incoming> {
  batch = connection.buffered().first_items(batch_size)
  end = batch.find_last('\n') else {
    if batch.size == batch_size {
      @is_line_too_long = true
      connection.skip(batch_size - 1)  // The byte that's left keeps `read_timeout` in force.
    }

    return []
  }

  var lines = List<Incoming>(), taken = 0
  while taken <= end and lines.size < lines_per_batch and @peer is not :foreign {
    (line, _) = batch[taken..end].cut('\n')
    taken += line.size + 1
    lines.push(@finish_line(line))
  }

  connection.skip(taken)
  lines
}

// Once a client has closed its sending side, any bytes after its last newline are one more line.
pub fn Reader.last_line(edit self, connection: Connection) -> List<Incoming> {
  @is_closed = true
  if connection.buffered().is_empty() { [] } else { [@finish_line(connection.buffered())] }
}

fn Reader.finish_line(edit self, line: [u8]) -> Incoming {
  incoming = if @is_line_too_long { too_long() } else { parse(line.strip_suffix("\r") else line) }
  @is_line_too_long = false
  if @peer is :unknown { @peer = sender_of(incoming) }
  incoming
}

fn too_long() -> Incoming { :refused(Refusal { id: none, reason: :too_long }) }

fn parse(line: [u8]) -> Incoming {
  if line.size > max_line_size { return too_long() }
  :request(protocol.parse(line) catch refusal { return :refused(refusal) })
}

fn sender_of(line: Incoming) -> Peer {
  match line {
    :refused(Refusal { reason: :too_long, .. }) => :unknown
    :refused(Refusal { id: none, .. }) => :foreign
    :refused(_) | :request(_) => :website
  }
}
