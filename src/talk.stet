// Handles one connection: it reads each request, and sends the replies.
import net
import server/listener
import ./call { Call }
import ./listings { Listings }
import ./protocol { Refusal }

const max_line_size = 64 << 10
const slice_size = 256

pub const options: listener.Options = listener.Options {
  files_per_connection: 0,
  shutdown_timeout: 4s,
}

pub fn handle_connection(edit connection: listener.Connection, listings: Frozen<Listings>) {
  loop {
    connection.mark_idle()  // A shutdown doesn't wait for a connection that is between requests.
    line = connection.read_line(max_line_size)
    :search(request) = protocol.parse(line) catch refusal {
      connection.send(protocol.encode(:refused(refusal)))

      // Without even an id, the client may be speaking some other protocol.
      if refusal.id is none { return }
      continue
    }

    var call = Call(listings, request.search())
    while call.stage() is not :finished {
      answer = call.advance(slice_size) else continue
      connection.send(protocol.encode(protocol.reply_with(request.id, answer)))
    }
  }
}

pub fn send_goodbye(socket: net.Conn, reason: listener.EndReason) {
  match reason {
    :full => _ = Net.write(socket, protocol.encode(:refused(Refusal { id: none, reason: :busy })))
    :draining | :idle | :too_long | :stopped(_) | :closed | :aborted => {}
  }
}
