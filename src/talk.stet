// Handles one connection: it reads each request, and sends the replies.
import net
import server/listener
import ./counts
import ./listings { Listings }
import ./matches { Matches, Paging }
import ./protocol { CountsReply, MatchesReply, Refusal, SuggestionsReply }
import ./suggestions

const max_line_size = 64 << 10
const enough_matches = 5  // A search that finds fewer homes than this gets suggestions.

pub const options: listener.Options = listener.Options {
  files_per_connection: 0,
  shutdown_timeout: 4s,
}

pub fn handle_connection(edit connection: listener.Connection, listings: Listings) {
  loop {
    connection.mark_idle()  // A shutdown doesn't wait for a connection that is between requests.
    line = connection.read_line(max_line_size)
    :search(request) = protocol.parse(line) catch refusal {
      connection.send(protocol.encode(:refused(refusal)))

      // Without even an id, the client may be speaking some other protocol.
      if refusal.id is none { return }
      continue
    }

    var found = Matches {}
    found.add(listings.homes, request.filters(), Paging {
      size: request.page_size,
      after: request.after,
    })

    reply = MatchesReply { id: request.id, total: found.total, homes: found.page }
    connection.send(protocol.encode(:matches(reply)))

    var menus = counts.menus_for(request.filters())
    for edit menu in menus { menu.add(listings.homes, request.filters()) }

    connection.send(protocol.encode(:counts(CountsReply { id: request.id, menus })))
    if found.total >= enough_matches { continue }

    var misses = suggestions.near_misses_for(request.filters(), request.essential)
    for edit miss in misses { miss.add(listings.homes, 0, request.filters()) }

    changes = misses.filter_map(miss => miss.suggestion())
    connection.send(protocol.encode(:suggestions(SuggestionsReply {
      id: request.id,
      suggestions: changes,
    })))
  }
}

pub fn send_goodbye(socket: net.Conn, reason: listener.EndReason) {
  match reason {
    :full => _ = Net.write(socket, protocol.encode(:refused(Refusal { id: none, reason: :busy })))
    :draining | :idle | :too_long | :stopped(_) | :closed | :aborted => {}
  }
}
