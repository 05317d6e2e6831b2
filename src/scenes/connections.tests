// Clients that are slow to read, slow to send or quiet.
import server/scenarios { close, wait, write_bytes, write_bytes_until }
import ./markets { three_homes }
import ./summaries { outline, whole_call }
import ./site { lines_in, search, send, send_keeping_open, with_server }

with scenarios

test "a client that reads late still gets each reply once" {
  with_server(three_homes, () => {
    lines = List.filled_by(300, id => search(id, `,"deadline_ms":10000`) + "\n").join("")
    early = write_bytes_until("site", lines, 1s, _ => true).bytes()
    wait(20s)
    replies = lines_in(concat([early, write_bytes("site", "", 10s).bytes()]))
    expect outline(replies).sorted()
      == List.filled_by(300, id => whole_call(id)).flat_map(call => call).sorted()
  })
}

test "a line that's completed while the server's writes are stalled is still answered" {
  with_server(three_homes, () => {
    lines = List.filled_by(200, id => search(id, `,"deadline_ms":10000`) + "\n").join("")
    last = search(200)
    early = write_bytes_until("site", lines + last[..9], 1s, _ => true).bytes()
    wait(1s)
    text = concat([early, write_bytes("site", last[9..] + "\n", 10s).bytes()]).utf8_lossy()
    expect text.count(`"reason":"complete"`) == 201
  })
}

test "a client that stops reading, and then leaves, holds nobody up" {
  with_server(three_homes, () => {
    _ = write_bytes("stuck", List.filled_by(100, id => search(id) + "\n").join(""), 0s)
    expect outline(send("site", [search(1)])) == whole_call(1)
    close("stuck")
    expect outline(send("site", [search(2)])) == whole_call(2)
  })
}

test "a search may arrive in pieces" {
  with_server(three_homes, () => {
    line = search(2)
    expect send_keeping_open(search(1) + "\n" + line[..9]).size == 4
    expect outline(send("site", [line[9..]])) == whole_call(2)
  })
}

test "the website's connection outlasts a quiet hour" {
  with_server(three_homes, () => {
    expect outline(send("site", [search(1)])) == whole_call(1)
    wait(1h, jumps: 5)
    expect outline(send("site", [search(2)])) == whole_call(2)
  })
}

test "a connection has a minute to begin, and may stall for a minute within a line" {
  with_server(three_homes, () => {
    sent = each("", search(1) + "\n\{", search(1) + "\n" + " ".repeat(each(65_538, 70_000)))
    _ = write_bytes("site", sent, 1s)
    expect not write_bytes("site", "", 55s).is_closed()
    expect write_bytes("site", "", 10s).is_closed()
  })
}
