// Starts the real main on a simulated network, disk and clock, and talks to it as the website does.
import json
import net
import server/scenarios { write_bytes, write_bytes_until }
import ../main
import ./summaries { outline, total_in }

pub const arguments = "--listen 127.0.0.1:8090 --listings listings.jsonl"

// Runs the scene beside a server whose listings.jsonl has these contents.
pub fn with_server(file: Str, scene: fn()) { run(file, autostart: true, scene) }

// The same, but the scene has to start the server itself.
pub fn with_server_stopped(file: Str, scene: fn()) { run(file, autostart: false, scene) }

fn run(file: Str, autostart: Bool, scene: fn()) {
  settings = arguments.split(' ').list()
  files = [("listings.jsonl", file.bytes)]
  scenarios.run(main.main, autostart: autostart, settings: settings, files: files, scene)
}

// ## Requests

pub fn search(id: Int, fields: Str = "") -> Text { "\{\"type\":\"search\",\"id\":{id}{fields}}" }

pub const square = `"area":[[0,0],[1000,0],[1000,1000],[0,1000]]`

pub fn search_in_square(limits: [(Str, Str)]) -> Text {
  fields = limits.map(((name, value)) => ",\"{name}\":{value}").join("")
  `{"type":"search","id":1,` + square + fields + "}"
}

// ## Sending them

pub fn lines_in(received: [u8]) -> List<Text> { received.utf8_lossy().lines().map(it => "{it}") }

// Sends lines in one write on the named connection, which stays open. Returns the lines that
// arrive within a second.
pub fn send(connection: Str, requests: [Str]) -> List<Text> {
  lines_in(write_bytes(connection, requests.map(request => "{request}\n").join(""), 1s).bytes())
}

// `send` would quietly open a new connection, if the server had closed this one.
pub fn send_keeping_open(bytes: [u8]) -> List<Text> {
  reply = write_bytes("site", bytes, 1s)
  expect not reply.is_closed()
  lines_in(reply.bytes())
}

// Sends the lines in one write, and returns the replies once this many calls have ended.
pub fn burst(connection: Str, lines: [Text], calls: Size) -> List<Text> {
  received = write_bytes_until(connection, lines.join("\n") + "\n", 20s, reply => {
    text = reply.bytes().utf8_lossy()
    text.count(`"type":"end"`) == calls and text.ends_with("\n")
  })

  lines_in(received.bytes())
}

// Sends the bytes on a new connection, closes its sending side, and returns every reply.
pub fn send_and_close(bytes: [u8]) -> List<Text> {
  socket = net.connect("127.0.0.1", scenarios.port) catch e { panic("{e}") }
  expect Net.write(socket, bytes) is :sent
  Net.shutdown(socket)
  var received = List<u8>()
  while Net.read(socket, edit received, 1 << 16) is :ok(_) {}

  lines_in(received)
}

// The replies to a search with these fields, which has to end `complete`.
pub fn ask(fields: Str) -> List<Text> {
  replies = send("site", [search(1, if fields.is_empty() { "" } else { ",{fields}" })])
  expect outline(replies).last() == "1 end complete"
  replies
}

pub fn suggestions_for(fields: Str) -> List<Text> {
  json.parse(ask(fields)[2]).at("suggestions").items().map(it => it.json())
}

pub fn homes_on_sale() -> Int { total_in(send("site", [search(1)])[0]) }
