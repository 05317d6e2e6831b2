// Lines that are invalid, foreign, too long or unfinished, and the searches around them.
import server/scenarios { write_bytes }
import ./markets { example, file_of, three_homes, varied_homes }
import ./summaries { homes_shown, is_invalid_with_no_id, outline, outline_of, total_in, whole_call }
import ./site { burst, lines_in, search, send, send_and_close, send_keeping_open, with_server }

with scenarios

// ## Invalid requests

test "a bad search is refused, and everybody else's carry on" {
  with_server(three_homes, () => {
    field = each(
      `"max_price":-1`,
      `"essentail":["price"]`,
      `"essential":["prise"]`,
      `"area":[[0,0],[1,1]]`,
    )
    replies = send("site", [`{"type":"search","id":1,` + field + "}", `{"type":"search","id":2}`])
    expect replies[0].starts_with(`{"type":"refused","id":1,"reason":"invalid","detail":`)
    expect replies[1].starts_with(`{"type":"matches","id":2,"total":3`)
  })
}

test "a search with a name that isn't ours is refused" {
  with_server(varied_homes, () => {
    field = each(
      `"kinds":["houseboat"]`,
      `"kinds":"flat"`,
      `"kinds":["garden"]`,
      `"kinds":[null]`,
      `"kinds":[{"flat":null}]`,
      `"features":["Garden"]`,
      `"features":"garden"`,
      `"essential":["features"]`,
      `"essential":["flat"]`,
    )

    expect outline(send("site", [search(1, ",{field}")])) == ["1 refused invalid"]
  })
}

// ## Lines that are too long

test "a line that's too long is refused, and the searches around it carry on" {
  with_server(three_homes, () => {
    long = search(2, " ".repeat(70_000))
    replies = outline(send("site", [search(1), long, search(3)]))
    expect replies.filter(line => line.starts_with("1")) == whole_call(1)
    expect replies.filter(line => line.starts_with("3")) == whole_call(3)
    expect replies.has("- refused too_long") and replies.size == 9
  })
}

test "a line may take exactly 64 KB, not counting its ending" {
  with_server(three_homes, () => {
    (room, ending) = (65_536 - search(1).size, each("", "\r"))
    expect outline(send("site", [search(1, " ".repeat(room)) + ending])) == whole_call(1)
    expect outline(send("site", [search(1, " ".repeat(room + 1)) + ending]))
      == ["- refused too_long"]
    expect outline(send("site", [search(2)])) == whole_call(2)
  })
}

// ## Lines with no id, before any that has one

test "a line without an id closes the connection, and the lines after it aren't run" {
  with_server(three_homes, () => {
    reply = write_bytes("stranger", "HELO\n" + `{"type":"search","id":2}` + "\n", 1s)
    expect reply.bytes().starts_with(`{"type":"refused","reason":"invalid"`)
    expect reply.bytes().count(byte => byte == '\n') == 1
    expect reply.is_closed()
  })
}

// A web page can have its visitor's browser post to any port, with a path and a body of its choice.
test "a connection that begins as HTTP is refused and closed, and its body isn't run" {
  with_server(example, () => {
    (head, expected) = each(
      ("POST / HTTP/1.1\n", "- refused invalid"),
      (
        "POST /{"a".repeat(70_000)} HTTP/1.1\r\nHost: a\r\n\r\n",
        "- refused too_long, - refused invalid",
      ),
    )

    reply = write_bytes("stranger", "{head}{search(1)}\n", 1s)
    expect outline(lines_in(reply.bytes())).join(", ") == expected
    expect reply.is_closed()
  })
}

test "a line that's too long doesn't count as having sent an id" {
  with_server(three_homes, () => {
    expect outline(send_keeping_open(search(1, " ".repeat(70_000)) + "\n"))
      == ["- refused too_long"]
    expect write_bytes("site", "\n" + "{search(2)}\n".repeat(1000), 1s).is_closed()
    expect outline(send("other", [search(1)])) == whole_call(1)
  })
}

// ## Lines with no id, after one that has one

test "the searches around a foreign line are still answered" {
  with_server(three_homes, () => {
    replies = send("site", [search(1), "QUIT", search(2)])
    expect is_invalid_with_no_id(replies[0]) and replies.size == 9
    expect outline_of("1", replies) == whole_call(1) and outline_of("2", replies) == whole_call(2)
  })
}

test "once a connection has sent an id, a line without one is only refused" {
  with_server(example, () => {
    lines = [search(1), search(2, `,"max_price":NaN`), search(3, `,"max_price":300000`)]
    replies =
      lines.chunks(each(1, 3)).list().flat_map(part => send_keeping_open(part.join("\n") + "\n"))
    expect replies.any(line => line.starts_with(`{"type":"matches","id":1,"total":5,`))
    expect outline_of("1", replies) == ["1 matches", "1 counts", "1 end complete"]
    expect outline_of("3", replies) == whole_call(3) and homes_shown(3, replies) == [102, 104, 101]
    expect replies.count(line => is_invalid_with_no_id(line)) == 1 and replies.size == 8

    more = [
      "",
      `{"type":"cancel"}`,
      `{"type":"search","id":"a"}`,
      `{"type":"search","id":4,"min_bedrooms":4}`,
    ]
    later = send_keeping_open(more.join("\n") + "\n")
    expect later[..3].all(line => is_invalid_with_no_id(line))
    expect outline(later[3..]) == whole_call(4) and homes_shown(4, later) == [104, 105]
  })
}

test "each of more blank lines than a batch holds is refused once" {
  with_server(three_homes, () => {
    replies = burst("site", [search(1), "\n".repeat(2_499), search(2)], 2)
    expect replies.count(line => is_invalid_with_no_id(line)) == 2_500 and replies.size == 2_508
  })
}

type BadLine = blank | noise(List<u8>) | cut_short(u8) | bad_id | http | too_long

fn BadLine.bytes(self) -> List<u8> {
  match self {
    :blank => []
    :noise(bytes) => concat(["?", bytes.filter(byte => byte != '\n')])
    :cut_short(size) => concat([search(9).first_bytes(Int(size) % search(9).size)])
    :bad_id => concat([search(-1)])
    :http => concat(["POST / HTTP/1.1\r"])
    :too_long => concat([search(9, " ".repeat(70_000))])
  }
}

type Opening = search | cancel | refused
type WriteCount = Int where 1 <= it <= 4

test "after any line with an id, each bad line gets one refusal and costs nobody a search" (
  opening: Opening,
  bad_lines: [BadLine; 3],
  writes: WriteCount,
) {
  (first, first_replies) = match opening {
    :search => (`{"type":"search","id":7}`, 4)
    :cancel => (`{"type":"cancel","id":7}`, 0)
    :refused => (`{"id":7}`, 1)
  }

  var input = concat([first, "\n"])
  for id, line in bad_lines { input.extend(concat([line.bytes(), "\n{search(id)}\n"])) }

  with_server(three_homes, () => {
    parts = input.chunks(input.size.ceil_div(writes)).list()
    replies = parts.flat_map(part => send_keeping_open(part))
    for id in 0..3 { expect outline_of("{id}", replies) == whole_call(id) }

    expect outline_of("-", replies)
      == bad_lines.map(line => "- refused {if line is :too_long { "too_long" } else { "invalid" }}")
    expect replies.size == first_replies + 3 * 5
  })
}

// ## The last line before a close

test "a last search with no newline is answered when the client closes its sending side" {
  with_server(file_of([0, 1, 2, 3, 4, 5]), () => {
    replies = send_and_close("{search(1)}\n{search(2)}")
    expect outline(replies)
      == ["1 matches", "2 matches", "1 counts", "1 end complete", "2 counts", "2 end complete"]
    expect total_in(replies[0]) == 6 and total_in(replies[1]) == 6

    only_first = send_and_close("{search(1)}\n")
    expect outline(only_first) == ["1 matches", "1 counts", "1 end complete"]

    cut_short = send_and_close(search(1) + "\n" + `{"type":"search","id":2,"max_pr`)
    expect cut_short.count(line => is_invalid_with_no_id(line)) == 1
    expect cut_short.filter(line => not is_invalid_with_no_id(line)) == only_first
  })
}

type Line = search | padded_to_the_limit | a_byte_too_long | bad(BadLine)
type LineEnding = none_at_all | cr | lf | cr_lf

// The line's bytes, and the outline of the replies that it's due.
fn Line.exchange(self, id: Int) -> (List<u8>, List<Text>) {
  room = 65_536 - search(id).size
  match self {
    :search => (concat([search(id)]), whole_call(id))
    :padded_to_the_limit => (concat([search(id, " ".repeat(room))]), whole_call(id))
    :a_byte_too_long => (concat([search(id, " ".repeat(room + 1))]), ["- refused too_long"])
    :bad(:too_long) => (BadLine.too_long.bytes(), ["- refused too_long"])
    :bad(line) => (concat([" ", line.bytes()]), ["- refused invalid"])  // It's never empty.
  }
}

test "every line that's sent before a close gets one refusal or a whole call, however it ends" (
  lines: [Line; 2],
  ending: LineEnding,
) {
  var input = concat([search(7)]), due = whole_call(7)
  for id, line in lines {
    (bytes, replies) = line.exchange(id)
    input.extend(concat(["\n", bytes]))
    due += replies
  }

  input.extend(match ending {
    :none_at_all => ""
    :cr => "\r"
    :lf => "\n"
    :cr_lf => "\r\n"
  })

  with_server(three_homes, () => {
    replies = send_and_close(input)
    for id in ["7", "0", "1", "-"] {
      expect outline_of(id, replies) == due.filter(line => line.starts_with("{id} "))
    }

    expect replies.size == due.size
  })
}
