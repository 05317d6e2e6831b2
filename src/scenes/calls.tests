// Calls on one connection or several: the order of their stages, their ids and how they end.
import json
import tasks
import server/scenarios { write_bytes }
import ../samples
import ./markets { example, three_homes }
import ./summaries { outline, total_in, whole_call }
import ./site { burst, lines_in, search, send, with_server }

with scenarios

// ## Who goes first

test "searches that arrive together all get their matches first" {
  with_server(three_homes, () => {
    replies = simulate(only: [], () => send("site", [search(1), search(2)]))
    expect outline(replies) == [
      "1 matches",
      "2 matches",
      "1 counts",
      "2 counts",
      "1 suggestions",
      "1 end complete",
      "2 suggestions",
      "2 end complete",
    ]
  })
}

fn stages_after(lines: [Text], calls: Size) -> List<Text> {
  types = burst("site", lines, calls).map(line => json.parse(line).at("type").text())
  types.filter(name => name != "end" and name != "refused")
}

fn stage_by_stage(calls: Size) -> List<Text> {
  ["matches", "counts", "suggestions"].flat_map(stage => List.filled(calls, "{stage}"))
}

test "a burst that takes many reads still gets all its matches first" {
  with_server(three_homes, () => {
    (calls, fields) = each(
      (100, `,"max_price":1,"deadline_ms":10000`),
      (3, ",\"deadline_ms\":10000,\"area\":{json.encode(samples.comb())}"),
      (2, " ".repeat(20_000)),
    )

    expect stages_after(List.filled_by(calls, id => search(id, fields)), calls)
      == stage_by_stage(calls)
  })
}

test "a search isn't overtaken while the lines ahead of it are refused" {
  with_server(three_homes, () => {
    between = each(search(9, " ".repeat(70_000)), search(9, ",\"unknown\":1" + " ".repeat(9000)))
    expect stages_after([search(1), between, search(2)], 2) == stage_by_stage(2)
  })
}

test "input that isn't going to be read soon holds nobody up" {
  with_server(three_homes, () => {
    sent = each(
      search(1) + "\n\{",
      search(1) + "\n" + " ".repeat(70_000),
      search(1) + "\nQUIT\n" + "{search(2)}\n".repeat(1000),
    )

    expect outline(lines_in(write_bytes("other", sent, 1s).bytes())).has("1 end complete")
    expect outline(send("site", [search(1)])) == whole_call(1)
  })
}

// ## Ids

test "an id is refused while its call is open, and is free after that" {
  with_server(three_homes, () => {
    expect outline(send("site", [search(1), search(1)]))
      == ["1 refused duplicate_id"] + whole_call(1)
    expect outline(send("site", [search(1)])) == whole_call(1)
  })
}

test "an invalid search is `invalid` though its id is in use, and that call goes on" {
  with_server(three_homes, () => {
    expect outline(send("site", [search(1), search(1, `,"preview":6`)]))
      == ["1 refused invalid"] + whole_call(1)
  })
}

test "clients that use the same id at once each get their own answer" {
  with_server(three_homes, () => {
    replies = simulate(only: [], () => tasks.map_index(3, i => {
      send("site-{i}", [search(1, ",\"min_bedrooms\":{i + 2}")])
    }))

    for i, lines in replies {
      expect outline(lines) == whole_call(1)
      expect total_in(lines[0]) == 3 - i
    }
  })
}

// ## Deadlines and cancels

test "a call with no time ends with no stages" {
  with_server(three_homes, () => {
    expect outline(send("site", [search(1, `,"deadline_ms":0`), search(2)]))
      == ["1 end deadline"] + whole_call(2)
  })
}

test "a cancel ends its own call, once" {
  with_server(three_homes, () => {
    cancel = `{"type":"cancel","id":1}`
    expect outline(send("site", [search(1), search(2), cancel, cancel]))
      == ["1 end canceled"] + whole_call(2)
    expect send("site", [`{"type":"cancel","id":2}`]).is_empty()
  })
}

test "an invalid cancel is refused, and its call goes on" {
  with_server(example, () => {
    expect outline(send("site", [search(1), `{"type":"cancel","id":1,"why":"x"}`]))
      == ["1 refused invalid", "1 matches", "1 counts", "1 end complete"]
  })
}

// The replies are several times what a socket holds, so the server's writes stall partway.
test "clients that send bursts and cancels at once get whole stages, and one end for each call" {
  with_server(three_homes, () => {
    lines = List.filled_by(60, id => search(id, `,"deadline_ms":10000`))
      + List.filled_by(20, i => "\{\"type\":\"cancel\",\"id\":{3 * i}}")
    received = simulate(only: [], () => tasks.map_index(2, i => burst("site-{i}", lines, 60)))
    for replies in received {
      shortened = outline(replies)
      for id in 0..60 {
        own = shortened.filter(line => line.starts_with("{id} "))
        if id % 3 == 0 and own.last() == "{id} end canceled" {
          expect own.size <= 3 and own[..own.size - 1] == whole_call(id)[..own.size - 1]
        } else {
          expect own == whole_call(id)
        }
      }
    }
  })
}
