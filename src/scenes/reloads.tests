// Replacing the listings while the server runs.
import io
import json
import server/scenarios { checkpoint, reload_config, wait, write_file }
import ./markets {
  crowded_file, crowded_message, example, file_of, three_homes, varied_adverts, varied_homes,
}
import ./summaries { homes_in, homes_shown }
import ./site { ask, homes_on_sale, with_server }

with scenarios

// ## Which files are taken

test "a changed file is picked up, and a bad one leaves the listings as they were" {
  with_server(three_homes, () => {
    write_file("listings.jsonl", three_homes.lines()[0])
    wait(11s)  // A file that is written in place has to be the same at two looks, 5 s apart.
    expect homes_on_sale() == 1

    since = checkpoint()
    reload_config([("listings.jsonl", "{three_homes}\nnonsense")])
    expect homes_on_sale() == 1
    expect since.was_logged("line 5")

    reload_config([("listings.jsonl", three_homes)])
    expect homes_on_sale() == 3
  })
}

test "a feature goes when the only advert that lists it does, and not for a bad file" {
  with_server(varied_homes, () => {
    parking = `"features":["parking"]`
    before = ask(parking)
    expect homes_shown(1, before) == [6, 2, 4, 5]
    expect homes_in(before[0])[1] == `2 "Oak" 250000 "terraced" ["garden","parking"]`

    reload_config([("listings.jsonl", (varied_adverts[..2] + varied_adverts[3..]).join("\n"))])
    expect homes_shown(1, ask(parking)) == [6, 4, 5]

    since = checkpoint()
    field = each(`"kind":3`, `"features":"garden"`)
    reload_config([("listings.jsonl", varied_homes.replace(`"features":null`, field))])
    expect since.was_logged("line 8")
    expect homes_shown(1, ask(parking)) == [6, 4, 5]
  })
}

fn cheapest_home() -> (Int, Text) {
  reply = json.parse(ask("")[0])
  home = reply.at("homes").item(0)
  (home.at("property").int(), home.at("address").text())
}

test "an advert's address may be left out, but not be null" {
  with_server(example, () => {
    since = checkpoint()
    reload_config([("listings.jsonl", example.replace(`"18 Canal Row"`, "null"))])
    expect since.was_logged("reload: failed") and since.was_logged("line 3")
    expect cheapest_home() == (102, "18 Canal Row")

    reload_config([("listings.jsonl", example.replace(`"address":"18 Canal Row",`, ""))])
    expect cheapest_home() == (102, "")
  })
}

test "a home may have 1,000 adverts, and a file with more leaves the listings as they were" {
  with_server(example, () => {
    since = checkpoint()
    reload_config([("listings.jsonl", crowded_file())])
    expect homes_on_sale() == 5
    expect since.was_logged(crowded_message)

    reload_config([("listings.jsonl", file_of(List.filled(1_000, 7)))])
    expect homes_on_sale() == 1
  })
}

// ## When the file is read

// A feed may make a new file each time, or take turns with two, which keep their inodes.
type Feed = new_files | two_files
type PeriodMs = Int where 500 <= it <= 7_000

fn publish(contents: Str, feed: Feed = :new_files) {
  write_file("next.jsonl", contents)
  scenarios.main_host().run_function(() => {
    _ = match feed {
      :new_files => io.rename("next.jsonl", "listings.jsonl")
      :two_files => _ = io.swap("next.jsonl", "listings.jsonl")
    } catch e {
      panic("{e}")
    }
  })
}

fn expect_feed_to_be_followed(feed: Feed, period: Duration) {
  with_server(three_homes, () => {
    var published = [Clock.now()].list()  // when each file came. File n has 3 + n homes.
    while Clock.now() - published[0] < 25s {
      publish(file_of(List.filled_by(3 + published.size, i => i)), feed)
      now = Clock.now()
      published.push(now)
      if published.get(homes_on_sale() - 3 + 1) is some(missed) { expect now - missed < 15s }
      wait(now + period - Clock.now())
    }
  })
}

test "however often files come, one of the last 15 seconds is served" (feed: Feed, ms: PeriodMs) {
  expect_feed_to_be_followed(feed, Duration.from_ms(ms))
}

test "a feed that keeps step with the server's looks is followed too" {
  expect_feed_to_be_followed(each(Feed.all), each(500ms, 1250ms, 2500ms, 5s))
}

test "a good file is taken though every other one is bad" {
  with_server(three_homes, () => {
    wait(each(1s, 3500ms))
    for _ in 0..3 {
      publish("nonsense")
      wait(2500ms)
      publish(file_of([1]))
      wait(2500ms)
    }

    expect homes_on_sale() == 1
  })
}

test "a file that keeps being written in place isn't taken until it stops, and that's logged" {
  with_server(three_homes, () => {
    since = checkpoint()
    for count in 4..14 {
      write_file("listings.jsonl", file_of(List.filled_by(count, i => i)))
      wait(3s)
    }

    expect homes_on_sale() == 3 and since.was_logged("keeps changing")
    wait(3s)
    expect homes_on_sale() == 13
  })
}

fn times_logged(since: scenarios.Checkpoint, text: Str) -> Int {
  since.log_lines().count(line => line.contains(text))
}

test "a file that's bad, empty or missing is tried less and less often, until a good one comes" {
  with_server(three_homes, () => {
    since = checkpoint()
    match each("nonsense", "", "missing") {
      "missing" => scenarios.remove_file("listings.jsonl")
      contents => write_file("listings.jsonl", contents)
    }

    wait(2m)  // It settles for 10 s, and the tries are then 10, 20, 40 and 60 s apart.
    expect homes_on_sale() == 3 and times_logged(since, "reload: failed") == 4

    publish(file_of([1]))
    wait(6s)
    expect homes_on_sale() == 1 and since.was_logged("Was it truncated?")
  })
}

test "a file that hasn't changed is read again only for a SIGHUP" {
  with_server(three_homes, () => {
    since = checkpoint()
    wait(1m)
    reload_config([])
    wait(1m)
    expect times_logged(since, "reload:") == 1 and since.was_logged("reload: done")
  })
}
