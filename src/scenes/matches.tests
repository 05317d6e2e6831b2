// The first stage: which homes a search finds, and how they're listed.
import json
import server/scenarios { reload_config }
import ../samples
import ./markets { example, kind_and_features, three_homes, two_kinds, varied_homes }
import ./summaries { counts_in, homes_in, homes_shown, outline, total_in, whole_call }
import ./site { ask, search, send, square, with_server }

with scenarios

// ## How a home is shown

test "a home with two agents counts once" {
  with_server(three_homes, () => {
    expect send("site", [`{"type":"search","id":7,"min_bedrooms":3,"max_price":400000}`])[0]
      == `{"type":"matches","id":7,"total":1,"homes":[{"property":1,"agent":"elm","address":"",`
        + `"price":295000,"bedrooms":3,"x":500,"y":500,"kind":"other","features":[]}]}`
  })
}

test "a home is shown with its advert's kind, and the features of all its adverts" {
  with_server(varied_homes, () => {
    expect homes_in(ask("")[0]) == [
      `6 "Oak" 150000 "other" ["parking"]`,
      `1 "Oak" 200000 "flat" ["balcony","step_free"]`,
      `2 "Oak" 250000 "terraced" ["garden","parking"]`,
      `3 "Elm" 280000 "semi_detached" ["garden"]`,
      `4 "Oak" 290000 "bungalow" ["garden","parking","step_free"]`,
      `7 "Elm" 320000 "other" []`,
      `5 "Elm" 340000 "detached" ["garden","parking","chain_free"]`,
    ]
    expect homes_in(ask(`"min_price":260000,"max_price":260000`)[0])
      == [`2 "Elm" 260000 "semi_detached" ["garden","parking"]`]
  })
}

// ## Pages

test "a page has 20 homes, or up to 50 if the search asks" {
  with_server(samples.file_with(List.filled_by(60, i => samples.advert(i, 1000 - i))), () => {
    (field, size) = each(("", 20), (`,"page_size":50`, 50))
    homes = json.parse(send("site", [search(1, field)])[0]).at("homes").items()
    expect homes.map(home => home.at("property").int()) == List.filled_by(size, i => 59 - i)
  })
}

test "a later page begins after the last home that was shown" {
  with_server(three_homes, () => {
    request = `{"type":"search","id":1,"page_size":1,"after":{"price":180000,"property":2}}`
    found = json.parse(send("site", [request])[0])
    expect found.at("total").int() == 3
    expect found.at("homes").items().map(home => home.at("property").int()) == [1]
  })
}

test "`after` needn't be a home, and the total is the same on a page past the last" {
  with_server(example, () => {
    between = ask(`"after":{"price":295000,"property":100}`)
    expect total_in(between[0]) == 5 and homes_shown(1, between) == [101, 103, 105]

    past = ask(`"after":{"price":650000,"property":105}`)
    expect total_in(past[0]) == 5 and homes_shown(1, past).is_empty()
    expect outline(past) == ["1 matches", "1 counts", "1 end complete"]
  })
}

test "paging across a reload may repeat one home and skip another" {
  with_server(example, () => {
    expect homes_shown(1, ask(`"page_size":2`)) == [102, 104]

    repriced = example.replace("180000", "300000").replace("312500", "250000")  // 102 and 103
    reload_config([("listings.jsonl", repriced)])
    next = ask(`"page_size":3,"after":{"price":280000,"property":104}`)
    expect total_in(next[0]) == 5 and homes_shown(1, next) == [101, 102, 105]
  })
}

// ## Filters

test "a drawn area leaves out the homes beyond its margin" {
  with_server(three_homes, () => {
    (margin, total) =
      each(("", 2), (`,"within":699`, 2), (`,"within":700`, 3), (`,"within":null`, 3))
    replies = send("site", [`{"type":"search","id":1,` + square + margin + "}"])
    expect replies[0].contains("\"total\":{total}")
  })
}

// The homes' x are 100, 500 and 1700. Moved 50 m east, the comb has each of them in a gap.
test "an area with 256 corners is followed all the way round" {
  with_server(three_homes, () => {
    (shift, within, total) = each((-20, 0, 3), (50, 9, 0), (50, 10, 3))
    outline = samples.comb().map(((x, y)) => (x + shift, y))
    replies = send("site", [search(1, ",\"area\":{json.encode(outline)},\"within\":{within}")])
    expect total_in(replies[0]) == total
  })
}

test "with no area, `within` changes nothing, and has no menu or suggestion" {
  with_server(example, () => {
    replies = ask(`"max_price":200000,"within":500`)
    expect replies == ask(`"max_price":200000`) and outline(replies) == whole_call(1)
    expect not replies.any(reply => reply.contains("within"))
  })
}

test "any one kind will do, and a home that has two of them counts once" {
  with_server(varied_homes, () => {
    replies = ask(two_kinds)
    expect homes_shown(1, replies) == [2, 3] and total_in(replies[0]) == 2
  })
}

test "every feature is needed, and the other menus obey both filters" {
  with_server(varied_homes, () => {
    replies = ask(kind_and_features)
    expect homes_in(replies[0]) == [`2 "Elm" 260000 "semi_detached" ["garden","parking"]`]
    expect counts_in(replies[1], "max_price")[4..6] == [0, 1]  // at 250,000 and 300,000
  })
}

test "a missing, null or empty list is no filter, and order and repeats don't matter" {
  with_server(varied_homes, () => {
    expect ask(each(`"kinds":[],"features":null`, `"kinds":null,"features":[]`)) == ask("")
    expect ask(`"kinds":["other","flat","other"],"features":["step_free","balcony","balcony"]`)
      == ask(`"kinds":["flat","other"],"features":["balcony","step_free"]`)
  })
}
