// The second stage: the menus, and the count behind each choice.
import json
import server/scenarios
import ./markets {
  cheap_and_level, kind_and_features, no_click_helps, three_homes, two_kinds, varied_homes,
}
import ./summaries { counts_in }
import ./site { ask, search, search_in_square, send, with_server }

with scenarios

// Shortens a reply of counts to each menu's limit and values.
fn menus_in(reply: Str) -> List<Text> {
  json.parse(reply).at("menus").items().map(menu => {
    values = menu.at("choices").items().map(choice => choice.at("value").json())
    "{menu.at("limit").text()}: {values.join(" ")}"
  })
}

test "the menus have the documented choices, and `within` has one only if there's an area" {
  prices = "50000 100000 150000 200000 250000 300000 350000 400000 450000 500000 600000 700000 "
    + "800000 900000 1000000 1500000 2000000 3000000 5000000 null"
  menus: List<Text> = [
    "min_price: {prices}",
    "max_price: {prices}",
    "min_bedrooms: 0 1 2 3 4 5 6 null",
    "max_bedrooms: 0 1 2 3 4 5 6 null",
  ]

  boxes: List<Text> = [
    `kinds: ["flat"] ["terraced"] ["semi_detached"] ["detached"] ["bungalow"] ["other"] null`,
    `features: ["garden"] ["parking"] ["balcony"] ["step_free"] ["chain_free"] null`,
  ]

  with_server(three_homes, () => {
    expect menus_in(send("site", [search(1)])[1]) == menus + boxes
    expect menus_in(send("site", [search_in_square([])])[1])
      == menus + ["within: 0 500 1000 2000 5000 10000 20000 null"] + boxes
  })
}

test "a click ticks a clear box and clears a ticked one" {
  with_server(varied_homes, () => {
    expect ask(two_kinds)[1].contains(
      `{"limit":"kinds","choices":[`
        + `{"name":"flat","value":["flat","terraced","semi_detached"],"homes":3},`
        + `{"name":"terraced","value":["semi_detached"],"homes":2},`
        + `{"name":"semi_detached","value":["terraced"],"homes":1},`
        + `{"name":"detached","value":["terraced","semi_detached","detached"],"homes":3},`
        + `{"name":"bungalow","value":["terraced","semi_detached","bungalow"],"homes":3},`
        + `{"name":"other","value":["terraced","semi_detached","other"],"homes":4},`
        + `{"value":null,"homes":7}]}`
    )
    expect ask(kind_and_features)[1].contains(`{"name":"semi_detached","value":null,"homes":3}`)
  })
}

test "a tick box counts the homes that a click on it finds" {
  with_server(varied_homes, () => {
    (fields, limit, expected) = each(
      ("", "kinds", "[1, 1, 2, 1, 1, 2, 7]"),
      ("", "features", "[4, 4, 1, 2, 1, 7]"),
      (two_kinds, "features", "[2, 1, 0, 0, 0, 2]"),
      (cheap_and_level, "features", "[1, 0, 0, 1, 0, 3]"),
      (no_click_helps, "features", "[0, 0, 0, 0, 0, 1]"),
    )

    expect "{counts_in(ask(fields)[1], limit)}" == expected
  })
}

fn expect_counts_to_be_found(wanted: [(Str, Str)]) {
  counts = json.parse(send("site", [search_in_square(wanted)])[1])
  expect counts.at("menus").items().count() == 7
  for menu in counts.at("menus").items() {
    limit = menu.at("limit").text()
    for choice in menu.at("choices").items() {
      chosen = wanted.filter(((name, _)) => name != limit) + [(limit, choice.at("value").json())]
      found = json.parse(send("site", [search_in_square(chosen)])[0])
      expect found.at("total").int() == choice.at("homes").int()
    }
  }
}

test "each count is what the server finds when that choice is sent back" {
  with_server(three_homes, () => {
    expect_counts_to_be_found([("max_price", "300000"), ("min_bedrooms", "3")])
  })
}

test "with kinds and features too, each count is what's found when its choice is sent back" {
  with_server(varied_homes, () => {
    expect_counts_to_be_found([
      ("max_price", each("255000", "null")),
      ("kinds", `["semi_detached","other"]`),
      ("features", `["parking"]`),
    ])
  })
}
