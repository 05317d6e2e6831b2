// The last stage: the changes that are suggested when few homes match.
import json
import server/scenarios
import ../samples
import ./markets {
  cheap_and_level, example, kind_and_features, no_click_helps, three_homes, two_kinds, varied_homes,
}
import ./summaries { total_in }
import ./site { ask, search_in_square, send, suggestions_for, with_server }

with scenarios

// ## Changing a limit

test "suggestions loosen only what isn't essential" {
  with_server(three_homes, () => {
    wanted = [("min_price", "200000"), ("max_price", "290000"), ("essential", `["bedrooms"]`)]
    expect send("site", [search_in_square(wanted)])[2]
      == `{"type":"suggestions","id":1,"suggestions":[`
        + `{"limit":"min_price","value":180000,"homes":1},`
        + `{"limit":"max_price","value":295000,"homes":1}]}`

    strict = wanted[..2] + [("essential", `["price"]`)]
    expect send("site", [search_in_square(strict)])[2]
      == `{"type":"suggestions","id":1,"suggestions":[]}`
  })
}

test "each essential filter takes away its own suggestions, and no others" {
  file = samples.file_with([
    samples.advert(1, 99, 3),
    samples.advert(2, 201, 3),
    samples.advert(3, 150, 1),
    samples.advert(4, 150, 5),
    samples.advert(5, 150, 3, x: -8),
  ])

  with_server(file, () => {
    wanted = [
      ("min_price", "100"),
      ("max_price", "200"),
      ("min_bedrooms", "2"),
      ("max_bedrooms", "4"),
    ]
    (essential, expected) = each(
      (`["price"]`, "min_bedrooms 1, max_bedrooms 5, within 8"),
      (`["bedrooms"]`, "min_price 99, max_price 201, within 8"),
      (`["area"]`, "min_price 99, max_price 201, min_bedrooms 1, max_bedrooms 5"),
    )

    reply = json.parse(send("site", [search_in_square(wanted + [("essential", essential)])])[2])
    changes = reply.at("suggestions").items()
    expect changes.map(it => "{it.at("limit").text()} {it.at("value").int()}").join(", ")
      == expected
  })
}

test "a minimum above its maximum finds nothing, and both limits get a suggestion" {
  with_server(example, () => {
    fields = `"min_price":300000,"max_price":290000`
    expect total_in(ask(fields)[0]) == 0
    expect suggestions_for(fields) == [
      `{"limit":"min_price","value":280000,"homes":1}`,
      `{"limit":"max_price","value":300000,"homes":1}`,
    ]
  })
}

// ## Clicking a tick box

test "every kind that would find more homes is suggested" {
  with_server(varied_homes, () => {
    added = suggestions_for(two_kinds).map(line => {
      suggestion = json.parse(line)
      "{suggestion.at("name").text()} {suggestion.at("homes").int()}"
    })

    expect added == ["flat 3", "detached 3", "bungalow 3", "other 4"]
  })
}

test "kinds are suggested before features, unless they're essential" {
  all: List<Text> = [
    `{"limit":"kinds","name":"detached","value":["semi_detached","detached"],"homes":2}`,
    `{"limit":"kinds","name":"bungalow","value":["semi_detached","bungalow"],"homes":2}`,
    `{"limit":"features","name":"parking","value":["garden"],"homes":2}`,
  ]

  with_server(varied_homes, () => {
    expect suggestions_for(kind_and_features) == all
    expect suggestions_for(kind_and_features + `,"essential":["kinds"]`) == all[2..]
  })
}

test "an essential feature takes away its own suggestion, and changes no count" {
  all: List<Text> = [
    `{"limit":"max_price","value":290000,"homes":1}`,
    `{"limit":"features","name":"garden","value":["step_free"],"homes":1}`,
    `{"limit":"features","name":"step_free","value":["garden"],"homes":1}`,
  ]

  with_server(varied_homes, () => {
    (essential, kept) = each(("[]", 3), (`["step_free"]`, 2), (`["kinds","balcony"]`, 3))
    fields = "{cheap_and_level},\"essential\":{essential}"
    expect total_in(ask(fields)[0]) == 0
    expect ask(fields)[1] == ask(cheap_and_level)[1]
    expect suggestions_for(fields) == all[..kept]
  })
}

test "two clicks are never suggested, but dropping the only feature is" {
  with_server(varied_homes, () => {
    expect total_in(ask(no_click_helps)[0]) == 0 and suggestions_for(no_click_helps).is_empty()
    expect suggestions_for(`"features":["parking"]`)
      == [`{"limit":"features","name":"parking","value":null,"homes":7}`]
  })
}
