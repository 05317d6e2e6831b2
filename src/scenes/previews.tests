// The homes that are shown with each suggestion, if the search asks for them.
import json
import server/scenarios
import ./markets { varied_homes }
import ./summaries { homes_in, homes_shown, outline, total_in }
import ./site { ask, search, send, suggestions_for, with_server }

with scenarios

const near_miss_adverts: List<Text> = [
  `{"property":1,"agent":"Oak","price":290000,"bedrooms":3,"x":0,"y":0,`
    + `"kind":"terraced","features":["garden"]}`,
  `{"property":1,"agent":"Elm","price":230000,"bedrooms":2,"x":0,"y":0,"kind":"terraced"}`,
  `{"property":2,"agent":"Oak","price":310000,"bedrooms":3,"x":0,"y":0,`
    + `"kind":"terraced","features":["garden"]}`,
  `{"property":2,"agent":"Elm","price":305000,"bedrooms":3,"x":0,"y":0,`
    + `"kind":"terraced","features":["parking"]}`,
  `{"property":3,"agent":"Elm","price":305000,"bedrooms":4,"x":0,"y":0,`
    + `"kind":"detached","features":["garden"]}`,
  `{"property":4,"agent":"Oak","address":"9 Quay Street","price":280000,"bedrooms":3,"x":0,"y":0,`
    + `"kind":"flat"}`,
  `{"property":5,"agent":"Oak","price":250000,"bedrooms":2,"x":0,"y":0,`
    + `"kind":"terraced","features":["garden"]}`,
  `{"property":6,"agent":"Elm","price":240000,"bedrooms":2,"x":400,"y":0,`
    + `"kind":"bungalow","features":["garden"]}`,
]

const near_misses: Text = near_miss_adverts.join("\n")

const with_garden = `"max_price":300000,"min_bedrooms":3,"features":["garden"]`

// Shortens each suggestion to its limit, value and count, and the homes that it adds.
fn previews_for(fields: Str) -> List<Text> {
  suggestions_for(fields).map(line => {
    suggestion = json.parse(line)
    change = ["limit", "value", "homes"].map(name => suggestion.at(name).json()).join(" ")
    adds = suggestion.at("adds").items().map(home => home.at("property").int())
    "{change} {adds}"
  })
}

// The homes that the suggestion at this place adds, shortened as a page's are.
fn homes_added_by(index: Size, fields: Str) -> List<Text> {
  homes_in("\{\"homes\":{json.parse(suggestions_for(fields)[index]).at("adds").json()}}")
}

test "each suggestion shows the homes that it would add, and none that's found now" {
  with_server(near_misses, () => {
    fields = with_garden + `,"preview":3`
    expect homes_in(ask(fields)[0]) == [`1 "Oak" 290000 "terraced" ["garden"]`]
    expect previews_for(fields)
      == [`"max_price" 305000 3 [2, 3]`, `"min_bedrooms" 2 3 [6, 5]`, `"features" null 2 [4]`]
    expect homes_added_by(0, fields)[0] == `2 "Elm" 305000 "terraced" ["garden","parking"]`
    expect suggestions_for(fields)[2]
      == `{"limit":"features","name":"garden","value":null,"homes":2,"adds":[{"property":4,`
        + `"agent":"Oak","address":"9 Quay Street","price":280000,"bedrooms":3,"x":0,"y":0,`
        + `"kind":"flat","features":[]}]}`
  })
}

test "the size of the previews changes nothing but `adds`" {
  with_server(near_misses, () => {
    expect previews_for(with_garden + `,"preview":1`)
      == [`"max_price" 305000 3 [2]`, `"min_bedrooms" 2 3 [6]`, `"features" null 2 [4]`]
    expect suggestions_for(with_garden) == [
      `{"limit":"max_price","value":305000,"homes":3}`,
      `{"limit":"min_bedrooms","value":2,"homes":3}`,
      `{"limit":"features","name":"garden","value":null,"homes":2}`,
    ]
    expect ask(with_garden + `,"preview":0`) == ask(with_garden)
    expect ask("{with_garden},\"preview\":{each(1, 3)}")[..2] == ask(with_garden)[..2]
  })
}

test "paging has no effect on previews, and an essential filter has none to show" {
  with_server(near_misses, () => {
    fields = with_garden + `,"preview":3`
    paged = fields + `,"page_size":0,"after":{"price":305000,"property":2}`
    expect homes_in(ask(paged)[0]).is_empty() and suggestions_for(paged) == suggestions_for(fields)
    expect previews_for(fields + `,"essential":["price","garden"]`) == [`"min_bedrooms" 2 3 [6, 5]`]
  })
}

test "each kind that's suggested has its own preview" {
  with_server(near_misses, () => {
    fields = `"kinds":["bungalow"],"preview":2`
    expect homes_shown(1, ask(fields)) == [6]
    expect previews_for(fields) == [
      `"kinds" ["flat","bungalow"] 2 [4]`,
      `"kinds" ["terraced","bungalow"] 4 [1, 5]`,
      `"kinds" ["detached","bungalow"] 2 [3]`,
    ]
    expect homes_added_by(1, fields)[0] == `1 "Elm" 230000 "terraced" ["garden"]`
  })
}

test "a wider margin shows the cheapest of the homes that it reaches" {
  with_server(near_misses, () => {
    fields = `"area":[[300,0],[500,0],[400,100]],"preview":3`
    expect homes_shown(1, ask(fields)) == [6]
    expect previews_for(fields) == [`"within" 300 6 [1, 5, 4]`]
    expect homes_added_by(0, fields) == [
      `1 "Elm" 230000 "terraced" ["garden"]`,
      `5 "Oak" 250000 "terraced" ["garden"]`,
      `4 "Oak" 280000 "flat" []`,
    ]
  })
}

test "a home may be shown with several suggestions, by a different advert in each" {
  with_server(varied_homes, () => {
    fields = `"kinds":["flat"],"features":["garden","parking"],"preview":5`
    expect homes_added_by(0, fields) == [`2 "Oak" 250000 "terraced" ["garden","parking"]`]
    expect homes_added_by(1, fields) == [`2 "Elm" 260000 "semi_detached" ["garden","parking"]`]
  })
}

test "asking for previews brings no suggestions of its own" {
  with_server(near_misses, () => {
    replies = ask(`"preview":5`)
    expect total_in(replies[0]) == 6
    expect outline(replies) == ["1 matches", "1 counts", "1 end complete"]
    expect suggestions_for(`"max_price":1,"essential":["price"],"preview":5`).is_empty()
  })
}

test "a preview that isn't a whole number from 0 to 5 is refused" {
  with_server(near_misses, () => {
    value = each("6", "-1", "true", "null", "1.5", `"1"`)
    expect outline(send("site", [search(1, ",\"preview\":{value}")])) == ["1 refused invalid"]
  })
}
