// The website is written against README.md, so these tests spell out its numbers and don't take
// them from the code.
fn search_with(fields: Str) -> Text { `{"type":"search","id":1,` + fields + "}" }

fn area_with(corners: Size) -> Text { "\"area\":[{List.filled(corners, "[0,0]").join(",")}]" }

test "a search that says nothing gets the documented defaults" {
  spelled_out = search_with(
    `"min_price":null,"max_price":null,"min_bedrooms":null,"max_bedrooms":null,"area":null,`
      + `"within":0,"kinds":null,"features":null,`
      + `"essential":[],"page_size":20,"after":null,"preview":0,"deadline_ms":1000`
  )

  expect parse(`{"type":"search","id":1}`) == parse(spelled_out)
}

test "each field is accepted up to its documented limit, and refused past it" {
  (accepted, refused) = each(
    (`"page_size":50`, `"page_size":51`),
    (`"page_size":0`, `"page_size":-1`),
    (`"preview":5`, `"preview":6`),
    (`"preview":0`, `"preview":-1`),
    (`"deadline_ms":10000`, `"deadline_ms":10001`),
    (`"deadline_ms":0`, `"deadline_ms":-1`),
    (`"max_price":9007199254740991`, `"max_price":9007199254740992`),
    (`"area":[[0,0],[0,0],[20000000,0]]`, `"area":[[0,0],[0,0],[20000001,0]]`),
    (`"area":[[0,0],[0,0],[0,-20000000]]`, `"area":[[0,0],[0,0],[0,-20000001]]`),
  )

  expect parse(search_with(accepted)) succeeds
  expect parse(search_with(refused)) fails Refusal { id: some(1), reason: :invalid, .. }
}

test "an area has 3 to 256 corners" {
  expect parse(search_with(area_with(each(3, 256)))) succeeds
  expect parse(search_with(area_with(each(2, 257)))) fails Refusal { reason: :invalid, .. }
}

test "an id is a whole number that JavaScript reads exactly" {
  cancel = `{"type":"cancel","id":ID}`
  expect parse(cancel.replace("ID", each("0", "9007199254740991"))) succeeds
  expect parse(cancel.replace("ID", each("-1", "1.5", "9007199254740992"))) fails Refusal {
    id: none,
    reason: :invalid,
    ..,
  }
}

test "anything else in `essential` is refused with the words that are allowed" {
  allowed = "price, bedrooms, area, kinds, garden, parking, balcony, step_free or chain_free"
  expect parse(search_with("\"essential\":[{each(`"prise"`, "3")}]")) fails Refusal { detail, .. }
    and detail == "\"essential[0]\": must be {allowed}"
}

test "a search needs room for a preview of each suggestion that it could get" {
  every_filter = `"min_price":1,"max_price":2,"min_bedrooms":1,"max_bedrooms":2,`
    + area_with(3)
    + `,"kinds":["flat"],"features":["garden","parking","balcony","step_free","chain_free"]`
  (fields, homes) = each(
    (`"preview":5`, 0),
    (`"preview":3,"max_price":1,"kinds":["flat","other"]`, 15),
    (`"preview":5,"within":null,` + area_with(3), 0),
    (`"preview":0,` + every_filter, 0),
    (`"preview":5,` + every_filter, 75),
    (`"preview":1,"essential":["price","kinds","garden"],` + every_filter, 7),
  )

  :search(request) = parse(search_with(fields)) else panic("it's a search")
  expect request.search().room() == call.Room { page: 20, previews: homes }
}
