const oak = `{"property":1,"agent":"oak","price":300000,"bedrooms":3,"x":0,"y":0}`
const elm = `{"property":1,"agent":"elm","price":295000,"bedrooms":3,"x":0,"y":0}`
const other = `{"property":2,"agent":"oak","price":100000,"bedrooms":1,"x":5,"y":-5,"garden":true}`

test "adverts with one property number make one home, wherever they are in the file" {
  homes = parse("{oak}\r\n{other}\n\n{elm}").homes
  expect homes.map(home => (home.property, home.adverts.size)) == [(2, 1), (1, 2)]
}

expect parse("") fails EmptyFile {}
expect parse("\n").homes.is_empty()

test "a bad line refuses the file" {
  bad = each(oak.replace("300000", "-1"), oak.replace(`"agent":"oak",`, ""), oak[..20])
  expect parse("{other}\n\n{bad}\n") fails BadAdvert { line_number: 3, .. }
}

test "an agent's name may take 100 bytes, and an address 300" {
  fields = `"agent":"AGENT","address":"ADDRESS"`
  (agent, address, is_accepted) = each((100, 300, true), (101, 0, false), (1, 301, false))
  line = oak
    .replace(`"agent":"oak"`, fields)
    .replace("AGENT", "a".repeat(agent))
    .replace("ADDRESS", "a".repeat(address))
  if is_accepted { expect parse(line) succeeds } else { expect parse(line) fails BadAdvert { .. } }
}

test "a file is taken in the room that README.md says it needs, and not in less" {
  (agent, address) = each((4, 0), (100, 300))
  line = oak.replace(`"oak"`, "\"{"a".repeat(agent)}\",\"address\":\"{"a".repeat(address)}\"")
  file = "{line}\n\n".repeat(500)
  taken = 500 * (170 + (agent + address) * 5 / 4)
  expect memory.taken_by(parse(file, file.size + 2 * taken + 32 * line.size)) == taken
  expect parse(file, file.size + 2 * taken - 1) fails NoRoom {}
}

fn oak_with(field: Str) -> Text { oak.replace("}", ",{field}}") }

test "a kind that isn't exactly one of ours is `other`" {
  expect parse(oak_with(`"kind":"semi_detached"`)).homes[0].adverts[0].kind == :semi_detached
  word = each("null", `""`, `"Flat"`, `"flat "`, `"semi-detached"`, `"garden"`)
  expect parse(each(oak, oak_with("\"kind\":{word}"))).homes[0].adverts[0].kind == :other
}

test "features that aren't exactly ours are ignored" {
  words = `"features":["balcony","Garden","mooring","","flat","parking","balcony"]`
  expect parse(oak_with(words)).homes[0].features == Features.from_list([:parking, :balcony])
  line = each(oak, oak_with(`"features":null`), oak_with(`"features":[]`))
  expect parse(line).homes[0].features == Features.empty()
}

test "a kind or features of another type make a bad line" {
  field = each(
    `"kind":3`,
    `"kind":false`,
    `"kind":["flat"]`,
    `"kind":{"flat":null}`,
    `"features":"garden"`,
    `"features":{}`,
    `"features":["garden",3]`,
    `"features":[null]`,
    `"features":[["garden"]]`,
  )

  expect parse("{other}\n{oak_with(field)}") fails BadAdvert { line_number: 2, .. }
}
