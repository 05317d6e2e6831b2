const oak = `{"property":1,"agent":"oak","price":300000,"bedrooms":3,"x":0,"y":0}`
const elm = `{"property":1,"agent":"elm","price":295000,"bedrooms":3,"x":0,"y":0}`
const other = `{"property":2,"agent":"oak","price":100000,"bedrooms":1,"x":5,"y":-5,"garden":true}`

test "adverts with one property number make one home, wherever they are in the file" {
  homes = parse("{oak}\r\n{other}\n\n{elm}").homes
  expect homes.map(home => (home.property, home.adverts.size)) == [(2, 1), (1, 2)]
}

expect parse("").homes.is_empty()

test "a bad line refuses the file" {
  bad = each(oak.replace("300000", "-1"), oak.replace(`"agent":"oak",`, ""), oak[..20])
  expect parse("{other}\n\n{bad}\n") fails BadAdvert { line_number: 3, .. }
}

test "an agent's name may take 100 bytes, and an address 300" {
  fields = `"agent":"AGENT","address":"ADDRESS"`
  (agent, address, is_accepted) = each((100, 300, true), (101, 0, false), (1, 301, false))
  line = oak
    .replace(`"agent":"oak"`, fields)
    .replace("AGENT", "a".repeat(agent))
    .replace("ADDRESS", "a".repeat(address))
  if is_accepted { expect parse(line) succeeds } else { expect parse(line) fails BadAdvert { .. } }
}
