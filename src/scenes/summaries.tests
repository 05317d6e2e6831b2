// Each of these picks out of the server's replies the part that a test is about.
import json

// Shortens each reply to its id, its type and any reason.
pub fn outline(replies: [Text]) -> List<Text> {
  replies.map(line => {
    reply = json.parse(line)
    id = reply.at("id").opt_int().map(n => "{n}") else "-"
    "{id} {reply.at("type").text()} {reply.at("reason").opt_text() else ""}".trim_end()
  })
}

// The outline of the replies that have this id, or of those that have none if it's "-".
pub fn outline_of(id: Str, replies: [Text]) -> List<Text> {
  outline(replies).filter(line => line.starts_with("{id} "))
}

// The outline of a call that finds few homes, and so has all three stages.
pub fn whole_call(id: Int) -> List<Text> {
  ["{id} matches", "{id} counts", "{id} suggestions", "{id} end complete"]
}

pub fn is_invalid_with_no_id(reply: Str) -> Bool {
  reply.starts_with(`{"type":"refused","reason":"invalid","detail":"`)
}

pub fn total_in(reply: Str) -> Int { json.parse(reply).at("total").int() }

// The property numbers on this call's page.
pub fn homes_shown(id: Int, replies: [Text]) -> List<Int> {
  replies
    .filter(line => line.starts_with("\{\"type\":\"matches\",\"id\":{id},"))
    .flat_map(line => json.parse(line).at("homes").items().map(home => home.at("property").int()))
}

// Shortens each home on a page to its number, agent, price, kind and features.
pub fn homes_in(reply: Str) -> List<Text> {
  json.parse(reply).at("homes").items().map(home => {
    ["property", "agent", "price", "kind", "features"].map(name => home.at(name).json()).join(" ")
  })
}

// How many homes each choice of this menu has.
pub fn counts_in(reply: Str, limit: Str) -> List<Int> {
  menus = json.parse(reply).at("menus").items().map(menu => menu.json())
  menu = menus.first_where(it => it.starts_with("\{\"limit\":\"{limit}\"")) else return []
  json.parse(menu).at("choices").items().map(choice => choice.at("homes").int())
}
