import json

test "a set is written in order, with no repeats" {
  features = Features.from_list([:chain_free, :garden, :step_free, :garden])
  expect json.encode(features) == `["garden","step_free","chain_free"]`
  expect json.encode(Features.empty()) == "[]"
}
