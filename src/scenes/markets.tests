// The files of listings that several scenes share.
import ../samples

const example_bytes: [u8] = embed "../../example/listings.jsonl"
pub const example: Text = example_bytes.utf8_lossy()

// Two agents advertise property 1.
pub const three_homes = """
  \{"property":1,"agent":"oak","price":300000,"bedrooms":3,"x":500,"y":500}
  \{"property":1,"agent":"elm","price":295000,"bedrooms":3,"x":500,"y":500}
  \{"property":2,"agent":"oak","price":180000,"bedrooms":2,"x":100,"y":900}
  \{"property":3,"agent":"elm","price":410000,"bedrooms":4,"x":1700,"y":500}
  """

pub const varied_adverts: List<Text> = [
  `{"property":1,"agent":"Oak","price":200000,"bedrooms":2,"x":0,"y":0,`
    + `"kind":"flat","features":["step_free","balcony"]}`,
  `{"property":2,"agent":"Oak","price":250000,"bedrooms":3,"x":0,"y":0,`
    + `"kind":"terraced","features":["garden"]}`,
  `{"property":2,"agent":"Elm","price":260000,"bedrooms":3,"x":0,"y":0,`
    + `"kind":"semi_detached","features":["parking"]}`,
  `{"property":3,"agent":"Elm","price":280000,"bedrooms":3,"x":0,"y":0,`
    + `"kind":"semi_detached","features":["garden","garden"]}`,
  `{"property":4,"agent":"Oak","price":290000,"bedrooms":2,"x":0,"y":0,`
    + `"kind":"bungalow","features":["garden","parking","step_free"]}`,
  `{"property":5,"agent":"Elm","price":340000,"bedrooms":4,"x":0,"y":0,`
    + `"kind":"detached","features":["garden","parking","chain_free"]}`,
  `{"property":6,"agent":"Oak","price":150000,"bedrooms":1,"x":0,"y":0,`
    + `"kind":"houseboat","features":["mooring","parking"]}`,
  `{"property":7,"agent":"Elm","price":320000,"bedrooms":3,"x":0,"y":0,"features":null}`,
]

pub const varied_homes: Text = varied_adverts.join("\n")

// Searches of `varied_homes`.
pub const two_kinds = `"kinds":["semi_detached","terraced"]`
pub const kind_and_features = `"kinds":["semi_detached"],"features":["parking","garden"]`
pub const cheap_and_level = `"max_price":250000,"features":["garden","step_free"]`
pub const no_click_helps = `"kinds":["terraced"],"features":["balcony","chain_free"]`

// A file with one advert for each of these property numbers.
pub fn file_of(properties: [Int]) -> Text {
  samples.file_with(properties.map(property => samples.advert(property, 100)))
}

// Property 7 has 1,001 adverts, with another home's between each two.
pub fn crowded_file() -> Text {
  file_of(List.filled_by(2_001, i => if i % 2 == 0 { 7 } else { 10 + i }))
}

pub const crowded_message = "property 7 has more than 1000 adverts"
