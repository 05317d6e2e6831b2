// Whole answers from the example listings.
import server/scenarios
import ./markets { example }
import ./summaries { counts_in, homes_in }
import ./site { ask, square, suggestions_for, with_server }

with scenarios

test "the example listings answer README.md's search as it shows" {
  with_server(example, () => {
    fields = `"max_price":320000,"min_bedrooms":3,`
      + square
      + `,"kinds":["terraced"],"features":["garden","parking"],"essential":["bedrooms","garden"]`
    expect homes_in(ask(fields)[0]) == [`101 "Elm Homes" 295000 "terraced" ["garden","parking"]`]
    expect suggestions_for(fields)
      == [`{"limit":"kinds","name":"semi_detached","value":["terraced","semi_detached"],"homes":2}`]
  })
}

test "the example listings give README.md's preview" {
  with_server(example, () => {
    expect suggestions_for(`"max_price":300000,"min_bedrooms":3,"features":["parking"],"preview":2`)
      == [
        `{"limit":"max_price","value":312500,"homes":2,"adds":[{"property":103,"agent":"Elm Homes",`
          + `"address":"7 Orchard Way","price":312500,"bedrooms":3,"x":800,"y":200,`
          + `"kind":"semi_detached","features":["garden","parking"]}]}`,
        `{"limit":"features","name":"parking","value":null,"homes":2,"adds":[{"property":104,`
          + `"agent":"Elm Homes","address":"The Old Forge","price":280000,"bedrooms":4,`
          + `"x":1350,"y":500,"kind":"detached","features":["garden","chain_free"]}]}`,
      ]
  })
}

// The example listings, from a feed that gives no kinds or features.
const adverts_without_kinds: List<Text> = [
  `{"property":101,"agent":"Oak & Co","address":"4 Mill Lane",`
    + `"price":300000,"bedrooms":3,"x":500,"y":500}`,
  `{"property":101,"agent":"Elm Homes","address":"4 Mill Lane",`
    + `"price":295000,"bedrooms":3,"x":500,"y":500}`,
  `{"property":102,"agent":"Oak & Co","address":"18 Canal Row",`
    + `"price":180000,"bedrooms":2,"x":100,"y":900}`,
  `{"property":103,"agent":"Elm Homes","address":"7 Orchard Way",`
    + `"price":312500,"bedrooms":3,"x":800,"y":200}`,
  `{"property":104,"agent":"Elm Homes","address":"The Old Forge",`
    + `"price":280000,"bedrooms":4,"x":1350,"y":500}`,
  `{"property":105,"agent":"Oak & Co","address":"Hill Farm",`
    + `"price":650000,"bedrooms":5,"x":9000,"y":4000}`,
]

const family_search = `"max_price":300000,"min_bedrooms":3,` + square + `,"essential":["bedrooms"]`

test "a search gets all three stages from listings that have no kinds or features" {
  with_server(adverts_without_kinds.join("\n"), () => {
    [matches, counts, suggestions, _] = ask(family_search) else panic("it has three stages")
    expect matches
      == `{"type":"matches","id":1,"total":1,"homes":[{"property":101,"agent":"Elm Homes",`
        + `"address":"4 Mill Lane","price":295000,"bedrooms":3,"x":500,"y":500,`
        + `"kind":"other","features":[]}]}`

    limits = [
      "min_price", "max_price", "min_bedrooms", "max_bedrooms", "within", "kinds", "features",
    ]
    expect limits.map(limit => counts_in(counts, limit)).list() == [
      [1, 1, 1, 1, 1, 1, 0, 0, 0, 0, 0, 0, 0, 0, 0, 0, 0, 0, 0, 1],
      [0, 0, 0, 0, 0, 1, 2, 2, 2, 2, 2, 2, 2, 2, 2, 2, 2, 2, 2, 2],
      [2, 2, 2, 1, 0, 0, 0, 2],
      [0, 0, 0, 1, 1, 1, 1, 1],
      [1, 2, 2, 2, 2, 2, 2, 2],
      [0, 0, 0, 0, 0, 1, 1],
      [0, 0, 0, 0, 0, 1],
    ]
    expect suggestions
      == `{"type":"suggestions","id":1,"suggestions":[`
        + `{"limit":"max_price","value":312500,"homes":2},`
        + `{"limit":"within","value":350,"homes":2}]}`
  })
}
