fn home(offers: [(Amount, Amount)]) -> Home {
  adverts = offers.map(((price, bedrooms)) => Advert {
    property: 1,
    agent: "a",
    price,
    bedrooms,
    x: 0,
    y: 0,
  })

  Home(1, adverts)
}

test "a limit includes its own value" {
  filters = Filters { min_price: 100, max_price: 200, min_bedrooms: 2, max_bedrooms: 3 }
  expect filters.finds(home([(each(100, 200), each(2, 3))]))
  expect not filters.finds(home([(each(99, 201), 2)]))
  expect not filters.finds(home([(100, each(1, 4))]))
}

test "any one advert can match, but two can't be combined" {
  disputed = home([(100, 2), (200, 3)])
  expect Filters { max_price: 100 }.finds(disputed)
  expect Filters { min_bedrooms: 3 }.finds(disputed)
  expect not Filters { max_price: 100, min_bedrooms: 3 }.finds(disputed)
}

test "an area takes the homes that are within its margin" {
  area = Area([(300, -50), (300, 50), (400, 0)])
  expect not Filters { area, within: each(0, 299) }.finds(home([(1, 1)]))
  expect Filters { area, within: 300 }.finds(home([(1, 1)]))
  expect Filters { area, within: none }.finds(home([(1, 1)]))
}

test "a kind is its advert's own, but a feature is the whole home's" {
  [cheap, dear] = home([(100, 2), (200, 2)]).adverts else panic("it has two adverts")
  disputed = Home(1, [
    Advert { ..cheap, kind: :flat, features: Features.from_list([:balcony]) },
    Advert { ..dear, kind: :terraced, features: Features.from_list([:garden]) },
  ])

  expect Filters { kinds: Kinds.from_list([:terraced, :detached]) }.finds(disputed)
  expect not Filters { kinds: Kinds.from_list([:terraced]), max_price: 100 }.finds(disputed)
  expect Filters { features: Features.from_list([:garden, :balcony]), max_price: 100 }.finds(
    disputed
  )
  expect not Filters { features: Features.from_list([:garden, :parking]) }.finds(disputed)
}
