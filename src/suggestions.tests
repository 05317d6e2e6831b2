import ./essentials { EssentialWord }
import ./listings { Advert, Listings }
import ./samples { advert, properties_found, SampleAdvert, SampleFilters }

fn suggest(
  adverts: [Advert],
  filters: Filters,
  essential: [EssentialWord] = [],
) -> List<Suggestion> {
  homes = Listings(adverts).homes
  var misses = near_misses_for(filters, Essentials(essential))
  add_homes(edit misses, homes, 0, filters)
  misses.filter_map(miss => miss.suggestion())
}

fn setting(limit: Limit, value: Amount, homes: Int) -> Suggestion {
  Suggestion { change: :set_limit(limit, value), homes }
}

test "each limit is loosened just enough for its nearest miss" {
  adverts = [
    advert(1, 250, 3),
    advert(2, 390, 3),
    advert(3, 310, 3),
    advert(4, 310, 4),
    advert(5, 180, 3),
    advert(6, 250, 1),
    advert(7, 250, 3, x: -70_000),
    advert(8, 301, 2),  // No single change finds this one.
  ]

  filters = Filters { min_price: 200, max_price: 300, min_bedrooms: 3, area: samples.triangle() }
  expect suggest(adverts, filters) == [
    setting(:min_price, 180, homes: 2),
    setting(:max_price, 310, homes: 3),
    setting(:min_bedrooms, 1, homes: 2),
    setting(:within, 70_000, homes: 2),
  ]
  expect suggest(adverts, filters, [:price, :area]) == [setting(:min_bedrooms, 1, homes: 2)]
  expect suggest(adverts, filters, EssentialWord.all).is_empty()
}

test "a dearer advert for a home that already matches isn't a near miss" {
  expect suggest([advert(1, 310), advert(1, 300)], Filters { max_price: 300 }).is_empty()
}

test "the extreme values can be suggested" {
  most = listings.max_amount
  expect suggest([advert(1, most)], Filters { max_price: 0 })
    == [setting(:max_price, most, homes: 1)]
  expect suggest([advert(1, 0)], Filters { min_price: most }) == [setting(:min_price, 0, homes: 1)]
}

// Tries each value that an advert has, from the tightest, by running the whole search.
fn plain_suggestion(adverts: [Advert], filters: Filters, limit: Limit) -> Suggestion? {
  values = match limit {
    :min_price => adverts.map(it => Int(it.price)).sorted().reversed()
    :max_price => adverts.map(it => Int(it.price)).sorted()
    :min_bedrooms => adverts.map(it => Int(it.bedrooms)).sorted().reversed()
    :max_bedrooms => adverts.map(it => Int(it.bedrooms)).sorted()
    :within => adverts.map(it => samples.triangle().distance_to(it.position())).sorted()
  }

  for value in values {
    homes = properties_found(adverts, filters.changed(limit, value))
    if homes > properties_found(adverts, filters) { return setting(limit, value, homes) }
  }

  none
}

test "suggestions agree with trying every value" (market: [SampleAdvert], wanted: SampleFilters) {
  set_time_limit(120s)
  adverts = samples.adverts_of(market)
  filters = samples.filters_of(wanted)
  expect suggest(adverts, filters)
    == Limit.all.filter_map(limit => plain_suggestion(adverts, filters, limit))
}
