import ./listings { Listings }
import ./listings_file
import ./samples { advert, shown, SampleAdvert, SampleFilters }

fn search(homes: [Home], filters: Filters, paging: Paging) -> Matches {
  var matches = Matches {}
  matches.add(homes, 0, filters, paging)
  matches
}

test "a home is shown by the cheapest of its adverts that match" {
  homes = Listings([advert(1, 300), advert(2, 250), advert(1, 100), advert(1, 200)]).homes
  expect search(homes, Filters { min_price: 150 }, Paging { size: 20 })
    == Matches { total: 2, page: [shown(advert(1, 200)), shown(advert(2, 250))] }
}

test "of a home's equally cheap adverts, the first in the file is shown" {
  file = samples.file_with(List.filled_by(100, i => advert(i % 2, 200 - i % 3, bedrooms: i)))
  expect search(listings_file.parse(file).homes, Filters {}, Paging { size: 20 }).page
    == [shown(advert(0, 198, bedrooms: 2)), shown(advert(1, 198, bedrooms: 5))]
}

test "a page of no homes still has the total" {
  homes = Listings([advert(1, 300)]).homes
  expect search(homes, Filters {}, Paging { size: 0 }) == Matches { total: 1, page: [] }
}

test "paging lists each matching home once, in order" (
  market: [SampleAdvert],
  wanted: SampleFilters,
) {
  filters = samples.filters_of(wanted)
  var expected = List<ShownHome>(), seen = Set<Int>()
  adverts = samples.adverts_of(market)
  for each_advert in adverts.sorted_by(it => (it.price, it.property)) {
    if samples.is_match(each_advert, adverts, filters) and seen.add(each_advert.property) {
      expected.push(shown(each_advert, samples.features_listed(adverts, each_advert.property)))
    }
  }

  homes = samples.listings_of(market).homes
  var listed = List<ShownHome>(), paging = Paging { size: each(1, 3) }
  loop {
    matches = search(homes, filters, paging)
    expect matches.total == expected.size
    expect matches.page.size == min(paging.size, expected.size - listed.size)
    paging.after = (matches.page.last() else break).position()
    listed.extend(matches.page)
  }

  expect listed == expected
}
