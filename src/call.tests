import ./samples { advert, SampleAdvert, SampleFilters }

fn answers(take market: Listings, take search: Search, slice_size: Size) -> List<Answer> {
  var call = Call(Frozen.of(market), search), all = List<Answer>()
  while call.stage() is not :finished {
    if call.advance(slice_size) is some(answer) { all.push(answer) }
  }

  all
}

fn homes(count: Size) -> Listings { Listings(List.filled_by(count, i => advert(i, 100))) }

test "suggestions follow only when fewer than five homes match" {
  expect answers(homes(each(0, 4)), Search {}, 2) is [:matches(_), :counts(_), :suggestions(_)]
  expect answers(homes(5), Search {}, 2) is [:matches(_), :counts(_)]
}

test "the size of the slices makes no difference" (
  market: [SampleAdvert],
  wanted: SampleFilters,
  essential: List<Filter>,
) {
  search = Search { filters: samples.filters_of(wanted), essential, paging: Paging { size: 3 } }
  expect answers(samples.listings_of(market), search, each(1, 3))
    == answers(samples.listings_of(market), search, 1000)
}
