import ./essentials { EssentialWord }
import ./names { Feature, Features, Kind, Kinds }
import ./samples { advert, SampleAdvert, SampleFilters }

fn answers(take market: Listings, take search: Search, slice_size: Size) -> List<Answer> {
  var call = Call(Frozen.of(market), search), all = List<Answer>()
  while call.stage() is not :finished {
    if call.advance(slice_size) is some(answer) { all.push(answer) }
  }

  all
}

fn homes(count: Size) -> Listings { Listings(List.filled_by(count, i => advert(i, 100))) }

test "suggestions follow only when fewer than five homes match" {
  expect answers(homes(each(0, 4)), Search {}, 2) is [:matches(_), :counts(_), :suggestions(_)]
  expect answers(homes(5), Search {}, 2) is [:matches(_), :counts(_)]
}

test "the size of the slices makes no difference" (
  market: [SampleAdvert],
  wanted: SampleFilters,
  words: List<EssentialWord>,
) {
  essential = Essentials(words)
  search = Search { filters: samples.filters_of(wanted), essential, paging: Paging { size: 3 } }
  expect answers(samples.listings_of(market), search, each(1, 3))
    == answers(samples.listings_of(market), search, 1000)
}

// Tries each kind that could be added and each feature that could be dropped, by a whole search.
fn plain_clicks(
  adverts: [listings.Advert],
  filters: Filters,
  words: [EssentialWord],
) -> List<Suggestion> {
  total = samples.properties_found(adverts, filters)
  kinds = Kind.all.filter(it => filters.kinds.has(it))
  features = Feature.all.filter(it => filters.features.has(it))
  marked = words.map(it => "{it}")

  var helpful = List<Suggestion>()
  for name in Kind.all {
    if kinds.is_empty() or marked.has("kinds") { break }
    value = Kinds.from_list(kinds + [name])
    found = samples.properties_found(adverts, Filters { ..filters, kinds: value })
    if found > total {
      helpful.push(Suggestion { change: :add_kind(name, value), homes: found })
    }
  }

  for name in features {
    if marked.has("{name}") { continue }
    value = Features.from_list(features.filter(it => it != name))
    found = samples.properties_found(adverts, Filters { ..filters, features: value })
    if found > total {
      helpful.push(Suggestion { change: :drop_feature(name, value), homes: found })
    }
  }

  helpful
}

test "the suggested clicks agree with trying each one" (
  market: [SampleAdvert],
  wanted: SampleFilters,
  words: List<EssentialWord>,
) {
  sampled = samples.filters_of(wanted)
  filters = each(sampled, Filters { kinds: sampled.kinds, features: sampled.features })
  marked = words.first_items(each(1, 9))
  search = Search { filters, essential: Essentials(marked) }
  if answers(samples.listings_of(market), search, 2) is [_, _, :suggestions(given)] {
    limits = given.count(it => it.change is :set_limit(_, _))
    expect given[limits..] == plain_clicks(samples.adverts_of(market), filters, marked)
  }
}

test "previews agree with taking each suggestion, and change nothing else" (
  market: [SampleAdvert],
  wanted: SampleFilters,
  size: PreviewSize,
) {
  sampled = samples.filters_of(wanted)
  before = each(sampled, Filters { kinds: sampled.kinds, features: sampled.features })
  var expected = answers(samples.listings_of(market), Search { filters: before }, 1000)
  if size > 0 and edit expected is [_, _, :suggestions(given)] {
    for edit suggestion in given {
      after = match suggestion.change {
        :set_limit(limit, value) => before.changed(limit, value)
        :add_kind(_, kinds) => Filters { ..before, kinds }
        :drop_feature(_, features) => Filters { ..before, features }
      }

      added = samples.homes_added(samples.adverts_of(market), before, after, size)
      suggestion.adds = Box.of(added)
    }
  }

  search = Search { filters: before, preview: size }
  expect answers(samples.listings_of(market), search, each(1, 3, 1000)) == expected
}
