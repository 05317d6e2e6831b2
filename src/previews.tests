import ./listings { Advert, Listings }
import ./samples { advert, shown, SampleAdvert, SampleFilters }

fn adds(adverts: [Advert], before: Filters, after: Filters, size: PreviewSize) -> List<ShownHome> {
  // Only `after` matters to the scan, so it can be tried on more than a suggestion would change.
  suggestion = Suggestion { change: :set_limit(:min_price, 0), homes: 0 }
  var preview = Preview { suggestion, after }
  preview.add(Listings(adverts).homes, 0, before, size)
  preview.adds
}

test "a home that's found already isn't added, even by a cheaper advert" {
  adverts = [advert(1, 300, 3), advert(1, 100, 2), advert(2, 200, 2)]
  expect adds(adverts, Filters { min_bedrooms: 3 }, Filters { min_bedrooms: 2 }, 1)
    == [shown(advert(2, 200, 2))]
}

test "homes are ordered by the advert that would match, and then by property number" {
  adverts = [advert(1, 50, 1), advert(1, 300), advert(3, 200), advert(2, 200), advert(4, 400)]
  expect adds(adverts, Filters { min_bedrooms: 3 }, Filters { min_bedrooms: 2 }, 3)
    == [shown(advert(2, 200)), shown(advert(3, 200)), shown(advert(1, 300))]
}

test "a preview agrees with comparing two whole searches" (
  market: [SampleAdvert],
  wanted: SampleFilters,
  changed: SampleFilters,
  size: PreviewSize,
) {
  (adverts, before) = (samples.adverts_of(market), samples.filters_of(wanted))
  other = samples.filters_of(changed)
  after = each(
    other,
    Filters {},
    Filters { ..before, within: none },
    Filters { ..other, area: before.area, within: before.within },
    Filters { area: before.area, within: before.within },
  )

  expect adds(adverts, before, after, size) == samples.homes_added(adverts, before, after, size)
}
