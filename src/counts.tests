import ./listings { Listings }
import ./matches { Matches, Paging }
import ./samples { advert, SampleAdvert, SampleFilters }

fn count_choices(homes: [Home], filters: Filters) -> List<Menu> {
  var counts = Counts(filters)
  counts.add(homes, 0, filters)
  counts.menus
}

fn homes_behind(menus: [Menu], limit: Limit, value: Amount?) -> Size? {
  menu = try menus.first_where(it => it.limit == limit)
  menu.choices().first_where(choice => choice.value == value)?.homes
}

test "a choice replaces its own limit, and keeps the others" {
  homes = Listings([advert(1, 100_000, 2), advert(2, 300_000, 2), advert(3, 300_000, 1)]).homes
  menus = count_choices(homes, Filters { max_price: 100_000, min_bedrooms: 2 })
  expect homes_behind(menus, :max_price, 50_000) == 0
  expect homes_behind(menus, :max_price, 300_000) == 2
  expect homes_behind(menus, :max_price, none) == 2
  expect homes_behind(menus, :min_bedrooms, 1) == 1
  expect homes_behind(menus, :within, 0) is none
}

test "a home whose agents disagree counts once under each choice that finds it" {
  homes = Listings([advert(1, 100_000), advert(1, 200_000)]).homes
  menus = count_choices(homes, Filters {})
  expect homes_behind(menus, each(Limit.min_price, Limit.max_price), each(100_000, 200_000)) == 1
}

test "a home beyond the widest margin is only behind `any`" {
  homes = Listings([advert(1, 1, x: -20_000), advert(2, 1, x: -20_001)]).homes
  menus = count_choices(homes, Filters { area: samples.triangle() })
  expect homes_behind(menus, :within, 20_000) == 1
  expect homes_behind(menus, :within, none) == 2
}

test "each count is the total of that search" (market: [SampleAdvert], wanted: SampleFilters) {
  homes = samples.listings_of(market).homes
  filters = samples.filters_of(wanted)
  for menu in count_choices(homes, filters) {
    for choice in menu.choices() {
      var found = Matches {}
      found.add(homes, 0, filters.changed(menu.limit, choice.value), Paging { size: 0 })
      expect choice.homes == found.total
    }
  }
}
