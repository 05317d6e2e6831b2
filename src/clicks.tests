import ./matches { Matches, Paging }
import ./samples { SampleAdvert, SampleFilters }

fn total(homes: [Home], filters: Filters) -> Size {
  var found = Matches {}
  found.add(homes, 0, filters, Paging { size: 0 })
  found.total
}

// What's ticked after a click, worked out on plain lists.
fn after_click<T: Name>(ticked: Names<T>, name: T?) -> Names<T> {
  clicked = name else return Names<T>.empty()
  before = T.in_order().filter(it => ticked.has(it))
  Names.from_list(
    if before.has(clicked) { before.filter(it => it != clicked) } else { before + [clicked] }
  )
}

test "each count is the total after that click" (market: [SampleAdvert], wanted: SampleFilters) {
  homes = samples.listings_of(market).homes
  sampled = samples.filters_of(wanted)
  filters = each(sampled, Filters { kinds: sampled.kinds, features: sampled.features })
  var clicks = ClickMenus(filters)
  clicks.add(homes, 0, filters)
  for click in clicks.kinds {
    expect click.value == after_click(filters.kinds, click.name)
    expect click.homes == total(homes, Filters { ..filters, kinds: click.value })
  }

  for click in clicks.features {
    expect click.value == after_click(filters.features, click.name)
    expect click.homes == total(homes, Filters { ..filters, features: click.value })
  }
}
