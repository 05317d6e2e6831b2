// The first stage of a call: how many homes match, and a page of the cheapest.
import ./filters { Filters }
import ./listings { Advert, Amount, Home, PropertyNumber }

pub type PageSize = Int where 0 <= it <= 50

// Homes are listed by price, and then by property number.
pub data Position is Ordered { price: Amount, property: PropertyNumber }

pub data Paging { size: PageSize, after: Position? = none }

// `page` has the cheapest matching advert of each home on it.
pub data Matches { total: Size = 0, page: List<Advert> = [] }

// Takes in some more of the homes.
pub fn Matches.add(edit self, homes: [Home], filters: Filters, paging: Paging) {
  claim @total == old @total + homes.count(home => filters.finds(home))
  claim if (old @page).all(advert => filters.accepts(advert)) {
    @page.all(advert => filters.accepts(advert))
  }

  for home in homes {
    advert = cheapest_match(home, filters) else continue
    @total += 1
    place_on_page(edit @page, advert, paging)
  }
}

fn cheapest_match(home: Home, filters: Filters) -> read Advert? {
  claim (result is not none) == filters.finds(home)
  claim if result is some(advert) { filters.accepts(advert) }

  var cheapest: Size? = none
  for index, advert in home.adverts {
    if cheapest is some(best) and home.adverts[best].price <= advert.price { continue }
    if filters.accepts(advert) { cheapest = index }
  }

  home.adverts[try cheapest]
}

fn position_of(advert: Advert) -> Position {
  Position { price: advert.price, property: advert.property }
}

fn place_on_page(edit page: List<Advert>, advert: Advert, paging: Paging) {
  position = position_of(advert)
  if paging.after is some(after) and position <= after { return }

  var index = page.size
  while index > 0 and position < position_of(page[index - 1]) { index -= 1 }
  if index >= paging.size { return }
  page.insert(index, advert)
  page.truncate(paging.size)
}
