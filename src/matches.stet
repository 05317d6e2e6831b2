// The first stage of a call: how many homes match, and a page of the cheapest.
import json { Json }
import ./area { Coordinate }
import ./filters { Filters }
import ./listings { Address, Advert, AgentName, Amount, Home, PropertyNumber }
import ./names { Features, Kind }

pub type PageSize = Int where 0 <= it <= 50

// Homes are listed by price, and then by property number.
pub data Position is Ordered { price: Amount, property: PropertyNumber }

pub data Paging { size: PageSize, after: Position? = none }

// A home as a house hunter sees it: its cheapest advert that matches, but with the features of all
// its adverts.
pub data ShownHome {
  property: PropertyNumber,
  agent: AgentName,
  address: Address,
  price: Amount,
  bedrooms: Amount,
  x: Coordinate,
  y: Coordinate,
  kind: Kind,
  features: Features,
}

pub ShownHome is Json

fn ShownHome.new(advert: Advert, features: Features) -> ShownHome {
  claim result.repeats(advert) and result.features == features

  Advert { property, agent, address, price, bedrooms, x, y, kind, .. } = advert
  ShownHome { property, agent, address, price, bedrooms, x, y, kind, features }
}

fn ShownHome.position(self) -> Position { Position { price: @price, property: @property } }

pub data Matches { total: Size = 0, page: List<ShownHome> = [] }

// Takes in the homes from `start` on. It has already seen those before.
pub fn Matches.add(edit self, homes: [Home], start: Size, filters: Filters, paging: Paging) {
  require start <= homes.size
  proved require listings.are_distinct(homes), @describes(homes[..start], filters, paging)
  claim @describes(homes, filters, paging)

  for index in start..homes.size {
    @add_home(homes[index], filters, paging, proof_only(homes[..index]))
  }
}

fn Matches.add_home(
  edit self,
  home: Home,
  filters: Filters,
  paging: Paging,
  earlier: ProofOnly<List<Home>>,
) {
  proved require @describes(earlier, filters, paging)
  proved require every advert in home.adverts { advert.property == home.property }
  proved require every other in earlier {
    every advert in other.adverts { advert.property != home.property }
  }

  claim @describes(earlier + [home], filters, paging)

  advert = cheapest_match(home, filters) else return
  @total += 1
  place_on_page(edit @page, advert, home.features, paging)
}

// Previews call this and `place_on_page` too, so without `inline`, matches take up to a fifth
// longer.
pub inline fn cheapest_match(home: Home, filters: Filters) -> read Advert? {
  claim (result is not none) == filters.finds(home)
  claim if result is some(advert) { is_cheapest_match(advert, home, filters) }

  if not home.features.has_all(filters.features) { return none }
  var cheapest: Size? = none
  for index, advert in home.adverts {
    if cheapest is some(best) and home.adverts[best].price <= advert.price { continue }
    if filters.accepts(advert) { cheapest = index }
  }

  home.adverts[try cheapest]
}

pub inline fn place_on_page(
  edit page: List<ShownHome>,
  advert: Advert,
  features: Features,
  paging: Paging,
) {
  proved require page.size <= paging.size, is_in_order(page)
  proved require every listed in page { listed.property != advert.property }
  claim page.size <= paging.size and is_in_order(page)
  claim every listed in page {
    (old page).has(listed)
      or (listed.repeats(advert)
        and listed.features == features
        and is_due(listed.price, listed.property, paging))
  }

  claim if is_due(advert.price, advert.property, paging) {
    is_listed_or_later(advert, page, paging)
  }

  claim every other: Advert {
    if is_listed_or_later(other, old page, paging) { is_listed_or_later(other, page, paging) }
  }

  position = Position { price: advert.price, property: advert.property }
  if paging.after is some(after) and position <= after { return }

  var index = page.size
  while index > 0 and position < page[index - 1].position() { index -= 1 }
  if index >= paging.size { return }
  page.insert(index, ShownHome(advert, features))
  page.truncate(paging.size)
}

// ## What's known of the homes so far

// The page has the first of the matching homes after `paging.after`, and is full if there are
// enough.
pub spec fn Matches.describes(self, homes: [Home], filters: Filters, paging: Paging) -> Bool {
  @total == homes.count(home => filters.finds(home))
    and @page.size <= paging.size
    and is_in_order(@page)
    and (every listed in @page {
      is_due(listed.price, listed.property, paging)
        and any home in homes { shows(listed, home, filters) }
    })
    and every home in homes {
      every advert in home.adverts {
        if is_cheapest_match(advert, home, filters)
            and is_due(advert.price, advert.property, paging) {
          is_listed_or_later(advert, @page, paging)
        }
      }
    }
}

pub spec fn shows(listed: ShownHome, home: Home, filters: Filters) -> Bool {
  any advert in home.adverts {
    is_cheapest_match(advert, home, filters)
      and listed.repeats(advert)
      and listed.features == home.features
  }
}

// It has all that the advert says, apart from the features.
pub spec fn ShownHome.repeats(self, advert: Advert) -> Bool {
  @property == advert.property
    and @agent == advert.agent
    and @address == advert.address
    and @price == advert.price
    and @bedrooms == advert.bedrooms
    and @x == advert.x
    and @y == advert.y
    and @kind == advert.kind
}

pub spec fn is_cheapest_match(advert: Advert, home: Home, filters: Filters) -> Bool {
  filters.finds(home)
    and home.adverts.has(advert)
    and filters.accepts(advert)
    and every other in home.adverts {
      if filters.accepts(other) { advert.price <= other.price }
    }
}

// This includes that no home is listed twice.
pub spec fn is_in_order(page: [ShownHome]) -> Bool {
  every i, later in page {
    every j in 0..i {
      page[j].comes_before(later.price, later.property) and page[j].property != later.property
    }
  }
}

spec fn ShownHome.comes_before(self, price: Amount, property: PropertyNumber) -> Bool {
  @price < price or (@price == price and @property < property)
}

// A home with this price and number wasn't on an earlier page.
spec fn is_due(price: Amount, property: PropertyNumber, paging: Paging) -> Bool {
  last = paging.after else return true
  last.price < price or (last.price == price and last.property < property)
}

// Its home is on the page at that price, or else the page is full of homes that come before it.
pub spec fn is_listed_or_later(advert: Advert, page: [ShownHome], paging: Paging) -> Bool {
  (any listed in page {
    listed.property == advert.property and listed.price == advert.price
  })
    or (page.size == paging.size
      and every listed in page { listed.comes_before(advert.price, advert.property) })
}
