// The homes on the market, each with the adverts that agents have placed for it.
import ./area { Coordinate, Point }
import ./names { Feature, Features, Kind }

// The largest whole number that JavaScript reads exactly.
pub const max_amount = (1 << 53) - 1

const max_adverts_per_home = 1_000

// A price, a number of bedrooms or a distance.
pub type Amount = Int where 0 <= it <= max_amount
pub type PropertyNumber = Int where 0 <= it <= max_amount
pub type AgentName = Text where 1 <= it.size <= 100
pub type Address = Text where it.size <= 300

// What one agent says of a home. Its `features` are only those that this agent lists.
pub data Advert {
  property: PropertyNumber,
  agent: AgentName,
  address: Address = "",
  price: Amount,
  bedrooms: Amount,
  x: Coordinate,
  y: Coordinate,
  kind: Kind = :other,
  features: Features = Features.empty(),
}

pub fn Advert.position(self) -> Point { Point { x: @x, y: @y } }

pub data Home { property: PropertyNumber, adverts: List<Advert>, features: Features }

// Agents often leave features out, so a home has those of all its adverts.
pub fn Home.new(property: PropertyNumber, take adverts: List<Advert>) -> Home {
  claim result.property == property and result.adverts == adverts and result.has_listed_features()

  var features = Features.empty()
  for advert in adverts { features.add_all(advert.features) }

  Home { property, adverts, features }
}

pub spec fn Home.has_listed_features(self) -> Bool {
  every feature: Feature {
    @features.has(feature) == any advert in @adverts { advert.features.has(feature) }
  }
}

pub type Listings { pub readonly homes: List<Home> }
  // No property number belongs to two homes, so counting homes counts each property once.
  claim are_distinct(@homes)

  // A search can't be interrupted within a home, so a huge one would stall everybody.
  claim every home in @homes { home.adverts.size <= 1_000 }

  // A home has a feature exactly when one of its agents lists it.
  claim every home in @homes { home.has_listed_features() }

pub spec fn are_distinct(homes: [Home]) -> Bool {
  every i, home in homes {
    (every j in 0..i { homes[j].property != home.property })
      and every advert in home.adverts { advert.property == home.property }
  }
}

pub data TooManyAdverts { property: PropertyNumber }

TooManyAdverts is Shown {
  fn text(self) -> LogLine {
    "property {@property} has more than {max_adverts_per_home} adverts"
  }
}

pub fn Listings.new(take adverts: List<Advert>) -> Listings fails TooManyAdverts {
  claim if fails {
    any advert in adverts {
      adverts.filter(it => it.property == advert.property).size > 1_000
    }
  }

  // Each home has exactly the adverts with its number, and no advert is left without a home.
  claim if succeeds {
    every home in result.homes {
      home.adverts == adverts.filter(advert => advert.property == home.property)
    }
  }

  claim if succeeds {
    every advert in adverts { result.homes.any(home => home.property == advert.property) }
  }

  groups = grouped(adverts)
  var homes = List<Home>()
  homes.reserve_exact(groups.size)
  for (property, group) in groups.into_list() { homes.push(Home(property, group)) }

  if homes.first_where(home => home.adverts.size > max_adverts_per_home) is some(crowded) {
    fail TooManyAdverts { property: crowded.property }
  }

  Listings { homes }
}

// Unlike `group_by`, this copies no advert and leaves no spare room, so it needs far less memory.
fn grouped(take adverts: List<Advert>) -> Map<PropertyNumber, List<Advert>> {
  claim are_groups_of(result, old adverts)

  var sizes = Map<PropertyNumber, Int>()
  for advert in adverts { sizes.increment(advert.property) }

  var groups = Map<PropertyNumber, List<Advert>>()
  groups.reserve(sizes.size)
  for at, advert in take adverts {
    invariant are_groups_of(groups, (old adverts)[..at])

    edit group = groups.get_or_insert(advert.property, [])
    if group.is_empty() { group.reserve_exact(sizes[advert.property]) }
    group.push(advert)
  }

  groups
}

spec fn are_groups_of(groups: Map<PropertyNumber, List<Advert>>, adverts: [Advert]) -> Bool {
  every property: PropertyNumber {
    own = adverts.filter(advert => advert.property == property)
    if groups.get(property) is some(group) { group == own and own.size > 0 } else { own.is_empty() }
  }
}
