// The homes on the market, as read from a file with one advert on each line.
import json { Json }
import ./area { Coordinate, Point }
import ./names { Feature, Features, Kind }

// The largest whole number that JavaScript reads exactly.
pub const max_amount = (1 << 53) - 1

const max_adverts_per_home = 1_000

// A price, a number of bedrooms or a distance.
pub type Amount = Int where 0 <= it <= max_amount
pub type PropertyNumber = Int where 0 <= it <= max_amount
pub type AgentName = Text where 1 <= it.size <= 100
pub type Address = Text where it.size <= 300

pub data Advert {
  property: PropertyNumber,
  agent: AgentName,
  address: Address = "",
  price: Amount,
  bedrooms: Amount,
  x: Coordinate,
  y: Coordinate,
  kind: Kind = :other,
  features: Features = Features.empty(),
}

pub Advert is Json

pub fn Advert.position(self) -> Point { Point { x: @x, y: @y } }

pub data Home { property: PropertyNumber, adverts: List<Advert>, features: Features }

// Agents often leave features out, so a home has those of all its adverts.
pub fn Home.new(property: PropertyNumber, take adverts: List<Advert>) -> Home {
  claim result.property == property and result.adverts == adverts and result.has_listed_features()

  var features = Features.empty()
  for advert in adverts { features.add_all(advert.features) }

  Home { property, adverts, features }
}

pub spec fn Home.has_listed_features(self) -> Bool {
  every feature: Feature {
    @features.has(feature) == any advert in @adverts { advert.features.has(feature) }
  }
}

pub type Listings { pub readonly homes: List<Home> }
  // No property number belongs to two homes, so counting homes counts each property once.
  claim are_distinct(@homes)

  // A search can't be interrupted within a home, so a huge one would stall everybody.
  claim every home in @homes { home.adverts.size <= 1_000 }

  // A home has a feature exactly when one of its agents lists it.
  claim every home in @homes { home.has_listed_features() }

pub spec fn are_distinct(homes: [Home]) -> Bool {
  every i, home in homes {
    (every j in 0..i { homes[j].property != home.property })
      and every advert in home.adverts { advert.property == home.property }
  }
}

pub data TooManyAdverts { property: PropertyNumber }

TooManyAdverts is Shown {
  fn text(self) -> LogLine {
    "property {@property} has more than {max_adverts_per_home} adverts"
  }
}

pub fn Listings.new(take adverts: List<Advert>) -> Listings fails TooManyAdverts {
  claim if fails {
    any advert in adverts {
      adverts.filter(it => it.property == advert.property).size > 1_000
    }
  }

  // Each home has exactly the adverts with its number, and no advert is left without a home.
  claim if succeeds {
    every home in result.homes {
      home.adverts == adverts.filter(advert => advert.property == home.property)
    }
  }

  claim if succeeds {
    every advert in adverts { result.homes.any(home => home.property == advert.property) }
  }

  groups = grouped(adverts)
  var homes = List<Home>()
  homes.reserve_exact(groups.size)
  for (property, group) in groups.into_list() { homes.push(Home(property, group)) }

  if homes.first_where(home => home.adverts.size > max_adverts_per_home) is some(crowded) {
    fail TooManyAdverts { property: crowded.property }
  }

  Listings { homes }
}

// Unlike `group_by`, this copies no advert and leaves no spare room, so it needs far less memory.
fn grouped(take adverts: List<Advert>) -> Map<PropertyNumber, List<Advert>> {
  claim are_groups_of(result, old adverts)

  var sizes = Map<PropertyNumber, Int>()
  for advert in adverts { sizes.increment(advert.property) }

  var groups = Map<PropertyNumber, List<Advert>>()
  groups.reserve(sizes.size)
  for at, advert in take adverts {
    invariant are_groups_of(groups, (old adverts)[..at])

    edit group = groups.get_or_insert(advert.property, [])
    if group.is_empty() { group.reserve_exact(sizes[advert.property]) }
    group.push(advert)
  }

  groups
}

spec fn are_groups_of(groups: Map<PropertyNumber, List<Advert>>, adverts: [Advert]) -> Bool {
  every property: PropertyNumber {
    own = adverts.filter(advert => advert.property == property)
    if groups.get(property) is some(group) { group == own and own.size > 0 } else { own.is_empty() }
  }
}

// An advert as a feed gives it, with its kind and features in the feed's own words.
data FeedAdvert is Json {
  property: PropertyNumber,
  agent: AgentName,
  address: Address = "",
  price: Amount,
  bedrooms: Amount,
  x: Coordinate,
  y: Coordinate,
  kind: Text? = none,
  features: List<Text> = [],
}

fn FeedAdvert.in_our_words(take self) -> Advert {
  FeedAdvert { property, agent, address, price, bedrooms, x, y, kind: word, features: words } =
    take self
  kind = Kind.from_name(word else "") else :other
  features = Features.from_list(words.filter_map(it => Feature.from_name(it)))
  Advert { property, agent, address, price, bedrooms, x, y, kind, features }
}

pub data BadAdvert { line_number: Int, cause: json.Error }

BadAdvert is Shown {
  fn text(self) -> LogLine { "line {@line_number}: {@cause}" }
}

// A feed that fails often leaves a file of no bytes, so that isn't taken to mean no homes.
pub data EmptyFile {}

EmptyFile is Shown {
  fn text(self) -> LogLine {
    "the file is empty (if that's intended, put a blank line in it)"
  }
}

// One bad line refuses the whole file, since skipping it would hide a home without a trace.
pub fn parse(file: [u8]) -> Listings fails EmptyFile | BadAdvert | TooManyAdverts {
  if file.is_empty() { fail EmptyFile {} }
  var adverts = List<Advert>()
  adverts.reserve_exact(count_adverts(file))
  for index, line in file.split('\n') {
    if is_blank(line) { continue }
    advert = json.decode<FeedAdvert>(line) catch cause {
      fail BadAdvert { line_number: index + 1, cause }
    }

    adverts.push(advert.in_our_words())
  }

  // No answer depends on this order, but a scan's tests of price are far easier to predict in it.
  adverts.sort_by_int(advert => advert.price)
  Listings(adverts)
}

fn count_adverts(file: [u8]) -> Size {
  var count: Size = 0
  for line in file.split('\n') {
    if not is_blank(line) { count += 1 }
  }

  count
}

fn is_blank(line: [u8]) -> Bool { line.trim().is_empty() }
