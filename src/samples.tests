// Small listings and searches for generated tests. Their few values make ties and disputes common.
import json
import ./area { Area, Coordinate, Outline }
import ./filters { Filters }
import ./listings { Advert, Amount, Listings }
import ./matches { ShownHome }
import ./names { Feature, Features, Kind, Kinds }

pub type Small = Int where 0 <= it <= 7

pub data SampleAdvert {
  property: Small,
  price: Small,
  bedrooms: Small,
  x: Small,
  y: Small,
  kind: Kind,
  features: List<Feature>,
}

pub data SampleFilters {
  min_price: Small?,
  max_price: Small?,
  min_bedrooms: Small?,
  max_bedrooms: Small?,
  has_area: Bool,
  within: Small?,
  kinds: List<Kind>,
  features: [Feature?; 2],  // More would seldom find a home.
}

pub fn advert(property: Int, price: Int, bedrooms: Int = 2, x: Int = 0, y: Int = 0) -> Advert {
  Advert { property, agent: "oak", price, bedrooms, x, y }
}

pub fn file_with(adverts: [Advert]) -> Text { adverts.map(it => line_for(it)).join("\n") }

fn line_for(it: Advert) -> Text {
  json.object()
    .int("property", it.property)
    .text("agent", it.agent)
    .text("address", it.address)
    .int("price", it.price)
    .int("bedrooms", it.bedrooms)
    .int("x", it.x)
    .int("y", it.y)
    .put("kind", it.kind)
    .put("features", it.features)
    .finish()
}

// A home that's shown by this advert.
pub fn shown(it: Advert, features: [Feature] = []) -> ShownHome {
  ShownHome {
    property: it.property,
    agent: it.agent,
    address: it.address,
    price: it.price,
    bedrooms: it.bedrooms,
    x: it.x,
    y: it.y,
    kind: it.kind,
    features: Features.from_list(features),
  }
}

// The homes stand on a grid of 500 m, and the sample area covers one corner of it.
pub fn adverts_of(samples: [SampleAdvert]) -> List<Advert> {
  samples.map(s => Advert {
    ..advert(s.property, s.price * 50_000, s.bedrooms, s.x * 500, s.y * 500),
    kind: s.kind,
    features: Features.from_list(s.features),
  })
}

// Every feature that an advert for this property lists.
pub fn features_listed(adverts: [Advert], property: Int) -> List<Feature> {
  Feature.all.filter(feature => {
    adverts.any(it => it.property == property and it.features.has(feature))
  })
}

// Whether this advert's home is found because of it. This doesn't use a Home's features.
pub fn is_match(candidate: Advert, adverts: [Advert], filters: Filters) -> Bool {
  listed = features_listed(adverts, candidate.property)
  filters.accepts(candidate)
    and Feature.all.all(it => listed.has(it) or not filters.features.has(it))
}

pub fn properties_found(adverts: [Advert], filters: Filters) -> Size {
  Set.of(adverts.filter(it => is_match(it, adverts, filters)).map(it => it.property)).size
}

// The first homes that `after` finds and `before` doesn't, each by its cheapest advert that
// matches.
pub fn homes_added(
  adverts: [Advert],
  before: Filters,
  after: Filters,
  size: Size,
) -> List<ShownHome> {
  var seen = Set.of(adverts.filter(it => is_match(it, adverts, before)).map(it => it.property))
  var added = List<ShownHome>()
  for it in adverts.sorted_by(it => (it.price, it.property)) {
    if added.size < size and is_match(it, adverts, after) and seen.add(it.property) {
      added.push(shown(it, features_listed(adverts, it.property)))
    }
  }

  added
}

pub fn listings_of(samples: [SampleAdvert]) -> Listings { Listings(adverts_of(samples)) }

pub fn triangle() -> Area { Area([(0, 0), (2000, 0), (0, 2000)]) }

// 64 teeth, 40 m wide and 100 m apart, which reach from a back along y = 0 up to y = 1000.
pub fn comb() -> Outline {
  var corners = List<(Coordinate, Coordinate)>()
  for tooth in 0..64 {
    (west, east) = (100 * tooth, 100 * tooth + 40)
    corners.push((west, if tooth == 0 { 0 } else { 100 }))
    corners.push((west, 1000))
    corners.push((east, 1000))
    corners.push((east, if tooth == 63 { 0 } else { 100 }))
  }

  corners
}

pub fn filters_of(sample: SampleFilters) -> Filters {
  Filters {
    min_price: sample.min_price.map(n => Amount(n * 25_000)),
    max_price: sample.max_price.map(n => Amount(350_000 - n * 25_000)),
    min_bedrooms: sample.min_bedrooms.map(n => Amount(n)),
    max_bedrooms: sample.max_bedrooms.map(n => Amount(7 - n)),
    area: if sample.has_area { triangle() } else { none },
    within: sample.within.map(n => Amount(n * 250)),
    kinds: Kinds.from_list(sample.kinds),
    features: Features.from_list(sample.features.filter_map(it => it)),
  }
}
