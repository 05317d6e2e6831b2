// What a house hunter asks for, and which homes that finds.
import ./area { Area, Point }
import ./listings { Advert, Amount, Home }
import ./names { Feature, Features, Kind, Kinds }

// Each limit includes its own value, and none means that there's no limit.
pub data Filters {
  min_price: Amount? = none,
  max_price: Amount? = none,
  min_bedrooms: Amount? = none,
  max_bedrooms: Amount? = none,
  area: Area? = none,
  within: Amount? = 0,  // how many metres outside the area a home may be
  kinds: Kinds = Kinds.empty(),  // Any one will do, and so will any kind at all if it's empty.
  features: Features = Features.empty(),  // All are needed.
}

fn is_at_least(amount: Int, least: Amount?) -> Bool {
  if least is some(value) { amount >= value } else { true }
}

fn is_at_most(amount: Int, most: Amount?) -> Bool {
  if most is some(value) { amount <= value } else { true }
}

// One test of an advert that can be left out, to learn what changing that filter would find.
pub type Waived = nothing | limit(Limit) | kinds

// This is the inner loop of every scan. It's inline so that a caller which always waives the same
// test pays nothing for the choice, and the area comes last because it costs the most.
pub inline fn Filters.accepts_apart_from(self, waived: Waived, advert: Advert) -> Bool {
  (waived is :limit(:min_price) or is_at_least(advert.price, @min_price))
    and (waived is :limit(:max_price) or is_at_most(advert.price, @max_price))
    and (waived is :limit(:min_bedrooms) or is_at_least(advert.bedrooms, @min_bedrooms))
    and (waived is :limit(:max_bedrooms) or is_at_most(advert.bedrooms, @max_bedrooms))
    and (waived is :kinds or @kinds.is_empty() or @kinds.has(advert.kind))
    and (waived is :limit(:within) or @is_near_enough(advert))
}

pub fn Filters.accepts(self, advert: Advert) -> Bool { @accepts_apart_from(:nothing, advert) }

fn Filters.is_near_enough(self, advert: Advert) -> Bool {
  area = @area else return true
  area.is_within(@within else return true, advert.position())
}

// One advert has to pass every filter, so one agent's price never counts with another's bedrooms.
// Only the features are the whole home's.
pub fn Filters.finds(self, home: Home) -> Bool {
  home.features.has_all(@features) and home.adverts.any(advert => @accepts(advert))
}

pub spec fn homes_found(homes: [Home], filters: Filters) -> Int {
  homes.count(home => filters.finds(home))
}

// The other claims about homes are stated with `finds`, so this says what that means.
pub proof fn finds_the_homes_that_fit(filters: Filters, home: Home) {
  require home.has_listed_features()
  claim filters.finds(home)
    == (lists_features(home.adverts, filters)
      and any advert in home.adverts { fits(advert, filters) })
}

pub proof fn accepts_the_adverts_that_fit(filters: Filters, advert: Advert) {
  claim filters.accepts(advert) == fits(advert, filters)
}

spec fn lists_features(adverts: [Advert], filters: Filters) -> Bool {
  every feature: Feature {
    if filters.features.has(feature) {
      any advert in adverts { advert.features.has(feature) }
    }
  }
}

spec fn fits(advert: Advert, filters: Filters) -> Bool {
  place = Point { x: advert.x, y: advert.y }
  (filters.min_price else 0) <= advert.price <= (filters.max_price else advert.price)
    and (filters.min_bedrooms else 0)
      <= advert.bedrooms
      <= (filters.max_bedrooms else advert.bedrooms)
    and (filters.kinds.has(advert.kind) or every kind: Kind { not filters.kinds.has(kind) })
    and if filters.area is some(area) and filters.within is some(metres) {
      area.reaches(place, metres)
    }
}

// ## Changing one limit

// These are named as the fields of Filters are.
pub type Limit = min_price | max_price | min_bedrooms | max_bedrooms | within

pub fn Filters.value_of(self, limit: Limit) -> Amount? {
  match limit {
    :min_price => @min_price
    :max_price => @max_price
    :min_bedrooms => @min_bedrooms
    :max_bedrooms => @max_bedrooms
    :within => @within
  }
}

// The filters that a house hunter gets by setting one limit. Claims are stated with this.
pub fn Filters.changed(self, limit: Limit, value: Amount?) -> Filters {
  match limit {
    :min_price => Filters { ..self, min_price: value }
    :max_price => Filters { ..self, max_price: value }
    :min_bedrooms => Filters { ..self, min_bedrooms: value }
    :max_bedrooms => Filters { ..self, max_bedrooms: value }
    :within => Filters { ..self, within: value }
  }
}

// A value's *reach* is its place on a scale where more is always looser, even for a minimum.
pub fn Limit.reach(self, value: Amount) -> Int {
  if self is :min_price | :min_bedrooms { -value } else { value }
}

// The least reach of `limit` that finds this home, with the other limits as they are. It's none if
// those keep the home out. Anything over `cap` is given as `cap`, which saves measuring how far
// away a distant home is.
pub inline fn Filters.reach_needed(self, limit: Limit, home: Home, cap: Int) -> Int? {
  claim (result is not none) == @changed(limit, none).finds(home)
  claim if result is some(needed) { needed <= listings.max_amount }
  claim if result is some(needed) and needed < cap {
    Amount.of(needed.abs()) is some(value) and limit.reach(value) == needed
  }

  claim every value: Amount {
    if limit.reach(value) < cap {
      @changed(limit, value).finds(home)
        == (result is some(needed) and needed <= limit.reach(value))
    }
  }

  if not home.features.has_all(@features) { return none }
  var least: Int? = none
  for advert in home.adverts {
    if @accepts_apart_from(:limit(limit), advert) {
      least = @reach_of(limit, advert, least else cap)
    }
  }

  least
}

// Waiving a limit is the same as not setting it.
pub proof fn waiving_clears_the_limit(filters: Filters, limit: Limit, advert: Advert) {
  claim filters.accepts_apart_from(:limit(limit), advert)
    == filters.changed(limit, none).accepts(advert)
}

// The least reach of `limit` that the advert passes, or `cap` if that's less.
fn Filters.reach_of(self, limit: Limit, advert: Advert, cap: Int) -> Int {
  match limit {
    :min_price | :max_price => min(limit.reach(advert.price), cap)
    :min_bedrooms | :max_bedrooms => min(limit.reach(advert.bedrooms), cap)
    :within => {
      area = @area else return min(0, cap)
      if area.least_distance_to(advert.position()) >= cap { return cap }
      min(area.distance_to(advert.position()), cap)
    }
  }
}

// ## Changing the kinds

// The kinds of those of a home's adverts that meet the limits of price, bedrooms and area.
pub fn Filters.kinds_on_offer(self, home: Home) -> Kinds {
  claim every wanted: Kinds {
    (if wanted.is_empty() { not result.is_empty() } else { result.has_any(wanted) })
      == any advert in home.adverts { Filters { ..self, kinds: wanted }.accepts(advert) }
  }

  var kinds = Kinds.empty()
  for advert in home.adverts {
    if @accepts_apart_from(:kinds, advert) { kinds.add(advert.kind) }
  }

  kinds
}
