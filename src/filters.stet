// What a house hunter asks for, and which homes that finds.
import ./area { Area }
import ./listings { Advert, Amount, Home }

// Each limit includes its own value, and none means that there's no limit.
pub data Filters {
  min_price: Amount? = none,
  max_price: Amount? = none,
  min_bedrooms: Amount? = none,
  max_bedrooms: Amount? = none,
  area: Area? = none,
  within: Amount? = 0,  // how many metres outside the area a home may be
}

fn is_at_least(amount: Int, least: Amount?) -> Bool {
  if least is some(value) { amount >= value } else { true }
}

fn is_at_most(amount: Int, most: Amount?) -> Bool {
  if most is some(value) { amount <= value } else { true }
}

pub fn Filters.accepts(self, advert: Advert) -> Bool {
  is_at_least(advert.price, @min_price)
    and is_at_most(advert.price, @max_price)
    and is_at_least(advert.bedrooms, @min_bedrooms)
    and is_at_most(advert.bedrooms, @max_bedrooms)
    and @is_near_enough(advert)
}

fn Filters.is_near_enough(self, advert: Advert) -> Bool {
  area = @area else return true
  area.is_within(@within else return true, advert.position())
}

// One advert has to pass every filter, so one agent's price never counts with another's bedrooms.
pub fn Filters.finds(self, home: Home) -> Bool { home.adverts.any(advert => @accepts(advert)) }
