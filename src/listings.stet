// The homes on the market, as read from a file with one advert on each line.
import json { Json }
import ./area { Coordinate, Point }

// The largest whole number that JavaScript reads exactly.
pub const max_amount = (1 << 53) - 1

// A price, a number of bedrooms or a distance.
pub type Amount = Int where 0 <= it <= max_amount
pub type PropertyNumber = Int where 0 <= it <= max_amount
pub type AgentName = Text where 1 <= it.size <= 100
pub type Address = Text where it.size <= 300

pub data Advert {
  property: PropertyNumber,
  agent: AgentName,
  address: Address = "",
  price: Amount,
  bedrooms: Amount,
  x: Coordinate,
  y: Coordinate,
}

pub Advert is Json

pub fn Advert.position(self) -> Point { Point { x: @x, y: @y } }

pub data Home { property: PropertyNumber, adverts: List<Advert> }

pub type Listings { pub readonly homes: List<Home> }
  // No property number belongs to two homes, so counting homes counts each property once.
  claim are_distinct(@homes)

pub spec fn are_distinct(homes: [Home]) -> Bool {
  every i, home in homes {
    (every j in 0..i { homes[j].property != home.property })
      and every advert in home.adverts { advert.property == home.property }
  }
}

pub fn Listings.new(adverts: [Advert]) -> Listings {
  // Each home has exactly the adverts with its number, and no advert is left without a home.
  claim every home in result.homes {
    home.adverts == adverts.filter(advert => advert.property == home.property)
  }

  claim every advert in adverts { result.homes.any(home => home.property == advert.property) }

  groups = adverts.group_by(advert => advert.property)
  Listings { homes: groups.map((property, group) => Home { property, adverts: group }) }
}

pub data BadAdvert { line_number: Int, cause: json.Error }

BadAdvert is Shown {
  fn text(self) -> LogLine { "line {@line_number}: {@cause}" }
}

// One bad line refuses the whole file, since skipping it would hide a home without a trace.
pub fn parse(file: [u8]) -> Listings fails BadAdvert {
  var adverts = List<Advert>()
  for index, line in file.split('\n').list() {
    if line.trim().is_empty() { continue }
    advert = json.decode<Advert>(line) catch cause {
      fail BadAdvert { line_number: index + 1, cause }
    }

    adverts.push(advert)
  }

  // No answer depends on this order, but a scan's tests of price are far easier to predict in it.
  adverts.sort_by_int(advert => advert.price)
  Listings(adverts)
}
