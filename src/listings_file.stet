// Parses the file of listings, which has one advert on each line.
import json { Json }
import ./area { Coordinate }
import ./listings { Address, Advert, AgentName, Amount, Listings, PropertyNumber, TooManyAdverts }
import ./memory { NoRoom, ReadingBudget }
import ./names { Feature, Features, Kind }

// An advert as a feed gives it, with its kind and features in the feed's own words.
data FeedAdvert is Json {
  property: PropertyNumber,
  agent: AgentName,
  address: Address = "",
  price: Amount,
  bedrooms: Amount,
  x: Coordinate,
  y: Coordinate,
  kind: Text? = none,
  features: List<Text> = [],
}

// The texts are copied, since one that was written with escapes has that much spare room.
fn FeedAdvert.in_our_words(self) -> Advert {
  Advert {
    property: @property,
    agent: copy @agent,
    address: copy @address,
    price: @price,
    bedrooms: @bedrooms,
    x: @x,
    y: @y,
    kind: Kind.from_name(@kind else "") else :other,
    features: Features.from_list(@features.filter_map(it => Feature.from_name(it))),
  }
}

pub data BadAdvert { line_number: Int, cause: json.Error }

BadAdvert is Shown {
  fn text(self) -> LogLine { "line {@line_number}: {@cause}" }
}

// A feed that fails often leaves a file of no bytes, so that isn't taken to mean no homes.
pub data EmptyFile {}

EmptyFile is Shown {
  fn text(self) -> LogLine {
    "the file is empty (if that's intended, put a blank line in it)"
  }
}

// One bad line refuses the whole file, since skipping it would hide a home without a trace.
// It stops before it would take more than `room` bytes of memory.
pub fn parse(file: [u8], room: Size = Size.max_items()) -> Listings
    fails EmptyFile | NoRoom | BadAdvert | TooManyAdverts {
  if file.is_empty() { fail EmptyFile {} }
  count = count_adverts(file)
  var budget = ReadingBudget(room, file, count)

  var adverts = List<Advert>()
  adverts.reserve_exact(count)
  for index, line in file.split('\n') {
    if is_blank(line) { continue }
    budget.check_line(line.size)
    given = json.decode<FeedAdvert>(line) catch cause {
      fail BadAdvert { line_number: index + 1, cause }
    }

    advert = given.in_our_words()
    budget.spend_on_text(advert)
    adverts.push(advert)
  }

  // No answer depends on this order, but a scan's tests of price are far easier to predict in it.
  adverts.sort_by_int(advert => advert.price)
  Listings(adverts)
}

fn count_adverts(file: [u8]) -> Size {
  var count: Size = 0
  for line in file.split('\n') {
    if not is_blank(line) { count += 1 }
  }

  count
}

fn is_blank(line: [u8]) -> Bool { line.trim().is_empty() }
