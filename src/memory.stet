// How the memory limit is shared between connections and listings, and so whether a file fits.
// Sizes are in bytes. README.md gives the same figures, and the scripts test/memory_* try them.
import runtime
import ./listings { Advert, Listings }

// ## The shares

// Once this much of the limit is in use, the runtime stops any task that grows, and that may be a
// connection.
const usable_percent = 75

// The listener gives connections half of the limit, so this lets one in for each 64 MB.
pub const per_connection = 32 << 20

// A late reader can hold 25 MB of its 64. That's 14 MB of pages and previews, which its outbox
// limits, 7 MB of counts and suggestions for a full schedule, and 4 MB of unread input.
const late_readers_percent = 40

const for_open_calls = 12 << 20  // a full schedule, with the largest outlines

// It's as good as unlimited if it isn't known.
fn limit() -> Size {
  Size.of(runtime.read(:memory_limit) else Size.max_items()) else panic("a limit is a size")
}

// All the listings share what searches leave: those being served, those that open calls still
// hold, and those being read. Well below 64 MB that would be nothing, so they always get an eighth.
fn for_listings() -> Size {
  max(limit() / 100 * (usable_percent - late_readers_percent) - for_open_calls, limit() / 8)
}

// Nobody has connected yet, so only the listings have to fit, and not the reading of them. They may
// always have a quarter, since a connection that then finds memory short reads ahead less.
pub fn for_first_listings() -> Size { max(for_listings(), limit() / 4) }

// ## What listings take

const per_advert = 170  // apart from its text, and with its share of a Home

// The allocator may round a text up by a quarter.
fn for_text_of(advert: Advert) -> Int { (advert.agent.size + advert.address.size) * 5 / 4 }

// About the most that they take.
pub fn taken_by(market: Listings) -> Size {
  var taken: Size = 0
  for home in market.homes {
    for advert in home.adverts {
      taken = Size.of(taken + per_advert + for_text_of(advert)) else panic("they're in memory")
    }
  }

  taken
}

// ## The room for a reload

// What's taken by the listings that are being served, and by replaced ones that calls may hold.
pub type Ledger { served: Size, replaced: Size = 0 }

pub fn Ledger.new(served: Size) -> Ledger { Ledger { served } }

pub fn Ledger.room(self) -> Size { max(for_listings() - @served - @replaced, 0) }

pub fn Ledger.has_replaced(self) -> Bool { @replaced > 0 }

pub fn Ledger.replace_served(edit self, taken: Size) {
  @replaced = Size.of(@replaced + @served) else panic("they're in memory")
  @served = taken
}

pub fn Ledger.release_replaced(edit self) { @replaced = 0 }

// ## What reading a file takes

const copies_while_read = 2  // of the listings, since they're copied when they're frozen
const per_line_byte = 32     // while the line is decoded

pub data NoRoom {}

// What's left of the room while a file is parsed. The room has to hold the file, the copies of its
// listings, and the line that's being decoded.
pub type ReadingBudget { left: Size }

pub fn ReadingBudget.new(room: Size, file: [u8], adverts: Size) -> ReadingBudget fails NoRoom {
  require adverts <= file.size + 1

  left = Size.of(room - file.size - copies_while_read * per_advert * adverts) else fail NoRoom {}
  ReadingBudget { left }
}

pub fn ReadingBudget.check_line(self, size: Size) fails NoRoom {
  if size * per_line_byte > @left { fail NoRoom {} }
}

pub fn ReadingBudget.spend_on_text(edit self, advert: Advert) fails NoRoom {
  @left = Size.of(@left - copies_while_read * for_text_of(advert)) else fail NoRoom {}
}
