// The cheapest of the homes that taking a suggestion would add.
import ./filters { Filters }
import ./listings { Home }
import ./matches { Paging, ShownHome }
import ./suggestions { Suggestion }

pub type PreviewSize = Int where 0 <= it <= 5

// A suggestion whose preview is being found. `after` is the search's filters once it's taken, and
// `adds` is a page of the homes that only those find.
pub data Preview { suggestion: Suggestion, after: Filters, adds: List<ShownHome> = [] }

pub fn Preview.new(take suggestion: Suggestion, before: Filters) -> Preview {
  after = suggestion.change.applied_to(before)
  Preview { suggestion, after }
}

// The page is copied, which leaves its spare room behind.
pub fn Preview.finished(self) -> Suggestion {
  Suggestion { ..@suggestion, adds: Box.of(copy @adds) }
}

// Takes in the homes from `start` on. The previews have already seen those before.
pub fn add_homes(
  edit previews: [Preview],
  homes: [Home],
  start: Size,
  before: Filters,
  size: PreviewSize,
) {
  require start <= homes.size
  proved require listings.are_distinct(homes)
  proved require every preview in previews { preview.describes(homes[..start], before, size) }
  claim every i, preview in previews {
    preview.describes(homes, before, size) and preview.has_same_aim((old previews)[i])
  }

  for edit preview in previews { preview.add(homes, start, before, size) }
}

fn Preview.add(edit self, homes: [Home], start: Size, before: Filters, size: PreviewSize) {
  require start <= homes.size
  proved require listings.are_distinct(homes), @describes(homes[..start], before, size)
  claim @describes(homes, before, size) and @has_same_aim(old self)

  // Otherwise a home that only the area keeps out would be measured again for every suggestion.
  is_same_place = have_same_place(before, @after)
  for index in start..homes.size {
    if is_same_place and not may_gain(before, @after, homes[index]) { continue }
    @add_home(homes[index], before, size, proof_only(homes[..index]))
  }
}

fn have_same_place(before: Filters, after: Filters) -> Bool {
  before.within == after.within and before.area == after.area
}

// Whether a change that leaves the place alone might add this home. It measures no distance.
fn may_gain(before: Filters, after: Filters, home: Home) -> Bool {
  claim if have_same_place(before, after) and after.finds(home) and not before.finds(home) {
    result
  }

  not home.features.has_all(before.features) or home.adverts.any(advert => {
    after.accepts_apart_from(:limit(:within), advert)
      and not before.accepts_apart_from(:limit(:within), advert)
  })
}

fn Preview.add_home(
  edit self,
  home: Home,
  before: Filters,
  size: PreviewSize,
  earlier: ProofOnly<List<Home>>,
) {
  proved require @describes(earlier, before, size)
  proved require every advert in home.adverts { advert.property == home.property }
  proved require every other in earlier {
    every advert in other.adverts { advert.property != home.property }
  }

  claim @describes(earlier + [home], before, size) and @has_same_aim(old self)

  advert = matches.cheapest_match(home, @after) else return
  if before.finds(home) { return }
  matches.place_on_page(edit @adds, advert, home.features, Paging { size })
}

// ## What's known of the homes so far

pub spec fn Preview.describes(self, homes: [Home], before: Filters, size: PreviewSize) -> Bool {
  are_first_added(@adds, homes, before, @after, size)
}

pub spec fn Preview.has_same_aim(self, other: Preview) -> Bool {
  identical(@suggestion, other.suggestion) and identical(@after, other.after)
}

// `adds` has the first of the homes that `after` finds and `before` doesn't, shown as a page of
// `after` would show them. It's full if there are enough.
pub spec fn are_first_added(
  adds: [ShownHome],
  homes: [Home],
  before: Filters,
  after: Filters,
  size: PreviewSize,
) -> Bool {
  adds.size <= size
    and matches.is_in_order(adds)
    and (every listed in adds {
      any home in homes {
        not before.finds(home) and matches.shows(listed, home, after)
      }
    })
    and every home in homes {
      every advert in home.adverts {
        if not before.finds(home) and matches.is_cheapest_match(advert, home, after) {
          matches.is_listed_or_later(advert, adds, Paging { size })
        }
      }
    }
}

// A home that's shown is one that I'd get by taking the suggestion, and don't get now.
pub proof fn shows_only_homes_gained(
  adds: [ShownHome],
  homes: [Home],
  before: Filters,
  after: Filters,
  size: PreviewSize,
) {
  require listings.are_distinct(homes), are_first_added(adds, homes, before, after, size)
  claim every listed in adds {
    (any home in homes { home.property == listed.property }) and every home in homes {
      if home.property == listed.property { after.finds(home) and not before.finds(home) }
    }
  }
}

// A home that I'd gain is left out only if the preview is full, and has nothing dearer than any of
// that home's adverts that would match.
pub proof fn passes_over_no_cheaper_home(
  adds: [ShownHome],
  homes: [Home],
  before: Filters,
  after: Filters,
  size: PreviewSize,
  home: Home,
) {
  require are_first_added(adds, homes, before, after, size), listings.are_distinct(homes)
  require homes.has(home), after.finds(home), not before.finds(home)
  require every listed in adds { listed.property != home.property }
  claim adds.size == size
  claim every listed in adds {
    every advert in home.adverts {
      if after.accepts(advert) { listed.price <= advert.price }
    }
  }

  prove matches.cheapest_match(home, after) is some(cheapest)
    and matches.is_listed_or_later(cheapest, adds, Paging { size })
}
