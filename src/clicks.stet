// The search form's tick boxes, and how many homes a click on each of them would find.
import json { Json, RawJson }
import ./filters { Filters, homes_found }
import ./listings { Home }
import ./names { Feature, Features, Kind, Kinds, Name, Names }

// `value` is what's ticked after a click on this name's box. A name of none is the choice "any".
pub data Click<T: Name> { name: T?, value: Names<T>, homes: Size = 0 }

pub data ClickMenus { kinds: List<Click<Kind>> = [], features: List<Click<Feature>> = [] }

// Every click that a search offers, with nothing counted yet.
pub fn ClickMenus.new(filters: Filters) -> ClickMenus {
  claim result.describes([], filters)

  ClickMenus { kinds: menu_for(filters.kinds), features: menu_for(filters.features) }
}

fn menu_for<T: Name>(ticked: Names<T>) -> List<Click<T>> {
  claim is_menu_for(result, ticked) and every click in result { click.homes == 0 }

  menu = T.in_order().map(name => Click<T> { name, value: ticked.toggled(name) })
    + [Click<T> { name: none, value: Names<T>.empty() }]
  copy menu  // A late reader holds thousands of these, and a copy has no spare room.
}

// Takes in the homes from `start` on. It has already counted those before.
pub fn ClickMenus.add(edit self, homes: [Home], start: Size, filters: Filters) {
  require start <= homes.size
  proved require @describes(homes[..start], filters)
  claim @describes(homes, filters)

  offers = offers_of(homes[start..], filters)
  prove every kinds: Kinds {
    every features: Features {
      found_with(homes, filters, kinds, features)
        == found_with(homes[..start], filters, kinds, features)
          + offers.count(offer => offer.meets(kinds, features))
    }
  }

  for edit click in @kinds {
    click.homes += offers.count(offer => offer.meets(click.value, filters.features))
  }

  for edit click in @features {
    click.homes += offers.count(offer => offer.meets(filters.kinds, click.value))
  }
}

// All that the tick boxes ask of a home: the kinds of its adverts that meet the search's other
// filters, and its features.
data Offer { kinds: Kinds, features: Features }

fn Offer.meets(self, kinds: Kinds, features: Features) -> Bool {
  (kinds.is_empty() | @kinds.has_any(kinds)) & @features.has_all(features)
}

// Each home is looked at once, and every click of both menus is then counted from these.
fn offers_of(homes: [Home], filters: Filters) -> List<Offer> {
  claim stands_for(result, homes, filters)

  var offers = List<Offer>()
  offers.reserve(homes.size)
  for at, home in homes {
    invariant stands_for(offers, homes[..at], filters)

    kinds = filters.kinds_on_offer(home)
    if not kinds.is_empty() { offers.push(Offer { kinds, features: home.features }) }
  }

  offers
}

// ## In JSON

pub fn ClickMenus.as_json(self) -> List<RawJson> {
  [menu_as_json("kinds", @kinds), menu_as_json("features", @features)]
}

fn menu_as_json<T: Name + Json>(limit: Str, clicks: [Click<T>]) -> RawJson {
  choices = clicks.map(click => click_as_json(click))
  json.object().text("limit", limit).put("choices", choices).finish_raw()
}

fn click_as_json<T: Name + Json>(click: Click<T>) -> RawJson {
  named = if click.name is some(name) { json.object().put("name", name) } else { json.object() }
  named.put("value", click.value.unless_empty()).int("homes", click.homes).finish_raw()
}

// ## What's known of the homes so far

// Each count is the number of these homes that the search finds after that click.
pub spec fn ClickMenus.describes(self, homes: [Home], filters: Filters) -> Bool {
  is_menu_for(@kinds, filters.kinds)
    and is_menu_for(@features, filters.features)
    and (every click in @kinds {
      click.homes == found_with(homes, filters, click.value, filters.features)
    })
    and every click in @features {
      click.homes == found_with(homes, filters, filters.kinds, click.value)
    }
}

// It has a click for each name, in order, and then "any".
spec fn is_menu_for<T: Name>(clicks: [Click<T>], ticked: Names<T>) -> Bool {
  clicks.size == T.in_order().size + 1
    and (every i, click in clicks { click.name == T.in_order().get(i) and click.follows(ticked) })
    and every name: T {
      any click in clicks { click.name == name and click.value == ticked.toggled(name) }
    }
}

// A click changes its own box and no other, and "any" clears them all.
spec fn Click.follows(self, ticked: Names<T>) -> Bool {
  every box: T {
    @value.has(box) == (@name is some(name) and ticked.has(box) != (box == name))
  }
}

spec fn found_with(homes: [Home], filters: Filters, kinds: Kinds, features: Features) -> Int {
  homes_found(homes, Filters { ..filters, kinds, features })
}

spec fn stands_for(offers: [Offer], homes: [Home], filters: Filters) -> Bool {
  every kinds: Kinds {
    every features: Features {
      offers.count(offer => offer.meets(kinds, features))
        == found_with(homes, filters, kinds, features)
    }
  }
}
