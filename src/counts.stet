// The second stage of a call: how many homes each choice on the search form would find.
import json { Json, RawJson }
import ./clicks { ClickMenus }
import ./filters { Filters, Limit }
import ./listings { Amount, Home }

const prices: List<Amount> = [
  50_000, 100_000, 150_000, 200_000, 250_000, 300_000, 350_000, 400_000, 450_000, 500_000,
  600_000, 700_000, 800_000, 900_000, 1_000_000, 1_500_000, 2_000_000, 3_000_000, 5_000_000,
]

const bedrooms: List<Amount> = [0, 1, 2, 3, 4, 5, 6]
const margins: List<Amount> = [0, 500, 1_000, 2_000, 5_000, 10_000, 20_000]

// A value of none is the choice "any".
pub data Choice { value: Amount?, homes: Size }
pub Choice is Json { writes_null = true }

// A count for each of a limit's values, and then one for "any". It doesn't hold the values, since a
// client that reads late can hold thousands of menus.
pub data Menu { limit: Limit, homes: List<Size> }

fn values_of(limit: Limit) -> [Amount] {
  match limit {
    :min_price | :max_price => prices
    :min_bedrooms | :max_bedrooms => bedrooms
    :within => margins
  }
}

fn Menu.choices(self) -> List<Choice> {
  claim result.size == @homes.size and every i, choice in result {
    choice.value == values_of(@limit).get(i) and choice.homes == @homes[i]
  }

  List.filled_by(@homes.size, i => Choice { value: values_of(@limit).get(i), homes: @homes[i] })
}

fn Menu.as_json(self) -> RawJson {
  json.object().text("limit", @limit.name).put("choices", @choices()).finish_raw()
}

pub data Counts { menus: List<Menu>, clicks: ClickMenus }

// In JSON, the tick boxes' menus follow the others in one list. Nothing reads that back.
pub Counts is StandIn {
  fn stand_in(self) -> List<RawJson> { @menus.map(menu => menu.as_json()) + @clicks.as_json() }

  fn from_stand_in(take _menus: List<RawJson>) -> Counts? { none }
}

// The choices for a search, with nothing counted yet.
pub fn Counts.new(filters: Filters) -> Counts {
  claim result.describes([], filters)

  Counts { menus: menus_for(filters), clicks: ClickMenus(filters) }
}

fn menus_for(filters: Filters) -> List<Menu> {
  claim describe(result, [], filters)

  var menus: List<Menu> = [
    Menu(:min_price),
    Menu(:max_price),
    Menu(:min_bedrooms),
    Menu(:max_bedrooms),
  ]
  if filters.area is not none { menus.push(Menu(:within)) }
  menus
}

fn Menu.new(limit: Limit) -> Menu {
  Menu { limit, homes: List.filled(values_of(limit).size + 1, 0) }
}

// Takes in the homes from `start` on. It has already counted those before.
pub fn Counts.add(edit self, homes: [Home], start: Size, filters: Filters) {
  require start <= homes.size
  proved require @describes(homes[..start], filters)
  claim @describes(homes, filters)

  for edit menu in @menus { menu.add(homes, start, filters) }

  @clicks.add(homes, start, filters)
}

fn Menu.add(edit self, homes: [Home], start: Size, filters: Filters) {
  require start <= homes.size
  proved require @describes(homes[..start], filters)
  claim @describes(homes, filters)
  claim @limit == old @limit and @homes.size == old @homes.size

  limit = @limit
  needs = reaches_needed(homes[start..], filters, limit, reach_past_values(limit))
  for i, edit count in @homes {
    found = match values_of(limit).get(i) {
      some(value) => needs.count(needed => needed <= limit.reach(value))
      none => needs.size
    }

    count += found
  }
}

pub spec fn Counts.describes(self, homes: [Home], filters: Filters) -> Bool {
  describe(@menus, homes, filters) and @clicks.describes(homes, filters)
}

// There's one menu for each limit, in order, except that `within`, the last, needs an area.
spec fn describe(menus: [Menu], homes: [Home], filters: Filters) -> Bool {
  menus.size == (if filters.area is none { 4 } else { 5 }) and every i, menu in menus {
    Int(menu.limit) == i and menu.is_complete() and menu.describes(homes, filters)
  }
}

// It offers each of its limit's values, and then "any".
spec fn Menu.is_complete(self) -> Bool {
  values = match @limit {
    :min_price | :max_price => prices
    :min_bedrooms | :max_bedrooms => bedrooms
    :within => margins
  }

  @choices().size == values.size + 1
    and every i, choice in @choices() { choice.value == values.get(i) }
}

// Each count is the number of these homes that a search with that choice finds.
spec fn Menu.describes(self, homes: [Home], filters: Filters) -> Bool {
  every i, count in @homes {
    count == homes.count(home => filters.changed(@limit, values_of(@limit).get(i)).finds(home))
  }
}

// Each home is measured once, and every choice of the limit is then counted from these.
fn reaches_needed(homes: [Home], filters: Filters, limit: Limit, cap: Int) -> List<Int> {
  claim stands_for(result, homes, filters, limit, cap)

  var needs = List<Int>()
  needs.reserve(homes.size)
  for home in homes {
    if filters.reach_needed(limit, home, cap) is some(needed) { needs.push(needed) }
  }

  needs
}

spec fn stands_for(needs: [Int], homes: [Home], filters: Filters, limit: Limit, cap: Int) -> Bool {
  needs.size == homes.count(home => filters.changed(limit, none).finds(home))
    and every value: Amount {
      if limit.reach(value) < cap {
        needs.count(needed => needed <= limit.reach(value))
          == homes.count(home => filters.changed(limit, value).finds(home))
      }
    }
}

fn reach_past_values(limit: Limit) -> Int {
  claim every value in values_of(limit) { limit.reach(value) < result }

  var past = 0
  for value in values_of(limit) { past = max(past, limit.reach(value) + 1) }

  past
}
