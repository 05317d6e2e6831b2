// The last stage of a call: the smallest change to each limit that would find more homes, and each
// click on a tick box that would.
import json { Json, RawJson }
import ./clicks { Clicks, found_with }
import ./essentials { Essentials }
import ./filters { Filters, Limit }
import ./listings { Advert, Amount, Home }
import ./names { Feature, Kind }

// Setting `limit` to `value` would find this many homes in all.
pub data Suggestion { limit: Limit, value: Amount, homes: Int }

// If the search asks for previews, `adds` has one for each suggestion, in the order of `taken`.
pub data Suggestions { changes: List<Suggestion>, clicks: Clicks, adds: List<List<Advert>> = [] }

pub fn Suggestions.count(self) -> Int { @changes.size + @clicks.kinds.size + @clicks.features.size }

// The filters that a house hunter gets by taking each suggestion.
pub fn Suggestions.taken(self, filters: Filters) -> List<Filters> {
  claim result.size == @count()
  claim every i, after in result { identical(@leads_to(i, filters), some(after)) }

  @changes.map(change => filters.changed(change.limit, change.value))
    + @clicks.kinds.map(click => Filters { ..filters, kinds: click.value })
    + @clicks.features.map(click => Filters { ..filters, features: click.value })
}

// The filters after taking the suggestion that's at this place in the reply.
pub spec fn Suggestions.leads_to(self, index: Int, filters: Filters) -> Filters? {
  if @changes.get(index) is some(change) { return filters.changed(change.limit, change.value) }
  among_clicks = index - @changes.size
  if @clicks.kinds.get(among_clicks) is some(click) {
    return Filters { ..filters, kinds: click.value }
  }

  Filters {
    ..filters,
    features: (try @clicks.features.get(among_clicks - @clicks.kinds.size)).value,
  }
}

// In JSON, the clicks follow the other changes in one list. Nothing reads that back.
pub Suggestions is StandIn {
  fn stand_in(self) -> List<RawJson> {
    objects = @changes.map(change => change.as_json()) + @clicks.suggestions_as_json()
    var list = List<RawJson>()
    for index, object in take objects {
      whole = if @adds.get(index) is some(homes) { object.put("adds", homes) } else { object }
      list.push(whole.finish_raw())
    }

    list
  }

  fn from_stand_in(take _suggestions: List<RawJson>) -> Suggestions? { none }
}

fn Suggestion.as_json(self) -> json.Writer {
  json.object().text("limit", @limit.name).int("value", @value).int("homes", @homes)
}

// Picks the clicks to suggest from those that have been counted, so they need no scan of their own.
// `total` is how many homes the search finds as it is.
pub fn helpful_clicks(
  counted: Clicks,
  total: Size,
  filters: Filters,
  essential: Essentials,
) -> Clicks {
  claim every homes: List<Home> {
    if counted.describes(homes, filters) and total == homes.count(home => filters.finds(home)) {
      are_the_helpful_clicks(result, homes, filters, essential)
    }
  }

  claim if counted.has_menus_for(filters) {
    result.kinds.size + result.features.size <= most_clicks(filters, essential)
  }

  may_add_kinds = not filters.kinds.is_empty() and not essential.kinds
  kinds = counted.kinds.filter(click => {
    kind = click.name else return false
    may_add_kinds and not filters.kinds.has(kind) and click.homes > total
  })

  features = counted.features.filter(click => {
    feature = click.name else return false
    filters.features.has(feature) and not essential.features.has(feature) and click.homes > total
  })

  proof if counted.has_menus_for(filters) {
    clicks.picks_at_most(
      counted.kinds,
      Kind.all,
      click => click.name is some(kind)
        and may_add_kinds
        and not filters.kinds.has(kind)
        and click.homes > total,
      kind => may_add_kinds and not filters.kinds.has(kind),
    )
    clicks.picks_at_most(
      counted.features,
      Feature.all,
      click => click.name is some(it)
        and filters.features.has(it)
        and not essential.features.has(it)
        and click.homes > total,
      it => filters.features.has(it) and not essential.features.has(it),
    )
  }

  Clicks { kinds, features }
}

// Looks for the homes that one limit only just keeps out. `value` is the smallest change so far,
// and `gained` is how many homes it adds to those that are `matching` already.
pub type NearMiss {
  limit: Limit,
  current: Amount,
  matching: Size = 0,
  value: Amount? = none,
  gained: Size = 0,
}

// One for each limit that's set and may be loosened, with no homes looked at yet.
pub fn near_misses_for(filters: Filters, essential: Essentials) -> List<NearMiss> {
  claim describe(result, [], filters, essential)
  claim result.size <= most_changes(filters, essential)

  Limit.all.filter_map(limit => {
    if not can_loosen(limit, filters, essential) { return none }
    NearMiss { limit, current: try filters.value_of(limit) }
  })
}

// `within` has a value by default, but it only limits a search that has an area.
fn can_loosen(limit: Limit, filters: Filters, essential: Essentials) -> Bool {
  filters.value_of(limit) is not none
    and not essential.has_limit(limit)
    and (limit is not :within or filters.area is not none)
}

// The most suggestions that a search could get, whatever the listings are.
pub fn most_for(filters: Filters, essential: Essentials) -> Int {
  claim 0 <= result <= 15

  most_changes(filters, essential) + most_clicks(filters, essential)
}

pub fn most_changes(filters: Filters, essential: Essentials) -> Int {
  Limit.all.count(limit => can_loosen(limit, filters, essential))
}

pub fn most_clicks(filters: Filters, essential: Essentials) -> Int {
  may_add_kinds = not filters.kinds.is_empty() and not essential.kinds
  Kind.all.count(kind => may_add_kinds and not filters.kinds.has(kind))
    + Feature.all.count(it => filters.features.has(it) and not essential.features.has(it))
}

// Takes in the homes from `start` on. The misses have already seen those before.
pub fn add_homes(edit misses: [NearMiss], homes: [Home], start: Size, filters: Filters) {
  require start <= homes.size
  proved require every miss in misses { miss.describes(homes[..start], filters) }
  claim every i, miss in misses {
    miss.describes(homes, filters) and miss.limit == (old misses)[i].limit
  }

  for edit miss in misses { miss.add(homes, start, filters) }
}

// A limit gets no suggestion if no change to it alone finds another home.
pub fn conclude(misses: [NearMiss]) -> List<Suggestion> {
  misses.filter_map(miss => Suggestion {
    limit: miss.limit,
    value: try miss.value,
    homes: miss.matching + miss.gained,
  })
}

fn NearMiss.add(edit self, homes: [Home], start: Size, filters: Filters) {
  require start <= homes.size
  proved require @describes(homes[..start], filters)
  claim @describes(homes, filters) and @limit == old @limit

  for index in start..homes.size { @add_home(homes[index], filters, proof_only(homes[..index])) }
}

fn NearMiss.add_home(edit self, home: Home, filters: Filters, earlier: ProofOnly<List<Home>>) {
  proved require @describes(earlier, filters)
  claim @describes(earlier + [home], filters) and @limit == old @limit

  nearest = if @value is some(value) { @limit.reach(value) } else { listings.max_amount }
  needed = filters.reach_needed(@limit, home, nearest + 1) else return
  if needed > nearest { return }
  if needed <= @limit.reach(@current) {
    @matching += 1
  } else if needed == nearest and @value is not none {
    @gained += 1
  } else {
    @value = needed.abs()
    @gained = 1
  }
}

// ## What's known of the homes so far

pub spec fn describe(
  misses: [NearMiss],
  homes: [Home],
  filters: Filters,
  essential: Essentials,
) -> Bool {
  (every miss in misses {
    miss.describes(homes, filters) and not essential.has_limit(miss.limit)
  })
    and every limit: Limit {
      essential.has_limit(limit)
        or filters.value_of(limit) is none
        or (limit is :within and filters.area is none)
        or any miss in misses { miss.limit == limit }
    }
}

spec fn NearMiss.describes(self, homes: [Home], filters: Filters) -> Bool {
  filters.value_of(@limit) == @current
    and @matching == homes.count(home => filters.finds(home))
    and if @value is some(value) {
      @limit.reach(value) > @limit.reach(@current)
        and @gained > 0
        and @matching + @gained == homes.count(home => filters.changed(@limit, value).finds(home))
        and nothing_smaller_helps(homes, filters, @limit, value)
    } else {
      gains_nothing(homes, filters, filters.changed(@limit, none))
    }
}

pub spec fn nothing_smaller_helps(
  homes: [Home],
  filters: Filters,
  limit: Limit,
  value: Amount,
) -> Bool {
  every other: Amount {
    if limit.reach(other) < limit.reach(value) {
      gains_nothing(homes, filters, filters.changed(limit, other))
    }
  }
}

pub spec fn gains_nothing(homes: [Home], before: Filters, after: Filters) -> Bool {
  every home in homes {
    if after.finds(home) { before.finds(home) }
  }
}

// Each click adds one kind or drops one feature, and finds as many homes as it says, which is more
// than before. Every such click is there, unless it's for something essential.
pub spec fn are_the_helpful_clicks(
  suggested: Clicks,
  homes: [Home],
  filters: Filters,
  essential: Essentials,
) -> Bool {
  total = homes.count(home => filters.finds(home))
  (every click in suggested.kinds {
    click.name is some(kind)
      and may_add(kind, filters, essential)
      and click.follows(filters.kinds)
      and total < click.homes == found_with(homes, filters, click.value, filters.features)
  })
    and (every click in suggested.features {
      click.name is some(feature)
        and may_drop(feature, filters, essential)
        and click.follows(filters.features)
        and total < click.homes == found_with(homes, filters, filters.kinds, click.value)
    })
    and (every kind: Kind {
      not may_add(kind, filters, essential)
        or found_with(homes, filters, filters.kinds.toggled(kind), filters.features) <= total
        or any click in suggested.kinds { click.name == kind }
    })
    and every feature: Feature {
      not may_drop(feature, filters, essential)
        or found_with(homes, filters, filters.kinds, filters.features.toggled(feature)) <= total
        or any click in suggested.features { click.name == feature }
    }
}

spec fn may_add(kind: Kind, filters: Filters, essential: Essentials) -> Bool {
  not filters.kinds.is_empty() and not filters.kinds.has(kind) and not essential.kinds
}

spec fn may_drop(feature: Feature, filters: Filters, essential: Essentials) -> Bool {
  filters.features.has(feature) and not essential.features.has(feature)
}
