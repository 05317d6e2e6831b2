// The last stage of a call: the smallest change to each limit that would find more homes, and each
// click on a tick box that would.
import json { RawJson }
import ./clicks { ClickMenus }
import ./essentials { Essentials }
import ./filters { Filters, Limit, homes_found }
import ./listings { Amount, Home }
import ./matches { ShownHome }
import ./names { Feature, Features, Kind, Kinds, Name, Names }

// A click has the name of its box, and all that's ticked afterwards.
pub type Change = set_limit(Limit, Amount) | add_kind(Kind, Kinds) | drop_feature(Feature, Features)

// The filters that a house hunter gets by making this change.
pub fn Change.applied_to(self, filters: Filters) -> Filters {
  claim identical(result, @leads_to(filters))

  match self {
    :set_limit(limit, value) => filters.changed(limit, value)
    :add_kind(_, kinds) => Filters { ..filters, kinds }
    :drop_feature(_, features) => Filters { ..filters, features }
  }
}

// The change would find this many `homes` in all. `adds` is its preview, if the search asks for
// one. That's boxed to keep this record small, since a late reader can hold 60,000 of them.
pub data Suggestion { change: Change, homes: Int, adds: Box<List<ShownHome>>? = none }

pub fn Suggestion.homes_listed(self) -> Size {
  if @adds is some(page) { page.value.size } else { 0 }
}

// Nothing reads this back.
pub Suggestion is StandIn {
  fn stand_in(self) -> RawJson {
    object = match @change {
      :set_limit(limit, value) => json.object().text("limit", limit.name).int("value", value)
      :add_kind(kind, kinds) =>
        json.object().text("limit", "kinds").put("name", kind).put("value", kinds)
      :drop_feature(feature, features) => json.object()
        .text("limit", "features")
        .put("name", feature)
        .put("value", features.unless_empty())
    }

    counted = object.int("homes", @homes)
    (if @adds is some(page) { counted.put("adds", page) } else { counted }).finish_raw()
  }

  fn from_stand_in(take _object: RawJson) -> Suggestion? { none }
}

// ## Which changes are allowed

// `within` has a value by default, but it only limits a search that has an area.
fn can_loosen(limit: Limit, filters: Filters, essential: Essentials) -> Bool {
  filters.value_of(limit) is not none
    and not essential.has_limit(limit)
    and (limit is not :within or filters.area is not none)
}

// A search with no kinds takes them all, so adding one would narrow it.
fn can_add(kind: Kind, filters: Filters, essential: Essentials) -> Bool {
  not essential.kinds and not filters.kinds.is_empty() and not filters.kinds.has(kind)
}

fn can_drop(feature: Feature, filters: Filters, essential: Essentials) -> Bool {
  filters.features.has(feature) and not essential.features.has(feature)
}

// The most suggestions that a search could get, whatever the listings are.
pub fn most_for(filters: Filters, essential: Essentials) -> Int {
  claim 0 <= result <= 15

  Limit.all.count(limit => can_loosen(limit, filters, essential))
    + Kind.all.count(kind => can_add(kind, filters, essential))
    + Feature.all.count(feature => can_drop(feature, filters, essential))
}

// ## Finding the ones that help

// The whole list, once the misses have seen every home. The clicks were counted with their menus,
// so they need no scan of their own. `total` is how many homes the search finds as it is.
pub fn conclude(
  misses: [NearMiss],
  menus: ClickMenus,
  total: Size,
  filters: Filters,
  essential: Essentials,
  homes: ProofOnly<List<Home>>,
) -> List<Suggestion> {
  proved require describe(misses, homes, filters, essential), menus.describes(homes, filters)
  proved require total == homes_found(homes, filters)
  claim are_right(result, homes, filters, essential)
  claim every suggestion in result { suggestion.adds is none }

  kinds = Kind.all.filter_map(kind => {
    click = menus.kinds[kind.bit()]
    if not can_add(kind, filters, essential) or click.homes <= total { return none }
    Suggestion { change: :add_kind(kind, click.value), homes: click.homes }
  })

  features = Feature.all.filter_map(feature => {
    click = menus.features[feature.bit()]
    if not can_drop(feature, filters, essential) or click.homes <= total { return none }
    Suggestion { change: :drop_feature(feature, click.value), homes: click.homes }
  })

  limits = misses.filter_map(miss => miss.suggestion())
  prove every it in limits { is_right(it.change, it.homes, homes, filters, essential) }
  prove every it in kinds { is_right(it.change, it.homes, homes, filters, essential) }
  prove every it in features { is_right(it.change, it.homes, homes, filters, essential) }
  prove kinds.size <= Kind.all.count(kind => can_add(kind, filters, essential))
  prove features.size <= Feature.all.count(feature => can_drop(feature, filters, essential))
  prove has_every_limit(limits, homes, filters, essential)
  prove has_every_kind(kinds, homes, filters, essential)
  prove has_every_feature(features, homes, filters, essential)

  all = limits + kinds + features
  copy all  // A late reader holds thousands of these, and a copy has no spare room.
}

// Looks for the homes that one limit only just keeps out. `value` is the smallest change so far,
// and `gained` is how many homes it adds to those that are `matching` already.
pub type NearMiss {
  limit: Limit,
  current: Amount,
  matching: Size = 0,
  value: Amount? = none,
  gained: Size = 0,
}

// One for each limit that's set and may be loosened, with no homes looked at yet.
pub fn near_misses_for(filters: Filters, essential: Essentials) -> List<NearMiss> {
  claim describe(result, [], filters, essential)

  Limit.all.filter_map(limit => {
    if not can_loosen(limit, filters, essential) { return none }
    NearMiss { limit, current: try filters.value_of(limit) }
  })
}

// Takes in the homes from `start` on. The misses have already seen those before.
pub fn add_homes(edit misses: [NearMiss], homes: [Home], start: Size, filters: Filters) {
  require start <= homes.size
  proved require every miss in misses { miss.describes(homes[..start], filters) }
  claim every i, miss in misses {
    miss.describes(homes, filters) and miss.limit == (old misses)[i].limit
  }

  for edit miss in misses { miss.add(homes, start, filters) }
}

// A limit gets no suggestion if no change to it alone finds another home.
fn NearMiss.suggestion(self) -> Suggestion? {
  Suggestion { change: :set_limit(@limit, try @value), homes: @matching + @gained }
}

fn NearMiss.add(edit self, homes: [Home], start: Size, filters: Filters) {
  require start <= homes.size
  proved require @describes(homes[..start], filters)
  claim @describes(homes, filters) and @limit == old @limit

  for index in start..homes.size { @add_home(homes[index], filters, proof_only(homes[..index])) }
}

fn NearMiss.add_home(edit self, home: Home, filters: Filters, earlier: ProofOnly<List<Home>>) {
  proved require @describes(earlier, filters)
  claim @describes(earlier + [home], filters) and @limit == old @limit

  nearest = if @value is some(value) { @limit.reach(value) } else { listings.max_amount }
  needed = filters.reach_needed(@limit, home, nearest + 1) else return
  if needed > nearest { return }
  if needed <= @limit.reach(@current) {
    @matching += 1
  } else if needed == nearest and @value is not none {
    @gained += 1
  } else {
    @value = needed.abs()
    @gained = 1
  }
}

// ## What's known of the homes so far

pub spec fn describe(
  misses: [NearMiss],
  homes: [Home],
  filters: Filters,
  essential: Essentials,
) -> Bool {
  misses.size <= Limit.all.count(limit => can_loosen(limit, filters, essential))
    and (every miss in misses {
      miss.describes(homes, filters) and not essential.has_limit(miss.limit)
    })
    and every limit: Limit {
      essential.has_limit(limit)
        or filters.value_of(limit) is none
        or (limit is :within and filters.area is none)
        or any miss in misses { miss.limit == limit }
    }
}

spec fn NearMiss.describes(self, homes: [Home], filters: Filters) -> Bool {
  filters.value_of(@limit) == @current
    and @matching == homes_found(homes, filters)
    and if @value is some(value) {
      @limit.reach(value) > @limit.reach(@current)
        and @gained > 0
        and @matching + @gained == homes_found(homes, filters.changed(@limit, value))
        and nothing_smaller_helps(homes, filters, @limit, value)
    } else {
      gains_nothing(homes, filters, filters.changed(@limit, none))
    }
}

spec fn nothing_smaller_helps(
  homes: [Home],
  filters: Filters,
  limit: Limit,
  value: Amount,
) -> Bool {
  every other: Amount {
    if limit.reach(other) < limit.reach(value) {
      gains_nothing(homes, filters, filters.changed(limit, other))
    }
  }
}

spec fn gains_nothing(homes: [Home], before: Filters, after: Filters) -> Bool {
  every home in homes {
    if after.finds(home) { before.finds(home) }
  }
}

// ## What the suggestions have to be

pub spec fn are_right(
  found: [Suggestion],
  homes: [Home],
  filters: Filters,
  essential: Essentials,
) -> Bool {
  found.size <= most_for(filters, essential)
    and (every it in found { is_right(it.change, it.homes, homes, filters, essential) })
    and has_every_limit(found, homes, filters, essential)
    and has_every_kind(found, homes, filters, essential)
    and has_every_feature(found, homes, filters, essential)
}

pub proof fn adds_make_no_difference(
  found: [Suggestion],
  shown: [Suggestion],
  homes: [Home],
  filters: Filters,
  essential: Essentials,
) {
  require are_right(found, homes, filters, essential), shown.size == found.size
  require every i, it in found { it.change == shown[i].change and it.homes == shown[i].homes }
  claim are_right(shown, homes, filters, essential)
}

// The change finds `count` homes, which is more than before. It's as small as it can be, and leaves
// everything that's essential as it was.
spec fn is_right(
  change: Change,
  count: Int,
  homes: [Home],
  filters: Filters,
  essential: Essentials,
) -> Bool {
  homes_found(homes, filters) < count == homes_found(homes, change.leads_to(filters))
    and keeps_essentials(filters, change.leads_to(filters), essential)
    and match change {
      :set_limit(limit, value) => nothing_smaller_helps(homes, filters, limit, value)
      :add_kind(kind, kinds) =>
        may_add(kind, filters, essential) and differ_only_in(kind, filters.kinds, kinds)
      :drop_feature(feature, features) => may_drop(feature, filters, essential)
        and differ_only_in(feature, filters.features, features)
    }
}

// Each limit and each click that could help is there, unless it's for something essential.
spec fn has_every_limit(
  found: [Suggestion],
  homes: [Home],
  filters: Filters,
  essential: Essentials,
) -> Bool {
  every limit: Limit {
    not keeps_essentials(filters, filters.changed(limit, none), essential)
      or gains_nothing(homes, filters, filters.changed(limit, none))
      or any it in found { it.change is :set_limit(named, _) and named == limit }
  }
}

spec fn has_every_kind(
  found: [Suggestion],
  homes: [Home],
  filters: Filters,
  essential: Essentials,
) -> Bool {
  every kind: Kind {
    kinds = filters.kinds.toggled(kind)
    not may_add(kind, filters, essential)
      or homes_found(homes, Filters { ..filters, kinds }) <= homes_found(homes, filters)
      or any it in found { it.change is :add_kind(named, _) and named == kind }
  }
}

spec fn has_every_feature(
  found: [Suggestion],
  homes: [Home],
  filters: Filters,
  essential: Essentials,
) -> Bool {
  every feature: Feature {
    features = filters.features.toggled(feature)
    not may_drop(feature, filters, essential)
      or homes_found(homes, Filters { ..filters, features }) <= homes_found(homes, filters)
      or any it in found { it.change is :drop_feature(named, _) and named == feature }
  }
}

pub spec fn Change.leads_to(self, filters: Filters) -> Filters {
  match self {
    :set_limit(limit, value) => filters.changed(limit, value)
    :add_kind(_, kinds) => Filters { ..filters, kinds }
    :drop_feature(_, features) => Filters { ..filters, features }
  }
}

// This goes by what a change does to the filters, and not by `has_limit`.
spec fn keeps_essentials(before: Filters, after: Filters, essential: Essentials) -> Bool {
  keeps_price = after.min_price == before.min_price and after.max_price == before.max_price
  keeps_bedrooms =
    after.min_bedrooms == before.min_bedrooms and after.max_bedrooms == before.max_bedrooms
  keeps_area = after.area == before.area and after.within == before.within
  (keeps_price or not essential.price)
    and (keeps_bedrooms or not essential.bedrooms)
    and (keeps_area or not essential.area)
    and (after.kinds == before.kinds or not essential.kinds)
    and every feature: Feature {
      after.features.has(feature) == before.features.has(feature)
        or not essential.features.has(feature)
    }
}

spec fn differ_only_in<T: Name>(name: T, before: Names<T>, after: Names<T>) -> Bool {
  every box: T { after.has(box) == (before.has(box) != (box == name)) }
}

spec fn may_add(kind: Kind, filters: Filters, essential: Essentials) -> Bool {
  not filters.kinds.is_empty() and not filters.kinds.has(kind) and not essential.kinds
}

spec fn may_drop(feature: Feature, filters: Filters, essential: Essentials) -> Bool {
  filters.features.has(feature) and not essential.features.has(feature)
}
