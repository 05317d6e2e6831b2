// The last stage of a call: the smallest change to each limit that would find more homes.
import ./filters { Filter, Filters, Limit }
import ./listings { Amount, Home }

// Setting `limit` to `value` would find this many homes in all.
pub data Suggestion { limit: Limit, value: Amount, homes: Size }

// Looks for the homes that one limit only just keeps out. `value` is the smallest change so far,
// and `gained` is how many homes it adds to those that are `matching` already.
pub type NearMiss {
  pub readonly limit: Limit,
  current: Amount,
  matching: Size = 0,
  value: Amount? = none,
  gained: Size = 0,
}

// One for each limit that's set and may be loosened, with no homes looked at yet.
pub fn near_misses_for(filters: Filters, essential: [Filter]) -> List<NearMiss> {
  claim every miss in result {
    miss.describes([], filters) and not essential.has(miss.limit.filter)
  }

  var misses = List<NearMiss>()
  for limit in Limit.all {
    if essential.has(limit.filter) { continue }
    misses.push(NearMiss { limit, current: filters.value_of(limit) else continue })
  }

  misses
}

// Takes in the homes from `start` on. It has already seen those before.
pub fn NearMiss.add(edit self, homes: [Home], start: Size, filters: Filters) {
  require start <= homes.size
  proved require @describes(homes[..start], filters)
  claim @describes(homes, filters) and @limit == old @limit

  for index in start..homes.size {
    invariant @describes(homes[..index], filters) and @limit == old @limit

    @add_home(homes[index], filters, proof_only(homes[..index]))
  }
}

fn NearMiss.add_home(edit self, home: Home, filters: Filters, earlier: ProofOnly<List<Home>>) {
  proved require @describes(earlier, filters)
  claim @describes(earlier + [home], filters) and @limit == old @limit

  nearest = if @value is some(value) { @limit.reach(value) } else { listings.max_amount }
  needed = filters.reach_needed(@limit, home, nearest + 1) else return
  if needed > nearest { return }
  if needed <= @limit.reach(@current) {
    @matching += 1
  } else if needed == nearest and @value is not none {
    @gained += 1
  } else {
    @value = needed.abs()
    @gained = 1
  }
}

// It's none if no change to this limit alone finds another home.
pub fn NearMiss.suggestion(self) -> Suggestion? {
  Suggestion { limit: @limit, value: try @value, homes: @matching + @gained }
}

pub spec fn NearMiss.describes(self, homes: [Home], filters: Filters) -> Bool {
  filters.value_of(@limit) == @current
    and @matching == homes.count(home => filters.finds(home))
    and if @value is some(value) {
      @limit.reach(value) > @limit.reach(@current)
        and @gained > 0
        and @matching + @gained == homes.count(home => filters.changed(@limit, value).finds(home))
        and nothing_smaller_helps(homes, filters, @limit, value)
    } else {
      gains_nothing(homes, filters, filters.changed(@limit, none))
    }
}

pub spec fn nothing_smaller_helps(
  homes: [Home],
  filters: Filters,
  limit: Limit,
  value: Amount,
) -> Bool {
  every other: Amount {
    if limit.reach(other) < limit.reach(value) {
      gains_nothing(homes, filters, filters.changed(limit, other))
    }
  }
}

pub spec fn gains_nothing(homes: [Home], before: Filters, after: Filters) -> Bool {
  every home in homes {
    if after.finds(home) { before.finds(home) }
  }
}
