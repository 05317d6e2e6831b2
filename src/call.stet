// One search on its way through the stages. It goes through the homes a slice at a time, so it can
// be set aside for more urgent work, and it keeps the listings that it began with.
import ./clicks { ClickMenus }
import ./counts { Counts }
import ./essentials { Essentials }
import ./filters { Filters, homes_found }
import ./listings { Home, Listings }
import ./matches { Matches, PageSize, Paging }
import ./previews { Preview, PreviewSize }
import ./suggestions { NearMiss, Suggestion }

const enough_matches = 5  // A search that finds fewer homes than this gets suggestions.

pub data Search {
  filters: Filters = Filters {},
  essential: Essentials = Essentials {},
  paging: Paging = Paging { size: 20 },
  preview: PreviewSize = 0,  // how many homes to show with each suggestion
}

// The most homes that a call's replies can list.
pub data Room { page: PageSize, previews: Int where 0 <= it <= 75 }

pub fn Room.total(self) -> Int { @page + @previews }

pub fn Search.room(self) -> Room {
  Room { page: @paging.size, previews: @preview * suggestions.most_for(@filters, @essential) }
}

pub type Stage = matches | counts | suggestions | finished

// What a whole stage has found.
pub type Answer = matches(Matches) | counts(Counts) | suggestions(List<Suggestion>)

pub spec fn Answer.stage(self) -> Stage {
  match self {
    :matches(_) => :matches
    :counts(_) => :counts
    :suggestions(_) => :suggestions
  }
}

pub spec fn Answer.fits(self, room: Room) -> Bool {
  match self {
    :matches(found) => found.page.size <= room.page
    :counts(_) => true
    :suggestions(found) => found.sum(it => it.homes_listed()) <= room.previews
  }
}

// What the current stage has found in the homes that it has scanned. Previews are a second scan in
// the suggestions' stage, since a suggestion's value isn't known until the first has ended.
type Work =
  | matches(Matches)
  | counts(Counts)
  | suggestions(List<NearMiss>)
  | previews(List<Preview>)
  | finished

pub type Call {
  pub readonly listings: Frozen<Listings>,
  pub readonly search: Search,
  pub readonly scanned: Size = 0,
  work: Work = :matches(Matches {}),
  total: Size = 0,
  // These are kept from the counts, for the suggestions.
  clicks: ClickMenus = ClickMenus {},  // These are kept from the counts, for the suggestions.
}
  claim @scanned <= @listings.homes.size
  claim is_right_so_far(@work, @listings.homes[..@scanned], @search)
  claim @work is :matches(_) or @total == homes_found(@listings.homes, @search.filters)
  claim @work is not :suggestions(_) or @clicks.describes(@listings.homes, @search.filters)
  claim if @work is :previews(all) {
    are_right_suggestions(all.map(preview => preview.suggestion), @listings.homes, @search)
  }

pub fn Call.new(take listings: Frozen<Listings>, take search: Search) -> Call {
  claim result.stage() is :matches
  claim identical(result.listings, listings) and identical(result.search, search)

  Call { listings, search }
}

pub fn Call.stage(self) -> Stage {
  match @work {
    :matches(_) => :matches
    :counts(_) => :counts
    :suggestions(_) | :previews(_) => :suggestions
    :finished => :finished
  }
}

pub fn Call.has_begun_stage(self) -> Bool { @scanned > 0 or @work is :previews(_) }

// How far this stage has got. Each home is a step, and so is going on to the second scan.
spec fn Call.progress(self) -> Int {
  @scanned + if @work is :previews(_) { @listings.homes.size + 1 } else { 0 }
}

// Scans a slice of the homes, and returns the stage's answer if that completes it.
pub fn Call.advance(edit self, slice_size: Size) -> Answer? {
  claim identical(@listings, old @listings) and identical(@search, old @search)
  claim if result is some(answer) { is_right(answer, @listings.homes, @search) }
  claim if result is some(answer) { answer.fits(@search.room()) }

  // Nothing can interrupt a slice, and its work goes by its adverts.
  claim before scan(_, homes, start, _) {
    homes.size - start <= 1 or adverts_in(homes[start..]) <= slice_size
  }

  claim before scan(_, homes, start, _) { adverts_in(homes[start..]) <= max(slice_size, 1_000) }

  // The stages come once each, in order, and suggestions follow exactly when little matches.
  claim match result {
    none => @stage() == old @stage() and (@stage() is :finished or @progress() > old @progress())
    some(:matches(_)) => old @stage() is :matches and @stage() is :counts
    some(:counts(_)) => old @stage() is :counts
      and @stage()
        == if finds_few(@listings.homes, @search.filters) { :suggestions } else { :finished }
    some(:suggestions(_)) => old @stage() is :suggestions and @stage() is :finished
  }

  end = @scanned + homes_in_slice(@listings.homes[@scanned..], slice_size)
  scan(edit @work, @listings.homes[..end], @scanned, @search)
  @scanned = end
  if end < @listings.homes.size { return none }

  @scanned = 0
  match replace(edit @work, :finished) {
    :matches(found) => {
      @total = found.total
      @work = :counts(Counts(@search.filters))
      Answer.matches(found)
    }
    :counts(counted) => {
      if @total < enough_matches {
        @clicks = counted.clicks
        @work = :suggestions(suggestions.near_misses_for(@search.filters, @search.essential))
      }

      Answer.counts(counted)
    }
    :suggestions(misses) => {
      found = suggestions.conclude(
        misses,
        @clicks,
        @total,
        @search.filters,
        @search.essential,
        proof_only(@listings.homes),
      )

      if @search.preview == 0 or found.is_empty() { return Answer.suggestions(found) }
      @work = :previews(found.map(suggestion => Preview(suggestion, @search.filters)))
      none
    }
    :previews(all) => {
      shown = all.map(preview => preview.finished())
      proof previews_are_right(shown, all, @listings.homes, @search)
      Answer.suggestions(shown)
    }
    :finished => none
  }
}

// How many of the first homes have at most `slice_size` adverts between them. A home is never
// split, so one that has more is a slice by itself.
fn homes_in_slice(homes: [Home], slice_size: Size) -> Size {
  claim min(1, homes.size) <= result <= homes.size
  claim result <= 1 or adverts_in(homes[..result]) <= slice_size
  claim result == homes.size or adverts_in(homes[..result + 1]) > slice_size

  var adverts = 0
  for index, home in homes {
    adverts += home.adverts.size
    if adverts > slice_size { return max(index, 1) }
  }

  homes.size
}

spec fn adverts_in(homes: [Home]) -> Int { homes.sum(home => home.adverts.size) }

// Takes in the homes from `start` on.
fn scan(edit work: Work, homes: [Home], start: Size, search: Search) {
  require start <= homes.size
  proved require listings.are_distinct(homes), is_right_so_far(work, homes[..start], search)
  claim is_right_so_far(work, homes, search)

  match edit work {
    :matches(found) => found.add(homes, start, search.filters, search.paging)
    :counts(counted) => counted.add(homes, start, search.filters)
    :suggestions(misses) => suggestions.add_homes(edit misses, homes, start, search.filters)
    :previews(all) => previews.add_homes(edit all, homes, start, search.filters, search.preview)
    :finished => {}
  }
}

// ## What the answers have to be

pub spec fn is_right(answer: Answer, homes: [Home], search: Search) -> Bool {
  opaque
  match answer {
    :matches(found) => found.describes(homes, search.filters, search.paging)
    :counts(counted) => counted.describes(homes, search.filters)
    :suggestions(found) =>
      are_right_suggestions(found, homes, search) and has_right_previews(found, homes, search)
  }
}

spec fn are_right_suggestions(found: [Suggestion], homes: [Home], search: Search) -> Bool {
  opaque
  suggestions.are_right(found, homes, search.filters, search.essential)
}

spec fn has_right_previews(found: [Suggestion], homes: [Home], search: Search) -> Bool {
  every it in found {
    after = it.change.leads_to(search.filters)
    match it.adds {
      some(page) => search.preview > 0
        and previews.are_first_added(page.value, homes, search.filters, after, search.preview)
      none => search.preview == 0
    }
  }
}

spec fn is_right_so_far(work: Work, homes: [Home], search: Search) -> Bool {
  match work {
    :matches(found) => found.describes(homes, search.filters, search.paging)
    :counts(counted) => counted.describes(homes, search.filters)
    :suggestions(misses) => suggestions.describe(misses, homes, search.filters, search.essential)
    :previews(all) => search.preview > 0 and every preview in all {
      identical(preview.after, preview.suggestion.change.leads_to(search.filters))
        and preview.describes(homes, search.filters, search.preview)
    }
    :finished => true
  }
}

proof fn previews_are_right(
  shown: List<Suggestion>,
  all: List<Preview>,
  homes: [Home],
  search: Search,
) {
  require are_right_suggestions(all.map(preview => preview.suggestion), homes, search)
  require is_right_so_far(:previews(all), homes, search)
  require shown.size == all.size and every i, it in shown {
    it.change == all[i].suggestion.change
      and it.homes == all[i].suggestion.homes
      and it.adds is some(page)
      and identical(page.value, all[i].adds)
  }

  claim is_right(:suggestions(shown), homes, search)
  claim Answer.suggestions(shown).fits(search.room())

  suggestions.adds_make_no_difference(
    all.map(preview => preview.suggestion),
    shown,
    homes,
    search.filters,
    search.essential,
  )
  sum_bounds(shown, it => it.homes_listed(), 0, search.preview)
}

pub spec fn finds_few(homes: [Home], filters: Filters) -> Bool { homes_found(homes, filters) < 5 }
