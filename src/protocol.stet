// The messages on the wire. Each is one line of JSON, and README.md describes them.
import json { Json }
import ./area { Area, Outline }
import ./call { Answer, Search }
import ./counts { Counts }
import ./essentials { EssentialWord, Essentials }
import ./filters { Filters }
import ./listings { Amount }
import ./matches { Matches, PageSize, Paging, Position, ShownHome }
import ./names { Feature, Features, Kind, Kinds }
import ./previews { PreviewSize }
import ./schedule { CallId }
import ./suggestions { Suggestion }

pub const max_deadline_ms = 10_000

type DeadlineMs = Int where 0 <= it <= max_deadline_ms

pub type Request = search(SearchRequest) | cancel(CancelRequest)
Request is Json { tag = :member("type") }

pub data CancelRequest { id: CallId }

pub data SearchRequest {
  id: CallId,
  min_price: Amount? = none,
  max_price: Amount? = none,
  min_bedrooms: Amount? = none,
  max_bedrooms: Amount? = none,
  area: Outline? = none,
  within: Amount? = 0,
  kinds: List<Kind>? = none,
  features: List<Feature>? = none,
  essential: List<EssentialWord> = [],
  page_size: PageSize = 20,
  after: Position? = none,
  preview: PreviewSize = 0,
  deadline_ms: DeadlineMs = 1_000,
}

// The search has every filter of the request, and the same ones are essential.
pub spec fn SearchRequest.asks_for(self, search: Search) -> Bool {
  filters = search.filters
  (filters.min_price, filters.max_price) == (@min_price, @max_price)
    and (filters.min_bedrooms, filters.max_bedrooms) == (@min_bedrooms, @max_bedrooms)
    and filters.within == @within
    and (every kind: Kind { filters.kinds.has(kind) == (@kinds else []).has(kind) })
    and (every it: Feature { filters.features.has(it) == (@features else []).has(it) })
    and search.essential.are_named_by(@essential)
    and (search.paging.size, search.paging.after) == (@page_size, @after)
    and search.preview == @preview
    and match @area {
      some(outline) => filters.area is some(area) and area.follows(outline)
      none => filters.area is none
    }
}

pub fn SearchRequest.search(self) -> Search {
  claim @asks_for(result)

  filters = Filters {
    min_price: @min_price,
    max_price: @max_price,
    min_bedrooms: @min_bedrooms,
    max_bedrooms: @max_bedrooms,
    area: @area.map(outline => Area(outline)),
    within: @within,
    kinds: Kinds.from_list(@kinds else []),
    features: Features.from_list(@features else []),
  }

  paging = Paging { size: @page_size, after: @after }
  Search { filters, essential: Essentials(@essential), paging, preview: @preview }
}

pub type Reply =
  | matches(MatchesReply)
  | counts(CountsReply)
  | suggestions(SuggestionsReply)
  | end(EndReply)
  | refused(Refusal)

Reply is Json { tag = :member("type") }

pub data MatchesReply { id: CallId, total: Size, homes: List<ShownHome> }
pub data CountsReply { id: CallId, menus: Counts }
pub data SuggestionsReply { id: CallId, suggestions: List<Suggestion> }

// The answer that a reply gives to this call, if it gives one.
pub spec fn Reply.answer_to(self, id: CallId) -> Answer? {
  match self {
    :matches(it) if it.id == id => Answer.matches(Matches { total: it.total, page: it.homes })
    :counts(it) if it.id == id => Answer.counts(it.menus)
    :suggestions(it) if it.id == id => Answer.suggestions(it.suggestions)
    else => none
  }
}

pub fn reply_with(id: CallId, take answer: Answer) -> Reply {
  match take answer {
    :matches(found) => :matches(MatchesReply { id, total: found.total, homes: found.page })
    :counts(menus) => :counts(CountsReply { id, menus })
    :suggestions(suggestions) => :suggestions(SuggestionsReply { id, suggestions })
  }
}

// Every call gets exactly one of these, after its last stage.
pub data EndReply { id: CallId, reason: Ending }
pub type Ending = complete | deadline | canceled

pub fn end(id: CallId, reason: Ending) -> Reply { :end(EndReply { id, reason }) }

// A request that started no call. It has no id if none could be read from it.
pub data Refusal { id: CallId?, reason: RefusalReason, detail: Text? = none }
pub type RefusalReason = invalid | too_long | busy | duplicate_id | shutting_down

data AnyRequest is Json { id: CallId }

fn id_in(line: [u8]) -> CallId? { json.try_decode<AnyRequest>(line.utf8_lossy())?.id }

// An unknown field is refused, since a misspelled one would quietly change the search.
pub fn parse(line: [u8]) -> Request fails Refusal {
  json.decode_strict<Request>(line) catch e {
    fail Refusal { id: id_in(line), reason: :invalid, detail: "{e}" }
  }
}

pub fn encode(reply: Reply) -> Text { json.encode(reply) + "\n" }
