// One client's unsent replies. A reply can only be added if the client is waiting for it, so a
// call's stages come in order, it has one end, and nothing follows that.
import ./call { Room, Stage }
import ./protocol { Reply }
import ./schedule { CallId }

const max_homes_owed = 25_000

pub type Outbox {
  pub readonly unsent: List<Reply> = [],

  // The room that's kept for each call's page and previews, while those are still to come.
  pub readonly reserved: Map<CallId, Room> = Map(),

  // Each call that has begun and hasn't had its end, and the stage after those that it has had.
  pub readonly awaited: ProofOnly<SpecMap<CallId, Stage>> = proof_only(SpecMap<CallId, Stage>()),
}
  // Homes are most of what a late reader holds, and no more than this fit in a connection's memory.
  claim homes_listed(@unsent) + homes_to_come(@reserved) <= 25_000

spec fn homes_listed(replies: [Reply]) -> Int {
  replies.sum(reply => match reply {
    :matches(it) => it.homes.size
    :suggestions(it) => it.suggestions.sum(one => one.homes_listed())
    :counts(_) | :end(_) | :refused(_) => 0
  })
}

spec fn homes_to_come(reserved: Map<CallId, Room>) -> Int {
  reserved.values().sum(room => room.page + room.previews)
}

pub fn Outbox.new() -> Outbox {
  claim result.unsent.is_empty() and result.awaited.is_empty() and result.reserved.is_empty()

  Outbox {}
}

pub fn Outbox.has_room_for(self, room: Room) -> Bool {
  claim result == @can_also_owe(room)

  var queued = 0
  for at, reply in @unsent {
    invariant queued == homes_listed(@unsent[..at])

    if reply is :matches(page) { queued += page.homes.size }
    prove homes_listed([reply]) <= homes_listed(@unsent) <= 25_000
    if reply is :suggestions(it) { queued += it.suggestions.sum(one => one.homes_listed()) }
  }

  queued + @reserved.values().sum(kept => kept.total()) + room.total() <= max_homes_owed
}

pub fn Outbox.begin_call(edit self, id: CallId, room: Room) {
  proved require not @awaited.has(id), @has_room_for(room)
  claim @awaited == (old @awaited).with_entry(id, :matches) and @unsent == old @unsent

  @awaited = proof_only(@awaited.with_entry(id, :matches))
  @reserved[id] = room
}

pub fn Outbox.add(edit self, take reply: Reply) {
  proved require is_awaited(reply, @awaited), @has_kept_room_for(reply)
  claim @awaited == awaited_after(reply, old @awaited) and @unsent == old @unsent + [reply]

  match reply {
    :matches(it) => if edit @reserved.get(it.id) is some(room) { room.page = 0 }
    :suggestions(it) => _ = @reserved.swap_remove(it.id)
    :end(it) => _ = @reserved.swap_remove(it.id)
    :counts(_) | :refused(_) => {}
  }

  @awaited = proof_only(awaited_after(reply, @awaited))
  @unsent.push(reply)
}

pub fn Outbox.take_first(edit self, most: Size) -> List<Reply> {
  claim result + @unsent == old @unsent and result.size == min(most, old @unsent.size)

  rest = @unsent.split_off(min(most, @unsent.size))
  replace(edit @unsent, rest)
}

pub spec fn Outbox.can_also_owe(self, room: Room) -> Bool {
  homes_listed(@unsent) + homes_to_come(@reserved) + room.page + room.previews <= 25_000
}

pub spec fn Outbox.has_kept_room_for(self, reply: Reply) -> Bool {
  match reply {
    :matches(it) => @reserved.get(it.id) is some(room) and it.homes.size <= room.page
    :suggestions(it) => @reserved.get(it.id) is some(room)
      and it.suggestions.sum(one => one.homes_listed()) <= room.previews
    :counts(_) | :end(_) | :refused(_) => true
  }
}

pub spec fn is_awaited(reply: Reply, awaited: SpecMap<CallId, Stage>) -> Bool {
  match reply {
    :matches(it) => awaited.get(it.id) is some(:matches)
    :counts(it) => awaited.get(it.id) is some(:counts)
    :suggestions(it) => awaited.get(it.id) is some(:suggestions)
    :end(it) if it.reason is :complete => awaited.get(it.id) is some(:suggestions | :finished)
    :end(it) => awaited.has(it.id)
    :refused(_) => true
  }
}

pub spec fn awaited_after(reply: Reply, awaited: SpecMap<CallId, Stage>) -> SpecMap<CallId, Stage> {
  match reply {
    :matches(it) => awaited.with_entry(it.id, :counts)
    :counts(it) => awaited.with_entry(it.id, :suggestions)
    :suggestions(it) => awaited.with_entry(it.id, :finished)
    :end(it) => awaited.without(it.id)
    :refused(_) => awaited
  }
}
