// Rules that hold of every region, and then the terms that its claims use, by subject. None of this
// is compiled.

part of chunkarena

// ---- Rules ----

// Whatever calls came before, a region with no open arena has all of its bytes free, in one
// stretch.
pub proof fn nothing_leaks(region: Region) {
  require every arena: Arena { not region.is_open(arena) }
  claim region.free_bytes() == region.total_bytes()
  claim region.unpromised_bytes() == region.total_bytes()
  claim region.ledger.pool.is_available(0, region.ledger.pool.chunk_count(), none)

  prove every slot in region.ledger.slots { not is_live(slot.cursor.id) } by {
    if is_live(slot.cursor.id) { prove region.is_open(Arena { id: slot.cursor.id }) }
  }

  prove every owner in region.ledger.owners { owner is :nobody }

  region.ledger.pool.counts_every_chunk()
}

// Every byte is free or is held by an open arena, and all promises together fit in the free ones.
pub proof fn counts_add_up(region: Region) {
  held = region.sum_over_arenas(account => account.held)
  promised = region.sum_over_arenas(account => max(account.guarantee - account.held, 0))
  claim region.free_bytes() + held * region.chunk_size == region.total_bytes()
  claim region.unpromised_bytes() + promised * region.chunk_size == region.free_bytes()
  claim promised * region.chunk_size <= region.free_bytes()

  prove held == total_held(region.ledger.slots)
}

// While an arena holds less than its guarantee, no call has a reason to refuse it an object of up
// to one chunk, whether that's new or open.
pub proof fn promise_is_kept(region: Region, arena: Arena, extra: Int) {
  claim if region.is_open(arena)
      and region.account(arena).held < region.account(arena).guarantee
      and 0 < region.open_bytes(arena).size + extra <= region.chunk_size {
    every refusal: Refusal { not region.may_refuse(arena, extra, refusal) }
  }

  one_account(region.ledger, slot_of(arena.id))
  region.ledger.pool.has_free_chunk(region.ledger.slots.get(slot_of(arena.id))?.spill?.run)
}

// Whatever calls came before, an open object holds at most twice the chunks that its bytes need.
pub proof fn spares_are_bounded(region: Region, arena: Arena) {
  require region.is_open(arena)
  claim region.open_chunks(arena) <= 2 * region.open_bytes(arena).size.ceil_div(region.chunk_size)

  if region.open_chunks(arena) > 0 {
    needs_half(region.open_chunks(arena), region.open_bytes(arena).size, region.chunk_size)
  }
}

// A dropped object lends no bytes, so it can't read or change those of whatever took its place.
pub proof fn dropped_is_refused(region: Region, object: Object) {
  claim if region.has_dropped(object) { region.bytes(object) fails :arena_closed }
}

// An open object, and the space that it can grow into, share no byte with a finished object or with
// another arena's open one.
pub proof fn open_space_is_private(region: Region, arena: Arena) {
  cursor = if region.is_open(arena) { region.cursor_of(arena) } else { Cursor { id: no_arena } }
  claim every object: Object {
    if region.has(object) { not object.overlaps(cursor.start, cursor.bound) }
  }

  claim every other: Arena {
    if other != arena and region.is_open(other) { not region.cursor_of(other).overlaps(cursor) }
  } by {
    owns_to_bound(region.ledger, region.cursor, slot_of(other.id))
    cases region.ledger.owner_at(max(region.cursor_of(other).start, cursor.start))
  }

  if region.is_open(arena) {
    owns_to_bound(region.ledger, region.cursor, slot_of(arena.id))
  }
}

// ---- An arena's position and its open object ----

spec fn Region.cursor_of(self, arena: Arena) -> Cursor {
  if @is_active(arena) { @cursor } else { @ledger.slots[slot_of(arena.id)].cursor }
}

spec fn Region.free_space(self, arena: Arena) -> (Int, Int) {
  @cursor_of(arena).free_space(@ledger.slots[slot_of(arena.id)].spill)
}

spec fn Region.has_open_object(self, arena: Arena) -> Bool {
  @is_open(arena) and @cursor_of(arena).start < @cursor_of(arena).end
}

// How many chunks an arena holds besides those of its finished objects.
spec fn Region.open_chunks(self, arena: Arena) -> Int {
  @account(arena).held - chunks_in(@ledger.chains[slot_of(arena.id)])
}

spec fn Region.can_grow_in_place(self, arena: Arena, extra: Int) -> Bool {
  @is_open(arena) and @cursor_of(arena).end + extra <= @cursor_of(arena).bound
}

// Whether no object is open, and one of this size fits in the current chunk.
spec fn Region.can_bump(self, arena: Arena, size: Int) -> Bool {
  @can_grow_in_place(arena, size) and @cursor_of(arena).start == @cursor_of(arena).end
}

spec fn Cursor.overlaps(self, other: Cursor) -> Bool {
  max(@start, other.start) < min(@bound, other.bound)
}

// ---- Finished objects ----

// Whether this is a finished object of one of the region's open arenas.
internal spec fn Region.has(self, object: Object) -> Bool {
  @is_open(object.arena)
    and object.times_emptied == @cursor_of(object.arena).times_emptied
    and object.offset + object.size <= @memory.size
    and every at in object.offset..object.offset + object.size {
      @ledger.is_sealed(@cursor, at) and @ledger.owner_at(at).is_slot(slot_of(object.arena.id))
    }
}

internal spec fn Object.is_from(self, arena: Arena) -> Bool { @arena == arena }

internal spec fn Object.overlaps(self, start: Int, end: Int) -> Bool {
  max(@offset, start) < min(@offset + @size, end)
}

// Whether an object is now finished, and shares no byte with any that was finished before.
spec fn is_new(before: Region, after: Region, object: Object) -> Bool {
  opaque
  after.has(object) and every other: Object {
    if before.has(other) {
      not other.overlaps(object.offset, object.offset + object.size)
    }
  }
}

// Whether an object begins a chunk, and all of its chunks count as one new finished object. The
// rules for those then keep every other object out of them.
spec fn has_own_chunks(before: Region, after: Region, object: Object) -> Bool {
  object.begins_chunk(after.chunk_size) and every whole: Object {
    if whole.is_chunks_of(object, after.chunk_size) { is_new(before, after, whole) }
  }
}

spec fn Object.begins_chunk(self, chunk_size: ChunkSize) -> Bool {
  opaque
  @offset % chunk_size == 0
}

spec fn Object.is_chunks_of(self, object: Object, chunk_size: ChunkSize) -> Bool {
  opaque
  @arena == object.arena
    and @times_emptied == object.times_emptied
    and @offset == object.offset
    and @size == object.size.ceil_div(chunk_size) * chunk_size
}

// ---- Stale handles ----

// Whether an arena's slot has moved on to a later generation, so that it can never be open again.
internal spec fn Region.has_closed(self, arena: Arena) -> Bool {
  slot_of(arena.id) < @ledger.slots.size
    and generation_of(arena.id) < generation_of(@ledger.slots[slot_of(arena.id)].cursor.id)
}

// Whether an object's arena has been closed, or emptied since it made the object.
internal spec fn Region.has_dropped(self, object: Object) -> Bool {
  @has_closed(object.arena)
    or (@is_open(object.arena) and object.times_emptied < @cursor_of(object.arena).times_emptied)
}

spec fn revives_nothing(before: Region, after: Region) -> Bool {
  opaque
  every object: Object {
    if before.has_dropped(object) { after.has_dropped(object) }
  }
}

// ---- Budgets ----

spec fn Region.account(self, arena: Arena) -> Account { @ledger.slots[slot_of(arena.id)].account }

spec fn Region.sum_over_arenas(self, count: fn(Account) -> Int) -> Int {
  @ledger.slots.sum(slot => if is_live(slot.cursor.id) { count(slot.account) } else { 0 })
}

// Whether an arena is open, and has this budget once that's rounded up to whole chunks.
internal spec fn Region.has_budget(self, arena: Arena, limit: Size?, guarantee: Size) -> Bool {
  @is_open(arena)
    and @account(arena).limit == (limit?.ceil_div(@chunk_size) else no_limit)
    and @account(arena).guarantee == guarantee.ceil_div(@chunk_size)
}

// Whether each arena that's still open has the same budget, and has brought its peak up to date.
spec fn keeps_budgets(before: Region, after: Region) -> Bool {
  opaque
  every arena: Arena {
    if before.is_open(arena) and after.is_open(arena) {
      after.account(arena).keeps_budget_of(before.account(arena))
    }
  }
}

spec fn Account.keeps_budget_of(self, before: Account) -> Bool {
  @limit == before.limit and @guarantee == before.guarantee and @peak == max(before.peak, @held)
}

// ---- Refusals ----

// Whether there's good reason to refuse an arena `extra` more bytes for its open object.
spec fn Region.may_refuse(self, arena: Arena, extra: Int, refusal: Refusal) -> Bool {
  if not @is_open(arena) { return refusal is :arena_closed }
  @ledger.may_deny(@cursor_of(arena), extra, refusal)
}

// The same, for a new object of this size.
spec fn Region.may_refuse_new(self, arena: Arena, size: Int, refusal: Refusal) -> Bool {
  if @has_open_object(arena) { refusal is :object_open } else { @may_refuse(arena, size, refusal) }
}

// Whether there's good reason to deny a cursor's open object the chunks for `extra` more bytes.
// Only the fewest that it needs count against a budget.
spec fn Ledger.may_deny(self, cursor: Cursor, extra: Int, refusal: Refusal) -> Bool {
  opaque
  slot = @slots.get(slot_of(cursor.id)) else return false
  fewest = (cursor.end - cursor.start + extra).ceil_div(@chunk_size)
  needed = fewest - (slot.spill?.run.count else 0)
  if slot.account.limit != no_limit and slot.account.held + needed > slot.account.limit {
    return refusal is :over_limit
  }

  promised_to_others = @promised - slot.account.promised()
  refusal is :out_of_memory
    and (@pool.free_chunks - needed < promised_to_others or @lacks_room(cursor, extra))
}

// Whether no stretch of free chunks could hold a cursor's open object and `extra` more bytes. A
// run that the object has already moved to counts as free, since it can be used again.
spec fn Ledger.lacks_room(self, cursor: Cursor, extra: Int) -> Bool {
  opaque
  slot = @slots.get(slot_of(cursor.id)) else return false
  not @pool.has_stretch((cursor.end - cursor.start + extra).ceil_div(@chunk_size), slot.spill?.run)
}

// Why a budget has to be refused, if it does.
spec fn Region.budget_refusal(self, arena: Arena, limit: Size?, guarantee: Size) -> Refusal? {
  if not @is_open(arena) { return :arena_closed }
  account = @account(arena)
  guaranteed = guarantee.ceil_div(@chunk_size)
  if limit is some(bytes) and bytes.ceil_div(@chunk_size) < max(guaranteed, account.held) {
    return :over_limit
  }

  promised = @ledger.promised - account.promised() + max(guaranteed - account.held, 0)
  if promised > @ledger.pool.free_chunks { :out_of_memory } else { none }
}

// ---- What a call leaves alone ----

// Whether an object that the region had is still there, with the same bytes at the same offset.
internal spec fn keeps(before: Region, after: Region, object: Object) -> Bool {
  if before.has(object) {
    after.has(object) and ((after.bytes(object) == before.bytes(object)) catch _ { false })
  }
}

spec fn keeps_objects(before: Region, after: Region) -> Bool {
  opaque
  every object: Object { keeps(before, after, object) }
}

// Whether the part of an arena's current chunk that no finished object uses is the same in both.
spec fn same_free_space(before: Region, after: Region, arena: Arena) -> Bool {
  before.free_space(arena) == after.free_space(arena)
}

// Whether an arena that was open still is, with the same open object and free space.
internal spec fn keeps_open(before: Region, after: Region, arena: Arena) -> Bool {
  if before.is_open(arena) {
    after.is_open(arena)
      and same_free_space(before, after, arena)
      and ((after.open_bytes(arena) == before.open_bytes(arena)) catch _ { false })
  }
}

spec fn leaves_others_alone(before: Region, after: Region, arena: Arena) -> Bool {
  opaque
  every other: Arena {
    other == arena
      or (after.is_open(other) == before.is_open(other)
        and keeps_open(before, after, other)
        and if before.is_open(other) { after.account(other) == before.account(other) })
  }
}

// Whether each byte that changed is in start..end, or in what's still free of the active arena's
// chunk.
spec fn writes_only(before: Region, after: Region, start: Int, end: Int) -> Bool {
  after.memory.size == before.memory.size and every at, byte in after.memory {
    byte == before.memory[at] or start <= at < end or after.cursor.end <= at < after.cursor.bound
  }
}
