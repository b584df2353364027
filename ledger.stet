// Opens, closes and empties arenas, and keeps track of their chunks. A call that makes or changes
// an object only comes here when the region's cursor isn't enough: its arena isn't the active one,
// or its object needs more chunks or has left the current one.
//
// An arena holds its chunks as runs. Those of its finished objects are linked in a chain, and its
// open object may have one more, which is its spill.

part of chunkarena

// From the top down, an id holds the number of a slot, the region's tag and a generation. So the
// comparison that refuses a stale handle also refuses one with another tag.
const slot_shift = 40
const tag_shift = 24
const max_slots = 1 << (64 - slot_shift)

// A slot that reaches this generation is retired, since wrapping would revive its old handles.
const last_generation = (1 << tag_shift) - 2

// No handle has this id, since opening a slot makes its generation at least 1.
const no_arena: u64 = 0

// A turn is a series of calls for one arena. If the last made this many objects, the next is
// expected to be long enough to repay a prefetch.
const long_turn = 8

// How much is prefetched on each side of an arena's position.
const cache_line = 64
const lines_behind = 40
const lines_ahead = 8

// The ledger is only ever lent the region's bytes as a slice. That tells the compiler that they
// stay where they are, so a caller's loop of `push` calls can keep their address in a register.
type Ledger {
  chunk_size: ChunkSize,
  pool: Pool,
  older_run: List<Run?>,  // By a run's first chunk, the next run in its arena's chain.
  slots: List<Slot> = [],
  first_vacant: u32? = none,
  promised: Size = 0,  // How many of the pool's free chunks are promised to arenas.
  // The region passes its tag to `open`. A real field here would take a register in hot loops.
  tag: ProofOnly<Int>,
  owners: ProofOnly<List<Owner>>,                       // By chunk.
  chains: ProofOnly<List<List<Run>>> = proof_only([]),  // By slot, its runs from the oldest on.
  vacant: ProofOnly<List<u32>> = proof_only([]),        // The vacant slots. The last is used first.
}

// An arena's state. It's kept in the region, so that a cleanup that has only the handle can close
// the arena of a request that panicked.
type Slot {
  // While the arena is the active one, the region has its cursor, and only the id here is current.
  cursor: Cursor,
  spill: Spill? = none,
  newest_run: Run? = none,
  next_vacant: u32? = none,
  account: Account = Account {},
}

// Where an arena goes on. Its open object is start..end, and can grow up to bound without moving.
type Cursor {
  id: u64,  // Its generation counts both opens and closes, so no handle matches a vacant slot.
  // Emptying has to leave the id alone, so this is what tells a dropped object from a later one.
  times_emptied: u64 = 0,
  start: Size = 0,
  end: Size = 0,
  bound: Size = 0,
  has_spilled: Bool = false,
  // Roughly how many it has made since it became the active one. It's only a hint, so it may wrap.
  // It shares a word with has_spilled, since a wider cursor makes switching arenas slower.
  objects_in_turn: u32 = 0,
}

// The run that an open object moved to when it outgrew the current chunk. Until it's finished,
// nobody knows whether it will be oversized, so the current chunk's free space is parked here.
type Spill { run: Run, parked_start: Size, parked_bound: Size }

fn first_id(slot: u32, tag: RegionTag) -> u64 {
  proved require slot < max_slots
  claim slot_of(result) == slot and tag_of(result) == tag and generation_of(result) == 0

  (u64(slot) << slot_shift) + (u64(tag) << tag_shift)
}

fn slot_of(id: u64) -> u32 { u32(id >> slot_shift) }

spec fn tag_of(id: u64) -> Int { u16.wrap(id >> tag_shift) }

fn generation_of(id: u64) -> u32 { u32(id % (1 << tag_shift)) }

// A slot's generation is odd while it has an arena.
fn is_live(id: u64) -> Bool { generation_of(id) % 2 == 1 }

fn next_generation(id: u64) -> u64 {
  proved require generation_of(id) < last_generation
  claim slot_of(result) == slot_of(id) and generation_of(result) == generation_of(id) + 1
  claim tag_of(result) == tag_of(id)
  claim is_live(result) != is_live(id)

  // This is `id + 1`, but written that way it makes the stores in bench/main.stet a tenth slower.
  ((id >> tag_shift) << tag_shift) + u64(generation_of(id) + 1)
}

// This is quicker than `ceil_div`, since most objects need no division, and none is negative. A
// budget can be 0, so `set_budget` can't use it.
fn chunks_for(size: Int, chunk_size: ChunkSize) -> Int {
  proved require size > 0
  claim result == size.ceil_div(chunk_size)

  if size <= chunk_size { 1 } else { (size - 1) / chunk_size + 1 }
}

fn Ledger.new(chunk_count: Size, chunk_size: ChunkSize, tag: RegionTag) -> Ledger {
  Ledger {
    chunk_size,
    pool: Pool.new(chunk_count),
    older_run: List.filled(chunk_count, none),
    tag: proof_only(tag),
    owners: proof_only(repeated(Owner.nobody, chunk_count)),
  }
}

fn Ledger.open(edit self, edit active: Cursor, tag: RegionTag) -> Arena {
  proved require @is_consistent(active) and tag == @tag
  claim @is_consistent(active)

  @deactivate(edit active)
  edit slot = @slots[@first_vacant else { @add_slot(tag) }]
  @first_vacant = slot.next_vacant
  @vacant = proof_only(@vacant[..max(@vacant.size - 1, 0)])
  slot.cursor.id = next_generation(slot.cursor.id)
  Arena { id: slot.cursor.id }
}

fn Ledger.add_slot(edit self, tag: RegionTag) -> u32 {
  if @slots.size >= max_slots { panic("a region has at most 2^24 slots for arenas") }
  index = u32(@slots.size)
  @slots.push(Slot { cursor: Cursor { id: first_id(index, tag) } })
  @chains = proof_only(@chains + [[]])
  index
}

fn Ledger.close(edit self, edit active: Cursor, arena: Arena) {
  spec number = slot_of(arena.id)
  proved require @is_consistent(active)
  claim terminates
  claim @chunks_agree(active)
  claim if (old self).is_open(arena) { @has_freed(old self, number) }

  if not @is_open(arena) { return }
  @reset(edit active, arena)
  edit slot = @slots[slot_of(arena.id)]
  slot.cursor.id = next_generation(arena.id)
  slot.next_vacant = @first_vacant
  if generation_of(slot.cursor.id) < last_generation {
    @first_vacant = slot_of(arena.id)
    @vacant = proof_only(@vacant + [number])
  }
}

fn Ledger.empty(edit self, edit active: Cursor, arena: Arena) fails Refusal {
  spec number = slot_of(arena.id)
  proved require @is_consistent(active)
  claim terminates
  claim @chunks_agree(active)
  claim if succeeds { @has_freed(old self, number) }

  proof one_account(self, number)
  times_emptied = one_more_emptying(@cursor_of(active, arena).times_emptied)
  Account { limit, guarantee, .. } = @slots[slot_of(arena.id)].account
  @reset(edit active, arena)
  edit slot = @slots[slot_of(arena.id)]
  slot.cursor.times_emptied = times_emptied
  slot.account = Account { limit, guarantee }
  @promised += guarantee  // It fits, since whatever wasn't promised already has just been freed.
}

// Wrapping would revive dropped objects. At one emptying a nanosecond, this panics after 584 years.
fn one_more_emptying(times: u64) -> u64 {
  times.checked_add(1) else panic("an arena can be emptied at most 2^64 - 1 times")
}

// Puts an open arena back as it was when it was opened, with no chunks and no budget.
inline fn Ledger.reset(edit self, edit active: Cursor, arena: Arena) {
  spec number = slot_of(arena.id)
  proved require @is_consistent(active) and @is_open(arena)
  claim terminates
  claim @chunks_agree(active)
  claim @has_freed(old self, number)

  if active.id == arena.id { active.id = no_arena }

  proof one_account(self, number)
  edit slot = @slots[slot_of(arena.id)]
  if slot.spill is some(spill) { @pool.release(spill.run) }
  var next = slot.newest_run
  spec var left = @chains[number].size
  while next is some(run) {
    invariant 0 <= left <= @chains[number].size and next == @chains[number].get(left - 1)
    invariant has_released(@pool, @owners, number, left)
    invariant @pool.free_chunks + chunks_in(@chains[number][..left])
      == old @pool.free_chunks + slot.account.held
    decreases left

    spec left -= 1
    prove is_owned(@owners, run, :chain(number, left))
    next = @older_run[run.first]
    @pool.release(run)
  }

  @promised -= slot.account.promised()
  slot = Slot { cursor: Cursor { id: arena.id } }
  @owners = proof_only(without_slot(@owners, number))
  @chains = proof_only(@chains.with_item_at(number, []))
}

fn Ledger.is_open(self, arena: Arena) -> Bool {
  slot_of(arena.id) < @slots.size and @slots[slot_of(arena.id)].cursor.id == arena.id
}

fn Ledger.cursor_of(self, active: Cursor, arena: Arena) -> Cursor fails Refusal {
  if active.id == arena.id { return active }
  if not @is_open(arena) { fail :arena_closed }
  @slots[slot_of(arena.id)].cursor
}

// The bytes of an arena's current chunk that no finished object uses.
fn Ledger.room(self, cursor: Cursor) -> Int {
  proved require slot_of(cursor.id) < @slots.size

  spill = @slots[slot_of(cursor.id)].spill else return cursor.bound - cursor.start
  spill.parked_bound - spill.parked_start
}

// Makes an arena the active one.
fn Ledger.activate(edit self, edit active: Cursor, memory: [u8], arena: Arena) fails Refusal {
  proved require @is_sound(active)
  claim @is_sound(active)
  claim if succeeds {
    active.id == arena.id and @changes_only_active(active, old self, old active)
  }

  @switch(edit active, memory, @cursor_of(active, arena))
}

// Puts the active cursor back in its slot.
inline fn Ledger.deactivate(edit self, edit active: Cursor) {
  if active.id != no_arena { @slots[slot_of(active.id)].cursor = active }
  active.id = no_arena
}

// Makes `next` the active cursor. A call that can be refused does this only once it's sure to
// succeed.
inline fn Ledger.switch(edit self, edit active: Cursor, memory: [u8], next: Cursor) {
  if active.id == next.id {
    active = next
    return
  }

  // The next write goes here, however short the turn is.
  memory.prefetch(next.end)
  memory.prefetch(next.end + cache_line)
  if active.objects_in_turn >= long_turn { prefetch_around(memory, next.end) }

  @deactivate(edit active)
  active = Cursor { ..next, objects_in_turn: 0 }
}

// A request's bytes leave the cache while the others take their turns, and it's likely to read its
// latest objects again. Fetching them all at once is much faster than missing them one by one. The
// count is fixed, since stopping at the chunk's ends costs more in branches than it saves.
fn prefetch_around(memory: [u8], at: Size) {
  first = max(at - lines_behind * cache_line, 0)
  for line in 0..lines_behind + lines_ahead { memory.prefetch(first + line * cache_line) }
}

// Makes an object in any arena, in a new run if need be, and returns its offset.
fn Ledger.place(edit self, edit active: Cursor, memory: [u8], arena: Arena, size: Size) -> Size
    fails Refusal {
  proved require @is_consistent(active)
  claim @chunks_agree(active)
  claim if succeeds { @has_served(arena, active, old self, old active) }
  claim if succeeds {
    @has_sealed(active, old self, old active, active.object_at(result, size))
  }

  claim if succeeds {
    @has_sealed_chunks(active, old self, old active, active.object_at(result, size))
  }

  claim if fails refusal and refusal is :over_limit | :out_of_memory {
    @may_deny(@cursor_of(active, arena), size, refusal)
  }

  proof one_account(self, slot_of(arena.id))
  cursor = @cursor_of(active, arena)
  if cursor.end != cursor.start { fail :object_open }

  end = cursor.start + size
  if end <= cursor.bound {
    @switch(edit active, memory, Cursor { ..cursor, start: end, end })
    return cursor.start
  }

  count = chunks_for(size, @chunk_size)
  _ = @allowance(arena, count)
  run = @pool.acquire(count) else fail :out_of_memory
  @charge(arena, run.count)
  @switch(edit active, memory, cursor)
  proof bytes_of_run(run, @chunk_size, @owners.size)
  @adopt(edit active, run, size)
  run.first * @chunk_size
}

// Lengthens any arena's open object, moving it if need be, and returns the offset of its new bytes.
fn Ledger.grow(edit self, edit active: Cursor, edit memory: [u8], arena: Arena, extra: Size) -> Size
    fails Refusal {
  proved require @is_consistent(active) and memory.size == @total_bytes()
  claim @chunks_agree(active)
  claim if succeeds { @has_served(arena, active, old self, old active) }
  claim if succeeds { active.start <= result and result + extra == active.end }
  claim every at, byte in memory { byte == (old memory)[at] or active.start <= at < active.end }
  claim if fails refusal and refusal is :over_limit | :out_of_memory {
    @may_deny(@cursor_of(active, arena), extra, refusal)
  }

  proof one_account(self, slot_of(arena.id))
  cursor = @cursor_of(active, arena)
  if cursor.end + extra <= cursor.bound {
    @switch(edit active, memory, Cursor { ..cursor, end: cursor.end + extra })
    return cursor.end
  }

  size = cursor.end - cursor.start
  spill = @acquire_spill(arena, cursor, size + extra)
  @record_spill(arena, spill)
  moved = cursor.moved_to(spill.run, size + extra, @chunk_size)
  if moved.start != cursor.start { memory.copy_items(cursor.start, moved.start, size) }
  @switch(edit active, memory, moved)

  spec last_spill = old @slots[slot_of(arena.id)].spill
  prove is_owned(without_spill(old @owners, last_spill), spill.run, :nobody)  // It's nobody else's.
  prove every chunk, owner in old @owners {
    if owner is :chain(_, _) { @owners[chunk] == owner }
  }

  proof bytes_of_run(spill.run, @chunk_size, @owners.size)
  proof run_suits_object(spill.run, size + extra, @chunk_size)
  prove spills_agree(@slots, @owners)  // These two are much quicker to prove one at a time.
  prove @cursors_fit(active)
  moved.start + size
}

// Takes the chunks for an open object of this size, if the budgets allow it, and charges the arena.
// Any run that the object has already is traded in, so the new one may overlap it.
inline fn Ledger.acquire_spill(edit self, arena: Arena, cursor: Cursor, size: Int) -> Spill
    fails Refusal {
  count = chunks_for(size, @chunk_size)
  reserved = @slots[slot_of(arena.id)].spill?.run.count else 0
  most = reserved + @allowance(arena, count - reserved)
  spill = match @slots[slot_of(arena.id)].spill {
    some(last) => Spill { ..last, run: @pool.grow(last.run, count, most) else fail :out_of_memory }
    none => Spill {
      run: @pool.acquire(count) else fail :out_of_memory,
      parked_start: cursor.start,
      parked_bound: cursor.bound,
    }
  }

  @charge(arena, spill.run.count - reserved)
  spill
}

// Makes an arena the owner of this spill, in place of any that it had.
inline fn Ledger.record_spill(edit self, arena: Arena, spill: Spill) {
  edit slot = @slots[slot_of(arena.id)]
  @owners = proof_only(without_spill(@owners, slot.spill))
  @owners = proof_only(with_run(@owners, spill.run, Owner.spill(slot_of(arena.id))))
  slot.spill = spill
}

fn Ledger.push(edit self, edit active: Cursor, edit memory: [u8], arena: Arena, byte: u8)
    fails Refusal {
  proved require @is_consistent(active) and memory.size == @total_bytes()
  claim @chunks_agree(active)
  claim if succeeds { @has_served(arena, active, old self, old active) }
  claim every offset, now in memory {
    now == (old memory)[offset] or active.start <= offset < active.end
  }

  at = @grow(edit active, edit memory, arena, 1)
  memory[at] = byte
}

// Shortens any arena's open object.
fn Ledger.truncate(edit self, edit active: Cursor, edit memory: [u8], arena: Arena, size: Size)
    fails Refusal {
  proved require @is_consistent(active) and memory.size == @total_bytes()
  claim @chunks_agree(active)
  claim if succeeds { @has_served(arena, active, old self, old active) }
  claim every at, byte in memory { byte == (old memory)[at] or active.start <= at < active.end }

  proof one_account(self, slot_of(arena.id))
  @activate(edit active, memory, arena)
  if size >= active.end - active.start { return }

  if size > @room(active) { return @shorten_spill(edit active, arena, size) }

  // An object that fits the current chunk again moves back, or a few bytes could hold a whole
  // chunk.
  if @unpark(edit active) is some(run) {
    memory.copy_items(run.first * @chunk_size, active.start, size)
    _ = @give_back(arena, run, keep: 0)
  }

  active.end = active.start + size
}

// Shortens a spilled object where it is, and gives back its chunks beyond twice what it then needs.
// With no spares at all, others could make it move whenever it grew again.
//
// This is inline because a call here made `truncate` 8% slower for two arenas that take turns, even
// if neither left its current chunk.
inline fn Ledger.shorten_spill(edit self, edit active: Cursor, arena: Arena, size: Size) {
  spec number = slot_of(arena.id)
  proved require @chunks_agree(active)
  proved require active.id == arena.id and @account_agrees(number)
  proved require active.has_spilled and 0 < size < active.end - active.start
  claim @chunks_agree(active)
  claim @has_served(arena, active, old self, old active)
  claim old @slots[number].spill is some(was)
    and @slots[number].spill is some(now)
    and now == Spill { ..was, run: now.run }
    and now.run.count == min(was.run.count, 2 * size.ceil_div(@chunk_size))

  active.end = active.start + size
  edit spill = @slots[slot_of(arena.id)].spill else return
  run = spill.run
  most = 2 * chunks_for(size, @chunk_size)
  proof needs_half(min(run.count, most), size, @chunk_size)
  if run.count <= most { return }

  spill.run.count = most
  proof bytes_of_run(spill.run, @chunk_size, @owners.size)
  active.bound = spill.run.end() * @chunk_size
  kept = @give_back(arena, run, keep: most)
  @owners = proof_only(with_run(with_run(@owners, run, Owner.nobody), kept, Owner.spill(number)))
}

// Finishes any arena's open object. If it has spilled, it keeps the chunks that it covers, and the
// rest are given back.
fn Ledger.finish(edit self, edit active: Cursor, memory: [u8], arena: Arena) -> Object
    fails Refusal {
  proved require @is_consistent(active)
  claim @chunks_agree(active)
  claim if succeeds { @has_served(arena, active, old self, old active) }
  claim if succeeds { result.times_emptied == active.times_emptied }
  claim if succeeds { @has_sealed(active, old self, old active, result) }
  claim if succeeds { @has_sealed_chunks(active, old self, old active, result) }

  proof one_account(self, slot_of(arena.id))
  @activate(edit active, memory, arena)
  object = active.object_at(active.start, active.end - active.start)
  if @unpark(edit active) is some(run) {
    count = chunks_for(object.size, @chunk_size)
    prove 0 < count <= run.count  // This keeps the division out of the later steps.
    used = @give_back(arena, run, keep: count)
    proof bytes_of_run(used, @chunk_size, @owners.size)
    proof chunks_of_object(object, used, @chunk_size)
    @adopt(edit active, used, object.size)
  } else {
    active.start = active.end
  }

  object
}

// Gives back all but the first `keep` chunks of a run that an arena holds, and returns those.
inline fn Ledger.give_back(edit self, arena: Arena, run: Run, keep: Int) -> Run {
  kept = Run { ..run, count: keep }
  spare = Run { first: kept.end(), count: run.count - keep }
  if spare.count > 0 {
    @pool.release(spare)
    @charge(arena, -spare.count)
  }

  kept
}

// Chains a run that begins with a finished object of this size. The arena goes on in the chunk
// with more room, which is never an oversized object's.
fn Ledger.adopt(edit self, edit active: Cursor, run: Run, size: Size) {
  proved require @is_sound(active) and active.id != no_arena and not active.has_spilled
  proved require run.count > 0 and is_owned(@owners, run, :nobody)
  claim @is_sound(active) and @changes_only_active(active, old self, old active)

  spec number = slot_of(active.id)
  proof bytes_of_run(run, @chunk_size, @owners.size)
  proof one_more_run(@chains[number], run)
  proof chain_grows(@chains, @older_run, @owners, number, run)
  @owners = proof_only(with_run(@owners, run, Owner.chain(number, @chains[number].size)))
  @chains = proof_only(@chains.with_item_at(number, @chains[number] + [run]))
  @older_run[run.first] = replace(edit @slots[slot_of(active.id)].newest_run, run)
  if @chunk_size - size > active.bound - active.start {
    offset = run.first * @chunk_size
    active.continue_in(offset + size, offset + @chunk_size)
  }
}

// If the open object has spilled, goes back to the parked space and returns the object's run.
fn Ledger.unpark(edit self, edit active: Cursor) -> Run? {
  proved require @is_sound(active) and active.id != no_arena
  claim @is_sound(active) and @changes_only_active(active, old self, old active)

  spill = try @slots[slot_of(active.id)].spill.take()
  @owners = proof_only(without_spill(@owners, spill))
  active.continue_in(spill.parked_start, spill.parked_bound)
  spill.run
}

fn Cursor.object_at(self, offset: Size, size: Size) -> Object {
  proved require is_live(@id)

  Object { arena: Arena { id: @id }, times_emptied: @times_emptied, offset, size }
}

// The cursor of an open object of this size, once it has spilled to a run.
inline fn Cursor.moved_to(self, run: Run, size: Int, chunk_size: ChunkSize) -> Cursor {
  start = run.first * chunk_size
  Cursor { ..self, start, end: start + size, bound: run.end() * chunk_size, has_spilled: true }
}

fn Cursor.continue_in(edit self, start: Size, bound: Size) {
  (@start, @end, @bound, @has_spilled) = (start, start, bound, false)
}
