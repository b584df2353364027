// Bump arenas for a server's requests, over chunks that are drawn from one shared byte region.
//
// A Region owns all of the memory. An Arena and an Object are small handles that can be copied
// freely, and stop working when the arena is closed. Nothing ties a handle to one region, so use it
// only with the region that it came from.

pub module

import ./pool { Pool, Run }

// A slot that reaches this generation is retired, since wrapping would revive its old handles.
const last_generation = u32.max_value() - 1

pub type ChunkSize = Size where it > 0

pub unique type Region {
  pub readonly chunk_size: ChunkSize,
  memory: List<u8>,
  pool: Pool,
  older_chunk: List<Run?>,  // By a chunk's first block, the next chunk in its arena's chain.
  slots: List<Slot> = [],
  first_vacant: u32? = none,
}
  claim @memory.size == @older_chunk.size * @chunk_size and @older_chunk.size == @pool.block_count()
  claim every slot in @slots { slot.start <= slot.end <= slot.limit <= @memory.size }
  claim every slot in @slots { slot.free_space().1 <= @memory.size }
  // A spilled object begins its chunk, and is never empty.
  claim every slot in @slots {
    if slot.spill is some(spill) {
      slot.start == spill.chunk.first * @chunk_size and slot.start < slot.end
    }
  }
  // A current chunk is always a standard one, so an oversized object never fits in it.
  claim every slot in @slots { 0 <= slot.room() <= @chunk_size }

// One request's share of a region.
pub type Arena { slot: u32, generation: u32 }

// A finished object. It stays at this offset in the region until its arena is closed.
pub type Object { arena: Arena, pub readonly offset: Size, pub readonly size: Size }

// A call that fails with one of these has changed nothing.
pub type Refusal = out_of_memory | arena_closed | object_open

Refusal is Shown {
  fn text(self) -> LogLine {
    match self {
      :out_of_memory => "the region has no stretch of free chunks that's long enough"
      :arena_closed => "the arena has been closed"
      :object_open => "the arena's open object has to be finished or discarded first"
    }
  }
}

// An arena's state. It's kept in the region, so that a cleanup that has only the handle can close
// the arena of a request that panicked.
type Slot {
  generation: u32,  // This counts both opens and closes, so no handle matches a vacant slot.
  start: Size = 0,  // The open object is start..end, and can grow up to limit without moving.
  end: Size = 0,
  limit: Size = 0,
  spill: Spill? = none,
  newest_chunk: Run? = none,
  next_vacant: u32? = none,
}

// The chunk that an open object moved to when it outgrew the current one. Until it's finished,
// nobody knows whether it will be oversized, so the current chunk's free space is parked here.
type Spill { chunk: Run, parked_start: Size, parked_limit: Size }

// Makes a region of `chunk_count * chunk_size` bytes. An object of more than `chunk_size` bytes is
// oversized.
pub fn Region.new(chunk_count: Size, chunk_size: ChunkSize = 4096) -> Region {
  Region {
    chunk_size,
    memory: List.filled(chunk_count * chunk_size, u8(0)),
    pool: Pool.new(chunk_count),
    older_chunk: List.filled(chunk_count, none),
  }
}

pub fn Region.total_bytes(self) -> Size { @memory.size }

// The bytes in chunks that no arena holds.
pub fn Region.free_bytes(self) -> Size { @pool.free_blocks * @chunk_size }

// Opens an arena, which takes no chunk until it needs one. This uses the heap only if more arenas
// are open at once than ever before.
pub fn Region.open(edit self) -> Arena {
  index = @first_vacant else { @add_slot() }
  edit slot = @slots[index]
  @first_vacant = slot.next_vacant
  slot.generation += 1
  Arena { slot: index, generation: slot.generation }
}

// Returns all of an arena's chunks to the region. Closing it again does nothing.
pub fn Region.close(edit self, arena: Arena) {
  claim never allocates
  claim not @is_open(arena)

  if not @is_open(arena) { return }

  if @slots[arena.slot].spill is some(spill) { @pool.release(spill.chunk) }
  var next = @slots[arena.slot].newest_chunk
  while next is some(chunk) {
    next = @older_chunk[chunk.first]
    @pool.release(chunk)
  }

  generation = arena.generation + 1
  @slots[arena.slot] = Slot { generation, next_vacant: @first_vacant }
  if generation < last_generation { @first_vacant = arena.slot }
}

// Runs `work` with a new arena, and closes it whether `work` returns or fails.
pub fn Region.with_arena<T: Owned, E>(edit self, work: fn(edit Region, Arena) -> T fails E) -> T
    fails E {
  arena = @open()
  answer = work(edit self, arena) catch failure {
    @close(arena)
    fail failure
  }

  @close(arena)
  answer
}

pub fn Region.is_open(self, arena: Arena) -> Bool {
  arena.slot < @slots.size and @slots[arena.slot].generation == arena.generation
}

// The bytes of the arena's current chunk that no finished object uses.
pub fn Region.room(self, arena: Arena) -> Size fails Refusal {
  if not @is_open(arena) { fail :arena_closed }
  @slots[arena.slot].room()
}

// Makes an object of `size` zeros.
pub inline fn Region.allocate(edit self, arena: Arena, size: Size) -> Object fails Refusal {
  claim never allocates
  claim if fails { identical(self, old self) }
  claim if (old self).can_bump(arena, size) { succeeds and identical(@pool, old @pool) }
  claim if succeeds {
    result.size == size and every byte in @bytes(result) { byte == 0 }
  }

  claim if succeeds and result.size > @chunk_size { same_free_space(old self, self, arena) }

  object = @place(arena, size)
  @memory[object.offset..object.offset + size].fill(0)
  object
}

// Makes an object that holds a copy of `bytes`.
pub inline fn Region.store(edit self, arena: Arena, bytes: [u8]) -> Object fails Refusal {
  claim never allocates
  claim if fails { identical(self, old self) }
  claim if (old self).can_bump(arena, bytes.size) { succeeds and identical(@pool, old @pool) }
  claim if succeeds { @bytes(result) == bytes }
  claim if succeeds and result.size > @chunk_size { same_free_space(old self, self, arena) }

  object = @place(arena, bytes.size)
  @memory[object.offset..object.offset + bytes.size].copy_from(bytes)
  object
}

// Returns an object's own bytes, which the caller can change if it can change the region.
pub fn Region.bytes(self, object: Object) -> edit [u8] fails Refusal {
  if not @is_open(object.arena) { fail :arena_closed }
  @memory[object.offset..object.offset + object.size]
}

// Copies an object out. Tasks that share a region need this, since a port can't return a borrow.
pub fn Region.append_to(self, object: Object, edit out: List<u8>) fails Refusal {
  out.extend(@bytes(object))
}

// Adds a byte to the arena's open object. An object is open for as long as it has unfinished bytes,
// and until then the arena refuses `allocate` and `store`.
pub inline fn Region.push(edit self, arena: Arena, byte: u8) fails Refusal {
  claim never allocates
  claim if fails { identical(self, old self) }
  claim if (old self).can_grow_in_place(arena, 1) { succeeds }
  claim if succeeds { @open_bytes(arena) == (old self).open_bytes(arena) + [byte] }
  claim if succeeds { same_free_space(old self, self, arena) }

  at = @grow(arena, 1)
  @memory[at] = byte
}

// Adds bytes to the arena's open object.
pub inline fn Region.extend(edit self, arena: Arena, bytes: [u8]) fails Refusal {
  claim never allocates
  claim if fails { identical(self, old self) }
  claim if (old self).can_grow_in_place(arena, bytes.size) { succeeds }
  claim if succeeds { @open_bytes(arena) == (old self).open_bytes(arena) + bytes }
  claim if succeeds { same_free_space(old self, self, arena) }

  at = @grow(arena, bytes.size)
  @memory[at..at + bytes.size].copy_from(bytes)
}

// Adds `count` zeros to the open object, and returns them to be written over. Followed by
// `truncate`, this is faster than `push` in a hot loop whose output has a known bound.
pub inline fn Region.extend_zeros(edit self, arena: Arena, count: Size) -> edit [u8] fails Refusal {
  at = @grow(arena, count)
  @memory[at..at + count].fill(0)
  @memory[at..at + count]
}

// Adds a finished object's bytes to the arena's open object. It may be another arena's.
pub fn Region.extend_object(edit self, arena: Arena, object: Object) fails Refusal {
  claim never allocates
  claim if fails { identical(self, old self) }
  claim if succeeds {
    @open_bytes(arena).size == (old self).open_bytes(arena).size + object.size
  }

  claim if succeeds { same_free_space(old self, self, arena) }

  if not @is_open(object.arena) { fail :arena_closed }
  at = @grow(arena, object.size)
  @memory.copy_items(object.offset, at, object.size)
}

// Returns the open object's bytes so far, which can be changed as a finished object's can.
pub fn Region.open_bytes(self, arena: Arena) -> edit [u8] fails Refusal {
  if not @is_open(arena) { fail :arena_closed }
  @memory[@slots[arena.slot].start..@slots[arena.slot].end]
}

// Keeps at most the first `size` bytes of the open object.
pub fn Region.truncate(edit self, arena: Arena, size: Size) fails Refusal {
  claim never allocates
  claim if fails { identical(self, old self) }
  claim if succeeds {
    @open_bytes(arena) == (old self).open_bytes(arena).first_items(size)
  }

  claim if succeeds { same_free_space(old self, self, arena) }

  if not @is_open(arena) { fail :arena_closed }
  edit slot = @slots[arena.slot]
  if size >= slot.end - slot.start { return }

  // An object that fits the current chunk again moves back, or a few bytes could hold a whole
  // chunk.
  if size <= slot.room() and slot.unpark() is some(chunk) {
    @memory.copy_items(chunk.first * @chunk_size, slot.start, size)
    @pool.release(chunk)
  }

  slot.end = slot.start + size
}

// Drops the open object, and gives back any chunk that it moved to.
pub fn Region.discard(edit self, arena: Arena) fails Refusal { @truncate(arena, 0) }

// Fixes the open object's size and offset. If nothing was added, the result is an empty object.
pub inline fn Region.finish(edit self, arena: Arena) -> Object fails Refusal {
  claim never allocates
  claim if fails { identical(self, old self) }
  claim succeeds == (old self).is_open(arena)
  claim if succeeds { @bytes(result) == (old self).open_bytes(arena) }
  claim if succeeds and result.size > @chunk_size { same_free_space(old self, self, arena) }

  if not @is_open(arena) { fail :arena_closed }
  edit slot = @slots[arena.slot]
  object = Object { arena, offset: slot.start, size: slot.end - slot.start }
  if slot.spill is none { slot.start = slot.end } else { @settle_spill(arena, object.size) }
  object
}

fn Region.add_slot(edit self) -> u32 {
  index = u32(@slots.size)
  @slots.push(Slot { generation: 0 })
  index
}

// Makes an object that still holds an earlier request's bytes, so the caller has to overwrite it.
inline fn Region.place(edit self, arena: Arena, size: Size) -> Object fails Refusal {
  if not @is_open(arena) { fail :arena_closed }
  edit slot = @slots[arena.slot]
  offset = slot.start
  if slot.end != offset { fail :object_open }
  if offset + size > slot.limit { return @place_in_new_chunk(arena, size) }

  (slot.start, slot.end) = (offset + size, offset + size)
  Object { arena, offset, size }
}

fn Region.place_in_new_chunk(edit self, arena: Arena, size: Size) -> Object fails Refusal {
  proved require arena.slot < @slots.size and @slots[arena.slot].spill is none

  chunk = @pool.acquire(size.ceil_div(@chunk_size)) else fail :out_of_memory
  @adopt(arena, chunk, size)
  Object { arena, offset: chunk.first * @chunk_size, size }
}

// Lengthens the open object, and returns the offset of its new bytes for the caller to overwrite.
inline fn Region.grow(edit self, arena: Arena, extra: Size) -> Size fails Refusal {
  if not @is_open(arena) { fail :arena_closed }
  edit slot = @slots[arena.slot]
  at = slot.end
  if at + extra > slot.limit { return @grow_past_limit(arena, extra) }

  slot.end = at + extra
  at
}

// Does what `grow` does, when the open object needs a new chunk or a longer one.
fn Region.grow_past_limit(edit self, arena: Arena, extra: Size) -> Size fails Refusal {
  proved require extra > 0

  edit slot = @slots[arena.slot]
  size = slot.end - slot.start
  count = (size + extra).ceil_div(@chunk_size)
  spill = match slot.spill {
    some(last) => Spill { ..last, chunk: @pool.grow(last.chunk, count) else fail :out_of_memory }
    none => Spill {
      chunk: @pool.acquire(count) else fail :out_of_memory,
      parked_start: slot.start,
      parked_limit: slot.limit,
    }
  }

  offset = spill.chunk.first * @chunk_size
  if offset != slot.start { @memory.copy_items(slot.start, offset, size) }
  limit = spill.chunk.end() * @chunk_size
  (slot.start, slot.end, slot.limit, slot.spill) = (offset, offset + size + extra, limit, spill)
  offset + size
}

// Keeps the blocks that a spilled object of this size covers, and gives back the rest.
fn Region.settle_spill(edit self, arena: Arena, size: Size) {
  chunk = @slots[arena.slot].unpark() else panic("the open object has spilled")
  used = Run { ..chunk, count: size.ceil_div(@chunk_size) }
  spare = Run { first: used.end(), count: chunk.count - used.count }
  if spare.count > 0 { @pool.release(spare) }
  @adopt(arena, used, size)
}

// Chains a chunk that begins with a finished object of this size. The arena goes on in the chunk
// with more room, which is never an oversized object's.
fn Region.adopt(edit self, arena: Arena, chunk: Run, size: Size) {
  proved require arena.slot < @slots.size and @slots[arena.slot].spill is none

  edit slot = @slots[arena.slot]
  @older_chunk[chunk.first] = replace(edit slot.newest_chunk, chunk)
  if @chunk_size - size > slot.room() {
    offset = chunk.first * @chunk_size
    slot.continue_in(offset + size, offset + @chunk_size)
  }
}

fn Slot.room(self) -> Int {
  if @spill is some(spill) { spill.parked_limit - spill.parked_start } else { @limit - @start }
}

// If the open object has spilled, goes back to the parked space and returns the object's chunk.
fn Slot.unpark(edit self) -> Run? {
  spill = try @spill.take()
  @continue_in(spill.parked_start, spill.parked_limit)
  spill.chunk
}

fn Slot.continue_in(edit self, start: Size, limit: Size) {
  (@start, @end, @limit) = (start, start, limit)
}

// Whether the part of an arena's current chunk that no finished object uses is the same in both.
spec fn same_free_space(before: Region, after: Region, arena: Arena) -> Bool {
  before.slots[arena.slot].free_space() == after.slots[arena.slot].free_space()
}

spec fn Slot.free_space(self) -> (Int, Int) {
  if @spill is some(spill) { (spill.parked_start, spill.parked_limit) } else { (@start, @limit) }
}

spec fn Region.can_grow_in_place(self, arena: Arena, extra: Int) -> Bool {
  @is_open(arena) and @slots[arena.slot].end + extra <= @slots[arena.slot].limit
}

// Whether no object is open, and one of this size fits in the current chunk.
spec fn Region.can_bump(self, arena: Arena, size: Int) -> Bool {
  @can_grow_in_place(arena, size) and @slots[arena.slot].start == @slots[arena.slot].end
}
