// Bump arenas for a server's requests, over chunks that are drawn from one shared byte region.
//
// A Region owns all of the memory. An Arena and an Object are small handles that can be copied
// freely, and stop working when the arena is closed. Nothing ties a handle to one region, so use it
// only with the region that it came from.

pub module

import hint

import ./pool { Pool, Run }

// A slot that reaches this generation is retired, since wrapping would revive its old handles.
const last_generation = u32.max_value() - 1

pub type ChunkSize = Size where it > 0

pub unique type Region {
  pub readonly chunk_size: ChunkSize,
  memory: List<u8>,
  pool: Pool,
  older_chunk: List<Run?>,  // By a chunk's first block, the next chunk in its arena's chain.
  slots: List<Slot> = [],
  first_vacant: u32? = none,
}

// One request's share of a region.
pub type Arena { slot: u32, generation: u32 }

// A finished object. It stays at this offset in the region until its arena is closed.
pub type Object { arena: Arena, pub readonly offset: Size, pub readonly size: Size }

// A call that fails with one of these has changed nothing.
pub type Refusal = out_of_memory | arena_closed

Refusal is Shown {
  fn text(self) -> LogLine {
    match self {
      :out_of_memory => "the region has no stretch of free chunks that's long enough"
      :arena_closed => "the arena has been closed"
    }
  }
}

// An arena's state. It's kept in the region, so that a cleanup that has only the handle can close
// the arena of a request that panicked.
type Slot {
  generation: u32,  // This counts both opens and closes, so no handle matches a vacant slot.
  start: Size = 0,  // The current chunk's free space is start..limit.
  limit: Size = 0,
  newest_chunk: Run? = none,
  next_vacant: u32? = none,
}

// Makes a region of `chunk_count * chunk_size` bytes. An object of more than `chunk_size` bytes is
// oversized.
pub fn Region.new(chunk_count: Size, chunk_size: ChunkSize = 4096) -> Region {
  Region {
    chunk_size,
    memory: List.filled(chunk_count * chunk_size, u8(0)),
    pool: Pool.new(chunk_count),
    older_chunk: List.filled(chunk_count, none),
  }
}

pub fn Region.total_bytes(self) -> Size { @memory.size }

// The bytes in chunks that no arena holds.
pub fn Region.free_bytes(self) -> Size { @pool.free_blocks * @chunk_size }

// Opens an arena, which takes no chunk until it needs one. This uses the heap only if more arenas
// are open at once than ever before.
pub fn Region.open(edit self) -> Arena {
  index = @first_vacant else { @add_slot() }
  edit slot = @slots[index]
  @first_vacant = slot.next_vacant
  slot.generation += 1
  Arena { slot: index, generation: slot.generation }
}

// Returns all of an arena's chunks to the region. Closing it again does nothing.
pub fn Region.close(edit self, arena: Arena) {
  if not @is_open(arena) { return }

  var next = @slots[arena.slot].newest_chunk
  while next is some(chunk) {
    next = @older_chunk[chunk.first]
    @pool.release(chunk)
  }

  generation = arena.generation + 1
  @slots[arena.slot] = Slot { generation, next_vacant: @first_vacant }
  if generation < last_generation { @first_vacant = arena.slot }
}

pub fn Region.is_open(self, arena: Arena) -> Bool {
  arena.slot < @slots.size and @slots[arena.slot].generation == arena.generation
}

// The bytes of the arena's current chunk that no finished object uses.
pub fn Region.room(self, arena: Arena) -> Size fails Refusal {
  if not @is_open(arena) { fail :arena_closed }
  @slots[arena.slot].limit - @slots[arena.slot].start
}

// Makes an object of `size` zeros.
pub inline fn Region.allocate(edit self, arena: Arena, size: Size) -> Object fails Refusal {
  object = @place(arena, size)
  @memory[object.offset..object.offset + size].fill(0)
  object
}

// Makes an object that holds a copy of `bytes`.
pub inline fn Region.store(edit self, arena: Arena, bytes: [u8]) -> Object fails Refusal {
  object = @place(arena, bytes.size)
  @memory[object.offset..object.offset + bytes.size].copy_from(bytes)
  object
}

// Returns an object's own bytes, which the caller can change if it can change the region.
pub fn Region.bytes(self, object: Object) -> edit [u8] fails Refusal {
  if not @is_open(object.arena) { fail :arena_closed }
  @memory[object.offset..object.offset + object.size]
}

fn Region.add_slot(edit self) -> u32 {
  index = u32(@slots.size)
  @slots.push(Slot { generation: 0 })
  index
}

// Makes an object that still holds an earlier request's bytes, so the caller has to overwrite it.
inline fn Region.place(edit self, arena: Arena, size: Size) -> Object fails Refusal {
  if not @is_open(arena) { fail :arena_closed }
  edit slot = @slots[arena.slot]
  offset = slot.start
  if offset + size > slot.limit { return @place_in_new_chunk(arena, size) }

  slot.start = offset + size
  Object { arena, offset, size }
}

fn Region.place_in_new_chunk(edit self, arena: Arena, size: Size) -> Object fails Refusal {
  hint.no_inline()
  chunk = @pool.acquire(size.ceil_div(@chunk_size)) else fail :out_of_memory
  edit slot = @slots[arena.slot]
  @older_chunk[chunk.first] = replace(edit slot.newest_chunk, chunk)

  // The arena goes on in the chunk with more room, which is never an oversized object's.
  offset = chunk.first * @chunk_size
  if @chunk_size - size > slot.limit - slot.start {
    (slot.start, slot.limit) = (offset + size, offset + @chunk_size)
  }

  Object { arena, offset, size }
}
