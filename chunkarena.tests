import ./helpers { numbered }

// These let the other test files see what a caller can't.
pub const overrun = overrun_size

pub fn fill_memory(edit region: Region, byte: u8) { region.memory.fill(byte) }

pub fn open_offset(region: Region, arena: Arena) -> Size fails Refusal {
  region.ledger.cursor_of(region.cursor, arena).start
}

pub fn spill_of(region: Region, arena: Arena) -> Run? {
  region.ledger.slots[slot_of(arena.id)].spill?.chunk
}

test "small objects are packed end to end, and then go on in another chunk" {
  var region = Region.new(4, chunk_size: 8)
  arena = region.open()
  expect region.free_bytes() == 32
  method = region.store(arena, "GET")
  path = region.store(arena, "/tea")
  expect path.offset == method.offset + 3 and region.room(arena) == 1
  version = region.store(arena, "1.1")
  expect region.room(arena) == 5 and region.free_bytes() == 16
  expect region.bytes(method) == "GET" and region.bytes(path) == "/tea"
  expect region.bytes(version) == "1.1"
}

test "the arena stays in its chunk if a new one has less room" {
  var region = Region.new(4, chunk_size: 8)
  arena = region.open()
  first = region.allocate(arena, 2)
  _ = region.allocate(arena, 7)
  expect region.allocate(arena, 6).offset == first.offset + 2
}

test "an oversized object leaves the current chunk's free space in use" {
  var region = Region.new(8, chunk_size: 8)
  arena = region.open()
  first = region.allocate(arena, each(1..8))
  _ = region.allocate(arena, each(9, 16, 17, 56))
  expect region.allocate(arena, 1).offset == first.offset + first.size
}

test "nothing shares an oversized object's chunk" {
  var region = Region.new(3, chunk_size: 8)
  arena = region.open()
  expect region.allocate(arena, 9).offset == 0
  expect region.allocate(arena, 1).offset == 16
}

test "closing every arena makes the whole region usable again" {
  var region = Region.new(12, chunk_size: 8)
  arenas = [region.open(), region.open()]
  for size in [5, 20, 7, 8] {
    for arena in arenas { _ = region.allocate(arena, size) }
  }

  expect region.free_bytes() == 0
  first = each(0, 1)
  region.close(arenas[first])
  expect region.free_bytes() == 48
  region.close(arenas[1 - first])
  expect region.free_bytes() == 96 and region.total_bytes() == 96
  arena = region.open()
  expect region.allocate(arena, 96).size == 96
}

test "a recycled chunk shows nothing of the last request" {
  var region = Region.new(2, chunk_size: 8)
  earlier = region.open()
  _ = region.store(earlier, "password=hunter2")
  region.close(earlier)
  later = region.open()
  object = region.allocate(later, each(4, 16))
  expect region.bytes(object).all(byte => byte == 0)
}

test "a closed arena's handles can't reach the arena that took its place" {
  var region = Region.new(1, chunk_size: 8)
  closed = region.open()
  stale = region.store(closed, "old")
  region.close(closed)
  arena = region.open()
  fresh = region.store(arena, "new")
  expect slot_of(arena.id) == slot_of(closed.id) and fresh.offset == stale.offset

  expect region.bytes(stale) fails :arena_closed
  expect region.store(closed, "x") fails :arena_closed
  expect region.allocate(closed, 1) fails :arena_closed
  expect region.room(closed) fails :arena_closed
  expect region.push(closed, 'x') fails :arena_closed
  expect region.extend(closed, "x") fails :arena_closed
  expect region.extend_object(closed, fresh) fails :arena_closed
  expect region.extend_object(arena, stale) fails :arena_closed
  expect region.open_bytes(closed) fails :arena_closed
  expect region.discard(closed) fails :arena_closed
  expect region.finish(closed) fails :arena_closed
  region.close(closed)
  expect region.bytes(fresh) == "new" and region.free_bytes() == 0
}

test "another region's object is refused if it lies past this one's end" {
  var large = Region.new(1, chunk_size: 100), small = Region.new(1, chunk_size: 8)
  owner = large.open()
  _ = large.allocate(owner, each(6, 90))
  foreign = large.store(owner, "tea")
  arena = small.open()
  expect arena == owner

  var out = List<u8>()
  expect small.bytes(foreign) fails :arena_closed
  expect small.append_to(foreign, edit out) fails :arena_closed
  expect small.extend_object(arena, foreign) fails :arena_closed
  expect out.is_empty() and small.open_bytes(arena).is_empty() and small.free_bytes() == 8
}

test "an object can be written in place" {
  var region = Region.new(1)
  arena = region.open()
  object = region.allocate(arena, 3)
  region.bytes(object).copy_from("tea")
  expect region.bytes(object) == "tea"
}

test "a refused allocation leaves the arena usable" {
  var region = Region.new(2, chunk_size: 8)
  arena = region.open()
  _ = region.allocate(arena, 3)
  expect region.allocate(arena, each(9, 1 << 56)) fails :out_of_memory
  expect region.free_bytes() == 8 and region.allocate(arena, 5).offset == 3
}

test "an empty object needs no chunk" {
  var region = Region.new(0)
  arena = region.open()
  empty = region.store(arena, "")
  expect region.bytes(empty).is_empty()
  expect region.allocate(arena, 1) fails :out_of_memory
}

test "a steady turnover of requests reuses their slots" {
  var region = Region.new(1)
  for _ in 0..100 {
    arenas = [region.open(), region.open()]
    for arena in arenas { region.close(arena) }
  }

  expect region.ledger.slots.size == 2
}

test "a slot is retired before its generation wraps" {
  var region = Region.new(1)
  region.ledger.slots.push(Slot { cursor: Cursor { id: last_generation - 2 } })
  region.ledger.first_vacant = 0
  arena = region.open()
  region.close(arena)
  expect slot_of(arena.id) == 0 and slot_of(region.open().id) == 1
}

test "a dropped object stays dropped when the count of emptyings passes a power of two" {
  var region = Region.new(1)
  arena = region.open()
  dropped = region.store(arena, "old")
  region.cursor.times_emptied = (u64(1) << each(1..64)) - 1
  region.empty(arena)
  fresh = region.store(arena, "new")
  expect region.bytes(dropped) fails :arena_closed
  expect region.bytes(fresh) == "new"
}

test "an open object keeps every byte as it changes chunks" {
  var region = Region.new(100, chunk_size: 8)
  arena = region.open()
  neighbor = region.open()
  _ = region.store(arena, "GET")
  body = numbered(100)
  for at, byte in body {
    region.push(arena, byte)
    expect region.open_bytes(arena) == body[..at + 1]
    _ = region.store(neighbor, "xx")  // This takes the chunks that the object would grow into.
  }

  object = region.finish(arena)
  expect region.bytes(object) == body and region.open_bytes(arena).is_empty()
}

test "an object that grows to be oversized gives back the space that it started in" {
  var region = Region.new(8, chunk_size: 8)
  arena = region.open()
  _ = region.store(arena, "GET")
  for byte in numbered(each(9, 16, 17, 56)) { region.push(arena, byte) }
  _ = region.finish(arena)
  expect region.room(arena) == 5 and region.allocate(arena, 5).offset == 3
}

test "an open object can grow to fill the region, wherever it started" {
  var region = Region.new(6, chunk_size: 8)
  earlier = region.open()
  _ = region.allocate(earlier, 8 * each(0..6))
  arena = region.open()
  for byte in numbered(48) {
    region.push(arena, byte)
    region.close(earlier)
  }

  expect region.push(arena, 0) fails :out_of_memory
  object = region.finish(arena)
  expect region.bytes(object) == numbered(48)
}

test "the spare chunks of an open object come back however it ends" {
  var region = Region.new(20, chunk_size: 8)
  arena = region.open()
  neighbor = region.open()
  region.extend(arena, numbered(32))
  _ = region.allocate(neighbor, 1)
  region.push(arena, 0)
  expect region.free_bytes() == 160 - 8 - 64

  ending = each(0, 1, 2)
  match ending {
    0 => _ = region.finish(arena)
    1 => region.discard(arena)
    else => region.close(arena)
  }

  expect region.free_bytes() == if ending == 0 { 160 - 8 - 40 } else { 160 - 8 }
}

const huge_sizes: List<Size> = [
  1 << 32,
  Size.max_items(),
  Size.largest() - 64,
  Size.largest() - 1,
  Size.largest(),
]

test "a size near the largest is refused, whatever state the arena is in" {
  var region = Region.new(40, chunk_size: each(1, 2, 8, 4096))
  arena = region.open()
  first = region.store(arena, "GET")
  open = numbered(each(0, 1, 20))
  region.extend(arena, open)
  if each(false, true) { _ = region.open() }  // The arena is then no longer the active one.
  (room, free_bytes) = (region.room(arena), region.free_bytes())

  size = each(huge_sizes)
  expect region.extend_zeros(arena, size) fails :out_of_memory
  if open.is_empty() {
    expect region.allocate(arena, size) fails :out_of_memory
  } else {
    expect region.allocate(arena, size) fails :object_open
  }

  region.truncate(arena, size)
  expect region.room(arena) == room and region.free_bytes() == free_bytes
  expect region.bytes(first) == "GET" and region.open_bytes(arena) == open
}

test "a region with no chunks refuses every size, however large a chunk would be" {
  var region = Region.new(0, chunk_size: each(1, Size.largest()))
  arena = region.open()
  size = each(1, Size.largest())
  expect region.allocate(arena, size) fails :out_of_memory
  expect region.extend_zeros(arena, size) fails :out_of_memory
}

test "only the newest object can be open" {
  var region = Region.new(1)
  arena = region.open()
  region.push(arena, 'a')
  expect region.allocate(arena, each(0, 1)) fails :object_open
  expect region.store(arena, "b") fails :object_open
  region.discard(arena)
  expect region.store(arena, "b").offset == 0
}

test "an open object can be built from finished ones, shortened and patched" {
  var region = Region.new(4, chunk_size: 8)
  arena = region.open()
  words = [region.store(arena, "tea"), region.store(arena, "milk")]
  for word in words {
    region.extend_object(arena, word)
    region.push(arena, ',')
  }

  region.truncate(arena, 8)
  region.open_bytes(arena)[0] = 'T'
  list = region.finish(arena)
  expect region.bytes(list) == "Tea,milk"
}

test "a short write near the end of a chunk leaves the next chunk alone" {
  var region = Region.new(2, chunk_size: 128)
  arena = region.open()
  word = region.store(arena, "tea")
  neighbor = region.open()
  next = region.store(neighbor, numbered(128))
  _ = region.allocate(arena, each(58..=64))
  match each(0, 1, 2) {
    0 => _ = region.allocate(arena, 3)
    1 => _ = region.extend_zeros(arena, 3).size
    else => region.extend_object(arena, word)
  }

  expect region.bytes(next) == numbered(128)
}

test "an object at the very end of the region can be joined, and shows nothing around it" {
  var region = Region.new(2, chunk_size: 128)
  arena = region.open()
  _ = region.store(arena, "GET")
  neighbor = region.open()
  _ = region.allocate(neighbor, 128 - each(3, 63, 64, 65))
  word = region.store(neighbor, "tea")
  _ = region.store(neighbor, numbered(region.room(neighbor)))
  region.extend_object(arena, word)
  joined = region.finish(arena)
  after = region.allocate(arena, 70)
  expect region.bytes(joined) == "tea" and region.bytes(after).all(byte => byte == 0)
}

test "an object that's cut short enough moves back to the current chunk" {
  var region = Region.new(4, chunk_size: 8)
  arena = region.open()
  _ = region.store(arena, "GET")
  region.extend(arena, "/tea?milk=no")
  region.truncate(arena, 4)
  path = region.finish(arena)
  expect path.offset == 3 and region.bytes(path) == "/tea" and region.free_bytes() == 24
}

test "with_arena closes its arena whether the work returns or fails" {
  var region = Region.new(1, chunk_size: 8)
  expect region.with_arena((edit memory, arena) => memory.store(arena, "GET").size) == 3
  expect region.free_bytes() == 8
  expect region.with_arena((edit memory, arena) => {
    for byte in numbered(9) { memory.push(arena, byte) }
  }) fails :out_of_memory

  expect region.free_bytes() == 8
}
