test "small objects are packed end to end, and then go on in another chunk" {
  var region = Region.new(4, chunk_size: 8)
  arena = region.open()
  expect region.free_bytes() == 32
  method = region.store(arena, "GET")
  path = region.store(arena, "/tea")
  expect path.offset == method.offset + 3 and region.room(arena) == 1
  version = region.store(arena, "1.1")
  expect region.room(arena) == 5 and region.free_bytes() == 16
  expect region.bytes(method) == "GET" and region.bytes(path) == "/tea"
  expect region.bytes(version) == "1.1"
}

test "the arena stays in its chunk if a new one has less room" {
  var region = Region.new(4, chunk_size: 8)
  arena = region.open()
  first = region.allocate(arena, 2)
  _ = region.allocate(arena, 7)
  expect region.allocate(arena, 6).offset == first.offset + 2
}

test "an oversized object leaves the current chunk's free space in use" {
  var region = Region.new(8, chunk_size: 8)
  arena = region.open()
  first = region.allocate(arena, each(1..8))
  _ = region.allocate(arena, each(9, 16, 17, 56))
  expect region.allocate(arena, 1).offset == first.offset + first.size
}

test "nothing shares an oversized object's chunk" {
  var region = Region.new(3, chunk_size: 8)
  arena = region.open()
  expect region.allocate(arena, 9).offset == 0
  expect region.allocate(arena, 1).offset == 16
}

test "closing every arena makes the whole region usable again" {
  var region = Region.new(12, chunk_size: 8)
  arenas = [region.open(), region.open()]
  for size in [5, 20, 7, 8] {
    for arena in arenas { _ = region.allocate(arena, size) }
  }

  expect region.free_bytes() == 0
  first = each(0, 1)
  region.close(arenas[first])
  expect region.free_bytes() == 48
  region.close(arenas[1 - first])
  expect region.free_bytes() == 96 and region.total_bytes() == 96
  arena = region.open()
  expect region.allocate(arena, 96).size == 96
}

test "a recycled chunk shows nothing of the last request" {
  var region = Region.new(2, chunk_size: 8)
  earlier = region.open()
  _ = region.store(earlier, "password=hunter2")
  region.close(earlier)
  later = region.open()
  object = region.allocate(later, each(4, 16))
  expect region.bytes(object).all(byte => byte == 0)
}

test "a closed arena's handles can't reach the arena that took its place" {
  var region = Region.new(1, chunk_size: 8)
  closed = region.open()
  stale = region.store(closed, "old")
  region.close(closed)
  arena = region.open()
  fresh = region.store(arena, "new")
  expect arena.slot == closed.slot and fresh.offset == stale.offset

  expect region.bytes(stale) fails :arena_closed
  expect region.store(closed, "x") fails :arena_closed
  expect region.allocate(closed, 1) fails :arena_closed
  expect region.room(closed) fails :arena_closed
  expect region.push(closed, 'x') fails :arena_closed
  expect region.extend(closed, "x") fails :arena_closed
  expect region.extend_object(closed, fresh) fails :arena_closed
  expect region.extend_object(arena, stale) fails :arena_closed
  expect region.open_bytes(closed) fails :arena_closed
  expect region.discard(closed) fails :arena_closed
  expect region.finish(closed) fails :arena_closed
  region.close(closed)
  expect region.bytes(fresh) == "new" and region.free_bytes() == 0
}

test "an object can be written in place" {
  var region = Region.new(1)
  arena = region.open()
  object = region.allocate(arena, 3)
  region.bytes(object).copy_from("tea")
  expect region.bytes(object) == "tea"
}

test "a refused allocation leaves the arena usable" {
  var region = Region.new(2, chunk_size: 8)
  arena = region.open()
  _ = region.allocate(arena, 3)
  expect region.allocate(arena, each(9, 1 << 56)) fails :out_of_memory
  expect region.free_bytes() == 8 and region.allocate(arena, 5).offset == 3
}

test "an empty object needs no chunk" {
  var region = Region.new(0)
  arena = region.open()
  empty = region.store(arena, "")
  expect region.bytes(empty).is_empty()
  expect region.allocate(arena, 1) fails :out_of_memory
}

test "a steady turnover of requests reuses their slots" {
  var region = Region.new(1)
  for _ in 0..100 {
    arenas = [region.open(), region.open()]
    for arena in arenas { region.close(arena) }
  }

  expect region.slots.size == 2
}

test "a slot is retired before its generation wraps" {
  var region = Region.new(1)
  region.slots.push(Slot { generation: last_generation - 2 })
  region.first_vacant = 0
  arena = region.open()
  region.close(arena)
  expect arena.slot == 0 and region.open().slot == 1
}

fn numbered(size: Size) -> List<u8> { List.filled_by(size, at => u8(at % 251 + 1)) }

test "an open object keeps every byte as it changes chunks" {
  var region = Region.new(100, chunk_size: 8)
  arena = region.open()
  neighbor = region.open()
  _ = region.store(arena, "GET")
  body = numbered(100)
  for at, byte in body {
    region.push(arena, byte)
    expect region.open_bytes(arena) == body[..at + 1]
    _ = region.store(neighbor, "xx")  // This takes the chunks that the object would grow into.
  }

  object = region.finish(arena)
  expect region.bytes(object) == body and region.open_bytes(arena).is_empty()
}

test "an object that grows to be oversized gives back the space that it started in" {
  var region = Region.new(8, chunk_size: 8)
  arena = region.open()
  _ = region.store(arena, "GET")
  for byte in numbered(each(9, 16, 17, 56)) { region.push(arena, byte) }
  _ = region.finish(arena)
  expect region.room(arena) == 5 and region.allocate(arena, 5).offset == 3
}

test "an open object can grow to fill the region, wherever it started" {
  var region = Region.new(6, chunk_size: 8)
  earlier = region.open()
  _ = region.allocate(earlier, 8 * each(0..6))
  arena = region.open()
  for byte in numbered(48) {
    region.push(arena, byte)
    region.close(earlier)
  }

  expect region.push(arena, 0) fails :out_of_memory
  object = region.finish(arena)
  expect region.bytes(object) == numbered(48)
}

test "the spare chunks of an open object come back however it ends" {
  var region = Region.new(20, chunk_size: 8)
  arena = region.open()
  neighbor = region.open()
  region.extend(arena, numbered(32))
  _ = region.allocate(neighbor, 1)
  region.push(arena, 0)
  expect region.free_bytes() == 160 - 8 - 64

  ending = each(0, 1, 2)
  match ending {
    0 => _ = region.finish(arena)
    1 => region.discard(arena)
    else => region.close(arena)
  }

  expect region.free_bytes() == if ending == 0 { 160 - 8 - 40 } else { 160 - 8 }
}

test "only the newest object can be open" {
  var region = Region.new(1)
  arena = region.open()
  region.push(arena, 'a')
  expect region.allocate(arena, each(0, 1)) fails :object_open
  expect region.store(arena, "b") fails :object_open
  region.discard(arena)
  expect region.store(arena, "b").offset == 0
}

test "an open object can be built from finished ones, shortened and patched" {
  var region = Region.new(4, chunk_size: 8)
  arena = region.open()
  words = [region.store(arena, "tea"), region.store(arena, "milk")]
  for word in words {
    region.extend_object(arena, word)
    region.push(arena, ',')
  }

  region.truncate(arena, 8)
  region.open_bytes(arena)[0] = 'T'
  list = region.finish(arena)
  expect region.bytes(list) == "Tea,milk"
}
