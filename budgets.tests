// Counts and budgets, as a caller sees them.
import ./chunkarena { Region }
import ./helpers { numbered, three_arenas }

test "an arena holds whole chunks, and its peak outlasts them" {
  var (region, a, b, _) = three_arenas()
  _ = region.store(a, numbered(12))
  _ = region.store(a, numbered(20))
  expect region.held_bytes(a) == 48
  region.extend(a, numbered(10))
  expect region.held_bytes(a) == 64
  region.discard(a)
  expect region.held_bytes(a) == 48 and region.peak_bytes(a) == 64
  expect region.held_bytes(b) == 0 and region.free_bytes() == 80 and region.unpromised_bytes() == 80

  region.close(a)
  next = region.open()
  expect region.held_bytes(next) == 0 and region.peak_bytes(next) == 0
}

test "spare chunks are held until the object is finished, and a move is counted once" {
  var (region, a, b, _) = three_arenas()
  region.extend(a, numbered(32))
  _ = region.store(b, "x")
  region.push(a, 33)
  expect region.held_bytes(a) == 64 and region.peak_bytes(a) == 64
  _ = region.finish(a)
  expect region.held_bytes(a) == 48 and region.peak_bytes(a) == 64
}

test "a closed arena, or one with another tag, has no counts and no budget" {
  var (region, _, b, _) = three_arenas()
  var other = Region.new(8, chunk_size: 16, tag: 1)
  region.close(b)
  arena = each(b, other.open())
  expect region.held_bytes(arena) fails :arena_closed
  expect region.peak_bytes(arena) fails :arena_closed
  expect region.set_budget(arena, limit: 0) fails :arena_closed
  expect region.set_budget(arena, guarantee: 16) fails :arena_closed
  expect region.set_budget(arena, limit: 0, guarantee: 1000) fails :arena_closed
  expect region.unpromised_bytes() == 128
}

test "a limit stops its own arena and no other, and ends with it" {
  var (region, a, b, _) = three_arenas()
  region.set_budget(a, limit: 40)
  _ = region.store(a, numbered(12))
  _ = region.store(a, numbered(20))
  expect region.store(a, numbered(5)) fails :over_limit
  expect region.store(a, numbered(1000)) fails :over_limit
  _ = region.store(a, numbered(4))

  _ = region.store(b, numbered(80))
  expect region.store(a, "x") fails :over_limit
  expect region.store(b, "x") fails :out_of_memory

  region.close(b)
  region.close(a)
  next = region.open()
  expect region.store(next, numbered(128)).size == 128
}

test "an open object moves within its limit, and goes on once that's raised" {
  var (region, a, b, _) = three_arenas()
  region.set_budget(a, limit: 48)
  region.extend(a, numbered(32))
  _ = region.store(b, "x")
  region.push(a, 33)
  expect region.held_bytes(a) == 48 and region.peak_bytes(a) == 48 and region.free_bytes() == 64

  region.extend(a, numbered(48)[33..])
  expect region.push(a, 49) fails :over_limit
  expect region.store(a, "x") fails :object_open
  expect region.set_budget(a, limit: 32) fails :over_limit

  region.set_budget(a, limit: 64)
  region.push(a, 49)
  object = region.finish(a)
  expect region.bytes(object) == numbered(49)
}

test "a limit of 0 allows only empty objects" {
  var (region, a, _, _) = three_arenas()
  region.set_budget(a, limit: 0)
  expect region.store(a, "").size == 0 and region.finish(a).size == 0
  expect region.push(a, 1) fails :over_limit
  expect region.allocate(a, 1) fails :over_limit
}

test "the largest limit is still a limit" {
  var (region, a, _, _) = three_arenas()
  region.set_budget(a, limit: 1 << 56)
  expect region.allocate(a, 1 << 56) fails :out_of_memory
  region.push(a, 1)
  expect region.extend_zeros(a, (1 << 56) - 1) fails :out_of_memory
  expect region.extend_zeros(a, 1 << 56) fails :over_limit
}

test "a limit can round up to more than the largest size" {
  var region = Region.new(8, chunk_size: 3)
  arena = region.open()
  region.set_budget(arena, limit: 1 << 56)
  region.extend(arena, "ab")
  expect region.extend_zeros(arena, 1 << 56) fails :out_of_memory
  region.push(arena, 'c')
  expect region.extend_zeros(arena, 1 << 56) fails :over_limit
}

test "promised bytes are kept from others, and are promised again when they're given back" {
  var (region, a, b, _) = three_arenas()
  region.set_budget(a, guarantee: 40)
  expect region.held_bytes(a) == 0 and region.free_bytes() == 128
  expect region.unpromised_bytes() == 80
  expect region.store(b, numbered(81)) fails :out_of_memory
  _ = region.store(b, numbered(80))
  expect region.store(b, "x") fails :out_of_memory

  region.extend(a, numbered(20))
  expect region.held_bytes(a) == 32
  region.discard(a)
  expect region.free_bytes() == 48 and region.unpromised_bytes() == 0
  expect region.store(b, "x") fails :out_of_memory

  for _ in 0..3 { _ = region.store(a, numbered(16)) }
  expect region.store(a, numbered(16)) fails :out_of_memory
}

test "an open object reserves no promised chunk, and goes on once the promise ends" {
  var (region, a, b, c) = three_arenas()
  region.set_budget(a, guarantee: 64)
  region.extend(b, numbered(32))
  _ = region.store(c, "x")
  region.push(b, 33)
  expect region.held_bytes(b) == 48 and region.free_bytes() == 64 and region.unpromised_bytes() == 0

  region.extend(b, numbered(48)[33..])
  expect region.push(b, 49) fails :out_of_memory
  region.close(a)
  expect region.unpromised_bytes() == 64
  region.push(b, 49)
  expect region.open_bytes(b) == numbered(49)
}

test "a budget replaces the last one, if all the promises can then be kept" {
  var (region, a, b, _) = three_arenas()
  _ = region.store(b, numbered(40))
  expect region.set_budget(a, guarantee: 81) fails :out_of_memory
  for _ in 0..2 { region.set_budget(a, guarantee: 80) }
  region.set_budget(b, guarantee: 48)
  expect region.set_budget(b, guarantee: 49) fails :out_of_memory
  expect region.set_budget(a, limit: 80, guarantee: 96) fails :over_limit
  expect region.unpromised_bytes() == 0

  region.set_budget(a, limit: 20, guarantee: 30)
  expect region.unpromised_bytes() == 48
  region.set_budget(a)
  expect region.unpromised_bytes() == 80
  expect region.store(a, numbered(80)).size == 80
}

test "a promise is for a number of chunks, which needn't be adjacent" {
  var (region, a, b, c) = three_arenas()
  for _ in 0..4 {
    for arena in [b, c] { _ = region.store(arena, numbered(16)) }
  }

  region.close(c)
  region.set_budget(a, guarantee: 64)
  expect region.store(a, numbered(17)) fails :out_of_memory
  expect region.peak_bytes(a) == 0
  for _ in 0..4 { _ = region.store(a, numbered(16)) }
}

test "a guarantee that's refused leaves the old limit in force" {
  var (region, a, _, _) = three_arenas()
  region.set_budget(a, limit: 16)
  expect region.set_budget(a, guarantee: 1 << 56) fails :out_of_memory
  expect region.unpromised_bytes() == 128
  expect region.store(a, numbered(17)) fails :over_limit
}

test "an endless upload can't take the chunks that a hundred replies need" {
  var region = Region.new(1024)
  requests = List.filled_by(100, _ => region.open())
  for arena in requests {
    region.set_budget(arena, guarantee: 8192)
    _ = region.allocate(arena, 500)
  }

  upload = region.open()
  packet = numbered(1460)
  loop {
    region.extend(upload, packet) catch :out_of_memory { break }
  }

  expect region.held_bytes(upload) == 824 * 4096
  for arena in requests { _ = region.allocate(arena, 4096) }
}

test "room counts the open object's bytes, so less than that can be over the limit" {
  var (region, a, _, _) = three_arenas()
  region.set_budget(a, limit: 16)
  _ = region.store(a, numbered(4))
  region.extend(a, numbered(10))
  expect region.room(a) == 12
  expect region.extend(a, numbered(3)) fails :over_limit
  region.extend(a, numbered(2))
  object = region.finish(a)
  expect object.offset == 4 and object.size == 12 and region.room(a) == 0
}
