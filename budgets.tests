// Counts and budgets, as a caller sees them.
import ./chunkarena { Arena, Region }

// A region of 8 chunks of 16 bytes, with three open arenas.
fn three_arenas() -> (Region, Arena, Arena, Arena) {
  var region = Region.new(8, chunk_size: 16)
  (a, b, c) = (region.open(), region.open(), region.open())
  (region, a, b, c)
}

fn numbered(size: Size) -> List<u8> { List.filled_by(size, at => u8(at % 251 + 1)) }

test "an arena holds whole chunks, and its peak outlasts them" {
  var (region, a, b, _) = three_arenas()
  _ = region.store(a, numbered(12))
  _ = region.store(a, numbered(20))
  expect region.held_bytes(a) == 48
  region.extend(a, numbered(10))
  expect region.held_bytes(a) == 64
  region.discard(a)
  expect region.held_bytes(a) == 48 and region.peak_bytes(a) == 64
  expect region.held_bytes(b) == 0 and region.free_bytes() == 80

  region.close(a)
  next = region.open()
  expect region.held_bytes(next) == 0 and region.peak_bytes(next) == 0
}

test "spare chunks are held until the object is finished, and a move is counted once" {
  var (region, a, b, _) = three_arenas()
  region.extend(a, numbered(32))
  _ = region.store(b, "x")
  region.push(a, 33)
  expect region.held_bytes(a) == 64 and region.peak_bytes(a) == 64
  _ = region.finish(a)
  expect region.held_bytes(a) == 48 and region.peak_bytes(a) == 64
}

test "a closed arena, or one with another tag, has no counts and no budget" {
  var (region, _, b, _) = three_arenas()
  var other = Region.new(8, chunk_size: 16, tag: 1)
  region.close(b)
  arena = each(b, other.open())
  expect region.held_bytes(arena) fails :arena_closed
  expect region.peak_bytes(arena) fails :arena_closed
  expect region.set_budget(arena, limit: 0) fails :arena_closed
}

test "a limit stops its own arena and no other, and ends with it" {
  var (region, a, b, _) = three_arenas()
  region.set_budget(a, limit: 40)
  _ = region.store(a, numbered(12))
  _ = region.store(a, numbered(20))
  expect region.store(a, numbered(5)) fails :over_limit
  expect region.store(a, numbered(1000)) fails :over_limit
  _ = region.store(a, numbered(4))

  _ = region.store(b, numbered(80))
  expect region.store(a, "x") fails :over_limit
  expect region.store(b, "x") fails :out_of_memory

  region.close(b)
  region.close(a)
  next = region.open()
  expect region.store(next, numbered(128)).size == 128
}

test "an open object moves within its limit, and goes on once that's raised" {
  var (region, a, b, _) = three_arenas()
  region.set_budget(a, limit: 48)
  region.extend(a, numbered(32))
  _ = region.store(b, "x")
  region.push(a, 33)
  expect region.held_bytes(a) == 48 and region.peak_bytes(a) == 48 and region.free_bytes() == 64

  region.extend(a, numbered(48)[33..])
  expect region.push(a, 49) fails :over_limit
  expect region.store(a, "x") fails :object_open
  expect region.set_budget(a, limit: 32) fails :over_limit

  region.set_budget(a, limit: 64)
  region.push(a, 49)
  object = region.finish(a)
  expect region.bytes(object) == numbered(49)
}

test "a limit of 0 allows only empty objects" {
  var (region, a, _, _) = three_arenas()
  region.set_budget(a, limit: 0)
  expect region.store(a, "").size == 0 and region.finish(a).size == 0
  expect region.push(a, 1) fails :over_limit
  expect region.allocate(a, 1) fails :over_limit
}

test "the largest limit is still a limit" {
  var (region, a, _, _) = three_arenas()
  region.set_budget(a, limit: 1 << 56)
  expect region.allocate(a, 1 << 56) fails :out_of_memory
  region.push(a, 1)
  expect region.extend_zeros(a, (1 << 56) - 1) fails :out_of_memory
  expect region.extend_zeros(a, 1 << 56) fails :over_limit
}

test "a limit can round up to more than the largest size" {
  var region = Region.new(8, chunk_size: 3)
  arena = region.open()
  region.set_budget(arena, limit: 1 << 56)
  region.extend(arena, "ab")
  expect region.extend_zeros(arena, 1 << 56) fails :out_of_memory
  region.push(arena, 'c')
  expect region.extend_zeros(arena, 1 << 56) fails :over_limit
}
