// Closing an arena, as a caller sees it.
import ./chunkarena { Region, share_a_slot }
import ./helpers { numbered, three_arenas }

test "closing every arena makes the whole region usable again" {
  var region = Region.new(12, chunk_size: 8)
  arenas = [region.open(), region.open()]
  for size in [5, 20, 7, 8] {
    for arena in arenas { _ = region.allocate(arena, size) }
  }

  expect region.free_bytes() == 0
  first = each(0, 1)
  region.close(arenas[first])
  expect region.free_bytes() == 48
  region.close(arenas[1 - first])
  expect region.free_bytes() == 96 and region.total_bytes() == 96
  arena = region.open()
  expect region.allocate(arena, 96).size == 96
}

test "a recycled chunk shows nothing of the last request" {
  var region = Region.new(2, chunk_size: 8)
  earlier = region.open()
  _ = region.store(earlier, "password=hunter2")
  region.close(earlier)
  later = region.open()
  object = region.allocate(later, each(4, 16))
  expect region.bytes(object).all(byte => byte == 0)
}

test "with_arena closes its arena whether the work returns or fails" {
  var region = Region.new(1, chunk_size: 8)
  expect region.with_arena((edit memory, arena) => memory.store(arena, "GET").size) == 3
  expect region.free_bytes() == 8
  expect region.with_arena((edit memory, arena) => {
    for byte in numbered(9) { memory.push(arena, byte) }
  }) fails :out_of_memory

  expect region.free_bytes() == 8
}

test "a closed arena's handles can't reach the arena that took its place" {
  var region = Region.new(1, chunk_size: 8)
  closed = region.open()
  stale = region.store(closed, "old")
  region.close(closed)
  arena = region.open()
  fresh = region.store(arena, "new")
  expect share_a_slot(arena, closed) and fresh.offset == stale.offset

  expect region.bytes(stale) fails :arena_closed
  expect region.store(closed, "x") fails :arena_closed
  expect region.allocate(closed, 1) fails :arena_closed
  expect region.room(closed) fails :arena_closed
  expect region.push(closed, 'x') fails :arena_closed
  expect region.extend(closed, "x") fails :arena_closed
  expect region.extend_object(closed, fresh) fails :arena_closed
  expect region.extend_object(arena, stale) fails :arena_closed
  expect region.open_bytes(closed) fails :arena_closed
  expect region.discard(closed) fails :arena_closed
  expect region.finish(closed) fails :arena_closed
  region.close(closed)
  expect region.bytes(fresh) == "new" and region.free_bytes() == 0
}

test "bytes that were joined from another arena outlast its closing" {
  var (region, a, b, c) = three_arenas()
  tea = region.store(b, "tea")
  region.extend_object(a, tea)
  region.close(b)
  expect region.store(c, "pot").offset == 0
  expect region.bytes(tea) fails :arena_closed
  joined = region.finish(a)
  expect joined.offset == 16 and region.bytes(joined) == "tea"
}
