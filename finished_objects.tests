// Making finished objects, and where they go, as a caller sees it.
import ./chunkarena { Region }
import ./helpers { numbered, three_arenas }

test "small objects are packed end to end, and then go on in another chunk" {
  var region = Region.new(4, chunk_size: 8)
  arena = region.open()
  expect region.free_bytes() == 32
  method = region.store(arena, "GET")
  path = region.store(arena, "/tea")
  expect path.offset == method.offset + 3 and region.room(arena) == 1
  version = region.store(arena, "1.1")
  expect region.room(arena) == 5 and region.free_bytes() == 16
  expect region.bytes(method) == "GET" and region.bytes(path) == "/tea"
  expect region.bytes(version) == "1.1"
}

test "the arena stays in its chunk if a new one has less room" {
  var region = Region.new(4, chunk_size: 8)
  arena = region.open()
  first = region.allocate(arena, 2)
  _ = region.allocate(arena, 7)
  expect region.allocate(arena, 6).offset == first.offset + 2
}

test "the arena stays in its chunk if a new one has just as much room" {
  var (region, a, _, _) = three_arenas()
  expect region.store(a, numbered(10)).offset == 0
  expect region.store(a, numbered(10)).offset == 16
  expect region.store(a, numbered(6)).offset == 10 and region.held_bytes(a) == 32
}

test "an oversized object leaves the current chunk's free space in use" {
  var region = Region.new(8, chunk_size: 8)
  arena = region.open()
  first = region.allocate(arena, each(1..8))
  _ = region.allocate(arena, each(9, 16, 17, 56))
  expect region.allocate(arena, 1).offset == first.offset + first.size
}

test "nothing shares an oversized object's chunk" {
  var region = Region.new(3, chunk_size: 8)
  arena = region.open()
  expect region.allocate(arena, 9).offset == 0
  expect region.allocate(arena, 1).offset == 16
}

test "an object can be written in place" {
  var region = Region.new(1)
  arena = region.open()
  object = region.allocate(arena, 3)
  region.bytes(object).copy_from("tea")
  expect region.bytes(object) == "tea"
}

test "an empty object needs no chunk" {
  var region = Region.new(0)
  arena = region.open()
  empty = region.store(arena, "")
  expect region.bytes(empty).is_empty()
  expect region.allocate(arena, 1) fails :out_of_memory
}

test "empty objects are equal, unless their arenas differ or it was emptied between them" {
  var (region, a, b, _) = three_arenas()
  (stored, finished) = (region.store(a, ""), region.finish(a))
  expect stored == finished
  other = region.store(b, "")
  expect other != stored and other != finished

  region.empty(a)
  later = region.finish(a)
  expect later != stored and later != finished
  expect region.free_bytes() == 128
}
