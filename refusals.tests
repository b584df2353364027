// Sizes that can't be had, as a caller sees them. The messages are tested in messages.tests.
import ./chunkarena { Region }
import ./helpers { numbered }

test "a refused allocation leaves the arena usable" {
  var region = Region.new(2, chunk_size: 8)
  arena = region.open()
  _ = region.allocate(arena, 3)
  expect region.allocate(arena, each(9, 1 << 56)) fails :out_of_memory
  expect region.free_bytes() == 8 and region.allocate(arena, 5).offset == 3
}

const huge_sizes: List<Size> = [
  1 << 32,
  Size.max_items(),
  Size.largest() - 64,
  Size.largest() - 1,
  Size.largest(),
]

test "a size near the largest is refused, whatever state the arena is in" {
  var region = Region.new(40, chunk_size: each(1, 2, 8, 4096))
  arena = region.open()
  first = region.store(arena, "GET")
  open = numbered(each(0, 1, 20))
  region.extend(arena, open)
  if each(false, true) { _ = region.open() }  // The arena is then no longer the active one.
  (room, free_bytes) = (region.room(arena), region.free_bytes())

  size = each(huge_sizes)
  expect region.extend_zeros(arena, size) fails :out_of_memory
  if open.is_empty() {
    expect region.allocate(arena, size) fails :out_of_memory
  } else {
    expect region.allocate(arena, size) fails :object_open
  }

  region.truncate(arena, size)
  expect region.room(arena) == room and region.free_bytes() == free_bytes
  expect region.bytes(first) == "GET" and region.open_bytes(arena) == open
}

test "a region with no chunks refuses every size, however large a chunk would be" {
  var region = Region.new(0, chunk_size: each(1, Size.largest()))
  arena = region.open()
  size = each(1, Size.largest())
  expect region.allocate(arena, size) fails :out_of_memory
  expect region.extend_zeros(arena, size) fails :out_of_memory
}
