// Regions with tags, as a caller sees them.
import ./chunkarena { Region }

expect Region.new(4).tag == 0
expect Region.new(4, tag: 65_535).tag == 65_535

test "a tagged region gives an untagged one's answers" {
  var region = if each(false, true) { Region.new(4, 16, tag: 65_535) } else { Region.new(4, 16) }
  arena = region.open()
  small = region.store(arena, "hello, world")
  large = region.store(arena, "a pot of tea for two")
  expect small.offset == 0 and large.offset == 16 and large.size == 20
  expect region.room(arena) == 4 and region.free_bytes() == 16
  expect region.store(arena, "x".repeat(17)) fails :out_of_memory

  region.close(arena)
  expect region.free_bytes() == 64
  expect region.bytes(small) fails :arena_closed
  expect region.bytes(large) fails :arena_closed
}
