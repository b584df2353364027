// For speed, a short write may run on past its object. These try that at the edges of a chunk.
import ./chunkarena { Region }
import ./helpers { numbered }

type ShortWrite = allocate | extend_zeros | extend_object

test "a short write near the end of a chunk leaves the next chunk alone" {
  var region = Region.new(2, chunk_size: 128)
  arena = region.open()
  word = region.store(arena, "tea")
  neighbor = region.open()
  next = region.store(neighbor, numbered(128))
  _ = region.allocate(arena, each(58..=64))
  match each(ShortWrite.all) {
    :allocate => _ = region.allocate(arena, 3)
    :extend_zeros => _ = region.extend_zeros(arena, 3).size
    :extend_object => region.extend_object(arena, word)
  }

  expect region.bytes(next) == numbered(128)
}

test "an object at the very end of the region can be joined, and shows nothing around it" {
  var region = Region.new(2, chunk_size: 128)
  arena = region.open()
  _ = region.store(arena, "GET")
  neighbor = region.open()
  _ = region.allocate(neighbor, 128 - each(3, 63, 64, 65))
  word = region.store(neighbor, "tea")
  _ = region.store(neighbor, numbered(region.room(neighbor)))
  region.extend_object(arena, word)
  joined = region.finish(arena)
  after = region.allocate(arena, 70)
  expect region.bytes(joined) == "tea" and region.bytes(after).all(byte => byte == 0)
}
