// Shortening an open object, as a caller sees it.
import ./chunkarena { Region }
import ./helpers { numbered, three_arenas }

test "an object that filled the region and is cut short leaves room for others" {
  var region = Region.new(256)
  (a, b) = (region.open(), region.open())
  region.extend_zeros(a, 1_048_576)[..10].copy_from("0123456789")
  region.truncate(a, 10)
  expect region.held_bytes(a) == 8192 and region.peak_bytes(a) == 1_048_576
  expect region.free_bytes() == 1_040_384
  expect region.store(b, "x").size == 1

  object = region.finish(a)
  expect region.bytes(object) == "0123456789" and region.held_bytes(a) == 4096
}

test "a shortened object stays where it is, and can grow into twice the chunks that it needs" {
  var (region, a, b, _) = three_arenas(chunk_count: 16)
  region.extend(a, numbered(160))
  for (size, held) in [(80, 160), (64, 128), (33, 96)] {
    region.truncate(a, size)
    expect region.held_bytes(a) == held and region.free_bytes() == 256 - held
  }

  neighbor = region.store(b, numbered(160))
  expect region.free_bytes() == 0
  region.extend(a, numbered(63))
  expect region.push(a, 1) fails :out_of_memory
  object = region.finish(a)
  expect object.offset == 0 and region.bytes(object) == numbered(33) + numbered(63)
  expect region.bytes(neighbor) == numbered(160)
}

test "a shortened object keeps chunks of its own until it fits the current one" {
  var (region, a, _, _) = three_arenas(chunk_count: 16)
  _ = region.store(a, numbered(4))
  region.extend(a, numbered(100))
  expect region.held_bytes(a) == 128
  region.truncate(a, 13)
  expect region.held_bytes(a) == 48 and region.room(a) == 12
  region.truncate(a, 12)
  expect region.held_bytes(a) == 16 and region.open_bytes(a) == numbered(12)
  expect region.peak_bytes(a) == 128
}

test "the chunks that a shortened object gives back are promised to its arena again" {
  var (region, a, b, _) = three_arenas(chunk_count: 16)
  region.set_budget(a, guarantee: 96)
  region.extend(a, numbered(256))
  region.truncate(a, 10)
  expect region.held_bytes(a) == 32
  expect region.free_bytes() == 224 and region.unpromised_bytes() == 160
  expect region.store(b, numbered(161)) fails :out_of_memory
  expect region.store(b, numbered(160)).size == 160

  for arena in [a, b] { region.close(arena) }
  expect region.free_bytes() == 256 and region.unpromised_bytes() == 256
}

test "a thousand slow clients can each read into a large window" {
  var region = Region.new(4096)
  for _ in 0..1000 {
    client = region.open()
    _ = region.extend_zeros(client, 65_536).size
    region.truncate(client, 100)
    expect region.held_bytes(client) == 8192
  }

  expect region.free_bytes() == 8_585_216
}

test "an object that's cut short enough moves back to the current chunk" {
  var region = Region.new(4, chunk_size: 8)
  arena = region.open()
  _ = region.store(arena, "GET")
  region.extend(arena, "/tea?milk=no")
  region.truncate(arena, 4)
  path = region.finish(arena)
  expect path.offset == 3 and region.bytes(path) == "/tea" and region.free_bytes() == 24
}

test "a limit that was too low is accepted once the object is shortened" {
  var (region, a, _, _) = three_arenas()
  region.extend(a, numbered(128))
  expect region.set_budget(a, limit: 32) fails :over_limit
  region.truncate(a, 10)
  region.set_budget(a, limit: 32)
  expect region.held_bytes(a) == 32 and region.peak_bytes(a) == 128
  region.extend(a, numbered(22))
  expect region.push(a, 1) fails :over_limit
}

test "another arena can take a window that was given back, until it's closed" {
  var (region, a, b, _) = three_arenas()
  _ = region.extend_zeros(a, 128).size
  region.truncate(a, 10)
  expect region.store(b, "x").offset == 32
  expect region.extend_zeros(a, 118) fails :out_of_memory
  expect region.open_bytes(a) == List.filled(10, u8(0)) and region.held_bytes(a) == 32

  region.close(b)
  _ = region.extend_zeros(a, 118).size
  object = region.finish(a)
  expect object.offset == 0 and object.size == 128
}
