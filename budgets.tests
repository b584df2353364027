// Counts and budgets, as a caller sees them.
import ./chunkarena { Arena, Region }

// A region of 8 chunks of 16 bytes, with three open arenas.
fn three_arenas() -> (Region, Arena, Arena, Arena) {
  var region = Region.new(8, chunk_size: 16)
  (a, b, c) = (region.open(), region.open(), region.open())
  (region, a, b, c)
}

fn numbered(size: Size) -> List<u8> { List.filled_by(size, at => u8(at % 251 + 1)) }

test "an arena holds whole chunks, and its peak outlasts them" {
  var (region, a, b, _) = three_arenas()
  _ = region.store(a, numbered(12))
  _ = region.store(a, numbered(20))
  expect region.held_bytes(a) == 48
  region.extend(a, numbered(10))
  expect region.held_bytes(a) == 64
  region.discard(a)
  expect region.held_bytes(a) == 48 and region.peak_bytes(a) == 64
  expect region.held_bytes(b) == 0 and region.free_bytes() == 80

  region.close(a)
  next = region.open()
  expect region.held_bytes(next) == 0 and region.peak_bytes(next) == 0
}

test "spare chunks are held until the object is finished, and a move is counted once" {
  var (region, a, b, _) = three_arenas()
  region.extend(a, numbered(32))
  _ = region.store(b, "x")
  region.push(a, 33)
  expect region.held_bytes(a) == 64 and region.peak_bytes(a) == 64
  _ = region.finish(a)
  expect region.held_bytes(a) == 48 and region.peak_bytes(a) == 64
}

test "a closed arena, or one with another tag, has no counts" {
  var (region, _, b, _) = three_arenas()
  var other = Region.new(8, chunk_size: 16, tag: 1)
  region.close(b)
  arena = each(b, other.open())
  expect region.held_bytes(arena) fails :arena_closed
  expect region.peak_bytes(arena) fails :arena_closed
}
