// Regions with tags, as a caller sees them.
import ./chunkarena { Arena, Object, Region }

expect Region.new(4).tag == 0
expect Region.new(4, tag: 65_535).tag == 65_535

test "a tagged region gives an untagged one's answers" {
  var region = if each(false, true) { Region.new(4, 16, tag: 65_535) } else { Region.new(4, 16) }
  arena = region.open()
  small = region.store(arena, "hello, world")
  large = region.store(arena, "a pot of tea for two")
  expect small.offset == 0 and large.offset == 16 and large.size == 20
  expect region.room(arena) == 4 and region.free_bytes() == 16
  expect region.store(arena, "x".repeat(17)) fails :out_of_memory

  region.close(arena)
  expect region.free_bytes() == 64
  expect region.bytes(small) fails :arena_closed
  expect region.bytes(large) fails :arena_closed
}

test "a region that replaces another refuses its handles, given a different tag" {
  var region = Region.new(8, 16)
  arena = region.open()
  greeting = region.store(arena, "hi")
  region = Region.new(8, 16, tag: region.tag + 1)
  secret = region.store(region.open(), "pw")
  expect secret.offset == greeting.offset
  expect region.bytes(greeting) fails :arena_closed
  region.close(arena)
  expect region.bytes(secret) == "pw"
}

// A region with one request, which has stored one object.
type Core { region: Region, arena: Arena, object: Object }

fn Core.new(take region: Region, bytes: [u8]) -> Core {
  arena = region.open()
  object = region.store(arena, bytes)
  Core { region, arena, object }
}

// A test that calls this runs once for each pair of tags.
fn two_cores() -> (Core, Core) {
  (first, second) = each(
    (Region.new(4, 16, tag: 1), Region.new(4, 16, tag: 2)),
    (Region.new(4, 16), Region.new(4, 16, tag: 65_535)),
    (Region.new(4, 16, tag: 0), Region.new(4, 16, tag: 256)),
    (Region.new(4, 16, tag: 32_767), Region.new(4, 16, tag: 65_535)),
  )

  (Core.new(first, "hello, world"), Core.new(second, "password=123"))
}

test "another region's object can't be read" {
  (home, other) = two_cores()
  var list = copy "tea".bytes
  expect other.region.bytes(home.object) fails :arena_closed
  expect other.region.append_to(home.object, edit list) fails :arena_closed
  expect list == "tea"
  expect home.region.bytes(home.object) == "hello, world"
  expect other.region.bytes(other.object) == "password=123"
}

test "another region's arena can't close one of this region's" {
  var (home, other) = two_cores()
  expect not other.region.is_open(home.arena)
  other.region.close(home.arena)
  expect home.region.is_open(home.arena) and other.region.is_open(other.arena)
  expect home.region.free_bytes() == 48 and other.region.free_bytes() == 48

  home.region.close(home.arena)
  other.region.close(other.arena)
  expect home.region.free_bytes() == 64 and other.region.free_bytes() == 64
}

test "another region's arena is refused as closed, ahead of any other refusal" {
  var (home, other) = two_cores()
  edit region = other.region
  region.extend(other.arena, "abc")

  for size in [0, 1000] {
    bytes = List.filled(size, u8(1))
    expect region.allocate(home.arena, size) fails :arena_closed
    expect region.store(home.arena, bytes) fails :arena_closed
    expect region.extend(home.arena, bytes) fails :arena_closed
    expect region.extend_zeros(home.arena, size) fails :arena_closed
    expect region.truncate(home.arena, size) fails :arena_closed
  }

  expect region.push(home.arena, 'x') fails :arena_closed
  expect region.extend_object(home.arena, other.object) fails :arena_closed
  expect region.open_bytes(home.arena) fails :arena_closed
  expect region.discard(home.arena) fails :arena_closed
  expect region.finish(home.arena) fails :arena_closed
  expect region.room(home.arena) fails :arena_closed

  object = region.finish(other.arena)
  expect region.bytes(object) == "abc" and region.room(other.arena) == 1
}

test "another region's object can't be joined, even if it's empty" {
  var (home, other) = two_cores()
  foreign = if each(false, true) { home.region.finish(home.arena) } else { home.object }
  expect other.region.extend_object(other.arena, foreign) fails :arena_closed
  expect other.region.bytes(foreign) fails :arena_closed
  expect other.region.open_bytes(other.arena).is_empty()
}

test "handles with different tags aren't equal" {
  (home, other) = two_cores()
  expect home.arena != other.arena and home.object != other.object
}

test "a long turnover of arenas never makes one region's handle fit another" {
  var (home, other) = two_cores()
  if each(false, true) { other.region.close(other.arena) }  // The new arenas then take its place.
  for _ in 0..70_000 {
    arena = other.region.open()
    expect not home.region.is_open(arena) and not other.region.is_open(home.arena)
    expect other.region.bytes(home.object) fails :arena_closed

    other.region.close(arena)
    expect not home.region.is_open(arena) and not other.region.is_open(home.arena)
    expect other.region.bytes(home.object) fails :arena_closed
  }
}

test "an object of another region with the same tag is refused if it lies past this one's end" {
  var large = Region.new(1, chunk_size: 100), small = Region.new(1, chunk_size: 8)
  owner = large.open()
  _ = large.allocate(owner, each(6, 90))
  foreign = large.store(owner, "tea")
  arena = small.open()
  expect arena == owner

  var out = List<u8>()
  expect small.bytes(foreign) fails :arena_closed
  expect small.append_to(foreign, edit out) fails :arena_closed
  expect small.extend_object(arena, foreign) fails :arena_closed
  expect out.is_empty() and small.open_bytes(arena).is_empty() and small.free_bytes() == 8
}
