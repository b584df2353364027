// Emptying an arena, as a caller sees it.
import ./chunkarena { Region, set_times_emptied }
import ./helpers { numbered, three_arenas }

test "an emptied arena is open, holds nothing and starts a new peak" {
  var (region, a, _, _) = three_arenas()
  _ = region.store(a, numbered(12))
  _ = region.store(a, numbered(20))
  expect region.held_bytes(a) == 48
  region.empty(a)
  expect region.is_open(a) and region.free_bytes() == 128
  expect region.held_bytes(a) == 0 and region.peak_bytes(a) == 0 and region.room(a) == 0

  hello = region.store(a, "hello")
  expect region.bytes(hello) == "hello"
  expect region.held_bytes(a) == 16 and region.peak_bytes(a) == 16 and region.room(a) == 11
  region.close(a)
  expect region.free_bytes() == 128
}

test "emptying drops an open object and its spare chunks, and leaves other arenas alone" {
  var (region, a, b, _) = three_arenas()
  _ = region.store(a, numbered(4))
  region.extend(a, numbered(32))
  mine = region.store(b, "mine")
  region.push(a, 'x')
  expect region.held_bytes(a) == 80 and region.free_bytes() == 32
  if each(false, true) { _ = region.store(b, "") }  // The last call was then another arena's.

  region.empty(a)
  expect region.open_bytes(a).is_empty() and region.free_bytes() == 112
  expect region.bytes(mine) == "mine" and region.held_bytes(b) == 16 and region.room(b) == 12
  expect region.store(a, "x").size == 1
}

test "an emptied arena has the same limit, and all of it to use" {
  var (region, a, _, _) = three_arenas()
  region.set_budget(a, limit: 32)
  _ = region.store(a, numbered(32))
  expect region.store(a, "x") fails :over_limit
  region.empty(a)
  expect region.store(a, numbered(33)) fails :over_limit
  expect region.store(a, numbered(32)).size == 32
}

test "an emptied arena is promised its whole guarantee at once, even in a full region" {
  var (region, a, b, _) = three_arenas()
  region.set_budget(a, guarantee: 48)
  for _ in 0..4 { _ = region.store(a, numbered(16)) }
  _ = region.store(b, numbered(64))
  expect region.free_bytes() == 0
  region.empty(a)
  expect region.free_bytes() == 64 and region.unpromised_bytes() == 16

  expect region.store(b, numbered(17)) fails :out_of_memory
  _ = region.store(b, numbered(16))
  expect region.store(b, "x") fails :out_of_memory
  for _ in 0..3 { _ = region.store(a, numbered(16)) }
  expect region.store(a, numbered(16)) fails :out_of_memory
}

test "a copy of the handle outlasts emptying, and can close the arena" {
  var (region, a, _, _) = three_arenas()
  twin = a
  for _ in 0..2 { region.empty(a) }
  expect twin == a and region.store(twin, numbered(20)).size == 20
  region.close(twin)
  expect not region.is_open(a) and region.free_bytes() == 128
}

test "a late task reaches the next request after emptying, but not after closing" {
  var (region, a, _, _) = three_arenas()
  late_copy = a
  region.empty(a)
  region.extend(a, "second ")
  region.extend(late_copy, "[late]")
  expect region.open_bytes(a) == "second [late]"

  region.close(a)
  next = region.open()
  region.extend(next, "third ")
  expect region.extend(late_copy, "[late]") fails :arena_closed
  expect region.open_bytes(late_copy) fails :arena_closed
  expect region.open_bytes(next) == "third "
}

data GaveUp {}

test "with_arena closes an arena that its work emptied, whether that returns or fails" {
  var (region, _, _, _) = three_arenas()
  gives_up = each(false, true)
  has_failed = region.with_arena((edit memory, arena) => {
    memory.set_budget(arena, guarantee: 32)
    _ = memory.store(arena, numbered(20))
    memory.empty(arena)
    _ = memory.store(arena, numbered(20))
    if gives_up { fail GaveUp {} }
    false
  }) catch GaveUp(_) {
    true
  }

  expect has_failed == gives_up
  expect region.free_bytes() == 128 and region.unpromised_bytes() == 128
}

test "a closed arena, or one with another tag, can't be emptied" {
  var (region, a, b, _) = three_arenas()
  var other = Region.new(8, chunk_size: 16, tag: 1)
  mine = region.store(b, "mine")
  region.close(a)
  yours = region.store(region.open(), "yours")
  for arena in [a, other.open(), other.open()] { expect region.empty(arena) fails :arena_closed }
  expect region.bytes(mine) == "mine" and region.bytes(yours) == "yours"
  expect region.free_bytes() == 96
}

test "a dropped object can't reach what took its place, in its own arena or another" {
  var (region, a, b, _) = three_arenas()
  dropped = region.store(a, each("", "old", "an oversized object"))
  for _ in 0..each(1, 2) { region.empty(a) }
  fresh = region.store(each(a, b), "password=hunter2xyz"[..dropped.size])
  expect fresh.offset == dropped.offset and fresh != dropped

  var out = List<u8>()
  expect region.bytes(dropped) fails :arena_closed
  expect region.append_to(dropped, edit out) fails :arena_closed
  for arena in [a, b] {
    expect region.extend_object(arena, dropped) fails :arena_closed
    expect region.open_bytes(arena).is_empty()
  }

  expect out.is_empty() and region.bytes(fresh) == "password=hunter2xyz"[..dropped.size]
}

test "a dropped object doesn't come back with the next arena in its slot" {
  var (region, a, _, _) = three_arenas()
  dropped = region.store(a, "old")
  region.empty(a)
  region.close(a)
  fresh = region.store(region.open(), "new")
  expect fresh.offset == dropped.offset
  expect region.bytes(dropped) fails :arena_closed
}

test "the next request's zeros show nothing of the last one" {
  var (region, a, _, _) = three_arenas()
  _ = region.store(a, numbered(128))
  region.empty(a)
  object = region.allocate(a, each(3, 16, 128))
  expect region.bytes(object).all(byte => byte == 0)
}

test "a dropped object stays dropped when the count of emptyings passes a power of two" {
  var region = Region.new(1)
  arena = region.open()
  dropped = region.store(arena, "old")
  set_times_emptied(edit region, (u64(1) << each(1..64)) - 1)
  region.empty(arena)
  fresh = region.store(arena, "new")
  expect region.bytes(dropped) fails :arena_closed
  expect region.bytes(fresh) == "new"
}
