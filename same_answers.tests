// Makes the same calls on the package's region and on the plain one. They have to agree on every
// byte, offset, count and refusal.
import random { Rng }

import ./chunkarena { Arena, ChunkSize, Object, Refusal, Region, RegionTag }
import ./plain

type Request { arena: Arena, plain_arena: Size, objects: List<(Object, plain.Object)> = [] }

// Every mix makes these calls, each as often as its weight says, and closes arenas between turns.
table Call      | weight: Size {
  store         | 2
  allocate      | 1
  push          | 1
  extend        | 2
  extend_zeros  | 1
  extend_object | 2
  truncate      | 1
  finish        | 4
}

const weighted_calls: List<Call> = Call.all.flat_map(call => List.filled(call.weight, call))

// What a run does besides. A budget is set before one turn in two, and an arena is emptied before
// one call in eight.
table Mix       | sets_budgets: Bool | empties: Bool {
  calls_only    | false              | false
  with_budgets  | true               | false
  with_emptying | false              | true
  with_both     | true               | true
}

// Request 0 is always a closed one, so that its stale handles get used too.
type Pair { region: Region, plain: plain.Region, mix: Mix, requests: List<Request> = [], rng: Rng }

type CrowdedChunkSize = Int where 1 <= it <= 300

type Crowd { tag: RegionTag, chunk_size: CrowdedChunkSize, seed: u64 }

// Each mix has a test, since a single test would have to share one test's runs among all four.
test "a crowded region gives the plain one's answers" (crowd: Crowd) { crowd.run(:calls_only) }
test "a crowded region with budgets does too" (crowd: Crowd) { crowd.run(:with_budgets) }
test "a crowded region with emptying does too" (crowd: Crowd) { crowd.run(:with_emptying) }
test "a crowded region with both does too" (crowd: Crowd) { crowd.run(:with_both) }

// The plain region has no tag, so this also shows that the answers don't depend on one.
fn Crowd.run(self, mix: Mix) {
  tag = each(0, @tag)
  var pair = Pair.new(2000 / @chunk_size, @chunk_size, mix, @seed, tag)
  pair.run(turns: 60, longest_turn: 5, large_size: 600)
  expect pair.region.tag == tag
}

test "objects of many chunks move within their budgets as the plain region's do" {
  var pair = Pair.new(250, 8, :with_budgets, seed: each(0..40))
  pair.run(turns: 300, longest_turn: 3, large_size: 600)
}

test "a server's turns give the plain one's answers" {
  var pair = Pair.new(256, 4096, :calls_only, seed: each(0..3))
  pair.run(turns: 60, longest_turn: 50, large_size: 20_000)
}

test "a region treats another tag's handles as a closed arena's" (tag: u16, seed: u64) {
  // Tags that differ in just one bit are the likeliest to be confused.
  var pair = Pair.new(100, 16, :calls_only, seed, tag)
  var other = Pair.new(100, 16, :calls_only, seed +% 1, tag ^ (1 << pair.rng.below(16)))
  closed = pair.requests[0].plain_arena
  for _ in 0..10 {
    other.run(turns: 6, longest_turn: 5, large_size: 600)
    foreign = other.requests[pair.rng.below(other.requests.size)]
    objects =
      foreign.objects.map(((object, twin)) => (object, plain.Object { ..twin, arena: closed }))
    pair.requests[0] = Request { arena: foreign.arena, plain_arena: closed, objects }
    pair.run(turns: 6, longest_turn: 5, large_size: 600)
  }
}

fn Pair.new(
  chunk_count: Size,
  chunk_size: ChunkSize,
  mix: Mix,
  seed: i128,
  tag: RegionTag = 0,
) -> Pair {
  var pair = Pair {
    region: Region.new(chunk_count, chunk_size, tag),
    plain: plain.Region.new(chunk_count, chunk_size),
    mix,
    rng: random.new(seed),
  }

  for _ in 0..5 { pair.requests.push(pair.open()) }
  pair.close(0)
  pair
}

fn Pair.open(edit self) -> Request {
  Request { arena: @region.open(), plain_arena: @plain.open() }
}

fn Pair.close(edit self, number: Size) {
  @compare_bytes(@requests[number])
  @region.close(@requests[number].arena)
  @plain.close(@requests[number].plain_arena)
  if number > 0 { @requests[0] = replace(edit @requests[number], @open()) }
}

// The request keeps the handles of the objects that this drops, so that they get used again.
fn Pair.empty(edit self, number: Size) {
  Request { arena, plain_arena, .. } = @requests[number]
  @compare_bytes(@requests[number])
  @change((edit region) => region.empty(arena), (edit region) => region.empty(plain_arena))
  for request in @requests { @compare_position(request) }
  for request in @requests { @compare_bytes(request) }
}

fn Pair.run(edit self, turns: Size, longest_turn: Size, large_size: Size) {
  for _ in 0..turns {
    number = @rng.below(@requests.size)
    if @mix.sets_budgets and @rng.below(2) == 0 { @set_budget(number, large_size) }
    for _ in 0..@rng.between(1, longest_turn) {
      if @mix.empties and @rng.below(8) == 0 {
        @empty(if @rng.below(2) == 0 { number } else { @rng.below(@requests.size) })
      }

      @step(number, @rng.below(if @rng.below(10) == 0 { large_size } else { 70 }))
      expect @region.free_bytes() == @plain.free_bytes()
      expect @region.unpromised_bytes() == @plain.unpromised_bytes()
      @compare_position(@requests[number])
    }

    for request in @requests { @compare_position(request) }
    if @rng.below(8) == 0 { @close(@rng.below(@requests.size)) }
  }

  for request in @requests { @compare_bytes(request) }
}

// Most budgets are near what the arena holds, where they make a difference.
fn Pair.set_budget(edit self, number: Size, large_size: Size) {
  Request { arena, plain_arena, .. } = @requests[number]
  held = @plain.held_bytes(plain_arena) catch :arena_closed { 0 }
  limit: Size? = if @rng.below(3) == 0 { none } else { held * 3 / 4 + @rng.below(large_size / 2) }
  guarantee = if @rng.below(3) == 0 { 0 } else { @rng.below(held + large_size) }
  @change(
    (edit region) => region.set_budget(arena, limit, guarantee),
    (edit region) => region.set_budget(plain_arena, limit, guarantee),
  )
}

fn Pair.step(edit self, number: Size, size: Size) {
  Request { arena, plain_arena, .. } = @requests[number]
  bytes = @rng.bytes(size)
  zeros = List.filled(size, u8(0))
  match weighted_calls[@rng.below(weighted_calls.size)] {
    :store => @make(
      number,
      (edit region) => region.store(arena, bytes),
      (edit region) => region.store(plain_arena, bytes),
    )
    :allocate => @make(
      number,
      (edit region) => region.allocate(arena, size),
      (edit region) => region.store(plain_arena, zeros),
    )
    :push => @change(
      (edit region) => {
        for byte in bytes.first_items(100) { region.push(arena, byte) }
      },
      (edit region) => {
        for byte in bytes.first_items(100) { region.extend(plain_arena, [byte]) }
      },
    )
    :extend => @change(
      (edit region) => region.extend(arena, bytes),
      (edit region) => region.extend(plain_arena, bytes),
    )
    :extend_zeros => @change(
      (edit region) => {
        added = region.extend_zeros(arena, size)
        expect added == zeros
      },
      (edit region) => region.extend(plain_arena, zeros),
    )
    :extend_object => {
      owner = if @rng.below(3) == 0 { @rng.below(@requests.size) } else { number }
      objects = @requests[owner].objects.last_items(if @rng.below(2) == 0 { 1 } else { 20 })
      (object, plain_object) = @rng.choice(objects) else return
      @change(
        (edit region) => region.extend_object(arena, object),
        (edit region) => region.extend(plain_arena, region.bytes(plain_object)),
      )
    }
    :truncate => @change(
      (edit region) => region.truncate(arena, size),
      (edit region) => region.truncate(plain_arena, size),
    )
    :finish => @make(
      number,
      (edit region) => region.finish(arena),
      (edit region) => region.finish(plain_arena),
    )
  }
}

fn Pair.make(
  edit self,
  number: Size,
  call: fn(edit Region) -> Object fails Refusal,
  plain_call: fn(edit plain.Region) -> plain.Object fails Refusal,
) {
  plain_object = plain_call(edit @plain) catch refusal {
    expect refusal_of(() => { _ = call(edit @region) }) == refusal
    return
  }

  object = call(edit @region)
  expect object.offset == plain_object.offset and object.size == plain_object.size
  expect @region.bytes(object) == @plain.bytes(plain_object)
  @requests[number].objects.push((object, plain_object))
}

fn Pair.change(
  edit self,
  call: fn(edit Region) fails Refusal,
  plain_call: fn(edit plain.Region) fails Refusal,
) {
  expect refusal_of(() => call(edit @region)) == refusal_of(() => plain_call(edit @plain))
}

fn refusal_of(call: fn() fails Refusal) -> Refusal? {
  call() catch refusal { return refusal }
  none
}

fn Pair.compare_position(self, request: Request) {
  room = @plain.room(request.plain_arena) catch _ {
    expect not @region.is_open(request.arena)
    expect @region.room(request.arena) fails :arena_closed
    expect @region.open_bytes(request.arena) fails :arena_closed
    expect @region.held_bytes(request.arena) fails :arena_closed
    expect @region.peak_bytes(request.arena) fails :arena_closed
    return
  }

  expect @region.is_open(request.arena) and @region.room(request.arena) == room
  expect @region.open_bytes(request.arena) == @plain.open_bytes(request.plain_arena)
  expect @region.held_bytes(request.arena) == @plain.held_bytes(request.plain_arena)
  expect @region.peak_bytes(request.arena) == @plain.peak_bytes(request.plain_arena)
}

fn Pair.compare_bytes(self, request: Request) {
  for (object, plain_object) in request.objects {
    bytes = @plain.bytes(plain_object) catch _ {
      expect @region.bytes(object) fails :arena_closed
      continue
    }

    expect @region.bytes(object) == bytes
  }
}
