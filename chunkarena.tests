import random

import ./helpers { TinyChunkSize, numbered }

test "small objects are packed end to end, and then go on in another chunk" {
  var region = Region.new(4, chunk_size: 8)
  arena = region.open()
  expect region.free_bytes() == 32
  method = region.store(arena, "GET")
  path = region.store(arena, "/tea")
  expect path.offset == method.offset + 3 and region.room(arena) == 1
  version = region.store(arena, "1.1")
  expect region.room(arena) == 5 and region.free_bytes() == 16
  expect region.bytes(method) == "GET" and region.bytes(path) == "/tea"
  expect region.bytes(version) == "1.1"
}

test "the arena stays in its chunk if a new one has less room" {
  var region = Region.new(4, chunk_size: 8)
  arena = region.open()
  first = region.allocate(arena, 2)
  _ = region.allocate(arena, 7)
  expect region.allocate(arena, 6).offset == first.offset + 2
}

test "an oversized object leaves the current chunk's free space in use" {
  var region = Region.new(8, chunk_size: 8)
  arena = region.open()
  first = region.allocate(arena, each(1..8))
  _ = region.allocate(arena, each(9, 16, 17, 56))
  expect region.allocate(arena, 1).offset == first.offset + first.size
}

test "nothing shares an oversized object's chunk" {
  var region = Region.new(3, chunk_size: 8)
  arena = region.open()
  expect region.allocate(arena, 9).offset == 0
  expect region.allocate(arena, 1).offset == 16
}

test "closing every arena makes the whole region usable again" {
  var region = Region.new(12, chunk_size: 8)
  arenas = [region.open(), region.open()]
  for size in [5, 20, 7, 8] {
    for arena in arenas { _ = region.allocate(arena, size) }
  }

  expect region.free_bytes() == 0
  first = each(0, 1)
  region.close(arenas[first])
  expect region.free_bytes() == 48
  region.close(arenas[1 - first])
  expect region.free_bytes() == 96 and region.total_bytes() == 96
  arena = region.open()
  expect region.allocate(arena, 96).size == 96
}

test "a recycled chunk shows nothing of the last request" {
  var region = Region.new(2, chunk_size: 8)
  earlier = region.open()
  _ = region.store(earlier, "password=hunter2")
  region.close(earlier)
  later = region.open()
  object = region.allocate(later, each(4, 16))
  expect region.bytes(object).all(byte => byte == 0)
}

test "a closed arena's handles can't reach the arena that took its place" {
  var region = Region.new(1, chunk_size: 8)
  closed = region.open()
  stale = region.store(closed, "old")
  region.close(closed)
  arena = region.open()
  fresh = region.store(arena, "new")
  expect slot_of(arena.id) == slot_of(closed.id) and fresh.offset == stale.offset

  expect region.bytes(stale) fails :arena_closed
  expect region.store(closed, "x") fails :arena_closed
  expect region.allocate(closed, 1) fails :arena_closed
  expect region.room(closed) fails :arena_closed
  expect region.push(closed, 'x') fails :arena_closed
  expect region.extend(closed, "x") fails :arena_closed
  expect region.extend_object(closed, fresh) fails :arena_closed
  expect region.extend_object(arena, stale) fails :arena_closed
  expect region.open_bytes(closed) fails :arena_closed
  expect region.discard(closed) fails :arena_closed
  expect region.finish(closed) fails :arena_closed
  region.close(closed)
  expect region.bytes(fresh) == "new" and region.free_bytes() == 0
}

test "another region's object is refused if it lies past this one's end" {
  var large = Region.new(1, chunk_size: 100), small = Region.new(1, chunk_size: 8)
  owner = large.open()
  _ = large.allocate(owner, each(6, 90))
  foreign = large.store(owner, "tea")
  arena = small.open()
  expect arena == owner

  var out = List<u8>()
  expect small.bytes(foreign) fails :arena_closed
  expect small.append_to(foreign, edit out) fails :arena_closed
  expect small.extend_object(arena, foreign) fails :arena_closed
  expect out.is_empty() and small.open_bytes(arena).is_empty() and small.free_bytes() == 8
}

test "an object can be written in place" {
  var region = Region.new(1)
  arena = region.open()
  object = region.allocate(arena, 3)
  region.bytes(object).copy_from("tea")
  expect region.bytes(object) == "tea"
}

test "a refused allocation leaves the arena usable" {
  var region = Region.new(2, chunk_size: 8)
  arena = region.open()
  _ = region.allocate(arena, 3)
  expect region.allocate(arena, each(9, 1 << 56)) fails :out_of_memory
  expect region.free_bytes() == 8 and region.allocate(arena, 5).offset == 3
}

test "an empty object needs no chunk" {
  var region = Region.new(0)
  arena = region.open()
  empty = region.store(arena, "")
  expect region.bytes(empty).is_empty()
  expect region.allocate(arena, 1) fails :out_of_memory
}

test "a steady turnover of requests reuses their slots" {
  var region = Region.new(1)
  for _ in 0..100 {
    arenas = [region.open(), region.open()]
    for arena in arenas { region.close(arena) }
  }

  expect region.ledger.slots.size == 2
}

test "a slot is retired before its generation wraps" {
  var region = Region.new(1)
  region.ledger.slots.push(Slot { cursor: Cursor { id: last_generation - 2 } })
  region.ledger.first_vacant = 0
  arena = region.open()
  region.close(arena)
  expect slot_of(arena.id) == 0 and slot_of(region.open().id) == 1
}

test "a dropped object stays dropped when the count of emptyings passes a power of two" {
  var region = Region.new(1)
  arena = region.open()
  dropped = region.store(arena, "old")
  region.cursor.times_emptied = (u64(1) << each(1..64)) - 1
  region.empty(arena)
  fresh = region.store(arena, "new")
  expect region.bytes(dropped) fails :arena_closed
  expect region.bytes(fresh) == "new"
}

test "an open object keeps every byte as it changes chunks" {
  var region = Region.new(100, chunk_size: 8)
  arena = region.open()
  neighbor = region.open()
  _ = region.store(arena, "GET")
  body = numbered(100)
  for at, byte in body {
    region.push(arena, byte)
    expect region.open_bytes(arena) == body[..at + 1]
    _ = region.store(neighbor, "xx")  // This takes the chunks that the object would grow into.
  }

  object = region.finish(arena)
  expect region.bytes(object) == body and region.open_bytes(arena).is_empty()
}

test "an object that grows to be oversized gives back the space that it started in" {
  var region = Region.new(8, chunk_size: 8)
  arena = region.open()
  _ = region.store(arena, "GET")
  for byte in numbered(each(9, 16, 17, 56)) { region.push(arena, byte) }
  _ = region.finish(arena)
  expect region.room(arena) == 5 and region.allocate(arena, 5).offset == 3
}

test "an open object can grow to fill the region, wherever it started" {
  var region = Region.new(6, chunk_size: 8)
  earlier = region.open()
  _ = region.allocate(earlier, 8 * each(0..6))
  arena = region.open()
  for byte in numbered(48) {
    region.push(arena, byte)
    region.close(earlier)
  }

  expect region.push(arena, 0) fails :out_of_memory
  object = region.finish(arena)
  expect region.bytes(object) == numbered(48)
}

test "the spare chunks of an open object come back however it ends" {
  var region = Region.new(20, chunk_size: 8)
  arena = region.open()
  neighbor = region.open()
  region.extend(arena, numbered(32))
  _ = region.allocate(neighbor, 1)
  region.push(arena, 0)
  expect region.free_bytes() == 160 - 8 - 64

  ending = each(0, 1, 2)
  match ending {
    0 => _ = region.finish(arena)
    1 => region.discard(arena)
    else => region.close(arena)
  }

  expect region.free_bytes() == if ending == 0 { 160 - 8 - 40 } else { 160 - 8 }
}

// Pushes up to `extra` bytes onto an open object of `size`, in a region of 1-byte chunks. Before
// each push, a short request takes the place of one of the `others`. Returns how many bytes the
// object's moves copied. Its arena has this `limit`, and an idle one is `promised` some bytes.
fn copied_in_traffic(
  total: Size,
  size: Size,
  extra: Size,
  others: Size,
  seed: u64,
  limit: Size? = none,
  promised: Size = 0,
) -> Int {
  var region = Region.new(total, chunk_size: 1), rng = random.new(seed), copied = 0
  arena = region.open()
  region.set_budget(arena, limit)
  region.set_budget(region.open(), guarantee: promised)
  region.extend(arena, numbered(size))
  var start = region.cursor.start, requests = List.filled_by(others, _ => region.open())
  for length in size..size + extra {
    edit request = requests[rng.below(others)]
    region.close(request)
    request = region.open()
    region.push(request, 'x') catch :out_of_memory {}

    if length == limit {
      expect region.push(arena, 0) fails :over_limit
      break
    }

    region.push(arena, u8(length % 251 + 1)) catch :out_of_memory { break }
    if replace(edit start, region.cursor.start) != start { copied += length }
  }

  open = region.open_bytes(arena)
  expect open == numbered(open.size)
  copied
}

test "an upload with no room to double isn't copied again for every chunk" {
  expect copied_in_traffic(total: 1024, size: 440, extra: 60, others: 1, seed: 1) <= 3 * 500
}

type OtherRequests = Int where 1 <= it <= 4

test "growing among short requests copies at most n log n bytes, wherever it starts" (
  others: OtherRequests,
  seed: u64,
) {
  total = 1024
  for size in 1..total by 64 {
    copied = copied_in_traffic(total, size, extra: total, others, seed)
    expect copied <= total * total.bit_width()
  }
}

test "an upload that a budget stops from doubling takes what it may, and so moves only once" {
  size = each(100, 200)
  most = size + each(1, 2, 50, 99)
  expect copied_in_traffic(1024, size, extra: 1024, others: 1, seed: 1, limit: most) == size
  expect copied_in_traffic(1024, size, extra: 1024, others: 1, seed: 1, promised: 1023 - most)
    == size
}

type Allowed = Int where 1 <= it <= 1024

test "growing within budgets copies at most n log n bytes, where n is what they allow" (
  others: OtherRequests,
  limit: Allowed,
  unpromised: Allowed,
  seed: u64,
) {
  total = 1024
  allowed = min(limit, unpromised)
  for size in 1..=allowed by 64 {
    copied = copied_in_traffic(total, size, total, others, seed, limit, total - unpromised)
    expect copied <= allowed * allowed.bit_width()
  }
}

// Reads `body` a packet at a time, into a window of zeros that's then truncated. After each read, a
// neighbor takes a chunk to get in its way. Returns the object's size at each of its moves.
fn moves_of_upload(take region: Region, body: [u8], window: Size, packet_size: Size) -> List<Size> {
  (arena, neighbor) = (region.open(), region.open())
  var moves = List<Size>(), size = 0, start = 0
  for packet in body.chunks(packet_size) {
    region.extend_zeros(arena, window)[..packet.size].copy_from(packet)
    region.truncate(arena, size + packet.size)
    if replace(edit start, region.cursor.start) != start { moves.push(size) }
    size += packet.size
    _ = region.allocate(neighbor, region.chunk_size)
  }

  object = region.finish(arena)
  expect region.bytes(object) == body
  moves
}

test "a large upload that's read into a window moves fewer than a hundred times" {
  body = numbered(4_000_000)
  moves = moves_of_upload(Region.new(65_536), body, window: 65_536, packet_size: 1000)
  expect moves.size < 100 and moves.sum() <= 3 * body.size
}

type Window = Int where 1 <= it <= 200

test "once an upload is as large as its window, it's only copied a few times over" (
  chunk_size: TinyChunkSize,
  window: Window,
  packet: Window,
) {
  body = numbered(2000)
  region = Region.new(16_000, chunk_size)
  moves = moves_of_upload(region, body, window, min(packet, window)).filter(size => size >= window)
  expect moves.size <= body.size.bit_width() + 1 and moves.sum() <= 4 * body.size
}

const huge_sizes: List<Size> = [
  1 << 32,
  Size.max_items(),
  Size.largest() - 64,
  Size.largest() - 1,
  Size.largest(),
]

test "a size near the largest is refused, whatever state the arena is in" {
  var region = Region.new(40, chunk_size: each(1, 2, 8, 4096))
  arena = region.open()
  first = region.store(arena, "GET")
  open = numbered(each(0, 1, 20))
  region.extend(arena, open)
  if each(false, true) { _ = region.open() }  // The arena is then no longer the active one.
  (room, free_bytes) = (region.room(arena), region.free_bytes())

  size = each(huge_sizes)
  expect region.extend_zeros(arena, size) fails :out_of_memory
  if open.is_empty() {
    expect region.allocate(arena, size) fails :out_of_memory
  } else {
    expect region.allocate(arena, size) fails :object_open
  }

  region.truncate(arena, size)
  expect region.room(arena) == room and region.free_bytes() == free_bytes
  expect region.bytes(first) == "GET" and region.open_bytes(arena) == open
}

test "a region with no chunks refuses every size, however large a chunk would be" {
  var region = Region.new(0, chunk_size: each(1, Size.largest()))
  arena = region.open()
  size = each(1, Size.largest())
  expect region.allocate(arena, size) fails :out_of_memory
  expect region.extend_zeros(arena, size) fails :out_of_memory
}

test "only the newest object can be open" {
  var region = Region.new(1)
  arena = region.open()
  region.push(arena, 'a')
  expect region.allocate(arena, each(0, 1)) fails :object_open
  expect region.store(arena, "b") fails :object_open
  region.discard(arena)
  expect region.store(arena, "b").offset == 0
}

test "an open object can be built from finished ones, shortened and patched" {
  var region = Region.new(4, chunk_size: 8)
  arena = region.open()
  words = [region.store(arena, "tea"), region.store(arena, "milk")]
  for word in words {
    region.extend_object(arena, word)
    region.push(arena, ',')
  }

  region.truncate(arena, 8)
  region.open_bytes(arena)[0] = 'T'
  list = region.finish(arena)
  expect region.bytes(list) == "Tea,milk"
}

test "a short write near the end of a chunk leaves the next chunk alone" {
  var region = Region.new(2, chunk_size: 128)
  arena = region.open()
  word = region.store(arena, "tea")
  neighbor = region.open()
  next = region.store(neighbor, numbered(128))
  _ = region.allocate(arena, each(58..=64))
  match each(0, 1, 2) {
    0 => _ = region.allocate(arena, 3)
    1 => _ = region.extend_zeros(arena, 3).size
    else => region.extend_object(arena, word)
  }

  expect region.bytes(next) == numbered(128)
}

test "an object at the very end of the region can be joined, and shows nothing around it" {
  var region = Region.new(2, chunk_size: 128)
  arena = region.open()
  _ = region.store(arena, "GET")
  neighbor = region.open()
  _ = region.allocate(neighbor, 128 - each(3, 63, 64, 65))
  word = region.store(neighbor, "tea")
  _ = region.store(neighbor, numbered(region.room(neighbor)))
  region.extend_object(arena, word)
  joined = region.finish(arena)
  after = region.allocate(arena, 70)
  expect region.bytes(joined) == "tea" and region.bytes(after).all(byte => byte == 0)
}

test "an object that's cut short enough moves back to the current chunk" {
  var region = Region.new(4, chunk_size: 8)
  arena = region.open()
  _ = region.store(arena, "GET")
  region.extend(arena, "/tea?milk=no")
  region.truncate(arena, 4)
  path = region.finish(arena)
  expect path.offset == 3 and region.bytes(path) == "/tea" and region.free_bytes() == 24
}

test "with_arena closes its arena whether the work returns or fails" {
  var region = Region.new(1, chunk_size: 8)
  expect region.with_arena((edit memory, arena) => memory.store(arena, "GET").size) == 3
  expect region.free_bytes() == 8
  expect region.with_arena((edit memory, arena) => {
    for byte in numbered(9) { memory.push(arena, byte) }
  }) fails :out_of_memory

  expect region.free_bytes() == 8
}

// In the model, each request keeps a separate list for each of its objects.
type Request { arena: Arena, finished: List<(Object, List<u8>)> = [], open: List<u8> = [] }

type Model { region: Region, requests: List<Request>, stale: List<Object> = [], rng: random.Rng }

type Length = Int where 0 <= it <= 40
type RequestNumber = Int where 0 <= it < 3

// Only chunks like these have room for the write that stands for a shorter one.
type RoomyChunkSize = Int where overrun_size - 1 <= it <= 4 * overrun_size

type Call =
  | allocate
  | store
  | push
  | extend
  | extend_zeros
  | extend_object
  | overwrite
  | truncate
  | discard
  | finish
  | empty
  | close

test "interleaved requests agree with the model" (
  chunk_size: TinyChunkSize,
  steps: List<(RequestNumber, Call, Length)>,
) {
  var model = Model.new(96 / chunk_size, chunk_size)
  for (number, call, size) in steps { model.run(number, call, size) }
  model.close_all()
}

test "a long run in a crowded region agrees with the model" (chunk_size: TinyChunkSize, seed: u64) {
  var model = Model.new(256 / chunk_size, chunk_size)
  model.run_at_random(seed, usual_size: chunk_size, large_size: 40)
}

test "short writes in roomy chunks agree with the model" (chunk_size: RoomyChunkSize, seed: u64) {
  var model = Model.new(12, chunk_size)
  model.run_at_random(seed, usual_size: overrun_size + 1, large_size: 2 * chunk_size)
}

fn Model.new(chunk_count: Size, chunk_size: ChunkSize) -> Model {
  var region = Region.new(chunk_count, chunk_size)
  region.memory.fill(0xff)  // A byte that should have been cleared then shows from the first call.
  requests = List.filled_by(3, _ => Request { arena: region.open() })
  Model { region, requests, rng: random.new(1) }
}

fn Model.run_at_random(edit self, seed: u64, usual_size: Size, large_size: Size) {
  var rng = random.new(seed)
  for _ in 0..300 {
    size = rng.between(0, if rng.below(4) == 0 { large_size } else { usual_size })
    call: Call = match rng.below(21) {
      0 => :allocate
      1..=3 => :store
      4..=6 => :push
      7..=8 => :extend
      9 => :extend_zeros
      10..=11 => :extend_object
      12 => :overwrite
      13 => :truncate
      14 => :discard
      15..=18 => :finish
      19 => :empty
      else => :close
    }

    @run(rng.below(3), call, size)
  }

  @close_all()
}

fn Model.run(edit self, number: RequestNumber, call: Call, size: Size) {
  arena = @requests[number].arena
  match call {
    :allocate => {
      @check_new(number, List.filled(size, u8(0)), (edit region) => region.allocate(arena, size))
    }
    :store => {
      bytes = @random_bytes(size)
      @check_new(number, bytes, (edit region) => region.store(arena, bytes))
    }
    :push => for byte in @random_bytes(size) {
      @check_growth(number, [byte], (edit region) => region.push(arena, byte))
    }
    :extend => {
      bytes = @random_bytes(size)
      @check_growth(number, bytes, (edit region) => region.extend(arena, bytes))
    }
    :extend_zeros => {
      zeros = List.filled(size, u8(0))
      @check_growth(number, zeros, (edit region) => {
        added = region.extend_zeros(arena, size)
        expect added == zeros
      })
    }
    :extend_object => {
      (object, bytes) = @rng.choice(@requests[@rng.below(3)].finished) else return
      @check_growth(number, bytes, (edit region) => region.extend_object(arena, object))
    }
    :overwrite => {
      open = @random_bytes(@requests[number].open.size)
      @region.open_bytes(arena).copy_from(open)
      @requests[number].open = open
      for edit (object, bytes) in @requests[number].finished {
        bytes = @rng.bytes(object.size)
        @region.bytes(object).copy_from(bytes)
      }
    }
    :truncate => {
      @region.truncate(arena, size)
      @requests[number].open.truncate(size)
    }
    :discard => {
      @region.discard(arena)
      @requests[number].open.clear()
    }
    :finish => {
      room = @region.room(arena)
      object = @region.finish(arena)
      bytes = replace(edit @requests[number].open, [])
      @record(number, object, bytes, room)
    }
    :empty => {
      @region.empty(arena)
      @stale = @requests[number].finished.map(((object, _)) => object)
      @requests[number] = Request { arena }
    }
    :close => {
      @region.close(arena)
      @stale = @requests[number].finished.map(((object, _)) => object)
      @requests[number] = Request { arena: @region.open() }
    }
  }

  for object in @stale { expect @region.bytes(object) fails :arena_closed }
  for request in @requests {
    expect @region.open_bytes(request.arena) == request.open
    for (object, bytes) in request.finished { expect @region.bytes(object) == bytes }
  }

  expect @region.free_bytes() == @holders().count(holder => holder is :nobody) * @region.chunk_size
}

fn Model.random_bytes(edit self, size: Size) -> List<u8> {
  List.filled_by(size, _ => u8(1 + @rng.below(255)))
}

fn Model.check_new(
  edit self,
  number: RequestNumber,
  bytes: [u8],
  make: fn(edit Region) -> Object fails Refusal,
) {
  arena = @requests[number].arena
  if not @requests[number].open.is_empty() {
    expect make(edit @region) fails :object_open
    return
  }

  room = @region.room(arena)
  object = make(edit @region) catch refusal {
    expect refusal == :out_of_memory and @region.room(arena) == room
    expect bytes.size > max(room, @longest_stretch(number))
    return
  }

  @record(number, object, bytes, room)
}

fn Model.check_growth(
  edit self,
  number: RequestNumber,
  bytes: [u8],
  add: fn(edit Region) fails Refusal,
) {
  arena = @requests[number].arena
  room = @region.room(arena)
  free_bytes = @region.free_bytes()
  add(edit @region) catch refusal {
    expect refusal == :out_of_memory
    expect @region.room(arena) == room and @region.free_bytes() == free_bytes
    expect @requests[number].open.size + bytes.size > max(room, @longest_stretch(number))
    return
  }

  expect @region.room(arena) == room
  @requests[number].open.extend(bytes)
}

// Remembers a finished object, and checks what it did to the room that there was before it.
fn Model.record(edit self, number: RequestNumber, object: Object, bytes: [u8], room: Size) {
  expected = if bytes.size > @region.chunk_size {
    room
  } else if bytes.size <= room {
    room - bytes.size
  } else {
    max(room, @region.chunk_size - bytes.size)
  }

  expect @region.room(@requests[number].arena) == expected
  @requests[number].finished.push((object, copy bytes))
}

fn Model.close_all(edit self) {
  for request in @requests { @region.close(request.arena) }
  expect @region.free_bytes() == @region.total_bytes()
  arena = @region.open()
  expect @region.allocate(arena, @region.total_bytes()).offset == 0
}

type Holder = nobody | small_objects(Int) | oversized_object | open_object(Int)

// Works out who holds each block from where the objects are, and checks that none is held twice.
fn Model.holders(self) -> List<Holder> {
  chunk_size = @region.chunk_size
  var holders = List.filled(@region.total_bytes() / chunk_size, Holder.nobody)
  for number, request in @requests {
    for (object, _) in request.finished {
      if object.size == 0 { continue }
      is_small = object.size <= chunk_size
      for block in object.offset / chunk_size..(object.offset + object.size).ceil_div(chunk_size) {
        expect holders[block] is :nobody or (is_small and holders[block] == :small_objects(number))
        holders[block] = if is_small { :small_objects(number) } else { :oversized_object }
      }
    }

    // Only the region knows how much it has set aside for an open object to grow into.
    if @region.ledger.slots[slot_of(request.arena.id)].spill is some(spill) {
      expect not request.open.is_empty()
      expect spill.chunk.count <= 2 * request.open.size.ceil_div(chunk_size)
      for block in spill.chunk.first..spill.chunk.end() {
        expect holders[block] is :nobody
        holders[block] = :open_object(number)
      }
    }
  }

  holders
}

// The most adjacent bytes that are free, or that are held for this request's open object.
fn Model.longest_stretch(self, number: RequestNumber) -> Int {
  var longest = 0, length = 0
  for holder in @holders() {
    length = if holder is :nobody or holder == :open_object(number) { length + 1 } else { 0 }
    longest = max(longest, length)
  }

  longest * @region.chunk_size
}
