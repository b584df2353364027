// Checks interleaved requests against a model of the rules, which keeps a separate list of bytes
// for each object. It doesn't say which chunks are chosen, as plain.tests does.
import random

import ./chunkarena { Arena, ChunkSize, Object, Refusal, Region, fill_memory, overrun, spill_of }
import ./helpers { TinyChunkSize }

type Request { arena: Arena, finished: List<(Object, List<u8>)> = [], open: List<u8> = [] }

type Model { region: Region, requests: List<Request>, stale: List<Object> = [], rng: random.Rng }

type Length = Int where 0 <= it <= 40
type RequestNumber = Int where 0 <= it < 3

// Only chunks like these have room for the write that stands for a shorter one.
type RoomyChunkSize = Int where overrun - 1 <= it <= 4 * overrun

// A call's weight is how often a long run makes it.
table Call      | weight: Size {
  allocate      | 1
  store         | 3
  push          | 3
  extend        | 2
  extend_zeros  | 1
  extend_object | 2
  overwrite     | 1
  truncate      | 1
  discard       | 1
  finish        | 4
  empty         | 1
  close         | 1
}

test "interleaved requests agree with the model" (
  chunk_size: TinyChunkSize,
  steps: List<(RequestNumber, Call, Length)>,
) {
  var model = Model.new(96 / chunk_size, chunk_size)
  for (number, call, size) in steps { model.run(number, call, size) }
  model.close_all()
}

test "a long run in a crowded region agrees with the model" (chunk_size: TinyChunkSize, seed: u64) {
  var model = Model.new(256 / chunk_size, chunk_size)
  model.run_at_random(seed, usual_size: chunk_size, large_size: 40)
}

test "short writes in roomy chunks agree with the model" (chunk_size: RoomyChunkSize, seed: u64) {
  var model = Model.new(12, chunk_size)
  model.run_at_random(seed, usual_size: overrun + 1, large_size: 2 * chunk_size)
}

fn Model.new(chunk_count: Size, chunk_size: ChunkSize) -> Model {
  var region = Region.new(chunk_count, chunk_size)
  fill_memory(edit region, 0xff)  // A byte that should have been cleared then shows at once.
  requests = List.filled_by(3, _ => Request { arena: region.open() })
  Model { region, requests, rng: random.new(1) }
}

fn Model.run_at_random(edit self, seed: u64, usual_size: Size, large_size: Size) {
  calls = Call.all.flat_map(call => List.filled(call.weight, call))
  var rng = random.new(seed)
  for _ in 0..300 {
    size = rng.between(0, if rng.below(4) == 0 { large_size } else { usual_size })
    call = calls[rng.below(calls.size)]
    @run(rng.below(3), call, size)
  }

  @close_all()
}

fn Model.run(edit self, number: RequestNumber, call: Call, size: Size) {
  arena = @requests[number].arena
  match call {
    :allocate => {
      @check_new(number, List.filled(size, u8(0)), (edit region) => region.allocate(arena, size))
    }
    :store => {
      bytes = @random_bytes(size)
      @check_new(number, bytes, (edit region) => region.store(arena, bytes))
    }
    :push => for byte in @random_bytes(size) {
      @check_growth(number, [byte], (edit region) => region.push(arena, byte))
    }
    :extend => {
      bytes = @random_bytes(size)
      @check_growth(number, bytes, (edit region) => region.extend(arena, bytes))
    }
    :extend_zeros => {
      zeros = List.filled(size, u8(0))
      @check_growth(number, zeros, (edit region) => {
        added = region.extend_zeros(arena, size)
        expect added == zeros
      })
    }
    :extend_object => {
      (object, bytes) = @rng.choice(@requests[@rng.below(3)].finished) else return
      @check_growth(number, bytes, (edit region) => region.extend_object(arena, object))
    }
    :overwrite => {
      open = @random_bytes(@requests[number].open.size)
      @region.open_bytes(arena).copy_from(open)
      @requests[number].open = open
      for edit (object, bytes) in @requests[number].finished {
        bytes = @rng.bytes(object.size)
        @region.bytes(object).copy_from(bytes)
      }
    }
    :truncate => {
      @region.truncate(arena, size)
      @requests[number].open.truncate(size)
    }
    :discard => {
      @region.discard(arena)
      @requests[number].open.clear()
    }
    :finish => {
      room = @region.room(arena)
      object = @region.finish(arena)
      bytes = replace(edit @requests[number].open, [])
      @record(number, object, bytes, room)
    }
    :empty => {
      @region.empty(arena)
      @stale = @requests[number].finished.map(((object, _)) => object)
      @requests[number] = Request { arena }
    }
    :close => {
      @region.close(arena)
      @stale = @requests[number].finished.map(((object, _)) => object)
      @requests[number] = Request { arena: @region.open() }
    }
  }

  for object in @stale { expect @region.bytes(object) fails :arena_closed }
  for request in @requests {
    expect @region.open_bytes(request.arena) == request.open
    for (object, bytes) in request.finished { expect @region.bytes(object) == bytes }
  }

  expect @region.free_bytes() == @holders().count(holder => holder is :nobody) * @region.chunk_size
}

fn Model.random_bytes(edit self, size: Size) -> List<u8> {
  List.filled_by(size, _ => u8(1 + @rng.below(255)))
}

fn Model.check_new(
  edit self,
  number: RequestNumber,
  bytes: [u8],
  make: fn(edit Region) -> Object fails Refusal,
) {
  arena = @requests[number].arena
  if not @requests[number].open.is_empty() {
    expect make(edit @region) fails :object_open
    return
  }

  room = @region.room(arena)
  object = make(edit @region) catch refusal {
    expect refusal == :out_of_memory and @region.room(arena) == room
    expect bytes.size > max(room, @longest_stretch(number))
    return
  }

  @record(number, object, bytes, room)
}

fn Model.check_growth(
  edit self,
  number: RequestNumber,
  bytes: [u8],
  add: fn(edit Region) fails Refusal,
) {
  arena = @requests[number].arena
  room = @region.room(arena)
  free_bytes = @region.free_bytes()
  add(edit @region) catch refusal {
    expect refusal == :out_of_memory
    expect @region.room(arena) == room and @region.free_bytes() == free_bytes
    expect @requests[number].open.size + bytes.size > max(room, @longest_stretch(number))
    return
  }

  expect @region.room(arena) == room
  @requests[number].open.extend(bytes)
}

// Remembers a finished object, and checks what it did to the room that there was before it.
fn Model.record(edit self, number: RequestNumber, object: Object, bytes: [u8], room: Size) {
  expected = if bytes.size > @region.chunk_size {
    room
  } else if bytes.size <= room {
    room - bytes.size
  } else {
    max(room, @region.chunk_size - bytes.size)
  }

  expect @region.room(@requests[number].arena) == expected
  @requests[number].finished.push((object, copy bytes))
}

fn Model.close_all(edit self) {
  for request in @requests { @region.close(request.arena) }
  expect @region.free_bytes() == @region.total_bytes()
  arena = @region.open()
  expect @region.allocate(arena, @region.total_bytes()).offset == 0
}

type Holder = nobody | small_objects(Int) | oversized_object | open_object(Int)

// Works out who holds each chunk from where the objects are, and checks that none is held twice.
fn Model.holders(self) -> List<Holder> {
  chunk_size = @region.chunk_size
  var holders = List.filled(@region.total_bytes() / chunk_size, Holder.nobody)
  for number, request in @requests {
    for (object, _) in request.finished {
      if object.size == 0 { continue }
      is_small = object.size <= chunk_size
      for chunk in object.offset / chunk_size..(object.offset + object.size).ceil_div(chunk_size) {
        expect holders[chunk] is :nobody or (is_small and holders[chunk] == :small_objects(number))
        holders[chunk] = if is_small { :small_objects(number) } else { :oversized_object }
      }
    }

    // Only the region knows how much it has set aside for an open object to grow into.
    if spill_of(@region, request.arena) is some(spill) {
      expect not request.open.is_empty()
      expect spill.count <= 2 * request.open.size.ceil_div(chunk_size)
      for chunk in spill.first..spill.end() {
        expect holders[chunk] is :nobody
        holders[chunk] = :open_object(number)
      }
    }
  }

  holders
}

// The most adjacent bytes that are free, or that are held for this request's open object.
fn Model.longest_stretch(self, number: RequestNumber) -> Int {
  var longest = 0, length = 0
  for holder in @holders() {
    length = if holder is :nobody or holder == :open_object(number) { length + 1 } else { 0 }
    longest = max(longest, length)
  }

  longest * @region.chunk_size
}
