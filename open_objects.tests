// Growing and finishing an open object, as a caller sees it.
import ./chunkarena { Region }
import ./helpers { numbered }

test "an open object keeps every byte as it changes chunks" {
  var region = Region.new(100, chunk_size: 8)
  arena = region.open()
  neighbor = region.open()
  _ = region.store(arena, "GET")
  body = numbered(100)
  for at, byte in body {
    region.push(arena, byte)
    expect region.open_bytes(arena) == body[..at + 1]
    _ = region.store(neighbor, "xx")  // This takes the chunks that the object would grow into.
  }

  object = region.finish(arena)
  expect region.bytes(object) == body and region.open_bytes(arena).is_empty()
}

test "an object that grows to be oversized gives back the space that it started in" {
  var region = Region.new(8, chunk_size: 8)
  arena = region.open()
  _ = region.store(arena, "GET")
  for byte in numbered(each(9, 16, 17, 56)) { region.push(arena, byte) }
  _ = region.finish(arena)
  expect region.room(arena) == 5 and region.allocate(arena, 5).offset == 3
}

test "an open object can grow to fill the region, wherever it started" {
  var region = Region.new(6, chunk_size: 8)
  earlier = region.open()
  _ = region.allocate(earlier, 8 * each(0..6))
  arena = region.open()
  for byte in numbered(48) {
    region.push(arena, byte)
    region.close(earlier)
  }

  expect region.push(arena, 0) fails :out_of_memory
  object = region.finish(arena)
  expect region.bytes(object) == numbered(48)
}

type Ending = finish | discard | close

test "the spare chunks of an open object come back however it ends" {
  var region = Region.new(20, chunk_size: 8)
  arena = region.open()
  neighbor = region.open()
  region.extend(arena, numbered(32))
  _ = region.allocate(neighbor, 1)
  region.push(arena, 0)
  expect region.free_bytes() == 160 - 8 - 64

  ending = each(Ending.all)
  match ending {
    :finish => _ = region.finish(arena)
    :discard => region.discard(arena)
    :close => region.close(arena)
  }

  expect region.free_bytes() == if ending is :finish { 160 - 8 - 40 } else { 160 - 8 }
}

test "only the newest object can be open" {
  var region = Region.new(1)
  arena = region.open()
  region.push(arena, 'a')
  expect region.allocate(arena, each(0, 1)) fails :object_open
  expect region.store(arena, "b") fails :object_open
  region.discard(arena)
  expect region.store(arena, "b").offset == 0
}

test "an open object can be built from finished ones, shortened and patched" {
  var region = Region.new(4, chunk_size: 8)
  arena = region.open()
  words = [region.store(arena, "tea"), region.store(arena, "milk")]
  for word in words {
    region.extend_object(arena, word)
    region.push(arena, ',')
  }

  region.truncate(arena, 8)
  region.open_bytes(arena)[0] = 'T'
  list = region.finish(arena)
  expect region.bytes(list) == "Tea,milk"
}
