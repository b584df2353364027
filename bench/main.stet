// Times a request that builds 1,000 small strings, in an arena and with a heap list for each.
import random
import extra/timing

import chunkarena { Arena, Object, Region }

fn serve(
  edit region: Region,
  words: [List<u8>],
  make: fn(edit Region, Arena, [u8]) -> Object fails chunkarena.Refusal,
) -> Int {
  region.with_arena((edit memory, arena) => {
    objects = words.map(word => make(edit memory, arena, word))
    objects.sum(object => Int(memory.bytes(object)[0]))
  })
}

fn serve_from_heap(words: [List<u8>], make: fn([u8]) -> List<u8>) -> Int {
  objects = words.map(word => make(word))
  objects.sum(object => Int(object[0]))
}

// These drop a word's backslashes, so the result's length is only known at its end.
fn push_each(edit region: Region, arena: Arena, word: [u8]) -> Object {
  for byte in word {
    if byte != '\\' { region.push(arena, byte) }
  }

  region.finish(arena)
}

fn write_in_place(edit region: Region, arena: Arena, word: [u8]) -> Object {
  edit out = region.extend_zeros(arena, word.size)
  var size = 0
  for byte in word {
    if byte == '\\' { continue }
    out[size] = byte
    size += 1
  }

  region.truncate(arena, size)
  region.finish(arena)
}

fn push_each_to_list(word: [u8]) -> List<u8> {
  var list = List<u8>()
  for byte in word {
    if byte != '\\' { list.push(byte) }
  }

  list
}

fn main() {
  var rng = random.new(1), region = Region.new(1024)
  words = List.filled_by(1000, _ => List.filled(4 + rng.below(44), 'a' + u8(rng.below(26))))
  requests = timing.inputs([words])
  report = timing.run((edit bench) => {
    bench.time("arena store", requests, request => serve(edit region, request, Region.store))
    bench.time("heap copy", requests, request => serve_from_heap(request, word => copy word))
    bench.time("arena push", requests, request => serve(edit region, request, push_each))
    bench.time("arena in place", requests, request => serve(edit region, request, write_in_place))
    bench.time("heap push", requests, request => serve_from_heap(request, push_each_to_list))
  })

  Console.print(report.text())
}
