// Times the traffic that the package isn't tuned for.
import random

import chunkarena { Arena, Refusal, Region }

const calls = 20_000_000

// Every call is for another arena than the last.
fn take_turns(edit region: Region, arena_count: Size, call: fn(edit Region, Arena) fails Refusal) {
  for _ in 0..calls / (arena_count * 1000) {
    arenas = List.filled_by(arena_count, _ => region.open())
    for _ in 0..1000 {
      for arena in arenas { call(edit region, arena) }
    }

    for arena in arenas { region.close(arena) }
  }
}

fn store_each(edit region: Region, words: [List<u8>]) {
  for _ in 0..calls / words.size {
    region.with_arena((edit memory, arena) => {
      for word in words { _ = memory.store(arena, word) }
    })
  }
}

fn words_of(smallest: Size, largest: Size) -> List<List<u8>> {
  var rng = random.new(1)
  List.filled_by(1000, _ => rng.bytes(rng.between(smallest, largest)))
}

fn report(name: Str, work: fn() fails Refusal) {
  start = Clock.monotonic()
  work()
  nanoseconds = (Clock.monotonic() - start).float_seconds() * 1e9 / F64(calls)
  Console.print("{nanoseconds.to_fixed(1).pad_start(6)} ns a call: {name}")
}

fn main() {
  var region = Region.new(65_536), fine = Region.new(65_536, chunk_size: 16)
  word = words_of(20, 20)[0]
  report("push, in two arenas by turns", () => {
    take_turns(edit region, 2, (edit memory, arena) => memory.push(arena, 'a'))
  })

  report("store, in 1,000 arenas by turns", () => {
    take_turns(edit region, 1000, (edit memory, arena) => { _ = memory.store(arena, word) })
  })

  report("store, of 0 to 3 bytes", () => store_each(edit region, words_of(0, 3)))
  report("store, of 65 to 600 bytes", () => store_each(edit region, words_of(65, 600)))
  report("store, in chunks of 16 bytes", () => store_each(edit fine, words_of(4, 64)))
}
