// A refusal's message has to name the mistake that caused it, or a log would point at another.
import ./chunkarena { Refusal, Region }
import ./helpers { three_arenas }

table Mistake    | words: Str {
  closed_arena   | "closed"
  dropped_object | "emptied"
  other_tag      | "tag"
  open_object    | "open object"
  past_limit     | "limit"
  promised_away  | "promised"
  no_stretch     | "stretch"
}

fn make(mistake: Mistake) fails Refusal {
  var region = Region.new(4, chunk_size: 16)
  arena = region.open()
  object = region.store(arena, "old")
  match mistake {
    :closed_arena => region.close(arena)
    :dropped_object => region.empty(arena)
    :other_tag => region = Region.new(4, chunk_size: 16, tag: 1)
    :open_object => region.push(arena, 'x')
    :past_limit => region.set_budget(arena, limit: 16)
    :promised_away => region.set_budget(region.open(), guarantee: 48)
    :no_stretch => {
      gap = region.open()
      for owner in [gap, arena] { _ = region.allocate(owner, 16) }
      region.close(gap)
    }
  }

  _ = region.bytes(object).size
  _ = region.allocate(arena, 32)
}

test "a refusal's message names the mistake that caused it" {
  mistake = each(Mistake.all)
  make(mistake) catch refusal {
    expect "{refusal}".contains(mistake.words)
    return
  }

  panic("the mistake wasn't refused")
}

test "the message for out of memory gives promises as a cause, as well as stretches" {
  var (region, a, b, _) = three_arenas()
  region.set_budget(a, guarantee: 128)
  expect region.store(b, "x") fails :out_of_memory
  expect region.free_bytes() == 128
  expect "{Refusal.out_of_memory}"
    == "the free chunks are promised to other arenas, or no stretch is long enough"
}

test "a dropped object's refusal gives emptying as a cause, since its arena is still open" {
  var (region, a, _, _) = three_arenas()
  dropped = region.store(a, "old")
  region.empty(a)
  expect region.bytes(dropped) fails :arena_closed
  expect region.is_open(a)
  expect "{Refusal.arena_closed}"
    == "the arena is closed, it has been emptied since the object was made, "
      + "or the handle has another region's tag"
}
