// Laws about any sequence of calls. Their claims mostly use just what a caller can see, so they
// depend little on how rules.stet defines its terms. The package's users can't import this file.
import ./chunkarena {
  Arena, Object, Refusal, Region, keeps, keeps_open, open_space_is_private, promise_is_kept,
}

// All that a request can do. A call that holds a mark also writes it over the bytes that it gets.
pub type Call =
  | open
  | close
  | empty
  | set_budget(Size?, Size)
  | allocate(Size, u8)
  | store(List<u8>, u8)
  | push(u8)
  | extend(List<u8>)
  | extend_zeros(Size)
  | extend_object(Object)
  | open_bytes(u8)
  | truncate(Size)
  | discard
  | finish(u8)

pub data Step { arena: Arena, call: Call }

// What I stored reads back until I empty or close my arena, whatever anyone does. After that, it
// never does.
pub fn store_then_serve(edit region: Region, arena: Arena, bytes: [u8], steps: [Step]) -> Object
    fails Refusal {
  spec closing = Step { arena, call: :close }
  spec emptying = Step { arena, call: :empty }
  spec is_dropped = steps.has(closing) or steps.has(emptying)
  claim if succeeds and not is_dropped { region.bytes(result) == bytes }
  claim if succeeds and is_dropped { region.bytes(result) fails :arena_closed }

  object = region.store(arena, bytes)
  for done, step in steps {
    invariant if steps[..done].has(closing) or steps[..done].has(emptying) {
      region.has_dropped(object)
    } else {
      region.has(object) and region.bytes(object) == bytes
    }

    serve(edit region, step) catch _ {}
  }

  object
}

// Other requests can't change my open object, or take my room.
pub fn serve_others(edit region: Region, arena: Arena, steps: [Step]) {
  require region.is_open(arena), steps.all(step => step.arena != arena)
  claim region.open_bytes(arena) == (old region).open_bytes(arena)
  claim region.room(arena) == (old region).room(arena)

  for step in steps {
    invariant region.is_open(arena)
    invariant region.open_bytes(arena) == (old region).open_bytes(arena)
    invariant region.room(arena) == (old region).room(arena)  // Each step keeps both claims.

    serve(edit region, step) catch _ {}
  }
}

// Until I replace my budget or close my arena, I never hold more than my limit, whatever anyone
// does. That includes emptying it.
pub fn limit_then_serve(
  edit region: Region,
  arena: Arena,
  limit: Size?,
  guarantee: Size,
  steps: [Step],
) fails Refusal {
  require steps.all(step => not step.ends_budget_of(arena))
  claim if succeeds and limit is some(bytes) {
    region.held_bytes(arena) <= bytes.ceil_div(region.chunk_size) * region.chunk_size
  }

  claim if succeeds { region.has_budget(arena, limit, guarantee) }

  region.set_budget(arena, limit, guarantee)
  for step in steps {
    invariant region.has_budget(arena, limit, guarantee)

    serve(edit region, step) catch _ {}
  }
}

// And while I then hold less than my guarantee, I can always store an object of up to one chunk.
// This returns false if I couldn't.
pub fn store_as_promised(
  edit region: Region,
  arena: Arena,
  limit: Size?,
  guarantee: Size,
  steps: [Step],
  bytes: [u8],
) -> Bool fails Refusal {
  require steps.all(step => not step.ends_budget_of(arena))
  claim if succeeds { result }

  limit_then_serve(edit region, arena, limit, guarantee, steps)
  is_promised = region.held_bytes(arena) < guarantee and bytes.size <= region.chunk_size
  proof promise_is_kept(region, arena, bytes.size)
  _ = region.store(arena, bytes) catch refusal { return refusal is :object_open or not is_promised }
  true
}

fn Step.ends_budget_of(self, arena: Arena) -> Bool {
  @arena == arena and @call is :close | :set_budget(_, _)
}

// A handle shows nothing of a region with another tag, and equals none of its handles. `home` is
// the handle's region as it was when it made the handle, and `other` may be in any state at all.
pub proof fn read_elsewhere(home: Region, other: Region, arena: Arena) {
  require home.tag != other.tag, home.is_open(arena)
  claim not other.is_open(arena)
  claim other.room(arena) fails :arena_closed
  claim other.open_bytes(arena) fails :arena_closed
  claim other.held_bytes(arena) fails :arena_closed
  claim other.peak_bytes(arena) fails :arena_closed
  claim every object: Object {
    if object.is_from(arena) { other.bytes(object) fails :arena_closed }
  }
}

// Nor can it change or close anything there.
pub fn serve_elsewhere(home: Region, edit other: Region, step: Step) fails Refusal {
  require home.tag != other.tag
  claim if step.uses_handle_of(home) {
    identical(other, old other) and if step.call is :close { succeeds } else { fails :arena_closed }
  }

  serve(edit other, step)
}

spec fn Step.uses_handle_of(self, region: Region) -> Bool {
  match @call {
    :open => false
    :extend_object(object) => region.is_open(@arena) or region.has(object)
    else => region.is_open(@arena)
  }
}

// The bytes that `extend_zeros` lends are the zeros that it added.
pub fn extend_in_place(edit region: Region, arena: Arena, bytes: [u8]) -> List<u8> fails Refusal {
  claim if succeeds { result == repeated_byte(0, bytes.size) }
  claim if succeeds {
    region.open_bytes(arena) == (old region).open_bytes(arena) + bytes
  }

  edit lent = region.extend_zeros(arena, bytes.size)
  seen = copy lent
  lent.copy_from(bytes)
  seen
}

// Takes a step. This also shows that the calls which lend bytes never panic.
fn serve(edit region: Region, step: Step) fails Refusal {
  claim never panics except [chunkarena.Ledger.add_slot, chunkarena.one_more_emptying]
  claim region.tag == (old region).tag
  claim every object: Object {
    if step.call is :close | :empty and object.is_from(step.arena) {
      if (old region).has(object) { region.has_dropped(object) }
    } else {
      keeps(old region, region, object)
    }
  }

  claim every object: Object {
    if (old region).has_dropped(object) { region.has_dropped(object) }
  }

  claim every other: Arena { other == step.arena or keeps_open(old region, region, other) }
  claim every closed: Arena {
    if (old region).has_closed(closed) { region.has_closed(closed) }
  }

  claim if step.call is :close and (old region).is_open(step.arena) {
    region.has_closed(step.arena)
  }

  claim every arena: Arena {
    every budget: (Size?, Size) {
      if (old region).has_budget(arena, budget.0, budget.1) and not step.ends_budget_of(arena) {
        region.has_budget(arena, budget.0, budget.1)
      }
    }
  }

  arena = step.arena
  match step.call {
    :open => _ = region.open()
    :close => region.close(arena)
    :empty => region.empty(arena)
    :set_budget(limit, guarantee) => region.set_budget(arena, limit, guarantee)
    :allocate(size, mark) => overwrite(edit region, region.allocate(arena, size), mark)
    :store(bytes, mark) => overwrite(edit region, region.store(arena, bytes), mark)
    :finish(mark) => overwrite(edit region, region.finish(arena), mark)
    :push(byte) => region.push(arena, byte)
    :extend(bytes) => region.extend(arena, bytes)
    :extend_zeros(count) => _ = region.extend_zeros(arena, count).size
    :extend_object(object) => region.extend_object(arena, object)
    :open_bytes(mark) => overwrite_open(edit region, arena, mark)
    :truncate(size) => region.truncate(arena, size)
    :discard => region.discard(arena)
  }
}

fn overwrite(edit region: Region, object: Object, mark: u8) fails Refusal {
  proved require region.has(object)
  claim every other: Object {
    other.overlaps(object.offset, object.offset + object.size) or keeps(old region, region, other)
  }

  claim every arena: Arena { keeps_open(old region, region, arena) } by {
    open_space_is_private(old region, arena)
  }

  region.bytes(object).fill(mark)
}

fn overwrite_open(edit region: Region, arena: Arena, mark: u8) fails Refusal {
  claim every object: Object { keeps(old region, region, object) }
  claim every other: Arena { other == arena or keeps_open(old region, region, other) }

  proof open_space_is_private(region, arena)
  region.open_bytes(arena).fill(mark)
}
