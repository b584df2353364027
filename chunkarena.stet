// Bump arenas for a server's requests, over chunks that are drawn from one shared byte region.
//
// A Region owns all of the memory. An Arena and an Object are small handles that can be copied
// freely, and stop working when the arena is closed. An Object also stops when its arena is
// emptied. A handle carries its region's tag, and a region with another tag treats it as a closed
// arena's.
//
// A panic behind a shared port would end the process, so the calls claim that they never panic,
// within the limits on a region's life. A `must` line would be shorter, but every importer's
// release would then have to repeat the proof.

pub module

part accounts, ledger, rules, proofs/accounts, proofs/ledger, proofs/region

import ./pool { Pool, Run, repeated, with_run }
import ./short

// The size of the one write that stands for any shorter one, where there's room for it.
const overrun_size = 64

pub type ChunkSize = Size where it > 0

// Regions can only tell each other's handles apart if their tags differ. That includes a region and
// the one that it replaces.
pub type RegionTag = Int where 0 <= it <= 65_535

pub unique type Region {
  pub readonly chunk_size: ChunkSize,
  memory: List<u8>,
  // The cursor of the active arena, which is the last one to make or change an object. A request
  // makes many calls in a row, and one comparison then both checks its handle and finds its
  // position. None is active just after `open`, or once the active one is closed or emptied.
  cursor: Cursor = Cursor { id: no_arena },
  ledger: Ledger,
  pub readonly tag: RegionTag,
} where cursor.bound <= memory.size
  claim @chunk_size == @ledger.chunk_size and @memory.size == @ledger.total_bytes()
  claim @tag == @ledger.tag
  claim @ledger.chunks_agree(@cursor)
  claim @ledger.accounts_agree()
  // No call moves a finished object or changes its bytes. `close` and `empty` have their own
  // claims, proved.stet covers the calls that lend bytes, and `with_arena` only makes other calls.
  claim every pub method except [close, empty, with_arena, extend_zeros, bytes, open_bytes] {
    keeps_objects(old self, self)
  }
  // Only `set_budget` changes a budget, and a peak is the most that was held after any call.
  // `empty` has its own claim, since it starts the peak again.
  claim every pub method except [set_budget, empty, with_arena, extend_zeros, bytes, open_bytes] {
    keeps_budgets(old self, self)
  }
  // The region keeps its sizes and its tag, and a closed arena stays closed.
  claim every pub method except [with_arena, extend_zeros, bytes, open_bytes] {
    @chunk_size == old @chunk_size
      and @tag == old @tag
      and @total_bytes() == (old self).total_bytes()
      and every closed: Arena {
        if (old self).has_closed(closed) { @has_closed(closed) }
      }
  }
  // An object that was dropped never comes back.
  claim every pub method except [with_arena, extend_zeros, bytes, open_bytes] {
    revives_nothing(old self, self)
  }

// One request's share of a region.
pub type Arena { id: u64 } where is_live(id)

pub Arena is Equal

// A finished object. It stays at this offset in the region until its arena is emptied or closed.
pub type Object {
  arena: Arena,
  times_emptied: u64,  // Its arena's count when it was made. Once they differ, it has been dropped.
  pub readonly offset: Size,
  pub readonly size: Size,
}

// This compares the arena, the offset and the size, and not the bytes. An object that was dropped
// never equals a later one.
pub Object is Equal

// A call that fails with one of these has changed nothing.
pub type Refusal = out_of_memory | arena_closed | object_open | over_limit

Refusal is Shown {
  fn text(self) -> LogLine {
    match self {
      :out_of_memory => "the free chunks are promised to other arenas, or no stretch is long enough"
      :arena_closed => "the arena is closed, it has been emptied since the object was made, or the handle has another region's tag"
      :object_open => "the arena's open object has to be finished or discarded first"
      :over_limit => "the arena would be over its limit"
    }
  }
}

// Makes a region of `chunk_count * chunk_size` bytes. An object of more than `chunk_size` bytes is
// oversized.
pub fn Region.new(chunk_count: Size, chunk_size: ChunkSize = 4096, tag: RegionTag = 0) -> Region {
  require chunk_count * chunk_size <= Size.max_items()
  claim never panics
  claim result.chunk_size == chunk_size and result.total_bytes() == chunk_count * chunk_size
  claim result.tag == tag
  claim result.free_bytes() == result.total_bytes()
  claim every arena: Arena { not result.is_open(arena) }

  Region {
    chunk_size,
    tag,
    memory: List.filled(chunk_count * chunk_size, u8(0)),
    ledger: Ledger.new(chunk_count, chunk_size, tag),
  }
}

pub fn Region.total_bytes(self) -> Size { @memory.size }

// The bytes in chunks that no arena holds.
pub fn Region.free_bytes(self) -> Size {
  claim never panics

  @ledger.pool.free_chunks * @chunk_size
}

// The free bytes that aren't kept for any arena's guarantee.
pub fn Region.unpromised_bytes(self) -> Size {
  claim never panics

  @ledger.unpromised() * @chunk_size
}

// Opens an arena, which takes no chunk until it needs one. This uses the heap only if more arenas
// are open at once than ever before, or to replace a slot that has had eight million of them.
pub fn Region.open(edit self) -> Arena {
  claim never panics except [Ledger.add_slot]
  claim @is_open(result) and not (old self).is_open(result)
  claim @open_bytes(result).is_empty() and @free_bytes() == (old self).free_bytes()
  claim @account(result) == Account { held: 0, peak: 0, limit: no_limit, guarantee: 0 }
  claim leaves_others_alone(old self, self, result)

  @ledger.open(edit @cursor, @tag)
}

// Returns all of an arena's chunks, and ends its promise. Closing it again does nothing.
pub fn Region.close(edit self, arena: Arena) {
  claim never allocates
  claim never panics
  claim terminates
  claim not @is_open(arena)
  claim if (old self).is_open(arena) { @has_closed(arena) } else { identical(self, old self) }
  claim leaves_others_alone(old self, self, arena)
  claim every object: Object { object.arena == arena or keeps(old self, self, object) }

  // Every chunk that the arena held becomes free, and no other does.
  claim every chunk, owner in old @ledger.owners {
    @ledger.pool.is_free(chunk)
      == (owner is :nobody or ((old self).is_open(arena) and owner.is_slot(slot_of(arena.id))))
  }

  @ledger.close(edit @cursor, arena)

  // Without this, `leaves_others_alone` takes a long search.
  prove every other: Arena {
    if other != arena and (old self).is_open(other) {
      @is_open(other) and @cursor_of(other) == (old self).cursor_of(other)
    }
  }
}

// Drops an arena's objects, finished or open, and returns all of its chunks. It stays open with the
// same budget, and its peak starts again at 0. A dropped object is refused as a closed arena's is.
// Every copy of the handle still works, so end the last request's tasks first.
pub fn Region.empty(edit self, arena: Arena) fails Refusal {
  claim never allocates
  claim never panics except [one_more_emptying]
  claim terminates
  claim if fails { identical(self, old self) }
  claim if (old self).is_open(arena) { succeeds and @is_open(arena) } else { fails :arena_closed }
  claim leaves_others_alone(old self, self, arena)
  claim every object: Object { object.arena == arena or keeps(old self, self, object) }
  claim every object: Object {
    if object.arena == arena and (old self).has(object) { @has_dropped(object) }
  }

  claim if succeeds { @open_bytes(arena).is_empty() and @room(arena) == 0 }
  claim if succeeds { @held_bytes(arena) == 0 and @peak_bytes(arena) == 0 }
  claim if succeeds {
    @account(arena).limit == (old self).account(arena).limit
      and @account(arena).guarantee == (old self).account(arena).guarantee
  }

  claim if succeeds {
    @free_bytes() == (old self).free_bytes() + (old self).held_bytes(arena)
  }

  // Every chunk that the arena held becomes free, and no other does.
  claim if succeeds {
    every chunk, owner in old @ledger.owners {
      @ledger.pool.is_free(chunk) == (owner is :nobody or owner.is_slot(slot_of(arena.id)))
    }
  }

  @ledger.empty(edit @cursor, arena)
}

// Runs `work` with a new arena, and closes it whether `work` returns or fails.
pub fn Region.with_arena<T: Owned, E>(edit self, work: fn(edit Region, Arena) -> T fails E) -> T
    fails E {
  claim after Region.open(_) returned opened { Region.close(_, opened) called } except [work]

  arena = @open()
  answer = work(edit self, arena) catch failure {
    @close(arena)
    fail failure
  }

  @close(arena)
  answer
}

pub fn Region.is_open(self, arena: Arena) -> Bool { @is_active(arena) or @ledger.is_open(arena) }

// The bytes of the arena's current chunk that no finished object uses. Any that the open object
// uses still count as room.
pub fn Region.room(self, arena: Arena) -> Size fails Refusal {
  claim never panics
  claim if @is_open(arena) { succeeds } else { fails :arena_closed }
  claim if succeeds { result == @free_space(arena).1 - @free_space(arena).0 }

  @ledger.room(@ledger.cursor_of(@cursor, arena))
}

// The bytes in all of an arena's chunks, including the spare ones reserved for its open object.
pub fn Region.held_bytes(self, arena: Arena) -> Size fails Refusal {
  claim never panics
  claim if @is_open(arena) { succeeds } else { fails :arena_closed }
  claim if succeeds { result == @account(arena).held * @chunk_size }

  @ledger.account_of(arena).held * @chunk_size
}

// The most bytes that an arena has held after any call since it was opened or last emptied.
pub fn Region.peak_bytes(self, arena: Arena) -> Size fails Refusal {
  claim never panics
  claim if @is_open(arena) { succeeds } else { fails :arena_closed }
  claim if succeeds { result == @account(arena).peak * @chunk_size }

  @ledger.account_of(arena).peak * @chunk_size
}

// Sets or replaces an arena's budget. It will never hold more than `limit` bytes, and whatever it
// holds short of `guarantee` is kept free for it. Both are rounded up to whole chunks.
pub fn Region.set_budget(edit self, arena: Arena, limit: Size? = none, guarantee: Size = 0)
    fails Refusal {
  claim never allocates
  claim never panics
  claim if fails { identical(self, old self) }
  claim leaves_others_alone(old self, self, arena) and keeps_open(old self, self, arena)
  claim if fails refusal {
    (old self).budget_refusal(arena, limit, guarantee) == refusal
  }

  claim if succeeds { (old self).budget_refusal(arena, limit, guarantee) is none }
  claim if succeeds { @has_budget(arena, limit, guarantee) }
  claim if succeeds {
    @held_bytes(arena) == (old self).held_bytes(arena)
      and @peak_bytes(arena) == (old self).peak_bytes(arena)
  }

  chunk_limit = limit?.ceil_div(@chunk_size) else no_limit
  @ledger.set_budget(arena, chunk_limit, guarantee.ceil_div(@chunk_size))
}

// Makes an object of `size` zeros.
pub inline fn Region.allocate(edit self, arena: Arena, size: Size) -> Object fails Refusal {
  claim never allocates
  claim never panics
  claim if fails { identical(self, old self) }
  claim leaves_others_alone(old self, self, arena)
  claim if fails refusal { (old self).may_refuse_new(arena, size, refusal) }
  claim if (old self).has_open_object(arena) { fails :object_open }
  claim if (old self).can_bump(arena, size) {
    succeeds and identical(@ledger.pool, old @ledger.pool)
  }

  claim if succeeds {
    result.size == size and every byte in @bytes(result) { byte == 0 }
  }

  claim if succeeds { not @has_open_object(arena) }
  claim if succeeds { result.arena == arena and is_new(old self, self, result) }
  claim if succeeds and result.size > @chunk_size { same_free_space(old self, self, arena) }
  claim if succeeds and result.size > @chunk_size { has_own_chunks(old self, self, result) }
  claim if succeeds {
    writes_only(old self, self, result.offset, result.offset + size)
  }

  object = @place(arena, size)
  @clear(object.offset, size)
  object
}

// Makes an object that holds a copy of `bytes`.
pub inline fn Region.store(edit self, arena: Arena, bytes: [u8]) -> Object fails Refusal {
  claim never allocates
  claim never panics
  claim if fails { identical(self, old self) }
  claim leaves_others_alone(old self, self, arena)
  claim if fails refusal { (old self).may_refuse_new(arena, bytes.size, refusal) }
  claim if (old self).has_open_object(arena) { fails :object_open }
  claim if (old self).can_bump(arena, bytes.size) {
    succeeds and identical(@ledger.pool, old @ledger.pool)
  }

  claim if succeeds { @bytes(result) == bytes }
  claim if succeeds { not @has_open_object(arena) }
  claim if succeeds { result.arena == arena and is_new(old self, self, result) }
  claim if succeeds and result.size > @chunk_size { same_free_space(old self, self, arena) }
  claim if succeeds and result.size > @chunk_size { has_own_chunks(old self, self, result) }

  object = @place(arena, bytes.size)
  short.copy_bytes(edit @memory[object.offset..object.offset + bytes.size], bytes)
  object
}

// Returns an object's own bytes, which the caller can change if it can change the region.
pub fn Region.bytes(self, object: Object) -> edit [u8] fails Refusal {
  if not @can_read(object) { fail :arena_closed }
  @memory[object.offset..object.offset + object.size]
}

// Copies an object out. Tasks that share a region need this, since a port can't return a borrow.
pub fn Region.append_to(self, object: Object, edit out: List<u8>) fails Refusal {
  claim never panics
  claim if @has(object) { succeeds }
  claim if not @is_open(object.arena) or @has_dropped(object) { fails :arena_closed }
  claim out == if succeeds { old out + @bytes(object) } else { old out }

  out.extend(@bytes(object))
}

// Adds a byte to the arena's open object. An object is open for as long as it has unfinished bytes,
// and until then the arena refuses `allocate` and `store`.
pub inline fn Region.push(edit self, arena: Arena, byte: u8) fails Refusal {
  claim never allocates
  claim never panics
  claim if fails { identical(self, old self) }
  claim leaves_others_alone(old self, self, arena)
  claim if fails refusal { (old self).may_refuse(arena, 1, refusal) }
  claim if (old self).can_grow_in_place(arena, 1) { succeeds }
  claim if succeeds { @open_bytes(arena) == (old self).open_bytes(arena) + [byte] }
  claim if succeeds { same_free_space(old self, self, arena) }

  at = @cursor.end
  if not @is_active(arena) or at >= @cursor.bound {
    return @ledger.push(edit @cursor, edit @memory[..], arena, byte)
  }

  @memory[at] = byte
  @cursor.end = at + 1
}

// Adds bytes to the arena's open object.
pub inline fn Region.extend(edit self, arena: Arena, bytes: [u8]) fails Refusal {
  claim never allocates
  claim never panics
  claim if fails { identical(self, old self) }
  claim leaves_others_alone(old self, self, arena)
  claim if fails refusal { (old self).may_refuse(arena, bytes.size, refusal) }
  claim if (old self).can_grow_in_place(arena, bytes.size) { succeeds }
  claim if succeeds { @open_bytes(arena) == (old self).open_bytes(arena) + bytes }
  claim if succeeds { same_free_space(old self, self, arena) }

  at = @grow(arena, bytes.size)
  short.copy_bytes(edit @memory[at..at + bytes.size], bytes)
}

// Adds `count` zeros to the open object, and returns them to be written over. Followed by
// `truncate`, this is faster than `push` in a hot loop whose output has a known bound.
pub inline fn Region.extend_zeros(edit self, arena: Arena, count: Size) -> edit [u8] fails Refusal {
  at = @add_zeros(arena, count)
  @memory[at..at + count]
}

// A function that lends a place can't have claims, so those of `extend_zeros` are here.
inline fn Region.add_zeros(edit self, arena: Arena, count: Size) -> Size fails Refusal {
  claim never allocates
  claim never panics
  claim if fails { identical(self, old self) }
  claim keeps_objects(old self, self) and leaves_others_alone(old self, self, arena)
  claim keeps_budgets(old self, self) and revives_nothing(old self, self)
  claim if fails refusal { (old self).may_refuse(arena, count, refusal) }
  claim if (old self).can_grow_in_place(arena, count) { succeeds }
  claim if succeeds {
    @open_bytes(arena) == (old self).open_bytes(arena) + repeated_byte(0, count)
  }

  claim if succeeds { result + count == @cursor_of(arena).end }
  claim if succeeds { same_free_space(old self, self, arena) }
  claim if succeeds { writes_only(old self, self, @cursor.start, @cursor.end) }

  at = @grow(arena, count)
  @clear(at, count)
  at
}

// Adds a finished object's bytes to the arena's open object. It may be another arena's.
pub fn Region.extend_object(edit self, arena: Arena, object: Object) fails Refusal {
  claim never allocates
  claim never panics
  claim if fails { identical(self, old self) }
  claim leaves_others_alone(old self, self, arena)
  claim if not (old self).is_open(object.arena) or (old self).has_dropped(object) {
    fails :arena_closed
  }

  claim if fails refusal and (old self).has(object) {
    (old self).may_refuse(arena, object.size, refusal)
  }

  claim if (old self).has(object) and (old self).can_grow_in_place(arena, object.size) { succeeds }
  claim if succeeds {
    @open_bytes(arena).size == (old self).open_bytes(arena).size + object.size
  }

  claim if succeeds and (old self).has(object) {
    @open_bytes(arena) == (old self).open_bytes(arena) + (old self).bytes(object)
  }

  claim if succeeds { same_free_space(old self, self, arena) }
  claim if succeeds { writes_only(old self, self, @cursor.start, @cursor.end) }

  if not @can_read(object) { fail :arena_closed }
  at = @grow(arena, object.size)

  // Moving the open object hasn't touched the bytes that are about to be copied.
  prove if (old self).has(object) {
    not object.overlaps(@cursor.start, @cursor.bound)
      and every from in object.offset..object.offset + object.size {
        @memory[from] == (old @memory)[from]
      }
  } by {
    objects_are_kept(old self, self)  // `grow` left every finished object as it was.
    open_space_is_private(self, arena)
  }

  if @can_overrun(at, object.size) and object.offset + overrun_size <= @memory.size {
    @memory.copy32(object.offset, at)
    @memory.copy32(object.offset + 32, at + 32)
  } else {
    @memory.copy_items(object.offset, at, object.size)
  }
}

// Returns the open object's bytes so far, which can be changed as a finished object's can.
pub fn Region.open_bytes(self, arena: Arena) -> edit [u8] fails Refusal {
  cursor = @ledger.cursor_of(@cursor, arena)
  @memory[cursor.start..cursor.end]
}

// Keeps at most the first `size` bytes of the open object. If they fit the current chunk, it moves
// back there. Otherwise it stays where it is, and keeps at most twice the chunks that they need.
pub inline fn Region.truncate(edit self, arena: Arena, size: Size) fails Refusal {
  claim never allocates
  claim never panics
  claim if fails { identical(self, old self) }
  claim leaves_others_alone(old self, self, arena)
  claim if (old self).is_open(arena) { succeeds } else { fails :arena_closed }
  claim if succeeds {
    @open_bytes(arena) == (old self).open_bytes(arena).first_items(size)
  }

  claim if succeeds { same_free_space(old self, self, arena) }
  claim if succeeds and size < (old self).open_bytes(arena).size {
    if size <= (old self).room(arena) {
      @open_chunks(arena) == 0
    } else {
      @cursor_of(arena).start == (old self).cursor_of(arena).start
        and @open_chunks(arena)
          == min((old self).open_chunks(arena), 2 * size.ceil_div(@chunk_size))
    }
  }

  claim if succeeds {
    given_back = (old self).open_chunks(arena) - @open_chunks(arena)
    @account(arena).held == (old self).account(arena).held - given_back
      and @ledger.pool.free_chunks == old @ledger.pool.free_chunks + given_back
      and @account(arena).peak == (old self).account(arena).peak
  }

  if not @is_active(arena) or @cursor.has_spilled {
    return @ledger.truncate(edit @cursor, edit @memory[..], arena, size)
  }

  @cursor.end = min(@cursor.end, @cursor.start + size)
}

// Drops the open object, and gives back any chunks that it moved to.
pub fn Region.discard(edit self, arena: Arena) fails Refusal {
  claim never allocates
  claim never panics
  claim if fails { identical(self, old self) }
  claim leaves_others_alone(old self, self, arena)
  claim if (old self).is_open(arena) { succeeds } else { fails :arena_closed }
  claim if succeeds {
    @open_bytes(arena).is_empty() and same_free_space(old self, self, arena)
  }

  @truncate(arena, 0)
}

// Fixes the open object's size and offset. If nothing was added, the result is an empty object.
pub inline fn Region.finish(edit self, arena: Arena) -> Object fails Refusal {
  claim never allocates
  claim never panics
  claim if fails { identical(self, old self) }
  claim leaves_others_alone(old self, self, arena)
  claim if (old self).is_open(arena) { succeeds } else { fails :arena_closed }
  claim if succeeds { @bytes(result) == (old self).open_bytes(arena) }
  claim if succeeds { not @has_open_object(arena) }
  claim if succeeds { result.arena == arena and is_new(old self, self, result) }
  claim if succeeds and result.size > @chunk_size { same_free_space(old self, self, arena) }
  claim if succeeds and result.size > @chunk_size { has_own_chunks(old self, self, result) }

  if not @is_active(arena) or @cursor.has_spilled {
    return @ledger.finish(edit @cursor, @memory, arena)
  }

  object = @cursor.object_at(@cursor.start, @cursor.end - @cursor.start)
  @cursor.start = @cursor.end
  @cursor.objects_in_turn +%= 1
  object
}

fn Region.is_active(self, arena: Arena) -> Bool { arena.id == @cursor.id }

// An object that lies past the end came from another region with the same tag, and is refused too.
inline fn Region.can_read(self, object: Object) -> Bool {
  @is_current(object) and object.offset + object.size <= @memory.size
}

// Whether an object's arena is open, and hasn't been emptied since it made the object.
inline fn Region.is_current(self, object: Object) -> Bool {
  if @is_active(object.arena) { return @cursor.times_emptied == object.times_emptied }
  @ledger.is_open(object.arena)
    and @ledger.slots[slot_of(object.arena.id)].cursor.times_emptied == object.times_emptied
}

// Makes an object that still holds an earlier request's bytes, so the caller has to overwrite it.
inline fn Region.place(edit self, arena: Arena, size: Size) -> Object fails Refusal {
  claim if fails { identical(self, old self) }
  claim if succeeds { @ledger.has_charged(old @ledger, slot_of(arena.id)) }
  claim if fails refusal { (old self).may_refuse_new(arena, size, refusal) }
  claim if succeeds and size > @chunk_size { same_free_space(old self, self, arena) }
  claim if succeeds {
    @is_active(arena) and @has_written_safely(old self) and @memory == old @memory
  }

  claim if succeeds {
    result.arena == arena
      and result.times_emptied == @cursor.times_emptied
      and result.size == size
      and @ledger.has_sealed(@cursor, old @ledger, old @cursor, result)
  }

  claim if succeeds {
    @ledger.has_sealed_chunks(@cursor, old @ledger, old @cursor, result)
  }

  offset = @cursor.end
  if not @is_active(arena) or @cursor.start != offset or offset + size > @cursor.bound {
    placed = @ledger.place(edit @cursor, @memory, arena, size)
    return @cursor.object_at(placed, size)
  }

  (@cursor.start, @cursor.end) = (offset + size, offset + size)
  @cursor.objects_in_turn +%= 1
  @cursor.object_at(offset, size)
}

// Lengthens the open object, and returns the offset of its new bytes for the caller to overwrite.
inline fn Region.grow(edit self, arena: Arena, extra: Size) -> Size fails Refusal {
  claim if fails { identical(self, old self) }
  claim if succeeds { @ledger.has_charged(old @ledger, slot_of(arena.id)) }
  claim if fails refusal { (old self).may_refuse(arena, extra, refusal) }
  claim if succeeds { @is_active(arena) and @has_written_safely(old self) }
  claim if succeeds { @cursor.start <= result and result + extra == @cursor.end }
  claim if succeeds {
    @memory[@cursor.start..result] == (old self).open_bytes(arena)
  }

  claim if succeeds { same_free_space(old self, self, arena) }
  claim if succeeds { writes_only(old self, self, @cursor.start, @cursor.end) }

  at = @cursor.end
  if not @is_active(arena) or at + extra > @cursor.bound {
    return @ledger.grow(edit @cursor, edit @memory[..], arena, extra)
  }

  @cursor.end = at + extra
  at
}

inline fn Region.clear(edit self, at: Size, size: Size) {
  proved require at + size <= @memory.size
  claim identical(@ledger, old @ledger)
    and @cursor == old @cursor
    and @memory.size == old @memory.size
  claim every offset, byte in @memory {
    if at <= offset < at + size {
      byte == 0
    } else {
      byte == (old @memory)[offset] or @cursor.end <= offset < @cursor.bound
    }
  }

  if @can_overrun(at, size) {
    @memory[at..at + overrun_size].fill(0)
  } else {
    @memory[at..at + size].fill(0)
  }
}

// Whether a write of `overrun_size` would cover these bytes, and put the rest in the active arena's
// free space. What lands there is never seen, since every call overwrites the bytes that it adds.
inline fn Region.can_overrun(self, at: Size, size: Size) -> Bool {
  size <= overrun_size and at + size == @cursor.end and at + overrun_size <= @cursor.bound
}
