// Who holds each chunk and byte of a region, and the lemmas about that. None of this is compiled.

part of chunkarena

// A chunk is free, or is in a slot's spill, or is in the run at some position in a slot's chain.
spec type Owner = nobody | spill(Int) | chain(Int, Int)

spec fn Owner.is_slot(self, number: Int) -> Bool {
  match self {
    :nobody => false
    :spill(slot) | :chain(slot, _) => slot == number
  }
}

spec fn chunk_of(at: Int, chunk_size: ChunkSize) -> Int {
  opaque
  at / chunk_size
}

spec fn owner_of(owners: [Owner], chunk: Int) -> Owner {
  if 0 <= chunk < owners.size { owners[chunk] } else { :nobody }
}

spec fn is_owned(owners: [Owner], run: Run, owner: Owner) -> Bool {
  run.end() <= owners.size and every chunk in run.first..run.end() { owners[chunk] == owner }
}

spec fn without_spill(owners: [Owner], spill: Spill?) -> [Owner] {
  if spill is some(last) { with_run(owners, last.run, Owner.nobody) } else { owners }
}

spec fn Ledger.total_bytes(self) -> Int { @older_run.size * @chunk_size }

spec fn Ledger.owner_at(self, at: Int) -> Owner { owner_of(@owners, chunk_of(at, @chunk_size)) }

spec fn Ledger.cursor_at(self, active: Cursor, number: Int) -> Cursor {
  require 0 <= number < @slots.size

  if active.id != no_arena and slot_of(active.id) == number {
    active
  } else {
    @slots[number].cursor
  }
}

// This holds between any two calls on a region. Most of the ledger's calls claim only the first
// half, since the second is much quicker to prove in their callers, by `accounts_still_agree`.
spec fn Ledger.is_consistent(self, active: Cursor) -> Bool {
  @chunks_agree(active) and @accounts_agree()
}

// Whether the ledger, the active cursor and the pool all agree on who holds each chunk.
spec fn Ledger.chunks_agree(self, active: Cursor) -> Bool {
  @is_sound(active) and pool_agrees(@pool, @owners)
}

// Whether a call has made this arena the active one, has charged it for the chunks that it took or
// gave back, and has changed no other.
spec fn Ledger.has_served(
  self,
  arena: Arena,
  active: Cursor,
  before: Ledger,
  was_active: Cursor,
) -> Bool {
  active.id == arena.id
    and @has_charged(before, slot_of(arena.id))
    and @changes_only_active(active, before, was_active)
}

// Whether a call has freed all of this slot's chunks and no others, and has settled its account.
spec fn Ledger.has_freed(self, before: Ledger, number: Int) -> Bool {
  @is_settled(before, number) and @owners == without_slot(before.owners, number)
}

// Whether the ledger and the active cursor make sense together. This leaves out the pool and the
// accounts, so it also holds while a run changes hands.
spec fn Ledger.is_sound(self, active: Cursor) -> Bool {
  @owners.size == @older_run.size
    and @chains.size == @slots.size
    and @total_bytes() <= Size.max_items()
    and (active.id == no_arena
      or (is_live(active.id)
        and slot_of(active.id) < @slots.size
        and @slots[slot_of(active.id)].cursor.id == active.id))
    and ids_agree(@slots, @tag)
    and vacancies_agree(@slots, @first_vacant, @vacant)
    and spills_agree(@slots, @owners)
    and chains_agree(@chains, @older_run, @owners)
    and newest_runs_agree(@slots, @chains)
    and @cursors_fit(active)
}

// A chunk is free just if nobody holds it. That's briefly untrue while a run changes hands.
spec fn pool_agrees(pool: Pool, owners: [Owner]) -> Bool {
  opaque
  pool.chunk_count() == owners.size
    and every chunk in 0..owners.size { pool.is_free(chunk) == (owners[chunk] is :nobody) }
}

// A slot's id has its number and the region's tag, and a slot with no arena has no chunks.
spec fn ids_agree(slots: [Slot], tag: Int) -> Bool {
  opaque
  every number, slot in slots {
    slot_of(slot.cursor.id) == number
      and tag_of(slot.cursor.id) == tag
      and generation_of(slot.cursor.id) <= last_generation
      and (is_live(slot.cursor.id)
        or (slot.spill is none and slot.newest_run is none and slot.cursor.bound == 0))
  }
}

// The list of vacant slots has none twice, and none that has an arena or is retired.
spec fn vacancies_agree(slots: [Slot], first_vacant: u32?, vacant: [u32]) -> Bool {
  opaque
  first_vacant == vacant.last()
    and (every at, number in vacant {
      number < slots.size
        and not is_live(slots[number].cursor.id)
        and generation_of(slots[number].cursor.id) < last_generation
        and slots[number].next_vacant == vacant.get(at - 1)
    })
    and every at in 0..vacant.size {
      every earlier in 0..at { vacant[earlier] != vacant[at] }
    }
}

// A slot's spill has just the chunks that `owners` gives it.
spec fn spills_agree(slots: [Slot], owners: [Owner]) -> Bool {
  opaque
  (every number, slot in slots {
    if slot.spill is some(spill) {
      spill.run.count > 0 and is_owned(owners, spill.run, :spill(number))
    }
  })
    and every chunk, owner in owners {
      if owner is :spill(number) {
        0 <= number < slots.size and slots[number].spill is some(spill) and spill.run.has(chunk)
      }
    }
}

// So does each run in a chain, and it links to the run before it.
spec fn chains_agree(chains: [List<Run>], older_run: [Run?], owners: [Owner]) -> Bool {
  opaque
  older_run.size == owners.size
    and (every number, chain in chains {
      every position, run in chain {
        run.count > 0
          and is_owned(owners, run, :chain(number, position))
          and older_run[run.first] == chain.get(position - 1)
      }
    })
    and every chunk, owner in owners {
      if owner is :chain(number, position) {
        0 <= number < chains.size
          and 0 <= position < chains[number].size
          and chains[number][position].has(chunk)
      }
    }
}

spec fn newest_runs_agree(slots: [Slot], chains: [List<Run>]) -> Bool {
  opaque
  chains.size == slots.size
    and every number, slot in slots { slot.newest_run == chains[number].last() }
}

// Each arena's free space is inside its own chunks.
spec fn Ledger.cursors_fit(self, active: Cursor) -> Bool {
  opaque
  every number, slot in @slots {
    cursor = @cursor_at(active, number)
    (free_start, free_bound) = cursor.free_space(slot.spill)
    cursor.fits(slot.spill, @chunk_size, @total_bytes()) and every at in free_start..free_bound {
      @owner_at(at) is :chain(owner, _) and owner == number
    }
  }
}

spec fn Cursor.fits(self, spill: Spill?, chunk_size: Int, total_bytes: Int) -> Bool {
  (free_start, free_bound) = @free_space(spill)
  @start <= @end <= @bound <= total_bytes
    and free_bound <= total_bytes
    // The free space is within one chunk, so an oversized object never fits in it.
    and 0 <= free_bound - free_start <= chunk_size
    and @has_spilled == (spill is not none)
    // A spilled object has its run to itself, is never empty, and needs at least half its chunks.
    and if spill is some(moved) {
      @start == moved.run.first * chunk_size
        and @bound == moved.run.end() * chunk_size
        and @start < @end
        and @end - @start >= least_size(moved.run.count, chunk_size)
    }
}

// The size of the smallest open object that may hold this many chunks.
spec fn least_size(count: Int, chunk_size: Int) -> Int {
  opaque
  (count - 1) / 2 * chunk_size + 1
}

// This lets a proof about an object that only grows do without dividing its size.
proof fn needs_half(count: Int, size: Int, chunk_size: ChunkSize) {
  require count > 0, size >= 0
  claim (size >= least_size(count, chunk_size)) == (count <= 2 * size.ceil_div(chunk_size))
}

// A run of up to twice the chunks that an object needs is neither too short nor too long for it.
proof fn run_suits_object(run: Run, size: Int, chunk_size: ChunkSize) {
  require size > 0, size.ceil_div(chunk_size) <= run.count <= 2 * size.ceil_div(chunk_size)
  claim run.first * chunk_size + size <= run.end() * chunk_size
  claim size >= least_size(run.count, chunk_size)
}

spec fn Cursor.free_space(self, spill: Spill?) -> (Int, Int) {
  if spill is some(moved) { (moved.parked_start, moved.parked_bound) } else { (@start, @bound) }
}

// A byte is sealed if it's in one of an arena's chunks, and the arena will never hand it out again.
spec fn Ledger.is_sealed(self, active: Cursor, at: Int) -> Bool {
  :chain(number, _) = @owner_at(at) else return false
  if not 0 <= number < @slots.size { return false }
  (free_start, free_bound) = @cursor_at(active, number).free_space(@slots[number].spill)
  not free_start <= at < free_bound
}

// Whether a call for the arena in this slot has to leave the byte alone.
spec fn Ledger.is_protected(self, active: Cursor, number: Int, at: Int) -> Bool {
  @is_sealed(active, at) or not (@owner_at(at) is :nobody or @owner_at(at).is_slot(number))
}

// Whether only the arena that's now active has changed, and it has unsealed nothing.
spec fn Ledger.changes_only_active(
  self,
  active: Cursor,
  before: Ledger,
  was_active: Cursor,
) -> Bool {
  opaque
  @chunk_size == before.chunk_size
    and @older_run.size == before.older_run.size
    and @slots.size == before.slots.size
    and (every number, slot in @slots {
      slot.cursor.id == before.slots[number].cursor.id
        and @cursor_at(active, number).times_emptied
          == before.cursor_at(was_active, number).times_emptied
        and if number != slot_of(active.id) {
          slot.spill == before.slots[number].spill
            and slot.account == before.slots[number].account
            and @cursor_at(active, number) == before.cursor_at(was_active, number)
        }
    })
    and every at in 0..@total_bytes() {
      if before.is_protected(was_active, slot_of(active.id), at) {
        @owner_at(at) == before.owner_at(at)
          and @is_sealed(active, at) == before.is_sealed(was_active, at)
      }
    }
}

// This relates chunks to bytes, so that other proofs needn't multiply or divide.
proof fn bytes_of_run(run: Run, chunk_size: ChunkSize, chunk_count: Int) {
  require run.count > 0, run.end() <= chunk_count
  claim 0 <= run.first * chunk_size
    and run.first * chunk_size + chunk_size <= run.end() * chunk_size <= chunk_count * chunk_size
  claim every at in 0..chunk_count * chunk_size {
    run.has(chunk_of(at, chunk_size)) == (run.first * chunk_size <= at < run.end() * chunk_size)
  }
}

// This does the same for the chunks that an object covers.
proof fn chunks_of_object(object: Object, run: Run, chunk_size: ChunkSize) {
  require object.offset == run.first * chunk_size, run.count == object.size.ceil_div(chunk_size)
  claim object.begins_chunk(chunk_size)
  claim every whole: Object {
    if whole.is_chunks_of(object, chunk_size) {
      whole.offset == object.offset and whole.offset + whole.size == run.end() * chunk_size
    }
  }
}

spec fn without_slot(owners: [Owner], number: Int) -> [Owner] {
  opaque

  claim result.size == owners.size
  claim every chunk, owner in owners {
    result[chunk] == if owner.is_slot(number) { :nobody } else { owner }
  }

  owners.map(owner => if owner.is_slot(number) { Owner.nobody } else { owner })
}

// Whether the pool has got back all of a slot's chunks but those of its `left` oldest runs.
spec fn has_released(pool: Pool, owners: [Owner], number: Int, left: Int) -> Bool {
  pool.chunk_count() == owners.size and every chunk, owner in owners {
    pool.is_free(chunk) == match owner {
      :nobody => true
      :spill(slot) => slot == number
      :chain(slot, position) => slot == number and position >= left
    }
  }
}

proof fn chain_grows(
  chains: [List<Run>],
  older_run: [Run?],
  owners: [Owner],
  number: Int,
  run: Run,
) {
  require chains_agree(chains, older_run, owners), 0 <= number < chains.size
  require run.count > 0, is_owned(owners, run, :nobody)
  claim chains_agree(
    chains.with_item_at(number, chains[number] + [run]),
    older_run.with_item_at(run.first, chains[number].last()),
    with_run(owners, run, Owner.chain(number, chains[number].size)),
  )
}

// Whether the active arena has just sealed all of an object's bytes, which were its own or
// nobody's.
spec fn Ledger.has_sealed(
  self,
  active: Cursor,
  before: Ledger,
  was_active: Cursor,
  object: Object,
) -> Bool {
  object.offset + object.size <= @total_bytes()
    and every at in object.offset..object.offset + object.size {
      @is_sealed(active, at)
        and @owner_at(at).is_slot(slot_of(active.id))
        and not before.is_protected(was_active, slot_of(active.id), at)
    }
}

// The same, for all of an oversized object's chunks.
spec fn Ledger.has_sealed_chunks(
  self,
  active: Cursor,
  before: Ledger,
  was_active: Cursor,
  object: Object,
) -> Bool {
  if object.size > @chunk_size {
    object.begins_chunk(@chunk_size) and every whole: Object {
      if whole.is_chunks_of(object, @chunk_size) { @has_sealed(active, before, was_active, whole) }
    }
  }
}

// The active arena may write anywhere from the start of its open object to its bound.
proof fn may_write_to_bound(ledger: Ledger, active: Cursor, before: Ledger, was_active: Cursor) {
  require ledger.is_sound(active),
    active.id != no_arena,
    ledger.changes_only_active(active, before, was_active)

  about ledger.changes_only_active(active, before, was_active)
  claim every at in active.start..active.bound {
    not before.is_protected(was_active, slot_of(active.id), at)
  }

  owns_to_bound(ledger, active, slot_of(active.id))
}

proof fn owns_to_bound(ledger: Ledger, active: Cursor, number: Int) {
  require ledger.is_sound(active), 0 <= number < ledger.slots.size

  cursor = ledger.cursor_at(active, number)
  claim cursor.start <= cursor.end <= cursor.bound <= ledger.total_bytes()
  claim every at in cursor.start..cursor.bound {
    ledger.owner_at(at).is_slot(number) and not ledger.is_sealed(active, at)
  }
}
