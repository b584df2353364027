// Tests of slots, and helpers that reach the region's private state. Every other subject has a
// file of its own.

test "a steady turnover of requests reuses their slots" {
  var region = Region.new(1)
  for _ in 0..100 {
    arenas = [region.open(), region.open()]
    for arena in arenas { region.close(arena) }
  }

  expect region.ledger.slots.size == 2
}

test "a slot is retired before its generation wraps" {
  var region = Region.new(1)
  region.ledger.slots.push(Slot { cursor: Cursor { id: last_generation - 2 } })
  region.ledger.first_vacant = 0
  arena = region.open()
  region.close(arena)
  expect slot_of(arena.id) == 0 and slot_of(region.open().id) == 1
}

pub const overrun = overrun_size

pub fn fill_memory(edit region: Region, byte: u8) { region.memory.fill(byte) }

// This is for the active arena, which is the last one to make or change an object.
pub fn set_times_emptied(edit region: Region, times: u64) { region.cursor.times_emptied = times }

pub fn open_offset(region: Region, arena: Arena) -> Size fails Refusal {
  region.ledger.cursor_of(region.cursor, arena).start
}

pub fn spill_of(region: Region, arena: Arena) -> Run? {
  region.ledger.slots[slot_of(arena.id)].spill?.run
}

pub fn share_a_slot(arena: Arena, other: Arena) -> Bool { slot_of(arena.id) == slot_of(other.id) }
