// Counts the blocks that each arena holds. A call only comes here when it takes or gives back a
// chunk, so allocating in the current one pays nothing for it.

part of chunkarena

// These are all numbers of blocks.
type Account { held: Size = 0, peak: Size = 0 }

fn Ledger.account_of(self, arena: Arena) -> Account fails Refusal {
  if not @is_open(arena) { fail :arena_closed }
  @slots[slot_of(arena.id)].account
}

// Records that an arena holds `change` more blocks, or fewer if that's negative. A call does this
// once, so the peak doesn't count both of the chunks that an object moves between.
fn Ledger.charge(edit self, arena: Arena, change: Int) {
  edit account = @slots[slot_of(arena.id)].account
  account.held += change
  account.peak = max(account.peak, account.held)
}
