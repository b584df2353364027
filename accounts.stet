// Counts the blocks that each arena holds, and keeps it within its budget. A call only comes here
// when it takes or gives back a chunk, so allocating in the current one pays nothing for it.

part of chunkarena

// These are all numbers of blocks.
type Account { held: Size = 0, peak: Size = 0, limit: Size? = none }

fn Ledger.account_of(self, arena: Arena) -> Account fails Refusal {
  if not @is_open(arena) { fail :arena_closed }
  @slots[slot_of(arena.id)].account
}

// Refuses an arena `needed` more blocks, or else returns the most that it may take.
fn Ledger.allowance(self, arena: Arena, needed: Int) -> Size fails Refusal {
  account = @slots[slot_of(arena.id)].account
  available = @pool.free_blocks
  if account.limit is some(limit) and account.held + needed > limit { fail :over_limit }
  if needed > available { fail :out_of_memory }
  if account.limit is some(limit) { min(limit - account.held, available) } else { available }
}

fn Ledger.set_budget(edit self, arena: Arena, limit: Size?) fails Refusal {
  account = Account { ..@account_of(arena), limit }
  if limit is some(most) and most < account.held { fail :over_limit }
  @slots[slot_of(arena.id)].account = account
}

// Records that an arena holds `change` more blocks, or fewer if that's negative. A call does this
// once, so the peak doesn't count both of the chunks that an object moves between.
fn Ledger.charge(edit self, arena: Arena, change: Int) {
  edit account = @slots[slot_of(arena.id)].account
  account.held += change
  account.peak = max(account.peak, account.held)
}
