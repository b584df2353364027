// Counts the blocks that each arena holds, and keeps it within its budget. A call only comes here
// when it takes or gives back a chunk, so allocating in the current one pays nothing for it.

part of chunkarena

// These are all numbers of blocks.
type Account { held: Size = 0, peak: Size = 0, limit: Size? = none, guarantee: Size = 0 }

fn Account.promised(self) -> Size { max(@guarantee - @held, 0) }

fn Ledger.unpromised(self) -> Int { @pool.free_blocks - @promised }

fn Ledger.account_of(self, arena: Arena) -> Account fails Refusal {
  if not @is_open(arena) { fail :arena_closed }
  @slots[slot_of(arena.id)].account
}

// Refuses an arena `needed` more blocks, or else returns the most that it may take.
fn Ledger.allowance(self, arena: Arena, needed: Int) -> Size fails Refusal {
  account = @slots[slot_of(arena.id)].account
  available = @unpromised() + account.promised()
  if account.limit is some(limit) and account.held + needed > limit { fail :over_limit }
  if needed > available { fail :out_of_memory }
  if account.limit is some(limit) { min(limit - account.held, available) } else { available }
}

fn Ledger.set_budget(edit self, arena: Arena, limit: Size?, guarantee: Size) fails Refusal {
  current = @account_of(arena)
  account = Account { ..current, limit, guarantee }
  extra = account.promised() - current.promised()
  if limit is some(most) and most < max(account.held, guarantee) { fail :over_limit }
  if extra > @unpromised() { fail :out_of_memory }
  @slots[slot_of(arena.id)].account = account
  @promised += extra
}

// Records that an arena holds `change` more blocks, or fewer if that's negative. A call does this
// once, so the peak doesn't count both of the chunks that an object moves between.
fn Ledger.charge(edit self, arena: Arena, change: Int) {
  edit account = @slots[slot_of(arena.id)].account
  @promised -= account.promised()
  account.held += change
  @promised += account.promised()
  account.peak = max(account.peak, account.held)
}
