// Counts the chunks that each arena holds, and keeps it within its budget. Making or changing an
// object only comes here if it takes or gives back a chunk, so staying in the current one is free.

part of chunkarena

// This is more chunks than any call can need. An optional limit would be slower to check.
const no_limit = 1 << 62

type ChunkLimit = Int where 0 <= it <= no_limit

// These are all numbers of chunks.
type Account { held: Size = 0, peak: Size = 0, limit: ChunkLimit = no_limit, guarantee: Size = 0 }

fn Account.promised(self) -> Size { max(@guarantee - @held, 0) }

fn Ledger.unpromised(self) -> Int { @pool.free_chunks - @promised }

fn Ledger.account_of(self, arena: Arena) -> Account fails Refusal {
  if not @is_open(arena) { fail :arena_closed }
  @slots[slot_of(arena.id)].account
}

// Refuses an arena `needed` more chunks, or else returns the most that it may take.
fn Ledger.allowance(self, arena: Arena, needed: Int) -> Int fails Refusal {
  account = @slots[slot_of(arena.id)].account
  below_limit = account.limit - account.held
  available = @unpromised() + account.promised()
  if needed > below_limit { fail :over_limit }
  if needed > available { fail :out_of_memory }
  min(below_limit, available)
}

fn Ledger.set_budget(edit self, arena: Arena, limit: ChunkLimit, guarantee: Size) fails Refusal {
  current = @account_of(arena)
  account = Account { ..current, limit, guarantee }
  extra = account.promised() - current.promised()
  if limit < max(account.held, guarantee) { fail :over_limit }
  if extra > @unpromised() { fail :out_of_memory }
  @slots[slot_of(arena.id)].account = account
  @promised += extra
}

// Records that an arena holds `change` more chunks, or fewer if that's negative. A call does this
// at most once, so the peak doesn't count both of the runs that an object moves between.
fn Ledger.charge(edit self, arena: Arena, change: Int) {
  edit account = @slots[slot_of(arena.id)].account
  was_promised = account.promised()
  account.held += change
  account.peak = max(account.peak, account.held)
  if account.guarantee > 0 { @promised += account.promised() - was_promised }
}
