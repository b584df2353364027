// What the arenas' accounts count, and the lemmas about their totals. None of this is compiled.

part of chunkarena

spec fn chunks_in(runs: [Run]) -> Int {
  opaque

  claim result >= 0

  runs.sum(run => run.count)
}

spec fn total_held(slots: [Slot]) -> Int {
  opaque
  slots.sum(slot => slot.account.held)
}

spec fn total_promised(slots: [Slot]) -> Int {
  opaque
  slots.sum(slot => slot.account.promised())
}

// Whether a slot's account counts just its chunks, and is within its budget.
spec fn Slot.is_counted(self, chain: [Run], chunk_count: Int) -> Bool {
  @account.held == chunks_in(chain) + (@spill?.run.count else 0)
    and @account.held <= @account.peak <= chunk_count
    and max(@account.held, @account.guarantee) <= @account.limit
    and (is_live(@cursor.id) or @account == Account {})
}

spec fn Ledger.accounts_agree(self) -> Bool {
  opaque
  @chains.size == @slots.size
    and @pool.free_chunks + total_held(@slots) == @older_run.size
    and @promised == total_promised(@slots)
    and @promised <= @pool.free_chunks
    and every number, slot in @slots { slot.is_counted(@chains[number], @older_run.size) }
}

// This is what `accounts_agree` says about one slot, so that other proofs needn't add anything up.
spec fn Ledger.account_agrees(self, number: Int) -> Bool {
  0 <= number < @slots.size
    and @chains.size == @slots.size
    and @slots[number].is_counted(@chains[number], @older_run.size)
    and @pool.free_chunks + @slots[number].account.held <= @older_run.size
    and @slots[number].account.promised() <= @promised <= @pool.free_chunks
}

proof fn one_account(ledger: Ledger, number: Int) {
  require ledger.accounts_agree()
  claim if 0 <= number < ledger.slots.size { ledger.account_agrees(number) }
}

// Whether only this slot's account has changed, and the totals have changed with it.
spec fn Ledger.is_settled(self, before: Ledger, number: Int) -> Bool {
  opaque
  if not (@account_agrees(number) and before.account_agrees(number)) { return false }
  (now, was) = (@slots[number].account, before.slots[number].account)
  @slots.size == before.slots.size
    and @older_run.size == before.older_run.size
    and @pool.free_chunks + now.held == before.pool.free_chunks + was.held
    and @promised - now.promised() == before.promised - was.promised()
    and every other, slot in @slots {
      if other != number {
        slot.account == before.slots[other].account
          and slot.spill == before.slots[other].spill
          and slot.cursor.id == before.slots[other].cursor.id
          and chunks_in(@chains[other]) == chunks_in(before.chains[other])
      }
    }
}

proof fn accounts_still_agree(after: Ledger, before: Ledger, number: Int) {
  require before.accounts_agree(), after.is_settled(before, number)

  about after.is_settled(before, number)
  claim after.accounts_agree()

  totals_after(after.slots, before.slots, number)
}

proof fn totals_after(after: [Slot], before: [Slot], number: Int) {
  require after.size == before.size, 0 <= number < after.size
  require every other, slot in after { other == number or slot.account == before[other].account }

  (now, was) = (after[number].account, before[number].account)
  claim total_held(after) - now.held == total_held(before) - was.held
  claim total_promised(after) - now.promised() == total_promised(before) - was.promised()
}

proof fn one_more_run(runs: [Run], run: Run) {
  claim chunks_in(runs + [run]) == chunks_in(runs) + run.count
}

// Whether this slot's account is settled, with the budget that it had.
spec fn Ledger.has_charged(self, before: Ledger, number: Int) -> Bool {
  @is_settled(before, number)
    and @slots[number].account.keeps_budget_of(before.slots[number].account)
}
