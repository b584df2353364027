// A pool that chooses the same chunks as the real one, from a single list that it searches in full.
// It shares no code with the real one, so a slip there can't hide by being in both.

pub data Run { first: Size, count: Size }

pub fn Run.end(self) -> Int { @first + @count }

pub type Pool { free_runs: List<Run> = [] }  // The newest comes first.

pub fn Pool.new(chunk_count: Size) -> Pool {
  var pool = Pool {}
  if chunk_count > 0 { pool.release(Run { first: 0, count: chunk_count }) }
  pool
}

pub fn Pool.free_chunks(self) -> Size { @free_runs.sum(run => run.count) }

pub fn Pool.acquire(edit self, count: Size) -> Run? {
  similar = @free_runs.filter(run => run.count.bit_width() == count.bit_width())
  longer = @free_runs.filter(run => run.count.bit_width() > count.bit_width())
  choices = similar.first_items(1) + longer.sorted_by(run => run.count.bit_width()) + similar
  chosen = try choices.first_where(run => run.count >= count)
  @take_front(chosen, count)
}

pub fn Pool.release(edit self, run: Run) {
  (before, after) = @free_neighbors(run)
  @free_runs.retain(other => other != before and other != after)
  @free_runs.insert(0, Run { first: before.first, count: after.end() - before.first })
}

pub fn Pool.grow(edit self, run: Run, count: Size, most: Size) -> Run? {
  (before, after) = @free_neighbors(run)
  if run.count + after.count >= count {
    _ = @take_front(after, count - run.count)
    return Run { first: run.first, count }
  }

  longest = (@free_runs.map(free => free.count) + [after.end() - before.first]).max() else 0
  if longest < count { return none }

  doubled = max(count, 2 * run.count)
  var spare = doubled - count
  while spare > (longest - count) / 2 { spare /= 2 }
  if @free_runs.any(free => free.count >= doubled) { spare = doubled - count }
  while count + spare > most { spare -= 1 }
  if @acquire(count + spare) is some(moved) {
    @release(run)
    return moved
  }

  @release(run)
  @take_front(@free_runs[0], count + spare)
}

// The free runs just before and after this one, which may be empty.
fn Pool.free_neighbors(self, run: Run) -> (Run, Run) {
  var before = Run { first: run.first, count: 0 }, after = Run { first: run.end(), count: 0 }
  for other in @free_runs {
    if other.end() == run.first { before = other }
    if other.first == run.end() { after = other }
  }

  (before, after)
}

fn Pool.take_front(edit self, run: Run, count: Size) -> Run {
  @free_runs.retain(other => other != run)
  if count < run.count {
    @release(Run { first: run.first + count, count: run.count - count })
  }

  Run { first: run.first, count }
}
