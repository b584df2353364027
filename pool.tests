test "released runs merge with both neighbors" {
  var pool = Pool.new(3)
  left = try pool.acquire(1)
  middle = try pool.acquire(1)
  right = try pool.acquire(1)
  pool.release(left)
  pool.release(right)
  expect pool.free_chunks == 2 and pool.acquire(2) is none
  pool.release(middle)
  expect pool.acquire(3) == Run { first: 0, count: 3 }
}

test "a run that's long enough is found behind shorter ones of its class" {
  var pool = Pool.new(20)
  _ = try pool.acquire(20)
  pool.release(Run { first: 0, count: 7 })
  pool.release(Run { first: 8, count: 4 })
  pool.release(Run { first: 13, count: 5 })
  expect pool.acquire(6) == Run { first: 0, count: 6 }
}

test "a single chunk comes from a short run and not a long one" {
  var pool = Pool.new(20)
  _ = try pool.acquire(20)
  pool.release(Run { first: 18, count: 2 })
  pool.release(Run { first: 0, count: 16 })
  expect pool.acquire(1) == Run { first: 18, count: 1 }
}

test "a run grows in place, or else doubles, or else takes what it needs" {
  var pool = Pool.new(16)
  small = try pool.acquire(1)
  run = try pool.grow(small, 3)
  expect run == Run { first: 0, count: 3 }
  taken = each(1, 8)
  _ = try pool.acquire(taken)
  expect pool.grow(run, 4) == Run { first: 3 + taken, count: if taken == 1 { 6 } else { 4 } }
}

test "a run that can't double takes no more than half of what's to spare" {
  var pool = Pool.new(30)
  before = try pool.acquire(each(1, 8))
  run = try pool.acquire(12)
  _ = try pool.acquire(1)
  pool.release(before)

  // It needs 13 chunks. The longest stretch is the 16 at the end, or the 20 that it's in.
  expect pool.grow(run, 13)
    == if before.count == 1 { Run { first: 14, count: 14 } } else { Run { first: 0, count: 15 } }
}

test "a run that moves takes no more than it may, and no less than it would otherwise" {
  var pool = Pool.new(30)
  run = try pool.acquire(each(8, 12))
  _ = try pool.acquire(1)
  most = run.count + each(1..12)
  unlimited = if run.count == 8 { 16 } else { 15 }
  expect pool.grow(run, run.count + 1, most)
    == Run { first: run.count + 1, count: min(unlimited, most) }
}

test "a run slides back over its own chunks if nothing else is long enough" {
  var pool = Pool.new(5)
  before = try pool.acquire(1)
  run = try pool.acquire(3)
  pool.release(before)
  expect pool.grow(run, 6) is none
  expect pool.grow(run, 5) == Run { first: 0, count: 5 }
}

const model_size = 24

type Count = Int where 1 <= it <= 10
type Step = acquire(Count) | grow(u8, Count) | release(u8) | release_last_chunk(u8)

test "the pool agrees with a flag for each chunk" (steps: List<Step>) {
  var pool = Pool.new(model_size), is_free = [true; model_size], held = List<Run>()
  for step in steps {
    match step {
      :acquire(count) => if pool.acquire(count) is some(run) {
        expect run.count == count
        mark_used(edit is_free, run)
        held.push(run)
      } else {
        expect free_runs(is_free).all(run => run.count < count)
      }
      :grow(pick, extra) => if not held.is_empty() {
        edit run = held[Int(pick) % held.size]
        count = run.count + extra
        is_free[run.first..run.end()].fill(true)
        if pool.grow(run, count) is some(grown) {
          expect count <= grown.count < 2 * count
          run = grown
        } else {
          expect free_runs(is_free).all(free => free.count < count)
        }

        mark_used(edit is_free, run)
      }
      :release(pick) => if not held.is_empty() {
        run = held.swap_remove(Int(pick) % held.size)
        pool.release(run)
        is_free[run.first..run.end()].fill(true)
      }
      :release_last_chunk(pick) => if not held.is_empty() {
        run = held.swap_remove(Int(pick) % held.size)
        pool.release(Run { first: run.end() - 1, count: 1 })
        is_free[run.end() - 1] = true
        if run.count > 1 { held.push(Run { ..run, count: run.count - 1 }) }
      }
    }

    expect pool.listed_runs() == free_runs(is_free)
    expect pool.free_chunks == is_free.count(flag => flag)
  }
}

fn mark_used(edit is_free: [Bool], run: Run) {
  expect not is_free[run.first..run.end()].has(false)
  is_free[run.first..run.end()].fill(false)
}

fn free_runs(is_free: [Bool]) -> List<Run> {
  var runs = List<Run>()
  for chunk, flag in is_free {
    if not flag { continue }
    if chunk == 0 or not is_free[chunk - 1] { runs.push(Run { first: chunk, count: 0 }) }
    runs[runs.size - 1].count += 1
  }

  runs
}

// Returns the runs in the free lists in order, and checks the links and markers on the way.
fn Pool.listed_runs(self) -> List<Run> {
  var runs = List<Run>(), counts = List.filled(@markers.size, 0)
  for class, head in @heads {
    expect (head is not none) == (((@classes >> class) & 1) == 1)
    var previous: Size? = none, current = head
    while current is some(first) {
      marker = @markers[first]
      expect marker.previous == previous and (marker.count >> class) == 1
      runs.push(Run { first, count: marker.count })
      counts[first] = marker.count
      counts[first + marker.count - 1] = marker.count
      (previous, current) = (current, marker.next)
    }
  }

  for chunk, marker in @markers { expect marker.count == counts[chunk] }
  runs.sorted_by(run => run.first)
}
