// Keeps track of which of a region's chunks are free. Chunks all have the same size, and are handed
// out and given back in runs of one or more. A stretch is any adjacent chunks that a caller could
// have, which may include those of a run that it's trading in.
//
// Free runs are kept in doubly linked lists, one for each power of two, and a run that's released
// merges with its free neighbors at once. None of this is stored in the region's own bytes.
//
// Its names are `internal`, since every importer would have to prove a `pub` function's
// `proved require` again.

part proofs/pool

// Adjacent chunks, by number.
internal data Run { first: Size, count: Size }

internal fn Run.end(self) -> Int { @first + @count }

internal spec fn Run.has(self, chunk: Int) -> Bool { @first <= chunk < @first + @count }

// The first and last chunks of a free run hold its count, and every other chunk holds 0. Only the
// first chunk's links mean anything.
type Marker { count: Size = 0, previous: Size? = none, next: Size? = none }

internal type Pool {
  markers: List<Marker>,
  heads: [Size?; 64],  // The first free run of each size class.
  classes: u64,        // A bit for each size class that has a free run.
  pub readonly free_chunks: Size,
  run_at: ProofOnly<List<Run?>>,  // By chunk, the free run that it's in.
  ranks: ProofOnly<List<Rank>>,   // By a free run's first chunk.
}
  claim @run_at.size == @markers.size and @ranks.size == @markers.size
  claim @free_chunks == count_free(@run_at)
  claim runs_are_whole(@run_at)
  claim counts_agree(@markers, @run_at)
  claim heads_agree(@markers, @heads, @run_at, @ranks)
  claim links_agree(@markers, @run_at, @ranks)
  claim links_skip_nothing(@markers, @run_at, @ranks)
  claim bits_agree(@classes, @heads)

internal fn Pool.new(chunk_count: Size) -> Pool {
  claim result.chunk_count() == chunk_count and result.free_chunks == chunk_count
  claim every chunk in 0..chunk_count { result.is_free(chunk) }

  var pool = Pool {
    markers: List.filled(chunk_count, Marker {}),
    heads: [none; 64],
    classes: 0,
    free_chunks: 0,
    run_at: proof_only(repeated<Run?>(none, chunk_count)),
    ranks: proof_only(repeated(Rank { value: 0 }, chunk_count)),
  }

  if chunk_count > 0 { pool.link(Run { first: 0, count: chunk_count }) }
  pool
}

internal spec fn Pool.chunk_count(self) -> Int { @markers.size }

internal spec fn Pool.is_free(self, chunk: Int) -> Bool { run_of(@run_at, chunk) is not none }

internal spec fn Pool.is_in_use(self, run: Run) -> Bool {
  run.end() <= @chunk_count() and every chunk in run.first..run.end() { not @is_free(chunk) }
}

// Whether each of the `count` chunks from `first` on is free, or is part of `own`.
internal spec fn Pool.is_available(self, first: Int, count: Int, own: Run?) -> Bool {
  every chunk in first..first + count { @is_free(chunk) or (own is some(run) and run.has(chunk)) }
}

internal spec fn Pool.has_stretch(self, count: Int, own: Run?) -> Bool {
  any first in 0..@chunk_count() { @is_available(first, count, own) }
}

// Takes `count` adjacent chunks, or returns none if no free run is that long.
internal fn Pool.acquire(edit self, count: Size) -> Run? {
  require count > 0
  claim @chunk_count() == (old self).chunk_count()
  claim if result is some(run) {
    run.count == count
      and run.end() <= @chunk_count()
      and (old self).is_available(run.first, count, none)
      and every chunk in 0..@chunk_count() {
        @is_free(chunk) == ((old self).is_free(chunk) and not run.has(chunk))
      }
  } else {
    identical(self, old self) and not @has_stretch(count, none)
  }

  claim @free_chunks == old @free_chunks - (result?.count else 0)

  @carve(try @find(count), count)
}

// Frees a run that was acquired, or any part of one.
internal fn Pool.release(edit self, run: Run) {
  require run.count > 0
  proved require @is_in_use(run)
  claim @chunk_count() == (old self).chunk_count()
  claim every chunk in 0..@chunk_count() {
    @is_free(chunk) == ((old self).is_free(chunk) or run.has(chunk))
  }

  claim @free_chunks == old @free_chunks + run.count

  merged = @with_free_neighbors(run)
  if merged.first < run.first { @unlink(merged.first) }
  if merged.end() > run.end() { @unlink(run.end()) }
  @link(merged)
}

// Trades a run for one of `count` to `most` chunks, or returns none and changes nothing. The new
// run may overlap the old one.
internal fn Pool.grow(edit self, run: Run, count: Size, most: Size = Size.largest()) -> Run? {
  require 0 < run.count < count <= most
  proved require @is_in_use(run)
  claim @chunk_count() == (old self).chunk_count()
  claim if result is some(grown) {
    count <= grown.count < 2 * count
      and grown.end() <= @chunk_count()
      and (old self).is_available(grown.first, grown.count, run)
      and every chunk in 0..@chunk_count() {
        @is_free(chunk) == (((old self).is_free(chunk) or run.has(chunk)) and not grown.has(chunk))
      }
  } else {
    identical(self, old self) and not @has_stretch(count, run)
  }

  claim if result is some(grown) {
    grown.count <= most and @free_chunks == old @free_chunks + run.count - grown.count
  }

  // The caller copies every byte when a run moves, so a move has to be worth it. If it doesn't
  // double the run, it reserves about a quarter to a half of what the longest stretch has to spare.
  // Only `most` can cut either of those short.
  claim if result is some(grown) and grown.first != run.first and grown.count < 2 * run.count {
    spare = grown.count - count
    leaves_half = (old self).has_stretch(count + 2 * spare, run)
    if grown.count < most {
      leaves_half and not (old self).has_stretch(count + 4 * spare + 2, run)
    } else {
      leaves_half or (old self).has_stretch(2 * run.count, run)
    }
  }

  around = @with_free_neighbors(run)
  if run.first + count <= around.end() {
    _ = @carve(run.end(), count - run.count)
    return Run { first: run.first, count }
  }

  // A move doubles the run if it can, so that the caller's copying takes linear time in all. If it
  // can't, it takes some spare chunks, or a neighbor could make it move again for the next one.
  doubled = max(count, 2 * run.count)
  wanted = if @find(doubled) is none {
    count + @spare_chunks(run, count, doubled - count)
  } else {
    doubled
  }

  // `most` comes last, so that it only changes a choice that it rules out.
  padded = min(wanted, most)
  if @acquire(padded) is some(moved) {
    @release(run)
    return moved
  }

  if around.count < count { return none }
  @release(run)
  @carve(around.first, padded)
}

// How many chunks a run that moves should take beyond `count`, up to `most`. It leaves at least as
// many of the longest stretch for others.
fn Pool.spare_chunks(self, run: Run, count: Size, most: Size) -> Size {
  proved require run.count > 0 and @is_in_use(run)
  claim terminates
  claim result <= most
  claim result == 0 or @has_stretch(count + 2 * result, run)
  claim result == most or not @has_stretch(count + 4 * result + 2, run)

  var spare = most
  while spare > 0 and not @can_hold(count + 2 * spare, run) {
    decreases spare

    spare /= 2
  }

  spare
}

// Whether a run could be traded for `count` chunks.
fn Pool.can_hold(self, count: Int, run: Run) -> Bool {
  proved require count > 0 and run.count > 0 and @is_in_use(run)
  claim result == @has_stretch(count, run)

  around = @with_free_neighbors(run)
  if count <= around.count {
    prove @is_available(around.first, count, run)
    return true
  }

  count <= @markers.size and @find(count) is not none
}

// Widens a run that's in use to cover the free runs on both sides of it.
fn Pool.with_free_neighbors(self, run: Run) -> Run {
  proved require run.count > 0 and @is_in_use(run)
  claim result.first <= run.first and run.end() <= result.end() <= @chunk_count()
  claim not @is_free(result.first - 1) and not @is_free(result.end())
  claim if result.first < run.first {
    run_of(@run_at, result.first) is some(free)
      and free.first == result.first
      and free.end() == run.first
  }

  claim if result.end() > run.end() {
    run_of(@run_at, run.end()) is some(free)
      and free.first == run.end()
      and free.end() == result.end()
  }

  before = if run.first > 0 { @markers[run.first - 1].count } else { 0 }
  after = if run.end() < @markers.size { @markers[run.end()].count } else { 0 }
  Run { first: run.first - before, count: before + run.count + after }
}

// Returns the first chunk of a free run of at least `count`. It prefers a short run, which keeps
// the long ones for oversized objects.
fn Pool.find(self, count: Size) -> Size? {
  require count > 0
  claim terminates
  claim if result is some(first) {
    class_at(@run_at, first) >= 0 and @markers[first].count >= count
  }

  claim if result is none {
    every chunk in 0..@markers.size {
      class_at(@run_at, chunk) < 0 or @markers[chunk].count < count
    }
  }

  class = size_class(count)
  if @heads[class] is some(head) and @markers[head].count >= count { return head }

  larger = @classes >> (class + 1)
  if larger != 0 { return @heads[class + 1 + larger.trailing_zeros()] }

  // Only a run of the same class can be long enough now. A single chunk never needs this search.
  var candidate = @heads[class]
  while candidate is some(first) {
    invariant if candidate is some(chunk) { class_at(@run_at, chunk) == class }
    invariant every chunk in 0..@markers.size {
      if class_at(@run_at, chunk) == class and @markers[chunk].count >= count {
        rank_of(@ranks, chunk) < rank_above(@ranks, candidate).value
      }
    }

    decreases rank_above(@ranks, candidate).value

    if @markers[first].count >= count { return first }
    candidate = @markers[first].next
  }

  none
}

// Takes `count` chunks from the front of the free run that starts at `first`.
fn Pool.carve(edit self, first: Size, count: Size) -> Run {
  proved require class_at(@run_at, first) >= 0 and 0 < count <= @markers[first].count
  claim @chunk_count() == (old self).chunk_count()
  claim result == Run { first, count }
    and result.end() <= @chunk_count()
    and (old self).is_available(first, count, none)
  claim every chunk in 0..@chunk_count() {
    @is_free(chunk) == ((old self).is_free(chunk) and not result.has(chunk))
  }

  claim @free_chunks == old @free_chunks - count

  rest = Run { first: first + count, count: @markers[first].count - count }
  @unlink(first)
  if rest.count > 0 { @link(rest) }
  Run { first, count }
}

fn Pool.link(edit self, run: Run) {
  require run.count > 0
  proved require @is_in_use(run) and not @is_free(run.first - 1) and not @is_free(run.end())
  claim @run_at == with_run(old @run_at, run, some(run))

  class = size_class(run.count)
  next = @heads[class]
  if next is some(chunk) { @markers[chunk].previous = run.first }
  @markers[run.first] = Marker { count: run.count, next }
  @markers[run.end() - 1].count = run.count
  @heads[class] = run.first
  @classes |= u64(1) << class
  @free_chunks += run.count
  proof count_after(@run_at, run, run)
  @run_at = proof_only(with_run(@run_at, run, some(run)))
  @ranks = proof_only(@ranks.with_item_at(run.first, rank_above(@ranks, next)))
}

fn Pool.unlink(edit self, first: Size) {
  proved require class_at(@run_at, first) >= 0
  claim @run_at == with_run(old @run_at, Run { first, count: old @markers[first].count }, none)

  Marker { count, previous, next } = @markers[first]
  class = size_class(count)
  if next is some(chunk) { @markers[chunk].previous = previous }
  if previous is some(chunk) { @markers[chunk].next = next } else { @heads[class] = next }
  if @heads[class] is none { @classes &= ~(u64(1) << class) }
  @markers[first].count = 0
  @markers[first + count - 1].count = 0
  @free_chunks -= count
  proof count_after(@run_at, Run { first, count }, none)
  @run_at = proof_only(with_run(@run_at, Run { first, count }, none))
}

// Class k has the runs of at least 2^k chunks, and fewer than 2^(k + 1).
fn size_class(count: Size) -> Int {
  require count > 0
  claim result == class_of(count)

  count.bit_width() - 1
}
