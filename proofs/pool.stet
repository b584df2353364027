// What a Pool's claims mean, and the lemmas that prove them. None of this is compiled.

part of pool

// Ranks fall along each list of free runs, which rules out a cycle.
spec data Rank { value: Int }

spec fn rank_above(ranks: [Rank], chunk: Size?) -> Rank {
  Rank { value: if chunk is some(at) { rank_of(ranks, at) + 1 } else { 0 } }
}

spec fn rank_of(ranks: [Rank], chunk: Int) -> Int {
  if 0 <= chunk < ranks.size { ranks[chunk].value } else { 0 }
}

spec fn run_of(run_at: [Run?], chunk: Int) -> Run? {
  if 0 <= chunk < run_at.size { run_at[chunk] } else { none }
}

spec fn class_of(count: Size) -> Int {
  opaque

  claim if count > 0 { 0 <= result <= 56 }

  count.bit_width() - 1
}

// The size class of the free run that starts at this chunk, or -1 if none does.
spec fn class_at(run_at: [Run?], chunk: Int) -> Int {
  if run_of(run_at, chunk) is some(run) and run.first == chunk { class_of(run.count) } else { -1 }
}

spec fn count_free(run_at: [Run?]) -> Int {
  opaque
  run_at.count(run => run is not none)
}

// A free run has all of its chunks, and never touches another.
spec fn runs_are_whole(run_at: [Run?]) -> Bool {
  opaque
  every chunk in 0..run_at.size {
    if run_at[chunk] is some(run) {
      run.has(chunk)
        and run.end() <= run_at.size
        and run_of(run_at, run.first - 1) is none
        and run_of(run_at, run.end()) is none
        and every other in run.first..run.end() { run_at[other] == run }
    }
  }
}

// Only the two ends of a free run hold its count.
spec fn counts_agree(markers: [Marker], run_at: [Run?]) -> Bool {
  opaque
  every chunk in 0..markers.size {
    markers[chunk].count
      == if run_of(run_at, chunk) is some(run) and (chunk == run.first or chunk == run.end() - 1) {
        run.count
      } else {
        0
      }
  }
}

// A class's list starts at its highest rank, which is its only run with nothing before it.
spec fn heads_agree(markers: [Marker], heads: [Size?; 64], run_at: [Run?], ranks: [Rank]) -> Bool {
  opaque
  (every class in 0..64 {
    if heads[class] is some(head) {
      head < markers.size and class_at(run_at, head) == class and markers[head].previous is none
    }
  })
    and every chunk in 0..markers.size {
      class = class_at(run_at, chunk)
      if 0 <= class < 64 {
        heads[class] is some(head)
          and 0 <= rank_of(ranks, chunk)
          and (head == chunk
            or (rank_of(ranks, chunk) < rank_of(ranks, head)
              and markers[chunk].previous is not none))
      }
    }
}

// A free run only links to others of its class, and they link back.
spec fn links_agree(markers: [Marker], run_at: [Run?], ranks: [Rank]) -> Bool {
  opaque
  (every chunk in 0..markers.size {
    if class_at(run_at, chunk) >= 0 and markers[chunk].next is some(next) {
      next < markers.size
        and class_at(run_at, next) == class_at(run_at, chunk)
        and markers[next].previous == chunk
        and rank_of(ranks, next) < rank_of(ranks, chunk)
    }
  })
    and every chunk in 0..markers.size {
      if class_at(run_at, chunk) >= 0 and markers[chunk].previous is some(previous) {
        previous < markers.size
          and class_at(run_at, previous) == class_at(run_at, chunk)
          and markers[previous].next == chunk
      }
    }
}

// A link never passes over a free run of the same class.
spec fn links_skip_nothing(markers: [Marker], run_at: [Run?], ranks: [Rank]) -> Bool {
  opaque
  every chunk in 0..markers.size {
    every other in 0..markers.size {
      if class_at(run_at, chunk) >= 0
          and class_at(run_at, other) == class_at(run_at, chunk)
          and other != chunk
          and rank_of(ranks, other) <= rank_of(ranks, chunk) {
        markers[chunk].next is some(next) and rank_of(ranks, other) <= rank_of(ranks, next)
      }
    }
  }
}

spec fn has_bit(bits: u64, at: Int) -> Bool {
  opaque
  0 <= at < 64 and (bits >> at) & 1 == 1
}

spec fn bits_agree(classes: u64, heads: [Size?; 64]) -> Bool {
  opaque
  every class in 0..64 { has_bit(classes, class) == (heads[class] is not none) }
}

internal spec fn repeated<T: Exact>(item: T, count: Int) -> List<T> {
  opaque

  claim result.size == max(count, 0)
  claim every at in 0..count { identical(result[at], item) }

  range_list(0, count).map(_ => item)
}

// Returns the list with `item` at each of a run's chunks.
internal spec fn with_run<T: Exact>(items: [T], run: Run, item: T) -> List<T> {
  opaque

  claim result.size == items.size
  claim every at in 0..items.size {
    identical(result[at], if run.has(at) { item } else { items[at] })
  }

  range_list(0, items.size).map(at => if run.has(at) { item } else { items[at] })
}

proof fn count_after(run_at: [Run?], run: Run, item: Run?) {
  require run.end() <= run_at.size
  require every chunk in run.first..run.end() { (run_at[chunk] is none) != (item is none) }
  decreases run.count
  claim count_free(with_run(run_at, run, item))
    == count_free(run_at) + if item is none { -run.count } else { run.count }

  if run.count > 0 {
    shorter = Run { ..run, count: run.count - 1 }
    count_after(run_at, shorter, item)
    prove with_run(run_at, run, item)
      == with_run(run_at, shorter, item).with_item_at(shorter.end(), item)
  }
}

internal proof fn Pool.counts_every_chunk(self) {
  require @is_available(0, @chunk_count(), none)
  claim @free_chunks == @chunk_count()
}

internal proof fn Pool.has_free_chunk(self, own: Run?) {
  claim if @free_chunks > 0 { @has_stretch(1, own) }
}
