// Keeps track of which of a region's blocks are free. A block is the size of a standard chunk, and
// every chunk is a run of one or more blocks.
//
// Free runs are kept in doubly linked lists, one for each power of two, and a run that's released
// merges with its free neighbors at once. None of this is stored in the region's own bytes.

// Adjacent blocks, by number.
pub data Run { first: Size, count: Size }

pub fn Run.end(self) -> Int { @first + @count }

// The first and last blocks of a free run hold its count, and every other block holds 0. Only the
// first block's links mean anything.
type Tag { count: Size = 0, previous: Size? = none, next: Size? = none }

pub type Pool {
  tags: List<Tag>,
  heads: [Size?; 64],  // The first free run of each size class.
  classes: u64,        // A bit for each size class that has a free run.
  pub readonly free_blocks: Size,
}

pub fn Pool.new(block_count: Size) -> Pool {
  var pool = Pool {
    tags: List.filled(block_count, Tag {}),
    heads: [none; 64],
    classes: 0,
    free_blocks: block_count,
  }

  if block_count > 0 { pool.link(Run { first: 0, count: block_count }) }
  pool
}

pub spec fn Pool.block_count(self) -> Int { @tags.size }

// Takes `count` adjacent blocks, or returns none if no free run is that long.
pub fn Pool.acquire(edit self, count: Size) -> Run? {
  require count > 0

  @carve(try @find(count), count)
}

// Frees a run that was acquired, or any part of one.
pub fn Pool.release(edit self, run: Run) {
  require run.count > 0

  merged = @with_free_neighbors(run)
  if merged.first < run.first { @unlink(merged.first) }
  if merged.end() > run.end() { @unlink(run.end()) }
  @link(merged)
  @free_blocks += run.count
}

// Trades a run for one of at least `count` blocks, or returns none and changes nothing. The new run
// may overlap the old one.
pub fn Pool.grow(edit self, run: Run, count: Size) -> Run? {
  require 0 < run.count < count

  around = @with_free_neighbors(run)
  if run.first + count <= around.end() {
    _ = @carve(run.end(), count - run.count)
    return Run { first: run.first, count }
  }

  // A move doubles the run if it can, so that the caller's copying takes linear time in all.
  if (@acquire(max(count, 2 * run.count)) else @acquire(count)) is some(moved) {
    @release(run)
    return moved
  }

  if around.count < count { return none }
  @release(run)
  @carve(around.first, count)
}

// Widens a run that's in use to cover the free runs on both sides of it.
fn Pool.with_free_neighbors(self, run: Run) -> Run {
  before = if run.first > 0 { @tags[run.first - 1].count } else { 0 }
  after = if run.end() < @tags.size { @tags[run.end()].count } else { 0 }
  Run { first: run.first - before, count: before + run.count + after }
}

// Returns the first block of a free run of at least `count`. It prefers a short run, which keeps
// the long ones for oversized objects.
fn Pool.find(self, count: Size) -> Size? {
  require count > 0

  class = size_class(count)
  if @heads[class] is some(head) and @tags[head].count >= count { return head }

  larger = @classes >> (class + 1)
  if larger != 0 { return @heads[class + 1 + larger.trailing_zeros()] }

  // Only a run of the same class can be long enough now. A single block never needs this search.
  var candidate = @heads[class]
  while candidate is some(first) {
    if @tags[first].count >= count { return first }
    candidate = @tags[first].next
  }

  none
}

// Takes `count` blocks from the front of the free run that starts at `first`.
fn Pool.carve(edit self, first: Size, count: Size) -> Run {
  rest = Run { first: first + count, count: @tags[first].count - count }
  @unlink(first)
  if rest.count > 0 { @link(rest) }
  @free_blocks -= count
  Run { first, count }
}

fn Pool.link(edit self, run: Run) {
  require run.count > 0

  class = size_class(run.count)
  next = @heads[class]
  if next is some(block) { @tags[block].previous = run.first }
  @tags[run.first] = Tag { count: run.count, next }
  @tags[run.end() - 1].count = run.count
  @heads[class] = run.first
  @classes |= u64(1) << class
}

fn Pool.unlink(edit self, first: Size) {
  Tag { count, previous, next } = @tags[first]
  class = size_class(count)
  if next is some(block) { @tags[block].previous = previous }
  if previous is some(block) { @tags[block].next = next } else { @heads[class] = next }
  if @heads[class] is none { @classes &= ~(u64(1) << class) }
  @tags[first].count = 0
  @tags[first + count - 1].count = 0
}

// Class k has the runs of at least 2^k blocks, and fewer than 2^(k + 1).
fn size_class(count: Size) -> Int {
  require count > 0

  count.bit_width() - 1
}
