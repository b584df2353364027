// A second, plain region, which same_answers.tests compares with the real one. It has all of the
// rules but those for tags, and none of the tuning: every call goes through its arena's slot, and
// copies exactly the bytes that it's asked to. Keep it apart from the code that it checks.
import ./chunkarena { ChunkSize, Refusal }
import ./plain_pool { Pool, Run }

pub type Region {
  chunk_size: ChunkSize,
  memory: List<u8>,
  pool: Pool,
  slots: List<Slot> = [],       // One for each arena that was ever opened.
  is_dropped: List<Bool> = [],  // One for each object that was ever made.
}

pub data Object { arena: Size, number: Size, offset: Size, size: Size }

type Slot {
  is_open: Bool = true,
  start: Size = 0,
  end: Size = 0,
  bound: Size = 0,
  spill: Spill? = none,
  runs: List<Run> = [],
  objects: List<Size> = [],
  peak_bytes: Size = 0,
  limit_bytes: Int? = none,
  guarantee_bytes: Int = 0,
}

type Spill { run: Run, parked_start: Size, parked_bound: Size }

pub fn Region.new(chunk_count: Size, chunk_size: ChunkSize) -> Region {
  memory = List.filled(chunk_count * chunk_size, u8(0))
  Region { chunk_size, memory, pool: Pool.new(chunk_count) }
}

pub fn Region.free_bytes(self) -> Size { @pool.free_chunks() * @chunk_size }

pub fn Region.unpromised_bytes(self) -> Int {
  @free_bytes() - @slots.sum(slot => slot.promised_bytes(@chunk_size))
}

pub fn Region.open(edit self) -> Size {
  @slots.push(Slot {})
  @slots.size - 1
}

pub fn Region.close(edit self, arena: Size) {
  if @slots[arena].spill is some(spill) { @pool.release(spill.run) }
  for run in reverse @slots[arena].runs { @pool.release(run) }
  @slots[arena] = Slot { is_open: false }
}

pub fn Region.empty(edit self, arena: Size) fails Refusal {
  @check_open(arena)
  Slot { objects, limit_bytes, guarantee_bytes, .. } = @slots[arena]
  for number in objects { @is_dropped[number] = true }
  @close(arena)
  @slots[arena] = Slot { limit_bytes, guarantee_bytes }
}

pub fn Region.room(self, arena: Size) -> Size fails Refusal {
  @check_open(arena)
  @slots[arena].room()
}

pub fn Region.held_bytes(self, arena: Size) -> Size fails Refusal {
  @check_open(arena)
  @slots[arena].held_chunks() * @chunk_size
}

pub fn Region.peak_bytes(self, arena: Size) -> Size fails Refusal {
  @check_open(arena)
  @slots[arena].peak_bytes
}

pub fn Region.set_budget(edit self, arena: Size, limit: Size?, guarantee: Size) fails Refusal {
  held = @held_bytes(arena)
  limit_bytes = limit.map(bytes => bytes.round_up(@chunk_size))
  guarantee_bytes = guarantee.round_up(@chunk_size)
  if limit_bytes is some(most) and (most < guarantee_bytes or most < held) { fail :over_limit }
  if @promised_to_others(arena) + guarantee_bytes - held > @free_bytes() { fail :out_of_memory }
  @slots[arena].limit_bytes = limit_bytes
  @slots[arena].guarantee_bytes = guarantee_bytes
}

pub fn Region.bytes(self, object: Object) -> List<u8> fails Refusal {
  @check_open(object.arena)
  if @is_dropped[object.number] { fail :arena_closed }
  @memory[object.offset..object.offset + object.size]
}

pub fn Region.open_bytes(self, arena: Size) -> List<u8> fails Refusal {
  @check_open(arena)
  @memory[@slots[arena].start..@slots[arena].end]
}

pub fn Region.store(edit self, arena: Size, bytes: [u8]) -> Object fails Refusal {
  @check_open(arena)
  refusal = @budget_refusal(arena, bytes.size.ceil_div(@chunk_size))
  edit slot = @slots[arena]
  var offset = slot.start
  if slot.end != offset { fail :object_open }
  if offset + bytes.size <= slot.bound {
    slot.continue_in(offset + bytes.size, slot.bound)
  } else {
    if refusal is some(reason) { fail reason }
    run = @pool.acquire(bytes.size.ceil_div(@chunk_size)) else fail :out_of_memory
    slot.adopt(run, bytes.size, @chunk_size)
    offset = run.first * @chunk_size
  }

  @memory[offset..offset + bytes.size].copy_from(bytes)
  @note_peak(arena)
  @new_object(arena, offset, bytes.size)
}

pub fn Region.extend(edit self, arena: Size, bytes: [u8]) fails Refusal {
  @check_open(arena)
  if @slots[arena].end + bytes.size > @slots[arena].bound {
    size = @slots[arena].end - @slots[arena].start
    count = (size + bytes.size).ceil_div(@chunk_size)
    if @budget_refusal(arena, count) is some(reason) { fail reason }
    var most = count
    while most < 2 * count and @budget_refusal(arena, most + 1) is none { most += 1 }

    edit slot = @slots[arena]
    spill = match slot.spill {
      some(last) => Spill {
        ..last,
        run: @pool.grow(last.run, count, most) else fail :out_of_memory,
      }
      none => Spill {
        run: @pool.acquire(count) else fail :out_of_memory,
        parked_start: slot.start,
        parked_bound: slot.bound,
      }
    }

    offset = spill.run.first * @chunk_size
    @memory.copy_items(slot.start, offset, size)
    bound = spill.run.end() * @chunk_size
    (slot.start, slot.end, slot.bound, slot.spill) = (offset, offset + size, bound, spill)
  }

  edit slot = @slots[arena]
  @memory[slot.end..slot.end + bytes.size].copy_from(bytes)
  slot.end += bytes.size
  @note_peak(arena)
}

pub fn Region.truncate(edit self, arena: Size, size: Size) fails Refusal {
  @check_open(arena)
  edit slot = @slots[arena]
  if size >= slot.end - slot.start { return }
  if size <= slot.room() and slot.unpark() is some(run) {
    @memory.copy_items(run.first * @chunk_size, slot.start, size)
    @pool.release(run)
  }

  slot.end = slot.start + size
  if edit slot.spill is some(spill) {
    while spill.run.count > 2 * size.ceil_div(@chunk_size) {
      spill.run.count -= 1
      slot.bound -= @chunk_size
      @pool.release(Run { first: spill.run.end(), count: 1 })
    }
  }
}

pub fn Region.finish(edit self, arena: Size) -> Object fails Refusal {
  @check_open(arena)
  object = @new_object(arena, @slots[arena].start, @slots[arena].end - @slots[arena].start)
  edit slot = @slots[arena]
  if slot.unpark() is some(run) {
    used = Run { ..run, count: object.size.ceil_div(@chunk_size) }
    spare = Run { first: used.end(), count: run.count - used.count }
    if spare.count > 0 { @pool.release(spare) }
    slot.adopt(used, object.size, @chunk_size)
  } else {
    slot.start = slot.end
  }

  object
}

fn Region.new_object(edit self, arena: Size, offset: Size, size: Size) -> Object {
  number = @is_dropped.size
  @is_dropped.push(false)
  @slots[arena].objects.push(number)
  Object { arena, number, offset, size }
}

fn Region.check_open(self, arena: Size) fails Refusal {
  if not @slots[arena].is_open { fail :arena_closed }
}

// Why an arena may not hold its finished objects' chunks and `count` more, if it may not.
fn Region.budget_refusal(self, arena: Size, count: Size) -> Refusal? {
  slot = @slots[arena]
  bytes = (slot.runs.sum(run => run.count) + count) * @chunk_size
  if slot.limit_bytes is some(limit) and bytes > limit { return :over_limit }
  left_free = @free_bytes() + slot.held_chunks() * @chunk_size - bytes
  if left_free < @promised_to_others(arena) { :out_of_memory } else { none }
}

fn Region.promised_to_others(self, arena: Size) -> Int {
  var total = 0
  for other, slot in @slots {
    if other != arena and slot.is_open { total += slot.promised_bytes(@chunk_size) }
  }

  total
}

fn Region.note_peak(edit self, arena: Size) fails Refusal {
  @slots[arena].peak_bytes = max(@peak_bytes(arena), @held_bytes(arena))
}

fn Slot.held_chunks(self) -> Int { @runs.sum(run => run.count) + (@spill?.run.count else 0) }

fn Slot.promised_bytes(self, chunk_size: ChunkSize) -> Int {
  max(@guarantee_bytes - @held_chunks() * chunk_size, 0)
}

fn Slot.adopt(edit self, run: Run, size: Size, chunk_size: ChunkSize) {
  @runs.push(run)
  offset = run.first * chunk_size
  if chunk_size - size > @room() { @continue_in(offset + size, offset + chunk_size) }
}

fn Slot.room(self) -> Int {
  if @spill is some(spill) { spill.parked_bound - spill.parked_start } else { @bound - @start }
}

fn Slot.unpark(edit self) -> Run? {
  spill = try @spill.take()
  @continue_in(spill.parked_start, spill.parked_bound)
  spill.run
}

fn Slot.continue_in(edit self, start: Size, bound: Size) {
  (@start, @end, @bound) = (start, start, bound)
}
