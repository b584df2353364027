// How often an open object moves as it grows, and so how many of its bytes are copied.
import random

import ./chunkarena { Region, open_offset }
import ./helpers { TinyChunkSize, numbered }

// Pushes up to `extra` bytes onto an open object of `size`, in a region of 1-byte chunks. Before
// each push, a short request takes the place of one of the `others`. Returns how many bytes the
// object's moves copied. Its arena has this `limit`, and an idle one is `promised` some bytes.
fn copied_in_traffic(
  total: Size,
  size: Size,
  extra: Size,
  others: Size,
  seed: u64,
  limit: Size? = none,
  promised: Size = 0,
) -> Int {
  var region = Region.new(total, chunk_size: 1), rng = random.new(seed), copied = 0
  arena = region.open()
  region.set_budget(arena, limit)
  region.set_budget(region.open(), guarantee: promised)
  region.extend(arena, numbered(size))
  var start = open_offset(region, arena), requests = List.filled_by(others, _ => region.open())
  for length in size..size + extra {
    edit request = requests[rng.below(others)]
    region.close(request)
    request = region.open()
    region.push(request, 'x') catch :out_of_memory {}

    if length == limit {
      expect region.push(arena, 0) fails :over_limit
      break
    }

    region.push(arena, u8(length % 251 + 1)) catch :out_of_memory { break }
    if replace(edit start, open_offset(region, arena)) != start { copied += length }
  }

  open = region.open_bytes(arena)
  expect open == numbered(open.size)
  copied
}

test "an upload with no room to double isn't copied again for every chunk" {
  expect copied_in_traffic(total: 1024, size: 440, extra: 60, others: 1, seed: 1) <= 3 * 500
}

type OtherRequests = Int where 1 <= it <= 4

test "growing among short requests copies at most n log n bytes, wherever it starts" (
  others: OtherRequests,
  seed: u64,
) {
  total = 1024
  for size in 1..total by 64 {
    copied = copied_in_traffic(total, size, extra: total, others, seed)
    expect copied <= total * total.bit_width()
  }
}

test "an upload that a budget stops from doubling takes what it may, and so moves only once" {
  size = each(100, 200)
  most = size + each(1, 2, 50, 99)
  expect copied_in_traffic(1024, size, extra: 1024, others: 1, seed: 1, limit: most) == size
  expect copied_in_traffic(1024, size, extra: 1024, others: 1, seed: 1, promised: 1023 - most)
    == size
}

type Allowed = Int where 1 <= it <= 1024

test "growing within budgets copies at most n log n bytes, where n is what they allow" (
  others: OtherRequests,
  limit: Allowed,
  unpromised: Allowed,
  seed: u64,
) {
  total = 1024
  allowed = min(limit, unpromised)
  for size in 1..=allowed by 64 {
    copied = copied_in_traffic(total, size, total, others, seed, limit, total - unpromised)
    expect copied <= allowed * allowed.bit_width()
  }
}

// Reads `body` a packet at a time, into a window of zeros that's then truncated. After each read, a
// neighbor takes a chunk to get in its way. Returns the object's size at each of its moves.
fn moves_of_upload(take region: Region, body: [u8], window: Size, packet_size: Size) -> List<Size> {
  (arena, neighbor) = (region.open(), region.open())
  var moves = List<Size>(), size = 0, start = 0
  for packet in body.chunks(packet_size) {
    region.extend_zeros(arena, window)[..packet.size].copy_from(packet)
    region.truncate(arena, size + packet.size)
    if replace(edit start, open_offset(region, arena)) != start { moves.push(size) }
    size += packet.size
    _ = region.allocate(neighbor, region.chunk_size)
  }

  object = region.finish(arena)
  expect region.bytes(object) == body
  moves
}

test "a large upload that's read into a window moves fewer than a hundred times" {
  body = numbered(4_000_000)
  moves = moves_of_upload(Region.new(65_536), body, window: 65_536, packet_size: 1000)
  expect moves.size < 100 and moves.sum() <= 3 * body.size
}

type Window = Int where 1 <= it <= 200

test "once an upload is as large as its window, it's only copied a few times over" (
  chunk_size: TinyChunkSize,
  window: Window,
  packet: Window,
) {
  body = numbered(2000)
  region = Region.new(16_000, chunk_size)
  moves = moves_of_upload(region, body, window, min(packet, window)).filter(size => size >= window)
  expect moves.size <= body.size.bit_width() + 1 and moves.sum() <= 4 * body.size
}
