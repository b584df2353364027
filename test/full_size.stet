// Runs the package at a size where a quadratic step or a leaked chunk would show.
import random

import chunkarena { Arena, Object, Region }

const megabyte = 1 << 20

data Wrong { what: Text }

fn check_all_free(edit region: Region) {
  if region.free_bytes() != region.total_bytes() { fail Wrong { what: "a chunk leaked" } }
  _ = region.with_arena((edit memory, arena) => memory.allocate(arena, memory.total_bytes()))
}

// Two objects grow a byte at a time, so each keeps getting in the other's way.
fn grow_side_by_side(edit region: Region) {
  size = 16 * megabyte
  arenas = [region.open(), region.open()]
  for at in 0..size {
    for number, arena in arenas { region.push(arena, u8((at + number) % 251)) }
  }

  for number, arena in arenas {
    object = region.finish(arena)
    if region.bytes(object) != List.filled_by(size, at => u8((at + number) % 251)) {
      fail Wrong { what: "an open object lost a byte" }
    }

    region.close(arena)
  }
}

// An upload that has no room to double, and a short request in its way before each packet.
fn upload_among_requests(edit region: Region) {
  upload = region.open()
  _ = region.extend_zeros(upload, 90 * megabyte).size
  while region.open_bytes(upload).size < 125 * megabyte {
    region.with_arena((edit memory, arena) => {
      _ = memory.store(arena, "GET /")
      _ = memory.extend_zeros(upload, 4096).size
    })
  }

  region.close(upload)
}

data Request { arena: Arena, objects: List<(Object, u8)> = [] }

fn end_request(edit region: Region, request: Request) {
  for (object, mark) in request.objects {
    if region.bytes(object).any(byte => byte != mark) { fail Wrong { what: "an object changed" } }
  }

  region.close(request.arena)
}

// Ten thousand requests are open at once, and make objects and end in a random order.
fn serve_crowd(edit region: Region) {
  var rng = random.new(1), requests = List.filled_by(10_000, _ => Request { arena: region.open() })
  for step in 0..1_000_000 {
    edit request = requests[rng.below(requests.size)]
    object = region.allocate(request.arena, rng.below(if step % 200 == 0 { 40_000 } else { 100 }))
    mark = u8(step % 251)
    region.bytes(object).fill(mark)
    request.objects.push((object, mark))
    if rng.below(50) == 0 {
      end_request(edit region, request)
      request = Request { arena: region.open() }
    }
  }

  for request in requests { end_request(edit region, request) }
}

// Thirty thousand requests are promised a chunk each, and an endless upload takes all that it can.
// A short request gets in its way before each packet.
fn keep_promises(edit region: Region) {
  waiting = List.filled_by(30_000, _ => region.open())
  for arena in waiting { region.set_budget(arena, limit: 4096, guarantee: 4096) }

  upload = region.open()
  unpromised = region.total_bytes() - waiting.size * 4096
  while region.open_bytes(upload).size < unpromised - 4096 {
    region.with_arena((edit memory, arena) => {
      _ = memory.store(arena, "GET /") catch :out_of_memory {}
      _ = memory.extend_zeros(upload, 4096).size
    })
  }

  _ = region.extend_zeros(upload, 4096).size
  region.push(upload, 0) catch :out_of_memory {}
  if region.peak_bytes(upload) != unpromised {
    fail Wrong { what: "an upload took a promised chunk" }
  }

  for arena in waiting { _ = region.allocate(arena, 4096) }
  if region.free_bytes() != 0 { fail Wrong { what: "the counts don't add up" } }
  for arena in waiting + [upload] { region.close(arena) }
}

// Two arenas fill the region with alternate chunks. One is emptied, and fills its half again.
fn empty_half(edit region: Region) {
  (connection, neighbor) = (region.open(), region.open())
  half = region.total_bytes() / 2
  region.set_budget(connection, guarantee: half)
  for _ in 0..half / 4096 {
    for arena in [connection, neighbor] { _ = region.allocate(arena, 4096) }
  }

  region.empty(connection)
  if region.free_bytes() != half or region.unpromised_bytes() != 0 {
    fail Wrong { what: "an emptied arena lost a chunk or a promise" }
  }

  for _ in 0..half / 4096 { _ = region.allocate(connection, 4096) }
  for arena in [connection, neighbor] { region.close(arena) }
}

// Adds a packet to an open object the way that a read does, through a window of 64 KiB.
fn read_packet(edit region: Region, arena: Arena, packet: [u8]) {
  size = region.open_bytes(arena).size
  region.extend_zeros(arena, 65_536)[..packet.size].copy_from(packet)
  region.truncate(arena, size + packet.size)
}

// Thirty thousand slow clients take turns to send a few bytes. Their windows add up to 2 GB.
fn read_slow_clients(edit region: Region) {
  clients = List.filled_by(30_000, _ => region.open())
  for _ in 0..3 {
    for number, arena in clients { read_packet(edit region, arena, "{number};") }
  }

  for number, arena in clients {
    if region.open_bytes(arena) != "{number};".repeat(3) or region.held_bytes(arena) != 8192 {
      fail Wrong { what: "a slow client lost a byte, or kept its window" }
    }

    region.close(arena)
  }
}

// An upload of 100 MiB is read into a window, with a short request in its way before each packet.
fn read_among_requests(edit region: Region) {
  upload = region.open()
  packet = List.filled(1460, u8('x'))
  while region.open_bytes(upload).size < 100 * megabyte {
    region.with_arena((edit memory, arena) => {
      _ = memory.store(arena, "GET /")
      read_packet(edit memory, upload, packet)
    })
  }

  region.close(upload)
}

fn main() {
  var region = Region.new(256 * megabyte / 4096)
  grow_side_by_side(edit region)
  check_all_free(edit region)
  upload_among_requests(edit region)
  check_all_free(edit region)
  serve_crowd(edit region)
  check_all_free(edit region)
  keep_promises(edit region)
  check_all_free(edit region)
  empty_half(edit region)
  check_all_free(edit region)
  read_slow_clients(edit region)
  check_all_free(edit region)
  read_among_requests(edit region)
  check_all_free(edit region)
}
