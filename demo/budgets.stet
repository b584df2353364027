// Turns a request away if its guarantee is refused, and stops an upload at its limit.
import tasks

import chunkarena { Arena, Region }

shared port Memory = Region { open, close, set_budget, extend, finish, unpromised_bytes }

// The cleanup closes the arena however the request ends, which also ends its promise.
unique type Request { arena: Arena } cleanup Memory.close(arena)

const guaranteed = 8192  // The bytes that are kept for each upload.

// Makes a region with just enough room for this many guarantees. A guarantee is only sure for an
// object of up to one chunk, so a chunk has to be as large as the upload that it's for.
fn new_region(guarantees: Size) -> Region { Region.new(guarantees, chunk_size: guaranteed) }

fn upload(packets: Size) -> Text {
  request = Request { arena: Memory.open() }
  Memory.set_budget(request.arena, limit: 16_384, guarantee: guaranteed) catch :out_of_memory {
    return "503 turned away"
  }

  for _ in 0..packets {
    _ = tasks.sleep(1ms)  // Other requests run while this one waits for a packet.
    Memory.extend(request.arena, "x".repeat(1000)) catch refusal {
      return match refusal {
        :over_limit => "413 too large"
        :out_of_memory => "503 no room"  // Only an upload past its guarantee can get this.
        else => fail refusal
      }
    }
  }

  "200 stored {Memory.finish(request.arena).size} bytes"
}

fn main() {
  // There's room for two guarantees, so this prints a 200, a 413 and a 503.
  with Memory = new_region(2) {
    for reply in tasks.map([3, 1_000_000, 3], packets => upload(packets)) { Console.print(reply) }
  }
}
