// Serves several requests at once from one region, which their tasks share through a port.
import tasks

import chunkarena { Arena, Region }

// Write `locked` in place of `shared` if the requests run on several cores.
shared port Memory = Region { open, close, push, finish, append_to, free_bytes }

// The cleanup closes the arena however the request ends, even by a panic.
unique type Request { arena: Arena } cleanup Memory.close(arena)

// Echoes a body that arrives a byte at a time.
fn echo(body: [u8]) -> List<u8> {
  request = Request { arena: Memory.open() }
  for byte in body {
    _ = tasks.sleep(1ms)  // Other requests run during this wait.
    Memory.push(request.arena, byte)
  }

  var reply = List<u8>()
  Memory.append_to(Memory.finish(request.arena), edit reply)
  reply
}

fn main() {
  with Memory = Region.new(64, chunk_size: 8) {
    bodies = ["tea", "a pot of coffee", "two glasses of cloudy lemonade"]
    for reply in tasks.map(bodies, body => echo(body)) { Console.print(reply.utf8_lossy()) }
    Console.print("{Memory.free_bytes()} bytes free")
  }
}
