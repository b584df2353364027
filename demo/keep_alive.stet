// Serves all of a connection's requests from one arena, which is emptied after each.
import tasks

import chunkarena { Arena, Region }

shared port Memory = Region { open, close, empty, set_budget, store, peak_bytes, unpromised_bytes }

// The cleanup closes the arena however the connection ends.
unique type Connection { arena: Arena } cleanup Memory.close(arena)

fn connect() -> Connection {
  connection = Connection { arena: Memory.open() }
  Memory.set_budget(connection.arena, limit: 16_384, guarantee: 4096)
  connection
}

fn serve(connection: Connection, request_sizes: [Size]) -> List<Text> {
  request_sizes.map(size => {
    _ = tasks.sleep(1ms)  // Others run while it waits, but can't take what it's guaranteed.
    reply = answer(connection.arena, size)

    // This drops the request's objects. Its tasks must have ended, or they could reach the next's.
    Memory.empty(connection.arena)
    reply
  })
}

fn answer(arena: Arena, size: Size) -> Text {
  body = Memory.store(arena, "x".repeat(size)) catch refusal {
    return match refusal {
      :over_limit => "413 too large"
      :out_of_memory => "503 no room"
      else => fail refusal
    }
  }

  "200 stored {body.size} bytes, with a peak of {Memory.peak_bytes(arena)}"
}

fn main() {
  with Memory = Region.new(8) {
    for reply in serve(connect(), [15_000, 3000, 20_000, 15_000]) { Console.print(reply) }
  }
}
