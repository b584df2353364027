// Serves one request, which builds a reply whose length isn't known until it's finished.
import chunkarena { Arena, Region }

fn greet(edit region: Region, arena: Arena) {
  name = region.store(arena, "Ada")

  region.extend(arena, "Hello, ")  // This opens an object.
  region.extend_object(arena, name)
  region.push(arena, '!')
  reply = region.finish(arena)  // From here on, it never moves.

  Console.print(region.bytes(reply).utf8_lossy())
}

fn main() {
  var region = Region.new(1024)  // 1,024 chunks of 4,096 bytes.

  // The arena is closed whether greet returns or fails.
  region.with_arena(greet)
}
