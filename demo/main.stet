// Serves requests one at a time. A decoded name's length isn't known until its last byte is read,
// so it's built as an open object.
import chunkarena { Arena, Object, Region }

data BadEscape { at: Size }

BadEscape is Shown {
  fn text(self) -> LogLine { "bad escape at byte {@at}" }
}

fn decode(edit region: Region, arena: Arena, encoded: [u8]) -> Object {
  var at = 0
  while at < encoded.size {
    if encoded[at] == '%' {
      digits = encoded.slice(at + 1, at + 3) else fail BadEscape { at }
      code = digits.parse_digits(16) else fail BadEscape { at }
      region.push(arena, u8(code))
      at += 3
    } else {
      region.push(arena, encoded[at])
      at += 1
    }
  }

  region.finish(arena)
}

fn greet(edit region: Region, arena: Arena, encoded_name: Str) {
  name = decode(edit region, arena, encoded_name)
  region.extend(arena, "Hello, ")
  region.extend_object(arena, name)
  reply = region.finish(arena)
  Console.print("{region.bytes(reply).utf8_lossy()} ({region.free_bytes()} bytes free)")
}

fn main() {
  var region = Region.new(16)
  for name in ["Ada%20Lovelace", "Ren%C3%A9e", "100%"] {
    region.with_arena((edit memory, arena) => greet(edit memory, arena, name)) catch failure {
      Console.print("Refused: {failure}")
    }
  }

  Console.print("{region.free_bytes()} of {region.total_bytes()} bytes free")
}
