// Empties one arena more often than a slot has generations. The one argument, which can be left
// out, is how often.
import chunkarena { Object, Region }

data Wrong { what: Text }

fn is_refused(region: Region, object: Object) -> Bool {
  _ = region.bytes(object).size catch refusal { return refusal is :arena_closed }
  false
}

fn main() {
  times = match Env.args() {
    [count] => count.to_int() else panic("the argument is a number of times")
    else => 20_000_000
  }

  var region = Region.new(8, chunk_size: 16)
  (arena, _) = (region.open(), region.open())
  region.set_budget(arena, limit: 16, guarantee: 16)
  first = region.store(arena, "old")
  region.empty(arena)
  for time in 0..times {
    bytes = [u8.wrap(time), u8.wrap(time >> 8), u8.wrap(time >> 16)]
    object = region.store(arena, bytes)
    if region.bytes(object) != bytes { fail Wrong { what: "an object didn't read back" } }
    if not is_refused(region, first) { fail Wrong { what: "a dropped object came back" } }
    region.empty(arena)
  }

  if region.free_bytes() != 128 or region.unpromised_bytes() != 112 {
    fail Wrong { what: "the counts changed" }
  }
}
