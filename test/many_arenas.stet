// Runs a tagged region at the limits of what a handle can count. This takes about 2.4 GB.
import chunkarena { Region }

data Wrong { what: Text }

// This many arenas, one at a time, use up every generation of two slots.
fn outlast_slots(edit region: Region, edit neighbor: Region) {
  foreign = neighbor.open()
  stale = region.with_arena((edit _memory, arena) => arena)
  for _ in 0..17_000_000 {
    arena = region.open()
    if region.is_open(stale) { fail Wrong { what: "a closed arena came back" } }
    if region.is_open(foreign) or neighbor.is_open(arena) {
      fail Wrong { what: "a handle fits another region" }
    }

    region.push(arena, 'x')
    region.close(arena)
  }
}

fn open_sixteen_million(edit region: Region) {
  arenas = List.filled_by(16_000_000, _ => region.open())
  for arena in arenas {
    region.push(arena, 'x')  // This fails if closing an earlier one closed it too.
    region.close(arena)
  }

  if arenas.any(arena => region.is_open(arena)) { fail Wrong { what: "an arena stayed open" } }
}

fn main() {
  // A generation that overflowed would carry into the tag, and make it the neighbor's.
  var region = Region.new(1, tag: 65_534), neighbor = Region.new(1, tag: 65_535)
  outlast_slots(edit region, edit neighbor)
  open_sixteen_million(edit region)
}
