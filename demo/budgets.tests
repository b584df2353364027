import sim
import system { FakeStdout }

test "one request is served, one is stopped at its limit and one is turned away" {
  var stdout = FakeStdout.new()
  with Console = edit stdout { expect main() == 0 }
  expect stdout.out.utf8_lossy() == "200 stored 3000 bytes\n413 too large\n503 turned away\n"
}

test "endless uploads never starve the requests that already have a guarantee"
    with Memory = Region.new(10) {
  simulate(only: [], () => {
    admitted = [Memory.open(), Memory.open()]
    for arena in admitted { Memory.set_budget(arena, limit: none, guarantee: 8192) }
    _ = tasks.all(
      () => tasks.map([1_000_000; 3], packets => upload(packets)),
      () => tasks.map(admitted, arena => reply_late(Request { arena })),
    )
  })

  expect Memory.unpromised_bytes() == 40_960
}

// Takes two chunks, once the uploads have had time to take all that they can.
fn reply_late(request: Request) {
  for _ in 0..2 {
    _ = tasks.sleep(6ms)
    Memory.extend(request.arena, "x".repeat(4096))
    expect Memory.finish(request.arena).size == 4096
  }
}

test "an upload is either stored or turned away before it starts" with Memory = new_region(3) {
  simulate(only: [], () => {
    sim.set_max_delay(1ms)  // All four then arrive before any has finished.
    stored = "200 stored 8000 bytes"
    replies = tasks.map([8; 4], packets => upload(packets))
    expect replies.sorted() == [stored, stored, stored, "503 turned away"]
  })
}

type Guarantees = Int where 1 <= it <= 6
type Delay = Int where 0 <= it <= 20
type Packets = Int where 0 <= it <= 20
type Arrivals = List<(Delay, Packets)> where it.size <= 12

test "an admitted upload within its guarantee is stored, whatever the others send" (
  guarantees: Guarantees,
  arrivals: Arrivals,
) {
  with Memory = new_region(guarantees) {
    replies = tasks.map(arrivals, ((delay, packets)) => {
      _ = tasks.sleep(Duration.from_ms(delay))
      upload(packets)
    })

    for at, (_, packets) in arrivals {
      if packets * 1000 <= 8192 and replies[at] != "503 turned away" {
        expect replies[at] == "200 stored {packets * 1000} bytes"
      }
    }
  }
}

const readme: [u8] = embed "../README.md"
const source: [u8] = embed "budgets.stet"

test "README.md shows the server that's tested here" {
  (_, after_imports) = source.cut_bytes("import chunkarena")
  expect readme.contains(try after_imports)
}
