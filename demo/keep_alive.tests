import system { FakeStdout }

const small_reply = "200 stored 3000 bytes, with a peak of 4096"

test "each request has the whole limit, and a peak of its own" {
  var stdout = FakeStdout.new()
  with Console = edit stdout { expect main() == 0 }
  large_reply = "200 stored 15000 bytes, with a peak of 16384"
  expect stdout.out.utf8_lossy().lines() == [large_reply, small_reply, "413 too large", large_reply]
}

test "an upload can't take the connections' guarantees between their requests"
    with Memory = Region.new(8) {
  simulate(only: [], () => {
    (first, second, upload) = (connect(), connect(), Connection { arena: Memory.open() })
    (short, long, _) = tasks.all(
      () => serve(first, List.filled(20, 3000)),
      () => serve(second, List.filled(30, 3000)),
      () => keep_taking_chunks(upload.arena),
    )

    expect short == List<Text>.filled(20, small_reply)
    expect long == List<Text>.filled(30, small_reply)
    expect Memory.peak_bytes(upload.arena) == 6 * 4096
  })

  expect Memory.unpromised_bytes() == 32_768
}

fn keep_taking_chunks(arena: Arena) {
  for _ in 0..100 {
    _ = tasks.sleep(300us)
    _ = Memory.store(arena, "x".repeat(4096)) catch :out_of_memory {}
  }
}
