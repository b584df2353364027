import cores
import sim

test "requests that run at once keep their own bytes" with Memory = Region.new(64, chunk_size: 4) {
  bodies = ["a".repeat(3), "bc".repeat(9), "def".repeat(10)]
  simulate(only: [], () => {
    replies = tasks.map(bodies, body => echo(body))
    for at, reply in replies { expect reply == bodies[at].bytes }
  })

  expect Memory.free_bytes() == 256
}

test "a request that runs out of memory returns its chunks"
    with Memory = Region.new(2, chunk_size: 4) {
  expect echo("123456789") fails :out_of_memory
  expect echo("12345678") == "12345678"
}

test "a request that panics returns its chunks" with Memory = Region.new(2, chunk_size: 4) {
  sim.allow_panics(1)
  expect tasks.isolated(() => {
    request = Request { arena: Memory.open() }
    Memory.push(request.arena, 'a')
    if Memory.free_bytes() == 4 { panic("a bug in the handler") }
  }) fails tasks.StopReport(_)

  expect Memory.free_bytes() == 8
}

locked port CoreMemory = Region { open, close, push, finish, append_to, free_bytes }

test "cores can share a region through a locked port"
    with CoreMemory = Region.new(64, chunk_size: 2) {
  simulate(only: [], () => {
    bodies = ["abcdefg", "hijklmn", "opqrstu"]
    replies = cores.map(bodies, body => {
      arena = CoreMemory.open()
      for byte in body.bytes { CoreMemory.push(arena, byte) }
      var reply = List<u8>()
      CoreMemory.append_to(CoreMemory.finish(arena), edit reply)
      CoreMemory.close(arena)
      reply
    })

    for at, reply in replies { expect reply == bodies[at].bytes }
  })

  expect CoreMemory.free_bytes() == 128
}
