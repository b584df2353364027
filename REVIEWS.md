# Reviews

## 2027-01-07, of 267908d
**No bug found.**

### What I tried
All of it ran from a separate project that imports the package.
- README.md's four examples. They do what it says.
- 30 million random calls in an optimized build, against a new model of README.md's rules, with 0 to 119 chunks of 1 to 4,096 bytes. Sizes sat on the edges of a chunk and of the room left, among budgets, emptying and stale handles. Every byte, count and peak was right, and so was each refusal to store or grow, as far as a caller can tell.
- An open object of 4 GiB and a byte, and one that fills a 256 MiB region. Also 2 to 100 uploads that grow in turn until one is refused.
- Four cores on a locked port, each with a guarantee and 200,000 emptyings, in a region too small for all their limits.
- Forging an object, copying a region, and keeping lent bytes past `empty` or `close`. None of those compiles. Also nesting `with_arena`, and closing its arena from inside.

### For the owner to decide
README.md or NOTES.md allows each of these, but they could hurt a user. The worst is first. Chunks are 4,096 bytes unless it says otherwise.
1. **With the default tag, an old handle reads another request's bytes.** Store "hi", replace the region with a new `Region.new(8, 16)`, and store "pw" in its first arena. The old object now reads "pw", with no refusal. README.md warns about several regions, but a program that only rebuilds its one region may not see itself there. Should the tag be required?
2. **An open object that's cut short keeps all its chunks.** In a region of 256 chunks, `extend_zeros` by 1 MiB and `truncate` to 10 bytes. The arena still holds the whole region, and another arena's 1 byte is `:out_of_memory`, until the object is finished. A server that reads into a large window from a slow client would meet this. Should `truncate` give chunks back?
3. **A guarantee may not cover an object just over one chunk.** Let two arenas fill 256 MiB a chunk at a time in turn, and close one. A third is granted a guarantee of 1 MiB, and is then refused 4,097 bytes, with 128 MiB free.
4. **A dropped object's refusal says "the arena has been closed",** while its arena is open. This is the open question in NOTES.md.
5. **Some calls are slow, and hold up every request that shares the region.**
   - A 128 MiB open object took 12 ms to gain each chunk, in a full region that freed the chunks before it one at a time.
   - Refusing three chunks, where only pairs are free, took 0.1 ms in 65,536 chunks and 2.6 ms in a million.
   - Reading 1 MiB a byte at a time, by `extend_zeros` of 64 KiB and `truncate`, took 2 s. With chunks of 1 MiB it took 9 s.

I also saw an object's spare chunks take the last unpromised one from another arena, which the last ticket settled. And README.md doesn't give what a chunk costs in heap, which is about 48 bytes: a full 256 MiB region of 16-byte chunks took 1 GiB.

### What's called proved
It isn't proved when `open` and `empty` panic. In a scratch copy, I made `close` never reuse a slot, and `empty` panic after 1,000 emptyings. All 325 claims were still proved, though three tests failed. So those two limits are only tested.

## 2027-01-07, of 9a67195
**No bug found.** This one looked where the review above didn't.

### What I tried
All of it ran from separate projects that import the package.
- A real HTTP server on four cores, with one locked 4 MiB region. In 43,000 requests from 48 clients, a quarter hung up early, 691 panicked and 7,874 were refused memory. Every 200 had the right bytes, and all of the region was free and unpromised afterwards.
- Work that's stopped by a CPU limit, a memory limit or a deadline, while it opens, grows or copies out, and negative or huge sizes passed through a port. Only that work ended, and nothing leaked.
- A million random calls, with sizes up to 2^56, in plain, `--dev`, `--min`, `--no-avx512`, JavaScript and wasm32 builds. All six kept every byte, and agreed on offsets, counts and refusals.
- Twenty million turns of 1,000 keep-alive connections with bodies of up to 512 KiB, among 1,000 long-lived arenas. They held at most 28 MiB, and stayed in the region's first 38 MiB, so fragmentation doesn't creep. A region of 64 MiB refused nothing, and one of 32 MiB refused 16 of 31,000 bodies.
- Releasing the three demos that use a port. Reading or writing a handle as JSON or bytes, changing one with `..`, writing through a read-only region, and passing a region its own lent bytes. None of those last four compiles.

### For the owner to decide
None of these breaks a rule, but they could hurt a user. The worst is first.
1. **After `empty`, a late task of the last request can write into the next one's object.** A connection empties its arena, and its second request extends by "second ". A task left from the first then extends by "[first's secret]". The second finishes with "second [first's secret]", and nothing is refused. With `close` it would have been. The ticket asks for every copy of the handle to work, but should README.md say to end a request's tasks before emptying?
2. **An upload within its guarantee can be refused in a new region.** Give README.md's budget server `Region.new(6)` and three uploads of 8 packets. All three are admitted with 8,192 bytes each, and one gets "503 no room" before its 8,000. Three uploads that grow in turn, each with a limit and a guarantee of 1.5 MiB, were still refused in 1,773 chunks, though they need 1,152. This is item 3 above, but it needs no earlier traffic. Should README.md say how much slack to leave?
3. **An importer can't build on the proof that calls never panic.** Under `must not panic`, a release rejects `Region.new`, `open`, `store` and `close`. An importer's own `claim never panics`, on a function that only calls `store` and `close`, was still unproved after three minutes. And each port demo's release warns that 52 to 66 guards or loops "may end or hang the process". I saw no such panic, but README.md doesn't mention any of this.
4. **`room` counts the open object's bytes as room.** In chunks of 16, with a limit of 16, store 4 bytes and extend by 10. `room` is 12, but 3 more bytes are `:over_limit`. The function's comment says so, while README.md only says "what's left of the current chunk".
5. **A port can't offer `bytes`, `extend_zeros` or `with_arena`.** So a server that starts from the demo, as README.md advises, can't fill in what `allocate` gives it, and can only read an object by copying all of it. README.md's table doesn't say which calls those are.
6. **Closing doesn't give memory back to the system.** After one object of 200 MiB was made and its arena closed, the process still had 200 MiB. README.md says only that pages take no memory until they're used.
