# Reviews

## 2027-01-07, of 267908d
**No bug found.**

### What I tried
All of it ran from a separate project that imports the package.
- README.md's four examples. They do what it says.
- 30 million random calls in an optimized build, against a new model of README.md's rules, with 0 to 119 chunks of 1 to 4,096 bytes. Sizes sat on the edges of a chunk and of the room left, among budgets, emptying and stale handles. Every byte, count and peak was right, and so was each refusal to store or grow, as far as a caller can tell.
- An open object of 4 GiB and a byte, and one that fills a 256 MiB region. Also 2 to 100 uploads that grow in turn until one is refused.
- Four cores on a locked port, each with a guarantee and 200,000 emptyings, in a region too small for all their limits.
- Forging an object, copying a region, and keeping lent bytes past `empty` or `close`. None of those compiles. Also nesting `with_arena`, and closing its arena from inside.

### For the owner to decide
README.md or NOTES.md allows each of these, but they could hurt a user. The worst is first. Chunks are 4,096 bytes unless it says otherwise.
1. **With the default tag, an old handle reads another request's bytes.** Store "hi", replace the region with a new `Region.new(8, 16)`, and store "pw" in its first arena. The old object now reads "pw", with no refusal. README.md warns about several regions, but a program that only rebuilds its one region may not see itself there. Should the tag be required?
2. **An open object that's cut short keeps all its chunks.** In a region of 256 chunks, `extend_zeros` by 1 MiB and `truncate` to 10 bytes. The arena still holds the whole region, and another arena's 1 byte is `:out_of_memory`, until the object is finished. A server that reads into a large window from a slow client would meet this. Should `truncate` give chunks back?
3. **A guarantee may not cover an object just over one chunk.** Let two arenas fill 256 MiB a chunk at a time in turn, and close one. A third is granted a guarantee of 1 MiB, and is then refused 4,097 bytes, with 128 MiB free.
4. **A dropped object's refusal says "the arena has been closed",** while its arena is open. This is the open question in NOTES.md.
5. **Some calls are slow, and hold up every request that shares the region.**
   - A 128 MiB open object took 12 ms to gain each chunk, in a full region that freed the chunks before it one at a time.
   - Refusing three chunks, where only pairs are free, took 0.1 ms in 65,536 chunks and 2.6 ms in a million.
   - Reading 1 MiB a byte at a time, by `extend_zeros` of 64 KiB and `truncate`, took 2 s. With chunks of 1 MiB it took 9 s.

I also saw an object's spare chunks take the last unpromised one from another arena, which the last ticket settled. And README.md doesn't give what a chunk costs in heap, which is about 48 bytes: a full 256 MiB region of 16-byte chunks took 1 GiB.

### What's called proved
It isn't proved when `open` and `empty` panic. In a scratch copy, I made `close` never reuse a slot, and `empty` panic after 1,000 emptyings. All 325 claims were still proved, though three tests failed. So those two limits are only tested.
