# Notes

## Open questions
- **How large is "oversized"?** SPEC.md doesn't say. Here it's anything larger than one standard
  chunk. A smaller object that doesn't fit starts a new standard chunk, and the arena goes on in
  whichever of the two has more room, so less than half a chunk is ever left behind.
- **May an allocation clear its bytes?** SPEC.md asks for "a few additions". Placing an object takes
  no more than that, but `allocate` then zeroes it, since a recycled chunk holds another request's
  data.
- **In a fragmented region, should an oversized object be refused to save time?** Here it's never
  refused while a stretch could hold it (rule 6), which can cost far more than "a few additions":
  - If no free stretch is much longer than the object, those of about its size are searched one by
    one. That took 60 µs a call in 65,536 chunks, and 0.8 ms in four times as many. The
    alternatives are to refuse without searching, or to keep the free stretches in a tree.
  - An open object moves even if that gains it only one chunk. If a full region frees the chunks
    before it one at a time, it's copied for each, which took 16 ms a chunk at 128 MiB.

## Rules that must always hold
1. A finished object never moves, and nothing but a write to it changes its bytes.
2. An open object keeps every byte when it changes chunks.
3. An oversized object gets a chunk of its own, and never costs me the current chunk's free space,
   even if it started small and grew.
4. Closing an arena returns all its chunks. Once every arena is closed, the free byte count is
   exactly what it was at first, and all of those bytes can be used again.
5. I never see another request's bytes, in a new object, through an old handle of this region or
   through a handle with another tag. Nor can such a handle change or close anything, whatever calls
   came before.
6. A call that's refused changes nothing, and I'm only refused memory when no stretch of free
   chunks is long enough.
7. Allocating in the current chunk takes a few additions, and no allocation uses the heap.
8. No `Size` or handle that I pass to a region makes it panic.
9. While there's room to spare, other requests can't make my open object move for every chunk.
10. With its own handles, a region gives the same answers whatever its tag is.

## Other rules
- Closing an arena twice does nothing, and closing it drops any open object.
- A new arena and an empty object take no chunk.
- An object is open only while it has bytes. `finish` with none returns an empty object.
- An open object that's truncated to fit the current chunk moves back into it. So pushing and
  truncating back and forth across the chunk's end copies up to a chunk each time.
- If it doesn't fit there, it keeps all that it has reserved until it's finished.
- Objects are packed with no alignment, since they can only be used as bytes.
- Finished objects never move, so an oversized one can be refused while `free_bytes` is larger than
  it, if the free chunks aren't adjacent.
