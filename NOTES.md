# Notes

## Open questions
None.

## Rules that must always hold
1. **Finished objects.** A finished object never moves, and nothing but a write to it changes its
   bytes.
2. **Open objects.** An open object keeps every byte when it changes chunks, and every byte that I
   ask to keep when I truncate it. It never holds more than twice the chunks that its bytes need.
3. **Oversized objects.** An object that's larger than a chunk gets chunks of its own, and never
   costs me the current chunk's free space, even if it started small and grew.
4. **Returning chunks.** The free bytes, and what all open arenas hold, add up to exactly the
   region's size. Closing or emptying my arena returns all its chunks, and changes nothing in any
   other arena. So once every arena is closed, all of the region can be used again.
5. **Other requests' bytes.** I never see them, either in a new object, which `allocate` zeroes, or
   through a stale handle of this region or a handle with another tag. Nor can such a handle change
   or close anything, whatever calls came before. An object that emptying dropped is stale for good.
6. **Tags.** With its own handles, a region gives the same answers whatever its tag is.
7. **Budgets.** An arena never holds more than its limit, and all promises together never exceed the
   free bytes. So while my arena holds less than its guarantee, it's never refused memory for an
   object of up to one chunk. An emptied arena is still open with the same budget, so its whole
   guarantee is promised to it again at once, and only its peak starts again at 0.
8. **Refusals.** A call that's refused changes nothing, not even my budget or my peak. An open arena
   is never refused truncating or emptying. I'm only refused memory when what I must hold is over my
   limit, needs bytes that are promised to another arena, or has no stretch of free chunks that's
   long enough. It's never for the sake of spare chunks, or just to save time.
9. **Panics.** No `Size` or handle that I pass to a region makes it panic, within the limits on its
   life that README.md gives.
10. **The heap.** Allocating, truncating and emptying never use it.
11. **Time.** Allocating in the current chunk takes a few additions, with a budget or without, apart
    from writing the object's bytes. Counting and checking budgets take no longer with more arenas
    or chunks. Emptying takes about as long as closing.
12. **Copying.** While there's room to spare within the budgets, other requests can't make my open
    object move for every chunk, and a large upload is only copied a few times over. The exception
    is an object that's smaller than the window that I read into and truncate, which may move for
    each read.

## Other rules
- Closing an arena twice does nothing, and closing it drops any open object.
- Emptying an arena drops even its objects of no bytes, and it frees chunks in the order that
  closing does.
- A new arena and an empty object take no chunk.
- An object is open only while it has bytes. `finish` with none returns an empty object.
- Starting a new chunk never leaves as much as half a chunk behind. Which free chunks an object gets
  is spelled out in plain_pool.tests.
- Pushing and truncating back and forth across the current chunk's end copies up to a chunk each
  time.
- Objects are packed with no alignment, since they can only be used as bytes.
- An open object that moves reserves what it would with no budgets, or else all that its limit and
  others' promises allow, if that's less. So its spares can take the last unpromised chunk.
- Each refusal has one message, which gives all the causes that it can have.
