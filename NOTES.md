# Notes

## Open questions
None.

## Rules that must always hold
1. A finished object never moves, and nothing but a write to it changes its bytes.
2. An open object keeps every byte when it changes chunks.
3. An oversized object, which is one that's larger than a chunk, gets chunks of its own, and never
   costs me the current chunk's free space, even if it started small and grew.
4. Closing an arena returns all its chunks. Once every arena is closed, the free byte count is
   exactly what it was at first, and all of those bytes can be used again.
5. I never see another request's bytes, in a new object, through an old handle of this region or
   through a handle with another tag. Nor can such a handle change or close anything, whatever calls
   came before. An object that was dropped by emptying its arena is such an old handle, for good.
6. A call that's refused changes nothing, not even my budget or my peak. I'm only refused memory
   when what I must hold is over my limit, needs bytes that are promised to another arena, or has
   no stretch of free chunks that's long enough. It's never for the sake of spare chunks, or just to
   save time. README.md gives what that can cost.
7. Allocating in the current chunk takes a few additions, with a budget or without, and no
   allocation uses the heap.
8. No `Size` or handle that I pass to a region makes it panic, within the limits on its life that
   README.md gives.
9. While there's room to spare within the budgets, other requests can't make my open object move for
   every chunk, and a large upload is only copied a few times over. The exception is an object
   that's smaller than the window that I read into and truncate, which may move for each read.
10. With its own handles, a region gives the same answers whatever its tag is.
11. `allocate` zeroes its bytes, though that takes more than a few additions.
12. An arena never holds more than its limit.
13. Whatever other requests do, all promises together never exceed the free bytes. So while my arena
    holds less than its guarantee, it's never refused memory for an object of up to one chunk.
14. The free bytes, and what all open arenas hold, add up to exactly the region's size.
15. Counting and checking budgets take no longer with more arenas or chunks.
16. Emptying gives back every chunk of my arena, and changes nothing in any other arena.
17. An emptied arena is still open, with the budget that it had. So its whole guarantee is promised
    to it again at once, and only its peak starts again at 0.
18. Emptying uses no heap, and takes about as long as closing. An open arena is never refused it,
    whether it's already empty, has an open object or has been emptied a billion times.
19. An open object never holds more than twice the chunks that its bytes need.
20. Truncating keeps every byte that I asked to keep, uses no heap, and is never refused for an open
    arena.

## Other rules
- The choice of chunks is settled, and plain.tests and plain_pool.tests spell it out. An object that
  isn't oversized and doesn't fit starts a new standard chunk, and the arena goes on in whichever of
  the two has more room, so less than half a chunk is ever left behind.
- Closing an arena twice does nothing, and closing it drops any open object.
- Emptying an arena drops even its objects of no bytes, and it frees chunks in the order that
  closing does.
- A new arena and an empty object take no chunk.
- An object is open only while it has bytes. `finish` with none returns an empty object.
- An open object that's truncated to fit the current chunk moves back into it. So pushing and
  truncating back and forth across the chunk's end copies up to a chunk each time.
- Objects are packed with no alignment, since they can only be used as bytes.
- Finished objects never move, so an oversized one can be refused while `free_bytes` is larger than
  it, if the free chunks aren't adjacent.
- An open object that moves reserves what it would with no budgets, or else all that its limit and
  others' promises allow, if that's less. So its spares can take the last unpromised chunk.
- `:out_of_memory` has one message, which gives both causes: promises, and stretches of free chunks.
- `:arena_closed` has one message, which gives all three causes: the arena is closed, it has been
  emptied since the object was made, or the handle has another region's tag.
