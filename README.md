# chunkarena
A server builds many small strings for each request, and drops them all together. This package gives each request an *arena* to keep those strings in. Making one takes a few additions, and closing the arena frees them all.

The memory comes from one *region*, which is divided into *chunks* of a fixed size. An arena takes chunks as it needs them, and packs its strings, which are called *objects*, into its *current chunk*. Its newest object can stay *open*, and grow until you know its length. Once an object is *finished*, it never moves.

## Serving a request
Add the package with `stet add PATH/TO/THIS/FOLDER local/chunkarena`. This program then prints `Hello, Ada!`.

```stet
import local/chunkarena { Arena, Region }

fn greet(edit region: Region, arena: Arena) {
  name = region.store(arena, "Ada")

  region.extend(arena, "Hello, ")  // This opens an object.
  region.extend_object(arena, name)
  region.push(arena, '!')
  reply = region.finish(arena)  // From here on, it never moves.

  Console.print(region.bytes(reply).utf8_lossy())
}

fn main() {
  var region = Region.new(1024)  // 1,024 chunks of 4,096 bytes.

  // The arena is closed whether greet returns or fails.
  region.with_arena(greet)
}
```

An `Arena` and an `Object` are small *handles*, which you can copy freely. They go *stale* when the arena is closed, and the region then refuses them.

## Serving many requests at once
A server's tasks share the region through a port. Each request can have a *budget*, so that it can't starve the rest. A budget has a *limit*, which is the most that the arena may hold, and a *guarantee*, which is kept free for it. Whatever an arena holds short of its guarantee is *promised* to it.

This server turns a request away if its guarantee is refused, and stops an upload at its limit.

```stet
import tasks

import local/chunkarena { Arena, Region }

shared port Memory = Region { open, close, set_budget, extend, finish, unpromised_bytes }

// The cleanup closes the arena however the request ends, which also ends its promise.
unique type Request { arena: Arena } cleanup Memory.close(arena)

const guaranteed = 8192  // The bytes that are kept for each upload.

// Makes a region with just enough room for this many guarantees. A guarantee is only sure for an
// object of up to one chunk, so a chunk has to be as large as the upload that it's for.
fn new_region(guarantees: Size) -> Region { Region.new(guarantees, chunk_size: guaranteed) }

fn upload(packets: Size) -> Text {
  request = Request { arena: Memory.open() }
  Memory.set_budget(request.arena, limit: 16_384, guarantee: guaranteed) catch :out_of_memory {
    return "503 turned away"
  }

  for _ in 0..packets {
    _ = tasks.sleep(1ms)  // Other requests run while this one waits for a packet.
    Memory.extend(request.arena, "x".repeat(1000)) catch refusal {
      return match refusal {
        :over_limit => "413 too large"
        :out_of_memory => "503 no room"  // Only an upload past its guarantee can get this.
        else => fail refusal
      }
    }
  }

  "200 stored {Memory.finish(request.arena).size} bytes"
}

fn main() {
  // There's room for two guarantees, so this prints a 200, a 413 and a 503.
  with Memory = new_region(2) {
    for reply in tasks.map([3, 1_000_000, 3], packets => upload(packets)) { Console.print(reply) }
  }
}
```

Write `locked` in place of `shared` if the requests run on several cores. [A port can't offer every call](#ports), and [a guarantee depends on the size of a chunk](#budgets).

There are three more programs in demo/. concurrent.stet is a server without budgets, keep_alive.stet serves all of a connection's requests from one arena, and main.stet decodes names of unknown length.

## The calls
| Call | What it does |
|-|-|
| `Region.new(chunk_count, chunk_size: 4096, tag: 0)` | Makes a region, which never grows. Its *tag* tells its handles from another region's. |
| `with_arena(work)`, or `open()` and `close(arena)` | Starts and ends a request. |
| `empty(arena)` | Drops an arena's objects and returns its chunks, but keeps it open. |
| `allocate(arena, size)`, `store(arena, bytes)` | Makes a finished object, of zeros or from a copy. |
| `push(arena, byte)`, `extend(arena, bytes)`, `extend_object(arena, object)` | Adds to the open object. |
| `extend_zeros(arena, count)` | Adds zeros to it, and lends them to be written over. |
| `truncate(arena, size)`, `discard(arena)`, `finish(arena)` | Shortens it, drops it or finishes it. |
| `bytes(object)`, `open_bytes(arena)` | Lends an object's bytes, to read or change. |
| `append_to(object, edit list)` | Copies an object out. |
| `set_budget(arena, limit: none, guarantee: 0)` | Replaces an arena's whole budget, at any time. Both numbers are bytes. |
| `free_bytes()`, `total_bytes()` | Counts the bytes in chunks that no arena holds, or in all of them. |
| `unpromised_bytes()` | Counts the free bytes that aren't promised to any arena. |
| `held_bytes(arena)`, `peak_bytes(arena)` | Counts the bytes in all of an arena's chunks, now or at their most. |
| `room(arena)` | Counts the bytes of the current chunk that no finished object uses. |
| `is_open(arena)` | Says whether the arena is open. |

An object of more than `chunk_size` bytes is *oversized*, and needs a *stretch* of adjacent chunks. An open object moves when it outgrows its place, and may then reserve *spare* chunks, which it gives back when it's finished.

A call can be refused in four ways, and you get the first that applies.
1. `:arena_closed` means that a handle is stale or has another tag.
2. `:object_open` means that you called `allocate` or `store` while an object was open.
3. `:over_limit` means that the chunks that the object needs would take the arena over its limit.
4. `:out_of_memory` means that too few chunks are free, leaving out those promised to others, or that no free stretch is long enough.

## What's proved
These rules hold for every tag, but don't cover a handle from another region with the same tag. The claims are on the calls in chunkarena.stet, rules.stet defines their terms, and proved.stet has laws about any sequence of calls.

**Objects**
- `allocate` gives all zeros, `store` gives exactly your bytes, and `finish` gives exactly what was built.
- The calls that add to an open object add exactly what you asked for, and keep all its earlier bytes, even when it moves. `truncate` keeps the bytes that you asked for.
- A finished object shares no byte with any other object. It keeps its place and its bytes, unless you write to it, until its arena is emptied or closed. After that it can never be read or written again.
- A call for one arena doesn't change another's open object, room, counts or budget, or whether it's open. For speed, some calls write 64 bytes when you ask for fewer, but the rest land only in that arena's own free space.

**Chunks**
- `allocate` and `store` take no new chunk for an object that fits the current one.
- Nothing shares an oversized object's chunks, and making one leaves the current chunk's room as it was. So does growing or shortening an open object.
- An open object never holds more than twice the chunks that its bytes need. It reserves and gives back spare ones as [Open objects](#open-objects) says.
- `close` and `empty` free every chunk of their arena, and no other. `with_arena` calls `close` whether your work returns or fails.
- An emptied arena is still open, with the budget that it had. It holds nothing, its peak is 0, and it has no room and no open object.
- The free bytes, and what all open arenas hold, add up to exactly the region's size. Whenever no arena is open, the whole region is one free stretch, and none of it is promised.

**Budgets**
- `held_bytes` counts exactly an arena's chunks, and `peak_bytes` is the most that it has been after any call since the arena was opened or last emptied. A new arena has 0 of each, and no budget.
- `set_budget` gives you the budget that you asked for, rounded up to whole chunks, and no other call changes it. An open arena is refused one just if the limit is below the guarantee or what it holds (`:over_limit`), or if all promises would then exceed the free bytes (`:out_of_memory`).
- An arena never holds more than its limit.
- All promises together never exceed the free bytes, and `unpromised_bytes` is the rest. While an arena holds less than its guarantee, it's never refused memory for an object of up to one chunk, new or open.

**Refusals and panics**
- A call that's refused changes nothing.
- Apart from `set_budget`, a call is only refused for the four reasons above. They're judged by the fewest chunks that the object needs, so it's never refused for wanting spares. An open arena is never refused `truncate` or `empty`.
- A region keeps the tag that you gave it. A handle with another tag is never open there, and never equals one that is. `close` does nothing with it, and the calls that can fail refuse it with `:arena_closed`.
- No `Size` or handle can make a call panic, apart from the three [limits](#limits) below. Running out of heap isn't covered.
- Making, growing, shortening or finishing an object doesn't use the heap, and nor do `close`, `empty` and `set_budget`.

## What's only tested
- An open arena holds only the chunks that its objects use or have reserved. After a small object starts a new chunk, the arena goes on in the chunk with more room. Both are checked against a model of the rules, in chunks of 1 to 16 and 63 to 256 bytes.
- Which chunks are chosen is checked against a second, plain region, which has to agree on every byte, offset, count and refusal, with and without budgets and emptying. That also tests that the answers don't depend on the tag, and that only a budget cuts an object's spares short.
- An object that grows among a few short requests copies at most n log n bytes, where the region and the budgets allow it n. One that's read into zeros and truncated is copied at most four times over once it's as large as each read's zeros, in a region with room to spare.
- The server above stores every upload that it admits and that stays within its guarantee, among up to a dozen that may go past theirs.
- `open` and `empty` panic no sooner than [Limits](#limits) says, a dropped object never equals a later one, and tasks and cores can share a region.

The scripts in test/ run a 256 MiB region with up to 30,000 requests, open sixteen million arenas at once, empty one twenty million times, and release a project that imports the package. How long a call takes, and how much memory a region takes, are only measured.

## Fine points
### Ports
A port can't lend bytes or take a function, so it can't offer four of the calls. Nor can a call through it leave out an argument, so write `limit: none` or `guarantee: 0` there.

| In place of | Do this |
|-|-|
| `bytes` | Copy the object out with `append_to`. You can't fill in what `allocate` gives you, so use `store`. |
| `open_bytes` | Count the bytes as you add them, and `finish` the object before you read it. |
| `extend_zeros` | Read into a buffer of your own, and pass what arrived to `extend`. |
| `with_arena` | Call `open`, and `close` the arena in a cleanup, as the server above does. |

### Budgets
**Choose a `chunk_size` that's at least as large as any object that must never be refused,** and guarantee one chunk for each object that the request makes. For an open object, go by its greatest length, including any zeros that you'll truncate. But don't go larger than you need, since an arena holds whole chunks.

A larger guarantee can't make up for smaller chunks, because the chunks that are promised may not be adjacent. With the default of 4,096, the server above could refuse an upload of 8,000 bytes even in a new region.

A guarantee lasts until you replace it or close the arena, so chunks that the arena gives back are promised to it again at once. Promised bytes count as free, though no other arena can have them.

### Open objects
**`room` counts the open object's bytes as room.** In a chunk of 16, if you store 4 bytes and extend by 10, `room` is 12, but only 2 more fit. Subtract the open object's size to see how many more fit in the current chunk.

When an open object outgrows chunks of its own and has to move, it doubles them. If it can't, it takes about a quarter to a half of what the longest free stretch has to spare. Its limit, or others' promises, can cut either of those short.

A server can read into a large *window* of zeros from `extend_zeros`, and `truncate` to what arrived. If what's left fits the current chunk, it moves back there, and keeps no chunk of its own. Otherwise it stays where it is, and keeps the chunks that it had or twice what it needs, whichever is fewer. The rest are free at once, and the peak stays. **Others can take those chunks, so the next window can be refused,** unless the arena's guarantee covers them.

### Emptying
A keep-alive connection can keep one arena, with one handle and one budget, and `empty` it after each request. That makes its objects' handles stale, though the arena is still open, so copy out whatever you need first.

**End a request's tasks before you empty its arena.** Every copy of the arena's handle still works afterward, so a late task could write into the next request's open object, or read it, and nothing would be refused. Wait for them to end, since a task that's only been canceled keeps running. If you can't, `close` the arena and `open` another, and set its budget again. The late task's calls then fail with `:arena_closed`.

### Several regions
Give each region its own `tag`, from 0 to 65,535, which you can read back as `region.tag`. Choosing them is your job. **Regions with the same tag can't tell each other's handles apart,** so one's handle may read, change or close an arena in the other.

**A region that replaces another needs a different tag too,** even if you only ever have one at a time. Handles outlast their region, so with the same tag an old object may read whatever the new region has stored in its place. Only use a tag again once no handle with it is left.

### Comparing handles
You can compare two arenas, or two objects, with `==`. Objects are equal if they have the same arena, offset and size, and the arena wasn't emptied between them. So two empty ones may be equal. To compare what they hold, compare their `bytes`.

### Limits
A size is a `Size`, and passing an Int that's negative or above 2^56 panics in your own code. So check a length from outside with `Size.of(length)` first. The package itself panics at three limits.
- `Region.new` panics above 2^48 bytes.
- `open` panics if none of the region's 16,777,216 *slots* for open arenas is left. So that stale handles never work again, a slot is retired after 8,388,607 arenas, and keeps its 144 bytes of heap. Sixteen million can be open at once for a region's first six trillion arenas, and it can serve 140 trillion in all. At a million arenas a second, retired slots take about 1 MB of heap a day, and `open` panics after four years.
- `empty` panics once an arena has been emptied 2^64 - 1 times, which would take centuries. It doesn't use up slots.

### Proofs in your own program
**You can't build on the proofs that calls never panic.** Under `must not panic`, your release rejects calls such as `Region.new`, `open`, `store` and `close`, and don't expect to prove `claim never panics` of a function that makes them.

`stet add` counts the package's guards and loops as unproved. If you share a region through a port, your release may also warn that dozens of them "may end or hang the process". That warning doesn't take the package's claims into account.

### Memory
A region's pages take no memory until they're used. **Closing or emptying an arena doesn't give them back to the system,** so a process that has made one object of 200 MiB keeps those 200 MiB for as long as it has the region.

Each chunk also costs about 50 bytes of heap. A full region of 256 MiB takes 3 MiB more with chunks of 4,096 bytes, but 1 GiB in all with chunks of 16. An `Object` handle takes 32 bytes.

### Speed
Build a benchmark with `stet build bench/NAME.stet -o tmp/bench`. These times are from a shared 2.1 GHz Xeon.

bench/main.stet times one request that makes 1,000 strings of 4 to 47 bytes, reads them and drops them. These are the best times for each string.

| The string is | Arena | A heap list for each |
|-|-:|-:|
| Copied whole | 8 ns | 8 ns |
| Built by `push` | 26 ns | 28 ns |
| Built by `extend_zeros` and `truncate` | 23 ns | |

bench/traffic.stet serves 300,000 requests, with 1,000 open at once, in 6 to 8 s and 44 MB. It ran 5% faster, in 7 MB more, when `main` began with `cores.use_huge_pages()`.

A call for another arena than the last costs about 5 ns more, which bench/unusual.stet times. Taking a new chunk costs a few nanoseconds for the budget, even if none is set. Closing and emptying take a step for each chunk.

Some calls are much slower, and hold up every request that shares the region.
- While an open object is smaller than its window, it may have to move for each read.
- If no free stretch is much longer than an oversized object, those of about its size are searched one by one. That took 60 µs a call in 65,536 chunks, and 0.8 ms in four times as many.
- An open object moves even if that gains it only one chunk. If a full region frees the chunks before it one at a time, it's copied for each, which took 16 ms a chunk at 128 MiB.
