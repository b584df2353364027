# chunkarena
A bump arena for each of a server's requests. Arenas draw chunks from one shared byte region, and closing an arena returns all of its chunks. The newest object can stay open and grow until you know its length.

Add it with `stet add PATH/TO/THIS/FOLDER local/chunkarena`.

```stet
import local/chunkarena { Arena, Region }

fn greet(edit region: Region, arena: Arena) {
  name = region.store(arena, "Ada")

  region.extend(arena, "Hello, ")  // This opens an object.
  region.extend_object(arena, name)
  region.push(arena, '!')
  reply = region.finish(arena)  // From here on, it never moves.

  Console.print(region.bytes(reply).utf8_lossy())
}

fn main() {
  var region = Region.new(1024)  // 1,024 chunks of 4,096 bytes.

  // The arena is closed whether greet returns or fails.
  region.with_arena(greet)
}
```

| Call | What it does |
|-|-|
| `Region.new(chunk_count, chunk_size: 4096, tag: 0)` | Makes a region of at most 2^48 bytes, which never grows. |
| `with_arena(work)`, or `open()` and `close(arena)` | Starts and ends a request. |
| `empty(arena)` | Drops an arena's objects and returns its chunks, but keeps it open. |
| `allocate(arena, size)`, `store(arena, bytes)` | Makes a finished object, of zeros or from a copy. |
| `push(arena, byte)`, `extend(arena, bytes)`, `extend_object(arena, object)` | Adds to the open object. |
| `extend_zeros(arena, count)` | Adds zeros to it, and returns them to be written over. |
| `truncate(arena, size)`, `discard(arena)`, `finish(arena)` | Shortens it, drops it or finishes it. |
| `bytes(object)`, `open_bytes(arena)` | Lends an object's bytes, to read or change. |
| `append_to(object, edit list)` | Copies an object out. |
| `free_bytes()`, `total_bytes()` | Counts the bytes in chunks that no arena holds, or in all of them. |
| `held_bytes(arena)`, `peak_bytes(arena)` | Counts the bytes in an arena's chunks, spare ones included, now or at their most. |
| `set_budget(arena, limit: none, guarantee: 0)` | Caps what an arena holds, or keeps bytes free for it. |
| `unpromised_bytes()` | Counts the free bytes that aren't kept for any arena. |
| `room(arena)`, `is_open(arena)` | Says what's left of the current chunk, or whether the arena is open. |

A call can fail with `:arena_closed` if its handle is stale or has another tag, with `:object_open` if you `allocate` or `store` while an object is open, with `:over_limit`, or with `:out_of_memory`. You get the first of those that applies, and the call changes nothing.

You can compare two arenas, or two objects, with `==`. Objects are equal if they have the same arena, offset and size, and the arena wasn't emptied between them. So two empty ones may be. To compare what they hold, compare their `bytes`.

A size is a `Size`, and passing an Int that's negative or above 2^56 panics in your own code. So check a length from outside with `Size.of(length)` first.

An object of more than `chunk_size` bytes is *oversized*. It gets adjacent chunks to itself, and the arena then carries on where it was. An open object that has to move reserves up to twice what it needs, and gives back the spare chunks when it's finished. If there's no room for that, it reserves part of what there is.

An open object never holds more than twice the chunks that its bytes need. So a server can read into a large window from `extend_zeros`, and `truncate` to what arrived:
- If what's left fits the current chunk, it moves back there, and gives back all the chunks that it had moved to.
- Otherwise it stays where it is. If it has more than twice the chunks that it needs, it keeps exactly twice as many, and gives back the rest at once.
- The arena's peak stays. The chunks that it gave back are free for others, unless its guarantee covers them, so the next window can be refused.

## Budgets
A budget stops one request from starving the rest. This server turns a request away when its guarantee is refused, and stops an upload at its limit. It never refuses an upload that it has admitted and that stays within its guarantee.

```stet
import tasks

import local/chunkarena { Arena, Region }

shared port Memory = Region { open, close, set_budget, extend, finish, unpromised_bytes }

// The cleanup closes the arena however the request ends, which also ends its promise.
unique type Request { arena: Arena } cleanup Memory.close(arena)

const guaranteed = 8192  // The bytes that are kept for each upload.

// Makes a region with just enough room for this many guarantees. A guarantee is only sure for an
// object of up to one chunk, so a chunk has to be as large as the upload that it's for.
fn new_region(guarantees: Size) -> Region { Region.new(guarantees, chunk_size: guaranteed) }

fn upload(packets: Size) -> Text {
  request = Request { arena: Memory.open() }
  Memory.set_budget(request.arena, limit: 16_384, guarantee: guaranteed) catch :out_of_memory {
    return "503 turned away"
  }

  for _ in 0..packets {
    _ = tasks.sleep(1ms)  // Other requests run while this one waits for a packet.
    Memory.extend(request.arena, "x".repeat(1000)) catch refusal {
      return match refusal {
        :over_limit => "413 too large"
        :out_of_memory => "503 no room"  // Only an upload past its guarantee can get this.
        else => fail refusal
      }
    }
  }

  "200 stored {Memory.finish(request.arena).size} bytes"
}

fn main() {
  // There's room for two guarantees, so this prints a 200, a 413 and a 503.
  with Memory = new_region(2) {
    for reply in tasks.map([3, 1_000_000, 3], packets => upload(packets)) { Console.print(reply) }
  }
}
```

**Choose a `chunk_size` that's at least as large as any object that must never be refused,** and guarantee one chunk for each object that the request makes. For an open object, go by its greatest length, including any zeros that you'll truncate. A larger guarantee can't make up for smaller chunks: with the default of 4,096, this server could refuse an upload of 8,000 bytes even in a new region. But don't go larger than you need, since an arena holds whole chunks.

`set_budget` replaces an open arena's whole budget, at any time. Both numbers are bytes, rounded up to whole chunks, and a new arena has neither. A call through a port can't leave either out, so write `limit: none` or `guarantee: 0` there.
- **The limit** is the most that the arena may hold. A call is `:over_limit` if the chunks of its finished objects, and the fewest that the new or open object needs, would be more than that.
- **The guarantee** is kept for it. Whatever it holds short of that is *promised* to it until it's closed, including chunks that it gives back. Promised bytes count as free, but another arena that needs them gets `:out_of_memory`.
- **A promise is for a number of chunks, which may not be adjacent.** So it always covers an object of up to one chunk, but an oversized one can still be refused.
- An open object that moves reserves fewer spare chunks if its limit or others' promises require that. It's never refused for wanting them.
- A budget is `:over_limit` if its limit is below its guarantee or what the arena holds, and `:out_of_memory` if all promises would then exceed the free bytes.

## Several requests from one arena
A keep-alive connection can keep one arena, with one handle and one budget, and `empty` it after each request.

**End a request's tasks before you empty its arena.** Every copy of the handle still works afterward, so a late task could write into the next request's open object, or read it, and nothing would be refused. Wait for them to end, since a task that's only been canceled keeps running. If you can't, `close` the arena and `open` another, and set its budget again. The late task's calls then fail with `:arena_closed`.

```stet
import tasks

import local/chunkarena { Arena, Region }

shared port Memory = Region { open, close, empty, set_budget, store, peak_bytes, unpromised_bytes }

// The cleanup closes the arena however the connection ends.
unique type Connection { arena: Arena } cleanup Memory.close(arena)

fn connect() -> Connection {
  connection = Connection { arena: Memory.open() }
  Memory.set_budget(connection.arena, limit: 16_384, guarantee: 4096)
  connection
}

fn serve(connection: Connection, request_sizes: [Size]) -> List<Text> {
  request_sizes.map(size => {
    _ = tasks.sleep(1ms)  // Others run while it waits, but can't take what it's guaranteed.
    reply = answer(connection.arena, size)

    // This drops the request's objects. Its tasks must have ended, or they could reach the next's.
    Memory.empty(connection.arena)
    reply
  })
}

fn answer(arena: Arena, size: Size) -> Text {
  body = Memory.store(arena, "x".repeat(size)) catch refusal {
    return match refusal {
      :over_limit => "413 too large"
      :out_of_memory => "503 no room"
      else => fail refusal
    }
  }

  "200 stored {body.size} bytes, with a peak of {Memory.peak_bytes(arena)}"
}

fn main() {
  with Memory = Region.new(8) {
    for reply in serve(connect(), [15_000, 3000, 20_000, 15_000]) { Console.print(reply) }
  }
}
```

- `empty` drops the arena's objects, finished or open, and gives back all its chunks, including spare ones. It then holds 0 and has no room, and its peak starts again at 0.
- The arena stays open, and every copy of its handle still works. It keeps its limit, and its whole guarantee is promised to it again at once.
- **A dropped object's handle is stale.** `bytes`, `append_to` and `extend_object` refuse it with `:arena_closed`, even though its arena is open. So copy out whatever you need first.
- `empty` is only refused with `:arena_closed`. It doesn't use up the region's slots, and one arena can be emptied 2^64 - 1 times, which would take centuries. After that it panics, so that a dropped object can never come back.

## Several regions
Give each region its own `tag`, from 0 to 65,535. You can read it as `region.tag`, and it never changes. Choosing different tags is your job: **regions with the same tag can't tell each other's handles apart**, so one's handle may read, change or close an arena in the other. A tag that's left out is 0.

**A region that replaces another needs a different tag too,** even if you only ever have one at a time. Handles outlast their region, so with the same tag an old object may read whatever the new region has stored in its place. Only use a tag again once no handle with it is left.

```stet
import local/chunkarena { Region }

test "a handle only works in its own region" {
  var first = Region.new(1024, tag: 1), second = Region.new(1024, tag: 2)
  (mine, theirs) = (first.open(), second.open())
  greeting = first.store(mine, "hello, world")
  secret = second.store(theirs, "password=123")

  expect second.bytes(greeting) fails :arena_closed
  second.close(mine)  // This does nothing.
  expect second.bytes(secret) == "password=123"
}
```

A region treats a handle with another tag as a closed arena's. `is_open` is false, `close` does nothing, and every other call fails with `:arena_closed`, ahead of any other refusal. Handles with different tags are never equal.

## How many arenas
A region has 16,777,216 slots for open arenas, and `open` panics if none is left. So that a closed arena's handles never work again, a slot is retired after 8,388,607 arenas, and keeps its 144 bytes of heap. Sixteen million can be open at once for a region's first six trillion arenas, and it can serve 140 trillion in all. That's a limit on a region's life: at a million arenas a second, retired slots take about 1 MB of heap a day, and `open` panics after four years.

## Demos
- demo/main.stet decodes names of unknown length, one request at a time.
- demo/concurrent.stet shares a region among tasks, and closes an arena even if its request panics. Start from this one for a server.
- demo/budgets.stet is the server above, which gives each request a budget.
- demo/keep_alive.stet is the connection above, which empties its arena after each request.

## Speed
Build a benchmark with `stet build bench/NAME.stet -o tmp/bench`. These times are from a shared 2.1 GHz Xeon.

bench/traffic.stet serves 300,000 requests from a 256 MiB region, with 1,000 open at once. Each makes 50 to 400 strings and a reply, and one in fifty takes a large body. That takes 6 to 8 s, much of it in the benchmark's own code, and 44 MB. Of that, 27 MB is the region, whose pages take no memory until they're used. A program that calls `cores.use_huge_pages()` at the start of `main` ran it 5% faster, in 7 MB more.

bench/main.stet times one request that makes 1,000 strings of 4 to 47 bytes, reads them and drops them. These are the best times for each string.

| The string is | Arena | A heap list for each |
|-|-:|-:|
| Copied whole | 8 ns | 8 ns |
| Built by `push` | 26 ns | 28 ns |
| Built by `extend_zeros` and `truncate` | 23 ns | |

A region is fastest when a request makes several calls in a row. A call for another arena than the last costs about 5 ns more, which bench/unusual.stet times.

Allocating in the current chunk doesn't look at the budget. Taking a new chunk does, in a fixed number of steps, which costs a few nanoseconds even if no budget is set.

Emptying takes about as long as closing, which is a step for each chunk. Storing 3 bytes, reading them and emptying the arena, a billion times over, took 46 s and no more memory. Telling dropped objects apart takes 8 of an `Object`'s 32 bytes, and about 4% of bench/traffic.stet's time, even though it never empties an arena.

While an open object is smaller than the window that it reads into, it may have to move for each read, since truncating gives the window back. After that it moves less and less often, so a large upload is only copied a few times over.

An object is never refused just to save time, so an oversized one can be much slower in a region that's fragmented or nearly full:
- If no free stretch is much longer than the object, those of about its size are searched one by one. That took 60 µs a call in 65,536 chunks, and 0.8 ms in four times as many.
- An open object moves even if that gains it only one chunk. If a full region frees the chunks before it one at a time, it's copied for each, which took 16 ms a chunk at 128 MiB.

## What's proved
The claims are on the calls in chunkarena.stet. rules.stet defines their terms, and proved.stet has laws about any sequence of calls. The rules hold for every tag, but don't cover a handle from another region with the same tag.

**Finished objects**
- `allocate` gives all zeros, `store` gives exactly your bytes, and `finish` gives exactly what was built.
- A finished object keeps its place and its bytes until its arena is emptied or closed, unless you write to it. It shares no byte with any other object, finished or open.
- Once its arena is emptied or closed, it can never be read or written again.

**Open objects**
- `push`, `extend`, `extend_object` and `extend_zeros` add exactly the bytes that you asked for, and keep all the earlier ones, even when the object changes chunks. `truncate` keeps the bytes that you asked for.
- An open object never holds more than twice the chunks that its bytes need.
- `truncate` is never refused for an open arena. An object that it shortens to fit the current chunk keeps no chunk of its own. Any other that it shortens stays where it is, and keeps the chunks that it had or twice what it needs, whichever is fewer. The rest are free at once, and the peak stays.
- A call for one arena doesn't change another's open object, room, counts or budget, or whether it's open.
- For speed, `allocate`, `extend_zeros` and `extend_object` may write 64 bytes when you ask for fewer. The extra bytes land only in that arena's own free space.

**Chunks**
- `with_arena` calls `close` on its arena whether your work returns or fails.
- `close` frees every chunk of its arena, and no other. Whenever no arena is open, `free_bytes` is exactly what it was at first, none of it is promised, and the whole region is one free stretch.
- Nothing shares an oversized object's chunks.
- When `allocate`, `store` or `finish` gives you an oversized object, the current chunk's free space is just where it was. Growing or shortening an open object never gives that space up either.
- `allocate` and `store` take no new chunk for an object that fits the current one.
- When an open object outgrows chunks of its own and has to move, it reserves room to grow. It doubles its chunks, or else takes about a quarter to a half of what the longest free stretch has to spare. A budget can cut that short, and it's only tested that nothing else does.

**Emptying**
- `empty` succeeds for an open arena, whatever it holds. For any other it fails with `:arena_closed`, and changes nothing.
- It frees every chunk of its arena, and no other, and changes nothing in any other arena.
- The arena is still open, with the limit and guarantee that it had. It holds 0, its peak is 0, and it has no room and no open object.

**Budgets**
- `held_bytes` counts exactly an arena's chunks, and `peak_bytes` is the most that it has been after any call since the arena was opened or last emptied. A new arena has 0 of each, and no budget.
- `set_budget` gives you the budget that you asked for, rounded up, and is refused just for the reasons above. No other call changes a budget.
- An arena never holds more than its limit.
- All promises together never exceed the free bytes, and `unpromised_bytes` is the rest. While an arena holds less than its guarantee, it's never refused memory for an object of up to one chunk, new or open.
- The free bytes, and what all open arenas hold, add up to exactly the region's size.

**Tags**
- A region has the tag that you gave it, and no call changes that.
- A handle with another tag is never open in your region, and never equals one that is. `close` does nothing with it, and every other call fails with `:arena_closed` and changes nothing.

**Refusals and panics**
- A call that's refused changes nothing.
- Apart from `set_budget`, a call is only refused if a handle is stale or has another tag, if `allocate` or `store` meets an open object, or if the object needs more chunks and can't have them.
- That's judged by the fewest chunks that the object needs. `:over_limit` means that they would take the arena over its limit. `:out_of_memory` means that too few are free, leaving out those promised to others, or that no free stretch is long enough.
- No `Size` or handle can make a call panic, apart from three limits: `Region.new` panics above 2^48 bytes, `open` when the region has no slot left, and `empty` when an arena has been emptied too often. It's only tested that the last two come no sooner than this page says. Running out of heap isn't covered.
- Making, growing, shortening or finishing an object doesn't use the heap, and nor do `close`, `empty` and `set_budget`.

## What's only tested
These are checked against a model of the rules, with interleaved requests, in chunks of 1 to 16 and 63 to 256 bytes.
- An open arena holds only the chunks that its objects use, and those reserved for its open object.
- After a small object starts a new chunk, the arena goes on in the chunk with more room.

Which chunks are chosen is tested against plain.tests, a plain region with a pool of its own. The two have to agree on every byte, offset, count and refusal, with budgets and without, and with arenas that are emptied. The plain region has no tag, so this is also what tests that a region's answers don't depend on its tag.

An object that grows among a few short requests is tested to copy at most n log n bytes, where the region and the budgets allow it n. One that's read into a window and truncated is tested to be copied at most four times over once it's as large as the window, in a region with room to spare.

The budget server is tested to store every admitted upload that's within its guarantee, among up to a dozen that may go past theirs.

There are example tests that a closed arena's slot is used again, that an arena can go on being emptied, that a dropped object never equals a later one, and that tasks and cores can share a region. The scripts in test/ run a 256 MiB region with 10,000 open requests, with 30,000 guarantees and with 30,000 slow clients, wear out two slots and then open sixteen million arenas at once, empty one arena twenty million times, and release a project that imports the package and compares its handles. How long a call takes is only measured.
