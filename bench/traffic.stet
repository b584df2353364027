// Serves a server's traffic from one 256 MiB region, and prints a checksum of all that it read
// back. A thousand requests are open at once, and take turns in a random order.
//
// The one argument, which can be left out, is the number of requests.
import random { Rng }

import chunkarena { Arena, Object, Region }

const kibibyte = 1024
const open_requests = 1000
const packet_size = 1460

type Request {
  arena: Arena,
  strings_left: Size,
  body_left: Size = 0,  // The bytes of a body of unknown size that haven't arrived yet.
  objects: List<Object>,
}

// `input` stands for what arrives from the network.
type Server { region: Region, rng: Rng, input: List<u8>, checksum: u64 = 0 }

// Opens a request. It's given the last one's list of objects, so that the heap isn't what's timed.
fn Server.begin(edit self, take objects: List<Object>) -> Request {
  objects.clear()
  var request = Request { arena: @region.open(), strings_left: @rng.between(50, 400), objects }
  kind = @rng.below(100)
  if kind < 2 {
    size = @rng.between(16 * kibibyte, 512 * kibibyte)
    if kind == 0 {
      body = @region.allocate(request.arena, size)
      @region.bytes(body).copy_from(@input[..size])
      request.objects.push(body)
    } else {
      request.body_left = size
    }
  }

  request
}

// Returns whether the request has ended.
fn Server.take_turn(edit self, edit request: Request) -> Bool {
  turn = @rng.between(15, 25)
  if request.body_left > 0 {
    @receive_body(edit request, turn)
    return false
  }

  count = min(turn, request.strings_left)
  for _ in 0..count { request.objects.push(@make_string(request)) }
  request.strings_left -= count
  if request.strings_left > 0 { return false }

  for object in request.objects { @checksum = mix(@checksum, @region.bytes(object)) }
  @reply(request)
  @region.close(request.arena)
  true
}

fn Server.receive_body(edit self, edit request: Request, packets: Size) {
  for _ in 0..packets {
    size = min(packet_size, request.body_left)
    @region.extend(request.arena, excerpt(@input, edit @rng, size))
    request.body_left -= size
    if request.body_left == 0 {
      request.objects.push(@region.finish(request.arena))
      return
    }
  }
}

fn Server.make_string(edit self, request: Request) -> Object {
  arena = request.arena
  size = if @rng.below(20) == 0 { @rng.between(65, 600) } else { @rng.between(4, 64) }
  text = excerpt(@input, edit @rng, size)
  match @rng.below(10) {
    0..=3 => @region.store(arena, text)
    4 => {
      object = @region.allocate(arena, size)
      @region.bytes(object).copy_from(text)
      object
    }
    5..=7 => unescape(edit @region, arena, text)
    else => join(edit @region, edit @rng, request, text)
  }
}

// Drops the backslashes, so the length is only known at the end.
fn unescape(edit region: Region, arena: Arena, text: [u8]) -> Object {
  for byte in text {
    if byte != '\\' { region.push(arena, byte) }
  }

  region.finish(arena)
}

// Joins parts of `text` and earlier short strings, and cuts one result in four short.
fn join(edit region: Region, edit rng: Rng, request: Request, text: [u8]) -> Object {
  arena = request.arena
  pieces = rng.between(2, 5)
  piece_size = text.size / pieces
  for number in 0..pieces {
    if rng.below(3) == 0 and rng.choice(request.objects) is some(earlier) and earlier.size <= 64 {
      region.extend_object(arena, earlier)
    } else {
      region.extend(arena, text.chunk(number, piece_size))
    }
  }

  if rng.below(4) == 0 { region.truncate(arena, rng.below(text.size)) }
  region.finish(arena)
}

fn Server.reply(edit self, request: Request) {
  var left = @rng.between(kibibyte, 16 * kibibyte)
  while left > 0 {
    size = min(@rng.between(16, 256), left)
    @region.extend(request.arena, excerpt(@input, edit @rng, size))
    left -= size
  }

  reply = @region.finish(request.arena)
  @checksum = mix(@checksum, @region.bytes(reply))
}

fn excerpt(input: [u8], edit rng: Rng, size: Size) -> [u8] {
  start = rng.below(16 * kibibyte)
  input[start..start + size]
}

// Reads every byte, eight at a time.
fn mix(checksum: u64, bytes: [u8]) -> u64 {
  var sum = u64(bytes.size), at = 0
  while at + 8 <= bytes.size {
    sum +%= bytes.load_le64(at)
    at += 8
  }

  (checksum *% 31) +% sum +% bytes[at..].load_le64_padded()
}

fn serve(request_count: Size) -> Server {
  var rng = random.new(1)
  input = rng.bytes(512 * kibibyte)
  var server = Server { region: Region.new(256 * kibibyte * kibibyte / 4096), rng, input }
  var requests = List.filled_by(min(open_requests, request_count), _ => server.begin([]))
  var waiting = request_count - requests.size
  while not requests.is_empty() {
    number = server.rng.below(requests.size)
    if not server.take_turn(edit requests[number]) { continue }

    if waiting > 0 {
      waiting -= 1
      requests[number] = server.begin(requests[number].objects.take())
    } else {
      requests.swap_remove(number)
    }
  }

  server
}

fn main() {
  request_count = match Env.args() {
    [count] => count.to_int() else panic("the argument is a number of requests")
    else => 300_000
  }

  server = serve(request_count)
  Console.print("checksum {server.checksum}, {server.region.free_bytes()} bytes free")
}
