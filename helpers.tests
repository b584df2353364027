// What several test files share.
import ./chunkarena { Arena, Region }

// Makes a region with chunks of 16 bytes, and three open arenas that hold nothing yet.
pub fn three_arenas(chunk_count: Size = 8) -> (Region, Arena, Arena, Arena) {
  var region = Region.new(chunk_count, chunk_size: 16)
  (a, b, c) = (region.open(), region.open(), region.open())
  (region, a, b, c)
}

// Makes bytes that are never 0 and that differ from their neighbors, so a lost or moved one shows.
pub fn numbered(size: Size) -> List<u8> { List.filled_by(size, at => u8(at % 251 + 1)) }

pub type TinyChunkSize = Int where 1 <= it <= 16
