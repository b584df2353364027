// Copies short strings with few branches. Their sizes are too varied for the processor to predict,
// and an ordinary copy branches at every power of two.

// Does what `to.copy_from(from)` does.
pub inline fn copy_bytes(edit to: [u8], from: [u8]) {
  require to.size == from.size

  size = from.size
  if size >= 16 {
    if size <= 64 {
      copy_in_four(edit to, from, 16)
    } else if size <= 256 {
      copy_in_four(edit to, from, 64)
    } else {
      to.copy_from(from)
    }
  } else if size >= 4 {
    copy_in_four(edit to, from, 4)
  } else if size > 0 {
    to[0] = from[0]
    to[size >> 1] = from[size >> 1]
    to[size - 1] = from[size - 1]
  }
}

// Copies four pieces of the same width, which overlap as much as they have to.
inline fn copy_in_four(edit to: [u8], from: [u8], width: Size) {
  require to.size == from.size, width <= from.size <= 4 * width

  last = from.size - width
  copy_piece(edit to, from, 0, width)
  copy_piece(edit to, from, min(width, last), width)
  copy_piece(edit to, from, min(2 * width, last), width)
  copy_piece(edit to, from, last, width)
}

inline fn copy_piece(edit to: [u8], from: [u8], at: Size, width: Size) {
  to[at..at + width].copy_from(from[at..at + width])
}
