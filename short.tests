test "every size is copied exactly" {
  from = List.filled_by(each(0..=300), at => u8(at % 251 + 1))
  var to = List.filled(from.size, u8(0))
  copy_bytes(edit to, from)
  expect to == from
}
