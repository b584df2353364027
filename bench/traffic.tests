// The checksum is the one that the package gave before it was tuned.
test "the traffic reads back what it always has, and returns every chunk" {
  server = serve(200)
  expect server.checksum == 15476469071100087495
  expect server.region.free_bytes() == server.region.total_bytes()
}
