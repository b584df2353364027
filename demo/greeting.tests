import system { FakeStdout }

const readme: [u8] = embed "../README.md"
const source: [u8] = embed "greeting.stet"

test "README.md shows this program, and what it prints" {
  (_, after_imports) = source.cut_bytes("import chunkarena")
  expect readme.contains(try after_imports) and readme.contains("prints `Hello, Ada!`")

  var stdout = FakeStdout.new()
  with Console = edit stdout { expect main() == 0 }
  expect stdout.out.utf8_lossy() == "Hello, Ada!\n"
}
