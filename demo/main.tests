import system { FakeStdout }

test "every request gives its chunk back, even the one that fails" {
  var stdout = FakeStdout.new()
  with Console = edit stdout { main() }
  expect stdout.out.utf8_lossy() == """
    Hello, Ada Lovelace (61440 bytes free)
    Hello, Renée (61440 bytes free)
    Refused: bad escape at byte 3
    65536 of 65536 bytes free

    """
}
