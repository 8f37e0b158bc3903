import system { FakeStdout }

test "the demo stores each outline once" {
  var stdout = FakeStdout.new()
  with Console = edit stdout { main() }
  expect stdout.out.utf8_lossy().lines() == [
    "Latin T: stored",
    "Latin I: stored",
    "Greek Tau: points at Latin T",
    "Cyrillic Te: points at Latin T",
    "Greek Iota: points at Latin I",
    "Hyphen: stored",
    "6 glyphs need 3 outlines",
  ]
}
