import system { FakeStdout }

test "the demo stores each outline once, and rebuilds the copies" {
  var stdout = FakeStdout.new()
  with Console = edit stdout { expect main() == 0 }
  expect stdout.out.utf8_lossy().lines() == [
    "Latin T: stored",
    "Latin I: stored",
    "Greek Tau: points at Latin T",
    "Cyrillic Te: points at Latin T",
    "Greek Iota: points at Latin I",
    "Hyphen: stored",
    "6 glyphs need 3 outlines",
    "Left floor: stored",
    "Period: stored",
    "Raised floor: Left floor, turn 0, offset (0, 5), forward, 0@2",
    "Right floor: Left floor, turn 1, offset (4, 0), backward, 0@0",
    "Reversed not: Left floor, turn 6, offset (0, 4), forward, 0@0",
    "5 glyphs need 2 outlines",
    "Zero width space: stored",
    "Space: stored",
    "En space: stored",
    "No-break space: points at Space",
  ]
}
