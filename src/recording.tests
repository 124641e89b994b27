import ./lines { BadLine }

type Held = u8 where it < 16

fn recording_of(runs: [(u8, Held)]) -> Recording {
  var recording = Recording()
  for (frames, buttons) in runs { recording.add(Run { frames, buttons }) }
  recording
}

test "reads runs, skips comments and joins neighbors" {
  recording = Recording.parse("# a game\n3 -\n 2\ta+left # jump\n0 b\n4 left+a\n")
  expect recording.frames == 9
  expect recording.runs == [Run { frames: 3, buttons: 0 }, Run { frames: 6, buttons: 5 }]
  expect recording.to_text() == "3 -\n6 left+a\n"
}

test "names the line of a mistake" {
  line =
    each("3", "3 a b", "x a", "-3 a", "3 up", "3 a+", "281474976710656 a", "9".repeat(30) + " a")
  expect Recording.parse("1 a\n\n{line}") fails BadLine { number: 3, .. }
}

test "what's written reads back the same" (runs: List<(u8, Held)>) {
  recording = recording_of(runs)
  expect Recording.parse(recording.to_text()) == recording
}
