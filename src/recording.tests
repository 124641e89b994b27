import ./lines { BadLine }

type Held = u8 where it < 16

fn recording_of(runs: [(u8, Held)]) -> Recording {
  var recording = Recording()
  for (frames, buttons) in runs { recording.add(Run { frames, buttons }) }
  recording
}

test "reads runs, skips comments and joins neighbors" {
  recording = Recording.parse("# a game\n3 -\n 2\ta+left # jump\n0 b\n4 left+a\n")
  expect recording.frames == 9
  expect recording.runs == [Run { frames: 3, buttons: 0 }, Run { frames: 6, buttons: 5 }]
  expect recording.to_text() == "3 -\n6 left+a\n"
}

test "names the line of a mistake" {
  line =
    each("3", "3 a b", "x a", "-3 a", "3 up", "3 a+", "281474976710656 a", "9".repeat(30) + " a")
  expect Recording.parse("1 a\n\n{line}") fails BadLine { number: 3, .. }
}

test "what's written reads back the same" (runs: List<(u8, Held)>) {
  recording = recording_of(runs)
  expect Recording.parse(recording.to_text()) == recording
}

fn each_frame(recording: Recording) -> List<Buttons> {
  recording.runs.flat_map(run => List.filled(run.frames, run.buttons))
}

test "slicing and splicing act as on a list of frames" (
  runs: List<(u8, Held)>,
  from: u16,
  size: u8,
  insert: (u8, Held),
) {
  recording = recording_of(runs)
  frames = each_frame(recording)
  start = Int(from) % (frames.size + 1)
  end = min(start + size, frames.size)
  expect each_frame(recording.slice(start, end)) == frames[start..end]

  spliced = recording.spliced(start, end, Run { frames: insert.0, buttons: insert.1 })
  expect each_frame(spliced) == frames[..start] + List.filled(insert.0, insert.1) + frames[end..]
  expect spliced.frames == each_frame(spliced).size
}
