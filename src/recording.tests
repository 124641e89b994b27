import random
import ./plain { frames_of }

fn recording_of(runs: [(u8, Buttons)]) -> Recording {
  var recording = Recording()
  for (frames, buttons) in runs { recording.add(Run { frames, buttons }) }
  recording
}

test "reads runs, skips comments and joins neighbors" {
  recording = Recording.parse("# a game\n3 -\n 2\ta+left # jump\n0 b\n4 left+a\n")
  expect recording.frames == 9
  expect recording.runs() == [Run { frames: 3, buttons: 0 }, Run { frames: 6, buttons: 5 }]
  expect recording.to_text() == "3 -\n6 left+a\n"
}

test "names the line of a mistake" {
  line =
    each("3", "3 a b", "x a", "-3 a", "3 up", "3 a+", "281474976710656 a", "9".repeat(30) + " a")
  expect Recording.parse("1 a\n\n{line}") fails BadLine { number: 3, .. }
}

test "what's written reads back the same" (runs: List<(u8, Buttons)>) {
  recording = recording_of(runs)
  expect Recording.parse(recording.to_text()) == recording
}

test "slicing and splicing act as on a list of frames" (
  runs: List<(u8, Buttons)>,
  from: u16,
  size: u8,
  insert: (u8, Buttons),
) {
  recording = recording_of(runs)
  frames = frames_of(recording)
  start = Int(from) % (frames.size + 1)
  end = min(start + size, frames.size)
  expect frames_of(recording.slice(start, end)) == frames[start..end]

  spliced = recording.spliced(start, end, Run { frames: insert.0, buttons: insert.1 })
  expect frames_of(spliced) == frames[..start] + List.filled(insert.0, insert.1) + frames[end..]
  expect spliced.frames == frames_of(spliced).size

  // Equal recordings have to be kept alike, for the shortener to tell that they're equal.
  expect spliced == recording_of(frames_of(spliced).map(buttons => (1, buttons)))
  expect recording.end_of_idling(start)
    == start + (frames[start..].find_where(buttons => buttons != 0) else frames.size - start)
}

test "runs of any length join, and are kept in one way however they were added" (
  runs: List<(u32, u8, Bool)>,
) {
  var recording = Recording(), joined = List<Run>()
  for (count, shift, is_held) in runs {
    run = Run { frames: (Int(count) << 12) >> (shift % 44), buttons: u8(is_held) }
    recording.add(run)
    if edit joined.last() is some(last) and last.buttons == run.buttons {
      last.frames += run.frames
    } else if run.frames > 0 {
      joined.push(run)
    }
  }

  var again = Recording()
  for run in joined { again.add(run) }
  expect recording.runs() == joined and recording == again
}

fn plain_parse(text: Str) -> Recording {
  var recording = Recording()
  for index, line in text.trim_prefix("\u{feff}").lines() {
    add_content(edit recording, line, index + 1)
  }

  recording
}

// Mostly plain lines, some of which have a character changed, added or dropped.
fn random_text(edit rng: random.Rng) -> Text {
  strays = "0 9 / : + - # a b t é \0 \t \r \n \u{feff}".split(' ').list() + [" ", ""]
  odds = [3, 40, 1000][rng.below(3)]
  var text = ["", "\u{feff}", "281474976700000 a\n"][rng.below(3)].repeat(1)
  for _ in 0..rng.below(40) {
    frames = rng.below(10.pow(1 + rng.below(5)))
    line = "{frames} {names_of(u8(rng.below(16)))}{["\n", "\r\n"][rng.below(2)]}"
    if rng.below(odds) > 0 {
      text.add(line)
    } else {
      at = rng.below(line.size)
      text.add("{line[..at]}{strays[rng.below(strays.size)]}{line[at + rng.below(2)..]}")
    }
  }

  text
}

test "text in any chunks reads as it does a line at a time" (seed: u32) {
  var rng = random.new(seed)
  for _ in 0..20 {
    text = random_text(edit rng)
    var parser = Parser(), at = 0
    while at < text.size {
      end = min(at + rng.below(300), text.size)
      parser.add(text.bytes[at..end])
      at = end
    }

    expected = plain_parse(text) catch mistake {
      found = parser.finish() catch e {
        expect e == mistake
        continue
      }

      panic("{mistake} was missed, and {found is none}")
    }

    expect parser.finish() == expected
  }
}

test "up to two byte order marks are skipped, and only at the start" {
  mark = "\u{feff}"
  expect Recording.parse("{mark.repeat(each(1, 2))}5 a").frames == 5
  expect Recording.parse("{mark.repeat(3)}5 a") fails BadLine { number: 1, .. }
  expect Recording.parse("\n{mark}5 a") fails BadLine { number: 2, .. }
}

test "every spelling that's written is read as a plain line" {
  line = "1234 {names_of(u8(each(0..16)))}{each("\n", "\r\n")}"
  var parser = Parser()
  expect parser.add_plain_lines(line + "#".repeat(window), 0) == line.size
  expect parser.recording == plain_parse(line)
}

test "a slice may begin and end anywhere in a run of several pieces" {
  recording = Recording.parse("1030 a\n3 -\n262660 b\n2 a")
  start = each(0, 1, 1024, 1027, 1030, 1033)
  end = each(1033, 1034, 263_177, 263_178, 263_689, 263_691, 263_693, 263_695)
  var expected = Recording(), at = 0
  for run in recording.runs() {
    expected.add(Run { ..run, frames: max(min(at + run.frames, end) - max(at, start), 0) })
    at += run.frames
  }

  expect recording.slice(start, end) == expected
}
