import random
import sim
import tasks
import ./game { game }
import ./generators {
  close_timings, random_busy_recording, random_marks, random_program, random_recording_up_to,
  random_setup, random_timing,
}
import ./interpreter/replay { Replay }
import ./layout { Span }
import ./plain { PlainDesync, PlainSplit, plain_search }
import ./program { Program, assemble }
import ./recording { Cursor }
import ./timing { Timing }
import ./translation/pair { Pair }
import ./translation/state { Cell }

fn plain_split(split: Split) -> PlainSplit {
  found = split.difference
  PlainSplit {
    cycle: split.cycle,
    address: found.address,
    values: (found.before, found.in_a, found.in_b),
    writer: split.writer,
    instructions: split.instructions,
    heals: split.heals.map(cycle => Int(cycle)),
  }
}

fn expect_plain_answer(
  program: Program,
  timings: (Timing, Timing),
  recording: Recording,
  marks: [Span] = [],
) {
  found = search(Setup(program, timings.0, timings.1, marks), recording).desync.map(desync => {
    PlainDesync {
      frame: desync.frame,
      first: plain_split(desync.first),
      lasting: plain_split(desync.lasting),
      damage: desync.damage,
    }
  })

  expect found == plain_search(program, timings, recording, marks)
}

test "in the game, it finds what comparing every byte does" (seed: u32) {
  set_time_limit(120s)
  var rng = random.new(seed)
  timings = (random_timing(edit rng), random_timing(edit rng))
  expect_plain_answer(game, timings, random_busy_recording(edit rng, 80))
}

test "and so it does with more memory marked as cosmetic" (seed: u32) {
  set_time_limit(120s)
  var rng = random.new(seed)
  timings = close_timings(edit rng)
  expect_plain_answer(game, timings, random_busy_recording(edit rng, 120), random_marks(edit rng))
}

test "in any program, it finds what comparing every byte does" (seed: u32) {
  set_time_limit(120s)
  var rng = random.new(seed)
  program = random_program(edit rng)
  timings = (random_timing(edit rng), random_timing(edit rng))
  marks = if rng.below(2) == 0 { random_marks(edit rng) } else { [] }
  expect_plain_answer(program, timings, random_busy_recording(edit rng, 8), marks)
}

fn against_standard(timing: Str, more_cosmetic: [Span] = [], program: Program = game) -> Setup {
  Setup(program, Timing.parse(""), Timing.parse(timing), more_cosmetic)
}

test "the built-in game is searched by its translation" {
  expect against_standard("").is_translated
}

test "an empty recording agrees" {
  expect search(against_standard("pad_line = 9"), Recording())
    == Outcome { desync: none, frames_checked: 0, bytes_summed: 0 }
}

test "delayed sound raises no alarm until the game acts on it" {
  setup = against_standard("sound_delay_lines = 3")
  quiet = replay(setup, Recording.parse("50 -"))
  expect quiet.alarm is none and quiet.a.memory.bytes != quiet.b.memory.bytes
  expect search(setup, Recording.parse("50 -\n9 b")).desync is not none
}

test "marking more memory as cosmetic moves the blame along" {
  recording = Recording.parse("50 -")
  fade = "sound_fade_lines = 60"
  expect search(against_standard(fade), recording).desync?.lasting.writer == :sound
  expect search(against_standard(fade, [Span { first: 0x300, last: 0x3ff }]), recording).desync
    is none
}

// Both pads are late, so the game never sees that they differ. README.md gives this limit.
test "a harmless difference is blamed if the machines never match between it and the real one" {
  pads = ("pad_line = 1", "pad_line = 63")
  recording = Recording.parse("46 -\n1 left")
  harmless = Setup(game, Timing.parse(pads.0), Timing.parse(pads.1))
  expect search(harmless, recording).desync is none

  setup = Setup(game, Timing.parse(pads.0), Timing.parse("{pads.1}\nsound_fade_lines = 10"))
  desync = search(setup, recording).desync else panic("the machines agree")
  expect desync.lasting.writer == :pad
  expect desync.damage.map(((address, _, _)) => address) == [0x0301, 0x0303]
}

// The slower machine writes only its fade, and the faster one its volume too.
test "of two bytes from one turn, the lower is blamed, whichever machine wrote it" {
  timings = each(("", "sound_fade_lines = 60"), ("sound_fade_lines = 60", ""))
  setup = Setup(game, Timing.parse(timings.0), Timing.parse(timings.1))
  desync = search(setup, Recording.parse("60 -")).desync else panic("the machines agree")
  expect game.name_of(desync.first.difference.address) == "sound_volume"
  expect desync.damage.any(((address, _, _)) => game.name_of(address) == "sound_fade")
}

test "a frame's checking takes in only the bytes that changed" {
  // The first frame leaves five bytes changed in each machine, and the others leave two. Every
  // fourth frame also ends with the timer's overflow flag set, and the next one clears it.
  counter = assemble("var v\nagain:\ninc v\nhalt\njump again")
  setup = against_standard("", program: counter)
  expect search(setup, Recording.parse("100 -")).bytes_summed == 2 * (5 + 99 * 2 + 25 + 24)
}

// In a test, this limit counts calls and passes of loops, so it's the same on any machine.
fn is_searched_within(limit: Duration, setup: Setup, recording: Recording) -> Bool {
  limits = tasks.Limits { cpu: :total(limit) }
  outcome = tasks.isolated(limits: limits, () => search(setup, recording))
  outcome.frames_checked == recording.frames
}

// These take about two thirds of their limits, nearly all of it to run the machines.
test "the interpreter's search has no time to look through memory in each frame" {
  counter = assemble("var v\nagain:\ninc v\nhalt\njump again")
  expect is_searched_within(42ms, against_standard("", program: counter), Recording.parse("2000 -"))
}

test "and nor has the translation's" {
  expect is_searched_within(28ms, against_standard(""), Recording.parse("40000 -"))
}

// Stores one set of bytes if it sees a button held, and another if not. The two have the same
// checksum.
fn colliding_program() -> Program {
  stores = (stores_of([0, 14, 0, 0, 0, 36, 15]), stores_of([39, 0, 37, 48, 18, 0, 0]))
  assemble("""
    var v 7
    frame:
      halt
      load buttons
      jz released
      {stores.0}
      jump done
    released:
      {stores.1}
    done:
      load #0
      jump frame
    """) catch e {
    panic("{e.problem}")
  }
}

fn stores_of(bytes: [Int]) -> Text {
  var source = ""
  for at, byte in bytes { source.add("load #{byte}\nstore v+{at}\n") }
  source
}

test "a frame whose different bytes have the same checksum is found, even if they then heal" {
  setup = against_standard("pad_line = 9", program: colliding_program())

  // The late pad hides the button from B for one frame.
  Replay { a, b, frames: _, alarm: _ } = replay(setup, Recording.parse("1 -\n1 a"))
  expect a.tree.root == b.tree.root and a.memory.bytes != b.memory.bytes

  recording = Recording.parse(each("1 -\n1 a", "1 -\n2 a"))
  expect search(setup, recording).desync?.frame == 1
}

test "the translated game's checksums are caught out by the bytes if they miss a difference" {
  setup = against_standard("sound_fade_lines = 60")
  recording = Recording.parse("52 -")
  var fooled = Checked {
    pair: Pair { frames: 52 },
    previous: none,
    cursor: Cursor(),
    bytes_summed: 0,
    alarm: each(none, some(Alarm { buttons: 0, damage: [] })),
  }

  for _ in 0..52 {
    fooled.pair.a.run_frame(setup.a.timing, 0)
    fooled.pair.b.run_frame(setup.b.timing, 0)
  }

  expect conclude_translated(setup, recording, fooled) == interpreted_search(setup, recording)
}

test "whichever byte the checksums miss, the search starts again, unless it's cosmetic" {
  setup = against_standard("")
  recording = Recording.parse("3 -")
  honest = interpreted_search(setup, recording)
  for cell in Cell.all {
    for at in 0..cell.size {
      // Only an answer that's taken from this has no bytes summed.
      var fooled = Checked { ..check(setup, recording), bytes_summed: 0 }
      fooled.pair.b.set(cell, fooled.pair.b.get(cell) ^ (128 << (8 * at)))
      is_cosmetic = cell is :shake_sample | :meter_sample
      expect conclude_translated(setup, recording, fooled)
        == if is_cosmetic { Outcome { ..honest, bytes_summed: 0 } } else { honest }
    }
  }
}

fn is_refused(setup: Setup, recording: Recording, checked: Checked) -> Bool {
  _ = tasks.isolated(() => conclude_translated(setup, recording, checked)) catch _ { return true }
  false
}

test "machines aren't said to agree if only some of the recording was checked" {
  setup = against_standard("")
  checked = check(setup, Recording.parse("3 -"))
  expect not is_refused(setup, Recording.parse("3 -"), checked)
  sim.allow_panics(1)
  expect is_refused(setup, Recording.parse("4 -"), checked)
}

test "a finding that the interpreter doesn't bear out isn't reported" {
  setup = against_standard("sound_fade_lines = 60")
  recording = Recording.parse("52 -")
  checked = check(setup, recording)
  expect not is_refused(setup, recording, checked)

  sim.allow_panics(2)
  var wrong_start = copy checked
  wrong_start.pair.a.set(:score, 999)
  wrong_start.pair.b.set(:score, 999)
  expect is_refused(setup, recording, wrong_start)

  wrong_list = Alarm { buttons: 0, damage: [(0x1000, 1, 2)] }
  expect is_refused(setup, recording, Checked { ..checked, alarm: wrong_list })
}

test "the bytes that differ at the end are the interpreter's, even if the trees miss one" {
  setup = against_standard("sound_fade_lines = 60")
  recording = Recording.parse("52 -")
  expected = interpreted_search(setup, recording)
  var checked = check(setup, recording)
  edit alarm = checked.alarm else panic("the machines agree")
  expect alarm.damage == expected.desync?.damage

  alarm.damage.remove(0)
  expect conclude_translated(setup, recording, checked) == expected
}

test "the translated game gives the interpreter's outcome" (seed: u32) {
  var rng = random.new(seed)
  setup = random_setup(edit rng)
  recording = random_recording_up_to(edit rng, 1500)
  expected = interpreted_search(setup, recording)
  expect search(setup, recording) == expected
  expect check(setup, recording).alarm?.damage == expected.desync?.damage
}
