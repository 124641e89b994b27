import random
import ./checking { Alarm }
import ./game { game }
import ./layout { Span }
import ./pair { Pair }
import ./plain {
  Snapshot, plain_search, random_play, random_program, random_session, random_setup, random_timing,
}
import ./program { Program, assemble }
import ./timing { Timing }

fn is_seen_in(split: Split, snapshot: Snapshot) -> Bool {
  found = split.difference
  split.cycle == snapshot.cycle
    and found.in_a != found.in_b
    and (found.in_a, found.in_b) == (snapshot.a[found.address], snapshot.b[found.address])
}

fn expect_plain_answer(program: Program, a: Timing, b: Timing, recording: Recording) {
  found = search(Setup(program, a, b), recording).desync
  expected = plain_search(program, (a, b), recording)
  expect found?.frame == expected?.frame
  if found is some(desync) and expected is some(model) {
    expect is_seen_in(desync.first, model.first) and is_seen_in(desync.lasting, model.lasting)

    var damage = List<(Address, u8, u8)>()
    for at, byte in model.end.a {
      if byte != model.end.b[at] { damage.push((Address(at), byte, model.end.b[at])) }
    }

    expect desync.damage == damage
  }
}

test "in the game, it finds what comparing every byte does" (seed: u32) {
  var rng = random.new(seed)
  expect_plain_answer(
    game,
    random_timing(edit rng),
    random_timing(edit rng),
    random_play(edit rng, 80),
  )
}

test "in any program, it finds what comparing every byte does" (seed: u32) {
  var rng = random.new(seed)
  program = random_program(edit rng)
  expect_plain_answer(
    program,
    random_timing(edit rng),
    random_timing(edit rng),
    random_play(edit rng, 8),
  )
}

fn against_standard(timing: Str, more_cosmetic: [Span] = [], program: Program = game) -> Setup {
  Setup(program, Timing.parse(""), Timing.parse(timing), more_cosmetic)
}

test "an empty recording agrees" {
  expect search(against_standard("pad_line = 9"), Recording())
    == Outcome { desync: none, frames_checked: 0, bytes_summed: 0 }
}

test "delayed sound raises no alarm until the game acts on it" {
  setup = against_standard("sound_delay_lines = 3")
  quiet = replay(setup, Recording.parse("50 -"), :checksums)
  expect quiet.alarm is none and quiet.a.memory.bytes != quiet.b.memory.bytes
  expect search(setup, Recording.parse("50 -\n9 b")).desync is not none
}

test "marking more memory as cosmetic moves the blame along" {
  recording = Recording.parse("50 -")
  fade = "sound_fade_lines = 60"
  expect search(against_standard(fade), recording).desync?.lasting.writer == :sound
  expect search(against_standard(fade, [Span { first: 0x300, last: 0x3ff }]), recording).desync
    is none
}

test "a frame's checking takes in only the bytes that changed" {
  // The first frame leaves five bytes changed in each machine, and the others leave two. Every
  // fourth frame also ends with the timer's overflow flag set, and the next one clears it.
  counter = assemble("var v\nagain:\ninc v\nhalt\njump again")
  setup = against_standard("", program: counter)
  expect search(setup, Recording.parse("100 -")).bytes_summed == 2 * (5 + 99 * 2 + 25 + 24)
}

test "checksums that miss a difference are caught out by the bytes" {
  setup = against_standard("sound_fade_lines = 60")
  recording = Recording.parse("52 -")
  expected = search(setup, recording)
  expect expected.frames_checked < 51

  // This is what `replay` would return if the roots had collided until the last frame, or for good.
  var fooled = Replay { a: Replica(), b: Replica(), frames: 52, alarm: each(none, some(0)) }
  for _ in 0..52 {
    fooled.a.run_frame(setup.a, setup.cosmetic, 0)
    fooled.b.run_frame(setup.b, setup.cosmetic, 0)
  }

  expect conclude(setup, recording, fooled) == expected
}

test "so are the translated game's" {
  setup = against_standard("sound_fade_lines = 60")
  recording = Recording.parse("52 -")
  var fooled = Checked {
    pair: Pair { frames: 52 },
    bytes_summed: 0,
    alarm: each(none, some(Alarm { buttons: 0, damage: [] })),
  }

  for _ in 0..52 {
    fooled.pair.a.run_frame(setup.a.timing, 0)
    fooled.pair.b.run_frame(setup.b.timing, 0)
  }

  expect conclude_translated(setup, recording, fooled) == interpreted_search(setup, recording)
}

test "the translated game gives the interpreter's outcome" (seed: u32) {
  var rng = random.new(seed)
  setup = random_setup(edit rng)
  recording = random_session(edit rng, 1500)
  expect search(setup, recording) == interpreted_search(setup, recording)
}
