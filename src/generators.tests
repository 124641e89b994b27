// Random timings, recordings and programs, for tests that take a seed.
import random
import ./game { game }
import ./layout { Span }
import ./program { Program }
import ./recording { Recording, Run }
import ./setup { Setup }
import ./timing { Setting, Timing }

// Any timing at all, with about half of its settings standard.
pub fn random_timing(edit rng: random.Rng) -> Timing { timing_of(random_settings(edit rng)) }

fn random_settings(edit rng: random.Rng) -> Map<Setting, Int> {
  var settings = Map<Setting, Int>()
  for setting in Setting.all {
    if rng.below(2) == 0 { settings[setting] = rng.between(setting.low, setting.high) }
  }

  settings
}

fn timing_of(settings: Map<Setting, Int>) -> Timing {
  text = settings.map((setting, value) => "{setting.name} = {value}\n").join("")
  Timing.parse(text) catch e { panic("{e.problem}") }
}

// Two timings that are a setting or two apart, so that the machines often agree for a long while.
pub fn close_timings(edit rng: random.Rng) -> (Timing, Timing) {
  ours = random_settings(edit rng)
  var theirs = copy ours
  for _ in 0..1 + rng.below(2) {
    setting = Setting.all[rng.below(Setting.all.size)]
    theirs[setting] = rng.between(setting.low, setting.high)
  }

  (timing_of(ours), timing_of(theirs))
}

// More cosmetic memory, in which the machines may drift apart unseen.
pub fn random_marks(edit rng: random.Rng) -> List<Span> {
  names = "processor pad timer sound video ram seed paddle_x star_x clock".words().list()
  odds = [2, 8, 1000][rng.below(3)]
  var marks = names.filter(_ => rng.below(odds) == 0).filter_map(name => game.span_of(name))

  // A few bytes, which may be only some of a register's or a variable's.
  for _ in 0..rng.below(3) {
    first = [0, 0x200, 0x300, 0x410, 0x1000, 0x1008][rng.below(6)] + rng.below(7)
    marks.push(Span { first: u16(first), last: u16(first + rng.below(3)) })
  }

  marks
}

// The game at close timings, with more cosmetic memory.
pub fn random_setup(edit rng: random.Rng) -> Setup {
  (a, b) = close_timings(edit rng)
  Setup(game, a, b, random_marks(edit rng))
}

// Exactly this many frames, in runs of up to 20, with any buttons. It packs many presses into the
// few frames that a plain machine has time for.
pub fn random_busy_recording(edit rng: random.Rng, frames: Size) -> Recording {
  random_runs(edit rng, frames, longest: 20, has_b: true)
}

// Any number of frames up to this many, in short runs or long ones, with or without B.
pub fn random_recording_up_to(edit rng: random.Rng, most_frames: Size) -> Recording {
  frames = rng.below(most_frames + 1)
  longest = [3, 31, 31, 700][rng.below(4)]
  has_b = rng.below(2) == 1
  random_runs(edit rng, frames, longest, has_b)
}

fn random_runs(edit rng: random.Rng, frames: Size, longest: Size, has_b: Bool) -> Recording {
  var recording = Recording()
  while recording.frames < frames {
    held = min(1 + rng.below(longest), frames - recording.frames)
    recording.add(Run { frames: held, buttons: u8(rng.below(if has_b { 16 } else { 8 })) })
  }

  recording
}

// A short loop of any instructions, over a few variables and each kind of register.
pub fn random_program(edit rng: random.Rng) -> Program {
  places = "v v+1 v,x glow buttons timer_count timer_reload sound_volume sound_pitch samples+1 video_line sprite_x sprite_y+1 sprite_shape,x sprite_shape+1 screen,x cpu_a,x".words()
    .list()
  var source = "var v 2\ncosmetic glow\n"
  for label in 0..24 {
    op = program.Op.all[rng.below(program.Op.all.size)]
    operand = match op.takes {
      :nothing => ""
      :label => "at{rng.below(24)}"
      :value if rng.below(2) == 0 => "#{rng.below(256)}"
      :value | :place => "{places[rng.below(places.size)]}"
    }

    source.add("at{label}:\n{op.mnemonic} {operand}\n")
  }

  program.assemble(source + "jump at0") catch e { panic("{e.problem}") }
}
