// The sound hardware on a State, for any number of lines at once.
part of state

// Nothing is playing, and neither sample holds anything from before.
pub inline fn State.is_silent(self) -> Bool {
  claim result
    == (@get(:sound_volume) == 0 and @get(:shake_sample) == 0 and @get(:meter_sample) == 0)

  @get(:sound_volume) | @get(:shake_sample) | @get(:meter_sample) == 0
}

// How many of a frame's lines have been played.
type Lines = Int where 0 <= it <= lines_per_frame

// Plays a frame's lines from `start` up to `end`.
pub fn State.play_sound(edit self, timing: Timing, start: Lines, end: Lines) {
  spec note = (old self).note(timing)
  claim never panics
  claim @keeps_all_but(old self, fading_cells())
  claim if (old self).is_in_tune(timing) and start <= end {
    @is_in_tune(timing) and @note(timing) == note.after(end - start)
  }

  claim if (old self).is_in_tune(timing) and start == 0 and end == lines_per_frame {
    @has_samples_of(note, timing)
  }

  claim if (old self).is_in_tune(timing) and 0 <= start <= end <= lines_per_frame {
    @sound() == (old self).sound().played(timing, start, end)
  }

  @take_sample(:shake_sample, timing, start, end)
  @take_sample(:meter_sample, timing, start, end)
  @fade(timing, end - start)
  proof if (old self).is_in_tune(timing) and 0 <= start <= end <= lines_per_frame {
    plays_each_line((old self).sound(), timing, start, end)
    one_sound_has_played(
      @sound(),
      (old self).sound().played(timing, start, end),
      (old self).sound(),
      timing,
      start,
      end,
    )
  }
}

inline fn State.take_sample(edit self, sample: Cell, timing: Timing, start: Int, end: Int) {
  proved require sample is :shake_sample | :meter_sample
  claim @keeps_all_but(old self, [sample])
  claim if (old self).is_in_tune(timing) {
    @get(sample)
      == (old self).note(timing).sample_in(sample, timing, start, end, (old self).get(sample))
  }

  line = (Int(sample.address) - timing.get(:sound_delay_lines)) % lines_per_frame
  if not start <= line < end { return }

  var then = copy self
  then.fade(timing, line - start)
  proof if then.is_in_tune(timing) { lines_tell_the_volume(then, timing) }
  phase = u8.wrap(then.get(:sound_phase) + then.get(:sound_pitch))
  @set(sample, if phase >= 128 { then.get(:sound_volume) } else { 0 })
}

// Moves the note on by some lines, and leaves the samples as they are.
pub inline fn State.fade(edit self, timing: Timing, lines: Int) {
  claim @keeps_all_but(old self, [:sound_volume, :sound_phase, :sound_fade])
  claim if (old self).is_in_tune(timing) and lines >= 0 {
    @is_in_tune(timing) and @note(timing) == (old self).note(timing).after(lines)
  }

  period = timing.get(:sound_fade_lines)
  played = min(lines, @lines_of_sound(timing))
  waited = @get(:sound_fade) + played
  steps = (waited * reciprocals[period]) >> 20
  proof if @is_in_tune(timing) and lines >= 0 { divides_exactly(waited, period) }
  @set(:sound_phase, @get(:sound_phase) + @get(:sound_pitch) * played)
  @set(:sound_volume, @get(:sound_volume) - steps)
  @set(:sound_fade, waited - steps * period)
}

// How many more lines the note is heard on.
pub inline fn State.lines_of_sound(self, timing: Timing) -> Int {
  @get(:sound_volume) * timing.get(:sound_fade_lines) - @get(:sound_fade)
}

// These divide exactly, since the game's notes begin at volume 15.
const reciprocals: List<u32> =
  List.filled_by(256, period => u32((1 << 20).ceil_div(max(period, 1))))

pub spec fn fading_cells() -> [Cell] {
  [:sound_volume, :sound_phase, :sound_fade, :shake_sample, :meter_sample]
}

pub spec fn State.has_no_samples(self) -> Bool { @words[Cell.sound_volume.word] < 1 << 32 }

// The sound is one that the game could have started.
pub spec fn State.is_in_tune(self, timing: Timing) -> Bool {
  @get(:sound_volume) <= 15
    and @get(:sound_fade) < timing.get(:sound_fade_lines)
    and (@get(:sound_volume) > 0 or @get(:sound_fade) == 0)
}

// A note, and how many more lines it's heard on.
pub spec data Note { pitch: Int, phase: Int, lines: Int }

pub spec fn State.note(self, timing: Timing) -> Note {
  Note {
    pitch: @get(:sound_pitch),
    phase: @get(:sound_phase),
    lines: @get(:sound_volume) * timing.get(:sound_fade_lines) - @get(:sound_fade),
  }
}

pub spec fn Note.after(self, lines: Int) -> Note {
  heard = min(lines, @lines)
  Note { pitch: @pitch, phase: (@phase + @pitch * heard).floor_mod(256), lines: @lines - heard }
}

// What a frame that begins with this note leaves in one of the samples.
pub spec fn Note.sample(self, sample: Cell, timing: Timing) -> Int {
  @sample_in(sample, timing, 0, lines_per_frame, 0)
}

// The same for some of the lines, which leave the sample as it was if none of them is its own.
spec fn Note.sample_in(self, sample: Cell, timing: Timing, start: Int, end: Int, was: Int) -> Int {
  line = (Int(sample.address) - timing.get(:sound_delay_lines)) % lines_per_frame
  if not start <= line < end { return was }
  then = @after(line - start)
  if (then.phase + then.pitch) % 256 < 128 { return 0 }
  then.lines.ceil_div(timing.get(:sound_fade_lines))
}

pub spec fn State.has_samples_of(self, note: Note, timing: Timing) -> Bool {
  @get(:shake_sample) == note.sample(:shake_sample, timing)
    and @get(:meter_sample) == note.sample(:meter_sample, timing)
}

// The state with only its note moved on by some frames, and no samples.
pub spec fn State.faded(self, timing: Timing, frames: Int) -> State {
  word = @note(timing).after(frames * lines_per_frame).word(timing)
  State { words: [@words[0], @words[1], @words[2], word, @words[4], @words[5]] }
}

spec fn Note.word(self, timing: Timing) -> u64 {
  opaque
  period = timing.get(:sound_fade_lines)
  volume = @lines.ceil_div(period)
  u64(
    (@pitch + (volume << 8) + (@phase << 16) + ((volume * period - @lines) << 24)).floor_mod(
      1 << 32
    )
  )
}
