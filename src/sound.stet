// The sound hardware on a State, for any number of lines at once.
part of state

// Nothing is playing, and neither sample holds anything from before.
pub inline fn State.is_silent(self) -> Bool {
  @get(:sound_volume) | @get(:shake_sample) | @get(:meter_sample) == 0
}

// Plays a frame's lines from `start` up to `end`.
pub fn State.play_sound(edit self, timing: Timing, start: Int, end: Int) {
  @take_sample(:shake_sample, timing, start, end)
  @take_sample(:meter_sample, timing, start, end)
  @fade(timing, end - start)
}

inline fn State.take_sample(edit self, sample: Cell, timing: Timing, start: Int, end: Int) {
  line = (Int(sample.address) - timing.get(:sound_delay_lines)) % lines_per_frame
  if not start <= line < end { return }

  var then = copy self
  then.fade(timing, line - start)
  phase = u8.wrap(then.get(:sound_phase) + then.get(:sound_pitch))
  @set(sample, if phase >= 128 { then.get(:sound_volume) } else { 0 })
}

// Moves the note on by some lines, and leaves the samples as they are.
pub inline fn State.fade(edit self, timing: Timing, lines: Int) {
  period = timing.get(:sound_fade_lines)
  played = min(lines, @lines_of_sound(timing))
  waited = @get(:sound_fade) + played
  steps = (waited * reciprocals[period]) >> 20
  @set(:sound_phase, @get(:sound_phase) + @get(:sound_pitch) * played)
  @set(:sound_volume, @get(:sound_volume) - steps)
  @set(:sound_fade, waited - steps * period)
}

// How many more lines the note is heard on.
pub inline fn State.lines_of_sound(self, timing: Timing) -> Int {
  @get(:sound_volume) * timing.get(:sound_fade_lines) - @get(:sound_fade)
}

// These divide exactly, since the game's notes begin at volume 15.
const reciprocals: List<u32> =
  List.filled_by(256, period => u32((1 << 20).ceil_div(max(period, 1))))
