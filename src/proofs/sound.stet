// Lemmas about a note's fade.
part of state

proof fn divides_exactly(waited: Int, period: Int) {
  require 1 <= period <= 255, 0 <= waited <= 15 * period
  claim (waited * reciprocals[period]) >> 20 == waited / period

  spec r = Int(reciprocals[period])
  spec q = waited / period
  prove 1 << 20 <= r * period < (1 << 20) + period
  prove q * period <= waited <= q * period + period - 1
  prove q * (1 << 20) <= waited * r < (q + 1) * (1 << 20) by { cases q }
}

proof fn lines_tell_the_volume(state: State, timing: Timing) {
  require state.is_in_tune(timing)

  spec lines = state.note(timing).lines
  claim lines >= 0 and (lines == 0) == (state.get(:sound_volume) == 0)
  claim state.get(:sound_volume) == lines.ceil_div(timing.get(:sound_fade_lines))
}

proof fn fading_adds_up(note: Note, first: Int, second: Int) {
  require note.lines >= 0, first >= 0, second >= 0
  claim note.after(first).after(second) == note.after(first + second)
}

spec fn State.has_the_sound_of(self, other: State) -> Bool {
  @get(:sound_pitch) == other.get(:sound_pitch)
    and every cell in fading_cells() { @get(cell) == other.get(cell) }
}
