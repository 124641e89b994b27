// Lemmas about a note's fade.
part of state

proof fn divides_exactly(waited: Int, period: Int) {
  require 1 <= period <= 255, 0 <= waited <= 15 * period
  claim (waited * reciprocals[period]) >> 20 == waited / period

  spec r = Int(reciprocals[period])
  spec q = waited / period
  prove 1 << 20 <= r * period < (1 << 20) + period
  prove q * (1 << 20) <= waited * r < (q + 1) * (1 << 20)
}

proof fn lines_tell_the_volume(state: State, timing: Timing) {
  require state.is_in_tune(timing)

  spec lines = state.note(timing).lines
  claim lines >= 0 and (lines == 0) == (state.get(:sound_volume) == 0)
  claim state.get(:sound_volume) == lines.ceil_div(timing.get(:sound_fade_lines))
}

proof fn fading_adds_up(note: Note, first: Int, second: Int) {
  require note.lines >= 0, first >= 0, second >= 0
  claim note.after(first).after(second) == note.after(first + second)
}

spec fn State.has_the_sound_of(self, other: State) -> Bool {
  @get(:sound_pitch) == other.get(:sound_pitch)
    and every cell in fading_cells() { @get(cell) == other.get(cell) }
}

// Without the samples, the sound's word depends only on the note.
pub proof fn fades_to_its_word(
  later: State,
  state: State,
  timing: Timing,
  frames: Int,
  compared: State,
) {
  require state.is_in_tune(timing), later.is_in_tune(timing), compared.has_no_samples()
  require later.note(timing) == state.note(timing).after(frames * lines_per_frame)
    or frames == 0 and later == state
  claim later.words[3] & compared.words[3]
    == state.faded(timing, frames).words[3] & compared.words[3]

  lines_tell_the_volume(later, timing)
  prove later.note(timing).word(timing) == later.words[3] % (1 << 32)
}

pub proof fn silence_lasts(state: State, timing: Timing, frames: Int, more_frames: Int) {
  require state.note(timing).lines <= frames * lines_per_frame, frames <= more_frames
  claim state.faded(timing, more_frames) == state.faded(timing, frames)
}
