// What it means to play a recording: one frame after another from power-on, with no shortcuts. The
// claims about checking compare with this.
part of state

pub fn State.after_frame(self, timing: Timing, buttons: Buttons) -> State {
  require @can_run()
  claim never panics
  claim if @is_playable(timing) {
    result.is_next(self, timing, buttons) and result.is_translated_from(self, timing, buttons)
  }

  var after = copy self
  after.run_frame(timing, buttons)
  after
}

// The machine after so many of the recording's frames.
pub spec fn played(timing: Timing, recording: Recording, frames: Int) -> State {
  opaque

  claim result.is_playable(timing)
  claim if frames <= 0 { result == State {} }

  if frames <= 0 { return State {} }
  played(timing, recording, frames - 1).after_frame(timing, recording.buttons_at(frames - 1))
}

// Gliding from any frame of play ends where running each frame does.
pub proof fn gliding_is_playing(
  glided: State,
  timing: Timing,
  recording: Recording,
  course: Course,
  first: Int,
  start: Int,
  frames: Int,
) {
  spec before = played(timing, recording, first + start)

  require course.is_played(timing, recording, first)
  require frames > 0, before.is_quiet_for(timing, course, start, frames)
  require glided.has_glided(before, timing, course, start, frames)

  claim glided == played(timing, recording, first + start + frames)

  playing_glides(timing, recording, course, first, start, frames)
  one_state_has_glided(
    glided,
    played(timing, recording, first + start + frames),
    before,
    timing,
    course,
    start,
    frames,
  )
}

// The course was laid out for a machine that had played up to the frame `first`.
pub spec fn Course.is_played(self, timing: Timing, recording: Recording, first: Int) -> Bool {
  0 <= first <= first + @frames <= recording.frames
    and (first > 0 or @frames <= 1)
    and @follows(timing, recording, first)
    and @passes(played(timing, recording, first), 0)
}

// After each frame of play, the translation has the bytes that the instructions lead to.
pub proof fn translating_is_running(machine: Machine, recording: Recording, frames: Int) {
  require machine.program.rom == game.rom, 0 <= frames <= recording.frames
  claim played(machine.timing, recording, frames).is_in(after_frames(machine, recording, frames))

  if frames > 0 {
    translating_is_running(machine, recording, frames - 1)
    runs_as_translated(
      machine,
      after_frames(machine, recording, frames - 1),
      played(machine.timing, recording, frames - 1),
      played(machine.timing, recording, frames),
      recording.buttons_at(frames - 1),
    )
  }
}

// A frame that's run from just a State's bytes ends with every byte of the real machine's.
pub proof fn one_frame_restores_the_rest(
  machine: Machine,
  recording: Recording,
  frame: Int,
  bytes: [u8],
) {
  spec state = played(machine.timing, recording, frame)
  spec buttons = recording.buttons_at(frame)

  require machine.program.rom == game.rom, 0 <= frame < recording.frames
  require state.is_all_of(bytes)

  claim after_cycles(machine, bytes, buttons, cycles_per_frame)
    == after_frames(machine, recording, frame + 1)
  claim played(machine.timing, recording, frame + 1).buttons() == buttons

  spec real = after_frames(machine, recording, frame)
  if frame == 0 {
    prove every address in 0..memory_size { peek(bytes, address) == 0 } by {
      names_each_byte(state, address)
    }
  } else {
    translating_is_running(machine, recording, frame)
    rewrites_every_byte(
      machine,
      bytes,
      real,
      state,
      played(machine.timing, recording, frame + 1),
      buttons,
    )
  }
}

// Comparing two States compares the two whole machines.
pub proof fn states_stand_for_memories(
  a: State,
  b: State,
  in_a: [u8],
  in_b: [u8],
  cosmetic: Cosmetic,
) {
  require a.is_in(in_a), b.is_in(in_b), hides_the_rest(cosmetic)
  claim a.has_same_bytes(b, cosmetic) == cosmetic.match_below(in_a, in_b, memory_size)
}
