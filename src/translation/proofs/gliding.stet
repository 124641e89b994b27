// Terms and lemmas for showing that gliding ends where running each frame does.
part of state

pub spec fn Course.paddle_word_of(self, frame: Int, timer: Int) -> Int {
  if not 0 <= frame < block_frames { return 0 }
  x = @paddle_after(frame)
  x * 0x01_01_01
    + (Int(x == 0) << 24)
    + (speed_of(@seen_in(frame)) << 32)
    + (Int(@buttons_in(frame)) << 40)
    + (timer << 48)
}

pub spec fn State.stars_word_of(self, frames: Int) -> Int {
  stars_word(@heights_after(frames), Int(@get(:streak) == 0), (@get(:clock) + frames) % 256)
}

spec fn stars_word(heights: Int, carry: Int, clock: Int) -> Int {
  heights + (heights << 24) + (carry << 48) + (clock << 56)
}

spec fn are_falls(added: [u64], parity: Int, count: Int) -> Bool {
  count <= added.size and every frames in 0..count {
    added[frames] == stars_word((frames + 1 - parity) / 2 * each_star, 0, frames)
  }
}

proof fn adds_the_falls(y: Int, clock: Int, carry: Int, frames: Int) {
  spec heights = y + (frames + 1 - clock % 2) / 2 * each_star

  require 0 <= y,
    heights < 1 << 24,
    0 <= clock < 256,
    0 <= carry <= 1,
    0 < frames <= most_quiet_frames

  spec began = Cell.stars_y.holding(y)
    | Cell.stars_shown_y.holding(y)
    | Cell.clock.holding(clock)
    | Cell.cpu_carry.holding(carry)
  claim began +% falls.by_parity[clock & 1][frames]
    == stars_word(heights, carry, (clock + frames) % 256)

  prove began == stars_word(y, carry, clock)
}

// What one more frame of play does.
pub proof fn plays_a_frame(timing: Timing, recording: Recording, frame: Int) {
  require 0 <= frame < recording.frames

  spec before = played(timing, recording, frame)
  spec after = played(timing, recording, frame + 1)
  spec buttons = recording.buttons_at(frame)
  claim before.can_run() and before.after_frame(timing, buttons) == after
  claim after.is_next(before, timing, buttons) and after.is_translated_from(before, timing, buttons)
}

// The paddle keeps to the course.
proof fn keeps_to_the_course(
  timing: Timing,
  recording: Recording,
  course: Course,
  first: Int,
  frame: Int,
) {
  require course.is_played(timing, recording, first), first > 0, 0 <= frame <= course.frames
  claim course.passes(played(timing, recording, first + frame), frame)

  if frame > 0 {
    keeps_to_the_course(timing, recording, course, first, frame - 1)
    plays_a_frame(timing, recording, first + frame - 1)
  }
}

// The timer counts on, whatever the game does.
pub proof fn timer_counts_on(timing: Timing, recording: Recording, first: Int, frames: Int) {
  require 0 <= first, 0 < frames, first + frames <= recording.frames

  spec count = played(timing, recording, first).get(:timer_count)
  claim played(timing, recording, first + frames).timer() == timer_model(count, timing, frames)

  plays_a_frame(timing, recording, first + frames - 1)
  if frames > 1 { timer_counts_on(timing, recording, first, frames - 1) }
}

proof fn rows_add_to_each_star(heights: Int, rows: Int) {
  require heights >= 0, rows >= 0, every star in 0..3 { byte_of(heights, star) + rows < 256 }
  claim every star in 0..3 {
    byte_of(heights + rows * each_star, star) == byte_of(heights, star) + rows
  }
}

proof fn stays_quiet(
  state: State,
  before: State,
  timing: Timing,
  frames: Int,
  last: Buttons,
  seen: Buttons,
) {
  require before.is_settled(timing), frames > 0, state.is_playing(timing)
  require state.follows_quietly(before, timing, frames, last)
  require before.is_silent() or seen < Button.b.bit
  require before.stays_clear(frames + 1, paddle_step(state.get(:paddle_x), seen))
  claim state.is_quiet(timing, seen)

  lines_tell_the_volume(before, timing)
  lines_tell_the_volume(state, timing)
  prove before.rows_fallen(frames) + state.rows_fallen(1) == before.rows_fallen(frames + 1)
  rows_add_to_each_star(before.get(:stars_y), before.rows_fallen(frames))
  prove state.heights_after(1) == before.heights_after(frames + 1)

  prove if before.is_silent() { state.is_silent() }
}

proof fn quiet_frames_add_up(
  after: State,
  state: State,
  before: State,
  timing: Timing,
  frames: Int,
  last: Buttons,
  seen: Buttons,
) {
  require before.is_in_tune(timing), frames > 0
  require state.follows_quietly(before, timing, frames, last)
  require after.follows_quietly(state, timing, 1, seen)
  claim after.follows_quietly(before, timing, frames + 1, seen)

  fading_adds_up(before.note(timing), frames * lines_per_frame, lines_per_frame)
}

proof fn plays_quietly(
  timing: Timing,
  recording: Recording,
  course: Course,
  first: Int,
  start: Int,
  frames: Int,
) {
  spec before = played(timing, recording, first + start)
  spec after = played(timing, recording, first + start + frames)

  require course.is_played(timing, recording, first)
  require frames > 0, before.is_quiet_for(timing, course, start, frames)

  claim first > 0
  claim after.follows_quietly(before, timing, frames, course.seen_in(start + frames - 1))
  claim after.get(:buttons) == course.buttons_in(start + frames - 1)

  decreases frames

  spec last = start + frames - 1
  spec state = played(timing, recording, first + last)
  keeps_to_the_course(timing, recording, course, first, last)
  plays_a_frame(timing, recording, first + last)
  prove state.sees(timing, recording.buttons_at(first + last)) == course.seen_in(last)
  if frames > 1 {
    plays_quietly(timing, recording, course, first, start, frames - 1)
    stays_quiet(state, before, timing, frames - 1, course.seen_in(last - 1), course.seen_in(last))
    quiet_frames_add_up(
      after,
      state,
      before,
      timing,
      frames - 1,
      course.seen_in(last - 1),
      course.seen_in(last),
    )
  }
}

pub proof fn playing_glides(
  timing: Timing,
  recording: Recording,
  course: Course,
  first: Int,
  start: Int,
  frames: Int,
) {
  spec before = played(timing, recording, first + start)
  spec after = played(timing, recording, first + start + frames)

  require course.is_played(timing, recording, first)
  require frames > 0, before.is_quiet_for(timing, course, start, frames)

  claim after.has_glided(before, timing, course, start, frames)

  plays_quietly(timing, recording, course, first, start, frames)
  keeps_to_the_course(timing, recording, course, first, start + frames)
  timer_counts_on(timing, recording, first + start, frames)
  cells_make_words(before)
  cells_make_words(after)
}

proof fn one_state_has_glided(
  a: State,
  b: State,
  before: State,
  timing: Timing,
  course: Course,
  start: Int,
  frames: Int,
) {
  require a.has_glided(before, timing, course, start, frames)
  require b.has_glided(before, timing, course, start, frames)
  claim a == b

  cells_make_words(a)
}

// In quiet frames, only the note changes in the last four words.
pub proof fn faded_is_glided(
  after: State,
  before: State,
  timing: Timing,
  course: Course,
  start: Int,
  frames: Int,
  compared: State,
) {
  require before.is_in_tune(timing),
    after.has_glided(before, timing, course, start, frames),
    compared.has_no_samples()
  claim every word in 2..word_count {
    after.masked(compared).words[word] == before.faded(timing, frames).masked(compared).words[word]
  }

  fades_to_its_word(after, before, timing, frames, compared)
}
