// Terms and lemmas for showing that a History notes what running each frame would lead to.
part of checking

spec fn are_timers(timers: [u16; block_frames], state: State, timing: Timing, frames: Int) -> Bool {
  every frame in 0..block_frames {
    frame >= frames or timers[frame] == timer_model(state.get(:timer_count), timing, frame + 1)
  }
}

spec fn has_paddle_words(
  history: History,
  state: State,
  timing: Timing,
  course: Course,
  frames: Int,
) -> Bool {
  every frame in 0..min(frames, course.frames) {
    history.word(0, frame)
      == course.paddle_word_of(frame, timer_model(state.get(:timer_count), timing, frame + 1))
  }
}

spec fn has_stars_words(history: History, state: State, start: Int, frames: Int) -> Bool {
  every frame in start..start + frames {
    if state.can_fall_for(frame + 1 - start) {
      history.word(1, frame) == state.stars_word_of(frame + 1 - start)
    }
  }
}

spec fn calm_sum_after(state: State, timing: Timing, compared: State, frames: Int) -> u64 {
  calm_sum(state.faded(timing, frames).masked(compared))
}

spec fn has_calm_sums(
  history: History,
  state: State,
  timing: Timing,
  compared: State,
  start: Int,
  frames: Int,
) -> Bool {
  0 <= start and start + frames <= block_frames and every frame in start..start + frames {
    history.roots[frame] == calm_sum_after(state, timing, compared, frame + 1 - start)
  }
}

// Word 0 is as it was, and so is all that was noted before `start`.
spec fn keeps_notes(history: History, noted: History, start: Int) -> Bool {
  every frame in 0..block_frames {
    history.word(0, frame) == noted.word(0, frame)
      and (frame >= start
        or history.word(1, frame) == noted.word(1, frame)
          and history.roots[frame] == noted.roots[frame])
  }
}

// The frames that are done are noted in full, and the rest have word 0 as it would be if they were
// quiet.
spec fn has_notes(
  history: History,
  timing: Timing,
  recording: Recording,
  course: Course,
  first: Int,
  compared: State,
  done: Int,
) -> Bool {
  opaque
  every frame in 0..course.frames {
    after = played(timing, recording, first + frame + 1)
    if frame < done {
      history.has_noted(frame, after, compared)
    } else {
      history.word(0, frame) == course.paddle_word_of(frame, after.timer())
    }
  }
}

proof fn stays_silent(
  tree: TranslationTree,
  state: State,
  timing: Timing,
  heard: Int,
  frames: Int,
) {
  require tree.covers_calm(state.faded(timing, heard))
  require heard == frames or state.note(timing).lines <= heard * lines_per_frame
  claim every frame in heard..frames {
    calm_sum(tree.summed) == calm_sum_after(state, timing, tree.compared, frame + 1)
  } by {
    silence_lasts(state, timing, heard, frame + 1)
  }

  sums_what_it_covers(tree, state.faded(timing, heard))
}

proof fn notes_begin(
  history: History,
  timing: Timing,
  recording: Recording,
  course: Course,
  first: Int,
  compared: State,
) {
  require course.is_played(timing, recording, first)
  require has_paddle_words(history, played(timing, recording, first), timing, course, course.frames)
  claim has_notes(history, timing, recording, course, first, compared, 0)

  prove every frame in 0..course.frames {
    history.word(0, frame)
      == course.paddle_word_of(frame, played(timing, recording, first + frame + 1).timer())
  } by {
    timer_counts_on(timing, recording, first, frame + 1)
  }
}

proof fn quiet_notes_are_right(
  history: History,
  noted: History,
  timing: Timing,
  recording: Recording,
  course: Course,
  first: Int,
  compared: State,
  start: Int,
  frames: Int,
) {
  spec state = played(timing, recording, first + start)

  require course.is_played(timing, recording, first), compared.has_no_samples()
  require frames > 0, state.is_quiet_for(timing, course, start, frames)
  require has_notes(noted, timing, recording, course, first, compared, start),
    keeps_notes(history, noted, start)
  require has_stars_words(history, state, start, frames),
    has_calm_sums(history, state, timing, compared, start, frames)

  claim has_notes(history, timing, recording, course, first, compared, start + frames)

  prove every frame in start..start + frames {
    history.has_noted(frame, played(timing, recording, first + frame + 1), compared)
  } by {
    spec after = played(timing, recording, first + frame + 1)
    playing_glides(timing, recording, course, first, start, frame + 1 - start)
    timer_counts_on(timing, recording, first + start, frame + 1 - start)
    faded_is_glided(after, state, timing, course, start, frame + 1 - start, compared)
    prove history.word(0, frame) == after.words[0]
    prove history.word(1, frame) == after.words[1]
    prove calm_sum(after.masked(compared))
      == calm_sum_after(state, timing, compared, frame + 1 - start)
  }
}

proof fn one_more_note(
  history: History,
  noted: History,
  timing: Timing,
  recording: Recording,
  course: Course,
  first: Int,
  compared: State,
  at: Int,
) {
  require has_notes(noted, timing, recording, course, first, compared, at)
  require history.has_noted(at, played(timing, recording, first + at + 1), compared)
  require every other in 0..block_frames {
    other == at
      or (history.word(0, other) == noted.word(0, other)
        and history.word(1, other) == noted.word(1, other)
        and history.roots[other] == noted.roots[other])
  }

  claim has_notes(history, timing, recording, course, first, compared, at + 1)
}

proof fn notes_add_up(
  history: History,
  timing: Timing,
  recording: Recording,
  course: Course,
  first: Int,
  compared: State,
) {
  spec last = played(timing, recording, first + course.frames)

  require has_notes(history, timing, recording, course, first, compared, course.frames)

  claim every frame in 0..course.frames {
    history.root(frame, compared)
      == checksum(played(timing, recording, first + frame + 1).masked(compared))
  }

  claim if course.frames > 0 { history.has_noted(course.frames - 1, last, compared) }
}

// Both machines have played from the frame `start` to the same frame, with no alarm.
spec fn agree_so_far(
  a: TranslationReplica,
  b: TranslationReplica,
  setup: Setup,
  recording: Recording,
  start: Int,
) -> Bool {
  frame = a.cursor.frame
  start <= frame
    and b.cursor.frame == frame
    and a.is_played(setup.a.timing, recording)
    and b.is_played(setup.b.timing, recording)
    and a.tree.compared == setup.compared
    and b.tree.compared == setup.compared
    and (every frames in start + 1..frame + 1 { sums_agree(setup, recording, frames) })
    and if frame == start {
      a.previous is none and b.previous is none
    } else {
      a.previous == played(setup.a.timing, recording, frame - 1)
        and b.previous == played(setup.b.timing, recording, frame - 1)
    }
}
