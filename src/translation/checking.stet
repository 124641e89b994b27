// Plays the translated game on two machines, and compares their checksum trees after each frame.
//
// To use every core, a scout skims ahead, and cuts the recording into legs that can be checked
// side by side. It only proposes where each begins: the leg before has to end at the same bytes.
part proofs/checking

import parallel
import cpu/simd512
import ../layout { Address }
import ../recording { Buttons, Cursor, Recording }
import ../setup { Setup }
import ../timing { Timing, lines_per_frame }
import ./checksum_tree { History, TranslationTree, calm_sum, checksum, lanes, sums_what_it_covers }
import ./pair { Pair }
import ./state {
  Cell, Course, State, are_in_step, block_frames, faded_is_glided, fades_to_its_word,
  gliding_is_playing, played, plays_a_frame, playing_glides, silence_lasts, timer_counts_on,
  timer_model,
}

// Two machines that have played until an alarm or the end of the recording.
pub data Checked {
  // If there's an alarm, this is the checkpoint before its frame.
  pair: Pair,
  // The machines a frame before that, unless they haven't played one.
  previous: Pair?,
  // Where `pair` is in the recording.
  cursor: Cursor,
  bytes_summed: Int,
  alarm: Alarm?,
}

pub data Alarm { buttons: Buttons, damage: List<(Address, u8, u8)> }

// The two machines' checksums are the same after so many frames of play.
pub spec fn sums_agree(setup: Setup, recording: Recording, frames: Int) -> Bool {
  opaque
  checksum(played(setup.a.timing, recording, frames).masked(setup.compared))
    == checksum(played(setup.b.timing, recording, frames).masked(setup.compared))
}

// This is what comparing the checksums after each frame from `start` would give.
pub spec fn Checked.is_right(self, setup: Setup, recording: Recording, start: Int) -> Bool {
  start <= @pair.frames
    and @pair.is_at(@cursor, setup, recording)
    and (every frames in start + 1..@pair.frames + 1 { sums_agree(setup, recording, frames) })
    and match @previous {
      some(previous) => previous.frames == @pair.frames - 1
        and previous.is_played(setup, recording)
        and @pair.frames > start
      none => @pair.frames == start
    }
    and if @alarm is some(alarm) {
      @pair.frames < recording.frames
        and alarm.buttons == recording.buttons_at(@pair.frames)
        and not sums_agree(setup, recording, @pair.frames + 1)
    }
}

// Checking a round takes long enough to be worth waking the cores, and its legs are small enough
// to share out evenly.
pub data Pace { leg_frames: Size where it > 0 = 4096, legs_per_round: Size where it > 0 = 24 }

data Leg { from: Pair, start: Cursor, end: Size }

// Its cursor is where the next leg begins.
type Scout { pair: Pair = Pair {}, cursor: Cursor = Cursor(), is_done: Bool = false }

type Job = scouted(Scout, List<Leg>) | checked(Checked)

pub fn check(setup: Setup, recording: Recording, pace: Pace = Pace {}) -> Checked {
  claim if setup.is_translated { result.is_right(setup, recording, 0) }

  // Starting the other cores takes as long as checking about this much.
  if recording.frames <= pace.legs_per_round * pace.leg_frames / 2 {
    return check_leg(setup, recording, Leg {
      from: Pair {},
      start: Cursor(),
      end: recording.frames,
    })
  }

  var total = Checked {
    pair: Pair {},
    previous: none,
    cursor: Cursor(),
    bytes_summed: 0,
    alarm: none,
  }

  var scout = Scout {}, legs = List<Leg>()
  while not (scout.is_done and legs.is_empty()) {
    // The next round is scouted while this one is checked.
    scouts = Int(not scout.is_done)
    jobs = parallel.filled_by(scouts + legs.size, job => {
      if job < scouts {
        scout.next_round(setup, recording, pace)
      } else {
        Job.checked(check_leg(setup, recording, legs[job - scouts]))
      }
    })

    prove every at, job in jobs {
      if job is :checked(part) {
        at >= scouts and part.is_right_for(legs[at - scouts], setup, recording)
      }
    }

    var next = List<Leg>()
    for at, job in take jobs {
      invariant if setup.is_translated { total.is_right(setup, recording, 0) }

      match take job {
        :scouted(further, found) => (scout, next) = (further, found)
        :checked(part) => {
          total.add(legs[at - scouts], part)
          if total.alarm is not none { return total }
        }
      }
    }

    legs = next
  }

  total
}

// The scout isn't trusted, so a leg only counts if it began just where the one before it ended.
fn Checked.add(edit self, leg: Leg, take part: Checked) {
  spec before = old self
  claim leg.from == before.pair and leg.start == before.cursor
  claim @pair == part.pair and @cursor == part.cursor and @alarm == part.alarm
  claim @previous == (part.previous else before.previous)

  if leg.from != @pair or leg.start != @cursor { panic("the scout went astray") }
  self = Checked {
    ..part,
    previous: part.previous else @previous,
    bytes_summed: @bytes_summed + part.bytes_summed,
  }
}

fn Scout.next_round(take self, setup: Setup, recording: Recording, pace: Pace) -> Job {
  var legs = List<Leg>()
  while not @is_done and legs.size < pace.legs_per_round {
    legs.push(@next_leg(setup, recording, pace.leg_frames))
  }

  :scouted(self, legs)
}

fn Scout.next_leg(edit self, setup: Setup, recording: Recording, frames: Size) -> Leg {
  rest = Leg { from: @pair, start: @cursor, end: recording.frames }
  end = @cursor.frame + frames

  // Machines that have drifted apart in cosmetic bytes take longer to scout than to check.
  if end >= recording.frames
      or not are_in_step(@pair.a, @pair.b, (setup.a.timing, setup.b.timing)) {
    @is_done = true
    return rest
  }

  if @pair.play(setup, recording, edit @cursor, end) is not none {
    @is_done = true
    return Leg { ..rest, end: @pair.frames + 1 }
  }

  Leg { ..rest, end }
}

// One machine, and its place in the recording.
type TranslationReplica {
  state: State,
  tree: TranslationTree,
  cursor: Cursor,
  previous: State? = none,
}

// The machine has played the recording up to its cursor, and its tree sums the bytes that it has.
spec fn TranslationReplica.is_played(self, timing: Timing, recording: Recording) -> Bool {
  @cursor.frame <= recording.frames
    and recording.has_cursor(@cursor)
    and @state == played(timing, recording, @cursor.frame)
    and @tree.summed == @state.masked(@tree.compared)
    and @tree.compared.has_no_samples()
}

spec fn Checked.is_right_for(self, leg: Leg, setup: Setup, recording: Recording) -> Bool {
  if setup.is_translated and leg.from.is_at(leg.start, setup, recording) {
    @is_right(setup, recording, leg.from.frames)
  }
}

fn check_leg(setup: Setup, recording: Recording, leg: Leg) -> Checked {
  require leg.start.frame <= leg.end <= recording.frames
  claim result.is_right_for(leg, setup, recording)

  spec is_sound = setup.is_translated and leg.from.is_at(leg.start, setup, recording)
  Leg { from, start, end } = leg
  var a = TranslationReplica {
    state: from.a,
    tree: TranslationTree(from.a, setup.compared),
    cursor: start,
  }

  var b = TranslationReplica {
    state: from.b,
    tree: TranslationTree(from.b, setup.compared),
    cursor: start,
  }

  var course = Course(), in_a = History(), in_b = History()
  while a.cursor.frame < end {
    invariant if is_sound {
      course.is_in_range() and agree_so_far(a, b, setup, recording, start.frame)
    }

    checkpoint = (a, b)
    spec first = a.cursor.frame
    a.play_block(setup.a.timing, recording, end, edit course, edit in_a)
    b.play_block(setup.b.timing, recording, end, edit course, edit in_b)
    prove if is_sound {
      every frames in first + 1..a.cursor.frame + 1 {
        sums_agree(setup, recording, frames)
          == (in_a.roots[frames - first - 1] == in_b.roots[frames - first - 1])
      }
    }

    agreed = in_a.first_differing_root(in_b, course.frames) else continue
    prove if is_sound {
      every frames in first + 1..first + agreed + 1 { sums_agree(setup, recording, frames) }
    }

    // The machines have run on past the alarm, so they go back, and play up to its frame.
    (a, b) = copy checkpoint
    frame = a.cursor.frame + agreed
    a.play_block(setup.a.timing, recording, frame, edit course, edit in_a)
    b.play_block(setup.b.timing, recording, frame, edit course, edit in_b)
    prove if is_sound {
      a.cursor.frame == frame and agree_so_far(a, b, setup, recording, start.frame)
    }

    before = checked_so_far(a, b)

    a.play_block(setup.a.timing, recording, frame + 1, edit course, edit in_a)
    b.play_block(setup.b.timing, recording, frame + 1, edit course, edit in_b)
    alarm = Alarm { buttons: course.buttons_in(0), damage: a.tree.differences(b.tree) }
    prove if is_sound { alarm.buttons == recording.buttons_at(frame) }
    return Checked { ..before, bytes_summed: a.tree.updates + b.tree.updates, alarm }
  }

  checked_so_far(a, b)
}

fn checked_so_far(a: TranslationReplica, b: TranslationReplica) -> Checked {
  Checked {
    pair: Pair { a: a.state, b: b.state, frames: a.cursor.frame },
    previous: previous_pair(a, b),
    cursor: a.cursor,
    bytes_summed: a.tree.updates + b.tree.updates,
    alarm: none,
  }
}

fn previous_pair(a: TranslationReplica, b: TranslationReplica) -> Pair? {
  Pair { a: try a.previous, b: try b.previous, frames: a.cursor.frame - 1 }
}

// Plays the next block before `end`, and leaves the tree's root after each frame in `history`.
simd fn TranslationReplica.play_block(
  edit self,
  timing: Timing,
  recording: Recording,
  end: Size,
  edit course: Course,
  edit history: History,
) {
  spec first = (old self).cursor.frame
  spec compared = (old self).tree.compared
  spec is_sound = (old self).is_played(timing, recording)
    and end <= recording.frames
    and (old course).is_in_range()
  claim @tree.compared == compared and @cursor.frame == first + course.frames

  claim if course.frames == 0 { @previous == (old self).previous }
  claim if is_sound {
    @is_played(timing, recording)
      and course.is_played(timing, recording, first)
      and course.frames == min(end - first, if first > 0 { block_frames } else { 1 })
      and (course.frames == 0 or @previous == played(timing, recording, @cursor.frame - 1))
  }

  // Each frame's root is the checksum of the bytes that running every frame in turn leads to.
  claim if is_sound {
    every frame in 0..course.frames {
      history.roots[frame]
        == checksum(played(timing, recording, first + frame + 1).masked(compared))
    }
  }

  simd512.enable()
  proof if is_sound and first > 0 { plays_a_frame(timing, recording, first - 1) }
  course.lay_out(@state, timing, recording, edit @cursor, end)
  prove if is_sound { course.is_played(timing, recording, first) }
  note_paddle_words(edit history, @state, timing, course)
  proof if is_sound {
    notes_begin(history, timing, recording, course, first, compared)
  }

  var state = @state, at = 0
  while at < course.frames {
    invariant 0 <= at <= course.frames and @tree.compared == compared
    invariant if at == 0 {
      @previous == (old self).previous and @tree.summed == (old self).tree.summed
    }

    invariant if is_sound {
      state == played(timing, recording, first + at)
        and @tree.covers_calm(state)
        and has_notes(history, timing, recording, course, first, compared, at)
        and (at == 0
          or at < course.frames
          or @previous == played(timing, recording, first + at - 1))
    }

    // The last frame is always run by itself, so that the state before it is known.
    frames = min(state.quiet_frames(course, at), course.frames - 1 - at)
    if frames > 0 {
      spec (before, noted) = (state, history)
      note_quiet_frames(edit history, edit @tree, state, timing, at, frames)
      state.glide(timing, course, at, frames)
      proof if is_sound {
        gliding_is_playing(state, timing, recording, course, first, at, frames)
        quiet_notes_are_right(
          history, noted, timing, recording, course, first, compared, at, frames,
        )
      }

      at += frames
    }

    spec (noted_so_far, ready) = (history, state)
    if at == course.frames - 1 { @previous = state }
    state.run_frame(timing, course.buttons_in(at))
    proof if is_sound {
      plays_a_frame(timing, recording, first + at)
      prove course.buttons_in(at) == recording.buttons_at(first + at)
      prove state == ready.after_frame(timing, course.buttons_in(at))
    }

    @tree.catch_up_calm(state)
    history.note(at, state, @tree)
    proof if is_sound {
      one_more_note(history, noted_so_far, timing, recording, course, first, compared, at)
    }

    at += 1
  }

  @state = state
  proof if is_sound {
    notes_add_up(history, timing, recording, course, first, compared)
  }

  @tree.catch_up_busy(edit history, course.frames)
}

// Notes word 0 for the whole block, as it is in quiet frames.
inline fn note_paddle_words(edit history: History, state: State, timing: Timing, course: Course) {
  claim has_paddle_words(history, state, timing, course, course.frames)

  // These are 16 bits each, so by themselves they go four times as many to a vector.
  var timers = [u16(0); block_frames]
  for row in 0..course.frames by 4 * lanes {
    for lane in 0..4 * lanes {
      invariant are_timers(timers, state, timing, row + lane)

      timers[row + lane] = state.timer_after(timing, row + lane + 1)
    }
  }

  for row in 0..course.frames by lanes {
    for lane in 0..lanes {
      invariant has_paddle_words(history, state, timing, course, row + lane)

      history.note_busy(0, row + lane, course.paddle_word(row + lane, timers[row + lane]))
    }
  }
}

// Notes the stars' word and the calm sum for the quiet frames from `start`.
inline fn note_quiet_frames(
  edit history: History,
  edit tree: TranslationTree,
  state: State,
  timing: Timing,
  start: Int,
  frames: Int,
) {
  proved require 0 <= start < start + frames <= block_frames
  spec noted = old history
  spec compared = (old tree).compared
  spec is_sound =
    state.is_in_tune(timing) and (old tree).covers_calm(state) and compared.has_no_samples()
  claim tree.compared == compared and keeps_notes(history, noted, start)
  claim has_stars_words(history, state, start, frames)
  claim if is_sound {
    has_calm_sums(history, state, timing, compared, start, frames)
  }

  heard = sum_sound(edit history, edit tree, state, timing, start, frames)

  // A row may run past the quiet frames. Those that follow are noted again in their turn.
  for row in 0..frames by lanes {
    invariant if is_sound {
      has_calm_sums(history, state, timing, compared, start, min(heard + row, frames))
    }

    for lane in 0..lanes {
      invariant has_stars_words(history, state, start, min(row + lane, frames))

      history.note_busy(1, start + row + lane, state.stars_word_after(row + lane + 1))
    }

    for lane in 0..lanes {
      invariant if is_sound {
        has_calm_sums(history, state, timing, compared, start, min(heard + row + lane, frames))
      }

      history.note_calm(start + heard + row + lane, tree)
    }
  }
}

// The sound's is the only calm word that changes in quiet frames. Returns how many it changes in.
inline fn sum_sound(
  edit history: History,
  edit tree: TranslationTree,
  state: State,
  timing: Timing,
  start: Int,
  frames: Int,
) -> Int {
  proved require 0 <= start < start + frames <= block_frames
  spec compared = (old tree).compared
  spec is_sound =
    state.is_in_tune(timing) and (old tree).covers_calm(state) and compared.has_no_samples()
  claim tree.compared == compared and keeps_notes(history, old history, start)
  claim 0 <= result <= frames
  claim if is_sound {
    has_calm_sums(history, state, timing, compared, start, result)
      and every frame in result..frames {
        calm_sum(tree.summed) == calm_sum_after(state, timing, compared, frame + 1)
      }
  }

  proof if is_sound { fades_to_its_word(state, state, timing, 0, compared) }
  if state.get(:sound_volume) == 0 { return 0 }

  heard = min(frames, Size(state.lines_of_sound(timing)).ceil_div(lines_per_frame))
  word = Cell.sound_volume.word
  for frame in 0..heard {
    invariant if is_sound {
      tree.covers_calm(state.faded(timing, frame))
        and has_calm_sums(history, state, timing, compared, start, frame)
    }

    var later = copy state
    later.fade(timing, (frame + 1) * lines_per_frame)
    proof if is_sound { fades_to_its_word(later, state, timing, frame + 1, compared) }
    tree.set_calm(word, later.words[word])
    proof if is_sound { sums_what_it_covers(tree, state.faded(timing, frame + 1)) }
    history.note_calm(start + frame, tree)
  }

  proof if is_sound { stays_silent(tree, state, timing, heard, frames) }
  heard
}
