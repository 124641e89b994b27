// Plays the translated game on two machines, and compares their checksum trees after each frame.
//
// To use every core, a scout skims ahead, and cuts the recording into legs that can be checked
// side by side. It only proposes where each begins: the leg before has to end at the same bytes.
import parallel
import cpu/simd512
import ./layout { Address }
import ./pair { Pair }
import ./recording { Buttons, Cursor, Recording }
import ./state { Cell, Course, State, are_in_step, block_frames }
import ./stepping { Setup }
import ./timing { Timing, lines_per_frame }
import ./word_tree { History, WordTree, lanes }

// Two machines that have played until an alarm or the end of the recording.
pub data Checked {
  // If there's an alarm, this is the checkpoint before its frame.
  pair: Pair,
  // The machines a frame before that, unless they haven't played one.
  previous: Pair?,
  bytes_summed: Int,
  alarm: Alarm?,
}

pub data Alarm { buttons: Buttons, damage: List<(Address, u8, u8)> }

// Checking a round takes long enough to be worth waking the cores, and its legs are small enough
// to share out evenly.
pub data Pace { leg_frames: Size where it > 0 = 4096, legs_per_round: Size where it > 0 = 24 }

data Leg { from: Pair, start: Cursor, end: Size }

// Its cursor is where the next leg begins.
type Scout { pair: Pair = Pair {}, cursor: Cursor = Cursor(), is_done: Bool = false }

type Job = scouted(Scout, List<Leg>) | checked(Checked)

pub fn check(setup: Setup, recording: Recording, pace: Pace = Pace {}) -> Checked {
  // Starting the other cores takes as long as checking about this much.
  if recording.frames <= pace.legs_per_round * pace.leg_frames / 2 {
    return check_leg(setup, recording, Leg {
      from: Pair {},
      start: Cursor(),
      end: recording.frames,
    })
  }

  var total = Checked { pair: Pair {}, previous: none, bytes_summed: 0, alarm: none }
  var scout = Scout {}, legs = List<Leg>()
  while not (scout.is_done and legs.is_empty()) {
    // The next round is scouted while this one is checked.
    scouts = Int(not scout.is_done)
    jobs = parallel.filled_by(scouts + legs.size, job => {
      if job < scouts {
        scout.next_round(setup, recording, pace)
      } else {
        Job.checked(check_leg(setup, recording, legs[job - scouts]))
      }
    })

    var next = List<Leg>()
    for at, job in take jobs {
      match take job {
        :scouted(further, found) => (scout, next) = (further, found)
        :checked(part) => {
          if legs[at - scouts].from != total.pair { panic("the scout went astray") }
          total = Checked {
            ..part,
            previous: part.previous else total.previous,
            bytes_summed: total.bytes_summed + part.bytes_summed,
          }

          if total.alarm is not none { return total }
        }
      }
    }

    legs = next
  }

  total
}

fn Scout.next_round(take self, setup: Setup, recording: Recording, pace: Pace) -> Job {
  var legs = List<Leg>()
  while not @is_done and legs.size < pace.legs_per_round {
    legs.push(@next_leg(setup, recording, pace.leg_frames))
  }

  :scouted(self, legs)
}

fn Scout.next_leg(edit self, setup: Setup, recording: Recording, frames: Size) -> Leg {
  rest = Leg { from: @pair, start: @cursor, end: recording.frames }
  end = @cursor.frame + frames

  // Machines that have drifted apart in cosmetic bytes take longer to scout than to check.
  if end >= recording.frames
      or not are_in_step(@pair.a, @pair.b, (setup.a.timing, setup.b.timing)) {
    @is_done = true
    return rest
  }

  if @pair.play(setup, recording, edit @cursor, end) is not none {
    @is_done = true
    return Leg { ..rest, end: @pair.frames + 1 }
  }

  Leg { ..rest, end }
}

// One machine, and its place in the recording.
type Replica { state: State, tree: WordTree, cursor: Cursor, previous: State? = none }

fn previous_pair(a: Replica, b: Replica) -> Pair? {
  Pair { a: try a.previous, b: try b.previous, frames: a.cursor.frame - 1 }
}

fn check_leg(setup: Setup, recording: Recording, leg: Leg) -> Checked {
  Leg { from, start, end } = leg
  var a = Replica { state: from.a, tree: WordTree(from.a, setup.compared), cursor: start }
  var b = Replica { state: from.b, tree: WordTree(from.b, setup.compared), cursor: start }
  var course = Course(), in_a = History(), in_b = History()
  while a.cursor.frame < end {
    checkpoint = (a, b)
    a.play_block(setup.a.timing, recording, end, edit course, edit in_a)
    b.play_block(setup.b.timing, recording, end, edit course, edit in_b)
    agreed = in_a.first_differing_root(in_b, course.frames) else continue

    // The machines have run on past the alarm, so they go back, and play up to its frame.
    (a, b) = copy checkpoint
    frame = a.cursor.frame + agreed
    a.play_block(setup.a.timing, recording, frame, edit course, edit in_a)
    b.play_block(setup.b.timing, recording, frame, edit course, edit in_b)
    pair = Pair { a: a.state, b: b.state, frames: frame }
    previous = previous_pair(a, b)

    a.play_block(setup.a.timing, recording, frame + 1, edit course, edit in_a)
    b.play_block(setup.b.timing, recording, frame + 1, edit course, edit in_b)
    alarm = Alarm { buttons: course.buttons_in(0), damage: a.tree.differences(b.tree) }
    return Checked { pair, previous, bytes_summed: a.tree.updates + b.tree.updates, alarm }
  }

  pair = Pair { a: a.state, b: b.state, frames: end }
  previous = previous_pair(a, b)
  Checked { pair, previous, bytes_summed: a.tree.updates + b.tree.updates, alarm: none }
}

// Plays the next block before `end`, and leaves the tree's root after each frame in `history`.
simd fn Replica.play_block(
  edit self,
  timing: Timing,
  recording: Recording,
  end: Size,
  edit course: Course,
  edit history: History,
) {
  simd512.enable()
  course.lay_out(@state, timing, recording, edit @cursor, end)
  note_paddle_words(edit history, @state, timing, course)
  var state = @state, at = 0
  while at < course.frames {
    // The last frame is always run by itself, so that the state before it is known.
    frames = min(state.quiet_frames(course, at), course.frames - 1 - at)
    if frames > 0 {
      // A row may run past the quiet frames. Those that follow are noted again in their turn.
      silence = at + @sum_sound(state, timing, edit history, at, frames)
      for row in 0..frames by lanes {
        for lane in 0..lanes {
          history.note_busy(1, at + row + lane, state.stars_word_after(row + lane + 1))
        }

        for lane in 0..lanes { history.note_calm(silence + row + lane, @tree) }
      }

      state.glide(timing, course, at, frames)
      at += frames
    }

    if at == course.frames - 1 { @previous = state }
    state.run_frame(timing, course.buttons_in(at))
    @tree.catch_up_calm(state)
    history.note(at, state, @tree)
    at += 1
  }

  @state = state
  @tree.catch_up_busy(edit history, course.frames)
}

// Notes word 0 for the whole block, as it is in quiet frames.
inline fn note_paddle_words(edit history: History, state: State, timing: Timing, course: Course) {
  // These are 16 bits each, so by themselves they go four times as many to a vector.
  var timers = [u16(0); block_frames]
  for row in 0..course.frames by 4 * lanes {
    for lane in 0..4 * lanes {
      timers[row + lane] = state.timer_after(timing, row + lane + 1)
    }
  }

  for row in 0..course.frames by lanes {
    for lane in 0..lanes {
      history.note_busy(0, row + lane, course.paddle_word(row + lane, timers[row + lane]))
    }
  }
}

// The sound's is the only calm word that changes in quiet frames. Returns how many it changes in.
inline fn Replica.sum_sound(
  edit self,
  state: State,
  timing: Timing,
  edit history: History,
  start: Int,
  frames: Int,
) -> Int {
  if state.get(:sound_volume) == 0 { return 0 }
  heard = min(frames, state.lines_of_sound(timing).ceil_div(lines_per_frame))
  word = Cell.sound_volume.word
  for frame in 0..heard {
    var later = copy state
    later.fade(timing, (frame + 1) * lines_per_frame)
    @tree.set_calm(word, later.words[word])
    history.note_calm(start + frame, @tree)
  }

  heard
}
