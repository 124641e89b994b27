// Plays the translated game on two machines, and compares their checksum trees after each frame.
import cpu/simd512
import ./layout { Address }
import ./pair { Pair }
import ./recording { Buttons, Cursor, Recording }
import ./state { Cell, Course, State }
import ./stepping { Setup }
import ./timing { Timing, lines_per_frame }
import ./word_tree { History, WordTree, lanes }

// Two machines that have played until an alarm or the end of the recording.
pub data Checked {
  // If there's an alarm, this is the checkpoint before its frame.
  pair: Pair,
  bytes_summed: Int,
  alarm: Alarm?,
}

pub data Alarm { buttons: Buttons, damage: List<(Address, u8, u8)> }

pub fn check(setup: Setup, recording: Recording) -> Checked {
  check_slice(setup, recording, Pair {}, Cursor(), recording.frames)
}

// One machine, and its place in the recording.
type Replica { state: State, tree: WordTree, cursor: Cursor }

// Checks the frames from `start`, where the machines are `from`, up to `end`.
fn check_slice(
  setup: Setup,
  recording: Recording,
  from: Pair,
  start: Cursor,
  end: Size,
) -> Checked {
  var a = Replica { state: from.a, tree: WordTree(from.a, setup.compared), cursor: start }
  var b = Replica { state: from.b, tree: WordTree(from.b, setup.compared), cursor: start }
  var course = Course(), in_a = History(), in_b = History()
  while a.cursor.frame < end {
    checkpoint = (a, b)
    a.play_block(setup.a.timing, recording, end, edit course, edit in_a)
    b.play_block(setup.b.timing, recording, end, edit course, edit in_b)
    agreed = in_a.first_differing_root(in_b, course.frames) else continue

    // The machines have run on past the alarm, so they go back, and play up to its frame.
    (a, b) = copy checkpoint
    frame = a.cursor.frame + agreed
    a.play_block(setup.a.timing, recording, frame, edit course, edit in_a)
    b.play_block(setup.b.timing, recording, frame, edit course, edit in_b)
    pair = Pair { a: a.state, b: b.state, frames: frame }

    a.play_block(setup.a.timing, recording, frame + 1, edit course, edit in_a)
    b.play_block(setup.b.timing, recording, frame + 1, edit course, edit in_b)
    alarm = Alarm { buttons: course.buttons_in(0), damage: a.tree.differences(b.tree) }
    return Checked { pair, bytes_summed: a.tree.updates + b.tree.updates, alarm }
  }

  pair = Pair { a: a.state, b: b.state, frames: end }
  Checked { pair, bytes_summed: a.tree.updates + b.tree.updates, alarm: none }
}

// Plays the next block before `end`, and leaves the tree's root after each frame in `history`.
simd fn Replica.play_block(
  edit self,
  timing: Timing,
  recording: Recording,
  end: Size,
  edit course: Course,
  edit history: History,
) {
  simd512.enable()
  course.lay_out(@state, timing, recording, edit @cursor, end)
  var state = @state, at = 0
  while at < course.frames {
    frames = state.quiet_frames(course, at)
    if frames > 0 {
      for row in 0..frames by lanes {
        for lane in 0..lanes {
          history.note(
            at + row + lane,
            state.after_quiet_frames(timing, course, at, row + lane + 1),
            @tree,
          )
        }
      }

      if state.get(:sound_volume) > 0 { @sum_sound(state, timing, edit history, at, frames) }
      state.glide(timing, course, at, frames)
      at += frames
      if at == course.frames { break }
    }

    state.run_frame(timing, course.buttons_in(at))
    @tree.catch_up_calm(state)
    history.note(at, state, @tree)
    at += 1
  }

  @state = state
  @tree.catch_up_busy(edit history, course.frames)
}

// The sound's is the only calm word that changes in quiet frames.
inline fn Replica.sum_sound(
  edit self,
  state: State,
  timing: Timing,
  edit history: History,
  start: Int,
  frames: Int,
) {
  word = Cell.sound_volume.word
  var sound = copy state
  for frame in start..start + frames {
    if sound.get(:sound_volume) > 0 {
      sound.fade(timing, lines_per_frame)
      @tree.set_calm(word, sound.words[word])
    }

    history.note_calm(frame, @tree)
  }
}
