// Plays the translated game on two machines as quickly as possible, by comparing their actual bytes
// and skipping the frames in which they can't part.
import ../interpreter/memory { Memory }
import ../interpreter/stepping { Split, first_and_lasting }
import ../recording { Buttons, Cursor, Recording }
import ../setup { Setup }
import ../timing { Timing }
import ./state { Course, State, are_in_step, played, reachable_size, skim }

// Two machines that match after some frames of play. A new one is at power-on.
pub data Pair { a: State = State {}, b: State = State {}, frames: Size = 0 }

// These are the machines that running each of the recording's frames so far leads to.
pub spec fn Pair.is_played(self, setup: Setup, recording: Recording) -> Bool {
  @frames <= recording.frames
    and @a == played(setup.a.timing, recording, @frames)
    and @b == played(setup.b.timing, recording, @frames)
}

pub spec fn Pair.is_at(self, cursor: Cursor, setup: Setup, recording: Recording) -> Bool {
  @is_played(setup, recording) and cursor.frame == @frames and recording.has_cursor(cursor)
}

// Plays a recording from the cursor up to `end`. If a frame would part the machines, this stops
// before it, and returns its buttons. The cursor may then be further on.
pub simd fn Pair.play(
  edit self,
  setup: Setup,
  recording: Recording,
  edit cursor: Cursor,
  end: Size,
) -> Buttons? {
  timings = (setup.a.timing, setup.b.timing)
  var course = Course()
  while cursor.frame < end {
    course.lay_out(@a, timings.0, recording, edit cursor, end)
    var at = 0
    while at < course.frames {
      if are_in_step(@a, @b, timings) {
        at = skim(edit @a, edit @b, timings, course, at)
        if at == course.frames { break }
      }

      buttons = course.buttons_in(at)
      a = after_frame(@a, timings.0, buttons)
      b = after_frame(@b, timings.1, buttons)
      if not a.matches(b, setup.compared) {
        @frames += at
        return buttons
      }

      (@a, @b, at) = (a, b, at + 1)
    }

    @frames += course.frames
  }

  none
}

fn after_frame(take state: State, timing: Timing, buttons: Buttons) -> State {
  state.run_frame(timing, buttons)
  state
}

// Steps the frame that parts these machines, and returns the split that lasts to its end.
// Only the interpreter can stop between cycles, so it takes over here. This is for the shortener's
// trials, and leaves out the bytes that a State does. A report is stepped from a whole checkpoint.
pub fn Pair.lasting_split(self, setup: Setup, buttons: Buttons) -> Split {
  var a = Memory(reachable_size), b = Memory(reachable_size)
  @a.copy_to(edit a)
  @b.copy_to(edit b)
  (_, lasting) = first_and_lasting(setup, edit a, edit b, buttons)
  lasting
}
