// Plays the translated game on two machines as quickly as possible, by comparing their actual bytes
// and skipping the frames in which they can't part.
import ./recording { Buttons, Cursor, Recording }
import ./state { Course, State, are_in_step }
import ./stepping { Setup }

// Two machines that match after some frames of play. A new one is at power-on.
pub data Pair { a: State = State {}, b: State = State {}, frames: Size = 0 }

// Plays a recording from the cursor up to `end`. If a frame would part the machines, this stops
// before it, and returns its buttons.
pub simd fn Pair.play(
  edit self,
  setup: Setup,
  recording: Recording,
  start: Cursor,
  end: Size,
) -> Buttons? {
  (timing_a, timing_b) = (setup.a.timing, setup.b.timing)
  var a = @a, b = @b, cursor = start, course = Course()
  while cursor.frame < end {
    course.lay_out(a, timing_a, recording, edit cursor, end)
    var at = 0
    while at < course.frames {
      if are_in_step(a, timing_a, b, timing_b) {
        var frames = a.quiet_frames(course, at)
        if a.is_silent() and not b.is_silent() { frames = b.quiet_frames(course, at) }
        if frames > 0 {
          a.glide(timing_a, course, at, frames)
          b.glide(timing_b, course, at, frames)
          at += frames
          if at == course.frames { break }
        }
      }

      (@a, @b) = (a, b)
      a.run_frame(timing_a, course.buttons_in(at))
      b.run_frame(timing_b, course.buttons_in(at))
      if not a.matches(b, setup.compared) {
        @frames += at
        return course.buttons_in(at)
      }

      at += 1
    }

    @frames += course.frames
  }

  (@a, @b) = (a, b)
  none
}
