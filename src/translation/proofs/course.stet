// Terms and lemmas for laying out a course.
part of state

// Up to this index, each position of the paddle is a step on from the one before.
spec fn is_steered(paddle: [u8], buttons: [Buttons], lag: Int, end: Int) -> Bool {
  0 <= lag <= 1
    and end <= paddle.size
    and end <= buttons.size
    and every at in front + 1..end { paddle[at] == paddle_step(paddle[at - 1], buttons[at - lag]) }
}

spec fn has_no_b(buttons: [Buttons], end: Int) -> Bool {
  end <= buttons.size and every at in front..end { buttons[at] < Button.b.bit }
}

// The course is laid out up to this index, which leaves the paddle here, and these buttons used.
spec fn Course.has_laid(
  self,
  state: State,
  recording: Recording,
  first: Int,
  end: Int,
  paddle: u8,
  used: Buttons,
) -> Bool {
  front < end <= front + 1 + block_frames
    and @is_in_range()
    and @passes(state, 0)
    and (every at in front + 1..end {
      @buttons[at] == recording.buttons_at(first + at - front - 1)
    })
    and is_steered(@paddle, @buttons, @lag, end + @lag)
    and paddle == @paddle[end + @lag - 1]
    and (used >= Button.b.bit or has_no_b(@buttons, end))
}

// The paddle takes this path from the start, if these buttons are held.
spec fn is_path(path: [u8], start: Int, held: Buttons) -> Bool {
  path.size == row
    and (every x in path { x <= rightmost_paddle })
    and path[0] == paddle_step(start, held)
    and every at in 1..row { path[at] == paddle_step(path[at - 1], held) }
}

proof fn path_steers(start: u8, held: Buttons) {
  require start <= rightmost_paddle
  claim is_path(paths.all[64 * Int(held & 7) + start], start, held)

  prove every x in 0..=rightmost_paddle { paddle_step(x, held) == paddle_step(x, held & 7) } by {
    b_does_not_steer(x, held)
  }
}

proof fn b_does_not_steer(x: Int, held: Buttons) {
  require 0 <= x <= rightmost_paddle
  claim paddle_step(x, held) == paddle_step(x, held & 7)

  steps_by_the_rule(x, held)
  steps_by_the_rule(x, held & 7)
}

proof fn steps_by_the_rule(x: Int, held: Buttons) {
  require 0 <= x <= rightmost_paddle
  claim paddle_step(x, held) == steer_slowly(x, held).paddle_x
  claim paddle_step(x, held) <= rightmost_paddle
}
