// The buttons and the paddle's position in each frame of a block. The paddle depends on nothing but
// the buttons, so its course can be laid out a run at a time, ahead of the rest of the game.
part of state

// The lines of this many frames can be counted in 16 bits.
pub const block_frames = 512

pub type BlockFrame = Int where 0 <= it <= block_frames

// The paddle comes to rest within this many frames, whatever is held.
const row = 64

// Room for looking a few frames before the block, and as far past it as a star can take to fall.
const front = 8
const back = most_quiet_frames + 8

pub type Course {
  pub readonly frames: BlockFrame = 0,
  // Both are as they are before each frame, so the machine's own come first.
  buttons: [Buttons; front + block_frames + back] = [0; front + block_frames + back],
  paddle: [u8; front + block_frames + back] = [0; front + block_frames + back],
  // How many frames late the game sees the buttons.
  lag: Int where 0 <= it <= 1 = 0,
  has_b: Bool = false,
}

pub fn Course.new() -> Course { Course {} }

// The course has the recording's buttons from its frame `first`, and the paddle moves by them.
pub spec fn Course.follows(self, timing: Timing, recording: Recording, first: Int) -> Bool {
  @lag == Int(is_pad_late(timing))
    and @is_in_range()
    and (every frame in 0..@frames {
      @buttons[front + frame + 1] == recording.buttons_at(first + frame)
    })
    and is_steered(@paddle, @buttons, @lag, front + 1 + @frames)
    and @knows_of_b()
}

pub spec fn Course.knows_of_b(self) -> Bool { @has_b or has_no_b(@buttons, front + 1 + @frames) }

pub spec fn Course.is_in_range(self) -> Bool {
  every x in @paddle { x <= rightmost_paddle }
}

// The state has the paddle and the buttons that the course has before this frame.
pub spec fn Course.passes(self, state: State, frame: Int) -> Bool {
  0 <= frame <= block_frames
    and state.get(:paddle_x) == @paddle[front + frame]
    and state.buttons() == @buttons[front + frame]
}

// Lays out the next block before `end`, for a machine that's at the cursor, and moves the cursor
// on.
pub inline fn Course.lay_out(
  edit self,
  state: State,
  timing: Timing,
  recording: Recording,
  edit cursor: Cursor,
  end: Size,
) {
  spec first = (old cursor).frame
  spec is_sound = (old self).is_in_range()
    and state.get(:paddle_x) <= rightmost_paddle
    and recording.has_cursor(old cursor)
  claim @frames == min(end - first, if state.is_on() { block_frames } else { 1 })
  claim cursor.frame == first + @frames
  claim if is_sound {
    recording.has_cursor(cursor) and @follows(timing, recording, first) and @passes(state, 0)
  }

  // The paddle has no position until the game's first frame has run.
  @frames = min(end - cursor.frame, if state.is_on() { block_frames } else { 1 })
  lag = Int(is_pad_late(timing))
  var paddle = u8(state.get(:paddle_x)), all_buttons = state.buttons(), at = front + 1
  (@lag, @buttons[front], @paddle[front]) = (lag, state.buttons(), paddle)
  if lag == 1 {
    paddle = steer(paddle, state.buttons()).paddle_x
    @paddle[at] = paddle
  }

  stop = cursor.frame + @frames
  while cursor.frame < stop {
    invariant cursor.frame <= stop and at == front + 1 + cursor.frame - first
    invariant if is_sound {
      recording.has_cursor(cursor) and @has_laid(state, recording, first, at, paddle, all_buttons)
    }

    run = recording.next_run(edit cursor, stop)
    all_buttons |= run.buttons
    end_of_run = at + run.frames
    loop {
      invariant front < at <= end_of_run
      invariant if is_sound {
        @has_laid(state, recording, first, at, paddle, all_buttons) and every i in at..end_of_run {
          recording.buttons_at(first + i - front - 1) == run.buttons
        }
      }

      path = paths.all[64 * Int(run.buttons & 7) + paddle]
      @buttons[at..at + row].fill(run.buttons)
      @paddle[at + lag..at + lag + row].copy_from(path)
      proof if is_sound { path_steers(paddle, run.buttons) }
      prove if is_sound { is_steered(@paddle, @buttons, lag, at + lag + row) }
      paddle = path[min(end_of_run - at, row) - 1]
      at = min(at + row, end_of_run)
      if at == end_of_run { break }
    }
  }

  @has_b = all_buttons & Button.b.bit != 0
}

// Where the paddle is after each frame, for each choice of left, right and A, and each start.
type Paths { all: List<[u8; row]> }
  claim @all.size == 8 * 64
  claim every at, path in @all {
    at % 64 > rightmost_paddle or is_path(path, at % 64, u8(at / 64))
  }

fn Paths.new() -> Paths {
  Paths { all: List.filled_by(8 * 64, at => path_from(at % 64, u8(at / 64))) }
}

const paths = Paths()

fn path_from(start: Int, held: Buttons) -> [u8; row] {
  claim if 0 <= start <= rightmost_paddle { is_path(result, start, held) }

  var path = [u8(0); row], x = start
  for at, edit next in path {
    invariant if 0 <= start <= rightmost_paddle {
      x == (if at == 0 { start } else { path[at - 1] }) and every i in 0..at {
        path[i] <= rightmost_paddle
          and path[i] == paddle_step(if i == 0 { start } else { path[i - 1] }, held)
      }
    }

    proof if 0 <= start <= rightmost_paddle { steps_by_the_rule(x, held) }
    next = steer_slowly(x, held).paddle_x
    x = next
  }

  path
}

pub inline fn Course.buttons_in(self, frame: Int) -> Buttons { @buttons[front + frame + 1] }

inline fn Course.seen_in(self, frame: Int) -> Buttons { @buttons[front + frame + 1 - @lag] }

// The first frame from `start` in which the game sees B held, or else `end`.
inline fn Course.first_shake(self, start: BlockFrame, end: BlockFrame) -> BlockFrame {
  claim if start <= end { start <= result <= end }
  claim if @knows_of_b() and end <= @frames {
    every frame in start..result { @seen_in(frame) < Button.b.bit }
  }

  if not @has_b { return end }
  for frame in start..end {
    if @seen_in(frame) & Button.b.bit != 0 { return frame }
  }

  end
}

inline fn Course.paddle_after(self, frame: Int) -> Int { @paddle[front + frame + 1] }

// The same for eight frames, from the lowest byte up.
inline fn Course.paddles_after(self, frame: Int) -> u64 { @paddle.load_le64(front + frame + 1) }
