// The buttons and the paddle's position in each frame of a block. The paddle depends on nothing but
// the buttons, so its course can be laid out a run at a time, ahead of the rest of the game.
part of state

// The lines of this many frames can be counted in 16 bits.
pub const block_frames = 512

pub type BlockFrame = Int where 0 <= it <= block_frames

// The paddle comes to rest within this many frames, whatever is held.
const row = 64

// Room for looking a few frames before the block, and as far past it as a star can take to fall.
const front = 8
const back = most_quiet_frames + 8

pub type Course {
  pub readonly frames: BlockFrame = 0,
  // Both are as they are before each frame, so the machine's own come first.
  buttons: [Buttons; front + block_frames + back] = [0; front + block_frames + back],
  paddle: [u8; front + block_frames + back] = [0; front + block_frames + back],
  // How many frames late the game sees the buttons.
  lag: Int where 0 <= it <= 1 = 0,
  has_b: Bool = false,
}

pub fn Course.new() -> Course { Course {} }

// Lays out the next block before `end`, for a machine that's at the cursor, and moves the cursor
// on.
pub inline fn Course.lay_out(
  edit self,
  state: State,
  timing: Timing,
  recording: Recording,
  edit cursor: Cursor,
  end: Size,
) {
  // The paddle has no position until the game's first frame has run.
  @frames = min(end - cursor.frame, if state.is_on() { block_frames } else { 1 })
  lag = Int(is_pad_late(timing))
  var paddle = u8(state.get(:paddle_x)), all_buttons = state.buttons(), at = front + 1
  (@lag, @buttons[front], @paddle[front]) = (lag, state.buttons(), paddle)
  if lag == 1 {
    paddle = steer(paddle, state.buttons()).paddle_x
    @paddle[at] = paddle
  }

  recording.read(edit cursor, cursor.frame + @frames, run => {
    all_buttons |= run.buttons
    end_of_run = at + run.frames
    loop {
      path = paths[64 * Int(run.buttons & 7) + paddle]
      @buttons[at..at + row].fill(run.buttons)
      @paddle[at + lag..at + lag + row].copy_from(path)
      paddle = path[min(end_of_run - at, row) - 1]
      at = min(at + row, end_of_run)
      if at == end_of_run { break }
    }
  })

  @has_b = all_buttons & Button.b.bit != 0
}

// Where the paddle is after each frame, for each choice of left, right and A, and each start.
const paths: List<[u8; row]> = List.filled_by(8 * 64, at => path_from(at % 64, u8(at / 64)))

fn path_from(start: Int, held: Buttons) -> [u8; row] {
  var path = [u8(0); row], x = start
  for edit next in path {
    next = steer_slowly(x, held).paddle_x
    x = next
  }

  path
}

pub inline fn Course.buttons_in(self, frame: Int) -> Buttons { @buttons[front + frame + 1] }

inline fn Course.seen_in(self, frame: Int) -> Buttons { @buttons[front + frame + 1 - @lag] }

// The first frame from `start` in which the game sees B held, or else `end`.
inline fn Course.first_shake(self, start: BlockFrame, end: BlockFrame) -> BlockFrame {
  if not @has_b { return end }
  for frame in start..end {
    if @seen_in(frame) & Button.b.bit != 0 { return frame }
  }

  end
}

inline fn Course.paddle_after(self, frame: Int) -> Int { @paddle[front + frame + 1] }

// The same for eight frames, from the lowest byte up.
inline fn Course.paddles_after(self, frame: Int) -> u64 { @paddle.load_le64(front + frame + 1) }
