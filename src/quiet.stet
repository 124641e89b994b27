// In a quiet frame the paddle moves and the stars fall, and nothing else happens in the game. The
// state after any number of them can be worked out at once.
part of state

// With a longer streak, the game is still drawing when the video begins.
const longest_quiet_streak = 8

const each_byte: u64 = 0x01_01_01_01_01_01_01_01

// How many frames in a row are quiet, from the one at `start`, which is the next to run.
pub inline fn State.quiet_frames(self, course: Course, start: BlockFrame) -> Size {
  is_settled = @is_on()
    and @get(:stars_hit) == 0
    and @get(:streak) <= longest_quiet_streak
    and @get(:stars_shown_x) == @get(:stars_x)
  if not is_settled { return 0 }

  end = min(@next_landing(course, start), course.frames)
  (if @is_silent() { end } else { course.first_shake(start, end) }) - start
}

// The first frame in which a star is missed, or is drawn over the paddle.
inline fn State.next_landing(self, course: Course, start: BlockFrame) -> Int {
  lowest = max(@star(:stars_y, 0), max(@star(:stars_y, 1), @star(:stars_y, 2)))
  missed = frame_of_miss(lowest, start, @get(:clock))

  // A star that's a row or two higher reaches the paddle two or four frames later.
  var near = stars_from(@get(:stars_y) + 2 * each_star, lowest), hits: u64 = 0
  while near != 0 {
    star = near.trailing_zeros() / 8
    near &= near - 1
    reached = u64.max_value() <<% ((16 * (lowest - @star(:stars_y, star))) & 63)
    hits |= course.hits_before(missed, @star(:stars_x, star)) & reached
  }

  missed - 6 + (hits & frames_from(start, missed) | 1 << 48).trailing_zeros() / 8
}

// When a star is missed, given its height and the clock before the frame `start`.
inline fn frame_of_miss(y: Int, start: Int, clock: Int) -> Int {
  start + 2 * (missed_y - 1 - y) + (clock & 1)
}

// A star is on the paddle's rows for the six frames before it's missed. This has a byte for each,
// from the lowest up, whose top bit says whether it's over the paddle. The other two mean nothing.
inline fn Course.hits_before(self, missed: Int, x: Int) -> u64 {
  // The top bit is set if the star's right pixel is at or past the paddle's left one.
  past = u64.wrap(x + 129) *% each_byte -% @paddles_after(missed - 6)
  past & ~(past -% 9 * each_byte) & (128 * each_byte)
}

// Those of the same bytes that aren't before the frame `start`.
inline fn frames_from(start: Int, missed: Int) -> u64 {
  u64.max_value() <<% (8 * max(start - (missed - 6), 0))
}

// Runs one or more quiet frames, from the one at `start`.
pub inline fn State.glide(
  edit self,
  timing: Timing,
  course: Course,
  start: BlockFrame,
  frames: Int,
) {
  self = @after_quiet_frames(timing, course, start, frames)
  if not @is_silent() {
    @fade(timing, (frames - 1) * lines_per_frame)
    @play_sound(timing, 0, lines_per_frame)
  }
}

// The same for all but the sound. It has no branches, so that vectors can do several at once.
pub inline fn State.after_quiet_frames(
  self,
  timing: Timing,
  course: Course,
  start: BlockFrame,
  frames: Int,
) -> State {
  last = start + frames - 1
  falls = (frames + 1 - (@get(:clock) & 1)) >> 1
  var after = copy self
  after.set(:clock, @get(:clock) + frames)
  after.set(:buttons, course.buttons_in(last))
  after.set(:speed, speed_of(course.seen_in(last)))
  after.set(:paddle_x, course.paddle_after(last))
  after.set(:stars_y, @get(:stars_y) + falls * each_star)
  after.set(:cpu_carry, Int(@get(:streak) == 0))
  after.draw(timing, 0)
  after.run_timer(timing, frames)
  after
}
