// In a quiet frame the paddle moves and the stars fall, and nothing else happens in the game. The
// state after any number of them can be worked out at once.
part of state

// With a longer streak, the game is still drawing when the video begins.
const longest_quiet_streak = 8

const each_byte: u64 = 0x01_01_01_01_01_01_01_01

// How many frames in a row are quiet, from the one at `start`, which is the next to run.
pub inline fn State.quiet_frames(self, course: Course, start: BlockFrame) -> Size {
  is_settled = @is_on()
    and @get(:stars_hit) == 0
    and @get(:streak) <= longest_quiet_streak
    and @get(:stars_shown_x) == @get(:stars_x)
  if not is_settled { return 0 }

  var end = min(@next_landing(course, start), course.frames)
  if course.has_b and not @is_silent() {
    for frame in start..end {
      if course.seen_in(frame) & Button.b.bit != 0 { return frame - start }
    }
  }

  end - start
}

// The first frame in which a star is missed, or is drawn over the paddle.
inline fn State.next_landing(self, course: Course, start: BlockFrame) -> Int {
  lowest = max(@star(:stars_y, 0), max(@star(:stars_y, 1), @star(:stars_y, 2)))
  missed = start + 2 * (missed_y - lowest - 1) + (@get(:clock) & 1)

  // The lowest star is on the paddle's rows for the six frames before that, and any that's a row or
  // two higher for the last four or two. Each has a byte here.
  first = missed - 6
  paddles = course.paddles_after(first)
  var near = stars_from(@get(:stars_y) + 2 * each_star, lowest), hits: u64 = 0
  while near != 0 {
    star = near.trailing_zeros() / 8
    near &= near - 1

    // The top bit of each byte says whether the star's right pixel is at or past the paddle's left.
    past = (u64(@star(:stars_x, star) + 129) * each_byte) - paddles
    is_over = past & ~(past - 9 * each_byte) & (128 * each_byte)
    hits |= is_over & (u64.max_value() <<% (16 * (lowest - @star(:stars_y, star))))
  }

  to_come = u64.max_value() <<% (8 * max(start - first, 0))
  if hits & to_come == 0 { return missed }
  min(first + (hits & to_come).trailing_zeros() / 8, missed)
}

// Runs one or more quiet frames, from the one at `start`.
pub inline fn State.glide(
  edit self,
  timing: Timing,
  course: Course,
  start: BlockFrame,
  frames: Int,
) {
  self = @after_quiet_frames(timing, course, start, frames)
  if not @is_silent() {
    @fade(timing, (frames - 1) * lines_per_frame)
    @play_sound(timing, 0, lines_per_frame)
  }
}

// The same for all but the sound. It has no branches, so that vectors can do several at once.
pub inline fn State.after_quiet_frames(
  self,
  timing: Timing,
  course: Course,
  start: BlockFrame,
  frames: Int,
) -> State {
  last = start + frames - 1
  falls = (frames + 1 - (@get(:clock) & 1)) >> 1
  var after = copy self
  after.set(:clock, @get(:clock) + frames)
  after.set(:buttons, course.buttons_in(last))
  after.set(:speed, speed_of(course.seen_in(last)))
  after.set(:paddle_x, course.paddle_after(last))
  after.set(:stars_y, @get(:stars_y) + falls * each_star)
  after.set(:cpu_carry, Int(@get(:streak) == 0))
  after.draw(timing, 0)
  after.run_timer(timing, frames)
  after
}

// Whether two machines' quiet frames are the same frames, and do the same to all but the samples.
pub inline fn are_in_step(a: State, timing_a: Timing, b: State, timing_b: Timing) -> Bool {
  a.matches(b, all_but_samples)
    and is_pad_late(timing_a) == is_pad_late(timing_b)
    and timing_a.get(:timer_rest_lines) == timing_b.get(:timer_rest_lines)
    and (a.get(:sound_volume) == 0
      or timing_a.get(:sound_fade_lines) == timing_b.get(:sound_fade_lines))
}

const all_but_samples = State.of(address => {
  if address == Cell.shake_sample.address or address == Cell.meter_sample.address { 0 } else { 255 }
})
