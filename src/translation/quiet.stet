// In a quiet frame the paddle moves and the stars fall, and nothing else happens in the game. The
// state after any number of them can be worked out at once.
part of state

// With a longer streak, the game is still drawing when the video begins.
const longest_quiet_streak = 8

// No star takes longer to fall.
pub const most_quiet_frames = 2 * missed_y

const each_byte: u64 = 0x01_01_01_01_01_01_01_01

// The next frame is quiet, if the game sees these buttons in it.
pub spec fn State.is_quiet(self, timing: Timing, seen: Buttons) -> Bool {
  @is_settled(timing)
    and (@is_silent() or seen & Button.b.bit == 0)
    and @stays_clear(1, paddle_step(@get(:paddle_x), seen))
}

spec fn State.is_settled(self, timing: Timing) -> Bool {
  @is_playing(timing)
    and @get(:stars_hit) == 0
    and @get(:streak) <= longest_quiet_streak
    and @get(:stars_shown_x) == @get(:stars_x)
}

// After falling for some frames, no star has been missed, or touches a paddle that's here.
spec fn State.stays_clear(self, frames: Int, paddle_x: Int) -> Bool {
  @can_fall_for(frames) and not any_touch(@get(:stars_x), @heights_after(frames), paddle_x)
}

pub spec fn State.can_fall_for(self, frames: Int) -> Bool {
  every star in 0..3 {
    byte_of(@get(:stars_y), star) + @rows_fallen(frames) < missed_y
  }
}

spec fn State.rows_fallen(self, frames: Int) -> Int { (frames + 1 - @get(:clock) % 2) / 2 }

spec fn State.heights_after(self, frames: Int) -> Int {
  @get(:stars_y) + @rows_fallen(frames) * each_star
}

spec fn any_touch(xs: Int, ys: Int, paddle_x: Int) -> Bool {
  touches(byte_of(xs, 0), byte_of(ys, 0), paddle_x)
    or touches(byte_of(xs, 1), byte_of(ys, 1), paddle_x)
    or touches(byte_of(xs, 2), byte_of(ys, 2), paddle_x)
}

spec fn touches(x: Int, y: Int, paddle_x: Int) -> Bool { y >= touching_y and is_over(x, paddle_x) }

spec fn is_over(x: Int, paddle_x: Int) -> Bool { paddle_x <= x + 1 <= paddle_x + 8 }

// What one or more quiet frames do, given the buttons that the game saw in the last of them. It
// leaves open the paddle's position, the pad and the timer.
pub spec fn State.follows_quietly(
  self,
  before: State,
  timing: Timing,
  frames: Int,
  seen: Buttons,
) -> Bool {
  @keeps_all_but(before, quiet_cells())
    and @is_drawn()
    and @get(:speed) == speed_of(seen)
    and @get(:stars_y) == before.heights_after(frames)
    and @get(:cpu_carry) == Int(before.get(:streak) == 0)
    and @get(:clock) == (before.get(:clock) + frames) % 256
    and @has_faded(before, timing, frames)
}

// The cells that may change in a quiet frame.
spec fn quiet_cells() -> [Cell] {
  [
    :paddle_x,
    :paddle_shown_x,
    :cpu_a,
    :cpu_zero,
    :speed,
    :buttons,
    :timer_count,
    :timer_overflowed,
    :stars_y,
    :stars_shown_y,
    :cpu_carry,
    :clock,
    :sound_volume,
    :sound_phase,
    :sound_fade,
    :shake_sample,
    :meter_sample,
  ]
}

// How many frames in a row are quiet, from the one at `start`, which is the next to run.
pub inline fn State.quiet_frames(self, course: Course, start: BlockFrame) -> Size {
  claim every timing: Timing {
    if @is_playable(timing) and course.is_in_range() and course.knows_of_b() and result > 0 {
      @is_quiet_for(timing, course, start, result)
    }
  }

  is_settled = @is_on()
    and @get(:stars_hit) == 0
    and @get(:streak) <= longest_quiet_streak
    and @get(:stars_shown_x) == @get(:stars_x)
  if not is_settled { return 0 }

  end = min(@next_landing(course, start), course.frames)
  (if @is_silent() { end } else { course.first_shake(start, end) }) - start
}

// So many frames from the one at `start` are quiet, if the paddle follows the course.
pub spec fn State.is_quiet_for(
  self,
  timing: Timing,
  course: Course,
  start: Int,
  frames: Int,
) -> Bool {
  0 <= start <= start + frames <= course.frames
    and frames <= most_quiet_frames
    and @is_settled(timing)
    and every frame in start..start + frames {
      (@is_silent() or course.seen_in(frame) < Button.b.bit)
        and @stays_clear(frame + 1 - start, course.paddle_after(frame))
    }
}

// The first frame in which a star is missed, or is drawn over the paddle.
inline fn State.next_landing(self, course: Course, start: BlockFrame) -> Int {
  spec is_sound = @has_stars_in_the_sky() and course.is_in_range()
  claim if is_sound {
    start <= result < start + most_quiet_frames and every frame in start..result {
      @stays_clear(frame + 1 - start, course.paddle_after(frame))
    }
  }

  lowest = max(@star(:stars_y, 0), max(@star(:stars_y, 1), @star(:stars_y, 2)))
  missed = frame_of_miss(lowest, start, @get(:clock))

  // A star that's a row or two higher reaches the paddle two or four frames later.
  var near = stars_from(@get(:stars_y) + 2 * each_star, lowest), hits: u64 = 0
  while near != 0 {
    invariant if is_sound {
      are_below(near, 2) and every star in 0..3 {
        if byte_of(near, star) == 1 {
          lowest - 2 <= byte_of(@get(:stars_y), star)
        } else {
          @is_noted(hits, star, course, lowest, missed)
        }
      }
    }

    spec earlier = hits
    star = near.trailing_zeros() / 8
    proof if is_sound { takes_the_lowest_star(near) }
    near &= near - 1
    reached = u64.max_value() <<% (16 * (lowest - @star(:stars_y, star)))
    hits |= course.hits_before(missed, @star(:stars_x, star)) & reached
    proof if is_sound {
      adds_hits(
        earlier,
        course.hits_before(missed, @star(:stars_x, star)),
        lowest - @star(:stars_y, star),
      )
    }
  }

  proof if is_sound { finds_the_first_hit(hits, max(start - (missed - 6), 0)) }
  landing = missed - 6 + (hits & frames_from(start, missed) | 1 << 48).trailing_zeros() / 8

  proof if is_sound {
    prove every frame in start..landing {
      @stays_clear(frame + 1 - start, course.paddle_after(frame))
    } by {
      is_clear_without_a_hit(self, course, start, frame, hits, lowest, missed)
    }
  }

  landing
}

// When a star is missed, given its height and the clock before the frame `start`.
inline fn frame_of_miss(y: Int, start: Int, clock: Int) -> Int {
  start + 2 * (missed_y - 1 - y) + (clock & 1)
}

// A star is on the paddle's rows for the six frames before it's missed. This has a byte for each,
// from the lowest up, whose top bit says whether it's over the paddle. The other two mean nothing.
inline fn Course.hits_before(self, missed: Int, x: Int) -> u64 {
  claim if @is_in_range() and 0 <= x < 64 {
    every at in 0..6 {
      is_hit(result, at) == is_over(x, @paddle_after(missed - 6 + at))
    }
  }

  // The top bit is set if the star's right pixel is at or past the paddle's left one.
  past = (u64(x) + 129) * each_byte - @paddles_after(missed - 6)
  proof if @is_in_range() and 0 <= x < 64 {
    loads_each_byte(@paddle, front + missed - 5)
    compares_each_byte(@paddles_after(missed - 6), x)
  }

  past & ~(past - 9 * each_byte) & (128 * each_byte)
}

// Those of the same bytes that aren't before the frame `start`.
inline fn frames_from(start: Int, missed: Int) -> u64 {
  u64.max_value() <<% (8 * max(start - (missed - 6), 0))
}

// Runs one or more quiet frames, from the one at `start`.
pub inline fn State.glide(
  edit self,
  timing: Timing,
  course: Course,
  start: BlockFrame,
  frames: Int,
) {
  spec before = old self
  claim if frames > 0
      and before.is_quiet_for(timing, course, start, frames)
      and course.is_in_range() {
    @has_glided(before, timing, course, start, frames)
  }

  @words[0] = course.paddle_word(start + frames - 1, @timer_after(timing, frames))
  @words[1] = @stars_word_after(frames)
  spec moved = self
  prove @has_the_sound_of(before)
  if not @is_silent() {
    @fade(timing, (frames - 1) * lines_per_frame)
    @play_sound(timing, 0, lines_per_frame)
  }

  proof {
    only_the_sound_differs(self, moved)
    if frames > 0 and before.is_in_tune(timing) {
      lines_tell_the_volume(before, timing)
      fading_adds_up(before.note(timing), (frames - 1) * lines_per_frame, lines_per_frame)
    }
  }
}

// This is the state that gliding works out.
pub spec fn State.has_glided(
  self,
  before: State,
  timing: Timing,
  course: Course,
  start: Int,
  frames: Int,
) -> Bool {
  0 <= start < start + frames <= block_frames
    and @words[0] == course.paddle_word_of(
      start + frames - 1,
      timer_model(before.get(:timer_count), timing, frames),
    )
    and @words[1] == before.stars_word_of(frames)
    and @words[2] == before.words[2]
    and @words[4] == before.words[4]
    and @words[5] == before.words[5]
    and @spare_bits() == before.spare_bits()
    and @has_faded(before, timing, frames)
}

spec fn State.has_faded(self, before: State, timing: Timing, frames: Int) -> Bool {
  @is_in_tune(timing)
    and @note(timing) == before.note(timing).after(frames * lines_per_frame)
    and @has_samples_of(before.note(timing).after((frames - 1) * lines_per_frame), timing)
}

// Word 0 after a frame, whatever the stars do, unless the game is still drawing when the video
// begins. It has no branches, so that vectors can work out several at once.
pub inline fn Course.paddle_word(self, frame: Int, timer: u16) -> u64 {
  claim if 0 <= frame < block_frames { result == @paddle_word_of(frame, timer) }

  x = u64(@paddle_after(frame))
  (x | x << 8 | x << 16)
    | (if x == 0 { Cell.cpu_zero.holding(1) } else { 0 })
    | Cell.speed.holding(speed_of(@seen_in(frame)))
    | Cell.buttons.holding(@buttons_in(frame))
    | u64(timer) << (8 * Cell.timer_count.offset)
}

// Word 1 after one or more quiet frames.
pub inline fn State.stars_word_after(self, frames: Int) -> u64 {
  claim if frames > 0 and @can_fall_for(frames) { result == @stars_word_of(frames) }

  proof if frames > 0 and @can_fall_for(frames) {
    adds_the_falls(@get(:stars_y), @get(:clock), Int(@get(:streak) == 0), frames)
  }

  y = @get(:stars_y)
  began = Cell.stars_y.holding(y) | Cell.stars_shown_y.holding(y) | Cell.clock.holding(@get(:clock))
  (began | Cell.cpu_carry.holding(Int(@get(:streak) == 0)))
    +% falls.by_parity[@get(:clock) & 1][frames]
}

// What some frames add to word 1, after an even clock and after an odd one. Stars fall on odd ones.
type Falls { by_parity: List<[u64; most_quiet_frames + 1]> }
  claim @by_parity.size == 2
  claim every parity, added in @by_parity { are_falls(added, parity, added.size) }

fn Falls.new() -> Falls {
  Falls { by_parity: List.filled_by(2, parity => falls_after(parity)) }
}

const falls = Falls()

fn falls_after(parity: Int) -> [u64; most_quiet_frames + 1] {
  require 0 <= parity <= 1
  claim are_falls(result, parity, result.size)

  var added = [u64(0); most_quiet_frames + 1]
  for frames, edit word in added {
    rows = (frames + 1 - parity) / 2 * each_star
    word =
      Cell.stars_y.holding(rows) | Cell.stars_shown_y.holding(rows) | Cell.clock.holding(frames)
  }

  added
}
