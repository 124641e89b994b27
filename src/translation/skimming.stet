// Plays two machines as one, from each landing of a star straight to the next.
//
// The paddle's course is known, so a star's landing can be worked out as soon as the star appears.
// A landing's cycles are counted at both timings, and skimming stops short of any frame in which
// they might make a difference.
part of state

// Whether the machines do the same, in all but the samples, for as long as no star lands.
pub inline fn are_in_step(a: State, b: State, timings: (Timing, Timing)) -> Bool {
  a.matches(b, all_but_samples)
    and is_pad_late(timings.0) == is_pad_late(timings.1)
    and timings.0.get(:timer_rest_lines) == timings.1.get(:timer_rest_lines)
    and (a.get(:sound_volume) == 0 or fade_alike(timings))
}

const all_but_samples = State.of(address => {
  if address == Cell.shake_sample.address or address == Cell.meter_sample.address { 0 } else { 255 }
})

inline fn fade_alike(timings: (Timing, Timing)) -> Bool {
  timings.0.get(:sound_fade_lines) == timings.1.get(:sound_fade_lines)
}

// Runs two machines that are in step from the frame `start`, and returns the first that it hasn't
// run. That's the end of the course, or a frame that has to be run on each of them.
pub inline fn skim(
  edit a: State,
  edit b: State,
  timings: (Timing, Timing),
  course: Course,
  start: BlockFrame,
) -> BlockFrame {
  is_settled = a.is_on() and a.get(:streak) <= longest_quiet_streak
  if not is_settled { return start }

  var end = course.frames
  if not (a.is_silent() and b.is_silent()) { end = course.first_shake(start, end) }
  while end > start {
    var sky = Sky(a, course, start)
    stop = sky.play(timings, course, end)

    // It may have stopped halfway through a frame, so it starts again with a nearer end.
    if stop < end {
      end = stop
      continue
    }

    after = sky.state_at(timings.0, course, end)
    (a, b) = (after, after)
    if not after.is_silent() {
      a.play_sound(timings.0, 0, lines_per_frame)
      b.play_sound(timings.1, 0, lines_per_frame)
    }

    return end
  }

  start
}

// A star, and how it will land. Sorting by `bits` puts landings in the game's order. From the top,
// they're its frame, its turn, whether it's a catch, the frames left before a miss, and the x.
type Landing { bits: Int }

inline fn Landing.new(frame: Int, star: Int, is_catch: Bool, missed: Int, x: Int) -> Landing {
  Landing { bits: frame << 16 | (2 - star) << 12 | Int(is_catch) << 11 | (missed - frame) << 8 | x }
}

inline fn Landing.frame(self) -> Int { @bits >> 16 }
inline fn Landing.turn(self) -> Int { (@bits >> 12) & 3 }
inline fn Landing.is_catch(self) -> Bool { (@bits >> 11) & 1 != 0 }
inline fn Landing.missed(self) -> Int { @frame() + ((@bits >> 8) & 7) }
inline fn Landing.x(self) -> Int { @bits & 63 }

// The game catches a star in the frame after one in which it's drawn over the paddle.
inline fn Landing.of(star: Int, x: Int, missed: Int, hits: u64) -> Landing {
  first_hit = (hits | 1 << 47).trailing_zeros() / 8
  Landing(missed - 5 + first_hit, star, hits & 0xffff_ffff_ffff != 0, missed, x)
}

inline fn in_order(one: Landing, other: Landing) -> (Landing, Landing) {
  (Landing { bits: min(one.bits, other.bits) }, Landing { bits: max(one.bits, other.bits) })
}

// What changes when a star lands. All the rest can be worked out from where the skimming began.
type Sky {
  began: State,
  start: BlockFrame,
  next: Landing,
  second: Landing,
  third: Landing,
  seed: u8,
  streak: u8,
  score: u16,
  // Only its sound is kept up, as far as this many lines from the start of the block.
  sound: State,
  sound_lines: Int,
  // The last frame in which the game's last star landed and left no carry.
  frame_without_carry: Int = -1,
}

inline fn Sky.new(state: State, course: Course, start: BlockFrame) -> Sky {
  (one, other) = in_order(state.landing(0, course, start), state.landing(1, course, start))
  (earlier, third) = in_order(other, state.landing(2, course, start))
  (next, second) = in_order(one, earlier)
  Sky {
    began: state,
    start,
    next,
    second,
    third,
    seed: u8(state.get(:seed)),
    streak: u8(state.get(:streak)),
    score: u16(state.get(:score)),
    sound: state,
    sound_lines: start * lines_per_frame,
  }
}

inline fn State.landing(self, star: Int, course: Course, start: BlockFrame) -> Landing {
  x = @star(:stars_x, star)
  if @star(:stars_hit, star) != 0 { return Landing(start, star, true, start, x) }
  missed = frame_of_miss(@star(:stars_y, star), start, @get(:clock))
  Landing.of(star, x, missed, course.hits_before(missed, x) & frames_from(start, missed))
}

// Plays the landings before `end`, and returns it, or else the frame of one that it can't play.
inline fn Sky.play(
  edit self,
  timings: (Timing, Timing),
  course: Course,
  end: BlockFrame,
) -> BlockFrame {
  // The cycles that this frame's earlier landings have added, in each machine.
  var last_frame = -1, delay_a = 0, delay_b = 0
  while @next.frame() < end {
    frame = BlockFrame(@next.frame())
    begins = steer(course.paddle_after(frame - 1), course.seen_in(frame)).cycles
      + falling_cycles * @next.turn()
    count = Int(@began.timer_after(timings.0, frame - @start) & 255)

    var timer = 0
    if not @next.is_catch() and frame != last_frame {
      timer = read_timer(count, timings.0, begins + 11)
      if count > 250 and timer != read_timer(count, timings.1, begins + 11) { return frame }
      (@streak, delay_a, delay_b) = (0, 12, 12)
    } else {
      if frame != last_frame { (delay_a, delay_b) = (0, 0) }
      var read_a = begins + delay_a + 11, read_b = begins + delay_b + 11
      if @next.is_catch() {
        // The samples would matter if B were held, or if this were the last frame.
        if course.has_b or frame == end - 1 or not fade_alike(timings) { return frame }
        carry = Int(@score_catch())
        read_a += 3 + timings.0.get(:multiply_cycles) + carry
        read_b += 3 + timings.1.get(:multiply_cycles) + carry
        if line_of(read_a - 3) != line_of(read_b - 3)
            or line_of(read_a - 1) != line_of(read_b - 1) {
          return frame
        }

        @chime(timings.0, frame, read_a)
      } else {
        @streak = 0
      }

      timer = read_timer(count, timings.0, read_a)
      (delay_a, delay_b) = (read_a + 1 - begins, read_b + 1 - begins)
      last_store = max(read_a, read_b) + falling_cycles * (2 - @next.turn()) + 35 + 5 * Int(@streak)
      if timer != read_timer(count, timings.1, read_b) or last_store >= first_drawn_cycle {
        return frame
      }
    }

    @new_star(course, frame, timer)
    last_frame = frame
  }

  end
}

// Returns whether the score's low byte carries.
inline fn Sky.score_catch(edit self) -> Bool {
  @streak += 1
  points = @streak *% 5
  carries = Int(@score & 255) + points > 255
  @score = @score +% u16(points)
  carries
}

// The game starts the note just before it reads the timer.
inline fn Sky.chime(edit self, timing: Timing, frame: Int, timer_cycle: Int) {
  @fade_until(timing, frame * lines_per_frame + line_of(timer_cycle - 3) + 1)
  @sound.set(:sound_pitch, Int(@streak) + 20)
  @fade_until(timing, frame * lines_per_frame + line_of(timer_cycle - 1) + 1)
  @sound.set(:sound_volume, 15)
}

inline fn Sky.fade_until(edit self, timing: Timing, lines: Int) {
  if @sound.get(:sound_volume) > 0 { @sound.fade(timing, lines - @sound_lines) }
  @sound_lines = lines
}

inline fn Sky.new_star(edit self, course: Course, frame: BlockFrame, timer: Int) {
  star = 2 - @next.turn()
  sum = (timer ^ @seed) + 77
  @seed = u8.wrap(sum)
  if (star | sum >> 8) == 0 { @frame_without_carry = frame }

  missed = frame_of_miss(sum & 7, frame + 1, @began.get(:clock) + frame + 1 - @start)
  landing = Landing.of(star, sum & 63, missed, course.hits_before(missed, sum & 63))

  // It's nearly always after the second, so with a branch, the next landing needn't wait for it.
  if landing.bits < @second.bits {
    @next = landing
  } else {
    @next = @second
    (@second, @third) = in_order(@third, landing)
  }
}

// The state before the frame `end`, but with the sound as it was a frame earlier.
inline fn Sky.state_at(edit self, timing: Timing, course: Course, end: BlockFrame) -> State {
  var state = @began
  state.words[0] = course.paddle_word(end - 1, state.timer_after(timing, end - @start))
  state.set(:clock, state.get(:clock) + end - @start)
  for landing in [@next, @second, @third] {
    star = 2 - landing.turn()
    state.set_star(:stars_x, star, landing.x())
    state.set_star(:stars_y, star, missed_y - 1 - (landing.missed() - end) / 2)
    state.set_star(:stars_hit, star, Int(landing.is_catch() and landing.frame() == end))
  }

  state.set(:seed, @seed)
  state.set(:streak, @streak)
  state.set(:score, @score)
  state.set(:cpu_carry, Int(@frame_without_carry != end - 1))
  state.show_bar()
  state.draw(timing, 0)

  @fade_until(timing, (end - 1) * lines_per_frame)
  state.words[Cell.sound_volume.word] = @sound.words[Cell.sound_volume.word]
  state
}
