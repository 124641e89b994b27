// Plays two machines as one, from each landing of a star straight to the next.
//
// The paddle's course is known, so a star's landing can be worked out as soon as the star appears.
// A landing's cycles are counted at both timings, and skimming stops short of any frame in which
// they might make a difference.
part of state

// Whether the machines do the same, in all but the samples, for as long as no star lands.
pub inline fn are_in_step(a: State, b: State, timings: (Timing, Timing)) -> Bool {
  a.matches(b, all_but_samples)
    and is_pad_late(timings.0) == is_pad_late(timings.1)
    and timings.0.get(:timer_rest_lines) == timings.1.get(:timer_rest_lines)
    and (a.get(:sound_volume) == 0 or fade_alike(timings))
}

const all_but_samples = State.of(address => {
  if address == Cell.shake_sample.address or address == Cell.meter_sample.address { 0 } else { 255 }
})

inline fn fade_alike(timings: (Timing, Timing)) -> Bool {
  timings.0.get(:sound_fade_lines) == timings.1.get(:sound_fade_lines)
}

// Runs two machines that are in step from the frame `start`, and returns the first that it hasn't
// run. That's the end of the course, or a frame that has to be run on each of them.
pub inline fn skim(
  edit a: State,
  edit b: State,
  timings: (Timing, Timing),
  course: Course,
  start: BlockFrame,
) -> BlockFrame {
  is_settled = a.is_on() and a.get(:streak) <= longest_quiet_streak
  if not is_settled { return start }

  var end = course.frames
  if not (a.is_silent() and b.is_silent()) { end = course.first_shake(start, end) }
  while end > start {
    var sky = Sky(a, course, start)
    stop = sky.play(timings, course, end)

    // It may have stopped halfway through a frame, so it starts again with a nearer end.
    if stop < end {
      end = stop
      continue
    }

    after = sky.state_at(timings.0, course, end)
    (a, b) = (after, after)
    if not after.is_silent() {
      a.play_sound(timings.0, 0, lines_per_frame)
      b.play_sound(timings.1, 0, lines_per_frame)
    }

    return end
  }

  start
}

// A star, and how it will land. Sorting by `bits` puts landings in the game's order. From the top,
// they're its frame, its turn, whether it's a catch, the frames left before a miss, and the x.
type Landing { bits: Int }

inline fn Landing.new(frame: Int, star: Int, is_catch: Bool, missed: Int, x: Int) -> Landing {
  Landing { bits: frame << 16 | (2 - star) << 12 | Int(is_catch) << 11 | (missed - frame) << 8 | x }
}

inline fn Landing.frame(self) -> Int { @bits >> 16 }
inline fn Landing.turn(self) -> Int { (@bits >> 12) & 3 }
inline fn Landing.is_catch(self) -> Bool { (@bits >> 11) & 1 != 0 }
inline fn Landing.missed(self) -> Int { @frame() + ((@bits >> 8) & 7) }
inline fn Landing.x(self) -> Int { @bits & 63 }

// A star falls a row every two frames, so it spends this many on the paddle's rows.
const touching_frames = 2 * (missed_y - touching_y)

// `hits` is from `Course.hits_before`: a byte for each of those frames, whose top bit says whether
// the star is drawn over the paddle. The game catches it in the frame after the first such one.
inline fn Landing.of(star: Int, x: Int, missed: Int, hits: u64) -> Landing {
  is_catch = hits & ((1 << (8 * touching_frames)) - 1) != 0

  // A star that's missed lands in the same frame as one that's hit at the last moment. So setting
  // that hit gives the frame of either, without a branch.
  last_hit: u64 = 1 << (8 * touching_frames - 1)
  first_hit = (hits | last_hit).trailing_zeros() / 8
  Landing(missed - touching_frames + first_hit + 1, star, is_catch, missed, x)
}

inline fn in_order(one: Landing, other: Landing) -> (Landing, Landing) {
  (Landing { bits: min(one.bits, other.bits) }, Landing { bits: max(one.bits, other.bits) })
}

// What changes when a star lands. All the rest can be worked out from where the skimming began.
type Sky {
  began: State,
  start: BlockFrame,
  next: Landing,
  second: Landing,
  third: Landing,
  seed: u8,
  streak: u8,
  score: u16,
  // Only its sound is kept up, as far as this many lines from the start of the block.
  sound: State,
  sound_lines: Int,
  // The last frame in which the game's last star landed and left no carry.
  frame_without_carry: Int = -1,
}

inline fn Sky.new(state: State, course: Course, start: BlockFrame) -> Sky {
  (one, other) = in_order(state.landing(0, course, start), state.landing(1, course, start))
  (earlier, third) = in_order(other, state.landing(2, course, start))
  (next, second) = in_order(one, earlier)
  Sky {
    began: state,
    start,
    next,
    second,
    third,
    seed: u8(state.get(:seed)),
    streak: u8(state.get(:streak)),
    score: u16(state.get(:score)),
    sound: state,
    sound_lines: start * lines_per_frame,
  }
}

inline fn State.landing(self, star: Int, course: Course, start: BlockFrame) -> Landing {
  x = @star(:stars_x, star)
  if @star(:stars_hit, star) != 0 { return Landing(start, star, true, start, x) }
  missed = frame_of_miss(@star(:stars_y, star), start, @get(:clock))
  Landing.of(star, x, missed, course.hits_before(missed, x) & frames_from(start, missed))
}

// A frame's first miss reads the timer on line 0 or 1, and so can only find it reloading if the
// frame began with a count of 254 or more. This leaves a margin, which only costs a second look.
const highest_safe_count = 250

// Plays the landings before `end`, and returns it, or else the frame of one that it can't play.
inline fn Sky.play(
  edit self,
  timings: (Timing, Timing),
  course: Course,
  end: BlockFrame,
) -> BlockFrame {
  // How much later this frame's earlier landings have made each machine, than if they had only
  // fallen.
  var last_frame = -1, delay_a = 0, delay_b = 0
  while @next.frame() < end {
    frame = BlockFrame(@next.frame())

    // The cycle at which `move_star` begins for this star, but for that delay.
    begins = steer(course.paddle_after(frame - 1), course.seen_in(frame)).cycles
      + falling_cycles * @next.turn()
    count = Int(@began.timer_after(timings.0, frame - @start) & 255)

    var timer = 0
    if not @next.is_catch() and frame != last_frame {
      // This is the usual case. Both machines take the same cycles, and a miss ends the streak, so
      // they've drawn long before the video begins.
      read = begins + missing_cycles
      timer = read_timer(count, timings.0, read)
      if count > highest_safe_count and timer != read_timer(count, timings.1, read) { return frame }
      delay = missing_cycles + new_star_cycles - falling_cycles
      (@streak, delay_a, delay_b) = (0, delay, delay)
    } else {
      if frame != last_frame { (delay_a, delay_b) = (0, 0) }

      // The cycle of `load timer_count` in each machine, which is later for a catch.
      var read_a = begins + delay_a + missing_cycles, read_b = begins + delay_b + missing_cycles
      if @next.is_catch() {
        // The samples would matter if B were held, or if this were the last frame.
        if course.has_b or frame == end - 1 or not fade_alike(timings) { return frame }
        later = scoring_cycles + Int(@score_catch()) + chime_cycles - missing_cycles
        read_a += later + timings.0.get(:multiply_cycles)
        read_b += later + timings.1.get(:multiply_cycles)
        if pitch_line(read_a) != pitch_line(read_b) or volume_line(read_a) != volume_line(read_b) {
          return frame
        }

        @chime(timings.0, frame, read_a)
      } else {
        @streak = 0
      }

      timer = read_timer(count, timings.0, read_a)
      fallen = begins + falling_cycles
      (delay_a, delay_b) = (read_a + new_star_cycles - fallen, read_b + new_star_cycles - fallen)

      // The video may lock out a store to a sprite once it has begun.
      stars_end = max(read_a, read_b) + new_star_cycles + falling_cycles * (2 - @next.turn())
      last_store = stars_end + bar_cycles + grow_bar_cycles * Int(@streak) + drawing_cycles
      if timer != read_timer(count, timings.1, read_b) or last_store >= first_drawn_cycle {
        return frame
      }
    }

    @new_star(course, frame, timer)
    last_frame = frame
  }

  end
}

// Returns whether the score's low byte carries.
inline fn Sky.score_catch(edit self) -> Bool {
  @streak += 1
  points = @streak *% 5
  carries = Int(@score & 255) + points > 255
  @score = @score +% u16(points)
  carries
}

// The lines of `store sound_pitch` and `store sound_volume`, which come just before the game reads
// the timer.
inline fn pitch_line(timer_cycle: Int) -> Int { line_of(timer_cycle - chime_cycles) }
inline fn volume_line(timer_cycle: Int) -> Int { line_of(timer_cycle - 1) }

// The sound hardware acts at the start of a line, so it has had that line's turn before each store.
inline fn Sky.chime(edit self, timing: Timing, frame: Int, timer_cycle: Int) {
  @fade_until(timing, frame * lines_per_frame + pitch_line(timer_cycle) + 1)
  @sound.set(:sound_pitch, Int(@streak) + 20)
  @fade_until(timing, frame * lines_per_frame + volume_line(timer_cycle) + 1)
  @sound.set(:sound_volume, 15)
}

inline fn Sky.fade_until(edit self, timing: Timing, lines: Int) {
  if @sound.get(:sound_volume) > 0 { @sound.fade(timing, lines - @sound_lines) }
  @sound_lines = lines
}

inline fn Sky.new_star(edit self, course: Course, frame: BlockFrame, timer: Int) {
  star = 2 - @next.turn()
  sum = (timer ^ @seed) + 77
  @seed = u8.wrap(sum)
  if (star | sum >> 8) == 0 { @frame_without_carry = frame }

  missed = frame_of_miss(sum & 7, frame + 1, @began.get(:clock) + frame + 1 - @start)
  landing = Landing.of(star, sum & 63, missed, course.hits_before(missed, sum & 63))

  // It's nearly always after the second, so with a branch, the next landing needn't wait for it.
  if landing.bits < @second.bits {
    @next = landing
  } else {
    @next = @second
    (@second, @third) = in_order(@third, landing)
  }
}

// The state before the frame `end`, but with the sound as it was a frame earlier.
inline fn Sky.state_at(edit self, timing: Timing, course: Course, end: BlockFrame) -> State {
  var state = @began
  state.words[0] = course.paddle_word(end - 1, state.timer_after(timing, end - @start))
  state.set(:clock, state.get(:clock) + end - @start)
  for landing in [@next, @second, @third] {
    star = 2 - landing.turn()
    state.set_star(:stars_x, star, landing.x())
    state.set_star(:stars_y, star, missed_y - 1 - (landing.missed() - end) / 2)
    state.set_star(:stars_hit, star, Int(landing.is_catch() and landing.frame() == end))
  }

  state.set(:seed, @seed)
  state.set(:streak, @streak)
  state.set(:score, @score)
  state.set(:cpu_carry, Int(@frame_without_carry != end - 1))
  state.show_bar()
  state.draw(timing, 0)

  @fade_until(timing, (end - 1) * lines_per_frame)
  state.words[Cell.sound_volume.word] = @sound.words[Cell.sound_volume.word]
  state
}
