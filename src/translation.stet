// game.asm and the devices, translated by hand to run a whole frame on a State at once.
//
// It counts the processor's cycles, so that each load and store meets the devices where it would in
// the interpreter. The game halts by cycle 1,500 at any timing, which is before the paddle is
// drawn.
part of state

// Of the ROM that was translated. If game.asm is edited, it's interpreted until this file follows.
const rom_fingerprint: u64 = 0x4f7f_0f38_0376_61cd
const meter_address = 0x1010

pub fn is_translated(program: Program, cosmetic: Cosmetic) -> Bool {
  claim if result {
    cosmetic.has(Cell.shake_sample.address) and cosmetic.has(Cell.meter_sample.address)
  }

  fingerprint(program) == rom_fingerprint
    and cosmetic.has(meter_address)
    and cosmetic.has(Cell.shake_sample.address)
    and cosmetic.has(Cell.meter_sample.address)
}

fn fingerprint(program: Program) -> u64 {
  var hash: u64 = 0
  for instruction in program.rom {
    code = Int(instruction.op) << 24 | Int(instruction.mode) << 16 | instruction.operand
    hash = (hash.rotate_left(23) ^ u64(code)) *% 0x9e37_79b9_7f4a_7c15
  }

  hash
}

// A 1 in the byte of each star, for working on all three at once.
pub const each_star = 0x01_01_01

pub const rightmost_paddle = 56
pub const touching_y = 57  // A star from here down is drawn on one of the paddle's rows.
pub const missed_y = 60

const timer_reload = 5
const timer_period = 256 - timer_reload
const first_drawn_cycle = blank_lines * cycles_per_line

// The cycles that `move_star` takes for a star that only falls.
const falling_cycles = 10

// Those that were held in the last frame.
pub inline fn State.buttons(self) -> Buttons { u8(@get(:buttons) & 15) }

pub inline fn State.is_on(self) -> Bool { @get(:cpu_halted) != 0 }

// The game reads the buttons on line 0, so a pad that's read any later is a frame behind.
pub inline fn is_pad_late(timing: Timing) -> Bool { timing.get(:pad_line) > 0 }

// Every state that play reaches is like this, and the shortcuts over many frames rely on it.
pub spec fn State.is_playable(self, timing: Timing) -> Bool {
  self == State {} or @is_playing(timing)
}

pub spec fn State.is_playing(self, timing: Timing) -> Bool {
  @is_on()
    and @get(:paddle_x) <= rightmost_paddle
    and @has_stars_in_the_sky()
    and @get(:bar) == bar_of(@get(:streak))
    and @is_in_tune(timing)
}

spec fn State.has_stars_in_the_sky(self) -> Bool {
  are_below(@get(:stars_x), 64)
    and are_below(@get(:stars_y), missed_y)
    and are_below(@get(:stars_hit), 2)
}

// One star's byte of a cell.
spec fn byte_of(bytes: Int, star: Int) -> Int {
  if star == 0 { bytes % 256 } else if star == 1 { bytes / 256 % 256 } else { bytes / 65_536 }
}

spec fn are_below(bytes: Int, limit: Int) -> Bool {
  bytes >= 0
    and byte_of(bytes, 0) < limit
    and byte_of(bytes, 1) < limit
    and byte_of(bytes, 2) < limit
}

spec fn bar_of(streak: Int) -> Int { (1 << streak.clamp(0, 8)) - 1 }

// The buttons that the game sees in the next frame.
pub spec fn State.sees(self, timing: Timing, buttons: Buttons) -> Buttons {
  if is_pad_late(timing) { @buttons() } else { buttons }
}

// What the shortcuts over many frames need to know about one.
pub spec fn State.is_next(self, before: State, timing: Timing, buttons: Buttons) -> Bool {
  seen = before.sees(timing, buttons)
  @is_playing(timing)
    and @get(:buttons) == buttons
    and @timer() == timer_model(before.get(:timer_count), timing, 1)
    and (not before.is_on() or @get(:paddle_x) == paddle_step(before.get(:paddle_x), seen))
    and (not before.is_quiet(timing, seen) or @follows_quietly(before, timing, 1, seen))
}

pub inline fn State.run_frame(edit self, timing: Timing, buttons: Buttons) {
  claim if (old self).is_playable(timing) { @is_next(old self, timing, buttons) }
  claim if succeeds and (old self).is_playable(timing) { cost.steps() <= 8 }

  if @is_on() {
    @play(timing, if is_pad_late(timing) { @buttons() } else { buttons })
  } else {
    @power_on()
  }

  @set(:buttons, buttons)
  timer = @timer_after(timing, 1)
  @set(:timer_count, timer)
  @set(:timer_overflowed, timer >> 8)
}

inline fn State.power_on(edit self) {
  claim @get(:timer_count) == (old self).get(:timer_count)
  claim if old self == State {} {
    every timing: Timing { @is_playing(timing) }
  }

  @set(:timer_reload, timer_reload)
  @set(:paddle_x, 28)
  @set(:paddle_shown_y, 58)
  @set(:shapes, 0xc0_c0_c0_ff)
  @set(:seed, 51)
  @set(:stars_x, 17 << 16 | 34 << 8 | 51)
  @set(:stars_y, @get(:stars_x))
  @set(:cpu_a, 0xc0)
  @set(:cpu_zero, 1)
  @set(:cpu_halted, 1)
  @set(:cpu_pc, 19)
  @set(:video_line, lines_per_frame - 1)
}

// How far a frame has got. The sound is only played when the game needs it to have been.
type Progress { cycle: Int, sound_lines: Int = 0 }

inline fn State.play(edit self, timing: Timing, held: Buttons) {
  spec before = old self
  claim @get(:timer_count) == before.get(:timer_count)
  claim if succeeds and before.is_playing(timing) { cost.steps() <= 8 }
  claim if before.is_playing(timing) {
    @is_playing(timing) and @get(:paddle_x) == paddle_step(before.get(:paddle_x), held)
  }

  claim if before.is_quiet(timing, held) { @follows_quietly(before, timing, 1, held) }

  @set(:clock, @get(:clock) + 1)
  steered = steer(@get(:paddle_x), held)
  @set(:speed, steered.speed)
  @set(:paddle_x, steered.paddle_x)

  var progress = Progress { cycle: steered.cycles }
  if held & Button.b.bit != 0 {
    @catch_sound_up(timing, edit progress, 1)
    @set_star(:stars_x, 0, (@star(:stars_x, 0) + @get(:shake_sample)) & 63)
  }

  prove if before.is_playing(timing) { @has_stars_in_the_sky() and @is_in_tune(timing) }
  spec is_quiet = before.is_quiet(timing, held)
  prove if is_quiet { @get(:stars_x) == before.get(:stars_x) }
  prove if is_quiet { @keeps_all_but(before, [:clock, :speed, :paddle_x]) }
  prove if is_quiet { @is_silent() == before.is_silent() }
  prove if is_quiet {
    are_below(before.heights_after(1), missed_y) and @get(:clock) % 2 == before.rows_fallen(1)
  }

  @move_stars(timing, edit progress)
  spec moved = self
  prove if is_quiet {
    @keeps_all_but(before, [:clock, :speed, :paddle_x, :stars_y, :cpu_carry])
      and @get(:stars_y) == before.heights_after(1)
      and @get(:cpu_carry) == 1
      and progress.cycle <= 62
      and (@is_silent() or progress.sound_lines == 0)
  }

  @show_bar()
  @draw(timing, progress.cycle + 5 + 5 * @get(:streak))
  prove if is_quiet { @is_drawn() and @get(:bar) == before.get(:bar) }
  prove if is_quiet {
    @note(timing) == before.note(timing) and @is_silent() == before.is_silent()
  }

  @catch_sound_up(timing, edit progress, lines_per_frame)
  prove if is_quiet { @note(timing) == before.note(timing).after(lines_per_frame) }
  prove if is_quiet { @has_samples_of(before.note(timing).after(0), timing) } by {
    prove before.note(timing).after(0) == before.note(timing) by {
      lines_tell_the_volume(before, timing)
    }
  }

  prove if is_quiet { @is_drawn() and @stars_over_paddle() == 0 }
  @set(:stars_hit, @stars_over_paddle())
  prove @get(:stars_x) == moved.get(:stars_x) and @get(:stars_y) == moved.get(:stars_y)
  prove are_below(@get(:stars_hit), 2)
  prove if is_quiet { @keeps_all_but(before, quiet_cells()) }
  prove @get(:bar) == bar_of(@get(:streak))
}

// `cycles` is the cycle at which `move_star` begins.
pub data Steered { paddle_x: u8, speed: u8, cycles: u8 }

pub inline fn steer(paddle_x: Int, held: Buttons) -> Steered {
  claim result.paddle_x == paddle_step(paddle_x, held)
  claim if 0 <= paddle_x <= rightmost_paddle { result.is_in_range(held) }

  steering[64 * Int(held) + paddle_x]
}

spec fn paddle_step(paddle_x: Int, held: Buttons) -> Int {
  steering.get(64 * Int(held) + paddle_x)?.paddle_x else 0
}

const steering: List<Steered> = List.filled_by(16 * 64, at => steer_slowly(at % 64, u8(at / 64)))

inline fn speed_of(held: Buttons) -> Int { 1 + (Int(held) & Button.a.bit) / Button.a.bit }

fn steer_slowly(from: Int, held: Buttons) -> Steered {
  speed = speed_of(held)
  var x = from, cycles = 17 + speed
  if held & Button.left.bit != 0 {
    (x, cycles) = if x >= speed { (x - speed, cycles + 4) } else { (x, cycles + 3) }
  }

  if held & Button.right.bit != 0 {
    (x, cycles) = if x + speed <= rightmost_paddle {
      (x + speed, cycles + 5)
    } else {
      (x, cycles + 4)
    }
  }

  if held & Button.b.bit != 0 { cycles += 4 }
  Steered { paddle_x: u8(x), speed: u8(speed), cycles: u8(cycles) }
}

// Stars count from 0 here.
pub inline fn State.star(self, cell: Cell, star: Int) -> Int {
  claim if cell.size == 3 and 0 <= star < 3 { result == byte_of(@get(cell), star) }

  (@get(cell) >> (8 * star)) & 255
}

inline fn State.set_star(edit self, cell: Cell, star: Int, value: Int) {
  proved require cell.size == 3
  claim @keeps_all_but(old self, [cell])
  claim if 0 <= star < 3 and 0 <= value < 256 {
    every other in 0..3 {
      byte_of(@get(cell), other)
        == if other == star { value } else { byte_of((old self).get(cell), other) }
    }
  }

  proof if 0 <= star < 3 and 0 <= value < 256 { replaces_a_byte(@get(cell), star, value) }
  @set(cell, (@get(cell) & ~(255 << (8 * star))) | value << (8 * star))
}

// A 1 for each star whose byte is at least `least`. Both have to be below 128.
pub inline fn stars_from(bytes: Int, least: Int) -> Int {
  claim 0 <= result and are_below(result, 2)
  claim if are_below(bytes, 128) and 0 <= least <= 128 {
    result == stars_where(
      byte_of(bytes, 0) >= least,
      byte_of(bytes, 1) >= least,
      byte_of(bytes, 2) >= least,
    )
  }

  ((bytes + (128 - least) * each_star) >> 7) & each_star
}

// All of the stars fall at once, and then those that were caught or missed are put back, in the
// game's order.
inline fn State.move_stars(edit self, timing: Timing, edit progress: Progress) {
  spec before = old self
  spec is_sound = before.has_stars_in_the_sky()
    and before.is_in_tune(timing)
    and 0 <= (old progress).cycle <= 32
    and 0 <= (old progress).sound_lines <= 1
  spec fallen = before.get(:stars_y) + before.get(:clock) % 2 * each_star
  spec only_fall =
    before.has_stars_in_the_sky() and before.get(:stars_hit) == 0 and are_below(fallen, missed_y)
  claim @keeps_all_but_landings(before)
  claim if succeeds and is_sound { cost.steps() <= 3 }
  claim if only_fall {
    @keeps_all_but(before, [:stars_y, :cpu_carry])
      and @get(:stars_y) == fallen
      and @get(:cpu_carry) == 1
      and progress.cycle == (old progress).cycle + 3 * falling_cycles
      and progress.sound_lines == (old progress).sound_lines
  }

  claim if is_sound {
    @has_stars_in_the_sky()
      and @is_in_tune(timing)
      and 0 <= progress.cycle <= 256
      and 0 <= progress.sound_lines <= lines_per_frame
  }

  @set(:stars_y, @get(:stars_y) + (@get(:clock) & 1) * each_star)
  @set(:cpu_carry, 1)
  caught = @get(:stars_hit)
  var landed = caught | stars_from(@get(:stars_y), missed_y)
  proof if is_sound {
    finds_the_landed(before.get(:stars_y), @get(:clock) & 1, caught)
  }

  prove if only_fall { landed == 0 }
  spec var turns = 0
  spec fell = self
  while landed != 0 {
    invariant @keeps_all_but_landings(before)
    invariant if is_sound { cost.steps() <= turns }
    invariant if only_fall { landed == 0 and self == fell and progress == old progress }
    invariant if is_sound {
      0 <= turns <= 3
        and @is_in_tune(timing)
        and 0 <= progress.cycle <= 32 + 64 * turns
        and 0 <= progress.sound_lines <= line_of(progress.cycle + turns * falling_cycles) + 1
        and are_below(@get(:stars_x), 64)
        and is_left_to_land(@get(:stars_y), landed, turns)
    }

    star = landed.bit_width() / 8
    proof if is_sound { takes_the_highest_star(@get(:stars_y), landed, turns) }
    landed ^= 1 << (8 * star)
    spec turns = 3 - star

    waited = (2 - star) * falling_cycles
    progress.cycle += waited
    if (caught >> (8 * star)) & 1 != 0 {
      @score_catch(timing, edit progress)
    } else {
      @set(:streak, 0)
      progress.cycle += 11
    }

    @new_star(star, read_timer(@get(:timer_count), timing, progress.cycle))
    progress.cycle += 11 - waited - falling_cycles
  }

  progress.cycle += 3 * falling_cycles
}

inline fn State.score_catch(edit self, timing: Timing, edit progress: Progress) {
  spec began = old progress
  claim @keeps_all_but(old self, [:streak, :score, :sound_pitch] + fading_cells())
  claim began.cycle < progress.cycle <= began.cycle + 31
  claim 0 <= progress.sound_lines - 1 <= line_of(progress.cycle) or began.cycle < 0
  claim if (old self).is_in_tune(timing) and began.sound_lines <= line_of(began.cycle) + 1 {
    @is_in_tune(timing)
  }

  @set(:streak, @get(:streak) + 1)
  points = (5 * @get(:streak)) & 255
  carries = (@get(:score) & 255) + points > 255
  @set(:score, @get(:score) + points)

  progress.cycle += 11 + timing.get(:multiply_cycles) + Int(carries)
  @catch_sound_up(timing, edit progress, line_of(progress.cycle) + 1)
  @set(:sound_pitch, @get(:streak) + 20)

  progress.cycle += 2
  @catch_sound_up(timing, edit progress, line_of(progress.cycle) + 1)
  @set(:sound_volume, 15)
  progress.cycle += 1
}

inline fn State.catch_sound_up(edit self, timing: Timing, edit progress: Progress, lines: Int) {
  spec note = (old self).note(timing)
  spec start = (old progress).sound_lines
  claim @keeps_all_but(old self, fading_cells())
  claim progress.cycle == (old progress).cycle and progress.sound_lines == lines
  claim if (old self).is_silent() { self == old self }
  claim if (old self).is_in_tune(timing) and start <= lines {
    @is_in_tune(timing) and @note(timing) == note.after(lines - start)
  }

  claim if (old self).is_in_tune(timing) and start == 0 and lines == lines_per_frame {
    @has_samples_of(note, timing)
  }

  if not @is_silent() { @play_sound(timing, progress.sound_lines, lines) }
  progress.sound_lines = lines
}

inline fn State.new_star(edit self, star: Int, timer: Int) {
  claim @keeps_all_but(old self, [:seed, :stars_x, :stars_y, :cpu_carry])
  claim if 0 <= star < 3 and are_below((old self).get(:stars_x), 64) {
    are_below(@get(:stars_x), 64)
  }

  claim if 0 <= star < 3 {
    every other in 0..3 {
      if other == star {
        byte_of(@get(:stars_y), star) < 8
      } else {
        byte_of(@get(:stars_y), other) == byte_of((old self).get(:stars_y), other)
      }
    }
  }

  sum = (timer ^ @get(:seed)) + 77
  @set(:seed, sum)
  @set_star(:stars_x, star, sum & 63)
  @set_star(:stars_y, star, sum & 7)

  // The game moves star 0 last, so only its carry is left.
  @set(:cpu_carry, Int(star != 0) | sum >> 8)
}

inline fn State.show_bar(edit self) {
  claim @keeps_all_but(old self, [:bar, :cpu_carry])
  claim @get(:bar) == bar_of(@get(:streak))
  claim @get(:cpu_carry)
    == if @get(:streak) == 0 { (old self).get(:cpu_carry) } else { Int(@get(:streak) > 8) }

  streak = @get(:streak)
  @set(:bar, (1 << min(streak, 8)) - 1)
  if streak > 0 { @set(:cpu_carry, Int(streak > 8)) }
}

inline fn State.draw(edit self, timing: Timing, start: Int) {
  claim @keeps_all_but(old self, [
    :cpu_a,
    :cpu_zero,
    :stars_shown_x,
    :stars_shown_y,
    :paddle_shown_x,
  ])
  claim if start + 19 < first_drawn_cycle { @is_drawn() }

  paddle_x = @get(:paddle_x)
  @set(:cpu_a, paddle_x)
  @set(:cpu_zero, Int(paddle_x == 0))

  last_store = start + 19
  if last_store < first_drawn_cycle {
    @set(:stars_shown_x, @get(:stars_x))
    @set(:stars_shown_y, @get(:stars_y))
    @set(:paddle_shown_x, paddle_x)
    return
  }

  for star in 0..3 {
    invariant @keeps_all_but(old self, [:cpu_a, :cpu_zero, :stars_shown_x, :stars_shown_y])

    cycle = start + 6 * (2 - star)
    if not is_locked(timing, cycle + 1) { @set_star(:stars_shown_x, star, @star(:stars_x, star)) }
    if not is_locked(timing, cycle + 3) { @set_star(:stars_shown_y, star, @star(:stars_y, star)) }
  }

  if not is_locked(timing, last_store) { @set(:paddle_shown_x, paddle_x) }
}

inline fn is_locked(timing: Timing, cycle: Int) -> Bool {
  cycle >= first_drawn_cycle and cycle % cycles_per_line < timing.get(:video_lock_cycles)
}

// A star is two pixels wide, and the paddle is eight.
inline fn State.stars_over_paddle(self) -> Int {
  claim are_below(result, 2)
  claim if are_below(@get(:stars_shown_x), 64)
      and are_below(@get(:stars_shown_y), missed_y)
      and @get(:paddle_shown_x) <= rightmost_paddle {
    (result != 0) == any_touch(@get(:stars_shown_x), @get(:stars_shown_y), @get(:paddle_shown_x))
  }

  right_pixels = @get(:stars_shown_x) + each_star
  left = @get(:paddle_shown_x)
  stars_from(@get(:stars_shown_y), touching_y)
    & stars_from(right_pixels, left)
    & ~stars_from(right_pixels, left + 9)
}

inline fn line_of(cycle: Int) -> Int { cycle.floor_div(cycles_per_line) }

// What `load timer_count` gives at a cycle of a frame that began with this count.
inline fn read_timer(began: Int, timing: Timing, cycle: Int) -> Int {
  count = began + max(line_of(cycle) + 1 - timing.get(:timer_rest_lines), 0)
  if count < 256 { return count }
  is_reloading = count == 256 and cycle % cycles_per_line < timing.get(:timer_reload_cycles)
  if is_reloading { 0 } else { count - timer_period }
}

// The count after one or more whole frames, with the overflow flag in the byte above it.
pub inline fn State.timer_after(self, timing: Timing, frames: BlockFrame) -> u16 {
  claim result == timer_model(@get(:timer_count), timing, frames)

  lines = lines_per_frame - ScanLine(timing.get(:timer_rest_lines))
  total = u16(@get(:timer_count)) + u16(frames) * u16(lines)
  count = if total < 256 { total } else { timer_reload + (total - 256) % timer_period }
  count | (if (count == timer_reload) & (total >= 256) { 256 } else { 0 })
}

// The same, from a count.
pub spec fn timer_model(count: Int, timing: Timing, frames: Int) -> Int {
  total = count + frames * (lines_per_frame - timing.get(:timer_rest_lines))
  if total < 256 { return total }
  past_reload = (total - 256) % timer_period
  timer_reload + past_reload + if past_reload == 0 { 256 } else { 0 }
}

pub spec fn State.timer(self) -> Int { @get(:timer_count) + 256 * @get(:timer_overflowed) }
