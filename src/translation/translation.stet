// game.asm and the devices, translated by hand to run a whole frame on a State at once.
//
// It counts the processor's cycles, so that each load and store meets the devices where it would in
// the interpreter. The game halts by cycle 1,500 at any timing, which is before the paddle is
// drawn.
part of state

// Of the ROM that was translated. If game.asm is edited, it's interpreted until this file follows.
const rom_fingerprint: u64 = 0x4f7f_0f38_0376_61cd
const meter_address = 0x1010

pub fn is_translated(program: Program, cosmetic: Cosmetic) -> Bool {
  claim if result { program.rom == game.rom and hides_the_rest(cosmetic) }

  program.rom == game.rom
    and fingerprint(program) == rom_fingerprint
    and cosmetic.has_all(Register.samples.span())
    and cosmetic.has_all(Register.screen.span())
    and cosmetic.has(meter_address)
}

// What a State leaves out is cosmetic, and so are its two samples.
pub spec fn hides_the_rest(cosmetic: Cosmetic) -> Bool {
  cosmetic.has(Cell.shake_sample.address)
    and cosmetic.has(Cell.meter_sample.address)
    and every address in 0..memory_size {
      not is_left_out(address) or cosmetic.has(Address(address))
    }
}

fn fingerprint(program: Program) -> u64 {
  var hash: u64 = 0
  for instruction in program.rom {
    code = Int(instruction.op) << 24 | Int(instruction.mode) << 16 | instruction.operand
    hash = (hash.rotate_left(23) ^ u64(code)) *% 0x9e37_79b9_7f4a_7c15
  }

  hash
}

// A 1 in the byte of each star, for working on all three at once.
pub const each_star = 0x01_01_01

pub const rightmost_paddle = 56
pub const touching_y = 57  // A star from here down is drawn on one of the paddle's rows.
pub const missed_y = 60

const timer_reload = 5
const timer_period = 256 - timer_reload
const first_drawn_cycle = blank_lines * cycles_per_line

// How many cycles some stretches of game.asm take. Each instruction but `mul` takes one. Skimming
// uses these too, and the proofs in proofs/game fail if one of them is wrong.

// A star that only falls: the eight instructions of `move_star`, and then `dex` and `jnz`.
const falling_cycles = 10

// A star that's missed, until `new_star`: those same eight, and the three of `missed`.
const missing_cycles = 11

// A star that's caught, until `store sound_pitch`: two of `move_star`, seven of `caught` and two of
// `chime`. That leaves out `mul #5`, and `inc score+1`, which runs only if the score carries.
const scoring_cycles = 11

// The rest of `chime`: `store sound_pitch`, `load #15` and `store sound_volume`.
const chime_cycles = 3

// The nine instructions of `new_star`, which begins by reading the timer, and `dex` and `jnz`.
const new_star_cycles = 11

// From the last star until `draw`, with no streak: `load #0`, `ldx`, `jz` and all of `show_bar`.
const bar_cycles = 5

// One pass of `grow_bar`, which runs for each star in the streak.
const grow_bar_cycles = 5

// From `draw` until its last store: three passes of six instructions, and `load paddle_x`.
const drawing_cycles = 19

// Those that were held in the last frame.
pub inline fn State.buttons(self) -> Buttons { u8(@get(:buttons) & 15) }

pub inline fn State.is_on(self) -> Bool { @get(:cpu_halted) != 0 }

// The game reads the buttons on line 0, so a pad that's read any later is a frame behind.
pub inline fn is_pad_late(timing: Timing) -> Bool { timing.get(:pad_line) > 0 }

// Every state that play reaches is like this, and the shortcuts over many frames rely on it.
pub spec fn State.is_playable(self, timing: Timing) -> Bool {
  self == State {} or @is_playing(timing)
}

pub spec fn State.is_playing(self, timing: Timing) -> Bool {
  @is_on()
    and @get(:paddle_x) <= rightmost_paddle
    and @has_stars_in_the_sky()
    and @get(:bar) == bar_of(@get(:streak))
    and @is_in_tune(timing)
    and @is_between_frames()
}

spec fn State.has_stars_in_the_sky(self) -> Bool {
  are_below(@get(:stars_x), 64)
    and are_below(@get(:stars_y), missed_y)
    and are_below(@get(:stars_hit), 2)
}

// One star's byte of a cell.
spec fn byte_of(bytes: Int, star: Int) -> Int {
  if star == 0 { bytes % 256 } else if star == 1 { bytes / 256 % 256 } else { bytes / 65_536 }
}

spec fn are_below(bytes: Int, limit: Int) -> Bool {
  bytes >= 0
    and byte_of(bytes, 0) < limit
    and byte_of(bytes, 1) < limit
    and byte_of(bytes, 2) < limit
}

spec fn bar_of(streak: Int) -> Int { (1 << streak.clamp(0, 8)) - 1 }

// The buttons that the game sees in the next frame.
pub spec fn State.sees(self, timing: Timing, buttons: Buttons) -> Buttons {
  if is_pad_late(timing) { @buttons() } else { buttons }
}

// What the shortcuts over many frames need to know about one.
pub spec fn State.is_next(self, before: State, timing: Timing, buttons: Buttons) -> Bool {
  seen = before.sees(timing, buttons)
  @is_playing(timing)
    and @get(:buttons) == buttons
    and @timer() == timer_model(before.get(:timer_count), timing, 1)
    and (not before.is_on() or @get(:paddle_x) == paddle_step(before.get(:paddle_x), seen))
    and (not before.is_quiet(timing, seen) or @follows_quietly(before, timing, 1, seen))
}

// All that a frame needs in order not to panic.
inline fn State.can_run(self) -> Bool {
  @get(:paddle_x) <= rightmost_paddle and @get(:stars_hit) <= each_star
}

pub inline fn State.run_frame(edit self, timing: Timing, buttons: Buttons) {
  spec before = old self
  claim if before.is_playable(timing) {
    @is_translated_from(before, timing, buttons) and @is_next(before, timing, buttons)
  }

  if @is_on() {
    @play(timing, if is_pad_late(timing) { @buttons() } else { buttons })
  } else {
    @power_on()
  }

  spec ended = self
  @set(:buttons, buttons)
  timer = @timer_after(timing, 1)
  @set(:timer_count, timer)
  @set(:timer_overflowed, timer >> 8)
  proof if before.is_playable(timing) {
    ends_in_its_world(self, ended, before, timing, buttons)
    translated_is_next(self, before, timing, buttons)
  }
}

inline fn State.power_on(edit self) {
  claim if old self == State {} { @is_just_on() }

  @set(:timer_reload, timer_reload)
  @set(:paddle_x, 28)
  @set(:paddle_shown_y, 58)
  @set(:shapes, 0xc0_c0_c0_ff)
  @set(:seed, 51)
  @set(:stars_x, 17 << 16 | 34 << 8 | 51)
  @set(:stars_y, @get(:stars_x))
  @set(:cpu_a, 0xc0)
  @set(:cpu_zero, 1)
  @set(:cpu_halted, 1)
  @set(:cpu_pc, 19)
  @set(:video_line, lines_per_frame - 1)
}

// How far a frame has got. The sound is only played when the game needs it to have been.
type Progress { cycle: Int, sound_lines: Lines = 0 }

inline fn State.play(edit self, timing: Timing, held: Buttons) {
  require @can_run()

  spec before = old self
  spec is_sane = before.game(0).is_sane() and before.is_in_tune(timing)
  spec timer = before.get(:timer_count)
  spec world = before.game(0).after_play(timing, timer, held)
  claim never panics
  claim @keeps_the_rest(before)
  claim if is_sane { @is_in_tune(timing) and @has_ended_in(world, timing) }

  var progress = @steer_paddle(held)
  if held & Button.b.bit != 0 { @shake(timing, edit progress) }

  spec began = before.game(0).before_stars(timing, held)
  prove if is_sane {
    @game(progress.sound_lines) == began.game
      and progress.cycle == began.cycle
      and began.game.is_sane()
  }

  @move_stars(timing, edit progress)

  spec point = began.after_stars(timing, timer).with_bar()
  @show_bar()
  prove if is_sane {
    @game(progress.sound_lines) == point.game.with_hits_of(began.game)
      and @get(:cpu_carry) == Int(point.carry)
  }

  @draw(timing, progress.cycle + bar_cycles + grow_bar_cycles * @get(:streak))

  prove if is_sane {
    @game(progress.sound_lines) == world.game.with_hits_of(began.game)
  }

  proof if is_sane { ends_sane(before.game(0), timing, timer, held) }
  @finish_frame(timing, edit progress)
}

inline fn State.steer_paddle(edit self, held: Buttons) -> Progress {
  require @get(:paddle_x) <= rightmost_paddle

  spec before = old self
  claim never panics
  claim @keeps_the_rest(before) and @has_the_sound_of(before) and result.sound_lines == 0
  claim if before.game(0).paddle_x <= rightmost_paddle {
    @game(0) == before.game(0).steered(held)
      and result.cycle == steering_cycles(before.game(0).paddle_x, held)
  }

  @set(:clock, @get(:clock) + 1)
  steered = steer(@get(:paddle_x), held)
  @set(:speed, steered.speed)
  @set(:paddle_x, steered.paddle_x)
  Progress { cycle: steered.cycles }
}

inline fn State.shake(edit self, timing: Timing, edit progress: Progress) {
  spec before = old self
  claim @keeps_the_rest(before) and progress == Progress { ..old progress, sound_lines: 1 }
  claim if before.is_in_tune(timing) and (old progress).sound_lines == 0 {
    @is_in_tune(timing) and @game(1) == before.game(0).shaken(timing, Button.b.bit)
  }

  @catch_sound_up(timing, edit progress, 1)
  @set_star(:stars_x, 0, (@star(:stars_x, 0) + @get(:shake_sample)) & 63)
}

// What the sound and the video do once the processor has halted.
inline fn State.finish_frame(edit self, timing: Timing, edit progress: Progress) {
  spec before = old self
  spec now = before.game((old progress).sound_lines)
  claim @keeps_all_but(before, [:stars_hit] + fading_cells())
  claim if now.is_on_screen()
      and before.is_in_tune(timing)
      and 0 <= now.sound_lines <= lines_per_frame {
    @is_in_tune(timing) and @game(lines_per_frame) == now.at_the_end(timing)
  }

  @catch_sound_up(timing, edit progress, lines_per_frame)
  @set(:stars_hit, @stars_over_paddle())
}

// `cycles` is the cycle at which `move_star` begins.
pub data Steered { paddle_x: u8, speed: u8, cycles: u8 }

pub inline fn steer(paddle_x: Int, held: Buttons) -> Steered {
  claim result.paddle_x == paddle_step(paddle_x, held)
  claim if 0 <= paddle_x <= rightmost_paddle { result.is_in_range(held) }
  claim if 0 <= paddle_x <= rightmost_paddle {
    result.paddle_x == steered_x(paddle_x, held)
      and result.speed == speed_for(held)
      and result.cycles == steering_cycles(paddle_x, held)
  }

  proof if 0 <= paddle_x <= rightmost_paddle { steers_by_the_steps(paddle_x, held) }
  steering[64 * Int(held) + paddle_x]
}

spec fn paddle_step(paddle_x: Int, held: Buttons) -> Int {
  steering.get(64 * Int(held) + paddle_x)?.paddle_x else 0
}

const steering: List<Steered> = List.filled_by(16 * 64, at => steer_slowly(at % 64, u8(at / 64)))

inline fn speed_of(held: Buttons) -> Int { 1 + (Int(held) & Button.a.bit) / Button.a.bit }

fn steer_slowly(from: Int, held: Buttons) -> Steered {
  speed = speed_of(held)
  var x = from, cycles = 17 + speed
  if held & Button.left.bit != 0 {
    (x, cycles) = if x >= speed { (x - speed, cycles + 4) } else { (x, cycles + 3) }
  }

  if held & Button.right.bit != 0 {
    (x, cycles) = if x + speed <= rightmost_paddle {
      (x + speed, cycles + 5)
    } else {
      (x, cycles + 4)
    }
  }

  if held & Button.b.bit != 0 { cycles += 4 }
  Steered { paddle_x: u8(x), speed: u8(speed), cycles: u8(cycles) }
}

// Stars count from 0 here.
pub inline fn State.star(self, cell: Cell, star: Int) -> Int {
  claim if cell.size == 3 and 0 <= star < 3 { result == byte_of(@get(cell), star) }

  (@get(cell) >> (8 * star)) & 255
}

inline fn State.set_star(edit self, cell: Cell, star: Int, value: Int) {
  proved require cell.size == 3
  claim @keeps_all_but(old self, [cell])
  claim if 0 <= star < 3 and 0 <= value < 256 {
    every other in 0..3 {
      byte_of(@get(cell), other)
        == if other == star { value } else { byte_of((old self).get(cell), other) }
    }
  }

  proof if 0 <= star < 3 and 0 <= value < 256 { replaces_a_byte(@get(cell), star, value) }
  @set(cell, (@get(cell) & ~(255 << (8 * star))) | value << (8 * star))
}

// A 1 for each star whose byte is at least `least`. Both have to be below 128.
pub inline fn stars_from(bytes: Int, least: Int) -> Int {
  claim 0 <= result and are_below(result, 2)
  claim if are_below(bytes, 128) and 0 <= least <= 128 {
    result == stars_where(
      byte_of(bytes, 0) >= least,
      byte_of(bytes, 1) >= least,
      byte_of(bytes, 2) >= least,
    )
  }

  ((bytes + (128 - least) * each_star) >> 7) & each_star
}

// All of the stars fall at once, and then those that were caught or missed are put back, in the
// game's order.
inline fn State.move_stars(edit self, timing: Timing, edit progress: Progress) {
  require 0 <= progress.cycle < 256, @get(:stars_hit) <= each_star

  spec before = old self
  spec timer = before.get(:timer_count)
  spec start = Point { ..before.point(old progress), carry: true }
  spec end = start.after_stars(timing, timer)
  spec is_sane = start.game.is_sane()
    and before.is_in_tune(timing)
    and 0 <= start.cycle <= 32
    and 0 <= start.game.sound_lines <= 1
  claim never panics
  claim 0 <= progress.cycle < 512
  claim @keeps_the_rest(before)
  claim if is_sane {
    @is_in_tune(timing)
      and 0 <= progress.sound_lines <= lines_per_frame
      and @point(progress) == Point { ..end, game: end.game.with_hits_of(start.game) }
      and @get(:cpu_carry) <= 1
  }

  @set(:stars_y, @get(:stars_y) + (@get(:clock) & 1) * each_star)
  @set(:cpu_carry, 1)
  var landed = @get(:stars_hit) | stars_from(@get(:stars_y), missed_y)
  proof if is_sane { begins_pending(self, before, progress, timing, landed) }
  spec var turns = 0
  for landings in 0..3 {
    invariant @keeps_the_rest(before)
    invariant 0 <= landed < 1 << 17 and 0 <= progress.cycle < 256 + 64 * landings
    invariant if is_sane {
      turns >= landings
        and @can_land(timing, progress, turns)
        and @point(progress).is_pending(start, timing, timer, turns)
        and are_yet_to_land(landed, start.game, turns)
    }

    if landed == 0 { break }
    spec pending = @point(progress)
    star = landed.bit_width() / 8
    proof if is_sane {
      takes_the_highest_star(landed, start.game, turns)
      skips_falling_stars(pending, start, timing, timer, turns, 2 - star)
      lands_in_turn(pending, start, timing, timer, star)
    }

    landed ^= 1 << (8 * star)
    @land_star(timing, edit progress, star)
    spec turns = 3 - star
  }

  proof if is_sane {
    skips_falling_stars(@point(progress), start, timing, timer, turns, 3)
    ends_pending(@point(progress), start, timing, timer)
  }

  progress.cycle += 3 * falling_cycles
}

// Only the cycles that a star takes beyond a falling one's are added to the progress.
inline fn State.land_star(edit self, timing: Timing, edit progress: Progress, star: Int) {
  require 0 <= star < 3, 0 <= progress.cycle < 512

  spec before = old self
  claim never panics
  claim (old progress).cycle <= progress.cycle <= (old progress).cycle + 64
  claim @keeps_the_rest(before)
  claim if 0 <= star < 3 and before.can_land(timing, old progress, 2 - star) {
    @can_land(timing, progress, 3 - star)
      and @point(progress)
        == before.point(old progress).after_landing(timing, before.get(:timer_count), star)
  }

  spec is_sane = 0 <= star < 3 and before.can_land(timing, old progress, 2 - star)
  waited = (2 - star) * falling_cycles
  progress.cycle += waited
  spec began = @point(progress)
  prove if is_sane { began.game.star(star).hit == byte_of(@get(:stars_hit), star) } by {
    unfold @named()
  }

  if @star(:stars_hit, star) != 0 {
    @score_catch(timing, edit progress)
  } else {
    @set(:streak, 0)
    prove @game(0) == Game { ..before.game(0), streak: 0 } and @has_the_sound_of(before)
    progress.cycle += missing_cycles
  }

  spec ready = began.up_to_the_timer(timing, began.game.star(star).hit != 0)
  prove if is_sane {
    @game(progress.sound_lines) == ready.game and progress.cycle == ready.cycle
  }

  prove if is_sane {
    is_byte(timer_reads(before.get(:timer_count), timing, ready.cycle))
      and ready.game.seed == began.game.seed
  }

  @new_star(star, read_timer(@get(:timer_count), timing, progress.cycle))
  progress.cycle += new_star_cycles - waited - falling_cycles
}

inline fn State.score_catch(edit self, timing: Timing, edit progress: Progress) {
  require 0 <= progress.cycle < 1000

  spec before = old self
  spec began = old progress
  claim never panics
  claim (old progress).cycle <= progress.cycle <= (old progress).cycle + 32
  claim @keeps_the_rest(before)
  claim if before.is_in_tune(timing)
      and 0 <= began.sound_lines <= line_of(began.cycle) + 1
      and 0 <= began.cycle < 1000 {
    @is_in_tune(timing) and @point(progress) == before.point(began).caught(timing)
  }

  carries = @add_to_score()
  progress.cycle += scoring_cycles + timing.get(:multiply_cycles) + Int(carries)
  @catch_sound_up(timing, edit progress, line_of(progress.cycle) + 1)
  spec heard = @game(0)
  @set(:sound_pitch, @get(:streak) + 20)
  prove @game(0)
    == Game { ..heard, sound: Sound { ..heard.sound, pitch: (heard.streak + 20) % 256 } }

  progress.cycle += chime_cycles - 1
  @catch_sound_up(timing, edit progress, line_of(progress.cycle) + 1)
  spec pitched = @game(0)
  @set(:sound_volume, 15)
  prove @game(0) == Game { ..pitched, sound: Sound { ..pitched.sound, volume: 15 } }
  progress.cycle += 1
}

// Returns whether the score's low byte carries.
inline fn State.add_to_score(edit self) -> Bool {
  spec counted = Game { ..(old self).game(0), streak: ((old self).game(0).streak + 1) % 256 }
  claim @keeps_all_but(old self, [:streak, :score])
  claim @game(0) == counted.scored() and Int(result) == counted.score_carry()

  @set(:streak, @get(:streak) + 1)
  points = (5 * @get(:streak)) & 255
  carries = (@get(:score) & 255) + points > 255
  @set(:score, @get(:score) + points)
  carries
}

inline fn State.catch_sound_up(edit self, timing: Timing, edit progress: Progress, lines: Lines) {
  spec start = (old progress).sound_lines
  claim @keeps_all_but(old self, fading_cells())
  claim progress == Progress { ..old progress, sound_lines: lines }
  claim if (old self).is_in_tune(timing) and 0 <= start <= lines <= lines_per_frame {
    @is_in_tune(timing) and @game(lines) == (old self).game(start).caught_up(timing, lines)
  }

  proof if @is_silent() { silence_plays_nothing(@sound(), timing, start, lines) }
  if not @is_silent() { @play_sound(timing, progress.sound_lines, lines) }
  progress.sound_lines = lines
}

inline fn State.new_star(edit self, star: Int, timer: Int) {
  claim @keeps_all_but(old self, [:seed, :stars_x, :stars_y, :cpu_carry])
  spec seed = (old self).get(:seed)
  claim if 0 <= star < 3 and is_byte(timer) {
    @game(0) == (old self).game(0).with_new_star(star, seed_sum(timer, seed))
      and @get(:cpu_carry) == Int(star != 0 or seed_sum(timer, seed) > 255)
  }

  sum = (timer ^ @get(:seed)) + 77
  @set(:seed, sum)
  @set_star(:stars_x, star, sum & 63)
  @set_star(:stars_y, star, sum & 7)

  // The game moves star 0 last, so only its carry is left.
  @set(:cpu_carry, Int(star != 0) | sum >> 8)
}

inline fn State.show_bar(edit self) {
  claim @keeps_all_but(old self, [:bar, :cpu_carry])
  claim @game(0) == Game { ..(old self).game(0), bar: bar_of(@get(:streak)) }
  claim @get(:cpu_carry)
    == if @get(:streak) == 0 { (old self).get(:cpu_carry) } else { Int(@get(:streak) > 8) }

  streak = @get(:streak)
  @set(:bar, (1 << min(streak, 8)) - 1)
  if streak > 0 { @set(:cpu_carry, Int(streak > 8)) }
}

inline fn State.draw(edit self, timing: Timing, start: Cycle) {
  claim @keeps_all_but(old self, [
    :cpu_a,
    :cpu_zero,
    :stars_shown_x,
    :stars_shown_y,
    :paddle_shown_x,
  ])
  claim @game(0) == (old self).game(0).drawn(timing, start)
  claim @get(:cpu_a) == @get(:paddle_x) and @get(:cpu_zero) == Int(@get(:paddle_x) == 0)

  paddle_x = @get(:paddle_x)
  @set(:cpu_a, paddle_x)
  @set(:cpu_zero, Int(paddle_x == 0))

  last_store = start + drawing_cycles
  if last_store < first_drawn_cycle {
    @set(:stars_shown_x, @get(:stars_x))
    @set(:stars_shown_y, @get(:stars_y))
    @set(:paddle_shown_x, paddle_x)
    return
  }

  for star in 0..3 {
    invariant @keeps_all_but(old self, [:cpu_a, :cpu_zero, :stars_shown_x, :stars_shown_y])
    invariant @get(:cpu_a) == paddle_x and @get(:cpu_zero) == Int(paddle_x == 0)
    invariant every other in 0..3 {
      @star_of(other)
        == if other < star {
          (old self).star_of(other).drawn(timing, start + 6 * (2 - other))
        } else {
          (old self).star_of(other)
        }
    }

    cycle = start + 6 * (2 - star)
    if not is_locked(timing, cycle + 1) { @set_star(:stars_shown_x, star, @star(:stars_x, star)) }
    if not is_locked(timing, cycle + 3) { @set_star(:stars_shown_y, star, @star(:stars_y, star)) }
  }

  if not is_locked(timing, last_store) { @set(:paddle_shown_x, paddle_x) }
}

inline fn is_locked(timing: Timing, cycle: Int) -> Bool {
  cycle >= first_drawn_cycle and cycle % cycles_per_line < timing.get(:video_lock_cycles)
}

// A star is two pixels wide, and the paddle is eight.
inline fn State.stars_over_paddle(self) -> Int {
  claim are_below(result, 2)
  claim if are_below(@get(:stars_shown_x), 64)
      and are_below(@get(:stars_shown_y), missed_y)
      and @get(:paddle_shown_x) <= rightmost_paddle {
    every star in 0..3 {
      byte_of(result, star) == Int(
        touches(
          byte_of(@get(:stars_shown_x), star),
          byte_of(@get(:stars_shown_y), star),
          @get(:paddle_shown_x),
        )
      )
    }
  }

  right_pixels = @get(:stars_shown_x) + each_star
  left = @get(:paddle_shown_x)
  stars_from(@get(:stars_shown_y), touching_y)
    & stars_from(right_pixels, left)
    & ~stars_from(right_pixels, left + 9)
}

inline fn line_of(cycle: Int) -> Int { cycle.floor_div(cycles_per_line) }

// What `load timer_count` gives at a cycle of a frame that began with this count.
inline fn read_timer(began: Int, timing: Timing, cycle: Int) -> Int {
  claim if cycle >= 0 { result == timer_reads(began, timing, cycle) }

  count = began + max(line_of(cycle) + 1 - timing.get(:timer_rest_lines), 0)
  if count < 256 { return count }
  is_reloading = count == 256 and cycle % cycles_per_line < timing.get(:timer_reload_cycles)
  if is_reloading { 0 } else { count - timer_period }
}

// The count after one or more whole frames, with the overflow flag in the byte above it.
pub inline fn State.timer_after(self, timing: Timing, frames: BlockFrame) -> u16 {
  claim result == timer_model(@get(:timer_count), timing, frames)

  lines = lines_per_frame - ScanLine(timing.get(:timer_rest_lines))
  total = u16(@get(:timer_count)) + u16(frames) * u16(lines)
  count = if total < 256 { total } else { timer_reload + (total - 256) % timer_period }
  count | (if (count == timer_reload) & (total >= 256) { 256 } else { 0 })
}

// The same, from a count.
pub spec fn timer_model(count: Int, timing: Timing, frames: Int) -> Int {
  total = count + frames * (lines_per_frame - timing.get(:timer_rest_lines))
  if total < 256 { return total }
  past_reload = (total - 256) % timer_period
  timer_reload + past_reload + if past_reload == 0 { 256 } else { 0 }
}

pub spec fn State.timer(self) -> Int { @get(:timer_count) + 256 * @get(:timer_overflowed) }
