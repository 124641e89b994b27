// What each part of game.asm does, and how many cycles it takes. The instructions and the
// translation are both proved to do this.
part of state

// The game at some cycle of a frame.
spec data Point { game: Game, cycle: Int, carry: Bool }

spec fn Play.is_sane(self) -> Bool {
  is_byte(@timer) and 0 <= @old_buttons < 16 and 0 <= @buttons < 16
}

spec fn Star.is_sane(self) -> Bool {
  0 <= @x < 64
    and 0 <= @shown_x < 64
    and 0 <= @y < missed_y
    and 0 <= @shown_y < missed_y
    and 0 <= @hit <= 1
}

spec fn Game.is_sane(self) -> Bool {
  @is_set_up()
    and 0 <= @paddle_x <= rightmost_paddle
    and 0 <= @paddle_shown_x <= rightmost_paddle
    and is_byte(@speed)
    and is_byte(@clock)
    and is_byte(@streak)
    and is_byte(@score_low)
    and is_byte(@score_high)
    and is_byte(@seed)
    and @first.is_sane()
    and @second.is_sane()
    and @third.is_sane()
    and @sound.is_in_range()
}

spec fn blank_game() -> Game {
  star = Star { x: 0, y: 0, shown_x: 0, shown_y: 0, hit: 0, shape: 0 }
  Game {
    paddle_x: 0,
    paddle_shown_x: 0,
    paddle_shown_y: 0,
    paddle_shape: 0,
    speed: 0,
    clock: 0,
    streak: 0,
    score_low: 0,
    score_high: 0,
    seed: 0,
    bar: 0,
    timer_reload: 0,
    first: star,
    second: star,
    third: star,
    sound: Sound { pitch: 0, volume: 0, phase: 0, fade: 0, shake: 0, meter: 0 },
    sound_lines: 0,
  }
}

spec fn new_game() -> Game {
  star = Star { ..blank_game().first, shape: 0xc0 }
  Game {
    ..blank_game(),
    timer_reload,
    paddle_x: 28,
    paddle_shown_y: 58,
    paddle_shape: 0xff,
    seed: 51,
    first: Star { ..star, x: 51, y: 51 },
    second: Star { ..star, x: 34, y: 34 },
    third: Star { ..star, x: 17, y: 17 },
  }
}

spec fn halted(now: Game, a: Int, zero: Bool, carry: Bool) -> World {
  World {
    cpu: Cpu { a, x: 0, pc: 19, zero, carry, stall: 0, is_halted: true },
    game: now,
    is_lost: false,
  }
}

spec fn speed_for(seen: Int) -> Int {
  if seen & 4 == 0 { 1 } else { 2 }
}

spec fn moved_left(x: Int, speed: Int, seen: Int) -> Int {
  if seen & 1 != 0 and x >= speed { x - speed } else { x }
}

spec fn left_cycles(x: Int, speed: Int, seen: Int) -> Int {
  if seen & 1 == 0 { 3 } else if x < speed { 6 } else { 7 }
}

spec fn moved_right(x: Int, speed: Int, seen: Int) -> Int {
  if seen & 2 != 0 and x + speed <= rightmost_paddle { x + speed } else { x }
}

spec fn right_cycles(x: Int, speed: Int, seen: Int) -> Int {
  if seen & 2 == 0 { 3 } else if x + speed > rightmost_paddle { 7 } else { 8 }
}

spec fn shake_cycles(seen: Int) -> Int {
  if seen & 8 == 0 { 4 } else { 8 }
}

spec fn steered_x(x: Int, seen: Int) -> Int {
  moved_right(moved_left(x, speed_for(seen), seen), speed_for(seen), seen)
}

spec fn steering_cycles(x: Int, seen: Int) -> Int {
  speed = speed_for(seen)
  7
    + speed
    + left_cycles(x, speed, seen)
    + right_cycles(moved_left(x, speed, seen), speed, seen)
    + shake_cycles(seen)
}

spec fn Game.steered(self, seen: Int) -> Game {
  Game {
    ..self,
    clock: (@clock + 1) % 256,
    speed: speed_for(seen),
    paddle_x: steered_x(@paddle_x, seen),
  }
}

spec fn Game.shaken(self, timing: Timing, seen: Int) -> Game {
  if seen & 8 == 0 { return self }
  heard = @caught_up(timing, 1)
  Game { ..heard, first: Star { ..@first, x: (@first.x + heard.sound.shake) % 64 } }
}

spec fn Game.before_stars(self, timing: Timing, seen: Int) -> Point {
  Point {
    game: @steered(seen).shaken(timing, seen),
    cycle: steering_cycles(@paddle_x, seen),
    carry: true,
  }
}

spec fn Game.fallen(self, star: Int) -> Game {
  @with_star(star, Star { ..@star(star), y: @star(star).y + @clock % 2 })
}

spec fn Game.unhit(self, star: Int) -> Game { @with_star(star, Star { ..@star(star), hit: 0 }) }

spec fn Game.points(self) -> Int { @streak * 5 % 256 }

spec fn Game.score_carry(self) -> Int { Int(@score_low + @points() > 255) }

spec fn Game.scored(self) -> Game {
  Game {
    ..self,
    score_low: (@score_low + @points()) % 256,
    score_high: (@score_high + @score_carry()) % 256,
  }
}

// The pitch is stored in this cycle, and the volume two cycles later.
spec fn Game.chimed(self, timing: Timing, cycle: Int) -> Game {
  var now = @caught_up(timing, cycle / cycles_per_line + 1)
  now.sound.pitch = (@streak + 20) % 256
  now = now.caught_up(timing, (cycle + 2) / cycles_per_line + 1)
  now.sound.volume = 15
  now
}

// From the start of a caught star's turn, up to where it reads the timer.
spec fn Point.caught(self, timing: Timing) -> Point {
  counted = Game { ..@game, streak: (@game.streak + 1) % 256 }
  chime = @cycle + 11 + timing.get(:multiply_cycles) + counted.score_carry()
  Point { ..self, game: counted.scored().chimed(timing, chime), cycle: chime + 3 }
}

spec fn seed_sum(timer: Int, seed: Int) -> Int {
  claim if is_byte(timer) and is_byte(seed) { 77 <= result <= 77 + 255 }

  (timer ^ seed) + 77
}

spec fn Game.with_new_star(self, star: Int, sum: Int) -> Game {
  Game { ..@with_star(star, Star { ..@star(star), x: sum % 64, y: sum % 8 }), seed: sum % 256 }
}

// One star's whole turn, in a frame that began with this count in the timer.
spec fn Point.moved(self, timing: Timing, timer: Int, star: Int) -> Point {
  opaque

  claim @cycle < result.cycle <= @cycle + 42
  claim if @game.is_sane() and is_byte(timer) and 0 <= @cycle < 1000 and 0 <= star < 3 {
    result.game.is_sane()
  }

  fallen = @game.fallen(star)
  if @game.star(star).hit == 0 and fallen.star(star).y < missed_y {
    return Point { game: fallen, cycle: @cycle + falling_cycles, carry: true }
  }

  is_caught = @game.star(star).hit != 0
  Point { ..self, game: if is_caught { @game.unhit(star) } else { fallen } }.landed(
    timing, timer, star, is_caught,
  )
}

spec fn Point.up_to_the_timer(self, timing: Timing, is_caught: Bool) -> Point {
  if is_caught { return @caught(timing) }
  Point { ..self, game: Game { ..@game, streak: 0 }, cycle: @cycle + 11 }
}

spec fn Point.landed(self, timing: Timing, timer: Int, star: Int, is_caught: Bool) -> Point {
  landed = @up_to_the_timer(timing, is_caught)
  sum = seed_sum(timer_reads(timer, timing, landed.cycle), @game.seed)
  Point { game: landed.game.with_new_star(star, sum), cycle: landed.cycle + 11, carry: sum > 255 }
}

spec fn Point.with_bar(self) -> Point {
  streak = @game.streak
  Point {
    game: Game { ..@game, bar: bar_of(streak) },
    cycle: @cycle + 5 + 5 * streak,
    carry: if streak == 0 { @carry } else { streak > 8 },
  }
}

spec fn is_locked_at(timing: Timing, cycle: Int) -> Bool {
  cycle >= first_drawn_cycle and cycle % cycles_per_line < timing.get(:video_lock_cycles)
}

spec fn Star.drawn(self, timing: Timing, cycle: Int) -> Star {
  Star {
    ..self,
    shown_x: if is_locked_at(timing, cycle + 1) { @shown_x } else { @x },
    shown_y: if is_locked_at(timing, cycle + 3) { @shown_y } else { @y },
  }
}

spec fn Game.with_star_drawn(self, timing: Timing, star: Int, cycle: Int) -> Game {
  @with_star(star, @star(star).drawn(timing, cycle))
}

spec fn Game.drawn(self, timing: Timing, cycle: Int) -> Game {
  Game {
    ..self,
    third: @third.drawn(timing, cycle),
    second: @second.drawn(timing, cycle + 6),
    first: @first.drawn(timing, cycle + 12),
    paddle_shown_x: if is_locked_at(timing, cycle + 19) { @paddle_shown_x } else { @paddle_x },
  }
}

spec fn Point.after_stars(self, timing: Timing, timer: Int) -> Point {
  @moved(timing, timer, 2).moved(timing, timer, 1).moved(timing, timer, 0)
}

// All of a frame's instructions, up to the halt.
spec fn Game.after_play(self, timing: Timing, timer: Int, seen: Int) -> World {
  end = @before_stars(timing, seen).after_stars(timing, timer).with_bar()
  halted(end.game.drawn(timing, end.cycle), end.game.paddle_x, end.game.paddle_x == 0, end.carry)
}
