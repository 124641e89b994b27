// Follows game.asm through a frame, an instruction at a time.
part of state

// The processor is about to run the instruction at `pc`, and the game's bytes are these.
spec fn Play.is_at(self, cycle: Int, pc: Int, now: Game) -> Bool {
  world = @at(cycle)
  cycle >= 0
    and not world.is_lost
    and world.game == now
    and world.cpu.pc == pc
    and world.cpu.stall == 0
    and (cycle == 0 or not world.cpu.is_halted)
}

proof fn runs(play: Play, cycle: Int, pc: Int) {
  spec world = play.at(cycle)

  require 0 <= pc < 256, play.is_at(cycle, pc, world.game)

  claim play.at(cycle + 1) == play.executed(world, game.rom[pc], cycle)
}

proof fn picks_a_speed(play: Play, now: Game) {
  spec seen = play.buttons_after(1)

  require play.is_at(0, 19, now), now.is_sane(), play.is_sane()

  claim play.is_at(7 + speed_for(seen), 28, Game {
    ..now,
    clock: (now.clock + 1) % 256,
    speed: speed_for(seen),
  })

  runs(play, 0, 19)
  runs(play, 1, 20)
  runs(play, 2, 21)
  prove play.is_at(3, 22, Game { ..now, clock: (now.clock + 1) % 256 })
  runs(play, 3, 22)
  runs(play, 4, 23)
  runs(play, 5, 24)
  runs(play, 6, 25)
  runs(play, 7, 26)
  if seen & 4 != 0 { runs(play, 8, 27) }
}

proof fn goes_left(play: Play, cycle: Int, now: Game) {
  spec seen = play.buttons_after(1)

  require play.is_at(cycle, 28, now), cycle <= 9, now.is_sane(), play.is_sane()

  claim play.is_at(cycle + left_cycles(now.paddle_x, now.speed, seen), 35, Game {
    ..now,
    paddle_x: moved_left(now.paddle_x, now.speed, seen),
  })

  runs(play, cycle, 28)
  runs(play, cycle + 1, 29)
  runs(play, cycle + 2, 30)
  if seen & 1 != 0 {
    runs(play, cycle + 3, 31)
    runs(play, cycle + 4, 32)
    runs(play, cycle + 5, 33)
    if now.paddle_x >= now.speed { runs(play, cycle + 6, 34) }
  }
}

proof fn goes_right(play: Play, cycle: Int, now: Game) {
  spec seen = play.buttons_after(1)

  require play.is_at(cycle, 35, now), cycle <= 16, now.is_sane(), now.speed <= 2, play.is_sane()

  claim play.is_at(cycle + right_cycles(now.paddle_x, now.speed, seen), 43, Game {
    ..now,
    paddle_x: moved_right(now.paddle_x, now.speed, seen),
  })

  runs(play, cycle, 35)
  runs(play, cycle + 1, 36)
  runs(play, cycle + 2, 37)
  if seen & 2 != 0 {
    runs(play, cycle + 3, 38)
    runs(play, cycle + 4, 39)
    runs(play, cycle + 5, 40)
    runs(play, cycle + 6, 41)
    if now.paddle_x + now.speed <= rightmost_paddle { runs(play, cycle + 7, 42) }
  }
}

proof fn shakes(play: Play, cycle: Int, now: Game) {
  spec seen = play.buttons_after(1)
  spec end = cycle + shake_cycles(seen)

  require play.is_at(cycle, 43, now), cycle <= 24, now.is_sane(), play.is_sane()

  claim play.is_at(end, 51, now.shaken(play.timing, seen)) and play.at(end).cpu.x == 3

  runs(play, cycle, 43)
  runs(play, cycle + 1, 44)
  runs(play, cycle + 2, 45)
  if seen & 8 != 0 {
    runs(play, cycle + 3, 46)
    runs(play, cycle + 4, 47)
    runs(play, cycle + 5, 48)
    runs(play, cycle + 6, 49)
  }

  runs(play, end - 1, 50)
}

// The same, in the loop over the stars. X counts them from 1.
spec fn Play.is_on_star(self, cycle: Int, pc: Int, now: Game, star: Int) -> Bool {
  0 <= star < 3 and cycle < 1900 and @is_at(cycle, pc, now) and @at(cycle).cpu.x == star + 1
}

proof fn falls_a_row(play: Play, cycle: Int, now: Game, star: Int) {
  spec fallen = now.fallen(star)

  require play.is_on_star(cycle, 51, now, star), cycle < 400, now.is_sane(), now.star(star).hit == 0

  claim if fallen.star(star).y < missed_y {
    play.is_on_star(cycle + 8, 85, fallen, star) and play.at(cycle + 8).cpu.carry
  } else {
    play.is_on_star(cycle + 11, 76, Game { ..fallen, streak: 0 }, star)
  }

  runs(play, cycle, 51)
  runs(play, cycle + 1, 52)
  runs(play, cycle + 2, 53)
  runs(play, cycle + 3, 54)
  prove play.is_on_star(cycle + 4, 55, now, star) and play.at(cycle + 4).cpu.a == now.clock % 2
  runs(play, cycle + 4, 55)
  runs(play, cycle + 5, 56)
  prove play.is_on_star(cycle + 6, 57, fallen, star)
    and play.at(cycle + 6).cpu.a == fallen.star(star).y
  runs(play, cycle + 6, 57)
  runs(play, cycle + 7, 58)
  if fallen.star(star).y >= missed_y {
    runs(play, cycle + 8, 59)
    runs(play, cycle + 9, 60)
    runs(play, cycle + 10, 61)
  }
}

proof fn stalls(play: Play, cycle: Int, cycles: Int) {
  spec world = play.at(cycle)

  require cycle > 0, not world.cpu.is_halted, 0 <= cycles <= world.cpu.stall
  require cycle + cycles < 1900, world.game.is_set_up()

  claim play.at(cycle + cycles)
    == World { ..world, cpu: Cpu { ..world.cpu, stall: world.cpu.stall - cycles } }

  if cycles > 0 { stalls(play, cycle, cycles - 1) }
}

proof fn catches(play: Play, cycle: Int, now: Game, star: Int) {
  spec end = cycle + 6 + play.timing.get(:multiply_cycles)
  spec streak = (now.streak + 1) % 256

  require play.is_on_star(cycle, 51, now, star), cycle < 400, now.is_sane(), now.star(star).hit != 0

  claim play.is_on_star(end, 67, Game { ..now.unhit(star), streak }, star)
  claim play.at(end).cpu.a == streak * 5 % 256

  runs(play, cycle, 51)
  runs(play, cycle + 1, 52)
  runs(play, cycle + 2, 62)
  runs(play, cycle + 3, 63)
  prove play.is_on_star(cycle + 4, 64, now.unhit(star), star)
  runs(play, cycle + 4, 64)
  runs(play, cycle + 5, 65)
  runs(play, cycle + 6, 66)
  stalls(play, cycle + 7, play.timing.get(:multiply_cycles) - 1)
}

proof fn scores(play: Play, cycle: Int, now: Game, star: Int) {
  require play.is_on_star(cycle, 67, now, star),
    cycle < 500,
    now.is_sane(),
    play.at(cycle).cpu.a == now.points()
  claim play.is_on_star(cycle + 3 + now.score_carry(), 71, now.scored(), star)

  runs(play, cycle, 67)
  runs(play, cycle + 1, 68)
  runs(play, cycle + 2, 69)
  if now.score_carry() == 1 { runs(play, cycle + 3, 70) }
}

proof fn chimes(play: Play, cycle: Int, now: Game, star: Int) {
  require play.is_on_star(cycle, 71, now, star), cycle < 600, now.is_sane()
  claim play.is_on_star(cycle + 5, 76, now.chimed(play.timing, cycle + 2), star)

  runs(play, cycle, 71)
  runs(play, cycle + 1, 72)
  runs(play, cycle + 2, 73)
  runs(play, cycle + 3, 74)
  runs(play, cycle + 4, 75)
}

proof fn makes_a_star(play: Play, cycle: Int, now: Game, star: Int) {
  spec sum = seed_sum(timer_reads(play.timer, play.timing, cycle), now.seed)

  require play.is_on_star(cycle, 76, now, star),
    cycle < 700,
    now.is_set_up(),
    is_byte(now.seed),
    play.is_sane()

  claim play.is_on_star(cycle + 9, 85, now.with_new_star(star, sum), star)
  claim play.at(cycle + 9).cpu.carry == (sum > 255)

  runs(play, cycle, 76)
  runs(play, cycle + 1, 77)
  runs(play, cycle + 2, 78)
  runs(play, cycle + 3, 79)
  prove play.is_on_star(cycle + 4, 80, Game { ..now, seed: sum % 256 }, star)
  runs(play, cycle + 4, 80)
  runs(play, cycle + 5, 81)
  runs(play, cycle + 6, 82)
  runs(play, cycle + 7, 83)
  runs(play, cycle + 8, 84)
}

proof fn leaves_a_star(play: Play, cycle: Int, now: Game, star: Int) {
  spec cpu = play.at(cycle + 2).cpu

  require play.is_on_star(cycle, 85, now, star), now.is_set_up()

  claim play.is_at(cycle + 2, if star == 0 { 87 } else { 51 }, now)
  claim cpu.x == star and cpu.carry == play.at(cycle).cpu.carry

  runs(play, cycle, 85)
  runs(play, cycle + 1, 86)
}

proof fn moves_a_star(play: Play, before: Point, star: Int) {
  spec (now, cycle) = (before.game, before.cycle)
  spec after = before.moved(play.timing, play.timer, star)

  require play.is_on_star(cycle, 51, now, star), cycle < 300, now.is_sane(), play.is_sane()

  claim play.is_at(after.cycle, if star == 0 { 87 } else { 51 }, after.game)
  claim play.at(after.cycle).cpu.x == star and play.at(after.cycle).cpu.carry == after.carry

  unfold before.moved(play.timing, play.timer, star)
  if now.star(star).hit != 0 {
    spec counted = Game { ..now.unhit(star), streak: (now.streak + 1) % 256 }
    spec multiplied = cycle + 6 + play.timing.get(:multiply_cycles)
    spec landed = Point { ..before, game: now.unhit(star) }.caught(play.timing)
    catches(play, cycle, now, star)
    scores(play, multiplied, counted, star)
    chimes(play, multiplied + 3 + counted.score_carry(), counted.scored(), star)
    makes_a_star(play, landed.cycle, landed.game, star)
  } else {
    falls_a_row(play, cycle, now, star)
    if now.fallen(star).star(star).y >= missed_y {
      makes_a_star(play, cycle + 11, Game { ..now.fallen(star), streak: 0 }, star)
    }
  }

  leaves_a_star(play, after.cycle - 2, after.game, star)
}

// The loop that lights a bit of the bar for each star in the streak, after some of its passes.
proof fn grows_the_bar(play: Play, cycle: Int, now: Game, passes: Int) {
  spec at = cycle + 5 * passes
  spec cpu = play.at(at).cpu

  require play.is_at(cycle, 90, now),
    cycle < 400,
    now.is_set_up(),
    0 <= passes <= now.streak < 256,
    now.streak > 0
  require play.at(cycle).cpu.a == 0, play.at(cycle).cpu.x == now.streak

  claim play.is_at(at, if passes == now.streak { 95 } else { 90 }, Game {
    ..now,
    bar: if passes == 0 { now.bar } else { bar_of(passes - 1) },
  })

  claim cpu.a == bar_of(passes)
    and cpu.x == now.streak - passes
    and (passes == 0 or cpu.carry == (passes > 8))

  if passes > 0 {
    grows_the_bar(play, cycle, now, passes - 1)
    bar_doubles(passes - 1)
    runs(play, at - 5, 90)
    runs(play, at - 4, 91)
    runs(play, at - 3, 92)
    runs(play, at - 2, 93)
    runs(play, at - 1, 94)
  }
}

proof fn bar_doubles(lit: Int) {
  require lit >= 0
  claim (2 * bar_of(lit) % 256) | 1 == bar_of(lit + 1) and (2 * bar_of(lit) > 255) == (lit >= 8)
}

proof fn shows_the_bar(play: Play, before: Point) {
  spec (now, cycle) = (before.game, before.cycle)
  spec after = before.with_bar()

  require play.is_at(cycle, 87, now),
    cycle < 300,
    now.is_sane(),
    play.at(cycle).cpu.carry == before.carry

  claim play.is_on_star(after.cycle, 97, after.game, 2)
    and play.at(after.cycle).cpu.carry == after.carry

  runs(play, cycle, 87)
  runs(play, cycle + 1, 88)
  runs(play, cycle + 2, 89)
  if now.streak > 0 { grows_the_bar(play, cycle + 3, now, now.streak) }
  runs(play, after.cycle - 2, 95)
  runs(play, after.cycle - 1, 96)
}

proof fn draws_a_star(play: Play, cycle: Int, now: Game, star: Int) {
  spec cpu = play.at(cycle + 6).cpu

  require play.is_on_star(cycle, 97, now, star), now.is_set_up()

  claim play.is_at(
    cycle + 6,
    if star == 0 { 103 } else { 97 },
    now.with_star_drawn(play.timing, star, cycle),
  )
  claim cpu.x == star and cpu.carry == play.at(cycle).cpu.carry

  runs(play, cycle, 97)
  runs(play, cycle + 1, 98)
  runs(play, cycle + 2, 99)
  runs(play, cycle + 3, 100)
  runs(play, cycle + 4, 101)
  runs(play, cycle + 5, 102)
}

proof fn stays_halted(play: Play, cycle: Int, end: Int) {
  require 0 < cycle <= end, play.at(cycle).cpu.is_halted, play.at(cycle).game.is_set_up()
  claim play.at(end) == play.at(cycle)
  decreases end - cycle

  if end > cycle { stays_halted(play, cycle, end - 1) }
}

proof fn draws(play: Play, before: Point) {
  spec (now, cycle) = (before.game, before.cycle)

  require play.is_on_star(cycle, 97, now, 2),
    cycle < 1800,
    now.is_set_up(),
    play.at(cycle).cpu.carry == before.carry

  claim play.at(cycles_per_frame)
    == halted(now.drawn(play.timing, cycle), now.paddle_x, now.paddle_x == 0, before.carry)

  spec one = now.with_star_drawn(play.timing, 2, cycle)
  draws_a_star(play, cycle, now, 2)
  draws_a_star(play, cycle + 6, one, 1)
  draws_a_star(play, cycle + 12, one.with_star_drawn(play.timing, 1, cycle + 6), 0)
  runs(play, cycle + 18, 103)
  runs(play, cycle + 19, 104)
  runs(play, cycle + 20, 105)
  runs(play, cycle + 21, 18)
  stays_halted(play, cycle + 22, cycles_per_frame)
}

// A frame's instructions do what the steps say.
proof fn plays_the_steps(play: Play, now: Game) {
  spec seen = play.buttons_after(1)

  require play.is_at(0, 19, now), now.is_sane(), play.is_sane()

  claim play.at(cycles_per_frame) == now.after_play(play.timing, play.timer, seen)

  spec fast = Game { ..now, clock: (now.clock + 1) % 256, speed: speed_for(seen) }
  spec left = Game { ..fast, paddle_x: moved_left(now.paddle_x, fast.speed, seen) }
  spec went_left = 7 + fast.speed + left_cycles(now.paddle_x, fast.speed, seen)
  picks_a_speed(play, now)
  goes_left(play, 7 + fast.speed, fast)
  goes_right(play, went_left, left)
  shakes(play, went_left + right_cycles(left.paddle_x, fast.speed, seen), now.steered(seen))

  spec began = now.before_stars(play.timing, seen)
  spec one = began.moved(play.timing, play.timer, 2)
  spec two = one.moved(play.timing, play.timer, 1)
  spec three = two.moved(play.timing, play.timer, 0)
  moves_a_star(play, began, 2)
  moves_a_star(play, one, 1)
  moves_a_star(play, two, 0)
  shows_the_bar(play, three)
  draws(play, three.with_bar())
}

proof fn places_a_star(play: Play, cycle: Int, now: Game, star: Int) {
  spec seed = now.seed + 17
  spec placed = Star { ..now.star(star), x: seed, y: seed, shape: 0xc0 }
  spec cpu = play.at(cycle + 9).cpu

  require play.is_on_star(cycle, 9, now, star), cycle < 64, play.timer == 0, 0 <= now.seed < 64

  claim play.is_at(cycle + 9, if star == 0 { 18 } else { 9 }, Game {
    ..now.with_star(star, placed),
    seed,
  })

  claim cpu.x == star and cpu.a == 0xc0 and cpu.zero == (star == 0) and not cpu.carry

  runs(play, cycle, 9)
  runs(play, cycle + 1, 10)
  runs(play, cycle + 2, 11)
  runs(play, cycle + 3, 12)
  runs(play, cycle + 4, 13)
  runs(play, cycle + 5, 14)
  runs(play, cycle + 6, 15)
  runs(play, cycle + 7, 16)
  runs(play, cycle + 8, 17)
}

proof fn powers_on(play: Play) {
  require play.is_at(0, 0, blank_game()), play.timer == 0
  claim play.at(cycles_per_frame) == halted(new_game(), 0xc0, true, false)

  runs(play, 0, 0)
  runs(play, 1, 1)
  runs(play, 2, 2)
  runs(play, 3, 3)
  runs(play, 4, 4)
  runs(play, 5, 5)
  runs(play, 6, 6)
  runs(play, 7, 7)
  runs(play, 8, 8)
  places_a_star(play, 9, play.at(9).game, 2)
  places_a_star(play, 18, play.at(18).game, 1)
  places_a_star(play, 27, play.at(27).game, 0)
  runs(play, 36, 18)
  stays_halted(play, 37, cycles_per_frame)
}
