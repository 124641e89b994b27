// The machine as the game's instructions see it, with a name for each byte that they use. The
// devices aren't run: what they would hold is worked out when an instruction reads it.
part of state

spec data Star { x: Int, y: Int, shown_x: Int, shown_y: Int, hit: Int, shape: Int }

spec data Sound { pitch: Int, volume: Int, phase: Int, fade: Int, shake: Int, meter: Int }

spec data Game {
  paddle_x: Int,
  paddle_shown_x: Int,
  paddle_shown_y: Int,
  paddle_shape: Int,
  speed: Int,
  clock: Int,
  streak: Int,
  score_low: Int,
  score_high: Int,
  seed: Int,
  bar: Int,
  timer_reload: Int,
  first: Star,
  second: Star,
  third: Star,
  // The sound is as it was after this many of the frame's lines.
  sound: Sound,
  sound_lines: Int,
}

// It's lost once an instruction does something that's left out here.
spec data World { cpu: Cpu, game: Game, is_lost: Bool }

// One frame: how it begins, and the buttons that the pad had before it and has in it.
spec data Play { timing: Timing, began: World, timer: Int, old_buttons: Int, buttons: Int }

spec fn Game.star(self, star: Int) -> Star {
  if star == 0 { @first } else if star == 1 { @second } else { @third }
}

spec fn Game.with_star(self, star: Int, value: Star) -> Game {
  Game {
    ..self,
    first: if star == 0 { value } else { @first },
    second: if star == 1 { value } else { @second },
    third: if star == 2 { value } else { @third },
  }
}

// The bytes that only instructions write, until the paddle is drawn.
spec fn Game.variable(self, address: Int) -> Int {
  match address {
    0x0201 => @timer_reload
    0x0405..=0x0407 => @star(address - 0x0405).hit
    0x0410 => @paddle_shown_x
    0x0411..=0x0413 => @star(address - 0x0411).shown_x
    0x0414 => @paddle_shown_y
    0x0415..=0x0417 => @star(address - 0x0415).shown_y
    0x0418 => @paddle_shape
    0x0419..=0x041b => @star(address - 0x0419).shape
    0x1000 => @paddle_x
    0x1001 => @speed
    0x1003..=0x1005 => @star(address - 0x1003).x
    0x1007..=0x1009 => @star(address - 0x1007).y
    0x100a => @clock
    0x100b => @streak
    0x100c => @score_low
    0x100d => @score_high
    0x100e => @seed
    0x100f => @bar
    else => 0
  }
}

spec fn is_variable(address: Int) -> Bool {
  address is 0x0201 | 0x0405..=0x0407 | 0x0410..=0x041b | 0x1000..=0x1001 | 0x1003..=0x1005
    | 0x1007..=0x100f
}

spec fn Star.stored(self, offset: Int, value: Int) -> Star {
  Star {
    x: if offset == 0x1003 { value } else { @x },
    y: if offset == 0x1007 { value } else { @y },
    shown_x: if offset == 0x0411 { value } else { @shown_x },
    shown_y: if offset == 0x0415 { value } else { @shown_y },
    hit: if offset == 0x0405 { value } else { @hit },
    shape: if offset == 0x0419 { value } else { @shape },
  }
}

spec fn Game.with_variable(self, address: Int, value: Int) -> Game {
  Game {
    ..self,
    paddle_x: if address == 0x1000 { value } else { @paddle_x },
    paddle_shown_x: if address == 0x0410 { value } else { @paddle_shown_x },
    paddle_shown_y: if address == 0x0414 { value } else { @paddle_shown_y },
    paddle_shape: if address == 0x0418 { value } else { @paddle_shape },
    speed: if address == 0x1001 { value } else { @speed },
    clock: if address == 0x100a { value } else { @clock },
    streak: if address == 0x100b { value } else { @streak },
    score_low: if address == 0x100c { value } else { @score_low },
    score_high: if address == 0x100d { value } else { @score_high },
    seed: if address == 0x100e { value } else { @seed },
    bar: if address == 0x100f { value } else { @bar },
    timer_reload: if address == 0x0201 { value } else { @timer_reload },
    first: @first.stored(address, value),
    second: @second.stored(address - 1, value),
    third: @third.stored(address - 2, value),
  }
}

spec fn is_byte(value: Int) -> Bool { 0 <= value < 256 }

spec fn Sound.is_in_range(self) -> Bool {
  is_byte(@pitch)
    and is_byte(@volume)
    and is_byte(@phase)
    and is_byte(@fade)
    and is_byte(@shake)
    and is_byte(@meter)
}

spec fn Sound.ticked(self, timing: Timing, line: Int) -> Sound {
  var next = self, sample = 0
  if @volume > 0 {
    next.phase = (@phase + @pitch) % 256
    if next.phase >= 128 { sample = @volume }
    if @fade + 1 >= timing.get(:sound_fade_lines) {
      (next.volume, next.fade) = (@volume - 1, 0)
    } else {
      next.fade = @fade + 1
    }
  }

  slot = (line + timing.get(:sound_delay_lines)) % lines_per_frame
  Sound {
    ..next,
    shake: if slot == 8 { sample } else { @shake },
    meter: if slot == 32 { sample } else { @meter },
  }
}

spec fn Sound.played(self, timing: Timing, start: Int, end: Int) -> Sound {
  opaque

  decreases end - start
  claim if @is_in_range() { result.is_in_range() }

  if end <= start { self } else { @played(timing, start, end - 1).ticked(timing, end - 1) }
}

spec fn Game.caught_up(self, timing: Timing, lines: Int) -> Game {
  Game { ..self, sound: @sound.played(timing, @sound_lines, lines), sound_lines: lines }
}

// The timer's count after so many of a frame's lines, if it's reloaded with what the game asks for.
spec fn count_after(began: Int, timing: Timing, lines: Int) -> Int {
  count = began + max(lines - timing.get(:timer_rest_lines), 0)
  if count < 256 { count } else { count - timer_period }
}

spec fn overflows_in(began: Int, timing: Timing, lines: Int) -> Bool {
  began + max(lines - timing.get(:timer_rest_lines), 0) == 256
}

spec fn timer_reads(began: Int, timing: Timing, cycle: Int) -> Int {
  lines = cycle / cycles_per_line + 1
  is_reloading = overflows_in(began, timing, lines)
    and cycle % cycles_per_line < timing.get(:timer_reload_cycles)
  if is_reloading { 0 } else { count_after(began, timing, lines) }
}

spec fn Play.buttons_after(self, lines: Int) -> Int {
  if lines > @timing.get(:pad_line) { @buttons } else { @old_buttons }
}

spec fn Play.load(self, now: Game, cycle: Int, address: Int) -> Int {
  lines = cycle / cycles_per_line + 1
  match address {
    0x0100 => @buttons_after(lines)
    0x0200 => timer_reads(@timer, @timing, cycle)
    0x0348 => now.caught_up(@timing, lines).sound.shake
    0x0360 => now.caught_up(@timing, lines).sound.meter
    else => now.variable(address)
  }
}

spec fn Play.store(self, now: Game, cycle: Int, address: Int, value: Int) -> Game {
  heard = now.caught_up(@timing, cycle / cycles_per_line + 1)
  match address {
    0x0300 => Game { ..heard, sound: Sound { ..heard.sound, pitch: value } }
    0x0301 => Game { ..heard, sound: Sound { ..heard.sound, volume: value } }
    else => now.with_variable(address, value)
  }
}

// The paddle is first drawn on this line, which has to find the processor halted.
const paddle_line = blank_lines + 58

// The game has set up the timer and the sprites.
spec fn Game.is_set_up(self) -> Bool {
  @timer_reload == timer_reload
    and @paddle_shown_y == 58
    and @paddle_shape == 0xff
    and @first.shape == 0xc0
    and @second.shape == 0xc0
    and @third.shape == 0xc0
}

spec fn knows_of(instruction: Instruction, address: Int) -> Bool {
  if instruction.op is :store {
    is_variable(address) or address is 0x0300 | 0x0301 | 0x1010
  } else if instruction.op is :increment | :decrement {
    is_variable(address)
  } else {
    instruction.mode is :immediate
      or is_variable(address)
      or address is 0x0100 | 0x0200 | 0x0348 | 0x0360
  }
}

spec fn Play.executed(self, world: World, instruction: Instruction, cycle: Int) -> World {
  address = world.cpu.address_of(instruction)
  is_reached = not is_out_of_reach(@timing, cycle, address)
  value = if instruction.mode is :immediate {
    instruction.operand % 256
  } else if is_reached {
    @load(world.game, cycle, address)
  } else {
    255
  }

  World {
    cpu: Cpu { ..world.cpu, is_halted: false }.executed(instruction, value, @timing),
    game: if is_reached and world.cpu.stores(instruction, value) is some(stored) {
      @store(world.game, cycle, address, stored)
    } else if address == 0x0348 {
      world.game.caught_up(@timing, cycle / cycles_per_line + 1)
    } else {
      world.game
    },
    is_lost: world.is_lost
      or not knows_of(instruction, address)
      or cycle >= paddle_line * cycles_per_line
      or not (world.game.is_set_up() or @timer == 0 and cycle < first_drawn_cycle),
  }
}

// The machine after so many cycles.
spec fn Play.at(self, cycles: Int) -> World {
  opaque

  if cycles <= 0 { return @began }
  world = @at(cycles - 1)
  is_lost = world.is_lost or not world.game.is_set_up()
  if world.cpu.is_halted and cycles > 1 { return World { ..world, is_lost } }
  if world.cpu.stall > 0 {
    cpu = Cpu { ..world.cpu, stall: world.cpu.stall - 1, is_halted: false }
    return World { ..world, cpu, is_lost: is_lost or cycles > paddle_line * cycles_per_line }
  }

  @executed(world, game.rom[world.cpu.pc.floor_mod(256)], cycles - 1)
}
