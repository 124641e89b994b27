// Ties the machine that has a name for each byte to the rules that the interpreter follows.
part of state

spec fn is_plain(address: Int) -> Bool {
  Register.cpu_pc.address < address < memory_size
    and not is_left_out(address)
    and address is not 0x0100 | 0x0200 | 0x0202 | 0x0300..=0x0303 | 0x0348 | 0x0360 | 0x0400
}

spec fn sound_in(bytes: [u8]) -> Sound {
  Sound {
    pitch: peek(bytes, 0x0300),
    volume: peek(bytes, 0x0301),
    phase: peek(bytes, 0x0302),
    fade: peek(bytes, 0x0303),
    shake: peek(bytes, 0x0348),
    meter: peek(bytes, 0x0360),
  }
}

spec fn has_registers(bytes: [u8], cpu: Cpu) -> Bool {
  cpu_in(bytes) == cpu and peek(bytes, 2) <= 1 and peek(bytes, 3) <= 1 and peek(bytes, 5) <= 1
}

spec fn Star.is_hit_in(self, drawn_row: Int, paddle_x: Int) -> Bool {
  58 <= drawn_row <= 59
    and @shown_y <= drawn_row <= @shown_y + 1
    and shape_at(0xc0, @shown_x) & shape_at(0xff, paddle_x) != 0
}

spec fn Star.after_lines(self, lines: Int, paddle_x: Int) -> Star {
  is_hit = lines > paddle_line and @is_hit_in(58, paddle_x)
    or lines > paddle_line + 1 and @is_hit_in(59, paddle_x)
  Star { ..self, hit: if is_hit { 1 } else { @hit } }
}

spec fn Game.after_lines(self, lines: Int) -> Game {
  Game {
    ..self,
    first: @first.after_lines(lines, @paddle_shown_x),
    second: @second.after_lines(lines, @paddle_shown_x),
    third: @third.after_lines(lines, @paddle_shown_x),
  }
}

spec fn has_variables(bytes: [u8], now: Game) -> Bool {
  opaque
  every address in 0..memory_size {
    not is_plain(address) or peek(bytes, address) == now.variable(address)
  }
}

// These are the bytes of the game and the devices, once the devices have begun so many lines.
spec fn Play.is_in(self, bytes: [u8], now: Game, lines: Int) -> Bool {
  bytes.size == memory_size
    and has_variables(bytes, now.after_lines(lines))
    and peek(bytes, 0x0100) == @buttons_after(lines)
    and peek(bytes, 0x0200) == count_after(@timer, @timing, lines)
    and (lines == 0 or peek(bytes, 0x0202) == Int(overflows_in(@timer, @timing, lines)))
    and (lines == 0 or peek(bytes, 0x0400) == lines - 1)
    and 0 <= now.sound_lines <= lines
    and sound_in(bytes) == now.caught_up(@timing, lines).sound
}

proof fn has_a_variable(bytes: [u8], now: Game, address: Int) {
  require has_variables(bytes, now), is_plain(address)
  claim peek(bytes, address) == now.variable(address)
}

proof fn ticks_the_sound(bytes: [u8], timing: Timing, line: Int) {
  spec after = after_sound(bytes, timing, line)

  require bytes.size == memory_size, 0 <= line < lines_per_frame

  claim sound_in(after) == sound_in(bytes).ticked(timing, line)
  claim every at in 0..memory_size {
    0x0300 <= at <= 0x0303 or 0x0340 <= at < 0x0380 or peek(after, at) == peek(bytes, at)
  }
}

proof fn notes_a_hit(bytes: [u8], line: Int, sprite: Int) {
  spec drawn_row = line - blank_lines
  spec at = Register.sprite_hit.address + sprite

  require bytes.size == memory_size, 0 <= line < lines_per_frame, 0 < sprite < 4

  claim peek(after_video(bytes, line), at)
    == if drawn_row >= 0
        and pixels_in(bytes, sprite, drawn_row) & pixels_in(bytes, 0, drawn_row) != 0 {
          1
        } else {
          peek(bytes, at)
        }
}

proof fn notes_the_line(bytes: [u8], line: Int) {
  require bytes.size == memory_size, 0 <= line < lines_per_frame
  claim peek(after_video(bytes, line), 0x0400) == line
}

proof fn ticks_a_variable(bytes: [u8], now: Game, line: Int, address: Int) {
  spec before = now.after_lines(line)

  require bytes.size == memory_size, 0 <= line < lines_per_frame, is_plain(address)
  require has_variables(bytes, before), now.is_set_up() or line < blank_lines

  claim peek(after_video(bytes, line), address) == now.after_lines(line + 1).variable(address)

  has_a_variable(bytes, before, address)
  if 0x0405 <= address <= 0x0407 {
    spec sprite = address - 0x0404
    notes_a_hit(bytes, line, sprite)
    has_a_variable(bytes, before, 0x0414)
    has_a_variable(bytes, before, 0x0418)
    has_a_variable(bytes, before, 0x0410 + sprite)
    has_a_variable(bytes, before, 0x0414 + sprite)
    has_a_variable(bytes, before, 0x0418 + sprite)
    prove if line >= blank_lines {
      (pixels_in(bytes, sprite, line - blank_lines) & pixels_in(bytes, 0, line - blank_lines) != 0)
        == now.star(sprite - 1).is_hit_in(line - blank_lines, now.paddle_shown_x)
    }
  } else {
    video_keeps_to_itself(bytes, line, address)
  }
}

proof fn ticks_the_video(bytes: [u8], now: Game, line: Int) {
  spec after = after_video(bytes, line)

  require bytes.size == memory_size, 0 <= line < lines_per_frame
  require has_variables(bytes, now.after_lines(line)), now.is_set_up() or line < blank_lines

  claim has_variables(after, now.after_lines(line + 1)) and peek(after, 0x0400) == line
  claim every at in 0..0x0400 { peek(after, at) == peek(bytes, at) } by {
    video_keeps_to_itself(bytes, line, at)
  }

  notes_the_line(bytes, line)
  prove every address in 0..memory_size {
    if is_plain(address) {
      peek(after, address) == now.after_lines(line + 1).variable(address)
    }
  } by {
    ticks_a_variable(bytes, now, line, address)
  }
}

proof fn ticks_a_line(
  play: Play,
  machine: Machine,
  bytes: [u8],
  buttons: Buttons,
  now: Game,
  line: Int,
) {
  spec after = after_devices(machine, bytes, buttons, line * cycles_per_line)

  require play.is_of(machine, buttons), play.is_in(bytes, now, line), 0 <= line < lines_per_frame
  require now.is_set_up() or play.timer == 0 and line < blank_lines

  claim play.is_in(after, now, line + 1)
  claim every at in 0..7 { peek(after, at) == peek(bytes, at) }

  spec padded = after_pad(bytes, play.timing, line, buttons)
  spec timed = after_timer(padded, play.timing, line)
  spec sounded = after_sound(timed, play.timing, line)
  prove after == after_video(sounded, line)
  has_a_variable(bytes, now.after_lines(line), 0x0201)
  prove peek(padded, 0x0100) == play.buttons_after(line + 1)
    and every at in 0..memory_size { at == 0x0100 or peek(padded, at) == peek(bytes, at) }

  prove peek(timed, 0x0200) == count_after(play.timer, play.timing, line + 1)
    and peek(timed, 0x0202) == Int(overflows_in(play.timer, play.timing, line + 1))
    and every at in 0..memory_size {
      at == 0x0200 or at == 0x0202 or peek(timed, at) == peek(padded, at)
    }

  ticks_the_sound(timed, play.timing, line)
  ticks_the_video(sounded, now, line)
  prove sound_in(timed) == sound_in(bytes) and sound_in(after) == sound_in(sounded)
}

spec fn Play.is_of(self, machine: Machine, buttons: Buttons) -> Bool {
  @is_sane()
    and machine.program.rom == game.rom
    and machine.timing == @timing
    and @buttons == buttons
}

proof fn stores_a_variable(now: Game, address: Int, value: Int, other: Int) {
  claim now.with_variable(address, value).variable(other)
    == if other == address and is_variable(address) { value } else { now.variable(other) }
}

proof fn stores_a_byte(play: Play, bytes: [u8], now: Game, cycle: Int, address: Int, value: Int) {
  spec lines = cycle / cycles_per_line + 1
  spec after = poke(bytes, address, value)
  spec next = play.store(now, cycle, address, value)

  require play.is_in(bytes, now, lines), 0 < lines <= paddle_line, is_byte(value)
  require is_variable(address) or address is 0x0300 | 0x0301 | 0x1010

  claim play.is_in(after, next, lines)

  prove now.after_lines(lines) == now and next.after_lines(lines) == next
  prove every other in 0..memory_size {
    not is_plain(other) or peek(after, other) == next.variable(other)
  } by {
    stores_a_variable(now, address, value, other)
  }
}

proof fn catches_up(play: Play, bytes: [u8], now: Game, lines: Int) {
  spec next = now.caught_up(play.timing, lines)

  require play.is_in(bytes, now, lines)

  claim play.is_in(bytes, next, lines)
}

proof fn keeps_in_range(cpu: Cpu, instruction: Instruction, value: Int, timing: Timing) {
  require cpu.is_in_range(), is_byte(value)
  claim cpu.executed(instruction, value, timing).is_in_range()
  claim if cpu.stores(instruction, value) is some(stored) { is_byte(stored) }
}

proof fn stores_the_cpu(play: Play, bytes: [u8], now: Game, lines: Int, cpu: Cpu) {
  spec after = with_cpu(bytes, cpu)

  require play.is_in(bytes, now, lines), cpu.is_in_range()

  claim play.is_in(after, now, lines) and has_registers(after, cpu)

  prove every at in 7..memory_size { peek(after, at) == peek(bytes, at) }
}

proof fn runs_an_instruction(
  play: Play,
  machine: Machine,
  bytes: [u8],
  buttons: Buttons,
  world: World,
  cycle: Int,
) {
  spec lines = cycle / cycles_per_line + 1
  spec cpu = Cpu { ..world.cpu, is_halted: false }
  spec instruction = machine.program.rom[cpu.pc.floor_mod(256)]
  spec next = play.executed(world, instruction, cycle)

  require play.is_of(machine, buttons), play.is_in(bytes, world.game, lines), cycle >= 0
  require cpu.is_in_range(), cpu.stall == 0, not next.is_lost

  claim next_cpu(machine, cpu, bytes, cycle) == next.cpu and next.cpu.is_in_range()
  claim play.is_in(next_memory(machine, cpu, bytes, cycle), next.game, lines)

  spec address = cpu.address_of(instruction)
  spec value = operand(play.timing, instruction, cpu, bytes, cycle)
  spec is_reached = not is_out_of_reach(play.timing, cycle, address)
  prove if instruction.op is not :store and instruction.mode is not :immediate and is_reached {
    value == play.load(world.game, cycle, address)
  }

  keeps_in_range(cpu, instruction, value, play.timing)
  catches_up(play, bytes, world.game, lines)
  if is_reached and cpu.stores(instruction, value) is some(stored) {
    stores_a_byte(play, bytes, world.game, cycle, address, stored)
  }
}

proof fn stays_lost(play: Play, cycle: Int, end: Int) {
  require 0 <= cycle <= end, not play.at(end).is_lost
  claim not play.at(cycle).is_lost
  decreases end - cycle

  if end > cycle { stays_lost(play, cycle, end - 1) }
}

spec fn Play.follows(self, machine: Machine, began: [u8], buttons: Buttons, cycles: Int) -> Bool {
  bytes = after_cycles(machine, began, buttons, cycles)
  @is_in(bytes, @at(cycles).game, cycles.ceil_div(cycles_per_line))
    and has_registers(bytes, @at(cycles).cpu)
}

proof fn follows_a_cycle(play: Play, machine: Machine, began: [u8], buttons: Buttons, cycle: Int) {
  require play.is_of(machine, buttons), play.follows(machine, began, buttons, cycle)
  require 0 <= cycle < cycles_per_frame, not play.at(cycle + 1).is_lost
  claim play.follows(machine, began, buttons, cycle + 1)

  spec world = play.at(cycle)
  spec lines = cycle / cycles_per_line + 1
  spec bytes = after_cycles(machine, began, buttons, cycle)
  spec ticked = after_devices(machine, bytes, buttons, cycle)
  spec cpu = Cpu { ..world.cpu, is_halted: false }
  prove after_cycles(machine, began, buttons, cycle + 1) == after_processor(machine, ticked, cycle)

  if cycle % cycles_per_line == 0 {
    ticks_a_line(play, machine, bytes, buttons, world.game, lines - 1)
  }

  prove play.is_in(ticked, world.game, lines) and has_registers(ticked, world.cpu)
  if cycle == 0 or not world.cpu.is_halted {
    if cpu.stall == 0 {
      runs_an_instruction(play, machine, ticked, buttons, world, cycle)
    }

    stores_the_cpu(
      play,
      next_memory(machine, cpu, ticked, cycle),
      play.at(cycle + 1).game,
      lines,
      play.at(cycle + 1).cpu,
    )
  }
}

proof fn follows_the_rules(
  play: Play,
  machine: Machine,
  began: [u8],
  buttons: Buttons,
  cycles: Int,
) {
  require play.is_of(machine, buttons), play.follows(machine, began, buttons, 0)
  require 0 <= cycles <= cycles_per_frame, not play.at(cycles_per_frame).is_lost
  claim play.follows(machine, began, buttons, cycles)

  if cycles > 0 {
    follows_the_rules(play, machine, began, buttons, cycles - 1)
    stays_lost(play, cycles, cycles_per_frame)
    follows_a_cycle(play, machine, began, buttons, cycles - 1)
  }
}

// The same as `byte_at`, without the table of cells.
spec fn State.named_byte(self, address: Int) -> Int {
  match address {
    0x0000 => @get(:cpu_a)
    0x0002 => @get(:cpu_zero)
    0x0003 => @get(:cpu_carry)
    0x0005 => @get(:cpu_halted)
    0x0006 => @get(:cpu_pc)
    0x0100 => @get(:buttons)
    0x0200 => @get(:timer_count)
    0x0202 => @get(:timer_overflowed)
    0x0300 => @get(:sound_pitch)
    0x0301 => @get(:sound_volume)
    0x0302 => @get(:sound_phase)
    0x0303 => @get(:sound_fade)
    0x0348 => @get(:shake_sample)
    0x0360 => @get(:meter_sample)
    0x0400 => @get(:video_line)
    else => @game(0).variable(address)
  }
}

proof fn names_a_byte(state: State, cell: Cell, at: Int) {
  require 0 <= at < cell.size
  claim state.byte(cell, at) == state.named_byte(cell.address + at)
  claim not is_left_out(cell.address + at)
}

proof fn names_each_byte(state: State, address: Int) {
  claim state.byte_at(address) == state.named_byte(address)

  if cell_at(address) is some(cell) { names_a_byte(state, cell, address - cell.address) }
}

spec fn State.is_named_in(self, bytes: [u8]) -> Bool {
  bytes.size == memory_size and every address in 0..memory_size {
    is_left_out(address) or peek(bytes, address) == @named_byte(address)
  }
}

proof fn is_in_by_name(state: State, bytes: [u8]) {
  claim state.is_in(bytes) == state.is_named_in(bytes)

  prove every address in 0..memory_size { state.byte_at(address) == state.named_byte(address) } by {
    names_each_byte(state, address)
  }
}

proof fn is_blank() { claim State {}.game(0) == blank_game() }

spec fn State.next_play(self, timing: Timing, buttons: Buttons) -> Play {
  cpu = Cpu {
    a: @get(:cpu_a),
    x: 0,
    pc: @get(:cpu_pc),
    zero: @get(:cpu_zero) != 0,
    carry: @get(:cpu_carry) != 0,
    stall: 0,
    is_halted: @is_on(),
  }

  Play {
    timing,
    began: World { cpu, game: @game(0), is_lost: false },
    timer: @get(:timer_count),
    old_buttons: @get(:buttons),
    buttons,
  }
}

proof fn begins_a_frame(machine: Machine, bytes: [u8], state: State, buttons: Buttons) {
  spec play = state.next_play(machine.timing, buttons)
  spec world = state.next_world(machine.timing, buttons)

  require machine.program.rom == game.rom, state.is_playable(machine.timing), state.is_in(bytes)

  claim play.is_of(machine, buttons) and play.follows(machine, bytes, buttons, 0)
  claim play.at(cycles_per_frame) == world
    and not world.is_lost
    and world.game.is_sane()
    and world.game.has_no_hits()
  claim if state.is_on() { play.is_at(0, 19, state.game(0)) and state.game(0).is_sane() }

  is_in_by_name(state, bytes)
  is_blank()
  unfold play.at(0)
  unfold state.sound().played(machine.timing, 0, 0)
  prove state.game(0).after_lines(0) == state.game(0)
  prove has_variables(bytes, state.game(0))
  prove sound_in(bytes) == state.sound()
  if state.is_on() {
    prove play.buttons_after(1) == state.sees(machine.timing, buttons)
    plays_the_steps(play, state.game(0))
    ends_sane(state.game(0), machine.timing, play.timer, play.buttons_after(1))
  } else {
    powers_on(play)
  }
}

proof fn pixels_overlap(x: Int, paddle_x: Int) {
  require 0 <= x < 64, 0 <= paddle_x <= rightmost_paddle
  claim (shape_at(0xc0, x) & shape_at(0xff, paddle_x) != 0) == is_over(x, paddle_x)
}

proof fn runs_as_translated(
  machine: Machine,
  bytes: [u8],
  before: State,
  after: State,
  buttons: Buttons,
) {
  spec ended = after_cycles(machine, bytes, buttons, cycles_per_frame)

  require machine.program.rom == game.rom, before.is_playable(machine.timing), before.is_in(bytes)
  require after.is_translated_from(before, machine.timing, buttons)

  claim after.is_in(ended)

  spec play = before.next_play(machine.timing, buttons)
  spec now = before.next_world(machine.timing, buttons).game
  begins_a_frame(machine, bytes, before, buttons)
  follows_the_rules(play, machine, bytes, buttons, cycles_per_frame)
  unfold after.is_translated_from(before, machine.timing, buttons)
  pixels_overlap(now.first.shown_x, now.paddle_shown_x)
  pixels_overlap(now.second.shown_x, now.paddle_shown_x)
  pixels_overlap(now.third.shown_x, now.paddle_shown_x)
  prove after.game(lines_per_frame)
    == now.after_lines(lines_per_frame).caught_up(machine.timing, lines_per_frame)
  prove sound_in(ended) == after.sound()
  prove peek(ended, 0x0200) == after.get(:timer_count)
    and peek(ended, 0x0202) == after.get(:timer_overflowed)
  prove after.get(:video_line) == lines_per_frame - 1 by { unfold after.is_between_frames() }
  prove every address in 0..memory_size {
    is_left_out(address) or peek(ended, address) == after.named_byte(address)
  } by {
    if is_plain(address) {
      has_a_variable(ended, now.after_lines(lines_per_frame), address)
    }
  }

  is_in_by_name(after, ended)
}
