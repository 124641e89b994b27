// Every frame of play writes afresh the bytes that a State leaves out, and never reads them.
part of state

// The cycle in which such a byte is written.
spec fn rewritten_in(timing: Timing, address: Int) -> Int {
  if address == meter_address { return 2 }
  if address >= Register.screen.address {
    return (blank_lines + (address - Register.screen.address) / 8) * cycles_per_line
  }

  (address - timing.get(:sound_delay_lines)) % lines_per_frame * cycles_per_line
}

spec fn have_the_same_sprites(ours: [u8], theirs: [u8]) -> Bool {
  every at in 0x0410..0x041c { peek(ours, at) == peek(theirs, at) }
}

proof fn draws_a_byte(bytes: [u8], drawn_row: Int, pixels: u64, count: Int, offset: Int) {
  require bytes.size == memory_size, 0 <= drawn_row < 60, 0 <= offset < count <= 8
  claim peek(with_row(bytes, drawn_row, pixels, count), 0x0500 + 8 * drawn_row + offset)
    == pixels.be_bytes()[offset]

  if offset < count - 1 { draws_a_byte(bytes, drawn_row, pixels, count - 1, offset) }
}

proof fn draws_alike(ours: [u8], theirs: [u8], line: Int, at: Int) {
  require ours.size == memory_size,
    theirs.size == memory_size,
    0 <= line < lines_per_frame,
    is_left_out(at)
  require have_the_same_sprites(ours, theirs)
  require peek(ours, at) == peek(theirs, at)
    or line >= blank_lines and 0 <= at - 0x0500 - 8 * (line - blank_lines) < 8
  claim peek(after_video(ours, line), at) == peek(after_video(theirs, line), at)

  spec drawn_row = line - blank_lines
  spec offset = at - 0x0500 - 8 * drawn_row
  spec (a, b) = (poke(ours, 0x0400, line), poke(theirs, 0x0400, line))
  if drawn_row >= 0 {
    spec pixels = pixels_of(a, drawn_row, 4)
    prove every sprite in 0..4 {
      pixels_in(a, sprite, drawn_row) == pixels_in(b, sprite, drawn_row)
    }

    prove pixels_of(b, drawn_row, 4) == pixels

    if 0 <= offset < 8 {
      draws_a_byte(with_hits(a, drawn_row, 4), drawn_row, pixels, 8, offset)
      draws_a_byte(with_hits(b, drawn_row, 4), drawn_row, pixels, 8, offset)
    } else {
      notes_only_hits(a, drawn_row, 4, at)
      draws_only_its_row(with_hits(a, drawn_row, 4), drawn_row, pixels, 8, at)
      draws_only_its_row(with_hits(b, drawn_row, 4), drawn_row, pixels, 8, at)
    }
  }
}

proof fn pad_and_timer_come_first(bytes: [u8], timing: Timing, line: Int, buttons: Buttons) {
  spec padded = after_pad(bytes, timing, line, buttons)
  claim every at in 0x0300..memory_size {
    peek(after_timer(padded, timing, line), at) == peek(bytes, at)
  }
}

proof fn ticks_alike(
  machine: Machine,
  ours: [u8],
  theirs: [u8],
  buttons: Buttons,
  line: Int,
  at: Int,
) {
  spec cycle = line * cycles_per_line

  require ours.size == memory_size,
    theirs.size == memory_size,
    0 <= line < lines_per_frame,
    is_left_out(at)
  require have_the_same_sprites(ours, theirs), sound_in(ours) == sound_in(theirs)
  require peek(ours, at) == peek(theirs, at) or rewritten_in(machine.timing, at) == cycle

  claim peek(after_devices(machine, ours, buttons, cycle), at)
    == peek(after_devices(machine, theirs, buttons, cycle), at)

  spec timing = machine.timing
  spec a = after_timer(after_pad(ours, timing, line, buttons), timing, line)
  spec b = after_timer(after_pad(theirs, timing, line, buttons), timing, line)
  pad_and_timer_come_first(ours, timing, line, buttons)
  pad_and_timer_come_first(theirs, timing, line, buttons)
  draws_alike(after_sound(a, timing, line), after_sound(b, timing, line), line, at)
}

// Only a `store` reaches such a byte.
proof fn stores_only_a(
  play: Play,
  machine: Machine,
  began: [u8],
  buttons: Buttons,
  cycle: Int,
  at: Int,
) {
  spec cpu = play.at(cycle).cpu
  spec instruction = machine.program.rom[cpu.pc.floor_mod(256)]
  spec bytes = after_cycles(machine, began, buttons, cycle)
  spec ticked = after_devices(machine, bytes, buttons, cycle)
  spec stores = (cycle == 0 or not cpu.is_halted)
    and cpu.stall == 0
    and instruction.op is :store
    and cpu.address_of(instruction) == at

  require play.is_of(machine, buttons),
    play.follows(machine, began, buttons, cycle),
    is_left_out(at)
  require 0 <= cycle < cycles_per_frame, not play.at(cycle + 1).is_lost

  claim peek(after_cycles(machine, began, buttons, cycle + 1), at)
    == if stores { cpu.a } else { peek(ticked, at) }

  prove after_cycles(machine, began, buttons, cycle + 1) == after_processor(machine, ticked, cycle)

  if cycle % cycles_per_line == 0 {
    ticks_a_line(play, machine, bytes, buttons, play.at(cycle).game, cycle / cycles_per_line)
  }

  prove cpu_in(ticked) == cpu
}

proof fn rewrites_a_byte(
  machine: Machine,
  ours: [u8],
  theirs: [u8],
  state: State,
  buttons: Buttons,
  cycles: Int,
  at: Int,
) {
  require machine.program.rom == game.rom,
    state.is_playing(machine.timing),
    state.is_in(ours),
    state.is_in(theirs)
  require is_left_out(at), rewritten_in(machine.timing, at) < cycles <= cycles_per_frame
  claim peek(after_cycles(machine, ours, buttons, cycles), at)
    == peek(after_cycles(machine, theirs, buttons, cycles), at)

  spec play = state.next_play(machine.timing, buttons)
  spec cycle = cycles - 1
  spec a = after_cycles(machine, ours, buttons, cycle)
  spec b = after_cycles(machine, theirs, buttons, cycle)
  begins_a_frame(machine, ours, state, buttons)
  begins_a_frame(machine, theirs, state, buttons)
  follows_the_rules(play, machine, ours, buttons, cycle)
  stays_lost(play, cycles, cycles_per_frame)
  stores_only_a(play, machine, ours, buttons, cycle, at)
  stores_only_a(play, machine, theirs, buttons, cycle, at)
  if rewritten_in(machine.timing, at) < cycle {
    rewrites_a_byte(machine, ours, theirs, state, buttons, cycle, at)
  }

  if cycle % cycles_per_line == 0 {
    spec now = play.at(cycle).game.after_lines(cycle / cycles_per_line)
    prove every address in 0x0410..0x041c { peek(a, address) == peek(b, address) } by {
      has_a_variable(a, now, address)
    }

    ticks_alike(machine, a, b, buttons, cycle / cycles_per_line, at)
  } else if cycle == 2 {
    runs(play, 0, 19)
    runs(play, 1, 20)
  }
}

proof fn rewrites_every_byte(
  machine: Machine,
  ours: [u8],
  theirs: [u8],
  before: State,
  after: State,
  buttons: Buttons,
) {
  spec a = after_cycles(machine, ours, buttons, cycles_per_frame)
  spec b = after_cycles(machine, theirs, buttons, cycles_per_frame)

  require machine.program.rom == game.rom,
    before.is_playing(machine.timing),
    before.is_in(ours),
    before.is_in(theirs)
  require after.is_translated_from(before, machine.timing, buttons)

  claim a == b

  runs_as_translated(machine, ours, before, after, buttons)
  runs_as_translated(machine, theirs, before, after, buttons)
  prove every at in 0..memory_size { peek(a, at) == peek(b, at) } by {
    if is_left_out(at) {
      rewrites_a_byte(machine, ours, theirs, before, buttons, cycles_per_frame, at)
    }
  }
}
