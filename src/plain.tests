// A slow and obvious machine, for the tests to compare the real one with. It takes one cycle at a
// time, keeps nothing outside its bytes, and has its addresses written out.
import ./interpreter/machine { Writer }
import ./layout { Span }
import ./program { Program }
import ./recording { Buttons, Recording }
import ./timing { Timing }

// The buttons that are held in each frame.
pub fn frames_of(recording: Recording) -> List<Buttons> {
  recording.runs().flat_map(run => List.filled(run.frames, run.buttons))
}

pub data PlainMachine { program: Program, timing: Timing, bytes: List<u8> }

pub fn PlainMachine.new(program: Program, timing: Timing) -> PlainMachine {
  PlainMachine { program, timing, bytes: List.filled(65536, u8(0)) }
}

pub fn PlainMachine.run_frame(edit self, buttons: u8) {
  for cycle in 0..2048 { @step(buttons, cycle) }
}

pub fn PlainMachine.step(edit self, buttons: u8, cycle: Int) {
  if cycle % 32 == 0 {
    for writer in turns[..4] { @turn(writer, buttons, cycle) }
  }

  @processor(cycle)
}

const turns: [Writer; 5] = [:pad, :timer, :sound, :video, :processor]

fn PlainMachine.turn(edit self, writer: Writer, buttons: u8, cycle: Int) {
  line = cycle / 32
  match writer {
    :processor => @processor(cycle)
    _ if cycle % 32 != 0 => {}
    :pad => if line == @timing.get(:pad_line) { @bytes[0x100] = buttons }
    :timer => @timer(line)
    :sound => @sound(line)
    :video => {
      @bytes[0x400] = u8(line)
      if line >= 4 { @draw(line - 4) }
    }
  }
}

fn PlainMachine.processor(edit self, cycle: Int) {
  if cycle == 0 { @bytes[5] = 0 }
  if @bytes[5] == 1 { return }
  if @bytes[4] > 0 { @bytes[4] -= 1 } else { @execute(cycle) }
}

fn PlainMachine.timer(edit self, line: Int) {
  @bytes[0x202] = 0
  if line < @timing.get(:timer_rest_lines) { return }
  @bytes[0x200] = @bytes[0x200] +% 1
  if @bytes[0x200] == 0 {
    @bytes[0x200] = @bytes[0x201]
    @bytes[0x202] = 1
  }
}

fn PlainMachine.sound(edit self, line: Int) {
  if @bytes[0x301] > 0 { @bytes[0x302] = @bytes[0x302] +% @bytes[0x300] }
  slot = (line + @timing.get(:sound_delay_lines)) % 64
  @bytes[0x340 + slot] = if @bytes[0x302] >= 128 { @bytes[0x301] } else { 0 }
  if @bytes[0x301] == 0 { return }
  if @bytes[0x303] >= @timing.get(:sound_fade_lines) - 1 {
    @bytes[0x303] = 0
    @bytes[0x301] -= 1
  } else {
    @bytes[0x303] += 1
  }
}

fn PlainMachine.draw(edit self, row: Int) {
  var first = [false; 64]
  @bytes[0x500 + 8 * row..0x508 + 8 * row].fill(0)
  for sprite in 0..4 {
    if not 0 <= row - Int(@bytes[0x414 + sprite]) <= 1 { continue }
    for pixel in 0..8 {
      x = Int(@bytes[0x410 + sprite]) + pixel
      if x >= 64 or @bytes[0x418 + sprite] & (0x80 >> pixel) == 0 { continue }
      @bytes[0x500 + 8 * row + x / 8] |= 0x80 >> (x % 8)
      if sprite == 0 { first[x] = true } else if first[x] { @bytes[0x404 + sprite] = 1 }
    }
  }
}

fn PlainMachine.execute(edit self, cycle: Int) {
  instruction = @program.rom[@bytes[6]]
  @bytes[6] = @bytes[6] +% 1
  at = (Int(instruction.operand) + if instruction.mode is :indexed { @bytes[1] } else { 0 }) % 65536
  is_locked = 0x410 <= at < 0x41c and cycle >= 128 and cycle % 32 < @timing.get(:video_lock_cycles)
  is_reloading = @bytes[0x202] != 0 and cycle % 32 < @timing.get(:timer_reload_cycles)
  target = if at < 0x100 or is_locked { none } else { some(at) }
  value = if instruction.mode is :immediate {
    at
  } else if target is none {
    255
  } else if at == 0x200 and is_reloading {
    0
  } else {
    Int(@bytes[at])
  }

  a = Int(@bytes[0])
  match instruction.op {
    :load => @put(0, value)
    :store => if target is not none { @bytes[at] = u8(a) }
    :add => @put(0, a + value)
    :subtract => @put(0, a - value)
    :compare => @put(none, a - value)
    :multiply => @put(0, a * value)
    :bit_and => @put(0, a & value)
    :bit_or => @put(0, a | value)
    :bit_xor => @put(0, a ^ value)
    :increment => @put(target, value + 1)
    :decrement => @put(target, value - 1)
    :load_x => @put(1, value)
    :decrement_x => @put(1, Int(@bytes[1]) - 1)
    :jump => @bytes[6] = u8(value)
    :jump_zero => if @bytes[2] == 1 { @bytes[6] = u8(value) }
    :jump_not_zero => if @bytes[2] == 0 { @bytes[6] = u8(value) }
    :jump_carry => if @bytes[3] == 1 { @bytes[6] = u8(value) }
    :jump_no_carry => if @bytes[3] == 0 { @bytes[6] = u8(value) }
    :halt => @bytes[5] = 1
  }

  if instruction.op is :add { @bytes[3] = u8(a + value > 255) }
  if instruction.op is :subtract | :compare { @bytes[3] = u8(a < value) }
  if instruction.op is :multiply { @bytes[4] = @timing.get(:multiply_cycles) - 1 }
}

// Sets the zero flag by a result's low byte, and stores that if it has somewhere to go.
fn PlainMachine.put(edit self, target: Int?, number: Int) {
  @bytes[2] = u8(number.floor_mod(256) == 0)
  if target is some(at) { @bytes[at] = u8(number.floor_mod(256)) }
}

// What a search should find.
pub data PlainDesync {
  frame: Int,
  first: PlainSplit,
  lasting: PlainSplit,
  damage: List<(u16, u8, u8)>,
}

pub data PlainSplit {
  cycle: Int,
  address: u16,
  // The byte before the cycle, and then after it in A and in B.
  values: (u8, u8, u8),
  writer: Writer,
  instructions: (u8?, u8?),
  heals: Int? = none,
}

type PlainPair { a: PlainMachine, b: PlainMachine, marks: List<Span> }

// Zeroes the samples, the screen, the RAM byte that the program marks as cosmetic, and these marks.
fn PlainMachine.essentials(self, marks: [Span]) -> List<u8> {
  var bytes = copy @bytes
  bytes[0x340..0x380].fill(0)
  bytes[0x500..0x6e0].fill(0)
  for symbol in @program.symbols {
    if symbol.name == "glow" or symbol.name == "meter" { bytes[symbol.span.first] = 0 }
  }

  for mark in marks { bytes[Int(mark.first)..Int(mark.last) + 1].fill(0) }
  bytes
}

fn PlainPair.agrees(self) -> Bool { @a.essentials(@marks) == @b.essentials(@marks) }

fn PlainPair.damage(self) -> List<(u16, u8, u8)> {
  var damage = List<(u16, u8, u8)>()
  (in_a, in_b) = (@a.essentials(@marks), @b.essentials(@marks))
  if in_a == in_b { return damage }
  for at, byte in in_a {
    if byte != in_b[at] { damage.push((u16(at), byte, in_b[at])) }
  }

  damage
}

fn PlainMachine.instruction(self, cycle: Int) -> u8? {
  if (cycle == 0 or @bytes[5] == 0) and @bytes[4] == 0 { @bytes[6] } else { none }
}

// Runs the cycle in which the machines part, a turn at a time. Of the bytes that it leaves
// different, the one to blame has differed since the earliest turn, and then has the lowest
// address.
fn PlainPair.blame(take self, buttons: u8, cycle: Int) -> PlainSplit {
  before = copy self
  var differing = List<(Int, u16)>()
  for turn, writer in turns {
    @a.turn(writer, buttons, cycle)
    @b.turn(writer, buttons, cycle)
    differing = @damage().map(((at, _, _)) => {
      differing.first_where(entry => entry.1 == at) else (turn, at)
    })
  }

  (turn, address) = differing.min_by(entry => entry) else panic("no byte differs")
  PlainSplit {
    cycle,
    address,
    values: (before.a.bytes[address], @a.bytes[address], @b.bytes[address]),
    writer: turns[turn],
    instructions: if turns[turn] is :processor {
      (before.a.instruction(cycle), before.b.instruction(cycle))
    } else {
      (none, none)
    },
  }
}

fn PlainPair.step_through(take self, frame: Int, buttons: u8) -> PlainDesync {
  var splits = List<PlainSplit>(), agreed = true
  for cycle in 0..2048 {
    before = copy self
    @a.step(buttons, cycle)
    @b.step(buttons, cycle)
    agrees = @agrees()
    if agreed and not agrees { splits.push(before.blame(buttons, cycle)) }
    if agrees and not agreed { splits[splits.size - 1].heals = cycle }
    agreed = agrees
  }

  PlainDesync { frame, first: splits[0], lasting: splits[splits.size - 1], damage: @damage() }
}

// Compares all of memory after every frame, and then after every cycle of the first that differs.
pub fn plain_search(
  program: Program,
  timings: (Timing, Timing),
  recording: Recording,
  marks: [Span] = [],
) -> PlainDesync? {
  var pair = PlainPair {
    a: PlainMachine(program, timings.0),
    b: PlainMachine(program, timings.1),
    marks,
  }

  for frame, buttons in frames_of(recording) {
    before = copy pair
    pair.a.run_frame(buttons)
    pair.b.run_frame(buttons)
    if not pair.agrees() { return before.step_through(frame, buttons) }
  }

  none
}
