// The memory map. Every register of every part has an address, so that comparing two memories
// compares two machines whole.

pub const memory_size = 1 << 16

pub type Address = u16

pub data Span { first: Address, last: Address } where first <= last

pub table Part | first: Address | last: Address {
  processor    | 0x0000         | 0x00ff
  pad          | 0x0100         | 0x01ff
  timer        | 0x0200         | 0x02ff
  sound        | 0x0300         | 0x03ff
  video        | 0x0400         | 0x0fff
  ram          | 0x1000         | 0xffff
}

pub table Register | address: Address | size: Size | is_cosmetic: Bool {
  cpu_a            | 0x0000           | 1          | false  // the accumulator
  cpu_x            | 0x0001           | 1          | false  // the index
  cpu_zero         | 0x0002           | 1          | false
  cpu_carry        | 0x0003           | 1          | false
  cpu_stall        | 0x0004           | 1          | false  // cycles until the next instruction
  cpu_halted       | 0x0005           | 1          | false  // 1 until the next frame begins
  cpu_pc           | 0x0006           | 1          | false
  buttons          | 0x0100           | 1          | false
  timer_count      | 0x0200           | 1          | false  // goes up once a line
  timer_reload     | 0x0201           | 1          | false  // what the count becomes after 255
  timer_overflowed | 0x0202           | 1          | false  // 1 for the line in which it was reloaded
  sound_pitch      | 0x0300           | 1          | false  // added to the phase once a line
  sound_volume     | 0x0301           | 1          | false  // fades to 0
  sound_phase      | 0x0302           | 1          | false
  sound_fade       | 0x0303           | 1          | false  // lines since the volume last fell
  samples          | 0x0340           | 64         | true   // this frame's sound
  video_line       | 0x0400           | 1          | false
  sprite_hit       | 0x0404           | 4          | false  // set to 1 when a sprite is drawn over sprite 0
  sprite_x         | 0x0410           | 4          | false
  sprite_y         | 0x0414           | 4          | false
  sprite_shape     | 0x0418           | 4          | false  // eight pixels, which are drawn on two rows
  screen           | 0x0500           | 480        | true  // 60 rows of 64 pixels
}

pub fn Register.span(self) -> Span {
  Span { first: @address, last: Address(@address + @size - 1) }
}

pub fn part_at(address: Address) -> Part {
  Part.all.first_where(part => address <= part.last) else panic("the parts cover all of memory")
}

// A name for some bytes: a register, or one of a program's variables.
pub data Symbol { name: Text, span: Span, is_cosmetic: Bool }

pub fn register_symbols() -> List<Symbol> {
  Register.all.map(register => Symbol {
    name: register.name,
    span: register.span(),
    is_cosmetic: register.is_cosmetic,
  })
}

// Reads a number that's decimal, or hexadecimal after 0x.
pub fn parse_number(text: Str) -> Int? {
  if text.strip_prefix("0x") is some(digits) {
    digits.parse_digits(16)
  } else {
    text.parse_digits(10)
  }
}

test "registers don't overlap, or cross into another part" {
  symbols = register_symbols()
  for i in 1..symbols.size { expect symbols[i - 1].span.last < symbols[i].span.first }
  expect symbols.all(symbol => part_at(symbol.span.first) == part_at(symbol.span.last))
}

test part_at {
  0x00ff => :processor
  0x0100 => :pad
  0x0fff => :video
  0xffff => :ram
}
