// The processor's instructions, and an assembler for them. A program is in a ROM of its own,
// outside the memory. A line of source is one of these, and `;` begins a comment:
//
//     var stars 3        ; three bytes of RAM, or one if there's no number
//     cosmetic glow      ; the same, marked as cosmetic
//     again:             ; a label
//     add stars+1,x      ; an instruction, with #5, an address, an address plus X, or a label
import ./layout { Address, Part, Span, Symbol, memory_size, parse_number, register_symbols }
import ./lines { Line, content_lines }

pub const rom_size = 256

pub type Takes = nothing | value | place | label

pub table Op    | mnemonic: Str | takes: Takes {
  load          | "load"        | :value
  store         | "store"       | :place
  add           | "add"         | :value
  subtract      | "sub"         | :value
  compare       | "cmp"         | :value  // sets the flags as sub does: carry means that A is less
  multiply      | "mul"         | :value
  bit_and       | "and"         | :value
  bit_or        | "or"          | :value
  bit_xor       | "xor"         | :value
  increment     | "inc"         | :place
  decrement     | "dec"         | :place
  load_x        | "ldx"         | :value
  decrement_x   | "dex"         | :nothing
  jump          | "jump"        | :label
  jump_zero     | "jz"          | :label
  jump_not_zero | "jnz"         | :label
  jump_carry    | "jc"          | :label
  jump_no_carry | "jnc"         | :label
  halt          | "halt"        | :nothing  // waits for the next frame
}

pub type Mode = immediate | absolute | indexed

pub data Instruction { op: Op, mode: Mode = :immediate, operand: u16 = 0 }

// Where an instruction came from. `label` is the nearest one above it.
pub data Source { line: Int, label: Text, text: Text }

pub type Program {
  pub readonly rom: List<Instruction>,  // filled up with halts
  pub readonly sources: List<Source>,
  pub readonly symbols: List<Symbol>,
} where rom.size == rom_size

pub fn assemble(source: Str) -> Program {
  var symbols = register_symbols(), labels = Map<Text, Int>(), code = List<(Line, Str)>()
  var label: Str = "", free = Int(Part.ram.first)
  for line in content_lines(source, ";") {
    (word, rest) = line.text.cut(' ')
    if word == "var" or word == "cosmetic" {
      symbol = parse_variable(line, rest else "", free, is_cosmetic: word == "cosmetic")
      if symbols.any(other => other.name == symbol.name) { fail line.mistake("the name is taken") }
      free = Int(symbol.span.last) + 1
      symbols.push(symbol)
    } else if line.text.strip_suffix(":") is some(name) {
      if labels.has(name) { fail line.mistake("the label is taken") }
      labels[name] = code.size
      label = name
    } else {
      // The last slot stays free, so that a label at the end has somewhere to lead.
      if code.size == rom_size - 1 { fail line.mistake("the ROM is full") }
      code.push((line, label))
    }
  }

  var rom = code.map(((line, _)) => parse_instruction(line, symbols, labels))
  rom.grow_to(rom_size, Instruction { op: :halt })
  sources = code.map(((line, above)) => Source { line: line.number, label: above, text: line.text })
  Program { rom, sources, symbols }
}

fn parse_variable(line: Line, declaration: Str, free: Int, is_cosmetic: Bool) -> Symbol {
  (name, count) = declaration.cut(' ')
  size = parse_number(count else "1") else fail line.mistake("the size isn't a number")
  if name.is_empty() or size < 1 { fail line.mistake("expected a name and a size") }
  if size > memory_size - free { fail line.mistake("the RAM is full") }
  Symbol { name, span: Span { first: Address(free), last: Address(free + size - 1) }, is_cosmetic }
}

fn parse_instruction(line: Line, symbols: [Symbol], labels: Map<Text, Int>) -> Instruction {
  (mnemonic, operand) = line.text.cut(' ')
  op = Op.all.first_where(op => op.mnemonic == mnemonic)
    else fail line.mistake("no such instruction")
  with_operand(op, operand else "", symbols, labels) else fail line.mistake("bad operand")
}

fn with_operand(op: Op, text: Str, symbols: [Symbol], labels: Map<Text, Int>) -> Instruction? {
  match op.takes {
    :nothing => if text.is_empty() { Instruction { op } } else { none }
    :label => Instruction { op, operand: u16(try labels.get(text)) }
    :value if text.starts_with("#") => Instruction {
      op,
      operand: try u8.of(try parse_number(text[1..])),
    }
    :value | :place => {
      mode: Mode = if text.ends_with(",x") { :indexed } else { :absolute }
      (name, offset) = text.trim_suffix(",x").cut('+')
      symbol = try symbols.first_where(symbol => symbol.name == name)
      steps = try Address.of(try parse_number(offset else "0"))
      if steps > symbol.span.last - symbol.span.first { return none }
      Instruction { op, mode, operand: symbol.span.first + steps }
    }
  }
}

// Returns a name such as `score` or `sprite_x+2`.
pub fn Program.name_of(self, address: Address) -> Text? {
  symbol = try @symbols.first_where(symbol => symbol.span.first <= address <= symbol.span.last)
  if symbol.span.first == symbol.span.last { return symbol.name }
  "{symbol.name}+{address - symbol.span.first}"
}

// Reads the name of a part, a register or a variable, or an address, or a range such as 0x10-0x1f.
pub fn Program.span_of(self, text: Str) -> Span? {
  if Part.from_name(text) is some(part) { return Span { first: part.first, last: part.last } }
  if @symbols.first_where(symbol => symbol.name == text) is some(symbol) { return symbol.span }

  (from, to) = text.cut('-')
  first = try Address.of(try parse_number(from))
  last = try Address.of(try parse_number(to else from))
  if first <= last { Span { first, last } } else { none }
}
