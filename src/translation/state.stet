// The bytes of memory that the built-in game depends on, packed into six words.
//
// The rest of memory stays 0 between frames, or is cosmetic and never read: the screen, the meter,
// and all but two of the samples.
part course, playing, quiet, skimming, sound, translation
part proofs/cells, proofs/course, proofs/frame, proofs/gliding, proofs/landing, proofs/sound
part proofs/game/bytes, proofs/game/instructions, proofs/game/left_out, proofs/game/steps
part proofs/game/translated, proofs/game/world

import ../cosmetic { Cosmetic }
import ../game { game }
import ../interpreter/machine { Machine }
import ../interpreter/memory { Memory }
import ../layout { Address, Register, memory_size }
import ../program { Instruction, Program }
import ../recording { Button, Buttons, Cursor, Recording }
import ../rules {
  Cpu, after_cycles, after_devices, after_frames, after_pad, after_processor, after_sound,
  after_timer, after_video, cpu_in, draws_only_its_row, is_out_of_reach, next_cpu, next_memory,
  notes_only_hits, operand, peek, pixels_in, pixels_of, poke, shape_at, video_keeps_to_itself,
  with_cpu, with_hits, with_row,
}
import ../timing {
  Cycle, ScanLine, Timing, blank_lines, cycles_per_frame, cycles_per_line, lines_per_frame,
}

pub const word_count = 6

// The game reaches no further than an index can take it from its last variable.
pub const reachable_size = meter_address + 256

pub type Word = Int where 0 <= it < word_count

// Cells that change together share a word. `stars` in a name means sprites 1 to 3, a byte each.
pub table Cell     | address: Address | size: Size | word: Word | offset: Size {
  paddle_x         | 0x1000           | 1          | 0          | 0
  paddle_shown_x   | 0x0410           | 1          | 0          | 1
  cpu_a            | 0x0000           | 1          | 0          | 2
  cpu_zero         | 0x0002           | 1          | 0          | 3
  speed            | 0x1001           | 1          | 0          | 4
  buttons          | 0x0100           | 1          | 0          | 5
  timer_count      | 0x0200           | 1          | 0          | 6
  timer_overflowed | 0x0202           | 1          | 0          | 7
  stars_y          | 0x1007           | 3          | 1          | 0
  stars_shown_y    | 0x0415           | 3          | 1          | 3
  cpu_carry        | 0x0003           | 1          | 1          | 6
  clock            | 0x100a           | 1          | 1          | 7
  stars_x          | 0x1003           | 3          | 2          | 0
  seed             | 0x100e           | 1          | 2          | 3
  stars_shown_x    | 0x0411           | 3          | 2          | 4
  streak           | 0x100b           | 1          | 2          | 7
  sound_pitch      | 0x0300           | 1          | 3          | 0
  sound_volume     | 0x0301           | 1          | 3          | 1
  sound_phase      | 0x0302           | 1          | 3          | 2
  sound_fade       | 0x0303           | 1          | 3          | 3
  shake_sample     | 0x0348           | 1          | 3          | 4
  meter_sample     | 0x0360           | 1          | 3          | 5
  stars_hit        | 0x0405           | 3          | 4          | 0
  score            | 0x100c           | 2          | 4          | 3
  bar              | 0x100f           | 1          | 4          | 5
  cpu_halted       | 0x0005           | 1          | 4          | 6
  cpu_pc           | 0x0006           | 1          | 4          | 7
  shapes           | 0x0418           | 4          | 5          | 0
  paddle_shown_y   | 0x0414           | 1          | 5          | 4
  timer_reload     | 0x0201           | 1          | 5          | 5
  video_line       | 0x0400           | 1          | 5          | 6
}

// A new one is the machine at power-on.
pub data State { words: [u64; word_count] = [0; word_count] }

// The bits of its word that a cell takes.
pub inline fn Cell.mask(self) -> u64 { ((u64(1) << (8 * @size)) - 1) << (8 * @offset) }

// Moves a value to the cell's place in its word. Like the machine, it drops what doesn't fit.
pub inline fn Cell.holding(self, value: Int) -> u64 {
  (u64.wrap(value) <<% (8 * @offset)) & @mask()
}

// The lowest address is the lowest byte.
pub inline fn State.get(self, cell: Cell) -> Int {
  claim 0 <= result < 1 << (8 * cell.size)

  Int((@words[cell.word] & cell.mask()) >> (8 * cell.offset))
}

pub inline fn State.set(edit self, cell: Cell, value: Int) {
  claim @get(cell) == value.floor_mod(1 << (8 * cell.size))
  claim @keeps_all_but(old self, [cell])

  spec before = self
  @words[cell.word] = (@words[cell.word] & ~cell.mask()) | cell.holding(value)
  prove every other: Cell { other == cell or @get(other) == before.get(other) } by {
    other_cells_stay(before.words[cell.word], cell, other, value)
  }

  proof spare_bits_stay(before.words[cell.word], cell, value)
}

// Only these cells may be different from before.
pub spec fn State.keeps_all_but(self, before: State, cells: [Cell]) -> Bool {
  @spare_bits() == before.spare_bits()
    and every cell: Cell { cells.has(cell) or @get(cell) == before.get(cell) }
}

// Three of the bytes aren't in any cell.
pub spec fn State.spare_bits(self) -> (u64, u64) { (@words[3] >> 48, @words[5] >> 56) }

pub inline fn State.byte(self, cell: Cell, at: Int) -> u8 { u8.wrap(@get(cell) >> (8 * at)) }

// Every bit that's set in `compared` is the same in both.
pub inline fn State.matches(self, other: State, compared: State) -> Bool {
  claim result == (@masked(compared) == other.masked(compared))

  var differing: u64 = 0
  for word in 0..word_count {
    differing |= (@words[word] ^ other.words[word]) & compared.words[word]
  }

  differing == 0
}

// Only the bits that are set in `compared`.
pub spec fn State.masked(self, compared: State) -> State {
  State {
    words: [
      @words[0] & compared.words[0],
      @words[1] & compared.words[1],
      @words[2] & compared.words[2],
      @words[3] & compared.words[3],
      @words[4] & compared.words[4],
      @words[5] & compared.words[5],
    ],
  }
}

// Every byte is cosmetic, or is the same in both.
pub spec fn State.has_same_bytes(self, other: State, cosmetic: Cosmetic) -> Bool {
  every cell: Cell {
    every at in 0..cell.size {
      cosmetic.has(Address(cell.address + at)) or @byte(cell, at) == other.byte(cell, at)
    }
  }
}

// This has all ones in each byte that isn't cosmetic, and nothing else.
pub spec fn State.is_mask_of(self, cosmetic: Cosmetic) -> Bool {
  @spare_bits() == (0, 0) and every cell: Cell {
    every at in 0..cell.size {
      @byte(cell, at) == if cosmetic.has(Address(cell.address + at)) { 0 } else { 255 }
    }
  }
}

// The memory has this state's bytes, and the rest of it is 0 or is left out.
pub spec fn State.is_in(self, bytes: [u8]) -> Bool {
  opaque
  bytes.size == memory_size and every address in 0..memory_size {
    is_left_out(address) or peek(bytes, address) == @byte_at(address)
  }
}

spec fn State.byte_at(self, address: Int) -> Int {
  opaque
  cell = cell_at(address) else return 0
  @byte(cell, address - cell.address)
}

spec fn cell_at(address: Int) -> Cell? {
  opaque

  claim if result is some(cell) { cell.address <= address < cell.address + cell.size }
  claim every cell: Cell {
    if cell.address <= address < cell.address + cell.size { result == cell }
  }

  Cell.all.first_where(cell => cell.address <= address < cell.address + cell.size)
}

// The samples that the game doesn't read, the screen and the meter.
pub spec fn is_left_out(address: Int) -> Bool {
  address is 0x0340..=0x037f | 0x0500..=0x06df | 0x1010 and address is not 0x0348 | 0x0360
}

// Fills in a memory that's all zeros.
pub fn State.copy_to(self, edit memory: Memory) {
  claim memory.checkpoint == old memory.checkpoint
  claim if old memory.bytes == repeated_byte(0, memory_size) { @is_all_of(memory.bytes) }

  for done, cell in Cell.all {
    invariant @has_copied(old memory.bytes, memory.bytes, done, 0)

    for at in 0..cell.size {
      invariant @has_copied(old memory.bytes, memory.bytes, done, at)

      memory.write(Address(cell.address + at), @byte(cell, at))
    }
  }
}

// The memory has this state's bytes, and all the rest of it is 0.
pub spec fn State.is_all_of(self, bytes: [u8]) -> Bool {
  bytes.size == memory_size
    and every address in 0..memory_size { peek(bytes, address) == @byte_at(address) }
}

// Makes each byte from its address.
pub fn State.of(byte_at: fn(Address) -> u8) -> State {
  claim result.spare_bits() == (0, 0)
  claim every cell: Cell {
    every at in 0..cell.size { result.byte(cell, at) == byte_at(Address(cell.address + at)) }
  }

  var state = State {}
  for done, cell in Cell.all {
    invariant state.spare_bits() == (0, 0)
    invariant every filled: Cell {
      Int(filled) >= done or every at in 0..filled.size {
        state.byte(filled, at) == byte_at(Address(filled.address + at))
      }
    }

    var value: u32 = 0
    for at in 0..cell.size {
      invariant value < 1 << (8 * at)
      invariant every below in 0..at {
        u8.wrap(value >> (8 * below)) == byte_at(Address(cell.address + below))
      }

      byte = byte_at(Address(cell.address + at))
      proof adds_a_byte(value, byte, at)
      value |= u32(byte) << (8 * at)
    }

    state.set(cell, value)
  }

  state
}
