// Lemmas about how cells are packed into words.
part of state

proof fn other_cells_stay(word: u64, cell: Cell, other: Cell, value: Int) {
  claim if other != cell and other.word == cell.word {
    ((word & ~cell.mask()) | cell.holding(value)) & other.mask() == word & other.mask()
  }
}

proof fn spare_bits_stay(word: u64, cell: Cell, value: Int) {
  spec after = (word & ~cell.mask()) | cell.holding(value)
  claim if cell.word == 3 { after >> 48 == word >> 48 }
  claim if cell.word == 5 { after >> 56 == word >> 56 }
}

// A word is the sum of its cells, each in its place.
proof fn cells_make_words(state: State) {
  claim state.words[0]
    == state.get(:paddle_x)
      + (state.get(:paddle_shown_x) << 8)
      + (state.get(:cpu_a) << 16)
      + (state.get(:cpu_zero) << 24)
      + (state.get(:speed) << 32)
      + (state.get(:buttons) << 40)
      + (state.timer() << 48)
  claim state.words[1]
    == state.get(:stars_y)
      + (state.get(:stars_shown_y) << 24)
      + (state.get(:cpu_carry) << 48)
      + (state.get(:clock) << 56)
  claim state.words[2]
    == state.get(:stars_x)
      + (state.get(:seed) << 24)
      + (state.get(:stars_shown_x) << 32)
      + (state.get(:streak) << 56)
  claim state.words[3]
    == state.get(:sound_pitch)
      + (state.get(:sound_volume) << 8)
      + (state.get(:sound_phase) << 16)
      + (state.get(:sound_fade) << 24)
      + (state.get(:shake_sample) << 32)
      + (state.get(:meter_sample) << 40)
      + (Int(state.spare_bits().0) << 48)
  claim state.words[4]
    == state.get(:stars_hit)
      + (state.get(:score) << 24)
      + (state.get(:bar) << 40)
      + (state.get(:cpu_halted) << 48)
      + (state.get(:cpu_pc) << 56)
  claim state.words[5]
    == state.get(:shapes)
      + (state.get(:paddle_shown_y) << 32)
      + (state.get(:timer_reload) << 40)
      + (state.get(:video_line) << 48)
      + (Int(state.spare_bits().1) << 56)
}

proof fn only_the_sound_differs(a: State, b: State) {
  require a.keeps_all_but(b, fading_cells())
  claim every word in 0..word_count { word == 3 or a.words[word] == b.words[word] }

  cells_make_words(a)
  cells_make_words(b)
}

proof fn adds_a_byte(value: u32, byte: u8, at: Int) {
  require 0 <= at < 4, value < 1 << (8 * at)

  spec after = value | u32(byte) <<% (8 * at)
  claim after < 1 << (8 * (at + 1))
  claim every other in 0..at + 1 {
    u8.wrap(after >> (8 * other)) == if other == at { byte } else { u8.wrap(value >> (8 * other)) }
  }
}

// Comparing whole words through a mask compares just the bytes that aren't cosmetic.
pub proof fn masks_compare_bytes(a: State, b: State, compared: State, cosmetic: Cosmetic) {
  require compared.is_mask_of(cosmetic)
  claim (a.masked(compared) == b.masked(compared)) == a.has_same_bytes(b, cosmetic)

  spec (ours, theirs) = (a.masked(compared), b.masked(compared))
  if ours == theirs {
    prove every cell: Cell {
      every at in 0..cell.size {
        cosmetic.has(Address(cell.address + at)) or a.byte(cell, at) == b.byte(cell, at)
      }
    } by {
      masks_each_byte(a, compared, cell, cosmetic)
      masks_each_byte(b, compared, cell, cosmetic)
    }
  }

  if a.has_same_bytes(b, cosmetic) {
    prove every cell: Cell { ours.get(cell) == theirs.get(cell) } by {
      masks_each_byte(a, compared, cell, cosmetic)
      bytes_make_cells(ours, theirs, cell)
    }

    prove ours.spare_bits() == (0, 0) and theirs.spare_bits() == (0, 0)
    cells_make_words(ours)
    cells_make_words(theirs)
  }
}

proof fn masks_each_byte(state: State, compared: State, cell: Cell, cosmetic: Cosmetic) {
  require compared.is_mask_of(cosmetic)
  claim every at in 0..cell.size {
    state.masked(compared).byte(cell, at)
      == if cosmetic.has(Address(cell.address + at)) { 0 } else { state.byte(cell, at) }
  } by {
    masks_a_byte(state, compared, cell, at)
  }
}

proof fn masks_a_byte(state: State, compared: State, cell: Cell, at: Int) {
  require 0 <= at < cell.size
  claim state.masked(compared).byte(cell, at) == state.byte(cell, at) & compared.byte(cell, at)
}

proof fn bytes_make_cells(a: State, b: State, cell: Cell) {
  require every at in 0..cell.size { a.byte(cell, at) == b.byte(cell, at) }
  claim a.get(cell) == b.get(cell)
}

// The samples are the last cells of the sound's word.
pub proof fn masks_the_samples(compared: State, cosmetic: Cosmetic) {
  require compared.is_mask_of(cosmetic)
  require cosmetic.has(Cell.shake_sample.address), cosmetic.has(Cell.meter_sample.address)
  claim compared.has_no_samples()
}

// So many whole cells have been copied, and so many bytes of the next.
spec fn State.has_copied(self, before: [u8], bytes: [u8], cells: Int, count: Int) -> Bool {
  bytes.size == before.size and every address in 0..bytes.size {
    if cell_at(address) is some(cell)
        and (Int(cell) < cells or Int(cell) == cells and address < cell.address + count) {
      bytes[address] == @byte(cell, address - cell.address)
    } else {
      bytes[address] == before[address]
    }
  }
}
