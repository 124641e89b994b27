// Lemmas about how cells are packed into words.
part of state

proof fn other_cells_stay(word: u64, cell: Cell, other: Cell, value: Int) {
  claim if other != cell and other.word == cell.word {
    ((word & ~cell.mask()) | cell.holding(value)) & other.mask() == word & other.mask()
  } by {
    cases cell, other
  }
}

proof fn spare_bits_stay(word: u64, cell: Cell, value: Int) {
  spec after = (word & ~cell.mask()) | cell.holding(value)
  claim if cell.word == 3 { after >> 48 == word >> 48 } by { cases cell }
  claim if cell.word == 5 { after >> 56 == word >> 56 } by { cases cell }
}

// A word is the sum of its cells, each in its place.
proof fn cells_make_words(state: State) {
  claim state.words[0]
    == state.get(:paddle_x)
      + (state.get(:paddle_shown_x) << 8)
      + (state.get(:cpu_a) << 16)
      + (state.get(:cpu_zero) << 24)
      + (state.get(:speed) << 32)
      + (state.get(:buttons) << 40)
      + (state.timer() << 48)
  claim state.words[1]
    == state.get(:stars_y)
      + (state.get(:stars_shown_y) << 24)
      + (state.get(:cpu_carry) << 48)
      + (state.get(:clock) << 56)
  claim state.words[2]
    == state.get(:stars_x)
      + (state.get(:seed) << 24)
      + (state.get(:stars_shown_x) << 32)
      + (state.get(:streak) << 56)
  claim state.words[3]
    == state.get(:sound_pitch)
      + (state.get(:sound_volume) << 8)
      + (state.get(:sound_phase) << 16)
      + (state.get(:sound_fade) << 24)
      + (state.get(:shake_sample) << 32)
      + (state.get(:meter_sample) << 40)
      + (Int(state.spare_bits().0) << 48)
  claim state.words[4]
    == state.get(:stars_hit)
      + (state.get(:score) << 24)
      + (state.get(:bar) << 40)
      + (state.get(:cpu_halted) << 48)
      + (state.get(:cpu_pc) << 56)
  claim state.words[5]
    == state.get(:shapes)
      + (state.get(:paddle_shown_y) << 32)
      + (state.get(:timer_reload) << 40)
      + (state.get(:video_line) << 48)
      + (Int(state.spare_bits().1) << 56)
}

proof fn only_the_sound_differs(a: State, b: State) {
  require a.keeps_all_but(b, fading_cells())
  claim every word in 0..word_count { word == 3 or a.words[word] == b.words[word] }

  cells_make_words(a)
  cells_make_words(b)
}
