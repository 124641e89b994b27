// Lemmas about how cells are packed into words.
part of state

proof fn other_cells_stay(word: u64, cell: Cell, other: Cell, value: Int) {
  claim if other != cell and other.word == cell.word {
    ((word & ~cell.mask()) | cell.holding(value)) & other.mask() == word & other.mask()
  } by {
    cases cell, other
  }
}

proof fn spare_bits_stay(word: u64, cell: Cell, value: Int) {
  spec after = (word & ~cell.mask()) | cell.holding(value)
  claim if cell.word == 3 { after >> 48 == word >> 48 } by { cases cell }
  claim if cell.word == 5 { after >> 56 == word >> 56 } by { cases cell }
}
