// A checksum tree over a State's bytes that aren't cosmetic.
//
// Each leaf is a hash of one word, and each node above is the sum of those below it. So when a word
// changes, the same amount is added to its branch and the root, and no other word is hashed. Two
// words never have the same hash, so one differing word always shows. Several can cancel out, which
// the search allows for.
import ./layout { Address }
import ./state { Cell, State, Word, word_count }

// The first branch is over these words, which change in nearly every frame.
const busy_words = 2

pub type WordTree {
  // All ones in each byte that isn't cosmetic.
  compared: State,
  // The bytes that the sums are of. Cosmetic ones stay 0.
  summed: State = State {},
  leaves: [u64; word_count] = [0; word_count],
  branches: [u64; 2] = [0, 0],
  pub readonly root: u64 = 0,
  // How many changed bytes the sums have taken in.
  pub readonly updates: Int = 0,
}
  claim @leaves == leaves_of(@summed) and @root == total(@leaves)

// The tree of the machine at power-on.
pub fn WordTree.new(compared: State) -> WordTree { WordTree { compared } }

spec fn leaves_of(state: State) -> [u64; word_count] {
  words = state.words
  [
    hash(0, words[0]),
    hash(1, words[1]),
    hash(2, words[2]),
    hash(3, words[3]),
    hash(4, words[4]),
    hash(5, words[5]),
  ]
}

spec fn total(leaves: [u64; word_count]) -> u64 {
  leaves[0] +% leaves[1] +% leaves[2] +% leaves[3] +% leaves[4] +% leaves[5]
}

const keys: [u64; word_count] = [
  0x9e37_79b9_7f4a_7c15,
  0xbf58_476d_1ce4_e5b9,
  0x94d0_49bb_1331_11eb,
  0xd6e8_feb8_6659_fd93,
  0xff51_afd7_ed55_8ccd,
  0xc4ce_b9fe_1a85_ec53,
]

// A product's high bytes depend on all of the word, so they're moved down and multiplied again.
inline fn hash(word: Word, bytes: u64) -> u64 { (bytes *% keys[word]).swap_bytes() *% keys[word] }

// Takes in the words that have changed.
pub inline fn WordTree.catch_up(edit self, state: State) {
  claim every word in 0..word_count {
    @summed.words[word] == state.words[word] & @compared.words[word]
  }

  for word in 0..word_count {
    if word < busy_words or state.words[word] & @compared.words[word] != @summed.words[word] {
      @set(word, state.words[word])
    }
  }
}

pub inline fn WordTree.set(edit self, word: Word, value: u64) {
  bytes = value & @compared.words[word]
  @updates += nonzero_bytes(bytes ^ @summed.words[word])
  @summed.words[word] = bytes

  leaf = hash(word, bytes)
  change = leaf -% @leaves[word]
  @leaves[word] = leaf
  branch = Int(word >= busy_words)
  @branches[branch] = @branches[branch] +% change
  @root = @root +% change
}

inline fn nonzero_bytes(word: u64) -> Int {
  low_bits: u64 = 0x7f7f_7f7f_7f7f_7f7f
  ((((word & low_bits) +% low_bits) | word) & ~low_bits).count_ones()
}

// Lists each byte that differs, with both of its values, going down only where the sums do.
pub fn WordTree.differences(self, other: WordTree) -> List<(Address, u8, u8)> {
  var differing = State {}
  for word in 0..word_count {
    branch = Int(word >= busy_words)
    if @branches[branch] != other.branches[branch] and @leaves[word] != other.leaves[word] {
      differing.words[word] = @summed.words[word] ^ other.summed.words[word]
    }
  }

  var found = List<(Address, u8, u8)>()
  for cell in Cell.all {
    for at in 0..cell.size {
      if differing.byte(cell, at) == 0 { continue }
      found.push((Address(cell.address + at), @summed.byte(cell, at), other.summed.byte(cell, at)))
    }
  }

  found.sorted()
}
