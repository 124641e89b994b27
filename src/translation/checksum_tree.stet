// The translation's checksum tree, over a State's bytes that aren't cosmetic.
//
// Each leaf is a hash of one word, and each node above is the sum of those below it. Two words
// never have the same hash, so one differing word always shows. Several can cancel out, which the
// search allows for.
//
// The root has two branches. The *calm* one takes in a word when it changes, which is seldom. The
// *busy* one is over the first two words, which have the timer and the clock and so change in every
// frame. Their values are noted in a History, and taken in a block of frames at a time, by vectors.
part proofs/checksum_tree

import ../layout { Address }
import ./state { BlockFrame, Cell, State, Word, block_frames, most_quiet_frames, word_count }

const busy_words = 2

type CalmWord = Int where busy_words <= it < word_count

pub type TranslationTree {
  // All ones in each byte that isn't cosmetic.
  pub readonly compared: State,
  // The bytes that the sums are of. Cosmetic ones stay 0.
  pub readonly summed: State = State {},
  leaves: [u64; word_count] = [0; word_count],
  busy: u64 = 0,
  calm: u64 = 0,
  // How many changed bytes the sums have taken in.
  pub readonly updates: Int = 0,
}
  claim every word in 0..word_count { @leaves[word] == hash(word, @summed.words[word]) }
  claim every word in 0..word_count {
    @summed.words[word] & @compared.words[word] == @summed.words[word]
  }
  claim @busy == @leaves[0] +% @leaves[1]
  claim @calm == @leaves[2] +% @leaves[3] +% @leaves[4] +% @leaves[5]

// The root for these bytes, worked out from nothing.
pub spec fn checksum(bytes: State) -> u64 {
  calm_sum(bytes) +% hash(0, bytes.words[0]) +% hash(1, bytes.words[1])
}

pub spec fn calm_sum(bytes: State) -> u64 {
  hash(2, bytes.words[2])
    +% hash(3, bytes.words[3])
    +% hash(4, bytes.words[4])
    +% hash(5, bytes.words[5])
}

// Machines that differ in one word, such as in a single byte, never have the same checksum.
pub proof fn one_differing_word_shows(ours: State, theirs: State, word: Word) {
  require every other in 0..word_count {
    (ours.words[other] != theirs.words[other]) == (other == word)
  }

  claim checksum(ours) != checksum(theirs)

  hashes_differ(0, ours.words[0], theirs.words[0])
  hashes_differ(1, ours.words[1], theirs.words[1])
  hashes_differ(2, ours.words[2], theirs.words[2])
  hashes_differ(3, ours.words[3], theirs.words[3])
  hashes_differ(4, ours.words[4], theirs.words[4])
  hashes_differ(5, ours.words[5], theirs.words[5])
  sums_differ(leaves_of(ours), leaves_of(theirs), word)
}

// The calm branch sums this state's bytes, apart from the cosmetic ones.
pub spec fn TranslationTree.covers_calm(self, state: State) -> Bool {
  every word in busy_words..word_count {
    @summed.words[word] == state.words[word] & @compared.words[word]
  }
}

pub proof fn sums_what_it_covers(tree: TranslationTree, state: State) {
  require tree.covers_calm(state)
  claim calm_sum(tree.summed) == calm_sum(state.masked(tree.compared))

  prove every word in busy_words..word_count {
    tree.summed.words[word] == state.masked(tree.compared).words[word]
  }
}

pub fn TranslationTree.new(state: State, compared: State) -> TranslationTree {
  claim result.compared == compared and result.summed == state.masked(compared)

  var tree = TranslationTree { compared }
  tree.set_busy(state.words[0], state.words[1])
  tree.catch_up_calm(state)
  tree.updates = 0
  tree
}

const keys: [u64; word_count] = [
  0x9e37_79b9_7f4a_7c15,
  0xbf58_476d_1ce4_e5b9,
  0x94d0_49bb_1331_11eb,
  0xd6e8_feb8_6659_fd93,
  0xff51_afd7_ed55_8ccd,
  0xc4ce_b9fe_1a85_ec53,
]

// A product's high bytes depend on all of the word, so they're moved down and multiplied again.
inline fn hash(word: Word, bytes: u64) -> u64 { (bytes *% keys[word]).swap_bytes() *% keys[word] }

// Takes in the calm words that have changed.
pub inline fn TranslationTree.catch_up_calm(edit self, state: State) {
  claim @compared == old @compared and @covers_calm(state)
  claim every word in 0..busy_words { @summed.words[word] == (old @summed).words[word] }

  @catch_up(2, state)
  @catch_up(3, state)
  @catch_up(4, state)
  @catch_up(5, state)
}

inline fn TranslationTree.catch_up(edit self, word: CalmWord, state: State) {
  claim @compared == old @compared
  claim every other in 0..word_count {
    @summed.words[other]
      == if other == word {
        state.words[word] & @compared.words[word]
      } else {
        (old @summed).words[other]
      }
  }

  if state.words[word] & @compared.words[word] != @summed.words[word] {
    @set_calm(word, state.words[word])
  }
}

pub inline fn TranslationTree.set_calm(edit self, word: CalmWord, value: u64) {
  claim @compared == old @compared
  claim every other in 0..word_count {
    @summed.words[other]
      == if other == word { value & @compared.words[word] } else { (old @summed).words[other] }
  }

  bytes = value & @compared.words[word]
  @updates += nonzero_bytes(bytes ^ @summed.words[word]).count_ones()
  @summed.words[word] = bytes

  leaf = hash(word, bytes)
  @calm = @calm +% leaf -% @leaves[word]
  @leaves[word] = leaf
}

inline fn TranslationTree.set_busy(edit self, first: u64, second: u64) {
  claim @compared == old @compared
  claim @summed.words[0] == first & @compared.words[0]
    and @summed.words[1] == second & @compared.words[1]
  claim every word in busy_words..word_count { @summed.words[word] == (old @summed).words[word] }

  @summed.words[0] = first & @compared.words[0]
  @summed.words[1] = second & @compared.words[1]
  @leaves[0] = hash(0, @summed.words[0])
  @leaves[1] = hash(1, @summed.words[1])
  @busy = @leaves[0] +% @leaves[1]
}

// Has a 1 in each byte that isn't 0.
inline fn nonzero_bytes(word: u64) -> u64 {
  low_bits: u64 = 0x7f7f_7f7f_7f7f_7f7f
  ((((word & low_bits) + low_bits) | word) & ~low_bits) >> 7
}

// Frames are noted in rows of this many, which may run past the block's end.
pub const lanes = 8

const history_size = block_frames + most_quiet_frames + 2 * lanes

// What a machine and its tree were like after each frame of a block.
pub type History {
  // Eight bytes for each frame. The block's first is at `lanes`, just after the one before it.
  busy: [[u8; 8 * history_size]; busy_words] = [[0; 8 * history_size]; busy_words],
  // Only the calm branch's sum, until the busy one has caught up.
  pub readonly roots: [u64; history_size] = [0; history_size],
}

pub fn History.new() -> History { History {} }

// A busy word as it was noted for a frame.
pub spec fn History.word(self, word: Int, frame: Int) -> u64 {
  opaque
  if not (0 <= word < busy_words and -lanes <= frame < history_size - lanes) { return 0 }
  @busy[word].load_le64(8 * (lanes + frame))
}

// All that the frame's root needs has been noted.
pub spec fn History.has_noted(self, frame: Int, state: State, compared: State) -> Bool {
  0 <= frame < block_frames
    and @word(0, frame) == state.words[0]
    and @word(1, frame) == state.words[1]
    and @roots[frame] == calm_sum(state.masked(compared))
}

pub inline fn History.note(edit self, frame: Int, state: State, tree: TranslationTree) {
  claim if frame < block_frames and tree.covers_calm(state) {
    @has_noted(frame, state, tree.compared)
  }

  claim every other in 0..block_frames {
    other == frame
      or (@word(0, other) == (old self).word(0, other)
        and @word(1, other) == (old self).word(1, other)
        and @roots[other] == (old @roots)[other])
  }

  @note_busy(0, frame, state.words[0])
  @note_busy(1, frame, state.words[1])
  @note_calm(frame, tree)
}

pub inline fn History.note_busy(edit self, word: Int, frame: Int, value: u64) {
  claim @roots == old @roots
  claim every which in 0..busy_words {
    every at in -1..block_frames {
      @word(which, at)
        == if which == word and at == frame { value } else { (old self).word(which, at) }
    }
  }

  @busy[word].store_le64(8 * (lanes + frame), value)
}

pub inline fn History.note_calm(edit self, frame: Int, tree: TranslationTree) {
  claim every at in 0..block_frames {
    @roots[at] == if at == frame { calm_sum(tree.summed) } else { (old @roots)[at] }
  }

  claim every word in 0..busy_words {
    every at in -1..block_frames { @word(word, at) == (old self).word(word, at) }
  }

  @roots[frame] = tree.calm
}

inline fn History.busy_word(self, word: Int, frame: Int) -> u64 {
  claim result == @word(word, frame)

  @busy[word].load_le64(8 * (lanes + frame))
}

// Takes in the busy words of each frame that was noted, and finishes its root.
pub inline fn TranslationTree.catch_up_busy(edit self, edit history: History, frames: BlockFrame) {
  spec noted = old history
  claim @compared == old @compared
  claim every frame in 0..frames { history.roots[frame] == noted.root(frame, @compared) }
  claim every word in 0..word_count {
    @summed.words[word]
      == if word < busy_words and frames > 0 {
        noted.word(word, frames - 1) & @compared.words[word]
      } else {
        (old @summed).words[word]
      }
  }

  // The last frame is repeated to fill its row, so nothing changes past it.
  for word in 0..busy_words {
    invariant history.keeps(noted, frames)
    invariant every done in 0..word { history.word(done, -1) == @summed.words[done] }

    history.note_busy(word, -1, @summed.words[word])
    last = history.busy_word(word, frames - 1)
    for lane in 0..lanes { history.note_busy(word, frames + lane, last) }
  }

  // A bit for each byte of a row that isn't cosmetic.
  var counted = [u64(0); busy_words]
  for word in 0..busy_words {
    for at, byte in @compared.words[word].le_bytes() {
      if byte != 0 { counted[word] |= 0x01_01_01_01_01_01_01_01 << at }
    }
  }

  spec filled = history
  var updates = 0
  for row in 0..frames by lanes {
    for word in 0..busy_words {
      bytes = history.busy[word][8 * (lanes + row - 1)..]
      var changed: u64 = 0
      for at in 0..8 * lanes {
        changed |= if bytes[at] != bytes[at + 8] { u64(1) << at } else { 0 }
      }

      updates += (changed & counted[word]).count_ones()
    }

    for lane in 0..lanes {
      invariant history.has_finished(filled, row + lane, @compared)

      frame = row + lane
      history.roots[frame] = history.roots[frame]
        +% hash(0, history.busy_word(0, frame) & @compared.words[0])
        +% hash(1, history.busy_word(1, frame) & @compared.words[1])
    }
  }

  @updates += updates
  @set_busy(history.busy_word(0, frames - 1), history.busy_word(1, frames - 1))
}

// The root that a frame's notes add up to.
pub spec fn History.root(self, frame: Int, compared: State) -> u64 {
  if not 0 <= frame < history_size { return 0 }
  @roots[frame]
    +% hash(0, @word(0, frame) & compared.words[0])
    +% hash(1, @word(1, frame) & compared.words[1])
}

spec fn History.keeps(self, noted: History, frames: BlockFrame) -> Bool {
  @roots == noted.roots and every word in 0..busy_words {
    every frame in 0..frames { @word(word, frame) == noted.word(word, frame) }
  }
}

spec fn History.has_finished(self, noted: History, frames: Int, compared: State) -> Bool {
  @busy == noted.busy and every frame in 0..history_size {
    @roots[frame] == if frame < frames { noted.root(frame, compared) } else { noted.roots[frame] }
  }
}

pub fn History.first_differing_root(self, other: History, frames: BlockFrame) -> Int? {
  claim if result is some(frame) { 0 <= frame < frames and @roots[frame] != other.roots[frame] }
  claim every frame in 0..(result else frames) { @roots[frame] == other.roots[frame] }

  if @roots[..frames] == other.roots[..frames] { return none }
  for frame in 0..frames {
    if @roots[frame] != other.roots[frame] { return frame }
  }

  none
}

// Lists each byte that differs, with both of its values, going down only where the sums do.
pub fn TranslationTree.differences(self, other: TranslationTree) -> List<(Address, u8, u8)> {
  var differing = State {}
  for word in 0..word_count {
    branch_differs = if word < busy_words { @busy != other.busy } else { @calm != other.calm }
    if branch_differs and @leaves[word] != other.leaves[word] {
      differing.words[word] = @summed.words[word] ^ other.summed.words[word]
    }
  }

  var found = List<(Address, u8, u8)>()
  for cell in Cell.all {
    for at in 0..cell.size {
      if differing.byte(cell, at) == 0 { continue }
      found.push((Address(cell.address + at), @summed.byte(cell, at), other.summed.byte(cell, at)))
    }
  }

  found.sorted()
}
