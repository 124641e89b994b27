type Position = Int where 0 <= it < Cell.all.size
type Frame = List<(Position, u8)>

// The seed is cosmetic.
fn all_but_the_seed() -> State {
  State.of(address => if address == 0x100e { 0 } else { 255 })
}

// Takes in blocks of three frames.
fn tree_after(frames: [Frame], edit state: State) -> TranslationTree {
  var tree = TranslationTree(state, all_but_the_seed()), history = History()
  for block in frames.chunks(3) {
    var roots = List<u64>()
    for at, frame in block {
      for (position, value) in frame { state.set(Cell.all[position], value) }
      tree.catch_up_calm(state)
      history.note(at, state, tree)
      roots.push(plain_checksum(state))
    }

    tree.catch_up_busy(edit history, block.size)
    expect history.roots[..block.size] == roots
  }

  tree
}

// The root, worked out from nothing.
fn plain_checksum(state: State) -> u64 {
  var sum: u64 = 0
  for word, compared in all_but_the_seed().words {
    sum = sum +% hash(word, state.words[word] & compared)
  }

  sum
}

fn bytes_of(state: State) -> List<(Address, u8)> {
  var bytes = List<(Address, u8)>()
  for cell in Cell.all {
    if cell is :seed { continue }
    for at in 0..cell.size {
      bytes.push((Address(cell.address + at), state.byte(cell, at)))
    }
  }

  bytes.sorted()
}

test "two trees lead to exactly the bytes that differ" (ours: List<Frame>, theirs: List<Frame>) {
  var a = State {}, b = State {}, differing = List<(Address, u8, u8)>()
  tree_a = tree_after(ours, edit a)
  tree_b = tree_after(theirs, edit b)
  in_b = bytes_of(b)
  for at, (address, byte) in bytes_of(a) {
    if byte != in_b[at].1 { differing.push((address, byte, in_b[at].1)) }
  }

  expect tree_a.differences(tree_b) == differing
  expect (plain_checksum(a) == plain_checksum(b)) == differing.is_empty()
}

test "only bytes that end a frame changed are summed" {
  var state = State {}
  changed_back: Frame = [(0, 1), (0, 0)]
  written_twice: Frame = [(1, 1), (1, 128)]
  unchanged: Frame = [(1, 128)]
  only_cosmetic: Frame = [(Int(Cell.seed), 9)]
  expect tree_after([changed_back, written_twice, unchanged, only_cosmetic], edit state).updates
    == 1
}

// A plain product would let a word's last byte reach only the last byte of the sum.
test "no two changes to the last bytes of words cancel out" {
  var sums = Set<u64>()
  for first in 0..256 {
    for second in 0..256 {
      sums.add(hash(0, u64(first) << 56) +% hash(1, u64(second) << 56))
    }
  }

  expect sums.size == 256 * 256
}

test "a whole block in which every busy byte changes is counted" {
  var tree = TranslationTree(State {}, all_but_the_seed()), history = History()
  for frame in 0..block_frames { history.note(frame, State.of(_ => u8(1 + frame % 2)), tree) }

  tree.catch_up_busy(edit history, block_frames)
  expect tree.updates == 16 * block_frames
}
