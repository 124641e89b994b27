type Position = Int where 0 <= it < Cell.all.size
type Frame = List<(Position, u8)>

// The seed is cosmetic.
fn all_but_the_seed() -> State {
  State.of(address => if address == 0x100e { 0 } else { 255 })
}

fn tree_after(frames: [Frame], edit state: State) -> WordTree {
  var tree = WordTree(all_but_the_seed())
  for frame in frames {
    for (position, value) in frame { state.set(Cell.all[position], value) }
    tree.catch_up(state)
  }

  tree
}

fn bytes_of(state: State) -> List<(Address, u8)> {
  var bytes = List<(Address, u8)>()
  state.each_byte((address, byte) => if address != 0x100e { bytes.push((address, byte)) })
  bytes.sorted()
}

test "two trees lead to exactly the bytes that differ" (ours: List<Frame>, theirs: List<Frame>) {
  var a = State {}, b = State {}, differing = List<(Address, u8, u8)>()
  tree_a = tree_after(ours, edit a)
  tree_b = tree_after(theirs, edit b)
  in_b = bytes_of(b)
  for at, (address, byte) in bytes_of(a) {
    if byte != in_b[at].1 { differing.push((address, byte, in_b[at].1)) }
  }

  expect tree_a.differences(tree_b) == differing
  expect (tree_a.root == tree_b.root) == differing.is_empty()
}

test "only bytes that end a frame changed are summed" {
  var state = State {}
  changed_back: Frame = [(0, 1), (0, 0)]
  written_twice: Frame = [(1, 1), (1, 128)]
  unchanged: Frame = [(1, 128)]
  only_cosmetic: Frame = [(Int(Cell.seed), 9)]
  expect tree_after([changed_back, written_twice, unchanged, only_cosmetic], edit state).updates
    == 1
}

// A plain product would let a word's last byte reach only the last byte of the sum.
test "no two changes to the last bytes of words cancel out" {
  var sums = Set<u64>()
  for first in 0..256 {
    for second in 0..256 {
      sums.add(hash(0, u64(first) << 56) +% hash(1, u64(second) << 56))
    }
  }

  expect sums.size == 256 * 256
}
