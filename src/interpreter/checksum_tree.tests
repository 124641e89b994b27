import ../layout { Span }

// Neighbors in a leaf, a page and a bank, a cosmetic byte, and the last one.
const spots: [Address; 7] = [0, 1, 16, 256, 4096, 5000, 0xffff]

type Spot = Int where 0 <= it < 7
type Frame = List<(Spot, u8)>

fn marks() -> Cosmetic { Cosmetic([Span { first: 5000, last: 5000 }]) }

fn tree_after(frames: [Frame], edit memory: Memory) -> InterpreterTree {
  cosmetic = marks()
  var tree = InterpreterTree()
  for frame in frames {
    for (spot, value) in frame { memory.write(spots[spot], value) }
    tree.catch_up(memory, cosmetic)
    memory.save()
  }

  tree
}

test "two trees lead to exactly the bytes that differ" (ours: List<Frame>, theirs: List<Frame>) {
  var a = Memory(), b = Memory()
  tree_a = tree_after(ours, edit a)
  tree_b = tree_after(theirs, edit b)
  differing = spots.filter(at => at != 5000 and a.read(at) != b.read(at))
  expect tree_a.differences(tree_b) == differing
  expect (tree_a.root == tree_b.root) == differing.is_empty()
}

test "only bytes that end a frame changed are summed" {
  var memory = Memory()
  changed_back: Frame = [(0, 1), (0, 0)]
  written_twice: Frame = [(1, 1), (1, 2)]
  unchanged: Frame = [(1, 2)]
  only_cosmetic: Frame = [(5, 9)]
  expect tree_after([changed_back, written_twice, unchanged, only_cosmetic], edit memory).updates
    == 1
}

test "bytes that change places, or that balance, change the root" {
  var a = Memory(), b = Memory()
  other: Frame = each([(0, 3), (1, 1)], [(0, 2), (1, 2)])
  expect tree_after([[(0, 1), (1, 3)]], edit a).root != tree_after([other], edit b).root
}
