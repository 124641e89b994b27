// The interpreter's checksum tree, over all of a Memory's bytes that aren't cosmetic.
//
// Each node is the sum of byte * key(address) over the addresses below it. So when a byte changes,
// the same amount is added to each of the four nodes above it, and no other byte is read. Keys have
// 39 bits, so the sums are exact, and one differing byte always shows. Several can cancel out,
// about once in 2^39 tries, which the search allows for.
import ../cosmetic { Cosmetic }
import ../layout { Address, memory_size }
import ./memory { Memory }

const fan_out = 16

type Key = Int where 1 <= it <= 1 << 39

pub type InterpreterTree {
  // The bytes that the sums are of. Cosmetic ones stay 0.
  pub readonly summed: List<u8>,
  leaves: List<Int>,  // 16 bytes each
  pages: List<Int>,   // 256 bytes each
  banks: List<Int>,   // 4,096 bytes each
  pub readonly root: Int,
  // How many changed bytes the sums have taken in.
  pub readonly updates: Int,
}
  where summed.size == memory_size
    and leaves.size == 4096
    and pages.size == 256
    and banks.size == 16
  claim @root == checksum(@summed, memory_size)

// The checksum of the first `count` bytes, worked out from nothing.
pub spec fn checksum(bytes: [u8], count: Int) -> Int {
  if count <= 0 or count > bytes.size or count > memory_size { return 0 }
  checksum(bytes, count - 1) + key(Address(count - 1)) * bytes[count - 1]
}

// The finishing steps of SplitMix64, so that keys have no pattern for a program's data to follow.
fn key(address: Address) -> Key {
  var mixed = (u64(address) + 1) *% 0x9e37_79b9_7f4a_7c15
  mixed = (mixed ^ (mixed >> 30)) *% 0xbf58_476d_1ce4_e5b9
  mixed = (mixed ^ (mixed >> 27)) *% 0x94d0_49bb_1331_11eb
  Int(mixed >> 25) + 1
}

// The tree of a memory that's all zeros.
pub fn InterpreterTree.new() -> InterpreterTree {
  summed = List.filled(memory_size, u8(0))
  proof zeros_sum_to_zero(summed, memory_size)
  InterpreterTree {
    summed,
    leaves: List.filled(4096, 0),
    pages: List.filled(256, 0),
    banks: List.filled(16, 0),
    root: 0,
    updates: 0,
  }
}

// The tree sums these bytes, apart from the cosmetic ones.
pub spec fn InterpreterTree.covers(self, bytes: [u8], cosmetic: Cosmetic) -> Bool {
  bytes.size == memory_size and every at in 0..memory_size {
    @summed[at] == if cosmetic.has(Address(at)) { 0 } else { bytes[at] }
  }
}

// Takes in what has changed since the memory's checkpoint. Call it before each save.
pub fn InterpreterTree.catch_up(edit self, memory: Memory, cosmetic: Cosmetic) {
  claim if (old self).covers(memory.checkpoint, cosmetic) { @covers(memory.bytes, cosmetic) }

  // It doesn't look for changes, so one that the memory hasn't listed isn't taken in.
  claim every at in 0..memory_size {
    memory.touched.has(Address(at)) or @summed[at] == (old @summed)[at]
  }

  for done, address in memory.touched {
    invariant every at in 0..memory_size {
      if memory.touched[..done].has(Address(at)) and not cosmetic.has(Address(at)) {
        @summed[at] == memory.bytes[at]
      } else {
        @summed[at] == (old @summed)[at]
      }
    }

    if not cosmetic.has(address) { @set(address, memory.read(address)) }
  }
}

inline fn InterpreterTree.set(edit self, address: Address, value: u8) {
  claim every at in 0..memory_size {
    @summed[at] == if at == address { value } else { (old @summed)[at] }
  }

  if @summed[address] == value { return }
  change = key(address) * (Int(value) - Int(@summed[address]))
  spec before = @summed
  @summed[address] = value
  @leaves[address >> 4] += change
  @pages[address >> 8] += change
  @banks[address >> 12] += change
  @root += change
  @updates += 1
  proof one_byte_changes(before, @summed, address, memory_size)
}

// Lists the addresses at which two trees' bytes differ, going down only where their sums do.
pub fn InterpreterTree.differences(self, other: InterpreterTree) -> List<Address> {
  var nodes: List<Int> = [0]
  nodes = differing_children(nodes, @banks, other.banks)
  nodes = differing_children(nodes, @pages, other.pages)
  nodes = differing_children(nodes, @leaves, other.leaves)
  differing_children(nodes, @summed, other.summed).map(at => Address(at))
}

fn differing_children<T: Equal>(parents: [Int], ours: [T], theirs: [T]) -> List<Int> {
  var children = List<Int>()
  for parent in parents {
    for child in parent * fan_out..(parent + 1) * fan_out {
      if ours[child] != theirs[child] { children.push(child) }
    }
  }

  children
}

// Memories that differ only in cosmetic bytes have the same root.
pub proof fn cosmetic_bytes_raise_no_alarm(
  ours: InterpreterTree,
  theirs: InterpreterTree,
  a: [u8],
  b: [u8],
  cosmetic: Cosmetic,
) {
  require ours.covers(a, cosmetic), theirs.covers(b, cosmetic)
  require cosmetic.match_below(a, b, memory_size)
  claim ours.root == theirs.root
}

proof fn zeros_sum_to_zero(bytes: [u8], count: Int) {
  require every byte in bytes { byte == 0 }
  claim checksum(bytes, count) == 0

  if count > 0 { zeros_sum_to_zero(bytes, count - 1) }
}

proof fn one_byte_changes(before: [u8], after: [u8], address: Address, count: Int) {
  require before.size == memory_size, after.size == memory_size, 0 <= count <= memory_size
  require every at in 0..memory_size { at == address or before[at] == after[at] }
  claim checksum(after, count) - checksum(before, count)
    == if address < count { key(address) * (Int(after[address]) - Int(before[address])) } else { 0 }

  if count > 0 { one_byte_changes(before, after, address, count - 1) }
}
