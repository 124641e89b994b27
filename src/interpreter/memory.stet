// A machine's whole state, as bytes, with a checkpoint. Saving and restoring visit only the bytes
// that have changed since the last save.
import ../layout { Address, Register, memory_size }
import ../rules { poke }

pub type Memory {
  pub readonly bytes: List<u8>,
  pub readonly checkpoint: List<u8>,
  // Each address that has changed since the checkpoint, once, even if it has since changed back.
  pub readonly touched: List<Address>,
  is_touched: List<Bool>,
}
  where bytes.size <= memory_size
    and checkpoint.size == bytes.size
    and is_touched.size == bytes.size
  // No change goes unnoticed.
  claim every at in 0..@bytes.size { @bytes[at] == @checkpoint[at] or @is_touched[at] }
  claim every at in 0..@bytes.size {
    if @is_touched[at] { @touched.has(Address(at)) }
  }

// It may be smaller for a program that can't reach the rest, which would only ever hold zeros.
pub fn Memory.new(size: Size = memory_size) -> Memory {
  require size <= memory_size
  claim result.bytes == List.filled(size, u8(0))

  Memory {
    bytes: List.filled(size, u8(0)),
    checkpoint: List.filled(size, u8(0)),
    touched: [],
    is_touched: List.filled(size, false),
  }
}

pub inline fn Memory.read(self, address: Address) -> u8 { @bytes[address] }

pub inline fn Memory.write(edit self, address: Address, value: u8) {
  claim @checkpoint == old @checkpoint
  claim every at in 0..@bytes.size {
    @bytes[at] == if at == address { value } else { (old @bytes)[at] }
  }

  claim @bytes == poke(old @bytes, address, value)

  if @bytes[address] == value { return }
  @bytes[address] = value
  if not @is_touched[address] {
    @is_touched[address] = true
    @touched.push(address)
  }
}

pub inline fn Memory.get(self, register: Register) -> u8 { @read(register.address) }

pub inline fn Memory.set(edit self, register: Register, value: u8) {
  @write(register.address, value)
}

// Makes the present state the checkpoint.
pub fn Memory.save(edit self) {
  claim @checkpoint == old @bytes and @bytes == old @bytes and @touched.is_empty()

  for address in @touched {
    @checkpoint[address] = @bytes[address]
    @is_touched[address] = false
  }

  @touched.clear()
}

// Goes back to the checkpoint.
pub fn Memory.restore(edit self) {
  claim @bytes == old @checkpoint and @checkpoint == old @checkpoint and @touched.is_empty()

  for address in @touched {
    @bytes[address] = @checkpoint[address]
    @is_touched[address] = false
  }

  @touched.clear()
}

pub proof fn only_touched_bytes_change(before: Memory, after: Memory) {
  require after.checkpoint == before.checkpoint, before.touched.is_prefix_of(after.touched)
  claim every at in 0..after.bytes.size {
    after.touched.has(Address(at)) or after.bytes[at] == before.bytes[at]
  }
}
