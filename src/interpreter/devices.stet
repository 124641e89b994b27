// The pad, timer, sound and video. Each acts on the first cycle of a line, and keeps all that it
// knows in memory.
import ../layout { Address, Register }
import ../recording { Buttons }
import ../rules {
  after_pad, after_sound, after_timer, after_video, pixels_in, pixels_of, with_hits, with_row,
}
import ../timing { ScanLine, Timing, blank_lines, lines_per_frame }
import ./memory { Memory }

const sprite_count = 4

pub inline fn tick_pad(edit memory: Memory, timing: Timing, line: ScanLine, buttons: Buttons) {
  claim memory.bytes == after_pad(old memory.bytes, timing, line, buttons)

  if line == timing.get(:pad_line) { memory.set(:buttons, buttons) }
}

pub inline fn tick_timer(edit memory: Memory, timing: Timing, line: ScanLine) {
  claim memory.bytes == after_timer(old memory.bytes, timing, line)

  is_counting = line >= timing.get(:timer_rest_lines)
  count = memory.get(:timer_count)
  overflows = is_counting and count == 255
  memory.set(:timer_overflowed, if overflows { 1 } else { 0 })
  if is_counting {
    memory.set(:timer_count, if overflows { memory.get(:timer_reload) } else { count + 1 })
  }
}

// Plays one sample of a square wave.
pub inline fn tick_sound(edit memory: Memory, timing: Timing, line: ScanLine) {
  claim memory.bytes == after_sound(old memory.bytes, timing, line)

  volume = memory.get(:sound_volume)
  var sample: u8 = 0
  if volume > 0 {
    phase = memory.get(:sound_phase) +% memory.get(:sound_pitch)
    memory.set(:sound_phase, phase)
    if phase >= 128 { sample = volume }

    waited = Int(memory.get(:sound_fade)) + 1
    if waited >= timing.get(:sound_fade_lines) {
      memory.set(:sound_volume, volume - 1)
      memory.set(:sound_fade, 0)
    } else {
      memory.set(:sound_fade, u8(waited))
    }
  }

  slot = (line + timing.get(:sound_delay_lines)) % lines_per_frame
  memory.write(Address(Register.samples.address + slot), sample)
}

// Draws one row of the screen, and notes each sprite that it draws over sprite 0.
pub inline fn tick_video(edit memory: Memory, line: ScanLine) {
  claim memory.bytes == after_video(old memory.bytes, line)

  memory.set(:video_line, u8(line))
  if line < blank_lines { return }

  row = line - blank_lines
  first = sprite_pixels(memory, 0, row)
  spec undrawn = memory.bytes
  var pixels = first
  for sprite in 1..sprite_count {
    invariant memory.bytes == with_hits(undrawn, row, sprite)
      and pixels == pixels_of(undrawn, row, sprite)
    invariant every at in Int(Register.sprite_x.address)..undrawn.size {
      memory.bytes[at] == undrawn[at]
    }

    drawn = sprite_pixels(memory, u16(sprite), row)
    if drawn & first != 0 { memory.write(Register.sprite_hit.address + u16(sprite), 1) }
    pixels |= drawn
  }

  start = Register.screen.address + 8 * row
  spec blank = memory.bytes
  if memory.bytes.load_be64(start) == pixels {
    proof is_drawn_already(blank, row, pixels, 8)
    return
  }

  for offset, byte in pixels.be_bytes() {
    invariant memory.bytes == with_row(blank, row, pixels, offset)

    memory.write(Address(start + offset), byte)
  }
}

proof fn is_drawn_already(bytes: [u8], row: Int, pixels: u64, count: Int) {
  spec start = Register.screen.address + 8 * row

  require row >= 0, start + 8 <= bytes.size, bytes.load_be64(start) == pixels, 0 <= count <= 8

  claim with_row(bytes, row, pixels, count) == bytes

  if count > 0 { is_drawn_already(bytes, row, pixels, count - 1) }
}

// The leftmost pixel is the highest bit.
inline fn sprite_pixels(memory: Memory, sprite: u16, row: Int) -> u64 {
  claim result == pixels_in(memory.bytes, sprite, row)

  top = Int(memory.read(Register.sprite_y.address + sprite))
  if row != top and row != top + 1 { return 0 }
  x = Int(memory.read(Register.sprite_x.address + sprite))
  if x >= 64 { return 0 }
  (u64(memory.read(Register.sprite_shape.address + sprite)) << 56) >> x
}
