test "the pad is read on its line only" {
  timing = Timing.parse("pad_line = 2")
  var memory = Memory()
  for line in 0..4 { tick_pad(edit memory, timing, line, u8(line + 5)) }
  expect memory.get(:buttons) == 7
}

test "the timer rests, counts, and reloads after 255" {
  timing = Timing.parse("timer_rest_lines = 1")
  var memory = Memory(), seen = List<(u8, u8)>()
  memory.set(:timer_count, 254)
  memory.set(:timer_reload, 9)
  for line in 0..4 {
    tick_timer(edit memory, timing, line)
    seen.push((memory.get(:timer_count), memory.get(:timer_overflowed)))
  }

  expect seen == [(254, 0), (255, 0), (9, 1), (10, 0)]
}

test "a note is a square wave that fades, and is heard after the delay" {
  timing = Timing.parse("sound_fade_lines = 4\nsound_delay_lines = 1")
  var memory = Memory()
  memory.set(:sound_pitch, 64)
  memory.set(:sound_volume, 2)
  for line in 0..lines_per_frame { tick_sound(edit memory, timing, line) }
  expect memory.bytes[0x340..0x34c] == [0, 0, 2, 2, 0, 0, 1, 1, 0, 0, 0, 0]
  expect memory.get(:sound_volume) == 0
}

test "sprites are drawn on two rows, cut off at the edge, and hit sprite 0" {
  var memory = Memory()
  sprites: [(u8, u8, u8); 4] = [(4, 0, 0xff), (11, 1, 0xc0), (60, 0, 0xff), (64, 0, 0xff)]
  for sprite, (x, y, shape) in sprites {
    memory.write(Register.sprite_x.address + u16(sprite), x)
    memory.write(Register.sprite_y.address + u16(sprite), y)
    memory.write(Register.sprite_shape.address + u16(sprite), shape)
  }

  for line in 0..lines_per_frame { tick_video(edit memory, line) }
  rows = [0, 1, 2, 3].map(row => memory.bytes.load_be64(0x500 + 8 * row))
  expect rows == [0x0ff0_0000_0000_000f, 0x0ff8_0000_0000_000f, 0x0018_0000_0000_0000, 0]
  expect memory.bytes[0x404..0x408] == [0, 1, 0, 0]
}
