// Terms and lemmas for finding the next landing, which looks at eight frames in one word.
part of state

spec fn byte_in(word: u64, at: Int) -> Int { (word >> (8 * at.clamp(0, 7))) & 255 }

spec fn is_hit(hits: u64, at: Int) -> Bool { byte_in(hits, at) >= 128 }

// `hits` has each frame in which this star touches the paddle, before the lowest is missed.
spec fn State.is_noted(
  self,
  hits: u64,
  star: Int,
  course: Course,
  lowest: Int,
  missed: Int,
) -> Bool {
  0 <= missed <= block_frames + most_quiet_frames and every at in 0..6 {
    if at >= 2 * (lowest - byte_of(@get(:stars_y), star))
        and is_over(byte_of(@get(:stars_x), star), course.paddle_after(missed - 6 + at)) {
      is_hit(hits, at)
    }
  }
}

proof fn loads_each_byte(bytes: [u8], start: Int) {
  require 0 <= start, start + 8 <= bytes.size
  claim every at in 0..8 { byte_in(bytes.load_le64(start), at) == bytes[start + at] }
}

proof fn compares_each_byte(paddles: u64, x: Int) {
  require 0 <= x < 64, every at in 0..8 { byte_in(paddles, at) <= rightmost_paddle }

  spec past = u64((x + 129) * each_byte - paddles)
  spec hits = past & ~u64(past - 9 * each_byte) & u64(128 * each_byte)
  claim every at in 0..6 { is_hit(hits, at) == is_over(x, byte_in(paddles, at)) }
}

proof fn takes_the_lowest_star(near: Int) {
  require are_below(near, 2), near != 0

  spec star = near.trailing_zeros() / 8
  claim 0 <= star < 3 and byte_of(near, star) == 1
  claim are_below(near & (near - 1), 2)
  claim every other in 0..3 {
    byte_of(near & (near - 1), other) == if other == star { 0 } else { byte_of(near, other) }
  }
}

proof fn adds_hits(hits: u64, more: u64, rows: Int) {
  require 0 <= rows <= 2
  claim every at in 0..6 {
    is_hit(hits | more & (u64.max_value() <<% (16 * rows)), at)
      == (is_hit(hits, at) or at >= 2 * rows and is_hit(more, at))
  }
}

proof fn finds_the_first_hit(hits: u64, from: Int) {
  require 0 <= from <= 6

  spec first = (hits & (u64.max_value() <<% (8 * from)) | 1 << 48).trailing_zeros() / 8
  claim from <= first <= 6
  claim every at in 0..6 {
    if from <= at < first { not is_hit(hits, at) }
  }
}

proof fn is_clear_without_a_hit(
  state: State,
  course: Course,
  start: BlockFrame,
  frame: Int,
  hits: u64,
  lowest: Int,
  missed: Int,
) {
  require state.has_stars_in_the_sky(), 0 <= lowest < missed_y
  require every star in 0..3 { byte_of(state.get(:stars_y), star) <= lowest }
  require missed == start + 2 * (missed_y - 1 - lowest) + state.get(:clock) % 2
  require every star in 0..3 { state.is_noted(hits, star, course, lowest, missed) }
  require start <= frame < missed, frame < missed - 6 or not is_hit(hits, frame - (missed - 6))
  claim state.stays_clear(frame + 1 - start, course.paddle_after(frame))

  spec rows = state.rows_fallen(frame + 1 - start)
  spec heights = state.heights_after(frame + 1 - start)
  prove every star in 0..3 {
    byte_of(heights, star) == byte_of(state.get(:stars_y), star) + rows
  }
}
