// Terms and lemmas for the steps of a translated frame.
part of state

spec fn Steered.is_in_range(self, held: Buttons) -> Bool {
  @paddle_x <= rightmost_paddle and @speed == speed_of(held) and @cycles <= 32
}

// A 1 in the byte of each star for which something is true.
spec fn stars_where(first: Bool, second: Bool, third: Bool) -> Int {
  Int(first) + 256 * Int(second) + 65_536 * Int(third)
}

proof fn replaces_a_byte(bytes: Int, star: Int, value: Int) {
  require 0 <= bytes < 1 << 24, 0 <= star < 3, 0 <= value < 256

  spec after = (bytes & ~(255 << (8 * star))) | value << (8 * star)
  claim 0 <= after < 1 << 24
  claim every other in 0..3 {
    byte_of(after, other) == if other == star { value } else { byte_of(bytes, other) }
  }
}

// The sprites and the accumulator are as the game leaves them if the video doesn't lock it out.
spec fn State.is_drawn(self) -> Bool {
  @get(:cpu_a) == @get(:paddle_x)
    and @get(:cpu_zero) == Int(@get(:paddle_x) == 0)
    and @get(:paddle_shown_x) == @get(:paddle_x)
    and @get(:stars_shown_x) == @get(:stars_x)
    and @get(:stars_shown_y) == @get(:stars_y)
}
