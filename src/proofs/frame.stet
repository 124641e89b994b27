// Terms and lemmas for the steps of a translated frame.
part of state

spec fn Steered.is_in_range(self, held: Buttons) -> Bool {
  @paddle_x <= rightmost_paddle and @speed == speed_of(held) and @cycles <= 32
}

// A 1 in the byte of each star for which something is true.
spec fn stars_where(first: Bool, second: Bool, third: Bool) -> Int {
  Int(first) + 256 * Int(second) + 65_536 * Int(third)
}

spec fn State.keeps_all_but_landings(self, before: State) -> Bool {
  @keeps_all_but(
    before,
    [:stars_x, :stars_y, :cpu_carry, :seed, :streak, :score, :sound_pitch] + fading_cells(),
  )
}

// Each star is in the sky, or has landed and is yet to have its turn.
spec fn is_left_to_land(heights: Int, landed: Int, turns: Int) -> Bool {
  are_below(landed, 2) and every star in 0..3 {
    if byte_of(landed, star) == 1 { star < 3 - turns } else { byte_of(heights, star) < missed_y }
  }
}

proof fn finds_the_landed(heights: Int, fall: Int, caught: Int) {
  require are_below(heights, missed_y), 0 <= fall <= 1, are_below(caught, 2)

  spec fallen = heights + fall * each_star
  claim 0 <= fallen < 1 << 24
  claim is_left_to_land(fallen, caught | stars_from(fallen, missed_y), 0)
}

proof fn takes_the_highest_star(heights: Int, landed: Int, turns: Int) {
  require is_left_to_land(heights, landed, turns), landed != 0

  spec star = landed.bit_width() / 8
  spec rest = landed ^ (1 << (8 * star))
  claim 0 <= star < 3 and star < 3 - turns
  claim are_below(rest, 2)
  claim every other in 0..3 {
    byte_of(rest, other) == if other < star { byte_of(landed, other) } else { 0 }
  }

  claim every other in 0..3 { other <= star or byte_of(landed, other) == 0 }
}

proof fn replaces_a_byte(bytes: Int, star: Int, value: Int) {
  require 0 <= bytes < 1 << 24, 0 <= star < 3, 0 <= value < 256

  spec after = (bytes & ~(255 << (8 * star))) | value << (8 * star)
  claim 0 <= after < 1 << 24
  claim every other in 0..3 {
    byte_of(after, other) == if other == star { value } else { byte_of(bytes, other) }
  } by {
    cases star
  }
}

// The sprites and the accumulator are as the game leaves them if the video doesn't lock it out.
spec fn State.is_drawn(self) -> Bool {
  @get(:cpu_a) == @get(:paddle_x)
    and @get(:cpu_zero) == Int(@get(:paddle_x) == 0)
    and @get(:paddle_shown_x) == @get(:paddle_x)
    and @get(:stars_shown_x) == @get(:stars_x)
    and @get(:stars_shown_y) == @get(:stars_y)
}
