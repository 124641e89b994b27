// What both engines compare: one program at two timings, leaving out the cosmetic memory.
import ./cosmetic { Cosmetic }
import ./game { game }
import ./interpreter/machine { Machine }
import ./layout { Address, Span, memory_size }
import ./program { Program }
import ./timing { Settings, Timing }
import ./translation/state { State, hides_the_rest, is_translated }

// The two machines to compare.
pub type Setup {
  pub readonly a: Machine,
  pub readonly b: Machine,
  pub readonly cosmetic: Cosmetic,
  // Whether a State can stand in for each machine's memory, and which of its bits aren't cosmetic.
  pub readonly is_translated: Bool,
  pub readonly compared: State,
}
  claim @compared.is_mask_of(@cosmetic)
  claim if @is_translated {
    @a.program.rom == game.rom
      and @b.program.rom == game.rom
      and hides_the_rest(@cosmetic)
      and @compared.has_no_samples()
  }

// Gives two machines the same program, with its cosmetic memory and any more.
pub fn Setup.new(program: Program, a: Timing, b: Timing, more_cosmetic: [Span] = []) -> Setup {
  claim result.a == Machine { program, timing: a } and result.b == Machine { program, timing: b }
  claim every at in 0..memory_size {
    result.cosmetic.has(Address(at))
      == (more_cosmetic.any(span => span.first <= at <= span.last)
        or program.symbols.any(
          symbol => symbol.is_cosmetic and symbol.span.first <= at <= symbol.span.last
        ))
  }

  own = program.symbols.filter(symbol => symbol.is_cosmetic).map(symbol => symbol.span)
  cosmetic = Cosmetic(own + more_cosmetic)
  compared = State.of(address => if cosmetic.has(address) { 0 } else { 255 })
  translated = is_translated(program, cosmetic)
  Setup {
    is_translated: translated,
    compared,
    a: Machine { program, timing: a },
    b: Machine { program, timing: b },
    cosmetic,
  }
}

// The same comparison, but with B taking only these of its settings, and the rest from A.
pub fn Setup.mixed(self, taken: Settings) -> Setup {
  claim result.has_all_but_b_timing(self)
  claim result.b.timing == @a.timing.mixed(@b.timing, taken)

  Setup { ..self, b: Machine { ..@b, timing: @a.timing.mixed(@b.timing, taken) } }
}

// The same comparison, but with these of B's settings put back to A's values.
pub fn Setup.repaired(self, put_back: Settings) -> Setup {
  claim result.has_all_but_b_timing(self)
  claim result.b.timing == @b.timing.mixed(@a.timing, put_back)

  Setup { ..self, b: Machine { ..@b, timing: @b.timing.mixed(@a.timing, put_back) } }
}

spec fn Setup.has_all_but_b_timing(self, other: Setup) -> Bool {
  @a == other.a and @b.program == other.b.program and @cosmetic == other.cosmetic
}
