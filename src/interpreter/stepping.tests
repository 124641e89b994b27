import ../layout { Span }
import ../program { assemble }
import ../timing { Timing }

// Steps the first frame of a program, with standard timing in A.
fn splits_of(source: Str, timing: Str, buttons: Buttons = 0) -> List<Split> {
  program = assemble("var v\ncosmetic glow\n" + source.replace(" / ", "\n"))
  var a = Memory(), b = Memory()
  step_through_frame(
    Setup(program, Timing.parse(""), Timing.parse(timing)),
    edit a,
    edit b,
    buttons,
  )
}

test "the same timing never parts" { expect splits_of("mul #1 / inc v", "").is_empty() }

test "a slower multiply parts the machines until both have halted" {
  expect splits_of("inc v / mul #1 / halt", "multiply_cycles = 6") == [
    Split {
      cycle: 1,
      difference: Difference { address: 0x0004, before: 0, in_a: 3, in_b: 5 },
      writer: :processor,
      instructions: (1, 1),
      heals: 7,
    },
  ]
}

test "a device is blamed, and not the instruction that reads it in the same cycle" {
  expect splits_of("load buttons", "pad_line = 9", buttons: 3) == [
    Split {
      cycle: 0,
      difference: Difference { address: 0x0100, before: 0, in_a: 3, in_b: 0 },
      writer: :pad,
      instructions: (none, none),
    },
  ]
}

test "of two devices in one cycle, the one with the earlier turn is blamed" {
  [split] = splits_of("halt", "pad_line = 9\ntimer_rest_lines = 1", buttons: 3)
    else panic("expected one split")
  expect (split.cycle, split.writer, split.difference.address) == (0, :pad, 0x0100)
}

test "cosmetic memory counts only once the processor has read it" {
  note = "load #128 / store sound_pitch / load #9 / store sound_volume"
  expect splits_of(note, "sound_delay_lines = 1").is_empty()

  listen = "wait: / load video_line / cmp #2 / jnz wait / load samples+1 / store glow / load #0"
  [split] = splits_of("{note} / {listen}", "sound_delay_lines = 1") else panic("expected one split")
  expect split.difference == Difference { address: 0x0000, before: 2, in_a: 9, in_b: 0 }
  expect split.heals == split.cycle + 2
}

test "a suspect is refused if it's the same, or cosmetic, or the previous cycle differed" {
  cosmetic = Cosmetic([Span { first: 7, last: 7 }])
  var a = Memory(), b = Memory()
  for address in [7, 8] { a.write(Address(address), 1) }
  expect confirm(a, b, cosmetic, 8) is not none
  expect confirm(a, b, cosmetic, 7) is none and confirm(a, b, cosmetic, 9) is none

  a.save()
  b.write(9, 1)
  expect confirm(a, b, cosmetic, 9) is none
}
