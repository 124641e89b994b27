import ./causes { diagnose }
import ./game { game }
import ./recording { Recording }
import ./search { search }
import ./setup { Setup }
import ./timing { Timing }

test play_time {
  59        => "0:00:00"
  215_999   => "0:59:59"
  2_163_660 => "10:01:01"
}

test counted {
  1, "frame"    => "1 frame"
  1000, "frame" => "1,000 frames"
}

// With its registers left out, the processors can be at different instructions when a byte differs.
test "names each machine's instruction if they aren't the same" {
  processor = game.span_of("processor") else panic("no such part")

  // The slow multiply heals within its frame, so it takes the sound to make that frame differ.
  slow = Timing.parse("multiply_cycles = 16\nsound_fade_lines = 10")
  setup = Setup(game, Timing.parse(""), slow, [processor])
  report = describe_outcome(game, search(setup, Recording.parse("60 -")))
  expect report.contains(
    "writer  in A, `store score` at game.asm:101, in caught; in B, no instruction\n"
  )
}

expect describe_byte(game, 0xffff) == "0xffff (unnamed)"

test "a cause has commas in its frame, but not in its cycle" {
  setup = Setup(game, Timing.parse(""), Timing.parse("sound_fade_lines = 40"))
  var diagnosis = diagnose(setup, Recording.parse("1 -\n500 left"))
  diagnosis.causes[0].desync.frame = 185_140
  expect describe_causes(setup, diagnosis).contains("#   when    frame 185,140, cycle 1312\n")
}
