import random
import ./game { game }
import ./plain { plain_search, random_play, random_timing }
import ./program { Program, assemble }
import ./timing { Timing }

// Reads a sprite while the video may have it locked, once A has been held in three frames, or at
// another instruction if B is held. Left makes it skip the next frame.
const two_bugs = """
  var presses
  var seen
  frame:
    halt
    load buttons
    cmp #1
    jnz awake
    halt
    jump frame
  awake:
    and #8
    jnz other_bug
    load buttons
    and #4
    jz frame
    inc presses
    load presses
    cmp #3
    jnz frame
  wait:
    load video_line
    cmp #4
    jnz wait
    load sprite_x
    store seen
    jump frame
  other_bug:
    load video_line
    cmp #4
    jnz other_bug
    load sprite_x
    store seen
    jump frame
  """

fn shortened(text: Str, effort: Size = 1_000_000) -> (Text, Bool) {
  setup = Setup(assemble(two_bugs), Timing.parse("video_lock_cycles = 0"), Timing.parse(""))
  recording = Recording.parse(text)
  desync = search(setup, recording).desync else panic("the machines agree")
  result = shorten(setup, recording, desync, effort)
  (result.recording.to_text(), result.is_finished)
}

test "keeps only the frames that matter, however far apart" {
  expect shortened("9 right\n1 a\n40 right\n1 a\n30 -\n5 a\n70 left") == ("1 -\n3 a\n", true)
}

test "doesn't slip to another cause that takes fewer frames" {
  // Two frames with B would do. Here B is in the frame that left skips, until a cut takes left
  // away.
  expect shortened("1 -\n1 left\n1 b\n1 -\n3 a") == ("1 -\n3 a\n", true)
  expect shortened("1 -\n1 b") == ("1 -\n1 b\n", true)
}

test "with no effort, it only drops what follows the differing frame" {
  expect shortened("9 right\n5 a\n70 left", effort: 0) == ("9 right\n3 a\n", false)
}

type Effort = Size where it <= 20_000

test "the printed recording makes plain machines disagree in its last frame" (
  seed: u32,
  effort: Effort,
) {
  var rng = random.new(seed)
  timings = (random_timing(edit rng), random_timing(edit rng))
  setup = Setup(game, timings.0, timings.1)
  recording = random_play(edit rng, 80)
  desync = search(setup, recording).desync else return
  result = shorten(setup, recording, desync, effort)

  printed = Recording.parse(result.recording.to_text())
  expect printed.frames <= desync.frame + 1
  expect plain_search(game, timings, printed)?.frame == printed.frames - 1
}
