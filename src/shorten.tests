import random
import ./game { game }
import ./generators {
  close_timings, random_busy_recording, random_recording_up_to, random_setup, random_timing,
}
import ./interpreter/machine { Writer }
import ./plain { frames_of, plain_search }
import ./program { assemble }
import ./timing { Timing }

// Reads a sprite while the video may have it locked, once A has been held in three frames, or at
// another instruction if B is held. Left makes it skip the next frame.
const two_bugs = """
  var presses
  var seen
  frame:
    halt
    load buttons
    cmp #1
    jnz awake
    halt
    jump frame
  awake:
    and #8
    jnz other_bug
    load buttons
    and #4
    jz frame
    inc presses
    load presses
    cmp #3
    jnz frame
  wait:
    load video_line
    cmp #4
    jnz wait
    load sprite_x
    store seen
    jump frame
  other_bug:
    load video_line
    cmp #4
    jnz other_bug
    load sprite_x
    store seen
    jump frame
  """

// Shortens a recording on which the machines disagree.
fn shorten_text(setup: Setup, text: Str, options: ShortenOptions) -> Shortened {
  recording = Recording.parse(text)
  desync = search(setup, recording).desync else panic("the machines agree")
  shorten(setup, recording, desync, options)
}

// The answer for that program, and whether the effort was enough.
fn with_two_bugs(text: Str, effort: Size = 1_000_000, lead_in: Size = 0) -> (Text, Bool) {
  setup = Setup(assemble(two_bugs), Timing.parse("video_lock_cycles = 0"), Timing.parse(""))
  result = shorten_text(setup, text, ShortenOptions { effort, lead_in })
  (result.recording.to_text(), result.is_finished)
}

test "keeps only the frames that matter, however far apart" {
  expect with_two_bugs("9 right\n1 a\n40 right\n1 a\n30 -\n5 a\n70 left") == ("1 -\n3 a\n", true)
}

test "doesn't slip to another write that takes fewer frames" {
  // Two frames with B would do. Here B is in the frame that left skips, until a cut takes left
  // away.
  expect with_two_bugs("1 -\n1 left\n1 b\n1 -\n3 a") == ("1 -\n3 a\n", true)
  expect with_two_bugs("1 -\n1 b") == ("1 -\n1 b\n", true)
}

test "with no effort, it only drops what follows the differing frame" {
  expect with_two_bugs("9 right\n5 a\n70 left", effort: 0) == ("9 right\n3 a\n", false)
}

test "an edited game keeps a lead-in too, and shortens the rest" {
  expect with_two_bugs("9 -\n1 a\n40 right\n1 a\n30 -\n5 a", lead_in: 6) == ("6 -\n3 a\n", true)
}

type Effort = Size where it <= 20_000

test "the printed recording makes plain machines disagree in its last frame" (
  seed: u32,
  effort: Effort,
) {
  set_time_limit(120s)
  var rng = random.new(seed)
  timings = (random_timing(edit rng), random_timing(edit rng))
  setup = Setup(game, timings.0, timings.1)
  recording = random_busy_recording(edit rng, 80)
  desync = search(setup, recording).desync else return
  result = shorten(setup, recording, desync, ShortenOptions { effort })

  printed = Recording.parse(result.recording.to_text())
  expect printed.frames <= desync.frame + 1
  expect plain_search(game, timings, printed)?.frame == printed.frames - 1
}

// The shortener at its plainest: each trial is a whole recording, and a whole search of it.
// `best` is played after a lead-in of idle frames, which takes no effort.
type PlainTrials {
  setup: Setup,
  best: Recording,
  goal: Desync,
  watched: List<Settings>,
  effort_left: Int,
  lead_in: Size = 0,
}

fn write_of(split: Split) -> (u16, Writer, (u8?, u8?)) {
  (split.difference.address, split.writer, split.instructions)
}

fn PlainTrials.attempt(edit self, candidate: Recording) -> Bool {
  if @effort_left <= 0 { fail OutOfEffort {} }
  whole = Recording.parse("{@lead_in} -\n{candidate.to_text()}")
  outcome = search(@setup, whole)
  @effort_left -= 20 + outcome.frames_checked - @lead_in
  desync = outcome.desync else return false
  @effort_left -= 400
  if write_of(desync.lasting) != write_of(@goal.lasting) { return false }

  kept = whole.slice(0, desync.frame + 1)
  if @watched.any(taken => search(@setup.mixed(taken), kept).desync is not none) { return false }

  @best = kept.slice(@lead_in, kept.frames)
  true
}

fn PlainTrials.try_everything(edit self) {
  original = copy @best
  var kept = 1
  while kept < @best.frames and not @attempt(@best.slice(@best.frames - kept, @best.frames)) {
    kept *= 2
  }

  @try_excerpts(original)
  loop {
    before = copy @best
    var width = @best.frames
    while width > 0 {
      @try_stretches(width)
      width = min(width, @best.frames) / 2
    }

    if @best == before { return }
  }
}

fn PlainTrials.try_excerpts(edit self, original: Recording) {
  reserve = @effort_left / 2
  var stride = original.frames / 2, failures = 0
  while stride > 0 {
    for start in stride..original.frames by 2 * stride {
      if @effort_left <= reserve or failures >= @best.frames { return }
      excerpt = original.slice(start, min(start + @best.frames - 1, original.frames))
      failures = if @attempt(excerpt) { 0 } else { failures + 1 }
    }

    stride /= 2
  }
}

fn PlainTrials.try_stretches(edit self, width: Size) {
  var start = 0, last_failure: Recording? = none
  while start < @best.frames {
    end = min(start + width, @best.frames)
    cut = @best.spliced(start, end, Run { frames: 0, buttons: 0 })
    if cut != last_failure and @attempt(cut) { continue }
    last_failure = cut

    released = @best.spliced(start, end, Run { frames: end - start, buttons: 0 })
    if released != @best { _ = @attempt(released) }
    start = end
  }
}

// Returns the answer, and whether the effort was enough. The recording has to have the lead-in.
fn plain_shorten(
  setup: Setup,
  recording: Recording,
  goal: Desync,
  effort: Size,
  lead_in: Size = 0,
) -> (Recording, Bool) {
  if goal.frame < lead_in { return (recording.slice(0, lead_in), true) }
  agreeing = agreeing_mixes(setup, recording)
  var watched = List<Settings>()
  loop {
    best = recording.slice(lead_in, goal.frame + 1)
    var plain = PlainTrials { setup, best, goal, watched, effort_left: effort, lead_in }
    var is_finished = true
    plain.try_everything() catch _ { is_finished = false }

    answer = Recording.parse("{lead_in} -\n{plain.best.to_text()}")
    spoiled = agreeing.first_where(taken => search(setup.mixed(taken), answer).desync is not none)
      else return (answer, is_finished)
    watched.push(spoiled)
  }
}

test "it gives the plain shortener's answer, and runs out of effort at the same trial" (
  seed: u32,
  effort: Effort,
) {
  var rng = random.new(seed)
  setup = random_setup(edit rng)
  recording = random_recording_up_to(edit rng, 1500)
  goal = search(setup, recording).desync else return
  result = shorten(setup, recording, goal, ShortenOptions { effort: 3 * effort })
  expect (result.recording, result.is_finished) == plain_shorten(setup, recording, goal, 3 * effort)
}

// The answer for the built-in game, where machine A has the standard timing, with its differing
// frame and any obstacle to its lead-in.
fn led_in(text: Str, timing_b: Str, lead_in: Size) -> (Text, Size, Obstacle?) {
  setup = Setup(game, Timing.parse(""), Timing.parse(timing_b))
  result = shorten_text(setup, text, ShortenOptions { effort: 1_000_000, lead_in })
  (result.recording.to_text(), result.desync.frame, result.obstacle)
}

test "a lead-in joins the idle frames that are there, and never takes any away" {
  expect led_in("200 -\n9 right", "pad_line = 9", 120) == ("120 -\n1 right\n", 120, none)
  expect led_in("200 -\n9 right", "pad_line = 9", 2) == ("2 -\n1 right\n", 2, none)
  expect led_in("200 -", "sound_fade_lines = 63", each(0, 47, 48)) == ("48 -\n", 47, none)
}

test "the machines may part within the lead-in" {
  expect led_in("200 -", "sound_fade_lines = 63", 120) == ("120 -\n", 47, none)
}

test "a lead-in may make the recording as long as the original, but no longer" {
  expect led_in("3 -\n2 left", "pad_line = 9", 4) == ("4 -\n1 left\n", 4, none)
  expect led_in("3 -\n2 left", "pad_line = 9", each(5, 120, 1 << 56))
    == ("1 -\n1 left\n", 1, :longer_than_original)
}

test "a lead-in is left out if the machines would agree" {
  expect led_in("20 right+a\n200 -", "sound_fade_lines = 63", 20)
    == ("4 -\n8 right+a\n2 -\n", 13, :machines_agree)
}

test "a lead-in is left out if another write would part the machines first" {
  timing = "pad_line = 9\nsound_fade_lines = 63"
  expect led_in("3 -\n200 left", timing, 30) == ("30 -\n1 left\n", 30, none)
  expect led_in("3 -\n200 left", timing, 120) == ("1 -\n1 left\n", 1, :another_write)
}

type LeadIn = Size where it <= 70

test "a lead-in is added just when plain machines still part at the same write, and no mix is spoiled" (
  seed: u32,
  effort: Effort,
  lead_in: LeadIn,
) {
  set_time_limit(120s)
  var rng = random.new(seed)
  timings = close_timings(edit rng)
  setup = Setup(game, timings.0, timings.1)
  recording = random_busy_recording(edit rng, 80)
  desync = search(setup, recording).desync else return
  without = shorten(setup, recording, desync, ShortenOptions { effort })
  result = shorten(setup, recording, desync, ShortenOptions { effort, lead_in })

  // One that the recording has is kept, and not added. The next test is about that.
  if 0 < lead_in <= recording.end_of_idling(0) { return }

  var frames = frames_of(without.recording)
  while frames.size < lead_in or frames[..lead_in].any(held => held != 0) { frames.insert(0, 0) }
  if frames.size > recording.frames {
    expect result == Shortened { ..without, obstacle: :longer_than_original }
    return
  }

  var padded = Recording()
  for held in frames { padded.add(Run { frames: 1, buttons: held }) }
  plain = plain_search(game, timings, padded) else {
    expect result == Shortened { ..without, obstacle: :machines_agree }
    return
  }

  split = plain.lasting
  if (u16(split.address), split.writer, split.instructions) != write_of(desync.lasting) {
    expect result == Shortened { ..without, obstacle: :another_write }
    return
  }

  spoils_a_mix = agreeing_mixes(setup, recording).any(taken => {
    plain_search(game, (timings.0, timings.0.mixed(timings.1, taken)), padded) is not none
  })

  if spoils_a_mix {
    expect result == Shortened { ..without, obstacle: :other_settings }
    return
  }

  expect result == Shortened { ..without, recording: padded, desync: result.desync }
  expect (result.desync.frame, result.desync.lasting.cycle) == (plain.frame, split.cycle)
}

test "with a lead-in that's kept, plain machines part in the frame that's given" (
  seed: u32,
  effort: Effort,
  lead_in: LeadIn,
) {
  set_time_limit(120s)
  var rng = random.new(seed)
  timings = close_timings(edit rng)
  setup = Setup(game, timings.0, timings.1)
  recording = random_busy_recording(edit rng, 80).after_idling(lead_in)
  desync = search(setup, recording).desync else return
  result = shorten(setup, recording, desync, ShortenOptions { effort, lead_in })
  expect plain_search(game, timings, result.recording)?.frame == Int(result.desync.frame)
}

// The mixes that agree with A on a whole recording.
fn agreeing_mixes(setup: Setup, recording: Recording) -> List<Settings> {
  setup.a.timing.differences(setup.b.timing)
    .subsets()
    .filter(taken => search(setup.mixed(taken), recording).desync is none)
}

// Timings and play in which a setting is often harmless, but only just. There are a few short
// presses, mostly of B, which lets the sound's samples into the game, and mostly as a note begins.
fn random_near_miss(edit rng: random.Rng) -> (Setup, Recording) {
  var timing = "pad_line = {rng.between(1, 63)}\nsound_delay_lines = {rng.between(1, 12)}\n"
  if rng.below(4) == 0 { timing.add("multiply_cycles = {rng.between(1, 16)}\n") }
  if rng.below(4) == 0 { timing.add("sound_fade_lines = {rng.between(60, 70)}\n") }
  marks = [game.span_of("sound") else panic("no such part")].filter(_ => rng.below(2) == 0)

  var recording = Recording()
  gaps: List<List<Int>> = [
    [rng.between(47, 53)],
    [rng.between(47, 53), rng.below(4)],
    [0, rng.between(40, 53)],
  ]
  for idle in gaps[rng.below(3)] {
    recording.add(Run { frames: idle, buttons: 0 })
    recording.add(Run { frames: 1, buttons: [8, 8, u8(rng.below(16))][rng.below(3)] })
  }

  (Setup(game, Timing.parse(""), Timing.parse(timing), marks), recording)
}

test "every mix that agrees on a recording agrees on the shortened one" (seed: u32) {
  set_time_limit(120s)
  var rng = random.new(seed)
  for _ in 0..50 {
    (setup, recording) = random_near_miss(edit rng)
    desync = search(setup, recording).desync else continue
    effort = [0, rng.below(5000), 1_000_000][rng.below(3)]
    lead_in = [0, rng.below(50)][rng.below(2)]
    result = shorten(setup, recording, desync, ShortenOptions { effort, lead_in })

    still_agreeing = agreeing_mixes(setup, result.recording)
    expect agreeing_mixes(setup, recording).all(taken => still_agreeing.has(taken))
  }
}

test "near misses are shortened as the plain shortener does" (seed: u32) {
  set_time_limit(120s)
  var rng = random.new(seed)
  for _ in 0..10 {
    (setup, recording) = random_near_miss(edit rng)
    goal = search(setup, recording).desync else continue
    effort = [rng.below(5000), 1_000_000][rng.below(2)]
    lead_in = [0, rng.below(recording.end_of_idling(0) + 1)][rng.below(2)]
    result = shorten(setup, recording, goal, ShortenOptions { effort, lead_in })
    expect (result.recording, result.is_finished)
      == plain_shorten(setup, recording, goal, effort, lead_in)
  }
}

test "with enough effort, any frame that's left is needed for the write or for a mix" (seed: u32) {
  set_time_limit(120s)
  var rng = random.new(seed)
  (setup, recording) = random_near_miss(edit rng)
  goal = search(setup, recording).desync else return
  best = shorten(setup, recording, goal, ShortenOptions { effort: 1_000_000 }).recording
  watched = agreeing_mixes(setup, recording)
  var plain = PlainTrials { setup, best, goal, watched, effort_left: 1_000_000 }
  for frame in 0..best.frames {
    expect not plain.attempt(best.spliced(frame, frame + 1, Run { frames: 0, buttons: 0 }))
  }
}

test "a mix that agrees on the shortened recording isn't played on the original" {
  expect led_in("281474976710656 -", "pad_line = 9\nsound_fade_lines = 63", 0)
    == ("48 -\n", 47, none)
}

test "a lead-in that the recording has is never lost" (seed: u32) {
  set_time_limit(120s)
  var rng = random.new(seed)
  for _ in 0..50 {
    setup = if rng.below(2) == 0 { random_near_miss(edit rng).0 } else { random_setup(edit rng) }
    play = random_recording_up_to(edit rng, 500).after_idling(rng.below(70))
    desync = search(setup, play).desync else continue
    idle = frames_of(play).find_where(held => held != 0) else play.frames
    lead_in = [idle, rng.below(idle + 1)][rng.below(2)]
    effort = [0, 20_000, rng.below(20_000)][rng.below(3)]
    result = shorten(setup, play, desync, ShortenOptions { effort, lead_in })
    expect frames_of(result.recording).starts_with(List.filled(lead_in, u8(0)))
    expect result.obstacle is none and result.recording.frames <= max(desync.frame + 1, lead_in)
  }
}

test "what follows a kept lead-in is shortened as the plain shortener does" (seed: u32) {
  set_time_limit(120s)
  var rng = random.new(seed)
  setup = random_setup(edit rng)
  lead_in = rng.below(100)
  recording = random_recording_up_to(edit rng, 1500).after_idling(lead_in)
  goal = search(setup, recording).desync else return
  effort = rng.below(60_000)
  result = shorten(setup, recording, goal, ShortenOptions { effort, lead_in })
  expect (result.recording, result.is_finished)
    == plain_shorten(setup, recording, goal, effort, lead_in)
}
