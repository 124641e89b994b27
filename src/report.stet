// Puts what was found into words. Every line is a comment in a recording's format, so that a report
// with a recording below it can be given to the command again.
import ./causes { Cause, Diagnosis }
import ./interpreter/stepping { Split }
import ./layout { Address, memory_size, part_at }
import ./program { Program }
import ./recording { Recording, frames_per_second }
import ./search { Desync, Outcome }
import ./setup { Setup }
import ./shorten { Obstacle, Shortened }
import ./timing { Settings, cycles_per_line }

pub fn describe_outcome(program: Program, outcome: Outcome) -> Text {
  frames = counted(outcome.frames_checked, "frame")
  var text = match outcome.desync {
    some(desync) => describe_desync(program, desync)
    none => "The machines agree after every frame: {frames}, {play_time(outcome.frames_checked)} of play.\n"
  }

  average = F64(outcome.bytes_summed) / F64(2 * outcome.frames_checked)
  text.add("\nChecked {frames}. A checksum tree took in {average.to_fixed(1)}")
  text.add(" of {memory_size.with_commas()} bytes a frame, on average.\n")
  as_comments(text)
}

pub fn describe_shortened(original: Recording, shortened: Shortened) -> Text {
  desync = shortened.desync
  var text = "\nShortened from {counted(original.frames, "frame")} to {shortened.recording.frames.with_commas()}.\n"
  text.add(
    "The same write parts the machines in frame {desync.frame.with_commas()}, cycle {desync.lasting.cycle}.\n"
  )
  if not shortened.is_finished { text.add("A larger --effort may shorten it further.\n") }
  if shortened.obstacle is some(obstacle) {
    text.add("No lead-in was added, since {describe_obstacle(obstacle)}.\n")
  }

  as_comments(text) + shortened.recording.to_text()
}

table describe_obstacle(obstacle: Obstacle) -> Str {
  :longer_than_original => "the recording would be longer than the original"
  :machines_agree       => "the machines would agree"
  :another_write        => "another write would part the machines first"
  :other_settings       => "other settings would part the machines"
}

pub fn describe_causes(setup: Setup, diagnosis: Diagnosis) -> Text {
  var text = "\nSettings that differ: {names_of(diagnosis.differing)}\n"
  for at, cause in diagnosis.causes { text.add("Cause {at + 1}: {describe_cause(setup, cause)}") }
  text.add("Harmless on this recording: {names_of(diagnosis.harmless)}\n")
  text.add("Put back in B to agree: {names_of(diagnosis.repair)}\n")
  as_comments(text)
}

fn describe_cause(setup: Setup, cause: Cause) -> Text {
  values = cause.settings.list().map(setting => {
    "{setting.name} ({setup.a.timing.get(setting)} in A, {setup.b.timing.get(setting)} in B)"
  })

  split = cause.desync.lasting
  """
    {values.join(", ")}
      when    frame {cause.desync.frame.with_commas()}, cycle {split.cycle}
      byte    {describe_byte(setup.a.program, split.difference.address)}
      writer  {describe_writer(setup.a.program, split)}

    """
}

fn names_of(settings: Settings) -> Text {
  names = settings.list().map(setting => setting.name)
  if names.is_empty() { "none" } else { names.join(", ") }
}

fn describe_desync(program: Program, desync: Desync) -> Text {
  var text = "The machines disagree in frame {desync.frame.with_commas()}, {play_time(desync.frame)} into play.\n"
  text.add("\nFirst difference: {describe_split(program, desync.first)}")
  if desync.first.heals is some(cycle) {
    text.add("\nThat one is gone after cycle {cycle}.\n")
    text.add("The difference that lasts: {describe_split(program, desync.lasting)}")
  }

  text.add("\nWhen the frame ends:\n")
  for (address, in_a, in_b) in desync.damage {
    text.add("  {describe_byte(program, address).pad_end(26)}{both(in_a, in_b)}\n")
  }

  text
}

fn describe_split(program: Program, split: Split) -> Text {
  found = split.difference
  """
    cycle {split.cycle}, on line {split.cycle / cycles_per_line}
      part    {part_at(found.address).name}
      byte    {describe_byte(program, found.address)}
      before  0x{found.before.hex(2)} in both, and every other compared byte matches
      after   {both(found.in_a, found.in_b)}
      writer  {describe_writer(program, split)}

    """
}

fn describe_writer(program: Program, split: Split) -> Text {
  if split.writer is not :processor { return "the {split.writer.name} hardware" }
  (in_a, in_b) = split.instructions
  if in_a == in_b { return describe_instruction(program, in_a) }
  "in A, {describe_instruction(program, in_a)}; in B, {describe_instruction(program, in_b)}"
}

fn describe_instruction(program: Program, position: u8?) -> Text {
  at = position else return "no instruction"
  source = program.sources.get(at) else return "a halt after the program's end"
  "`{source.text}` at game.asm:{source.line}, in {source.label}"
}

fn describe_byte(program: Program, address: Address) -> Text {
  "0x{address.hex(4)} {program.name_of(address) else "(unnamed)"}"
}

fn both(in_a: u8, in_b: u8) -> Text { "0x{in_a.hex(2)} in A, 0x{in_b.hex(2)} in B" }

fn counted(count: Int, noun: Str) -> Text {
  "{count.with_commas()} {noun}{if count == 1 { "" } else { "s" }}"
}

fn play_time(frames: Size) -> Text {
  seconds = frames / frames_per_second
  "{seconds / 3600}:{(seconds / 60 % 60).zero_pad(2)}:{(seconds % 60).zero_pad(2)}"
}

fn as_comments(text: Str) -> Text {
  text.lines().map(line => if line.is_empty() { "#\n" } else { "# {line}\n" }).join("")
}
