// The command's main job: it searches a recording, shortens it, and reports on both.
import ./causes { Diagnosis }
import ./recording { Recording }
import ./report { describe_causes, describe_outcome, describe_shortened }
import ./search { search }
import ./setup { Setup }
import ./shorten { ShortenOptions, shorten }

// Writes all that the command prints, with a section on causes if there's a diagnosis. Returns
// whether the machines disagree.
pub fn investigate<E>(
  setup: Setup,
  recording: Recording,
  options: ShortenOptions,
  diagnosis: Diagnosis?,
  write: fn(Str) fails E,
) -> Bool {
  outcome = search(setup, recording)
  var finding = describe_outcome(setup.a.program, outcome)
  if diagnosis is some(known) { finding.add(describe_causes(setup, known)) }

  // Shortening takes longer, so the finding is written first.
  write(finding)
  desync = outcome.desync else return false
  write(describe_shortened(recording, shorten(setup, recording, desync, options)))
  true
}
