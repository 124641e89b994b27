// Shortens a recording by trial and error, keeping each edit after which the same write still parts
// the machines.
import ./recording { Recording, Run }
import ./search { Desync, search }
import ./stepping { Setup }

// Besides its frames, a trial costs about this many frames' time to start, and to step a frame.
const start_cost = 20
const stepping_cost = 400

pub data Shortened {
  recording: Recording,
  desync: Desync,
  // False if the effort ran out before every cut and release had been tried.
  is_finished: Bool,
}

// `desync` is what a search of `recording` found. Trials stop once they've replayed `effort`
// frames.
pub fn shorten(setup: Setup, recording: Recording, desync: Desync, effort: Size) -> Shortened {
  claim search(setup, result.recording).desync == result.desync
  claim has_same_cause(result.desync, desync)
  claim result.recording.frames <= recording.frames

  var trials = Trials {
    best: recording.slice(0, desync.frame + 1),
    goal: desync,
    effort_left: effort,
  }

  var is_finished = true
  trials.try_everything(setup) catch _ { is_finished = false }

  // The answer is played again from power-on, exactly as it will be printed.
  found = search(setup, trials.best).desync else panic("the shortened recording agrees")
  if not has_same_cause(found, desync) { panic("the shortened recording has another cause") }
  Shortened { recording: trials.best, desync: found, is_finished }
}

// Two timings can part in several ways, and a recording of another one would mislead.
pub fn has_same_cause(one: Desync, other: Desync) -> Bool {
  one.lasting.difference.address == other.lasting.difference.address
    and one.lasting.writer == other.lasting.writer
    and one.lasting.instructions == other.lasting.instructions
}

// `best` ends with its differing frame.
type Trials { best: Recording, goal: Desync, effort_left: Int }
  claim @best.frames <= @goal.frame + 1

type OutOfEffort {}

// Ends when no single frame can be cut out or released, or fails if the effort runs out first.
fn Trials.try_everything(edit self, setup: Setup) {
  original = copy @best
  @try_endings(setup)
  @try_excerpts(setup, original)
  loop {
    before = copy @best
    var width = @best.frames
    while width > 0 {
      @try_stretches(setup, width)
      width = min(width, @best.frames) / 2
    }

    if @best == before { return }
  }
}

// Often only the last moments matter, and they're the cheapest to try.
fn Trials.try_endings(edit self, setup: Setup) {
  var kept = 1
  while kept < @best.frames {
    if @attempt(setup, @best.slice(@best.frames - kept, @best.frames)) { return }
    kept *= 2
  }
}

// A late desync is often a coincidence, which any cut spoils. But other play, from power-on, may
// meet it sooner. So this tries excerpts that start at 1/2, 1/4, 3/4, 1/8 and so on of the
// original, for up to half of the effort, or until more have failed than there are frames left to
// save.
fn Trials.try_excerpts(edit self, setup: Setup, original: Recording) {
  reserve = @effort_left / 2
  var stride = original.frames / 2, failures = 0
  while stride > 0 {
    for start in stride..original.frames by 2 * stride {
      if @effort_left <= reserve or failures >= @best.frames { return }
      excerpt = original.slice(start, min(start + @best.frames - 1, original.frames))
      failures = if @attempt(setup, excerpt) { 0 } else { failures + 1 }
    }

    stride /= 2
  }
}

// Tries cutting out each stretch of this many frames, or else releasing its buttons.
fn Trials.try_stretches(edit self, setup: Setup, width: Size) {
  var start = 0, last_failure: Recording? = none
  while start < @best.frames {
    end = min(start + width, @best.frames)

    // Within one run, every cut gives the same recording.
    cut = @best.spliced(start, end, Run { frames: 0, buttons: 0 })
    if cut != last_failure and @attempt(setup, cut) { continue }
    last_failure = cut

    released = @best.spliced(start, end, Run { frames: end - start, buttons: 0 })
    if released != @best { _ = @attempt(setup, released) }
    start = end
  }
}

fn Trials.attempt(edit self, setup: Setup, candidate: Recording) -> Bool {
  proved require candidate.frames <= @best.frames

  if @effort_left <= 0 { fail OutOfEffort {} }
  outcome = search(setup, candidate)
  @effort_left -= start_cost + outcome.frames_checked
  desync = outcome.desync else return false
  @effort_left -= stepping_cost
  if not has_same_cause(desync, @goal) { return false }

  @best = candidate.slice(0, desync.frame + 1)
  true
}
