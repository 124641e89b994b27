// Shortens a recording by trial and error, keeping each edit after which the same write still parts
// the machines, and the settings that were harmless still are. Frames count from power-on.
import parallel
import ./interpreter/stepping { Split }
import ./recording { Cursor, Recording, Run }
import ./search { Desync, machines_agree, machines_part, search }
import ./setup { Setup }
import ./timing { Settings }
import ./trial { Opening, Parting, find_parting, find_parting_in_excerpt }

// Besides its frames, a trial is charged this much effort to start, and to step a frame. It's
// charged for all of its frames after the kept lead-in, even if some needn't be played, so that
// speed has no effect on the answer.
const start_cost = 20
const stepping_cost = 400

// A batch of excerpts has about this many frames, but has enough trials to share among the cores.
const batch_frames = 100_000
const batch_trials = 4

// What the user asked for.
pub data ShortenOptions {
  // A round of trials stops once it has replayed this many frames.
  effort: Size,
  // The answer begins with at least this many idle frames, unless it has an obstacle.
  lead_in: Size = 0,
}

pub data Shortened {
  recording: Recording,
  desync: Desync,
  // False if the effort ran out before every cut and release had been tried.
  is_finished: Bool,
  // Why the recording wasn't given the lead-in that it lacks.
  obstacle: Obstacle? = none,
}

// What would be wrong with a shortened recording, if idle frames were added at its start.
pub type Obstacle = longer_than_original | machines_agree | another_write | other_settings

// `desync` is what a search of `recording` found.
pub fn shorten(
  setup: Setup,
  recording: Recording,
  desync: Desync,
  options: ShortenOptions,
) -> Shortened {
  claim search(setup, result.recording).desync == result.desync
  claim result.recording.frames <= recording.frames

  // Whatever the lead-in, the answer really parts the machines, where it says that it does.
  claim result.desync.parts(setup, result.recording)

  // The same write parts the machines.
  claim result.desync.lasting.difference.address == desync.lasting.difference.address
    and result.desync.lasting.writer == desync.lasting.writer
    and result.desync.lasting.instructions == desync.lasting.instructions

  claim keeps_mixes_agreeing(setup, recording, result.recording)

  // A lead-in that the original has is never lost.
  claim if recording.end_of_idling(0) >= options.lead_in {
    result.recording.end_of_idling(0) >= options.lead_in and result.obstacle is none
  }

  // A lead-in that the recording lacks is added at the end, if it can be.
  kept_lead_in = if recording.end_of_idling(0) >= options.lead_in { options.lead_in } else { 0 }

  // Playing every mix in every trial would be slow, and an edit seldom spoils one. So a mix is only
  // watched once an answer has spoiled it, and then the trials begin again.
  var watched = List<WatchedMix>()
  loop {
    var shortened = run_trials(setup, recording, desync, options.effort, kept_lead_in, watched)
    mix = spoiled_mix(setup, recording, shortened.recording) else {
      shortened.add_lead_in(setup, options.lead_in, recording) catch e { shortened.obstacle = e }
      return shortened
    }

    if watched.any(known => known.setup == mix) {
      panic("the shortened recording spoils a mix that was watched")
    }

    watched.push(WatchedMix { setup: mix, opening: Opening(mix, kept_lead_in) })
  }
}

// A mix that has to go on agreeing with A. Its opening is just the kept lead-in.
type WatchedMix { setup: Setup, opening: Opening }

// Keeps the edits after which the same write parts the machines, and each watched mix agrees with
// A. The recording has to have the kept lead-in, and only the frames after that are edited.
fn run_trials(
  setup: Setup,
  recording: Recording,
  desync: Desync,
  effort: Size,
  kept_lead_in: Size,
  watched: [WatchedMix],
) -> Shortened {
  claim search(setup, result.recording).desync == result.desync
  claim result.desync.parts(setup, result.recording)
  claim is_same_write(result.desync.lasting, desync.lasting)
  claim result.recording.frames <= recording.frames
  claim result.recording.end_of_idling(0) >= kept_lead_in and result.obstacle is none

  // If the machines part within the lead-in, nothing after it is needed.
  var best = recording.slice(0, max(desync.frame + 1, kept_lead_in)), is_finished = true
  if desync.frame >= kept_lead_in {
    opening = Opening(setup, kept_lead_in)
    var trials = Trials { best, goal: desync, watched, effort_left: effort, opening }
    trials.try_everything(setup) catch _ { is_finished = false }
    best = trials.best
  }

  if best.end_of_idling(0) < kept_lead_in { panic("the shortened recording has lost its lead-in") }

  // The answer is played again from power-on, since the trials only skim.
  found = search(setup, best).desync else panic("the shortened recording agrees")
  if not is_same_write(found.lasting, desync.lasting) {
    panic("another write parts the machines on the shortened recording")
  }

  Shortened { recording: best, desync: found, is_finished }
}

// A mix that agrees with A on the original, but not on the shortened recording.
fn spoiled_mix(setup: Setup, original: Recording, shortened: Recording) -> Setup? {
  claim if result is none { keeps_mixes_agreeing(setup, original, shortened) }

  differing = setup.a.timing.differences(setup.b.timing)
  choices = differing.subsets().filter(taken => taken.size() > 0 and taken != differing)
  are_spoiled = parallel.map(choices, taken => is_spoiled(setup.mixed(taken), original, shortened))
  setup.mixed(choices[try are_spoiled.find(true)])
}

fn is_spoiled(mix: Setup, original: Recording, shortened: Recording) -> Bool {
  claim result or machines_part(mix, original) or machines_agree(mix, shortened)

  // The original may be very long, so it's only played if it has to be.
  search(mix, shortened).desync is not none and search(mix, original).desync is none
}

// Every mix that doesn't part from A on the original agrees with it on the shortened recording.
// That leaves out the mixes that are A and B themselves.
spec fn keeps_mixes_agreeing(setup: Setup, original: Recording, shortened: Recording) -> Bool {
  differing = setup.a.timing.differences(setup.b.timing)
  every taken: Settings {
    if taken.is_within(differing) and taken.size() > 0 and taken != differing {
      machines_part(setup.mixed(taken), original) or machines_agree(setup.mixed(taken), shortened)
    }
  }
}

// Adds the idle frames that are missing from the start, or else fails and adds none.
fn Shortened.add_lead_in(edit self, setup: Setup, lead_in: Size, original: Recording) {
  claim if lead_in == 0 { succeeds }
  claim if lead_in == 0 or fails { identical(self, old self) }

  missing = lead_in - @recording.end_of_idling(0)
  if missing <= 0 { return }
  if missing > original.frames - @recording.frames { fail Obstacle.longer_than_original }

  // The game goes on during idle frames, so they can move the desync anywhere, or take it away.
  padded = @recording.after_idling(missing)
  found = search(setup, padded).desync else fail Obstacle.machines_agree
  if not is_same_write(found.lasting, @desync.lasting) { fail Obstacle.another_write }
  if spoiled_mix(setup, original, padded) is not none { fail Obstacle.other_settings }
  (@recording, @desync) = (padded, found)
}

// Two timings can part in several ways, and a recording of another one would mislead.
fn is_same_write(one: Split, other: Split) -> Bool {
  one.difference.address == other.difference.address
    and one.writer == other.writer
    and one.instructions == other.instructions
}

// `best` begins with the kept lead-in, and ends with its differing frame.
type Trials {
  best: Recording,
  goal: Desync,
  watched: List<WatchedMix>,
  effort_left: Int,
  opening: Opening,
}
  claim @best.frames <= @goal.frame + 1

type OutOfEffort {}

// How many of the best recording's frames follow the kept lead-in.
fn Trials.editable_frames(self) -> Size { @best.frames - @opening.kept_lead_in }

// Ends when no single frame can be cut out or released, or fails if the effort runs out first.
fn Trials.try_everything(edit self, setup: Setup) {
  original = copy @best
  @try_endings(setup)
  @try_excerpts(setup, original)
  loop {
    before = copy @best
    var width = @editable_frames()
    while width > 0 {
      @try_stretches(setup, width)
      width = min(width, @editable_frames()) / 2
    }

    if @best == before { return }
  }
}

// Often only the last moments matter, and they're the cheapest to try.
fn Trials.try_endings(edit self, setup: Setup) {
  start = @opening.kept_lead_in
  var kept = 1
  while kept < @editable_frames() {
    ending = @best.spliced(start, @best.frames - kept, Run { frames: 0, buttons: 0 })
    if @attempt(setup, ending, start) { return }
    kept *= 2
  }
}

// A late desync is often a coincidence, which any cut spoils. But other play, straight after the
// lead-in, may meet it sooner. So this tries excerpts that start at 1/2, 1/4, 3/4, 1/8 and so on of
// the original's editable frames, for up to half of the effort, or until more have failed than
// there are frames left to save.
fn Trials.try_excerpts(edit self, setup: Setup, original: Recording) {
  // An excerpt may replace all but the lead-in, so the opening mustn't have more than that.
  kept_lead_in = @opening.kept_lead_in
  @opening.move_to(setup, @best, kept_lead_in)

  reserve = @effort_left / 2
  var stride = (original.frames - kept_lead_in) / 2, failures = 0
  while stride > 0 {
    var cursor = Cursor(), next = kept_lead_in + stride
    while next < original.frames {
      var starts = List<Cursor>()
      while next < original.frames
          and starts.size < max(batch_frames / @editable_frames(), batch_trials) {
        original.skip(edit cursor, next)
        starts.push(cursor)
        next += 2 * stride
      }

      // Excerpts are played side by side, and then judged in order. If one succeeds, the others
      // have been played for longer than they now need be, and what they met too late is ignored.
      longest = @editable_frames() - 1
      partings = parallel.map(starts, start => {
        end = min(start.frame + longest, original.frames)
        find_parting_in_excerpt(setup, @opening, original, start, end)
      })

      for at, start in starts {
        if @effort_left <= reserve or failures >= @editable_frames() { return }
        frames = min(@best.frames - 1, kept_lead_in + original.frames - start.frame)
        failures += 1
        needed = @judge(setup, frames, partings[at]) else continue
        excerpt = original.slice(start.frame, start.frame + needed - kept_lead_in)
        if @adopt(excerpt.after_idling(kept_lead_in)) { failures = 0 }
      }
    }

    stride /= 2
  }
}

// Tries cutting out each stretch of this many frames, or else releasing its buttons.
fn Trials.try_stretches(edit self, setup: Setup, width: Size) {
  var start = @opening.kept_lead_in, last_failure: Recording? = none
  while start < @best.frames {
    end = min(start + width, @best.frames)
    idle_end = @best.end_of_idling(start)

    // Within one run, every cut gives the same recording.
    cut = @best.spliced(start, end, Run { frames: 0, buttons: 0 })
    unchanged = max(start, idle_end - (end - start))
    if cut != last_failure and @attempt(setup, cut, unchanged) { continue }
    last_failure = cut

    if idle_end >= end {
      // There's nothing to release here, or in the other stretches of this run.
      start = end + (idle_end - end) / width * width
    } else {
      released = @best.spliced(start, end, Run { frames: end - start, buttons: 0 })
      _ = @attempt(setup, released, start)
      start = end
    }
  }
}

// The candidate's first `unchanged` frames are the best recording's, so they needn't be played
// again.
fn Trials.attempt(edit self, setup: Setup, candidate: Recording, unchanged: Size) -> Bool {
  proved require candidate.frames <= @best.frames

  if @effort_left <= 0 { fail OutOfEffort {} }
  @opening.move_to(setup, @best, unchanged)
  parting = find_parting(setup, @opening, candidate)
  frames = @judge(setup, candidate.frames, parting) else return false
  @adopt(candidate.slice(0, frames))
}

// Makes a recording the best one, unless a watched mix parts from A on it. That takes no effort.
fn Trials.adopt(edit self, take candidate: Recording) -> Bool {
  proved require candidate.frames <= @best.frames

  if @watched.any(mix => find_parting(mix.setup, mix.opening, candidate) is not none) {
    return false
  }

  @best = candidate
  true
}

// Charges for a trial of this many frames. If the same write parts the machines in it, returns how
// many of them to keep.
fn Trials.judge(edit self, setup: Setup, frames: Size, parting: Parting?) -> Size? {
  claim if result is some(kept) { kept <= frames }

  if parting is some(found) and found.frame < frames {
    @effort_left -= start_cost + (found.frame + 1 - @opening.kept_lead_in) + stepping_cost
    lasting = found.lasting_split(setup)
    return if is_same_write(lasting, @goal.lasting) { found.frame + 1 } else { none }
  }

  @effort_left -= start_cost + (frames - @opening.kept_lead_in)
  none
}
