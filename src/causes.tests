import random
import ./game { game }
import ./generators { random_marks, random_recording_up_to, random_timing }
import ./plain { plain_search }
import ./timing { Setting, Timing }

// A diagnosis as plain lists. Each cause has its differing frame.
data Answer { causes: List<(Int, List<Setting>)>, harmless: List<Setting>, repair: List<Setting> }

fn answer_of(diagnosis: Diagnosis) -> Answer {
  Answer {
    causes: diagnosis.causes.map(cause => (Int(cause.desync.frame), cause.settings.list())),
    harmless: diagnosis.harmless.list(),
    repair: diagnosis.repair.list(),
  }
}

// Every choice of these settings, in the order that breaks ties.
fn choices_of(settings: [Setting]) -> List<List<Setting>> {
  var choices: List<List<Setting>> = [[]]
  for at, first in settings {
    for rest in choices_of(settings[at + 1..]) { choices.push([first] + rest) }
  }

  choices
}

// The rules in the owner's words. `parting` gives the frame in which a mix disagrees, if it does.
fn plain_answer(differing: [Setting], parting: fn([Setting]) -> Int?) -> Answer {
  choices = choices_of(differing)
  frames = Map.of(choices, choice => (copy choice, parting(choice)))
  var causes = List<(Int, List<Setting>)>()
  for choice in choices {
    frame = frames[choice] else continue
    if choices_of(choice).all(within => within == choice or frames[within] is none) {
      causes.push((frame, choice))
    }
  }

  repairs =
    choices.filter(put_back => frames[differing.filter(one => not put_back.has(one))] is none)
  Answer {
    causes: causes.sorted_by(cause => cause.0),
    harmless: differing.filter(setting => causes.all(cause => not cause.1.has(setting))),
    repair: repairs.sorted_by(repair => repair.size)[0],
  }
}

fn plain_mix(a: Timing, b: Timing, taken: [Setting]) -> Timing {
  lines = Setting.all.map(setting => {
    "{setting.name} = {if taken.has(setting) { b.get(setting) } else { a.get(setting) }}\n"
  })

  Timing.parse(lines.join("")) catch e { panic("{e.problem}") }
}

fn plain_differences(a: Timing, b: Timing) -> List<Setting> {
  Setting.all.filter(setting => a.get(setting) != b.get(setting))
}

test "it gives the answer of searching each mix by itself" (seed: u32) {
  set_time_limit(120s)
  var rng = random.new(seed)
  (a, b) = (random_timing(edit rng), random_timing(edit rng))
  marks = random_marks(edit rng)
  recording = random_recording_up_to(edit rng, 1500)
  expected = plain_answer(plain_differences(a, b), taken => {
    search(Setup(game, a, plain_mix(a, b, taken), marks), recording).desync
      .map(found => Int(found.frame))
  })

  expect answer_of(diagnose(Setup(game, a, b, marks), recording)) == expected
}

test "and of comparing every byte of plain machines" {
  set_time_limit(120s)
  (a, b) =
    (Timing.parse("pad_line = 1"), Timing.parse("sound_fade_lines = 9\nsound_delay_lines = 3"))
  recording = Recording.parse(each("50 -\n9 b", "9 left\n50 -", "20 -"))
  expected = plain_answer(plain_differences(a, b), taken => {
    plain_search(game, (a, plain_mix(a, b, taken)), recording)?.frame
  })

  expect answer_of(diagnose(Setup(game, a, b), recording)) == expected
}

// Judges made-up mixes, since real ones seldom tie or cancel out.
fn judged(differing: Settings, parting: fn([Setting]) -> Int?) -> Answer {
  setup = Setup(game, Timing.parse(""), Timing.parse("timer_rest_lines = 1"))
  sample = search(setup, Recording.parse("1 -")).desync else panic("the machines agree")
  mixes = differing.subsets().map(settings => Mix {
    settings,
    desync: parting(settings.list()).map(frame => Desync { ..sample, frame: Size(frame) }),
  })

  answer_of(judge(differing, mixes))
}

test "it follows the rules, whichever mixes disagree" (differing: Settings, seed: u32) {
  var rng = random.new(seed)
  odds = [2, 5, 20][rng.below(3)]
  disagree_mostly = rng.below(2) == 0
  var frames = Map<List<Setting>, Int>()
  for choice in choices_of(differing.list())[1..] {
    if (rng.below(odds) == 0) != disagree_mostly { frames[choice] = rng.below(3) }
  }

  expect judged(differing, taken => frames.get(taken))
    == plain_answer(differing.list(), taken => frames.get(taken))
}

const first_four = Settings { bits: 15 }

test "a set that holds a cause isn't one, even if the sets between them agree" {
  answer =
    judged(first_four, taken => if taken == [:pad_line] or taken.size == 3 { 7 } else { none })
  expect answer == Answer {
    causes: [(7, [:multiply_cycles, :timer_reload_cycles, :timer_rest_lines]), (7, [:pad_line])],
    harmless: [],
    repair: [],
  }
}

test "ties go by the first settings in two lists, and not by the last" {
  (outer, inner): (List<Setting>, List<Setting>) =
    ([:multiply_cycles, :timer_rest_lines], [:pad_line, :timer_reload_cycles])
  causes =
    judged(first_four, taken => if taken == outer or taken == inner { 7 } else { none }).causes
  expect causes == [(7, outer), (7, inner)]

  repair = judged(first_four, taken => {
    if taken.is_empty() or taken == outer or taken == inner { none } else { 7 }
  }).repair

  expect repair == outer
}
