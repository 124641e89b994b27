// Finds which of the settings that differ part the machines, and which to put back so that they
// agree.
//
// Settings can cancel out, so one mix says nothing about a larger or a smaller one. There are at
// most 128, and each of them is played.
part proofs/causes

import parallel
import ./recording { Recording }
import ./search { Desync, machines_agree, machines_part, search }
import ./setup { Setup }
import ./timing { Setting, Settings }

pub data Diagnosis {
  differing: Settings,
  // The earliest differing frame comes first.
  causes: List<Cause>,
  harmless: Settings,
  // The settings to put back to A's values in B.
  repair: Settings,
}

// Settings whose mix disagrees with A, while the mix of every smaller set within them agrees.
pub data Cause { settings: Settings, desync: Desync }

// What came of playing A against A with these settings taken from B.
data Mix { settings: Settings, desync: Desync? }

pub fn diagnose(setup: Setup, recording: Recording) -> Diagnosis {
  claim result.differing == differing_in(setup)
  claim every cause in result.causes { cause.is_real(setup, recording) }
  claim leave_none_out(result.causes, setup, recording)
  claim result.has_its_harmless_settings()

  // With the repair made, the machines agree, and no smaller repair would do.
  claim machines_agree(setup.repaired(result.repair), recording)
  claim every other: Settings {
    if other.size() < result.repair.size() { machines_part(setup.repaired(other), recording) }
  }

  differing = setup.a.timing.differences(setup.b.timing)
  mixes = parallel.map(differing.subsets(), settings => play(setup, recording, settings))

  // The lemmas below need only this of the searches.
  prove are_played(mixes, setup, recording)
  diagnosis = judge(differing, mixes)
  proof {
    causes_are_real(diagnosis.causes, mixes, setup, recording)
    no_cause_is_missed(diagnosis.causes, mixes, setup, recording)
    repair_works(diagnosis.repair, mixes, setup, recording)
  }

  prove every other: Settings {
    if other.size() < diagnosis.repair.size() { machines_part(setup.repaired(other), recording) }
  } by {
    smaller_repair_fails(other, diagnosis.repair, mixes, setup, recording)
  }

  diagnosis
}

// Its mix really parts the machines, as its desync says, and no smaller set within it does.
spec fn Cause.is_real(self, setup: Setup, recording: Recording) -> Bool {
  @settings.is_within(differing_in(setup))
    and @desync.parts(setup.mixed(@settings), recording)
    and every smaller: Settings {
      if is_smaller(smaller, @settings) { machines_agree(setup.mixed(smaller), recording) }
    }
}

// Any set that isn't listed agrees, or has a smaller one within it that parts the machines.
spec fn leave_none_out(causes: [Cause], setup: Setup, recording: Recording) -> Bool {
  every settings: Settings {
    if settings.is_within(differing_in(setup)) {
      (any cause in causes { cause.settings == settings })
        or machines_agree(setup.mixed(settings), recording)
        or any smaller: Settings {
          is_smaller(smaller, settings) and machines_part(setup.mixed(smaller), recording)
        }
    }
  }
}

spec fn is_smaller(settings: Settings, larger: Settings) -> Bool {
  settings.is_within(larger) and settings != larger
}

spec fn Diagnosis.has_its_harmless_settings(self) -> Bool {
  every setting: Setting {
    @harmless.has(setting)
      == (@differing.has(setting) and every cause in @causes { not cause.settings.has(setting) })
  }
}

fn play(setup: Setup, recording: Recording, settings: Settings) -> Mix {
  claim result.settings == settings and result.is_true(setup, recording)

  Mix { settings, desync: search(setup.mixed(settings), recording).desync }
}

// There has to be a mix for each set of the differing settings.
fn judge(differing: Settings, mixes: [Mix]) -> Diagnosis {
  claim result.differing == differing and result.has_its_harmless_settings()
  claim are_among(result.causes, mixes) and have_every_cause(result.causes, mixes)
  claim is_smallest_repair(result.repair, differing, mixes)

  causes = causes_among(mixes).sorted_by(cause => (cause.desync.frame, order_of(cause.settings)))
  blamed = Settings.of(setting => causes.any(cause => cause.settings.has(setting)))
  Diagnosis {
    differing,
    causes,
    harmless: differing.without(blamed),
    repair: smallest_repair(differing, mixes),
  }
}

fn causes_among(mixes: [Mix]) -> List<Cause> {
  claim are_among(result, mixes) and have_every_cause(result, mixes)

  var causes = List<Cause>()
  for mix in mixes {
    desync = mix.desync else continue
    smaller_ones_agree = mixes.all(other => {
      other.desync is none
        or other.settings == mix.settings
        or not other.settings.is_within(mix.settings)
    })

    if smaller_ones_agree { causes.push(Cause { settings: mix.settings, desync }) }
  }

  causes
}

// Putting some settings back in B leaves the mix of all the others.
fn smallest_repair(differing: Settings, mixes: [Mix]) -> Settings {
  claim is_smallest_repair(result, differing, mixes)

  repairs = mixes.filter(mix => mix.desync is none).map(mix => differing.without(mix.settings))
  repairs.min_by(repair => (repair.size(), order_of(repair)))
    else panic("a machine disagrees with itself")
}

// Ties are broken by comparing two lists, setting by setting.
fn order_of(settings: Settings) -> List<Int> { settings.list().map(setting => Int(setting)) }
