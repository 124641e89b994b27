// Finds which of the settings that differ part the machines, and which to put back so that they
// agree.
//
// Settings can cancel out, so one mix says nothing about a larger or a smaller one. There are at
// most 128, and each of them is played.
import parallel
import ./recording { Recording }
import ./search { Desync, search }
import ./stepping { Setup }
import ./timing { Settings }

pub data Diagnosis {
  differing: Settings,
  // The earliest differing frame comes first.
  causes: List<Cause>,
  harmless: Settings,
  // The settings to put back to A's values in B.
  repair: Settings,
}

// Settings whose mix disagrees with A, while the mix of every smaller set within them agrees.
pub data Cause { settings: Settings, desync: Desync }

// What came of playing A against A with these settings taken from B.
data Mix { settings: Settings, desync: Desync? }

pub fn diagnose(setup: Setup, recording: Recording) -> Diagnosis {
  differing = setup.a.timing.differences(setup.b.timing)
  mixes = parallel.map(differing.subsets(), settings => {
    Mix { settings, desync: search(setup.mixed(settings), recording).desync }
  })

  judge(differing, mixes)
}

// There has to be a mix for each set of the differing settings.
fn judge(differing: Settings, mixes: [Mix]) -> Diagnosis {
  causes = causes_among(mixes).sorted_by(cause => (cause.desync.frame, order_of(cause.settings)))
  blamed = Settings.of(setting => causes.any(cause => cause.settings.has(setting)))
  Diagnosis {
    differing,
    causes,
    harmless: differing.without(blamed),
    repair: smallest_repair(differing, mixes),
  }
}

fn causes_among(mixes: [Mix]) -> List<Cause> {
  var causes = List<Cause>()
  for mix in mixes {
    desync = mix.desync else continue
    smaller_ones_agree = mixes.all(other => {
      other.desync is none
        or other.settings == mix.settings
        or not other.settings.is_within(mix.settings)
    })

    if smaller_ones_agree { causes.push(Cause { settings: mix.settings, desync }) }
  }

  causes
}

// Putting some settings back in B leaves the mix of all the others.
fn smallest_repair(differing: Settings, mixes: [Mix]) -> Settings {
  repairs = mixes.filter(mix => mix.desync is none).map(mix => differing.without(mix.settings))
  repairs.min_by(repair => (repair.list().size, order_of(repair)))
    else panic("a machine disagrees with itself")
}

// Ties are broken by comparing two lists, setting by setting.
fn order_of(settings: Settings) -> List<Int> { settings.list().map(setting => Int(setting)) }
