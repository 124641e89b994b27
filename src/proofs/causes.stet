// Terms and lemmas that tie a verdict on a list of mixes to the machines that those stand for.
part of causes

// There's a true result for each set of the differing settings, and for no other.
spec fn are_played(mixes: [Mix], setup: Setup, recording: Recording) -> Bool {
  (every mix in mixes {
    mix.settings.is_within(differing_in(setup)) and mix.is_true(setup, recording)
  })
    and every settings: Settings {
      if settings.is_within(differing_in(setup)) {
        any mix in mixes { mix.settings == settings }
      }
    }
}

spec fn differing_in(setup: Setup) -> Settings { setup.a.timing.differences(setup.b.timing) }

spec fn Mix.is_true(self, setup: Setup, recording: Recording) -> Bool {
  match @desync {
    some(desync) => desync.parts(setup.mixed(@settings), recording)
    none => machines_agree(setup.mixed(@settings), recording)
  }
}

spec fn smaller_mixes_agree(settings: Settings, mixes: [Mix]) -> Bool {
  every mix in mixes { mix.desync is none or not is_smaller(mix.settings, settings) }
}

spec fn are_among(causes: [Cause], mixes: [Mix]) -> Bool {
  every cause in causes {
    smaller_mixes_agree(cause.settings, mixes) and any mix in mixes {
      mix.settings == cause.settings and mix.desync == cause.desync
    }
  }
}

// None of the mixes is a cause that's missing from the list.
spec fn have_every_cause(causes: [Cause], mixes: [Mix]) -> Bool {
  every mix in mixes {
    if mix.desync is not none and smaller_mixes_agree(mix.settings, mixes) {
      any cause in causes { cause.settings == mix.settings }
    }
  }
}

spec fn is_smallest_repair(repair: Settings, differing: Settings, mixes: [Mix]) -> Bool {
  (any mix in mixes {
    mix.desync is none and repair == differing.without(mix.settings)
  })
    and every mix in mixes {
      mix.desync is not none or repair.size() <= differing.without(mix.settings).size()
    }
}

proof fn causes_are_real(causes: [Cause], mixes: [Mix], setup: Setup, recording: Recording) {
  require are_played(mixes, setup, recording), are_among(causes, mixes)
  claim every cause in causes { cause.is_real(setup, recording) }
}

proof fn no_cause_is_missed(causes: [Cause], mixes: [Mix], setup: Setup, recording: Recording) {
  require are_played(mixes, setup, recording), have_every_cause(causes, mixes)
  claim leave_none_out(causes, setup, recording)
}

proof fn repair_works(repair: Settings, mixes: [Mix], setup: Setup, recording: Recording) {
  require are_played(mixes, setup, recording)
  require is_smallest_repair(repair, differing_in(setup), mixes)
  claim machines_agree(setup.repaired(repair), recording)

  spec differing = differing_in(setup)
  prove every mix in mixes {
    setup.repaired(differing.without(mix.settings)) == setup.mixed(mix.settings)
  }
}

proof fn smaller_repair_fails(
  other: Settings,
  repair: Settings,
  mixes: [Mix],
  setup: Setup,
  recording: Recording,
) {
  require are_played(mixes, setup, recording)
  require is_smallest_repair(repair, differing_in(setup), mixes)
  claim if other.size() < repair.size() { machines_part(setup.repaired(other), recording) }

  spec differing = differing_in(setup)
  spec left = differing.without(other)
  repairs_are_mixes(setup, other, left)
  prove differing.without(left).size() <= other.size()
}

// Putting some settings back in B leaves the mix of all the others.
proof fn repairs_are_mixes(setup: Setup, put_back: Settings, left: Settings) {
  require left == differing_in(setup).without(put_back)
  claim setup.repaired(put_back) == setup.mixed(left)
}
