// The lemma that ties the translated machines to the ones that run each cycle from power-on.
part of search

// The translated machines match just if the real ones do, and then their checksums are the same.
proof fn states_tell(setup: Setup, recording: Recording, frames: Int) {
  spec a = state.played(setup.a.timing, recording, frames)
  spec b = state.played(setup.b.timing, recording, frames)

  require setup.is_translated, 0 <= frames <= recording.frames

  claim a.has_same_bytes(b, setup.cosmetic) == bytes_agree(setup, recording, frames)
  claim if bytes_agree(setup, recording, frames) { sums_agree(setup, recording, frames) }

  translating_is_running(setup.a, recording, frames)
  states_stand_for_memories(
    a,
    b,
    after_frames(setup.a, recording, frames),
    after_frames(setup.b, recording, frames),
    setup.cosmetic,
  )
  masks_compare_bytes(a, b, setup.compared, setup.cosmetic)
}
