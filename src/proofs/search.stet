// Terms and lemmas that tie a search's frames to the machines that run each cycle from power-on.
part of search

spec fn bytes_agree_until(setup: Setup, recording: Recording, end: Int) -> Bool {
  every frames in 0..end + 1 { bytes_agree(setup, recording, frames) }
}

spec fn have_played(
  a: Replica,
  b: Replica,
  setup: Setup,
  recording: Recording,
  frames: Int,
) -> Bool {
  frames <= recording.frames
    and a.is_summed(setup.cosmetic)
    and b.is_summed(setup.cosmetic)
    and a.memory.bytes == after_frames(setup.a, recording, frames)
    and b.memory.bytes == after_frames(setup.b, recording, frames)
    and bytes_agree_until(setup, recording, frames)
}

// Each frame ends where the next begins.
proof fn frames_join(setup: Setup, recording: Recording, frames: Int) {
  spec frame = frame_of(setup, recording, frames)

  require frames >= 0

  claim frame.in_a(cycles_per_frame) == after_frames(setup.a, recording, frames + 1)
  claim frame.in_b(cycles_per_frame) == after_frames(setup.b, recording, frames + 1)
  claim frame.matches_after(0) == bytes_agree(setup, recording, frames)
  claim frame.matches_after(cycles_per_frame) == bytes_agree(setup, recording, frames + 1)
}

// The translated machines match just if the real ones do, and then their checksums are the same.
proof fn states_tell(setup: Setup, recording: Recording, frames: Int) {
  spec a = state.played(setup.a.timing, recording, frames)
  spec b = state.played(setup.b.timing, recording, frames)

  require setup.is_translated, 0 <= frames <= recording.frames

  claim a.has_same_bytes(b, setup.cosmetic) == bytes_agree(setup, recording, frames)
  claim if bytes_agree(setup, recording, frames) { sums_agree(setup, recording, frames) }

  translating_is_running(setup.a, recording, frames)
  states_stand_for_memories(
    a,
    b,
    after_frames(setup.a, recording, frames),
    after_frames(setup.b, recording, frames),
    setup.cosmetic,
  )
  masks_compare_bytes(a, b, setup.compared, setup.cosmetic)
}
