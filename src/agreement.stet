// Terms for the claims about a search, which speak of two machines that run each cycle from
// power-on. Nothing here runs.
import ./interpreter/stepping { Frame }
import ./layout { memory_size }
import ./recording { Recording }
import ./rules { after_frames }
import ./setup { Setup }
import ./timing { cycles_per_frame }

// After so many frames, every byte is cosmetic or is the same in both machines.
pub spec fn bytes_agree(setup: Setup, recording: Recording, frames: Int) -> Bool {
  opaque
  setup.cosmetic.match_below(
    after_frames(setup.a, recording, frames),
    after_frames(setup.b, recording, frames),
    memory_size,
  )
}

pub spec fn bytes_agree_until(setup: Setup, recording: Recording, end: Int) -> Bool {
  every frames in 0..end + 1 { bytes_agree(setup, recording, frames) }
}

pub spec fn frame_of(setup: Setup, recording: Recording, frame: Int) -> Frame {
  Frame {
    setup,
    a: after_frames(setup.a, recording, frame),
    b: after_frames(setup.b, recording, frame),
    buttons: recording.buttons_at(frame),
  }
}

// Each frame ends where the next begins.
pub proof fn frames_join(setup: Setup, recording: Recording, frames: Int) {
  spec frame = frame_of(setup, recording, frames)

  require frames >= 0

  claim frame.in_a(cycles_per_frame) == after_frames(setup.a, recording, frames + 1)
  claim frame.in_b(cycles_per_frame) == after_frames(setup.b, recording, frames + 1)
  claim frame.matches_after(0) == bytes_agree(setup, recording, frames)
  claim frame.matches_after(cycles_per_frame) == bytes_agree(setup, recording, frames + 1)
}
