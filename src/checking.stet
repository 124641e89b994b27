// Plays the translated game on two machines, and compares their checksum trees after each frame.
import ./layout { Address }
import ./recording { Buttons, Recording }
import ./state { State }
import ./stepping { Setup }
import ./word_tree { WordTree }

// Two machines that have played until an alarm or the end of the recording.
pub data Checked {
  // If there's an alarm, these are the checkpoint before its frame.
  a: State,
  b: State,
  frames: Size,
  bytes_summed: Int,
  alarm: Alarm?,
}

pub data Alarm { buttons: Buttons, damage: List<(Address, u8, u8)> }

pub simd fn check(setup: Setup, recording: Recording) -> Checked {
  var a = State {}, b = State {}, frames: Size = 0
  var tree_a = WordTree(setup.compared), tree_b = WordTree(setup.compared)
  for run in recording.runs() {
    for _ in 0..run.frames {
      checkpoint = (a, b)
      a.run_frame(setup.a.timing, run.buttons)
      b.run_frame(setup.b.timing, run.buttons)
      tree_a.catch_up(a)
      tree_b.catch_up(b)
      frames += 1
      if tree_a.root != tree_b.root {
        return Checked {
          a: checkpoint.0,
          b: checkpoint.1,
          frames,
          bytes_summed: tree_a.updates + tree_b.updates,
          alarm: Alarm { buttons: run.buttons, damage: tree_a.differences(tree_b) },
        }
      }
    }
  }

  Checked { a, b, frames, bytes_summed: tree_a.updates + tree_b.updates, alarm: none }
}
