// Writes the files of --save. Each one is new, so none that the user had is ever changed.
import io
import ./causes { Diagnosis }
import ./investigation { investigate }
import ./recording { Recording }
import ./setup { Setup }
import ./shorten { ShortenOptions }

pub fn check_is_free(folder: Path) {
  if io.exists(folder) { fail io.error(folder, :exists) }
}

// Creates a folder and any above it, and fails if anything is there already.
pub fn create_folder(folder: Path) {
  check_is_free(folder)
  io.make_folders(folder)
}

pub fn save(
  folder: Path,
  setup: Setup,
  recording: Recording,
  diagnosis: Diagnosis,
  options: ShortenOptions,
) {
  // Every run saves this file. So if two have created the folder at once, one of them stops here,
  // before their files can be mixed up.
  repaired = setup.repaired(diagnosis.repair).b.timing
  io.save_new("{folder}/repaired.timing", repaired.to_text())

  for at, cause in diagnosis.causes {
    mix = setup.mixed(cause.settings)
    var output = ""
    _ = investigate(mix, recording, options, none, text => output.add(text))
    io.save_new("{folder}/cause-{at + 1}.timing", mix.b.timing.to_text())
    io.save_new("{folder}/cause-{at + 1}.rec", output)
  }
}
