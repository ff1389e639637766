// The tests of whole commands are in src/commands/, by topic. They reach `main` through here.

import server/scenarios

// Runs a test's commands on a simulated machine that has these files.
pub fn with_files(files: [(Str, [u8])], scene: fn()) {
  scenarios.run(main, autostart: false, files: files, scene)
}
