// The tests of the whole program are in end_to_end/, by subject. They all start it from here.
import server/scenarios

// Installs the real main on a simulated machine. Its clock starts on Monday 2027-03-01, at 10:00
// in Switzerland.
pub fn with_files(files: [(Str, [u8])], scene: fn()) {
  scenarios.run(main, autostart: false, files: files, scene)
}
