// A scene is a test that runs the real main on a simulated machine, against fake platforms. They're
// in scenes/, a file for each subject. There, world.tests has the fakes, configs.tests the configs,
// and helpers.tests what the scenes share.
import server/scenarios

// `files` are those that the machine's disk starts with.
pub fn run_scene(files: [(Str, [u8])] = [], scene: fn()) {
  scenarios.run(main, autostart: false, files: files, scene)
}
