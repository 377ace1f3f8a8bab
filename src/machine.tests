// Helpers for the tests that run the real main on a simulated machine.
import file_details
import server/scenarios { CommandResult, read_file_bytes }
import ./drawing { Drawing, grain }
import ./main as tool

pub fn with_tool(files: [(Str, [u8])] = [], scene: fn()) {
  scenarios.run(tool.main, autostart: false, files: files, scene)
}

// A small page keeps a test quick if it runs a command many times.
pub fn small_page() -> Drawing { grain(64, 64, 12, 1) }

pub fn with_small_page(scene: fn()) { with_tool([("a", small_page().file())], scene) }

pub fn failure(exit_code: u8, message: Str) -> CommandResult {
  CommandResult { exit_code, stderr: "tonelabel: {message}\n" }
}

pub fn contents(name: Str) -> List<u8> { read_file_bytes(name) else panic("{name} is missing") }

// Uses the machine's disk, as a program other than the tool would.
pub fn as_another_program<R>(work: fn() -> R) -> R { scenarios.main_host().run_function(work) }

pub fn make_link(target: Path, at: Path) {
  as_another_program(() => file_details.make_symlink(target, at))
}

pub fn set_mode(path: Path, mode: Int) { as_another_program(() => file_details.chmod(path, mode)) }

// Each seed loses other changes that weren't synced, and 0 loses them all.
pub fn cut_power(seed: Int) { scenarios.main_host().edit_disk(disk => disk.restart(seed)) }
