// Helpers for the tests that run the real main on a simulated machine.
import file_details
import sim
import server/scenarios { CommandResult, read_file_bytes, run_command }
import ./drawing { Drawing, grain }
import ./main as tool

pub fn with_tool(files: [(Str, [u8])] = [], scene: fn()) {
  scenarios.run(tool.main, autostart: false, files: files, scene)
}

// A small page keeps a test quick if it runs a command many times.
pub fn small_page() -> Drawing { grain(64, 64, 12, 1) }

pub fn with_small_page(scene: fn()) { with_tool([("a", small_page().file())], scene) }

pub fn failure(exit_code: u8, message: Str) -> CommandResult {
  CommandResult { exit_code, stderr: "tonelabel: {message}\n" }
}

pub fn contents(name: Str) -> List<u8> { read_file_bytes(name) else panic("{name} is missing") }

// Uses the machine's disk, as a program other than the tool would.
pub fn as_another_program<R>(work: fn() -> R) -> R { scenarios.main_host().run_function(work) }

pub fn make_link(target: Path, at: Path) {
  as_another_program(() => file_details.make_symlink(target, at))
}

pub fn set_mode(path: Path, mode: Int) { as_another_program(() => file_details.chmod(path, mode)) }

// Each seed loses other changes that weren't synced, and 0 loses them all.
pub fn cut_power(seed: Int) { scenarios.main_host().edit_disk(disk => disk.restart(seed)) }

// Runs a command, and holds it just before one of its file operations while `meanwhile` runs. They
// count from 1, and `meanwhile` may be `sim.kill`. Its result is none if the command ended first.
pub fn run_paused<T>(
  operation: Int,
  command: Str,
  meanwhile: concurrent fn(Int) -> T,
) -> (CommandResult, T?) {
  sim.pause_at_file_operation(operation, 1m, () => run_command(command), meanwhile)
}

pub type Pause { operation: Int, was_reached: Bool = false }

pub fn Pause.run<T>(
  edit self,
  command: Str,
  meanwhile: concurrent fn(Int) -> T,
) -> (CommandResult, T?) {
  (result, done) = run_paused(@operation, command, meanwhile)
  @was_reached = done is not none
  (result, done)
}

// Repeats a trial, which sets up a machine and calls `pause.run`, with the pause before each file
// operation in turn. In the last trial, the command ends before it reaches the pause.
pub fn at_each_pause(first_operation: Int = 1, trial: fn(edit Pause)) {
  var pause = Pause { operation: first_operation }
  loop {
    trial(edit pause)
    if not pause.was_reached { break }
    pause = Pause { operation: pause.operation + 1 }
  }

  expect pause.operation > first_operation
}
