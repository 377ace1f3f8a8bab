// Prints the messages on standard error, and shows a file's name safely.
//
// A name comes from other people, so it mustn't be able to forge a line. Always show it by one of
// these:
// - `about_page`, for a problem with what's in a page. It quotes a name that isn't one plain word.
// - `about_file`, for any other problem with a file or a folder, or `about_error` if that's an
//   io.Error. They escape the name and don't quote it, as Unix's tools do.
// - `name_in_report`, on standard output.
//
// Each function that prints takes an exit code and returns it.
import io
import printf
import system { unquoted_line }

pub const program = "tonelabel"

pub fn say(code: u8, message: Str) -> u8 {
  io.report(code, "{unquoted_line(program)}: {unquoted_line(message)}")
}

// This can't be built on `say`, since a LogLine quotes even a plain name if that comes first.
pub fn about_page(code: u8, page: Path, problem: Str) -> u8 {
  io.report(code, "{unquoted_line(program)}: {page}: {unquoted_line(problem)}")
}

pub fn about_file(code: u8, path: Path, problem: Str) -> u8 {
  say(code, "{path.display()}: {problem}")
}

pub fn about_error(code: u8, error: io.Error) -> u8 { say(code, error.unquoted()) }

pub fn name_in_report(name: Str) -> Text { printf.replace_control_chars(name) }
