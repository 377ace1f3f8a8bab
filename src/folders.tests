// Helpers for the tests that fill a folder with pages. The folder is always ch.
import io
import server/scenarios { CommandResult, run_command }
import ./machine { as_another_program, with_tool }

pub type Files = Map<Text, List<u8>>

pub fn with_folder(files: [(Str, [u8])], scene: fn()) {
  with_tool(() => {
    as_another_program(() => {
      io.make_folders("ch")
      for (name, bytes) in files { io.save("ch/{name}", bytes) }
    })

    scene()
  })
}

// Returns the regular files that are directly in the folder or on its shelf.
pub fn files() -> Files {
  as_another_program(() => {
    regular = io.walk("ch", below => below == "spares").filter(entry => entry.stat.kind is :file)
    Map.of(regular, entry => (entry.name, io.read(entry.path)))
  })
}

pub fn has_shelf() -> Bool { as_another_program(() => io.exists("ch/spares")) }

pub fn expect_files(expected: [(Str, [u8])]) {
  expect files() == Map.of(expected, ((name, bytes)) => (Text(name), copy bytes))
}

pub fn lines(texts: [Str]) -> Text { texts.map(text => "{text}\n").join("") }

// Runs `restore`, after a dry run that has to say the same and change nothing.
pub fn restore(arguments: Str = "ch") -> CommandResult {
  before = (files(), has_shelf())
  foreseen = run_command("restore {arguments} --dry-run")
  expect (files(), has_shelf()) == before
  expect run_command("restore {arguments}") == foreseen
  foreseen
}
