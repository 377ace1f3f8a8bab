// Helpers for the tests that fill a folder with pages. The folder is always ch.
import io
import server/scenarios { CommandResult, run_command }
import ./machine { as_another_program, at_each_pause, with_tool }
import ./samples { p1_r1, p2_r1, p2_r1_again }

pub type Files = Map<Text, List<u8>>

pub fn with_folder(files: [(Str, [u8])], scene: fn()) {
  with_tool(() => {
    as_another_program(() => {
      io.make_folders("ch")
      for (name, bytes) in files { io.save("ch/{name}", bytes) }
    })

    scene()
  })
}

// Returns the regular files that are directly in the folder or on its shelf.
pub fn files() -> Files {
  as_another_program(() => {
    regular = io.walk("ch", below => below == "spares").filter(entry => entry.stat.kind is :file)
    Map.of(regular, entry => (entry.name, io.read(entry.path)))
  })
}

pub fn has_shelf() -> Bool { as_another_program(() => io.exists("ch/spares")) }

pub fn expect_files(expected: [(Str, [u8])]) {
  expect files() == Map.of(expected, ((name, bytes)) => (Text(name), copy bytes))
}

pub fn lines(texts: [Str]) -> Text { texts.map(text => "{text}\n").join("") }

// Runs `restore`, after a dry run that has to say the same and change nothing.
pub fn restore(arguments: Str = "ch") -> CommandResult {
  before = (files(), has_shelf())
  foreseen = run_command("restore {arguments} --dry-run")
  expect (files(), has_shelf()) == before
  expect run_command("restore {arguments}") == foreseen
  foreseen
}

// Two pages have each other's names, and one of them has a copy that comes after it.
pub const tangle: Files =
  Map.of_pairs([("p001.pbm", p2_r1), ("p002.pbm", p1_r1), ("z.pbm", p2_r1_again)])

pub fn with_tangle(scene: fn()) {
  with_folder(tangle.map((name, bytes) => (name[..], bytes[..])), scene)
}

pub fn expect_reported_renames(report: Str) {
  for line in report.lines() {
    (from, some(to)) = line.cut_text(" -> ") else continue
    expect files().get(to) == tangle[from]
  }
}

// Has another program save a file before each of a run's file operations in turn, and passes on the
// run's result and the files as they were just after the save.
pub fn save_during_restore(
  name: Str,
  bytes: [u8],
  options: Str = "",
  check: fn(CommandResult, Files),
) {
  at_each_pause((edit pause) => with_tangle(() => {
    (restored, saved) = pause.run("restore ch {options}", _ => {
      as_another_program(() => {
        if name.starts_with("spares/") { io.make_folders("ch/spares") }
        io.Folder.open_to_edit("ch").save(name, bytes)
      })

      files()
    })

    if saved is some(after_save) { check(restored, after_save) }
  }))
}
