// These tests run the real main on a simulated machine.
import server/scenarios { CommandResult, run_command, write_file }
import ./drawing { Drawing }
import ./parity

fn with_tool(scene: fn()) { scenarios.run(main, autostart: false, scene) }

// Inks pixels of a blank page until its sums spell the label, by fixing the lowest wrong sum each
// time. The page is taller than a strip.
fn labeled_by_hand(label: Label) -> Drawing {
  var page = Drawing(21, 700, (_, _) => false), wrong = label.sums()
  while wrong != 0 {
    for y in reverse 0..page.height {
      for x in 0..page.width {
        checks = parity.columns[parity.group_at(x, y)].checks()
        if checks.trailing_zeros() == wrong.trailing_zeros() {
          page.flip(x, y)
          wrong ^= checks
        }
      }
    }
  }

  page
}

fn failure(exit_code: u8, message: Str) -> CommandResult {
  CommandResult { exit_code, stderr: "tonelabel: {message}\n" }
}

test "reading needs only the sums" with scenarios {
  page = labeled_by_hand(Label { page: 12, revision: 3 })
  with_tool(() => {
    write_file("a", page.file())
    expect run_command("read a") == CommandResult { stdout: "a: page 12, revision 3\n" }

    write_file("b", concat(["P4 #{"long ".repeat(500)}\n21 700\n", page.rows(), "\n"]))
    expect run_command("read b") == CommandResult { stdout: "b: page 12, revision 3\n" }
  })
}

test "a blank, black or altered page has no label" with scenarios {
  var altered = labeled_by_hand(Label { page: 12, revision: 3 })
  altered.flip(20, 600)
  with_tool(() => {
    for page in [Drawing(9, 9, (_, _) => false), Drawing(9, 9, (_, _) => true), altered] {
      write_file("a", page.file())
      expect run_command("read a") == failure(1, "a: no label, or the picture has been altered")
    }
  })
}

test "a bad file is reported, and the rest are still read" with scenarios {
  with_tool(() => {
    write_file("a", labeled_by_hand(Label { page: 0, revision: 65_535 }).file())
    expect run_command("read x a") == CommandResult {
      ..failure(2, "x: no such file or folder"),
      stdout: "a: page 0, revision 65535\n",
    }
  })
}

test "a file that isn't a whole page is refused" with scenarios {
  with_tool(() => {
    write_file("empty", "")
    expect run_command("read empty") == failure(2, "empty: it isn't a raw PBM (P4) file")
    for text in ["P4 8", "P4 8 2\nx", "P4 2147483647 2147483647\nx"] {
      write_file("a", text)
      expect run_command("read a") == failure(2, "a: the file ends before the picture does")
    }
  })
}
