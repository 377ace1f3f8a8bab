// These tests run `read`. The other commands' are in labeling.tests and turns.tests for `write`,
// price_map.tests for `prices`, and chapter.tests and shelf.tests for `restore`.
import server/scenarios { CommandResult, run_command, write_file }
import ./drawing { Drawing, labeled_by_hand }
import ./machine { failure, with_tool }
import ./samples { p7_r1, p12_r3, with_header }

test "reading needs only the sums" with scenarios {
  page = labeled_by_hand(Label { page: 12, revision: 3 })
  with_tool(() => {
    write_file("a", page.file())
    expect run_command("read a") == CommandResult { stdout: "a: page 12, revision 3\n" }

    write_file("b", concat(["P4 #{"long ".repeat(500)}\n21 700\n", page.rows(), "\n"]))
    expect run_command("read b") == CommandResult { stdout: "b: page 12, revision 3\n" }
  })
}

test "a size with leading zeros is read, wherever a comment puts it" with scenarios {
  page = labeled_by_hand(Label { page: 12, revision: 3 })
  with_tool(() => {
    // The first read of a header stops after 256 bytes.
    for length in 240..256 {
      write_file("a", concat(["P4\n#{"c".repeat(length)}\n0021 0700\n", page.rows()]))
      expect run_command("read a") == CommandResult { stdout: "a: page 12, revision 3\n" }
    }
  })
}

test "a page whose header lines end in a carriage return alone is read" with scenarios {
  with_tool(() => {
    write_file("old.pbm", with_header(p12_r3, "P4\r# inked\r32 24\r"))
    expect run_command("read old.pbm") == CommandResult { stdout: "old.pbm: page 12, revision 3\n" }
  })
}

test "a blank, black or altered page has no label" with scenarios {
  var altered = labeled_by_hand(Label { page: 12, revision: 3 })
  altered.flip(20, 600)
  with_tool(() => {
    for page in [Drawing(9, 9, (_, _) => false), Drawing(9, 9, (_, _) => true), altered] {
      write_file("a", page.file())
      expect run_command("read a") == failure(1, "a: no label, or the picture has been altered")
    }
  })
}

test "a bad file is reported, and the rest are still read" with scenarios {
  with_tool(() => {
    write_file("a", labeled_by_hand(Label { page: 0, revision: 65_535 }).file())
    expect run_command("read x a") == CommandResult {
      ..failure(2, "x: no such file or folder"),
      stdout: "a: page 0, revision 65535\n",
    }
  })
}

test "a plain PBM is reported, and the pages around it are still read" with scenarios {
  with_tool([("a", p12_r3), ("plain.pbm", "P1\n2 1\n0 1\n"), ("b", p7_r1)], () => {
    expect run_command("read a plain.pbm b") == CommandResult {
      ..failure(2, "plain.pbm: it's a plain PBM (P1) file, so save it as a raw one (P4)"),
      stdout: "a: page 12, revision 3\nb: page 7, revision 1\n",
    }
  })
}

test "a file that isn't a whole page is refused" with scenarios {
  with_tool(() => {
    write_file("empty", "")
    expect run_command("read empty") == failure(2, "empty: it isn't a raw PBM (P4) file")
    for text in ["P4 8", "P4 8 2\nx", "P4 2147483647 2147483647\nx"] {
      write_file("a", text)
      expect run_command("read a") == failure(2, "a: the file ends before the picture does")
    }
  })
}

test "reading exits with the highest code, in whatever order the files come" with scenarios {
  with_tool(() => {
    write_file("labeled", labeled_by_hand(Label { page: 1, revision: 1 }).file())
    write_file("blank", Drawing(9, 9, (_, _) => false).file())
    expect run_command("read blank labeled").exit_code == 1
    expect run_command("read blank missing").exit_code == 2
    expect run_command("read missing blank").exit_code == 2
  })
}
