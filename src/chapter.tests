// These tests run `restore`, by the real main, on a simulated machine. The folder is always ch.
import file_details
import server/scenarios { CommandResult, run_command, write_file }
import ./main as tool

type Files = Map<Text, List<u8>>

// A page of 32 by 24 from the ticket. Its rows end in a run of "@".
fn page(first_rows: Str, header: Str = "P4\n32 24\n") -> List<u8> {
  concat([header, first_rows.pad_end(96, '@')])
}

const p1_r1 = page("BGLMH@AJFLHB@JB@HD@@@H")
const p1_r9 = page("FFOHBKCDDLOJEFBAH@@@@H")
const p1_r10 = page("BALANGCFNHMJHJEA@@@@@H")
const p2_r1 = page("ADLAADCHFCMJLBG@HD")
const p3_r1 = page("FAK@OBC@OAGHDFBA@D@@@H@@@H")
const p5_r4 = page("GHBI@BHLMHMJLBA@HD")
const unlabeled = page("")

fn with_folder(files: [(Str, [u8])], scene: fn()) {
  scenarios.run(tool.main, autostart: false, () => {
    scenarios.main_host().run_function(() => {
      io.make_folders("ch")
      for (name, bytes) in files { io.save("ch/{name}", bytes) }
    })

    scene()
  })
}

// Returns the regular files that are directly in the folder.
fn files() -> Files {
  scenarios.main_host().run_function(() => {
    regular = io.list("ch").filter(entry => entry.stat.kind is :file)
    Map.of(regular, entry => (entry.name, io.read("ch/{entry.name}")))
  })
}

fn expect_files(expected: [(Str, [u8])]) {
  expect files() == Map.of(expected, ((name, bytes)) => (Text(name), copy bytes))
}

fn lines(texts: [Str]) -> Text { texts.map(text => "{text}\n").join("") }

// Runs it, after a dry run that has to say the same and change nothing.
fn restore(arguments: Str = "ch") -> CommandResult {
  before = files()
  foreseen = run_command("restore {arguments} --dry-run")
  expect files() == before
  expect run_command("restore {arguments}") == foreseen
  foreseen
}

test "the newest revisions become the finals, and all else is passed over" with scenarios {
  notes = "P4 needs more tone\n"
  with_folder(
    [
      ("final2.pbm", p1_r10),
      ("FINAL.PBM", p1_r9),
      ("new.pbm", p2_r1),
      ("notes.txt", notes),
      ("._new.pbm", "junk"),
    ],
    () => {
      write_file("ch/old/x.pbm", page("EFOMIKAN@CBFIN@@LD@@@@@@@H"))
      pages = lines(["page 1: revision 10", "page 2: revision 1"])
      renames =
        lines(["FINAL.PBM -> p001-r9-1.pbm", "final2.pbm -> p001.pbm", "new.pbm -> p002.pbm"])
      expect restore() == CommandResult { stdout: renames + pages }
      expect restore() == CommandResult { stdout: pages }
      expect_files([
        ("p001.pbm", p1_r10),
        ("p001-r9-1.pbm", p1_r9),
        ("p002.pbm", p2_r1),
        ("notes.txt", notes),
        ("._new.pbm", "junk"),
      ])
    },
  )
}

test "names that are in a ring or are swapped are put right" with scenarios {
  with_folder(
    [
      ("p001.pbm", p2_r1),
      ("p002.pbm", p3_r1),
      ("p003.pbm", p1_r1),
      ("p007.pbm", page("BDDMIFBHDAJB@JBAH")),
      ("p007-r1-1.pbm", page("FCGDEJBJNEHBMFEA")),
    ],
    () => {
      expect restore("ch --pages 8") == CommandResult {
        exit_code: 1,
        stdout: lines([
          "p001.pbm -> p002.pbm",
          "p002.pbm -> p003.pbm",
          "p003.pbm -> p001.pbm",
          "p007-r1-1.pbm -> p007.pbm",
          "p007.pbm -> p007-r1-1.pbm",
          "page 1: revision 1",
          "page 2: revision 1",
          "page 3: revision 1",
          "pages 4 to 6: missing",
          "page 7: revision 2",
          "page 8: missing",
        ]),
      }

      expect files().size == 5
      expect run_command("read ch/p001.pbm ch/p002.pbm ch/p003.pbm ch/p007.pbm ch/p007-r1-1.pbm")
        == CommandResult {
          stdout: lines([
            "ch/p001.pbm: page 1, revision 1",
            "ch/p002.pbm: page 2, revision 1",
            "ch/p003.pbm: page 3, revision 1",
            "ch/p007.pbm: page 7, revision 2",
            "ch/p007-r1-1.pbm: page 7, revision 1",
          ]),
        }
    },
  )
}

test "a page whose newest copies differ has no final" with scenarios {
  p13_r2 = page("FAC@LB@JLBONAJGADD@@@@@@@H")
  with_folder(
    [
      ("a.pbm", concat([page("DLFDDMJJCDBBDFF@@@@@@H", "P4\n# saved again\n32 24\n"), "tail"])),
      ("p012.pbm", page("DLFDDMJJCDBBDFF@@@@@@H")),
      ("b.pbm", p13_r2),
      ("p013.pbm", page("FAAALC@BLBONIJGADD@@@@@@@H".pad_end(92, '@') + "`")),
      ("p013-r2-2.pbm", p13_r2),
    ],
    () => {
      expect restore() == CommandResult {
        exit_code: 1,
        stdout: lines([
          "a.pbm -> p012-r3-1.pbm",
          "b.pbm -> p013-r2-1.pbm",
          "p013.pbm -> p013-r2-3.pbm",
          "page 12: revision 3",
          "page 13: revision 2, but its copies differ",
        ]),
      }
    },
  )
}

test "a page that lost its label keeps its name, and so does a folder" with scenarios {
  with_folder([("p005.pbm", concat([p5_r4[..p5_r4.size - 1], "A"])), ("backup.pbm", p5_r4)], () => {
    write_file("ch/p005-r4-1.pbm/readme.txt", "a folder\n")
    expect restore() == CommandResult {
      exit_code: 1,
      stdout: "backup.pbm -> p005-r4-2.pbm\npage 5: revision 4, but p005.pbm is in the way\n",
      stderr: "tonelabel: ch/p005.pbm: no label, or the picture has been altered\n",
    }
  })
}

test "a damaged file is reported, and the rest are still renamed" with scenarios {
  with_folder(
    [
      ("cover.pbm", page("@JII@OKJIJENEFCAL@@@@@@@@H")),
      ("cut.pbm", p1_r1[..p1_r1.size - 1]),
      ("last.pbm", page("LLJCB@ALIAFFDNCADDA")),
    ],
    () => {
      expect restore("ch --pages 2") == CommandResult {
        exit_code: 2,
        stdout: lines([
          "cover.pbm -> p000.pbm",
          "last.pbm -> p1000.pbm",
          "page 0: revision 0",
          "pages 1 to 999: missing",
          "page 1000: revision 65535",
        ]),
        stderr: "tonelabel: ch/cut.pbm: the file ends before the picture does\n",
      }
    },
  )
}

test "a file that's unlabeled or unreadable gets read's message and code" with scenarios {
  (bytes, mode, code) = each((unlabeled, 0o600, 1), (p2_r1, 0o200, 2))
  with_folder([("p001.pbm", p1_r1), ("odd one.pbm", bytes)], () => {
    scenarios.main_host().run_function(() => file_details.chmod("ch/odd one.pbm", mode))
    stderr = run_command("read 'ch/odd one.pbm'").stderr
    expect run_command("restore ch")
      == CommandResult { exit_code: code, stdout: "page 1: revision 1\n", stderr }
  })
}

test "a link is passed over, but its name is taken" with scenarios {
  target: Path = each("a.pbm", "nothing")
  with_folder([("a.pbm", p1_r1)], () => {
    scenarios.main_host().run_function(() => file_details.make_symlink(target, "ch/p001.pbm"))
    expect restore() == CommandResult {
      exit_code: 1,
      stdout: "a.pbm -> p001-r1-1.pbm\npage 1: revision 1, but p001.pbm is in the way\n",
    }
  })
}

test "a folder with no labeled file says so" with scenarios {
  stderr = "tonelabel: ch: no labeled pages\n"
  with_folder([("a.pgm", p1_r1), (".pbm", p1_r1)], () => {
    expect restore() == CommandResult { exit_code: 1, stderr }
    expect restore("ch --pages 3")
      == CommandResult { exit_code: 1, stdout: "pages 1 to 3: missing\n", stderr }

    write_file("ch/a.pbm", "")
    expect restore() == CommandResult {
      exit_code: 2,
      stderr: "tonelabel: ch/a.pbm: it isn't a raw PBM (P4) file\n{stderr}",
    }
  })
}

test "a wrong option or a folder that can't be listed is refused" with scenarios {
  with_folder([("a.pbm", p1_r1)], () => {
    for arguments in ["", "ch ch", "ch --pages 0", "ch --pages 65536", "ch --pages x"] {
      expect run_command("restore {arguments}") is CommandResult { exit_code: 2, stdout: "", .. }
    }

    expect restore("x")
      == CommandResult { exit_code: 2, stderr: "tonelabel: x: no such file or folder\n" }
    expect restore("ch/a.pbm") is CommandResult { exit_code: 2, stdout: "", .. }
    expect_files([("a.pbm", p1_r1)])
  })
}
