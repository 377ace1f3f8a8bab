// These tests run `restore`, by the real main, on a simulated machine. The folder is always ch.
import file_details
import random
import sim
import server/scenarios { CommandResult, run_command, write_file }
import ./folders { Files, expect_files, files, has_shelf, lines, restore, with_folder }
import ./machine {
  as_another_program, at_each_pause, cut_power, failure, make_link, run_paused, set_mode,
}
import ./samples {
  p0_r0, p1_r0, p1_r1, p1_r9, p1_r10, p2_r0, p2_r1, p2_r1_again, p2_r2, p2_r3, p2_r3_redrawn, p2_r4,
  p2_r5, p3_r1, p3_r2, p5_r1, p5_r2, p5_r4, p6_r1, p6_r2, p7_r1, p7_r2, p12_r3, p13_r2,
  p13_r2_redrawn, p1000_r65535, unlabeled, with_header, with_speck,
}

test "the newest revisions become the finals, and all else is passed over" with scenarios {
  notes = "P4 needs more tone\n"
  with_folder(
    [
      ("final2.pbm", p1_r10),
      ("FINAL.PBM", p1_r9),
      ("new.pbm", p2_r1),
      ("notes.txt", notes),
      ("._new.pbm", "junk"),
    ],
    () => {
      write_file("ch/old/x.pbm", p2_r5)
      pages = lines(["page 1: revision 10", "page 2: revision 1"])
      renames =
        lines(["FINAL.PBM -> p001-r9-1.pbm", "final2.pbm -> p001.pbm", "new.pbm -> p002.pbm"])
      expect restore() == CommandResult { stdout: renames + pages }
      expect restore() == CommandResult { stdout: pages }
      expect_files([
        ("p001.pbm", p1_r10),
        ("p001-r9-1.pbm", p1_r9),
        ("p002.pbm", p2_r1),
        ("notes.txt", notes),
        ("._new.pbm", "junk"),
      ])
    },
  )
}

test "names that are in a ring or are swapped are put right" with scenarios {
  with_folder(
    [
      ("p001.pbm", p2_r1),
      ("p002.pbm", p3_r1),
      ("p003.pbm", p1_r1),
      ("p007.pbm", p7_r1),
      ("p007-r1-1.pbm", p7_r2),
    ],
    () => {
      expect restore("ch --pages 8") == CommandResult {
        exit_code: 1,
        stdout: lines([
          "p001.pbm -> p002.pbm",
          "p002.pbm -> p003.pbm",
          "p003.pbm -> p001.pbm",
          "p007-r1-1.pbm -> p007.pbm",
          "p007.pbm -> p007-r1-1.pbm",
          "page 1: revision 1",
          "page 2: revision 1",
          "page 3: revision 1",
          "pages 4 to 6: missing",
          "page 7: revision 2",
          "page 8: missing",
        ]),
      }

      expect files().size == 5
      expect run_command("read ch/p001.pbm ch/p002.pbm ch/p003.pbm ch/p007.pbm ch/p007-r1-1.pbm")
        == CommandResult {
          stdout: lines([
            "ch/p001.pbm: page 1, revision 1",
            "ch/p002.pbm: page 2, revision 1",
            "ch/p003.pbm: page 3, revision 1",
            "ch/p007.pbm: page 7, revision 2",
            "ch/p007-r1-1.pbm: page 7, revision 1",
          ]),
        }
    },
  )
}

test "a page whose newest copies differ has no final" with scenarios {
  with_folder(
    [
      ("a.pbm", concat([with_header(p12_r3, "P4\n# saved again\n32 24\n"), "tail"])),
      ("p012.pbm", p12_r3),
      ("b.pbm", p13_r2),
      ("p013.pbm", p13_r2_redrawn),
      ("p013-r2-2.pbm", p13_r2),
    ],
    () => {
      expect restore() == CommandResult {
        exit_code: 1,
        stdout: lines([
          "a.pbm -> p012-r3-1.pbm",
          "b.pbm -> p013-r2-1.pbm",
          "p013.pbm -> p013-r2-3.pbm",
          "page 12: revision 3",
          "page 13: revision 2, but its copies differ",
        ]),
      }
    },
  )
}

test "a page that lost its label keeps its name, and so does a folder" with scenarios {
  with_folder([("p005.pbm", with_speck(p5_r4)), ("backup.pbm", p5_r4)], () => {
    write_file("ch/p005-r4-1.pbm/readme.txt", "a folder\n")
    expect restore() == CommandResult {
      exit_code: 1,
      stdout: "backup.pbm -> p005-r4-2.pbm\npage 5: revision 4, but p005.pbm is in the way\n",
      stderr: "tonelabel: ch/p005.pbm: no label, or the picture has been altered\n",
    }
  })
}

test "a damaged file is reported, and the rest are still renamed" with scenarios {
  with_folder(
    [("cover.pbm", p0_r0), ("cut.pbm", p1_r1[..p1_r1.size - 1]), ("last.pbm", p1000_r65535)],
    () => {
      expect restore("ch --pages 2") == CommandResult {
        exit_code: 2,
        stdout: lines([
          "cover.pbm -> p000.pbm",
          "last.pbm -> p1000.pbm",
          "page 0: revision 0",
          "pages 1 to 999: missing",
          "page 1000: revision 65535",
        ]),
        stderr: "tonelabel: ch/cut.pbm: the file ends before the picture does\n",
      }
    },
  )
}

test "a file that's unlabeled or unreadable gets read's message and code" with scenarios {
  (bytes, mode, code) = each((unlabeled, 0o600, 1), (p2_r1, 0o200, 2))
  with_folder([("p001.pbm", p1_r1), ("odd one.pbm", bytes)], () => {
    set_mode("ch/odd one.pbm", mode)
    stderr = run_command("read 'ch/odd one.pbm'").stderr
    expect run_command("restore ch")
      == CommandResult { exit_code: code, stdout: "page 1: revision 1\n", stderr }
  })
}

test "a slash after the folder isn't doubled in a message" with scenarios {
  with_folder([("a.pbm", p1_r1), ("b.pbm", unlabeled)], () => {
    expect restore("ch/") == CommandResult {
      exit_code: 1,
      stdout: "a.pbm -> p001.pbm\npage 1: revision 1\n",
      stderr: run_command("read ch/b.pbm").stderr,
    }
  })
}

test "a folder that can't be read or entered is refused" with scenarios {
  mode = each(0o300, 0o600)
  with_folder([("A.pbm", p1_r1)], () => {
    set_mode("ch", mode)
    expect run_command("restore ch") == failure(2, "ch: access is denied")
  })
}

test "a link is passed over, but its name is taken" with scenarios {
  target: Path = each("a.pbm", "nothing")
  with_folder([("a.pbm", p1_r1)], () => {
    make_link(target, "ch/p001.pbm")
    expect restore() == CommandResult {
      exit_code: 1,
      stdout: "a.pbm -> p001-r1-1.pbm\npage 1: revision 1, but p001.pbm is in the way\n",
    }
  })
}

test "a name in capitals takes up the small one, just on a disk that ignores capitals"
    with scenarios {
  ignores_case = each(false, true)
  with_folder(
    [
      ("P001.PBM", p1_r1),
      ("P002.pbm", p3_r1),
      ("a.pbm", p2_r1),
      ("b.pbm", p5_r4),
      ("p005.PBM", unlabeled),
    ],
    () => {
      scenarios.main_host().edit_disk(disk => { disk.ignores_case = ignores_case })
      expect restore().stdout == lines([
        "P001.PBM -> p001.pbm",
        "P002.pbm -> p003.pbm",
        "a.pbm -> p002.pbm",
        if ignores_case { "b.pbm -> p005-r4-1.pbm" } else { "b.pbm -> p005.pbm" },
        "page 1: revision 1",
        "page 2: revision 1",
        "page 3: revision 1",
        "page 4: missing",
        if ignores_case {
          "page 5: revision 4, but p005.pbm is in the way"
        } else {
          "page 5: revision 4"
        },
      ])

      expect files().size == 5 and files()["p001.pbm"] == p1_r1 and files()["p002.pbm"] == p2_r1
      expect not restore().stdout.contains("->")
    },
  )
}

test "a folder with no labeled file says so" with scenarios {
  stderr = "tonelabel: ch: no labeled pages\n"
  with_folder([("a.pgm", p1_r1), (".pbm", p1_r1)], () => {
    expect restore() == CommandResult { exit_code: 1, stderr }
    expect restore("ch --pages 3")
      == CommandResult { exit_code: 1, stdout: "pages 1 to 3: missing\n", stderr }

    write_file("ch/a.pbm", "")
    expect restore() == CommandResult {
      exit_code: 2,
      stderr: "tonelabel: ch/a.pbm: it isn't a raw PBM (P4) file\n{stderr}",
    }
  })
}

test "a wrong option or a folder that can't be listed is refused" with scenarios {
  with_folder([("a.pbm", p1_r1)], () => {
    for arguments in ["", "ch ch", "ch --pages 0", "ch --pages 65536", "ch --pages x"] {
      expect run_command("restore {arguments}") is CommandResult { exit_code: 2, stdout: "", .. }
    }

    expect restore("x") == failure(2, "x: no such file or folder")
    expect restore("ch/a.pbm") is CommandResult { exit_code: 2, stdout: "", .. }
    expect_files([("a.pbm", p1_r1)])
  })
}

test "--shelve moves every spare, and a dry run doesn't even make the shelf" with scenarios {
  saved_again = concat([with_header(p2_r1, "P4\n# saved again\n32 24\n"), "tail"])
  with_folder(
    [
      ("FINAL.PBM", p1_r9),
      ("final2.pbm", p1_r10),
      ("new.pbm", p2_r1),
      ("p001.pbm", p2_r0),
      ("p002-r1-7.pbm", saved_again),
    ],
    () => {
      pages = lines(["page 1: revision 10", "page 2: revision 1"])
      renames = lines([
        "FINAL.PBM -> spares/p001-r9-1.pbm",
        "final2.pbm -> p001.pbm",
        "new.pbm -> p002.pbm",
        "p001.pbm -> spares/p002-r0-1.pbm",
        "p002-r1-7.pbm -> spares/p002-r1-1.pbm",
      ])

      expect restore("ch --shelve") == CommandResult { stdout: renames + pages }
      expect restore("ch --shelve") == CommandResult { stdout: pages }
      expect_files([
        ("p001.pbm", p1_r10),
        ("p002.pbm", p2_r1),
        ("spares/p001-r9-1.pbm", p1_r9),
        ("spares/p002-r0-1.pbm", p2_r0),
        ("spares/p002-r1-1.pbm", saved_again),
      ])
    },
  )
}

test "what's on the shelf stays there, and so does an unlabeled file in the folder" with scenarios {
  altered = with_speck(p3_r1)
  with_folder(
    [("a.pbm", p3_r1), ("fix.pbm", p3_r2), ("p003.pbm", p3_r1), ("sketch.pbm", altered)],
    () => {
      write_file("ch/spares/p003-r1-1.pbm", p3_r1)
      write_file("ch/spares/p003-r1-3.pbm", p3_r1)
      expect restore("ch --shelve --pages 4") == CommandResult {
        exit_code: 1,
        stdout: lines([
          "a.pbm -> spares/p003-r1-2.pbm",
          "fix.pbm -> p003.pbm",
          "p003.pbm -> spares/p003-r1-4.pbm",
          "pages 1 to 2: missing",
          "page 3: revision 2",
          "page 4: missing",
        ]),
        stderr: "tonelabel: ch/sketch.pbm: no label, or the picture has been altered\n",
      }

      expect_files([
        ("p003.pbm", p3_r2),
        ("sketch.pbm", altered),
        ("spares/p003-r1-1.pbm", p3_r1),
        ("spares/p003-r1-2.pbm", p3_r1),
        ("spares/p003-r1-3.pbm", p3_r1),
        ("spares/p003-r1-4.pbm", p3_r1),
      ])
    },
  )
}

test "the shelf isn't read, and anything there takes up its name" with scenarios {
  ignores_case = each(false, true)
  with_folder([("a.pbm", p5_r1), ("b.pbm", p5_r2), ("p005-r1-4.pbm", "damaged")], () => {
    write_file("ch/spares/p005-r1-1.pbm/readme.txt", "a folder\n")
    make_link("nothing", "ch/spares/p005-r1-2.pbm")
    write_file("ch/spares/P005-R1-3.PBM", "damaged")
    write_file("ch/spares/p005.pbm", p5_r4)
    scenarios.main_host().edit_disk(disk => { disk.ignores_case = ignores_case })
    expect restore("ch --shelve") == CommandResult {
      exit_code: 2,
      stdout: lines([
        "a.pbm -> spares/p005-r1-{if ignores_case { 4 } else { 3 }}.pbm",
        "b.pbm -> p005.pbm",
        "page 5: revision 2",
      ]),
      stderr: "tonelabel: ch/p005-r1-4.pbm: it isn't a raw PBM (P4) file\n",
    }
  })
}

test "the shelf isn't made until a spare needs it" with scenarios {
  with_folder([("a.pbm", p5_r1)], () => {
    expect restore("ch --shelve").stdout == "a.pbm -> p005.pbm\npage 5: revision 1\n"
    expect not has_shelf()

    write_file("ch/b.pbm", p5_r2)
    expect restore("ch").exit_code == 0 and not has_shelf()
    expect restore("ch --shelve").stdout
      == "p005-r1-1.pbm -> spares/p005-r1-1.pbm\npage 5: revision 2\n"
  })
}

test "a shelf that isn't a folder is refused, but only with --shelve" with scenarios {
  link: Path? = each(none, "old", "a.pbm", "nothing", ".", "..")
  with_folder([("a.pbm", p5_r1), ("b.pbm", p5_r2)], () => {
    as_another_program(() => io.make_folders("ch/old"))
    match link {
      some(target) => make_link(target, "ch/spares")
      none => write_file("ch/spares", "to do\n")
    }

    refusal = failure(2, "ch/spares: it isn't a folder")
    before = files()
    expect restore("ch --shelve") == refusal and restore("ch/ --shelve") == refusal
    expect files() == before
    expect restore("ch")
      == CommandResult { stdout: "a.pbm -> p005-r1-1.pbm\nb.pbm -> p005.pbm\npage 5: revision 2\n" }

    // That holds even if nothing would go there.
    as_another_program(() => io.remove("ch/p005-r1-1.pbm"))
    expect restore("ch --shelve") == refusal
  })
}

test "a shelf that can't be listed is refused, but only with --shelve" with scenarios {
  mode = each(0o000, 0o300)
  with_folder([("a.pbm", p5_r1)], () => {
    as_another_program(() => io.make_folders("ch/spares"))
    set_mode("ch/spares", mode)
    expect run_command("restore ch --shelve") == failure(2, "ch/spares: access is denied")
    expect run_command("restore ch")
      == CommandResult { stdout: "a.pbm -> p005.pbm\npage 5: revision 1\n" }
  })
}

test "the help describes --shelve" with scenarios {
  with_folder([], () => {
    expect run_command("restore --help").stdout
      .contains("--shelve   move the spares into FOLDER/spares")
  })
}

// Two pages have each other's names, and one of them has a copy that comes after it.
const tangle: Files =
  Map.of_pairs([("p001.pbm", p2_r1), ("p002.pbm", p1_r1), ("z.pbm", p2_r1_again)])

const untangled: Files =
  Map.of_pairs([("p001.pbm", p1_r1), ("p002.pbm", p2_r1), ("p002-r1-1.pbm", p2_r1_again)])

fn with_tangle(scene: fn()) {
  with_folder(tangle.map((name, bytes) => (name[..], bytes[..])), scene)
}

fn expect_reported_renames(report: Str) {
  for line in report.lines() {
    (from, some(to)) = line.cut_text(" -> ") else continue
    expect files().get(to) == tangle[from]
  }
}

test "whatever fails, no page is lost, what's reported lasts, and another run finishes the job"
    with scenarios {
  set_time_limit(120s)
  with_tangle(() => {
    first = simulate(() => run_command("restore ch"))
    cut_power(Sim.below(4))
    expect files().values().sorted() == tangle.values().sorted()
    expect_reported_renames(first.stdout)
    if first.exit_code == 0 { expect files() == untangled }

    // A run that can't read a file goes on without it, which changes what page 2's copies get.
    var expected = copy untangled
    if files().get("p002.pbm") == p2_r1_again {
      expect first.stderr.starts_with("tonelabel: ch/p001.pbm: ")
      (expected["p002.pbm"], expected["p002-r1-1.pbm"]) = (p2_r1_again, p2_r1)
    } else if files().has("p002-r1-2.pbm") {
      expect first.stderr.starts_with("tonelabel: ch/p002.pbm: ")
      expected.swap_remove("p002-r1-1.pbm")
      expected["p002-r1-2.pbm"] = p2_r1_again
    }

    expect run_command("restore ch").exit_code == 0
    cut_power(0)
    expect files() == expected
  })
}

test "a run that follows a kill at any point finishes the job, and that lasts" with scenarios {
  set_time_limit(120s)
  seed = each(0..4)
  at_each_pause((edit pause) => with_tangle(() => {
    _ = pause.run("restore ch", sim.kill)

    // The killed run's last rename may not be on the disk, and this run builds on it.
    expect run_command("restore ch").exit_code == 0
    cut_power(seed)
    expect files() == untangled
  }))
}

test "a power cut loses no page, even if a killed run freed a name and never synced that"
    with scenarios {
  with_tangle(() => {
    as_another_program(() => {
      io.rename_new("ch/p001.pbm", "ch/p001.pbm.moving-1.pbm", durable: false)
    })

    _ = simulate(only: [:power_loss], () => run_command("restore ch"))
    expect files().values().sorted() == tangle.values().sorted()
  })
}

test "a failed rename stops the run, and just those before it are reported" with scenarios {
  with_folder([("a.pbm", p1_r1), ("b.pbm", p2_r1), ("c.pbm", p3_r1)], () => {
    scenarios.main_host().edit_disk(disk => { disk.denied = ["ch/p002.pbm"] })
    expect run_command("restore ch") == CommandResult {
      exit_code: 2,
      stdout: "a.pbm -> p001.pbm\n",
      stderr: "tonelabel: ch/b.pbm: access is denied\n",
    }

    expect_files([("p001.pbm", p1_r1), ("b.pbm", p2_r1), ("c.pbm", p3_r1)])
  })
}

test "it works on a disk that can't sync a folder, or can't refuse to replace a file"
    with scenarios {
  with_tangle(() => {
    can_sync_folders = each(false, true)
    scenarios.main_host().edit_disk(disk => {
      (disk.can_sync_folders, disk.supports_new_renames) = (can_sync_folders, not can_sync_folders)
    })

    expect restore().exit_code == 0
    expect files() == untangled
  })
}

test "two runs at once act as if one ran after the other" with scenarios {
  (first, second) = each(
    ("", ""),
    ("", "--dry-run"),
    ("--dry-run", ""),
    ("--shelve", "--shelve"),
    ("--shelve", ""),
    ("--shelve", "--shelve --dry-run"),
  )

  with_tangle(() => scenarios.check_concurrent("restore ch {first}", "restore ch {second}"))
}

// Has another program save a file before each of a run's file operations in turn, and passes on the
// run's result and the files as they were just after the save.
fn save_during_restore(name: Str, bytes: [u8], options: Str = "", check: fn(CommandResult, Files)) {
  at_each_pause((edit pause) => with_tangle(() => {
    (restored, saved) = pause.run("restore ch {options}", _ => {
      as_another_program(() => {
        if naming.is_on_shelf(name) { io.make_folders("ch/spares") }
        io.Folder.open_to_edit("ch").save(name, bytes)
      })

      files()
    })

    if saved is some(after_save) { check(restored, after_save) }
  }))
}

test "another program's save is never replaced, under any name that the run uses" with scenarios {
  set_time_limit(120s)
  name = each("p001.pbm", "p002.pbm", "p002-r1-1.pbm", "p001.pbm.moving-1.pbm", "z.pbm")
  save_during_restore(name, each(unlabeled, p3_r1), (_, after_save) => {
    expect files().values().sorted() == after_save.values().sorted()
  })
}

test "a page that's saved after it was read stops the run, unless its rename is under way"
    with scenarios {
  var outcomes = List<Text>()
  save_during_restore("z.pbm", p3_r1, (restored, _) => {
    name = files().filter((_, bytes) => bytes == p3_r1).keys()[0]
    if restored.exit_code != 0 {
      expect restored.stderr == "tonelabel: ch/z.pbm: it has changed since it was read\n"
    }

    outcomes.push("{name}, exit {restored.exit_code}")
  })

  outcomes.dedup()
  expect outcomes == ["p003.pbm, exit 0", "z.pbm, exit 2", "p002-r1-1.pbm, exit 0", "z.pbm, exit 0"]
}

// The same tangle, where an earlier batch may have left a spare.
fn with_tangle_to_shelve(has_earlier_spare: Bool, scene: fn(Files)) {
  var shelved: Files = Map.of_pairs([("p001.pbm", p1_r1), ("p002.pbm", p2_r1)])
  if has_earlier_spare { shelved["spares/p002-r1-1.pbm"] = unlabeled }
  shelved["spares/p002-r1-{if has_earlier_spare { 2 } else { 1 }}.pbm"] = p2_r1_again
  with_tangle(() => {
    if has_earlier_spare {
      as_another_program(() => {
        io.make_folders("ch/spares")
        io.save("ch/spares/p002-r1-1.pbm", unlabeled)
      })
    }

    scene(shelved)
  })
}

test "a --shelve that follows a kill at any point finishes the job, and that lasts" with scenarios {
  set_time_limit(120s)
  has_earlier_spare = each(false, true)
  seed = each(0..4)
  at_each_pause((edit pause) => with_tangle_to_shelve(has_earlier_spare, shelved => {
    _ = pause.run("restore ch --shelve", sim.kill)
    expect run_command("restore ch --shelve").exit_code == 0
    cut_power(seed)
    expect files() == shelved
  }))
}

test "a power cut loses no page, even if a killed run shelved it and never synced that"
    with scenarios {
  options = each("--shelve", "")
  with_tangle(() => {
    as_another_program(() => {
      io.make_folders("ch/spares")
      io.rename_new("ch/z.pbm", "ch/spares/p002-r1-1.pbm", durable: false)
    })

    expect run_command("restore ch {options}").exit_code == 0
    cut_power(each(0..8))
    expect files().values().sorted() == tangle.values().sorted()
  })
}

test "a page with no final stays off the shelf while a file can't be read" with scenarios {
  with_folder([("a.pbm", p5_r1), ("b.pbm", p5_r2), ("c.pbm", p1_r1), ("p001.pbm", p2_r1)], () => {
    set_mode("ch/p001.pbm", 0o200)
    expected = CommandResult {
      exit_code: 2,
      stdout: lines([
        "a.pbm -> spares/p005-r1-1.pbm",
        "b.pbm -> p005.pbm",
        "c.pbm -> p001-r1-1.pbm",
        "page 1: revision 1, but p001.pbm is in the way",
        "pages 2 to 4: missing",
        "page 5: revision 2",
      ]),
      stderr: "tonelabel: ch/p001.pbm: access is denied\n",
    }

    expect run_command("restore ch --shelve --dry-run") == expected
    expect run_command("restore ch --shelve") == expected

    set_mode("ch/p001.pbm", 0o600)
    expect restore("ch --shelve").stderr == ""
    expect_files([
      ("p001.pbm", p1_r1),
      ("p002.pbm", p2_r1),
      ("p005.pbm", p5_r2),
      ("spares/p005-r1-1.pbm", p5_r1),
    ])
  })
}

test "a page whose name an unlabeled or damaged file has stays off the shelf" with scenarios {
  (bytes, code) = each((unlabeled, 1), (p5_r4[..20], 2))
  with_folder([("a.pbm", p5_r1), ("p005.pbm", bytes)], () => {
    restored = restore("ch --shelve")
    expect restored.exit_code == code
    expect restored.stdout
      == "a.pbm -> p005-r1-1.pbm\npage 5: revision 1, but p005.pbm is in the way\n"
    expect_files([("p005.pbm", bytes), ("p005-r1-1.pbm", p5_r1)])
  })
}

test "whatever fails during --shelve, no page is lost, and what's reported lasts" with scenarios {
  set_time_limit(120s)
  (has_earlier_spare, count) = each((false, 1), (true, 2))
  with_tangle_to_shelve(has_earlier_spare, shelved => {
    first = simulate(() => run_command("restore ch --shelve"))
    cut_power(Sim.below(4))
    expect_reported_renames(first.stdout)
    if first.exit_code == 0 { expect files() == shelved }

    // A run that can't read a file goes on without it, which changes which copy is page 2's final.
    var expected = copy shelved
    if files().get("p002.pbm") == p2_r1_again {
      expect first.stderr.starts_with("tonelabel: ch/p001.pbm: ")
      (expected["p002.pbm"], expected["spares/p002-r1-{count}.pbm"]) = (p2_r1_again, p2_r1)
    }

    // A move between folders that's cut off can leave both names, and the spare is then shelved
    // twice.
    if files().has("z.pbm.moving-1.pbm") and files().has("spares/p002-r1-{count}.pbm") {
      expect not first.stdout.contains("z.pbm")
      expected["spares/p002-r1-{count + 1}.pbm"] = p2_r1_again
    }

    expect files().values().sorted() == expected.values().sorted()
    expect run_command("restore ch --shelve").exit_code == 0
    cut_power(0)
    expect files() == expected
  })
}

const dispute: [(Str, [u8])] = [("a.pbm", p13_r2), ("b.pbm", p13_r2_redrawn)]

const named_dispute: [(Str, [u8])] = [("p013-r2-1.pbm", p13_r2), ("p013-r2-2.pbm", p13_r2_redrawn)]

test "none of a page's differing copies is shelved, and no shelf is made" with scenarios {
  with_folder(dispute, () => {
    expect restore("ch --shelve") == CommandResult {
      exit_code: 1,
      stdout: lines([
        "a.pbm -> p013-r2-1.pbm",
        "b.pbm -> p013-r2-2.pbm",
        "page 13: revision 2, but its copies differ",
      ]),
    }

    expect_files(named_dispute)
    expect not has_shelf()
  })
}

test "a kill at any point never leaves a differing copy to become the final" with scenarios {
  set_time_limit(120s)
  at_each_pause((edit pause) => with_folder(dispute, () => {
    _ = pause.run("restore ch --shelve", sim.kill)
    expect run_command("restore ch --shelve").exit_code == 1
    cut_power(0)
    expect_files(named_dispute)
  }))
}

test "a name that an earlier release gave a differing copy is like any other" with scenarios {
  with_folder([("p013-r2-differs.moving-1.pbm", p13_r2)], () => {
    expect restore(each("ch", "ch --shelve"))
      == CommandResult { stdout: "p013-r2-differs.moving-1.pbm -> p013.pbm\npage 13: revision 2\n" }
  })
}

test "another program's save is never replaced by --shelve, even on the shelf" with scenarios {
  set_time_limit(120s)
  name = each("z.pbm", "spares/p002-r1-1.pbm")
  save_during_restore(name, p3_r1, "--shelve", (_, after_save) => {
    expect files().values().sorted() == after_save.values().sorted()
    if name != "z.pbm" { expect files()[name] == p3_r1 }
  })
}

test "every file of a page with no final stays in the folder, and the next run says so again"
    with scenarios {
  with_folder(
    [
      ("a.pbm", p1_r1),
      ("old.pbm", p1_r0),
      ("b.pbm", p2_r3),
      ("c.pbm", p2_r3_redrawn),
      ("p002.pbm", p2_r2),
    ],
    () => {
      pages = lines(["page 1: revision 1", "page 2: revision 3, but its copies differ"])
      renames = lines([
        "a.pbm -> p001.pbm",
        "b.pbm -> p002-r3-1.pbm",
        "c.pbm -> p002-r3-2.pbm",
        "old.pbm -> spares/p001-r0-1.pbm",
        "p002.pbm -> p002-r2-1.pbm",
      ])

      expect restore("ch --shelve") == CommandResult { exit_code: 1, stdout: renames + pages }
      expect restore("ch --shelve") == CommandResult { exit_code: 1, stdout: pages }
    },
  )
}

test "an old revision in the next batch doesn't settle a page whose copies differ" with scenarios {
  with_folder(
    [("p001.pbm", p1_r1), ("b.pbm", p2_r3), ("c.pbm", p2_r3_redrawn), ("p003.pbm", p3_r1)],
    () => {
      expect restore("ch --shelve").exit_code == 1
      write_file("ch/late.pbm", p2_r1)
      expect restore("ch --shelve") == CommandResult {
        exit_code: 1,
        stdout: lines([
          "late.pbm -> p002-r1-1.pbm",
          "page 1: revision 1",
          "page 2: revision 3, but its copies differ",
          "page 3: revision 1",
        ]),
      }
    },
  )
}

test "a newer revision outlasts an old one that's half copied into the final's name"
    with scenarios {
  with_folder([("a.pbm", p2_r5), ("p002.pbm", p2_r1[..50])], () => {
    expect restore("ch --shelve") == CommandResult {
      exit_code: 2,
      stdout: "a.pbm -> p002-r5-1.pbm\npage 2: revision 5, but p002.pbm is in the way\n",
      stderr: "tonelabel: ch/p002.pbm: the file ends before the picture does\n",
    }

    expect not has_shelf()
    write_file("ch/p002.pbm", p2_r1)
    expect restore("ch --shelve").exit_code == 0
    expect_files([("p002.pbm", p2_r5), ("spares/p002-r1-1.pbm", p2_r1)])
  })
}

test "once a page has a final, the copies that differed are shelved" with scenarios {
  with_folder(
    [("fix.pbm", p2_r4), ("p002-r3-1.pbm", p2_r3), ("p002-r3-2.pbm", p2_r3_redrawn)],
    () => {
      write_file("ch/spares/p002-r3-1.pbm", p2_r3)
      expect restore("ch --shelve") == CommandResult {
        stdout: lines([
          "fix.pbm -> p002.pbm",
          "p002-r3-1.pbm -> spares/p002-r3-2.pbm",
          "p002-r3-2.pbm -> spares/p002-r3-3.pbm",
          "page 2: revision 4",
        ]),
      }
    },
  )
}

test "a file that stays in the folder can take the name of one that's shelved" with scenarios {
  with_folder(
    [
      ("backup.pbm", p5_r4),
      ("p005-r4-1.pbm", p6_r1),
      ("p005-r4-7.pbm", p5_r4),
      ("p005.pbm", with_speck(p5_r4)),
      ("p006.pbm", p6_r2),
    ],
    () => {
      write_file("ch/spares/p005-r4-1.pbm", p5_r4)
      expect restore("ch --shelve") == CommandResult {
        exit_code: 1,
        stdout: lines([
          "backup.pbm -> p005-r4-1.pbm",
          "p005-r4-1.pbm -> spares/p006-r1-1.pbm",
          "page 5: revision 4, but p005.pbm is in the way",
          "page 6: revision 2",
        ]),
        stderr: "tonelabel: ch/p005.pbm: no label, or the picture has been altered\n",
      }
    },
  )
}

test "after a killed --shelve, a run with or without it still says that the copies differ"
    with scenarios {
  set_time_limit(120s)
  options = each("--shelve", "")
  start: List<(Str, [u8])> = [("d.pbm", p1_r9), ("p001.pbm", p1_r10)] + dispute
  at_each_pause((edit pause) => with_folder(start, () => {
    _ = pause.run("restore ch --shelve", sim.kill)
    next = run_command("restore ch {options}")
    expect next.exit_code == 1
    expect next.stdout.ends_with("page 13: revision 2, but its copies differ\n")
  }))
}

// What a run tells the user, apart from its renames, and the finals that it leaves.
fn verdict(folder: Str, run: CommandResult) -> (Int, List<Text>, List<List<u8>?>) {
  page_lines = run.stdout.lines().filter(line => not line.contains(" -> ")).map(line => Text(line))
  finals = ["p001.pbm", "p002.pbm"].map(name => scenarios.read_file_bytes("{folder}/{name}"))
  (run.exit_code, page_lines, finals)
}

// The folder `twin` gets the same batches as ch, and is never shelved.
test "in any batches, --shelve changes no final, page line or exit code, even if it's killed" (
  seed: u32,
) with scenarios {
  set_time_limit(120s)
  var rng = random.new(seed)
  names = ["a.pbm", "b.pbm", "p001.pbm", "p002.pbm", "p002-r3-1.pbm", "z.pbm"]
  pages = [p1_r1, p1_r9, p2_r1, p2_r1_again, p2_r3, p2_r3_redrawn, p2_r5, unlabeled]
  with_folder([], () => {
    as_another_program(() => io.make_folders("twin"))
    var half_copied = List<(Text, List<u8>)>()
    for _ in 0..4 {
      var batch = replace(edit half_copied, [])
      for name in names {
        is_taken =
          ["ch", "twin"].any(folder => scenarios.read_file_bytes("{folder}/{name}") != none)
        if is_taken or rng.below(3) > 0 { continue }
        bytes = pages[rng.below(pages.size)]
        is_whole = rng.below(5) > 0
        batch.push((name, if is_whole { bytes } else { bytes[..50] }))
        if not is_whole { half_copied.push((name, bytes)) }
      }

      for (name, bytes) in batch {
        for folder in ["ch", "twin"] { write_file("{folder}/{name}", bytes) }
      }

      if rng.below(3) == 0 {
        _ = run_paused(1 + rng.below(200), "restore ch --shelve", sim.kill)
      }

      options = if rng.below(4) == 0 { "" } else { "--shelve" }
      expect verdict("ch", run_command("restore ch {options}"))
        == verdict("twin", run_command("restore twin"))
    }
  })
}

test "a revision that's saved over a spare during --shelve is the next run's final" with scenarios {
  set_time_limit(120s)
  at_each_pause((edit pause) => with_folder([("a.pbm", p1_r1), ("p001.pbm", p1_r9)], () => {
    (_, saved) =
      pause.run("restore ch --shelve", _ => as_another_program(() => io.save("ch/a.pbm", p1_r10)))
    if saved is none { return }
    next = run_command("restore ch --shelve")
    expect next.exit_code == 0 and next.stdout.ends_with("page 1: revision 10\n")
    expect files()["p001.pbm"] == p1_r10
  }))
}

// A save that's `unseen` writes into the file, and keeps its size and its time.
type Save = renamed | unseen

fn Save.make(self, path: Path, bytes: [u8]) {
  as_another_program(() => match io.stat(path) {
    some(before) if self is :unseen => {
      io.open_to_write(path).write_at(0, bytes)
      file_details.set_times(path, before.modified, before.modified)
    }
    else => io.save(path, bytes)
  })
}

// Runs restore on ch, where the save has been made, and on a twin that has just these files.
fn expect_next_run_like_twin(twin: [(Str, [u8])]) {
  for (name, bytes) in twin { write_file("twin/{name}", bytes) }
  expect verdict("ch", run_command("restore ch --shelve"))
    == verdict("twin", run_command("restore twin"))
}

test "whatever is saved over a spare during --shelve, and however, the next run judges it"
    with scenarios {
  set_time_limit(120s)

  // It's a newer revision, a differing copy of the final, another page or no page at all.
  (spare, saved) = each(
    (p2_r1, p2_r5),
    (p2_r1, p2_r3_redrawn),
    (p2_r3, p2_r3_redrawn),
    (p2_r1, p1_r1),
    (p2_r1, unlabeled),
  )

  save = each(Save.all)
  at_each_pause((edit pause) => with_folder([("a.pbm", spare), ("p002.pbm", p2_r3)], () => {
    (_, made) = pause.run("restore ch --shelve", _ => save.make("ch/a.pbm", saved))
    if made is not none {
      expect_next_run_like_twin([("a.pbm", saved), ("p002.pbm", p2_r3)])
    }
  }))
}

test "that holds even if the run is cut off at any change after the save" with scenarios {
  set_time_limit(120s)
  changes = each(0..10)
  at_each_pause((edit pause) => with_folder([("a.pbm", p2_r1), ("p002.pbm", p2_r3)], () => {
    (_, made) = pause.run("restore ch --shelve", _ => {
      Save.renamed.make("ch/a.pbm", p2_r5)
      scenarios.main_host().edit_disk(disk => { disk.power_loss_after = changes })
    })

    cut_power(changes)
    if made is not none {
      expect_next_run_like_twin([("a.pbm", p2_r5), ("p002.pbm", p2_r3)])
    }
  }))
}
