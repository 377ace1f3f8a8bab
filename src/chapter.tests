// These tests run `restore`. Those of `--shelve` are in shelf.tests.
import sim
import server/scenarios { CommandResult, run_command, write_file }
import ./folders {
  Files, expect_files, expect_reported_renames, files, lines, restore, save_during_restore, tangle,
  with_folder, with_tangle,
}
import ./machine { as_another_program, at_each_pause, cut_power, failure, make_link, set_mode }
import ./samples {
  p0_r0, p1_r1, p1_r9, p1_r10, p2_r1, p2_r1_again, p2_r5, p3_r1, p5_r4, p7_r1, p7_r2, p12_r3,
  p13_r2, p13_r2_redrawn, p1000_r65535, unlabeled, with_header, with_speck,
}

// Names, and the report

test "the newest revisions become the finals, and all else is passed over" with scenarios {
  notes = "P4 needs more tone\n"
  with_folder(
    [
      ("final2.pbm", p1_r10),
      ("FINAL.PBM", p1_r9),
      ("new.pbm", p2_r1),
      ("notes.txt", notes),
      ("._new.pbm", "junk"),
    ],
    () => {
      write_file("ch/old/x.pbm", p2_r5)
      pages = lines(["page 1: revision 10", "page 2: revision 1"])
      renames =
        lines(["FINAL.PBM -> p001-r9-1.pbm", "final2.pbm -> p001.pbm", "new.pbm -> p002.pbm"])
      expect restore() == CommandResult { stdout: renames + pages }
      expect restore() == CommandResult { stdout: pages }
      expect_files([
        ("p001.pbm", p1_r10),
        ("p001-r9-1.pbm", p1_r9),
        ("p002.pbm", p2_r1),
        ("notes.txt", notes),
        ("._new.pbm", "junk"),
      ])
    },
  )
}

test "names that are in a ring or are swapped are put right" with scenarios {
  with_folder(
    [
      ("p001.pbm", p2_r1),
      ("p002.pbm", p3_r1),
      ("p003.pbm", p1_r1),
      ("p007.pbm", p7_r1),
      ("p007-r1-1.pbm", p7_r2),
    ],
    () => {
      expect restore("ch --pages 8") == CommandResult {
        exit_code: 1,
        stdout: lines([
          "p001.pbm -> p002.pbm",
          "p002.pbm -> p003.pbm",
          "p003.pbm -> p001.pbm",
          "p007-r1-1.pbm -> p007.pbm",
          "p007.pbm -> p007-r1-1.pbm",
          "page 1: revision 1",
          "page 2: revision 1",
          "page 3: revision 1",
          "pages 4 to 6: missing",
          "page 7: revision 2",
          "page 8: missing",
        ]),
      }

      expect files().size == 5
      expect run_command("read ch/p001.pbm ch/p002.pbm ch/p003.pbm ch/p007.pbm ch/p007-r1-1.pbm")
        == CommandResult {
          stdout: lines([
            "ch/p001.pbm: page 1, revision 1",
            "ch/p002.pbm: page 2, revision 1",
            "ch/p003.pbm: page 3, revision 1",
            "ch/p007.pbm: page 7, revision 2",
            "ch/p007-r1-1.pbm: page 7, revision 1",
          ]),
        }
    },
  )
}

test "a page whose newest copies differ has no final" with scenarios {
  with_folder(
    [
      ("a.pbm", concat([with_header(p12_r3, "P4\n# saved again\n32 24\n"), "tail"])),
      ("p012.pbm", p12_r3),
      ("b.pbm", p13_r2),
      ("p013.pbm", p13_r2_redrawn),
      ("p013-r2-2.pbm", p13_r2),
    ],
    () => {
      expect restore() == CommandResult {
        exit_code: 1,
        stdout: lines([
          "a.pbm -> p012-r3-1.pbm",
          "b.pbm -> p013-r2-1.pbm",
          "p013.pbm -> p013-r2-3.pbm",
          "page 12: revision 3",
          "page 13: revision 2, but its copies differ",
        ]),
      }
    },
  )
}

test "a page that lost its label keeps its name, and so does a folder" with scenarios {
  with_folder([("p005.pbm", with_speck(p5_r4)), ("backup.pbm", p5_r4)], () => {
    write_file("ch/p005-r4-1.pbm/readme.txt", "a folder\n")
    expect restore() == CommandResult {
      exit_code: 1,
      stdout: "backup.pbm -> p005-r4-2.pbm\npage 5: revision 4, but p005.pbm is in the way\n",
      stderr: "tonelabel: ch/p005.pbm: no label, or the picture has been altered\n",
    }
  })
}

test "a damaged file is reported, and the rest are still renamed" with scenarios {
  with_folder(
    [("cover.pbm", p0_r0), ("cut.pbm", p1_r1[..p1_r1.size - 1]), ("last.pbm", p1000_r65535)],
    () => {
      expect restore("ch --pages 2") == CommandResult {
        exit_code: 2,
        stdout: lines([
          "cover.pbm -> p000.pbm",
          "last.pbm -> p1000.pbm",
          "page 0: revision 0",
          "pages 1 to 999: missing",
          "page 1000: revision 65535",
        ]),
        stderr: "tonelabel: ch/cut.pbm: the file ends before the picture does\n",
      }
    },
  )
}

test "a file that's unlabeled or unreadable gets read's message and code" with scenarios {
  (bytes, mode, code) = each((unlabeled, 0o600, 1), (p2_r1, 0o200, 2))
  with_folder([("p001.pbm", p1_r1), ("odd one.pbm", bytes)], () => {
    set_mode("ch/odd one.pbm", mode)
    stderr = run_command("read 'ch/odd one.pbm'").stderr
    expect run_command("restore ch")
      == CommandResult { exit_code: code, stdout: "page 1: revision 1\n", stderr }
  })
}

test "a slash after the folder isn't doubled in a message" with scenarios {
  with_folder([("a.pbm", p1_r1), ("b.pbm", unlabeled)], () => {
    expect restore("ch/") == CommandResult {
      exit_code: 1,
      stdout: "a.pbm -> p001.pbm\npage 1: revision 1\n",
      stderr: run_command("read ch/b.pbm").stderr,
    }
  })
}

test "a folder that can't be read or entered is refused" with scenarios {
  mode = each(0o300, 0o600)
  with_folder([("A.pbm", p1_r1)], () => {
    set_mode("ch", mode)
    expect run_command("restore ch") == failure(2, "ch: access is denied")
  })
}

test "a link is passed over, but its name is taken" with scenarios {
  target: Path = each("a.pbm", "nothing")
  with_folder([("a.pbm", p1_r1)], () => {
    make_link(target, "ch/p001.pbm")
    expect restore() == CommandResult {
      exit_code: 1,
      stdout: "a.pbm -> p001-r1-1.pbm\npage 1: revision 1, but p001.pbm is in the way\n",
    }
  })
}

test "a name in capitals takes up the small one, just on a disk that ignores capitals"
    with scenarios {
  ignores_case = each(false, true)
  with_folder(
    [
      ("P001.PBM", p1_r1),
      ("P002.pbm", p3_r1),
      ("a.pbm", p2_r1),
      ("b.pbm", p5_r4),
      ("p005.PBM", unlabeled),
    ],
    () => {
      scenarios.main_host().edit_disk(disk => { disk.ignores_case = ignores_case })
      expect restore().stdout == lines([
        "P001.PBM -> p001.pbm",
        "P002.pbm -> p003.pbm",
        "a.pbm -> p002.pbm",
        if ignores_case { "b.pbm -> p005-r4-1.pbm" } else { "b.pbm -> p005.pbm" },
        "page 1: revision 1",
        "page 2: revision 1",
        "page 3: revision 1",
        "page 4: missing",
        if ignores_case {
          "page 5: revision 4, but p005.pbm is in the way"
        } else {
          "page 5: revision 4"
        },
      ])

      expect files().size == 5 and files()["p001.pbm"] == p1_r1 and files()["p002.pbm"] == p2_r1
      expect not restore().stdout.contains("->")
    },
  )
}

test "a folder with no labeled file says so" with scenarios {
  stderr = "tonelabel: ch: no labeled pages\n"
  passed_over: List<(Str, [u8])> = [
    ("a.pgm", p1_r1),
    (".pbm", p1_r1),
    (".hidden.pbm", p1_r1),
    ("notes.txt", "to do\n"),
  ]
  with_folder(passed_over, () => {
    expect restore() == CommandResult { exit_code: 1, stderr }
    expect restore("ch --pages 3")
      == CommandResult { exit_code: 1, stdout: "pages 1 to 3: missing\n", stderr }

    write_file("ch/a.pbm", "")
    expect restore() == CommandResult {
      exit_code: 2,
      stderr: "tonelabel: ch/a.pbm: it isn't a raw PBM (P4) file\n{stderr}",
    }
  })
}

test "a wrong option or a folder that can't be listed is refused" with scenarios {
  with_folder([("a.pbm", p1_r1)], () => {
    for arguments in ["", "ch ch", "ch --pages 0", "ch --pages 65536", "ch --pages x"] {
      expect run_command("restore {arguments}") is CommandResult { exit_code: 2, stdout: "", .. }
    }

    expect restore("x") == failure(2, "x: no such file or folder")
    expect restore("ch/a.pbm") is CommandResult { exit_code: 2, stdout: "", .. }
    expect_files([("a.pbm", p1_r1)])
  })
}

const untangled: Files =
  Map.of_pairs([("p001.pbm", p1_r1), ("p002.pbm", p2_r1), ("p002-r1-1.pbm", p2_r1_again)])

// Failures, kills and power cuts

test "whatever fails in restore, no page is lost, what's reported lasts, and a rerun finishes"
    with scenarios {
  set_time_limit(120s)
  with_tangle(() => {
    first = simulate(() => run_command("restore ch"))
    cut_power(Sim.below(4))
    expect files().values().sorted() == tangle.values().sorted()
    expect_reported_renames(first.stdout)
    if first.exit_code == 0 { expect files() == untangled }

    // A run that can't read a file goes on without it, which changes what page 2's copies get.
    var expected = copy untangled
    if files().get("p002.pbm") == p2_r1_again {
      expect first.stderr.starts_with("tonelabel: ch/p001.pbm: ")
      (expected["p002.pbm"], expected["p002-r1-1.pbm"]) = (p2_r1_again, p2_r1)
    } else if files().has("p002-r1-2.pbm") {
      expect first.stderr.starts_with("tonelabel: ch/p002.pbm: ")
      expected.swap_remove("p002-r1-1.pbm")
      expected["p002-r1-2.pbm"] = p2_r1_again
    }

    expect run_command("restore ch").exit_code == 0
    cut_power(0)
    expect files() == expected
  })
}

test "a restore that follows a kill at any point finishes the job, and that lasts" with scenarios {
  set_time_limit(120s)
  seed = each(0..4)
  at_each_pause((edit pause) => with_tangle(() => {
    _ = pause.run("restore ch", sim.kill)

    // The killed run's last rename may not be on the disk, and this run builds on it.
    expect run_command("restore ch").exit_code == 0
    cut_power(seed)
    expect files() == untangled
  }))
}

test "a power cut loses no page, even if a killed run freed a name and never synced that"
    with scenarios {
  with_tangle(() => {
    as_another_program(() => {
      io.rename_new("ch/p001.pbm", "ch/p001.pbm.moving-1.pbm", durable: false)
    })

    _ = simulate(only: [:power_loss], () => run_command("restore ch"))
    expect files().values().sorted() == tangle.values().sorted()
  })
}

test "a failed rename stops the run, and just those before it are reported" with scenarios {
  with_folder([("a.pbm", p1_r1), ("b.pbm", p2_r1), ("c.pbm", p3_r1)], () => {
    scenarios.main_host().edit_disk(disk => { disk.denied = ["ch/p002.pbm"] })
    expect run_command("restore ch") == CommandResult {
      exit_code: 2,
      stdout: "a.pbm -> p001.pbm\n",
      stderr: "tonelabel: ch/b.pbm: access is denied\n",
    }

    expect_files([("p001.pbm", p1_r1), ("b.pbm", p2_r1), ("c.pbm", p3_r1)])
  })
}

test "restore works on a disk that can't sync a folder, or can't refuse to replace a file"
    with scenarios {
  with_tangle(() => {
    can_sync_folders = each(false, true)
    scenarios.main_host().edit_disk(disk => {
      (disk.can_sync_folders, disk.supports_new_renames) = (can_sync_folders, not can_sync_folders)
    })

    expect restore().exit_code == 0
    expect files() == untangled
  })
}

// Other runs, and other programs' saves

test "two restores at once act as if one ran after the other" with scenarios {
  (first, second) = each(("", ""), ("", "--dry-run"), ("--dry-run", ""))
  with_tangle(() => scenarios.check_concurrent("restore ch {first}", "restore ch {second}"))
}

test "another program's save is never replaced, under any name that the run uses" with scenarios {
  set_time_limit(120s)
  name = each("p001.pbm", "p002.pbm", "p002-r1-1.pbm", "p001.pbm.moving-1.pbm", "z.pbm")
  save_during_restore(name, each(unlabeled, p3_r1), (_, after_save) => {
    expect files().values().sorted() == after_save.values().sorted()
  })
}

test "a page that's saved after it was read stops the run, unless its rename is under way"
    with scenarios {
  same_size = with_header(p3_r1, "P4 # fixed\n32 24\n")
  expect same_size.size == tangle["z.pbm"].size
  saved = each(p3_r1, same_size)
  var outcomes = List<Text>()
  save_during_restore("z.pbm", saved, (restored, _) => {
    name = files().filter((_, bytes) => bytes == saved).keys()[0]
    if restored.exit_code != 0 {
      expect restored.stderr == "tonelabel: ch/z.pbm: it has changed since it was read\n"
    }

    outcomes.push("{name}, exit {restored.exit_code}")
  })

  outcomes.dedup()
  expect outcomes == ["p003.pbm, exit 0", "z.pbm, exit 2", "p002-r1-1.pbm, exit 0", "z.pbm, exit 0"]
}
