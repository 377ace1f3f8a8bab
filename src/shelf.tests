// These tests run `restore --shelve`.
import file_details
import io
import random
import sim
import server/scenarios { CommandResult, run_command, write_file }
import ./folders {
  Files, expect_files, expect_reported_renames, files, has_shelf, lines, restore,
  save_during_restore, tangle, with_folder, with_tangle,
}
import ./machine {
  as_another_program, at_each_pause, cut_power, failure, make_link, run_paused, set_mode,
}
import ./samples {
  p1_r0, p1_r1, p1_r2, p1_r9, p1_r10, p2_r0, p2_r1, p2_r1_again, p2_r2, p2_r3, p2_r3_redrawn, p2_r4,
  p2_r5, p3_r1, p3_r2, p5_r1, p5_r2, p5_r4, p6_r1, p6_r2, p13_r2, p13_r2_redrawn, unlabeled,
  with_header, with_speck,
}

// What a run tells the user, apart from its renames, and the finals that it leaves.
fn verdict(folder: Str, run: CommandResult) -> (Int, List<Text>, List<List<u8>?>) {
  page_lines = run.stdout.lines().filter(line => not line.contains(" -> ")).map(line => Text(line))
  finals = ["p001.pbm", "p002.pbm"].map(name => scenarios.read_file_bytes("{folder}/{name}"))
  (run.exit_code, page_lines, finals)
}

// What goes on the shelf, and under which name

test "--shelve moves every spare, and a dry run doesn't even make the shelf" with scenarios {
  saved_again = concat([with_header(p2_r1, "P4\n# saved again\n32 24\n"), "tail"])
  with_folder(
    [
      ("FINAL.PBM", p1_r9),
      ("final2.pbm", p1_r10),
      ("new.pbm", p2_r1),
      ("p001.pbm", p2_r0),
      ("p002-r1-7.pbm", saved_again),
    ],
    () => {
      pages = lines(["page 1: revision 10", "page 2: revision 1"])
      renames = lines([
        "FINAL.PBM -> spares/p001-r9-1.pbm",
        "final2.pbm -> p001.pbm",
        "new.pbm -> p002.pbm",
        "p001.pbm -> spares/p002-r0-1.pbm",
        "p002-r1-7.pbm -> spares/p002-r1-1.pbm",
      ])

      expect restore("ch --shelve") == CommandResult { stdout: renames + pages }
      expect restore("ch --shelve") == CommandResult { stdout: pages }
      expect_files([
        ("p001.pbm", p1_r10),
        ("p002.pbm", p2_r1),
        ("spares/p001-r9-1.pbm", p1_r9),
        ("spares/p002-r0-1.pbm", p2_r0),
        ("spares/p002-r1-1.pbm", saved_again),
      ])
    },
  )
}

test "what's on the shelf stays there, and so does an unlabeled file in the folder" with scenarios {
  altered = with_speck(p3_r1)
  with_folder(
    [("a.pbm", p3_r1), ("fix.pbm", p3_r2), ("p003.pbm", p3_r1), ("sketch.pbm", altered)],
    () => {
      write_file("ch/spares/p003-r1-1.pbm", p3_r1)
      write_file("ch/spares/p003-r1-3.pbm", p3_r1)
      expect restore("ch --shelve --pages 4") == CommandResult {
        exit_code: 1,
        stdout: lines([
          "a.pbm -> spares/p003-r1-2.pbm",
          "fix.pbm -> p003.pbm",
          "p003.pbm -> spares/p003-r1-4.pbm",
          "pages 1 to 2: missing",
          "page 3: revision 2",
          "page 4: missing",
        ]),
        stderr: "tonelabel: ch/sketch.pbm: no label, or the picture has been altered\n",
      }

      expect_files([
        ("p003.pbm", p3_r2),
        ("sketch.pbm", altered),
        ("spares/p003-r1-1.pbm", p3_r1),
        ("spares/p003-r1-2.pbm", p3_r1),
        ("spares/p003-r1-3.pbm", p3_r1),
        ("spares/p003-r1-4.pbm", p3_r1),
      ])
    },
  )
}

test "the shelf isn't read, and anything there takes up its name" with scenarios {
  ignores_case = each(false, true)
  with_folder([("a.pbm", p5_r1), ("b.pbm", p5_r2), ("p005-r1-4.pbm", "damaged")], () => {
    write_file("ch/spares/p005-r1-1.pbm/readme.txt", "a folder\n")
    make_link("nothing", "ch/spares/p005-r1-2.pbm")
    write_file("ch/spares/P005-R1-3.PBM", "damaged")
    write_file("ch/spares/p005.pbm", p5_r4)
    scenarios.main_host().edit_disk(disk => { disk.ignores_case = ignores_case })
    expect restore("ch --shelve") == CommandResult {
      exit_code: 2,
      stdout: lines([
        "a.pbm -> spares/p005-r1-{if ignores_case { 4 } else { 3 }}.pbm",
        "b.pbm -> p005.pbm",
        "page 5: revision 2",
      ]),
      stderr: "tonelabel: ch/p005-r1-4.pbm: it isn't a raw PBM (P4) file\n",
    }
  })
}

test "the shelf isn't made until a spare needs it" with scenarios {
  with_folder([("a.pbm", p5_r1)], () => {
    expect restore("ch --shelve").stdout == "a.pbm -> p005.pbm\npage 5: revision 1\n"
    expect not has_shelf()

    write_file("ch/b.pbm", p5_r2)
    expect restore("ch").exit_code == 0 and not has_shelf()
    expect restore("ch --shelve").stdout
      == "p005-r1-1.pbm -> spares/p005-r1-1.pbm\npage 5: revision 2\n"
  })
}

test "a shelf that isn't a folder is refused, but only with --shelve" with scenarios {
  link: Path? = each(none, "old", "a.pbm", "nothing", ".", "..")
  with_folder([("a.pbm", p5_r1), ("b.pbm", p5_r2)], () => {
    as_another_program(() => io.make_folders("ch/old"))
    match link {
      some(target) => make_link(target, "ch/spares")
      none => write_file("ch/spares", "to do\n")
    }

    refusal = failure(2, "ch/spares: it isn't a folder")
    before = files()
    expect restore("ch --shelve") == refusal and restore("ch/ --shelve") == refusal
    expect files() == before
    expect restore("ch")
      == CommandResult { stdout: "a.pbm -> p005-r1-1.pbm\nb.pbm -> p005.pbm\npage 5: revision 2\n" }

    // It's refused even if nothing would go there.
    as_another_program(() => io.remove("ch/p005-r1-1.pbm"))
    expect restore("ch --shelve") == refusal
  })
}

test "a shelf that can't be listed is refused, but only with --shelve" with scenarios {
  mode = each(0o000, 0o300)
  with_folder([("a.pbm", p5_r1)], () => {
    as_another_program(() => io.make_folders("ch/spares"))
    set_mode("ch/spares", mode)
    expect run_command("restore ch --shelve") == failure(2, "ch/spares: access is denied")
    expect run_command("restore ch")
      == CommandResult { stdout: "a.pbm -> p005.pbm\npage 5: revision 1\n" }
  })
}

test "the help describes --shelve" with scenarios {
  with_folder([], () => {
    expect run_command("restore --help").stdout
      .contains("--shelve   move the spares into FOLDER/spares")
  })
}

// The folder `twin` gets the same batches as ch, and is never shelved.
test "in any batches, --shelve changes no final, page line or exit code, even if it's killed" (
  seed: u32,
) with scenarios {
  set_time_limit(120s)
  var rng = random.new(seed)
  names = ["a.pbm", "b.pbm", "p001.pbm", "p002.pbm", "p002-r3-1.pbm", "z.pbm"]
  pages = [p1_r1, p1_r9, p2_r1, p2_r1_again, p2_r3, p2_r3_redrawn, p2_r5, unlabeled]
  with_folder([], () => {
    as_another_program(() => io.make_folders("twin"))
    var half_copied = List<(Text, List<u8>)>()
    for _ in 0..4 {
      var batch = replace(edit half_copied, [])
      for name in names {
        is_taken =
          ["ch", "twin"].any(folder => scenarios.read_file_bytes("{folder}/{name}") != none)
        if is_taken or rng.below(3) > 0 { continue }
        bytes = pages[rng.below(pages.size)]
        is_whole = rng.below(5) > 0
        batch.push((name, if is_whole { bytes } else { bytes[..50] }))
        if not is_whole { half_copied.push((name, bytes)) }
      }

      for (name, bytes) in batch {
        for folder in ["ch", "twin"] { write_file("{folder}/{name}", bytes) }
      }

      if rng.below(3) == 0 {
        _ = run_paused(1 + rng.below(200), "restore ch --shelve", sim.kill)
      }

      options = if rng.below(4) == 0 { "" } else { "--shelve" }
      expect verdict("ch", run_command("restore ch {options}"))
        == verdict("twin", run_command("restore twin"))
    }
  })
}

// Pages that have no final

const dispute: [(Str, [u8])] = [("a.pbm", p13_r2), ("b.pbm", p13_r2_redrawn)]

const named_dispute: [(Str, [u8])] = [("p013-r2-1.pbm", p13_r2), ("p013-r2-2.pbm", p13_r2_redrawn)]

test "none of a page's differing copies is shelved, and no shelf is made" with scenarios {
  with_folder(dispute, () => {
    expect restore("ch --shelve") == CommandResult {
      exit_code: 1,
      stdout: lines([
        "a.pbm -> p013-r2-1.pbm",
        "b.pbm -> p013-r2-2.pbm",
        "page 13: revision 2, but its copies differ",
      ]),
    }

    expect_files(named_dispute)
    expect not has_shelf()
  })
}

test "every file of a page with no final stays in the folder, and the next run says so again"
    with scenarios {
  with_folder(
    [
      ("a.pbm", p1_r1),
      ("old.pbm", p1_r0),
      ("b.pbm", p2_r3),
      ("c.pbm", p2_r3_redrawn),
      ("p002.pbm", p2_r2),
    ],
    () => {
      pages = lines(["page 1: revision 1", "page 2: revision 3, but its copies differ"])
      renames = lines([
        "a.pbm -> p001.pbm",
        "b.pbm -> p002-r3-1.pbm",
        "c.pbm -> p002-r3-2.pbm",
        "old.pbm -> spares/p001-r0-1.pbm",
        "p002.pbm -> p002-r2-1.pbm",
      ])

      expect restore("ch --shelve") == CommandResult { exit_code: 1, stdout: renames + pages }
      expect restore("ch --shelve") == CommandResult { exit_code: 1, stdout: pages }
    },
  )
}

test "an old revision in the next batch doesn't settle a page whose copies differ" with scenarios {
  with_folder(
    [("p001.pbm", p1_r1), ("b.pbm", p2_r3), ("c.pbm", p2_r3_redrawn), ("p003.pbm", p3_r1)],
    () => {
      expect restore("ch --shelve").exit_code == 1
      write_file("ch/late.pbm", p2_r1)
      expect restore("ch --shelve") == CommandResult {
        exit_code: 1,
        stdout: lines([
          "late.pbm -> p002-r1-1.pbm",
          "page 1: revision 1",
          "page 2: revision 3, but its copies differ",
          "page 3: revision 1",
        ]),
      }
    },
  )
}

test "once a page has a final, the copies that differed are shelved" with scenarios {
  with_folder(
    [("fix.pbm", p2_r4), ("p002-r3-1.pbm", p2_r3), ("p002-r3-2.pbm", p2_r3_redrawn)],
    () => {
      write_file("ch/spares/p002-r3-1.pbm", p2_r3)
      expect restore("ch --shelve") == CommandResult {
        stdout: lines([
          "fix.pbm -> p002.pbm",
          "p002-r3-1.pbm -> spares/p002-r3-2.pbm",
          "p002-r3-2.pbm -> spares/p002-r3-3.pbm",
          "page 2: revision 4",
        ]),
      }
    },
  )
}

test "a name that an earlier release gave a differing copy is like any other" with scenarios {
  with_folder([("p013-r2-differs.moving-1.pbm", p13_r2)], () => {
    expect restore(each("ch", "ch --shelve"))
      == CommandResult { stdout: "p013-r2-differs.moving-1.pbm -> p013.pbm\npage 13: revision 2\n" }
  })
}

test "a page with no final stays off the shelf while a file can't be read" with scenarios {
  with_folder([("a.pbm", p5_r1), ("b.pbm", p5_r2), ("c.pbm", p1_r1), ("p001.pbm", p2_r1)], () => {
    set_mode("ch/p001.pbm", 0o200)
    expected = CommandResult {
      exit_code: 2,
      stdout: lines([
        "a.pbm -> spares/p005-r1-1.pbm",
        "b.pbm -> p005.pbm",
        "c.pbm -> p001-r1-1.pbm",
        "page 1: revision 1, but p001.pbm is in the way",
        "pages 2 to 4: missing",
        "page 5: revision 2",
      ]),
      stderr: "tonelabel: ch/p001.pbm: access is denied\n",
    }

    expect run_command("restore ch --shelve --dry-run") == expected
    expect run_command("restore ch --shelve") == expected

    set_mode("ch/p001.pbm", 0o600)
    expect restore("ch --shelve").stderr == ""
    expect_files([
      ("p001.pbm", p1_r1),
      ("p002.pbm", p2_r1),
      ("p005.pbm", p5_r2),
      ("spares/p005-r1-1.pbm", p5_r1),
    ])
  })
}

test "a page whose name an unlabeled or damaged file has stays off the shelf" with scenarios {
  (bytes, code) = each((unlabeled, 1), (p5_r4[..20], 2))
  with_folder([("a.pbm", p5_r1), ("p005.pbm", bytes)], () => {
    restored = restore("ch --shelve")
    expect restored.exit_code == code
    expect restored.stdout
      == "a.pbm -> p005-r1-1.pbm\npage 5: revision 1, but p005.pbm is in the way\n"
    expect_files([("p005.pbm", bytes), ("p005-r1-1.pbm", p5_r1)])
  })
}

test "a newer revision outlasts an old one that's half copied into the final's name"
    with scenarios {
  with_folder([("a.pbm", p2_r5), ("p002.pbm", p2_r1[..50])], () => {
    expect restore("ch --shelve") == CommandResult {
      exit_code: 2,
      stdout: "a.pbm -> p002-r5-1.pbm\npage 2: revision 5, but p002.pbm is in the way\n",
      stderr: "tonelabel: ch/p002.pbm: the file ends before the picture does\n",
    }

    expect not has_shelf()
    write_file("ch/p002.pbm", p2_r1)
    expect restore("ch --shelve").exit_code == 0
    expect_files([("p002.pbm", p2_r5), ("spares/p002-r1-1.pbm", p2_r1)])
  })
}

test "a file that stays in the folder can take the name of one that's shelved" with scenarios {
  with_folder(
    [
      ("backup.pbm", p5_r4),
      ("p005-r4-1.pbm", p6_r1),
      ("p005-r4-7.pbm", p5_r4),
      ("p005.pbm", with_speck(p5_r4)),
      ("p006.pbm", p6_r2),
    ],
    () => {
      write_file("ch/spares/p005-r4-1.pbm", p5_r4)
      expect restore("ch --shelve") == CommandResult {
        exit_code: 1,
        stdout: lines([
          "backup.pbm -> p005-r4-1.pbm",
          "p005-r4-1.pbm -> spares/p006-r1-1.pbm",
          "page 5: revision 4, but p005.pbm is in the way",
          "page 6: revision 2",
        ]),
        stderr: "tonelabel: ch/p005.pbm: no label, or the picture has been altered\n",
      }
    },
  )
}

// Failures, kills and power cuts

// The same tangle, where an earlier batch may have left a spare.
fn with_tangle_to_shelve(has_earlier_spare: Bool, scene: fn(Files)) {
  var shelved: Files = Map.of_pairs([("p001.pbm", p1_r1), ("p002.pbm", p2_r1)])
  if has_earlier_spare { shelved["spares/p002-r1-1.pbm"] = unlabeled }
  shelved["spares/p002-r1-{if has_earlier_spare { 2 } else { 1 }}.pbm"] = p2_r1_again
  with_tangle(() => {
    if has_earlier_spare {
      as_another_program(() => {
        io.make_folders("ch/spares")
        io.save("ch/spares/p002-r1-1.pbm", unlabeled)
      })
    }

    scene(shelved)
  })
}

test "whatever fails during --shelve, no page is lost, and what's reported lasts" with scenarios {
  set_time_limit(120s)
  (has_earlier_spare, count) = each((false, 1), (true, 2))
  with_tangle_to_shelve(has_earlier_spare, shelved => {
    first = simulate(() => run_command("restore ch --shelve"))
    cut_power(Sim.below(4))
    expect_reported_renames(first.stdout)
    if first.exit_code == 0 { expect files() == shelved }

    // A run that can't read a file goes on without it, which changes which copy is page 2's final.
    var expected = copy shelved
    if files().get("p002.pbm") == p2_r1_again {
      expect first.stderr.starts_with("tonelabel: ch/p001.pbm: ")
      (expected["p002.pbm"], expected["spares/p002-r1-{count}.pbm"]) = (p2_r1_again, p2_r1)
    }

    // A move between folders that's cut off can leave both names, and the spare is then shelved
    // twice.
    if files().has("z.pbm.moving-1.pbm") and files().has("spares/p002-r1-{count}.pbm") {
      expect not first.stdout.contains("z.pbm")
      expected["spares/p002-r1-{count + 1}.pbm"] = p2_r1_again
    }

    expect files().values().sorted() == expected.values().sorted()
    expect run_command("restore ch --shelve").exit_code == 0
    cut_power(0)
    expect files() == expected
  })
}

test "a --shelve that follows a kill at any point finishes the job, and that lasts" with scenarios {
  set_time_limit(120s)
  has_earlier_spare = each(false, true)
  seed = each(0..4)
  at_each_pause((edit pause) => with_tangle_to_shelve(has_earlier_spare, shelved => {
    _ = pause.run("restore ch --shelve", sim.kill)
    expect run_command("restore ch --shelve").exit_code == 0
    cut_power(seed)
    expect files() == shelved
  }))
}

test "a power cut loses no page, even if a killed run shelved it and never synced that"
    with scenarios {
  options = each("--shelve", "")
  with_tangle(() => {
    as_another_program(() => {
      io.make_folders("ch/spares")
      io.rename_new("ch/z.pbm", "ch/spares/p002-r1-1.pbm", durable: false)
    })

    expect run_command("restore ch {options}").exit_code == 0
    cut_power(each(0..8))
    expect files().values().sorted() == tangle.values().sorted()
  })
}

test "--shelve renames the files that a stopped run left under waiting names" with scenarios {
  with_folder(
    [("p001.pbm", p1_r2), ("a.pbm.moving-1.pbm", p1_r1), ("p001.pbm.moving-1.pbm", p2_r1)],
    () => {
      expect restore("ch --shelve") == CommandResult {
        stdout: lines([
          "a.pbm.moving-1.pbm -> spares/p001-r1-1.pbm",
          "p001.pbm.moving-1.pbm -> p002.pbm",
          "page 1: revision 2",
          "page 2: revision 1",
        ]),
      }
    },
  )
}

test "a killed --shelve never leaves a differing copy to become the final" with scenarios {
  set_time_limit(120s)
  at_each_pause((edit pause) => with_folder(dispute, () => {
    _ = pause.run("restore ch --shelve", sim.kill)
    expect run_command("restore ch --shelve").exit_code == 1
    cut_power(0)
    expect_files(named_dispute)
  }))
}

test "after a killed --shelve, a run with or without it still says that the copies differ"
    with scenarios {
  set_time_limit(120s)
  options = each("--shelve", "")
  start: List<(Str, [u8])> = [("d.pbm", p1_r9), ("p001.pbm", p1_r10)] + dispute
  at_each_pause((edit pause) => with_folder(start, () => {
    _ = pause.run("restore ch --shelve", sim.kill)
    next = run_command("restore ch {options}")
    expect next.exit_code == 1
    expect next.stdout.ends_with("page 13: revision 2, but its copies differ\n")
  }))
}

// Other runs, and other programs' saves

test "a --shelve and another restore at once act as if one ran after the other" with scenarios {
  options = each("--shelve", "", "--shelve --dry-run")
  with_tangle(() => scenarios.check_concurrent("restore ch --shelve", "restore ch {options}"))
}

test "another program's save is never replaced by --shelve, even on the shelf" with scenarios {
  set_time_limit(120s)
  name = each("z.pbm", "spares/p002-r1-1.pbm")
  save_during_restore(name, p3_r1, "--shelve", (_, after_save) => {
    expect files().values().sorted() == after_save.values().sorted()
    if name != "z.pbm" { expect files()[name] == p3_r1 }
  })
}

test "a revision that's saved over a spare during --shelve is the next run's final" with scenarios {
  set_time_limit(120s)
  at_each_pause((edit pause) => with_folder([("a.pbm", p1_r1), ("p001.pbm", p1_r9)], () => {
    (_, saved) =
      pause.run("restore ch --shelve", _ => as_another_program(() => io.save("ch/a.pbm", p1_r10)))
    if saved is none { return }
    next = run_command("restore ch --shelve")
    expect next.exit_code == 0 and next.stdout.ends_with("page 1: revision 10\n")
    expect files()["p001.pbm"] == p1_r10
  }))
}

// A save that's `unseen` writes into the file, and keeps its size and its time.
type Save = renamed | unseen

fn Save.make(self, path: Path, bytes: [u8]) {
  as_another_program(() => match io.stat(path) {
    some(before) if self is :unseen => {
      io.open_to_write(path).write_at(0, bytes)
      file_details.set_times(path, before.modified, before.modified)
    }
    else => io.save(path, bytes)
  })
}

// Runs restore on ch, where the save has been made, and on a twin that has just these files.
fn expect_next_run_like_twin(twin: [(Str, [u8])]) {
  for (name, bytes) in twin { write_file("twin/{name}", bytes) }
  expect verdict("ch", run_command("restore ch --shelve"))
    == verdict("twin", run_command("restore twin"))
}

test "whatever is saved over a spare during --shelve, and however, the next run judges it"
    with scenarios {
  set_time_limit(120s)

  // It's a newer revision, a differing copy of the final, another page or no page at all.
  (spare, saved) = each(
    (p2_r1, p2_r5),
    (p2_r1, p2_r3_redrawn),
    (p2_r3, p2_r3_redrawn),
    (p2_r1, p1_r1),
    (p2_r1, unlabeled),
  )

  save = each(Save.all)
  at_each_pause((edit pause) => with_folder([("a.pbm", spare), ("p002.pbm", p2_r3)], () => {
    (_, made) = pause.run("restore ch --shelve", _ => save.make("ch/a.pbm", saved))
    if made is not none {
      expect_next_run_like_twin([("a.pbm", saved), ("p002.pbm", p2_r3)])
    }
  }))
}

test "the next run judges what's saved over a spare, even if the power is cut soon afterward"
    with scenarios {
  set_time_limit(120s)
  changes = each(0..10)
  at_each_pause((edit pause) => with_folder([("a.pbm", p2_r1), ("p002.pbm", p2_r3)], () => {
    (_, made) = pause.run("restore ch --shelve", _ => {
      Save.renamed.make("ch/a.pbm", p2_r5)
      scenarios.main_host().edit_disk(disk => { disk.power_loss_after = changes })
    })

    cut_power(changes)
    if made is not none {
      expect_next_run_like_twin([("a.pbm", p2_r5), ("p002.pbm", p2_r3)])
    }
  }))
}
