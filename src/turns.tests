// These tests have a `write` wait for its turn, while other runs and programs use its file's name.
import file_details
import system { FakeDisk }
import server/scenarios { CommandResult, run_command, write_file }
import ./drawing { Drawing, grain, is_tone }
import ./folders { expect_files, files, with_folder }
import ./machine {
  as_another_program, at_each_pause, contents, failure, make_link, run_paused, with_small_page,
}
import ./samples { p1_r1 }

// A page that has enough shading to take another label. Each number is a different drawing.
fn shaded_page(drawing: Int, number: Int, revision: Int) -> List<u8> {
  var labeled = List<u8>()
  with_folder([("a", grain(64, 64, 12, drawing).file())], () => {
    expect run_command("write ch/a --page {number} --revision {revision}").exit_code == 0
    labeled = files()["a"]
  })

  labeled
}

// Beside other runs on the same page

test "a write and another write or a read at once act as if one ran after the other"
    with scenarios {
  (first, second) = each(
    ("write a --page 1 --revision 2", "write a --page 3 --revision 4"),
    ("write a --page 1 --revision 2", "read a"),
    ("read a", "write a --page 1 --revision 2"),
  )

  with_small_page(() => scenarios.check_concurrent(first, second))
}

test "a write that has opened its page takes its turn after any other writes of it" with scenarios {
  name = each("a", "link")
  with_small_page(() => {
    make_link("a", "link")
    expect run_command("write a --page 5 --revision 0").exit_code == 0
    others = each(1, 3, 30)
    operation = each(2..=4)  // from just after its open to just before its lock
    (written, _) = run_paused(operation, "write {name} --page 9 --revision 9", _ => {
      for i in 1..=others {
        expect run_command("write a --page {i} --revision 1").exit_code == 0
      }
    })

    expect written.exit_code == 0
    expect run_command("read a") == CommandResult { stdout: "a: page 9, revision 9\n" }
  })
}

test "a write follows another's file on a disk that hides the old one, as NFS does" with scenarios {
  with_small_page(() => {
    write_file("b", contents("a"))
    expect run_command("write b --page 1 --revision 1").exit_code == 0
    (written, _) = run_paused(2, "write a --page 1 --revision 2", _ => as_another_program(() => {
      io.rename("a", ".nfs0001")
      io.rename("b", "a")
    }))

    expect written.exit_code == 0
    expect run_command("read a") == CommandResult { stdout: "a: page 1, revision 2\n" }
  })
}

test "two writes of a final take turns, unless the first makes it look like another page"
    with scenarios {
  (at_first, wanted, code) = each((1, 1, 0), (1, 9, 0), (9, 1, 0), (9, 9, 2))
  with_folder([("p001.pbm", shaded_page(1, at_first, 1))], () => {
    (written, other) = run_paused(
      2,
      "write ch/p001.pbm --page {wanted} --revision 3",
      _ => run_command("write ch/p001.pbm --page 1 --revision 2"),
    )

    expect written.exit_code == code and other?.exit_code == 0
    label = if code == 0 { "page {wanted}, revision 3" } else { "page 1, revision 2" }
    expect run_command("read ch/p001.pbm").stdout == "ch/p001.pbm: {label}\n"
  })
}

// When another page gets the name

test "a write and a restore at once never cost a page, whichever is held up" with scenarios {
  set_time_limit(120s)
  shaded = shaded_page(1, 2, 1)

  // The write's file is about to give its name to page 1, which has too little shading to change.
  commands = ["write ch/p001.pbm --page 2 --revision 2", "restore ch"]
  held_up = each(0, 1)
  at_each_pause((edit pause) => with_folder([("p001.pbm", shaded), ("p002.pbm", p1_r1)], () => {
    (first, second) = pause.run(commands[held_up], _ => run_command(commands[1 - held_up]))
    revision = if "{first.stdout}{second?.stdout else ""}".contains("flips") { 2 } else { 1 }
    expect run_command("restore ch").exit_code == 0
    expect files().keys() == ["p001.pbm", "p002.pbm"] and files()["p001.pbm"] == p1_r1
    expect run_command("read ch/p002.pbm").stdout == "ch/p002.pbm: page 2, revision {revision}\n"
  }))
}

test "a write whose page is renamed before its turn doesn't label the page that gets the name"
    with scenarios {
  (one, two) = (shaded_page(1, 1, 1), shaded_page(2, 2, 1))
  with_folder([("p001.pbm", two), ("p002.pbm", one)], () => {
    // Its first file operation opens the page.
    (written, restored) =
      run_paused(2, "write ch/p001.pbm --page 2 --revision 2", _ => run_command("restore ch"))

    expect restored?.exit_code == 0
    expect written == failure(2, "ch/p001.pbm: it has changed since it was read")

    expect_files([("p001.pbm", one), ("p002.pbm", two)])
  })
}

// The ways that p002.pbm can get the name p001.pbm while a write has that open.
type Upset = restored | shelved | relabeled_and_restored | swapped | moved_over | copied_over

fn Upset.cause(self) {
  match self {
    :restored => _ = run_command("restore ch")
    :shelved => _ = run_command("restore ch --shelve")
    :relabeled_and_restored => {
      expect run_command("write ch/p001.pbm --page 2 --revision 2").exit_code == 0
      _ = run_command("restore ch")
    }
    :swapped => _ = as_another_program(() => io.swap("ch/p001.pbm", "ch/p002.pbm"))
    :moved_over => as_another_program(() => io.rename("ch/p002.pbm", "ch/p001.pbm"))
    :copied_over => as_another_program(() => {
      io.open_to_write("ch/p001.pbm").write_at(0, io.read("ch/p002.pbm"))
      time = system.FileTime.from_seconds(1)
      file_details.set_times("ch/p001.pbm", time, time)
      io.remove("ch/p002.pbm")
    })
  }
}

// Has a write of this page, as page `number`, be upset before each file operation after its open.
fn expect_other_page_is_kept(opened: [u8], number: Int, other: [u8], upset: Upset) {
  var labeled = List<u8>()
  command = "write ch/p001.pbm --page {number} --revision 9"
  with_folder([("p001.pbm", opened)], () => {
    expect run_command(command).exit_code == 0
    labeled = files()["p001.pbm"]
  })

  // What's copied into the very file that it opened, before its first look, is the page that it
  // opened.
  first = if upset is :copied_over { 3 } else { 2 }
  var chances_to_lose = 0
  at_each_pause(
    first,
    (edit pause) => with_folder([("p001.pbm", opened), ("p002.pbm", other)], () => {
      (written, _) = pause.run(command, _ => upset.cause())
      after = files()
      if not after.values().has(copy other) {
        // It's the opened page that's there, and never the other one with a new label.
        expect written.exit_code == 0 and after["p001.pbm"] == labeled
        chances_to_lose += 1
      } else if written.exit_code != 0 {
        expect written.exit_code == 2
        expect not run_command("read {after.keys().map(name => "ch/{name}").join(" ")}").stdout
          .contains("revision 9")
      }
    }),
  )

  // Only another program's change can be lost, and only just as the write replaces the file.
  expect chances_to_lose == if upset is :swapped | :moved_over | :copied_over { 1 } else { 0 }
}

test "a write never labels another page, however and whenever that gets the name" with scenarios {
  set_time_limit(120s)

  // The other page is another drawing, or else differs only by its label.
  other = shaded_page(each(1, 2), 1, 5)
  expect_other_page_is_kept(shaded_page(2, 2, 1), 2, other, each(Upset.all))
}

test "a write never labels another revision of its page that gets the name" with scenarios {
  set_time_limit(120s)
  (drawing, upset) =
    each((1, Upset.restored), (1, :moved_over), (2, :restored), (2, :shelved), (2, :swapped))
  expect_other_page_is_kept(shaded_page(2, 1, 1), 1, shaded_page(drawing, 1, 5), upset)
}

// Which new files pass for the page

fn pass_as_one_page(first: [u8], second: [u8]) -> Bool {
  io.save("a", first)
  io.save("b", second)
  differ_only_by_flips(page_file.open("a"), page_file.open("b"))
}

test "a page differs from itself by flips, but not by line art or by a mark on open paper"
    with Fs, Disk, FileInfo, FileControl = FakeDisk.new() {
  page = Drawing(125, 600, (x, y) => x == 120 or (x < 64 and 460 <= y < 560 and is_tone(x, y)))
  var flipped = copy page
  page.as_one_strip().each_price((x, y, _) => if (x + y) % 9 == 0 { flipped.flip(x, y) })
  expect flipped != page and pass_as_one_page(page.file(), flipped.file())

  (x, y) = each((120, 0), (119, 511), (120, 512), (0, 0), (124, 599))
  flipped.flip(x, y)
  expect not pass_as_one_page(page.file(), flipped.file())
}

test "files that differ outside their pixels don't differ only by flips"
    with Fs, Disk, FileInfo, FileControl = FakeDisk.new() {
  long = "0".repeat(70_000)
  (ours, theirs) = each(
    ("P4 7 1 \0", "P4 8 1 \0"),
    ("P4 7 1 \0", "P4 7 1 \u{1}"),
    ("P4 7 1 \0", "P4 7 1 \0\0"),
    ("P4 #{long}a\n7 1 \0", "P4 #{long}b\n7 1 \0"),
    ("P4 7 1 \0{long}a", "P4 7 1 \0{long}b"),
  )

  expect pass_as_one_page(ours, ours) and not pass_as_one_page(ours, theirs)
}
