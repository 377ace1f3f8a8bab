// These tests run the real main on a simulated machine.
import file_details
import server/scenarios { CommandResult, run_command, write_file }
import ./drawing { Drawing, grain, is_tone, sketch }
import ./machine {
  as_another_program, at_each_pause, contents, cut_power, failure, make_link, set_mode, small_page,
  with_small_page, with_tool,
}
import ./parity
import ./plain
import ./samples { p1_r1, p2_r1, p12_r3, with_header }

// Inks pixels of a blank page until its sums spell the label, by fixing the lowest wrong sum each
// time. The page is taller than a strip.
fn labeled_by_hand(label: Label) -> Drawing {
  var page = Drawing(21, 700, (_, _) => false), wrong = label.sums()
  while wrong != 0 {
    for y in reverse 0..page.height {
      for x in 0..page.width {
        checks = parity.columns[parity.group_at(x, y)].checks()
        if checks.trailing_zeros() == wrong.trailing_zeros() {
          page.flip(x, y)
          wrong ^= checks
        }
      }
    }
  }

  page
}

test "reading needs only the sums" with scenarios {
  page = labeled_by_hand(Label { page: 12, revision: 3 })
  with_tool(() => {
    write_file("a", page.file())
    expect run_command("read a") == CommandResult { stdout: "a: page 12, revision 3\n" }

    write_file("b", concat(["P4 #{"long ".repeat(500)}\n21 700\n", page.rows(), "\n"]))
    expect run_command("read b") == CommandResult { stdout: "b: page 12, revision 3\n" }
  })
}

test "a size with leading zeros is read, wherever a comment puts it" with scenarios {
  page = labeled_by_hand(Label { page: 12, revision: 3 })
  with_tool(() => {
    // The first read of a header stops after 256 bytes.
    for length in 240..256 {
      write_file("a", concat(["P4\n#{"c".repeat(length)}\n0021 0700\n", page.rows()]))
      expect run_command("read a") == CommandResult { stdout: "a: page 12, revision 3\n" }
    }
  })
}

test "a blank, black or altered page has no label" with scenarios {
  var altered = labeled_by_hand(Label { page: 12, revision: 3 })
  altered.flip(20, 600)
  with_tool(() => {
    for page in [Drawing(9, 9, (_, _) => false), Drawing(9, 9, (_, _) => true), altered] {
      write_file("a", page.file())
      expect run_command("read a") == failure(1, "a: no label, or the picture has been altered")
    }
  })
}

test "a bad file is reported, and the rest are still read" with scenarios {
  with_tool(() => {
    write_file("a", labeled_by_hand(Label { page: 0, revision: 65_535 }).file())
    expect run_command("read x a") == CommandResult {
      ..failure(2, "x: no such file or folder"),
      stdout: "a: page 0, revision 65535\n",
    }
  })
}

test "a file that isn't a whole page is refused" with scenarios {
  with_tool(() => {
    write_file("empty", "")
    expect run_command("read empty") == failure(2, "empty: it isn't a raw PBM (P4) file")
    for text in ["P4 8", "P4 8 2\nx", "P4 2147483647 2147483647\nx"] {
      write_file("a", text)
      expect run_command("read a") == failure(2, "a: the file ends before the picture does")
    }
  })
}

// Returns the pixels that differ between two files of this page, which have to match in all else.
fn flipped_pixels(page: Drawing, file: [u8]) -> List<(Int, Int)> {
  before = page.file()
  row_size = page.width.ceil_div(8)
  rows_at = before.size - row_size * page.height
  expect file.size == before.size and file[..rows_at] == before[..rows_at]
  var pixels = List<(Int, Int)>()
  for i in 0..file.size - rows_at {
    changed = file[rows_at + i] ^ before[rows_at + i]
    for bit in 0..8 {
      if (changed >> (7 - bit)) & 1 == 1 { pixels.push((i % row_size * 8 + bit, i / row_size)) }
    }
  }

  pixels
}

test "any label reads back, and no protected pixel changes" (label: Label, seed: u32)
    with scenarios {
  // There's a line down the right, and the rows end in the middle of a byte.
  rough = grain(125, 96, 12, seed)
  page =
    Drawing(125, 96, (x, y) => x == 120 or if y < 64 { is_tone(x, y) } else { rough.is_ink(x, y) })
  priced = plain.prices(page)
  with_tool(() => {
    write_file("a", page.file())
    written = run_command("write a --page {label.page} --revision {label.revision}")
    pixels = flipped_pixels(page, contents("a"))
    expect pixels.all(pixel => priced.has(pixel))
    cost = pixels.sum(pixel => priced[pixel])
    expect written == CommandResult { stdout: "a: {label} ({pixels.size} flips, cost {cost})\n" }

    write_file("renamed", contents("a"))
    expect run_command("read renamed") == CommandResult { stdout: "renamed: {label}\n" }
  })
}

// Writes the label, compares its cost with a plain search over every priced pixel, both for the
// page and for each strip, and returns the flips. It has to be refused just if that search finds
// nothing.
fn expect_cheapest(page: Drawing, label: Label) -> List<(Int, Int)> {
  priced = plain.prices(page)
  ink = List
    .filled_by(page.ink.size, i => (i % page.width, i / page.width))
    .filter(((x, y)) => page.is_ink(x, y))
  lowest = plain.lowest_total(priced, plain.checks_of(ink) ^ label.sums())

  write_file("a", page.file())
  written = run_command("write a --page {label.page} --revision {label.revision}")
  pixels = flipped_pixels(page, contents("a"))
  expect written.exit_code == if lowest is none { 1 } else { 0 }
  expect pixels.all(pixel => priced.has(pixel))
  expect pixels.sum(pixel => priced[pixel]) == (lowest else 0)

  for strip, own_flips in pixels.group_by(((_, y)) => y / page_file.strip_height) {
    var own_prices = copy priced
    own_prices.retain(((_, y), _) => y / page_file.strip_height == strip)
    expect plain.lowest_total(own_prices, plain.checks_of(own_flips))
      == own_flips.sum(pixel => priced[pixel])
  }

  pixels
}

fn strips_of(pixels: [(Int, Int)]) -> Set<Int> {
  Set.of(pixels.map(((_, y)) => y / page_file.strip_height))
}

test "each strip's flips are the cheapest for its sums, and so are the page's" with scenarios {
  set_time_limit(120s)

  // The shading straddles the edge between two strips.
  page = Drawing(64, 600, (x, y) => 432 <= y < 592 and is_tone(x, y))
  with_tool(() => {
    expect strips_of(expect_cheapest(page, Label { page: 7, revision: 1 })) == Set.of([0, 1])
  })
}

test "the flips are the cheapest when prices are mixed, in three batches of strips" with scenarios {
  set_time_limit(120s)

  // The second patch straddles the edge between two batches, and the last one ends the page. Tone
  // gives way to grain in each of them.
  rough = grain(48, 8280, 12, 1)
  page = Drawing(48, 8280, (x, y) => {
    top = [0, 4048, 8200].first_where(top => 0 <= y - top < 80) else return false
    if y - top < 20 { is_tone(x, y) } else { rough.is_ink(x, y) }
  })

  with_tool(() => {
    expect strips_of(expect_cheapest(page, Label { page: 7, revision: 1 })) == Set.of([0, 7, 8, 16])
  })
}

// Some of these pages have plenty of shading, some have barely enough, and some have too little.
test "any label's flips are the cheapest, and it's refused only if there are none" (
  label: Label,
  seed: u32,
) with scenarios {
  set_time_limit(120s)
  page = sketch(96, 80, seed)
  with_tool(() => { _ = expect_cheapest(page, label) })
}

test "a new label replaces the old one, and the same one changes nothing" with scenarios {
  with_tool(() => {
    header = "P4 # inked by Aoi\n96 96\n"
    write_file("a", concat([header, Drawing(96, 96, is_tone).rows(), "the end"]))
    for revision in 1..=3 {
      expect run_command("write a --page 5 --revision {revision}").exit_code == 0
      expect run_command("read a") == CommandResult { stdout: "a: page 5, revision {revision}\n" }
    }

    labeled = contents("a")
    expect labeled.starts_with(header) and labeled.ends_with("the end")
    expect run_command("write a --page 5 --revision 3")
      == CommandResult { stdout: "a: page 5, revision 3 (0 flips, cost 0)\n" }
    expect contents("a") == labeled
  })
}

test "a page with too little freedom is refused and left as it was" with scenarios {
  with_tool(() => {
    for page in [
      Drawing(1, 1, (_, _) => true),
      Drawing(96, 96, (x, y) => x % 6 == 0 or y % 6 == 0),
      Drawing(48, 48, (x, y) => x % 16 == 8 and y % 16 == 8),
      labeled_by_hand(Label { page: 1, revision: 1 }),
    ] {
      write_file("a", page.file())
      expect run_command("write a --page 1 --revision 2")
        == failure(1, "a: too little shading to hold this label")
      expect contents("a") == page.file()
    }
  })
}

test "a label that's out of range or incomplete is refused" with scenarios {
  file = Drawing(96, 96, is_tone).file()
  with_tool(() => {
    write_file("a", file)
    for options in ["--page 65536 --revision 1", "--page 1 --revision -1", "--page 1"] {
      expect run_command("write a {options}").exit_code == 2
      expect contents("a") == file
    }
  })
}

test "whatever fails, the file is the old page or the labeled one" with scenarios {
  with_small_page(() => scenarios.check_all_or_nothing("write a --page 1 --revision 2"))
}

test "a label that's written through a link to another folder lasts" with scenarios {
  with_tool([("pages/a", small_page().file())], () => {
    make_link("pages/a", "link")
    scenarios.check_all_or_nothing("write link --page 1 --revision 2")
  })
}

test "a label that's reported for a page that was just copied in lasts" with scenarios {
  name = each("pages/a", "link")
  with_tool([("pages/other", [])], () => {
    make_link("pages/a", "link")
    as_another_program(() => io.save("pages/a", p1_r1, durable: false))
    expect run_command("write {name} --page 1 --revision 1")
      == CommandResult { stdout: "{name}: page 1, revision 1 (0 flips, cost 0)\n" }

    cut_power(each(0..10))
    expect contents("pages/a") == p1_r1
    expect run_command("read pages/a") == CommandResult { stdout: "pages/a: page 1, revision 1\n" }
  })
}

test "a page that's saved while a write waits for a slow disk is kept" with scenarios {
  with_small_page(() => {
    scenarios.set_disk_fault(:slow(10s))
    writing = scenarios.start_command("write a --page 1 --revision 2")
    scenarios.wait(5s)
    write_file("a", "their page")
    expect writing.wait_for_exit(1m) == 2
    expect contents("a") == "their page".bytes
  })
}

test "another program's save is kept, unless it comes just as the file is replaced" with scenarios {
  var chances_to_lose = 0
  at_each_pause((edit pause) => with_small_page(() => {
    (_, saved) = pause.run("write a --page 1 --revision 2", _ => write_file("a", "their page"))
    if saved is not none and contents("a") != "their page".bytes { chances_to_lose += 1 }
  }))

  // No look at the file can cover the rename itself.
  expect chances_to_lose == 1
}

// The one thing about a file that a save changes.
type Sign = size | time | identity

type SaveOutcome = was_labeled | stopped_the_write | lost | came_after

fn save_with_one_sign(path: Path, file: [u8], sign: Sign) {
  as_another_program(() => {
    before = io.open(path).stat()
    if sign is :identity { io.save(path, file) } else { io.open_to_write(path).write_at(0, file) }
    time = if sign is :time { system.FileTime.from_seconds(1) } else { before.modified }
    file_details.set_times(path, time, time)

    after = io.open(path).stat()
    expect (after.size != before.size) == (sign is :size)
    expect after.is_same_file(before) == (sign is not :identity)
  })
}

test "another program's save is kept, even if only its size, time or identity shows it"
    with scenarios {
  // The pixels are the same, so the sums can't give the save away.
  sign = each(Sign.all)
  rows = small_page().rows()
  ours = concat(["P4 64 64 ", rows, "ours"])
  theirs = concat(["P4 64 64 ", rows, if sign is :size { "a longer end" } else { "hers" }])
  var outcomes = List<SaveOutcome>()
  at_each_pause((edit pause) => with_tool([("a", ours)], () => {
    (written, saved) =
      pause.run("write a --page 1 --revision 2", _ => save_with_one_sign("a", theirs, sign))
    if saved is none { return }
    if written.exit_code != 0 {
      expect written == failure(2, "a: it has changed since it was read")
      expect contents("a") == theirs
      outcomes.push(:stopped_the_write)
    } else if contents("a") == theirs {
      outcomes.push(:came_after)
    } else {
      outcomes.push(if contents("a").ends_with("ours") { :lost } else { :was_labeled })
    }
  }))

  // As ever, only a save that comes just as the file is replaced is lost.
  expect outcomes.count(outcome => outcome is :lost) == 1
  outcomes.dedup()
  expect outcomes == [:was_labeled, :stopped_the_write, :lost, :came_after]
}

test "a write that changes nothing never reports on a page that's been saved over" with scenarios {
  // After the first write, one of these has the label already, and the other is still refused.
  has_shading = each(false, true)
  ours = Drawing(64, 600, (x, y) => has_shading and y >= 500 and is_tone(x, y)).file()
  theirs = Drawing(64, 600, (x, y) => y < 96 and is_tone(x, y)).file()
  command = "write a --page 1 --revision 2"
  at_each_pause((edit pause) => with_tool(() => {
    write_file("a", ours)
    expect run_command(command).exit_code == if has_shading { 0 } else { 1 }
    (written, saved) = pause.run(command, _ => write_file("a", theirs))

    // It fails and keeps their page, unless that came early enough to be the one that's labeled.
    if written.exit_code == 2 {
      expect contents("a") == theirs
    } else if saved is not none {
      expect written.exit_code == 0
      expect run_command("read a") == CommandResult { stdout: "a: page 1, revision 2\n" }
    }
  }))
}

test "the picture of prices shows each price, and leaves protected pixels as they are"
    with scenarios {
  page = Drawing(53, 560, (x, y) => y == 3 or (y >= 480 and is_tone(x, y)))
  var grays = page.ink.map(is_ink => if is_ink { u8(0) } else { 255 })
  for (x, y), price in plain.prices(page) { grays[y * 53 + x] = u8(48 + price) }
  with_tool(() => {
    write_file("a", page.file())
    expect run_command("prices a --out b") == CommandResult {}
    expect contents("b") == concat(["P5\n# tonelabel prices\n53 560\n255\n", grays])
    expect run_command("prices a --out a") == failure(2, "--out is an input")
    expect contents("a") == page.file()
  })
}

test "a page whose header lines end in a carriage return alone is read" with scenarios {
  with_tool(() => {
    write_file("old.pbm", with_header(p12_r3, "P4\r# inked\r32 24\r"))
    expect run_command("read old.pbm") == CommandResult { stdout: "old.pbm: page 12, revision 3\n" }
  })
}

fn wont_replace(out: Str) -> CommandResult {
  failure(2, "{out}: it isn't a picture of prices, so it won't be replaced")
}

test "prices --out *.pbm leaves both pages as they were" with scenarios {
  with_tool(() => {
    write_file("a.pbm", p1_r1)
    write_file("b.pbm", p2_r1)
    expect run_command("prices --out a.pbm b.pbm") == wont_replace("a.pbm")
    expect contents("a.pbm") == p1_r1 and contents("b.pbm") == p2_r1
    expect run_command("read a.pbm b.pbm")
      == CommandResult { stdout: "a.pbm: page 1, revision 1\nb.pbm: page 2, revision 1\n" }
  })
}

test "prices doesn't replace a scan, a script or a picture without its two lines" with scenarios {
  with_tool(() => {
    write_file("a.pbm", p1_r1)
    for work in [
      "P5\n# tonelabel prices, retouched\n2 1\n255\nAB",
      "P5\r\n# tonelabel prices\r\n2 1\r\n255\nAB",
      "P5\n# tonelabel prices",
      "P5\n2 1\n255\nAB",
      "#!/bin/sh\n",
      "\n",
    ] {
      write_file("scan.pgm", work)
      expect run_command("prices a.pbm --out scan.pgm") == wont_replace("scan.pgm")
      expect contents("scan.pgm") == work.bytes
    }
  })
}

test "prices replaces an empty file, and then its own picture" with scenarios {
  with_tool(() => {
    write_file("a.pbm", p1_r1)
    write_file("p.pgm", "")
    for _ in 0..2 {
      expect run_command("prices a.pbm --out p.pgm") == CommandResult {}
      expect contents("p.pgm").starts_with("P5\n# tonelabel prices\n32 24\n255\n")
    }
  })
}

test "prices leaves a file that it may write but can't read" with scenarios {
  work = each("", "P5\n# tonelabel prices\n", "their page")
  with_tool(() => {
    write_file("a", p1_r1)
    write_file("b", work)
    set_mode("b", 0o200)
    expect run_command("prices a --out b") == failure(2, "b: access is denied")
    set_mode("b", 0o600)
    expect contents("b") == work.bytes
  })
}

test "whatever fails, prices leaves nothing that its next run would refuse" with scenarios {
  with_small_page(() => scenarios.check_all_or_nothing("prices a --out b"))
}

test "two runs of prices at once don't refuse each other's picture" with scenarios {
  with_small_page(() => scenarios.check_concurrent("prices a --out b", "prices a --out b"))
}

const prices_mark = "P5\n# tonelabel prices\n"

// The file starts like a picture of prices for each number of bytes, and then goes its own way.
test "prices replaces a file just if it's empty or a picture of prices, even through a link" (
  rest: List<u8>,
  out_is_link: Bool,
) with scenarios {
  out = if out_is_link { "link" } else { "work" }
  with_tool(() => {
    write_file("a", Drawing(1, 2, (_, _) => true).file())
    make_link("work", "link")
    for size in 0..=prices_mark.size {
      work = concat([prices_mark.bytes[..size], rest])
      write_file("work", work)
      drawn = run_command("prices a --out {out}")
      if work.is_empty() or work.starts_with(prices_mark) {
        expect drawn == CommandResult {}
        expect contents("work") == concat([prices_mark, "1 2\n255\n", [0, 0]])
      } else {
        expect drawn == wont_replace(out)
        expect contents("work") == work
      }
    }
  })
}

test "shading is found in any strip of a tall page" with scenarios {
  set_time_limit(120s)
  patch_top = each(0, 3700, 4200, 4608)
  page = Drawing(64, 4700, (x, y) => 0 <= y - patch_top < 92 and is_tone(x, y))
  with_tool(() => {
    write_file("a", page.file())
    expect run_command("write a --page 1 --revision 2").exit_code == 0
    expect run_command("read a") == CommandResult { stdout: "a: page 1, revision 2\n" }
  })
}

test "a long comment and a long tail are kept" with scenarios {
  (header, tail) = ("P4 #{"0123456".repeat(20_000)}\n96 96\n", "the end".repeat(20_000))
  rows = Drawing(96, 96, is_tone).rows()
  with_tool(() => {
    write_file("a", concat([header, rows, tail]))
    expect run_command("write a --page 5 --revision 1").exit_code == 0
    labeled = contents("a")
    expect labeled.starts_with(header) and labeled.ends_with(tail)
    expect labeled.size == header.size + rows.size + tail.size
    expect run_command("read a") == CommandResult { stdout: "a: page 5, revision 1\n" }
  })
}

test "reading exits with the highest code, in whatever order the files come" with scenarios {
  with_tool(() => {
    write_file("labeled", labeled_by_hand(Label { page: 1, revision: 1 }).file())
    write_file("blank", Drawing(9, 9, (_, _) => false).file())
    expect run_command("read blank labeled").exit_code == 1
    expect run_command("read blank missing").exit_code == 2
    expect run_command("read missing blank").exit_code == 2
  })
}

test "of several pictures, only the first is the page" with scenarios {
  picture = Drawing(96, 96, is_tone).file()
  with_tool(() => {
    write_file("a", picture + picture)
    expect run_command("write a --page 5 --revision 1").exit_code == 0
    expect contents("a")[picture.size..] == picture

    write_file("first", contents("a")[..picture.size])
    expect run_command("read first") == CommandResult { stdout: "first: page 5, revision 1\n" }
  })
}
