// These tests run `write`. Those of its waiting for a turn are in turns.tests.
import file_details
import system
import server/scenarios { CommandResult, run_command, write_file }
import ./drawing { Drawing, grain, is_tone, labeled_by_hand, sketch }
import ./machine {
  as_another_program, at_each_pause, contents, cut_power, failure, make_link, small_page,
  with_small_page, with_tool,
}
import ./plain
import ./samples { p1_r1, p7_r1 }

// Which pixels are flipped

// Returns the pixels that differ between two files of this page, which have to match in all else.
fn flipped_pixels(page: Drawing, file: [u8]) -> List<(Int, Int)> {
  before = page.file()
  row_size = page.width.ceil_div(8)
  rows_at = before.size - row_size * page.height
  expect file.size == before.size and file[..rows_at] == before[..rows_at]
  var pixels = List<(Int, Int)>()
  for i in 0..file.size - rows_at {
    changed = file[rows_at + i] ^ before[rows_at + i]
    for bit in 0..8 {
      if (changed >> (7 - bit)) & 1 == 1 { pixels.push((i % row_size * 8 + bit, i / row_size)) }
    }
  }

  pixels
}

test "any label reads back, and no protected pixel changes" (label: Label, seed: u32)
    with scenarios {
  // There's a line down the right, and the rows end in the middle of a byte.
  rough = grain(125, 96, 12, seed)
  page =
    Drawing(125, 96, (x, y) => x == 120 or if y < 64 { is_tone(x, y) } else { rough.is_ink(x, y) })
  priced = plain.prices(page)
  with_tool(() => {
    write_file("a", page.file())
    written = run_command("write a --page {label.page} --revision {label.revision}")
    pixels = flipped_pixels(page, contents("a"))
    expect pixels.all(pixel => priced.has(pixel))
    cost = pixels.sum(pixel => priced[pixel])
    expect written == CommandResult { stdout: "a: {label} ({pixels.size} flips, cost {cost})\n" }

    write_file("renamed", contents("a"))
    expect run_command("read renamed") == CommandResult { stdout: "renamed: {label}\n" }
  })
}

// Writes the label, compares its cost with a plain search over every priced pixel, both for the
// page and for each strip, and returns the flips. It has to be refused just if that search finds
// nothing.
fn expect_cheapest(page: Drawing, label: Label) -> List<(Int, Int)> {
  priced = plain.prices(page)
  ink = List
    .filled_by(page.ink.size, i => (i % page.width, i / page.width))
    .filter(((x, y)) => page.is_ink(x, y))
  lowest = plain.lowest_total(priced, plain.checks_of(ink) ^ label.sums())

  write_file("a", page.file())
  written = run_command("write a --page {label.page} --revision {label.revision}")
  pixels = flipped_pixels(page, contents("a"))
  expect written.exit_code == if lowest is none { 1 } else { 0 }
  expect pixels.all(pixel => priced.has(pixel))
  expect pixels.sum(pixel => priced[pixel]) == (lowest else 0)

  for strip, own_flips in pixels.group_by(((_, y)) => y / page_file.strip_height) {
    var own_prices = copy priced
    own_prices.retain(((_, y), _) => y / page_file.strip_height == strip)
    expect plain.lowest_total(own_prices, plain.checks_of(own_flips))
      == own_flips.sum(pixel => priced[pixel])
  }

  pixels
}

fn strips_of(pixels: [(Int, Int)]) -> Set<Int> {
  Set.of(pixels.map(((_, y)) => y / page_file.strip_height))
}

test "each strip's flips are the cheapest for its sums, and so are the page's" with scenarios {
  set_time_limit(120s)

  // The shading straddles the edge between two strips.
  page = Drawing(64, 600, (x, y) => 432 <= y < 592 and is_tone(x, y))
  with_tool(() => {
    expect strips_of(expect_cheapest(page, Label { page: 7, revision: 1 })) == Set.of([0, 1])
  })
}

test "the flips are the cheapest when prices are mixed, in three batches of strips" with scenarios {
  set_time_limit(120s)

  // The second patch straddles the edge between two batches, and the last one ends the page. Tone
  // gives way to grain in each of them.
  rough = grain(48, 8280, 12, 1)
  page = Drawing(48, 8280, (x, y) => {
    top = [0, 4048, 8200].first_where(top => 0 <= y - top < 80) else return false
    if y - top < 20 { is_tone(x, y) } else { rough.is_ink(x, y) }
  })

  with_tool(() => {
    expect strips_of(expect_cheapest(page, Label { page: 7, revision: 1 })) == Set.of([0, 7, 8, 16])
  })
}

// Some of these pages have plenty of shading, some have barely enough, and some have too little.
test "any label's flips are the cheapest, and it's refused only if there are none" (
  label: Label,
  seed: u32,
) with scenarios {
  set_time_limit(120s)
  page = sketch(96, 80, seed)
  with_tool(() => { _ = expect_cheapest(page, label) })
}

test "shading is found in any strip of a tall page" with scenarios {
  set_time_limit(120s)
  patch_top = each(0, 3700, 4200, 4608)
  page = Drawing(64, 4700, (x, y) => 0 <= y - patch_top < 92 and is_tone(x, y))
  with_tool(() => {
    write_file("a", page.file())
    expect run_command("write a --page 1 --revision 2").exit_code == 0
    expect run_command("read a") == CommandResult { stdout: "a: page 1, revision 2\n" }
  })
}

// A page of sand tone from the owner's cases. Each number is a row.
const sand_rows: List<u64> = [
  0x2401000408000300, 0x0018040800060862, 0x0008101002000044, 0x1015000300240301,
  0x0000204000001004, 0x0600040000010020, 0x4000062000020028, 0x0000101000004044,
  0x2240080040020441, 0x0102110002080100, 0x0041001100042000, 0x00404810010a0018,
  0x4048140000000000, 0x0b20027004011000, 0x4000400040000000, 0x1100604840140040,
  0x0400100000540040, 0x0040000402000005, 0x0810000204420800, 0x0422400000000000,
  0x0002004000000010, 0x0040242000180410, 0x0000002200000808, 0x0000100008000000,
  0x010200000000400e, 0x4400010140002001, 0x0800000020000002, 0x0018010000004010,
  0x0000020011000010, 0x0002000002000420, 0x1000080020003000, 0x1000031928000010,
  0x00080038000a0000, 0x0001080100412011, 0x10410044200a0040, 0x0014042000001800,
  0x1300121002000440, 0x0200080010480000, 0x104c400020480010, 0x2050004150100800,
  0x0010000200010010, 0x4000004400222000, 0x0002000411200401, 0x0200430100180000,
  0x4001100410030108, 0x1009003100010009, 0x0600000810100440, 0x0100061000100402,
  0x0061024040040202, 0x0461110300002000, 0x021c110000000028, 0x0040142c00000023,
  0x2828481000000055, 0x2201101000052008, 0x2002404008000202, 0x0108620010003204,
  0x0044001400001100, 0x1008001000312002, 0x4200084000000440, 0x000403150240000a,
  0x0010004000200008, 0x0000000440000010, 0x0a42180802003000, 0x4004100000000101,
]

fn sand() -> Drawing {
  Drawing(64, 64, (x, y) => (sand_rows[y] >> (63 - x)) & 1 == 1)
}

// Expects a write to flip just these pixels, which are numbered along the rows, and returns the
// page that it leaves.
fn expect_flips(page: Drawing, label: Label, news: Str, numbers: [Int]) -> Drawing {
  pixels = numbers.map(number => (number % page.width, number / page.width))
  write_file("sand.pbm", page.file())
  expect run_command("write sand.pbm --page {label.page} --revision {label.revision}")
    == CommandResult { stdout: "sand.pbm: {label} ({news})\n" }
  expect flipped_pixels(page, contents("sand.pbm")) == pixels
  var flipped = copy page
  for (x, y) in pixels { flipped.flip(x, y) }
  flipped
}

test "a page gets the very flips that earlier releases gave it" with scenarios {
  (first, second) = (Label { page: 12, revision: 3 }, Label { page: 65_535, revision: 0 })
  with_tool(() => {
    var page = expect_flips(sand(), first, "21 flips, cost 346", [
      1182, 1305, 1369, 1387, 1751, 1814, 1831, 1894, 2011, 2219, 2222, 2261, 2388, 2409, 2412,
      2607, 2663, 2670, 2717, 2927, 3029,
    ])

    _ = expect_flips(page, first, "0 flips, cost 0", [])
    _ = expect_flips(page, second, "14 flips, cost 301", [
      1368, 1369, 2012, 2013, 2074, 2094, 2412, 2467, 2476, 2775, 2863, 2987, 3035, 3051,
    ])

    expect run_command("read sand.pbm").stdout == "sand.pbm: page 65535, revision 0\n"
    page.flip(20, 37)
    _ = expect_flips(page, first, "1 flip, cost 8", [37 * 64 + 20])
  })
}

// What's kept, and what's refused

test "a new label replaces the old one, and the same one changes nothing" with scenarios {
  with_tool(() => {
    header = "P4 # inked by Aoi\n96 96\n"
    write_file("a", concat([header, Drawing(96, 96, is_tone).rows(), "the end"]))
    for revision in 1..=3 {
      expect run_command("write a --page 5 --revision {revision}").exit_code == 0
      expect run_command("read a") == CommandResult { stdout: "a: page 5, revision {revision}\n" }
    }

    labeled = contents("a")
    expect labeled.starts_with(header) and labeled.ends_with("the end")
    expect run_command("write a --page 5 --revision 3")
      == CommandResult { stdout: "a: page 5, revision 3 (0 flips, cost 0)\n" }
    expect contents("a") == labeled
  })
}

test "a long comment and a long tail are kept" with scenarios {
  (header, tail) = ("P4 #{"0123456".repeat(20_000)}\n96 96\n", "the end".repeat(20_000))
  rows = Drawing(96, 96, is_tone).rows()
  with_tool(() => {
    write_file("a", concat([header, rows, tail]))
    expect run_command("write a --page 5 --revision 1").exit_code == 0
    labeled = contents("a")
    expect labeled.starts_with(header) and labeled.ends_with(tail)
    expect labeled.size == header.size + rows.size + tail.size
    expect run_command("read a") == CommandResult { stdout: "a: page 5, revision 1\n" }
  })
}

test "of several pictures, only the first is the page" with scenarios {
  picture = Drawing(96, 96, is_tone).file()
  with_tool(() => {
    write_file("a", picture + picture)
    expect run_command("write a --page 5 --revision 1").exit_code == 0
    expect contents("a")[picture.size..] == picture

    write_file("first", contents("a")[..picture.size])
    expect run_command("read first") == CommandResult { stdout: "first: page 5, revision 1\n" }
  })
}

test "a page with too little freedom is refused and left as it was" with scenarios {
  with_tool(() => {
    for page in [
      Drawing(1, 1, (_, _) => true),
      Drawing(96, 96, (x, y) => x % 6 == 0 or y % 6 == 0),
      Drawing(48, 48, (x, y) => x % 16 == 8 and y % 16 == 8),
      labeled_by_hand(Label { page: 1, revision: 1 }),
    ] {
      write_file("a", page.file())
      expect run_command("write a --page 1 --revision 2")
        == failure(1, "a: too little shading to hold this label")
      expect contents("a") == page.file()
    }
  })
}

test "a page that can't take a new label keeps its old one" with scenarios {
  with_tool([("lines.pbm", p7_r1)], () => {
    expect run_command("write lines.pbm --page 7 --revision 2")
      == failure(1, "lines.pbm: too little shading to hold this label")
    expect run_command("read lines.pbm").stdout == "lines.pbm: page 7, revision 1\n"
  })
}

test "a label that's out of range or incomplete is refused" with scenarios {
  file = Drawing(96, 96, is_tone).file()
  with_tool(() => {
    write_file("a", file)
    for options in ["--page 65536 --revision 1", "--page 1 --revision -1", "--page 1"] {
      expect run_command("write a {options}").exit_code == 2
      expect contents("a") == file
    }
  })
}

// Failures, kills and power cuts

test "whatever fails during a write, the file is the old page or the labeled one" with scenarios {
  with_small_page(() => scenarios.check_all_or_nothing("write a --page 1 --revision 2"))
}

test "a label that's written through a link to another folder lasts" with scenarios {
  with_tool([("pages/a", small_page().file())], () => {
    make_link("pages/a", "link")
    scenarios.check_all_or_nothing("write link --page 1 --revision 2")
  })
}

test "a label that's reported for a page that was just copied in lasts" with scenarios {
  name = each("pages/a", "link")
  with_tool([("pages/other", [])], () => {
    make_link("pages/a", "link")
    as_another_program(() => io.save("pages/a", p1_r1, durable: false))
    expect run_command("write {name} --page 1 --revision 1")
      == CommandResult { stdout: "{name}: page 1, revision 1 (0 flips, cost 0)\n" }

    cut_power(each(0..10))
    expect contents("pages/a") == p1_r1
    expect run_command("read pages/a") == CommandResult { stdout: "pages/a: page 1, revision 1\n" }
  })
}

// Other programs' saves

test "a page that's saved while a write waits for a slow disk is kept" with scenarios {
  with_small_page(() => {
    scenarios.set_disk_fault(:slow(10s))
    writing = scenarios.start_command("write a --page 1 --revision 2")
    scenarios.wait(5s)
    write_file("a", "their page")
    expect writing.wait_for_exit(1m) == 2
    expect contents("a") == "their page".bytes
  })
}

test "another program's save during a write is kept, unless it comes as the file is replaced"
    with scenarios {
  var chances_to_lose = 0
  at_each_pause((edit pause) => with_small_page(() => {
    (_, saved) = pause.run("write a --page 1 --revision 2", _ => write_file("a", "their page"))
    if saved is not none and contents("a") != "their page".bytes { chances_to_lose += 1 }
  }))

  // No look at the file can cover the rename itself.
  expect chances_to_lose == 1
}

// The one thing about a file that a save changes.
type Sign = size | time | identity

type SaveOutcome = was_labeled | stopped_the_write | lost | came_after

fn save_with_one_sign(path: Path, file: [u8], sign: Sign) {
  as_another_program(() => {
    before = io.open(path).stat()
    if sign is :identity { io.save(path, file) } else { io.open_to_write(path).write_at(0, file) }
    time = if sign is :time { system.FileTime.from_seconds(1) } else { before.modified }
    file_details.set_times(path, time, time)

    after = io.open(path).stat()
    expect (after.size != before.size) == (sign is :size)
    expect after.is_same_file(before) == (sign is not :identity)
  })
}

test "a write keeps another program's save, even if only its size, time or identity shows it"
    with scenarios {
  // The pixels are the same, so the sums can't give the save away.
  sign = each(Sign.all)
  rows = small_page().rows()
  ours = concat(["P4 64 64 ", rows, "ours"])
  theirs = concat(["P4 64 64 ", rows, if sign is :size { "a longer end" } else { "hers" }])
  var outcomes = List<SaveOutcome>()
  at_each_pause((edit pause) => with_tool([("a", ours)], () => {
    (written, saved) =
      pause.run("write a --page 1 --revision 2", _ => save_with_one_sign("a", theirs, sign))
    if saved is none { return }
    if written.exit_code != 0 {
      expect written == failure(2, "a: it has changed since it was read")
      expect contents("a") == theirs
      outcomes.push(:stopped_the_write)
    } else if contents("a") == theirs {
      outcomes.push(:came_after)
    } else {
      outcomes.push(if contents("a").ends_with("ours") { :lost } else { :was_labeled })
    }
  }))

  // Only a save that comes just as the file is replaced is lost.
  expect outcomes.count(outcome => outcome is :lost) == 1
  outcomes.dedup()
  expect outcomes == [:was_labeled, :stopped_the_write, :lost, :came_after]
}

test "a write that changes nothing never reports on a page that's been saved over" with scenarios {
  // After the first write, one of these has the label already, and the other is still refused.
  has_shading = each(false, true)
  ours = Drawing(64, 600, (x, y) => has_shading and y >= 500 and is_tone(x, y)).file()
  theirs = Drawing(64, 600, (x, y) => y < 96 and is_tone(x, y)).file()
  command = "write a --page 1 --revision 2"
  at_each_pause((edit pause) => with_tool(() => {
    write_file("a", ours)
    expect run_command(command).exit_code == if has_shading { 0 } else { 1 }
    (written, saved) = pause.run(command, _ => write_file("a", theirs))

    // It fails and keeps their page, unless that came early enough to be the one that's labeled.
    if written.exit_code == 2 {
      expect contents("a") == theirs
    } else if saved is not none {
      expect written.exit_code == 0
      expect run_command("read a") == CommandResult { stdout: "a: page 1, revision 2\n" }
    }
  }))
}
