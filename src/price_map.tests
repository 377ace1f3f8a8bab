// These tests run `prices`.
import server/scenarios { CommandResult, run_command, write_file }
import ./drawing { Drawing, is_tone }
import ./machine { contents, failure, make_link, set_mode, with_small_page, with_tool }
import ./plain
import ./samples { p1_r1, p2_r1 }

test "the picture of prices shows each price, and leaves protected pixels as they are"
    with scenarios {
  page = Drawing(53, 560, (x, y) => y == 3 or (y >= 480 and is_tone(x, y)))
  var grays = page.ink.map(is_ink => if is_ink { u8(0) } else { 255 })
  for (x, y), price in plain.prices(page) { grays[y * 53 + x] = u8(48 + price) }
  with_tool(() => {
    write_file("a", page.file())
    expect run_command("prices a --out b") == CommandResult {}
    expect contents("b") == concat(["P5\n# tonelabel prices\n53 560\n255\n", grays])
    expect run_command("prices a --out a") == failure(2, "--out is an input")
    expect contents("a") == page.file()
  })
}

fn wont_replace(out: Str) -> CommandResult {
  failure(2, "{out}: it isn't a picture of prices, so it won't be replaced")
}

test "prices --out *.pbm leaves both pages as they were" with scenarios {
  with_tool(() => {
    write_file("a.pbm", p1_r1)
    write_file("b.pbm", p2_r1)
    expect run_command("prices --out a.pbm b.pbm") == wont_replace("a.pbm")
    expect contents("a.pbm") == p1_r1 and contents("b.pbm") == p2_r1
    expect run_command("read a.pbm b.pbm")
      == CommandResult { stdout: "a.pbm: page 1, revision 1\nb.pbm: page 2, revision 1\n" }
  })
}

test "prices doesn't replace a scan, a script or a picture without its two lines" with scenarios {
  with_tool(() => {
    write_file("a.pbm", p1_r1)
    for work in [
      "P5\n# tonelabel prices, retouched\n2 1\n255\nAB",
      "P5\r\n# tonelabel prices\r\n2 1\r\n255\nAB",
      "P5\n# tonelabel prices",
      "P5\n2 1\n255\nAB",
      "#!/bin/sh\n",
      "\n",
    ] {
      write_file("scan.pgm", work)
      expect run_command("prices a.pbm --out scan.pgm") == wont_replace("scan.pgm")
      expect contents("scan.pgm") == work.bytes
    }
  })
}

test "prices replaces an empty file, and then its own picture" with scenarios {
  with_tool(() => {
    write_file("a.pbm", p1_r1)
    write_file("p.pgm", "")
    for _ in 0..2 {
      expect run_command("prices a.pbm --out p.pgm") == CommandResult {}
      expect contents("p.pgm").starts_with("P5\n# tonelabel prices\n32 24\n255\n")
    }
  })
}

test "prices leaves a file that it may write but can't read" with scenarios {
  work = each("", "P5\n# tonelabel prices\n", "their page")
  with_tool(() => {
    write_file("a", p1_r1)
    write_file("b", work)
    set_mode("b", 0o200)
    expect run_command("prices a --out b") == failure(2, "b: access is denied")
    set_mode("b", 0o600)
    expect contents("b") == work.bytes
  })
}

const prices_mark = "P5\n# tonelabel prices\n"

// The file starts like a picture of prices for each number of bytes, and then goes its own way.
test "prices replaces a file just if it's empty or a picture of prices, even through a link" (
  rest: List<u8>,
  out_is_link: Bool,
) with scenarios {
  out = if out_is_link { "link" } else { "work" }
  with_tool(() => {
    write_file("a", Drawing(1, 2, (_, _) => true).file())
    make_link("work", "link")
    for size in 0..=prices_mark.size {
      work = concat([prices_mark.bytes[..size], rest])
      write_file("work", work)
      drawn = run_command("prices a --out {out}")
      if work.is_empty() or work.starts_with(prices_mark) {
        expect drawn == CommandResult {}
        expect contents("work") == concat([prices_mark, "1 2\n255\n", [0, 0]])
      } else {
        expect drawn == wont_replace(out)
        expect contents("work") == work
      }
    }
  })
}

test "whatever fails, prices leaves nothing that its next run would refuse" with scenarios {
  with_small_page(() => scenarios.check_all_or_nothing("prices a --out b"))
}

test "two runs of prices at once don't refuse each other's picture" with scenarios {
  with_small_page(() => scenarios.check_concurrent("prices a --out b", "prices a --out b"))
}
