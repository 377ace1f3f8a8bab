// Draws a page's prices as a gray picture (PGM), so that an artist can see what's protected.
import io
import ./page_file { PageFile }

// A protected pixel keeps its color. Any other is this gray, plus its price.
const darkest_gray: u8 = 48

// Every picture starts with these lines, which tell it from a file that mustn't be replaced.
const first_lines = "P5\n# tonelabel prices\n"

pub fn draw(page: PageFile, add: fn([u8]) fails io.Error) {
  width = page.header.width
  add("{first_lines}{width} {page.header.height}\n255\n")
  for index in 0..page.strip_count() {
    (top, bottom) = page.strip_rows(index)
    var grays = List.filled(width * (bottom - top), u8(0))
    rows = page.rows(top, bottom)
    for y in 0..bottom - top {
      for x in 0..width {
        (byte, mask) = page.header.locate(x, y)
        grays[y * width + x] = if rows[byte] & mask != 0 { 0 } else { 255 }
      }
    }

    page.strip(index)
      .each_price((x, y, price) => { grays[(y - top) * width + x] = darkest_gray + price })

    add(grays)
  }
}

// Whether a picture can go there without destroying anything. Fails if the file can't be read.
pub fn may_save_to(out: Path) -> Bool {
  claim if succeeds and result { has_no_work_to_lose(out) }

  if is_standard_stream(out) or io.stat(out)?.kind != :file { return true }
  var start = List.filled(first_lines.size, u8(0))
  size = io.open(out).read_at(0, edit start)
  size == 0 or start[..size] == first_lines.bytes
}

// Whether it's a stream, or has been found to be no regular file, or one that's empty or is a
// picture of prices.
pub spec fn has_no_work_to_lose(out: Path) -> Bool {
  is_standard_stream(out)
    or (any io.stat(path) returned found { identical(path, out) and found?.kind != :file })
    or every contents: List<u8> {
      if io.holds(out.display(), contents) {
        contents.is_empty() or contents.starts_with("P5\n# tonelabel prices\n")
      }
    }
}

// These names are written as streams, and never replaced, even if the shell points one at a file.
fn is_standard_stream(out: Path) -> Bool {
  out.display() is "/dev/stdout" | "/dev/fd/1" | "/dev/stderr" | "/dev/fd/2"
}
