// The header of a raw PBM file, which is "P4", the width and the height, with spaces or comments
// between them, and then one space. The rows follow, from the top. Each has a bit for every pixel,
// highest bit first and 1 for ink, and is padded to a whole byte.
must not panic

// Netpbm's own programs keep a width or a height in a C int.
pub type Side = Int where 1 <= it < 1 << 31

pub data Header { width: Side, height: Side, rows_at: Size }

pub table Problem | message: Str {
  not_pbm         | "it isn't a raw PBM (P4) file"
  plain_pbm       | "it's a plain PBM (P1) file, so save it as a raw one (P4)"
  bad_size        | "its width and height have to be numbers from 1 to 2,147,483,647"
  cut_short       | "the file ends before the picture does"
}

const line_ends = ascii_set("\r\n")
const digits = ascii_set("0123456789")

pub fn Header.row_size(self) -> Size { @width.ceil_div(8) }

// Returns where a row starts in the file. The row after the last one starts where the picture ends.
pub fn Header.row_at(self, y: Int) -> Int {
  require 0 <= y <= @height

  @rows_at + y * @row_size()
}

// Returns which byte of some packed rows holds a pixel, and a mask that has just its bit.
pub inline fn Header.locate(self, x: Size, y: Size) -> (Int, u8) {
  require x < @width, y < @height

  (y * @row_size() + x / 8, u8(0x80) >> (x % 8))
}

// Flips one pixel of some packed rows.
pub fn flip_pixel(edit rows: [u8], header: Header, x: Size, y: Size) {
  require x < header.width, y < header.height, (y + 1) * header.row_size() <= rows.size

  // Exactly one bit changes, and it's that pixel's.
  claim every at in 0..rows.size {
    rows[at] ^ (old rows)[at]
      == if at == y * header.row_size() + x / 8 { u8(1) << (7 - x % 8) } else { 0 }
  }

  (byte, mask) = header.locate(x, y)
  rows[byte] ^= mask
}

// Reads the start of a file. If it fails with `cut_short`, more of the file may finish the header.
pub fn read_header(bytes: [u8]) -> Header fails Problem {
  claim if succeeds { result.rows_at <= bytes.size }

  if bytes.starts_with("P1") { fail :plain_pbm }
  if not bytes.starts_with("P4") { fail :not_pbm }
  (width, width_end) = read_side(bytes, 2)
  (height, height_end) = read_side(bytes, width_end)
  rows_at = separator_end(bytes, height_end) else fail :bad_size
  Header { width, height, rows_at }
}

// Reads one or more separators and a number, and returns the number and where it ends.
fn read_side(bytes: [u8], from: Size) -> (Side, Size) fails Problem {
  require from <= bytes.size

  var start = separator_end(bytes, from) else fail :bad_size
  while separator_end(bytes, start) is some(next) { start = next }
  end = bytes.skip(start, digits)
  if end == bytes.size { fail :cut_short }  // More digits may follow.
  number = bytes[start..end].parse_digits(10) else fail :bad_size
  (Side.of(number) else fail :bad_size, end)
}

// If a space or a comment starts here, returns where it ends.
fn separator_end(bytes: [u8], at: Size) -> Size? fails Problem {
  claim if succeeds and result is some(end) { at < end <= bytes.size }

  byte = bytes.get(at) else fail :cut_short
  if byte is ' ' | '\t'..='\r' { return at + 1 }
  if byte != '#' { return none }
  at + (bytes[at..].find_in(line_ends) else fail :cut_short) + 1
}
