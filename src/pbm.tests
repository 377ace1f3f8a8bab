test "a header gives the size and where the rows start" {
  header = read_header("P4\n17 3\nabc")
  expect header == Header { width: 17, height: 3, rows_at: 8 }
  expect header.row_size() == 3 and header.row_at(3) == 17
}

test "a row's first pixel is its highest bit, and each row starts a byte" {
  header = Header { width: 17, height: 3, rows_at: 8 }
  expect header.locate(0, 0) == (0, 0x80) and header.locate(15, 0) == (1, 0x01)
  expect header.locate(16, 2) == (8, 0x80)
}

test "comments and any spaces may separate the parts" {
  expect read_header("P4 # 9 9\r\n\t8#a\n2#b\nxx") == Header { width: 8, height: 2, rows_at: 19 }
}

test "rows that look like spaces or comments aren't part of the header" {
  expect read_header("P4 8 3\n\n#\n").rows_at == 7
}

test "any size reads back" (width: Side, height: Side) {
  text = "P4\n{width} {height}\n"
  expect read_header(text) == Header { width, height, rows_at: text.size }
}

test "other formats are refused" {
  expect read_header(each("", "P", "P5 1 1 255\n", "GIF89a")) fails :not_pbm
  expect read_header("P1 1 1\n0") fails :plain_pbm
}

test "impossible sizes are refused" {
  size = each("0 1", "1 0", "-1 1", "+1 1", "1x1", "1 1x", "2147483648 1", "1 99999999999999999999")
  expect read_header("P4 {size}\n") fails :bad_size
  expect read_header("P41 1\n") fails :bad_size
}

test "a header that stops anywhere asks for more" {
  text = "P4 # note\n120 34\n"
  expect read_header(text.bytes[..each(2..text.size)]) fails :cut_short
}

table LineEnd     | spelling: Str {
  line_feed       | "\n"
  carriage_return | "\r"
  both            | "\r\n"
}

type Separator = space | line_end(LineEnd) | comment(LineEnd)
data Field { before: List<Separator>, zeros: Zeros, number: Side }
type Zeros = Int where 0 <= it <= 24

fn Separator.spelling(self) -> Text {
  match self {
    :space => " "
    :line_end(end) => end.spelling
    :comment(end) => "# 0 x{end.spelling}"
  }
}

fn Field.spelling(self) -> Text {
  " {@before.map(separator => separator.spelling()).join("")}{"0".repeat(@zeros)}{@number}"
}

// A file's header is read in pieces, so where a piece ends must never decide the answer.
test "any header reads back, and asks for more wherever it stops" (width: Field, height: Field) {
  text = "P4{width.spelling()}{height.spelling()}\n"
  expect read_header(text)
    == Header { width: width.number, height: height.number, rows_at: text.size }
  for size in 2..text.size { expect read_header(text.bytes[..size]) fails :cut_short }
}
