import ./drawing { Drawing, grain }
import ./plain

// Draws a shape with its corner at (x, 1), and says whether it's kept. It's never kept in part.
fn is_line_art(x: Int, is_ink: fn(Int, Int) -> Bool) -> Bool {
  page = Drawing(100, 20, (at_x, at_y) => at_x >= x and at_y >= 1 and is_ink(at_x - x, at_y - 1))
  art = line_art(page.bitmap(), _ => {})
  expect art == page.bitmap() or art == Drawing(100, 20, (_, _) => false).bitmap()
  art == page.bitmap()
}

test "a dot is at most 16 pixels across, wherever it falls in a word" {
  at = each(0..49)
  expect not is_line_art(at, (x, y) => x < 16 and y < 16)
  expect is_line_art(at, (x, y) => x < 17 and y < 16)
  expect is_line_art(at, (x, y) => x < 16 and y < 17)
}

test "a stroke is line art as soon as it's longer than a speck" {
  expect not is_line_art(5, (x, y) => x < 8 and y == 0)
  expect is_line_art(5, (x, y) => x < 9 and y == 0)
  expect is_line_art(5, (x, y) => x + y == 8)
  expect not is_line_art(5, (x, y) => x < 10 and y < 4)
  expect is_line_art(5, (x, y) => x < 10 and y < 4 and x + y > 0)
}

test "a dot that touches a line at a corner is part of the line" {
  expect is_line_art(5, (x, y) => (x < 4 and y < 4) or (x >= 4 and y == 4))
  expect is_line_art(5, (x, y) => (x < 4 and 1 <= y < 5) or (x >= 4 and y == 0))
}

fn expect_plain_answer(page: Drawing) {
  var found = List<(Int, Int, Int)>()
  art = line_art(page.bitmap(), dot => found.push((dot.x, dot.y, dot.area)))
  expect art == plain.line_art(page).bitmap()
  expect found.sorted() == plain.dots(page).sorted()
}

type Side = Int where 1 <= it <= 70
type Percent = Int where 20 <= it <= 60  // Shapes of every size and form turn up around 40%.

test "matches a plain flood fill" (width: Side, height: Side, percent: Percent, seed: u32) {
  page = grain(width, height, percent, seed)
  expect_plain_answer(page)
}

test "matches a plain flood fill on hundreds of tangled shapes" {
  page = grain(200, 120, each(28, 33, 38), 1)
  expect_plain_answer(page)
}
