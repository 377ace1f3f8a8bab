import ./drawing { Drawing, grain, is_tone, sketch }
import ./plain

fn prices_of(page: Drawing) -> Map<(Int, Int), Int> {
  var found = Map<(Int, Int), Int>()
  page.as_one_strip().each_price((x, y, price) => { found[(x, y)] = price })
  found
}

type Side = Int where 1 <= it <= 130

test "matches the plain rules" (width: Side, height: Side, seed: u32) {
  page = sketch(width, height, seed)
  expect prices_of(page) == plain.prices(page)
}

test "matches the plain rules on a page with plenty of shading" {
  page = sketch(195, 150, each(1, 2))
  expect prices_of(page) == plain.prices(page)
  expect prices_of(page).size > 1000
}

test "grain is cheaper than regular tone" {
  regular = prices_of(Drawing(80, 80, is_tone)).values().sorted()
  rough = prices_of(grain(80, 80, 12, 1)).values().sorted()
  expect rough[rough.size / 2] < regular[0]
}

test "regular tone isn't rough just because its dots have points" {
  diamonds = Drawing(80, 80, (x, y) => (x % 8 - 3).abs() + (y % 8 - 3).abs() <= 2)
  rough = prices_of(grain(80, 80, 12, 1)).values().sorted()
  expect rough[rough.size / 2] < prices_of(diamonds).values().sorted()[0]
}

test "nothing within 16 pixels of a line has a price" {
  line_x = each(63, 64, 71)
  found = prices_of(Drawing(130, 64, (x, y) => x == line_x or is_tone(x, y)))
  expect found.any(((x, _), _) => x < line_x) and found.any(((x, _), _) => x > line_x)
  expect found.all(((x, _), _) => (x - line_x).abs() > 16)
}

test "paper, solid ink, hatching and dotted lines have no price" {
  for page in [
    Drawing(96, 96, (_, _) => false),
    Drawing(96, 96, (_, _) => true),
    Drawing(96, 96, (x, y) => x % 6 == 0 or y % 6 == 0),
    Drawing(96, 96, (x, y) => x % 6 == 0 and y % 16 < 12),
    Drawing(96, 96, (x, y) => x % 8 < 4 and 46 <= y < 50),
    Drawing(96, 96, (x, y) => x % 8 < 4 and x / 4 == y / 4),
  ] {
    expect prices_of(page).is_empty()
  }
}

test "no flip that has a price changes the number of shapes" {
  page = grain(48, 48, 15, 1)
  count = plain.shapes(page).size
  expect prices_of(page).size > 50
  for (x, y), _ in prices_of(page) {
    var flipped = copy page
    flipped.flip(x, y)
    expect plain.shapes(flipped).size == count
  }
}
