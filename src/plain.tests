// Slow and obvious versions of the rules in README.md. They share only the parity checks with the
// real ones.
import ./drawing { Drawing }
import ./parity

// Returns the pixels of the shape that has this one.
fn shape_at(page: Drawing, x: Int, y: Int, edit seen: List<Bool>) -> List<(Int, Int)> {
  var shape: List<(Int, Int)> = [(x, y)], next = 0
  seen[y * page.width + x] = true
  while shape.get(next) is some((from_x, from_y)) {
    next += 1
    for to_y in from_y - 1..=from_y + 1 {
      for to_x in from_x - 1..=from_x + 1 {
        if page.is_ink(to_x, to_y) and not seen[to_y * page.width + to_x] {
          seen[to_y * page.width + to_x] = true
          shape.push((to_x, to_y))
        }
      }
    }
  }

  shape
}

pub fn shapes(page: Drawing) -> List<List<(Int, Int)>> {
  var found = List<List<(Int, Int)>>(), seen = List.filled(page.ink.size, false)
  for i, is_ink in page.ink {
    if is_ink and not seen[i] {
      found.push(shape_at(page, i % page.width, i / page.width, edit seen))
    }
  }

  found
}

fn lowest(places: [Int]) -> Int { places.min() else panic("a shape has a pixel") }

fn extent(places: [Int]) -> Int { 1 - lowest(places) - lowest(places.map(place => -place)) }

fn is_dot(shape: [(Int, Int)]) -> Bool {
  side = max(extent(shape.map(pixel => pixel.0)), extent(shape.map(pixel => pixel.1)))
  side <= 8 or (side <= 16 and 100 * shape.size >= 40 * side * side)
}

// Returns each dot's left, top and area.
pub fn dots(page: Drawing) -> List<(Int, Int, Int)> {
  shapes(page)
    .filter(shape => is_dot(shape))
    .map(
      shape => (
        lowest(shape.map(pixel => pixel.0)),
        lowest(shape.map(pixel => pixel.1)),
        shape.size,
      )
    )
}

pub fn line_art(page: Drawing) -> Drawing {
  var art = copy page
  for shape in shapes(page).filter(shape => is_dot(shape)) {
    for (x, y) in shape { art.flip(x, y) }
  }

  art
}

const sides: List<(Int, Int)> = [(0, -1), (1, 0), (0, 1), (-1, 0)]
const corners: List<(Int, Int)> = [(-1, -1), (1, -1), (1, 1), (-1, 1)]

fn count_alike(page: Drawing, x: Int, y: Int, steps: [(Int, Int)]) -> Int {
  steps.count(((right, down)) => page.is_ink(x + right, y + down) == page.is_ink(x, y))
}

// Whether a flip leaves the shapes as they were: the ink around the pixel is all in one piece, and
// there's paper at one of its sides.
fn keeps_shapes(page: Drawing, x: Int, y: Int) -> Bool {
  ring = Drawing(3, 3, (i, j) => (i, j) != (1, 1) and page.is_ink(x + i - 1, y + j - 1))
  shapes(ring).size == 1 and sides.any(((right, down)) => not page.is_ink(x + right, y + down))
}

// The areas are scaled by their count, so that their mean is a whole number.
fn smoothness_of(areas: [Int]) -> Int {
  mean = areas.sum()
  variance = areas.sum(area => (area * areas.size - mean).pow(2)) / areas.size
  (16 * mean * mean).ceil_div(mean * mean + 8 * variance)
}

// Returns the price of each (x, y) that isn't protected.
pub fn prices(page: Drawing) -> Map<(Int, Int), Int> {
  art_cells =
    Set.of(shapes(line_art(page)).flat_map(shape => shape.map(((x, y)) => (x / 16, y / 16))))
  all_dots = dots(page)
  var found = Map<(Int, Int), Int>()
  for row in 0..page.height.ceil_div(16) {
    for column in 0..page.width.ceil_div(16) {
      if art_cells.any(((c, r)) => (c - column).abs() <= 1 and (r - row).abs() <= 1) { continue }

      // Here a dot's position is in cells, from this one.
      placed = all_dots.map(((x, y, area)) => (x / 16 - column, y / 16 - row, area))
      is_among_dots = corners.all(
        ((right, down)) => placed.any(((c, r, _)) => 1 <= c * right <= 2 and 1 <= r * down <= 2)
      )
      if not is_among_dots { continue }

      areas = placed.filter(((c, r, _)) => c.abs() <= 1 and r.abs() <= 1).map(dot => dot.2)
      for (x, y) in List.filled_by(256, i => (16 * column + i % 16, 16 * row + i / 16)) {
        alike_sides = count_alike(page, x, y, sides)
        if alike_sides == 4 or not keeps_shapes(page, x, y) { continue }
        smoothness = smoothness_of(areas)
        found[(x, y)] = (1 + 2 * alike_sides + count_alike(page, x, y, corners)) * smoothness
      }
    }
  }

  found
}

// Returns the sums that change when these pixels are flipped.
pub fn checks_of(pixels: [(Int, Int)]) -> u64 {
  var sums = u64(0)
  for (x, y) in pixels { sums ^= parity.columns[parity.group_at(x, y)].checks() }
  sums
}

// Returns the lowest price of changing these sums, by a search that has no trellis and no groups.
// It settles the lowest check first, and keeps the cheapest way to leave each set of sums wrong.
pub fn lowest_total(priced: Map<(Int, Int), Int>, wanted: u64) -> Int? {
  offers = priced.map((pixel, price) => (checks_of([pixel]), price))
  var totals = Map.of_pairs([(wanted, 0)])
  for check in 0..64 {
    for (checks, price) in offers.filter(offer => offer.0.trailing_zeros() == check) {
      for wrong, total in copy totals {
        edit best = totals.get_or_insert(wrong ^ checks, total + price)
        best = min(best, total + price)
      }
    }

    totals.retain((wrong, _) => wrong.trailing_zeros() > check)
  }

  totals.get(0).map(total => total)
}
