// Slow and obvious versions of the rules in README.md, which share nothing with the real ones.
import ./drawing { Drawing }

// Returns the pixels of the shape that has this one.
fn shape_at(page: Drawing, x: Int, y: Int, edit seen: List<Bool>) -> List<(Int, Int)> {
  var shape: List<(Int, Int)> = [(x, y)], next = 0
  seen[y * page.width + x] = true
  while shape.get(next) is some((from_x, from_y)) {
    next += 1
    for to_y in from_y - 1..=from_y + 1 {
      for to_x in from_x - 1..=from_x + 1 {
        if page.is_ink(to_x, to_y) and not seen[to_y * page.width + to_x] {
          seen[to_y * page.width + to_x] = true
          shape.push((to_x, to_y))
        }
      }
    }
  }

  shape
}

pub fn shapes(page: Drawing) -> List<List<(Int, Int)>> {
  var found = List<List<(Int, Int)>>(), seen = List.filled(page.ink.size, false)
  for i, is_ink in page.ink {
    if is_ink and not seen[i] {
      found.push(shape_at(page, i % page.width, i / page.width, edit seen))
    }
  }

  found
}

fn extent(places: [Int]) -> Int { (places.max() else 0) - (places.min() else 0) + 1 }

pub fn line_art(page: Drawing) -> Drawing {
  var art = copy page
  for shape in shapes(page) {
    side = max(extent(shape.map(pixel => pixel.0)), extent(shape.map(pixel => pixel.1)))
    if side <= 8 or (side <= 16 and 100 * shape.size >= 40 * side * side) {
      for (x, y) in shape { art.flip(x, y) }
    }
  }

  art
}
