// Tells dots from line art. Ink that touches, even at a corner, is one shape. A shape is a dot if
// it's a speck, or is small and solid. Every other shape is line art.
part dots_proof

import ./bitmap { Bitmap, has_pixel }

pub const max_dot_side = 16
const max_speck_side = 8

// Takes the longer side of a shape's bounding box, and how many pixels it has. A round or diamond
// dot fills at least half of its square, and a short stroke fills much less.
fn is_dot(side: Int, area: Int) -> Bool {
  side <= max_speck_side or (side <= max_dot_side and 5 * area >= 2 * side * side)
}

// A dot's position is the top left corner of its bounding box.
pub data Dot { x: Size, y: Size, area: u16 }

// Some pixels, for claims. Each row's highest bit is in column `origin`, and the first row is
// `top`. They're meant to fit in a square with this side, whose corner is (left, top).
pub spec data Patch { origin: Int, rows: List<u64>, left: Int, top: Int, side: Int }

pub spec fn Patch.has(self, x: Int, y: Int) -> Bool {
  opaque

  @rows.get(y - @top) is some(row) and has_pixel(row, @origin, x)
}

pub spec fn Patch.area(self) -> Int { @rows.sum(row => row.count_ones()) }

// README.md's rule, with its own numbers, so that a slip in the code's can't change it.
pub spec fn Patch.is_dot_sized(self) -> Bool {
  (@side <= 8 or (@side <= 16 and 100 * @area() >= 40 * @side * @side)) and every x: Int {
    every y: Int {
      if @has(x, y) { @left <= x < @left + @side and @top <= y < @top + @side }
    }
  }
}

// Whether it's all ink, and touches no other ink, even at a corner.
pub spec fn Patch.stands_apart_in(self, ink: Bitmap) -> Bool {
  every x: Int {
    every y: Int {
      if @has(x, y) {
        ink.is_ink(x, y) and every near_x in x - 1..=x + 1 {
          every near_y in y - 1..=y + 1 {
            if ink.is_ink(near_x, near_y) { @has(near_x, near_y) }
          }
        }
      }
    }
  }
}

pub spec fn is_in_dot(ink: Bitmap, x: Int, y: Int) -> Bool {
  opaque

  any patch: Patch {
    patch.has(x, y) and patch.is_dot_sized() and patch.stands_apart_in(ink)
  }
}

// Returns the ink without its dots, and calls visit with each of those.
pub simd fn line_art(ink: Bitmap, visit: fn(Dot)) -> Bitmap {
  claim result.width == ink.width and result.height == ink.height

  // No line art is missed: whatever is left out belongs to a dot.
  claim every x: Int {
    every y: Int {
      if ink.is_ink(x, y) { result.is_ink(x, y) or is_in_dot(ink, x, y) }
    }
  }

  var art = copy ink
  for y in 0..art.height {
    invariant lacks_only_dots(art, ink)

    // Each word has 48 pixels to look at, and 8 on either side for their neighbors.
    for left in -8..art.width - 8 by 48 {
      row = art.word(left, y)

      // A shape's first pixel has no ink to its left or above it.
      var corners = row & ~(row >> 1) & ~widen(art.word(left, y - 1)) & 0x00ff_ffff_ffff_ff00
      spec seen = art
      while corners != 0 {
        invariant lacks_only_dots(art, ink) and is_within(corners, row)

        x = left + 63 - corners.trailing_zeros()
        proof bitmap.word_has_its_pixels(seen, left, x, y)
        if erase_dot(edit art, x, y, proof_only(ink)) is some(dot) { visit(dot) }
        corners &= corners - 1
      }
    }
  }

  art
}

// A flood's word starts this far to the left of the byte that has its first pixel. It then has room
// on either side of that pixel for the widest dot and the paper beyond it, and still starts a byte.
const flood_margin = max_dot_side + 8

// Erases the shape at this pixel if it's a dot. The flood fill goes a row at a time, and gives up
// as soon as the shape is too large, or turns out to start in a higher row, where it was tried
// already.
inline fn erase_dot(edit art: Bitmap, x: Int, top: Int, page: ProofOnly<Bitmap>) -> Dot? {
  proved require lacks_only_dots(art, page), 0 <= x < art.width, 0 <= top < art.height
  claim lacks_only_dots(art, page)

  left = (x & ~7) - flood_margin

  // shape[1] is the top row, so that every row has one above it and one below.
  var shape = [u64(0); max_dot_side + 3], outline = u64(0), height = 0, row = 1
  var seeds = u64(1) << (63 - (x - left))
  spec first = seeds
  spec around = window(art, left, top)
  proof seed_is_central(x, first)
  while row <= height + 1 {
    invariant top + height <= art.height
    invariant is_flooding(around, shape, outline, height, row)
      and has_seeds(shape, outline, height, row, seeds, first)

    spec (had, had_outline, had_height, had_row, had_seeds) = (shape, outline, height, row, seeds)
    ink = art.word(left, top + row - 1)
    prove ink == around[row]
    found = whole_runs(seeds & ink, ink) & ~shape[row]
    var step = 1
    if found != 0 {
      shape[row] |= found
      outline |= found
      height = max(height, row)
      if height > max_dot_side or span(outline) > max_dot_side { return none }
      proof {
        found_is_ink(seeds, ink, had[row])
        ink_is_inside(art, left, top + row - 1)
      }

      prove art.pixels(left, top + row - 2) == around[row - 1]
      if widen(found) & art.word(left, top + row - 2) & ~shape[row - 1] != 0 { step = -1 }
    }

    row += step
    if row == 0 { return none }
    if row <= height + 1 { seeds = widen(shape[row - 1] | shape[row + 1]) }
    proof flooding_a_row(
      around, had, had_outline, had_height, had_row, had_seeds, first, shape, outline, height, row,
    )
  }

  if height == 0 { return none }  // It was erased from another of its corners.
  var area = 0
  for i in 1..height + 1 { area += shape[i].count_ones() }

  if not is_dot(max(height, span(outline)), area) { return none }
  spec before = art
  spec patch = patch_of(shape, outline, height, left, top)
  proof {
    flood_is_dot_sized(around, shape, outline, height, left, top)
    flood_stands_apart(art, shape, outline, height, left, top, first)
  }

  for i in 1..height + 1 {
    // The dot's rows so far are gone, and no other pixel is.
    invariant is_erased(art, before, patch, top + i - 1)

    spec last = art
    art.erase(left, top + i - 1, shape[i])
    proof erasing_a_row(art, last, before, patch, i - 1)
  }

  proof erasing_a_dot(art, before, page, patch)
  Dot { x: left + outline.leading_zeros(), y: top, area: u16(area) }
}

// Adds each pixel's left and right neighbors.
inline fn widen(pixels: u64) -> u64 { pixels | (pixels <<% 1) | (pixels >> 1) }

// Returns the distance from the first pixel to the last, counting both.
inline fn span(pixels: u64) -> Int { 64 - pixels.leading_zeros() - pixels.trailing_zeros() }

// Extends the seeds along their runs of ink, by up to 31 pixels, which is too far for any dot.
inline fn whole_runs(seeds: u64, ink: u64) -> u64 {
  // A carry runs to the left end of each run.
  runs = spread_right(seeds, ink)
  runs | (ink & ~(ink +% runs))
}

inline fn spread_right(seeds: u64, ink: u64) -> u64 {
  var runs = seeds, unbroken = ink
  for doubling in 0..5 {
    runs |= unbroken & (runs >> (1 << doubling))
    unbroken &= unbroken >> (1 << doubling)
  }

  runs
}
