// Tells dots from line art. Ink that touches, even at a corner, is one shape. A shape is a dot if
// it's a speck, or is small and solid. Every other shape is line art.
import ./bitmap { Bitmap }

pub const max_dot_side = 16
const max_speck_side = 8

// Takes the longer side of a shape's bounding box, and how many pixels it has. A round or diamond
// dot fills at least half of its square, and a short stroke fills much less.
fn is_dot(side: Int, area: Int) -> Bool {
  side <= max_speck_side or (side <= max_dot_side and 5 * area >= 2 * side * side)
}

// A dot's position is the top left corner of its bounding box.
pub data Dot { x: Size, y: Size, area: u16 }

// Returns the ink without its dots, and calls visit with each of those.
pub simd fn line_art(ink: Bitmap, visit: fn(Dot)) -> Bitmap {
  var art = copy ink
  for y in 0..art.height {
    // Each word has 48 pixels to look at, and 8 on either side for their neighbors.
    for left in -8..art.width - 8 by 48 {
      row = art.word(left, y)

      // A shape's first pixel has no ink to its left or above it.
      var corners = row & ~(row >> 1) & ~widen(art.word(left, y - 1)) & 0x00ff_ffff_ffff_ff00
      while corners != 0 {
        if erase_dot(edit art, left + 63 - corners.trailing_zeros(), y) is some(dot) { visit(dot) }
        corners &= corners - 1
      }
    }
  }

  art
}

// Erases the shape at this pixel if it's a dot. The flood fill goes a row at a time, and gives up
// as soon as the shape is too large, or turns out to start in a higher row, where it was tried
// already.
inline fn erase_dot(edit art: Bitmap, x: Int, top: Int) -> Dot? {
  left = (x & ~7) - 24

  // shape[1] is the top row, so that every row has one above it and one below.
  var shape = [u64(0); max_dot_side + 3], outline = u64(0), height = 0, row = 1
  var seeds = u64(1) << (63 - (x - left))
  while row <= height + 1 {
    ink = art.word(left, top + row - 1)
    found = whole_runs(seeds & ink, ink) & ~shape[row]
    var step = 1
    if found != 0 {
      shape[row] |= found
      outline |= found
      height = max(height, row)
      if height > max_dot_side or span(outline) > max_dot_side { return none }
      if widen(found) & art.word(left, top + row - 2) & ~shape[row - 1] != 0 { step = -1 }
    }

    row += step
    if row == 0 { return none }
    if row <= height + 1 { seeds = widen(shape[row - 1] | shape[row + 1]) }
  }

  if height == 0 { return none }  // It was erased from another of its corners.
  var area = 0
  for i in 1..=height { area += shape[i].count_ones() }
  if not is_dot(max(height, span(outline)), area) { return none }
  for i in 1..=height { art.erase(left, top + i - 1, shape[i]) }
  Dot { x: left + outline.leading_zeros(), y: top, area: u16(area) }
}

// Adds each pixel's left and right neighbors.
inline fn widen(pixels: u64) -> u64 { pixels | (pixels <<% 1) | (pixels >> 1) }

// Returns the distance from the first pixel to the last, counting both.
inline fn span(pixels: u64) -> Int { 64 - pixels.leading_zeros() - pixels.trailing_zeros() }

// Extends the seeds along their runs of ink, by up to 31 pixels, which is too far for any dot.
inline fn whole_runs(seeds: u64, ink: u64) -> u64 {
  var runs = seeds, unbroken = ink
  for doubling in 0..5 {
    runs |= unbroken & (runs >> (1 << doubling))
    unbroken &= unbroken >> (1 << doubling)
  }

  // A carry runs to the left end of each run.
  runs | (ink & ~(ink +% runs))
}
