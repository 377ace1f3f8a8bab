// Why only dots are erased. When a flood fill ends, no row has any more ink that touches the shape,
// so the shape stands apart. Erasing it then leaves every other shape whole.
part of dots

// Whether `art` is `ink` with some whole dots erased.
spec fn lacks_only_dots(art: Bitmap, ink: Bitmap) -> Bool {
  art.width == ink.width and art.height == ink.height and every x: Int {
    every y: Int { is_accounted_for(art, ink, x, y) }
  }
}

spec fn is_accounted_for(art: Bitmap, ink: Bitmap, x: Int, y: Int) -> Bool {
  if not art.is_ink(x, y) { return not ink.is_ink(x, y) or is_in_dot(ink, x, y) }
  ink.is_ink(x, y) and every near_x in x - 1..=x + 1 {
    every near_y in y - 1..=y + 1 { art.is_ink(near_x, near_y) == ink.is_ink(near_x, near_y) }
  }
}

// Facts about one word

spec fn is_within(pixels: u64, others: u64) -> Bool { pixels & ~others == 0 }

// Whether `held` has all the ink that touches these pixels, which are in its row or the next.
spec fn holds_neighbors(held: u64, ink: u64, pixels: u64) -> Bool {
  is_within(widen(pixels) & ink, held)
}

// A seed starts this far from the ends of its word, so a dot's neighbors are in the word too.
spec fn is_central(seed: u64) -> Bool {
  seed != 0 and is_within(seed, 0xff_0000_0000) and seed & (seed - 1) == 0
}

proof fn seed_is_central(x: Int, seed: u64) {
  require 0 <= x < 1 << 56, seed == u64(1) << (63 - (x - ((x & ~7) - flood_margin)))
  claim is_central(seed)
}

proof fn found_is_ink(seeds: u64, ink: u64, had: u64) {
  claim if whole_runs(seeds & ink, ink) & ~had != 0 { ink != 0 } by bits
}

// The pixels that come just after 17 of these in a row, which is too many for a dot.
spec fn after_long_run(pixels: u64) -> u64 {
  two = pixels & (pixels >> 1)
  four = two & (two >> 2)
  eight = four & (four >> 4)
  (eight & (eight >> 8) & (pixels >> 16)) >> 1
}

proof fn carrying_left(seeds: u64, spread: u64, ink: u64, cut: u64) {
  require is_within(seeds, spread),
    is_within(spread, ink),
    is_within((spread >> 1) & ink & ~spread, cut)

  spec runs = spread | (ink & ~(ink +% spread))
  claim is_within(seeds, runs) and is_within(spread, runs) and is_within(runs, ink) by bits
  claim is_within(widen(runs) & ink & ~runs, cut) by bits
}

proof fn long_run_stays(spread: u64, runs: u64, missed: u64) {
  require is_within(spread, runs), is_within(missed, after_long_run(spread))
  claim is_within(missed, after_long_run(runs)) by bits
}

proof fn only_long_runs_are_cut(seeds: u64, ink: u64) {
  spec runs = whole_runs(seeds & ink, ink)
  claim is_within(seeds & ink, runs) and is_within(runs, ink)
  claim is_within(widen(runs) & ink & ~runs, after_long_run(runs))

  spread = spread_right(seeds & ink, ink)
  carrying_left(seeds & ink, spread, ink, after_long_run(spread))
  long_run_stays(spread, runs, widen(runs) & ink & ~runs)
}

proof fn long_run_is_new(runs: u64, ink: u64, had: u64) {
  require is_within(runs, ink), holds_neighbors(had, ink, had)
  claim is_within(after_long_run(runs) & ink & ~had, after_long_run(runs & ~had)) by bits
}

proof fn long_run_is_wide(pixels: u64) {
  claim if after_long_run(pixels) != 0 { pixels != 0 and span(pixels) > max_dot_side } by bits
}

proof fn runs_join(runs: u64, ink: u64, had: u64, cut: u64) {
  require holds_neighbors(had, ink, had),
    is_within(widen(runs) & ink & ~runs, cut),
    is_within(cut & ink & ~had, 0)
  claim holds_neighbors(had | (runs & ~had), ink, had | (runs & ~had)) by bits
}

proof fn runs_are_filled(seeds: u64, ink: u64, had: u64) {
  spec runs = whole_runs(seeds & ink, ink)
  spec found = runs & ~had
  claim is_within(found, ink) and is_within(seeds & ink, had | found)
  claim if holds_neighbors(had, ink, had) and (found == 0 or span(found) <= max_dot_side) {
    holds_neighbors(had | found, ink, had | found)
  }

  only_long_runs_are_cut(seeds, ink)
  long_run_is_wide(found)
  if holds_neighbors(had, ink, had) and after_long_run(found) == 0 {
    long_run_is_new(runs, ink, had)
    runs_join(runs, ink, had, after_long_run(runs))
  }
}

proof fn outline_grows(outline: u64, found: u64) {
  claim if found != 0 { span(found) <= span(outline | found) } by bits
}

proof fn pixel_is_in_outline(pixels: u64, outline: u64, bit: Int) {
  require 0 <= bit < 64, is_within(pixels, outline), has_bit(pixels, bit)
  claim has_bit(outline, bit) by bits
  claim outline.trailing_zeros() <= bit <= 63 - outline.leading_zeros() by bits
}

proof fn outline_is_central(outline: u64, seed: u64) {
  require is_central(seed), is_within(seed, outline), span(outline) <= max_dot_side
  claim outline.trailing_zeros() >= 1 and outline.leading_zeros() >= 1 by bits
}

// The flood fill

const shape_size = max_dot_side + 3

// The ink in each of the rows that `shape` stands for.
spec fn window(art: Bitmap, left: Int, top: Int) -> [u64] {
  claim result.size == shape_size
    and every i in 0..shape_size { result[i] == art.pixels(left, top + i - 1) }

  range_list(0, shape_size).map(i => art.pixels(left, top + i - 1))
}

proof fn ink_is_inside(art: Bitmap, left: Int, y: Int) {
  require left % 8 == 0, -64 <= left <= art.width, art.pixels(left, y) != 0
  claim 0 <= y < art.height

  bitmap.word_has_its_pixels(art, left, left + 63 - art.pixels(left, y).trailing_zeros(), y)
}

// Each row of the shape is whole runs of ink.
spec fn is_sound_row(held: u64, ink: u64, outline: u64) -> Bool {
  opaque

  is_within(held, ink) and is_within(held, outline) and holds_neighbors(held, ink, held)
}

// Whether the row has all its ink that touches the rows above and below it.
spec fn is_settled(held: u64, ink: u64, above: u64, below: u64) -> Bool {
  opaque

  holds_neighbors(held, ink, above | below)
}

// The rows above `row` are settled.
spec fn is_flooding(ink: [u64], shape: [u64], outline: u64, height: Int, row: Int) -> Bool {
  ink.size == shape.size == shape_size
    and 0 <= height <= max_dot_side
    and 1 <= row <= height + 2
    and shape[0] == 0
    and (every i in height + 1..shape_size { shape[i] == 0 })
    and (every i in 0..shape_size { is_sound_row(shape[i], ink[i], outline) })
    and (every i in 0..row {
      is_settled(shape[i], ink[i], shape[max(i - 1, 0)], shape[i + 1])
    })
}

spec fn has_seeds(
  shape: [u64],
  outline: u64,
  height: Int,
  row: Int,
  seeds: u64,
  first: u64,
) -> Bool {
  if height == 0 { return outline == 0 and (row == 2 or seeds == first) }
  is_within(first, outline)
    and span(outline) <= max_dot_side
    and (row > height + 1
      or (1 <= row < shape.size - 1 and seeds == widen(shape[row - 1] | shape[row + 1])))
}

proof fn blank_is_settled(ink: u64) {
  about is_settled(0, ink, 0, 0)
  claim is_settled(0, ink, 0, 0)
}

proof fn blank_is_sound(ink: u64) {
  about is_sound_row(0, ink, 0)
  claim is_sound_row(0, ink, 0)
}

proof fn row_stays_sound(held: u64, ink: u64, outline: u64, found: u64) {
  require is_sound_row(held, ink, outline)
  claim is_sound_row(held, ink, outline | found)
}

proof fn row_is_filled(had: u64, ink: u64, outline: u64, seeds: u64, above: u64, below: u64) {
  spec found = whole_runs(seeds & ink, ink) & ~had

  require is_sound_row(had, ink, outline), found == 0 or span(outline | found) <= max_dot_side
  require seeds == widen(above | below) or (above == 0 and below == 0)

  claim is_sound_row(had | found, ink, outline | found)
    and is_settled(had | found, ink, above, below)

  runs_are_filled(seeds, ink, had)
  outline_grows(outline, found)
  joining_pixels(had, found, ink, outline)
}

proof fn joining_pixels(had: u64, found: u64, ink: u64, outline: u64) {
  claim if is_within(had, ink) and is_within(found, ink) { is_within(had | found, ink) } by bits
  claim if is_within(had, outline) {
    is_within(had | found, outline | found) and is_within(had, outline | found)
  } by bits
}

proof fn row_stays_settled(held: u64, ink: u64, above: u64, below: u64, found: u64) {
  require is_settled(held, ink, above, below), widen(found) & ink & ~held == 0
  claim is_settled(held, ink, above, below | found)
}

proof fn first_seed_is_found(seed: u64, ink: u64) {
  require is_central(seed), whole_runs(seed & ink, ink) != 0
  claim is_within(seed, whole_runs(seed & ink, ink)) by bits
}

// One pass of the fill, from the values that start with `had`.
proof fn flooding_a_row(
  ink: [u64],
  had: [u64],
  had_outline: u64,
  had_height: Int,
  at: Int,
  seeds: u64,
  first: u64,
  shape: [u64],
  outline: u64,
  height: Int,
  row: Int,
) {
  require is_flooding(ink, had, had_outline, had_height, at), at <= had_height + 1
  require has_seeds(had, had_outline, had_height, at, seeds, first), is_central(first)

  spec found = whole_runs(seeds & ink[at], ink[at]) & ~had[at]

  require shape.size == shape_size, outline == had_outline | found
  require every i in 0..shape_size {
    shape[i] == if i == at { had[i] | found } else { had[i] }
  }

  require height == if found == 0 { had_height } else { max(had_height, at) }
  require found == 0 or (height <= max_dot_side and span(outline) <= max_dot_side)
  require row >= 1,
    row
      == if found != 0 and widen(found) & ink[at - 1] & ~had[at - 1] != 0 { at - 1 } else { at + 1 }

  claim is_flooding(ink, shape, outline, height, row)
  claim if height > 0 { is_within(first, outline) }

  row_is_filled(had[at], ink[at], had_outline, seeds, had[at - 1], had[at + 1])
  prove every i in 0..shape_size { is_sound_row(shape[i], ink[i], outline) } by {
    row_stays_sound(had[i], ink[i], had_outline, found)
  }

  if found != 0 and row > at {
    row_stays_settled(had[at - 1], ink[at - 1], had[max(at - 2, 0)], had[at], found)
  }

  if had_height == 0 and found != 0 { first_seed_is_found(first, ink[at]) }
  joining_pixels(first, found, 0, had_outline)
}

// From words to pixels

spec fn patch_of(shape: [u64], outline: u64, height: Int, left: Int, top: Int) -> Patch {
  require 0 <= height < shape.size

  Patch {
    origin: left,
    rows: shape[1..height + 1],
    left: left + outline.leading_zeros(),
    top,
    side: max(height, span(outline)),
  }
}

proof fn flood_is_dot_sized(
  ink: [u64],
  shape: [u64],
  outline: u64,
  height: Int,
  left: Int,
  top: Int,
) {
  require is_flooding(ink, shape, outline, height, height + 2)

  spec patch = patch_of(shape, outline, height, left, top)

  require patch.side <= 8 or (patch.side <= 16 and 5 * patch.area() >= 2 * patch.side * patch.side)

  claim patch.is_dot_sized()

  prove every x: Int {
    every y: Int {
      if patch.has(x, y) {
        patch.left <= x < patch.left + patch.side and top <= y < top + patch.side
      }
    }
  } by {
    i = y - top + 1
    pixel_is_in_outline(shape[i], outline, 63 - (x - left))
  }
}

proof fn either_row(held: u64, ink: u64, above: u64, below: u64) {
  require is_settled(held, ink, above, below)
  claim holds_neighbors(held, ink, above) and holds_neighbors(held, ink, below)
}

proof fn neighbor_is_flooded(
  art: Bitmap,
  shape: [u64],
  outline: u64,
  height: Int,
  left: Int,
  top: Int,
  x: Int,
  y: Int,
  near_x: Int,
  near_y: Int,
) {
  require is_flooding(window(art, left, top), shape, outline, height, height + 2)
  require left % 8 == 0,
    -64 <= left <= art.width,
    outline.trailing_zeros() >= 1,
    outline.leading_zeros() >= 1

  spec patch = patch_of(shape, outline, height, left, top)

  require patch.has(x, y), x - 1 <= near_x <= x + 1, y - 1 <= near_y <= y + 1

  claim art.is_ink(x, y)
  claim if art.is_ink(near_x, near_y) { patch.has(near_x, near_y) }

  (ink, i, near) = (window(art, left, top), y - top + 1, near_y - top + 1)
  unfold patch.has(x, y)
  prove 1 <= i <= height and is_sound_row(shape[i], ink[i], outline)
  unfold is_sound_row(shape[i], ink[i], outline)
  pixel_is_in_outline(shape[i], outline, 63 - (x - left))
  bitmap.word_has_its_pixels(art, left, x, y)
  bitmap.word_has_its_pixels(art, left, near_x, near_y)
  either_row(shape[near], ink[near], shape[max(near - 1, 0)], shape[near + 1])
  prove holds_neighbors(shape[near], ink[near], shape[i]) by { cases near == i, near < i }
}

proof fn flood_stands_apart(
  art: Bitmap,
  shape: [u64],
  outline: u64,
  height: Int,
  left: Int,
  top: Int,
  first: u64,
) {
  require is_flooding(window(art, left, top), shape, outline, height, height + 2)
  require left % 8 == 0, -64 <= left <= art.width
  require is_central(first), is_within(first, outline), span(outline) <= max_dot_side

  spec patch = patch_of(shape, outline, height, left, top)
  claim patch.stands_apart_in(art)

  outline_is_central(outline, first)
  prove every x: Int {
    every y: Int {
      if patch.has(x, y) {
        art.is_ink(x, y) and every near_x in x - 1..=x + 1 {
          every near_y in y - 1..=y + 1 {
            if art.is_ink(near_x, near_y) { patch.has(near_x, near_y) }
          }
        }
      }
    }
  } by {
    neighbor_is_flooded(art, shape, outline, height, left, top, x, y, x, y)
    prove every near_x in x - 1..=x + 1 {
      every near_y in y - 1..=y + 1 {
        if art.is_ink(near_x, near_y) { patch.has(near_x, near_y) }
      }
    } by {
      neighbor_is_flooded(art, shape, outline, height, left, top, x, y, near_x, near_y)
    }
  }
}

// Erasing

// Whether the patch's rows above `end` are erased, and nothing else is.
spec fn is_erased(art: Bitmap, before: Bitmap, patch: Patch, end: Int) -> Bool {
  every x: Int {
    every y: Int {
      art.is_ink(x, y) == (before.is_ink(x, y) and not (patch.top <= y < end and patch.has(x, y)))
    }
  }
}

proof fn erasing_a_row(art: Bitmap, last: Bitmap, before: Bitmap, patch: Patch, i: Int) {
  require 0 <= i < patch.rows.size, is_erased(last, before, patch, patch.top + i)
  require every x: Int {
    every y: Int {
      art.is_ink(x, y)
        == (last.is_ink(x, y)
          and not (y == patch.top + i and has_pixel(patch.rows[i], patch.origin, x)))
    }
  }

  claim is_erased(art, before, patch, patch.top + i + 1)
}

proof fn erasing_a_dot(art: Bitmap, before: Bitmap, ink: Bitmap, patch: Patch) {
  require lacks_only_dots(before, ink), art.width == ink.width, art.height == ink.height
  require patch.is_dot_sized(), patch.stands_apart_in(before)
  require is_erased(art, before, patch, patch.top + patch.rows.size)
  claim lacks_only_dots(art, ink)

  prove patch.stands_apart_in(ink)
}
