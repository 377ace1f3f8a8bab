// The steps behind the lemmas in rules.stet.
part of rules

// A dot in a strip is a dot in the page

// The strip's own rows, and those that are close enough to matter.
spec fn is_near_strip(strip: Strip, y: Int, margin: Int) -> Bool {
  strip.top - margin <= y < strip.top + page_file.strip_height + margin
}

proof fn dot_is_whole(patch: Patch, strip: Strip, page: Picture, dot_x: Int, dot_y: Int) {
  require page.top == 0,
    is_strip_of(strip, page),
    is_near_strip(strip, dot_y, 16),
    page.has(dot_x, dot_y)
  require patch.has(dot_x, dot_y - strip.ink_top),
    patch.is_dot_sized(),
    patch.stands_apart_in(strip.ink)
  claim not is_line_art(page, dot_x, dot_y)

  placed = Patch { ..patch, top: patch.top + strip.ink_top }
  prove every x: Int {
    every y: Int { placed.has(x, y) == patch.has(x, y - strip.ink_top) }
  }

  prove every x: Int {
    every y: Int {
      if placed.has(x, y) { -1 << 60 < y < 1 << 60 }
    }
  }

  prove stands_apart(placed, page)
}

proof fn dots_are_not_line_art(strip: Strip, page: Picture, x: Int, y: Int) {
  require page.top == 0, is_strip_of(strip, page), is_near_strip(strip, y, 16)
  require not strip.ink.is_ink(x, y - strip.ink_top)
    or dots.is_in_dot(strip.ink, x, y - strip.ink_top)
  claim not is_line_art(page, x, y)

  if page.is_ink(x, y) {
    prove every patch: Patch {
      if patch.has(x, y - strip.ink_top)
          and patch.is_dot_sized()
          and patch.stands_apart_in(strip.ink) {
        not is_line_art(page, x, y)
      }
    } by {
      dot_is_whole(patch, strip, page, x, y)
    }
  }
}

proof fn patch_has_whole_stroke(patch: Patch, pixels: [(Size, Size)], page: Picture, at: Int) {
  require stands_apart(patch, page), is_stroke(pixels, page), 0 <= at < pixels.size
  claim patch.has(pixels[at].0, pixels[at].1) == patch.has(pixels[0].0, pixels[0].1)

  if at > 0 { patch_has_whole_stroke(patch, pixels, page, at - 1) }
}

// Splitting a list of flips

proof fn flips_join(a: [Flip], b: [Flip]) {
  claim checks_of(a + b) == checks_of(a) ^ checks_of(b)

  if b.last() is some(last) {
    flips_join(a, b[..b.size - 1])
    parity.regroup(checks_of(a), checks_of(b[..b.size - 1]), parity.checks_at(last.x, last.y))
  }
}

proof fn flips_split(flips: [Flip], top: Int, bottom: Int) {
  spec own = flips.filter(flip => top <= flip.y < bottom)
  spec rest = flips.filter(flip => not (top <= flip.y < bottom))
  claim checks_of(flips) == checks_of(rest) ^ checks_of(own)
  claim cost_of(flips) == cost_of(rest) + cost_of(own)

  if flips.last() is some(last) {
    earlier = flips[..flips.size - 1]
    (earlier_own, earlier_rest) = (
      earlier.filter(flip => top <= flip.y < bottom),
      earlier.filter(flip => not (top <= flip.y < bottom)),
    )
    flips_split(earlier, top, bottom)
    prove if top <= last.y < bottom {
      own == earlier_own + [last] and rest == earlier_rest
    } else {
      own == earlier_own and rest == earlier_rest + [last]
    }

    parity.regroup(
      checks_of(earlier_rest),
      checks_of(earlier_own),
      parity.checks_at(last.x, last.y),
    )
  }
}

// What flips do to a picture

proof fn pixel_follows_its_bit(
  after: [u8],
  before: [u8],
  header: Header,
  flips: [Flip],
  x: Size,
  y: Size,
) {
  require after.size == before.size,
    before.size >= header.rows_at + header.height * header.row_size()
  require flipping.is_flipped(after, before, header, flips, 0), x < header.width, y < header.height
  claim (picture_in(after, header).is_ink(x, y) != picture_in(before, header).is_ink(x, y))
    == is_toggled(flips, x, y)

  (at, bit) = (header.rows_at + y * header.row_size() + x / 8, 7 - x % 8)
  prove picture_in(after, header).is_ink(x, y) == has_bit(after[at], bit)
}

// The sums of the flips that come before (x, y), in reading order.
spec fn checks_before(flips: [Flip], x: Int, y: Int) -> u64 {
  last = flips.last() else return 0
  earlier = checks_before(flips[..flips.size - 1], x, y)
  if last.y < y or (last.y == y and last.x < x) {
    earlier ^ parity.checks_at(last.x, last.y)
  } else {
    earlier
  }
}

proof fn no_flip_is_first(flips: [Flip]) {
  claim checks_before(flips, 0, 0) == 0

  if flips.size > 0 { no_flip_is_first(flips[..flips.size - 1]) }
}

proof fn passing_a_pixel(flips: [Flip], x: Size, y: Size) {
  claim checks_before(flips, x + 1, y)
    == checks_before(flips, x, y) ^ if is_toggled(flips, x, y) { parity.checks_at(x, y) } else { 0 }

  if flips.last() is some(last) {
    earlier = flips[..flips.size - 1]
    passing_a_pixel(earlier, x, y)
    prove is_toggled(flips, x, y) == (is_toggled(earlier, x, y) != (last.x == x and last.y == y))
    parity.regroup(
      checks_before(earlier, x, y),
      parity.checks_at(x, y),
      parity.checks_at(last.x, last.y),
    )
  }
}

proof fn passing_a_row(flips: [Flip], page: Picture, y: Int) {
  require every flip in flips { page.has(flip.x, flip.y) }
  claim checks_before(flips, page.width, y) == checks_before(flips, 0, y + 1)

  if flips.size > 0 { passing_a_row(flips[..flips.size - 1], page, y) }
}

proof fn all_flips_are_before(flips: [Flip], page: Picture) {
  require every flip in flips { page.has(flip.x, flip.y) }
  claim checks_before(flips, 0, page.bottom) == checks_of(flips)

  if flips.size > 0 { all_flips_are_before(flips[..flips.size - 1], page) }
}

proof fn pairs_regroup(a: u64, b: u64, c: u64, d: u64) {
  claim (a ^ b) ^ (c ^ d) == (a ^ c) ^ (b ^ d) by bits
}

proof fn pixels_change_their_sums(
  after: Picture,
  before: Picture,
  flips: [Flip],
  x: Size,
  y: Size,
) {
  require has_flips(after, before, flips), x <= before.width, y < before.bottom
  claim parity.sums_left_of(after, x, y)
    == parity.sums_left_of(before, x, y) ^ (checks_before(flips, 0, y) ^ checks_before(flips, x, y))

  if x > 0 {
    pixels_change_their_sums(after, before, flips, x - 1, y)
    passing_a_pixel(flips, x - 1, y)
    checks = parity.checks_at(x - 1, y)
    inked = if before.is_ink(x - 1, y) { checks } else { 0 }
    toggled = if is_toggled(flips, x - 1, y) { checks } else { 0 }
    prove (if after.is_ink(x - 1, y) { checks } else { 0 }) == inked ^ toggled
    parity.regroup(checks_before(flips, 0, y), checks_before(flips, x - 1, y), toggled)
    pairs_regroup(
      parity.sums_left_of(before, x - 1, y),
      checks_before(flips, 0, y) ^ checks_before(flips, x - 1, y),
      inked,
      toggled,
    )
  }
}

proof fn rows_change_their_sums(after: Picture, before: Picture, flips: [Flip], y: Size) {
  require after.width == before.width, after.top == before.top == 0, y <= before.bottom
  require has_flips(after, before, flips), every flip in flips { before.has(flip.x, flip.y) }
  claim parity.sums_above(after, y) == parity.sums_above(before, y) ^ checks_before(flips, 0, y)

  if y == 0 {
    no_flip_is_first(flips)
  } else {
    rows_change_their_sums(after, before, flips, y - 1)
    pixels_change_their_sums(after, before, flips, before.width, y - 1)
    passing_a_row(flips, before, y - 1)
    (above, through) = (checks_before(flips, 0, y - 1), checks_before(flips, 0, y))
    pairs_regroup(
      parity.sums_above(before, y - 1),
      above,
      parity.sums_left_of(before, before.width, y - 1),
      above ^ through,
    )
    parity.regroup(above, through, 0)
  }
}
