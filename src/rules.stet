// What a write promises about a whole page, in the words that its claims use. None of this is
// compiled.
part rules_proof

import ./bitmap
import ./dots { Patch }
import ./flipping
import ./label { Label }
import ./page_file { is_strip_of, picture_in }
import ./parity
import ./pbm { Header }
import ./picture { Picture }
import ./prices { Flip, Strip }
import ./survey { checks_of, cost_of }

// Whether the pixel has this price in its strip.
pub spec fn is_priced(flip: Flip, page: Picture) -> Bool {
  opaque

  any strip: Strip { is_strip_of(strip, page) and strip.allows(flip) }
}

// Whether the flips are all priced, and change the page's sums to the label's.
pub spec fn can_label(flips: [Flip], page: Picture, label: Label) -> Bool {
  checks_of(flips) == parity.sums_of(page) ^ label.sums()
    and every flip in flips { is_priced(flip, page) }
}

pub spec fn are_cheapest(flips: [Flip], page: Picture, label: Label) -> Bool {
  can_label(flips, page, label) and every other: [Flip] {
    if can_label(other, page, label) { cost_of(flips) <= cost_of(other) }
  }
}

// No strip could make its own sums more cheaply, and nor could any other band of rows.
pub proof fn each_strip_is_cheapest(
  flips: [Flip],
  page: Picture,
  label: Label,
  top: Int,
  bottom: Int,
  other: [Flip],
) {
  spec own = flips.filter(flip => top <= flip.y < bottom)

  require are_cheapest(flips, page, label)
  require checks_of(other) == checks_of(own), every flip in other { is_priced(flip, page) }

  require flips.size + other.size <= Size.max_items()

  claim cost_of(own) <= cost_of(other)

  rest = flips.filter(flip => not (top <= flip.y < bottom))
  flips_split(flips, top, bottom)
  flips_join(rest, other)
  prove can_label(rest + other, page, label)
}

pub spec fn has_too_little_freedom(page: Picture, label: Label) -> Bool {
  every flips: [Flip] { not can_label(flips, page, label) }
}

// Whether `after` is `before` with these flips. Two flips of one pixel would cancel out.
pub spec fn has_flips(after: Picture, before: Picture, flips: [Flip]) -> Bool {
  every y in 0..before.bottom {
    every x in 0..before.width {
      (after.is_ink(x, y) != before.is_ink(x, y)) == is_toggled(flips, x, y)
    }
  }
}

pub spec fn is_toggled(flips: [Flip], x: Int, y: Int) -> Bool {
  flips.count(flip => flip.x == x and flip.y == y) % 2 == 1
}

// What's proved of the new file's bytes is true of its picture.
pub proof fn flipped_file_has_the_flips(after: [u8], before: [u8], header: Header, flips: [Flip]) {
  require after.size == before.size,
    before.size >= header.rows_at + header.height * header.row_size()
  require flipping.is_flipped(after, before, header, flips, 0)
  claim has_flips(picture_in(after, header), picture_in(before, header), flips)

  prove every y in 0..header.height {
    every x in 0..header.width {
      (picture_in(after, header).is_ink(x, y) != picture_in(before, header).is_ink(x, y))
        == is_toggled(flips, x, y)
    }
  } by {
    pixel_follows_its_bit(after, before, header, flips, x, y)
  }
}

// Flips change a page's sums by their columns, so `can_label` is about the page that they'd make.
pub proof fn flips_change_their_sums(after: Picture, before: Picture, flips: [Flip]) {
  require after.width == before.width, after.top == before.top == 0, after.bottom == before.bottom
  require has_flips(after, before, flips), every flip in flips { before.has(flip.x, flip.y) }
  claim parity.sums_of(after) == parity.sums_of(before) ^ checks_of(flips)

  rows_change_their_sums(after, before, flips, before.bottom)
  all_flips_are_before(flips, before)
}

// Whether the patch is all ink, and touches none of the page's other ink, even at a corner.
pub spec fn stands_apart(patch: Patch, page: Picture) -> Bool {
  every x: Int {
    every y: Int {
      if patch.has(x, y) {
        page.is_ink(x, y) and every near_x in x - 1..=x + 1 {
          every near_y in y - 1..=y + 1 {
            if page.is_ink(near_x, near_y) { patch.has(near_x, near_y) }
          }
        }
      }
    }
  }
}

// This says nothing of strips, cells or prices, so it doesn't share their mistakes.
pub spec fn is_line_art(page: Picture, x: Int, y: Int) -> Bool {
  opaque

  page.is_ink(x, y) and not any patch: Patch {
    patch.has(x, y) and patch.is_dot_sized() and stands_apart(patch, page)
  }
}

// Whether the pixels are all ink, and each touches the one before it.
pub spec fn is_stroke(pixels: [(Size, Size)], page: Picture) -> Bool {
  (every pixel in pixels { page.is_ink(pixel.0, pixel.1) })
    and every i in 1..pixels.size { distance(pixels[i - 1], pixels[i]) <= 1 }
}

pub spec fn distance(a: (Size, Size), b: (Size, Size)) -> Int {
  max(max(a.0 - b.0, b.0 - a.0), max(a.1 - b.1, b.1 - a.1))
}

// Any stroke that's more than 16 pixels across is line art all along, however it bends.
pub proof fn long_strokes_are_line_art(pixels: [(Size, Size)], page: Picture, at: Int) {
  require is_stroke(pixels, page), 0 <= at < pixels.size
  require distance(pixels[0], pixels[pixels.size - 1]) >= 16
  claim is_line_art(page, pixels[at].0, pixels[at].1)

  prove every patch: Patch {
    if patch.has(pixels[at].0, pixels[at].1) and stands_apart(patch, page) {
      not patch.is_dot_sized()
    }
  } by {
    patch_has_whole_stroke(patch, pixels, page, pixels.size - 1)
  }
}

pub spec fn is_clear_of_line_art(flip: Flip, page: Picture) -> Bool {
  every x in flip.x - 16..=flip.x + 16 {
    every y in flip.y - 16..=flip.y + 16 { not is_line_art(page, x, y) }
  }
}

// A strip has enough context to see the page's line art, even where that crosses its edge.
pub proof fn priced_pixels_are_clear(flip: Flip, page: Picture) {
  require page.top == 0, is_priced(flip, page)
  claim is_clear_of_line_art(flip, page)

  prove every strip: Strip {
    if is_strip_of(strip, page) and strip.allows(flip) { is_clear_of_line_art(flip, page) }
  } by {
    // The ink near the flip is all dots in its strip. The rest shows that it is in the page too.
    prices.prices_avoid_line_art(strip, flip)
    prove every x in flip.x - 16..=flip.x + 16 {
      every y in flip.y - 16..=flip.y + 16 { not is_line_art(page, x, y) }
    } by {
      dots_are_not_line_art(strip, page, x, y)
    }
  }
}

pub proof fn strips_are_unique(a: Strip, b: Strip, page: Picture) {
  require is_strip_of(a, page), is_strip_of(b, page), a.top == b.top
  claim a == b

  bitmap.pixels_are_all_there_is(a.ink, b.ink)
}
