// What a write promises about a whole page, in the words that its claims use. None of this is
// compiled.
import ./bitmap
import ./label { Label }
import ./page_file { is_strip_of }
import ./parity
import ./picture { Picture }
import ./prices { Flip, Strip }
import ./survey { checks_of, cost_of }

// Whether the pixel has this price in its strip.
pub spec fn is_priced(flip: Flip, page: Picture) -> Bool {
  opaque

  any strip: Strip { is_strip_of(strip, page) and strip.allows(flip) }
}

// Whether the flips are all priced, and change the page's sums to the label's.
pub spec fn can_label(flips: [Flip], page: Picture, label: Label) -> Bool {
  checks_of(flips) == parity.sums_of(page) ^ label.sums()
    and every flip in flips { is_priced(flip, page) }
}

pub spec fn are_cheapest(flips: [Flip], page: Picture, label: Label) -> Bool {
  can_label(flips, page, label) and every other: [Flip] {
    if can_label(other, page, label) { cost_of(flips) <= cost_of(other) }
  }
}

pub spec fn has_too_little_freedom(page: Picture, label: Label) -> Bool {
  every flips: [Flip] { not can_label(flips, page, label) }
}

pub proof fn strips_are_unique(a: Strip, b: Strip, page: Picture) {
  require is_strip_of(a, page), is_strip_of(b, page), a.top == b.top
  claim a == b

  bitmap.pixels_are_all_there_is(a.ink, b.ink)
}
