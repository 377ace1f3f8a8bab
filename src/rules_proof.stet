// The steps behind the lemmas in rules.stet.
part of rules

// A dot in a strip is a dot in the page

// The strip's own rows, and those that are close enough to matter.
spec fn is_near_strip(strip: Strip, y: Int, margin: Int) -> Bool {
  strip.top - margin <= y < strip.top + page_file.strip_height + margin
}

proof fn context_has_the_ink(strip: Strip, page: Picture, x: Int, y: Int) {
  require page.top == 0,
    is_strip_of(strip, page),
    is_near_strip(strip, y, 32),
    -1 << 60 < x < 1 << 60
  claim page.is_ink(x, y) == strip.ink.is_ink(x, y - strip.ink_top)

  unfold page.is_ink(x, y)
}

proof fn dot_is_whole(patch: Patch, strip: Strip, page: Picture, dot_x: Int, dot_y: Int) {
  require page.top == 0,
    is_strip_of(strip, page),
    is_near_strip(strip, dot_y, 16),
    page.has(dot_x, dot_y)
  require patch.has(dot_x, dot_y - strip.ink_top),
    patch.is_dot_sized(),
    patch.stands_apart_in(strip.ink)
  claim not is_line_art(page, dot_x, dot_y)

  placed = Patch { ..patch, top: patch.top + strip.ink_top }
  prove every x: Int {
    every y: Int { placed.has(x, y) == patch.has(x, y - strip.ink_top) }
  } by {
    unfold placed.has(x, y)
    unfold patch.has(x, y - strip.ink_top)
  }

  prove placed.has(dot_x, dot_y)
  prove every x: Int {
    every y: Int {
      if placed.has(x, y) { -1 << 60 < y < 1 << 60 }
    }
  } by {
    unfold placed.has(x, y)
  }

  prove placed.is_dot_sized()
  prove every x in dot_x - 16..=dot_x + 16 {
    every y in dot_y - 16..=dot_y + 16 {
      page.is_ink(x, y) == strip.ink.is_ink(x, y - strip.ink_top)
    }
  } by {
    context_has_the_ink(strip, page, x, y)
  }

  prove stands_apart(placed, page)
  unfold is_line_art(page, dot_x, dot_y)
}

proof fn dots_are_not_line_art(strip: Strip, page: Picture, x: Int, y: Int) {
  require page.top == 0, is_strip_of(strip, page), is_near_strip(strip, y, 16)
  require not strip.ink.is_ink(x, y - strip.ink_top)
    or dots.is_in_dot(strip.ink, x, y - strip.ink_top)
  claim not is_line_art(page, x, y)

  if page.is_ink(x, y) {
    unfold page.is_ink(x, y)
    context_has_the_ink(strip, page, x, y)
    unfold dots.is_in_dot(strip.ink, x, y - strip.ink_top)
    prove every patch: Patch {
      if patch.has(x, y - strip.ink_top)
          and patch.is_dot_sized()
          and patch.stands_apart_in(strip.ink) {
        not is_line_art(page, x, y)
      }
    } by {
      dot_is_whole(patch, strip, page, x, y)
    }
  }
}

proof fn patch_has_whole_stroke(patch: Patch, pixels: [(Size, Size)], page: Picture, at: Int) {
  require stands_apart(patch, page), is_stroke(pixels, page), 0 <= at < pixels.size
  claim patch.has(pixels[at].0, pixels[at].1) == patch.has(pixels[0].0, pixels[0].1)

  if at > 0 { patch_has_whole_stroke(patch, pixels, page, at - 1) }
}
