// Why the batches of strips add up to a survey of the whole page.
part of labeling

// Whether the survey has only priced pixels, and covers the strips that start above this row.
spec fn is_survey_above(survey: Survey, page: Picture, end: Int) -> Bool {
  (every flip: Flip {
    if survey.has(flip) { is_priced(flip, page) }
  })
    and every strip: Strip {
      if is_strip_of(strip, page) and strip.top < end { covers_strip(survey, strip) }
    }
}

spec fn covers_strip(survey: Survey, strip: Strip) -> Bool {
  every flip: Flip {
    if strip.allows(flip) { survey.covers(flip) }
  }
}

spec fn are_strips_from(strips: [Strip], page: Picture, top: Int) -> Bool {
  every i, strip in strips {
    is_strip_of(strip, page) and strip.top == top + i * strip_height
  }
}

spec fn has_added(after: Survey, before: Survey, strips: [Strip]) -> Bool {
  (every flip: Flip {
    if after.has(flip) {
      before.has(flip) or any strip in strips { strip.allows(flip) }
    }
  })
    and (every flip: Flip {
      if before.covers(flip) { after.covers(flip) }
    })
    and every strip in strips { covers_strip(after, strip) }
}

proof fn adding_strips(before: Survey, after: Survey, strips: [Strip], page: Picture, top: Int) {
  require is_survey_above(before, page, top), are_strips_from(strips, page, top)
  require has_added(after, before, strips), top % strip_height == 0

  spec end = top + strips.size * strip_height
  claim is_survey_above(after, page, end)

  prove every strip: Strip {
    if is_strip_of(strip, page) and strip.top < end { covers_strip(after, strip) }
  } by {
    if strip.top >= top {
      rules.strips_are_unique(strip, strips[(strip.top - top) / strip_height], page)
    }
  }
}
