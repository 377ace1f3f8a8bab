// Writes a label, in three passes over the page's strips: for its sums, its prices and the new
// file.
part labeling_proof

import io
import parallel
import ./label { Label }
import ./page_file { PageFile, is_strip_of, strip_height }
import ./picture { Picture }
import ./prices { Flip, Strip }
import ./rules { are_cheapest, has_too_little_freedom, is_priced }
import ./saving { save_flipped, sync_name }
import ./survey { Survey }
import ./turns

// This many strips are in memory together, and are priced on separate cores.
const strips_at_once = 8

// Returns the flips that it made, or none if the page has too little freedom.
pub fn write(path: Path, label: Label) -> List<Flip>? {
  // A page that's refused is left as it was.
  claim if succeeds and result is none { save_flipped never called }
  claim never uses files except [files.read, turns.open_in_turn, io.sync, sync_name, save_flipped]

  // What it returns is what `plan` found for this label, and that's all that it saves.
  claim if succeeds {
    any plan(_, wanted) returned flips { wanted == label and flips == result }
  }

  claim if succeeds and result is some(flips) and not flips.is_empty() { save_flipped returned _ }

  // Whatever the answer, it's only given if the file is then found to be the one that was read.
  claim if succeeds {
    after plan returned _ { PageFile.is_current returned true }
  }

  // It only reports a label once the folder that really holds the page has been synced.
  claim if succeeds and result is not none { sync_name returned _ }

  // If the page has the label already, the bytes that hold it are synced too.
  claim if succeeds and result is some(flips) and flips.is_empty() {
    any io.sync(synced) returned _ { identical(synced, path) }
  }

  claim save_flipped.calls.size <= 1
  claim before save_flipped(page, flips, sums) {
    sums == label.sums() and every contents: List<u8> {
      if page.holds(contents) { are_cheapest(flips, page.picture(contents), label) }
    }
  }

  page = turns.open_in_turn(path, label)
  flips = plan(page, label) else {
    page.check_current()
    return none
  }

  if flips.is_empty() {
    // The page may not be on the disk yet, if it was just copied in or its write was stopped.
    io.sync(path)
    sync_name(page)
    page.check_current()
  } else {
    save_flipped(page, flips, label.sums())
  }

  flips
}

fn plan(page: PageFile, label: Label) -> List<Flip>? {
  claim never uses files except [files.read]
  claim every contents: List<u8> {
    if succeeds and page.holds(contents) {
      match result {
        some(flips) => are_cheapest(flips, page.picture(contents), label)
        none => has_too_little_freedom(page.picture(contents), label)
      }
    }
  }

  claim every contents: List<u8> {
    if succeeds and page.holds(contents) and result is some(flips) {
      every flip in flips { rules.is_clear_of_line_art(flip, page.picture(contents)) }
    }
  }

  wrong_sums = page.sums() ^ label.sums()
  if wrong_sums == 0 { return [] }
  survey = survey_page(page)
  prove every contents: List<u8> {
    every flip: Flip {
      if page.holds(contents) and survey.has(flip) {
        rules.is_clear_of_line_art(flip, page.picture(contents))
      }
    }
  } by {
    rules.priced_pixels_are_clear(flip, page.picture(contents))
  }

  survey.choose(wrong_sums)
}

fn survey_page(page: PageFile) -> Survey {
  claim every contents: List<u8> {
    if succeeds and page.holds(contents) {
      is_survey_above(result, page.picture(contents), page.header.height)
    }
  }

  var whole = Survey.new(), strips = List<Strip>()
  for index in 0..page.strip_count() {
    spec top = (index - strips.size) * strip_height

    invariant strips.size < strips_at_once and (index < page.strip_count() or strips.is_empty())
    invariant every contents: List<u8> {
      if page.holds(contents) {
        is_survey_above(whole, page.picture(contents), top)
          and are_strips_from(strips, page.picture(contents), top)
      }
    }

    strips.push(page.strip(index))
    if strips.size == strips_at_once or index + 1 == page.strip_count() {
      spec before = whole
      add_strips(edit whole, strips)
      prove every contents: List<u8> {
        if page.holds(contents) {
          is_survey_above(whole, page.picture(contents), (index + 1) * strip_height)
        }
      } by {
        adding_strips(
          before,
          whole,
          strips,
          page.picture(contents),
          (index + 1 - strips.size) * strip_height,
        )
      }

      strips.clear()
    }
  }

  whole
}

fn add_strips(edit whole: Survey, strips: [Strip]) {
  claim has_added(whole, old whole, strips)

  parts = parallel.map(strips, strip => Survey.of(strip))
  for done, part in parts {
    invariant has_added(whole, old whole, strips[..done])

    whole.merge(part)
  }
}
