// Writes a label, in three passes over the page's strips: for its sums, its prices and the new
// file.
import io
import parallel
import ./label { Label }
import ./page_file { PageFile }
import ./prices { Flip, Strip }
import ./survey { Survey }

// This many strips are in memory together, and are priced on separate cores.
const strips_at_once = 8

// Returns the flips that it made, or none if the page has too little freedom.
pub fn write(path: Path, label: Label) -> List<Flip>? {
  // A page that's refused is left as it was.
  claim if succeeds and result is none { io.save_with never called }

  page = page_file.open_to_write(path)
  wrong_sums = page.sums() ^ label.sums()
  if wrong_sums == 0 {
    // The run that wrote this label may have been stopped before it was safely on the disk.
    io.sync(path)
    io.sync_parent(path)
    return []
  }

  flips = try survey_page(page).choose(wrong_sums)
  page.save_flipped(flips, label.sums())
  flips
}

fn survey_page(page: PageFile) -> Survey {
  var whole = Survey.new(), strips = List<Strip>()
  for index in 0..page.strip_count() {
    (top, bottom) = page.strip_rows(index)
    strips.push(page.strip(top, bottom))
    if strips.size == strips_at_once or bottom == page.header.height {
      for part in parallel.map(strips, strip => Survey.of(strip)) { whole.merge(part) }
      strips.clear()
    }
  }

  whole
}
