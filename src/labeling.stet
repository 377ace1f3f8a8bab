// Writes a label, in three passes over the page's strips: for its sums, its prices and the new
// file.
import io
import ./label { Label }
import ./page_file
import ./survey { Flip, Survey }

// Returns the flips that it made, or none if the page has too little freedom.
pub fn write(path: Path, label: Label) -> List<Flip>? {
  // A page that's refused is left as it was.
  claim if succeeds and result is none { io.save_with never called }

  page = page_file.open_to_write(path)
  wrong_sums = page.sums() ^ label.sums()
  if wrong_sums == 0 {
    // The run that wrote this label may have been stopped before it was safely on the disk.
    io.sync(path)
    io.sync_parent(path)
    return []
  }

  var survey = Survey.new()
  page.each_strip((top, bottom) => {
    page.each_price(top, bottom, (x, y, price) => survey.offer(Flip { x, y, price }))
  })

  flips = try survey.choose(wrong_sums)
  page.save_flipped(flips, label.sums())
  flips
}
