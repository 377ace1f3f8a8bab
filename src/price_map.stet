// Draws a page's prices as a gray picture (PGM), so that an artist can see what's protected.
import io
import ./page_file { PageFile }

// A protected pixel keeps its color. Any other is this gray, plus its price.
const darkest_gray: u8 = 48

pub fn draw(page: PageFile, add: fn([u8]) fails io.Error) {
  width = page.header.width
  add("P5\n{width} {page.header.height}\n255\n")
  for index in 0..page.strip_count() {
    (top, bottom) = page.strip_rows(index)
    var grays = List.filled(width * (bottom - top), u8(0))
    for y, row in page.rows(top, bottom).chunks(page.header.row_size()) {
      for x in 0..width {
        grays[y * width + x] = if (row[x / 8] >> (7 - x % 8)) & 1 == 1 { 0 } else { 255 }
      }
    }

    page.strip(index)
      .each_price((x, y, price) => { grays[(y - top) * width + x] = darkest_gray + price })

    add(grays)
  }
}
