// The words that claims use for a page's pixels. None of this is compiled.

// The rows of a page from `top` to just above `bottom`, packed as in a PBM file.
pub spec data Picture { bytes: List<u8>, width: Size, top: Size, bottom: Size }

pub spec fn Picture.row_size(self) -> Int { (@width + 7) / 8 }

pub spec fn Picture.has(self, x: Int, y: Int) -> Bool { 0 <= x < @width and @top <= y < @bottom }

// y counts from the top of the page. There's no ink outside the picture, or in a row's padding.
pub spec fn Picture.is_ink(self, x: Int, y: Int) -> Bool {
  opaque

  @has(x, y)
    and @bytes.get((y - @top) * @row_size() + x / 8) is some(byte)
    and has_bit(byte, 7 - x % 8)
}

pub spec fn Picture.is_part_of(self, page: Picture) -> Bool {
  @width == page.width and page.top <= @top <= @bottom <= page.bottom and every y in @top..@bottom {
    every x in 0..@width { @is_ink(x, y) == page.is_ink(x, y) }
  }
}

// Whether the two have the same ink in the rows above `end`.
pub spec fn Picture.agrees_above(self, other: Picture, end: Int) -> Bool {
  every x: Int {
    every y in 0..end { @is_ink(x, y) == other.is_ink(x, y) }
  }
}

pub proof fn slice_is_part(page: Picture, slice: Picture) {
  require slice.width == page.width, page.top <= slice.top <= slice.bottom <= page.bottom

  spec start = (slice.top - page.top) * page.row_size()
  spec end = (slice.bottom - page.top) * page.row_size()

  require 0 <= start <= end <= page.bytes.size, slice.bytes == page.bytes[start..end]

  claim slice.is_part_of(page)
}
