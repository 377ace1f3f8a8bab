// Some rows of a page, with a blank border, so that code near an edge needs no special cases.

const border_size = 8  // bytes, on the left and on the right

pub type Bitmap {
  pub readonly width: Size,
  pub readonly height: Size,
  stride: Size,
  bytes: List<u8>,
}

// Takes rows that are packed as in a PBM file.
pub fn Bitmap.new(rows: [u8], width: Size) -> Bitmap {
  require width > 0, rows.size % width.ceil_div(8) == 0

  row_size = width.ceil_div(8)
  height = rows.size / row_size
  stride = row_size + 2 * border_size
  var bytes = List.filled(stride * (height + 2), u8(0))
  for y, row in rows.chunks(row_size) {
    start = (y + 1) * stride + border_size
    bytes[start..start + row_size].copy_from(row)
    bytes[start + row_size - 1] &= u8(0xff) <<% (8 * row_size - width)
  }

  Bitmap { width, height, stride, bytes }
}

// Returns 64 pixels from x on, with the leftmost in the highest bit. x is a multiple of 8, from -64
// to the width, and y may be one row outside the bitmap.
pub inline fn Bitmap.word(self, x: Int, y: Int) -> u64 { @bytes.load_be64(@offset(x, y)) }

// Clears the pixels that are set in `pixels`, which is laid out as `word` returns them.
pub inline fn Bitmap.erase(edit self, x: Int, y: Int, pixels: u64) {
  @bytes.store_be64(@offset(x, y), @word(x, y) & ~pixels)
}

inline fn Bitmap.offset(self, x: Int, y: Int) -> Int { (y + 1) * @stride + border_size + (x >> 3) }
