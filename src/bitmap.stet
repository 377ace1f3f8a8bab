// Some rows of a page, with a blank border, so that code near an edge needs no special cases.
part bitmap_proof

import ./picture { Picture }

const border_size = 8  // bytes, on the left and on the right

pub type Bitmap {
  pub readonly width: Size,
  pub readonly height: Size,
  stride: Size,
  bytes: List<u8>,
}
  claim @stride == (@width + 7) / 8 + 2 * border_size and @bytes.size == @stride * (@height + 2)
  claim every x: Int {
    every y: Int {
      if is_set(@bytes, @stride, x, y) { 0 <= x < @width and 0 <= y < @height }
    }
  }

pub spec fn Bitmap.is_ink(self, x: Int, y: Int) -> Bool { is_set(@bytes, @stride, x, y) }

// Whether a word of pixels that starts at `left` has the one at x.
pub spec fn has_pixel(pixels: u64, left: Int, x: Int) -> Bool { has_bit(pixels, 63 - (x - left)) }

pub spec fn Bitmap.has_word(self, x: Int, y: Int) -> Bool {
  x % 8 == 0 and -64 <= x <= @width and -1 <= y <= @height
}

// What `word` returns. It's blank where there's no such word.
pub spec fn Bitmap.pixels(self, x: Int, y: Int) -> u64 {
  opaque

  if @has_word(x, y) { @bytes.load_be64(byte_at(@stride, x, y)) } else { 0 }
}

// Takes rows that are packed as in a PBM file.
pub fn Bitmap.new(rows: [u8], width: Size) -> Bitmap {
  require width > 0, rows.size % width.ceil_div(8) == 0

  claim result.width == width and result.height * width.ceil_div(8) == rows.size
  claim every x: Int {
    every y: Int {
      result.is_ink(x, y)
        == Picture { bytes: rows, width, top: 0, bottom: result.height }.is_ink(x, y)
    }
  }

  row_size = width.ceil_div(8)
  height = rows.size / row_size
  stride = row_size + 2 * border_size
  var bytes = List.filled(stride * (height + 2), u8(0))
  spec picture = Picture { bytes: rows, width, top: 0, bottom: height }
  for y in 0..height {
    invariant bytes.size == stride * (height + 2) and has_rows(bytes, stride, picture, y)

    spec before = bytes
    start = (y + 1) * stride + border_size
    bytes[start..start + row_size].copy_from(rows[y * row_size..(y + 1) * row_size])
    bytes[start + row_size - 1] &= u8(0xff) <<% (8 * row_size - width)
    proof copying_a_row(before, bytes, stride, picture, y)
  }

  Bitmap { width, height, stride, bytes }
}

// Returns 64 pixels from x on, with the leftmost in the highest bit. x is a multiple of 8, from -64
// to the width, and y may be one row outside the bitmap.
pub inline fn Bitmap.word(self, x: Int, y: Int) -> u64 {
  claim if @has_word(x, y) { result == @pixels(x, y) }

  @bytes.load_be64(@offset(x, y))
}

// Clears the pixels that are set in `pixels`, which is laid out as `word` returns them.
pub inline fn Bitmap.erase(edit self, left: Int, row: Int, pixels: u64) {
  proved require @has_word(left, row)
  claim @width == old @width and @height == old @height
  claim every x: Int {
    every y: Int {
      @is_ink(x, y) == ((old self).is_ink(x, y) and not (y == row and has_pixel(pixels, left, x)))
    }
  }

  spec before = @bytes
  @bytes.store_be64(@offset(left, row), @word(left, row) & ~pixels)
  prove every x: Int {
    every y: Int {
      is_set(@bytes, @stride, x, y)
        == (is_set(before, @stride, x, y) and not (y == row and has_pixel(pixels, left, x)))
    }
  } by {
    erasing(before, @bytes, @stride, left, row, pixels, x, y)
  }
}

pub proof fn word_has_its_pixels(bitmap: Bitmap, left: Int, x: Int, y: Int) {
  require left % 8 == 0, -64 <= left <= bitmap.width
  claim has_pixel(bitmap.pixels(left, y), left, x)
    == (left <= x < left + 64 and bitmap.is_ink(x, y))

  if bitmap.has_word(left, y) {
    if left <= x < left + 64 { load_has_its_pixels(bitmap.bytes, bitmap.stride, left, x, y) }
  }
}

pub proof fn pixels_are_all_there_is(a: Bitmap, b: Bitmap) {
  require a.width == b.width, a.height == b.height
  require every x: Int {
    every y in 0..a.height { a.is_ink(x, y) == b.is_ink(x, y) }
  }

  claim a == b

  prove every at in 0..a.bytes.size { a.bytes[at] == b.bytes[at] } by {
    same_pixels_are_same_byte(a.bytes, b.bytes, a.stride, at)
  }
}

inline fn Bitmap.offset(self, x: Int, y: Int) -> Int { (y + 1) * @stride + border_size + (x >> 3) }
