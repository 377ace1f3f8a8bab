// Where a bitmap keeps each pixel, and why its words and its pixels agree.
part of bitmap

spec fn byte_at(stride: Int, x: Int, y: Int) -> Int { (y + 1) * stride + (x + 64) / 8 }

// The border's pixels count too.
spec fn is_set(bytes: [u8], stride: Int, x: Int, y: Int) -> Bool {
  opaque

  0 <= x + 64 < 8 * stride
    and bytes.get(byte_at(stride, x, y)) is some(byte)
    and has_bit(byte, 7 - (x + 64) % 8)
}

// Whether the bytes have the picture's first `count` rows, and no other ink.
spec fn has_rows(bytes: [u8], stride: Int, picture: Picture, count: Int) -> Bool {
  every x: Int {
    every y: Int {
      is_set(bytes, stride, x, y) == (y < count and picture.is_ink(x, y))
    }
  }
}

proof fn copying_a_row(before: [u8], after: [u8], stride: Int, picture: Picture, row: Int) {
  spec size = picture.row_size()
  spec start = (row + 1) * stride + border_size

  require picture.width > 0,
    picture.top == 0,
    0 <= row < picture.bottom,
    stride == size + 2 * border_size
  require 0 <= row * size,
    (row + 1) * size <= picture.bytes.size,
    0 <= start,
    start + size <= before.size == after.size
  require has_rows(before, stride, picture, row)
  require every at in 0..after.size {
    if at < start or at >= start + size { after[at] == before[at] }
  }

  require every i in 0..size - 1 { after[start + i] == picture.bytes[row * size + i] }
  require after[start + size - 1]
    == picture.bytes[row * size + size - 1] & (u8(0xff) <<% (8 * size - picture.width))

  claim has_rows(after, stride, picture, row + 1)

  prove every x: Int {
    every y: Int {
      is_set(after, stride, x, y) == (y <= row and picture.is_ink(x, y))
    }
  }
}

proof fn load_has_its_bytes(bytes: [u8], at: Int, i: Int) {
  require 0 <= at <= bytes.size - 8, 0 <= i < 8
  claim u8.wrap(bytes.load_be64(at) >> (56 - 8 * i)) == bytes[at + i]
}

proof fn load_has_its_pixels(bytes: [u8], stride: Int, left: Int, x: Int, y: Int) {
  require left % 8 == 0, -64 <= left <= x < left + 64, left + 128 <= 8 * stride
  require 0 <= byte_at(stride, left, y) <= bytes.size - 8
  claim has_pixel(bytes.load_be64(byte_at(stride, left, y)), left, x) == is_set(bytes, stride, x, y)

  (at, i) = (byte_at(stride, left, y), (x - left) / 8)
  load_has_its_bytes(bytes, at, i)
}

proof fn erasing(
  before: [u8],
  after: [u8],
  stride: Int,
  left: Int,
  row: Int,
  pixels: u64,
  x: Int,
  y: Int,
) {
  spec start = byte_at(stride, left, row)

  require left % 8 == 0,
    -64 <= left,
    left + 128 <= 8 * stride,
    0 <= start,
    start + 8 <= before.size == after.size
  require after.load_be64(start) == before.load_be64(start) & ~pixels
  require every at in 0..after.size {
    if at < start or at >= start + 8 { after[at] == before[at] }
  }

  claim is_set(after, stride, x, y)
    == (is_set(before, stride, x, y) and not (y == row and has_pixel(pixels, left, x)))

  if y == row and left <= x < left + 64 { load_has_its_pixels(before, stride, left, x, y) }
}

proof fn same_pixels_are_same_byte(a: [u8], b: [u8], stride: Int, at: Int) {
  require stride > 0, 0 <= at < a.size == b.size
  require every x: Int {
    every y: Int { is_set(a, stride, x, y) == is_set(b, stride, x, y) }
  }

  require stride < 1 << 56, at < 1 << 56
  claim a[at] == b[at]

  prove every bit in 0..8 { has_bit(a[at], bit) == has_bit(b[at], bit) } by {
    (x, y) = (8 * (at % stride) + 7 - bit - 64, at / stride - 1)
    prove is_set(a, stride, x, y) == is_set(b, stride, x, y)
  }
}
