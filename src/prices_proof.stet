// Why no priced pixel is near line art. Each cell that has some is marked, and a cell is only
// shading if neither it nor a neighbor is marked.
part of prices

spec fn Cells.is_marked(self, column: Int, row: Int) -> Bool {
  @counts.get((row + 2) * @stride + column + 2) is some(held) and held.has_line_art
}

spec fn is_unmarked(cells: Cells, left: Int, top: Int, width: Int, height: Int) -> Bool {
  every row in top..top + height {
    every column in left..left + width { not cells.is_marked(column, row) }
  }
}

// Whether the cell is one of the strip's, and has only dots in it and next to it.
spec fn is_clear(strip: Strip, cell: Shading) -> Bool {
  cell.top % cell_side == 0
    and strip.top <= strip.ink_top + cell.top < strip.bottom
    and has_only_dots(strip.ink, cell.left - 16, cell.top - 16, cell.left + 31, cell.top + 31)
}

// Whether the art is marked in each cell that comes before this one.
spec fn marks_up_to(cells: Cells, art: Bitmap, column: Int, row: Int) -> Bool {
  every x: Int {
    every y: Int {
      if art.is_ink(x, y)
          and (y / cell_side < row or (y / cell_side == row and x / cell_side < column)) {
        cells.is_marked(x / cell_side, y / cell_side)
      }
    }
  }
}

// Whether the word has each of its columns that has ink between these rows.
spec fn has_columns(pixels: u64, art: Bitmap, left: Int, top: Int, bottom: Int) -> Bool {
  every x in left..left + 64 {
    every y in top..bottom {
      if art.is_ink(x, y) { bitmap.has_pixel(pixels, left, x) }
    }
  }
}

proof fn one_more_row(pixels: u64, art: Bitmap, left: Size, top: Int, row: Int) {
  require left % 8 == 0, left <= art.width, has_columns(pixels, art, left, top, row)

  spec more = pixels | art.pixels(left, row)
  claim has_columns(more, art, left, top, row + 1)

  prove every x in left..left + 64 {
    every y in top..row + 1 {
      if art.is_ink(x, y) { bitmap.has_pixel(more, left, x) }
    }
  } by {
    bitmap.word_has_its_pixels(art, left, x, row)
  }
}

proof fn cell_has_bit(pixels: u64, i: Int, offset: Int) {
  require 0 <= i < 4, 0 <= offset < 16, has_bit(pixels, 63 - 16 * i - offset)
  claim (pixels <<% (i * cell_side)) >> (64 - cell_side) != 0 by bits
}

proof fn marking_a_cell(
  before: Cells,
  after: Cells,
  art: Bitmap,
  pixels: u64,
  word: Int,
  i: Int,
  row: Int,
) {
  require 0 <= i < 4, 0 <= word, 0 <= row, marks_up_to(before, art, 4 * word + i, row)
  require has_columns(pixels, art, 64 * word, row * cell_side, (row + 1) * cell_side)
  require (pixels <<% (i * cell_side)) >> (64 - cell_side) == 0
    or after.is_marked(4 * word + i, row)
  require every c: Int {
    every r: Int {
      if before.is_marked(c, r) { after.is_marked(c, r) }
    }
  }

  claim marks_up_to(after, art, 4 * word + i + 1, row)

  prove every x: Int {
    every y: Int {
      if art.is_ink(x, y) and y / cell_side == row and x / cell_side == 4 * word + i {
        after.is_marked(4 * word + i, row)
      }
    }
  } by {
    cell_has_bit(pixels, i, x % cell_side)
  }
}

proof fn unmarked_cells_are_clear(cells: Cells, ink: Bitmap, left: Size, top: Size) {
  require left % cell_side == 0, top % cell_side == 0
  require is_unmarked(cells, left / cell_side - 1, top / cell_side - 1, 3, 3)
  require every x: Int {
    every y: Int {
      if ink.is_ink(x, y) and not is_in_dot(ink, x, y) {
        cells.is_marked(x / cell_side, y / cell_side)
      }
    }
  }

  claim has_only_dots(ink, left - 16, top - 16, left + 31, top + 31)
}

proof fn lowest_bit_goes(bits: u32) {
  require bits != 0, bits & ~cell_bits == 0
  claim row_margin <= bits.trailing_zeros() <= leftmost_bit
    and (bits & (bits - 1)) & ~cell_bits == 0 by bits
  claim every bit in 0..32 {
    has_bit(bits, bit) == (bit == bits.trailing_zeros() or has_bit(bits & (bits - 1), bit))
  } by bits
}
