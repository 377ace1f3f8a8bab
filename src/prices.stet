// What it costs to flip each pixel. The page is cut into square cells, and only the outlines of the
// dots in shading cells have a price. Every other pixel is protected.
part prices_proof

import ./bitmap { Bitmap }
import ./dots { is_in_dot }

pub const cell_side = 16

// A row's prices depend on this many rows above and below it: two cells, and enough beyond them to
// see whether their ink belongs to a dot.
pub const context_rows = 2 * cell_side + dots.max_dot_side

const max_smoothness = 16

type Smoothness = Int where 1 <= it <= max_smoothness

// The dearest flip has seven of its eight neighbors alike, in a perfectly smooth cell.
pub type Price = u8 where 1 <= it <= 11 * max_smoothness

// The page's rows from `top` to just above `bottom`, each of which starts a cell or ends the page.
// `ink` starts at row `ink_top`, and also has the context rows, as far as the page does.
pub data Strip { top: Size, bottom: Size, ink_top: Size, ink: Bitmap }
  where top % cell_side == 0 and ink_top % cell_side == 0 and ink_top <= top

// A pixel that may be flipped, by its place on the page.
pub data Flip { x: Size, y: Size, price: Price }

// A cell of shading, by its top left corner in the strip's ink.
pub data Shading { left: Size, top: Size, smoothness: Smoothness }

// Whether this is one of the strip's priced pixels, with its price.
pub spec fn Strip.allows(self, flip: Flip) -> Bool {
  opaque

  @shading() returns _ and any cell in @shading() { @allows_in(cell, flip) }
}

pub spec fn Strip.allows_in(self, cell: Shading, flip: Flip) -> Bool {
  i = flip.y - @ink_top - cell.top
  0 <= i < cell_side
    and @ink_of(cell) returns _
    and @ink_of(cell).flips_in_row(i) returns _
    and @ink_of(cell).flips_in_row(i).has(flip)
}

// Whether all the ink in this box of the bitmap, edges included, belongs to dots.
pub spec fn has_only_dots(ink: Bitmap, left: Int, top: Int, right: Int, bottom: Int) -> Bool {
  every x in left..=right {
    every y in top..=bottom {
      if ink.is_ink(x, y) { is_in_dot(ink, x, y) }
    }
  }
}

// Nothing within 16 pixels of line art has a price.
pub proof fn prices_avoid_line_art(strip: Strip, flip: Flip) {
  require strip.allows(flip)

  spec y = flip.y - strip.ink_top
  claim has_only_dots(strip.ink, flip.x - 16, y - 16, flip.x + 16, y + 16)
  claim strip.top <= flip.y and flip.y - flip.y % cell_side < strip.bottom
}

// Calls visit with the place on the page and the price of each pixel that may be flipped.
pub fn Strip.each_price(self, visit: fn(Size, Size, Price)) {
  for cell in @shading() {
    ink = @ink_of(cell)
    for i in 0..cell_side {
      for flip in ink.flips_in_row(i) { visit(flip.x, flip.y, flip.price) }
    }
  }
}

pub simd fn Strip.shading(self) -> List<Shading> {
  claim every cell in result { is_clear(self, cell) }

  cells = Cells(@ink)
  var found = List<Shading>()
  for top in @top - @ink_top..@bottom - @ink_top by cell_side {
    invariant every cell in found { is_clear(self, cell) }

    for left in 0..@ink.width by cell_side {
      smoothness = cells.smoothness(left / cell_side, top / cell_side) else continue
      proof unmarked_cells_are_clear(cells, @ink, left, top)
      found.push(Shading { left, top, smoothness })
    }
  }

  found
}

// What a cell or a square of cells holds. A dot belongs to the cell that has its position.
data CellCounts {
  has_line_art: Bool = false,
  dot_count: u32 = 0,
  areas: u32 = 0,
  squared_areas: u32 = 0,
}

inline fn CellCounts.add(edit self, other: CellCounts) {
  @has_line_art |= other.has_line_art
  @dot_count += other.dot_count
  @areas += other.areas
  @squared_areas += other.squared_areas
}

// There's a border of two empty cells all round.
type Cells { stride: Size, counts: List<CellCounts> }

fn Cells.new(ink: Bitmap) -> Cells {
  // Each cell that has any line art is marked.
  claim every x: Int {
    every y: Int {
      if ink.is_ink(x, y) and not is_in_dot(ink, x, y) {
        result.is_marked(x / cell_side, y / cell_side)
      }
    }
  }

  stride = ink.width.ceil_div(cell_side) + 4
  count = stride * (ink.height.ceil_div(cell_side) + 4)
  var cells = Cells { stride, counts: List.filled(count, CellCounts {}) }
  art = dots.line_art(ink, dot => {
    at = cells.index(dot.x / cell_side, dot.y / cell_side)
    area = u32(dot.area)
    cells.counts[at].add(CellCounts { dot_count: 1, areas: area, squared_areas: area * area })
  })

  for row in 0..ink.height.ceil_div(cell_side) {
    invariant marks_up_to(cells, art, 0, row)

    for word in 0..ink.width.ceil_div(64) {
      invariant marks_up_to(cells, art, 4 * word, row)

      pixels = any_ink(art, 64 * word, row * cell_side)
      for i in 0..4 {
        invariant marks_up_to(cells, art, 4 * word + i, row)

        spec before = cells
        if (pixels <<% (i * cell_side)) >> (64 - cell_side) != 0 { cells.mark(4 * word + i, row) }
        proof marking_a_cell(before, cells, art, pixels, word, i, row)
      }
    }
  }

  cells
}

// Returns which of 64 columns have any ink in one row of cells.
inline fn any_ink(art: Bitmap, left: Size, top: Size) -> u64 {
  proved require left % 8 == 0, left <= art.width, top < art.height
  claim has_columns(result, art, left, top, top + cell_side)

  var pixels = u64(0)
  for y in top..min(top + cell_side, art.height) {
    proof one_more_row(pixels, art, left, top, y)
    pixels |= art.word(left, y)
  }

  pixels
}

inline fn Cells.mark(edit self, column: Int, row: Int) {
  claim @is_marked(column, row)
  claim every c: Int {
    every r: Int {
      if (old self).is_marked(c, r) { @is_marked(c, r) }
    }
  }

  at = @index(column, row)
  @counts[at].has_line_art = true
}

inline fn Cells.index(self, column: Int, row: Int) -> Int { (row + 2) * @stride + column + 2 }

inline fn Cells.square(self, left: Int, top: Int, side: Int) -> CellCounts {
  claim if not result.has_line_art { is_unmarked(self, left, top, side, side) }

  var held = CellCounts {}
  for row in top..top + side {
    for column in left..left + side {
      invariant if not held.has_line_art {
        is_unmarked(self, left, top, side, row - top)
          and is_unmarked(self, left, row, column - left, 1)
      }

      held.add(@counts[@index(column, row)])
    }
  }

  held
}

// Returns none unless the cell is shading, which is clear of line art and has dots in all four
// diagonal directions. That leaves out dots that mean something, such as a pupil or an ellipsis.
inline fn Cells.smoothness(self, column: Int, row: Int) -> Smoothness? {
  claim if result is not none { is_unmarked(self, column - 1, row - 1, 3, 3) }

  near = @square(column - 1, row - 1, 3)
  if near.has_line_art or near.dot_count == 0 { return none }
  for top in [row - 2, row + 1] {
    for left in [column - 2, column + 1] {
      if @square(left, top, 2).dot_count == 0 { return none }
    }
  }

  // One odd dot stands out among equal ones, and is lost among dots of all sizes. This is
  // 16 / (1 + 8 * variance / mean²) of their areas, with both sides multiplied by the count
  // squared.
  mean_squared = Int(near.areas) * near.areas
  variance = Int(near.dot_count) * near.squared_areas - mean_squared
  (max_smoothness * mean_squared).ceil_div(mean_squared + 8 * variance)
}

// A cell's row is held in 32 bits, with the leftmost pixel highest. A byte of the page on each side
// gives the pixels at its ends their neighbors, so its own are bits 23 down to 8.
const row_margin = 8
const leftmost_bit = row_margin + cell_side - 1
const cell_bits: u32 = ((1 << cell_side) - 1) << row_margin

// A cell's own rows are 1 to 16. Its corner is its place on the page.
pub type CellInk { rows: [u32; cell_side + 2], left: Size, top: Size, smoothness: Smoothness }

pub inline fn Strip.ink_of(self, cell: Shading) -> CellInk {
  var rows = [u32(0); cell_side + 2]
  for i in 0..cell_side + 2 {
    rows[i] = u32(@ink.word(cell.left - row_margin, cell.top + i - 1) >> 32)
  }

  CellInk { rows, left: cell.left, top: @ink_top + cell.top, smoothness: cell.smoothness }
}

// Goes through the flips in one row of a cell. `unseen` has the pixels of an outline that are left.
pub type RowFlips {
  above: u32,
  row: u32,
  below: u32,
  unseen: u32,
  left: Size,
  y: Size,
  smoothness: Smoothness,
}
  claim @unseen & ~cell_bits == 0

pub inline fn CellInk.flips_in_row(self, i: Size) -> RowFlips {
  (above, row, below) = (@rows[i], @rows[i + 1], @rows[i + 2])
  edges = (row ^ above) | (row ^ below) | (row ^ (row >> 1)) | (row ^ (row <<% 1))
  RowFlips {
    above,
    row,
    below,
    unseen: edges & cell_bits,
    left: @left,
    y: @top + i,
    smoothness: @smoothness,
  }
}

// Whether the flip is still to come. This has its own numbers for the cell's bits, so that a slip
// in the code's can't change it.
pub spec fn RowFlips.has(self, flip: Flip) -> Bool {
  bit = @left + 23 - flip.x
  flip.y == @y
    and 8 <= bit < 24
    and has_bit(@unseen, bit)
    and flip.price == Int(outline_prices[square_at(@above, @row, @below, bit)]) * @smoothness
}

pub RowFlips is Iterator {
  inline fn next(edit self) -> Flip? {
    // It skips none, and makes none up.
    claim every flip: Flip {
      (old self).has(flip) == (result == flip or (result is not none and @has(flip)))
    }

    while @unseen != 0 {
      invariant every flip: Flip { (old self).has(flip) == @has(flip) }

      proof lowest_bit_goes(@unseen)
      bit = @unseen.trailing_zeros()
      @unseen &= @unseen - 1
      price = outline_prices[square_at(@above, @row, @below, bit)] * u8(@smoothness)
      if price > 0 { return Flip { x: @left + leftmost_bit - bit, y: @y, price } }
    }

    none
  }
}

// The nine pixels around one bit of a row.
inline fn square_at(above: u32, row: u32, below: u32, bit: Int) -> u32 {
  (((above >> (bit - 1)) & 7) << 6) | (((row >> (bit - 1)) & 7) << 3) | ((below >> (bit - 1)) & 7)
}

const outline_prices: List<u8> = List.filled_by(512, square => outline_price(square))

// Prices the middle of a square of nine pixels, which has a bit for each. It's cheap to smooth an
// outline, and dear to roughen it. Returns 0 if the flip would add, remove, split, join or pierce a
// dot.
fn outline_price(square: Int) -> u8 {
  // These go clockwise from the top, so the sides are even and the corners are odd.
  around = [7, 6, 3, 0, 1, 2, 5, 8].map(bit => (square >> bit) & 1 == 1)
  is_ink = (square >> 4) & 1 == 1
  var price = 1, crossings = 0
  for side in 0..8 by 2 {
    price += 2 * Int(around[side] == is_ink) + Int(around[side + 1] == is_ink)

    // This is Yokoi's connectivity number, which counts where paper gives way to ink.
    crossings += Int(not around[side] and (around[side + 1] or around[(side + 2) % 8]))
  }

  if crossings == 1 { u8(price) } else { 0 }
}
