// What it costs to flip each pixel. The page is cut into square cells, and only the outlines of the
// dots in shading cells have a price. Every other pixel is protected.
import ./bitmap { Bitmap }
import ./dots

pub const cell_side = 16

// A row's prices depend on this many rows above and below it: two cells, and enough beyond them to
// see whether their ink belongs to a dot.
pub const context_rows = 2 * cell_side + dots.max_dot_side

const max_smoothness = 16

type Smoothness = Int where 1 <= it <= max_smoothness

// The dearest flip has seven of its eight neighbors alike, in a perfectly smooth cell.
pub type Price = u8 where 1 <= it <= 11 * max_smoothness

// The page's rows from `top` to just above `bottom`, each of which starts a cell or ends the page.
// `ink` starts at row `ink_top`, and also has the context rows, as far as the page does.
pub data Strip { top: Size, bottom: Size, ink_top: Size, ink: Bitmap }
  where top % cell_side == 0 and ink_top % cell_side == 0

// A pixel that may be flipped, by its place on the page.
pub data Flip { x: Size, y: Size, price: Price }

// A cell of shading, by its top left corner in the strip's ink.
pub data Shading { left: Size, top: Size, smoothness: Smoothness }

// Calls visit with the place on the page and the price of each pixel that may be flipped.
pub fn Strip.each_price(self, visit: fn(Size, Size, Price)) {
  for cell in @shading() {
    ink = @ink_of(cell)
    for i in 0..cell_side {
      for flip in ink.flips_in_row(i) { visit(flip.x, flip.y, flip.price) }
    }
  }
}

pub simd fn Strip.shading(self) -> List<Shading> {
  cells = Cells(@ink)
  var found = List<Shading>()
  for top in @top - @ink_top..@bottom - @ink_top by cell_side {
    for left in 0..@ink.width by cell_side {
      smoothness = cells.smoothness(left / cell_side, top / cell_side) else continue
      found.push(Shading { left, top, smoothness })
    }
  }

  found
}

// What a cell or a square of cells holds. A dot belongs to the cell that has its position.
data Contents {
  has_line_art: Bool = false,
  dot_count: u32 = 0,
  areas: u32 = 0,
  squared_areas: u32 = 0,
}

inline fn Contents.add(edit self, other: Contents) {
  @has_line_art |= other.has_line_art
  @dot_count += other.dot_count
  @areas += other.areas
  @squared_areas += other.squared_areas
}

// There's a border of two empty cells all round.
type Cells { stride: Size, contents: List<Contents> }

fn Cells.new(ink: Bitmap) -> Cells {
  stride = ink.width.ceil_div(cell_side) + 4
  count = stride * (ink.height.ceil_div(cell_side) + 4)
  var cells = Cells { stride, contents: List.filled(count, Contents {}) }
  art = dots.line_art(ink, dot => {
    at = cells.index(dot.x / cell_side, dot.y / cell_side)
    area = u32(dot.area)
    cells.contents[at].add(Contents { dot_count: 1, areas: area, squared_areas: area * area })
  })

  for top in 0..ink.height by cell_side {
    for left in 0..ink.width by 64 {
      var pixels = u64(0)
      for y in top..min(top + cell_side, ink.height) { pixels |= art.word(left, y) }
      for x in 0..64 by cell_side {
        if (pixels <<% x) >> (64 - cell_side) == 0 { continue }
        at = cells.index((left + x) / cell_side, top / cell_side)
        cells.contents[at].has_line_art = true
      }
    }
  }

  cells
}

inline fn Cells.index(self, column: Int, row: Int) -> Int { (row + 2) * @stride + column + 2 }

inline fn Cells.square(self, left: Int, top: Int, side: Int) -> Contents {
  var held = Contents {}
  for row in top..top + side {
    for column in left..left + side { held.add(@contents[@index(column, row)]) }
  }

  held
}

// Returns none unless the cell is shading, which is clear of line art and has dots in all four
// diagonal directions. That leaves out dots that mean something, such as a pupil or an ellipsis.
inline fn Cells.smoothness(self, column: Int, row: Int) -> Smoothness? {
  near = @square(column - 1, row - 1, 3)
  if near.has_line_art or near.dot_count == 0 { return none }
  for top in [row - 2, row + 1] {
    for left in [column - 2, column + 1] {
      if @square(left, top, 2).dot_count == 0 { return none }
    }
  }

  // One odd dot stands out among equal ones, and is lost among dots of all sizes. This is
  // 16 / (1 + 8 * variance / mean²) of their areas, with both sides multiplied by the count
  // squared.
  mean_squared = Int(near.areas) * near.areas
  variance = Int(near.dot_count) * near.squared_areas - mean_squared
  (max_smoothness * mean_squared).ceil_div(mean_squared + 8 * variance)
}

// A cell's pixels are the middle 16 bits of rows 1 to 16. Its corner is its place on the page.
pub type CellInk { rows: [u32; cell_side + 2], left: Size, top: Size, smoothness: Smoothness }

pub inline fn Strip.ink_of(self, cell: Shading) -> CellInk {
  var rows = [u32(0); cell_side + 2]
  for i in 0..cell_side + 2 {
    rows[i] = u32(@ink.word(cell.left - 8, cell.top + i - 1) >> 32)
  }

  CellInk { rows, left: cell.left, top: @ink_top + cell.top, smoothness: cell.smoothness }
}

// Goes through the flips in one row of a cell. `unseen` has the pixels of an outline that are left.
pub type RowFlips {
  above: u32,
  row: u32,
  below: u32,
  unseen: u32,
  left: Size,
  y: Size,
  smoothness: Smoothness,
}

pub inline fn CellInk.flips_in_row(self, i: Size) -> RowFlips {
  (above, row, below) = (@rows[i], @rows[i + 1], @rows[i + 2])
  edges = (row ^ above) | (row ^ below) | (row ^ (row >> 1)) | (row ^ (row <<% 1))
  RowFlips {
    above,
    row,
    below,
    unseen: edges & 0x00ff_ff00,
    left: @left,
    y: @top + i,
    smoothness: @smoothness,
  }
}

pub RowFlips is Iterator {
  inline fn next(edit self) -> Flip? {
    while @unseen != 0 {
      bit = @unseen.trailing_zeros()
      @unseen &= @unseen - 1
      square = (((@above >> (bit - 1)) & 7) << 6)
        | (((@row >> (bit - 1)) & 7) << 3)
        | ((@below >> (bit - 1)) & 7)
      price = outline_prices[square] * u8(@smoothness)
      if price > 0 { return Flip { x: @left + 23 - bit, y: @y, price } }
    }

    none
  }
}

const outline_prices: List<u8> = List.filled_by(512, square => outline_price(square))

// Prices the middle of a square of nine pixels, which has a bit for each. It's cheap to smooth an
// outline, and dear to roughen it. Returns 0 if the flip would add, remove, split, join or pierce a
// dot.
fn outline_price(square: Int) -> u8 {
  // These go clockwise from the top, so the sides are even and the corners are odd.
  around = [7, 6, 3, 0, 1, 2, 5, 8].map(bit => (square >> bit) & 1 == 1)
  is_ink = (square >> 4) & 1 == 1
  var price = 1, crossings = 0
  for side in 0..8 by 2 {
    price += 2 * Int(around[side] == is_ink) + Int(around[side + 1] == is_ink)

    // This is Yokoi's connectivity number, which counts where paper gives way to ink.
    crossings += Int(not around[side] and (around[side + 1] or around[(side + 2) % 8]))
  }

  if crossings == 1 { u8(price) } else { 0 }
}
