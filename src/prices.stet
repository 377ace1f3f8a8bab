// What it costs to flip each pixel. The page is cut into square cells, and only the outlines of the
// dots in shading cells have a price. Every other pixel is protected.
import ./bitmap { Bitmap }
import ./dots

const cell_side = 16

// A row's prices depend on this many rows above and below it: two cells, and enough beyond them to
// see whether their ink belongs to a dot.
pub const context_rows = 2 * cell_side + dots.max_dot_side

// A cell stops getting cheaper at this many bumps and notches.
const max_roughness = 15

// The dearest flip has seven of its eight neighbors alike, in a perfectly smooth cell.
pub type Price = u8 where 1 <= it <= 11 * (1 + max_roughness)

// Calls visit with the position and the price of each pixel that may be flipped, from row `top` to
// just above row `bottom`. Each of those starts a cell or ends the page.
pub simd fn each_price(ink: Bitmap, top: Size, bottom: Size, visit: fn(Size, Size, Price)) {
  require top % cell_side == 0, bottom % cell_side == 0 or bottom == ink.height

  cells = Cells(ink, dots.line_art(ink))
  for y in top..bottom by cell_side {
    for x in 0..ink.width by cell_side {
      if cells.is_shading(x / cell_side, y / cell_side) { price_cell(ink, x, y, visit) }
    }
  }
}

// What each cell holds. There's a border of two empty cells all round.
type Cells { stride: Size, contents: List<u8> }

const has_dot: u8 = 1
const has_line_art: u8 = 2

fn Cells.new(ink: Bitmap, art: Bitmap) -> Cells {
  // The border on the right is wider, as a word's four cells are filled in together.
  stride = ink.width.ceil_div(cell_side) + 6
  var contents = List.filled(stride * (ink.height.ceil_div(cell_side) + 4), u8(0))
  for top in 0..ink.height by cell_side {
    for x in 0..ink.width by 64 {
      var art_pixels = u64(0), dot_pixels = u64(0)
      for y in top..min(top + cell_side, ink.height) {
        art_pixels |= art.word(x, y)
        dot_pixels |= ink.word(x, y) & ~art.word(x, y)
      }

      for i in 0..4 {
        edit cell = contents[(top / cell_side + 2) * stride + x / cell_side + 2 + i]
        if u16.wrap(dot_pixels >> (48 - 16 * i)) != 0 { cell |= has_dot }
        if u16.wrap(art_pixels >> (48 - 16 * i)) != 0 { cell |= has_line_art }
      }
    }
  }

  Cells { stride, contents }
}

// A cell is shading if it's clear of line art, and there are dots in all four diagonal directions.
// That leaves out the dots that mean something, such as a full stop, a pupil or a dotted line.
fn Cells.is_shading(self, column: Int, row: Int) -> Bool {
  @square(column - 1, row - 1, 3) & has_line_art == 0
    and @square(column - 2, row - 2, 2)
        & @square(column + 1, row - 2, 2)
        & @square(column - 2, row + 1, 2)
        & @square(column + 1, row + 1, 2)
        & has_dot
      != 0
}

// Returns all that a square of cells holds.
inline fn Cells.square(self, left: Int, top: Int, side: Int) -> u8 {
  var held = u8(0)
  for row in top..top + side {
    for column in left..left + side { held |= @contents[(row + 2) * @stride + column + 2] }
  }

  held
}

inline fn price_cell(ink: Bitmap, left: Size, top: Size, visit: fn(Size, Size, Price)) {
  // The cell's pixels are the middle 16 bits of rows 1 to 16.
  var rows = [u32(0); cell_side + 2], outlines = [u32(0); cell_side], roughness = 0
  for i in 0..cell_side + 2 { rows[i] = u32(ink.word(left - 8, top + i - 1) >> 32) }
  for i in 0..cell_side {
    row = rows[i + 1]
    (up, down, before, after) =
      (row ^ rows[i], row ^ rows[i + 2], row ^ (row >> 1), row ^ (row <<% 1))
    outlines[i] = (up | down | before | after) & 0x00ff_ff00

    // A bump or a notch is a pixel that differs from exactly three of the four beside it.
    rough = (up ^ down ^ before ^ after) & ((up & down) | (before & after)) & 0x00ff_ff00
    roughness += rough.count_ones()
  }

  smoothness = u8(1 + max_roughness - min(roughness, max_roughness))
  for i in 0..cell_side {
    var outline = outlines[i]
    while outline != 0 {
      bit = outline.trailing_zeros()
      outline &= outline - 1
      square = (((rows[i] >> (bit - 1)) & 7) << 6)
        | (((rows[i + 1] >> (bit - 1)) & 7) << 3)
        | ((rows[i + 2] >> (bit - 1)) & 7)
      price = outline_prices[square] * smoothness
      if price > 0 { visit(left + 23 - bit, top + i, price) }
    }
  }
}

const outline_prices: List<u8> = List.filled_by(512, square => outline_price(square))

// Prices the middle of a square of nine pixels, which has a bit for each. It's cheap to smooth an
// outline, and dear to roughen it. Returns 0 if the flip would add, remove, split, join or pierce a
// dot.
fn outline_price(square: Int) -> u8 {
  // These go clockwise from the top, so the sides are even and the corners are odd.
  around = [7, 6, 3, 0, 1, 2, 5, 8].map(bit => (square >> bit) & 1 == 1)
  is_ink = (square >> 4) & 1 == 1
  var price = 1, crossings = 0
  for side in 0..8 by 2 {
    price += 2 * Int(around[side] == is_ink) + Int(around[side + 1] == is_ink)

    // This is Yokoi's connectivity number, which counts where paper gives way to ink.
    crossings += Int(not around[side] and (around[side + 1] or around[(side + 2) % 8]))
  }

  if crossings == 1 { u8(price) } else { 0 }
}
