// Pages for the tests, kept a pixel at a time.
import random
import ./bitmap { Bitmap }
import ./label { Label }
import ./parity
import ./prices { Strip }

pub data Drawing { width: Size, height: Size, ink: List<Bool> }

pub fn Drawing.new(width: Size, height: Size, is_ink: fn(Int, Int) -> Bool) -> Drawing {
  Drawing { width, height, ink: List.filled_by(width * height, i => is_ink(i % width, i / width)) }
}

// There's no ink outside the page.
pub fn Drawing.is_ink(self, x: Int, y: Int) -> Bool {
  0 <= x < @width and 0 <= y < @height and @ink[y * @width + x]
}

pub fn Drawing.flip(edit self, x: Int, y: Int) { @ink[y * @width + x] = not @is_ink(x, y) }

// Packs the rows. Their padding is all ones, to show up code that takes it for ink.
pub fn Drawing.rows(self) -> List<u8> {
  row_size = @width.ceil_div(8)
  var rows = List.filled(row_size * @height, u8(0xff))
  for y in 0..@height {
    for x in 0..@width {
      if not @ink[y * @width + x] { rows[y * row_size + x / 8] ^= u8(0x80) >> (x % 8) }
    }
  }

  rows
}

pub fn Drawing.file(self) -> List<u8> { concat(["P4\n{@width} {@height}\n", @rows()]) }

pub fn Drawing.bitmap(self) -> Bitmap { Bitmap(@rows(), @width) }

pub fn Drawing.as_one_strip(self) -> Strip {
  Strip { top: 0, bottom: @height, ink_top: 0, ink: @bitmap() }
}

// Each pixel is ink with this chance.
pub fn grain(width: Size, height: Size, percent: Int, seed: Int) -> Drawing {
  var rng = random.new(seed)
  Drawing { width, height, ink: List.filled_by(width * height, _ => rng.below(100) < percent) }
}

// Round dots, 5 pixels across, on a diagonal grid.
pub fn is_tone(x: Int, y: Int) -> Bool {
  [0, 7].any(shift => ((x + shift) % 14 - 3).pow(2) + ((y + shift) % 14 - 3).pow(2) <= 5)
}

// Regular tone on the left and grain on the right, with a few strokes and a blank patch on top.
pub fn sketch(width: Size, height: Size, seed: Int) -> Drawing {
  var rng = random.new(seed)
  rough = grain(width, height, 12, seed)
  (blank_x, blank_y) = (rng.below(width), rng.below(height))
  var page = Drawing(width, height, (x, y) => {
    is_blank = 0 <= x - blank_x < 60 and 0 <= y - blank_y < 60
    not is_blank and if 2 * x < width { is_tone(x, y) } else { rough.is_ink(x, y) }
  })

  for _ in 0..1 + width * height / 12_000 {
    (x, y, slope) = (rng.below(width), rng.below(height), rng.below(3))
    for step in 0..min(10 + rng.below(30), height - y) {
      if x + slope * step / 2 < width { page.ink[(y + step) * width + x + slope * step / 2] = true }
    }
  }

  page
}

// Inks pixels of a blank page until its sums spell the label, by fixing the lowest wrong sum each
// time. The page is taller than a strip.
pub fn labeled_by_hand(label: Label) -> Drawing {
  var page = Drawing(21, 700, (_, _) => false), wrong = label.sums()
  while wrong != 0 {
    for y in reverse 0..page.height {
      for x in 0..page.width {
        checks = parity.columns[parity.group_at(x, y)].checks()
        if checks.trailing_zeros() == wrong.trailing_zeros() {
          page.flip(x, y)
          wrong ^= checks
        }
      }
    }
  }

  page
}
