// The 64 parity checks, which are the same for every page. Changing them loses every label.
//
// A pixel's position puts it in one of 8,192 groups, and each group has a column, which lists the
// checks that its pixels are part of. A check's sum is 1 if an odd number of its pixels are ink.
// The groups are scattered over the page, so a single patch of shading can reach every check.

pub const check_count = 64
pub const group_count = 8192

// A column's checks all lie in a window of this many, which is what lets a trellis search them.
pub const window_size = 8
pub const last_window = check_count - window_size

const ring_size = group_count / 8

pub type Group = Int where 0 <= it < group_count
pub type Window = Int where 0 <= it <= last_window

// Bit i of the pattern stands for check `window + i`.
pub data Column { window: Window, pattern: u8 }

// Returns the sums that change when a pixel with this column is flipped.
pub fn Column.checks(self) -> u64 { u64(@pattern) << @window }

pub const columns: List<Column> = List.filled_by(group_count, group => draw_column(group))

// The first and last windows are drawn five times as often as the rest. Otherwise the checks at the
// ends, which few windows cover, would be the first to run out of pixels.
fn draw_column(group: Int) -> Column {
  random = scramble((1 << 32) + u64(group))
  window = Int(random >> 32) % (last_window + 9) - 4
  Column { window: window.clamp(0, last_window), pattern: u8(1 + random % 255) }
}

// SplitMix64's output function.
pub fn scramble(seed: u64) -> u64 {
  var n = seed +% 0x9e37_79b9_7f4a_7c15
  n = (n ^ (n >> 30)) *% 0xbf58_476d_1ce4_e5b9
  n = (n ^ (n >> 27)) *% 0x94d0_49bb_1331_11eb
  n ^ (n >> 31)
}

// A row goes through the groups in order, from a multiple of 8 that's drawn for that row.
pub fn group_at(x: Size, y: Size) -> Group {
  (8 * Int(scramble(u64(y)) % ring_size) + x) % group_count
}

// The parity of each group's ink so far. It's laid out like a row of the file, so that rows are
// added a whole byte at a time.
pub type Tally { ring: [u8; ring_size] }

pub fn Tally.new() -> Tally { Tally { ring: [0; ring_size] } }

// Adds rows that are packed as in a PBM file, the first of which is row `top` of the page.
pub fn Tally.add_rows(edit self, rows: [u8], width: Size, top: Size) {
  require width > 0, rows.size % width.ceil_div(8) == 0

  padding = u8(0xff) >> ((width - 1) % 8) >> 1
  for i, row in rows.chunks(width.ceil_div(8)) {
    start = group_at(0, top + i) / 8
    add_around(edit @ring, start, row)

    // The bits that pad a row aren't pixels, so they're taken out again.
    @ring[(start + row.size - 1) % ring_size] ^= row[row.size - 1] & padding
  }
}

simd fn add_around(edit ring: [u8; ring_size], start: Size, row: [u8]) {
  require start < ring_size

  var at = start, rest = row
  while not rest.is_empty() {
    count = min(rest.size, ring_size - at)
    for i in 0..count { ring[at + i] ^= rest[i] }
    (at, rest) = (0, rest[count..])
  }
}

pub fn Tally.sums(self) -> u64 {
  var sums = u64(0)
  for group, column in columns {
    if @ring[group / 8] & (u8(0x80) >> (group % 8)) != 0 { sums ^= column.checks() }
  }

  sums
}
