// The 64 parity checks, which are the same for every page. Changing them loses every label.
//
// A pixel's position puts it in one of 8,192 groups, and each group has a column, which lists the
// checks that its pixels are part of. A check's sum is 1 if an odd number of its pixels are ink.
// The groups are scattered over the page, so a single patch of shading can reach every check.
part tally_proof

import ./picture { Picture }

pub const check_count = 64
pub const group_count = 8192

// A column's checks all lie in a window of this many, which is what lets a trellis search them.
pub const window_size = 8
pub const last_window = check_count - window_size

const ring_size = group_count / 8

pub type Group = Int where 0 <= it < group_count
pub type Window = Int where 0 <= it <= last_window

// Bit i of the pattern stands for check `window + i`.
pub data Column { window: Window, pattern: u8 }

// Returns the sums that change when a pixel with this column is flipped.
pub fn Column.checks(self) -> u64 { u64(@pattern) << @window }

pub const columns: List<Column> = List.filled_by(group_count, group => draw_column(group))

// The first and last windows are drawn five times as often as the rest. Otherwise the checks at the
// ends, which few windows cover, would be the first to run out of pixels.
fn draw_column(group: Int) -> Column {
  random = scramble((1 << 32) + u64(group))
  window = Int(random >> 32) % (last_window + 9) - 4
  Column { window: window.clamp(0, last_window), pattern: u8(1 + random % 255) }
}

// SplitMix64's output function.
pub fn scramble(seed: u64) -> u64 {
  var n = seed +% 0x9e37_79b9_7f4a_7c15
  n = (n ^ (n >> 30)) *% 0xbf58_476d_1ce4_e5b9
  n = (n ^ (n >> 27)) *% 0x94d0_49bb_1331_11eb
  n ^ (n >> 31)
}

// A row goes through the groups in order, from a multiple of 8 that's drawn for that row.
pub fn group_at(x: Size, y: Size) -> Group {
  (8 * Int(scramble(u64(y)) % ring_size) + x) % group_count
}

// The sums that change when this pixel is flipped.
pub spec fn checks_at(x: Size, y: Size) -> u64 { group_checks(group_at(x, y)) }

pub spec fn group_checks(group: Group) -> u64 {
  opaque

  columns[group].checks()
}

// The format's definition of a picture's sums: the exclusive or of its ink pixels' columns.
pub spec fn sums_of(picture: Picture) -> u64 { sums_above(picture, picture.bottom) }

// The same for the rows above row y.
pub spec fn sums_above(picture: Picture, y: Size) -> u64 {
  if y <= picture.top { return 0 }
  sums_above(picture, y - 1) ^ sums_left_of(picture, picture.width, y - 1)
}

// The same for the pixels to the left of (x, y).
pub spec fn sums_left_of(picture: Picture, x: Size, y: Size) -> u64 {
  if x == 0 { return 0 }
  sums_left_of(picture, x - 1, y) ^ if picture.is_ink(x - 1, y) { checks_at(x - 1, y) } else { 0 }
}

// A page's sums can be added up a strip at a time.
pub proof fn strips_add_up(page: Picture, strip: Picture, y: Size) {
  require strip.is_part_of(page), strip.top <= y <= strip.bottom
  claim sums_above(page, y) == sums_above(page, strip.top) ^ sums_above(strip, y)

  if y > strip.top {
    strips_add_up(page, strip, y - 1)
    same_ink_has_same_sums(page, strip, page.width, y - 1)
    regroup(
      sums_above(page, strip.top),
      sums_above(strip, y - 1),
      sums_left_of(page, page.width, y - 1),
    )
  }
}

proof fn same_ink_has_same_sums(a: Picture, b: Picture, end: Size, y: Size) {
  require every x in 0..end { a.is_ink(x, y) == b.is_ink(x, y) }
  claim sums_left_of(a, end, y) == sums_left_of(b, end, y)

  if end > 0 { same_ink_has_same_sums(a, b, end - 1, y) }
}

// The prover needs to be told where to reorder an exclusive or.
pub proof fn regroup(a: u64, b: u64, c: u64) {
  claim (a ^ b) ^ c == a ^ (b ^ c) and (a ^ b) ^ c == (a ^ c) ^ b by bits
  claim (a ^ b) ^ b == a and a ^ (a ^ b) == b and a ^ b == b ^ a by bits
}

// The parity of each group's ink so far. It's laid out like a row of the file, so that rows are
// added a whole byte at a time.
pub type Tally { ring: [u8; ring_size] }

// What `sums` would return.
pub spec fn Tally.total(self) -> u64 { run_sums(0, @ring, ring_size) }

pub fn Tally.new() -> Tally {
  claim result.total() == 0

  Tally { ring: [0; ring_size] }
}

// Adds rows that are packed as in a PBM file, the first of which is row `top` of the page.
pub fn Tally.add_rows(edit self, rows: [u8], width: Size, top: Size) {
  require width > 0, rows.size % width.ceil_div(8) == 0
  proved require top + rows.size / width.ceil_div(8) < 1 << 31

  // It adds just what the format says that those rows add.
  spec picture = Picture { bytes: rows, width, top, bottom: top + rows.size / width.ceil_div(8) }
  claim @total() == (old self).total() ^ sums_of(picture)

  spec had = @total()
  padding = u8(0xff) >> ((width - 1) % 8) >> 1
  row_size = width.ceil_div(8)
  for i in 0..rows.size / row_size {
    invariant @total() == had ^ sums_above(picture, top + i)

    row = rows[i * row_size..(i + 1) * row_size]
    start = group_at(0, top + i) / 8
    add_around(edit @ring, start, row)

    // The bits that pad a row aren't pixels, so they're taken out again.
    spec padded = @ring
    end = (start + row.size - 1) % ring_size
    @ring[end] ^= row[row.size - 1] & padding
    proof {
      changing_a_byte(padded, @ring, end, row[row.size - 1] & padding, ring_size)
      row_adds_its_pixels(picture, top + i, row)
      regroup(
        had ^ sums_above(picture, top + i),
        run_sums(start, row, row.size),
        bit_sums(end, row[row.size - 1] & padding, 8),
      )
      regroup(had, sums_above(picture, top + i), sums_left_of(picture, width, top + i))
    }
  }
}

simd fn add_around(edit ring: [u8; ring_size], start: Size, row: [u8]) {
  require start < ring_size
  claim run_sums(0, ring, ring_size)
    == run_sums(0, old ring, ring_size) ^ run_sums(start, row, row.size)

  spec had = run_sums(0, ring, ring_size)
  var at = start, rest = row
  while not rest.is_empty() {
    spec done = row.size - rest.size

    invariant 0 <= done
      and rest == row[done..]
      and (rest.is_empty() or at == (start + done) % ring_size)
    invariant run_sums(0, ring, ring_size) == had ^ run_sums(start, row, done)

    count = min(rest.size, ring_size - at)
    for i in 0..count {
      invariant run_sums(0, ring, ring_size) == had ^ run_sums(start, row, done + i)

      spec before = ring
      ring[at + i] ^= rest[i]
      proof changing_a_byte(before, ring, at + i, rest[i], ring_size)
      prove (start + done + i) % ring_size == at + i
      proof regroup(had, run_sums(start, row, done + i), bit_sums(at + i, rest[i], 8))
    }

    (at, rest) = (0, rest[count..])
  }
}

pub fn Tally.sums(self) -> u64 {
  claim result == @total()

  var sums = u64(0)
  for group, column in columns {
    invariant sums == groups_sums(@ring, group)

    proof one_more_group(@ring, group)
    if @ring[group / 8] & (u8(0x80) >> (group % 8)) != 0 { sums ^= column.checks() }
  }

  sums
}
