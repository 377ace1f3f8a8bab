import random
import ./label { Label }

// The definition: each ink pixel toggles the sums in its column.
fn plain_sums(rows: [u8], width: Size, top: Size) -> u64 {
  var sums = u64(0)
  for y, row in rows.chunks(width.ceil_div(8)) {
    for x in 0..width {
      if (row[x / 8] >> (7 - x % 8)) & 1 == 1 { sums ^= columns[group_at(x, top + y)].checks() }
    }
  }

  sums
}

test "the tally matches the definition, at any width and however the rows are cut" {
  width = each(1, 7, 8, 9, 100, 8191, 8192, 20_001)
  row_size = width.ceil_div(8)
  var rng = random.new(width), tally = Tally.new()
  rows = rng.bytes(5 * row_size)
  tally.add_rows(rows[..2 * row_size], width, 70)
  tally.add_rows(rows[2 * row_size..], width, 72)
  expect tally.sums() == plain_sums(rows, width, 70)
}

test "the scrambler gives SplitMix64's published first number" {
  expect scramble(0) == 0xe220_a839_7b1d_cdaf
}

test "every check has hundreds of groups" {
  for check in 0..check_count {
    expect columns.count(column => (column.checks() >> check) & 1 == 1) >= 200
  }
}

test "no stray pixel turns a label into a label" (label: Label) {
  expect columns.all(column => Label.from_sums(label.sums() ^ column.checks()) is none)
}
