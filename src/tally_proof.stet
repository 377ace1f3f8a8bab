// Why a Tally has the format's sums. Each byte of the ring stands for eight groups, and its sums
// are linear in its bits, so adding a row's byte to it adds the sums of that byte's pixels.
part of parity

// The sums of the first `count` bits of a byte that's in this place in the ring.
spec fn bit_sums(place: Int, byte: u8, count: Int) -> u64 {
  require 0 <= place < ring_size, 0 <= count <= 8

  if count == 0 { return 0 }
  bit_sums(place, byte, count - 1)
    ^ if has_bit(byte, 8 - count) { group_checks(8 * place + count - 1) } else { 0 }
}

// The sums of the first `count` bytes, if they're laid around the ring from `start`.
spec fn run_sums(start: Int, bytes: [u8], count: Int) -> u64 {
  require 0 <= start, 0 <= count <= bytes.size

  if count == 0 { return 0 }
  run_sums(start, bytes, count - 1) ^ bit_sums((start + count - 1) % ring_size, bytes[count - 1], 8)
}

proof fn bit_sums_are_linear(place: Int, a: u8, b: u8, count: Int) {
  require 0 <= place < ring_size, 0 <= count <= 8
  claim bit_sums(place, a ^ b, count) == bit_sums(place, a, count) ^ bit_sums(place, b, count)

  if count > 0 {
    bit_sums_are_linear(place, a, b, count - 1)
    checks = group_checks(8 * place + count - 1)
    (in_a, in_b) = (bit_sums(place, a, count - 1), bit_sums(place, b, count - 1))
    regroup(in_a, in_b, checks)
    regroup(in_a ^ checks, in_b, checks)
    regroup(in_a, checks, in_b)
    regroup(in_a ^ in_b, checks, checks)
    prove has_bit(a ^ b, 8 - count) == (has_bit(a, 8 - count) != has_bit(b, 8 - count)) by bits
  }
}

proof fn changing_a_byte(before: [u8], after: [u8], place: Int, change: u8, count: Int) {
  require before.size == after.size == ring_size, 0 <= place < ring_size, 0 <= count <= ring_size
  require every i in 0..ring_size {
    after[i] == if i == place { before[i] ^ change } else { before[i] }
  }

  claim run_sums(0, after, count)
    == run_sums(0, before, count) ^ if place < count { bit_sums(place, change, 8) } else { 0 }

  if count > 0 {
    changing_a_byte(before, after, place, change, count - 1)
    bit_sums_are_linear(place, before[place], change, 8)
    prove (count - 1) % ring_size == count - 1
    regroup(
      run_sums(0, before, count - 1),
      bit_sums(count - 1, before[count - 1], 8),
      bit_sums(place, change, 8),
    )
  }
}

// The sums of the first `count` groups.
spec fn groups_sums(ring: [u8], count: Int) -> u64 {
  require ring.size == ring_size, 0 <= count <= group_count

  if count == group_count { return run_sums(0, ring, ring_size) }
  run_sums(0, ring, count / 8) ^ bit_sums(count / 8, ring[count / 8], count % 8)
}

proof fn one_more_group(ring: [u8], group: Group) {
  require ring.size == ring_size

  spec is_odd = ring[group / 8] & (u8(0x80) >> (group % 8)) != 0
  claim groups_sums(ring, group + 1)
    == groups_sums(ring, group) ^ if is_odd { columns[group].checks() } else { 0 }

  (place, bit) = (group / 8, group % 8)
  mask_finds_bit(ring[place], bit)
  prove group_checks(group) == columns[group].checks()
  prove bit_sums(place, ring[place], bit + 1)
    == bit_sums(place, ring[place], bit) ^ if is_odd { group_checks(group) } else { 0 }
  prove groups_sums(ring, group + 1)
    == run_sums(0, ring, place) ^ bit_sums(place, ring[place], bit + 1)
}

proof fn mask_finds_bit(byte: u8, bit: Int) {
  require 0 <= bit < 8
  claim (byte & (u8(0x80) >> bit) != 0) == has_bit(byte, 7 - bit) by bits
}

proof fn padding_is_the_rest(byte: u8, used: Int, bit: Int) {
  require 1 <= used <= 8, 0 <= bit < 8
  claim has_bit(byte ^ (byte & (u8(0xff) >> (used - 1) >> 1)), bit)
    == (bit >= 8 - used and has_bit(byte, bit)) by bits
}

proof fn padding_adds_nothing(place: Int, byte: u8, used: Int, count: Int) {
  require 0 <= place < ring_size, 1 <= used <= 8, 0 <= count <= 8
  claim bit_sums(place, byte ^ (byte & (u8(0xff) >> (used - 1) >> 1)), count)
    == bit_sums(place, byte, min(used, count))

  if count > 0 {
    padding_adds_nothing(place, byte, used, count - 1)
    padding_is_the_rest(byte, used, 8 - count)
  }
}

spec fn is_row(picture: Picture, y: Int, row: [u8]) -> Bool {
  row.size == picture.row_size()
    and every x in 0..picture.width { picture.is_ink(x, y) == has_bit(row[x / 8], 7 - x % 8) }
}

proof fn pixels_follow_the_ring(picture: Picture, x: Size, y: Size, row: [u8]) {
  require x < picture.width, is_row(picture, y, row)

  spec start = group_at(0, y) / 8
  claim sums_left_of(picture, x + 1, y)
    == run_sums(start, row, x / 8) ^ bit_sums((start + x / 8) % ring_size, row[x / 8], x % 8 + 1)

  place = (start + x / 8) % ring_size
  added = if picture.is_ink(x, y) { checks_at(x, y) } else { 0 }
  prove bit_sums(place, row[x / 8], x % 8 + 1) == bit_sums(place, row[x / 8], x % 8) ^ added
  if x > 0 { pixels_follow_the_ring(picture, x - 1, y, row) }
  prove sums_left_of(picture, x, y)
    == run_sums(start, row, x / 8) ^ bit_sums(place, row[x / 8], x % 8)

  regroup(run_sums(start, row, x / 8), bit_sums(place, row[x / 8], x % 8), added)
}

proof fn row_adds_its_pixels(picture: Picture, y: Size, row: [u8]) {
  require picture.width > 0, is_row(picture, y, row)

  spec start = group_at(0, y) / 8
  spec padding = u8(0xff) >> ((picture.width - 1) % 8) >> 1
  claim sums_left_of(picture, picture.width, y)
    == run_sums(start, row, row.size)
      ^ bit_sums((start + row.size - 1) % ring_size, row[row.size - 1] & padding, 8)

  pixels_follow_the_ring(picture, picture.width - 1, y, row)
  (place, last) = ((start + row.size - 1) % ring_size, row[row.size - 1])
  padding_adds_nothing(place, last, (picture.width - 1) % 8 + 1, 8)
  bit_sums_are_linear(place, last, last & padding, 8)
  regroup(
    run_sums(start, row, row.size - 1),
    bit_sums(place, last, 8),
    bit_sums(place, last & padding, 8),
  )
}
