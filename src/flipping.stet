// Makes the chosen flips in a strip's rows, and says what that does to a file.
import ./pbm { Header }
import ./prices { Flip }

// Whether the flip's pixel is this bit of the file. Padding and other bytes hold no pixel.
pub spec fn is_bit_of(flip: Flip, header: Header, at: Int, bit: Int) -> Bool {
  flip.x < header.width
    and flip.y < header.height
    and at == header.rows_at + flip.y * header.row_size() + flip.x / 8
    and bit == 7 - flip.x % 8
}

// Two flips of one pixel would cancel out.
pub spec fn changes_bit(flips: [Flip], header: Header, at: Int, bit: Int) -> Bool {
  flips.count(flip => is_bit_of(flip, header, at, bit)) % 2 == 1
}

// Whether `after` is the start of `before`, with just these flips. Both are at `offset` in the
// file.
pub spec fn is_flipped(
  after: [u8],
  before: [u8],
  header: Header,
  flips: [Flip],
  offset: Int,
) -> Bool {
  after.size <= before.size and every i in 0..after.size {
    every bit in 0..8 {
      (has_bit(after[i], bit) != has_bit(before[i], bit))
        == changes_bit(flips, header, offset + i, bit)
    }
  }
}

// Takes the page's rows from `top` to just above `bottom`, and makes the flips that are in them.
pub fn flip_rows(edit rows: [u8], header: Header, top: Size, bottom: Size, flips: [Flip]) {
  require top <= bottom <= header.height, rows.size == (bottom - top) * header.row_size()
  claim is_flipped(rows, old rows, header, flips, header.row_at(top))

  for flip in flips {
    if top <= flip.y < bottom { pbm.flip_pixel(edit rows, header, flip.x, flip.y - top) }
  }
}

pub proof fn no_flips_outside_rows(bytes: [u8], header: Header, flips: [Flip], offset: Int) {
  require offset + bytes.size <= header.rows_at
    or offset >= header.rows_at + header.height * header.row_size()
  claim is_flipped(bytes, bytes, header, flips, offset)
}

pub proof fn pieces_join(
  done: [u8],
  piece: [u8],
  old_piece: [u8],
  file: [u8],
  header: Header,
  flips: [Flip],
) {
  require done.size + piece.size <= file.size, old_piece == file[done.size..done.size + piece.size]
  require is_flipped(done, file, header, flips, 0),
    is_flipped(piece, old_piece, header, flips, done.size)
  claim is_flipped(done + piece, file, header, flips, 0)
}
