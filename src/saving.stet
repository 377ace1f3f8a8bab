// Saves a page with its flips made, a strip at a time.
import file_changes
import file_details
import io
import ./flipping { flip_rows, is_flipped }
import ./page_file { PageFile, piece_size, strip_height }
import ./parity { Tally }
import ./picture { Picture }
import ./prices { Flip }

// Replaces the file with a copy that has these flips, all or nothing. The copy is only kept if it
// has the expected sums, and nobody else has saved the page meanwhile.
pub fn save_flipped(page: PageFile, flips: [Flip], expected_sums: u64) {
  claim never uses files except [
    files.read,
    file_changes.save_by_writer,
    file_changes.Writer.add,
    file_changes.Writer.sync,
    sync_name,
  ]

  claim before file_changes.save_by_writer(path, _, _) { identical(path, page.path) }
  claim before copy_flipped(_, made, sums, _) { made == flips and sums == expected_sums }
  claim copy_flipped.calls.size <= 1
  claim if succeeds {
    copy_flipped returned _ and PageFile.is_current returned true and sync_name returned _
  }

  // A durable save would wait for the disk after the last look at the old file, and overwrite
  // whatever was saved during that wait. So this does both of the save's syncs itself.
  file_changes.save_by_writer(page.path, durable: false, out => {
    _ = copy_flipped(page, flips, expected_sums, piece => out.add(piece))
    out.sync()
    page.check_current()
  })

  sync_name(page)
}

// Makes the latest replacement of the file last. Through a link, that's in the file's own folder.
pub fn sync_name(page: PageFile) { io.sync_parent(file_details.resolve_link(page.path)) }

// Passes the new file's bytes to `add`. For proofs, it returns all that it passed.
fn copy_flipped(
  page: PageFile,
  flips: [Flip],
  expected_sums: u64,
  add: fn([u8]) fails io.Error,
) -> ProofOnly<List<u8>> {
  claim never uses files except [files.read, add]

  // The new file differs from the old one at the flips, and nowhere else.
  claim every contents: List<u8> {
    if succeeds and page.holds(contents) {
      result.size == contents.size >= page.header.row_at(page.header.height)
        and is_flipped(result, contents, page.header, flips, 0)
    }
  }

  // It fails unless the new file has the expected sums, as the format defines them.
  claim every saved: List<u8> {
    if succeeds and saved == result { parity.sums_of(page.picture(saved)) == expected_sums }
  }

  var output = Output {}, tally = Tally.new()
  copy_range(page, 0, page.header.rows_at, edit output, add)
  proof flipping.no_flips_outside_rows(output.bytes, page.header, flips, 0)
  for index in 0..page.strip_count() {
    spec done = min(index * strip_height, page.header.height)

    invariant output.bytes.size == page.header.rows_at + done * page.header.row_size()
    invariant every contents: List<u8> {
      if page.holds(contents) { is_flipped(output.bytes, contents, page.header, flips, 0) }
    }

    invariant every saved: List<u8> {
      if output.bytes.is_prefix_of(saved) {
        tally.total() == parity.sums_above(page.picture(saved), done)
      }
    }

    (top, bottom) = page.strip_rows(index)
    var rows = page.rows(top, bottom)
    spec old_rows = rows
    flip_rows(edit rows, page.header, top, bottom, flips)
    spec had = tally.total()
    tally.add_rows(rows, page.header.width, top)
    spec before = output.bytes
    output.append(rows, add)
    spec strip = Picture { bytes: rows, width: page.header.width, top, bottom }
    prove tally.total() == had ^ parity.sums_of(strip)
    prove every saved: List<u8> {
      if output.bytes.is_prefix_of(saved) {
        tally.total() == parity.sums_above(page.picture(saved), bottom)
      }
    } by {
      prove before.is_prefix_of(saved)
      picture.slice_is_part(page.picture(saved), strip)
      parity.strips_add_up(page.picture(saved), strip, bottom)
    }

    prove every contents: List<u8> {
      if page.holds(contents) { is_flipped(output.bytes, contents, page.header, flips, 0) }
    } by {
      flipping.pieces_join(before, rows, old_rows, contents, page.header, flips)
    }
  }

  spec before = output.bytes
  copy_range(page, page.header.row_at(page.header.height), page.file.size(), edit output, add)
  prove every contents: List<u8> {
    if page.holds(contents) { is_flipped(output.bytes, contents, page.header, flips, 0) }
  } by {
    rest = contents[before.size..]
    flipping.no_flips_outside_rows(rest, page.header, flips, before.size)
    flipping.pieces_join(before, rest, rest, contents, page.header, flips)
  }

  if tally.sums() != expected_sums { fail page.file.error(:changed) }
  output.bytes
}

// Copies bytes that hold no pixels.
fn copy_range(
  page: PageFile,
  start: Size,
  end: Size,
  edit output: Output,
  add: fn([u8]) fails io.Error,
) {
  claim if succeeds {
    output.bytes.size == (old output).bytes.size + max(end - start, 0)
      and (old output).bytes.is_prefix_of(output.bytes)
  }

  claim every contents: List<u8> {
    if succeeds and page.holds(contents) and start < end {
      end <= contents.size and output.bytes == (old output).bytes + contents[start..end]
    }
  }

  var at = start
  while at < end {
    invariant start <= at <= max(start, end)
      and output.bytes.size == (old output).bytes.size + at - start
      and (old output).bytes.is_prefix_of(output.bytes)
    invariant every contents: List<u8> {
      if page.holds(contents) and start < at {
        at <= contents.size and output.bytes == (old output).bytes + contents[start..at]
      }
    }

    piece = page.file.read_exact(at, min(end - at, piece_size)) else fail page.file.error(:changed)
    output.append(piece, add)
    at += piece.size
  }
}

// A record, for proofs, of what has gone to the new file. Don't call `add` except through this.
type Output { bytes: ProofOnly<List<u8>> = proof_only([]) }

fn Output.append(edit self, piece: [u8], add: fn([u8]) fails io.Error) {
  add(piece)
  @bytes = proof_only(@bytes + piece)
}
