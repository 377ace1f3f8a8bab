// Has the writes and renames of a page take turns, by locking its file. Each write replaces that
// file, so one that has waited may find a new file under its name, and has to tell that from
// another page that's been given the name meanwhile.
import io
import unix { FileInfo }
import ./label { Label }
import ./naming
import ./page_file { PageFile, piece_size }

// Renames a page, durably, and fails if the name is taken. A write that's under way saves to the
// old name, which another page may have by then. So this waits for it, and fails if it saved.
pub fn rename_in_turn(page: PageFile, to: Path) {
  claim never uses files except [files.read, io.File.lock, io.rename_new]
  claim before PageFile.is_current(_) { io.File.lock returned _ }
  claim before io.rename_new(old_path, new_path, durable) {
    identical(old_path, page.path)
      and identical(new_path, to)
      and durable
      and PageFile.is_current returned true
  }

  claim if succeeds { io.rename_new returned _ }

  page.file.lock(shared: true)
  page.check_current()
  io.rename_new(page.path, to)
}

// Opens a page that's to be labeled, once no other run is writing or renaming it, and keeps them
// waiting until it's dropped. Fails if its name has gone to anything but the same page with another
// label.
pub fn open_in_turn(path: Path, label: Label) -> PageFile {
  claim never uses files except [files.read, page_file.open_to_write, io.File.lock]

  var page = page_file.open_to_write(path)
  loop {
    page.file.lock()
    if page.is_current() { return page }
    if not was_replaced(page) { fail io.error(path, :changed) }

    next = page_file.open_to_write(path)
    if not differ_only_by_flips(page, next) or may_be_another_page(path, page, next, label) {
      fail io.error(path, :changed)
    }

    page = next
  }
}

// Whether a file that's no longer current lost its name, and wasn't just renamed or written to.
// Some disks, such as NFS, give a hidden name to a file that's replaced while it's open.
fn was_replaced(page: PageFile) -> Bool {
  if page.file.stat() != page.as_opened { return false }
  match FileInfo.real_path_of(page.file.handle) {
    :ok(now) => last_name(now).starts_with(".")
    :failed(:missing | :unsupported) => true
    :failed(reason) => fail page.file.error(reason)
  }
}

fn last_name(path: Str) -> Str { path.cut_last('/').1 else path }

// Two pages may share a drawing. So a file whose number is neither the old one nor the wanted one
// is taken for another page, if `restore` could have given it this name.
fn may_be_another_page(path: Path, opened: PageFile, next: PageFile, wanted: Label) -> Bool {
  found = Label.from_sums(next.sums()) else return false
  found.page != wanted.page
    and naming.is_name_for(last_name(io.real_path(path)).lower_ascii(), found)
    and Label.from_sums(opened.sums())?.page != found.page
}

// Whether two files are the same, apart from pixels that writes could have flipped.
fn differ_only_by_flips(first: PageFile, second: PageFile) -> Bool {
  (header, size) = (first.header, first.as_opened.size)
  if (header, size) != (second.header, second.as_opened.size) { return false }
  for index in 0..first.strip_count() {
    if not strips_differ_only_by_flips(first, second, index) { return false }
  }

  have_same_bytes(first, second, 0, header.rows_at)
    and have_same_bytes(first, second, header.row_at(header.height), size)
}

// A flip can give a pixel a price or take its price away, so both files' prices count.
fn strips_differ_only_by_flips(first: PageFile, second: PageFile, index: Size) -> Bool {
  (top, bottom) = first.strip_rows(index)
  (ours, theirs) = (first.rows(top, bottom), second.rows(top, bottom))
  if ours == theirs { return true }

  var may_differ = List.filled(ours.size, u8(0))
  mark_flippable(edit may_differ, first, index)
  mark_flippable(edit may_differ, second, index)
  for at, allowed in may_differ {
    if (ours[at] ^ theirs[at]) & ~allowed != 0 { return false }
  }

  true
}

// `marks` is packed like the strip's rows. This marks each pixel that has a price, and its
// neighbors too, since a write moves outlines, and a later write may have followed them.
fn mark_flippable(edit marks: [u8], page: PageFile, index: Size) {
  strip = page.strip(index)
  strip.each_price((priced_x, priced_y, _) => {
    for y in max(priced_y - 1, strip.top)..min(priced_y + 2, strip.bottom) {
      for x in max(priced_x - 1, 0)..min(priced_x + 2, page.header.width) {
        (byte, mask) = page.header.locate(x, y - strip.top)
        marks[byte] |= mask
      }
    }
  })
}

fn have_same_bytes(first: PageFile, second: PageFile, start: Int, end: Int) -> Bool {
  for at in start..end by piece_size {
    size = min(end - at, piece_size)
    if first.file.read_exact(at, size) != second.file.read_exact(at, size) { return false }
  }

  true
}
