// Has writes take turns. Each replaces its page's file, so one that has waited may find a new file
// under its name, and has to tell that from another page that's been given the name meanwhile.
import io
import ./label { Label }
import ./naming
import ./page_file { PageFile, last_name }

// Opens a page that's to be labeled, once no other run is writing it, and keeps them waiting until
// it's dropped. Fails if its name has gone to anything but the same page with another label.
pub fn open_in_turn(path: Path, label: Label) -> PageFile {
  claim never uses files except [files.read, page_file.open_to_write, PageFile.lock]

  var page = page_file.open_to_write(path)
  loop {
    page.lock()
    if page.is_current() { return page }
    if not page.was_replaced() { fail io.error(path, :changed) }

    next = page_file.open_to_write(path)
    if not page.differs_only_by_flips(next) or may_be_another_page(path, page, next, label) {
      fail io.error(path, :changed)
    }

    page = next
  }
}

// Two pages may share a drawing. So a file whose number is neither the old one nor the wanted one
// is taken for another page, if `restore` could have given it this name.
fn may_be_another_page(path: Path, opened: PageFile, next: PageFile, wanted: Label) -> Bool {
  found = Label.from_sums(next.sums()) else return false
  found.page != wanted.page
    and naming.is_name_for(last_name(io.real_path(path)).lower_ascii(), found)
    and Label.from_sums(opened.sums())?.page != found.page
}
