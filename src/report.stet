// The report of `restore`, which has its renames and then a list of the folder's pages.
import system
import ./messages
import ./naming { Page, Rename }

pub fn print_renames(renames: [Rename]) {
  for rename in renames.sorted_by(rename => system.raw_name_bytes(rename.from)) {
    Console.print("{messages.name_in_report(rename.from)} -> {rename.to.path()}")
  }
}

// `is_complete` says that no page is missing or lacks a final.
pub data PageList { lines: List<Text> = [], is_complete: Bool = true }

// The pages are from the lowest to the highest. `page_count` widens the range to take in 1 and it.
pub fn PageList.of(pages: [Page], page_count: Int?) -> PageList {
  var list = PageList {}
  var next: Int? = if page_count is none { none } else { 1 }
  for page in pages {
    number = Int(page.label.page)
    if next is some(first) { list.add_missing(first, number - 1) }
    list.add_page(page)
    next = number + 1
  }

  if next is some(first) and page_count is some(last) { list.add_missing(first, last) }
  list
}

pub fn PageList.print(self) {
  for line in @lines { Console.print(line) }
}

fn PageList.add_missing(edit self, first: Int, last: Int) {
  if first > last { return }
  @lines.push(
    if first == last { "page {first}: missing" } else { "pages {first} to {last}: missing" }
  )
  @is_complete = false
}

fn PageList.add_page(edit self, page: Page) {
  trouble = match page.outcome {
    :final(_) => ""
    :copies_differ => ", but its copies differ"
    :in_the_way => ", but {naming.final_name(page.label.page)} is in the way"
  }

  @lines.push("page {page.label.page}: revision {page.label.revision}{trouble}")
  if page.outcome is not :final(_) { @is_complete = false }
}
