// The list of a folder's pages that ends the report of `restore`.
import ./naming { Page }

// `is_complete` says that no page is missing or lacks a final.
pub data Contents { lines: List<Text> = [], is_complete: Bool = true }

// The pages are from the lowest to the highest. `page_count` widens the range to take in 1 and it.
pub fn Contents.of(pages: [Page], page_count: Int?) -> Contents {
  var contents = Contents {}
  var next: Int? = if page_count is none { none } else { 1 }
  for page in pages {
    number = Int(page.label.page)
    if next is some(first) { contents.add_missing(first, number - 1) }
    contents.add_page(page)
    next = number + 1
  }

  if next is some(first) and page_count is some(last) { contents.add_missing(first, last) }
  contents
}

fn Contents.add_missing(edit self, first: Int, last: Int) {
  if first > last { return }
  @lines.push(
    if first == last { "page {first}: missing" } else { "pages {first} to {last}: missing" }
  )
  @is_complete = false
}

fn Contents.add_page(edit self, page: Page) {
  trouble = match page.outcome {
    :final(_) => ""
    :copies_differ => ", but its copies differ"
    :in_the_way => ", but {naming.final_name(page.label.page)} is in the way"
  }

  @lines.push("page {page.label.page}: revision {page.label.revision}{trouble}")
  if page.outcome is not :final(_) { @is_complete = false }
}
