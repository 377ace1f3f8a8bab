// Tells whether two files are copies of one picture, a strip at a time.
import ./bitmap
import ./page_file { PageFile, is_strip_of, strip_height }
import ./picture { Picture }
import ./prices { Strip }

// Whether two pages have the same width, height and pixels, whatever else is in their files.
pub fn have_same_picture(page: PageFile, other: PageFile) -> Bool {
  claim never uses files except [files.read]
  claim every ours: List<u8> {
    every theirs: List<u8> {
      if succeeds and page.holds(ours) and other.holds(theirs) {
        result
          == (page.header.width == other.header.width
            and page.header.height == other.header.height
            and page.picture(ours).agrees_above(other.picture(theirs), page.header.height))
      }
    }
  }

  if (page.header.width, page.header.height) != (other.header.width, other.header.height) {
    return false
  }

  for index in 0..page.strip_count() {
    invariant every ours: List<u8> {
      every theirs: List<u8> {
        if page.holds(ours) and other.holds(theirs) {
          page.picture(ours)
            .agrees_above(other.picture(theirs), min(index * strip_height, page.header.height))
        }
      }
    }

    (first, second) = (page.strip(index), other.strip(index))
    prove every ours: List<u8> {
      every theirs: List<u8> {
        if page.holds(ours)
            and other.holds(theirs)
            and page.picture(ours).agrees_above(other.picture(theirs), page.header.height) {
          first.ink == second.ink
        }
      }
    } by {
      same_pages_have_same_strips(first, second, page.picture(ours), other.picture(theirs))
    }

    if first.ink != second.ink { return false }
  }

  true
}

proof fn same_pages_have_same_strips(first: Strip, second: Strip, ours: Picture, theirs: Picture) {
  require is_strip_of(first, ours), is_strip_of(second, theirs), first.top == second.top
  require ours.width == theirs.width, ours.bottom == theirs.bottom
  require ours.agrees_above(theirs, ours.bottom)
  claim first.ink == second.ink

  bitmap.pixels_are_all_there_is(first.ink, second.ink)
}
