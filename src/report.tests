import ./label { Label }

fn page(number: u16, outcome: naming.Outcome = :final("a.pbm")) -> Page {
  Page { label: Label { page: number, revision: 3 }, outcome }
}

fn incomplete(take lines: List<Text>) -> PageList { PageList { lines, is_complete: false } }

test "the range runs from the lowest page to the highest" {
  expect PageList.of([], none) == PageList {}
  expect PageList.of([page(12), page(13)], none)
    == PageList { lines: ["page 12: revision 3", "page 13: revision 3"] }
}

test "missing pages in a row share a line" {
  expect PageList.of([page(1), page(3), page(6)], none) == incomplete([
    "page 1: revision 3",
    "page 2: missing",
    "page 3: revision 3",
    "pages 4 to 5: missing",
    "page 6: revision 3",
  ])
}

test "a page count widens the range, and never narrows it" {
  expect PageList.of([], 1) == incomplete(["page 1: missing"])
  expect PageList.of([page(2)], 65_535)
    == incomplete(["page 1: missing", "page 2: revision 3", "pages 3 to 65535: missing"])
  expect PageList.of([page(65_535)], 2)
    == incomplete(["pages 1 to 65534: missing", "page 65535: revision 3"])
  expect PageList.of([page(0)], 1) == incomplete(["page 0: revision 3", "page 1: missing"])
  expect PageList.of([page(0), page(1)], 1)
    == PageList { lines: ["page 0: revision 3", "page 1: revision 3"] }
}

test "a page with no final says why" {
  expect PageList.of([page(12, :copies_differ)], none)
    == incomplete(["page 12: revision 3, but its copies differ"])
  expect PageList.of([page(12, :in_the_way)], none)
    == incomplete(["page 12: revision 3, but p012.pbm is in the way"])
}
