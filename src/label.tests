test "the layout, with a checksum from another CRC-32 program" {
  expect Label { page: 12, revision: 3 }.sums() == 0x40bf_3367_0003_000c
}

test "a label reads back from its sums" (label: Label) {
  expect Label.from_sums(label.sums()) == label
}

test "a blank page's sums spell no label" { expect Label.from_sums(0) is none }
