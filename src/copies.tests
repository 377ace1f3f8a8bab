import io
import system { FakeDisk }
import ./drawing { grain }

with Fs, Disk, FileInfo, FileControl = FakeDisk.new()

fn are_same_picture(first: [u8], second: [u8]) -> Bool {
  io.save("a", first)
  io.save("b", second)
  have_same_picture(page_file.open("a"), page_file.open("b"))
}

test "comments, padding and bytes after the picture don't make copies differ" {
  width = each(1..=17)
  page = grain(width, 3, 50, 1)
  var rows = page.rows()
  row_size = width.ceil_div(8)
  for y in 0..3 {
    for x in width..8 * row_size { rows[y * row_size + x / 8] ^= u8(0x80) >> (x % 8) }
  }

  expect are_same_picture(page.file(), concat(["P4 # again\n{width} 3\n", rows, "tail"]))
}

test "one pixel makes copies differ, at any edge of any strip" {
  page = grain(each(13, 16), 1030, 50, 1)
  var other = copy page
  other.flip(each(0, 7, 8, page.width - 1), each(0, 511, 512, 1023, 1024, 1029))
  expect not are_same_picture(page.file(), other.file())
}

test "a blank margin makes copies differ" {
  (narrow, wide, tall) = ("P4 7 1 \0", "P4 8 1 \0", "P4 7 2 \0\0")
  expect not are_same_picture(narrow, wide) and not are_same_picture(wide, narrow)
  expect not are_same_picture(narrow, tall) and not are_same_picture(tall, narrow)
}
