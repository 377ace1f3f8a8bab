import system { FakeDisk }
import ./drawing { grain }

with Fs, Disk, FileInfo, FileControl = FakeDisk.new()

test "work that someone saves during a write is never overwritten" {
  theirs = grain(40, 40, 30, 2).file()
  io.save("a", grain(40, 40, 30, 1).file())
  page = page_file.open("a")
  sums = page.sums()
  io.save("a", theirs)
  expect save_flipped(page, [], sums) fails io.Error { reason: :changed, .. }
  expect io.read("a") == theirs
}

test "a copy whose sums are wrong isn't kept" {
  original = grain(40, 40, 30, 1).file()
  io.save("a", original)
  page = page_file.open("a")
  expect save_flipped(page, [Flip { x: 3, y: 4, price: 1 }], page.sums()) fails io.Error {
    reason: :changed,
    ..,
  }

  expect io.read("a") == original
}

test "a page that's cut short after it's opened is neither read nor saved" {
  original = grain(40, 40, 30, 1).file()
  io.save("a", original)
  page = page_file.open("a")
  sums = page.sums()
  size = each(3, 100)  // in the header, or in the rows
  io.open_to_write("a").resize(size)
  expect page.sums() fails io.Error { reason: :changed, .. }
  expect save_flipped(page, [], sums) fails io.Error { reason: :changed, .. }
  expect io.read("a") == original[..size]
}
