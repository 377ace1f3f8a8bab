import system { FakeDisk }
import ./drawing { Drawing, is_tone }

with Fs, Disk, FileInfo, FileControl = FakeDisk.new()

// Each shape is just too large for a dot, or just small enough, which only its far end can show. It
// decides whether the cell at (16, 512), or the one above that, has dots in all four directions.
test "a strip is priced just as it would be in the whole page" {
  (shape_top, shape_height) =
    each((465, 16), (480, 16), (464, 17), (543, 16), (543, 17), (479, 17), (527, 17))
  page = Drawing(48, 600, (x, y) => {
    if x >= 32 { return 470 <= y < 560 and is_tone(x, y) }
    if x >= 16 { return x < 30 and 498 <= y < 526 and is_tone(x, y) }
    is_far_dot = x == 2 and y == if shape_top < 512 { 530 } else { 490 }
    is_far_dot or (x < 14 and 0 <= y - shape_top < shape_height)
  })

  var whole = List<(Int, Int, Int)>(), by_strips = List<(Int, Int, Int)>()
  page.as_one_strip().each_price((x, y, price) => whole.push((x, y, price)))
  io.save("a", page.file())
  file = open("a")
  for index in 0..file.strip_count() {
    file.strip(index).each_price((x, y, price) => by_strips.push((x, y, price)))
  }

  expect by_strips == whole
  if shape_height == 16 { expect not whole.is_empty() }
}
