// A page's file, which is read a strip at a time.
import io
import ./parity { Tally }
import ./pbm

pub const strip_height = 512

pub data NotAPage { path: Path, problem: pbm.Problem }

pub type PageFile { file: io.File, pub readonly header: pbm.Header }

pub fn open(path: Path) -> PageFile {
  file = io.open(path)
  stat = file.stat()
  if stat.kind is :folder { fail file.error(:is_folder) }
  if stat.kind is not :file { fail file.error(:not_file) }
  header = read_header(file, stat.size) catch pbm.Problem(problem) {
    fail NotAPage { path, problem }
  }

  PageFile { file, header }
}

// A header can hold comments of any length, so this reads more of the file until it has it all.
fn read_header(file: io.File, file_size: Int) -> pbm.Header {
  var size = min(256, file_size)
  loop {
    start = file.read_exact(0, size) else fail file.error(:changed)
    header = pbm.read_header(start) catch pbm.Problem(problem) {
      if problem is not :cut_short or size == file_size { fail problem }
      size = min(2 * size, file_size)
      continue
    }

    // After this, no size in the header can ask for more memory than the file has bytes.
    if header.row_at(header.height) > file_size { fail pbm.Problem.cut_short }
    return header
  }
}

// Calls visit with each strip's first row and the row after its last, from the top of the page.
fn PageFile.each_strip<E>(self, visit: fn(Size, Size) fails E) {
  for top in 0..@header.height by strip_height {
    visit(top, min(top + strip_height, @header.height))
  }
}

fn PageFile.rows(self, top: Size, bottom: Size) -> List<u8> {
  start = @header.row_at(top)
  @file.read_exact(start, @header.row_at(bottom) - start) else fail @file.error(:changed)
}

pub fn PageFile.sums(self) -> u64 {
  var tally = Tally.new()
  @each_strip((top, bottom) => tally.add_rows(@rows(top, bottom), @header.width, top))
  tally.sums()
}
