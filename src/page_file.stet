// A page's open file, which is read a strip at a time.
import io
import ./bitmap { Bitmap }
import ./parity { Tally }
import ./pbm
import ./picture { Picture }
import ./prices { Strip, context_rows }

pub const strip_height = 512

// The bytes before and after the picture are read this many at a time.
pub const piece_size = 64 << 10

pub data NotAPage { path: Path, problem: pbm.Problem }

pub type PageFile {
  pub readonly path: Path,
  pub readonly file: io.File,
  pub readonly as_opened: io.Stat,
  pub readonly header: pbm.Header,
}

// Whether all that's been read from the file agrees with these contents. Another program could
// change it at any time, so this is the condition of each claim about the page.
pub spec fn PageFile.holds(self, contents: [u8]) -> Bool { io.holds(@file.name, contents) }

// The page that's in a file with this header and these contents.
pub spec fn PageFile.picture(self, contents: [u8]) -> Picture { picture_in(contents, @header) }

pub spec fn picture_in(contents: [u8], header: pbm.Header) -> Picture {
  bytes = contents[min(header.rows_at, contents.size)..]
  Picture { bytes, width: header.width, top: 0, bottom: header.height }
}

pub fn open(path: Path) -> PageFile { from_file(path, io.open(path)) }

fn from_file(path: Path, take file: io.File) -> PageFile {
  stat = file.stat()
  if stat.kind is :folder { fail file.error(:is_folder) }
  if stat.kind is not :file { fail file.error(:not_file) }
  header = read_header(file, stat.size) catch pbm.Problem(problem) {
    fail NotAPage { path, problem }
  }

  PageFile { path, file, as_opened: stat, header }
}

pub fn open_to_write(path: Path) -> PageFile {
  from_file(path, io.open_to_write(path, create: false))
}

pub fn PageFile.is_current(self) -> Bool {
  // Another program's save may show in just one of the size, the time and the identity.
  claim if succeeds and result {
    any io.stat(path) returned some(now) {
      identical(path, @path)
        and now.size == @as_opened.size
        and now.modified == @as_opened.modified
        and (now.device, now.inode) == (@as_opened.device, @as_opened.inode)
    }
  }

  io.stat(@path) == @as_opened
}

// Fails if another program has saved, moved or removed the page since it was opened.
pub fn PageFile.check_current(self) {
  claim if succeeds { PageFile.is_current returned true }

  if not @is_current() { fail @file.error(:changed) }
}

// A header can hold comments of any length, so this reads more of the file until it has it all.
fn read_header(file: io.File, file_size: Int) -> pbm.Header {
  var size = min(256, file_size)
  loop {
    start = file.read_exact(0, size) else fail file.error(:changed)
    header = pbm.read_header(start) catch pbm.Problem(problem) {
      if problem is not :cut_short or size == file_size { fail problem }
      size = min(2 * size, file_size)
      continue
    }

    // After this, the memory that a header's sizes ask for is in proportion to the file's.
    if header.row_at(header.height) > file_size { fail pbm.Problem.cut_short }
    return header
  }
}

pub fn PageFile.strip_count(self) -> Size { @header.height.ceil_div(strip_height) }

// Returns a strip's first row and the row after its last. Strip 0 is at the top of the page.
pub fn PageFile.strip_rows(self, index: Size) -> (Size, Size) {
  require index < @strip_count()

  (index * strip_height, min((index + 1) * strip_height, @header.height))
}

pub fn PageFile.rows(self, top: Size, bottom: Size) -> List<u8> {
  require top < bottom <= @header.height
  claim if succeeds { result.size == (bottom - top) * @header.row_size() }
  claim every contents: List<u8> {
    if succeeds and @holds(contents) {
      @header.row_at(bottom) <= contents.size
        and result == contents[@header.row_at(top)..@header.row_at(bottom)]
    }
  }

  claim every contents: List<u8> {
    if succeeds and @holds(contents) {
      Picture { bytes: result, width: @header.width, top, bottom }.is_part_of(@picture(contents))
    }
  }

  start = @header.row_at(top)
  @file.read_exact(start, @header.row_at(bottom) - start) else fail @file.error(:changed)
}

pub fn PageFile.sums(self) -> u64 {
  claim never uses files except [files.read]
  claim every contents: List<u8> {
    if succeeds and @holds(contents) { result == parity.sums_of(@picture(contents)) }
  }

  var tally = Tally.new()
  for index in 0..@strip_count() {
    invariant every contents: List<u8> {
      done = min(index * strip_height, @header.height)
      if @holds(contents) { tally.total() == parity.sums_above(@picture(contents), done) }
    }

    (top, bottom) = @strip_rows(index)
    rows = @rows(top, bottom)
    spec had = tally.total()
    tally.add_rows(rows, @header.width, top)
    spec strip = Picture { bytes: rows, width: @header.width, top, bottom }
    prove tally.total() == had ^ parity.sums_of(strip)
    prove every contents: List<u8> {
      if @holds(contents) {
        tally.total() == parity.sums_above(@picture(contents), bottom)
      }
    } by {
      parity.strips_add_up(@picture(contents), strip, bottom)
    }
  }

  tally.sums()
}

// Whether it's one of the page's strips, with all its context.
pub spec fn is_strip_of(strip: Strip, page: Picture) -> Bool {
  strip.top % strip_height == 0
    and strip.top < page.bottom
    and strip.bottom == min(strip.top + strip_height, page.bottom)
    and strip.ink_top == max(strip.top - context_rows, 0)
    and strip.ink_top + strip.ink.height == min(strip.bottom + context_rows, page.bottom)
    and strip.ink.width == page.width
    and every x: Int {
      every y in 0..strip.ink.height { strip.ink.is_ink(x, y) == page.is_ink(x, strip.ink_top + y) }
    }
}

pub fn PageFile.strip(self, index: Size) -> Strip {
  claim if succeeds { result.top == index * strip_height }
  claim every contents: List<u8> {
    if succeeds and @holds(contents) { is_strip_of(result, @picture(contents)) }
  }

  (top, bottom) = @strip_rows(index)
  (ink_top, ink_bottom) = (max(top - context_rows, 0), min(bottom + context_rows, @header.height))
  rows = @rows(ink_top, ink_bottom)
  ink = Bitmap(rows, @header.width)
  prove ink.height == ink_bottom - ink_top
  spec cut = Picture { bytes: rows, width: @header.width, top: ink_top, bottom: ink_bottom }
  prove every x: Int {
    every y in 0..ink.height { ink.is_ink(x, y) == cut.is_ink(x, ink_top + y) }
  }

  Strip { top, bottom, ink_top, ink }
}
