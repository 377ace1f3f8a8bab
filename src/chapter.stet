// A folder of pages, whose labels are read and whose files are then renamed.
import io
import system
import ./label { Label }
import ./naming { Labeled, Page, Rename }
import ./page_file

pub type Chapter {
  folder: Path,
  pub readonly names: List<Text>,  // all that look like a page's, in order
  pub readonly labeled: List<Labeled> = [],
}

pub fn open(folder: Path) -> Chapter {
  names = io.list_names(folder).filter(name => is_page_name(name))

  // A name that isn't UTF-8 sorts differently as text.
  Chapter { folder, names: names.sorted_by(name => system.raw_name_bytes(name)) }
}

fn is_page_name(name: Str) -> Bool {
  not name.starts_with(".") and name.lower_ascii().ends_with(".pbm")
}

pub fn Chapter.path(self, name: Str) -> Path { "{@folder}/{name}" }

pub type Found = labeled | unlabeled | not_a_file

// Call this for each name, in order.
pub fn Chapter.read(edit self, name: Str) -> Found {
  path = @path(name)
  if io.stat_no_follow(path) is some(stat) and stat.kind is not :file { return :not_a_file }
  label = Label.from_sums(page_file.open(path).sums()) else return :unlabeled
  @labeled.push(Labeled { name, label })
  :labeled
}

pub fn Chapter.plan(self) -> (List<Page>, List<Rename>) {
  others = Set.of(@names).difference(Set.of(@labeled.map(file => file.name)))
  pages = naming.judge_pages(@labeled, others, (first, second) => {
    page_file.open(@path(first)).has_same_picture(page_file.open(@path(second)))
  })

  (pages, naming.renames(@labeled, pages, others))
}

// Adds each rename to `made` once it's on the disk, and stops at the first that fails.
pub fn Chapter.rename(self, renames: [Rename], edit made: List<Rename>) {
  // A run that was killed may have left a rename that isn't on the disk, and this one builds on it.
  io.sync(@folder)
  for move in naming.moves(renames, Set.of(@names)) {
    io.rename_new(@path(move.from), @path(move.to))
    if move.is_last { made.push(Rename { from: move.file, to: move.to }) }
  }
}
