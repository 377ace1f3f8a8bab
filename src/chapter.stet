// A folder of pages, whose labels are read and whose files are then renamed.
import io
import system
import ./copies { have_same_picture }
import ./label { Label }
import ./naming { Labeled, Location, Move, Page, Place, Rename, in_folder, shelf_name }
import ./page_file { PageFile }
import ./turns { rename_in_turn }

pub type Chapter {
  folder: Path,
  lock: io.Lock,
  pub readonly names: List<Text>,  // all that look like a page's, in order
  holders: Map<Text, Text>,        // for each name that's taken, which of those has it
  spares_go_to: Place,
  shelved: List<Location>,  // what's taken on the shelf, if that's where they go
  pub readonly labeled: List<Labeled> = [],
  as_read: Map<Text, Reading> = Map(),  // for each labeled file
}

type Reading { stat: io.Stat, label: Label }

// Waits until no other run is renaming the folder's files, and keeps them waiting until it's
// dropped.
pub fn open(folder: Path, is_dry_run: Bool, spares_go_to: Place) -> Chapter {
  claim never uses files except [files.read, io.Folder.open_to_edit, io.Folder.lock]

  lock = if is_dry_run {
    io.Folder.open_to_read(folder).lock(shared: true)
  } else {
    io.Folder.open_to_edit(folder).lock()
  }

  names = list_page_names(folder)
  holders = find_holders(folder, names)
  shelved = if spares_go_to is :shelf { list_shelf(folder) } else { [] }
  Chapter { folder, lock, names, holders, spares_go_to, shelved }
}

fn list_page_names(folder: Path) -> List<Text> {
  // A name that isn't UTF-8 sorts differently as text.
  var names = io.list_names(folder).filter(name => is_page_name(name))
  names.sort_by(name => system.raw_name_bytes(name))
  names
}

fn shelf_of(folder: Path) -> Path {
  folder.inside(shelf_name) else panic("the shelf's name is one whole name")
}

// Returns the names that are taken on the folder's shelf, which needn't have been made yet.
fn list_shelf(folder: Path) -> List<Location> {
  shelf = shelf_of(folder)
  stat = io.stat_no_follow(shelf) else return []
  if stat.kind is not :folder { fail io.error(shelf, :not_folder) }
  find_holders(shelf, list_page_names(shelf)).map((name, _) => Location { place: :shelf, name })
}

// On a disk that ignores capitals, P012.PBM also has the name p012.pbm, which isn't listed.
fn find_holders(folder: Path, names: [Text]) -> Map<Text, Text> {
  var holders = Map.of(names, name => (name, name))
  for name in names {
    small = name.lower_ascii()
    if not holders.has(small) and io.exists("{folder}/{small}") { holders[small] = name }
  }

  holders
}

fn is_page_name(name: Str) -> Bool {
  not name.starts_with(".") and name.lower_ascii().ends_with(".pbm")
}

pub fn Chapter.path(self, name: Str) -> Path {
  @folder.inside(name) else panic("a page's name is made of whole names")
}

pub type Found = labeled | unlabeled | not_a_file

// Call this for each name, in order.
pub fn Chapter.read(edit self, name: Str) -> Found {
  path = @path(name)
  if io.stat_no_follow(path) is some(stat) and stat.kind is not :file { return :not_a_file }
  page = page_file.open(path)
  label = Label.from_sums(page.sums()) else return :unlabeled
  @as_read[name] = Reading { stat: page.as_opened, label }
  @labeled.push(Labeled { name, label })
  :labeled
}

// Opens a labeled file under the name that it has now. Fails if it's been saved since it was read.
fn Chapter.reopen(self, file: Str, name: Str) -> PageFile {
  page = page_file.open(@path(name))
  if page.as_opened != @as_read[file].stat { fail io.error(@path(name), :changed) }
  page
}

// The pages are from the lowest to the highest.
pub data Plan { pages: List<Page>, renames: List<Rename> }

pub fn Chapter.plan(self) -> Plan {
  not_labeled = @holders.filter((_, holder) => not @as_read.has(holder))
  blocked = Set.of(not_labeled.map((name, _) => in_folder(name)) + @shelved)
  pages = naming.judge_pages(@labeled, blocked, (first, second) => {
    have_same_picture(@reopen(first, first), @reopen(second, second))
  })

  renames = naming.renames(@labeled, pages, blocked, @spares_go_to)
  Plan { pages, renames }
}

// Takes a label that was read, and returns the file that's its page's final, if that has it too.
fn Plan.final_with(self, label: Label) -> Text? {
  page = @pages[@pages.partition_point(page => page.label.page < label.page)]
  if page.label == label and page.outcome is :final(file) { file } else { none }
}

// Adds each rename to `made` once it's on the disk, and stops at the first that fails.
pub fn Chapter.rename(self, plan: Plan, edit made: List<Rename>) {
  claim never uses files except [files.read, io.sync, io.make_folders, rename_in_turn]
  claim before rename_in_turn(_, _) { io.sync returned _ and rename_in_turn never failed }
  claim before io.make_folders(path, durable) {
    identical(path, shelf_of(@folder)) and durable and rename_in_turn never failed
  }

  claim if succeeds { io.sync returned _ and rename_in_turn never failed }

  @sync_earlier_renames()
  moves = naming.moves(plan.renames, @holders)
  first_to_shelf = moves.find_where(move => move.to.place is :shelf)
  for index, move in moves {
    page = @reopen(move.file, move.from)
    if move.to.place is :shelf { @check_is_spare(page, move, plan) }
    if index == first_to_shelf { io.make_folders(shelf_of(@folder)) }
    rename_in_turn(page, @path(move.to.path()))
    if move.is_last { made.push(Rename { from: move.file, to: move.to }) }
  }
}

// A run that was killed may have left a rename that isn't on the disk, and this one builds on it.
fn Chapter.sync_earlier_renames(self) {
  // A move's new folder has to be synced before its old one.
  if @spares_go_to is :shelf { io.sync(shelf_of(@folder)) }
  io.sync(@folder)
}

// Fails unless the file still has its label, and matches any final that has the same. A save can
// keep a file's size and time, and no later run would find one that had been shelved.
fn Chapter.check_is_spare(self, page: PageFile, move: Move, plan: Plan) {
  label = @as_read[move.file].label
  is_spare = match plan.final_with(label) {
    some(final) => have_same_picture(page, @reopen(final, naming.final_name(label.page)))
    none => page.sums() == label.sums()
  }

  if not is_spare { fail io.error(@path(move.from), :changed) }
}
