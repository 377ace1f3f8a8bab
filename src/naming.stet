// Decides what a folder's labeled files should be called. It never looks at the disk.
import ./label { Label }

// A labeled file. Lists of these are in order, by the bytes of their names.
pub data Labeled { name: Text, label: Label }

pub type Outcome = final(name: Text) | copies_differ | in_the_way

// A page's highest revision, and which file is its final or why none is.
pub data Page { label: Label, outcome: Outcome }

// A file is either directly in the chapter's folder, or on its shelf. That's a folder inside it,
// which `--shelve` puts the spares in, and whose files no run reads.
pub type Place = folder | shelf

pub const shelf_name = "spares"

pub data Location { place: Place, name: Text }

pub fn in_folder(name: Str) -> Location { Location { place: :folder, name } }

// Returns its path from the chapter's folder.
pub fn Location.path(self) -> Text {
  match @place {
    :folder => @name
    :shelf => "{shelf_name}/{@name}"
  }
}

// Every rename starts from a name in the folder.
pub data Rename { from: Text, to: Location }

// The longest name that disks take, in bytes.
const max_name_size = 255

pub fn final_name(page: u16) -> Text { "p{page.zero_pad(3)}.pbm" }

fn spare_prefix(label: Label) -> Text { "p{label.page.zero_pad(3)}-r{label.revision}-" }

fn spare_name(label: Label, count: Int) -> Text { "{spare_prefix(label)}{count}.pbm" }

fn spare_location(label: Label, count: Int, place: Place) -> Location {
  Location { place, name: spare_name(label, count) }
}

// The count isn't parsed, since it may be of any size.
fn Labeled.has_spare_name(self) -> Bool {
  count = @name.strip_prefix(spare_prefix(@label))?.strip_suffix(".pbm") else return false
  count.get(0) is some('1'..='9') and count.bytes.all(byte => byte.is_digit())
}

// Whether it's the name of this label's final, or of one of its spares.
pub fn is_name_for(name: Str, label: Label) -> Bool {
  name == final_name(label.page) or Labeled { name, label }.has_spare_name()
}

// Returns the pages from the lowest to the highest. `blocked` has the locations of all that won't
// be renamed, which is anything on the shelf, and anything in the folder but a labeled file.
// `are_alike` says whether two files have the same picture.
pub fn judge_pages<E>(
  files: [Labeled],
  blocked: Set<Location>,
  are_alike: fn(Str, Str) -> Bool fails E,
) -> List<Page> {
  claim if succeeds {
    every page in result { is_judged_fairly(page, files, blocked) }
  }

  claim if succeeds {
    every file in files {
      any page in result { page.label.page == file.label.page }
    }
  }

  groups = files.group_by(file => file.label.page)
  numbers = groups.keys().sorted()
  var pages = List<Page>()
  for number in numbers {
    invariant every page in pages { is_judged_fairly(page, files, blocked) }

    pages.push(judge_page(groups[number], blocked, are_alike))
  }

  pages
}

fn judge_page<E>(
  versions: [Labeled],
  blocked: Set<Location>,
  are_alike: fn(Str, Str) -> Bool fails E,
) -> Page {
  claim if succeeds { is_judged_fairly(result, versions, blocked) }
  claim if succeeds {
    any file in versions { file.label == result.label }
  }

  label = (versions.max_by(file => file.label.revision) else panic("a page has a file")).label
  name = final_name(label.page)
  copies = versions.filter(file => file.label == label)
  chosen = copies.first_where(file => file.name == name) else copies[0]
  for file in copies {
    if not is_copy_of(chosen.name, file.name, are_alike) {
      return Page { label, outcome: :copies_differ }
    }
  }

  Page {
    label,
    outcome: if blocked.has(in_folder(name)) { :in_the_way } else { :final(chosen.name) },
  }
}

fn is_copy_of<E>(original: Str, other: Str, are_alike: fn(Str, Str) -> Bool fails E) -> Bool {
  original == other or are_alike(original, other)
}

// Whether no file of the page is newer than its label, and any final is a file with that label,
// which each of its rivals has been found to be a copy of, and whose name nothing else is keeping.
spec fn is_judged_fairly(page: Page, files: [Labeled], blocked: Set<Location>) -> Bool {
  (every file in files {
    if file.label.page == page.label.page { file.label.revision <= page.label.revision }
  })
    and if page.outcome is :final(name) {
      not blocked.has(Location { place: :folder, name: final_name(page.label.page) })
        and (any file in files { file.name == name and file.label == page.label })
        and every rival in files {
          if rival.label == page.label {
            any is_copy_of(original, other, _) returned true {
              original == name and other == rival.name
            }
          }
        }
    }
}

// Returns the finals' renames, and then the spares'.
pub fn renames(
  files: [Labeled],
  pages: [Page],
  blocked: Set<Location>,
  spares_go_to: Place,
) -> List<Rename> {
  claim every rename in result { is_true_to_label(rename, files, pages, spares_go_to) }

  // No spare is left beside its page's final.
  claim if spares_go_to is :shelf {
    every file in files {
      if has_final(file.label.page, pages) and not is_a_final(file, pages) {
        any rename in result { names_spare(rename, file, blocked, :shelf) }
      }
    }
  }

  var planned = List<Rename>()
  for page in pages {
    :final(from) = page.outcome else continue
    name = final_name(page.label.page)
    if from != name { planned.push(Rename { from, to: in_folder(name) }) }
  }

  spares = find_spares(files, pages)
  if spares_go_to is :folder { return planned + name_in_folder(spares, blocked) }

  // No run reads the shelf, so a page with no final keeps its files where the next run will look.
  settled = Set.of(pages.filter(page => page.outcome is :final(_)).map(page => page.label.page))
  staying = spares.filter(file => not settled.has(file.label.page))
  leaving = spares.filter(file => settled.has(file.label.page))
  planned + name_in_folder(staying, blocked) + name_spares(leaving, blocked, :shelf)
}

fn find_spares(files: [Labeled], pages: [Page]) -> List<Labeled> {
  claim every file in result { files.has(file) }
  claim every file in result { not is_a_final(file, pages) }
  claim every file in files { is_a_final(file, pages) or result.has(file) }

  var finals = Set<Text>()
  for i, page in pages {
    invariant every earlier in pages[..i] {
      if earlier.outcome is :final(name) { finals.has(name) }
    }

    if page.outcome is :final(name) { finals.add(name) }
  }

  files.filter(file => not finals.has(file.name))
}

spec fn is_a_final(file: Labeled, pages: [Page]) -> Bool {
  any page in pages { page.outcome is :final(name) and name == file.name }
}

spec fn has_final(number: u16, pages: [Page]) -> Bool {
  any page in pages { page.label.page == number and page.outcome is :final(_) }
}

// A spare that has a spare's name for its label keeps it.
fn name_in_folder(spares: [Labeled], blocked: Set<Location>) -> List<Rename> {
  claim every rename in result {
    any file in spares { names_spare(rename, file, blocked, :folder) }
  }

  kept = Set.of(spares.filter(file => file.has_spare_name()).map(file => in_folder(file.name)))
  name_spares(spares.filter(file => not file.has_spare_name()), kept.union(blocked), :folder)
}

// In order, each takes the lowest count whose name is free in that place.
fn name_spares(spares: [Labeled], taken: Set<Location>, place: Place) -> List<Rename> {
  claim result.size == spares.size
  claim every i, file in spares { names_spare(result[i], file, taken, place) }

  var planned = List<Rename>(), counts = Map<Label, Int>()
  for file in spares {
    edit count = counts.get_or_insert(file.label, 0)
    count += 1
    while taken.has(spare_location(file.label, count, place)) { count += 1 }
    planned.push(Rename { from: file.name, to: spare_location(file.label, count, place) })
  }

  planned
}

// Whether it gives this file a spare's name for its label in that place, and one that isn't taken.
spec fn names_spare(rename: Rename, file: Labeled, taken: Set<Location>, place: Place) -> Bool {
  rename.from == file.name and not taken.has(rename.to) and any count: Int {
    rename.to == Location { place, name: spare_name(file.label, count) }
  }
}

// Whether it gives a page's final that page's name, or a labeled file a spare's name for its label.
// No run reads the shelf, so a name there is only true if the page's final stays behind to be read.
spec fn is_true_to_label(
  rename: Rename,
  files: [Labeled],
  pages: [Page],
  spares_go_to: Place,
) -> Bool {
  (any page in pages {
    page.outcome is :final(name)
      and name == rename.from
      and rename.to == Location { place: :folder, name: final_name(page.label.page) }
  })
    or any file in files {
      file.name == rename.from
        and (rename.to.place is :folder
          or (spares_go_to is :shelf and has_final(file.label.page, pages)))
        and any count: Int { rename.to.name == spare_name(file.label, count) }
    }
}

// One rename on the disk. It takes the file that was first called `file` from one name to another.
pub data Move { file: Text, from: Text, to: Location, is_last: Bool }

// Makes the renames in order, so that each move is to a free name. A file that steps aside waits
// under another name until its own turn. `holders` gives the file that has each name in the folder.
//
// If a run stops after any move, the next one gives the files the same names that this one would
// have. That's why finals come first, and why a waiting file's name is a page's, and sorts where
// its old one did. (Only a name that begins with all that's kept of that one could come between.)
pub fn moves(planned: [Rename], holders: Map<Text, Text>) -> List<Move> {
  var all = List<Move>(), moved = Map<Text, Text>()
  for rename in planned {
    if file_to_step_aside(rename, holders) is some(file) and not moved.has(file) {
      moved[file] = waiting_name(file, holders)
      all.push(Move { file, from: file, to: in_folder(moved[file]), is_last: false })
    }

    from = moved.put(rename.from, rename.to.name) else rename.from
    all.push(Move { file: rename.from, from, to: rename.to, is_last: true })
  }

  all
}

// Returns any file that has to leave its first name before this rename is made.
fn file_to_step_aside(rename: Rename, holders: Map<Text, Text>) -> Text? {
  match rename.to.place {
    // It's the file that has the wanted name.
    :folder => holders.get(rename.to.name)
    // It's the spare itself. A save can replace that under its own name at any moment, so only
    // under a name that no other program knows can it be checked before it's put away.
    :shelf => rename.from
  }
}

fn waiting_name(start: Str, holders: Map<Text, Text>) -> Text {
  var count = 1
  loop {
    end = ".moving-{count}.pbm"
    name = start.first_bytes(max_name_size - end.size) + end
    if not holders.has(name) and not holders.has(name.lower_ascii()) { return name }
    count += 1
  }
}
