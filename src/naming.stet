// Decides what a folder's labeled files should be called. It never looks at the disk.
import ./label { Label }

// A labeled file. Lists of these are in order, by the bytes of their names.
pub data Labeled { name: Text, label: Label }

pub type Outcome = final(name: Text) | copies_differ | in_the_way

// A page's highest revision, and which file is its final or why none is.
pub data Page { label: Label, outcome: Outcome }

pub data Rename { from: Text, to: Text }

// The folder that `--shelve` puts the spares in.
pub const shelf_name = "spares"

// The longest name that disks take, in bytes.
const max_name_size = 255

pub fn final_name(page: u16) -> Text { "p{page.zero_pad(3)}.pbm" }

fn spare_prefix(label: Label) -> Text { "p{label.page.zero_pad(3)}-r{label.revision}-" }

fn spare_name(label: Label, count: Int) -> Text { "{spare_prefix(label)}{count}.pbm" }

fn spare_path(label: Label, count: Int, is_shelved: Bool) -> Text {
  if is_shelved { "{shelf_name}/{spare_name(label, count)}" } else { spare_name(label, count) }
}

pub fn is_on_shelf(path: Str) -> Bool { path.starts_with("{shelf_name}/") }

// The count isn't parsed, since it may be of any size.
fn Labeled.has_spare_name(self) -> Bool {
  count = @name.strip_prefix(spare_prefix(@label))?.strip_suffix(".pbm") else return false
  count.get(0) is some('1'..='9') and count.bytes.all(byte => byte.is_digit())
}

// Whether it's the name of this label's final, or of one of its spares.
pub fn is_name_for(name: Str, label: Label) -> Bool {
  name == final_name(label.page) or Labeled { name, label }.has_spare_name()
}

// Returns the pages from the lowest to the highest. `others` has the names that belong to anything
// but a labeled file, and `are_alike` says whether two files have the same picture.
pub fn judge_pages<E>(
  files: [Labeled],
  others: Set<Text>,
  are_alike: fn(Str, Str) -> Bool fails E,
) -> List<Page> {
  claim if succeeds {
    every page in result { is_judged_fairly(page, files, others) }
  }

  claim if succeeds {
    every file in files {
      any page in result { page.label.page == file.label.page }
    }
  }

  groups = files.group_by(file => file.label.page)
  numbers = groups.keys().sorted()
  var pages = List<Page>()
  for number in numbers {
    invariant every page in pages { is_judged_fairly(page, files, others) }

    pages.push(judge_page(groups[number], others, are_alike))
  }

  pages
}

fn judge_page<E>(
  versions: [Labeled],
  others: Set<Text>,
  are_alike: fn(Str, Str) -> Bool fails E,
) -> Page {
  claim if succeeds { is_judged_fairly(result, versions, others) }
  claim if succeeds {
    any file in versions { file.label == result.label }
  }

  label = (versions.max_by(file => file.label.revision) else panic("a page has a file")).label
  name = final_name(label.page)
  copies = versions.filter(file => file.label == label)
  chosen = copies.first_where(file => file.name == name) else copies[0]
  for file in copies {
    if not is_copy_of(chosen.name, file.name, are_alike) {
      return Page { label, outcome: :copies_differ }
    }
  }

  Page { label, outcome: if others.has(name) { :in_the_way } else { :final(chosen.name) } }
}

fn is_copy_of<E>(original: Str, other: Str, are_alike: fn(Str, Str) -> Bool fails E) -> Bool {
  original == other or are_alike(original, other)
}

// Whether no file of the page is newer than its label, and any final is a file with that label,
// which each of its rivals has been found to be a copy of, and whose name nothing else is keeping.
spec fn is_judged_fairly(page: Page, files: [Labeled], others: Set<Text>) -> Bool {
  (every file in files {
    if file.label.page == page.label.page { file.label.revision <= page.label.revision }
  })
    and if page.outcome is :final(name) {
      not others.has(final_name(page.label.page))
        and (any file in files { file.name == name and file.label == page.label })
        and every rival in files {
          if rival.label == page.label {
            any is_copy_of(original, other, _) returned true {
              original == name and other == rival.name
            }
          }
        }
    }
}

// Returns the finals' renames, and then the spares'. `shelf` has the names that are taken on the
// shelf, or is none if the spares stay in the folder.
pub fn renames(
  files: [Labeled],
  pages: [Page],
  others: Set<Text>,
  shelf: Set<Text>?,
) -> List<Rename> {
  claim every rename in result { is_true_to_label(rename, files, pages, shelf is not none) }

  // No spare is left beside its page's final.
  claim if shelf is some(taken) {
    every file in files {
      if has_final(file.label.page, pages) and not is_a_final(file, pages) {
        any rename in result { names_spare(rename, file, taken, true) }
      }
    }
  }

  var planned = List<Rename>()
  for page in pages {
    :final(from) = page.outcome else continue
    to = final_name(page.label.page)
    if from != to { planned.push(Rename { from, to }) }
  }

  spares = find_spares(files, pages)
  taken = shelf else return planned + name_in_place(spares, others)

  // No run reads the shelf, so a page with no final keeps its files where the next run will look.
  settled = Set.of(pages.filter(page => page.outcome is :final(_)).map(page => page.label.page))
  staying = spares.filter(file => not settled.has(file.label.page))
  leaving = spares.filter(file => settled.has(file.label.page))
  planned + name_in_place(staying, others) + name_spares(leaving, taken, true)
}

fn find_spares(files: [Labeled], pages: [Page]) -> List<Labeled> {
  claim every file in result { files.has(file) }
  claim every file in result { not is_a_final(file, pages) }
  claim every file in files { is_a_final(file, pages) or result.has(file) }

  var finals = Set<Text>()
  for i, page in pages {
    invariant every earlier in pages[..i] {
      if earlier.outcome is :final(name) { finals.has(name) }
    }

    if page.outcome is :final(name) { finals.add(name) }
  }

  files.filter(file => not finals.has(file.name))
}

spec fn is_a_final(file: Labeled, pages: [Page]) -> Bool {
  any page in pages { page.outcome is :final(name) and name == file.name }
}

spec fn has_final(number: u16, pages: [Page]) -> Bool {
  any page in pages { page.label.page == number and page.outcome is :final(_) }
}

fn name_in_place(spares: [Labeled], others: Set<Text>) -> List<Rename> {
  claim every rename in result {
    any file in spares { names_spare(rename, file, others, false) }
  }

  kept = Set.of(spares.filter(file => file.has_spare_name()).map(file => file.name))
  name_spares(spares.filter(file => not kept.has(file.name)), kept.union(others), false)
}

// In order, each takes the lowest count whose name is free.
fn name_spares(spares: [Labeled], taken: Set<Text>, is_shelved: Bool) -> List<Rename> {
  claim result.size == spares.size
  claim every i, file in spares { names_spare(result[i], file, taken, is_shelved) }

  var planned = List<Rename>(), counts = Map<Label, Int>()
  for file in spares {
    edit count = counts.get_or_insert(file.label, 0)
    count += 1
    while taken.has(spare_name(file.label, count)) { count += 1 }
    planned.push(Rename { from: file.name, to: spare_path(file.label, count, is_shelved) })
  }

  planned
}

// Whether it gives this file a spare's name for its label, and one that isn't taken.
spec fn names_spare(rename: Rename, file: Labeled, taken: Set<Text>, is_shelved: Bool) -> Bool {
  rename.from == file.name and any count: Int {
    rename.to == spare_path(file.label, count, is_shelved)
      and not taken.has(spare_name(file.label, count))
  }
}

// Whether it gives a page's final that page's name, or a labeled file a spare's name for its label.
// No run reads the shelf, so a name there is only true if the page's final stays behind to be read.
spec fn is_true_to_label(
  rename: Rename,
  files: [Labeled],
  pages: [Page],
  is_shelving: Bool,
) -> Bool {
  (any page in pages {
    page.outcome is :final(name)
      and name == rename.from
      and rename.to == final_name(page.label.page)
  })
    or any file in files {
      file.name == rename.from and any count: Int {
        rename.to == spare_name(file.label, count)
          or (is_shelving
            and has_final(file.label.page, pages)
            and rename.to == spare_path(file.label, count, true))
      }
    }
}

// One rename on the disk. It takes the file that was first called `file` from one name to another.
pub data Move { file: Text, from: Text, to: Text, is_last: Bool }

// Makes the renames in order, so that each move is to a free name. A file that has the name steps
// aside until its own turn. `holders` gives the file that has each name that's taken.
//
// A spare steps aside on its way to the shelf, too. A save can replace it under its own name at any
// moment, so only under a name that no other program knows can it be checked before it's put away.
//
// If a run stops after any move, the next one gives the files the same names that this one would
// have. That's why finals come first, and why a waiting file's name is a page's, and sorts where
// its old one did. (Only a name that begins with all that's kept of that one could come between.)
pub fn moves(planned: [Rename], holders: Map<Text, Text>) -> List<Move> {
  var all = List<Move>(), moved = Map<Text, Text>()
  for rename in planned {
    shelved = if is_on_shelf(rename.to) { rename.from } else { none }
    if (holders.get(rename.to) else shelved) is some(file) and not moved.has(file) {
      moved[file] = waiting_name(file, holders)
      all.push(Move { file, from: file, to: moved[file], is_last: false })
    }

    from = moved.put(rename.from, rename.to) else rename.from
    all.push(Move { file: rename.from, from, to: rename.to, is_last: true })
  }

  all
}

fn waiting_name(start: Str, holders: Map<Text, Text>) -> Text {
  var count = 1
  loop {
    end = ".moving-{count}.pbm"
    name = start.first_bytes(max_name_size - end.size) + end
    if not holders.has(name) and not holders.has(name.lower_ascii()) { return name }
    count += 1
  }
}
