import ./plain_names { Item, random_folder }

fn location_of(item: Item) -> Location {
  name = item.name.strip_prefix("spares/") else return in_folder(item.name)
  Location { place: :shelf, name }
}

fn renames_of(items: [Item], shelve: Bool) -> List<Rename> {
  files = items
    .filter(item => location_of(item).place is :folder)
    .filter_map(item => Labeled { name: item.name, label: try item.label })
  blocked =
    Set.of(items.map(location_of)).difference(Set.of(files.map(file => in_folder(file.name))))
  pictures = Map.of(items, item => (item.name, item.picture))
  pages = judge_pages(files, blocked, (a, b) => pictures[a] == pictures[b])
  renames(files, pages, blocked, if shelve { :shelf } else { :folder })
}

test "the names are those of the plain rules, and a second run renames nothing" (seed: u32) {
  (items, shelve) = (random_folder(seed), each(false, true))
  restored = plain_names.restored(items, shelve)
  var expected = List<(Text, Text)>()
  for i, item in items {
    if item.name != restored[i].name { expected.push((item.name, restored[i].name)) }
  }

  expect renames_of(items, shelve).map(rename => (rename.from, rename.to.path())).sorted()
    == expected
  expect renames_of(restored.sorted_by(item => item.name), shelve).is_empty()
}

fn is_own_name(name: Str) -> Bool {
  Labeled { name, label: Label { page: 12, revision: 3 } }.has_spare_name()
}

test "a spare's name is its own only if it's spelled exactly, with a count of any size" {
  expect is_own_name("p012-r3-{each("1", "10", "9".repeat(40))}.pbm")
  for count in ["", "0", "01", "+1", "-1", "1 ", "1x", "1.pbm"] {
    expect not is_own_name("p012-r3-{count}.pbm")
  }

  for name in [
    "p12-r3-1.pbm", "p0012-r3-1.pbm", "p012-r03-1.pbm", "P012-r3-1.pbm", "p012-r3-1.PBM",
  ] {
    expect not is_own_name(name)
  }
}

expect final_name(0) == "p000.pbm" and final_name(65_535) == "p65535.pbm"
expect spare_name(Label { page: 1000, revision: 0 }, 10) == "p1000-r0-10.pbm"

test "each move is to a free name, and a run that stops anywhere ends the same" (seed: u32) {
  (start, shelve) = (random_folder(seed), each(false, true))

  // These are kept in their first order, so that a file is known by its place.
  var items = copy start
  for move in moves(renames_of(start, shelve), Map.of(start, item => (item.name, item.name))) {
    to = move.to.path()
    expect not items.any(item => item.name == to)
    at = start.find_where(item => item.name == move.file) else panic("no such file")
    expect items[at].name == move.from and items[at].label is not none
    items[at].name = to

    rest = Map.of(
      renames_of(items.sorted_by(item => item.name), shelve),
      next => (next.from, next.to.path()),
    )
    expect move.is_last == not rest.has(to)
    expect items.map(item => Item { ..item, name: rest.get(item.name) else item.name })
      == plain_names.restored(start, shelve)
  }

  expect items == plain_names.restored(start, shelve)
}

expect waiting_name("P001.PBM", Map.of_pairs([("p001.pbm.moving-1.pbm", "P001.PBM.moving-1.pbm")]))
  == "P001.PBM.moving-2.pbm"

expect waiting_name("A.PBM", Map.of_pairs([("A.PBM.moving-1.pbm", "A.PBM.moving-1.pbm")]))
  == "A.PBM.moving-2.pbm"

expect waiting_name("{"頁".repeat(83)}.pbm", Map()) == "{"頁".repeat(80)}.moving-1.pbm"
