// A slow and obvious version of the rules for names, and small folders to try it on.
import random
import ./label { Label }

// Something in a folder. Files with the same label and `picture` have the same pixels.
pub data Item { name: Text, label: Label?, picture: Int = 0 }

// These are few, so that files are often rivals, and often have each other's names.
const names: List<Text> = [
  "A.PBM",
  "a.pbm",
  "p001-r0-1.pbm",
  "p001-r1-01.pbm",
  "p001-r1-1.pbm",
  "p001-r1-2.pbm",
  "p001-r1-3.pbm",
  "p001.pbm",
  "p002-r1-1.pbm",
  "p002.pbm",
  "p003.pbm",
  "z.pbm",
]

// Returns a folder's items, in order. What's on its shelf is never read, so it counts as unlabeled.
pub fn random_folder(seed: Int) -> List<Item> {
  var rng = random.new(seed)
  (percent, pages) = (20 + rng.below(80), 1 + rng.below(3))
  items = names.filter(_ => rng.below(100) < percent).map(name => {
    label = Label { page: u16(1 + rng.below(pages)), revision: u16(min(rng.below(3), 1)) }
    Item { name, label: if rng.below(6) == 0 { none } else { label }, picture: rng.below(8) / 7 }
  })

  shelved =
    names.filter(_ => rng.below(2) == 0).map(name => Item { name: "spares/{name}", label: none })
  (items + shelved).sorted_by(item => item.name)
}

fn final_of(items: [Item], page: u16) -> Text? {
  newest = items.filter(item => {
    label = item.label else return false
    label.page == page and not items.any(other => {
      other.label is some(rival) and rival.page == page and rival.revision > label.revision
    })
  })

  name = "p00{page}.pbm"
  if newest.any(a => newest.any(b => a.picture != b.picture)) { return none }
  if items.any(item => item.name == name and item.label is none) { return none }
  if newest.any(item => item.name == name) { name } else { newest[0].name }
}

// Returns the same items, with the names that they have at the end.
pub fn restored(items: [Item], shelve: Bool) -> List<Item> {
  spare_names = items.map(item => {
    label = item.label else return List<Text>()
    place = if shelve and final_of(items, label.page) is not none { "spares/" } else { "" }
    List.filled_by(items.size, i => "{place}p00{label.page}-r{label.revision}-{i + 1}.pbm")
  })

  var ends = List<Text?>()
  for i, item in items {
    ends.push(match item.label {
      none => item.name
      some(label) if final_of(items, label.page) == item.name => "p00{label.page}.pbm"
      some(_) => if spare_names[i].has(item.name) { item.name } else { none }
    })
  }

  for i in 0..items.size {
    if ends[i] is none {
      ends[i] = spare_names[i].filter(name => not ends.has(name))[0]
    }
  }

  List.filled_by(items.size, i => Item { ..items[i], name: ends[i] else panic("it was named") })
}
