// What the tests of the whole collector share. A resource's item is its name.
import ballast { Collector, Handle, Kind, Scope, Stats }

pub type Studio = Collector<Int, Text>

pub data DiskError {}

pub DiskError is Shown {
  fn text(self) -> Text { "the disk failed" }
}

pub fn fail_to_open() -> Text { fail DiskError {} }

// An action that edits the item, and then fails.
pub fn spoil(edit name: Text) {
  name.add("!")
  fail DiskError {}
}

pub fn load(edit heap: Studio, kind: Kind, amount: Size, name: Str, links: u32 = 0) -> Handle {
  heap.request(kind, amount, 0, () => Text(name), links)
}

// Each call of the action leaves a mark on the name.
pub fn change(edit heap: Studio, view: Handle, amount: Size, kind: Kind? = none) {
  heap.change(view, amount, (edit name) => name.add("+"), kind)
}

// Replaces a view with a crop of it.
pub fn recrop(edit heap: Studio, view: Handle) -> Handle {
  crop = heap.share(view, 0)
  heap.drop(view)
  crop
}

// Completes every queued release, and returns their names.
pub fn drain(edit heap: Studio) -> ignorable List<Text> {
  var names = List<Text>()
  heap.close_queued((edit name) => names.push(name))
  names
}

// Makes room, and returns the names of what that released.
pub fn make_room(edit heap: Studio, kind: Kind, amount: Size) -> ignorable List<Text> {
  var names = List<Text>()
  heap.make_room(kind, amount, (edit name) => names.push(name))
  names
}

// Opens a resource and drops it at once. It either makes room first, or closes what's queued
// afterward. Returns the names of what was released.
pub fn preview(
  edit heap: Studio,
  kind: Kind,
  amount: Size = 10,
  makes_room: Bool = false,
) -> ignorable List<Text> {
  released: List<Text> = if makes_room { make_room(edit heap, kind, amount) } else { [] }
  heap.drop(load(edit heap, kind, amount, "preview"))
  if makes_room { released } else { drain(edit heap) }
}

// Makes all that can be reached old, which takes two collections. Full ones also restart the
// measures of old growth and turnover, and after young ones it all counts as old growth.
pub fn grow_old(edit heap: Studio, by: Scope = :full) {
  heap.collect(by)
  heap.collect(by)
}

// How many young collections have run, and how many full ones.
pub fn collections<Item: Owned>(heap: Collector<Int, Item>) -> (Int, Int) {
  Stats { young_collections, full_collections, .. } = heap.stats()
  (young_collections, full_collections)
}
