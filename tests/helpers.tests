// What the tests of the whole collector share. A resource's item is its name.
import ballast { Collector, Handle, Kind, Scope, Stats }

pub type Studio = Collector<Int, Text>

pub data DiskError {}

pub DiskError is Shown {
  fn text(self) -> Text { "the disk failed" }
}

pub fn fail_to_open() -> Text { fail DiskError {} }

// An action that edits the item, and then fails.
pub fn spoil(edit name: Text) {
  name.add("!")
  fail DiskError {}
}

pub fn load(edit heap: Studio, kind: Kind, amount: Size, name: Str, links: u32 = 0) -> Handle {
  heap.request(kind, amount, 0, () => Text(name), links)
}

// Each call of the action leaves a mark on the name.
pub fn change(edit heap: Studio, view: Handle, amount: Size, kind: Kind? = none) {
  heap.change(view, amount, (edit name) => name.add("+"), kind)
}

// Replaces a view with a crop of it.
pub fn recrop(edit heap: Studio, view: Handle) -> Handle {
  crop = heap.share(view, 0)
  heap.drop(view)
  crop
}

// Completes every queued release, and returns their names.
pub fn drain(edit heap: Studio) -> ignorable List<Text> {
  var names = List<Text>()
  heap.close_queued((edit name) => names.push(name))
  names
}

// Makes room, and returns the names of what that released.
pub fn make_room(edit heap: Studio, kind: Kind, amount: Size) -> ignorable List<Text> {
  var names = List<Text>()
  heap.make_room(kind, amount, (edit name) => names.push(name))
  names
}

// Opens a resource and drops it at once. It either makes room first, or closes what's queued
// afterward. Returns the names of what was released.
pub fn preview(
  edit heap: Studio,
  kind: Kind,
  amount: Size = 10,
  makes_room: Bool = false,
) -> ignorable List<Text> {
  released: List<Text> = if makes_room { make_room(edit heap, kind, amount) } else { [] }
  heap.drop(load(edit heap, kind, amount, "preview"))
  if makes_room { released } else { drain(edit heap) }
}

// Makes all that can be reached old, which takes two collections. Full ones also restart the
// measures of old growth and turnover, and after young ones it all counts as old growth.
pub fn grow_old(edit heap: Studio, by: Scope = :full) {
  heap.collect(by)
  heap.collect(by)
}

// How many young collections have run, and how many full ones.
pub fn collections<Item: Owned>(heap: Collector<Int, Item>) -> (Int, Int) {
  Stats { young_collections, full_collections, .. } = heap.stats()
  (young_collections, full_collections)
}

// Loads this many scans of 10 units, and drops each one when it's `lifetime` scans old. Returns the
// highest total.
pub fn churn(edit heap: Studio, kind: Kind, count: Int, lifetime: Int) -> Int {
  var held = Deque<Handle>(), peak = 0
  for _ in 0..count {
    held.push_back(load(edit heap, kind, 10, "scan"))
    peak = max(peak, heap.usage(kind).total)
    drain(edit heap)
    if held.size > lifetime and held.pop_front() is some(oldest) { heap.drop(oldest) }
  }

  peak
}

// Makes room for this many files in turn, and drops each at once. Returns whether a journal was
// released along the way.
pub fn scratch(edit heap: Studio, files: Kind, count: Int) -> ignorable Bool {
  var has_released_journal = false
  for _ in 0..count {
    if preview(edit heap, files, 1, makes_room: true).has("journal") { has_released_journal = true }
  }

  has_released_journal
}

// Makes objects until one brings on a collection, and returns them, still held.
pub fn allocate_until_collection(edit heap: Studio, links: u32 = 0) -> List<Handle> {
  before = heap.stats()
  var made = List<Handle>()
  while heap.stats() == Stats { ..before, objects: before.objects + made.size } {
    made.push(heap.allocate(0, links))
  }

  made
}

// Opens a resource and ages it, by full collections that find nothing old to release.
pub fn open_old(edit heap: Studio, kind: Kind, amount: Size) -> Handle {
  view = load(edit heap, kind, amount, "old")
  grow_old(edit heap)
  view
}

// A script that keeps some buffers open, by one view each, while others come and go.
pub data Script { heap: Studio, pixels: Kind, kept: List<Handle> = [] }

pub fn Script.new(step: Int) -> Script {
  var heap = Studio.new()
  pixels = heap.add_kind("pixel bytes", 1000, step)
  Script { heap, pixels }
}

pub fn Script.load(edit self, amount: Size, is_kept: Bool) {
  // A refusal takes a new full collection only if something has been let go, as it is by a crop. So
  // both ways let something go.
  @heap.drop(@heap.allocate(0))

  make_room(edit @heap, @pixels, amount) catch _ { return }
  scan = load(edit @heap, @pixels, amount, "scan")
  if is_kept { @kept.push(scan) } else { @heap.drop(scan) }
}

pub fn Script.close(edit self, at: Int) { @heap.close(@kept.remove(at)) }
