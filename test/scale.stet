// Runs the collector on large heaps, checks what it keeps, and prints how long each job took.
import ballast { CloseFirst, Collector, Handle }
import random

type Studio = Collector<Int, Int>

const scan_bytes = 100_000_000

data Wrong { what: Text }

fn check(holds: Bool, what: Str) {
  if not holds { fail Wrong { what } }
}

fn report(job: Str, heap: Studio, start: MonotonicTime, count: Int) {
  nanoseconds = (Clock.monotonic() - start).micros() * 1000 / count
  stats = heap.stats()
  Console.print(
    "{job}: {nanoseconds} ns each, {stats.young_collections} young, {stats.full_collections} full"
  )
}

// Whatever survives two collections is old.
fn grow_old(edit heap: Studio) {
  heap.collect(:full)
  heap.collect(:full)
}

fn short_lived_objects(count: Int) {
  var heap = Studio.new()
  start = Clock.monotonic()
  for n in 0..count { heap.drop(heap.allocate(n, links: 2)) }
  report("short-lived objects", heap, start, count)
  check(heap.stats().objects < 100_000, "garbage piled up")
}

// Returns the head of a chain of objects. Each one's second link is to a random earlier one.
fn build_chain(edit heap: Studio, count: Int) -> Handle {
  var rng = random.new(1), chain: List<Handle> = [heap.allocate(0)]
  for n in 1..count {
    next = heap.allocate(n, links: 2)
    heap.set_link(next, 0, chain[n - 1])
    heap.set_link(next, 1, chain[rng.below(n)])
    heap.drop(chain[n - 1])
    chain.push(next)
  }

  chain[count - 1]
}

fn long_chain(count: Int) {
  var heap = Studio.new()
  start = Clock.monotonic()
  head = build_chain(edit heap, count)
  report("objects that are all kept", heap, start, count)

  full_start = Clock.monotonic()
  heap.collect(:full)
  report("objects in one full collection", heap, full_start, count)
  check(heap.stats().objects == count, "the chain lost an object")
  heap.drop(head)
  heap.collect(:full)
  check(heap.stats().objects == 0, "the chain outlived its head")
}

// Young collections have to stay quick, however large the old heap and the album in it are.
fn scans_beside_old_heap(old_count: Int, count: Int) {
  var heap = Studio.new(), released = 0, peak = 0
  pixels = heap.add_kind("pixel bytes", 40 * scan_bytes)
  _ = build_chain(edit heap, old_count)
  album = heap.allocate(0, links: u32(old_count))
  grow_old(edit heap)

  start = Clock.monotonic()
  for n in 0..count {
    heap.make_room(pixels, scan_bytes, (edit _item) => { released += 1 })
    scan = heap.request(pixels, scan_bytes, n, () => n)
    crop = heap.share(scan, n)
    heap.set_link(album, 0, crop)
    heap.drop(scan)
    heap.drop(crop)
    peak = max(peak, heap.usage(pixels).total)
  }

  report("cropped scans beside an old heap", heap, start, count)
  check(peak <= 4 * scan_bytes, "dead scans piled up")
  check(heap.usage(pixels).total == (count - released) * scan_bytes, "the total is wrong")
}

// A journal that stays open mustn't keep bringing on full collections of the old heap.
fn files_beside_journal(old_count: Int, count: Int) {
  var heap = Studio.new()
  files = heap.add_kind("files", 8)
  _ = build_chain(edit heap, old_count)
  _ = heap.request(files, 1, 0, () => 0)
  fulls = heap.stats().full_collections

  start = Clock.monotonic()
  for n in 0..count {
    heap.make_room(files, 1, (edit _item) => {})
    heap.drop(heap.request(files, 1, n, () => n))
  }

  report("scratch files beside a journal and an old heap", heap, start, count)
  check(heap.stats().full_collections - fulls <= 20, "full collections didn't back off")
}

// Nor must a reference scan, while the latest scan stays on show until the next has loaded.
fn batch_beside_reference(old_count: Int, count: Int) {
  var heap = Studio.new()
  pixels = heap.add_kind("pixel bytes", 40 * scan_bytes)
  _ = build_chain(edit heap, old_count)
  _ = heap.request(pixels, scan_bytes, 0, () => 0)
  grow_old(edit heap)
  fulls = heap.stats().full_collections

  start = Clock.monotonic()
  var on_show = heap.request(pixels, scan_bytes, 0, () => 0)
  for n in 1..count {
    heap.make_room(pixels, scan_bytes, (edit _item) => {})
    heap.drop(replace(edit on_show, heap.request(pixels, scan_bytes, n, () => n)))
  }

  report("scans on show beside a reference and an old heap", heap, start, count)
  check(heap.stats().full_collections - fulls <= 12, "full collections didn't back off")
}

// Here the objects bring on every young collection, since previews never build up to a step.
fn dropped_scans_among_objects(old_count: Int) {
  var heap = Studio.new(), released = 0
  pixels = heap.add_kind("pixel bytes", 16_000)
  _ = build_chain(edit heap, old_count)
  scans = List.filled_by(80, _ => heap.request(pixels, 100, 0, () => 1))
  grow_old(edit heap)
  for scan in scans { heap.drop(scan) }

  rounds = 13_000
  start = Clock.monotonic()
  for _ in 0..rounds {
    heap.make_room(pixels, 5, (edit item) => { released += item })
    heap.drop(heap.request(pixels, 5, 0, () => 0))
    for n in 0..1000 { heap.drop(heap.allocate(n)) }
    heap.close_queued((edit item) => { released += item })
  }

  report("rounds of a preview and 1,000 objects", heap, start, rounds)
  check(released == scans.size, "the dropped scans didn't come back")
}

// Each scan's buffer grows old, but its crop doesn't, so young collections still recover it.
fn dropped_reference_among_crops(old_count: Int) {
  var heap = Studio.new(), released = 0
  pixels = heap.add_kind("pixel bytes", 4000)
  files = heap.add_kind("files", 8)
  _ = build_chain(edit heap, old_count)
  reference = heap.request(pixels, 1000, 0, () => 1)
  grow_old(edit heap)
  heap.drop(reference)

  rounds = 100
  start = Clock.monotonic()
  for _ in 0..rounds {
    scan = heap.request(pixels, 100, 0, () => 0)
    heap.drop(heap.request(files, 1, 0, () => 0))
    crop = heap.share(scan, 0)
    heap.drop(scan)
    heap.drop(heap.request(files, 1, 0, () => 0))
    heap.drop(crop)
    heap.close_queued((edit item) => { released += item })
  }

  report("rounds of a cropped scan and two files", heap, start, rounds)
  check(released == 1, "the dropped reference didn't come back")
}

fn many_resources(count: Int) {
  var heap = Studio.new(), released = 0
  tiles = heap.add_kind("tiles", count)
  start = Clock.monotonic()
  held = List.filled_by(count, n => heap.request(tiles, 1, n, () => n))
  for tile in held { heap.drop(tile) }
  heap.make_room(tiles, count, (edit _item) => { released += 1 })
  report("resources that are all open at once", heap, start, count)
  check(released == count, "a tile wasn't released once")
}

// A limit that fits has to be quick to set, however many resources are open.
fn limits_beside_resources(open_count: Int, count: Int) {
  var heap = Studio.new(), released = 0
  tiles = heap.add_kind("tiles", open_count)
  held = List.filled_by(open_count, n => heap.request(tiles, 1, n, () => n))
  for tile in held { heap.drop(tile) }
  before = heap.stats()

  start = Clock.monotonic()
  for n in 0..count { heap.set_limit(tiles, open_count + n) }
  report("limits that are set beside many resources", heap, start, count)
  check(heap.stats() == before, "a limit that fits collected")

  heap.set_limit(tiles, 0) catch CloseFirst {} {
    heap.close_queued((edit _item) => { released += 1 })
    heap.set_limit(tiles, 0)
  }

  check(released == open_count and heap.limit(tiles) == 0, "dropped tiles kept the limit up")
}

// Getting past stuck files has to take time in proportion to their number.
fn many_stuck_files(count: Int) {
  var heap = Studio.new(), tried = 0
  files = heap.add_kind("files", count)
  held = List.filled_by(count, n => heap.request(files, 1, n, () => n))
  for n, file in held {
    if n % 2 == 0 { heap.close(file) } else { heap.drop(file) }
  }

  // Those that were closed by hand are stuck, and so are half of those that a collection finds.
  start = Clock.monotonic()
  heap.make_room(files, count / 4, (edit item) => {
    tried += 1
    check(item % 4 == 3, "it's stuck")
  })

  report("files of which most are stuck", heap, start, count)
  check(tried == count and heap.usage(files).total == count - count / 4, "a file wasn't tried once")
}

// Grows, shrinks and moves an old buffer, and returns how long that took. If a change visited each
// view, a million of them would make it thousands of times slower.
fn changes_with_views(views: Int, count: Int) -> Duration {
  var heap = Studio.new()
  pixels = heap.add_kind("pixel bytes", 40 * scan_bytes)
  disk = heap.add_kind("disk bytes", 40 * scan_bytes)
  var view = heap.request(pixels, scan_bytes, 0, () => 0)
  for n in 1..views { view = heap.share(view, n) }
  grow_old(edit heap)
  before = heap.stats()

  start = Clock.monotonic()
  for n in 0..count {
    kind = if n % 4 == 3 { disk } else { pixels }
    heap.change(view, scan_bytes + n % 2, (edit item) => { item += 1 }, kind)
  }

  report("changes of a buffer with {views.with_noun("view", "views")}", heap, start, count)
  check(heap.stats() == before and heap.item(view) == count, "a change collected, or was lost")
  Clock.monotonic() - start
}

fn main() {
  short_lived_objects(50_000_000)
  long_chain(5_000_000)
  scans_beside_old_heap(1_000_000, 1_000_000)
  files_beside_journal(1_000_000, 2_000_000)
  dropped_scans_among_objects(1_000_000)
  batch_beside_reference(1_000_000, 20_000)
  dropped_reference_among_crops(1_000_000)
  many_resources(2_000_000)
  limits_beside_resources(2_000_000, 10_000_000)
  many_stuck_files(2_000_000)
  with_one_view = changes_with_views(1, 10_000_000)
  check(changes_with_views(1_000_000, 10_000_000) < with_one_view * 20, "views slowed a change")
}
