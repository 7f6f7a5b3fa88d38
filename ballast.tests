// Tests the collector through its public calls.
import ./tests/helpers {
  DiskError, Studio, drain, fail_to_open, grow_old, load, make_room, preview, recrop,
}

test "a cropped scan is counted once, and released when its last view dies" {
  var heap = Studio.new()
  pixels = heap.add_kind("pixel bytes", 1000)
  scan = load(edit heap, pixels, 100, "scan")
  crop = heap.share(scan, 7)
  heap.drop(scan)
  heap.collect(:full)
  expect not heap.has(scan) and heap.item(crop) == "scan" and heap.value(crop) == 7
  expect drain(edit heap) == [] and heap.usage(pixels).total == 100

  heap.drop(crop)
  heap.collect(:full)
  expect heap.usage(pixels) is Usage { total: 100, young: 0, old: 0, releasing: 100, .. }
  expect drain(edit heap) == ["scan"] and heap.usage(pixels).total == 0
}

test "closing a buffer closes it for every view, and their deaths don't release it again" {
  var heap = Studio.new()
  pixels = heap.add_kind("pixel bytes", 1000)
  scan = load(edit heap, pixels, 100, "scan")
  crop = heap.share(scan, 0)
  expect heap.close(crop) and not heap.close(scan) and heap.item(scan) is none
  expect heap.share(scan, 0) fails NotOpen {}
  expect drain(edit heap) == ["scan"]

  next = load(edit heap, pixels, 100, "next")
  heap.drop(scan)
  heap.drop(crop)
  heap.collect(:full)
  expect drain(edit heap) == [] and heap.item(next) == "next"
}

test "an edit through one view shows in the others" {
  var heap = Studio.new()
  pixels = heap.add_kind("pixel bytes", 1000)
  scan = load(edit heap, pixels, 100, "scan")
  crop = heap.share(scan, 1)
  if edit heap.item(crop) is some(name) { name.add(", retouched") }
  heap.value(crop) += 1
  expect heap.item(scan) == "scan, retouched" and heap.value(crop) == 2 and heap.value(scan) == 0
}

test "each view reads its resource's kind and amount, while that's open" {
  var heap = Studio.new()
  _ = heap.add_kind("scratch files", 10)
  pixels = heap.add_kind("pixel bytes", 1000)
  scan = load(edit heap, pixels, 100, "scan")
  crop = heap.share(scan, 0)
  album = heap.allocate(0)
  expect [scan, crop].all(view => heap.weight(view) == Weight { kind: pixels, amount: 100 })
  heap.close(crop)
  expect [scan, crop, album].all(object => heap.weight(object) is none)
}

test "a request isn't refused until the full collection's releases, of any kind, are completed" {
  var heap = Studio.new()
  pixels = heap.add_kind("pixel bytes", 100)
  files = heap.add_kind("scratch files", 10)
  _ = load(edit heap, pixels, 100, "scan")
  heap.drop(load(edit heap, files, 1, "undo"))
  expect load(edit heap, pixels, 1, "more") fails CloseFirst {}

  release = heap.next_release() else panic("the file is dead")
  is_waiting = {
    _ = load(edit heap, pixels, 1, "more")
    false
  } catch e {
    e is CloseFirst {}
  }

  expect heap.complete(release) == "undo" and is_waiting
  expect load(edit heap, pixels, 1, "more") fails Refused {
    kind_name: "pixel bytes",
    amount: 1,
    in_use: 100,
    limit: 100,
  }
}

test "a request that was refused is granted once a link lets go" {
  var heap = Studio.new()
  pixels = heap.add_kind("pixel bytes", 100)
  album = heap.allocate(0, links: 1)
  scan = load(edit heap, pixels, 100, "scan")
  heap.set_link(album, 0, scan)
  heap.drop(scan)
  expect load(edit heap, pixels, 100, "next") fails Refused { .. }

  heap.set_link(album, 0, none)
  expect load(edit heap, pixels, 100, "next") fails CloseFirst {}
  expect drain(edit heap) == ["scan"]
  expect load(edit heap, pixels, 100, "next") succeeds
}

test "a resource that fails to open isn't counted" {
  var heap = Studio.new()
  files = heap.add_kind("scratch files", 1)
  expect heap.request(files, 1, 0, fail_to_open) fails DiskError {}
  expect heap.usage(files).total == 0
}

test "close_all queues each resource that's still open" {
  var heap = Studio.new()
  files = heap.add_kind("scratch files", 10)
  _ = load(edit heap, files, 1, "a")
  heap.close(load(edit heap, files, 1, "b"))
  heap.close_all()
  expect drain(edit heap) == ["b", "a"] and heap.usage(files).total == 0
}

test "close_all queues old resources too, and those of every kind" {
  var heap = Studio.new()
  files = heap.add_kind("scratch files", 10)
  pixels = heap.add_kind("pixel bytes", 1000)
  _ = load(edit heap, files, 1, "old")
  grow_old(edit heap, by: :young)
  heap.drop(load(edit heap, pixels, 10, "dead"))
  expect heap.usage(files).old == 1 and heap.usage(pixels).young == 10

  heap.close_all()
  expect drain(edit heap) == ["old", "dead"]
  expect heap.usage(files).total == 0 and heap.usage(pixels).total == 0
}

test "make_room closes a dead scan before the next is opened" {
  var heap = Studio.new(), closed = List<Text>()

  // One limit is reached, and the other only has its step passed.
  pixels = heap.add_kind("pixel bytes", each(100, 1000))
  heap.drop(load(edit heap, pixels, 100, "old"))
  heap.make_room(pixels, 100, (edit name) => closed.push(name))
  expect closed == ["old"] and heap.usage(pixels).total == 0
}

test "make_room completes the full collection's releases before it refuses" {
  var heap = Studio.new(), closed = List<Text>()
  pixels = heap.add_kind("pixel bytes", 100, step: 100)
  _ = load(edit heap, pixels, 60, "kept")
  heap.drop(load(edit heap, pixels, 10, "dead"))
  expect heap.make_room(pixels, 50, (edit name) => closed.push(name)) fails Refused {
    in_use: 60,
    ..,
  }

  expect closed == ["dead"]
}

test "a resource that fails to close still counts, and is offered again" {
  var heap = Studio.new()
  files = heap.add_kind("scratch files", 2)
  _ = load(edit heap, files, 1, "busy")
  _ = load(edit heap, files, 1, "idle")
  heap.close_all()
  expect heap.close_queued((edit name) => if name == "busy" {
    fail DiskError {}
  }) fails DiskError {}

  expect heap.usage(files).total == 1 and drain(edit heap) == ["busy"]
}

data Locked { name: Text }

// Removes any file that isn't stuck, and lists every attempt.
type Remover { stuck: List<Text>, tried: List<Text> = [] }

fn Remover.remove(edit self, name: Str) {
  @tried.push(name)
  if @stuck.has(name) { fail Locked { name } }
}

test "close_queued gets past stuck files, and then fails with the first one's failure" {
  var heap = Studio.new(), remover = Remover { stuck: ["A", "C"] }
  files = heap.add_kind("scratch files", 100)
  for name in ["A", "B", "C", "D"] { _ = load(edit heap, files, 1, name) }
  heap.close_all()
  expect heap.close_queued((edit name) => remover.remove(name)) fails Locked { name: "A" }
  expect remover.tried == ["A", "B", "C", "D"] and heap.usage(files).total == 2
  expect drain(edit heap) == ["A", "C"]
}

test "the first failure is kept whichever of the closer's types it has" {
  var heap = Studio.new()
  files = heap.add_kind("scratch files", 2)
  names = each(["locked", "broken"], ["broken", "locked"])
  for name in names { heap.close(load(edit heap, files, 1, name)) }
  reported = {
    heap.make_room(files, 1, (edit name) => {
      if name == "locked" { fail Locked { name } }
      fail DiskError {}
    })

    "nothing"
  } catch e {
    match e {
      Locked(_) => "locked"
      DiskError(_) => "broken"
      CloseFirst(_) | Refused(_) => "no room"
    }
  }

  expect reported == names[0]
}

// Takes the next release, fails to close it, and returns its name.
fn put_back_next(edit heap: Studio) -> Text {
  release = heap.next_release() else panic("the queue is empty")
  name = copy release.item
  heap.put_back(release)
  name
}

test "a request doesn't count on a file that was put back" {
  var heap = Studio.new()
  files = heap.add_kind("scratch files", 2, step: 2)
  a = load(edit heap, files, 1, "A")
  heap.drop(load(edit heap, files, 1, "B"))
  heap.close(a)
  expect put_back_next(edit heap) == "A"
  expect load(edit heap, files, 1, "C") fails CloseFirst {}
  expect heap.stats() is Stats { young_collections: 1, full_collections: 0, .. }

  expect put_back_next(edit heap) == "A"
  expect heap.complete(heap.next_release() else panic("B is dead")) == "B"
  expect load(edit heap, files, 1, "C") succeeds
  expect heap.usage(files).total == 2 and drain(edit heap) == ["A"]
}

test "a stuck file isn't counted on while it's tried again, or in choosing the collection" {
  var heap = Studio.new()
  files = heap.add_kind("scratch files", 3, step: 3)
  heap.close(load(edit heap, files, 2, "stuck"))
  heap.drop(load(edit heap, files, 1, "young"))
  _ = put_back_next(edit heap)
  retry = heap.next_release() else panic("it was put back")

  // The young file alone couldn't cover this.
  make_room(edit heap, files, 3) catch _ {}
  expect heap.complete(retry) == "stuck"
  expect heap.stats() is Stats { young_collections: 0, full_collections: 1, .. }
}

fn Remover.make_room(edit self, edit heap: Studio, kind: Kind, amount: Size) {
  heap.make_room(kind, amount, (edit name) => @remove(name))
}

test "a stuck file doesn't keep make_room from succeeding for pixels" {
  var heap = Studio.new(), remover = Remover { stuck: ["A"] }
  pixels = heap.add_kind("pixel bytes", 16_000)
  files = heap.add_kind("scratch files", 100)
  heap.close(load(edit heap, files, 1, "A"))
  for calls in 1..=10 {
    expect remover.make_room(edit heap, pixels, 100) succeeds
    expect remover.tried == List<Text>.filled(calls, "A")
  }

  expect heap.usage(files) is Usage { total: 1, releasing: 1, .. }
  expect heap.close_queued((edit name) => remover.remove(name)) fails Locked { name: "A" }
  remover.stuck.clear()
  expect heap.close_queued((edit name) => remover.remove(name)) succeeds
  expect heap.usage(files).total == 0
}

test "make_room gets past a stuck file to one that a young collection finds" {
  var heap = Studio.new(), remover = Remover { stuck: ["A"] }
  files = heap.add_kind("scratch files", 2, step: 2)
  a = load(edit heap, files, 1, "A")
  heap.drop(load(edit heap, files, 1, "B"))
  heap.close(a)
  expect remover.make_room(edit heap, files, 1) succeeds
  expect remover.tried == ["A", "B"] and heap.usage(files).total == 1
  expect heap.stats() is Stats { young_collections: 1, full_collections: 0, .. }
}

test "make_room fails with a stuck file's failure once a full collection has found no other room" {
  var heap = Studio.new(), remover = Remover { stuck: ["A"] }
  files = heap.add_kind("scratch files", 2, step: 2)
  a = load(edit heap, files, 1, "A")
  _ = load(edit heap, files, 1, "B")
  heap.close(a)
  expect remover.make_room(edit heap, files, 1) fails Locked { name: "A" }
  expect remover.tried == ["A"] and heap.stats().full_collections == 1

  stats = heap.stats()
  expect remover.make_room(edit heap, files, 1) fails Locked { name: "A" }
  expect remover.tried == ["A", "A"] and heap.stats() == stats
  expect load(edit heap, files, 1, "C") fails CloseFirst {}

  remover.stuck.clear()
  expect remover.make_room(edit heap, files, 1) succeeds
  expect heap.usage(files).total == 1
}

test "make_room goes on to a full collection if what a young one found is stuck" {
  var heap = Studio.new(), remover = Remover { stuck: ["B"] }
  files = heap.add_kind("scratch files", 2, step: 2)
  a = load(edit heap, files, 1, "A")
  grow_old(edit heap)
  heap.drop(load(edit heap, files, 1, "B"))
  heap.drop(a)
  expect remover.make_room(edit heap, files, 1) succeeds
  expect remover.tried == ["B", "A"] and heap.usage(files).total == 1
  expect heap.stats() is Stats { young_collections: 1, full_collections: 3, .. }
}

test "files that fail in one make_room stay in order, and it runs only one young collection" {
  var heap = Studio.new(), remover = Remover { stuck: ["A", "B", "C"] }
  files = heap.add_kind("scratch files", 4, step: 4)
  c = load(edit heap, files, 1, "C")
  grow_old(edit heap)
  heap.close(load(edit heap, files, 1, "A"))
  heap.drop(load(edit heap, files, 1, "B"))
  heap.drop(c)
  _ = load(edit heap, files, 1, "kept")
  expect remover.make_room(edit heap, files, 1) fails Locked { name: "A" }
  expect remover.tried == ["A", "B", "C"] and drain(edit heap) == ["A", "B", "C"]
  expect heap.stats() is Stats { young_collections: 1, full_collections: 3, .. }
}

test "after a failure, make_room collects although a release that's out would cover the amount" {
  var heap = Studio.new(), remover = Remover { stuck: ["A"] }
  files = heap.add_kind("scratch files", 3, step: 3)
  heap.close(load(edit heap, files, 1, "slow"))
  heap.close(load(edit heap, files, 1, "A"))
  heap.drop(load(edit heap, files, 1, "B"))
  slow = heap.next_release() else panic("it was closed")
  remover.make_room(edit heap, files, 1) catch _ {}
  expect heap.complete(slow) == "slow" and remover.tried == ["A", "B"]
}

unique type Descriptor { number: Int }

test "an item may be a value that can't be copied" {
  var heap = Collector<Int, Descriptor>.new(), closed = List<Int>()
  files = heap.add_kind("open files", 1)
  heap.drop(heap.request(files, 1, 0, () => Descriptor { number: 3 }))
  heap.make_room(files, 1, (edit file) => closed.push(file.number))
  expect closed == [3]
}

test "the smallest and largest amounts and steps work" {
  largest: Size = 1 << 56
  size: Size = each(0, 1, largest)
  step: Step = each(1, largest)
  var heap = Studio.new(heap_step: step), released = 0
  kind = heap.add_kind("units", size, step)
  for _ in 0..300 {
    heap.make_room(kind, size, (edit _name) => { released += 1 })
    heap.drop(load(edit heap, kind, size, "everything"))
  }

  heap.collect(:full)
  expect released + drain(edit heap).size == 300 and heap.usage(kind).total == 0
}

// Loads this many scans of 10 units, and drops each one when it's `lifetime` scans old. Returns the
// highest total.
fn churn(edit heap: Studio, kind: Kind, count: Int, lifetime: Int) -> Int {
  var held = Deque<Handle>(), peak = 0
  for _ in 0..count {
    held.push_back(load(edit heap, kind, 10, "scan"))
    peak = max(peak, heap.usage(kind).total)
    drain(edit heap)
    if held.size > lifetime and held.pop_front() is some(oldest) { heap.drop(oldest) }
  }

  peak
}

test "short-lived scans come back by young collections, far below the limit" {
  var heap = Studio.new()
  pixels = heap.add_kind("pixel bytes", 10_000, step: 50)
  expect churn(edit heap, pixels, 500, lifetime: 1) <= 70
  expect heap.stats() is Stats { young_collections: 99, full_collections: 0, .. }
}

test "scans that die old come back by full collections, far below the limit" {
  var heap = Studio.new()
  pixels = heap.add_kind("pixel bytes", 10_000, step: 50)
  var peak = 0
  for _ in 0..100 {
    scan = load(edit heap, pixels, 10, "scan")
    grow_old(edit heap, by: :young)
    heap.drop(scan)
    peak = max(peak, heap.usage(pixels).total)
    drain(edit heap)
  }

  expect peak == 60 and heap.stats().full_collections == 19
}

test "it backs off while every scan is kept, and comes back when they die young again" {
  var heap = Studio.new()
  pixels = heap.add_kind("pixel bytes", 100_000, step: 50)
  _ = churn(edit heap, pixels, 1000, lifetime: 1000)

  // Collecting at every step would have taken 200.
  expect heap.stats().young_collections + heap.stats().full_collections <= 10
  expect heap.usage(pixels).allowance >= 1600

  _ = churn(edit heap, pixels, 2000, lifetime: 1)
  expect heap.usage(pixels).allowance == 50
}

test "a kind's allowance starts at a sixteenth of its limit, and backs off as far as the limit" {
  var heap = Studio.new(), allowances = List<Int>()
  pixels = heap.add_kind("pixel bytes", 1600)

  // Each round keeps an allowance's worth open through the collection that it brings on.
  for _ in 0..7 {
    allowance = heap.usage(pixels).allowance
    allowances.push(allowance)
    scan = load(edit heap, pixels, allowance, "scan")
    make_room(edit heap, pixels, 0)
    heap.close(scan)
    make_room(edit heap, pixels, 1600)
  }

  expect allowances == [100, 200, 400, 800, 1600, 1600, 1600]
  expect heap.stats() is Stats { young_collections: 7, full_collections: 0, .. }
}

test "a dropped project comes back even if nothing else ever grows old" {
  var heap = Studio.new()
  pixels = heap.add_kind("pixel bytes", 10_000, step: 50)
  project = load(edit heap, pixels, 400, "project")
  grow_old(edit heap)
  heap.drop(project)
  _ = churn(edit heap, pixels, 400, lifetime: 0)
  expect heap.usage(pixels).old == 0
}

// Makes room for this many files in turn, and drops each at once. Returns whether a journal was
// released along the way.
fn scratch(edit heap: Studio, files: Kind, count: Int) -> ignorable Bool {
  var has_released_journal = false
  for _ in 0..count {
    if preview(edit heap, files, 1, makes_room: true).has("journal") { has_released_journal = true }
  }

  has_released_journal
}

test "beside a journal that stays open, full collections come less and less often" {
  var heap = Studio.new()
  files = heap.add_kind("files", 8)
  _ = load(edit heap, files, 1, "journal")
  scratch(edit heap, files, 20_000)
  expect heap.stats().full_collections <= 12
  scratch(edit heap, files, 180_000)
  expect heap.stats().full_collections <= 15
}

test "a journal that's dropped after a quiet spell comes back, and the next comes back soon" {
  var heap = Studio.new()
  files = heap.add_kind("files", 8)
  first = load(edit heap, files, 1, "journal")
  expect not scratch(edit heap, files, 20_000)
  heap.drop(first)
  var waited = 1
  while waited <= 20_000 and not scratch(edit heap, files, 1) { waited += 1 }
  expect waited <= 20_000

  second = load(edit heap, files, 1, "journal")
  expect not scratch(edit heap, files, 100)
  heap.drop(second)
  expect scratch(edit heap, files, 130)
}

test "the wait goes on doubling with the largest amounts, from the smallest step or the largest" {
  largest: Size = 1 << 56
  (step, fulls) = each((1, 62), (largest, 5))
  var heap = Studio.new()
  kind = heap.add_kind("units", largest, step)
  _ = load(edit heap, kind, 1, "journal")
  for _ in 0..1000 { preview(edit heap, kind, largest - 1, makes_room: true) }
  expect heap.stats().full_collections == fulls
}

test "one kind backs off without slowing another" {
  var heap = Studio.new()
  pixels = heap.add_kind("pixel bytes", 100_000, step: 50)
  files = heap.add_kind("scratch bytes", 100_000, step: 50)
  _ = churn(edit heap, pixels, 200, lifetime: 200)
  expect heap.usage(pixels).allowance > 50
  expect churn(edit heap, files, 200, lifetime: 1) <= 70
}

test "a good collection counts for every kind that it helped" {
  var heap = Studio.new()
  pixels = heap.add_kind("pixel bytes", 1000, step: 50)
  files = heap.add_kind("scratch bytes", 1000, step: 50)
  kept = load(edit heap, pixels, 50, "kept")
  heap.drop(load(edit heap, pixels, 50, "dead"))
  heap.drop(kept)
  expect heap.usage(pixels).allowance == 100

  _ = load(edit heap, files, 50, "first")
  _ = load(edit heap, files, 50, "second")
  expect heap.usage(pixels).allowance == 50 and heap.usage(files).allowance == 100
}

test "at the limit, young garbage takes a young collection and old garbage a full one" {
  var heap = Studio.new()
  pixels = heap.add_kind("pixel bytes", 100, step: 100)
  heap.drop(load(edit heap, pixels, 60, "young"))
  expect load(edit heap, pixels, 60, "old") fails CloseFirst {}
  expect heap.stats() is Stats { young_collections: 1, full_collections: 0, .. }

  // The queue already has enough, so asking again collects nothing.
  expect load(edit heap, pixels, 60, "old") fails CloseFirst {}
  expect drain(edit heap) == ["young"]
  elder = load(edit heap, pixels, 60, "old")
  grow_old(edit heap, by: :young)
  heap.drop(elder)
  expect load(edit heap, pixels, 60, "next") fails CloseFirst {}
  expect heap.stats() is Stats { young_collections: 3, full_collections: 1, .. }
}

test "at the limit, the young amount only has to cover what's missing" {
  var heap = Studio.new()
  pixels = heap.add_kind("pixel bytes", 100, step: 100)
  heap.drop(load(edit heap, pixels, 20, "small"))
  expect load(edit heap, pixels, 100, "large") fails CloseFirst {}
  expect heap.stats() is Stats { young_collections: 1, full_collections: 0, .. }
}

test "at the limit, a young collection that found nothing isn't tried the next time" {
  var heap = Studio.new()
  pixels = heap.add_kind("pixel bytes", 100, step: 100)
  first = load(edit heap, pixels, 60, "first")
  expect load(edit heap, pixels, 60, "more") fails Refused { .. }
  expect heap.stats() is Stats { young_collections: 1, full_collections: 1, .. }

  heap.close(first)
  heap.drop(first)
  drain(edit heap)
  _ = load(edit heap, pixels, 60, "second")
  expect load(edit heap, pixels, 60, "more") fails Refused { .. }
  expect heap.stats() is Stats { young_collections: 1, full_collections: 2, .. }
}

test "previews beside a panorama that's cropped again and again come back by young collections" {
  var heap = Studio.new()
  pixels = heap.add_kind("pixel bytes", 1000)
  var panorama = load(edit heap, pixels, 900, "panorama")
  for _ in 0..2000 {
    panorama = recrop(edit heap, panorama)
    preview(edit heap, pixels, makes_room: true)
  }

  // It takes three if the panorama is only held: two at the limit, and one for the turnover.
  expect heap.stats().full_collections == 3
}

test "at the limit, a full collection that found nothing doubles the wait for the next" {
  var heap = Studio.new()
  pixels = heap.add_kind("pixel bytes", 1000, step: 50)
  expect load(edit heap, pixels, 1001, "too large") fails Refused { .. }
  for fulls in [1, 2] {
    _ = load(edit heap, pixels, 50, "kept")
    grow_old(edit heap, by: :young)
    make_room(edit heap, pixels, 0)
    expect heap.stats().full_collections == fulls
  }
}

test "repeating a refused request doesn't repeat its full collection" {
  var heap = Studio.new()
  pixels = heap.add_kind("pixel bytes", 100)
  for _ in 0..5 {
    expect load(edit heap, pixels, 101, "too large") fails Refused { .. }
  }

  expect heap.stats() is Stats { young_collections: 0, full_collections: 1, .. }
}

test "filling an empty link, or setting one to what it was, doesn't repeat it either" {
  var heap = Studio.new()
  pixels = heap.add_kind("pixel bytes", 100)
  album = heap.allocate(0, links: each(u32(1), u32(100)))
  scan = load(edit heap, pixels, 100, "scan")
  for n in 0..100 {
    heap.set_link(album, n % heap.link_count(album), scan)
    expect load(edit heap, pixels, 1, "more") fails Refused { .. }
  }

  expect heap.stats().full_collections == 1
}

test "a script that closes its own scans causes no collections" {
  var heap = Studio.new()
  pixels = heap.add_kind("pixel bytes", 1000, step: 50)
  for _ in 0..100 {
    heap.close(load(edit heap, pixels, 40, "scan"))
    drain(edit heap)
  }

  expect heap.stats() is Stats { young_collections: 0, full_collections: 0, .. }
}

test "objects that own nothing are collected too" {
  var heap = Studio.new(heap_step: 3200)
  for n in 0..5000 {
    heap.drop(heap.allocate(n))
    expect heap.stats().objects <= 101
  }

  expect heap.stats().full_collections == 0
}

// Makes objects until one brings on a collection, and returns them, still held.
fn allocate_until_collection(edit heap: Studio, links: u32 = 0) -> List<Handle> {
  before = heap.stats()
  var made = List<Handle>()
  while heap.stats() == Stats { ..before, objects: before.objects + made.size } {
    made.push(heap.allocate(0, links))
  }

  made
}

test "the objects' own step is 1 MiB, at 32 bytes an object and 4 a link" {
  (links, count) = each((u32(0), 32_768), (u32(8), 16_384), (u32(1016), 256))
  var heap = Studio.new()
  expect allocate_until_collection(edit heap, links).size == count
}

test "the objects' own pacer backs off to 16 steps, and comes back" {
  var heap = Studio.new(heap_step: 320), waits = List<Int>()
  for _ in 0..6 {
    kept = allocate_until_collection(edit heap)
    waits.push(kept.size)

    // They grow old before they go, so that clearing the heap says nothing about young objects.
    heap.collect(:young)
    for object in kept { heap.drop(object) }
    heap.collect(:full)
  }

  expect waits == [10, 20, 40, 80, 160, 160]

  // Once objects die young again, it's soon back to a collection for every ten.
  for n in 0..300 { heap.drop(heap.allocate(n)) }
  before = heap.stats().young_collections
  for n in 0..100 { heap.drop(heap.allocate(n)) }
  expect heap.stats().young_collections == before + 10
}

test "the objects back off as usual when a kind's full collection replaces their young one" {
  var heap = Studio.new(heap_step: 320)
  files = heap.add_kind("files", 8)
  _ = load(edit heap, files, 1, "journal")
  grow_old(edit heap)
  scratch(edit heap, files, 17)
  expect heap.stats().full_collections == 2

  // The last scratch file's view is the tenth object.
  expect allocate_until_collection(edit heap).size == 9 and heap.stats().full_collections == 3
  expect allocate_until_collection(edit heap).size == 20 and heap.stats().full_collections == 3
}

test "objects that own nothing and die old bring on a full collection" {
  var heap = Studio.new(heap_step: 3200)
  for _ in 0..2 {
    held = List.filled_by(50, n => heap.allocate(n))
    grow_old(edit heap, by: :young)
    for object in held { heap.drop(object) }
  }

  expect heap.stats() is Stats { objects: 100, full_collections: 0, .. }
  _ = heap.allocate(0)
  expect heap.stats() is Stats { objects: 1, full_collections: 1, .. }
}

test "sharing from a view that nothing holds doesn't lose the buffer" {
  var heap = Studio.new(heap_step: 1)
  pixels = heap.add_kind("pixel bytes", 100)
  var view = load(edit heap, pixels, 100, "scan")
  for n in 0..20 {
    heap.drop(view)
    view = heap.share(view, n)
  }

  expect drain(edit heap) == [] and heap.item(view) == "scan"
}

test "the failures explain themselves" {
  expect "{CloseFirst {}}" == "there's no room until the pending releases are completed"
  expect "{NotOpen {}}" == "the object has no open resource"
}
