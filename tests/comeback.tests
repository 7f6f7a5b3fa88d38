// Drops an old reference, and checks how soon it comes back unasked.
import ballast { Collector, Handle, Kind, Step }
import random

// A resource's item says whether it's a reference.
type Batch {
  heap: Collector<Int, Bool>,
  pixels: Kind,
  // Each file brings on a young collection, unless one has run since the file before.
  files: Kind,
  released_references: Int = 0,
  uncounted_fulls: Int = 0,
}

fn Batch.new(limit: Size, step: Step? = none) -> Batch {
  var heap = Collector<Int, Bool>.new()
  pixels = heap.add_kind("pixels", limit, step)
  files = heap.add_kind("files", 8)
  Batch { heap, pixels, files }
}

fn Batch.open_reference(edit self, amount: Size) -> ignorable Handle {
  reference = @heap.request(@pixels, amount, 0, () => true)
  @heap.collect(:full)
  @heap.collect(:full)
  @uncounted_fulls += 2
  reference
}

fn Batch.fulls(self) -> Int { @heap.stats().full_collections - @uncounted_fulls }

fn Batch.close_queued(edit self) {
  var count = 0
  @heap.close_queued((edit is_reference) => { count += Int(is_reference) })
  @released_references += count
}

// Drops the reference, and says whether it's released within this many rounds.
fn Batch.gets_back<E>(
  edit self,
  reference: Handle,
  rounds: Int,
  round: fn(edit Batch) fails E,
) -> Bool {
  before = @released_references
  @heap.drop(reference)
  for _ in 0..rounds {
    round(edit self)
    if @released_references > before { return true }
  }

  false
}

fn Batch.use_file(edit self) { @heap.drop(@heap.request(@files, 1, 0, () => false)) }

// The scan's buffer lives through two collections, but neither of its views does.
fn crop_scan(edit batch: Batch) {
  scan = batch.heap.request(batch.pixels, 100, 0, () => false)
  batch.use_file()
  crop = batch.heap.share(scan, 0)
  batch.heap.drop(scan)
  batch.use_file()
  batch.heap.drop(crop)
  batch.close_queued()
}

test "a dropped reference comes back while a batch crops its scans" {
  var batch = Batch.new(4000)
  expect batch.gets_back(batch.open_reference(1000), 100, crop_scan)
}

test "a batch that crops its scans beside an open reference takes few full collections" {
  var batch = Batch.new(4000)
  batch.open_reference(1000)
  for _ in 0..20_000 { crop_scan(edit batch) }
  expect batch.fulls() <= 12 and batch.released_references == 0
}

// Passes a scan from view to view, with at most one collection in the life of each, and returns its
// amount. So a young collection always recovers it, however old the buffer has grown.
fn Batch.pass_scan(edit self, edit rng: random.Rng, most_crops: Int, is_by_hand: Bool) -> Int {
  amount: Size = 1 + rng.below(100)
  var view = @heap.request(@pixels, amount, 0, () => false)
  for _ in 0..rng.below(most_crops + 1) {
    if is_by_hand { @heap.collect(:young) } else { @use_file() }
    @close_queued()
    crop = @heap.share(view, 0)
    @heap.drop(replace(edit view, crop))
  }

  @heap.drop(view)
  @close_queued()
  amount
}

test "a reference's wait goes by what young collections recover, however scans are shared" (
  seed: u32,
) {
  var rng = random.new(seed)
  step = 101 + rng.below(200)
  amount: Size = 1 + rng.below(1000)
  most_crops = rng.below(6)
  is_by_hand = each(false, true)
  var batch = Batch.new(100_000, step)
  usual = 16 * max(step, amount / 2)

  batch.heap.drop(batch.open_reference(amount))
  var used = 0
  while batch.released_references == 0 {
    // The wait ends at a young collection, and the full one replaces the next.
    expect used <= usual + 2 * (step + 200)
    used += batch.pass_scan(edit rng, most_crops, is_by_hand)
  }

  // One that's kept has to double the wait at each full collection.
  batch.open_reference(amount)
  before = batch.fulls()
  used = 0
  for _ in 0..1000 {
    used += batch.pass_scan(edit rng, most_crops, is_by_hand)
    expect (2.pow(batch.fulls() - before) - 1) * usual <= used
  }
}

test "a full collection is good if it releases a reference, even one with a young crop" {
  var batch = Batch.new(4000)
  first = batch.open_reference(1000)
  for _ in 0..1000 { crop_scan(edit batch) }
  batch.heap.drop(batch.heap.share(first, 0))
  batch.heap.drop(first)
  batch.heap.collect(:full)
  batch.close_queued()
  expect batch.gets_back(batch.open_reference(1000), 100, crop_scan)
}

fn quiet_scan(edit batch: Batch) {
  var count = 0
  batch.heap.make_room(batch.pixels, 100, (edit is_reference) => { count += Int(is_reference) })
  batch.released_references += count
  batch.heap.drop(batch.heap.request(batch.pixels, 100, 0, () => false))
}

test "a dropped scan of any size waits no longer than a quiet spell, and not long without one" {
  (spell, amount, rounds) = each(
    (20_000, 100, 20_000),
    (20_000, 8000, 20_000),
    (20_000, 50_000, 20_000),
    (0, 100, 100),
    (0, 8000, 1000),
    (0, 50_000, 5000),
  )

  var batch = Batch.new(100_000, 250)
  batch.open_reference(100)
  for _ in 0..spell { quiet_scan(edit batch) }
  expect batch.gets_back(batch.open_reference(amount), rounds, quiet_scan)
}

// Returns how many scans it takes a dropped reference to come back after a spell, during which the
// limit was another.
fn wait_after(spell: Int, spell_limit: Size, kept: Size, dropped: Size) -> Int {
  var batch = Batch.new(spell_limit)
  batch.open_reference(kept)
  for _ in 0..spell { quiet_scan(edit batch) }
  batch.heap.set_limit(batch.pixels, 8000)
  batch.heap.drop(batch.open_reference(dropped))
  var scans = 0
  while batch.released_references == 0 {
    quiet_scan(edit batch)
    scans += 1
  }

  scans
}

test "a quiet spell adds no more than its own length to a wait, whatever the sizes" (seed: u32) {
  var rng = random.new(seed)
  spell = rng.below(2000)
  spell_limit: Size = 2000 + rng.below(6000)
  kept: Size = 1 + rng.below(1000)
  dropped: Size = 1 + rng.below(6000)

  // Either wait may end anywhere between two young collections, which are five scans apart.
  expect wait_after(spell, spell_limit, kept, dropped)
    <= spell + wait_after(0, spell_limit, kept, dropped) + 5
}

fn plain_scan(edit batch: Batch) {
  batch.heap.drop(batch.heap.request(batch.pixels, 100, 0, () => false))
  batch.close_queued()
}

test "a dropped old resource comes back as soon if it's empty" {
  var batch = Batch.new(4000)
  expect batch.gets_back(batch.open_reference(each(1, 0)), 100, plain_scan)
}

test "a batch beside an open empty resource takes few full collections" {
  var batch = Batch.new(4000)
  batch.open_reference(0)
  for _ in 0..20_000 { plain_scan(edit batch) }
  expect batch.fulls() <= 12 and batch.released_references == 0
}

// How a reference comes to have its amount.
type Origin = opened | shrunk | moved_in

fn Batch.open_by(edit self, origin: Origin, amount: Size) -> Handle {
  if origin is :opened { return @open_reference(amount) }
  reference = @open_reference(1)
  if origin is :moved_in {
    @heap.change(reference, 0, (edit _item) => {}, @files)
  }

  @heap.change(reference, amount, (edit _item) => {}, @pixels)
  reference
}

test "old resources that are empty are collected just when ones of 1 would be" (seed: u32) {
  var rng = random.new(seed)
  step = 10 + rng.below(300)
  var empty = Batch.new(4000, step), small = Batch.new(4000, step)
  var references = List<(Handle, Handle)>()
  for _ in 0..1000 {
    match rng.below(100) {
      0 if references.size < 4 => {
        origin = Origin.all[rng.below(3)]
        references.push((empty.open_by(origin, 0), small.open_by(origin, 1)))
      }
      1 => if references.pop() is some(pair) {
        empty.heap.drop(pair.0)
        small.heap.drop(pair.1)
      }
      2 => if rng.choice(references) is some(pair) {
        empty.heap.close(pair.0)
        small.heap.close(pair.1)
      }
      else => {
        plain_scan(edit empty)
        plain_scan(edit small)
      }
    }

    expect empty.heap.stats() == small.heap.stats()
    expect empty.released_references == small.released_references
  }
}
