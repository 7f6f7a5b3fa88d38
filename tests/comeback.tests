// How soon an old resource that's been dropped comes back unasked.
import ballast { Handle }
import random
import ./batch { Batch, crop_scan, each_batch, plain_scan, quiet_scan }
import ./helpers { Studio, change, churn, grow_old, load, open_old, preview, recrop, scratch }

// Drops the reference, and says whether it's released within this many rounds.
fn Batch.gets_back<E>(
  edit self,
  reference: Handle,
  rounds: Int,
  round: fn(edit Batch) fails E,
) -> Bool {
  before = @released_references
  @heap.drop(reference)
  for _ in 0..rounds {
    round(edit self)
    if @released_references > before { return true }
  }

  false
}

test "a dropped reference comes back while a batch crops its scans" {
  var batch = Batch.new(4000)
  expect batch.gets_back(batch.open_reference(1000), 100, crop_scan)
}

// Passes a scan from view to view, with at most one collection in the life of each, and returns its
// amount. So a young collection always recovers it, however old the buffer has grown.
fn Batch.pass_scan(edit self, edit rng: random.Rng, most_crops: Int, is_by_hand: Bool) -> Int {
  amount: Size = 1 + rng.below(100)
  var view = load(edit @heap, @pixels, amount, "scan")
  for _ in 0..rng.below(most_crops + 1) {
    if is_by_hand { @heap.collect(:young) } else { @use_file() }
    @close_queued()
    view = recrop(edit @heap, view)
  }

  @heap.drop(view)
  @close_queued()
  amount
}

test "a reference's wait goes by what young collections recover, however scans are shared" (
  seed: u32,
) {
  var rng = random.new(seed)
  step = 101 + rng.below(200)
  amount: Size = 1 + rng.below(1000)
  most_crops = rng.below(6)
  is_by_hand = each(false, true)
  var batch = Batch.new(100_000, step)
  usual = 16 * max(step, amount / 2)

  batch.heap.drop(batch.open_reference(amount))
  var used = 0
  while batch.released_references == 0 {
    // The wait ends at a young collection, and the full one replaces the next.
    expect used <= usual + 2 * (step + 200)
    used += batch.pass_scan(edit rng, most_crops, is_by_hand)
  }

  // One that's kept has to double the wait at each full collection.
  batch.open_reference(amount)
  before = batch.fulls()
  used = 0
  for _ in 0..1000 {
    used += batch.pass_scan(edit rng, most_crops, is_by_hand)
    expect (2.pow(batch.fulls() - before) - 1) * usual <= used
  }
}

test "a full collection is good if it releases a reference, even one with a young crop" {
  var batch = Batch.new(4000)
  first = batch.open_reference(1000)
  for _ in 0..1000 { crop_scan(edit batch) }
  batch.heap.drop(recrop(edit batch.heap, first))
  batch.heap.collect(:full)
  batch.close_queued()
  expect batch.gets_back(batch.open_reference(1000), 100, crop_scan)
}

test "a dropped scan of any size waits no longer than a quiet spell, and not long without one" {
  (spell, amount, rounds) = each(
    (20_000, 100, 20_000),
    (20_000, 8000, 20_000),
    (20_000, 50_000, 20_000),
    (0, 100, 100),
    (0, 8000, 1000),
    (0, 50_000, 5000),
  )

  var batch = Batch.new(100_000, 250)
  batch.open_reference(100)
  for _ in 0..spell { quiet_scan(edit batch) }
  expect batch.gets_back(batch.open_reference(amount), rounds, quiet_scan)
}

// Returns how many scans it takes a dropped reference to come back after a spell, during which the
// limit was another.
fn wait_after(spell: Int, spell_limit: Size, kept: Size, dropped: Size) -> Int {
  var batch = Batch.new(spell_limit)
  batch.open_reference(kept)
  for _ in 0..spell { quiet_scan(edit batch) }
  batch.heap.set_limit(batch.pixels, 8000)
  batch.heap.drop(batch.open_reference(dropped))
  var scans = 0
  while batch.released_references == 0 {
    quiet_scan(edit batch)
    scans += 1
  }

  scans
}

test "a quiet spell adds no more than its own length to a wait, whatever the sizes" (seed: u32) {
  var rng = random.new(seed)
  spell = rng.below(2000)
  spell_limit: Size = 2000 + rng.below(6000)
  kept: Size = 1 + rng.below(1000)
  dropped: Size = 1 + rng.below(6000)

  // Either wait may end anywhere between two young collections, which are five scans apart.
  expect wait_after(spell, spell_limit, kept, dropped)
    <= spell + wait_after(0, spell_limit, kept, dropped) + 5
}

test "a dropped old resource comes back as soon if it's empty" {
  var batch = Batch.new(4000)
  expect batch.gets_back(batch.open_reference(each(1, 0)), 100, plain_scan)
}

// How a reference comes to have its amount.
type Origin = opened | shrunk | moved_in

fn Batch.open_by(edit self, origin: Origin, amount: Size) -> Handle {
  if origin is :opened { return @open_reference(amount) }
  reference = @open_reference(1)
  if origin is :moved_in { change(edit @heap, reference, 0, @files) }
  change(edit @heap, reference, amount, @pixels)
  reference
}

test "old resources that are empty are collected just when ones of 1 would be" (seed: u32) {
  var rng = random.new(seed)
  step = 10 + rng.below(300)
  var empty = Batch.new(4000, step), small = Batch.new(4000, step)
  var references = List<(Handle, Handle)>()
  for _ in 0..1000 {
    match rng.below(100) {
      0 if references.size < 4 => {
        origin = Origin.all[rng.below(3)]
        references.push((empty.open_by(origin, 0), small.open_by(origin, 1)))
      }
      1 => if references.pop() is some(pair) {
        empty.heap.drop(pair.0)
        small.heap.drop(pair.1)
      }
      2 => if rng.choice(references) is some(pair) {
        empty.heap.close(pair.0)
        small.heap.close(pair.1)
      }
      else => {
        plain_scan(edit empty)
        plain_scan(edit small)
      }
    }

    expect empty.heap.stats() == small.heap.stats()
    expect empty.released_references == small.released_references
  }
}

test "a dropped project comes back even if nothing else ever grows old" {
  var heap = Studio.new()
  pixels = heap.add_kind("pixel bytes", 10_000, step: 50)
  project = load(edit heap, pixels, 400, "project")
  grow_old(edit heap)
  heap.drop(project)
  _ = churn(edit heap, pixels, 400, lifetime: 0)
  expect heap.usage(pixels).old == 0
}

test "a journal that's dropped after a quiet spell comes back, and the next comes back soon" {
  var heap = Studio.new()
  files = heap.add_kind("files", 8)
  first = load(edit heap, files, 1, "journal")
  expect not scratch(edit heap, files, 20_000)
  heap.drop(first)
  var waited = 1
  while waited <= 20_000 and not scratch(edit heap, files, 1) { waited += 1 }
  expect waited <= 20_000

  second = load(edit heap, files, 1, "journal")
  expect not scratch(edit heap, files, 100)
  heap.drop(second)
  expect scratch(edit heap, files, 130)
}

test "a batch takes no more full collections once a dropped reference is back" {
  var (batch, _, peak) = each_batch()
  batch.heap.drop(batch.open_reference())
  batch.restore(20_000)
  expect batch.fulls() <= 2
  expect batch.peak <= peak and batch.released_references == 1
}

test "a reference that's dropped before the batch comes back within 50 scans" {
  var batch = Batch.new(4000)
  batch.heap.drop(batch.open_reference())
  batch.restore(50)
  expect batch.released_references == 1
}

test "a reference that's dropped after a long batch comes back within another" {
  var batch = Batch.new(4000)
  reference = batch.open_reference()
  batch.restore(20_000)
  batch.heap.drop(reference)
  batch.restore(20_000)
  expect batch.released_references == 1
}

test "a buffer that takes back its room and then dies waits for turnover" {
  var heap = Studio.new()
  pixels = heap.add_kind("pixels", 16_000)
  buffer = open_old(edit heap, pixels, 5000)
  change(edit heap, buffer, 100)
  heap.collect(:full)
  change(edit heap, buffer, 5000)
  heap.drop(buffer)

  fulls = heap.stats().full_collections
  for _ in 1..411 { expect not preview(edit heap, pixels, 100).has("old++") }
  expect heap.stats().full_collections == fulls
  expect preview(edit heap, pixels, 100).has("old++") and heap.stats().full_collections == fulls + 1
}

test "among only empty resources, a dropped old one waits for the objects' full collection" {
  var heap = Studio.new(), round = 1
  pixels = heap.add_kind("pixels", 4000)
  heap.drop(open_old(edit heap, pixels, 100))
  while round < 600_000 and not preview(edit heap, pixels, 0).has("old") { round += 1 }
  expect round == 557_057
}
