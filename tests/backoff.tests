// Collections that release little come less and less often.
import ballast { CloseFirst, Kind, LimitTooLow, Refused, Stats, Step }
import random
import ./batch { Batch, Habits, crop_scan, each_batch, plain_scan, scan_size }
import ./helpers {
  Studio, allocate_until_collection, change, churn, collections, drain, grow_old, load, make_room,
  open_old, preview, scratch,
}

// The young allowance

test "it backs off while every scan is kept, and comes back when they die young again" {
  var heap = Studio.new()
  pixels = heap.add_kind("pixel bytes", 100_000, step: 50)
  _ = churn(edit heap, pixels, 1000, lifetime: 1000)

  // Collecting at every step would have taken 200.
  expect heap.stats().young_collections + heap.stats().full_collections <= 10
  expect heap.usage(pixels).allowance >= 1600

  _ = churn(edit heap, pixels, 2000, lifetime: 1)
  expect heap.usage(pixels).allowance == 50
}

test "a kind's allowance starts at a sixteenth of its limit, and backs off as far as the limit" {
  var heap = Studio.new(), allowances = List<Int>()
  pixels = heap.add_kind("pixel bytes", 1600)

  // Each round keeps an allowance's worth open through the collection that it brings on.
  for _ in 0..7 {
    allowance = heap.usage(pixels).allowance
    allowances.push(allowance)
    scan = load(edit heap, pixels, allowance, "scan")
    make_room(edit heap, pixels, 0)
    heap.close(scan)
    make_room(edit heap, pixels, 1600)
  }

  expect allowances == [100, 200, 400, 800, 1600, 1600, 1600]
  expect heap.stats() is Stats { young_collections: 7, full_collections: 0, .. }
}

test "one kind backs off without slowing another" {
  var heap = Studio.new()
  pixels = heap.add_kind("pixel bytes", 100_000, step: 50)
  files = heap.add_kind("scratch bytes", 100_000, step: 50)
  _ = churn(edit heap, pixels, 200, lifetime: 200)
  expect heap.usage(pixels).allowance > 50
  expect churn(edit heap, files, 200, lifetime: 1) <= 70
}

test "a good collection counts for every kind that it helped" {
  var heap = Studio.new()
  pixels = heap.add_kind("pixel bytes", 1000, step: 50)
  files = heap.add_kind("scratch bytes", 1000, step: 50)
  kept = load(edit heap, pixels, 50, "kept")
  heap.drop(load(edit heap, pixels, 50, "dead"))
  heap.drop(kept)
  expect heap.usage(pixels).allowance == 100

  _ = load(edit heap, files, 50, "first")
  _ = load(edit heap, files, 50, "second")
  expect heap.usage(pixels).allowance == 50 and heap.usage(files).allowance == 100
}

test "the allowance backs off as far as the new limit, and comes back to the new step" {
  var heap = Studio.new()
  pixels = heap.add_kind("pixels", each(160, 160_000))
  heap.set_limit(pixels, 1600)

  // Each scan brings on a young collection, which it survives.
  for _ in 0..6 {
    scan = load(edit heap, pixels, 1600, "scan")
    _ = load(edit heap, pixels, 0, "nothing")
    heap.close(scan)
    drain(edit heap)
  }

  expect heap.usage(pixels).allowance == 1600
  for _ in 0..100 { preview(edit heap, pixels, 100, makes_room: true) }
  expect heap.usage(pixels).allowance == 100
}

test "a lower limit's fruitless collections don't make the kind back off" {
  var heap = Studio.new()
  pixels = heap.add_kind("pixels", 1600)
  _ = load(edit heap, pixels, 90, "A")
  heap.drop(heap.allocate(0))
  expect heap.set_limit(pixels, 50) fails LimitTooLow { .. }
  expect collections(heap) == (1, 1) and heap.usage(pixels).allowance == 100

  // One step of old growth still brings on a full collection.
  _ = load(edit heap, pixels, 100, "B")
  grow_old(edit heap, by: :young)
  _ = load(edit heap, pixels, 0, "C")
  expect collections(heap) == (3, 2)
}

// A kind's full collections

test "at the limit, a full collection that found nothing doubles the wait for the next" {
  var heap = Studio.new()
  pixels = heap.add_kind("pixel bytes", 1000, step: 50)
  expect load(edit heap, pixels, 1001, "too large") fails Refused { .. }
  for fulls in [1, 2] {
    _ = load(edit heap, pixels, 50, "kept")
    grow_old(edit heap, by: :young)
    make_room(edit heap, pixels, 0)
    expect heap.stats().full_collections == fulls
  }
}

test "beside a journal that stays open, full collections come less and less often" {
  var heap = Studio.new()
  files = heap.add_kind("files", 8)
  _ = load(edit heap, files, 1, "journal")
  scratch(edit heap, files, 20_000)
  expect heap.stats().full_collections <= 12
  scratch(edit heap, files, 180_000)
  expect heap.stats().full_collections <= 15
}

test "the wait goes on doubling with the largest amounts, from the smallest step or the largest" {
  largest: Size = 1 << 56
  (step, fulls) = each((1, 62), (largest, 5))
  var heap = Studio.new()
  kind = heap.add_kind("units", largest, step)
  _ = load(edit heap, kind, 1, "journal")
  for _ in 0..1000 { preview(edit heap, kind, largest - 1, makes_room: true) }
  expect heap.stats().full_collections == fulls
}

// The larger unit takes the wait beyond what an Int can hold.
test "only its own fruitless full collections lengthen a kind's wait, and a good one ends that" (
  seed: u32,
) {
  var rng = random.new(seed), heap = Studio.new()
  unit = each(1, 1 << 51)
  step = unit * (1 + rng.below(4))
  kept: Size = unit * (1 + rng.below(12))
  limit: Size = unit * 32
  kind = heap.add_kind("units", limit, step)
  other = heap.add_kind("other units", 0)
  files = heap.add_kind("files", 10, step: 1)
  var journal = open_old(edit heap, kind, kept)

  usual: i128 = 16 * max(step, kept / 2)
  var wait = usual, recovered: i128 = 0, is_due = false, missed = 0
  for _ in 0..1000 {
    (youngs, fulls) = collections(heap)
    match rng.below(600) {
      0 => heap.collect(:full)
      1 => expect load(edit heap, kind, limit, "too large") fails _
      2 => expect load(edit heap, other, 1, "too large") fails _
      3 => {
        heap.drop(journal)
        heap.collect(:full)
        drain(edit heap)
        journal = open_old(edit heap, kind, kept)
        wait = usual
      }
      4..=120 => {
        heap.collect(:young)
        expect heap.stats().full_collections == fulls
        if is_due { missed += 1 }
      }
      else => {
        // The full collection replaces a young one of either kind, unless it has missed two.
        (target, amount) = if rng.below(6) == 0 {
          (files, 1)
        } else {
          (kind, unit * (1 + rng.below(8)))
        }

        if target == kind { is_due = recovered >= wait }
        usage = heap.usage(target)
        collects = usage.young >= usage.allowance or (target == kind and missed >= 2)
        heap.drop(load(edit heap, target, amount, "scan"))
        expect heap.stats().full_collections == fulls + Int(collects and is_due)
        expect heap.stats().young_collections == youngs + Int(collects and not is_due)
        if collects and is_due { wait *= 2 }
      }
    }

    recovered += heap.usage(kind).releasing
    drain(edit heap)
    if heap.stats().full_collections > fulls {
      recovered = 0
      is_due = false
      missed = 0
    }
  }
}

test "a batch beside an open reference takes few full collections" {
  var (batch, peak, _) = each_batch()
  batch.open_reference()
  batch.restore(20_000)
  expect batch.fulls() <= 12
  expect batch.peak <= peak and batch.released_references == 0
}

test "a batch that's four times as long takes two more full collections" {
  var batch = Batch.new(4000)
  batch.open_reference()
  batch.restore(80_000)
  expect batch.fulls() <= 14 and batch.peak <= 600
}

test "a batch that crops its scans beside an open reference takes few full collections" {
  var batch = Batch.new(4000)
  batch.open_reference(1000)
  for _ in 0..20_000 { crop_scan(edit batch) }
  expect batch.fulls() <= 12 and batch.released_references == 0
}

test "a batch beside an open empty resource takes few full collections" {
  var batch = Batch.new(4000)
  batch.open_reference(0)
  for _ in 0..20_000 { plain_scan(edit batch) }
  expect batch.fulls() <= 12 and batch.released_references == 0
}

// In the first, the step changes at every scan. In the second, the lower limit brings on every
// collection.
test "a batch whose limit swings backs off, and still gets a dropped reference back" {
  (step, low) = each((none, 4000), (some(Step(1000)), 500))
  var batch = Batch.new(5000, step)
  reference = batch.open_reference()
  batch.restore_under([low, 5000], 20_000)
  expect 1 <= batch.fulls() <= 12 and batch.released_references == 0
  batch.heap.drop(reference)
  batch.restore_under([low, 5000], 20_000)
  expect batch.released_references == 1
}

// What else a batch does after a scan, which may bring on a young collection.
type Chore = nothing | objects | scratch_file | collect_by_hand

fn Batch.do_chore(edit self, chore: Chore, files: Kind) {
  match chore {
    :nothing => {}
    :objects => @heap.drop(@heap.allocate(0, links: 250))
    :scratch_file => @heap.drop(load(edit @heap, files, 1, "file"))
    :collect_by_hand => @heap.collect(:young)
  }
}

fn Batch.collections(self) -> Int { @heap.stats().young_collections + @fulls() }

// One batch runs alone and beside a reference, with the same room for its scans. If they grow old
// even when it's alone, there's nothing to compare.
test "a reference adds no collection to a batch, and its full ones come half as often each time" (
  seed: u32,
) {
  var rng = random.new(seed)
  chore = each(Chore.all)
  habits = Habits { makes_room: rng.below(2) == 0, shown: rng.below(4), pieces: 1 << rng.below(3) }
  tight_room = scan_size * (2 * habits.shown + 3) + rng.below(500)
  (room, step) = each((100_000, 50 + rng.below(1000)), (tight_room, tight_room + scan_size))
  period = 2 + rng.below(12)
  var alone = Batch.new(room, step, habits, heap_step: 1000 * period)
  var beside = Batch.new(room + scan_size, step, habits, heap_step: 1000 * period)
  files = alone.heap.add_kind("files", 1000, step: period)
  _ = beside.heap.add_kind("files", 1000, step: period)

  // These are so large that the objects never call for a full collection of their own.
  _ = alone.heap.allocate(0, links: 40_000)
  _ = beside.heap.allocate(0, links: 40_000)
  alone.heap.close(alone.open_reference())
  alone.close_queued()
  beside.open_reference()

  var collections_after_chore = alone.collections()
  for count in 1..=600 {
    alone.restore(1)
    beside.restore(1)

    // The batch never runs two collections in a row by hand.
    if chore is not :collect_by_hand
        or (count % period == 0 and alone.collections() > collections_after_chore) {
      alone.do_chore(chore, files)
      beside.do_chore(chore, files)
      collections_after_chore = alone.collections()
    }

    if alone.heap.usage(alone.pixels).old > 0 or alone.fulls() > 0 { return }
    expect beside.collections() == alone.collections()
    expect beside.heap.usage(beside.pixels).old == scan_size
    expect beside.peak == alone.peak + scan_size
    expect (2.pow(beside.fulls()) - 1) * 16 * step <= count * scan_size
  }
}

// Batches that README.md lists as served badly

test "cropped scans of four steps keep bringing on full collections, and smaller ones don't" {
  (step, expected) = each((250, (1500, 499)), (251, (1997, 2)))
  var batch = Batch.new(100_000, step)
  for _ in 0..1000 { crop_scan(edit batch, 1000) }
  expect collections(batch.heap) == expected
}

test "a tool that closes its own scans takes fruitless full collections if its step is small" {
  (limit, step, expected) =
    each((400, none, (1500, 500)), (4000, none, (1999, 0)), (400, some(Step(26)), (1997, 2)))

  var heap = Studio.new()
  pixels = heap.add_kind("pixels", limit, step)
  files = heap.add_kind("files", 8)
  for _ in 0..1000 {
    make_room(edit heap, pixels, 100)
    scan = load(edit heap, pixels, 100, "scan")
    for _ in 0..2 { preview(edit heap, files, 1, makes_room: true) }
    make_room(edit heap, pixels, 10)
    change(edit heap, scan, 110)
    heap.close(scan)
    heap.drop(scan)
  }

  expect collections(heap) == expected
}

test "one limit that fails can leave a batch's scans dying old, unless it has room or a step" {
  (tries_too_low, low, step, fulls) = each<(Bool, Size, Step?, Int)>(
    (false, 550, none, 0),
    (true, 550, none, 4975),
    (true, 700, none, 2),
    (true, 550, 1000, 2),
  )

  var batch = Batch.new(4000, step, Habits { shown: 2 })
  batch.restore_under([low, 4000], 100)
  if tries_too_low {
    expect batch.heap.set_limit(batch.pixels, 100) fails CloseFirst {}
    batch.close_queued()
  }

  batch.restore_under([low, 4000], 19_900)
  expect batch.fulls() == fulls
}

// The objects' own memory

test "the objects' own pacer backs off to 16 steps, and comes back" {
  var heap = Studio.new(heap_step: 320), waits = List<Int>()
  for _ in 0..6 {
    kept = allocate_until_collection(edit heap)
    waits.push(kept.size)

    // They grow old before they go, so that clearing the heap says nothing about young objects.
    heap.collect(:young)
    for object in kept { heap.drop(object) }
    heap.collect(:full)
  }

  expect waits == [10, 20, 40, 80, 160, 160]

  // Once objects die young again, it's soon back to a collection for every ten.
  for n in 0..300 { heap.drop(heap.allocate(n)) }
  before = heap.stats().young_collections
  for n in 0..100 { heap.drop(heap.allocate(n)) }
  expect heap.stats().young_collections == before + 10
}

test "the objects back off as usual when a kind's full collection replaces their young one" {
  var heap = Studio.new(heap_step: 320)
  files = heap.add_kind("files", 8)
  _ = load(edit heap, files, 1, "journal")
  grow_old(edit heap)
  scratch(edit heap, files, 17)
  expect heap.stats().full_collections == 2

  // The last scratch file's view is the tenth object.
  expect allocate_until_collection(edit heap).size == 9 and heap.stats().full_collections == 3
  expect allocate_until_collection(edit heap).size == 20 and heap.stats().full_collections == 3
}
