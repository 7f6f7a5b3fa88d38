// What brings on a collection while there's room, and what counts as young or old in judging it.
import ballast { Handle, Kind, Stats }
import random
import ./batch { Batch }
import ./helpers {
  Script, Studio, allocate_until_collection, churn, drain, grow_old, load, open_old, preview,
  recrop,
}

test "short-lived scans come back by young collections, far below the limit" {
  var heap = Studio.new()
  pixels = heap.add_kind("pixel bytes", 10_000, step: 50)
  expect churn(edit heap, pixels, 500, lifetime: 1) <= 70
  expect heap.stats() is Stats { young_collections: 99, full_collections: 0, .. }
}

test "a batch with no reference takes only young collections" {
  var batch = Batch.new(4000)
  batch.restore(20_000)
  expect batch.heap.stats().young_collections == 6666 and batch.fulls() == 0 and batch.peak == 400
}

test "scans that die old come back by full collections, far below the limit" {
  var heap = Studio.new()
  pixels = heap.add_kind("pixel bytes", 10_000, step: 50)
  var peak = 0
  for _ in 0..100 {
    scan = load(edit heap, pixels, 10, "scan")
    grow_old(edit heap, by: :young)
    heap.drop(scan)
    peak = max(peak, heap.usage(pixels).total)
    drain(edit heap)
  }

  expect peak == 60 and heap.stats().full_collections == 19
}

test "a script that closes its own scans causes no collections" {
  var heap = Studio.new()
  pixels = heap.add_kind("pixel bytes", 1000, step: 50)
  for _ in 0..100 {
    heap.close(load(edit heap, pixels, 40, "scan"))
    drain(edit heap)
  }

  expect heap.stats() is Stats { young_collections: 0, full_collections: 0, .. }
}

test "previews beside a panorama that's cropped again and again come back by young collections" {
  var heap = Studio.new()
  pixels = heap.add_kind("pixel bytes", 1000)
  var panorama = load(edit heap, pixels, 900, "panorama")
  for _ in 0..2000 {
    panorama = recrop(edit heap, panorama)
    preview(edit heap, pixels, makes_room: true)
  }

  // It takes three if the panorama is only held: two at the limit, and one for the turnover.
  expect heap.stats().full_collections == 3
}

// One script runs in two ways that need the same resources for the same time. No kept buffer is
// collected, since one that is would be judged by the age of its last views.
test "cropping buffers that are then closed by hand doesn't change a kind's schedule" (seed: u32) {
  var rng = random.new(seed)
  step = 1 + rng.below(200)
  crop_odds = 1 + rng.below(4)
  var holding = Script.new(step), cropping = Script.new(step)
  for _ in 0..200 {
    for edit view in cropping.kept {
      if rng.below(crop_odds) == 0 { view = recrop(edit cropping.heap, view) }
    }

    if rng.below(30) == 0 and not holding.kept.is_empty() {
      at = rng.below(holding.kept.size)
      holding.close(at)
      cropping.close(at)
    }

    is_kept = rng.below(15) == 0
    amount: Size = rng.below(if is_kept { 900 } else { 60 })
    holding.load(amount, is_kept)
    cropping.load(amount, is_kept)

    expect cropping.heap.stats().full_collections == holding.heap.stats().full_collections
    expect cropping.heap.stats().young_collections == holding.heap.stats().young_collections
    expect cropping.heap.usage(cropping.pixels).total == holding.heap.usage(holding.pixels).total
  }
}

// Requests A and then B, whose young collection finds nothing and doubles the allowance. Returns A.
fn load_two_scans(edit heap: Studio, pixels: Kind) -> Handle {
  a = load(edit heap, pixels, 1000, "A")
  _ = load(edit heap, pixels, 1000, "B")
  expect heap.usage(pixels).allowance == 200
  a
}

test "a young scan is judged young, though it took an old one's place and dies with an old file" {
  var heap = Studio.new()
  pixels = heap.add_kind("pixels", 100_000, step: 100)
  files = heap.add_kind("files", 100, step: 100)
  scan = load(edit heap, pixels, 10, "scan")
  file = load(edit heap, files, 1, "file")
  grow_old(edit heap)
  heap.drop(scan)
  heap.collect(:full)
  drain(edit heap)

  heap.drop(load_two_scans(edit heap, pixels))
  heap.drop(file)
  heap.collect(:full)
  expect heap.usage(pixels).allowance == 100
}

test "an old scan is judged old, in its own kind" {
  var heap = Studio.new()
  _ = heap.add_kind("files", 100, step: 100)
  pixels = heap.add_kind("pixels", 100_000, step: 100)
  a = load_two_scans(edit heap, pixels)
  heap.collect(:young)  // This is A's second collection.
  heap.drop(a)
  heap.collect(:full)
  expect heap.usage(pixels).allowance == 200 and drain(edit heap) == ["A"]
}

test "an old scan's release makes a full collection good for its own kind" {
  var heap = Studio.new()
  _ = heap.add_kind("files", 100, step: 100)
  pixels = heap.add_kind("pixels", 100_000, step: 100)
  _ = load_two_scans(edit heap, pixels)
  heap.close_all()
  heap.drop(open_old(edit heap, pixels, 10))
  expect heap.usage(pixels).allowance == 200
  heap.collect(:full)
  expect heap.usage(pixels).allowance == 100
}

test "objects that own nothing are collected too" {
  var heap = Studio.new(heap_step: 3200)
  for n in 0..5000 {
    heap.drop(heap.allocate(n))
    expect heap.stats().objects <= 101
  }

  expect heap.stats().full_collections == 0
}

test "the objects' own step is 1 MiB, at 32 bytes an object and 4 a link" {
  (links, count) = each((u32(0), 32_768), (u32(8), 16_384), (u32(1016), 256))
  var heap = Studio.new()
  expect allocate_until_collection(edit heap, links).size == count
}

test "objects that own nothing and die old bring on a full collection" {
  var heap = Studio.new(heap_step: 3200)
  for _ in 0..2 {
    held = List.filled_by(50, n => heap.allocate(n))
    grow_old(edit heap, by: :young)
    for object in held { heap.drop(object) }
  }

  expect heap.stats() is Stats { objects: 100, full_collections: 0, .. }
  _ = heap.allocate(0)
  expect heap.stats() is Stats { objects: 1, full_collections: 1, .. }
}
