// Sets a kind's limit while it's in use.
import ballast { CloseFirst, LimitTooLow, Refused, Weight }
import random
import ./batch { Batch }
import ./helpers { Script, Studio, change, collections, drain, grow_old, load, make_room, preview }

test "a higher limit grants what was refused, and a refusal names it" {
  var heap = Studio.new()
  pixels = heap.add_kind("pixels", 1000)
  _ = load(edit heap, pixels, 900, "A")
  expect load(edit heap, pixels, 200, "B") fails Refused { .. }

  before = collections(heap)
  heap.set_limit(pixels, 2000)
  expect collections(heap) == before and heap.limit(pixels) == 2000
  _ = load(edit heap, pixels, 200, "B")
  expect heap.usage(pixels).total == 1100
  expect load(edit heap, pixels, 1000, "C") fails Refused { in_use: 1100, limit: 2000, .. }
}

test "a lower limit holds for requests, making room and growing, and for no other kind" {
  var heap = Studio.new()
  pixels = heap.add_kind("pixels", 4000)
  disk = heap.add_kind("disk", 4000)
  scan = load(edit heap, pixels, 300, "A")
  heap.set_limit(pixels, 1000)
  expect collections(heap) == (0, 0)

  _ = load(edit heap, pixels, 700, "B")
  expect load(edit heap, pixels, 1, "C") fails Refused { limit: 1000, .. }
  expect make_room(edit heap, pixels, 1) fails Refused { limit: 1000, .. }
  expect change(edit heap, scan, 301) fails Refused { limit: 1000, .. }
  expect heap.limit(disk) == 4000
  expect load(edit heap, disk, 4000, "D") succeeds
}

test "a move goes by the new kind's latest limit" {
  var heap = Studio.new()
  pixels = heap.add_kind("pixels", 4000)
  disk = heap.add_kind("disk", 500)
  scan = load(edit heap, pixels, 100, "scan")
  heap.set_limit(disk, 0)
  expect change(edit heap, scan, 100, disk) fails Refused { limit: 0, .. }
  expect heap.weight(scan) == Weight { kind: pixels, amount: 100 }

  heap.set_limit(disk, 100)
  change(edit heap, scan, 100, disk)
  expect heap.usage(pixels).total == 0 and heap.usage(disk).total == 100
}

test "a limit can come down to what's in use, and no further" {
  var heap = Studio.new()
  pixels = heap.add_kind("pixels", 1000)
  scan = load(edit heap, pixels, 900, "scan")
  too_low = LimitTooLow { kind_name: "pixels", in_use: 900, limit: 899 }
  expect heap.set_limit(pixels, 899) fails LimitTooLow(e) and e == too_low
  expect "{too_low}" == "can't lower the limit on pixels to 899: 900 in use"
  expect heap.limit(pixels) == 1000 and heap.item(scan) == "scan"
  expect heap.weight(scan) == Weight { kind: pixels, amount: 900 }

  heap.set_limit(pixels, 900)
  expect heap.limit(pixels) == 900
}

test "dropped scans don't keep a limit up, and take a full collection only if they're old" {
  var heap = Studio.new()
  pixels = heap.add_kind("pixels", 1000, step: 1000)
  _ = load(edit heap, pixels, 300, "kept")
  scan = load(edit heap, pixels, 600, "dropped")
  (is_old, expected) = each((false, (1, 0)), (true, (0, 3)))
  if is_old { grow_old(edit heap) }
  heap.drop(scan)

  // The second time, what's queued already covers it.
  for _ in 0..2 {
    expect heap.set_limit(pixels, 300) fails CloseFirst {}
    expect collections(heap) == expected and heap.limit(pixels) == 1000
  }

  expect drain(edit heap) == ["dropped"]
  heap.set_limit(pixels, 300)
  expect collections(heap) == expected and heap.limit(pixels) == 300
}

test "a limit is too low only after a full collection, and its releases of any kind" {
  var heap = Studio.new()
  files = heap.add_kind("files", 8)
  pixels = heap.add_kind("pixels", 1000, step: 1000)
  _ = load(edit heap, pixels, 900, "scan")
  heap.drop(load(edit heap, files, 1, "undo"))
  expect heap.set_limit(pixels, 0) fails CloseFirst {}
  expect collections(heap) == (1, 1) and drain(edit heap) == ["undo"]

  // Nothing has been let go since, so there's nothing more to collect.
  expect heap.set_limit(pixels, 0) fails LimitTooLow { in_use: 900, limit: 0, .. }
  expect collections(heap) == (1, 1) and heap.limit(pixels) == 1000
}

test "a default step follows the limit, and the allowance moves only as far as it must" {
  var heap = Studio.new()
  kinds = [heap.add_kind("default", 1600), heap.add_kind("given", 1600, step: 100)]
  expect kinds.map(kind => heap.usage(kind).allowance) == [100, 100]
  for (limit, allowances) in [
    (16_000, [1000, 100]),
    (1600, [1000, 100]),
    (50, [50, 100]),
    (0, [1, 100]),
    (1 << 56, [1 << 52, 100]),
  ] {
    for kind in kinds { heap.set_limit(kind, limit) }
    expect kinds.map(kind => heap.usage(kind).allowance) == allowances
  }
}

test "a kind whose limit was raised is paced like one that was added with it" {
  var heap = Studio.new()
  pixels = heap.add_kind("pixels", each(1600, 16_000))
  heap.set_limit(pixels, 16_000)
  for _ in 0..1000 { preview(edit heap, pixels, 100) }
  expect collections(heap) == (99, 0)
}

test "setting a limit that fits leaves a collection that's due for the next request" {
  var heap = Studio.new()
  pixels = heap.add_kind("pixels", 1600)
  heap.drop(load(edit heap, pixels, 500, "scan"))
  heap.set_limit(pixels, each(500, 1600, 3200))
  expect collections(heap) == (0, 0)
  _ = load(edit heap, pixels, 0, "nothing")
  expect collections(heap) == (1, 0)
}

test "a limit that's too low names its own kind, and leaves every limit as it was" {
  var heap = Studio.new()
  files = heap.add_kind("files", 8)
  pixels = heap.add_kind("pixels", 4000)
  _ = load(edit heap, pixels, 1000, "scan")
  expect heap.set_limit(pixels, 900) fails LimitTooLow {
    kind_name: "pixels",
    in_use: 1000,
    limit: 900,
  }

  expect heap.limit(files) == 8 and heap.limit(pixels) == 4000
}

test "a limit that's put back before it's used makes no difference to the schedule" (seed: u32) {
  var rng = random.new(seed)
  step = 1 + rng.below(200)
  var setting = Script.new(step), steady = Script.new(step)
  for _ in 0..200 {
    // A limit below the total would collect, and one below the allowance would move that.
    usage = setting.heap.usage(setting.pixels)
    setting.heap.set_limit(setting.pixels, max(usage.total, usage.allowance) + rng.below(2000))
    setting.heap.set_limit(setting.pixels, 1000)

    if rng.below(15) == 0 and not steady.kept.is_empty() {
      setting.heap.drop(setting.kept.remove(0))
      steady.heap.drop(steady.kept.remove(0))
    }

    is_kept = rng.below(10) == 0
    amount: Size = rng.below(200)
    setting.load(amount, is_kept)
    steady.load(amount, is_kept)
    expect setting.heap.stats() == steady.heap.stats()
    expect setting.heap.usage(setting.pixels) == steady.heap.usage(steady.pixels)
  }
}

test "a batch that sets its limit before every scan is collected as if it never did" {
  var heap = Studio.new()
  files = heap.add_kind("files", 8)
  pixels = heap.add_kind("pixel bytes", 4000, step: 250)
  var batch = Batch { heap, pixels, files }
  batch.open_reference()
  if each(true, false) { batch.restore_under([5000, 4000], 20_000) } else { batch.restore(20_000) }
  expect batch.heap.stats().young_collections == 6658 and batch.fulls() == 8 and batch.peak <= 500
}
