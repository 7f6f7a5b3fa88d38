// Grows, shrinks and moves open resources.
import ballast { CloseFirst, Collector, NotOpen, Refused, Usage, Weight }
import random
import ./helpers {
  DiskError, Script, Studio, change, collections, drain, fail_to_open, grow_old, load, spoil,
}

test "a scan changes for all its views, stays open at 0, and gives back what it last counted" {
  var heap = Studio.new()
  pixels = heap.add_kind("pixels", 2000, step: 2000)
  scan = load(edit heap, pixels, 1000, "scan")
  views = [scan, heap.share(scan, 1), heap.share(scan, 2)]
  change(edit heap, views[1], 1500)
  expect collections(heap) == (0, 0) and heap.usage(pixels).total == 1500
  for view in views {
    expect heap.weight(view) == Weight { kind: pixels, amount: 1500 } and heap.item(view) == "scan+"
  }

  change(edit heap, scan, 0)
  expect heap.weight(scan) == Weight { kind: pixels, amount: 0 } and heap.usage(pixels).total == 0
  change(edit heap, scan, 2000)
  for view in views { heap.drop(view) }
  heap.collect(:full)
  expect heap.usage(pixels).total == 2000
  expect drain(edit heap) == ["scan+++"] and heap.usage(pixels).total == 0
}

test "growing is a request for the difference" {
  var heap = Studio.new()
  pixels = heap.add_kind("pixels", 1000, step: 1000)
  a = load(edit heap, pixels, 400, "A")
  heap.drop(load(edit heap, pixels, 500, "B"))
  expect change(edit heap, a, 700) fails CloseFirst {}
  expect collections(heap) == (1, 0) and heap.item(a) == "A" and drain(edit heap) == ["B"]
  change(edit heap, a, 700)
  expect collections(heap) == (1, 0) and heap.usage(pixels).total == 700

  for _ in 0..2 {
    expect change(edit heap, a, 1001) fails Refused {
      kind_name: "pixels",
      amount: 301,
      in_use: 700,
      limit: 1000,
    }

    expect collections(heap) == (2, 1) and heap.item(a) == "A+"
  }
}

test "a failed action's edits stay, and the resource counts as before" {
  var heap = Studio.new()
  pixels = heap.add_kind("pixels", 1000, step: 1000)
  disk = heap.add_kind("disk", 1000, step: 1000)
  a = load(edit heap, pixels, 400, "A")
  expect heap.change(a, 600, spoil) fails DiskError {}
  expect heap.change(a, 100, spoil) fails DiskError {}
  expect heap.change(a, 50, spoil, kind: disk) fails DiskError {}
  expect heap.weight(a) == Weight { kind: pixels, amount: 400 } and heap.item(a) == "A!!!"
  expect heap.usage(pixels).total == 400 and heap.usage(disk).total == 0
}

test "a picture that moves to disk keeps its age, and gives its pixels back at once" {
  var heap = Studio.new()
  pixels = heap.add_kind("pixels", 300, step: 300)
  disk = heap.add_kind("disk", 100, step: 100)
  a = load(edit heap, pixels, 100, "A")
  b = load(edit heap, pixels, 100, "B")
  _ = load(edit heap, pixels, 100, "C")
  crop = heap.share(a, 0)
  grow_old(edit heap)
  expect load(edit heap, pixels, 100, "D") fails Refused { .. }

  change(edit heap, a, 60, disk)
  expect heap.weight(crop) == Weight { kind: disk, amount: 60 }
  expect heap.usage(pixels) is Usage { total: 200, old: 200, releasing: 0, .. }
  expect heap.usage(disk) is Usage { total: 60, old: 60, releasing: 0, .. }
  expect load(edit heap, pixels, 100, "D") succeeds
  expect change(edit heap, b, 60, disk) fails Refused {
    kind_name: "disk",
    amount: 60,
    in_use: 60,
    limit: 100,
  }

  expect heap.weight(b) == Weight { kind: pixels, amount: 100 }
  heap.drop(a)
  heap.drop(crop)
  heap.collect(:full)
  expect drain(edit heap) == ["A+"]
  expect heap.usage(pixels).total == 300 and heap.usage(disk).total == 0
}

test "a move looks at the new kind's pressure, even for 0, and not at the old kind's" {
  var heap = Studio.new()
  pixels = heap.add_kind("pixels", 1000, step: 100)
  disk = heap.add_kind("disk", 1000, step: 100)
  a = load(edit heap, pixels, 50, "A")
  heap.drop(load(edit heap, pixels, 500, "B"))
  change(edit heap, a, 50, disk)
  expect collections(heap) == (0, 0)
  change(edit heap, a, 0, pixels)
  expect collections(heap) == (1, 0) and drain(edit heap) == ["B"]
}

test "naming the kind that a resource already has isn't a move" {
  var heap = Studio.new()
  pixels = heap.add_kind("pixels", 2000, step: 2000)
  scan = load(edit heap, pixels, 1000, "scan")
  change(edit heap, scan, 1100, pixels)
  expect collections(heap) == (0, 0) and heap.usage(pixels).total == 1100
}

test "a resource that grows old in its own move's collection arrives old" {
  var heap = Studio.new()
  pixels = heap.add_kind("pixels", 1000, step: 1000)
  disk = heap.add_kind("disk", 1000, step: 100)
  a = load(edit heap, pixels, 400, "A")
  heap.collect(:young)
  _ = load(edit heap, disk, 100, "B")
  change(edit heap, a, 60, disk)
  expect heap.usage(pixels) is Usage { total: 0, young: 0, old: 0, .. }
  expect heap.usage(disk) is Usage { total: 160, young: 100, old: 60, .. }
}

test "a resource that keeps growing brings on young collections, and full ones once it's old" {
  var heap = Studio.new(), youngs = List<Int>(), fulls = List<Int>()
  pixels = heap.add_kind("pixels", 16_000, step: 100)
  a = load(edit heap, pixels, 10, "A")
  for amount in 20..=16_000 by 10 {
    change(edit heap, a, amount)
    (young_count, full_count) = collections(heap)
    youngs.grow_to(young_count, amount)
    fulls.grow_to(full_count, amount)
  }

  expect youngs == [110, 310] and fulls == [320, 630, 1870, 5590]
}

test "a change keeps nothing alive, whether or not there's room" {
  (step, amount) = each((1000, 1100), (100, 700))
  var heap = Studio.new()
  pixels = heap.add_kind("pixels", 1000, step)
  a = load(edit heap, pixels, 600, "A")
  heap.drop(a)
  expect change(edit heap, a, amount) fails NotOpen {}
  expect collections(heap) == (1, 0)
  expect heap.usage(pixels) is Usage { total: 600, releasing: 600, .. }
    and drain(edit heap) == ["A"]
}

test "a change fails if it collects its view, even though another keeps the resource open" {
  (step, amount, fulls) = each((1000, 1100, 1), (100, 700, 0))
  var heap = Studio.new()
  pixels = heap.add_kind("pixels", 1000, step)
  a = load(edit heap, pixels, 600, "A")
  crop = heap.share(a, 0)
  heap.drop(a)
  expect change(edit heap, a, amount) fails NotOpen {}
  expect collections(heap) == (1, fulls)
  expect heap.weight(crop) == Weight { kind: pixels, amount: 600 } and heap.item(crop) == "A"
}

test "an object with no resource can't be changed, and trying collects nothing" {
  var heap = Studio.new()
  pixels = heap.add_kind("pixels", 1000, step: 100)
  heap.drop(load(edit heap, pixels, 600, "A"))
  album = heap.allocate(0)
  expect heap.weight(album) is none
  expect change(edit heap, album, 1100) fails NotOpen {}
  expect collections(heap) == (0, 0)
}

test "shrinking or keeping the amount collects nothing, even when that's due" {
  var heap = Studio.new()
  pixels = heap.add_kind("pixels", 1000, step: 100)
  a = load(edit heap, pixels, 1000, "A")
  heap.drop(a)
  amount: Size = each(1000, 999, 0)
  change(edit heap, a, amount)
  expect collections(heap) == (0, 0) and heap.usage(pixels).total == amount
}

unique type Descriptor { number: Int }

test "an action may replace an item that can't be copied" {
  var heap = Collector<Int, Descriptor>.new()
  files = heap.add_kind("file bytes", 10)
  file = heap.request(files, 1, 0, () => Descriptor { number: 3 })
  heap.change(file, 2, (edit item) => { item = Descriptor { number: 4 } })
  expect heap.item(file)?.number == 4
}

// Runs a call that fails even if there's room, and says how.
fn failure_of<E: Shown>(call: fn() fails E) -> Text {
  call() catch e { return "{e}" }
  panic("it has to fail")
}

// Neither call counts anything, since the action and the open fail, so the scripts stay in step.
test "growing or moving in brings on the same collections and answer as the request" (seed: u32) {
  var rng = random.new(seed)
  step = 1 + rng.below(200)
  var changing = Script.new(step), requesting = Script.new(step)
  disk = changing.heap.add_kind("disk bytes", 10)
  _ = requesting.heap.add_kind("disk bytes", 10)
  (kind, counted) = each((changing.pixels, 10), (disk, 0))
  view = load(edit changing.heap, kind, 10, "kept")
  _ = load(edit requesting.heap, kind, 10, "kept")
  for _ in 0..200 {
    is_kept = rng.below(10) == 0
    amount: Size = rng.below(200)
    changing.load(amount, is_kept)
    requesting.load(amount, is_kept)
    if rng.below(15) == 0 and not changing.kept.is_empty() {
      changing.heap.drop(changing.kept.remove(0))
      requesting.heap.drop(requesting.kept.remove(0))
    }

    pixels = changing.pixels
    needed: Size = min(counted, 1) + rng.below(2) * rng.below(600)
    expect failure_of(() => changing.heap.change(view, counted + needed, spoil, pixels))
      == failure_of(() => { _ = requesting.heap.request(pixels, needed, 0, fail_to_open) })

    expect changing.heap.stats() == requesting.heap.stats()
    expect changing.heap.usage(pixels) == requesting.heap.usage(pixels)
  }
}

test "a young resource's shrinking or moving away is paced like closing it by hand" (seed: u32) {
  var rng = random.new(seed)
  step = 1 + rng.below(200)
  var changing = Script.new(step), closing = Script.new(step)
  target = each(changing.pixels, changing.heap.add_kind("disk bytes", 0))

  // What's shrunk to 0 stays open and grows old, so both ways have something old and empty.
  _ = load(edit changing.heap, changing.pixels, 0, "kept")
  _ = load(edit closing.heap, closing.pixels, 0, "kept")
  for _ in 0..200 {
    is_kept = rng.below(2) == 0
    amount: Size = rng.below(200)
    kept_before = changing.kept.size
    changing.load(amount, is_kept)
    closing.load(amount, is_kept)
    if changing.kept.size > kept_before and rng.below(10) > 0 {
      change(edit changing.heap, changing.kept.remove(kept_before), 0, target)
      closing.close(kept_before)
      drain(edit closing.heap)
    }

    expect changing.heap.stats() == closing.heap.stats()
    expect changing.heap.usage(changing.pixels) == closing.heap.usage(closing.pixels)
  }
}
