// Opening, sharing and closing resources. README.md says which file in tests/ has each other rule.
import ./tests/helpers { DiskError, Studio, drain, fail_to_open, grow_old, load }

test "a cropped scan is counted once, and released when its last view dies" {
  var heap = Studio.new()
  pixels = heap.add_kind("pixel bytes", 1000)
  scan = load(edit heap, pixels, 100, "scan")
  crop = heap.share(scan, 7)
  heap.drop(scan)
  heap.collect(:full)
  expect not heap.has(scan) and heap.item(crop) == "scan" and heap.value(crop) == 7
  expect drain(edit heap) == [] and heap.usage(pixels).total == 100

  heap.drop(crop)
  heap.collect(:full)
  expect heap.usage(pixels) is Usage { total: 100, young: 0, old: 0, releasing: 100, .. }
  expect drain(edit heap) == ["scan"] and heap.usage(pixels).total == 0
}

test "closing a buffer closes it for every view, and their deaths don't release it again" {
  var heap = Studio.new()
  pixels = heap.add_kind("pixel bytes", 1000)
  scan = load(edit heap, pixels, 100, "scan")
  crop = heap.share(scan, 0)
  expect heap.close(crop) and not heap.close(scan) and heap.item(scan) is none
  expect heap.share(scan, 0) fails NotOpen {}
  expect drain(edit heap) == ["scan"]

  next = load(edit heap, pixels, 100, "next")
  heap.drop(scan)
  heap.drop(crop)
  heap.collect(:full)
  expect drain(edit heap) == [] and heap.item(next) == "next"
}

test "an edit through one view shows in the others" {
  var heap = Studio.new()
  pixels = heap.add_kind("pixel bytes", 1000)
  scan = load(edit heap, pixels, 100, "scan")
  crop = heap.share(scan, 1)
  if edit heap.item(crop) is some(name) { name.add(", retouched") }
  heap.value(crop) += 1
  expect heap.item(scan) == "scan, retouched" and heap.value(crop) == 2 and heap.value(scan) == 0
}

test "each view reads its resource's kind and amount, while that's open" {
  var heap = Studio.new()
  _ = heap.add_kind("scratch files", 10)
  pixels = heap.add_kind("pixel bytes", 1000)
  scan = load(edit heap, pixels, 100, "scan")
  crop = heap.share(scan, 0)
  album = heap.allocate(0)
  expect [scan, crop].all(view => heap.weight(view) == Weight { kind: pixels, amount: 100 })
  heap.close(crop)
  expect [scan, crop, album].all(object => heap.weight(object) is none)
}

test "a resource that fails to open isn't counted" {
  var heap = Studio.new()
  files = heap.add_kind("scratch files", 1)
  expect heap.request(files, 1, 0, fail_to_open) fails DiskError {}
  expect heap.usage(files).total == 0
}

test "close_all queues each resource that's still open" {
  var heap = Studio.new()
  files = heap.add_kind("scratch files", 10)
  _ = load(edit heap, files, 1, "a")
  heap.close(load(edit heap, files, 1, "b"))
  heap.close_all()
  expect drain(edit heap) == ["b", "a"] and heap.usage(files).total == 0
}

test "close_all queues old resources too, and those of every kind" {
  var heap = Studio.new()
  files = heap.add_kind("scratch files", 10)
  pixels = heap.add_kind("pixel bytes", 1000)
  _ = load(edit heap, files, 1, "old")
  grow_old(edit heap, by: :young)
  heap.drop(load(edit heap, pixels, 10, "dead"))
  expect heap.usage(files).old == 1 and heap.usage(pixels).young == 10

  heap.close_all()
  expect drain(edit heap) == ["old", "dead"]
  expect heap.usage(files).total == 0 and heap.usage(pixels).total == 0
}

unique type Descriptor { number: Int }

test "an item may be a value that can't be copied" {
  var heap = Collector<Int, Descriptor>.new(), closed = List<Int>()
  files = heap.add_kind("open files", 1)
  heap.drop(heap.request(files, 1, 0, () => Descriptor { number: 3 }))
  heap.make_room(files, 1, (edit file) => closed.push(file.number))
  expect closed == [3]
}

test "the smallest and largest amounts and steps work" {
  largest: Size = 1 << 56
  size: Size = each(0, 1, largest)
  step: Step = each(1, largest)
  var heap = Studio.new(heap_step: step), released = 0
  kind = heap.add_kind("units", size, step)
  for _ in 0..300 {
    heap.make_room(kind, size, (edit _name) => { released += 1 })
    heap.drop(load(edit heap, kind, size, "everything"))
  }

  heap.collect(:full)
  expect released + drain(edit heap).size == 300 and heap.usage(kind).total == 0
}

test "sharing from a view that nothing holds doesn't lose the buffer" {
  var heap = Studio.new(heap_step: 1)
  pixels = heap.add_kind("pixel bytes", 100)
  var view = load(edit heap, pixels, 100, "scan")
  for n in 0..20 {
    heap.drop(view)
    view = heap.share(view, n)
  }

  expect drain(edit heap) == [] and heap.item(view) == "scan"
}

test "the failures explain themselves" {
  expect "{CloseFirst {}}" == "there's no room until the pending releases are completed"
  expect "{NotOpen {}}" == "the object has no open resource"
}
