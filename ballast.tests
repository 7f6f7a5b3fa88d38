type Studio = Collector<Int, Text>

fn load(edit heap: Studio, kind: Kind, amount: Size, name: Str) -> Handle {
  heap.request(kind, amount, 0, () => Text(name))
}

// Completes every queued release, and returns their names.
fn drain(edit heap: Studio) -> List<Text> {
  var names = List<Text>()
  while heap.next_release() is some(release) { names.push(heap.complete(release)) }
  names
}

test "a cropped scan is counted once, and released when its last view dies" {
  var heap = Studio.new()
  pixels = heap.add_kind("pixel bytes", 1000)
  scan = load(edit heap, pixels, 100, "scan")
  crop = heap.share(scan, 7)
  heap.drop(scan)
  heap.collect(:full)
  expect not heap.has(scan) and heap.item(crop) == "scan" and heap.value(crop) == 7
  expect drain(edit heap) == [] and heap.usage(pixels).total == 100

  heap.drop(crop)
  heap.collect(:full)
  expect heap.usage(pixels) == Usage { total: 100, young: 0, old: 0, releasing: 100 }
  expect drain(edit heap) == ["scan"] and heap.usage(pixels).total == 0
}

test "closing a buffer closes it for every view, and their deaths don't release it again" {
  var heap = Studio.new()
  pixels = heap.add_kind("pixel bytes", 1000)
  scan = load(edit heap, pixels, 100, "scan")
  crop = heap.share(scan, 0)
  expect heap.close(crop) and not heap.close(scan) and heap.item(scan) is none
  expect heap.share(scan, 0) fails NotOpen {}
  expect drain(edit heap) == ["scan"]

  next = load(edit heap, pixels, 100, "next")
  heap.drop(scan)
  heap.drop(crop)
  heap.collect(:full)
  expect drain(edit heap) == [] and heap.item(next) == "next"
}

test "an edit through one view shows in the others" {
  var heap = Studio.new()
  pixels = heap.add_kind("pixel bytes", 1000)
  scan = load(edit heap, pixels, 100, "scan")
  crop = heap.share(scan, 1)
  if edit heap.item(crop) is some(name) { name.add(", retouched") }
  heap.value(crop) += 1
  expect heap.item(scan) == "scan, retouched" and heap.value(crop) == 2 and heap.value(scan) == 0
}

test "a request isn't refused until the full collection's releases, of any kind, are completed" {
  var heap = Studio.new()
  pixels = heap.add_kind("pixel bytes", 100)
  files = heap.add_kind("scratch files", 10)
  _ = load(edit heap, pixels, 100, "scan")
  heap.drop(load(edit heap, files, 1, "undo"))
  expect load(edit heap, pixels, 1, "more") fails CloseFirst {}

  release = heap.next_release() else panic("the file is dead")
  is_waiting = {
    _ = load(edit heap, pixels, 1, "more")
    false
  } catch e {
    e is CloseFirst {}
  }

  expect heap.complete(release) == "undo" and is_waiting
  expect load(edit heap, pixels, 1, "more") fails Refused {
    kind_name: "pixel bytes",
    amount: 1,
    in_use: 100,
    limit: 100,
  }
}

test "a request that was refused is granted once a link lets go" {
  var heap = Studio.new()
  pixels = heap.add_kind("pixel bytes", 100)
  album = heap.allocate(0, links: 1)
  scan = load(edit heap, pixels, 100, "scan")
  heap.set_link(album, 0, scan)
  heap.drop(scan)
  expect load(edit heap, pixels, 100, "next") fails Refused { .. }

  heap.set_link(album, 0, none)
  expect load(edit heap, pixels, 100, "next") fails CloseFirst {}
  expect drain(edit heap) == ["scan"]
  expect load(edit heap, pixels, 100, "next") succeeds
}

data DiskError {}

fn fail_to_open() -> Text { fail DiskError {} }

test "a resource that fails to open isn't counted" {
  var heap = Studio.new()
  files = heap.add_kind("scratch files", 1)
  expect heap.request(files, 1, 0, fail_to_open) fails DiskError {}
  expect heap.usage(files).total == 0
}

test "close_all queues each resource that's still open" {
  var heap = Studio.new()
  files = heap.add_kind("scratch files", 10)
  _ = load(edit heap, files, 1, "a")
  heap.close(load(edit heap, files, 1, "b"))
  heap.close_all()
  expect drain(edit heap) == ["b", "a"] and heap.usage(files).total == 0
}
