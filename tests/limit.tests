// Sets a kind's limit while it's in use.
import ballast { Collector, Handle, Kind, LimitTooLow, Refused, Stats, Weight }

type Studio = Collector<Int, Text>

fn load(edit heap: Studio, kind: Kind, amount: Size, name: Str) -> Handle {
  heap.request(kind, amount, 0, () => Text(name))
}

fn change(edit heap: Studio, view: Handle, amount: Size, kind: Kind? = none) {
  heap.change(view, amount, (edit _name) => {}, kind)
}

// How many young collections have run, and how many full ones.
fn collections(heap: Studio) -> (Int, Int) {
  Stats { young_collections, full_collections, .. } = heap.stats()
  (young_collections, full_collections)
}

test "a higher limit grants what was refused, and a refusal names it" {
  var heap = Studio.new()
  pixels = heap.add_kind("pixels", 1000)
  _ = load(edit heap, pixels, 900, "A")
  expect load(edit heap, pixels, 200, "B") fails Refused { .. }

  before = collections(heap)
  heap.set_limit(pixels, 2000)
  expect collections(heap) == before and heap.limit(pixels) == 2000
  _ = load(edit heap, pixels, 200, "B")
  expect heap.usage(pixels).total == 1100
  expect load(edit heap, pixels, 1000, "C") fails Refused { in_use: 1100, limit: 2000, .. }
}

test "a lower limit holds for requests, making room and growing, and for no other kind" {
  var heap = Studio.new()
  pixels = heap.add_kind("pixels", 4000)
  disk = heap.add_kind("disk", 4000)
  scan = load(edit heap, pixels, 300, "A")
  heap.set_limit(pixels, 1000)
  expect collections(heap) == (0, 0)

  _ = load(edit heap, pixels, 700, "B")
  expect load(edit heap, pixels, 1, "C") fails Refused { limit: 1000, .. }
  expect heap.make_room(pixels, 1, (edit _name) => {}) fails Refused { limit: 1000, .. }
  expect change(edit heap, scan, 301) fails Refused { limit: 1000, .. }
  expect heap.limit(disk) == 4000
  expect load(edit heap, disk, 4000, "D") succeeds
}

test "a move goes by the new kind's latest limit" {
  var heap = Studio.new()
  pixels = heap.add_kind("pixels", 4000)
  disk = heap.add_kind("disk", 500)
  scan = load(edit heap, pixels, 100, "scan")
  heap.set_limit(disk, 0)
  expect change(edit heap, scan, 100, disk) fails Refused { limit: 0, .. }
  expect heap.weight(scan) == Weight { kind: pixels, amount: 100 }

  heap.set_limit(disk, 100)
  change(edit heap, scan, 100, disk)
  expect heap.usage(pixels).total == 0 and heap.usage(disk).total == 100
}

test "a limit can come down to what's in use, and no further" {
  var heap = Studio.new()
  pixels = heap.add_kind("pixels", 1000)
  scan = load(edit heap, pixels, 900, "scan")
  too_low = LimitTooLow { kind_name: "pixels", in_use: 900, limit: 899 }
  expect heap.set_limit(pixels, 899) fails LimitTooLow(e) and e == too_low
  expect "{too_low}" == "can't lower the limit on pixels to 899: 900 in use"
  expect heap.limit(pixels) == 1000 and heap.item(scan) == "scan"
  expect heap.weight(scan) == Weight { kind: pixels, amount: 900 }

  heap.set_limit(pixels, 900)
  expect heap.limit(pixels) == 900
}
