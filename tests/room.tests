// Making room, and what a request that doesn't fit collects before it's refused.
import ballast { CloseFirst, Refused, Stats }
import ./helpers { Studio, drain, grow_old, load }

test "a request isn't refused until the full collection's releases, of any kind, are completed" {
  var heap = Studio.new()
  pixels = heap.add_kind("pixel bytes", 100)
  files = heap.add_kind("scratch files", 10)
  _ = load(edit heap, pixels, 100, "scan")
  heap.drop(load(edit heap, files, 1, "undo"))
  expect load(edit heap, pixels, 1, "more") fails CloseFirst {}

  release = heap.next_release() else panic("the file is dead")
  is_waiting = {
    _ = load(edit heap, pixels, 1, "more")
    false
  } catch e {
    e is CloseFirst {}
  }

  expect heap.complete(release) == "undo" and is_waiting
  expect load(edit heap, pixels, 1, "more") fails Refused {
    kind_name: "pixel bytes",
    amount: 1,
    in_use: 100,
    limit: 100,
  }
}

test "a request that was refused is granted once a link lets go" {
  var heap = Studio.new()
  pixels = heap.add_kind("pixel bytes", 100)
  album = heap.allocate(0, links: 1)
  scan = load(edit heap, pixels, 100, "scan")
  heap.set_link(album, 0, scan)
  heap.drop(scan)
  expect load(edit heap, pixels, 100, "next") fails Refused { .. }

  heap.set_link(album, 0, none)
  expect load(edit heap, pixels, 100, "next") fails CloseFirst {}
  expect drain(edit heap) == ["scan"]
  expect load(edit heap, pixels, 100, "next") succeeds
}

test "make_room closes a dead scan before the next is opened" {
  var heap = Studio.new(), closed = List<Text>()

  // One limit is reached, and the other only has its step passed.
  pixels = heap.add_kind("pixel bytes", each(100, 1000))
  heap.drop(load(edit heap, pixels, 100, "old"))
  heap.make_room(pixels, 100, (edit name) => closed.push(name))
  expect closed == ["old"] and heap.usage(pixels).total == 0
}

test "make_room completes the full collection's releases before it refuses" {
  var heap = Studio.new(), closed = List<Text>()
  pixels = heap.add_kind("pixel bytes", 100, step: 100)
  _ = load(edit heap, pixels, 60, "kept")
  heap.drop(load(edit heap, pixels, 10, "dead"))
  expect heap.make_room(pixels, 50, (edit name) => closed.push(name)) fails Refused {
    in_use: 60,
    ..,
  }

  expect closed == ["dead"]
}

test "at the limit, young garbage takes a young collection and old garbage a full one" {
  var heap = Studio.new()
  pixels = heap.add_kind("pixel bytes", 100, step: 100)
  heap.drop(load(edit heap, pixels, 60, "young"))
  expect load(edit heap, pixels, 60, "old") fails CloseFirst {}
  expect heap.stats() is Stats { young_collections: 1, full_collections: 0, .. }

  // The queue already has enough, so asking again collects nothing.
  expect load(edit heap, pixels, 60, "old") fails CloseFirst {}
  expect drain(edit heap) == ["young"]
  elder = load(edit heap, pixels, 60, "old")
  grow_old(edit heap, by: :young)
  heap.drop(elder)
  expect load(edit heap, pixels, 60, "next") fails CloseFirst {}
  expect heap.stats() is Stats { young_collections: 3, full_collections: 1, .. }
}

test "at the limit, the young amount only has to cover what's missing" {
  var heap = Studio.new()
  pixels = heap.add_kind("pixel bytes", 100, step: 100)
  heap.drop(load(edit heap, pixels, 20, "small"))
  expect load(edit heap, pixels, 100, "large") fails CloseFirst {}
  expect heap.stats() is Stats { young_collections: 1, full_collections: 0, .. }
}

test "at the limit, a young collection that found nothing isn't tried the next time" {
  var heap = Studio.new()
  pixels = heap.add_kind("pixel bytes", 100, step: 100)
  first = load(edit heap, pixels, 60, "first")
  expect load(edit heap, pixels, 60, "more") fails Refused { .. }
  expect heap.stats() is Stats { young_collections: 1, full_collections: 1, .. }

  heap.close(first)
  heap.drop(first)
  drain(edit heap)
  _ = load(edit heap, pixels, 60, "second")
  expect load(edit heap, pixels, 60, "more") fails Refused { .. }
  expect heap.stats() is Stats { young_collections: 1, full_collections: 2, .. }
}

test "repeating a refused request doesn't repeat its full collection" {
  var heap = Studio.new()
  pixels = heap.add_kind("pixel bytes", 100)
  for _ in 0..5 {
    expect load(edit heap, pixels, 101, "too large") fails Refused { .. }
  }

  expect heap.stats() is Stats { young_collections: 0, full_collections: 1, .. }
}

test "filling an empty link, or setting one to what it was, doesn't repeat it either" {
  var heap = Studio.new()
  pixels = heap.add_kind("pixel bytes", 100)
  album = heap.allocate(0, links: each(u32(1), u32(100)))
  scan = load(edit heap, pixels, 100, "scan")
  for n in 0..100 {
    heap.set_link(album, n % heap.link_count(album), scan)
    expect load(edit heap, pixels, 1, "more") fails Refused { .. }
  }

  expect heap.stats().full_collections == 1
}
