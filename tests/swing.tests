// Old buffers that swing between sizes and kinds, and take back the room that they gave up.
import ballast { CloseFirst, Handle, Kind, Weight }
import random
import ./helpers { Studio, change, collections, grow_old, load, make_room, open_old, preview }

// Leaves out the two that made the buffers old.
fn fulls(heap: Studio) -> Int { heap.stats().full_collections - 2 }

fn change_and_preview(edit heap: Studio, buffer: Handle, amount: Size, kind: Kind) {
  change(edit heap, buffer, amount, kind)
  preview(edit heap, kind)
}

// Returns the heap, the pixels and the buffer, after it has gone to disk and back this often.
fn after_round_trips(count: Int) -> (Studio, Kind, Handle) {
  var heap = Studio.new()
  pixels = heap.add_kind("pixels", 16_000)
  disk = heap.add_kind("disk", 16_000)
  buffer = load(edit heap, pixels, 5000, "buffer")
  grow_old(edit heap)
  for _ in 0..count {
    change_and_preview(edit heap, buffer, 5000, disk)
    change_and_preview(edit heap, buffer, 5000, pixels)
  }

  (heap, pixels, buffer)
}

test "a buffer that goes to disk and back takes fewer and fewer full collections" {
  (rounds, most) = each((1000, 12), (100_000, 20))
  (heap, _, _) = after_round_trips(rounds)
  expect fulls(heap) <= most
}

test "a buffer that's dropped after going to disk and back comes back" {
  var (heap, pixels, buffer) = after_round_trips(1000)
  heap.drop(buffer)
  var requests = 1
  while requests <= 10_000
      and not preview(edit heap, pixels).any(name => name.starts_with("buffer")) {
    requests += 1
  }

  expect requests <= 10_000
}

test "buffers of two kinds that take turns to grow take few full collections" {
  var heap = Studio.new()
  kinds = [heap.add_kind("pixels", 16_000), heap.add_kind("disk", 16_000)]
  buffers = kinds.map(kind => load(edit heap, kind, 100, "buffer"))
  grow_old(edit heap)
  for _ in 0..1000 {
    for at, kind in kinds {
      change_and_preview(edit heap, buffers[at], 5000, kind)
      change_and_preview(edit heap, buffers[at], 100, kind)
    }
  }

  expect fulls(heap) <= 12
}

// Nothing is requested, so only old growth can collect. The tool's own full collections come at
// any point in a swing.
test "old buffers bring on a full collection only by taking a kind to a new height" (seed: u32) {
  var rng = random.new(seed), heap = Studio.new()
  step = 1 + rng.below(500)
  kinds = List.filled_by(1 + rng.below(12), _ => heap.add_kind("units", 1 << 40, step))
  buffers = List.filled_by(1 + rng.below(8), _ => load(edit heap, kinds[0], 0, "buffer"))
  grow_old(edit heap)

  // The most that a full collection has seen of each kind.
  var heights = kinds.map(_ => 0)
  for _ in 0..500 {
    at = rng.below(kinds.size)
    buffer = buffers[rng.below(buffers.size)]
    change(edit heap, buffer, rng.below(2) * rng.below(5000), kinds[at])

    before = fulls(heap)
    make_room(edit heap, kinds[at], 0)
    if fulls(heap) > before { expect heap.usage(kinds[at]).old >= heights[at] + step }
    if rng.below(20) == 0 { heap.collect(:full) }
    if fulls(heap) > before {
      for each, kind in kinds { heights[each] = max(heights[each], heap.usage(kind).old) }
    }
  }
}

test "a round of swings that's repeated takes fewer and fewer full collections" (seed: u32) {
  var rng = random.new(seed), heap = Studio.new()
  step = 20 + rng.below(100)
  kinds = List.filled_by(2 + rng.below(5), _ => heap.add_kind("units", 1 << 40, step))
  buffers = List.filled_by(1 + rng.below(4), _ => load(edit heap, kinds[0], 0, "buffer"))
  grow_old(edit heap)
  round = List.filled_by(2 + rng.below(9), _ => {
    (buffers[rng.below(buffers.size)], rng.below(2) * rng.below(5000), kinds[rng.below(kinds.size)])
  })

  // Once the first rounds have set the heights, twice the run takes each kind about one more.
  var at_halfway = 0
  for count in 1..=400 {
    for (buffer, amount, kind) in round { change_and_preview(edit heap, buffer, amount, kind) }
    if count == 200 { at_halfway = fulls(heap) }
  }

  expect fulls(heap) - at_halfway <= 2 * kinds.size
}

test "a work buffer that swings between two sizes brings on no full collections" {
  var heap = Studio.new()
  pixels = heap.add_kind("pixels", 16_000, step: 1000)
  disk = heap.add_kind("disk", 16_000, step: 1000)
  a = load(edit heap, pixels, 5000, "A")
  grow_old(edit heap)
  small_kind = each(pixels, disk)
  for _ in 0..1000 {
    change(edit heap, a, 100, small_kind)
    preview(edit heap, pixels, makes_room: true)
    change(edit heap, a, 5000, pixels)
    preview(edit heap, pixels, makes_room: true)
  }

  change(edit heap, a, 7500)
  expect heap.stats().full_collections == 2
  change(edit heap, a, 7501)
  expect heap.stats().full_collections == 3
}

// Grows an old resource until that brings on a full collection, and returns the kind's old amount
// at that point.
fn grow_until_full(edit heap: Studio, view: Handle) -> Int {
  fulls = heap.stats().full_collections
  loop {
    Weight { kind, amount } = heap.weight(view) else panic("it's held")
    before = heap.usage(kind).old
    change(edit heap, view, amount + 10)
    if heap.stats().full_collections > fulls { return before }
  }
}

test "what an old resource gave up may be taken back after any number of full collections" {
  var heap = Studio.new()
  pixels = heap.add_kind("pixels", 16_000, step: 1000)
  a = load(edit heap, pixels, 5000, "A")
  b = load(edit heap, pixels, 2000, "B")
  grow_old(edit heap)
  change(edit heap, a, 100)
  for _ in 0..each(1, 5) { heap.collect(:full) }
  heap.close(b)
  expect grow_until_full(edit heap, a) == 5000 + 2500
}

test "after a full collection, what was given up leaves no room for others to grow old in" {
  var heap = Studio.new()
  pixels = heap.add_kind("pixels", 16_000, step: 1000)
  a = load(edit heap, pixels, 5000, "A")
  grow_old(edit heap)
  change(edit heap, a, 100)
  heap.collect(:full)
  b = load(edit heap, pixels, 1000, "B")
  grow_old(edit heap, by: :young)
  heap.drop(b)
  make_room(edit heap, pixels, 0)
  expect heap.usage(pixels).total == 100
}

test "resources that give up the same room in turn can take it back only once" {
  var heap = Studio.new()
  pixels = heap.add_kind("pixels", 16_000, step: 1000)
  a = load(edit heap, pixels, 0, "A")
  for _ in 0..3 {
    b = load(edit heap, pixels, 4000, "B")
    grow_old(edit heap)
    change(edit heap, b, 0)
    heap.collect(:full)
  }

  expect grow_until_full(edit heap, a) == 4000 + 2000
}

test "closing by hand still lowers the level, but not by what was given up" {
  (amount, due_at) = each((100, 5000 + 2500), (5000, 5000 + 2500), (6000, 6000 + 3000))
  var heap = Studio.new()
  pixels = heap.add_kind("pixels", 16_000, step: 1000)
  a = load(edit heap, pixels, 5000, "A")
  b = load(edit heap, pixels, 3000, "B")
  grow_old(edit heap)
  change(edit heap, a, 100)
  change(edit heap, a, amount)
  heap.close(b)
  expect grow_until_full(edit heap, a) == due_at
}

// Shrinking doesn't look at the level, so it's still as it was before B was closed.
test "a buffer that shrinks just after another was closed can take back only its own room" {
  var heap = Studio.new()
  pixels = heap.add_kind("pixels", 16_000, step: 1000)
  a = load(edit heap, pixels, 5000, "A")
  b = load(edit heap, pixels, 3000, "B")
  grow_old(edit heap)
  heap.close(b)
  change(edit heap, a, 100)
  change(edit heap, a, each(100, 5000, 6000))
  expect grow_until_full(edit heap, a) == 5000 + 2500
}

test "what a resource gives up only holds the level up if it's old, even by its own move" {
  (is_old, due_at) = each((false, 100 + 1000), (true, 3100 + 1550))
  var heap = Studio.new()
  pixels = heap.add_kind("pixels", 16_000, step: 1000)
  disk = heap.add_kind("disk", 1000, step: 100)
  a = load(edit heap, pixels, 100, "A")
  b = load(edit heap, pixels, 3000, "B")
  grow_old(edit heap)
  c = load(edit heap, pixels, 4000, "C")
  if is_old { heap.collect(:young) }

  // This much of the disk has the move run a collection, which is C's first or its second.
  _ = load(edit heap, disk, 100, "D")
  change(edit heap, c, 60, disk)
  heap.close(b)
  expect grow_until_full(edit heap, a) == due_at
}

test "growth is measured from below an old resource that the change's own collection released" {
  var heap = Studio.new()
  pixels = heap.add_kind("pixels", 16_000, step: 1000)
  a = load(edit heap, pixels, 100, "A")
  b = load(edit heap, pixels, 5000, "B")

  // A young view is the last that B has, so a young collection releases it.
  heap.collect(:full)
  crop = heap.share(b, 0)
  heap.drop(b)
  heap.collect(:full)
  heap.drop(crop)
  heap.drop(load(edit heap, pixels, 1000, "preview"))
  change(edit heap, a, 1100)
  expect heap.usage(pixels).old == 1100 and grow_until_full(edit heap, a) == 1100
}

test "what was given up doesn't make a poor full collection good" {
  var heap = Studio.new()
  pixels = heap.add_kind("pixels", 16_000, step: 1000)
  disk = heap.add_kind("disk", 16_000, step: 16_000)
  a = load(edit heap, pixels, 1000, "A")
  grow_old(edit heap)
  b = load(edit heap, pixels, 10, "B")
  c = load(edit heap, pixels, 500, "C")
  grow_old(edit heap, by: :young)
  heap.drop(b)
  change(edit heap, c, 0, each(pixels, disk))

  // This finds B, which is far less than a quarter of what grew old, so the wait doubles.
  expect load(edit heap, pixels, 16_000, "too large") fails CloseFirst {}
  expect grow_until_full(edit heap, a) == 1000 + 2 * 1000
}

test "what's given up may add up to more than an Int can hold" {
  largest: Size = 1 << 56
  var heap = Studio.new()
  pixels = heap.add_kind("pixels", largest)
  for _ in 0..300 {
    a = load(edit heap, pixels, largest, "A")
    grow_old(edit heap, by: :young)
    change(edit heap, a, 0)
  }

  heap.collect(:full)
  expect collections(heap) == (600, 1) and heap.usage(pixels).total == 0
}

test "old resources that never outgrow their first amounts bring on no collection" (seed: u32) {
  var rng = random.new(seed), heap = Studio.new()
  pixels = heap.add_kind("pixel bytes", 10_000, step: 1)
  disk = heap.add_kind("disk bytes", 0)
  var buffers = List.filled_by(8, _ => {
    amount = rng.below(1000)
    (open_old(edit heap, pixels, amount), amount)
  })

  before = heap.stats()
  while not buffers.is_empty() {
    at = rng.below(buffers.size)
    (view, first_amount) = buffers[at]
    match rng.below(30) {
      0 => heap.close(buffers.remove(at).0)
      1..=5 => change(edit heap, view, 0, disk)
      else => change(edit heap, view, rng.below(first_amount + 1), pixels)
    }

    make_room(edit heap, pixels, 0)
    expect heap.stats() == before
  }
}
