// Swings old buffers between sizes and kinds, while nothing old dies.
import ballast { Handle, Kind }
import random
import ./helpers { Studio, change, grow_old, load, make_room, preview }

// Leaves out the two that made the buffers old.
fn fulls(heap: Studio) -> Int { heap.stats().full_collections - 2 }

fn change_and_preview(edit heap: Studio, buffer: Handle, amount: Size, kind: Kind) {
  change(edit heap, buffer, amount, kind)
  preview(edit heap, kind)
}

// Returns the heap, the pixels and the buffer, after it has gone to disk and back this often.
fn after_round_trips(count: Int) -> (Studio, Kind, Handle) {
  var heap = Studio.new()
  pixels = heap.add_kind("pixels", 16_000)
  disk = heap.add_kind("disk", 16_000)
  buffer = load(edit heap, pixels, 5000, "buffer")
  grow_old(edit heap)
  for _ in 0..count {
    change_and_preview(edit heap, buffer, 5000, disk)
    change_and_preview(edit heap, buffer, 5000, pixels)
  }

  (heap, pixels, buffer)
}

test "a buffer that goes to disk and back takes fewer and fewer full collections" {
  (rounds, most) = each((1000, 12), (100_000, 20))
  (heap, _, _) = after_round_trips(rounds)
  expect fulls(heap) <= most
}

test "a buffer that's dropped after going to disk and back comes back" {
  var (heap, pixels, buffer) = after_round_trips(1000)
  heap.drop(buffer)
  var requests = 1
  while requests <= 10_000
      and not preview(edit heap, pixels).any(name => name.starts_with("buffer")) {
    requests += 1
  }

  expect requests <= 10_000
}

test "buffers of two kinds that take turns to grow take few full collections" {
  var heap = Studio.new()
  kinds = [heap.add_kind("pixels", 16_000), heap.add_kind("disk", 16_000)]
  buffers = kinds.map(kind => load(edit heap, kind, 100, "buffer"))
  grow_old(edit heap)
  for _ in 0..1000 {
    for at, kind in kinds {
      change_and_preview(edit heap, buffers[at], 5000, kind)
      change_and_preview(edit heap, buffers[at], 100, kind)
    }
  }

  expect fulls(heap) <= 12
}

// Nothing is requested, so only the second row can collect. The tool's own full collections come at
// any point in a swing.
test "old buffers bring on a full collection only by taking a kind to a new height" (seed: u32) {
  var rng = random.new(seed), heap = Studio.new()
  step = 1 + rng.below(500)
  kinds = List.filled_by(1 + rng.below(12), _ => heap.add_kind("units", 1 << 40, step))
  buffers = List.filled_by(1 + rng.below(8), _ => load(edit heap, kinds[0], 0, "buffer"))
  grow_old(edit heap)

  // The most that a full collection has seen of each kind.
  var heights = kinds.map(_ => 0)
  for _ in 0..500 {
    at = rng.below(kinds.size)
    buffer = buffers[rng.below(buffers.size)]
    change(edit heap, buffer, rng.below(2) * rng.below(5000), kinds[at])

    before = fulls(heap)
    make_room(edit heap, kinds[at], 0)
    if fulls(heap) > before { expect heap.usage(kinds[at]).old >= heights[at] + step }
    if rng.below(20) == 0 { heap.collect(:full) }
    if fulls(heap) > before {
      for each, kind in kinds { heights[each] = max(heights[each], heap.usage(kind).old) }
    }
  }
}

test "a round of swings that's repeated takes fewer and fewer full collections" (seed: u32) {
  var rng = random.new(seed), heap = Studio.new()
  step = 20 + rng.below(100)
  kinds = List.filled_by(2 + rng.below(5), _ => heap.add_kind("units", 1 << 40, step))
  buffers = List.filled_by(1 + rng.below(4), _ => load(edit heap, kinds[0], 0, "buffer"))
  grow_old(edit heap)
  round = List.filled_by(2 + rng.below(9), _ => {
    (buffers[rng.below(buffers.size)], rng.below(2) * rng.below(5000), kinds[rng.below(kinds.size)])
  })

  // Once the first rounds have set the heights, twice the run takes each kind about one more.
  var at_halfway = 0
  for count in 1..=400 {
    for (buffer, amount, kind) in round { change_and_preview(edit heap, buffer, amount, kind) }
    if count == 200 { at_halfway = fulls(heap) }
  }

  expect fulls(heap) - at_halfway <= 2 * kinds.size
}
