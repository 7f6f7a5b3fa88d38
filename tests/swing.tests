// Swings old buffers between sizes and kinds, while nothing old dies.
import ballast { Collector, Handle, Kind }

// A resource's item says whether it's one of the buffers.
type Studio = Collector<Int, Bool>

fn grow_old(edit heap: Studio) {
  heap.collect(:full)
  heap.collect(:full)
}

// Leaves out the two that made the buffers old.
fn fulls(heap: Studio) -> Int { heap.stats().full_collections - 2 }

// Requests a little, drops it, and closes what's queued. Returns whether a buffer was released.
fn preview(edit heap: Studio, kind: Kind) -> ignorable Bool {
  var has_released = false
  heap.drop(heap.request(kind, 10, 0, () => false))
  heap.close_queued((edit is_buffer) => if is_buffer { has_released = true })
  has_released
}

fn change_and_preview(edit heap: Studio, buffer: Handle, amount: Size, kind: Kind) {
  heap.change(buffer, amount, (edit _item) => {}, kind)
  preview(edit heap, kind)
}

// Returns the heap, the pixels and the buffer, after it has gone to disk and back this often.
fn after_round_trips(count: Int) -> (Studio, Kind, Handle) {
  var heap = Studio.new()
  pixels = heap.add_kind("pixels", 16_000)
  disk = heap.add_kind("disk", 16_000)
  buffer = heap.request(pixels, 5000, 0, () => true)
  grow_old(edit heap)
  for _ in 0..count {
    change_and_preview(edit heap, buffer, 5000, disk)
    change_and_preview(edit heap, buffer, 5000, pixels)
  }

  (heap, pixels, buffer)
}

test "a buffer that goes to disk and back takes fewer and fewer full collections" {
  (rounds, most) = each((1000, 12), (100_000, 20))
  (heap, _, _) = after_round_trips(rounds)
  expect fulls(heap) <= most
}

test "a buffer that's dropped after going to disk and back comes back" {
  var (heap, pixels, buffer) = after_round_trips(1000)
  heap.drop(buffer)
  var requests = 1
  while requests <= 10_000 and not preview(edit heap, pixels) { requests += 1 }
  expect requests <= 10_000
}

test "buffers of two kinds that take turns to grow take few full collections" {
  var heap = Studio.new()
  kinds = [heap.add_kind("pixels", 16_000), heap.add_kind("disk", 16_000)]
  buffers = kinds.map(kind => heap.request(kind, 100, 0, () => true))
  grow_old(edit heap)
  for _ in 0..1000 {
    for at, kind in kinds {
      change_and_preview(edit heap, buffers[at], 5000, kind)
      change_and_preview(edit heap, buffers[at], 100, kind)
    }
  }

  expect fulls(heap) <= 12
}
