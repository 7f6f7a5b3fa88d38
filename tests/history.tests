// Keeps the end of an undo history, in which each scan links to the next.
import ballast { Collector, Step }

type Studio = Collector<Int, Int>

data Cost { peak: Int, fulls: Int }

// Adds 20,000 scans of 100 to a history whose first scan is old, and keeps only the latest.
fn run_history(
  limit: Size,
  step: Step?,
  kept: Int,
  makes_room: Bool,
  is_linked: Bool = true,
) -> Cost {
  var heap = Studio.new(), peak = 0
  pixels = heap.add_kind("pixels", limit, step)
  var latest = List.filled(1, heap.request(pixels, 100, 0, () => 0, links: 1))
  heap.collect(:full)
  heap.collect(:full)
  for _ in 0..20_000 {
    if makes_room {
      heap.make_room(pixels, 100, (edit _item) => {})
    }

    scan = heap.request(pixels, 100, 0, () => 0, links: 1)
    peak = max(peak, heap.usage(pixels).total)
    heap.close_queued((edit _item) => {})
    if is_linked { heap.set_link(latest[latest.size - 1], 0, scan) }
    latest.push(scan)
    if latest.size > kept { heap.drop(latest.remove(0)) }
  }

  Cost { peak, fulls: heap.stats().full_collections - 2 }
}

test "a history that keeps its latest scan stays small, and takes few full collections" {
  (limit, step, peak) = each((1_000_000, some(Step(250)), 2000), (16_000, none, 5000))
  cost = run_history(limit, step, kept: 1, makes_room: each(true, false))
  expect cost.peak <= peak and cost.fulls <= 12
}

test "a history that keeps more than a step stays near what it keeps" {
  (kept, peak) = each((4, 3000), (20, 15_000))
  cost = run_history(1_000_000, 250, kept, makes_room: each(true, false))
  expect cost.peak <= peak and cost.fulls <= 4000
}

test "scans that die old cost less if they aren't linked" {
  cost = run_history(1_000_000, 250, kept: 4, makes_room: each(true, false), is_linked: false)
  expect cost.peak <= 1300 and cost.fulls <= 1333
}
