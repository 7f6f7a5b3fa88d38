// Keeps the end of an undo history, in which each scan links to the next.
import ballast { Handle, Step }
import random
import ./helpers { Studio, drain, grow_old, load, make_room }

data Cost { peak: Int, fulls: Int }

// Adds 20,000 scans of 100 to a history whose first scan is old, and keeps only the latest.
fn run_history(
  limit: Size,
  step: Step?,
  kept: Int,
  makes_room: Bool,
  is_linked: Bool = true,
) -> Cost {
  var heap = Studio.new(), peak = 0
  pixels = heap.add_kind("pixels", limit, step)
  var latest = List.filled(1, load(edit heap, pixels, 100, "scan", links: 1))
  grow_old(edit heap)
  for _ in 0..20_000 {
    if makes_room { make_room(edit heap, pixels, 100) }
    scan = load(edit heap, pixels, 100, "scan", links: 1)
    peak = max(peak, heap.usage(pixels).total)
    drain(edit heap)
    if is_linked { heap.set_link(latest[latest.size - 1], 0, scan) }
    latest.push(scan)
    if latest.size > kept { heap.drop(latest.remove(0)) }
  }

  Cost { peak, fulls: heap.stats().full_collections - 2 }
}

test "a history that keeps its latest scan stays small, and takes few full collections" {
  (limit, step, peak) = each((1_000_000, some(Step(250)), 2000), (16_000, none, 5000))
  cost = run_history(limit, step, kept: 1, makes_room: each(true, false))
  expect cost.peak <= peak and cost.fulls <= 12
}

test "a history that keeps more than a step stays near what it keeps" {
  (kept, peak) = each((4, 3000), (20, 15_000))
  cost = run_history(1_000_000, 250, kept, makes_room: each(true, false))
  expect cost.peak <= peak and cost.fulls <= 4000
}

test "scans that die old cost less if they aren't linked" {
  cost = run_history(1_000_000, 250, kept: 4, makes_room: each(true, false), is_linked: false)
  expect cost.peak <= 1300 and cost.fulls <= 1333
}

// What holds a scan's place in the history.
type Entry = scan | crop | object | file

// Links only lead to later entries, so the script can reach just the scans that it keeps.
test "the total stays in proportion to what can be reached, however scans are linked" (seed: u32) {
  var rng = random.new(seed), heap = Studio.new(), latest = List<Handle>()
  entry = each(Entry.all)
  step = 1 + rng.below(400)
  kept = 1 + rng.below(8)
  reference: Size = rng.below(2) * rng.below(500)
  room_odds = 1 + rng.below(3)
  is_tangled = rng.below(2) == 0
  pixels = heap.add_kind("pixels", 1 << 40, step)
  files = heap.add_kind("files", 1 << 40, step: 1 + rng.below(2000))
  _ = load(edit heap, pixels, reference, "reference")
  for n in 0..1000 {
    amount: Size = 50 + rng.below(51)
    if rng.below(room_odds) == 0 { make_room(edit heap, pixels, amount) }
    scan = load(edit heap, pixels, amount, "scan", links: 3)
    next = match entry {
      :scan => scan
      :crop => heap.share(scan, 0, links: 3)
      :object => heap.allocate(0, links: 3)
      :file => load(edit heap, files, 1, "file", links: 3)
    }

    if entry is :object | :file { heap.set_link(next, 2, scan) }
    if next != scan { heap.drop(scan) }
    if latest.last() is some(last) { heap.set_link(last, 0, next) }
    if is_tangled and rng.choice(latest) is some(earlier) { heap.set_link(earlier, 1, next) }
    latest.push(next)
    if latest.size > kept { heap.drop(latest.remove(0)) }

    // The history starts out old, and the tool collects now and then.
    if n < 2 or rng.below(500) == 0 {
      heap.collect(if rng.below(2) == 0 { :young } else { :full })
    }

    drain(edit heap)

    // At worst, allowances of 1, 2, 4 and 8 parts build up before a full collection, where 3 parts
    // are just short of old growth's ceiling of 4 steps. The rest is for the scans' own sizes.
    expect heap.usage(pixels).total <= 25 * max(reference + (kept + 1) * 100, step)
  }
}
