// Checks when random scripts are collected.
import ballast { Collector, Handle, Kind }
import random

// A script that keeps some buffers open, by one view each, while others come and go.
type Script { heap: Collector<Int, Int>, pixels: Kind, kept: List<Handle> = [] }

fn Script.new(step: Int) -> Script {
  var heap = Collector<Int, Int>.new()
  pixels = heap.add_kind("pixel bytes", 1000, step)
  Script { heap, pixels }
}

fn Script.load(edit self, amount: Size, is_kept: Bool) {
  // A refusal takes a new full collection only if something has been let go, as it is by a crop. So
  // both ways let something go.
  @heap.drop(@heap.allocate(0))

  @heap.make_room(@pixels, amount, (edit _item) => {}) catch _ { return }
  scan = @heap.request(@pixels, amount, 0, () => 0)
  if is_kept { @kept.push(scan) } else { @heap.drop(scan) }
}

fn Script.close(edit self, at: Int) { @heap.close(@kept.remove(at)) }

fn Script.recrop(edit self, at: Int) {
  crop = @heap.share(@kept[at], 0)
  @heap.drop(replace(edit @kept[at], crop))
}

// One script runs in two ways that need the same resources for the same time.
test "which views keep a buffer open makes no difference to the schedule" (seed: u32) {
  var rng = random.new(seed)
  step = 1 + rng.below(200)
  crop_odds = 1 + rng.below(4)
  var holding = Script.new(step), cropping = Script.new(step)
  for _ in 0..200 {
    for at in 0..cropping.kept.size {
      if rng.below(crop_odds) == 0 { cropping.recrop(at) }
    }

    if rng.below(30) == 0 and not holding.kept.is_empty() {
      at = rng.below(holding.kept.size)
      holding.close(at)
      cropping.close(at)
    }

    is_kept = rng.below(15) == 0
    amount: Size = rng.below(if is_kept { 900 } else { 60 })
    holding.load(amount, is_kept)
    cropping.load(amount, is_kept)

    expect cropping.heap.stats().full_collections == holding.heap.stats().full_collections
    expect cropping.heap.stats().young_collections == holding.heap.stats().young_collections
    expect cropping.heap.usage(cropping.pixels).total == holding.heap.usage(holding.pixels).total
  }
}

// Opens a resource and ages it, by full collections that find nothing old to release.
fn open_old(edit heap: Collector<Int, Int>, kind: Kind, amount: Size) -> Handle {
  view = heap.request(kind, amount, 0, () => amount)
  heap.collect(:full)
  heap.collect(:full)
  view
}

// Completes the queued releases, whose items are their amounts, and returns the sum.
fn recover(edit heap: Collector<Int, Int>) -> Int {
  var amount = 0
  heap.close_queued((edit item) => { amount += item })
  amount
}

// The larger unit takes the wait beyond what an Int can hold.
test "only its own fruitless full collections lengthen a kind's wait, and a good one ends that" (
  seed: u32,
) {
  var rng = random.new(seed), heap = Collector<Int, Int>.new()
  unit = each(1, 1 << 51)
  step = unit * (1 + rng.below(4))
  kept: Size = unit * (1 + rng.below(12))
  limit: Size = unit * 32
  kind = heap.add_kind("units", limit, step)
  other = heap.add_kind("other units", 0)
  var journal = open_old(edit heap, kind, kept)

  usual: i128 = 16 * max(step, kept / 2)
  var wait = usual, recovered: i128 = 0
  for _ in 0..1000 {
    fulls = heap.stats().full_collections
    is_due = recovered >= wait
    match rng.below(600) {
      0 => heap.collect(:full)
      1 => expect heap.request(kind, limit, 0, () => 0) fails _
      2 => expect heap.request(other, 1, 0, () => 0) fails _
      3 => {
        heap.drop(journal)
        heap.collect(:full)
        _ = recover(edit heap)
        journal = open_old(edit heap, kind, kept)
        wait = usual
      }
      else => {
        amount: Size = unit * (1 + rng.below(8))
        heap.drop(heap.request(kind, amount, 0, () => amount))
        expect heap.stats().full_collections == fulls + Int(is_due)
        if is_due { wait *= 2 }
      }
    }

    recovered += recover(edit heap)
    if heap.stats().full_collections > fulls { recovered = 0 }
  }
}
