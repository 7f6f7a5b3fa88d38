// Checks when random scripts are collected.
import ballast { Handle, Kind }
import random
import ./helpers { Studio, change, drain, fail_to_open, load, make_room, recrop, spoil }

// A script that keeps some buffers open, by one view each, while others come and go.
type Script { heap: Studio, pixels: Kind, kept: List<Handle> = [] }

fn Script.new(step: Int) -> Script {
  var heap = Studio.new()
  pixels = heap.add_kind("pixel bytes", 1000, step)
  Script { heap, pixels }
}

fn Script.load(edit self, amount: Size, is_kept: Bool) {
  // A refusal takes a new full collection only if something has been let go, as it is by a crop. So
  // both ways let something go.
  @heap.drop(@heap.allocate(0))

  make_room(edit @heap, @pixels, amount) catch _ { return }
  scan = load(edit @heap, @pixels, amount, "scan")
  if is_kept { @kept.push(scan) } else { @heap.drop(scan) }
}

fn Script.close(edit self, at: Int) { @heap.close(@kept.remove(at)) }

// One script runs in two ways that need the same resources for the same time.
test "which views keep a buffer open makes no difference to the schedule" (seed: u32) {
  var rng = random.new(seed)
  step = 1 + rng.below(200)
  crop_odds = 1 + rng.below(4)
  var holding = Script.new(step), cropping = Script.new(step)
  for _ in 0..200 {
    for edit view in cropping.kept {
      if rng.below(crop_odds) == 0 { view = recrop(edit cropping.heap, view) }
    }

    if rng.below(30) == 0 and not holding.kept.is_empty() {
      at = rng.below(holding.kept.size)
      holding.close(at)
      cropping.close(at)
    }

    is_kept = rng.below(15) == 0
    amount: Size = rng.below(if is_kept { 900 } else { 60 })
    holding.load(amount, is_kept)
    cropping.load(amount, is_kept)

    expect cropping.heap.stats().full_collections == holding.heap.stats().full_collections
    expect cropping.heap.stats().young_collections == holding.heap.stats().young_collections
    expect cropping.heap.usage(cropping.pixels).total == holding.heap.usage(holding.pixels).total
  }
}

test "a limit that's put back before it's used makes no difference to the schedule" (seed: u32) {
  var rng = random.new(seed)
  step = 1 + rng.below(200)
  var setting = Script.new(step), steady = Script.new(step)
  for _ in 0..200 {
    // A limit below the total would collect, and one below the allowance would move that.
    usage = setting.heap.usage(setting.pixels)
    setting.heap.set_limit(setting.pixels, max(usage.total, usage.allowance) + rng.below(2000))
    setting.heap.set_limit(setting.pixels, 1000)

    if rng.below(15) == 0 and not steady.kept.is_empty() {
      setting.heap.drop(setting.kept.remove(0))
      steady.heap.drop(steady.kept.remove(0))
    }

    is_kept = rng.below(10) == 0
    amount: Size = rng.below(200)
    setting.load(amount, is_kept)
    steady.load(amount, is_kept)
    expect setting.heap.stats() == steady.heap.stats()
    expect setting.heap.usage(setting.pixels) == steady.heap.usage(steady.pixels)
  }
}

// Runs a call that fails even if there's room, and says how.
fn failure_of<E: Shown>(call: fn() fails E) -> Text {
  call() catch e { return "{e}" }
  panic("it has to fail")
}

// Neither call counts anything, since the action and the open fail, so the scripts stay in step.
test "growing or moving in brings on the same collections and answer as the request" (seed: u32) {
  var rng = random.new(seed)
  step = 1 + rng.below(200)
  var changing = Script.new(step), requesting = Script.new(step)
  disk = changing.heap.add_kind("disk bytes", 10)
  _ = requesting.heap.add_kind("disk bytes", 10)
  (kind, counted) = each((changing.pixels, 10), (disk, 0))
  view = load(edit changing.heap, kind, 10, "kept")
  _ = load(edit requesting.heap, kind, 10, "kept")
  for _ in 0..200 {
    is_kept = rng.below(10) == 0
    amount: Size = rng.below(200)
    changing.load(amount, is_kept)
    requesting.load(amount, is_kept)
    if rng.below(15) == 0 and not changing.kept.is_empty() {
      changing.heap.drop(changing.kept.remove(0))
      requesting.heap.drop(requesting.kept.remove(0))
    }

    pixels = changing.pixels
    needed: Size = min(counted, 1) + rng.below(2) * rng.below(600)
    expect failure_of(() => changing.heap.change(view, counted + needed, spoil, pixels))
      == failure_of(() => { _ = requesting.heap.request(pixels, needed, 0, fail_to_open) })

    expect changing.heap.stats() == requesting.heap.stats()
    expect changing.heap.usage(pixels) == requesting.heap.usage(pixels)
  }
}

test "a young resource's shrinking or moving away is paced like closing it by hand" (seed: u32) {
  var rng = random.new(seed)
  step = 1 + rng.below(200)
  var changing = Script.new(step), closing = Script.new(step)
  target = each(changing.pixels, changing.heap.add_kind("disk bytes", 0))

  // What's shrunk to 0 stays open and grows old, so both ways have something old and empty.
  _ = load(edit changing.heap, changing.pixels, 0, "kept")
  _ = load(edit closing.heap, closing.pixels, 0, "kept")
  for _ in 0..200 {
    is_kept = rng.below(2) == 0
    amount: Size = rng.below(200)
    kept_before = changing.kept.size
    changing.load(amount, is_kept)
    closing.load(amount, is_kept)
    if changing.kept.size > kept_before and rng.below(10) > 0 {
      change(edit changing.heap, changing.kept.remove(kept_before), 0, target)
      closing.close(kept_before)
      drain(edit closing.heap)
    }

    expect changing.heap.stats() == closing.heap.stats()
    expect changing.heap.usage(changing.pixels) == closing.heap.usage(closing.pixels)
  }
}
