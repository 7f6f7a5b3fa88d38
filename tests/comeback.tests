// Drops an old reference, and checks how soon it comes back unasked.
import ballast { Collector, Handle, Kind, Step }

// A resource's item says whether it's a reference.
type Batch {
  heap: Collector<Int, Bool>,
  pixels: Kind,
  // Each file brings on a young collection, unless one has run since the file before.
  files: Kind,
  released_references: Int = 0,
  uncounted_fulls: Int = 0,
}

fn Batch.new(limit: Size, step: Step? = none) -> Batch {
  var heap = Collector<Int, Bool>.new()
  pixels = heap.add_kind("pixels", limit, step)
  files = heap.add_kind("files", 8)
  Batch { heap, pixels, files }
}

fn Batch.open_reference(edit self, amount: Size) -> ignorable Handle {
  reference = @heap.request(@pixels, amount, 0, () => true)
  @heap.collect(:full)
  @heap.collect(:full)
  @uncounted_fulls += 2
  reference
}

fn Batch.fulls(self) -> Int { @heap.stats().full_collections - @uncounted_fulls }

fn Batch.close_queued(edit self) {
  var count = 0
  @heap.close_queued((edit is_reference) => { count += Int(is_reference) })
  @released_references += count
}

// Drops the reference, and says whether it's released within this many rounds.
fn Batch.gets_back<E>(
  edit self,
  reference: Handle,
  rounds: Int,
  round: fn(edit Batch) fails E,
) -> Bool {
  before = @released_references
  @heap.drop(reference)
  for _ in 0..rounds {
    round(edit self)
    if @released_references > before { return true }
  }

  false
}

fn Batch.use_file(edit self) { @heap.drop(@heap.request(@files, 1, 0, () => false)) }

// The scan's buffer lives through two collections, but neither of its views does.
fn crop_scan(edit batch: Batch) {
  scan = batch.heap.request(batch.pixels, 100, 0, () => false)
  batch.use_file()
  crop = batch.heap.share(scan, 0)
  batch.heap.drop(scan)
  batch.use_file()
  batch.heap.drop(crop)
  batch.close_queued()
}

test "a dropped reference comes back while a batch crops its scans" {
  var batch = Batch.new(4000)
  expect batch.gets_back(batch.open_reference(1000), 100, crop_scan)
}

test "a batch that crops its scans beside an open reference takes few full collections" {
  var batch = Batch.new(4000)
  batch.open_reference(1000)
  for _ in 0..20_000 { crop_scan(edit batch) }
  expect batch.fulls() <= 12 and batch.released_references == 0
}
