// Restores scans in a batch, beside an old reference scan. This is a helper, and has no tests.
import ballast { CloseFirst, Handle, Kind, Step }
import ./helpers { Studio, change, drain, grow_old, load, make_room, preview, recrop }

pub const scan_size = 100

pub data Habits {
  makes_room: Bool = true,
  // How many of the latest scans stay on show.
  shown: Int = 1,
  // A scan is opened at one piece, and grown by each of the others.
  pieces: Int = 1,
}

pub data Batch {
  heap: Studio,
  pixels: Kind,
  // Each file brings on a young collection, unless one has run since the file before.
  files: Kind,
  habits: Habits = Habits {},
  on_show: Deque<Handle> = Deque(),
  peak: Int = 0,
  released_references: Int = 0,
  // The full collections that made the references old.
  uncounted_fulls: Int = 0,
}

pub fn Batch.new(
  limit: Size,
  step: Step? = none,
  habits: Habits = Habits {},
  heap_step: Step = 1 << 20,
) -> Batch {
  var heap = Studio.new(heap_step)
  pixels = heap.add_kind("pixels", limit, step)
  files = heap.add_kind("files", 8)
  Batch { heap, pixels, files, habits }
}

// Opens a reference, and makes it old.
pub fn Batch.open_reference(edit self, amount: Size = scan_size) -> ignorable Handle {
  reference = load(edit @heap, @pixels, amount, "reference")
  grow_old(edit @heap)
  @uncounted_fulls += 2
  reference
}

pub fn Batch.fulls(self) -> Int { @heap.stats().full_collections - @uncounted_fulls }

fn Batch.note_released(edit self, names: [Text]) {
  @released_references += names.count(name => name.starts_with("reference"))
}

pub fn Batch.close_queued(edit self) { @note_released(drain(edit @heap)) }

// Makes room if that's the habit, and then asks for it. If it's told to close first, it asks again.
fn Batch.ask<T: Owned, E>(
  edit self,
  amount: Size,
  call: fn(edit Studio) -> T fails CloseFirst | E,
) -> T {
  if @habits.makes_room { @note_released(make_room(edit @heap, @pixels, amount)) }
  answer = call(edit @heap) catch CloseFirst {} {
    @close_queued()
    call(edit @heap)
  }

  @peak = max(@peak, @heap.usage(@pixels).total)
  answer
}

// Restores this many scans, by the batch's habits.
pub fn Batch.restore(edit self, count: Int) {
  pixels = @pixels
  piece: Size = scan_size / @habits.pieces
  for _ in 0..count {
    scan = @ask(piece, (edit heap) => load(edit heap, pixels, piece, "scan"))
    for pieces in 2..=@habits.pieces {
      @ask(piece, (edit heap) => change(edit heap, scan, piece * pieces))
    }

    @close_queued()
    @on_show.push_back(scan)
    if @on_show.size > @habits.shown and @on_show.pop_front() is some(oldest) { @heap.drop(oldest) }
  }
}

// Sets the next of these limits before each scan. If it's told to close first, it sets it again.
pub fn Batch.restore_under(edit self, limits: [Size], count: Int) {
  for n in 0..count {
    limit = limits[n % limits.size]
    @heap.set_limit(@pixels, limit) catch CloseFirst {} {
      @close_queued()
      @heap.set_limit(@pixels, limit)
    }

    @restore(1)
  }
}

pub fn Batch.use_file(edit self) { @heap.drop(load(edit @heap, @files, 1, "file")) }

// Opens a scan, drops it at once, and closes what's queued.
pub fn plain_scan(edit batch: Batch) {
  batch.note_released(preview(edit batch.heap, batch.pixels, scan_size))
}

// Makes room for a scan, opens it and drops it at once.
pub fn quiet_scan(edit batch: Batch) {
  batch.note_released(preview(edit batch.heap, batch.pixels, scan_size, makes_room: true))
}

// The scan's buffer lives through two collections, but neither of its views does.
pub fn crop_scan(edit batch: Batch, amount: Size = scan_size) {
  scan = load(edit batch.heap, batch.pixels, amount, "scan")
  batch.use_file()
  crop = recrop(edit batch.heap, scan)
  batch.use_file()
  batch.heap.drop(crop)
  batch.close_queued()
}

// Returns a batch, and the peak that it mustn't pass beside an open reference and a dropped one.
pub fn each_batch() -> (Batch, Int, Int) {
  (limit, step, habits, open_peak, dropped_peak) = each(
    (4000, 250, Habits {}, 600, 500),
    (4000, 250, Habits { makes_room: false }, 600, 600),
    (16_000, 1000, Habits { shown: 3 }, 1700, 1600),
    (16_000, 1000, Habits { shown: 3, makes_room: false }, 1700, 1600),
    (16_000, 1000, Habits { pieces: 4 }, 1300, 1200),
    (16_000, 1000, Habits { pieces: 4, makes_room: false }, 1500, 1400),
    (1000, 1000, Habits {}, 1000, 1000),
    (1000, 1000, Habits { makes_room: false }, 1000, 1000),
  )

  (Batch.new(limit, step, habits), open_peak, dropped_peak)
}
