// A photo restorer's batch script. It cleans a box of scans, keeps a crop of a few of them in an
// album, and writes an undo file for each. Then it enlarges one more scan, and moves that to disk.
// It never frees a buffer or removes a file by hand.
import ballast { CloseFirst, Collector, Handle, Kind, LimitTooLow, NotOpen, Refused }
import io

// The run of a buffer's pixels that a view shows.
data Window { start: Size = 0, size: Size = 0 }

type Outside = pixels(List<u8>) | scratch(Path)
type Studio { heap: Collector<Window, Outside>, pixels: Kind, files: Kind, scan_size: Size }

fn close(edit item: Outside) {
  match item {
    :pixels(_) => {}  // A list is freed when the collector lets go of it.
    :scratch(path) => io.remove(path, durable: false)
  }
}

fn Studio.new(scan_size: Size) -> Studio {
  var heap = Collector<Window, Outside>.new()
  pixels = heap.add_kind("pixel bytes", limit: 10 * scan_size, step: 2 * scan_size)
  files = heap.add_kind("scratch files", limit: 8, step: 4)
  Studio { heap, pixels, files, scan_size }
}

// A scan has one link, for its undo file.
fn Studio.load_scan(edit self, shade: u8) -> Handle {
  size = @scan_size
  @heap.make_room(@pixels, size, close)
  @heap.request(@pixels, size, Window { size }, () => :pixels(List.filled(size, shade)), links: 1)
}

fn Studio.save_undo(edit self, scan: Handle, path: Path) {
  @heap.make_room(@files, 1, close)
  undo = @heap.request(@files, 1, Window {}, () => {
    io.save(path, "the pixels that were changed", durable: false)
    :scratch(path)
  })

  // From here on, the file lasts as long as the scan does.
  @heap.set_link(scan, 0, undo)
  @heap.drop(undo)
}

fn Studio.brighten(edit self, view: Handle) {
  Window { start, size } = copy @heap.value(view)
  if edit @heap.item(view) is some(:pixels(buffer)) {
    for edit pixel in buffer[start..start + size] { pixel = pixel.saturating_add(20) }
  }
}

// Adds white pixels to the end of a buffer. Only those need room, and its crops stay as they are.
fn Studio.add_margin(edit self, view: Handle, margin: Size) {
  weight = @heap.weight(view) else fail NotOpen {}
  @heap.make_room(@pixels, margin, close)
  @heap.change(view, weight.amount + margin, (edit item) => {
    if edit item is :pixels(buffer) { buffer.grow_by(margin, 255) }
  })
}

// Turns a buffer into a scratch file. If it can't be saved, it's still a buffer.
fn Studio.move_to_disk(edit self, view: Handle, path: Path) {
  @heap.make_room(@files, 1, close)
  @heap.change(view, 1, (edit item) => {
    if item is :pixels(buffer) { io.save(path, buffer, durable: false) }
    item = :scratch(path)
  }, kind: @files)
}

// Changes how much memory there is for pixels. Dead buffers may have to be closed first.
fn Studio.spare(edit self, limit: Size) {
  @heap.set_limit(@pixels, limit) catch CloseFirst {} {
    @heap.close_queued(close)
    @heap.set_limit(@pixels, limit)
  }
}

fn Studio.describe(self, view: Handle) -> Text {
  weight = @heap.weight(view) else return "nothing"
  "{weight.amount} {if weight.kind == @pixels { "pixel bytes" } else { "scratch file" }}"
}

fn Studio.report(self, when: Str) {
  buffers = @heap.usage(@pixels).total / @scan_size
  stats = @heap.stats()
  Console.print(
    "{when}: buffers {buffers}, files {@heap.usage(@files).total}, "
      + "collections {stats.young_collections} young and {stats.full_collections} full"
  )
}

fn restore(folder: Path, scan_size: Size) {
  var studio = Studio.new(scan_size)
  album = studio.heap.allocate(Window {}, links: 3)
  for number in 0..24 {
    scan = studio.load_scan(u8(number))
    studio.save_undo(scan, "{folder}/undo-{number}")
    if number % 8 == 0 {
      // The crop keeps the scan's buffer, but not its undo file.
      face = studio.heap.share(scan, Window { start: scan_size / 2, size: scan_size / 8 })
      studio.brighten(face)
      studio.heap.set_link(album, number / 8, face)
      studio.heap.drop(face)
    }

    studio.heap.drop(scan)
    if number % 8 == 7 { studio.report("after scan {number + 1}") }
  }

  // A panorama the size of eight scans won't fit beside the album's three.
  studio.heap.make_room(studio.pixels, 8 * scan_size, close) catch Refused(refused) {
    Console.print("panorama: {refused}")
  }

  studio.heap.drop(album)
  studio.heap.make_room(studio.pixels, 8 * scan_size, close)
  studio.report("without the album, it fits")

  // A change through one view is a change for all of them.
  portrait = studio.load_scan(128)
  eyes = studio.heap.share(portrait, Window { start: scan_size / 4, size: scan_size / 8 })
  studio.add_margin(portrait, scan_size / 10)
  Console.print("with a margin, the portrait's crop has {studio.describe(eyes)}")

  // Another program needs the memory, which can't be spared until the portrait is on disk.
  studio.spare(scan_size / 2) catch LimitTooLow(too_low) { Console.print("{too_low}") }
  studio.move_to_disk(portrait, "{folder}/portrait")
  Console.print("on disk, it has {studio.describe(eyes)}")
  studio.spare(scan_size / 2)
  Console.print("the limit is now {studio.heap.limit(studio.pixels)}")
  studio.report("at the end")

  studio.heap.close_all()
  studio.heap.close_queued(close)
}

fn main() {
  io.with_temp_folder(folder => restore(folder, scan_size: 100_000_000))
}
