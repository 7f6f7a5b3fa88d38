// Resources that won't close, and how each call gets past them.
import ballast { CloseFirst, Kind, NotOpen, Refused, Stats, Usage }
import ./helpers { DiskError, Studio, change, collections, drain, grow_old, load, make_room }

test "a resource that fails to close still counts, and is offered again" {
  var heap = Studio.new()
  files = heap.add_kind("scratch files", 2)
  _ = load(edit heap, files, 1, "busy")
  _ = load(edit heap, files, 1, "idle")
  heap.close_all()
  expect heap.close_queued((edit name) => if name == "busy" {
    fail DiskError {}
  }) fails DiskError {}

  expect heap.usage(files).total == 1 and drain(edit heap) == ["busy"]
}

data Locked { name: Text }

// Removes any file that isn't stuck, and lists every attempt.
type Remover { stuck: List<Text>, tried: List<Text> = [] }

fn Remover.remove(edit self, name: Str) {
  @tried.push(name)
  if @stuck.has(name) { fail Locked { name } }
}

test "close_queued gets past stuck files, and then fails with the first one's failure" {
  var heap = Studio.new(), remover = Remover { stuck: ["A", "C"] }
  files = heap.add_kind("scratch files", 100)
  for name in ["A", "B", "C", "D"] { _ = load(edit heap, files, 1, name) }
  heap.close_all()
  expect heap.close_queued((edit name) => remover.remove(name)) fails Locked { name: "A" }
  expect remover.tried == ["A", "B", "C", "D"] and heap.usage(files).total == 2
  expect drain(edit heap) == ["A", "C"]
}

test "the first failure is kept whichever of the closer's types it has" {
  var heap = Studio.new()
  files = heap.add_kind("scratch files", 2)
  names = each(["locked", "broken"], ["broken", "locked"])
  for name in names { heap.close(load(edit heap, files, 1, name)) }
  reported = {
    heap.make_room(files, 1, (edit name) => {
      if name == "locked" { fail Locked { name } }
      fail DiskError {}
    })

    "nothing"
  } catch e {
    match e {
      Locked(_) => "locked"
      DiskError(_) => "broken"
      CloseFirst(_) | Refused(_) => "no room"
    }
  }

  expect reported == names[0]
}

// Takes the next release, fails to close it, and returns its name.
fn put_back_next(edit heap: Studio) -> Text {
  release = heap.next_release() else panic("the queue is empty")
  name = copy release.item
  heap.put_back(release)
  name
}

test "a request doesn't count on a file that was put back" {
  var heap = Studio.new()
  files = heap.add_kind("scratch files", 2, step: 2)
  a = load(edit heap, files, 1, "A")
  heap.drop(load(edit heap, files, 1, "B"))
  heap.close(a)
  expect put_back_next(edit heap) == "A"
  expect load(edit heap, files, 1, "C") fails CloseFirst {}
  expect heap.stats() is Stats { young_collections: 1, full_collections: 0, .. }

  expect put_back_next(edit heap) == "A"
  expect heap.complete(heap.next_release() else panic("B is dead")) == "B"
  expect load(edit heap, files, 1, "C") succeeds
  expect heap.usage(files).total == 2 and drain(edit heap) == ["A"]
}

test "a stuck file isn't counted on while it's tried again, or in choosing the collection" {
  var heap = Studio.new()
  files = heap.add_kind("scratch files", 3, step: 3)
  heap.close(load(edit heap, files, 2, "stuck"))
  heap.drop(load(edit heap, files, 1, "young"))
  _ = put_back_next(edit heap)
  retry = heap.next_release() else panic("it was put back")

  // The young file alone couldn't cover this.
  make_room(edit heap, files, 3) catch _ {}
  expect heap.complete(retry) == "stuck"
  expect heap.stats() is Stats { young_collections: 0, full_collections: 1, .. }
}

fn Remover.make_room(edit self, edit heap: Studio, kind: Kind, amount: Size) {
  heap.make_room(kind, amount, (edit name) => @remove(name))
}

test "a stuck file doesn't keep make_room from succeeding for pixels" {
  var heap = Studio.new(), remover = Remover { stuck: ["A"] }
  pixels = heap.add_kind("pixel bytes", 16_000)
  files = heap.add_kind("scratch files", 100)
  heap.close(load(edit heap, files, 1, "A"))
  for calls in 1..=10 {
    expect remover.make_room(edit heap, pixels, 100) succeeds
    expect remover.tried == List<Text>.filled(calls, "A")
  }

  expect heap.usage(files) is Usage { total: 1, releasing: 1, .. }
  expect heap.close_queued((edit name) => remover.remove(name)) fails Locked { name: "A" }
  remover.stuck.clear()
  expect heap.close_queued((edit name) => remover.remove(name)) succeeds
  expect heap.usage(files).total == 0
}

test "make_room gets past a stuck file to one that a young collection finds" {
  var heap = Studio.new(), remover = Remover { stuck: ["A"] }
  files = heap.add_kind("scratch files", 2, step: 2)
  a = load(edit heap, files, 1, "A")
  heap.drop(load(edit heap, files, 1, "B"))
  heap.close(a)
  expect remover.make_room(edit heap, files, 1) succeeds
  expect remover.tried == ["A", "B"] and heap.usage(files).total == 1
  expect heap.stats() is Stats { young_collections: 1, full_collections: 0, .. }
}

test "make_room fails with a stuck file's failure once a full collection has found no other room" {
  var heap = Studio.new(), remover = Remover { stuck: ["A"] }
  files = heap.add_kind("scratch files", 2, step: 2)
  a = load(edit heap, files, 1, "A")
  _ = load(edit heap, files, 1, "B")
  heap.close(a)
  expect remover.make_room(edit heap, files, 1) fails Locked { name: "A" }
  expect remover.tried == ["A"] and heap.stats().full_collections == 1

  stats = heap.stats()
  expect remover.make_room(edit heap, files, 1) fails Locked { name: "A" }
  expect remover.tried == ["A", "A"] and heap.stats() == stats
  expect load(edit heap, files, 1, "C") fails CloseFirst {}

  remover.stuck.clear()
  expect remover.make_room(edit heap, files, 1) succeeds
  expect heap.usage(files).total == 1
}

test "make_room goes on to a full collection if what a young one found is stuck" {
  var heap = Studio.new(), remover = Remover { stuck: ["B"] }
  files = heap.add_kind("scratch files", 2, step: 2)
  a = load(edit heap, files, 1, "A")
  grow_old(edit heap)
  heap.drop(load(edit heap, files, 1, "B"))
  heap.drop(a)
  expect remover.make_room(edit heap, files, 1) succeeds
  expect remover.tried == ["B", "A"] and heap.usage(files).total == 1
  expect heap.stats() is Stats { young_collections: 1, full_collections: 3, .. }
}

test "files that fail in one make_room stay in order, and it runs only one young collection" {
  var heap = Studio.new(), remover = Remover { stuck: ["A", "B", "C"] }
  files = heap.add_kind("scratch files", 4, step: 4)
  c = load(edit heap, files, 1, "C")
  grow_old(edit heap)
  heap.close(load(edit heap, files, 1, "A"))
  heap.drop(load(edit heap, files, 1, "B"))
  heap.drop(c)
  _ = load(edit heap, files, 1, "kept")
  expect remover.make_room(edit heap, files, 1) fails Locked { name: "A" }
  expect remover.tried == ["A", "B", "C"] and drain(edit heap) == ["A", "B", "C"]
  expect heap.stats() is Stats { young_collections: 1, full_collections: 3, .. }
}

test "after a failure, make_room collects although a release that's out would cover the amount" {
  var heap = Studio.new(), remover = Remover { stuck: ["A"] }
  files = heap.add_kind("scratch files", 3, step: 3)
  heap.close(load(edit heap, files, 1, "slow"))
  heap.close(load(edit heap, files, 1, "A"))
  heap.drop(load(edit heap, files, 1, "B"))
  slow = heap.next_release() else panic("it was closed")
  remover.make_room(edit heap, files, 1) catch _ {}
  expect heap.complete(slow) == "slow" and remover.tried == ["A", "B"]
}

test "make_room counts on a release that's out until a failure, and then looks for all the room" {
  (is_stuck, expected) = each((false, (0, 0)), (true, (0, 1)))
  var heap = Studio.new(), remover = Remover { stuck: if is_stuck { ["A"] } else { [] } }
  files = heap.add_kind("scratch files", 3, step: 3)
  heap.close(load(edit heap, files, 1, "slow"))
  heap.close(load(edit heap, files, 1, "A"))
  heap.drop(load(edit heap, files, 1, "B"))
  slow = heap.next_release() else panic("it was closed")

  // B would be enough with the slow one, but not without it.
  remover.make_room(edit heap, files, 2) catch _ {}
  expect heap.complete(slow) == "slow" and collections(heap) == expected
}

test "a stuck resource can't be changed, and doesn't keep another from growing" {
  var heap = Studio.new()
  pixels = heap.add_kind("pixels", 1000, step: 1000)
  a = load(edit heap, pixels, 300, "A")
  heap.drop(load(edit heap, pixels, 300, "B"))
  c = load(edit heap, pixels, 400, "C")
  heap.close(c)
  heap.put_back(heap.next_release() else panic("C was closed"))
  expect change(edit heap, c, 0) fails NotOpen {}
  expect change(edit heap, a, 600) fails CloseFirst {}
  expect collections(heap) == (1, 0)

  expect heap.make_room(pixels, 300, (edit name) => if name == "C" { fail DiskError {} }) succeeds
  change(edit heap, a, 600)
  expect heap.usage(pixels) is Usage { total: 1000, releasing: 400, .. }
}

test "a lower limit doesn't count on a stuck file" {
  var heap = Studio.new()
  files = heap.add_kind("files", 8, step: 8)
  heap.close(load(edit heap, files, 1, "stuck"))
  heap.put_back(heap.next_release() else panic("it was closed"))
  heap.drop(load(edit heap, files, 1, "dropped"))
  expect heap.set_limit(files, 1) fails CloseFirst {}
  expect heap.usage(files).releasing == 2
}

// Returns a heap, its pixels and its files, and a remover that has failed once on the only file.
fn with_stuck_file() -> (Studio, Kind, Kind, Remover) {
  var heap = Studio.new(), remover = Remover { stuck: ["A"] }
  pixels = heap.add_kind("pixels", 4000)
  files = heap.add_kind("files", 8)
  heap.close(load(edit heap, files, 1, "A"))
  expect heap.close_queued((edit name) => remover.remove(name)) fails Locked { name: "A" }
  (heap, pixels, files, remover)
}

test "a lower limit can be set again after close_queued has failed on another kind's file" {
  var (heap, pixels, files, remover) = with_stuck_file()
  heap.drop(load(edit heap, pixels, 1000, "scan"))
  expect heap.set_limit(pixels, 500) fails CloseFirst {}
  expect heap.close_queued((edit name) => remover.remove(name)) fails Locked { name: "A" }
  expect heap.usage(pixels).total == 0 and heap.limit(pixels) == 4000

  heap.set_limit(pixels, 500)
  expect heap.limit(pixels) == 500 and heap.usage(files).total == 1
}

test "beside a stuck file, a request gets CloseFirst every time, and collects only the first" {
  var (heap, pixels, _, remover) = with_stuck_file()
  _ = load(edit heap, pixels, 4000, "scan")
  for _ in 0..1000 {
    expect load(edit heap, pixels, 100, "more") fails CloseFirst {}
    expect heap.close_queued((edit name) => remover.remove(name)) fails Locked { name: "A" }
  }

  expect collections(heap) == (1, 1) and drain(edit heap) == ["A"]
  expect load(edit heap, pixels, 100, "more") fails Refused { .. }
  expect collections(heap) == (1, 1)
}
