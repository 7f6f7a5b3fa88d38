# ballast
A garbage-collected heap of small objects, for a scripting tool whose handles own large things outside it, such as pixel buffers and scratch files. It weighs those resources, collects when they build up, backs off when collecting stops releasing them, and gives you the dead ones to close.

Add it with `stet add PATH/TO/THIS/FOLDER photo/ballast`, and then:

```stet
import photo/ballast { Collector }

data Crop { start: Int, size: Int }

fn close(edit buffer: List<u8>) { Console.print("closing {buffer.size} bytes") }

fn main() {
  // Each object has a small plain value, here a Crop. Each resource has an item, here a buffer.
  var heap = Collector<Crop, List<u8>>.new()
  pixels = heap.add_kind("pixel bytes", limit: 150_000_000)
  size = 100_000_000

  heap.make_room(pixels, size, close)
  scan = heap.request(pixels, size, Crop { start: 0, size }, () => List.filled(size, u8(0)))
  face = heap.share(scan, Crop { start: 5000, size: 400 })  // The buffer is still counted once.

  heap.drop(scan)
  heap.make_room(pixels, size, close) catch e { Console.print("{e}") }  // face still needs it.
  heap.drop(face)
  heap.make_room(pixels, size, close)  // This prints "closing 100000000 bytes".
}
```

An open resource can grow, shrink or move to another kind, through any of its views. You give the new amount, and an action that edits or replaces the item. Here `face` is still held, and the program imports `io`:

```stet
// Growing only needs room for the difference.
heap.make_room(pixels, 10_000_000, close)
heap.change(face, size + 10_000_000, (edit buffer) => buffer.grow_by(10_000_000, 0))

// Moving needs room for the whole new amount, and gives the pixels back at once.
disk = heap.add_kind("disk bytes", limit: 1_000_000_000)
heap.make_room(disk, 110_000_000, close)
heap.change(face, 110_000_000, (edit buffer) => {
  io.save("scan.raw", buffer)  // If this fails, so does the change, and the scan is still pixels.
  buffer = []
}, kind: disk)
```

You can raise or lower a kind's limit while you work. A total is never over its limit, so **it can't go below what's still in use.** Here the program also imports `CloseFirst`:

```stet
heap.set_limit(pixels, 400_000_000)  // If the total fits, this succeeds and collects nothing.

// If it doesn't, this collects, and the limit stays as it was until the total has come down.
heap.set_limit(pixels, 50_000_000) catch CloseFirst {} {
  heap.close_queued(close)
  heap.set_limit(pixels, 50_000_000)  // This fails with LimitTooLow if you can still reach more.
}

Console.print("{heap.limit(pixels)}")
```

demo/main.stet is a longer program, with links, scratch files, a scan that grows and moves to disk, and a limit that comes down. Build it with `stet build demo/main.stet -o tmp/demo`.

## The calls
An object lives while it's held, or while links lead to it from one that is. A new object starts out held once.

| Call | What it does |
|-|-|
| `add_kind(name, limit, step)` | Adds a kind of resource, in any unit. The step is optional. |
| `set_limit(kind, limit)`, `limit(kind)` | Set a kind's limit, and read it. Setting one below the total fails with `CloseFirst`, or with `LimitTooLow` once there's nothing left to collect or complete. |
| `allocate(value, links)` | Makes an object that owns nothing, with that many empty links. |
| `hold`, `drop`, `has`, `value`, `link`, `set_link`, `link_count` | Work on an object. |
| `request(kind, amount, value, open, links)` | Opens a resource and returns its first view. Fails with `CloseFirst` or `Refused` if it doesn't fit. |
| `make_room(kind, amount, close)` | Collects and closes what's needed for that request, and tries each queued resource once. If the amount still doesn't fit, it fails with your closer's first failure, or else as `request` would. |
| `share(view, value, links)`, `item(view)` | Make another view of a resource, and get at the resource. |
| `change(view, amount, action, kind)` | Calls your action on the item if there's room, and then counts the resource at its new amount, and in its new kind if you give one. Fails with `NotOpen`, with your action's failure, or as `request` would. |
| `weight(view)` | Returns the resource's kind and amount, or none if the view has no open one. |
| `close(view)`, `close_all()` | Queue one resource now, for all its views, or every resource. |
| `close_queued(close)` | Tries each queued resource once, in order. Those that your closer fails on stay queued, and it then fails with the first failure. |
| `next_release()`, `complete(release)`, `put_back(release)` | Work through the queue one at a time, if closing is slow. |
| `collect(scope)`, `usage(kind)`, `stats()` | Collect now, and see how things stand. |

If you close resources in the background, leave out `make_room`. Take from the queue as you go, and when a request fails with `CloseFirst`, complete the releases and ask again. A resource counts against its limit until it's completed.

A resource is *stuck* once your closer has failed on it, or you've put it back. `request` and `make_room` then collect as if its room weren't coming. It's still an unfinished release, so a request that doesn't fit gets `CloseFirst`, and never `Refused`.

- Any call that makes an object, makes room, grows or moves a resource, or sets a limit below the total may collect, so hold what you'll use afterward. Using a collected object's handle panics.
- `change` doesn't hold its view, and fails with `NotOpen` if its own collection takes it. If your action fails, the resource counts as before, but the action's edits stay.
- A handle inside a value or an item keeps nothing alive. Use a link.
- Keep values small. An object weighs the same whatever its value, so put anything large in a resource.
- `make_room` succeeds if the amount fits, whatever your closer failed on. So a success can leave a stuck resource queued, and it's `close_queued` that reports it. Both try it again on every call. To give up on a resource, have your closer return normally.
- Use a handle, a kind or a release only with the collector that it came from. Nothing checks this.
- Dropping a collector doesn't call your closer. Call `close_all` and `close_queued` first.
- A heap holds up to 2^31 - 1 objects, 2^32 - 1 links and 2^32 - 1 resources, and panics beyond that, as it would without memory.

## When it collects
An object or a resource is young until it has survived two collections. Each kind is paced separately, and so is the objects' own memory.

| What has happened | Collection |
|-|-|
| The young amount has grown by its allowance, which starts at the step | Young |
| The old amount has grown by half, and by at least a step | Full |
| Young collections have recovered 16 times that growth since the last full one, and something is old, even if it's empty | Full. For a kind of resource, it replaces the next young one |
| A request doesn't fit, the young amount could cover it, and young collections are paying off | Young, and then full if that wasn't enough |
| A request doesn't fit otherwise | Full |

A collection that recovers less than a quarter of what had built up doubles the wait for the next one like it, and a better one halves it again. The young allowance can grow as far as the limit, and the wait for a full collection to four times its usual length. In judging a collection, **a released resource counts as young if its last views all were,** as when a scan is passed from crop to crop.

For a kind of resource, the third row's wait is its own and has no ceiling. It's the usual one in the table, **plus all the waits that have ended in a poor full collection** since the last that was good for the kind. So it doubles each time while what's old stays as it is, and any good full collection takes it straight back. After a long quiet spell, a dead old resource of any size may wait about as long again on top of its usual wait, unless a request needs its room. Close it by hand, or call `collect(:full)`, if it has to go sooner.

Once that wait is up, **the full collection takes the place of the next young one,** whether that's for this kind, another kind or the objects, and even at the limit. So it adds no collection, and makes no scan old that would have died young. Only your own `collect(:young)` is never replaced, and after two of those, the full one comes at the kind's next request.

A young collection takes old objects for alive, so in an undo history, one dead old scan can keep all the later ones open. So **a good full collection brings the kind's young allowance down to twice what's left of the kind,** if it was higher, though never below the step. If it also recovers a quarter of the young amount, when the kind's last young collection was poor, the third row's wait is up at once. That lets the latest scans die young again.

A steady batch beside an old scan takes one more full collection each time that the run doubles in length. Four sorts still don't back off:
- **One whose scans live through two collections.** They die old, so its full collections are needed, and are good. Keeping the last four scans of 100 with a step of 250 does that, and takes a full collection about every 15 scans. If each scan links to the next, it's about every 11, and the total peaks at 2,900. Give it a step, and room under the limit, well above what it keeps.
- **One that passes very large scans from crop to crop, through two collections.** Young collections would recover them, but a buffer of four steps or more, and twice what else is old, brings on the second row by itself. Give it a step above a quarter of a scan.
- **One that calls `collect(:young)` so often that the collector runs none of its own in between.** The full collection is then an extra one, which makes the scan on show old, so the next is good. Leave the young collections to the collector.
- **One that goes through enough objects to bring on their own third row,** which has a ceiling and doesn't wait for a young collection. By default that takes at least 16 MiB of them, or half a million scans. It can make the scan on show old too, and the kind's wait then starts again. With one scan on show in a small heap, 1 million scans take 14 full collections, and 16 million take 143.

Growing a resource is paced as a request for the difference, and moving it as a request to the new kind for the whole amount. Shrinking collects nothing. A resource keeps its age, so an old one's growth counts in the second row. But **taking back what a kind's old resources gave up isn't growth,** however many full collections have run since. So buffers can swing between any sizes and kinds, and that row only collects when they take a kind to a new height.

In three cases, dead resources still wait a long time, unless a request needs their room:
- **In a linked history,** the total doesn't grow with the run or the limit, but it's often several times what you can reach. At worst it's about 25 times that, or 25 steps if that's more. So give a kind with a high limit a step of its own, or clear a scan's link as you drop it.
- **An old buffer that takes back its room and then dies** isn't growth, so it waits for the third row.
- **If a kind only goes through empty resources,** young collections recover no amount of it. A dropped old one then waits for some other full collection, which the objects bring on after about half a million requests.

Pacing follows the limit. A default step is a sixteenth of the latest limit, and at least 1, and a step that you gave stays. The young allowance moves only as far as it must, to be at least the step and at most the larger of the step and the limit. All else that the kind has learned stays, so you can set the limit before every scan. Setting it isn't pressure, so a limit that the total fits under collects nothing, even if a collection is due. One below the total collects by the last two rows, and the kind doesn't back off if that finds little. Its young collection can still be replaced by a full one whose wait is up.

On one core, test/scale.stet takes about 20 ns to make and collect a short-lived object, and 160 ns for a scan with a crop beside a million old objects. A change that collects nothing takes about 20 ns, with one view or a million. A full collection stops the caller for about 70 ns an object, in a randomly linked heap of five million. The figure for a scan is with no old scan open. With one, a batch of 20,000 takes 8 full collections, and about 0.5 s beside a million objects.

## What's proved
An object is *reachable* if it's held, or a chain of links leads to it from one that is (reach.stet). *No garbage is left* when every object is reachable, and every open resource has a reachable view. An amount *fits* if the kind's total leaves room for it under the limit. That total includes what you've dropped, until it's released.

- **Nothing reachable is collected,** by a young collection or a full one, whichever call brings it on. Its holds and links change only as `hold`, `drop` and `set_link` say. Its resource stays open unless you call `close` or `close_all`, and only you can edit or replace its item.
- **A full collection leaves no garbage.** `collect` runs one if and only if you ask for one.
- **A resource stays open until its last view is collected, or you close it.** The collection that takes the last view queues it. `close` queues just that view's resource, and `close_all` every open one.
- **A resource is released at most once.** It's never in the queue twice, and a released one is never queued again. `close_queued` succeeds if and only if it empties the queue, and whatever it leaves there is stuck.
- **The item in a release is the one that was opened,** with any edits of yours, or the one that your action left or that you put back. The collector has it exactly while the resource is open or queued.
- **Each kind's total is the sum of its unreleased resources, and is never over its limit.** The young, old and releasing amounts in `usage` add up in the same way. A granted request adds its amount. A failed request, a new view or a collection changes no total.
- **A request or a change that fits is never turned away for lack of room.** `make_room` succeeds if and only if the amount fits when it ends.
- **You get `Refused` or `LimitTooLow` only after a full collection,** with no garbage left and every release completed. So each resource that still counts has a reachable view.
- **A stuck resource never puts off a collection that you need.** You get `CloseFirst` only if no garbage is left, or if completing the releases that aren't stuck will be enough. `make_room` passes on your closer's failure only once no garbage is left.
- **A change happens whole or not at all.** If it succeeds, the view reads the kind and amount that you gave. If it fails, no kind, amount or total has changed. Either way, every reachable view has the same resource, still open, and no other resource's kind, amount or item is touched. No other call changes the kind or amount of an unreleased resource.
- **A change fails with `NotOpen` in just two cases.** Either the object had no open resource, and then nothing happens, or the change's own collection took that object. A change that stays in its kind and doesn't grow collects nothing.
- **A kind's limit changes only when you set it.** `set_limit` succeeds if and only if the total is already within the new limit. Then that limit reads back, and nothing has been collected. If it fails, the limit is as it was, and it says `CloseFirst` only while a release is unfinished. Setting the limit that a kind has does nothing.
- **Setting a limit changes no total, and no other kind's limit,** whether or not it succeeds. Every reachable view's resource is still open, with the same item, kind and amount.

The proofs stop in five places.
- **They don't show that your closer, your `open` or your action is called as it should be.** To them, a resource is released when it stops counting. It's only tested that `close_queued` and `make_room` give your closer each queued item and release just those that it succeeds on, and that `make_room` does so before it gives up.
- **They don't show that a dropped resource comes back by itself.** Any full collection queues it, and it's always back before anything is refused. But the schedule that should bring it back sooner is only tested.
- **They're about calls that return or fail.** They don't show that a call ends, or that it never panics.
- **They're for the values, items and closures that the demo and test/scale.stet use,** and not for yours. If a closure of yours fails with `CloseFirst`, `Refused` or `NotOpen`, that's passed on like any other failure, and the rules above don't apply to it.
- **They don't cover what your tool does with a release.** The compiler makes you complete or put back each one exactly once. Using a collected object's handle is caught at run time, by a panic.

## What's only tested
- That a young collection frees all that it should and no old object, when an object grows old, and what objects weigh, against a plain search (graph.tests).
- That a collected object's handle never refers to anything again, and that an object keeps its value (graph.tests, tests/model.tests).
- That `request` calls `open`, and `change` its action, once and only if there's room, that a change passes on its action's failure, that a refused one names the room that it needed, that `close_queued` and `make_room` hand each queued item to your closer once in a call, stuck or not, and report its first failure, that `make_room` says `CloseFirst` only while you hold a release, that a request or a change which doesn't fit collects only if that could help, and which resources count as old, changed or not. Random scripts check these, with a slow closer, and opens, actions and closers that fail (tests/model.tests).
- The order of the release queue, when to collect, which collection to choose, and backing off (ledger.tests, pacer.tests, ballast.tests), and, by random scripts, that sharing a buffer changes none of that, and that the third row's wait doubles, resets and ends as it should (tests/pacing.tests).
- That a batch beside an old scan backs off, and that a dropped one comes back (tests/batch.tests, test/scale.stet). Random batches check that the old scan adds no collection, and raises the peak only by its own size.
- That a linked history stays within a fixed multiple of what it can reach, by random chains and tangles of scans, crops, objects and files (tests/history.tests).
- That old buffers which swing among many kinds bring on a full collection only at a new height, or less and less often (tests/swing.tests).
- How soon a dropped old resource comes back. Random batches check that it's on time however the scans are shared, that a quiet spell adds no more than its own length, and that an empty one comes back when one of 1 would (tests/comeback.tests, test/scale.stet).
- How changes are paced (tests/change.tests). Random scripts check that growing or moving collects as the request would, that a young resource's shrinking is like closing it, and that old ones which swing bring on nothing (tests/pacing.tests). test/scale.stet checks that a million views don't slow a change.
- How pacing follows a limit, what `LimitTooLow` names, and which collections a limit below the total runs (tests/limit.tests, tests/batch.tests, tests/model.tests). Random scripts check that a limit which is put back before it's used changes no schedule (tests/pacing.tests).
