# ballast
This package is a garbage-collected heap of small objects. It's for a scripting tool whose handles own large things outside the heap, such as pixel buffers and scratch files. An ordinary collector would see a nearly empty heap while the machine filled up. This one weighs those resources, collects when they build up, backs off when collecting stops releasing them, and gives you the dead ones to close.

It's proved that nothing you can reach is collected, that no resource is released twice, and that no limit is passed. When it collects is only tested. The last two sections give the details.

## Getting started
Make a tool, and add the package to it.

```sh
stet new restorer tool empty
cd restorer
stet add PATH/TO/THIS/FOLDER photo/ballast
```

Each example below is a whole program. Save it as src/main.stet, and run the commands that follow it.

### Opening and sharing a scan
A *resource* is something outside the heap, and its *item* is the value that stands for it, such as a buffer or a path. Each resource has an amount and a *kind*, and each kind has a limit on its total. A *view* is an object that keeps a resource open. You make room, request a resource, and drop its views when you're done with them. The collector then calls your *closer*, which here is `close`.

```stet
import photo/ballast { Collector }

data Crop { start: Int, size: Int }

fn close(edit buffer: List<u8>) { Console.print("closing {buffer.size} bytes") }

fn main() {
  // Each object has a small plain value, here a Crop. Each resource has an item, here a buffer.
  var heap = Collector<Crop, List<u8>>.new()
  pixels = heap.add_kind("pixel bytes", limit: 150_000_000)
  size = 100_000_000

  heap.make_room(pixels, size, close)
  scan = heap.request(pixels, size, Crop { start: 0, size }, () => List.filled(size, u8(0)))
  face = heap.share(scan, Crop { start: 5000, size: 400 })  // The buffer is still counted once.

  heap.drop(scan)
  heap.make_room(pixels, size, close) catch e { Console.print("{e}") }  // face still needs it.
  heap.drop(face)
  heap.make_room(pixels, size, close)  // Now the buffer is closed.
}
```

```sh
stet run
```

```text
no room for 100000000 more pixel bytes: 100000000 in use, and the limit is 150000000
closing 100000000 bytes
```

### Growing a scan, and moving it to disk
An open resource can grow, shrink or move to another kind, through any of its views. You give the new amount, and an action that edits or replaces the item.

```stet
import io
import photo/ballast { Collector }

type Scan = in_memory(List<u8>) | on_disk

fn close(edit scan: Scan) {
  if scan is :on_disk { io.remove("scan.raw") }
}

fn main() {
  var heap = Collector<Int, Scan>.new()
  pixels = heap.add_kind("pixel bytes", limit: 1500)
  disk = heap.add_kind("disk bytes", limit: 10_000)
  view = heap.request(pixels, 1000, 0, () => :in_memory(List.filled(1000, u8(0))))

  // Growing only needs room for the difference.
  heap.make_room(pixels, 100, close)
  heap.change(view, 1100, (edit scan) => {
    if edit scan is :in_memory(buffer) { buffer.grow_by(100, 0) }
  })

  // Moving needs room for the whole new amount, and gives the pixels back at once. If saving fails,
  // so does the change, and the scan still counts as pixels.
  heap.make_room(disk, 1100, close)
  heap.change(view, 1100, (edit scan) => {
    if scan is :in_memory(buffer) { io.save("scan.raw", buffer) }
    scan = :on_disk
  }, kind: disk)

  Console.print("{heap.usage(pixels).total} in memory, {heap.usage(disk).total} on disk")

  // Close what's left before you exit.
  heap.close_all()
  heap.close_queued(close)
}
```

A new tool may not write any file, so the first command adds `may edit scan.raw` to its package.stet.

```sh
stet needs --fix
stet run
```

```text
0 in memory, 1100 on disk
```

### Lowering a limit
You can raise or lower a kind's limit while you work. A total is never over its limit, so **the limit can't go below what's still in use.**

```stet
import photo/ballast { CloseFirst, Collector }

fn close(edit buffer: List<u8>) { Console.print("closing {buffer.size} bytes") }

fn main() {
  var heap = Collector<Int, List<u8>>.new()
  pixels = heap.add_kind("pixel bytes", limit: 1500)
  heap.drop(heap.request(pixels, 1000, 0, () => List.filled(1000, u8(0))))

  heap.set_limit(pixels, 4000)  // If the total fits, this succeeds and collects nothing.

  // If it doesn't, this collects, and the limit stays as it was until the total has come down.
  heap.set_limit(pixels, 500) catch CloseFirst {} {
    heap.close_queued(close)
    heap.set_limit(pixels, 500)  // This fails with LimitTooLow if you can still reach more.
  }

  Console.print("the limit is {heap.limit(pixels)}")
}
```

```sh
stet run
```

```text
closing 1000 bytes
the limit is 500
```

If your closer can fail, **one file that won't close stops this example, whatever its kind.** `close_queued` closes the pixels and then fails on the file, so the limit stays as it was, though setting it again would succeed. To get past that, catch the failure of `close_queued`, and set the limit again anyway.

### A longer program
demo/main.stet has links, scratch files, a scan that grows and moves to disk, and a limit that comes down. To see it work, run `stet run demo/main.stet` in this package's folder.

## The calls
An object lives while it's held, or while links lead to it from one that is. A new object starts out held once.

| Call | What it does |
|-|-|
| `Collector.new(heap_step)` | Makes an empty heap. The step for the objects' own memory is optional. |
| `add_kind(name, limit, step)` | Adds a kind of resource, in any unit. The step is optional. |
| `set_limit(kind, limit)`, `limit(kind)` | Set a kind's limit, and read it. Setting one below the total fails with `CloseFirst`, or with `LimitTooLow` once there's nothing left to collect or complete. |
| `allocate(value, links)` | Makes an object that owns nothing, with that many empty links. |
| `hold`, `drop`, `has`, `value`, `link`, `set_link`, `link_count` | Work on an object. |
| `request(kind, amount, value, open, links)` | Opens a resource and returns its first view. Fails with `CloseFirst` or `Refused` if it doesn't fit. |
| `make_room(kind, amount, close)` | Collects and closes what's needed for that request, and tries each queued resource once. If the amount still doesn't fit, it fails with your closer's first failure, or else as `request` would. |
| `share(view, value, links)`, `item(view)` | Make another view of a resource, and get at the resource. |
| `change(view, amount, action, kind)` | Calls your action on the item once, after any collection and only if there's room. It then counts the resource at its new amount, and in its new kind if you give one. Fails with `NotOpen`, with your action's failure, or as `request` would. |
| `weight(view)` | Returns the resource's kind and amount, or none if the view has no open one. |
| `close(view)`, `close_all()` | Queue one resource now, for all its views, or every resource. |
| `close_queued(close)` | Tries each queued resource once, in order. Those that your closer fails on stay queued, and it then fails with the first failure. |
| `next_release()`, `complete(release)`, `put_back(release)` | Work through the queue one at a time, if closing is slow. |
| `collect(scope)`, `usage(kind)`, `stats()` | Collect now, and see how things stand. |

There are a few things to watch for.
- Any call that makes an object, makes room, grows or moves a resource, or sets a limit below the total may collect, so hold what you'll use afterward. Using a collected object's handle panics.
- `change` doesn't hold its view, and fails with `NotOpen` if its own collection takes it. If your action fails, the resource counts as before, but the action's edits stay.
- A handle inside a value or an item keeps nothing alive. Use a link.
- Keep values small. An object weighs the same whatever its value, so put anything large in a resource.
- Use a handle, a kind or a release only with the collector that it came from. Nothing checks this.
- Dropping a collector doesn't call your closer. Call `close_all` and `close_queued` first.
- A heap holds up to 2^31 - 1 objects, 2^32 - 1 links and 2^32 - 1 resources, and panics beyond that, as it would without memory.

### Closing resources
A dead resource waits in a queue, and counts against its limit until its release is completed. Releases come out in the order they were queued, but **one collection queues what it finds in no promised order.** So a scratch folder can come before a file that's in it, even if the file links to the folder. If the order matters, close the file by hand first, or call `close_queued` again after it fails on the folder.

A resource is *stuck* from when your closer fails on it, or you put it back, until it's completed. It goes to the back of the queue and still counts, and the collector works as if its room weren't coming.
- `make_room` succeeds if the amount fits, whatever your closer failed on. So a success can leave a stuck resource queued, and it's `close_queued` that reports it.
- Both calls try every stuck resource again, so **`make_room` takes longer with each one.** Making room for 20,000 files that each get stuck calls your closer 200 million times. To give up on a resource, have your closer return normally.
- Nothing is refused while a release of any kind is unfinished. So beside a stuck resource, a request that doesn't fit gets `CloseFirst`, and never `Refused`.

If you close resources in the background, leave out `make_room`. Take from the queue as you go, and when a request fails with `CloseFirst`, complete the releases and ask again. Beside a stuck resource that could go on for ever, so **stop when you get `CloseFirst` and every unfinished release is one that you've already put back.** No collection can find more by then, so treat it as a refusal.

## When it collects
An object or a resource is *young* until it has survived two collections, and then it's *old*. A young collection is quick, since it takes all the old objects for alive. A full collection finds everything that's dead, and takes time in proportion to the whole heap. So a batch runs best if its scans die young.

### Choosing a limit and a step
**Set the limit to the most that you can afford.** It's a ceiling and not a target, and dead resources usually come back long before it's reached. It has to hold all that you keep open at once, with plenty to spare, since every request that doesn't fit may collect.

**The step is how much may build up between young collections.** A smaller step holds less garbage and collects more often. By default it's a sixteenth of the limit, and at least 1. That suits a limit of a few dozen times what you work on at once. Otherwise, give a step of your own:
- Make it well above what you keep on show at once, so that those scans die young. It should be more than a quarter of your largest scan in any case.
- If the limit is very high, choose a step that you don't mind wasting several times over.

To check your choice, watch `stats().full_collections`. A steady batch whose scans die young takes no full collections. Beside an old scan, it takes one more each time that the run doubles in length. If the count climbs steadily, look for your batch below.

### Batches that it serves badly
These batches keep taking full collections.

| The batch | What happens | What to do |
|-|-|-|
| Its scans live through two collections. | They die old, so only full collections recover them. Keeping the last four scans of 100 with a step of 250 takes one about every 15 scans. If each scan links to the next, it's about every 11, and the total peaks at 2,900. | Give it a step, and room under the limit, well above what it keeps. |
| It runs close to its limit, and one `set_limit` fails. | That call's collections can tip it into the sort above for good. A batch that keeps two scans of 100 under a limit that swings down to 550 takes no full collections. After one failure, it takes one every four scans. | Leave more room under its lowest limit, or give it a step well above what it keeps. |
| It passes very large scans from crop to crop, through two collections. | Young collections would recover them. But a buffer of four steps or more, and twice what else is old, is enough old growth for a full one every other round. | Give it a step above a quarter of a scan. |
| It closes its own scans, and runs close to its limit. | A low limit makes the default step small. If another kind's collections make a scan old, that can bring on a full one that finds nothing. With scans of 100 under a limit of 400, every other round takes one. | Give it a step above a quarter of a scan, or raise the limit. |
| It calls `collect(:young)` so often that the collector runs none of its own in between. | The full collection for turnover is then an extra one. It makes the scan on show old, so the next one is good, and the kind never backs off. | Leave the young collections to the collector. |
| It goes through at least 16 MiB of objects, or half a million scans. | The objects' own turnover brings on full collections, which can make the scan on show old too. With one scan on show in a small heap, 1 million scans take 14, and 16 million take 143. | Give `Collector.new` a larger step. |

In these, dead resources wait a long time, unless a request needs their room.

| The batch | What happens | What to do |
|-|-|-|
| It keeps a history in which each scan links to the next. | The total doesn't grow with the run or the limit, but it's often several times what you can reach. At worst it's about 25 times that, or 25 steps if that's more. | Give a kind with a high limit a step of its own, or clear a scan's link as you drop it. |
| It drops an old resource after a long quiet spell. | The resource may wait about as long as the spell, on top of its usual wait. | Close it by hand, or call `collect(:full)`. |
| An old buffer takes back room that it gave up, and then dies. | That isn't old growth, so the buffer waits for turnover. | Close it by hand, or call `collect(:full)`. |
| A kind only goes through empty resources. | Young collections recover no amount of it, so there's no turnover. A dropped old resource waits for the objects' full collection, after about half a million requests. | Count each resource as at least 1, or close the old one by hand. |

### The exact rules
Each kind is paced separately. Its pressure is looked at only when you request it, make room in it, or grow or move a resource into it, and before the new amount counts. Growing is paced as a request for the difference, and moving as a request to the new kind for the whole amount. Shrinking collects nothing, and a resource that you change keeps its age. Closing a resource by hand takes its pressure away.

| Rule | What has happened | Collection |
|-|-|-|
| Young growth | The young amount has grown by its allowance. | Young |
| Old growth | The old amount has grown by half, and by at least a step. | Full |
| Turnover | Young collections have recovered 16 times that growth since the last full one, and something is old, even if it's empty. | Full, in place of the next young one |
| Shortfall | A request doesn't fit. | Young if that could be enough, and then full if needed |

**Good and poor collections.** A young collection is good for a kind if it recovers something, and at least a quarter of the young amount. A full one is judged on that too, and separately on the old amount. There it's good if it releases something old, even if that's empty, and at least a quarter of what has grown old since the last one. Any other collection is poor. A good collection counts for every kind that it helped, but a poor one only makes the kind that asked for it back off.

In this judging, a released resource counts as young if its last views all were, as when a scan is passed from crop to crop. So sharing a buffer can change the schedule, though it doesn't change the buffer's age.

**Young growth.** The allowance starts at the step. A poor young collection doubles it, as far as the limit, and a good one halves it, as far as the step. A good full collection also brings it down to twice what's left of the kind, though never below the step. That's because one dead old scan in a linked history keeps all the later ones open, and so makes every young collection poor.

**Old growth.** This is measured from what the last full collection left. A poor full collection doubles the growth that's needed, up to four times the usual, and a good one halves it again. An old resource that grows or moves in counts as old growth. But taking back what a kind's old resources gave up doesn't, however many full collections have run since. So buffers can swing between any sizes and kinds, and this rule only collects when they take a kind to a new height.

**Turnover.** This finds old resources that die while nothing grows. The wait is measured by the amount that young collections recover, and not in requests or in time.
- The wait is the usual one in the table, plus a *quiet spell*. That's the sum of the waits that have ended in a poor full collection since the last good one. So the wait doubles each time, with no ceiling, and any good full collection takes it straight back.
- Once the wait is up, the full collection takes the place of the next young one, whether that's for this kind, another kind, the objects, a shortfall or a lower limit. So it adds no collection, and makes no scan old that would have died young.
- Your own `collect(:young)` is never replaced. After two of those, the full collection comes at the kind's next request.
- There's no wait after a good full collection that also recovers a quarter of the young amount, if the kind's last young collection was poor. That lets the latest scans of a history die young again.

**Shortfall.** The young collection is tried if the young amount could cover what's missing, and the kind's last young collection wasn't poor. Otherwise, or if it wasn't enough, a full one runs.

**A new limit.** A default step follows the latest limit, and a step that you gave stays. The young allowance moves only as far as it must, to be at least the step and at most the larger of the step and the limit. All else that the kind has learned stays, so you can set the limit before every scan. A limit that the total fits under collects nothing, even if a collection is due. One below the total collects as a request that's short by as much would, but no kind backs off if that finds little. A limit that fails isn't remembered.

**The objects' own memory.** This is paced by the first three rules too, at 32 bytes an object and 4 a link. Its step is 1 MiB by default, and its allowance backs off to 16 steps. Its wait for turnover has no quiet spell, and backs off with old growth, to four times the usual. That full collection comes at once, and doesn't wait for a young one. The two rules above that help a linked history are only for resources.

### How long it takes
These timings are rough. They come from test/scale.stet on one core, and can differ by a factor of two from run to run.
- Making and collecting a short-lived object takes about 20 ns.
- A scan with a crop takes about 100 ns beside a million old objects, if no old scan is open. With one, a batch of 20,000 takes 8 full collections, and about 0.5 s.
- A change that collects nothing takes about 20 ns, with one view or a million.
- A full collection stops the caller for about 70 ns an object, in a randomly linked heap of five million.

## What's proved
`stet prove` checks these rules for every sequence of calls, within the five limits that follow them.

An object is *reachable* if it's held, or a chain of links leads to it from one that is (reach.stet). *No garbage is left* when every object is reachable, and every open resource has a reachable view. An amount *fits* if the kind's total leaves room for it under the limit. That total includes what you've dropped, until it's released.

- **Nothing reachable is collected,** by a young collection or a full one, whichever call brings it on. Its holds and links change only as `hold`, `drop` and `set_link` say. Its resource stays open unless you call `close` or `close_all`, and only you can edit or replace its item.
- **A full collection leaves no garbage.** `collect` runs one if and only if you ask for one.
- **A resource stays open until its last view is collected, or you close it.** The collection that takes the last view queues it. `close` queues just that view's resource, and `close_all` every open one.
- **A resource is released at most once.** It's never in the queue twice, and a released one is never queued again. `close_queued` succeeds if and only if it empties the queue, and whatever it leaves there is stuck.
- **The item in a release is the one that was opened,** with any edits of yours, or the one that your action left or that you put back. The collector has it exactly while the resource is open or queued.
- **Each kind's total is the sum of its unreleased resources, and is never over its limit.** The young, old and releasing amounts in `usage` add up in the same way. A granted request adds its amount. A failed request, a new view or a collection changes no total.
- **A request or a change that fits is never turned away for lack of room.** `make_room` succeeds if and only if the amount fits when it ends.
- **You get `Refused` or `LimitTooLow` only after a full collection,** with no garbage left and every release completed. So each resource that still counts has a reachable view.
- **A stuck resource never puts off a collection that you need.** You get `CloseFirst` only if no garbage is left, or if completing the releases that aren't stuck will be enough. `make_room` passes on your closer's failure only once no garbage is left.
- **A change happens whole or not at all.** If it succeeds, the view reads the kind and amount that you gave. If it fails, no kind, amount or total has changed. Either way, every reachable view has the same resource, still open, and no other resource's kind, amount or item is touched. No other call changes the kind or amount of an unreleased resource.
- **A change fails with `NotOpen` in just two cases.** Either the object had no open resource, and then nothing happens, or the change's own collection took that object. A change that stays in its kind and doesn't grow collects nothing.
- **A kind's limit changes only when you set it.** `set_limit` succeeds if and only if the total is already within the new limit. Then that limit reads back, and nothing has been collected. If it fails, the limit is as it was, and it says `CloseFirst` only while a release is unfinished. Setting the limit that a kind has does nothing.
- **Setting a limit changes no total, and no other kind's limit,** whether or not it succeeds. Every reachable view's resource is still open, with the same item, kind and amount.

The proofs stop in five places.
- **They don't show that your closer, your `open` or your action is called as it should be.** To them, a resource is released when it stops counting. It's only tested that `close_queued` and `make_room` give your closer each queued item and release just those that it succeeds on, and that `make_room` does so before it gives up.
- **They don't show that a dropped resource comes back by itself.** Any full collection queues it, and it's always back before anything is refused. But the schedule that should bring it back sooner is only tested.
- **They're about calls that return or fail.** They don't show that a call ends, or that it never panics.
- **They're for the values, items and closures that the demo and test/scale.stet use,** and not for yours. If a closure of yours fails with `CloseFirst`, `Refused` or `NotOpen`, that's passed on like any other failure, and the rules above don't apply to it.
- **They don't cover what your tool does with a release.** The compiler makes you complete or put back each one exactly once. Using a collected object's handle is caught at run time, by a panic.

## What's only tested
The whole schedule is only tested, and so is the rest of this table. `stet test --scripts` runs it all. The tests share tests/helpers.tests and tests/batch.tests.

| File | What it tests |
|-|-|
| ballast.tests | Views share a resource, and closing one closes it for all. A resource that fails to open isn't counted. |
| tests/room.tests | A request that doesn't fit runs the right collections, and doesn't repeat them. |
| tests/stuck.tests | Each call gets past stuck resources, tries each once, keeps their order and reports the first failure. |
| tests/change.tests | Resources grow, shrink and move. In random scripts, growing or moving collects as the request would, and a young resource's shrinking is like closing it. |
| tests/limit.tests | The step and the allowance follow a limit, one below the total runs the right collections, and `LimitTooLow` names the right figures. In random scripts, a limit that's put back before it's used changes no schedule. |
| tests/pacing.tests | Young and old growth bring on collections, for kinds and for the objects, and a released resource is judged by its last views. In random scripts, cropping buffers that are then closed by hand doesn't change a kind's schedule. |
| tests/backoff.tests | Poor collections come less and less often, apart from the batches above that are served badly. In random scripts, the wait for turnover doubles, resets and ends as it should, and an old scan adds no collection to a batch and raises its peak only by its own size. |
| tests/comeback.tests | A dropped old resource comes back unasked. In random batches it's on time however the scans are shared, a quiet spell adds no more than its own length, and an empty one comes back when one of 1 would. |
| tests/swing.tests | Old buffers that swing between sizes and kinds bring on a full collection only at a new height, or less and less often. |
| tests/history.tests | A linked history stays within a fixed multiple of what it can reach, in random chains and tangles of scans, crops, objects and files. |
| tests/model.tests | Random scripts run beside a plain record, with a slow closer, and opens, actions and closers that fail. `request` calls `open`, and `change` its action, once and only if there's room. A change passes on its action's failure, and a refused one names the room that it needed. `close_queued` and `make_room` hand each queued item to your closer once in a call, and report its first failure. `make_room` says `CloseFirst` only while you hold a release. What doesn't fit collects only if that could help. Resources grow old when they should, objects keep their values, and a collected object's handle never refers to anything again. |
| pacer.tests | Each of the exact rules works on its own, for a kind and for the objects. |
| ledger.tests | The release queue keeps its order, and ids are reused safely. |
| graph.tests | A young collection frees all that it should and no old object, and objects age and weigh what they should, against a plain search. |
| test/scale.stet | Heaps of millions of objects back off and get dropped scans back, and a million views don't slow a change. |
| test/readme.py | The examples on this page run as shown, in a new tool. |
