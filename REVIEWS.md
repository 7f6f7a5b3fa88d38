# Reviews

## 2027-01-07, at 48b3557
I called the package from programs and tests that aren't committed, and found two bugs. Both leave a dropped resource open far too long. I found no wrong total, double release, panic or early refusal.

I tried README.md's examples and the demo; items that are optional, unique, NaN or open files; closures that fail with the package's own failures; amounts and steps of 0 or 1 and of 2^56; and losing or reusing a release, which doesn't compile. I also ran 12,000 random steady batches, with two kinds, crops, links, growing scans and swinging limits. Each ran alone and with a dropped reference, and those that took no full collections alone also ran beside an open one and after a stray collection.

### Bugs
**1. A dropped old scan doesn't come back while a batch crops its scans.**

```stet
var heap = Collector<Int, Int>.new()
pixels = heap.add_kind("pixels", 4000)
files = heap.add_kind("files", 8)
reference = heap.request(pixels, 1000, 0, () => 1000)
heap.collect(:full)
heap.collect(:full)
heap.drop(reference)
for n in 1..=200_000 {
  scan = heap.request(pixels, 100, 0, () => 100)
  heap.drop(heap.request(files, 1, 0, () => 0))
  crop = heap.share(scan, 0)
  heap.drop(scan)
  heap.drop(heap.request(files, 1, 0, () => 0))
  heap.drop(crop)
  heap.close_queued((edit item) => { if item == 1000 { Console.print("back at {n}") } })
}
```

- **Right answer:** the reference comes back after about 80 scans. Young collections recover every scan here, and the third row of README.md's table calls for a full one once they've recovered 16 × 500 = 8,000. Rule 9 of NOTES.md promises it too, and README.md says that sharing a buffer doesn't change when to collect.
- **What it did:** the reference came back at scan 131,073, after young collections had recovered 13,107,200. Beside a million held objects, it came back at scan 8,000,009. With `Collector.new(1 << 40)`, it was still open after 20 million. If the scan itself is kept in place of the crop, the reference comes back at scan 7.

**2. A dropped old resource whose amount is 0 doesn't come back.** An empty scratch file that's counted in bytes is one.

- **Input:** add a kind with a limit of 4,000. Request 0 of it, run two full collections, and drop it. Then, again and again, request 100, drop that, and close what's queued.
- **Right answer:** it comes back after about 45 requests, as a resource of 1 does (46). It's open and old, and young collections go on recovering its kind, so rule 9 and the third row both apply. NOTES.md says that a resource stays open at 0.
- **What it did:** it came back at request 524,290. Beside a million held objects, and making room before each request, it took 32 million.

### For the owner to decide
README.md or NOTES.md allows each of these, but they could hurt. The times are beside a million held objects.

1. **Should a limit below what's in use be accepted?** This is the open question in NOTES.md, and the ticket asked for any amount at any time. With 1,000 held under a limit of 4,000, setting 900 fails, and requests go on being granted under 4,000. A tool that tries again before every scan pays a full collection each time: 1,000 scans took 8.8 s, against 23 ms for a limit of 1,500.
2. **Should one failed `set_limit` slow the rest of a batch?** Add a kind with a limit of 4,000. Before each scan, set the limit to 550 and 4,000 in turn, closing first if told to. Make room for 100, request it, and keep the last two scans. 20,000 scans take no full collection, and 2 ms. Now try a limit of 100 just once, after 100 scans, and close what's queued. The batch takes 4,975 full collections, and 59 s. From then on its scans live through two collections, which is README.md's first sort that doesn't back off. With two kinds, one `collect(:full)` at an idle moment tipped some batches the same way.
3. **Should full collections back off further for a tool that closes its own scans?** The limits are 400 for pixels and 8 for files. Open a scan of 100, open and drop two files, grow the scan to 110, and close it by hand, making room before each request. 1,000 rounds take 500 full collections and 4.7 s, though no scan is ever left to collect. With a limit of 4,000 they take none. The second row's ceiling allows this, but README.md says that the full collections of such a batch "are needed, and are good".
4. **Should README.md's example of lowering a limit get past a stuck file?** It and the demo call `close_queued` and then try again. With one stuck file and 1,000 of dropped pixels, `close_queued` closes the pixels and then fails, so the limit stays at 4,000 with nothing in use. `make_room` succeeds in the like case, and `set_limit` has no such call.

## 2027-01-07, at 8b66d79
A second look at the same code, from a project that isn't committed and that added the package with `stet add`. I found three more bugs, all in when it collects. I found no wrong total, double release, panic or early refusal.

These worked: three tasks opening scans while three close them slowly and put some back; collectors inside another collector; `stet release` of that program; 10,000 kinds; and an album of five million links. So did 4,000 random batches with mixed sizes, shrinking, moving, late closing and a stuck resource, each run alone and beside an open and a dropped reference. test/scale.stet takes the same collections as before `set_limit` came, in the same time as far as noise lets me tell.

### Bugs
**1. A buffer that swings between two kinds brings on a full collection at every move, without end.**

```stet
var heap = Collector<Int, Int>.new()
pixels = heap.add_kind("pixels", 16_000)
disk = heap.add_kind("disk", 16_000)
buffer = heap.request(pixels, 5000, 0, () => 0)
heap.collect(:full)
heap.collect(:full)
for _ in 0..1000 {
  for kind in [disk, pixels] {
    heap.change(buffer, 5000, (edit _item) => {}, kind)
    heap.drop(heap.request(kind, 10, 0, () => 0))
    heap.close_queued((edit _item) => {})
  }
}
```

- **Right answer:** a handful of full collections at most. Nothing old dies, and every request fits. SPEC.md says that it backs off when collecting stops releasing things, and README.md that "a buffer can swing between two sizes without bringing one on each time". Leave out the request for 10 of disk, and it takes none.
- **What it did:** 2,000 full collections, and 200,000 in 100,000 rounds. Beside a million held objects, the 1,000 rounds took 10 s, against 0.3 ms without that request.
- **It needs no move.** Give each kind an old buffer, and let them take turns to grow from 100 to 5,000 and shrink back, with a request for 10 of that kind after each change. That takes 2,000 too. With both buffers in one kind, it takes none.

**2. When each scan links to the next, as in an undo history, making room lets dead scans pile up as far as the limit.**

```stet
var heap = Collector<Int, Int>.new()
pixels = heap.add_kind("pixels", 1_000_000, step: 250)
var last = heap.request(pixels, 100, 0, () => 0, links: 1)
heap.collect(:full)
heap.collect(:full)
for _ in 0..20_000 {
  heap.make_room(pixels, 100, (edit _item) => {})
  next = heap.request(pixels, 100, 0, () => 0, links: 1)
  heap.close_queued((edit _item) => {})
  heap.set_link(last, 0, next)
  heap.drop(last)
  last = next
}
```

- **Right answer:** a total that stays within a few steps, since no more than two scans are ever reachable. It peaks at 1,000 without the `make_room`, at 500 without the link, and at 400 without the two collections at the start. README.md lets the young allowance grow as far as the limit, but SPEC.md asks for backing off "when collecting stops releasing them", and here every full collection releases all but the latest scan.
- **What it did:** the total reached 768,100, or 7,681 open scans. Each full collection came twice as late as the last, at totals of 900, 1,600, 3,100 and so on. With a limit of 16,000 and a step of 1,000, which is the default, it filled the limit. It never went over one.

**3. After a quiet spell, a large dropped scan waits many times as long as the spell.**

- **Input:** add a kind with a limit of 100,000 and a step of 250. Open a reference of 100, keep it, and run two full collections. Then, 20,000 times, make room for 100, request it and drop it. Open a scan of 8,000, run two full collections, drop it, and go on with the batch.
- **Right answer:** it comes back within about 20,000 more scans. README.md says that it "may wait about as long again", and that's the wait that the owner accepted in the ticket at f428b88. A scan of 100 takes 10,246. The table's third row does give the longer wait, so the two disagree.
- **What it did:** it came back after 165,892 scans, and one of 50,000 after 524,291. With no quiet spell, they take 652 and 4,012.

### For the owner to decide
README.md or NOTES.md allows each of these, but they could hurt.

1. **Should a resource be queued before one that it links to?** Open a scratch folder, and then a file in it that links to the folder. Drop both, collect, and call `close_queued` with `io.remove`. The folder comes first, so the call fails with "the folder isn't empty". A tool that calls it once before it exits leaves the folder behind. README.md doesn't say in what order one collection queues what it finds.
2. **Should `make_room` go on trying every stuck resource when the amount already fits?** You asked for that, but it's quadratic if a disk stops letting files be removed. Making room for 20,000 scratch files, each closed by hand and then stuck, called the closer 200 million times, and every `make_room` succeeded.
3. **Should README.md's advice for closing in the background say when to stop?** It says to complete the releases and ask again after `CloseFirst`. With the pixels all held and one file stuck, a request for pixels got `CloseFirst` 1,000 times out of 1,000. That's the rule that you settled, but the failure doesn't say that waiting can't help, so a tool that drops scans when it's `Refused` never does.
