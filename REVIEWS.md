# Reviews

## 2027-01-07, at 48b3557
I called the package from programs and tests that aren't committed, and found two bugs. Both leave a dropped resource open far too long. I found no wrong total, double release, panic or early refusal.

I tried README.md's examples and the demo; items that are optional, unique, NaN or open files; closures that fail with the package's own failures; amounts and steps of 0 or 1 and of 2^56; and losing or reusing a release, which doesn't compile. I also ran 12,000 random steady batches, with two kinds, crops, links, growing scans and swinging limits. Each ran alone and with a dropped reference, and those that took no full collections alone also ran beside an open one and after a stray collection.

### Bugs
**1. A dropped old scan doesn't come back while a batch crops its scans.**

```stet
var heap = Collector<Int, Int>.new()
pixels = heap.add_kind("pixels", 4000)
files = heap.add_kind("files", 8)
reference = heap.request(pixels, 1000, 0, () => 1000)
heap.collect(:full)
heap.collect(:full)
heap.drop(reference)
for n in 1..=200_000 {
  scan = heap.request(pixels, 100, 0, () => 100)
  heap.drop(heap.request(files, 1, 0, () => 0))
  crop = heap.share(scan, 0)
  heap.drop(scan)
  heap.drop(heap.request(files, 1, 0, () => 0))
  heap.drop(crop)
  heap.close_queued((edit item) => { if item == 1000 { Console.print("back at {n}") } })
}
```

- **Right answer:** the reference comes back after about 80 scans. Young collections recover every scan here, and the third row of README.md's table calls for a full one once they've recovered 16 × 500 = 8,000. Rule 9 of NOTES.md promises it too, and README.md says that sharing a buffer doesn't change when to collect.
- **What it did:** the reference came back at scan 131,073, after young collections had recovered 13,107,200. Beside a million held objects, it came back at scan 8,000,009. With `Collector.new(1 << 40)`, it was still open after 20 million. If the scan itself is kept in place of the crop, the reference comes back at scan 7.

**2. A dropped old resource whose amount is 0 doesn't come back.** An empty scratch file that's counted in bytes is one.

- **Input:** add a kind with a limit of 4,000. Request 0 of it, run two full collections, and drop it. Then, again and again, request 100, drop that, and close what's queued.
- **Right answer:** it comes back after about 45 requests, as a resource of 1 does (46). It's open and old, and young collections go on recovering its kind, so rule 9 and the third row both apply. NOTES.md says that a resource stays open at 0.
- **What it did:** it came back at request 524,290. Beside a million held objects, and making room before each request, it took 32 million.

### For the owner to decide
README.md or NOTES.md allows each of these, but they could hurt. The times are beside a million held objects.

1. **Should a limit below what's in use be accepted?** This is the open question in NOTES.md, and the ticket asked for any amount at any time. With 1,000 held under a limit of 4,000, setting 900 fails, and requests go on being granted under 4,000. A tool that tries again before every scan pays a full collection each time: 1,000 scans took 8.8 s, against 23 ms for a limit of 1,500.
2. **Should one failed `set_limit` slow the rest of a batch?** Add a kind with a limit of 4,000. Before each scan, set the limit to 550 and 4,000 in turn, closing first if told to. Make room for 100, request it, and keep the last two scans. 20,000 scans take no full collection, and 2 ms. Now try a limit of 100 just once, after 100 scans, and close what's queued. The batch takes 4,975 full collections, and 59 s. From then on its scans live through two collections, which is README.md's first sort that doesn't back off. With two kinds, one `collect(:full)` at an idle moment tipped some batches the same way.
3. **Should full collections back off further for a tool that closes its own scans?** The limits are 400 for pixels and 8 for files. Open a scan of 100, open and drop two files, grow the scan to 110, and close it by hand, making room before each request. 1,000 rounds take 500 full collections and 4.7 s, though no scan is ever left to collect. With a limit of 4,000 they take none. The second row's ceiling allows this, but README.md says that the full collections of such a batch "are needed, and are good".
4. **Should README.md's example of lowering a limit get past a stuck file?** It and the demo call `close_queued` and then try again. With one stuck file and 1,000 of dropped pixels, `close_queued` closes the pixels and then fails, so the limit stays at 4,000 with nothing in use. `make_room` succeeds in the like case, and `set_limit` has no such call.
