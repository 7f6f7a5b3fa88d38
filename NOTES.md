# Notes

## Open questions
- **After a closer's failure, does `make_room` count on a release that I've taken and not yet completed?** We assume not. It's to go on "as far as a full collection", so it collects even if that release would cover the amount. With no failure it collects nothing then, and says `CloseFirst`, as `request` does.

## Rules that must always hold
1. Nothing that my script can still reach is collected, and its buffer stays open unless I close it.
2. A shared buffer is counted once, however many views it has.
3. A resource is released exactly once, after its last view dies or I close it.
4. A request is refused only after a full collection has been tried and its releases completed.
5. Each kind's total is the sum of its unreleased resources, and is never over its limit.
6. Outside resources bring on a collection even when the heap is nearly empty, and collections that release little come less and less often. While what's old stays as it is and my requests fit, a kind's fruitless full collections do so without end.
7. A resource that won't close never keeps another from being closed, or denies me room that a collection could find.

## Other rules
- A resource has one kind and one amount for life. To count a file's bytes and its descriptor, link two resources.
- A tool keeps its collectors apart, and closes its own before it exits. Neither is checked.
- Closing one view closes the buffer for all of them. To give up one view only, drop it.
- An object whose resource was closed lives on, with its value and links. It has no item, and sharing it fails with `NotOpen`.
- Releases come out in the order they were queued. One that's put back, or whose closer fails, goes to the back and still counts. It's stuck from then until it's completed, even while you've taken it to try again.
- A refusal waits for releases of every kind. While any is unfinished, a request that doesn't fit gets `CloseFirst`.
- A request for more than the whole limit still gets its full collection.
- A request that doesn't fit collects nothing if the pending releases that aren't stuck already cover it, or if nothing has been let go since the last full collection. An object is let go when its last hold is dropped, or a link to it is cleared or replaced.
- While its amount doesn't fit, one `make_room` runs at most one young collection and one full one.
- A kind's pressure is looked at only when that kind is requested or made room for, and before the new amount counts.
- Closing a resource by hand takes its pressure away, so it brings on no collection.
- A poor collection makes only the kind that asked for it back off. A good one counts for every kind that it helped.
- A full collection is good for a kind if it releases something old, and at least a quarter of what has grown old since the last one.
- If the second and third rows of README.md's table call for a full collection together, it counts as the third row's too.
- A kind's default step is a sixteenth of its limit. The objects' own step is 1 MiB, at 32 bytes an object and 4 a link, and backs off to 16 times that.
