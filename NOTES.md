# Notes

## Open questions
None.

## Rules that must always hold
1. Nothing that my script can still reach is collected, and its buffer stays open unless I close it.
2. A shared buffer is counted once, however many views it has.
3. A resource is released exactly once, after its last view dies or I close it, and gives back what it last counted.
4. A request, a change or a lower limit is refused only after a full collection has been tried and its releases completed.
5. Each kind's total is the sum of its unreleased resources, and is never over its limit.
6. Outside resources bring on a collection even when the heap is nearly empty, and collections that release little come less and less often. While what's old stays as it is and my requests fit, a kind's fruitless full collections do so without end, even if I keep the latest scans on show. But the objects keep their own schedule, and a young collection that I ask for stays young, even where that restarts a kind's wait.
7. A resource that won't close never keeps another from being closed, or denies me room that a collection could find.
8. A change happens whole or not at all. The resource always counts in exactly one kind, at the amount of its last successful change, and stays the same resource for all its views.
9. A dropped old resource comes back without my asking, whatever its amount and however my scans are shared, so long as young collections go on recovering its kind.
10. A kind's limit changes only when I set it. Setting it changes no other kind's limit, and leaves everything that I can still reach open, with the same item, kind and amount.
11. While full collections go on releasing most of a kind, its dead resources don't pile up further and further, however they're linked.
12. Old buffers that swing between sizes or kinds don't keep bringing on fruitless full collections, however many kinds there are.

## Other rules
Neither SPEC.md nor README.md gives these.

- A resource has one kind and one amount at a time. To count a file's bytes and its descriptor, link two resources.
- An object whose resource was closed lives on, with its value and links. It has no item, and sharing it fails with `NotOpen`.
- A request that doesn't fit collects nothing if the pending releases that aren't stuck already cover it, or if nothing has been let go since the last full collection. An object is let go when its last hold is dropped, or a link to it is cleared or replaced, and never by a change. Otherwise even a request for more than the whole limit gets its full collection.
- While its amount doesn't fit, one `make_room` runs at most one young collection and one full one. After a closer's failure, it doesn't count on a release that I've taken and not completed. With no failure it does, and says `CloseFirst`, as `request` does.
- Moving is a request even for an amount of 0, but naming the kind that a resource already has isn't a move. What's given up by shrinking or moving away is free at once, and a resource stays open at 0.
- If a change's own collection takes the view that I passed, it fails with `NotOpen` whether or not there's room, and even if another view keeps the resource open.
- A young resource's shrinking or moving away takes its pressure away, as closing it does. Whatever its age, what a resource gives up makes no collection good, and changes no back-off.
- What a kind's old resources give up is kept for the whole kind. Any old resource that grows or moves in takes it back, and one that merely grows old takes none.
  - Until the next full collection, it counts as if it were still there. So it doesn't lower the level from which old growth is measured, even when a resource is closed by hand, and it counts as having grown old when that collection is judged. If A of 5,000 shrinks to 100 and is then closed, the level is 4,900, and if it grew back first, 0.
  - A full collection sets the level to what it leaves, and sets aside what's been given up, as far as the old amount has fallen. Taking that back raises the level by as much.
- A full collection counts as one for turnover for every kind whose wait was up, if it replaces a young one, and for a kind that calls for it by old growth while its wait is up. Whoever asked for a young one that was replaced is judged only on what that would have found.
- Any other full collection starts the wait for turnover again, even if it was up. If no young collection comes, nor does the full one for turnover.
- If there was no wait for turnover, because a full collection found what a young one had missed, a poor collection adds nothing to the quiet spell.
- After a new limit, the usual part of the wait for turnover is measured by the new step from when the kind's pressure is next looked at.
