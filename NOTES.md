# Notes

## Open questions
None.

## Rules that must always hold
1. Nothing that my script can still reach is collected, and its buffer stays open unless I close it.
2. A shared buffer is counted once, however many views it has.
3. A resource is released exactly once, after its last view dies or I close it, and gives back what it last counted.
4. A request, a change or a lower limit is refused only after a full collection has been tried and its releases completed.
5. Each kind's total is the sum of its unreleased resources, and is never over its limit.
6. Outside resources bring on a collection even when the heap is nearly empty, and collections that release little come less and less often. While what's old stays as it is and my requests fit, a kind's fruitless full collections do so without end, even if I keep the latest scans on show. But the objects keep their own schedule, and a young collection that I ask for stays young, even where that restarts a kind's wait.
7. A resource that won't close never keeps another from being closed, or denies me room that a collection could find.
8. A change happens whole or not at all. The resource always counts in exactly one kind, at the amount of its last successful change, and stays the same resource for all its views.
9. A dropped old resource comes back without my asking, whatever its amount and however my scans are shared, so long as young collections go on recovering its kind.
10. A kind's limit changes only when I set it, and setting it changes no other kind's limit.
11. Setting a limit leaves everything that I can still reach open, with the same item, kind and amount.
12. While full collections go on releasing most of a kind, its dead resources don't pile up further and further, however they're linked.
13. Old buffers that swing between sizes or kinds don't keep bringing on fruitless full collections, however many kinds there are.

## Other rules
- A resource has one kind and one amount at a time. To count a file's bytes and its descriptor, link two resources.
- A tool keeps its collectors apart, and closes its own before it exits. Neither is checked.
- Closing one view closes the buffer for all of them. To give up one view only, drop it.
- An object whose resource was closed lives on, with its value and links. It has no item, kind or amount, and sharing or changing it fails with `NotOpen`.
- Releases come out in the order they were queued. One that's put back, or whose closer fails, goes to the back and still counts. It's stuck from then until it's completed, even while you've taken it to try again.
- A refusal waits for releases of every kind. While any is unfinished, a request that doesn't fit gets `CloseFirst`.
- A request for more than the whole limit still gets its full collection.
- A request that doesn't fit collects nothing if the pending releases that aren't stuck already cover it, or if nothing has been let go since the last full collection. An object is let go when its last hold is dropped, or a link to it is cleared or replaced.
- While its amount doesn't fit, one `make_room` runs at most one young collection and one full one.
- After a closer's failure, `make_room` doesn't count on a release that I've taken and not completed. With no failure it does, and says `CloseFirst`, as `request` does.
- A change calls its action once, only if there's room, and after any collection. If the action fails, its edits stay.
- Growing is a request for the difference, and moving is a request to the new kind for the whole new amount, even 0. Naming the kind that a resource already has isn't a move.
- Shrinking, or keeping the amount, is always granted and collects nothing. What's given up by shrinking or moving away is free at once, and a resource stays open at 0.
- A change keeps nothing alive and lets nothing go. If its own collection takes the view that I passed, it fails with `NotOpen`, whether or not there's room, and even if another view keeps the resource open.
- A change that collects nothing takes no longer for a resource with many views.
- A kind's pressure is looked at only when that kind is requested, made room for, grown in or moved to, and before the new amount counts.
- A changed resource keeps its age, so an old one that grows or moves in is old growth for that kind.
- Closing a resource by hand takes its pressure away, so it brings on no collection. So does a young one's shrinking or moving away.
- An old resource's shrinking or moving away doesn't lower the level from which old growth is measured until the next full collection.
- Until then, closing an old resource by hand lowers that level as if what was given up were still there. That's kept for the whole kind, and it's grown back by any old resource that grows or moves in. So if A of 5,000 shrinks to 100 and is then closed, the level is 4,900, and if it grew back first, 0.
- A full collection sets that level to what it leaves, and sets aside what's been given up, as far as the old amount has fallen. An old resource that grows or moves in raises the level by what it takes of that. One that merely grows old takes none.
- When a full collection is judged, what an old resource gave up since the last one still counts as having grown old, unless it's been grown back. What a young one gave up doesn't count.
- What's given up by shrinking or moving away makes no collection good, and changes no back-off.
- A poor collection makes only the kind that asked for it back off. A good one counts for every kind that it helped.
- A full collection is good for a kind if it releases something old, even if that's empty, and at least a quarter of what has grown old since the last one.
- If the second and third rows of README.md's table call for a full collection together, it counts as the third row's too.
- If the third row's wait is up at once, because a full collection found what a young one had missed, a poor one adds nothing to the next wait.
- A full collection that replaces a young one counts as the third row's for every kind that was waiting for it. Whoever asked for the young one is judged only on what that would have found.
- Any other full collection starts the third row's wait again, even if it was up. If no young collection comes, nor does the third row's.
- Setting a limit that the kind's total fits under collects nothing, even if a collection is due. Setting the one that it has does nothing.
- A limit below what's still in use fails and leaves the old one, since a total is never over its limit (rule 5).
- A limit below the total collects as a request that's short by as much would, and waits for releases of every kind. But it isn't pressure, so a poor collection makes no kind back off. A limit that fails isn't remembered.
- If the third row's wait is up, its full collection replaces the young one that a limit below the total needs. Otherwise a batch that lowers its limit often would never back off (rule 6).
- A new limit moves the young allowance only as far as it must, to be at least the step and at most the larger of the step and the limit. All else that the kind has learned stays.
- The third row's wait keeps what a quiet spell added to it. Its usual part is measured by the new step from when the kind's pressure is next looked at.
- A quiet spell, like a wait, is measured by the amount that young collections recover, and not in requests or in time.
- A kind's default step is a sixteenth of its current limit, and at least 1. A step that I gave never changes.
- The objects' own step is 1 MiB, at 32 bytes an object and 4 a link, and backs off to 16 times that.
