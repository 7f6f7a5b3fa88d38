# Notes

## Open questions
- **Whose releases does a refusal wait for?** SPEC.md says "its releases completed". We read that as every release, of every kind. So while any is unfinished, a request that doesn't fit is told to wait, and is never refused.
- **Is a request for more than the whole limit refused at once?** No. SPEC.md makes no exception, so it gets its full collection too.
- **Does closing one view close the others?** Yes. We read "it's explicitly closed" as being about the buffer. To give up one view only, drop it.

## Rules that must always hold
1. Nothing that my script can still reach is collected, and its buffer stays open unless I close it.
2. A shared buffer is counted once, however many views it has.
3. A resource is released exactly once, after its last view dies or I close it.
4. A request is refused only after a full collection has been tried and its releases completed.
5. Each kind's total is the sum of its unreleased resources, and is never over its limit.
6. Outside resources bring on a collection even when the heap is nearly empty, and collections that release little come less and less often.

## Other rules
- A resource has one kind and one amount for life. To count a file's bytes and its descriptor, link two resources.
- An object whose resource was closed lives on, with its value and links. It has no item, and sharing it fails with `NotOpen`.
- Releases come out in the order they were queued. One that's put back, or whose closer fails, goes to the back and still counts.
- A request that doesn't fit collects nothing if the pending releases already cover it, or if nothing has been let go since the last full collection.
- Closing a resource by hand takes its pressure away, so it brings on no collection.
- A poor collection makes only the kind that asked for it back off. A good one counts for every kind that it helped.
- A kind's default step is a sixteenth of its limit. The objects' own step is 1 MiB, at 32 bytes an object and 4 a link, and backs off to 16 times that.
