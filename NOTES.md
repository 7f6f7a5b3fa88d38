# Notes

## Open questions
- **Whose releases does a refusal wait for?** SPEC.md says "its releases completed". We read that as every release, of every kind. So while any is unfinished, a request that doesn't fit is told to wait, and is never refused.
- **Is a request for more than the whole limit refused at once?** No. SPEC.md makes no exception, so it gets its full collection too.
- **Does closing one view close the others?** Yes. We read "it's explicitly closed" as being about the buffer. To give up one view only, drop it.

## Rules that must always hold
1. Nothing that my script can still reach is collected, and its buffer stays open unless I close it.
2. A shared buffer is counted once, however many views it has.
3. A resource is released exactly once, after its last view dies or I close it.
4. A request is refused only after a full collection has been tried and its releases completed.
5. Each kind's total is the sum of its unreleased resources, and is never over its limit.
6. Outside resources bring on a collection even when the heap is nearly empty, and collections that release little come less and less often.
