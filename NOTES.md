# Notes

## Open questions
- **Which end is the urgent one?** SPEC.md doesn't say. Here the smallest priority is the best, as
  with a deadline, and a priority is an Int.
- **Does a reprioritized item arrive again?** Here it doesn't. It keeps its first arrival, so among
  its new equals it goes ahead of those that were added after it.
- **How does a caller supply the array?** A Stet record can't hold a writable borrow, so the queue
  takes over a List of slots that the caller has made. Passing the array to every call would also
  allow one on the stack, but any slip with it between calls would break the rules below.
- **Must every key be in the array, with two at each node?** Here every value is in the array, and
  so is every node but the root. For speed, the root holds the best and worst few keys in the
  `Queue` itself, and a node has four children. Each node still encloses everything beneath it.

## Rules that must always hold
1. The best and worst items are the first and last of the contents, sorted by priority and then by
   arrival.
2. A full queue admits a newcomer only if it outranks the worst item, and that's the one that goes.
   A queue with room turns nobody away.
3. A handle refers to its own item for as long as that's queued. After that, it never finds, changes
   or removes anything.
4. No item is lost or doubled. Each is still queued, or has been handed back once.
5. Loading a batch has the same outcome as adding its items one at a time.
6. Draining leaves every item in the array, in order from best to worst.
7. The queue never allocates.

## Other rules
- A queue with no slots is allowed, and refuses everything.
- `Queue.new` drops any values that its slots hold.
- A value that's left in a drained slot is dropped when the queue next fills that slot, or when the
  array is given back or dropped.
- An item in a batch may be reported as admitted, and then evicted by a later one in the same batch.
- A copy of a queue is a separate queue. Handles from before the copy work in both.
