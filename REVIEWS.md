# Reviews

## 2027-01-07, of 91ce74b
### Bug: after shrinking an idle queue to fit, an old handle removes a new job
```stet
var jobs = Queue<Text>.new(twoends.empty_slots(4))
backup = jobs.add(1, "backup").handle() else panic("an empty queue has room")
_ = jobs.pop_best()

// Shrink as README.md says, to the number of items, which is 0.
var slots = jobs.into_slots()
slots.truncate(0)
jobs = Queue.new(slots)

// Grow as README.md says. Its `make_room`, which allows for a capacity of 0, gives the same answer.
_ = jobs.move_to(twoends.empty_slots(4))
_ = jobs.add(5, "payroll")
Console.print(jobs.remove(backup)?.value else "nothing")
```

- **The right answer** is `nothing`, with payroll still queued. SPEC.md says that a handle to a
  removed item never affects another. README.md gives these steps as the way to change the capacity
  "while old handles are about", and says that "the old ones find nothing". They set no least
  length, and a queue with no slots is allowed.
- **The program** prints `payroll`, and that job is gone from the queue, with no warning. If one job
  is still queued at the shrink, so that one slot is kept, the answer is right.

Rule 3 in NOTES.md and its proof cover only an array that keeps a slot. The advice on shrinking has
no such limit.

### For the owner to decide
I saw each of these happen. The first two are documented, so I don't count them as bugs.
1. **Queues can't pass their old arrays on while they're busy.** Queue A, with 4 slots, admits four
   jobs and moves onto 8. Queue B is full with its first two jobs, and is offered A's old 4 slots.
   The move is refused, so B goes on turning jobs away. The ticket says that the old array is there
   to "use again", and a pool of arrays will often meet this. It's the open question in NOTES.md.
2. **After a move, the queue's new handles act on a queue that reuses its old array.** A admits one
   job and moves, and B is made on A's old array. A pops its job and adds `mine`, and B adds
   `theirs`. `B.remove` with mine's handle removes `theirs`. That follows from the settled rule
   that queues have no ids, but now both queues are running, and both have used that array.
3. **A slot that passes through another queue's drain no longer keeps old handles dead.** A and B
   have one slot each. A adds a job, pops it and adds `a1`, and B adds a job. Swap `A.drain()[0]`
   with `B.drain()[0]`, make C on `B.into_slots()`, and add `c`. `C.remove` with a1's handle
   removes `c`. Rule 3 says "any slot", but I doubt that a real caller does this.

### What I tried, and found nothing in
All of it ran from a separate program, which added the package with `stet add`.
- Six million random steps against a sorted list of my own, with every call that changes a queue,
  and walks, previews and dead handles between them. Queues grew by moves from 0 slots toward limits
  of 1 to 30,000. Priorities were all tied, of three levels, rising, falling, alternating, random,
  or at the ends of Int.
- Values that are optionals (with `none`), Bools, bytes, floats, variants, Lists, empty records and
  5 KB arrays. Values that can't be copied had their cleanups run once each, when NOTES.md says.
- Times at 100,000 and 3,000,000 items, with six patterns of priority. None grew out of line.
- A queue moved from 1,000 slots to 40 million, filled, moved to 51 million and drained. Its first
  handles still worked. I didn't try 2^32 slots, which won't fit in memory here.
- The three demos, and a release of a caller whose batch and sweep closures keep state.

### What's called proved
I read each sentence against its claims, and planted three slips in a copy. Those in `move_to` and
`load_by` failed the proof. One in `take_item`, which brought old handles back to life after a
shrink, left all 444 claims proved, though a test caught it. README.md now says that this is only
tested, and names the bug and the third case above as gaps.
