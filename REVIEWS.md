# Reviews

## 2027-01-07, of 91ce74b
### Bug: after shrinking an idle queue to fit, an old handle removes a new job
```stet
var jobs = Queue<Text>.new(twoends.empty_slots(4))
backup = jobs.add(1, "backup").handle() else panic("an empty queue has room")
_ = jobs.pop_best()

// Shrink as README.md says, to the number of items, which is 0.
var slots = jobs.into_slots()
slots.truncate(0)
jobs = Queue.new(slots)

// Grow as README.md says. Its `make_room`, which allows for a capacity of 0, gives the same answer.
_ = jobs.move_to(twoends.empty_slots(4))
_ = jobs.add(5, "payroll")
Console.print(jobs.remove(backup)?.value else "nothing")
```

- **The right answer** is `nothing`, with payroll still queued. SPEC.md says that a handle to a
  removed item never affects another. README.md gives these steps as the way to change the capacity
  "while old handles are about", and says that "the old ones find nothing". They set no least
  length, and a queue with no slots is allowed.
- **The program** prints `payroll`, and that job is gone from the queue, with no warning. If one job
  is still queued at the shrink, so that one slot is kept, the answer is right.

Rule 3 in NOTES.md and its proof cover only an array that keeps a slot. The advice on shrinking has
no such limit.

### For the owner to decide
I saw each of these happen. The first two are documented, so I don't count them as bugs.
1. **Queues can't pass their old arrays on while they're busy.** Queue A, with 4 slots, admits four
   jobs and moves onto 8. Queue B is full with its first two jobs, and is offered A's old 4 slots.
   The move is refused, so B goes on turning jobs away. The ticket says that the old array is there
   to "use again", and a pool of arrays will often meet this. It's the open question in NOTES.md.
2. **After a move, the queue's new handles act on a queue that reuses its old array.** A admits one
   job and moves, and B is made on A's old array. A pops its job and adds `mine`, and B adds
   `theirs`. `B.remove` with mine's handle removes `theirs`. That follows from the settled rule
   that queues have no ids, but now both queues are running, and both have used that array.
3. **A slot that passes through another queue's drain no longer keeps old handles dead.** A and B
   have one slot each. A adds a job, pops it and adds `a1`, and B adds a job. Swap `A.drain()[0]`
   with `B.drain()[0]`, make C on `B.into_slots()`, and add `c`. `C.remove` with a1's handle
   removes `c`. Rule 3 says "any slot", but I doubt that a real caller does this.

### What I tried, and found nothing in
All of it ran from a separate program, which added the package with `stet add`.
- Six million random steps against a sorted list of my own, with every call that changes a queue,
  and walks, previews and dead handles between them. Queues grew by moves from 0 slots toward limits
  of 1 to 30,000. Priorities were all tied, of three levels, rising, falling, alternating, random,
  or at the ends of Int.
- Values that are optionals (with `none`), Bools, bytes, floats, variants, Lists, empty records and
  5 KB arrays. Values that can't be copied had their cleanups run once each, when NOTES.md says.
- Times at 100,000 and 3,000,000 items, with six patterns of priority. None grew out of line.
- A queue moved from 1,000 slots to 40 million, filled, moved to 51 million and drained. Its first
  handles still worked. I didn't try 2^32 slots, which won't fit in memory here.
- The three demos, and a release of a caller whose batch and sweep closures keep state.

### What's called proved
I read each sentence against its claims, and planted three slips in a copy. Those in `move_to` and
`load_by` failed the proof. One in `take_item`, which brought old handles back to life after a
shrink, left all 444 claims proved, though a test caught it. README.md now says that this is only
tested, and names the bug and the third case above as gaps.

## 2027-01-07, of d1e018c
**I found no new bug.** The code hasn't changed since the review above, so its bug is still open.

### For the owner to decide
I saw each of these happen. An owner could have wanted them, so I don't count them as bugs.
1. **`into_slots` on a borrowed queue runs its jobs twice.** A function takes `edit jobs`, and runs
   each job in `jobs.into_slots()`. Add `payroll` and call it twice, and payroll runs both times.
   README.md warns of the copy, and NOTES.md has it as settled. But this call looks like the last
   use of the queue, and neither `stet check` nor the build says anything.
2. **After a queue is rolled back, a handle can remove another job.** Set `saved = copy jobs`, add
   `backup`, set `jobs = saved`, and add `payroll`. `jobs.remove` with backup's handle removes
   payroll. NOTES.md calls a copy a separate queue, but README.md doesn't, and to the caller it's
   the same `jobs`.
3. **A drained value's cleanup can wait as long as the queue lives.** Queue three connections that
   close when they're dropped, and read them from `drain()` with `value()`, as the examples do. Then
   add and pop one at a time, sweep, and drain again. Two of the three stay open until the queue is
   dropped. NOTES.md and the comment on `drain` say so, but README.md doesn't.
4. **Shrinking forgets which job came first.** Add 60:backup and then 5:alert, and shrink as
   README.md says. Age backup to 5, and alert is served first. Without the shrink, backup is. The
   array comes back in order of priority, so the caller can't add the items in their first order.
   README.md mentions only that they get new handles.
5. **A `must finish` value can't be queued.** `Queue<Hold>` doesn't compile, though `List<Hold>`
   does. README.md allows "any type that owns its data". The queue may drop values, so it's probably
   the sentence that should change.

### What I tried, and found nothing in
The last review covered native builds and large queues, so I looked at other builds and callers.
- Three million random steps against a sorted list of my own, in each of four builds: `--dev`,
  optimized, JavaScript and Wasm. They mixed adds, removals, new priorities, batches, sweeps,
  previews, moves and drains with shrinks that keep a slot. Priorities included those around 2^53
  and the ends of Int. Values were of ten types, such as i128, padded records, Box, Frozen and Map.
- Values that hold a handle of their own queue, a whole queue or a stored function, and a handle as
  a Map's key.
- The stack that a drain needs, with values of up to 1 MB, in `main` and in a task.
- Eight tasks that shared one queue as it grew. Of 400,000 jobs, the count of those that left and
  those still queued was right.
- Whether reading `best()` or `worst()` and then changing the queue copies it. It doesn't, and
  reading the value after the change doesn't compile.
- Times at 4,000 and 4,000,000 items, for bursts that make the root trade keys with the heap, batches
  just large enough for a rebuild, and drains of six regular patterns. The worst was 5.5 times as
  slow in the larger queue. A thousand items in 2^28 slots were 4.4 times as slow as in 1,000 slots.
- `stet release` of the package, and a caller's own claims about a queue of its own type.
