# Benchmarks
These times are from one core of a shared Xeon server. At a million items they depend mostly on
memory, and vary by 2x with the machine's other work. To measure your own machine, run
`stet build bench/main.stet -o tmp/bench && tmp/bench` in the package's folder, or the same with
bench/work_queue.stet.

bench/main.stet times each call alone. These are nanoseconds for an item, with random priorities and
u32 values:

| Items | `add` | `add`, evicting | `load` | pop | `remove` | `reprioritize` | `drain` |
|-:|-:|-:|-:|-:|-:|-:|-:|
| 1,000 | 50 | 100 | 20 | 50 | 55 | 65 | 40 |
| 1,000,000 | 50 | 360 | 55 | 260 | 305 | 415 | 125 |

The next are from a quieter run, in which a pop took 40 ns at a thousand items and 110 ns at a
million. A preview's times are for each place, and it's quickest while its items are all in the
root. A sweep's rule here does next to nothing.

| Items | `walk` | `preview` of 10 | of 1,000 | of all | `sweep`, keeping all | changing all | removing all |
|-:|-:|-:|-:|-:|-:|-:|-:|
| 1,000 | 1 | 1 | 90 | 80 | 10 | 11 | 1 |
| 1,000,000 | 4 | 1 | 75 | 320 | 20 | 18 | 3 |

Doubling a full queue with `move_to` takes about 7 ns an item at a thousand items, and 35 ns at a
million. That leaves out allocating the new array.

bench/work_queue.stet is a busy queue that's often full. These are seconds for ten million mixed
calls, eleven batches and a drain. About 0.2 s of each is the caller's own work.

| Capacity | Eight levels | Deadlines | Random priorities |
|-:|-:|-:|-:|
| 1,000 | 0.5 | 0.8 | 0.5 |
| 65,536 | 0.7 | 1.1 | 0.6 |
| 1,000,000 | 2.2 | 2.8 | 2.0 |
