// Prints the nanoseconds that each call takes for an item, in queues of several sizes. For scale,
// the last rows are the standard binary Heap, which has one end, no handles and no rule for ties.
import random
import twoends { Handle, Item, Queue, Upcoming }

// A small queue is filled and emptied many times, so that each figure covers this many items.
const items_per_figure = 3_000_000

type Totals = Map<Text, Duration>

fn time(edit totals: Totals, name: Str, work: fn()) {
  start = Clock.monotonic()
  work()
  totals.get_or_insert(name, 0s) += Clock.monotonic() - start
}

fn load(edit queue: Queue<u32>, priorities: [Int]) {
  queue.load_by(
    priorities.size,
    i => Item { priority: priorities[i], value: u32(i) },
    (_, take _) => {},
  )
}

fn time_queue(
  edit totals: Totals,
  edit queue: Queue<u32>,
  priorities: [Int],
  edit rng: random.Rng,
) {
  var handles = List<Handle<u32>>()
  handles.reserve(priorities.size)
  time(
    edit totals,
    "add",
    () => for i, priority in priorities {
      handles.push(queue.add(priority, u32(i)).handle() else panic("the queue has room"))
    },
  )

  rng.shuffle(edit handles)
  time(
    edit totals,
    "reprioritize",
    () => for i, handle in handles { _ = queue.reprioritize(handle, priorities[i]) },
  )

  time(edit totals, "remove", () => for handle in handles { _ = queue.remove(handle) })

  // After a drain, values are stored in order again, as they were for `add`.
  _ = queue.drain()
  time(edit totals, "load", () => load(edit queue, priorities))
  time(edit totals, "pop_best", () => while queue.pop_best() is not none {})
  load(edit queue, priorities)
  time(edit totals, "pop_worst", () => while queue.pop_worst() is not none {})
  load(edit queue, priorities)
  time(
    edit totals,
    "add, evicting",
    () => for priority in priorities { _ = queue.add(-1 - priority, 0) },
  )
  time(edit totals, "drain", () => { _ = queue.drain() })
}

// A preview's figure is for each place that it fills.
fn time_previews(edit totals: Totals, queue: Queue<u32>) {
  var next = List.filled(queue.size, Upcoming<u32>.empty())
  for (name, places) in [("10", 10), ("1,000", 1000), ("all", queue.size)] {
    time(
      edit totals,
      "preview, of {name}",
      () => for _ in 0..queue.size / places { _ = queue.preview(:best, edit next[..places]) },
    )
  }
}

fn time_whole_queue(edit totals: Totals, edit queue: Queue<u32>, priorities: [Int]) {
  // Replacing the items scatters their values through the array, as in a queue that's been busy.
  load(edit queue, priorities)
  for i, priority in priorities { _ = queue.add(-1 - priority, u32(i)) }
  time(edit totals, "walk", () => if queue.walk().any(entry => entry.value >= priorities.size) {
    panic("a stray value")
  })

  time_previews(edit totals, queue)
  time(edit totals, "sweep, keeping", () => {
    _ = queue.sweep(_ => :keep, (_, take _) => {})
  })

  time(edit totals, "sweep, changing", () => {
    _ = queue.sweep(entry => :reprioritize(entry.priority ^ 0x5555_5555), (_, take _) => {})
  })

  time(edit totals, "sweep, removing", () => {
    _ = queue.sweep(_ => :remove, (_, take _) => {})
  })

  // The next round's values are then stored in order again.
  _ = queue.drain()
}

// The figure leaves out allocating the new array, and freeing the old one.
fn time_move(edit totals: Totals, priorities: [Int]) {
  var queue = Queue<u32>.new(twoends.empty_slots(priorities.size))
  load(edit queue, priorities)
  slots = twoends.empty_slots<u32>(2 * priorities.size)
  start = Clock.monotonic()
  outcome = queue.move_to(slots)
  totals.get_or_insert("move_to, doubling", 0s) += Clock.monotonic() - start
  if outcome is :refused(_) { panic("a new array is accepted") }
}

fn time_heap(edit totals: Totals, priorities: [Int]) {
  var heap = Heap<(Int, u32)>()
  heap.reserve(priorities.size)
  time(
    edit totals,
    "Heap.push",
    () => for i, priority in priorities { heap.push((priority, u32(i)), (a, b) => a.0 < b.0) },
  )

  time(edit totals, "Heap.pop", () => while heap.pop((a, b) => a.0 < b.0) is not none {})
}

fn measure(size: Size, levels: Int) -> Totals {
  var totals = Totals(), rng = random.new(1), queue = Queue<u32>.new(twoends.empty_slots(size))
  for _ in 0..items_per_figure / size {
    priorities = List.filled_by(size, _ => rng.below(levels))
    time_queue(edit totals, edit queue, priorities, edit rng)
    time_whole_queue(edit totals, edit queue, priorities)
    time_move(edit totals, priorities)
    time_heap(edit totals, priorities)
  }

  totals
}

fn main() {
  for levels in [1_000_000_000, 8] {
    small = measure(1000, levels)
    large = measure(1_000_000, levels)
    Console.print("{levels.with_commas()} priorities".pad_end(26) + "    1,000 1,000,000 items")
    for name, total in small {
      cells =
        [total, large[name]].map(each => "{each.micros() * 1000 / items_per_figure}".pad_start(9))
      Console.print("  {name.pad_end(24)}{cells.join(" ")} ns")
    }
  }
}
