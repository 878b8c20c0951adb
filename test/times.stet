// Checks that no call slows down in step with the queue's size. It times the same calls on a small
// queue and on one that's 256 times as large, so the machine's own speed doesn't matter.
import random
import twoends { End, Handle, Item, Queue, Upcoming }

const small_size = 1 << 10
const large_size = 1 << 18

// A call that visited every item would be about 256 times as slow in the large queue. Its extra
// levels and cache misses make a sound one a few times as slow.
const max_slowdown = 32

// Each time is for this many items, which is enough for the root to trade keys with the heap.
const calls = 512

// Only the quickest round counts, since the machine's other work can only add to a time.
const rounds = 20

type Priorities = random | levels | equal | rising | falling | peaked

fn priority_of(priorities: Priorities, number: Int, size: Size, edit rng: random.Rng) -> Int {
  match priorities {
    :random => rng.below(size)
    :levels => rng.below(8)
    :equal => 0
    :rising => number
    :falling => size - number
    :peaked => min(number, size - number)
  }
}

// Keeps the quickest time for each kind of call.
type Stopwatch { quickest: Map<Text, Duration> = Map(), started: MonotonicTime }

fn Stopwatch.restart(edit self) { @started = Clock.monotonic() }

// The clock counts whole microseconds, so one is added to keep a time from being 0.
fn Stopwatch.lap(edit self, name: Str, items: Size = calls) {
  spent = (Clock.monotonic() - @started) * calls / items + 1us
  @quickest[name] = min(spent, @quickest.get(name) else spent)
  @restart()
}

fn check(is_true: Bool) {
  if not is_true { panic("a timed call didn't do its work") }
}

fn load(edit queue: Queue<Int>, batch: [Item<Int>]) {
  queue.load(batch, (_, take admission) => check(admission is :added(_)))
}

// This and the next two take a full queue, and leave it full.
fn time_handles(
  edit watch: Stopwatch,
  edit queue: Queue<Int>,
  handles: [Handle<Int>],
  sample: [Item<Int>],
) {
  for handle in handles {
    priority = queue.get(handle)?.priority else panic("the item is queued")
    check(queue.best() is some(best) and best.priority <= priority)
    check(queue.worst() is some(worst) and worst.priority >= priority)
  }

  watch.lap("get, best and worst")
  for index, handle in handles {
    check(queue.reprioritize(handle, sample[index].priority) is not none)
  }

  watch.lap("reprioritize")
  for handle in handles { check(queue.remove(handle) is not none) }
  watch.lap("remove")
  for item in sample { check(queue.add(item.priority, item.value) is :added(_)) }
  watch.lap("add")
  for handle in handles { check(not queue.has(handle)) }
  watch.lap("has, of an item that left")
}

fn time_ends(edit watch: Stopwatch, edit queue: Queue<Int>, sample: [Item<Int>]) {
  for _ in sample { check(queue.pop_best() is not none) }
  watch.lap("pop_best")
  load(edit queue, sample)
  watch.lap("load, of a small batch")
  for _ in sample { check(queue.pop_worst() is not none) }
  watch.lap("pop_worst")
  for pair in sample.chunks(2) { load(edit queue, pair) }
  watch.lap("load, two at a time")
  for index in 0..calls { check(queue.add(-1 - index, index) is :replaced(_, _)) }
  watch.lap("add, evicting")
  queue.load_by(
    calls,
    index => Item { priority: -1 - calls - index, value: index },
    (_, take admission) => check(admission is :replaced(_, _)),
  )

  watch.lap("load, evicting")
}

fn time_whole_queue(edit watch: Stopwatch, edit queue: Queue<Int>) {
  var next = [Upcoming<Int>.empty(); calls]
  for end in End.all { check(queue.preview(end, edit next) == calls) }
  watch.lap("preview")
  check(queue.walk().count() == queue.size)
  watch.lap("walk", queue.size)
  for _ in 0..2 {
    check(queue.sweep(entry => :reprioritize(-entry.priority), (_, take _) => {}).removed == 0)
  }

  watch.lap("sweep, changing every item", queue.size)
  slots = twoends.empty_slots<Int>(queue.capacity())
  watch.restart()
  check(queue.move_to(slots) is :moved(_))
  watch.lap("move_to", queue.capacity())
  as_many = twoends.empty_slots<Int>(queue.capacity())
  watch.restart()
  check(queue.shrink_to(as_many).size == queue.size)
  watch.lap("shrink_to", queue.capacity())
}

fn measure(size: Size, priorities: Priorities) -> Map<Text, Duration> {
  var watch = Stopwatch { started: Clock.monotonic() }, rng = random.new(1)
  var queue = Queue<Int>.new(twoends.empty_slots(size)), handles = List<Handle<Int>>()
  items = List.filled_by(size, number => Item<Int> {
    priority: priority_of(priorities, number, size, edit rng),
    value: number,
  })

  for _ in 0..rounds {
    sample = List.filled_by(calls, _ => items[rng.below(size)])
    handles.clear()
    watch.restart()
    queue.load(items, (_, take admission) => {
      handles.push(admission.handle() else panic("the queue has room"))
    })

    watch.lap("load, of a whole queue", size)
    rng.shuffle(edit handles)
    watch.restart()
    time_handles(edit watch, edit queue, handles[..calls], sample)
    time_ends(edit watch, edit queue, sample)
    time_whole_queue(edit watch, edit queue)
    check(queue.drain().size == size)
    watch.lap("drain", size)
    load(edit queue, sample)
    check(queue.drain().size == calls)
    watch.lap("load and drain, of a few items")
    load(edit queue, items)
    queue = Queue.new(queue.into_slots())
    watch.lap("load, into_slots and new", size)
    load(edit queue, items)
    watch.restart()
    check(queue.sweep(_ => :remove, (_, take _) => {}).removed == size)
    watch.lap("sweep, removing every item", size)
  }

  watch.quickest
}

fn main() -> u8 {
  for priorities in Priorities.all {
    (small, large) = (measure(small_size, priorities), measure(large_size, priorities))
    for name, time in small {
      if large[name] > time * max_slowdown {
        Log.line("{name} went from {time} to {large[name]}, with {priorities.name} priorities")
        return 1
      }
    }
  }

  0
}
