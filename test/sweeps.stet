// Walks, previews and sweeps in a queue with a million slots, when it's full and when it's nearly
// empty.
import twoends { End, Handle, Item, Queue, Swept, Upcoming }
import ./helpers { check }

const capacity = 1_000_000
const repeats = 100_000

// The repeated calls take milliseconds. If each visited every slot, they'd take minutes.
const time_limit = 3s

fn repeat_quickly(name: Str, call: fn()) {
  deadline = Clock.monotonic() + time_limit
  for _ in 0..repeats {
    call()
    check(Clock.monotonic() < deadline, "the {name} are too slow")
  }
}

// Returns each job's handle. A job's value is its number.
fn fill(edit queue: Queue<Int>) -> List<Handle<Int>> {
  List.filled_by(capacity, job => queue.add(job % 1000, job).handle() else panic("there's room"))
}

fn sweep_full_queue() {
  var queue = Queue<Int>.new(twoends.empty_slots(capacity)), gone = List<Int>()
  handles = fill(edit queue)
  swept = queue.sweep(
    entry => if entry.value % 3 == 0 { :remove } else { :reprioritize(999 - entry.priority) },
    (handle, take item) => {
      check(handle == handles[item.value], "an item came back with the wrong handle")
      check(item.priority == item.value % 1000, "an item came back with the wrong priority")
      gone.push(item.value)
    },
  )

  check(swept == Swept { removed: 333_334, changed: 666_666 }, "the counts are wrong")
  check(gone.sorted() == List.filled_by(333_334, n => 3 * n), "the wrong items came back")
  for job, handle in handles {
    found = queue.get(handle).map(entry => (entry.priority, Int(entry.value)))
    check(found == if job % 3 == 0 { none } else { (999 - job % 1000, job) }, "get is wrong")
  }

  var next = [Upcoming<Int>.empty(); 3]
  for (end, priority, jobs) in [
    (End.best, 0, [1999, 2999, 4999]),
    (End.worst, 999, [998_000, 997_000, 995_000]),
  ] {
    repeat_quickly("previews", () => {
      check(queue.preview(end, edit next) == 3, "a preview is short")
      for index, job in jobs {
        check(next[index].handle == handles[job], "a preview has the wrong job")
        check(next[index].priority == priority, "a preview has the wrong priority")
      }
    })
  }

  for end in End.all { compare_with_pops(copy queue, end, handles) }
}

// Previews the whole of a queue, and walks it.
fn compare_with_pops(take queue: Queue<Int>, end: End, handles: [Handle<Int>]) {
  var places = List.filled(capacity, Upcoming<Int>.empty())
  count = queue.preview(end, edit places)
  var walked = queue.walk().map(entry => (entry.priority, Int(entry.value))).sorted()
  if end == :worst { walked.reverse() }
  check(count == queue.size and walked.size == count, "a preview or a walk has the wrong size")
  for index, (priority, job) in walked {
    item = if end == :best { queue.pop_best() } else { queue.pop_worst() }
    check(item == Item { priority, value: job }, "a walk is wrong")
    check(
      places[index].handle == handles[job] and places[index].priority == priority,
      "a preview is wrong",
    )
  }
}

fn sweep_nearly_empty_queue() {
  var queue = Queue<Int>.new(twoends.empty_slots(capacity))
  _ = fill(edit queue)
  while queue.size > 3 { _ = queue.pop_best() }
  repeat_quickly("walks", () => check(queue.walk().count() == 3, "a walk has the wrong size"))
  repeat_quickly("sweeps", () => {
    swept = queue.sweep(entry => :reprioritize(entry.priority + 1), (_, take _) => {})
    check(swept == Swept { removed: 0, changed: 3 }, "the counts are wrong")
  })

  for job in [997_999, 998_999, 999_999] {
    check(queue.pop_best() == Item { priority: 999 + repeats, value: job }, "a job didn't age")
  }
}

fn main() {
  sweep_full_queue()
  sweep_nearly_empty_queue()
}
