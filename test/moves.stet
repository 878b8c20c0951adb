// Doubles a queue from one slot to a million, with values that can't be copied. Then it moves the
// queue past 2^24 slots, where a hint no longer holds a whole position.
import twoends { Handle, Item, Queue }
import ./helpers { Job, check }

const jobs = 1_000_000
const huge_capacity = (1 << 24) + 200_000

// The doubling takes a fraction of a second.
const time_limit = 5s

fn grow_to(edit queue: Queue<Job>, capacity: Size) {
  before = queue.capacity()
  :moved(slots) = queue.move_to(twoends.empty_slots(capacity)) else panic("a move was refused")
  check(slots.size == before and slots.all(slot => slot.is_empty()), "the wrong array came back")
}

fn check_handles(queue: Queue<Job>, handles: [Handle<Job>], popped: Size) {
  for number, handle in handles {
    found = queue.get(handle).map(entry => (entry.priority, entry.value.number))
    is_popped = number % 1000 == 0 and number / 1000 < popped
    check(found == if is_popped { none } else { (number % 1000, number) }, "a handle is wrong")
  }
}

fn main() {
  deadline = Clock.monotonic() + time_limit
  var queue = Queue<Job>.new(twoends.empty_slots(1)), handles = List<Handle<Job>>(), moves = 0
  for number in 0..jobs {
    if queue.is_full() {
      grow_to(edit queue, 2 * queue.capacity())
      moves += 1
    }

    :added(handle) = queue.add(number % 1000, Job { number }) else panic("a job was turned away")
    handles.push(handle)
  }

  check(moves == 20 and queue.capacity() == 1_048_576, "the capacity is wrong")
  check_handles(queue, handles, 0)
  for number in [0, 1000, 2000] {
    check(queue.pop_best()?.value.number == number, "a pop is wrong")
  }

  check(queue.worst()?.value.number == 999_999, "the worst job is wrong")
  check(Clock.monotonic() < deadline, "the moves are too slow")

  grow_to(edit queue, huge_capacity)
  check_handles(queue, handles, 3)
  queue.load_by(
    huge_capacity - queue.size,
    index => Item { priority: -1 - index, value: Job { number: jobs + index } },
    (_, take admission) => check(admission is :added(_), "a job was turned away"),
  )

  check(queue.is_full(), "the queue has too much room")
  check_handles(queue, handles, 3)
}
