// Halves a queue of a million slots, whose values can't be copied.
import twoends { Handle, Queue }
import ./helpers { Job, check }

const jobs = 1_000_000

// It all takes a fraction of a second.
const time_limit = 5s

fn main() {
  deadline = Clock.monotonic() + time_limit
  var queue = Queue<Job>.new(twoends.empty_slots(jobs)), handles = List<Handle<Job>>()
  for number in 0..jobs {
    admission = queue.add(999 - number % 1000, Job { number })
    handles.push(admission.handle() else panic("a job was turned away"))
  }

  for number in 1..jobs by 2 {
    check(queue.remove(handles[number])?.value.number == number, "a removal is wrong")
  }

  old_slots = queue.shrink_to(twoends.empty_slots(jobs / 2))
  check(old_slots.all(slot => slot.is_empty()), "a job that fits came back")
  check(queue.is_full() and queue.size == jobs / 2, "the queue isn't full")
  best = queue.best().map(entry => (entry.priority, entry.value.number))
  worst = queue.worst().map(entry => (entry.priority, entry.value.number))
  check(best == (1, 998) and worst == (999, 999_000), "an end is wrong")
  check(handles.all(handle => not queue.has(handle)), "an old handle finds a job")

  _ = queue.sweep(_ => :reprioritize(0), (_, take _) => panic("a job was removed"))
  for number in 0..jobs by 2 {
    check(queue.pop_best()?.value.number == number, "a job lost its turn")
  }

  check(queue.is_empty(), "a job is left over")
  check(Clock.monotonic() < deadline, "the shrink is too slow")
}
