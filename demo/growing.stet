// The README's example of a move. It doubles a queue whenever it's full, up to a limit.
import twoends { Queue }

const max_jobs = 1_000_000

// At the limit the queue stays as it is, and `add` evicts or refuses as usual.
fn make_room(edit jobs: Queue<Text>) {
  if not jobs.is_full() or jobs.capacity() >= max_jobs { return }
  capacity = (2 * jobs.capacity()).clamp(1, max_jobs)
  match jobs.move_to(twoends.empty_slots(capacity)) {
    :moved(old_slots) => Console.print("grew from {old_slots.size} to {capacity}")
    :refused(_) => panic("a new array that's longer is always accepted")
  }
}

fn main() {
  var jobs = Queue<Text>.new(twoends.empty_slots(1))
  backup = jobs.add(60, "backup").handle() else panic("an empty queue has room")
  for name in ["alert", "invoice"] {
    make_room(edit jobs)
    _ = jobs.add(5, name)
  }

  _ = jobs.reprioritize(backup, 1)
  for job in jobs.drain() { Console.print("{job.priority} {job.value()}") }
}
