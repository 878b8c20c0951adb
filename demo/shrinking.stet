// The README's example of a shrink. Two of its three jobs stay.
import twoends { Queue }

fn main() {
  var jobs = Queue<Text>.new(twoends.empty_slots(8))
  backup = jobs.add(60, "backup").handle() else panic("an empty queue has room")
  _ = jobs.add(90, "cleanup")
  _ = jobs.add(5, "alert")

  var old_slots = jobs.shrink_to(twoends.empty_slots(2))
  for edit slot in old_slots {
    if slot.take_item() is some(job) { Console.print("no room for {job.value}") }
  }

  if not jobs.has(backup) { Console.print("backup has a new handle") }
  while jobs.pop_best() is some(job) { Console.print("{job.priority} {job.value}") }
}
