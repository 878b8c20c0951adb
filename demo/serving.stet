import twoends { Queue }

fn main() {
  var jobs = Queue<Text>.new(twoends.empty_slots(2))
  backup = jobs.add(60, "backup").handle() else panic("an empty queue has room")
  _ = jobs.add(90, "cleanup")

  // The queue is full, so its least urgent job makes way for a more urgent one.
  if jobs.add(5, "alert") is :replaced(_, evicted) { Console.print("dropped {evicted.value}") }

  _ = jobs.reprioritize(backup, 1)
  while jobs.pop_best() is some(job) { Console.print("{job.priority} {job.value}") }
}
