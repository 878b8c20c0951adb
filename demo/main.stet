// A work queue with room for four jobs. A job's priority is the minutes until it's due.
import twoends { Admission, Item, Queue }

fn print_admission(name: Str, admission: Admission<Text>) {
  match admission {
    :added(_) => Console.print("queued {name}")
    :replaced(_, evicted) => Console.print("queued {name}, and dropped {evicted.value}")
    :refused(_) => Console.print("no room for {name}")
  }
}

fn main() {
  // This array is all the memory that the queue will use.
  var jobs = Queue<Text>.new(twoends.empty_slots(4))

  // Keep a job's handle if you may want to change or cancel it.
  backup = jobs.add(60, "backup").handle() else panic("an empty queue has room")
  cleanup = jobs.add(90, "cleanup").handle() else panic("the queue has room")

  batch: List<Item<Text>> = [
    Item { priority: 30, value: "invoice" },
    Item { priority: 30, value: "receipt" },
    Item { priority: 90, value: "newsletter" },  // It ties with cleanup, which came first.
    Item { priority: 5, value: "alert" },
  ]

  jobs.load(batch, (index, take admission) => print_admission(batch[index].value, admission))

  // The alert has taken cleanup's slot, but cleanup's handle can't touch it.
  if jobs.remove(cleanup) is none { Console.print("cleanup had already gone") }

  if jobs.reprioritize(backup, 1) is some(before) { Console.print("backup: {before} min, now 1") }
  if jobs.pop_best() is some(job) { Console.print("running {job.value}") }
  if jobs.worst() is some(job) { Console.print("least urgent: {job.value}") }

  for job in jobs.drain() {
    Console.print("left over: {job.value()}, due in {job.priority} min")
  }
}
