// The README's example of a sweep. It expires the jobs that are overdue, and moves the ones that
// have waited long toward the front.
import twoends { Entry, Queue, Upcoming, Verdict }

data Job { name: Text, queued_at: Int, expires_at: Int }

fn review(job: Entry<Job>, now: Int) -> Verdict {
  if job.value.expires_at <= now { return :remove }
  if now - job.value.queued_at >= 30 { :reprioritize(job.priority - 50) } else { :keep }
}

fn main() {
  var jobs = Queue<Job>.new(twoends.empty_slots(100))
  _ = jobs.add(60, Job { name: "backup", queued_at: 0, expires_at: 500 })
  _ = jobs.add(5, Job { name: "alert", queued_at: 10, expires_at: 20 })
  _ = jobs.add(30, Job { name: "invoice", queued_at: 35, expires_at: 90 })

  swept =
    jobs.sweep(job => review(job, 40), (_, take item) => Console.print("expired {item.value.name}"))

  Console.print("{swept.removed} removed, {swept.changed} aged")
  for job in jobs.walk() {
    if job.value.expires_at < 100 { Console.print("{job.value.name} expires soon") }
  }

  var next = [Upcoming<Job>.empty(); 10]
  count = jobs.preview(:best, edit next)
  for place in next[..count] {
    job = jobs.get(place.handle) else panic("a previewed job is queued")
    Console.print("{place.priority} {job.value.name}")
  }
}
