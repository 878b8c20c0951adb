// Examples of copying a queue.
import twoends { Queue }
import ./helpers { Jobs, contents }

test "a copy that's made on purpose keeps its items when the original's array is taken back" {
  var jobs = Jobs(2, [(1, "a")])
  var saved = copy jobs
  expect contents(jobs.queue.into_slots()) == "1:a -"
  expect saved.found("a") == "1:a" and saved.popped() == "1:a"
}

test "after a rollback to a copy, handles from before the copy find their own item or nothing" {
  var jobs = Queue<Text>.new(twoends.empty_slots(2))
  gone = try jobs.add(1, "gone").handle()
  backup = try jobs.add(2, "backup").handle()
  _ = jobs.pop_best()
  saved = copy jobs
  expect jobs.remove(backup)?.value == "backup"
  jobs = saved
  expect jobs.add(5, "payroll") is :added(_)
  expect jobs.remove(gone) is none and jobs.remove(backup)?.value == "backup"
  expect jobs.pop_best()?.value == "payroll"
}
