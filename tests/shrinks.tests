// Examples of shrinking a queue.
import ./helpers { Jobs }

test "a shrink remembers which job came first" {
  var jobs = Jobs(8, [(60, "backup"), (5, "alert")])
  expect jobs.shrink_to(2) == ""
  backup = try jobs.queue.worst()?.handle
  expect jobs.queue.reprioritize(backup, 5) == 60
  expect jobs.popped() == "5:backup 5:alert"
}

test "a newcomer arrives after the jobs that stayed through a shrink" {
  var jobs = Jobs(8, [(60, "backup"), (5, "alert"), (30, "invoice")])
  expect jobs.shrink_to(4) == ""
  expect jobs.queue.best() is some(best) and best.priority == 5 and best.value == "alert"
  expect jobs.queue.worst() is some(worst) and worst.priority == 60 and worst.value == "backup"
  expect jobs.add(5, "report") == "added"
  jobs.tie_all(5)
  expect jobs.popped() == "5:backup 5:alert 5:invoice 5:report"
}

test "if the jobs don't all fit, the best stay in their order of arrival, and the rest come back" {
  var jobs = Jobs(8, [(9, "a"), (3, "b"), (9, "c"), (5, "d"), (9, "e")])
  expect jobs.shrink_to(3) == "9:c 9:e"
  expect jobs.found("c") is none and jobs.found("e") is none
  var other = copy jobs
  expect jobs.queue.is_full() and other.popped() == "3:b 5:d 9:a"
  jobs.tie_all(1)
  expect jobs.popped() == "1:a 1:b 1:d"
}
