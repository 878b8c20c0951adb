// Examples of shrinking a queue.
import twoends
import ./helpers { Jobs, contents }

test "a shrink remembers which job came first" {
  var jobs = Jobs(8, [(60, "backup"), (5, "alert")])
  expect jobs.shrink_to(2) == ""
  backup = try jobs.queue.worst()?.handle
  expect jobs.queue.reprioritize(backup, 5) == 60
  expect jobs.popped() == "5:backup 5:alert"
}

test "a newcomer arrives after the jobs that stayed through a shrink" {
  var jobs = Jobs(8, [(60, "backup"), (5, "alert"), (30, "invoice")])
  expect jobs.shrink_to(4) == ""
  expect jobs.queue.best() is some(best) and best.priority == 5 and best.value == "alert"
  expect jobs.queue.worst() is some(worst) and worst.priority == 60 and worst.value == "backup"
  expect jobs.add(5, "report") == "added"
  jobs.tie_all(5)
  expect jobs.popped() == "5:backup 5:alert 5:invoice 5:report"
}

test "if the jobs don't all fit, the best stay in their order of arrival, and the rest come back" {
  var jobs = Jobs(8, [(9, "a"), (3, "b"), (9, "c"), (5, "d"), (9, "e")])
  expect jobs.shrink_to(3) == "9:c 9:e"
  expect jobs.found("c") is none and jobs.found("e") is none
  var other = copy jobs
  expect jobs.queue.is_full() and other.popped() == "3:b 5:d 9:a"
  jobs.tie_all(1)
  expect jobs.popped() == "1:a 1:b 1:d"
}

test "a queue can shrink twice, and each old array has the rest where they ranked" {
  var jobs = Jobs(6, [(7, "a"), (2, "b"), (9, "c"), (2, "d"), (5, "e")])
  first_handles = jobs.handles.values()
  expect contents(jobs.queue.shrink_to(twoends.empty_slots(4))) == "- - - - 9:c -"
  walked_handles = jobs.queue.walk().map(entry => entry.handle)
  expect jobs.add(7, "f") == "refused" and jobs.add(1, "g") == "evicted 7:a"
  expect contents(jobs.queue.shrink_to(twoends.empty_slots(2))) == "- - 2:d 5:e"
  expect first_handles.size == 5 and walked_handles.size == 4
  expect (first_handles + walked_handles).all(handle => not jobs.queue.has(handle))
  jobs.tie_all(0)
  expect jobs.popped() == "0:b 0:g"
}

test "a shrink keeps the priorities and the order of arrival, even at the ends of Int" {
  (most, least) = (Int.max_value(), Int.min_value())
  var jobs = Jobs(5, [(most, "a"), (-1, "b"), (least, "c"), (most, "d"), (0, "e")])
  expect jobs.shrink_to(4) == "{most}:d"
  var other = copy jobs
  expect other.popped() == "{least}:c -1:b 0:e {most}:a"
  jobs.tie_all(0)
  expect jobs.popped() == "0:a 0:b 0:c 0:e"
}
