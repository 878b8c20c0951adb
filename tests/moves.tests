// Examples of moving a queue onto another array, and of shrinking it.
import twoends { Handle, Item, Queue, Slot, Upcoming }
import ./helpers { Jobs, contents, outcome_of }

test "a full queue that moves has room, and newcomers arrive after its items" {
  var jobs = Jobs(3, [(5, "a"), (3, "b"), (5, "c")])
  expect jobs.add(5, "d") == "refused"
  expect jobs.grow_to(5) == 3 and jobs.queue.size == 3 and not jobs.queue.is_full()
  expect jobs.add(5, "d") == "added" and jobs.add(9, "e") == "added"
  expect jobs.add(9, "f") == "refused" and jobs.add(4, "g") == "evicted 9:e"
  expect jobs.popped() == "3:b 4:g 5:a 5:c 5:d"
}

test "each item keeps its handle through a move" {
  var jobs = Jobs(4, [(5, "a"), (3, "b"), (5, "c"), (9, "d")])
  _ = jobs.queue.pop_best()
  expect jobs.grow_to(8) == 4 and jobs.walked() == "5:a 5:c 9:d"
  expect jobs.queue.reprioritize(jobs.handles["d"], 5) == 9
  expect jobs.queue.remove(jobs.handles["a"]) == Item<Text> { priority: 5, value: "a" }
  var next = [Upcoming<Text>.empty(); 4]
  expect jobs.queue.preview(:worst, edit next) == 2
  expect next[..2].map(place => (place.priority, place.handle))
    == [(5, jobs.handles["d"]), (5, jobs.handles["c"])]
}

test "a move onto fewer slots is refused, and one onto as many is accepted" {
  var jobs = Jobs(4, [(1, "a")])
  expect jobs.queue.move_to(twoends.empty_slots(3)) is :refused(slots) and slots.size == 3
  expect jobs.queue.capacity() == 4 and jobs.found("a") == "1:a"
  expect jobs.grow_to(4) == 4 and jobs.found("a") == "1:a"
}

test "a queue with no slots can move, and then take a batch" {
  var jobs = Jobs(0, []), reports = List<Text>()
  expect jobs.grow_to(2) == 0
  batch: List<Item<Text>> = [(7, "a"), (7, "b"), (6, "c"), (7, "d")].map(((priority, name)) => {
    Item<Text> { priority, value: name }
  })

  jobs.queue.load(batch, (_, take admission) => reports.push(outcome_of(admission)))
  expect reports == ["added", "added", "evicted 7:b", "refused"]
  expect contents(jobs.queue.drain()) == "6:c 7:a"
}

test "a queue that gave its array back has no room until it moves, and its handles stay dead" {
  var jobs = Jobs(2, [(1, "a")])
  expect contents(jobs.queue.into_slots()) == "1:a -"
  expect jobs.queue.capacity() == 0 and jobs.add(1, "x") == "refused"
  expect jobs.grow_to(2) == 0 and jobs.add(5, "b") == "added"
  expect jobs.found("a") is none and jobs.popped() == "5:b"
}

test "a copy that's made on purpose keeps its items when the original's array is taken back" {
  var jobs = Jobs(2, [(1, "a")])
  var saved = copy jobs
  expect contents(jobs.queue.into_slots()) == "1:a -"
  expect saved.found("a") == "1:a" and saved.popped() == "1:a"
}

test "values that a drain left behind are in neither array after a move" {
  var jobs = Jobs(3, [(1, "a"), (2, "b"), (3, "c")])
  _ = jobs.queue.drain()
  expect jobs.add(4, "d") == "added"
  expect jobs.grow_to(4) == 3 and jobs.walked() == "4:d"
}

test "a refused array comes back with its values" {
  var jobs = Jobs(4, [(1, "a")]), other = Jobs(3, [(8, "y"), (7, "x")])
  offered = other.queue.into_slots()
  expect jobs.queue.move_to(offered) is :refused(slots) and contents(slots) == "7:x 8:y -"
  expect jobs.walked() == "1:a"
}

test "a handle from before a move finds nothing in a new queue on the old array" {
  var jobs = Jobs(2, [(1, "a"), (2, "b")])
  _ = jobs.queue.pop_best()
  :moved(slots) = jobs.queue.move_to(twoends.empty_slots(4)) else panic("the move was refused")
  var later = Jobs { queue: Queue.new(slots[each(0, 1)..]), handles: jobs.handles }
  for name in ["x", "y"] { _ = later.add(1, name) }
  expect later.found("a") is none and later.found("b") is none
}

// The array of a queue that has admitted x and y, and their handles.
fn used_array(source: Str) -> (List<Slot<Text>>, List<Handle<Text>>) {
  var jobs = Jobs(2, [(1, "x"), (2, "y")])
  slots = match source {
    "into_slots" => jobs.queue.into_slots()
    "drain" => copy jobs.queue.drain()
    else => match jobs.queue.move_to(twoends.empty_slots(2)) {
      :moved(old_slots) => old_slots
      :refused(_) => panic("the move was refused")
    }
  }

  (slots, jobs.handles.values())
}

test "a move is refused if a handle from the array's earlier queue could find an item" {
  (used, earlier) = used_array(each("into_slots", "drain", "move_to"))
  var jobs = Jobs(2, [(5, "a")])
  expect jobs.handles["a"] == earlier[0]

  // One used slot is enough, wherever it is.
  var offered = twoends.empty_slots<Text>(3)
  offered.insert(each(0..=3), used[each(0, 1)])
  expect jobs.queue.move_to(offered) is :refused(slots) and contents(slots) == contents(offered)
  expect jobs.queue.capacity() == 2 and jobs.walked() == "5:a"
}

test "an empty queue can move onto a used array, whose earlier handles stay dead" {
  (used, earlier) = used_array(each("into_slots", "drain", "move_to"))
  var jobs = Jobs(1, [])
  expect jobs.queue.move_to(used) is :moved(_) and jobs.queue.is_empty()
  expect jobs.add(5, "a") == "added" and jobs.add(5, "b") == "added"
  expect earlier.all(handle => not jobs.queue.has(handle))
}

test "a used array is accepted as soon as every queued item is too late to clash" {
  (used, earlier) = used_array(each("into_slots", "drain", "move_to"))
  var jobs = Jobs(2, [(1, "a"), (2, "b")])
  _ = jobs.queue.pop_best()
  _ = jobs.add(3, "c")
  expect jobs.queue.move_to(used) is :refused(_)
  expect jobs.queue.pop_best()?.value == "b"
  expect jobs.queue.move_to(used) is :moved(_) and jobs.walked() == "3:c"
  expect jobs.add(3, "d") == "added" and earlier.all(handle => not jobs.queue.has(handle))
  expect jobs.popped() == "3:c 3:d"
}

test "an old handle finds nothing after a queue shrinks to no slots and grows again" {
  var jobs = Jobs(4, [(1, "backup")])
  expect jobs.popped() == "1:backup"
  expect jobs.shrink_to(0) == "" and jobs.add(1, "x") == "refused"
  expect jobs.grow_to(4) == 0 and jobs.add(5, "payroll") == "added"
  backup = jobs.handles["backup"]
  expect jobs.queue.get(backup) is none and jobs.queue.reprioritize(backup, 1) is none
  expect jobs.queue.remove(backup) is none
  expect jobs.popped() == "5:payroll"
}

test "old handles stay dead however often a queue shrinks to no slots" {
  var jobs = Jobs(4, [])
  for round in 0..3 {
    for number in 0..4 { expect jobs.add(number, "{round}.{number}") == "added" }
    _ = jobs.popped()
    expect jobs.shrink_to(0) == "" and jobs.grow_to(4) == 0
  }

  earlier = jobs.handles.values()
  for name in ["a", "b", "c", "d"] { expect jobs.add(1, name) == "added" }
  expect earlier.size == 12 and earlier.all(handle => not jobs.queue.has(handle))
  for name in ["a", "b", "c", "d"] { expect jobs.found(name) == "1:{name}" }
}

test "a shrink remembers which job came first" {
  var jobs = Jobs(8, [(60, "backup"), (5, "alert")])
  expect jobs.shrink_to(2) == ""
  backup = try jobs.queue.worst()?.handle
  expect jobs.queue.reprioritize(backup, 5) == 60
  expect jobs.popped() == "5:backup 5:alert"
}

test "a newcomer arrives after the jobs that stayed through a shrink" {
  var jobs = Jobs(8, [(60, "backup"), (5, "alert"), (30, "invoice")])
  expect jobs.shrink_to(4) == ""
  expect jobs.queue.best() is some(best) and best.priority == 5 and best.value == "alert"
  expect jobs.queue.worst() is some(worst) and worst.priority == 60 and worst.value == "backup"
  expect jobs.add(5, "report") == "added"
  jobs.tie_all(5)
  expect jobs.popped() == "5:backup 5:alert 5:invoice 5:report"
}

test "if the jobs don't all fit, the best stay in their order of arrival, and the rest come back" {
  var jobs = Jobs(8, [(9, "a"), (3, "b"), (9, "c"), (5, "d"), (9, "e")])
  expect jobs.shrink_to(3) == "9:c 9:e"
  expect jobs.found("c") is none and jobs.found("e") is none
  var other = copy jobs
  expect jobs.queue.is_full() and other.popped() == "3:b 5:d 9:a"
  jobs.tie_all(1)
  expect jobs.popped() == "1:a 1:b 1:d"
}
