// Examples of moving a queue onto another array.
import twoends { Item, Upcoming }
import ./helpers { Jobs, contents, outcome_of }

test "a full queue that moves has room, and newcomers arrive after its items" {
  var jobs = Jobs(3, [(5, "a"), (3, "b"), (5, "c")])
  expect jobs.add(5, "d") == "refused"
  expect jobs.grow_to(5) == 3 and jobs.queue.size == 3 and not jobs.queue.is_full()
  expect jobs.add(5, "d") == "added" and jobs.add(9, "e") == "added"
  expect jobs.add(9, "f") == "refused" and jobs.add(4, "g") == "evicted 9:e"
  expect jobs.popped() == "3:b 4:g 5:a 5:c 5:d"
}

test "each item keeps its handle through a move" {
  var jobs = Jobs(4, [(5, "a"), (3, "b"), (5, "c"), (9, "d")])
  _ = jobs.queue.pop_best()
  expect jobs.grow_to(8) == 4 and jobs.walked() == "5:a 5:c 9:d"
  expect jobs.queue.reprioritize(jobs.handles["d"], 5) == 9
  expect jobs.queue.remove(jobs.handles["a"]) == Item<Text> { priority: 5, value: "a" }
  var next = [Upcoming<Text>.empty(); 4]
  expect jobs.queue.preview(:worst, edit next) == 2
  expect next[..2].map(place => (place.priority, place.handle))
    == [(5, jobs.handles["d"]), (5, jobs.handles["c"])]
}

test "a move onto fewer slots is refused, and one onto as many is accepted" {
  var jobs = Jobs(4, [(1, "a")])
  expect jobs.queue.move_to(twoends.empty_slots(3)) is :refused(slots) and slots.size == 3
  expect jobs.queue.capacity() == 4 and jobs.found("a") == "1:a"
  expect jobs.grow_to(4) == 4 and jobs.found("a") == "1:a"
}

test "a queue with no slots can move, and then take a batch" {
  var jobs = Jobs(0, []), reports = List<Text>()
  expect jobs.grow_to(2) == 0
  batch: List<Item<Text>> = [(7, "a"), (7, "b"), (6, "c"), (7, "d")].map(((priority, name)) => {
    Item<Text> { priority, value: name }
  })

  jobs.queue.load(batch, (_, take admission) => reports.push(outcome_of(admission)))
  expect reports == ["added", "added", "evicted 7:b", "refused"]
  expect contents(jobs.queue.drain()) == "6:c 7:a"
}

test "values that a drain left behind are in neither array after a move" {
  var jobs = Jobs(3, [(1, "a"), (2, "b"), (3, "c")])
  _ = jobs.queue.drain()
  expect jobs.add(4, "d") == "added"
  expect jobs.grow_to(4) == 3 and jobs.walked() == "4:d"
}

test "a refused array comes back with its values" {
  var jobs = Jobs(4, [(1, "a")]), other = Jobs(3, [(8, "y"), (7, "x")])
  offered = other.queue.into_slots()
  expect jobs.queue.move_to(offered) is :refused(slots) and contents(slots) == "7:x 8:y -"
  expect jobs.walked() == "1:a"
}
