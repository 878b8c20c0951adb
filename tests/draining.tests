// Examples of emptying a queue into its array, by `drain` or `into_slots`.
import twoends { End, Item, Queue }
import ./helpers { Jobs, Ticket, contents, outcome_of }

test "a drained item can be taken from its slot, once" {
  var queue = Queue<Ticket>.new(twoends.empty_slots(1))
  _ = queue.add(1, Ticket { number: 10 })
  edit slot = queue.drain()[0]
  expect slot.take_item()?.value.number == 10
  expect slot.is_empty() and slot.take_item() is none
}

test "the array comes back with the queued items in order, and nothing from an earlier drain" {
  var jobs = Jobs(4, [(1, "a"), (2, "b"), (3, "c"), (4, "d")])
  _ = jobs.queue.drain()
  expect jobs.add(9, "e") == "added" and jobs.add(7, "f") == "added"
  expect contents(jobs.queue.into_slots()) == "7:f 9:e - -"
}

fn run_all(edit jobs: Queue<Text>) -> List<Text> {
  jobs.into_slots().filter(slot => not slot.is_empty()).map(slot => slot.value())
}

test "a function that's lent a queue and takes its array back runs each job once" {
  var jobs = Queue<Text>.new(twoends.empty_slots(4))
  _ = jobs.add(2, "invoice")
  _ = jobs.add(1, "payroll")
  expect run_all(edit jobs) == ["payroll", "invoice"]
  expect run_all(edit jobs) == []
  expect jobs.size == 0
}

test "a queue that gave its array back has no room until it moves, and its handles stay dead" {
  var jobs = Jobs(2, [(1, "a")])
  expect contents(jobs.queue.into_slots()) == "1:a -"
  expect jobs.queue.capacity() == 0 and jobs.add(1, "x") == "refused"
  expect jobs.grow_to(2) == 0 and jobs.add(5, "b") == "added"
  expect jobs.found("a") is none and jobs.popped() == "5:b"
}

test "a queue that gave its array back is both empty and full, and every call finds it so" {
  var jobs = Jobs(2, [(2, "a"), (1, "b")]), reports = List<Text>()
  expect contents(jobs.queue.into_slots()) == "1:b 2:a"
  expect jobs.queue.is_empty() and jobs.queue.is_full()
  expect jobs.walked() == "" and jobs.previewed(each(End.all), 2) == ""
  batch: List<Item<Text>> = [Item { priority: 1, value: "c" }, Item { priority: 0, value: "d" }]
  jobs.queue.load(batch, (_, take admission) => reports.push(outcome_of(admission)))
  expect reports == ["refused", "refused"]
  expect jobs.queue.drain().is_empty() and jobs.queue.into_slots().is_empty()
}
