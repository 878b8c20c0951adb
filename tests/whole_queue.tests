// Examples of the calls that go through a whole queue: walks, previews and sweeps.
import twoends { End, Handle, Item, Queue, Swept, Upcoming }
import ./helpers { Jobs, Ticket }

fn five_jobs() -> Jobs { Jobs(6, [(5, "a"), (3, "b"), (5, "c"), (9, "d"), (3, "e")]) }

test "a walk shows each queued item once, with the handle that adding it gave" {
  var jobs = five_jobs()
  expect jobs.walked() == "5:a 3:b 5:c 9:d 3:e"
  _ = jobs.queue.remove(jobs.handles["c"])
  _ = jobs.queue.pop_best()
  expect jobs.walked() == "5:a 9:d 3:e"
}

test "a drained queue shows nothing, and nor does one with no slots" {
  var jobs = if each(true, false) { five_jobs() } else { Jobs(0, []) }
  _ = jobs.queue.drain()
  expect jobs.walked() == "" and jobs.previewed(each(End.all), 3) == ""
  expect jobs.sweep(_ => :remove) == "asked 0, removed 0, changed 0, handed back []"
}

test "values that a drain left behind aren't shown among newer ones" {
  var jobs = five_jobs()
  _ = jobs.queue.drain()
  expect jobs.add(4, "f") == "added"
  expect jobs.walked() == "4:f" and jobs.previewed(each(End.all), 3) == "4:f"
  expect jobs.sweep(_ => :remove) == "asked 1, removed 1, changed 0, handed back [4:f]"
}

test "a preview shows what pops at either end would give, and takes nothing out" {
  var jobs = five_jobs()
  expect jobs.previewed(:best, 3) == "3:b 3:e 5:a"
  expect jobs.previewed(:worst, 3) == "9:d 5:c 5:a"
  expect jobs.previewed(:best, 8) == "3:b 3:e 5:a 5:c 9:d"
  expect jobs.previewed(each(End.all), 0) == ""
  expect jobs.popped() == "3:b 3:e 5:a 5:c 9:d"
}

test "the handle in a place that was never filled finds nothing" {
  expect not five_jobs().queue.has(Upcoming<Text>.empty().handle)
}

test "a sweep counts only the priorities that differ, and ties still go by arrival" {
  var jobs = five_jobs()
  outcome = jobs.sweep(entry => match entry.value {
    "b" => :remove
    "c" => :keep
    else => :reprioritize(3)
  })

  expect outcome == "asked 5, removed 1, changed 2, handed back [3:b]"
  expect jobs.queue.get(jobs.handles["d"]) is some(entry)
    and entry.priority == 3
    and entry.value == "d"
  expect jobs.popped() == "3:a 3:d 3:e 5:c"
}

test "a sweep makes room in a full queue, and a removed item's handle stays dead" {
  var jobs = Jobs(3, [(1, "a"), (2, "b"), (3, "c")])
  _ = jobs.sweep(entry => match entry.value {
    "a" => :reprioritize(7)
    "b" => :remove
    else => :keep
  })

  expect jobs.queue.add(9, "d") is :added(_)
  expect jobs.queue.remove(jobs.handles["b"]) is none and jobs.queue.size == 3
  expect jobs.queue.add(7, "e") is :replaced(_, Item { priority: 9, value: "d" })
  expect jobs.queue.add(7, "f") is :refused(_)
  expect jobs.queue.drain().map(slot => "{slot.priority}:{slot.value()}").join(" ") == "3:c 7:a 7:e"
}

test "a sweep can turn the order round, and give any priority" {
  var jobs = Jobs(4, [(10, "a"), (20, "b"), (30, "c"), (40, "d")])
  expect jobs.sweep(entry => :reprioritize(-entry.priority))
    == "asked 4, removed 0, changed 4, handed back []"
  expect jobs.queue.best() is some(best) and best.priority == -40 and best.value == "d"
  expect jobs.queue.worst() is some(worst) and worst.priority == -10 and worst.value == "a"

  (most, least) = (Int.max_value(), Int.min_value())
  _ = jobs.sweep(entry => :reprioritize(if entry.value is "b" | "d" { most } else { least }))
  expect jobs.previewed(:worst, 4) == "{most}:d {most}:b {least}:c {least}:a"
}

fn add_tickets(edit queue: Queue<Ticket>) -> List<Handle<Ticket>> {
  List.filled_by(300, number => {
    queue.add(number % 7, Ticket { number }).handle() else panic("the queue has room")
  })
}

test "a rule can keep state, and the values needn't be ones that can be copied" {
  var queue = Queue<Ticket>.new(twoends.empty_slots(300))
  handles = add_tickets(edit queue)
  var asked = List<Int>(), gone = List<Ticket>()
  first = queue.sweep(
    entry => {
      asked.push(entry.value.number)
      if asked.size <= 100 { :remove } else { :keep }
    },
    (_, take item) => gone.push(item.value),
  )

  expect first == Swept { removed: 100, changed: 0 }
    and asked.sorted() == List.filled_by(300, n => n)
  expect gone.map(ticket => ticket.number).sorted() == asked[..100].sorted()
  expect queue.walk().map(entry => entry.value.number).sorted() == asked[100..].sorted()
  var next = [Upcoming<Ticket>.empty(); 1]
  expect queue.preview(:best, edit next) == 1 and next[0].handle == queue.best()?.handle

  expect queue.sweep(_ => :remove, (_, take _) => {}) == Swept { removed: 200, changed: 0 }
  expect queue.is_empty()
  _ = add_tickets(edit queue)
  expect handles.all(handle => not queue.has(handle))
  queue = Queue.new(queue.into_slots())
  _ = add_tickets(edit queue)
  expect handles.all(handle => not queue.has(handle))
}
