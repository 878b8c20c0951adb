// Examples of the calls that go through a whole queue: walks, previews and sweeps.
import twoends { Handle, Item, Queue }

// A queue whose values are names, and the handle that adding each one gave.
type Jobs { queue: Queue<Text>, handles: Map<Text, Handle<Text>> = Map() }

fn Jobs.new(capacity: Size, items: [(Int, Str)]) -> Jobs {
  var jobs = Jobs { queue: Queue.new(twoends.empty_slots(capacity)) }
  for (priority, name) in items {
    jobs.handles[name] = jobs.queue.add(priority, name).handle() else panic("the queue has room")
  }

  jobs
}

fn five_jobs() -> Jobs { Jobs(6, [(5, "a"), (3, "b"), (5, "c"), (9, "d"), (3, "e")]) }

// What a walk shows, in order of name.
fn Jobs.walked(self) -> Text {
  for entry in @queue.walk() { expect entry.handle == @handles[entry.value] }
  entries = @queue.walk().list().sorted_by(entry => entry.value[..])
  entries.map(entry => "{entry.priority}:{entry.value}").join(" ")
}

test "a walk shows each queued item once, with the handle that adding it gave" {
  var jobs = five_jobs()
  expect jobs.walked() == "5:a 3:b 5:c 9:d 3:e"
  _ = jobs.queue.remove(jobs.handles["c"])
  _ = jobs.queue.pop_best()
  expect jobs.walked() == "5:a 9:d 3:e"
}

test "a drained queue shows nothing, and nor does one with no slots" {
  var jobs = if each(true, false) { five_jobs() } else { Jobs(0, []) }
  _ = jobs.queue.drain()
  expect jobs.walked() == ""
}

test "values that a drain left behind aren't shown among newer ones" {
  var jobs = five_jobs()
  _ = jobs.queue.drain()
  jobs.handles["f"] = try jobs.queue.add(4, "f").handle()
  expect jobs.walked() == "4:f"
}
