// Examples of the calls that go through a whole queue: walks, previews and sweeps.
import twoends { End, Handle, Item, Queue, Upcoming }

// A queue whose values are names, and the handle that adding each one gave.
type Jobs { queue: Queue<Text>, handles: Map<Text, Handle<Text>> = Map() }

fn Jobs.new(capacity: Size, items: [(Int, Str)]) -> Jobs {
  var jobs = Jobs { queue: Queue.new(twoends.empty_slots(capacity)) }
  for (priority, name) in items {
    jobs.handles[name] = jobs.queue.add(priority, name).handle() else panic("the queue has room")
  }

  jobs
}

fn five_jobs() -> Jobs { Jobs(6, [(5, "a"), (3, "b"), (5, "c"), (9, "d"), (3, "e")]) }

// What a walk shows, in order of name.
fn Jobs.walked(self) -> Text {
  for entry in @queue.walk() { expect entry.handle == @handles[entry.value] }
  entries = @queue.walk().list().sorted_by(entry => entry.value[..])
  entries.map(entry => "{entry.priority}:{entry.value}").join(" ")
}

// What a preview shows, with the name that each handle was given for.
fn Jobs.previewed(self, end: End, places: Size) -> Text {
  var next = List.filled(places, Upcoming<Text>.empty())
  count = @queue.preview(end, edit next)
  next[..count].map(place => "{place.priority}:{@name_of(place.handle)}").join(" ")
}

fn Jobs.name_of(self, handle: Handle<Text>) -> Text {
  @handles.keys().first_where(name => @handles[name] == handle) else panic("an unknown handle")
}

// Empties the queue from its best end.
fn Jobs.popped(edit self) -> Text {
  var items = List<Text>()
  while @queue.pop_best() is some(item) { items.push("{item.priority}:{item.value}") }
  items.join(" ")
}

test "a walk shows each queued item once, with the handle that adding it gave" {
  var jobs = five_jobs()
  expect jobs.walked() == "5:a 3:b 5:c 9:d 3:e"
  _ = jobs.queue.remove(jobs.handles["c"])
  _ = jobs.queue.pop_best()
  expect jobs.walked() == "5:a 9:d 3:e"
}

test "a drained queue shows nothing, and nor does one with no slots" {
  var jobs = if each(true, false) { five_jobs() } else { Jobs(0, []) }
  _ = jobs.queue.drain()
  expect jobs.walked() == "" and jobs.previewed(each(End.all), 3) == ""
}

test "values that a drain left behind aren't shown among newer ones" {
  var jobs = five_jobs()
  _ = jobs.queue.drain()
  jobs.handles["f"] = try jobs.queue.add(4, "f").handle()
  expect jobs.walked() == "4:f" and jobs.previewed(each(End.all), 3) == "4:f"
}

test "a preview shows what pops at either end would give, and takes nothing out" {
  var jobs = five_jobs()
  expect jobs.previewed(:best, 3) == "3:b 3:e 5:a"
  expect jobs.previewed(:worst, 3) == "9:d 5:c 5:a"
  expect jobs.previewed(:best, 8) == "3:b 3:e 5:a 5:c 9:d"
  expect jobs.previewed(each(End.all), 0) == ""
  expect jobs.popped() == "3:b 3:e 5:a 5:c 9:d"
}

test "the handle in a place that was never filled finds nothing" {
  expect not five_jobs().queue.has(Upcoming<Text>.empty().handle)
}
