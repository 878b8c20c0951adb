// What the tests share. In their texts, `5:a` is the value a with priority 5, and `-` is an empty
// slot.
import twoends { Admission, End, Entry, Handle, Queue, Slot, Swept, Upcoming, Verdict }

// A value that can't be copied.
pub unique type Ticket { pub number: Int }

// A queue whose values count up from 0, in the order that they were offered.
pub fn queue_of(capacity: Size, priorities: [Int]) -> Queue<Int> {
  var queue = Queue<Int>.new(twoends.empty_slots(capacity))
  for number, priority in priorities { _ = queue.add(priority, number) }
  queue
}

// A queue whose values are names, and the handle that adding each one gave.
pub data Jobs { queue: Queue<Text>, handles: Map<Text, Handle<Text>> = Map() }

pub fn Jobs.new(capacity: Size, items: [(Int, Str)]) -> Jobs {
  var jobs = Jobs { queue: Queue.new(twoends.empty_slots(capacity)) }
  for (priority, name) in items { expect jobs.add(priority, name) == "added" }
  jobs
}

pub fn Jobs.add(edit self, priority: Int, name: Str) -> Text {
  admission = @queue.add(priority, name)
  if admission.handle() is some(handle) { @handles[name] = handle }
  outcome_of(admission)
}

pub fn outcome_of(admission: Admission<Text>) -> Text {
  match admission {
    :added(_) => "added"
    :replaced(_, item) => "evicted {item.priority}:{item.value}"
    :refused(_) => "refused"
  }
}

// What a name's handle finds.
pub fn Jobs.found(self, name: Str) -> Text? {
  @queue.get(@handles[name]).map(entry => "{entry.priority}:{entry.value}")
}

// What a walk shows, in order of name.
pub fn Jobs.walked(self) -> Text {
  for entry in @queue.walk() { expect entry.handle == @handles[entry.value] }
  entries = @queue.walk().list().sorted_by(entry => entry.value[..])
  entries.map(entry => "{entry.priority}:{entry.value}").join(" ")
}

// What a preview shows, with the name that each handle was given for.
pub fn Jobs.previewed(self, end: End, places: Size) -> Text {
  var next = List.filled(places, Upcoming<Text>.empty())
  count = @queue.preview(end, edit next)
  next[..count].map(place => "{place.priority}:{@name_of(place.handle)}").join(" ")
}

fn Jobs.name_of(self, handle: Handle<Text>) -> Text {
  @handles.keys().first_where(name => @handles[name] == handle) else panic("an unknown handle")
}

// Sweeps the queue, and tells what happened.
pub fn Jobs.sweep(edit self, rule: fn(Entry<Text>) -> Verdict) -> Text {
  var asked = 0, gone = List<Text>()
  Swept { removed, changed } = @queue.sweep(
    entry => {
      expect entry.handle == @handles[entry.value]
      asked += 1
      rule(entry)
    },
    (handle, take item) => {
      expect handle == @handles[item.value]
      gone.push("{item.priority}:{item.value}")
    },
  )

  "asked {asked}, removed {removed}, changed {changed}, handed back [{gone.join(" ")}]"
}

// Empties the queue from its best end.
pub fn Jobs.popped(edit self) -> Text {
  var items = List<Text>()
  while @queue.pop_best() is some(item) { items.push("{item.priority}:{item.value}") }
  items.join(" ")
}

// Gives every job one priority, so that pops show their order of arrival.
pub fn Jobs.tie_all(edit self, priority: Int) {
  _ = @queue.sweep(_ => :reprioritize(priority), (_, take _) => {})
}

// Moves onto a new array, and returns how many slots came back. They must all be empty.
pub fn Jobs.grow_to(edit self, capacity: Size) -> Size {
  :moved(slots) = @queue.move_to(twoends.empty_slots(capacity)) else panic("the move was refused")
  expect slots.all(slot => slot.is_empty()) and @queue.capacity() == capacity
  slots.size
}

// Shrinks by README.md's steps, and returns the items that didn't fit.
pub fn Jobs.shrink_to(edit self, capacity: Size) -> Text {
  var old_slots = @queue.shrink_to(twoends.empty_slots(capacity)), rest = List<Text>()
  for edit slot in old_slots {
    if slot.take_item() is some(item) { rest.push("{item.priority}:{item.value}") }
  }

  expect @queue.capacity() == capacity
  rest.join(" ")
}

// What each slot of an array holds.
pub fn contents(slots: [Slot<Text>]) -> Text {
  slots.map(slot => if slot.is_empty() { "-" } else { "{slot.priority}:{slot.value()}" }).join(" ")
}
