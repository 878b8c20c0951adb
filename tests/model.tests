// Compares the queue with a plain list, which is written from SPEC.md and shares no code with it.
import random
import twoends { Admission, End, Entry, Handle, Item, Queue, Slot, Swept, Upcoming, Verdict }

// Each value is the number of items that were offered before it, so it also gives the arrival.
type Model { capacity: Size, items: List<Item<Int>> = [] }

fn Model.insert(edit self, item: Item<Int>) {
  ahead = @items.count(other => (other.priority, other.value) < (item.priority, item.value))
  @items.insert(ahead, item)
}

// Returns the item that there's no room for, which may be the new one.
fn Model.add(edit self, item: Item<Int>) -> Item<Int>? {
  @insert(item)
  if @items.size > @capacity { @items.pop() } else { none }
}

fn Model.pop_best(edit self) -> Item<Int>? {
  if @items.is_empty() { none } else { @items.remove(0) }
}

fn Model.get(self, value: Int) -> Item<Int>? { @items.first_where(item => item.value == value) }

fn Model.remove(edit self, value: Int) -> Item<Int>? {
  @items.remove(try @items.find_where(item => item.value == value))
}

fn Model.reprioritize(edit self, value: Int, priority: Int) -> Int? {
  item = try @remove(value)
  @insert(Item { priority, value })
  item.priority
}

// Returns whether the move is accepted. The array was last used once `used_until` items had been
// offered, and none of those may still be queued.
fn Model.move_to(edit self, capacity: Size, used_until: Size) -> Bool {
  if capacity < @capacity or @items.any(item => item.value < used_until) { return false }
  @capacity = capacity
  true
}

// Returns the items that no longer fit.
fn Model.shrink_to(edit self, capacity: Size) -> List<Item<Int>> {
  @capacity = capacity
  @items.split_off(min(capacity, @items.size))
}

// How many more slots a move offers than the queue has. It's small, so that queues still fill up.
type Growth = Int where -2 <= it <= 9

// How many slots a shrink gives up. It's small, so that queues don't spend their time with none.
type Cut = Int where 0 <= it <= 6

// A u16 picks one of the handles that have been given out, whether or not its item has left. A
// sweep gives its verdicts in turn, and starts on them again if they run out. `move_back` and
// `shrink_back` offer the array that last came back, cut or lengthened to size.
type Step =
  | add(Int)
  | load(List<Int>)
  | pop_best
  | pop_worst
  | drain
  | start_over
  | remove(u16)
  | reprioritize(u16, Int)
  | sweep(List<Verdict>)
  | move(Growth)
  | move_back(Growth)
  | shrink(Cut)
  | shrink_back(Cut)

// A queue and its model, which take each step together. `handles` has each handle with its value,
// and `retired` has those that a shrink replaced.
type Pair {
  queue: Queue<Int>,
  model: Model,
  offered: Size = 0,
  handles: List<(Handle<Int>, Int)> = [],
  retired: List<Handle<Int>> = [],
  spare: List<Slot<Int>> = [],
  spare_used_until: Size = 0,
}

fn Pair.new(capacity: Size) -> Pair {
  Pair { queue: Queue.new(twoends.empty_slots(capacity)), model: Model { capacity } }
}

fn Pair.step(edit self, step: Step) {
  match step {
    :add(priority) => @check_admission(priority, @queue.add(priority, @offered))
    :load(priorities) => @load(priorities)
    :drain => @drain()
    :sweep(verdicts) => @sweep(verdicts)
    :move(growth) => @move(@model.capacity + growth, [])
    :move_back(growth) => @move(@model.capacity + growth, @spare)
    :shrink(fewer) => @shrink(max(@model.capacity - fewer, 0), [])
    :shrink_back(fewer) => @shrink(max(@model.capacity - fewer, 0), @spare)
    :start_over => @start_over()
    :pop_best => expect @queue.pop_best() == @model.pop_best()
    :pop_worst => expect @queue.pop_worst() == @model.items.pop()
    :remove(pick) => if @picked(pick) is some((handle, value)) {
      expect @queue.remove(handle) == @model.remove(value)
    }
    :reprioritize(pick, priority) => if @picked(pick) is some((handle, value)) {
      expect @queue.reprioritize(handle, priority) == @model.reprioritize(value, priority)
    }
  }

  expect @queue.size == @model.items.size and @queue.capacity() == @model.capacity
  expect item_of(@queue.best()) == @model.items.first()
  expect item_of(@queue.worst()) == @model.items.last()
}

// The model has no batches, and takes the items one at a time.
fn Pair.load(edit self, priorities: [Int]) {
  batch =
    List.filled_by(priorities.size, i => Item<Int> { priority: priorities[i], value: @offered + i })
  var admissions = List<Admission<Int>>()
  @queue.load(batch, (index, take admission) => {
    expect index == admissions.size
    admissions.push(admission)
  })

  expect admissions.size == batch.size
  for index, admission in admissions { @check_admission(priorities[index], admission) }
}

// Afterward this shuffles the slots and leaves values in half of them, as a caller might.
fn Pair.drain(edit self) {
  edit slots = @queue.drain()
  expect slots.map(slot => Item<Int> { priority: slot.priority, value: slot.value() })
    == @model.items
  for index in 0..slots.size by 2 { expect slots[index].take_item() == @model.items[index] }
  slots.reverse()
  @model.items.clear()
}

// Takes the array back, and makes a new queue on it.
fn Pair.start_over(edit self) {
  var slots = @queue.into_slots()
  for index in 0..slots.size { expect slots[index].take_item() == @model.items.get(index) }
  @model.items.clear()

  // Nothing that was handed back is still queued.
  expect @queue.is_empty()
  @check_contents()

  // A queue that's made on no slots can't know of earlier ones, so their handles aren't for it.
  if slots.is_empty() { self = Pair(0) }
  @queue = Queue.new(slots)
}

// The model has no sweeps, and takes each verdict as a single change.
fn Pair.sweep(edit self, verdicts: [Verdict]) {
  var answers = List<(Handle<Int>, Item<Int>, Verdict)>(), gone = List<(Handle<Int>, Item<Int>)>()
  swept = @queue.sweep(
    entry => {
      verdict = if verdicts.is_empty() { :keep } else { verdicts[answers.size % verdicts.size] }
      answers.push((entry.handle, Item { priority: entry.priority, value: entry.value }, verdict))
      verdict
    },
    (handle, take item) => gone.push((handle, item)),
  )

  expect answers.map(answer => answer.1).sorted_by(item => (item.priority, item.value))
    == @model.items
  var removed = List<(Handle<Int>, Item<Int>)>(), changed: Size = 0
  for (handle, item, verdict) in answers {
    expect handle == @handle_of(item.value)
    match verdict {
      :keep => {}
      :reprioritize(priority) =>
        changed += Int(@model.reprioritize(item.value, priority) != priority)
      :remove => removed.push((handle, @model.remove(item.value) else panic("it was queued")))
    }
  }

  expect gone == removed and swept == Swept { removed: removed.size, changed }
}

// Offers an array that starts with as many of the `used` slots as fit.
fn Pair.move(edit self, wanted: Int, take used: List<Slot<Int>>) {
  (before, capacity) = (@model.capacity, max(wanted, 0))
  used.truncate(capacity)
  is_accepted = @model.move_to(capacity, if used.is_empty() { 0 } else { @spare_used_until })
  match @queue.move_to(used + twoends.empty_slots<Int>(capacity - used.size)) {
    :refused(slots) => expect not is_accepted and slots.size == capacity
    :moved(slots) => {
      expect is_accepted and slots.size == before and slots.all(slot => slot.is_empty())
      @spare = slots
      @spare_used_until = @offered
    }
  }
}

fn Pair.shrink(edit self, capacity: Size, take used: List<Slot<Int>>) {
  before = @model.capacity
  used.truncate(capacity)
  @spare = @queue.shrink_to(used + twoends.empty_slots<Int>(capacity - used.size))
  rest = @spare.filter(slot => not slot.is_empty())
  expect rest.map(slot => Item<Int> { priority: slot.priority, value: slot.value() })
    == @model.shrink_to(capacity)
  expect @spare.size == before

  // The items that stay get new handles, which no earlier array has known.
  @spare_used_until = 0
  for entry in @queue.walk() {
    edit held = @handles[@index_of(entry.value)]
    @retired.push(replace(edit held.0, entry.handle))
  }
}

// Adds an item to the model, and expects the same to happen as did in the queue.
fn Pair.check_admission(edit self, priority: Int, admission: Admission<Int>) {
  item = Item<Int> { priority, value: @offered }
  @offered += 1
  left_out = @model.add(item)
  match admission {
    :added(_) => expect left_out is none
    :replaced(_, evicted) => expect left_out == evicted and evicted != item
    :refused(refused) => expect left_out == item and refused == item
  }

  if admission.handle() is some(handle) { @handles.push((handle, item.value)) }
}

fn Pair.picked(self, pick: u16) -> (Handle<Int>, Int)? {
  if @handles.is_empty() { none } else { @handles[Int(pick) % @handles.size] }
}

fn item_of(found: Entry<Int>?) -> Item<Int>? {
  entry = try found
  Item { priority: entry.priority, value: entry.value }
}

// Checks all that the queue shows without being changed.
fn Pair.check_contents(self) {
  @check_handles()
  @check_walk()
  @check_previews([@queue.size + 1, @queue.size / 2, 3])
}

fn Pair.check_handles(self) {
  expect @retired.all(handle => not @queue.has(handle))
  for (handle, value) in @handles {
    expect item_of(@queue.get(handle)) == @model.get(value)
    expect @queue.has(handle) == (@model.get(value) is not none)
    if @queue.get(handle) is some(entry) { expect entry.handle == handle }
  }
}

fn Pair.check_walk(self) {
  var walked = List<Item<Int>>()
  for entry in @queue.walk() {
    expect entry.handle == @handle_of(entry.value)
    walked.push(Item { priority: entry.priority, value: entry.value })
  }

  expect walked.sorted_by(item => (item.priority, item.value)) == @model.items
}

// All the previews share one array, so each finds what the last one left there.
fn Pair.check_previews(self, sizes: [Size]) {
  var places = List.filled(sizes.max() else 0, Upcoming<Int>.empty())
  for end in End.all {
    in_order = if end == :best { copy @model.items } else { @model.items.reversed() }
    for size in sizes {
      count = @queue.preview(end, edit places[..size])
      expect places[..count].map(place => (place.handle, place.priority))
        == in_order.first_items(size).map(item => (@handle_of(item.value), item.priority))
    }
  }
}

// The handle that an item was last given.
fn Pair.handle_of(self, value: Int) -> Handle<Int> { @handles[@index_of(value)].0 }

fn Pair.index_of(self, value: Int) -> Size {
  @handles.partition_point(((_, admitted)) => admitted < value)
}

// Takes everything out from both ends, which shows a key that's out of place deep in the heap.
// A copy is drained as well, and so is one whose items all tie, which shows their order of arrival.
fn Pair.finish(edit self) {
  @check_contents()
  var other = copy self, tied = copy self
  other.step(:drain)
  tied.step(:sweep([:reprioritize(0)]))
  tied.step(:drain)
  while not @model.items.is_empty() {
    @step(:pop_best)
    @step(:pop_worst)
  }

  @check_contents()
}

type Capacity = Int where 0 <= it <= 12

test "a small queue agrees with the model" (capacity: Capacity, steps: List<Step>) {
  var pair = Pair(capacity)
  for step in steps {
    pair.step(step)
    pair.check_contents()
  }

  pair.finish()
}

fn random_step(edit rng: random.Rng, priorities: Int) -> Step {
  if rng.below(40) == 0 {
    return :load(List.filled_by(rng.below(70), _ => rng.below(priorities)))
  }

  if rng.below(150) == 0 { return :drain }
  if rng.below(50) == 0 { return random_sweep(edit rng, priorities) }
  if rng.below(100) == 0 { return :move(rng.below(12) - 2) }
  if rng.below(100) == 0 { return :move_back(rng.below(12) - 2) }
  if rng.below(100) == 0 { return :shrink(rng.below(7)) }
  if rng.below(100) == 0 { return :shrink_back(rng.below(7)) }
  match rng.below(10) {
    0 => :pop_best
    1 => :pop_worst
    2 => :remove(u16(rng.below(1 << 16)))
    3 | 4 => :reprioritize(u16(rng.below(1 << 16)), rng.below(priorities))
    else => :add(rng.below(priorities))
  }
}

fn random_sweep(edit rng: random.Rng, priorities: Int) -> Step {
  :sweep(List.filled_by(1 + rng.below(30), _ => match rng.below(5) {
    0 => Verdict.remove
    1 | 2 => :reprioritize(rng.below(priorities))
    else => :keep
  }))
}

// Generated lists are too short to build a deep heap.
test "a deep queue agrees with the model, with many ties or few" (seed: u32) {
  set_time_limit(120s)
  var rng = random.new(seed)
  var pair = Pair(rng.below(150))
  priorities = [2, 10, 1_000_000][rng.below(3)]
  for _ in 0..300 { pair.step(random_step(edit rng, priorities)) }
  pair.finish()
}

// The queue fills and empties in turn, so its root's runs spill into the heap, are refilled from
// it, and share their keys once it's gone.
test "a queue that outgrows its root agrees with the model" {
  set_time_limit(120s)
  (capacity, priorities) = (each(70, 140, 400), each(2, 10, 1_000_000))
  var rng = random.new(u64(capacity + priorities)), pair = Pair(capacity)
  for round in 0..4 {
    if round % 2 == 1 {
      pair.step(:load(List.filled_by(capacity, _ => rng.below(priorities))))
    }

    for _ in 0..capacity {
      pair.step(:add(rng.below(priorities)))
      recent = u16(pair.handles.size - 1 - rng.below(min(capacity, pair.handles.size)))
      if rng.below(4) == 0 { pair.step(:remove(recent)) }
      if rng.below(2) == 0 { pair.step(:reprioritize(recent, rng.below(priorities))) }
    }

    pair.check_contents()
    while pair.queue.size > round {
      pair.step(if round < 2 { :pop_best } else { :pop_worst })
    }
  }

  pair.finish()
}

test "every way to offer up to 7 items, of 3 priorities, agrees with the model" {
  capacity = each(1..=7)
  as_batch = each(false, true)
  for size in 0..=7 {
    for code in 0..3.pow(size) {
      var pair = Pair(capacity)
      priorities = List.filled_by(size, digit => code / 3.pow(digit) % 3)
      if as_batch {
        pair.step(:load(priorities))
      } else {
        for priority in priorities { pair.step(:add(priority)) }
      }

      pair.finish()
    }
  }
}

test "any item of a small heap can be removed, or moved to any rank" {
  for size in 1..=17 {
    var filled = Pair(size)
    for number in 0..size { filled.step(:add(number * 7 % 17)) }
    for pick in 0..u16(size) {
      for step in [Step.remove(pick)] + List.filled_by(19, n => Step.reprioritize(pick, n - 1)) {
        var pair = copy filled
        pair.step(step)
        pair.finish()
      }
    }
  }
}

// The sizes lie on both sides of where a batch sets off a rebuild.
test "a batch of any size can join a queue of any size" {
  var rng = random.new(each(1, 2))
  for queued in 0..34 {
    var filled = Pair(80)
    for _ in 0..queued { filled.step(:add(40 + rng.below(20))) }
    for count in 0..40 {
      var pair = copy filled
      pair.step(:load(List.filled_by(count, _ => rng.below(100))))
      pair.finish()
    }
  }
}

// The proof of `load_by` leaves out an `item_at` that changes something.
test "a batch that's made by a closure with its own state agrees with the model" {
  (queued, count) = (each(0, 200), each(3, 150, 400))
  var rng = random.new(1), pair = Pair(400)
  for _ in 0..queued { pair.step(:add(rng.below(50))) }
  var priorities = List<Int>(), admissions = List<Admission<Int>>()
  pair.queue.load_by(
    count,
    index => {
      expect index == priorities.size
      priorities.push(rng.below(50))
      Item { priority: priorities[index], value: queued + index }
    },
    (_, take admission) => admissions.push(admission),
  )

  expect priorities.size == count and admissions.size == count
  for index, admission in admissions { pair.check_admission(priorities[index], admission) }
  pair.finish()
}

// A rebuild leaves 32 keys in each run, so the heap's last family has each length, on three levels.
test "a preview of any length agrees with the model, with a heap of any size" {
  set_time_limit(120s)
  priorities = each(1, 3, 1_000_000)
  var rng = random.new(1)
  for size in 60..115 {
    var pair = Pair(size)
    pair.step(:load(List.filled_by(size, _ => rng.below(priorities))))
    pair.check_previews(List.filled_by(size + 2, places => Size(places)))
  }
}

// With one key left in a run, the search has the least room for its candidates.
test "a preview agrees with the model, however few keys the near run has" {
  var rng = random.new(1), pair = Pair(500)
  pair.step(:load(List.filled_by(500, _ => rng.below(100))))
  while pair.queue.size > 400 {
    pair.step(:pop_best)
    pair.step(:pop_worst)
    pair.check_previews([1, 2, 3, 4, 5, 40])
  }
}

test "a queue that outgrows its root can be swept between other calls" {
  set_time_limit(120s)
  (capacity, priorities) = (each(70, 140, 400), each(2, 10, 1_000_000))
  var rng = random.new(u64(capacity + priorities)), pair = Pair(capacity)
  for _ in 0..4 {
    for _ in 0..capacity { pair.step(:add(rng.below(priorities))) }
    for _ in 0..rng.below(40) { pair.step(:pop_best) }
    for _ in 0..2 {
      pair.step(random_sweep(edit rng, priorities))
      pair.check_contents()
    }
  }

  pair.finish()
}

test "a sweep can leave any number of items" {
  var rng = random.new(1), filled = Pair(120)
  for _ in 0..120 { filled.step(:add(rng.below(50))) }
  for kept in 0..=120 {
    var verdicts = List.filled_by(120, n => if n < kept { Verdict.keep } else { :remove })
    rng.shuffle(edit verdicts)
    var pair = copy filled
    pair.step(:sweep(verdicts))
    pair.finish()
  }
}

// Before each move, some keys have risen past their hints, and some homes are vacant.
test "a queue that outgrows its root can be moved between other calls" {
  set_time_limit(120s)
  (leaving, priorities) = (each(0, 2, 5), each(2, 10, 1_000_000))
  var rng = random.new(u64(leaving + priorities)), pair = Pair(50)
  for capacity in [50, 51, 130, 260, 260, 500] {
    pair.move(capacity, [])
    pair.check_contents()
    while not pair.queue.is_full() { pair.step(:add(rng.below(priorities))) }
    for _ in 0..capacity * leaving / 20 {
      pair.step(:pop_best)
      pair.step(:pop_worst)
      pair.step(:remove(u16(rng.below(1 << 16))))
      pair.step(:reprioritize(u16(rng.below(1 << 16)), rng.below(priorities)))
    }
  }

  pair.finish()
}

// The queue's homes are scattered, and a drain has left values in slots that it hasn't used since.
test "a queue can shrink to any capacity, and grow again" {
  set_time_limit(120s)
  priorities = each(1, 3, 1_000_000)
  var rng = random.new(1), filled = Pair(200)
  filled.step(:load(List.filled(200, 0)))
  filled.step(:drain)
  for number in 0..180 {
    filled.step(:add(rng.below(priorities)))
    if number % 6 == 0 { filled.step(:pop_best) }
  }

  for capacity in [0, 1, 2, 9, 63, 64, 65, 129, 149, 150, 151, 199, 200] {
    var pair = copy filled
    pair.shrink(capacity, [])
    pair.check_contents()
    pair.step(:move_back(9))
    for _ in 0..12 { pair.step(:add(rng.below(priorities))) }
    pair.finish()
  }
}
