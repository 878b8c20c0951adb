// Compares the queue with a plain list, which is written from SPEC.md and shares no code with it.
import random
import twoends { Item, Queue }

// Each value is the number of items that were offered before it, so it also gives the arrival.
type Model { capacity: Size, items: List<Item<Int>> = [] }

fn Model.insert(edit self, item: Item<Int>) {
  ahead = @items.count(other => (other.priority, other.value) < (item.priority, item.value))
  @items.insert(ahead, item)
}

fn Model.pop_best(edit self) -> Item<Int>? {
  if @items.is_empty() { none } else { @items.remove(0) }
}

type Step = add(Int) | pop_best | pop_worst

// A queue and its model, which take each step together.
type Pair { queue: Queue<Int>, model: Model, offered: Size = 0 }

fn Pair.new(capacity: Size) -> Pair {
  Pair { queue: Queue.new(twoends.empty_slots(capacity)), model: Model { capacity } }
}

fn Pair.step(edit self, step: Step) {
  match step {
    :add(priority) => if @model.items.size < @model.capacity {
      @queue.add(priority, @offered)
      @model.insert(Item { priority, value: @offered })
      @offered += 1
    }
    :pop_best => expect @queue.pop_best() == @model.pop_best()
    :pop_worst => expect @queue.pop_worst() == @model.items.pop()
  }

  expect @queue.size == @model.items.size
}

// Takes everything out from both ends, which shows a key that's out of place deep in the heap.
fn Pair.finish(edit self) {
  while not @model.items.is_empty() {
    @step(:pop_best)
    @step(:pop_worst)
  }
}

type Capacity = Int where 0 <= it <= 12

test "a small queue agrees with the model" (capacity: Capacity, steps: List<Step>) {
  var pair = Pair(capacity)
  for step in steps { pair.step(step) }
  pair.finish()
}

fn random_step(edit rng: random.Rng, priorities: Int) -> Step {
  match rng.below(10) {
    0 => :pop_best
    1 => :pop_worst
    else => :add(rng.below(priorities))
  }
}

// Generated lists are too short to build a deep heap.
test "a deep queue agrees with the model, with many ties or few" (seed: u32) {
  var rng = random.new(seed)
  var pair = Pair(rng.below(150))
  priorities = [2, 10, 1_000_000][rng.below(3)]
  for _ in 0..300 { pair.step(random_step(edit rng, priorities)) }
  pair.finish()
}

test "every way to fill a queue with up to 7 items, of 3 priorities, agrees with the model" {
  for size in 0..=7 {
    for code in 0..3.pow(size) {
      var pair = Pair(size)
      for digit in 0..size { pair.step(:add(code / 3.pow(digit) % 3)) }
      pair.finish()
    }
  }
}
