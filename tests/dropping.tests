// Tests of when the queue drops a value, with connections that say when they close.
import system { FakeStdout }
import twoends { Queue }

with Console = FakeStdout.new()

unique type Connection { number: Int } cleanup Console.print("closed {number}")

fn printed() -> List<Text> { Console.out.utf8_lossy().lines().map(line => Text(line)) }

fn three_connections() -> Queue<Connection> {
  var waiting = Queue<Connection>.new(twoends.empty_slots(4))
  for number in 1..=3 { _ = waiting.add(number, Connection { number }) }
  waiting
}

test "a value that's only read stays until its slot is filled, or the array leaves the queue" {
  var waiting = three_connections()
  expect waiting.drain().map(slot => slot.value().number) == [1, 2, 3]
  expect printed() == []
  _ = waiting.add(4, Connection { number: 4 })
  expect printed() == ["closed 1"]
  _ = waiting.pop_best()
  expect waiting.drain().is_empty() and printed() == ["closed 1", "closed 4"]
  match each("into_slots", "move_to", "shrink_to", "drop") {
    "into_slots" => _ = waiting.into_slots()
    "move_to" => _ = waiting.move_to(twoends.empty_slots(4))
    "shrink_to" => _ = waiting.shrink_to(twoends.empty_slots(1))
    else => _ = take waiting
  }

  expect printed() == ["closed 1", "closed 4", "closed 2", "closed 3"]
}

test "a shrink closes what the new array held, and none of the queue's own connections" {
  var waiting = three_connections(), other = Queue<Connection>.new(twoends.empty_slots(2))
  for number in [8, 9] { _ = other.add(number, Connection { number }) }
  _ = (waiting.pop_best(), waiting.pop_best())
  old_slots = waiting.shrink_to(other.into_slots())
  expect printed() == ["closed 1", "closed 2", "closed 8", "closed 9"]
  expect old_slots.all(slot => slot.is_empty()) and waiting.best()?.value.number == 3
}

test "the connections that a shrink leaves out close with the old array, and the rest stay open" {
  var waiting = Queue<Connection>.new(twoends.empty_slots(4))
  for (priority, number) in [(3, 1), (1, 2), (2, 3)] {
    _ = waiting.add(priority, Connection { number })
  }

  old_slots = waiting.shrink_to(twoends.empty_slots(1))
  expect printed() == []
  _ = take old_slots
  expect printed().sorted() == ["closed 1", "closed 3"]
  _ = take waiting
  expect printed()[2..] == ["closed 2"]
}
