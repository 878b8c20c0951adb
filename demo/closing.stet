// The README's example of taking drained values out, so that they're dropped at once.
import twoends { Queue }

unique type Connection { number: Int } cleanup Console.print("closed {number}")

fn close_all(edit waiting: Queue<Connection>) {
  for edit slot in waiting.drain() {
    item = slot.take_item() else panic("a drained slot holds an item")
    Console.print("turning away {item.value.number}")
  }  // Each item is dropped here, which closes its connection.
}

fn main() {
  var waiting = Queue<Connection>.new(twoends.empty_slots(4))
  for number in 1..=3 { _ = waiting.add(number, Connection { number }) }
  close_all(edit waiting)
  Console.print("{waiting.size} waiting")
}
