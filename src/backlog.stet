// The batch renders that wait their turn, in the order that they were sent.
import sorted { SortedMap }
import ./limits { Limits }

// A render waits as its request's line, which is many times smaller than what that parses to.
pub data Waiting { name: Text, line: List<u8> }

// Each render gets the next number, so any can leave without moving the others.
pub type Backlog {
  by_number: SortedMap<Int, Waiting> = SortedMap.new(),
  numbers: Map<Text, Int> = Map(),
  last_number: Int = 0,
  line_bytes: Int = 0,
}
  claim @by_number.is_valid()
  claim every entry in @by_number.entries() { entry.key <= @last_number }
  claim every _, number in @numbers { number <= @last_number }
  claim every name, number in @numbers {
    every entry in @by_number.entries() {
      if entry.key == number { entry.value.name == name }
    }
  }

// The renders that wait, from the earliest.
pub spec fn Backlog.items(self) -> [Waiting] { @by_number.entries().map(entry => entry.value) }

pub fn Backlog.new() -> Backlog { Backlog {} }

pub fn Backlog.is_empty(self) -> Bool {
  claim result == @items().is_empty()

  @by_number.is_empty()
}

pub fn Backlog.has(self, name: Str) -> Bool { @numbers.has(name) }

pub fn Backlog.has_room_for(self, waiting: Waiting, limits: Limits) -> Bool {
  @by_number.size < limits.max_waiting
    and @line_bytes + waiting.line.size <= limits.max_waiting_bytes
}

pub fn Backlog.push(edit self, take waiting: Waiting) {
  require not @numbers.has(waiting.name)
  claim @items() == (old self).items() + [old waiting]

  @last_number += 1
  @numbers[waiting.name] = @last_number
  @line_bytes += waiting.line.size
  _ = @by_number.put(@last_number, waiting)
}

// Removes the render that has waited longest.
pub fn Backlog.pop(edit self) -> Waiting? {
  claim result == (old self).items().first()
  claim if result is not none { @items() == (old self).items()[1..] }

  entry = try @by_number.pop_first()
  @numbers.swap_remove(entry.value.name)
  @line_bytes -= entry.value.line.size
  entry.value
}

pub fn Backlog.remove(edit self, name: Str) {
  spec was = (old self).items()
  claim any at in 0..was.size {
    was[at].name == name and @items() == was[..at] + was[at + 1..]
  }

  number = @numbers.swap_remove(name) else panic("only a render that waits is removed")
  removed = @by_number.remove(number) else panic("each name has its render")
  @line_bytes -= removed.line.size
}
