// The answers that one connection has yet to be sent. A record that it sent twice is owed twice.
import ./records { FamilyName, RecordId, RecordNumber }
import ./state { State }

// A family is removed once nothing is owed for it.
pub type Owed { numbers: Map<FamilyName, Heap<RecordNumber>> = Map() }

pub fn Owed.new() -> Owed { Owed {} }

pub fn Owed.is_empty(self) -> Bool { @numbers.is_empty() }

pub fn Owed.add(edit self, id: RecordId) {
  @numbers.get_or_insert(id.0, Heap()).push(id.1, (a, b) => a < b)
}

// Lists each record once, by family and then by number.
pub fn Owed.ids(self) -> List<RecordId> {
  var ids = List<RecordId>()
  for family, numbers in @numbers {
    for number in numbers.unordered() { ids.push((family, number)) }
  }

  ids.sort()
  ids.dedup()
  ids
}

pub fn Owed.has_answered(self, state: State) -> Bool {
  @numbers.any((family, numbers) => is_first_answered(state, family, numbers))
}

// Removes the records that have their answers, and returns each family's in order.
pub fn Owed.take_answered(edit self, state: State) -> List<RecordId> {
  var answered = List<RecordId>()
  for family, edit numbers in @numbers {
    while is_first_answered(state, family, numbers)
        and numbers.pop((a, b) => a < b) is some(number) {
      answered.push((family, number))
    }
  }

  @numbers.retain((_, numbers) => not numbers.is_empty())
  answered
}

fn is_first_answered(state: State, family: FamilyName, numbers: Heap<RecordNumber>) -> Bool {
  numbers.peek() is some(first) and first < state.next_number(family)
}
