// The answers that one connection has yet to be sent. A record that it sent twice is owed twice.
import ./records { FamilyName, RecordId, RecordNumber }
import ./state { State }

// A family is removed once nothing is owed for it.
pub type Owed { numbers: Map<FamilyName, Heap<RecordNumber>> = Map() }
  claim every _, numbers in @numbers {
    numbers.size > 0 and is_heap(numbers.items(), (a, b) => a < b)
  }

// How many answers to this record are owed.
pub spec fn Owed.times(self, id: RecordId) -> Int {
  if @numbers.get(id.0) is some(numbers) { numbers.items().count_of(id.1) } else { 0 }
}

pub fn Owed.new() -> Owed {
  claim every id: RecordId { result.times(id) == 0 }

  Owed {}
}

pub fn Owed.is_empty(self) -> Bool {
  claim result == every id: RecordId { @times(id) == 0 }

  prove every family, numbers in @numbers { @times((family, numbers.items()[0])) > 0 }
  @numbers.is_empty()
}

pub fn Owed.add(edit self, id: RecordId) {
  claim @times(id) == (old self).times(id) + 1
  claim every other: RecordId { other == id or @times(other) == (old self).times(other) }

  @numbers.get_or_insert(id.0, Heap()).push(id.1, (a, b) => a < b)
}

// Lists each record once, by family and then by number.
pub fn Owed.ids(self) -> List<RecordId> {
  claim every id: RecordId { result.has(id) == (@times(id) > 0) }
  claim every i in 1..result.size { result[i - 1] < result[i] }

  var ids = List<RecordId>()
  for family, numbers in @numbers {
    invariant every id: RecordId { ids.has(id) == (@times(id) > 0 and not _rest.has(id.0)) }

    spec before = ids
    for done, number in numbers.unordered() {
      invariant every id: RecordId {
        ids.has(id) == (before.has(id) or (id.0 == family and numbers.items()[..done].has(id.1)))
      }

      ids.push((family, number))
    }
  }

  ids.sort()
  ids.dedup()
  ids
}

pub fn Owed.has_answered(self, state: State) -> Bool {
  claim result == any id: RecordId { @times(id) > 0 and id.1 < state.next_number(id.0) }

  prove every family, numbers in @numbers { @times((family, numbers.items()[0])) > 0 }
  @numbers.any((family, numbers) => is_first_answered(state, family, numbers))
}

pub fn Owed.family_count(self) -> Size { @numbers.size }

pub fn Owed.families(self) -> Set<FamilyName> {
  claim every id: RecordId { @times(id) == 0 or result.has(id.0) }

  Set.of(@numbers.keys())
}

// Removes these families' records that have their answers, and returns each family's in order.
pub fn Owed.take_answered(edit self, state: State, families: Set<FamilyName>) -> List<RecordId> {
  // Each answer is handed over as often as it was owed, and the rest are still owed.
  claim every id: RecordId {
    if families.has(id.0) and id.1 < state.next_number(id.0) {
      result.count_of(id) == (old self).times(id) and @times(id) == 0
    } else {
      result.count_of(id) == 0 and @times(id) == (old self).times(id)
    }
  }

  claim is_each_family_in_order(result)

  var answered = List<RecordId>()
  for family in families {
    invariant every id: RecordId {
      if families.has(id.0) and not _rest.has(id.0) and id.1 < state.next_number(id.0) {
        answered.count_of(id) == (old self).times(id) and @times(id) == 0
      } else {
        answered.count_of(id) == 0 and @times(id) == (old self).times(id)
      }
    }

    invariant every _, left in @numbers { left.size > 0 and is_heap(left.items(), (a, b) => a < b) }

    edit numbers = @numbers.get(family) else continue
    move_below(state.next_number(family), family, edit numbers, edit answered)
    if numbers.is_empty() { _ = @numbers.swap_remove(family) }
  }

  answered
}

pub spec fn is_each_family_in_order(ids: [RecordId]) -> Bool {
  every later in 0..ids.size, i in 0..later { ids[i].0 != ids[later].0 or ids[i].1 <= ids[later].1 }
}

// Moves a family's numbers that are below `turn` to the end of `answered`, lowest first.
fn move_below(
  turn: RecordNumber,
  family: FamilyName,
  edit numbers: Heap<RecordNumber>,
  edit answered: List<RecordId>,
) {
  proved require is_heap(numbers.items(), (a, b) => a < b)
  proved require is_each_family_in_order(answered) and answered.all(id => id.0 != family)

  claim is_heap(numbers.items(), (a, b) => a < b) and is_each_family_in_order(answered)
  claim every number: RecordNumber {
    numbers.items().count_of(number)
      == if number < turn { 0 } else { (old numbers).items().count_of(number) }
  }

  claim every id: RecordId {
    answered.count_of(id)
      == (old answered).count_of(id)
        + if id.0 == family and id.1 < turn { (old numbers).items().count_of(id.1) } else { 0 }
  }

  while numbers.peek() is some(first)
      and first < turn
      and numbers.pop((a, b) => a < b) is some(number) {
    invariant is_heap(numbers.items(), (a, b) => a < b) and is_each_family_in_order(answered)
    invariant every id in answered {
      id.0 != family or (id.1 < turn and numbers.items().all(left => id.1 <= left))
    }

    invariant every id: RecordId {
      answered.count_of(id)
        == (old answered).count_of(id)
          + if id.0 == family {
            (old numbers).items().count_of(id.1) - numbers.items().count_of(id.1)
          } else {
            0
          }
    }

    invariant every kept: RecordNumber {
      kept < turn or numbers.items().count_of(kept) == (old numbers).items().count_of(kept)
    }

    answered.push((family, number))
  }
}

fn is_first_answered(state: State, family: FamilyName, numbers: Heap<RecordNumber>) -> Bool {
  numbers.peek() is some(first) and first < state.next_number(family)
}
