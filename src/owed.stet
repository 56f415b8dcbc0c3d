// The lookout's count of the answers that one client has yet to be sent. A record that it sent
// twice is owed twice, which takes no more room than once.
import sorted { SortedMap }
import ./records { FamilyName, RecordId, RecordNumber }

pub type Times = Int where it >= 1
pub data OwedAnswer { id: RecordId, times: Times }

// A family is removed once nothing is owed for it.
pub type Owed { numbers: Map<FamilyName, SortedMap<RecordNumber, Times>> = Map() }
  claim every _, numbers in @numbers { numbers.is_valid() and numbers.size > 0 }

// How many answers to this record are owed.
pub spec fn Owed.times(self, id: RecordId) -> Int {
  if @numbers.get(id.0) is some(numbers) and numbers.get(id.1) is some(times) { times } else { 0 }
}

pub fn Owed.new() -> Owed {
  claim every id: RecordId { result.times(id) == 0 }

  Owed {}
}

pub fn Owed.is_empty(self) -> Bool {
  claim result == every id: RecordId { @times(id) == 0 }

  prove every family, numbers in @numbers {
    numbers.first() is some(first) and @times((family, first.key)) > 0
  }

  @numbers.is_empty()
}

pub fn Owed.add(edit self, id: RecordId) {
  claim @times(id) == (old self).times(id) + 1
  claim every other: RecordId { other == id or @times(other) == (old self).times(other) }

  edit numbers = @numbers.get_or_insert(id.0, SortedMap())
  _ = numbers.put(id.1, (numbers.get(id.1) else 0) + 1)
}

// Lists each record once, by family and then by number.
pub fn Owed.ids(self) -> List<RecordId> {
  claim every id: RecordId { result.has(id) == (@times(id) > 0) }
  claim every i in 1..result.size { result[i - 1] < result[i] }

  var ids = List<RecordId>()
  families = @numbers.keys().sorted()
  prove every i in 1..families.size { families[i - 1] < families[i] }
  for at, family in families {
    invariant every id: RecordId { ids.has(id) == (@times(id) > 0 and families[..at].has(id.0)) }
    invariant every i in 1..ids.size { ids[i - 1] < ids[i] }
    invariant ids.is_empty() or (at > 0 and ids[ids.size - 1].0 <= families[at - 1])

    spec before = ids
    numbers = @numbers[family].keys()
    prove every number: RecordNumber { numbers.has(number) == (@times((family, number)) > 0) }
    prove every i in 1..numbers.size { numbers[i - 1] < numbers[i] }
    for done, number in numbers {
      invariant every id: RecordId {
        ids.has(id) == (before.has(id) or (id.0 == family and numbers[..done].has(id.1)))
      }

      invariant every i in 1..ids.size { ids[i - 1] < ids[i] }
      invariant if done == 0 { ids == before } else { ids.last() == (family, numbers[done - 1]) }

      prove if ids.last() is some(previous) { previous < (family, number) }
      ids.push((family, number))
    }
  }

  ids
}

// The lowest of a family's numbers that's owed.
pub fn Owed.first(self, family: FamilyName) -> RecordNumber? {
  claim if result is some(first) { @times((family, first)) > 0 }
  claim every number: RecordNumber {
    @times((family, number)) == 0 or (result is some(first) and first <= number)
  }

  @numbers.get(family)?.first()?.key
}

// Removes all that's owed for a family's lowest number, if that's below `turn`.
pub fn Owed.take_first_below(edit self, family: FamilyName, turn: RecordNumber) -> OwedAnswer? {
  claim match result {
    some(answer) => answer.id.0 == family
      and answer.id.1 < turn
      and answer.times == (old self).times(answer.id)
      and every number in 1..answer.id.1 { (old self).times((family, number)) == 0 }
    none => every number in 1..turn { (old self).times((family, number)) == 0 }
  }

  claim every id: RecordId {
    @times(id) == if result?.id == id { 0 } else { (old self).times(id) }
  }

  edit numbers = try @numbers.get(family)
  if (try numbers.first()).key >= turn { return none }
  first = try numbers.pop_first()
  if numbers.is_empty() { _ = @numbers.swap_remove(family) }
  OwedAnswer { id: (family, first.key), times: first.value }
}

pub fn Owed.families(self) -> Set<FamilyName> {
  claim every id: RecordId { @times(id) == 0 or result.has(id.0) }

  Set.of(@numbers.keys())
}

// How many answers to this record are among `answers`.
pub spec fn times_in(answers: [OwedAnswer], id: RecordId) -> Int {
  answers.sum(answer => if answer.id == id { answer.times } else { 0 })
}

pub spec fn is_each_family_in_order(answers: [OwedAnswer]) -> Bool {
  every later in 0..answers.size, i in 0..later {
    answers[i].id.0 != answers[later].id.0 or answers[i].id.1 < answers[later].id.1
  }
}
