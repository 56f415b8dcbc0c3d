import ./helpers { plan_from, plan_json, record, sample_plan }

// Submits a record that can be priced at once, and returns the included seconds on its bill.
fn included(edit state: State, plan: Plan, call: Record) -> Size {
  expect state.submit(plan, call) is none
  (state.answer(call.id()) else panic("it wasn't priced")).included_seconds()
}

test "a family's lines share its minutes, and other families don't" {
  plan = plan_from(plan_json.replace(`minutes": 0`, `minutes": 1`))
  var state = State {}
  expect included(edit state, plan, record("smith", 1, 90)) == 90
  expect included(edit state, plan, record("jones", 1, 90)) == 60
  expect included(edit state, plan, Record { ..record("smith", 2, 90), line: "447700900002" }) == 30
  expect included(edit state, plan, record("smith", 3, 90)) == 0
}

test "a call draws on the month in which it began, by the local clock" {
  plan = sample_plan()
  var state = State {}
  expect included(edit state, plan, record("smith", 1, 90, start: "2027-06-30T22:59:59Z")) == 90
  expect included(edit state, plan, record("smith", 2, 600, start: "2027-06-30T23:00:00Z")) == 120
  expect included(edit state, plan, record("smith", 3, 600, start: "2027-06-01T12:00:00Z")) == 30
  expect included(edit state, plan, record("smith", 4, 600, start: "2028-06-01T12:00:00Z")) == 120
}

test "an allowance that's cut to less than what was used has nothing left" {
  var state = State {}
  expect included(edit state, sample_plan(), record("smith", 1, 90)) == 90
  smaller = plan_from(plan_json.replace(`minutes": 2`, `minutes": 1`))
  expect included(edit state, smaller, record("smith", 2, 90)) == 0
}

test "filling a gap prices what waited for it, as far as the next gap" {
  plan = sample_plan()
  var state = State {}
  for number in [5, 3, 2] {
    expect state.submit(plan, record("smith", number, 50)) is none
  }

  expect state.answer(("smith", 2)) is none

  expect state.submit(plan, record("smith", 1, 48)) is none
  expect [1, 2, 3].map(number => state.answer(("smith", number))?.included_seconds() else -1)
    == [48, 54, 18]
  expect state.next_number("smith") == 4
  expect state.answer(("smith", 5)) is none
}

test "a waiting record may be sent again, but can't be replaced" {
  plan = sample_plan()
  var state = State {}
  for _ in 0..2 { expect state.submit(plan, record("smith", 2, 50)) is none }
  expect state.submit(plan, record("smith", 2, 51)) == :conflict
}

test "a full quota refuses a new record that would wait, and no other" {
  (plan, quotas) = (sample_plan(), Quotas { waiting_per_family: 2, waiting_in_all: 3 })
  var state = State {}
  for number in [2, 3] {
    expect state.submit(plan, record("smith", number, 1), quotas) is none
  }

  expect state.submit(plan, record("smith", 4, 1), quotas) == :too_many_waiting
  expect state.submit(plan, record("jones", 2, 1), quotas) is none
  expect state.submit(plan, record("jones", 3, 1), quotas) == :too_many_waiting

  for number in [3, 1, 5] {
    expect state.submit(plan, record("smith", number, 1), quotas) is none
  }
}

test "a batch stops once enough waiting records have been priced" {
  plan = sample_plan()
  var state = State {}
  early = [record("smith", 2, 1), record("smith", 3, 1), record("jones", 2, 1)]
  expect state.submit_some(plan, early, enough: 2) == [none, none, none]

  fillers = [record("smith", 1, 1), record("jones", 1, 1)]
  expect state.submit_some(plan, fillers, enough: 2) == [none]
  expect state.next_number("smith") == 4 and state.next_number("jones") == 1
}

// Returns whether the rules allow this edit, after the Smiths' first and fourth calls.
fn is_allowed(make_edit: fn(edit State)) -> Bool {
  var before = State {}
  for number in [1, 4] {
    _ = before.submit(sample_plan(), record("smith", number, 60))
  }

  var after = copy before, tx = saved_state.fake_tx("", Moment.epoch())
  make_edit(edit after)
  saved_state.run_rules(before, after, edit tx)
  tx.broken_rule is none
}

const january = time.YearMonth { year: 2027, month: 1 }

test "the rules refuse to change an answer, or to use minutes without a bill" {
  expect is_allowed(state => { _ = state.submit(sample_plan(), record("smith", 2, 60)) })
  expect not is_allowed(state => {
    _ = state.answers.update(("smith", 1), answer => { answer.record.seconds = 59 })
  })

  expect not is_allowed(state => state.usage.put(("smith", january), Usage { seconds: 61 }))
}

test "the rules refuse to answer out of turn, or to drop a waiting record" {
  early = Answer { record: record("smith", 3, 60), month: january, bill: none }
  expect not is_allowed(state => state.answers.insert(("smith", 3), early))
  expect not is_allowed(state => state.waiting.remove(("smith", 4)))
}
