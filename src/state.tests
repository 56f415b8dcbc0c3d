import ./helpers { plan_from, plan_json, record, sample_plan, with_rollover }
import ./records { CallSeconds }

// Submits a record that can be priced at once, and returns the included seconds on its bill.
fn included(edit state: State, plan: Plan, call: Record) -> Size {
  expect state.submit(plan, call) is none
  (state.answer(call.id()) else panic("it wasn't priced")).included_seconds()
}

test "a family's lines share its minutes, and other families don't" {
  plan = plan_from(plan_json.replace(`minutes": 0`, `minutes": 1`))
  var state = State {}
  expect included(edit state, plan, record("smith", 1, 90)) == 90
  expect included(edit state, plan, record("jones", 1, 90)) == 60
  expect included(edit state, plan, Record { ..record("smith", 2, 90), line: "447700900002" }) == 30
  expect included(edit state, plan, record("smith", 3, 90)) == 0
}

test "a call draws on the month in which it began, by the local clock" {
  plan = sample_plan()
  var state = State {}
  expect included(edit state, plan, record("smith", 1, 90, start: "2027-06-30T22:59:59Z")) == 90
  expect included(edit state, plan, record("smith", 2, 600, start: "2027-06-30T23:00:00Z")) == 120
  expect included(edit state, plan, record("smith", 3, 600, start: "2027-06-01T12:00:00Z")) == 30
  expect included(edit state, plan, record("smith", 4, 600, start: "2028-06-01T12:00:00Z")) == 120
}

test "an allowance that's cut to less than what was used has nothing left" {
  var state = State {}
  expect included(edit state, sample_plan(), record("smith", 1, 90)) == 90
  smaller = plan_from(plan_json.replace(`minutes": 2`, `minutes": 1`))
  expect included(edit state, smaller, record("smith", 2, 90)) == 0
}

test "filling a gap prices what waited for it, as far as the next gap" {
  plan = sample_plan()
  var state = State {}
  for number in [5, 3, 2] {
    expect state.submit(plan, record("smith", number, 50)) is none
  }

  expect state.answer(("smith", 2)) is none

  expect state.submit(plan, record("smith", 1, 48)) is none
  expect [1, 2, 3].map(number => state.answer(("smith", number))?.included_seconds() else -1)
    == [48, 54, 18]
  expect state.next_number("smith") == 4
  expect state.answer(("smith", 5)) is none
}

test "a waiting record may be sent again, but can't be replaced" {
  plan = sample_plan()
  var state = State {}
  for _ in 0..2 { expect state.submit(plan, record("smith", 2, 50)) is none }
  expect state.submit(plan, record("smith", 2, 51)) == :conflict
}

test "a full quota refuses a new record that would wait, and no other" {
  (plan, quotas) = (sample_plan(), Quotas { waiting_per_family: 2, waiting_in_all: 3 })
  var state = State {}
  for number in [2, 3] {
    expect state.submit(plan, record("smith", number, 1), quotas) is none
  }

  expect state.submit(plan, record("smith", 4, 1), quotas) == :too_many_waiting
  expect state.submit(plan, record("jones", 2, 1), quotas) is none
  expect state.submit(plan, record("jones", 3, 1), quotas) == :too_many_waiting

  for number in [3, 1, 5] {
    expect state.submit(plan, record("smith", number, 1), quotas) is none
  }
}

test "a batch stops once enough waiting records have been priced" {
  plan = sample_plan()
  var state = State {}
  early = [record("smith", 2, 1), record("smith", 3, 1), record("jones", 2, 1)]
  expect state.submit_some(plan, early.map(each => Submission.record(each)), enough: 2)
    == early.map(each => Outcome.accepted(each.id()))

  fillers = [Submission.record(record("smith", 1, 1)), :record(record("jones", 1, 1))]
  expect state.submit_some(plan, fillers, enough: 2) == [:accepted(("smith", 1))]
  expect state.next_number("smith") == 4 and state.next_number("jones") == 1
}

// Returns whether the rules allow this edit, after the Smiths' first and fourth calls.
fn is_allowed(make_edit: fn(edit State)) -> Bool {
  var before = State {}
  for number in [1, 4] {
    _ = before.submit(sample_plan(), record("smith", number, 60))
  }

  is_allowed_after(before, make_edit)
}

fn is_allowed_after(before: State, make_edit: fn(edit State)) -> Bool {
  var after = copy before, tx = saved_state.fake_tx("", Moment.epoch())
  make_edit(edit after)
  saved_state.run_rules(before, after, edit tx)
  tx.broken_rule is none
}

const january = time.YearMonth { year: 2027, month: 1 }

test "the rules refuse to change an answer, or to use minutes without a bill" {
  expect is_allowed(state => { _ = state.submit(sample_plan(), record("smith", 2, 60)) })
  expect not is_allowed(state => {
    _ = state.answers.update(("smith", 1), answer => { answer.record.seconds = 59 })
  })

  expect not is_allowed(state => state.usage.put(("smith", january), Usage { seconds: 61 }))
}

test "the rules refuse to answer out of turn, or to drop a waiting record" {
  early = Answer { record: record("smith", 3, 60), month: january, bill: none }
  expect not is_allowed(state => state.answers.insert(("smith", 3), early))
  expect not is_allowed(state => state.waiting.remove(("smith", 4)))
}

const february = time.YearMonth { year: 2027, month: 2 }

fn issue(edit state: State, family: FamilyName, month: time.YearMonth) -> Invoice {
  some(:invoice(issued)) = state.ask(sample_plan(), Request { ask: :invoice, family, month })
    else panic("it wasn't issued")
  issued
}

// Answers the Joneses' next call, which began in this month and costs 0.0070.
fn answer_call(edit state: State, month: time.YearMonth) {
  call = record("jones", state.next_number("jones"), 7, "447700900123", "{month}-10T20:00:00Z")
  expect state.submit(sample_plan(), call) is none
}

test "a later month's records are held for its invoice, which takes the late ones too" {
  var state = State {}
  for month in [january, february, february, january] { answer_call(edit state, month) }
  first = issue(edit state, "jones", january)
  expect (first.priced, first.due, first.carried_forward) == ([(1, 1), (4, 4)], 0.01, 0.004)

  answer_call(edit state, january)
  expect issue(edit state, "jones", january) == first
  second = issue(edit state, "jones", february)
  expect (second.priced, second.late_calls, second.due) == ([(2, 3), (5, 5)], 1, 0.02)
}

test "a record that comes after a later month's invoice can go on an earlier month's" {
  var state = State {}
  answer_call(edit state, january)
  expect issue(edit state, "jones", february).priced == [(1, 1)]
  for month in [february, january] { answer_call(edit state, month) }
  earlier = issue(edit state, "jones", january)
  expect (earlier.priced, earlier.late_calls, earlier.brought_forward) == ([(3, 3)], 0, 0.007)
}

test "an invoice's lines are sorted as text, and a call of 0 seconds counts" {
  plan = plan_from(plan_json.replace(`"447700900003"`, `"9", "10", "011"`))
  var state = State {}
  for index, line in ["9", "011", "10"] {
    expect state.submit(plan, Record { ..record("jones", index + 1, 0), line }) is none
  }

  expect issue(edit state, "jones", january).lines
    == ["011", "10", "9"].map(line => LineTotal { line, calls: 1 })
}

test "a family that left the plan is known by an answer, a waiting record or an invoice" {
  without = plan_from(plan_json.replace("smith", "brown"))
  request = Request { ask: :draft, family: "smith", month: february }
  var state = State {}
  _ = state.ask(sample_plan(), request)
  expect state.ask(without, request) is none

  match each("answer", "waiting", "invoice") {
    "answer" => _ = state.submit(sample_plan(), record("smith", 1, 0))
    "waiting" => _ = state.submit(sample_plan(), record("smith", 2, 0))
    else => _ = issue(edit state, "smith", january)
  }

  expect state.ask(without, request) is some(:draft(draft)) and draft.allowance_left == 0
}

test "the rules refuse to change an invoice, or to lose what's carried forward" {
  var before = State {}
  answer_call(edit before, january)
  _ = issue(edit before, "jones", january)
  expect is_allowed_after(before, state => { _ = issue(edit state, "jones", february) })
  expect not is_allowed_after(before, state => {
    _ = state.invoices.update(("jones", january), invoice => { invoice.waiting = 1 })
  })

  expect not is_allowed_after(before, state => state.accounts.remove("jones"))
}

test "a batch stops once its requests have read or listed enough" {
  var state = State {}
  for _ in 0..3 { answer_call(edit state, january) }
  request = Submission.request(Request { ask: :invoice, family: "jones", month: january })
  expect state.submit_some(sample_plan(), [request, request], enough: 4).size == 1

  // Sent again, it reads no answers, and lists one range and one line.
  expect state.submit_some(sample_plan(), [request, request, request], enough: 4).size == 2
}

test "an invoice reads neither what's been invoiced nor what's held for a later month" {
  march = time.YearMonth { year: 2027, month: 3 }
  var state = State {}
  for month in [january, january, february, march, march] { answer_call(edit state, month) }
  _ = issue(edit state, "jones", january)
  for number in [1, 2, 4, 5] { state.answers.remove(("jones", number)) }
  expect issue(edit state, "jones", february).priced == [(3, 3)]
}

// The sample plan, with the Smiths' two minutes rolling over from this month on.
fn rolling_from(month: Str) -> Plan { plan_from(with_rollover("\"{month}\"")) }

// Answers the Smiths' next call, which is billed by the second. Returns its included seconds.
fn call_in(edit state: State, plan: Plan, month: Str, seconds: CallSeconds) -> Size {
  number = state.next_number("smith")
  included(edit state, plan, record("smith", number, seconds, "4477", "{month}-10T12:00:00Z"))
}

// The `allowance_left` on the Smiths' drafts for these months.
fn left_in(edit state: State, plan: Plan, months: Str) -> List<Size> {
  months.words().map(text => {
    month = time.YearMonth.parse(text) else panic("bad month")
    some(:draft(draft)) =
      state.ask(plan, Request { ask: :draft, family: "smith", month }) else panic("it got no draft")
    draft.allowance_left
  })
}

test "minutes roll over from the first month on, into a new year, and only once" {
  plan = rolling_from("2026-12")
  var state = State {}
  expect left_in(edit state, plan, "2026-11 2026-12 2027-01 2027-02") == [120, 120, 240, 240]
  expect call_in(edit state, plan, "2027-01", 130) == 130
  expect left_in(edit state, plan, "2026-11 2026-12 2027-01 2027-02") == [120, 0, 110, 230]
  expect call_in(edit state, plan, "2027-06", 600) == 240
}

test "rollover holds at the ends of the calendar" {
  var state = State {}
  months = "0000-01 0000-02 9999-12"
  expect left_in(edit state, rolling_from("0000-01"), months) == [120, 240, 240]
  expect left_in(edit state, rolling_from("9999-12"), months) == [120, 120, 120]
  expect call_in(edit state, rolling_from("0000-01"), "1970-01", 600) == 240
}

test "a late call gets only what the next month's calls have left of its minutes" {
  plan = rolling_from("2027-01")
  var state = State {}
  expect call_in(edit state, plan, "2027-02", 100) == 100
  expect call_in(edit state, plan, "2027-01", 60) == 20
  expect call_in(edit state, plan, "2027-02", 600) == 120
}

test "seconds that rolled over stay used when rollover_from is removed, moved or put back" {
  var state = State {}
  expect call_in(edit state, rolling_from("2027-01"), "2027-02", 100) == 100
  for plan in [sample_plan(), rolling_from("2027-02")] {
    expect left_in(edit state, plan, "2027-01 2027-02") == [20, 120]
  }

  expect call_in(edit state, sample_plan(), "2027-01", 5) == 5
  expect left_in(edit state, rolling_from("2027-01"), "2027-01 2027-02") == [15, 135]
}

test "the loaded plan gives both months' minutes, and one that's overspent takes none of the other's" {
  var state = State {}
  expect call_in(edit state, rolling_from("2027-01"), "2027-02", 150) == 150
  for (minutes, left) in [(1, [0, 30, 90]), (3, [60, 210, 330])] {
    changed = with_rollover(`"2027-01"`).replace(`minutes": 2`, "minutes\": {minutes}")
    expect left_in(edit state, plan_from(changed), "2027-01 2027-02 2027-03") == left
  }
}

test "the rules refuse to roll seconds over without a bill, or to forget that they did" {
  plan = rolling_from("2027-01")
  call = record("smith", 1, 150, start: "2027-02-10T12:00:00Z")
  expect is_allowed_after(State {}, state => { _ = state.submit(plan, call) })
  expect not is_allowed_after(State {}, state => {
    _ = state.submit(plan, call)
    state.usage.remove(("smith", january))
  })

  expect not is_allowed_after(State {}, state => {
    state.usage.put(("smith", january), Usage { seconds: 0, rolled_over_seconds: 1 })
  })
}
