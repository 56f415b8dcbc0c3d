// What it means for minutes to roll over, in the terms that the claims use. None of this is built.
part of state

// The calendar's first month has none before it, and gives itself. Nothing rolls into that one.
spec fn month_before(month: time.YearMonth) -> time.YearMonth {
  if month.month > 1 {
    return time.YearMonth { year: month.year, month: month.month - 1 }
  }

  if month.year > 0 { time.YearMonth { year: month.year - 1, month: 12 } } else { month }
}

// The included seconds that the plan gives a family for each month.
spec fn granted(plan: Plan, name: FamilyName) -> Int {
  60 * (plan.families.get(name)?.included_minutes else 0)
}

// What's left of a month's seconds, once `used` of them have paid for calls.
spec fn unused(plan: Plan, name: FamilyName, used: Int) -> Int {
  max(granted(plan, name) - used, 0)
}

// The seconds that roll into `month`, once `used` of the month before's have paid for calls.
spec fn rolled_into(plan: Plan, name: FamilyName, month: time.YearMonth, used: Int) -> Int {
  first = plan.families.get(name)?.rollover_from else return 0
  if first <= month_before(month) < month { unused(plan, name, used) } else { 0 }
}

// The seconds that another call in this month could use.
spec fn State.left_for(self, plan: Plan, name: FamilyName, month: time.YearMonth) -> Int {
  rolled_into(plan, name, month, @used(name, month_before(month)))
    + unused(plan, name, @used(name, month))
}

// How many of the included seconds on this answer's bill came from that month's minutes.
spec fn Answer.drawn_from(self, month: time.YearMonth) -> Int {
  own = if month == @month { (@bill?.included_seconds else 0) - @rolled_over_seconds } else { 0 }
  own + if month == month_before(@month) { @rolled_over_seconds } else { 0 }
}

// The included seconds, of both kinds, on the bills for a month's calls that are numbered below
// `number`. That's what a family can see, and doesn't depend on where we say they came from.
spec fn State.included_before(
  self,
  name: FamilyName,
  month: time.YearMonth,
  number: RecordNumber,
) -> Int {
  decreases number
  claim result >= 0

  if number == 1 { return 0 }
  answer = @answers.row((name, number - 1))
  @included_before(name, month, number - 1)
    + if answer?.month == month { answer?.bill?.included_seconds else 0 } else { 0 }
}

spec fn State.has_rolled_over(self, name: FamilyName) -> Bool {
  any number: RecordNumber {
    (@answers.row((name, number))?.rolled_over_seconds else 0) > 0
  }
}

// A family that has never had `rollover_from` has just each month's own minutes, less those on that
// month's bills. So its answers and invoices are what they'd be if there were no such setting.
pub proof fn nothing_rolls_over_unasked(
  earlier: State,
  later: State,
  plan: Plan,
  name: FamilyName,
) {
  require later.is_valid()
    and later.keeps_answers_of(earlier)
    and later.is_priced_since(earlier, plan)
  require not earlier.has_rolled_over(name) and plan.families.get(name)?.rollover_from is none

  claim not later.has_rolled_over(name)
  claim every number: RecordNumber {
    if earlier.answers.row((name, number)) is none
        and later.answers.row((name, number)) is some(answer)
        and tariff.find_destination(plan.tariff, answer.record.dialed) is some(destination) {
      left = max(granted(plan, name) - later.included_before(name, answer.month, number), 0)
      answer.bill == pricing.price(plan.schedule, destination, answer.record, left)
    }
  }

  claim every month: time.YearMonth {
    later.left_for(plan, name, month)
      == max(granted(plan, name) - later.included_before(name, month, later.next_number(name)), 0)
  }

  prove every month: time.YearMonth, number: RecordNumber {
    later.used_before(name, month, number) == later.included_before(name, month, number)
  } by {
    only_own_are_used(later, name, month, number)
  }
}

proof fn only_own_are_used(
  state: State,
  name: FamilyName,
  month: time.YearMonth,
  number: RecordNumber,
) {
  require not state.has_rolled_over(name)
  decreases number
  claim state.used_before(name, month, number) == state.included_before(name, month, number)

  if number > 1 { only_own_are_used(state, name, month, number - 1) }
}

// The included seconds on a family's bills, for the `months` months that end with `last`.
spec fn State.included_in_run(self, name: FamilyName, last: time.YearMonth, months: Int) -> Int {
  decreases months

  if months <= 0 { return 0 }
  @included_before(name, last, @next_number(name))
    + @included_in_run(name, month_before(last), months - 1)
}

// Minutes don't pile up. Under one plan, the calls in any run of months get no more than those
// months' minutes and one more month's, however many earlier ones went unused.
pub proof fn minutes_roll_over_once(
  state: State,
  plan: Plan,
  name: FamilyName,
  last: time.YearMonth,
  months: Size,
) {
  require state.is_valid() and state.keeps_to_minutes(State.new(), plan)
  claim state.included_in_run(name, last, months) <= (months + 1) * granted(plan, name)

  run_is_bounded(state, plan, name, last, months)
  bills_draw_on_two_months(state, name, last, state.next_number(name))
}

// How many of `included_before`'s seconds were that month's own.
spec fn State.own_before(
  self,
  name: FamilyName,
  month: time.YearMonth,
  number: RecordNumber,
) -> Int {
  decreases number
  claim result >= 0

  if number == 1 { return 0 }
  @own_before(name, month, number - 1)
    + if @answers.row((name, number - 1)) is some(answer) and answer.month == month {
      answer.own_seconds()
    } else {
      0
    }
}

proof fn run_is_bounded(
  state: State,
  plan: Plan,
  name: FamilyName,
  last: time.YearMonth,
  months: Size,
) {
  require state.is_valid() and state.keeps_to_minutes(State.new(), plan)
  decreases months
  claim state.included_in_run(name, last, months)
    <= months * granted(plan, name) + state.own_before(name, last, state.next_number(name))

  if months == 0 { return }
  run_is_bounded(state, plan, name, month_before(last), months - 1)
  bills_draw_on_two_months(state, name, last, state.next_number(name))
}

// What a month's bills didn't get from its own minutes, the month before had to spare.
proof fn bills_draw_on_two_months(
  state: State,
  name: FamilyName,
  month: time.YearMonth,
  number: RecordNumber,
) {
  decreases number
  claim state.own_before(name, month, number) <= state.used_before(name, month, number)
  claim state.included_before(name, month, number) - state.own_before(name, month, number)
    <= state.used_before(name, month_before(month), number)
      - state.own_before(name, month_before(month), number)

  if number > 1 { bills_draw_on_two_months(state, name, month, number - 1) }
}
