// What it means to price a family's records one at a time, by their numbers. None of this is built.
part of state

// Whether this is the plan's answer to its record, once the family has used `used` of the month's
// included seconds, and `used_earlier` of the month before's. Those that roll over go first.
spec fn Answer.is_priced_by(self, plan: Plan, used: Int, used_earlier: Int) -> Bool {
  opaque

  if not plan.families.has(@record.family) or used < 0 or used_earlier < 0 { return false }
  rolled_over = rolled_into(plan, @record.family, @month, used_earlier)
  left = rolled_over + unused(plan, @record.family, used)
  @month == plan.schedule.zone.to_local(@record.start.moment()).date.year_month()
    and @rolled_over_seconds == min(@bill?.included_seconds else 0, rolled_over)
    and match tariff.find_destination(plan.tariff, @record.dialed) {
      some(destination) => @bill == pricing.price(plan.schedule, destination, @record, left)
      none => @bill is none
    }
}

// How many of a month's included seconds are on the bills of the records numbered below `number`.
spec fn State.used_before(
  self,
  name: FamilyName,
  month: time.YearMonth,
  number: RecordNumber,
) -> Int {
  decreases number
  claim result >= 0

  if number == 1 { return 0 }
  @used_before(name, month, number - 1) + @used_by((name, number - 1), month)
}

spec fn State.used_by(self, id: RecordId, month: time.YearMonth) -> Int {
  answer = @answers.row(id) else return 0
  answer.drawn_from(month)
}

// Whether the minutes that each family has used are the ones on its bills.
spec fn State.usage_adds_up(self) -> Bool {
  every name: FamilyName, month: time.YearMonth {
    @used(name, month) == @used_before(name, month, @next_number(name))
  }
}

// Whether each answer that's new since `earlier` is the plan's, from the minutes that the family's
// lower-numbered records left.
spec fn State.is_priced_since(self, earlier: State, plan: Plan) -> Bool {
  every id: RecordId {
    if earlier.answers.row(id) is none and @answers.row(id) is some(answer) {
      answer.is_priced_by(
        plan,
        @used_before(id.0, answer.month, id.1),
        @used_before(id.0, month_before(answer.month), id.1),
      )
    }
  }
}

// Later answers don't change what the records before a turn had used.
proof fn past_is_fixed(earlier: State, later: State) {
  require earlier.is_in_order() and later.keeps_answers_of(earlier)
  claim every name: FamilyName, month: time.YearMonth, number: RecordNumber {
    if number <= earlier.next_number(name) {
      later.used_before(name, month, number) == earlier.used_before(name, month, number)
    }
  } by {
    past_is_fixed_at(earlier, later, name, month, number)
  }
}

proof fn past_is_fixed_at(
  earlier: State,
  later: State,
  name: FamilyName,
  month: time.YearMonth,
  number: RecordNumber,
) {
  require earlier.is_in_order() and later.keeps_answers_of(earlier)
  require number <= earlier.next_number(name)
  decreases number
  claim later.used_before(name, month, number) == earlier.used_before(name, month, number)

  if number > 1 { past_is_fixed_at(earlier, later, name, month, number - 1) }
}

// So what's true of each change is true of any run of them.
proof fn pricing_chains(first: State, second: State, third: State, plan: Plan) {
  require second.is_in_order() and third.keeps_answers_of(second)
  require second.is_priced_since(first, plan) and third.is_priced_since(second, plan)
  claim third.is_priced_since(first, plan)

  past_is_fixed(second, third)
}

// Two servers with one plan, which have been sent the same records for a family, give it the same
// answers. It doesn't matter what order those came in, how often, or what other families sent.
pub proof fn arrival_order_does_not_matter(one: State, other: State, plan: Plan, name: FamilyName) {
  require one.is_valid() and one.is_priced_since(State.new(), plan)
  require other.is_valid() and other.is_priced_since(State.new(), plan)
  require every number: RecordNumber { one.known((name, number)) == other.known((name, number)) }

  claim one.next_number(name) == other.next_number(name)
  claim every number: RecordNumber {
    one.answers.row((name, number)) == other.answers.row((name, number))
  } by {
    if number < one.next_number(name) { agree_before(one, other, plan, name, number + 1) }
  }
}

proof fn agree_before(one: State, other: State, plan: Plan, name: FamilyName, end: RecordNumber) {
  require one.is_valid() and one.is_priced_since(State.new(), plan)
  require other.is_valid() and other.is_priced_since(State.new(), plan)
  require every number: RecordNumber { one.known((name, number)) == other.known((name, number)) }
  require end <= one.next_number(name) and end <= other.next_number(name)
  decreases end

  claim end == 1 or one.answers.row((name, end - 1)) == other.answers.row((name, end - 1))
  claim every month: time.YearMonth {
    one.used_before(name, month, end) == other.used_before(name, month, end)
  }

  if end == 1 { return }
  agree_before(one, other, plan, name, end - 1)
}
