// What it means for minutes to roll over, in the terms that the claims use. None of this is built.
part of state

// The calendar's first month has none before it, and gives itself. Nothing rolls into that one.
spec fn month_before(month: time.YearMonth) -> time.YearMonth {
  if month.month > 1 {
    return time.YearMonth { year: month.year, month: month.month - 1 }
  }

  if month.year > 0 { time.YearMonth { year: month.year - 1, month: 12 } } else { month }
}

// The included seconds that the plan gives a family for each month.
spec fn granted(plan: Plan, name: FamilyName) -> Int {
  60 * (plan.families.get(name)?.included_minutes else 0)
}

// What's left of a month's seconds, once `used` of them have paid for calls.
spec fn unused(plan: Plan, name: FamilyName, used: Int) -> Int {
  max(granted(plan, name) - used, 0)
}

// The seconds that roll into `month`, once `used` of the month before's have paid for calls.
spec fn rolled_into(plan: Plan, name: FamilyName, month: time.YearMonth, used: Int) -> Int {
  first = plan.families.get(name)?.rollover_from else return 0
  if first <= month_before(month) < month { unused(plan, name, used) } else { 0 }
}

// The seconds that another call in this month could use.
spec fn State.left_for(self, plan: Plan, name: FamilyName, month: time.YearMonth) -> Int {
  rolled_into(plan, name, month, @used(name, month_before(month)))
    + unused(plan, name, @used(name, month))
}

// How many of the included seconds on this answer's bill came from that month's minutes.
spec fn Answer.drawn_from(self, month: time.YearMonth) -> Int {
  own = if month == @month { (@bill?.included_seconds else 0) - @rolled_over_seconds } else { 0 }
  own + if month == month_before(@month) { @rolled_over_seconds } else { 0 }
}
