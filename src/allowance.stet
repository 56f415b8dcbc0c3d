// The included seconds that a call can use. Each one is counted against the month that the plan
// gave it for, whichever month's call used it, so what a month leaves never depends on the one
// before, and can't roll over twice.
part of state

// How much of one month's included minutes a family has used.
data Usage {
  seconds: Size,                  // For that month's calls.
  rolled_over_seconds: Size = 0,  // For the next month's.
}

// What's left for a call, of the month before's seconds and of its own month's.
data Allowance { rolled_over: Size, own: Size }

fn Allowance.total(self) -> Size { @rolled_over + @own }

// A family that has left the plan has none.
fn State.allowance(self, plan: Plan, name: FamilyName, month: time.YearMonth) -> Allowance {
  family = plan.families.get(name) else return Allowance { rolled_over: 0, own: 0 }
  own = @usage_of(name, month).unused(family)
  previous = family.month_that_rolls_into(month) else return Allowance { rolled_over: 0, own }
  Allowance { rolled_over: @usage_of(name, previous).unused(family), own }
}

fn State.usage_of(self, name: FamilyName, month: time.YearMonth) -> Usage {
  @usage.get((name, month)) else Usage { seconds: 0 }
}

// More may have been used than the plan gives, if it was cut back since.
fn Usage.unused(self, family: Family) -> Size {
  max(family.included_minutes * 60 - @seconds - @rolled_over_seconds, 0)
}

// Counts an answer's included seconds against the months that they came from.
fn State.use_minutes(edit self, answer: Answer) {
  name = answer.record.family
  if answer.own_seconds() > 0 {
    var usage = @usage_of(name, answer.month)
    usage.seconds += answer.own_seconds()
    @usage.put((name, answer.month), usage)
  }

  if answer.rolled_over_seconds > 0 {
    var usage = @usage_of(name, answer.earliest_month())
    usage.rolled_over_seconds += answer.rolled_over_seconds
    @usage.put((name, answer.earliest_month()), usage)
  }
}
