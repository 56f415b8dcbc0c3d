// The terms that state.stet's claims are written in. None of this is built.
part of state

spec fn State.known(self, id: RecordId) -> Record? {
  @waiting.row(id) else @answers.row(id)?.record
}

spec fn Submission.is_record_of(self, name: FamilyName) -> Bool {
  self is :record(record) and record.family == name
}

// How many of a month's included seconds have paid for calls, in that month or the next.
spec fn State.used(self, name: FamilyName, month: time.YearMonth) -> Int {
  if @usage.row((name, month)) is some(usage) {
    usage.seconds + usage.rolled_over_seconds
  } else {
    0
  }
}

// Whether no family has got its minutes back since `earlier`, or gone past those that `plan` gives.
spec fn State.keeps_to_minutes(self, earlier: State, plan: Plan) -> Bool {
  every name: FamilyName, month: time.YearMonth {
    earlier.used(name, month)
      <= @used(name, month)
      <= max(granted(plan, name), earlier.used(name, month))
  }
}

// Whether a family's next record has yet to arrive.
spec fn State.is_at_gap(self, name: FamilyName) -> Bool {
  @waiting.row((name, @next_number(name))) is none
}

spec fn State.keeps_answers_of(self, earlier: State) -> Bool {
  every id: RecordId {
    earlier.answers.row(id) is none or @answers.row(id) == earlier.answers.row(id)
  }
}

// Whether a family's turn, waiting records and minutes are as they were.
spec fn State.leaves_alone(self, earlier: State, name: FamilyName) -> Bool {
  @turns.row(name) == earlier.turns.row(name)
    and (every number: RecordNumber {
      @waiting.row((name, number)) == earlier.waiting.row((name, number))
    })
    and every month: time.YearMonth {
      @usage.row((name, month)) == earlier.usage.row((name, month))
    }
}

spec fn State.differs_only_in(self, earlier: State, name: FamilyName) -> Bool {
  every other: FamilyName { other == name or @leaves_alone(earlier, other) }
}

// Whether each family's records have answers up to its turn, and wait only beyond it. One whose
// turn has come may still be waiting, as it is partway through a change.
spec fn State.is_in_order(self) -> Bool {
  (every id: RecordId {
    match @answers.row(id) {
      some(answer) => answer.record.id() == id and id.1 < @next_number(id.0)
      none => id.1 >= @next_number(id.0)
    }
  })
    and every id: RecordId {
      if @waiting.row(id) is some(record) { record.id() == id and id.1 >= @next_number(id.0) }
    }
}

// What's true of a new state, and after every change.
spec fn State.is_valid(self) -> Bool {
  @is_in_order() and @usage_adds_up() and every name: FamilyName { @is_at_gap(name) }
}

pub proof fn new_state_is_valid() { claim State.new().is_valid() }

// Whether the same records are here, waiting or answered, under every id apart from `but`.
spec fn State.has_records_of(self, earlier: State, but: RecordId?) -> Bool {
  every id: RecordId { but == id or @known(id) == earlier.known(id) }
}

// Whether a record that was submitted since `earlier` is saved, or was refused for a true reason.
// One that was here already is never refused.
spec fn State.bears_out(
  self,
  earlier: State,
  plan: Plan,
  record: Record,
  outcome: Refusal?,
) -> Bool {
  is_new = earlier.known(record.id()) is none
  family = plan.families.get(record.family)
  match outcome {
    none => @known(record.id()) == record
      and (not is_new or family is some(listed) and listed.lines.has(record.line))
    some(:conflict) => @known(record.id()) is some(first) and first != record
    some(:unknown_family) => is_new and family is none
    some(:unknown_line) => is_new and family is some(listed) and not listed.lines.has(record.line)
    some(:too_many_waiting) => is_new and record.number > earlier.next_number(record.family)
  }
}

// Whether `outcomes` tells the truth about the records at the start of `batch`. No record has been
// lost or replaced since `earlier`, and the only new ones are those that were accepted.
spec fn State.took_in(
  self,
  earlier: State,
  plan: Plan,
  batch: [Submission],
  outcomes: [Outcome],
) -> Bool {
  outcomes.size <= batch.size
    and (every i in 0..outcomes.size {
      match (batch[i], outcomes[i]) {
        (:record(record), :accepted(id)) =>
          id == record.id() and @bears_out(earlier, plan, record, none)
        (:record(record), :record_refused(id, reason)) =>
          id == record.id() and @bears_out(earlier, plan, record, reason)
        (:request(_), :statement(_)) => true
        (:request(request), :request_refused(refused)) => refused == request
        else => false
      }
    })
    and every id: RecordId {
      @known(id) == earlier.known(id)
        or (earlier.known(id) is none and any i in 0..outcomes.size {
          outcomes[i] is :accepted(_) and batch[i] is :record(record) and record.id() == id
        })
    }
}
