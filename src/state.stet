// The saved records, and the rules that every change to them has to follow.
import server/saved_state
import server/store
import ./plan { Plan }
import ./pricing { Bill }
import ./records { Record, RecordId }
import ./tariff

pub type State {
  // This only grows, so it's on disk.
  answers: store.Table<RecordId, Answer, store.OnDisk> = store.Table(),
}

// There's no bill if no prefix matched the number that was dialed.
pub data Answer { record: Record, bill: Bill? }

pub type Refusal =
  | conflict        // A different record already has this family and number.
  | unknown_family  // The plan has no such family.
  | unknown_line    // The line isn't one of that family's.

pub State is store.Tables

pub const database = saved_state.Database<State>.new()

pub State is saved_state.Stored {
  // This runs after every change, and nothing is saved if a rule is broken.
  fn rules(before: State, after: State, edit tx: saved_state.Tx) {
    answers_are_final = after.answers.all_old_rows(before.answers, _ => false)
    tx.guard_rule("an answer is never changed or removed", answers_are_final)
  }
}

// Takes a record in, unless it's here already. Returns the reason if it's refused.
pub fn State.submit(edit self, plan: Plan, record: Record) -> Refusal? {
  if @answers.get(record.id()) is some(answer) {
    return if answer.record == record { none } else { :conflict }
  }

  family = plan.families.get(record.family) else return :unknown_family
  if not family.lines.has(record.line) { return :unknown_line }

  bill = tariff.find_destination(plan.tariff, record.dialed)
    .map(destination => pricing.price(plan.schedule, destination, record))
  @answers.insert(record.id(), Answer { record, bill })
  none
}

pub fn State.answer(self, id: RecordId) -> Answer? { @answers.get(id) }
