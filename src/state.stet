// The saved records, and the rules that every change to them has to follow.
import server/saved_state
import server/store
import ./records { Record, RecordId }

pub type State {
  // This only grows, so it's on disk.
  answers: store.Table<RecordId, Answer, store.OnDisk> = store.Table(),
}

pub data Answer { record: Record }

pub type Refusal =
  | conflict  // A different record already has this family and number.

pub State is store.Tables

pub const database = saved_state.Database<State>.new()

pub State is saved_state.Stored {
  // This runs after every change, and nothing is saved if a rule is broken.
  fn rules(before: State, after: State, edit tx: saved_state.Tx) {
    answers_are_final = after.answers.all_old_rows(before.answers, _ => false)
    tx.guard_rule("an answer is never changed or removed", answers_are_final)
  }
}

// Takes a record in, unless it's here already. Returns the reason if it's refused.
pub fn State.submit(edit self, record: Record) -> Refusal? {
  if @answers.get(record.id()) is some(answer) {
    return if answer.record == record { none } else { :conflict }
  }

  @answers.insert(record.id(), Answer { record })
  none
}
