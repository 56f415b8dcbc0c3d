// The saved records, and the rules that every change to them has to follow.
import time
import server/saved_state
import server/store
import ./plan { Family, Plan }
import ./pricing { Bill }
import ./records { FamilyName, Record, RecordId }
import ./tariff

pub type State {
  // These only grow, so they're on disk.
  answers: store.Table<RecordId, Answer, store.OnDisk> = store.Table(),
  usage: store.Table<(FamilyName, time.YearMonth), Usage, store.OnDisk> = store.Table(),
}

// There's no bill if no prefix matched the number that was dialed.
pub data Answer { record: Record, month: time.YearMonth, bill: Bill? }

fn Answer.included_seconds(self) -> Size { @bill?.included_seconds else 0 }

// How much of its included minutes a family has used in one month.
data Usage { seconds: Size }

pub type Refusal =
  | conflict        // A different record already has this family and number.
  | unknown_family  // The plan has no such family.
  | unknown_line    // The line isn't one of that family's.

pub State is store.Tables

pub const database = saved_state.Database<State>.new()

pub State is saved_state.Stored {
  // This runs after every change, and nothing is saved if a rule is broken.
  fn rules(before: State, after: State, edit tx: saved_state.Tx) {
    answers_are_final = after.answers.all_old_rows(before.answers, _ => false)
    tx.guard_rule("an answer is never changed or removed", answers_are_final)

    usage_adds_up = after.answers.totals_match(
      before.answers,
      key: answer => (answer.record.family, answer.month),
      amount: answer => answer.included_seconds(),
      totals: after.usage,
      totals_before: before.usage,
      total: usage => usage.seconds,
    )
    tx.guard_rule("the minutes that are used are the ones on the bills", usage_adds_up)
  }
}

// Takes a record in, unless it's here already. Returns the reason if it's refused.
pub fn State.submit(edit self, plan: Plan, record: Record) -> Refusal? {
  if @answers.get(record.id()) is some(answer) {
    return if answer.record == record { none } else { :conflict }
  }

  family = plan.families.get(record.family) else return :unknown_family
  if not family.lines.has(record.line) { return :unknown_line }

  @price(plan, family, record)
  none
}

fn State.price(edit self, plan: Plan, family: Family, record: Record) {
  month = plan.schedule.month_at(record.start.moment())
  used = @usage.get((record.family, month))?.seconds else 0

  // More may have been used than the plan gives, if it was cut back during the month.
  allowance = max(family.included_minutes * 60 - used, 0)
  bill = tariff.find_destination(plan.tariff, record.dialed)
    .map(destination => pricing.price(plan.schedule, destination, record, allowance))
  answer = Answer { record, month, bill }
  if answer.included_seconds() > 0 {
    @usage.put((record.family, month), Usage { seconds: used + answer.included_seconds() })
  }

  @answers.insert(record.id(), answer)
}

pub fn State.answer(self, id: RecordId) -> Answer? { @answers.get(id) }
