// The saved records, and the rules that every change to them has to follow.
part allowance, allowance_terms, invoicing, invoicing_terms, sequence, state_terms

import time
import server/saved_state
import server/store
import ./invoice { Invoice, LineTotal, Request, remainder }
import ./plan { Family, Plan }
import ./pricing { Bill }
import ./ranges { Ranges }
import ./records { FamilyName, PhoneNumber, Record, RecordId, RecordNumber }
import ./tariff { Money }

// The record that fills a gap is priced in one change with all that waited for it, so a family's
// quota also limits the size of a change.
pub data Quotas { waiting_per_family: Size = 10_000, waiting_in_all: Size = 1_000_000 }

pub type State {
  turns: store.Table<FamilyName, Turn> = store.Table(max_key_bytes: 100, max_history: 10_000),
  waiting: store.Table<RecordId, Record> = store.Table(),
  accounts: store.Table<FamilyName, Account> = store.Table(),

  // These only grow, so they're on disk.
  answers: store.Table<RecordId, Answer, store.OnDisk> = store.Table(),
  usage: store.Table<(FamilyName, time.YearMonth), Usage, store.OnDisk> = store.Table(),
  invoices: store.Table<(FamilyName, time.YearMonth), Invoice, store.OnDisk> = store.Table(),
}

// The number of the record that a family will have priced next.
data Turn { number: RecordNumber }

// There's no bill if no prefix matched the number that was dialed.
pub data Answer {
  record: Record,
  month: time.YearMonth,
  bill: Bill?,
  // How many of the bill's included seconds were the month before's.
  rolled_over_seconds: Size = 0,
} where rolled_over_seconds <= (bill?.included_seconds else 0)

fn Answer.included_seconds(self) -> Size { @bill?.included_seconds else 0 }

fn Answer.own_seconds(self) -> Size { @included_seconds() - @rolled_over_seconds }

// The month whose minutes the call began with.
fn Answer.earliest_month(self) -> time.YearMonth {
  if @rolled_over_seconds == 0 { return @month }
  @month.plus_months(-1) else panic("rolled-over seconds came from an earlier month")
}

pub type Refusal =
  | conflict          // A different record already has this family and number.
  | unknown_family    // The plan has no such family.
  | unknown_line      // The line isn't one of that family's.
  | too_many_waiting  // It would have to wait, and a quota is full.

// What a client can send.
pub type Submission = record(Record) | request(Request)

// What became of a submission, with all that its reply needs.
pub type Outcome =
  | accepted(RecordId)
  | record_refused(RecordId, Refusal)
  | statement(Statement)
  | request_refused(Request)  // Nothing is known of its family.

pub State is store.Tables

pub fn State.new() -> State { State {} }

pub const database = saved_state.Database<State>.new()

pub State is saved_state.Stored {
  // This runs after every change, and nothing is saved if a rule is broken.
  fn rules(before: State, after: State, edit tx: saved_state.Tx) {
    answers_are_final = after.answers.all_old_rows(before.answers, _ => false)
    tx.guard_rule("an answer is never changed or removed", answers_are_final)

    only_in_turn = after.answers.all_changes(
      before.answers,
      ((family, number), _, _) => before.next_number(family) <= number < after.next_number(family),
    )
    tx.guard_rule("a record is priced only in its turn", only_in_turn)

    none_is_dropped = after.waiting.all_changes(
      before.waiting,
      (id, earlier, _) => earlier is none or after.answers.get(id)?.record == earlier,
    )
    tx.guard_rule("a record waits until it's answered", none_is_dropped)

    usage_adds_up = after.answers.totals_match(
      before.answers,
      key: answer => (answer.record.family, answer.month),
      amount: answer => answer.own_seconds(),
      totals: after.usage,
      totals_before: before.usage,
      total: usage => usage.seconds,
    )
    rollover_adds_up = after.answers.totals_match(
      before.answers,
      key: answer => (answer.record.family, answer.earliest_month()),
      amount: answer => answer.rolled_over_seconds,
      totals: after.usage,
      totals_before: before.usage,
      total: usage => usage.rolled_over_seconds,
    )
    tx.guard_rule(
      "the minutes that are used are the ones on the bills",
      usage_adds_up and rollover_adds_up,
    )

    invoices_are_final = after.invoices.all_old_rows(before.invoices, _ => false)
    tx.guard_rule("an invoice is never changed or removed", invoices_are_final)

    money_adds_up = after.invoices.totals_match(
      before.invoices,
      key: invoice => invoice.family,
      amount: invoice => (invoice.charge - invoice.due).units,
      totals: after.accounts,
      totals_before: before.accounts,
      total: account => account.carried_forward.units,
    )
    tx.guard_rule("what's charged and isn't asked for is carried forward", money_adds_up)

    // No change can break those rules, or leave a state that the claims below don't cover. Being
    // valid includes that the minutes add up, and balanced books that the money does.
    if not tx.skips_proof {
      proved require if before.is_valid() { after.is_valid() }
      proved require if before.is_valid() { answers_are_final and only_in_turn and none_is_dropped }
      proved require if before.is_valid() and before.books_balance() { after.books_balance() }
      proved require invoices_are_final
    }
  }
}

// Takes submissions in order from the start of `batch`, and returns the outcome for each one that
// it reached. It stops early once gaps have let many records go, or requests have gone through
// many, so that other clients get their turn, and no change prices much more than a quota.
pub fn State.submit_some(
  edit self,
  plan: Plan,
  batch: [Submission],
  enough: Size = 1_000,
) -> List<Outcome> {
  claim if batch.size > 0 { 1 <= result.size <= batch.size }

  // Each outcome is true, no record is lost or made up, and no answer changes.
  spec was_valid = (old self).is_valid()
  claim if was_valid { @is_valid() and @took_in(old self, plan, batch, result) }
  claim @keeps_answers_of(old self)

  // Each new answer is the one that pricing its family's records in sequence gives.
  claim if was_valid { @is_priced_since(old self, plan) }

  // No family gets more minutes than the plan has.
  claim @keeps_to_minutes(old self, plan)

  // Records that are sent again change nothing.
  spec are_repeats = every sent in batch {
    sent is :record(record) and (old self).known(record.id()) is not none
  }

  claim if are_repeats { identical(self, old self) }

  // No other family is touched.
  claim every name: FamilyName {
    if batch.all(sent => not sent.is_record_of(name)) { @leaves_alone(old self, name) }
  }

  // No record is on two invoices, and what they ask for and carry forward is what they cover.
  spec was_balanced = was_valid and (old self).books_balance()
  claim if was_balanced { @books_balance() }

  // An invoice that's sent is saved, and none is changed, or issued without being asked for.
  claim @keeps_invoices_of(old self) and @saved_invoices(old self, batch, result)

  waiting_before = @waiting.size()
  var outcomes = List<Outcome>(), request_work = 0
  for done, sent in batch {
    invariant outcomes.size == done and @keeps_answers_of(old self)
    invariant if was_valid { @is_valid() and @took_in(old self, plan, batch, outcomes) }
    invariant if was_balanced { @books_balance() }
    invariant @keeps_invoices_of(old self) and @saved_invoices(old self, batch, outcomes)

    spec before = self
    match sent {
      :record(record) => {
        refusal = @submit(plan, record)
        prove if was_balanced { @books_balance() } by { pricing_keeps_books(before, self) }
        outcomes.push(match refusal {
          none => :accepted(record.id())
          some(reason) => :record_refused(record.id(), reason)
        })
      }
      :request(request) => {
        request_work += @work_for(request.family, request.month)
        statement = @ask(plan, request)
        prove if was_valid { @is_valid() } by { past_is_fixed(before, self) }
        if statement is some(shown) {
          request_work += shown.size()
          outcomes.push(:statement(shown))
        } else {
          outcomes.push(:request_refused(request))
        }
      }
    }

    prove if was_valid { @is_priced_since(old self, plan) } by {
      pricing_chains(old self, before, self, plan)
    }

    if waiting_before - @waiting.size() >= enough or request_work >= enough { break }
  }

  outcomes
}

// Takes a record in, unless it's here already. Returns the reason if it's refused.
pub fn State.submit(edit self, plan: Plan, record: Record, quotas: Quotas = Quotas {}) -> Refusal? {
  // A record that's sent again changes nothing, and is accepted whatever the plan says now.
  claim if (old self).known(record.id()) is some(first) {
    identical(self, old self) and (result is none) == (first == record)
  }

  // One that's refused changes nothing either.
  claim if result is not none { identical(self, old self) }

  // A record in its turn is answered at once, whatever else is waiting. An early one waits.
  spec is_new = (old self).known(record.id()) is none
  spec is_listed =
    plan.families.get(record.family) is some(listed) and listed.lines.has(record.line)
  claim if is_new and is_listed and record.number == old @next_number(record.family) {
    result is none and @answers.row(record.id())?.record == record
  }

  claim if is_new and result is none and record.number > old @next_number(record.family) {
    @waiting.row(record.id()) == record
      and identical(@answers, old @answers)
      and identical(@usage, old @usage)
  }

  // It's refused for having to wait only when a quota is full.
  claim if result == :too_many_waiting {
    (old @waiting).count_in(:under(record.family)) >= quotas.waiting_per_family
      or (old @waiting).count_in(:all) >= quotas.waiting_in_all
  }

  // And it's left to wait only when both have room.
  claim if is_new and result is none and record.number > old @next_number(record.family) {
    (old @waiting).count_in(:under(record.family)) < quotas.waiting_per_family
      and (old @waiting).count_in(:all) < quotas.waiting_in_all
  }

  // No record is left waiting once its turn has come.
  claim if (old self).is_at_gap(record.family) { @is_at_gap(record.family) }

  // No answer changes, no other family is touched, and this one stays within its minutes.
  claim @keeps_answers_of(old self)
  claim @differs_only_in(old self, record.family) and @has_books_of(old self)
  claim @keeps_to_minutes(old self, plan)

  // The outcome is true, and no other record is added, lost or replaced.
  spec was_valid = (old self).is_valid()
  claim if was_valid { @is_valid() and @has_records_of(old self, record.id()) }
  claim if was_valid { @bears_out(old self, plan, record, result) }
  claim if was_valid { @is_priced_since(old self, plan) }

  // This comes first, so that a record that's sent again is known even if the plan has changed.
  if @find_record(record.id()) is some(first) {
    return if first == record { none } else { :conflict }
  }

  family = plan.families.get(record.family) else return :unknown_family
  if not family.lines.has(record.line) { return :unknown_line }

  turn = @next_number(record.family)
  if record.number < turn { panic("a record whose turn has passed has an answer") }
  if record.number > turn {
    if not @has_room_to_wait(record.family, quotas) { return :too_many_waiting }
    @waiting.insert(record.id(), record)
    return none
  }

  @price(plan, record)
  prove if was_valid { @usage_adds_up() and @is_priced_since(old self, plan) } by {
    past_is_fixed(old self, self)
  }

  // The record was priced in sequence, and so are those that it lets go, so all of them are.
  spec before = self
  @price_waiting(plan, record.family)
  prove if was_valid { @is_priced_since(old self, plan) } by {
    pricing_chains(old self, before, self, plan)
  }

  none
}

fn State.find_record(self, id: RecordId) -> Record? {
  @waiting.get(id) else @answers.get(id)?.record
}

fn State.has_room_to_wait(self, name: FamilyName, quotas: Quotas) -> Bool {
  @waiting.count_under(name) < quotas.waiting_per_family and @waiting.size() < quotas.waiting_in_all
}

// Prices a family's waiting records, as far as its next gap.
fn State.price_waiting(edit self, plan: Plan, name: FamilyName) {
  proved require plan.families.has(name)

  claim @is_at_gap(name) and @keeps_answers_of(old self) and @differs_only_in(old self, name)
  claim @keeps_to_minutes(old self, plan) and @has_books_of(old self)

  spec was_in_order = (old self).is_in_order() and (old self).usage_adds_up()
  claim if was_in_order { @is_in_order() and @has_records_of(old self, none) }
  claim if was_in_order { @usage_adds_up() and @is_priced_since(old self, plan) }

  loop {
    // The state is valid between records, except that the next one may be here already.
    invariant if was_in_order {
      @is_in_order() and @usage_adds_up() and @is_priced_since(old self, plan)
    }

    spec before = self
    id: RecordId = (name, @next_number(name))
    record = @waiting.get(id) else return
    if record.id() != id { panic("a record waits under its own id") }
    @waiting.remove(id)
    @price(plan, record)
    prove if was_in_order { @usage_adds_up() and @is_priced_since(before, plan) } by {
      past_is_fixed(before, self)
    }
  }
}

fn State.price(edit self, plan: Plan, record: Record) {
  proved require record.number == @next_number(record.family)
  proved require plan.families.has(record.family)

  spec name = record.family
  claim @answers.row(record.id()) is some(saved)
    and saved.is_priced_by(
      plan,
      (old self).used(name, saved.month),
      (old self).used(name, month_before(saved.month)),
    )

  // The call uses what it can of the minutes that the family's earlier records left, and no more.
  claim @answers.row(record.id()) is some(saved)
    and saved.record == record
    and every month: time.YearMonth {
      @used(name, month) == (old self).used(name, month) + saved.drawn_from(month)
        and @used(name, month) <= max(granted(plan, name), (old self).used(name, month))
    }

  // Its bill shows the seconds that another call in its month could use.
  claim @answers.row(record.id()) is some(saved)
    and (saved.bill is none or saved.bill?.allowance_left == @left_for(plan, name, saved.month))

  month = plan.schedule.month_at(record.start.moment())
  allowance = @allowance(plan, record.family, month)
  bill = tariff.find_destination(plan.tariff, record.dialed)
    .map(destination => pricing.price(plan.schedule, destination, record, allowance.total()))

  // The rolled-over seconds go first, since they lapse first.
  rolled_over_seconds = min(bill?.included_seconds else 0, allowance.rolled_over)
  answer = Answer { record, month, bill, rolled_over_seconds }
  @use_minutes(answer)
  @answers.insert(record.id(), answer)
  @turns.put(record.family, Turn { number: record.number + 1 })
}

pub fn State.next_number(self, name: FamilyName) -> RecordNumber { @turns.get(name)?.number else 1 }

// A count that goes up whenever a family's turn moves.
pub fn State.moves(self) -> Int { @turns.watch_position() }

// The families whose turns have moved since that count was `moves`, or none if that's too long ago.
pub fn State.moved_since(self, moves: Int) -> Set<FamilyName>? {
  var families = Set<FamilyName>()
  is_complete = @turns.edits_since(moves, (family, _) => { _ = families.add(family) })
  if is_complete { families } else { none }
}

// What we trust of the store's history, for a state that came after `earlier`: if a family's turn
// has moved since, the count has too, and any list of the families that moved has this one.
pub spec fn State.remembers(self, earlier: State) -> Bool {
  if @moves() returns now and earlier.moves() returns then {
    every name: FamilyName {
      if @next_number(name) != earlier.next_number(name) {
        now != then and if @moved_since(then) returns some(moved) { moved.has(name) }
      }
    }
  }
}

pub fn State.waiting_ids(self) -> List<RecordId> {
  // It lists every waiting record once, and no other.
  claim every id: RecordId { result.has(id) == (@waiting.row(id) is not none) }
  claim result.size == @waiting.count_in(:all)

  @waiting.all().keys()
}

pub fn State.answer(self, id: RecordId) -> Answer? {
  // A record has its own answer just when its turn has passed, so the lookout needs only the turn.
  claim result == @answers.row(id)
  claim if @is_valid() {
    if id.1 < @next_number(id.0) { result?.record.id() == id } else { result is none }
  }

  @answers.get(id)
}
