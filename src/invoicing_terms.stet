// What it means for an invoice to be right, and the terms that its claims use. None of this is
// built.
part of state

spec fn Run.has(self, number: Int) -> Bool { @first <= number <= @last }

spec fn holds(held: [Run], number: Int, month: time.YearMonth) -> Bool {
  any run in held { run.has(number) and run.month == month }
}

spec fn ascends_below(held: [Run], end: Int) -> Bool {
  (every run in held { run.first <= run.last < end })
    and every later in 0..held.size, i in 0..later { held[i].last < held[later].first }
}

spec fn end_of(held: [Run]) -> Int {
  if held.last() is some(run) { run.last + 1 } else { 1 }
}

// Whether the account shows a record as yet to be invoiced.
spec fn Account.is_open(self, number: Int) -> Bool {
  number >= @next_number or any run in @held { run.has(number) }
}

// Whether an account is about answered records, and has their months right.
spec fn State.is_sound_account(self, name: FamilyName, account: Account) -> Bool {
  account.next_number <= @next_number(name)
    and ascends_below(account.held, account.next_number)
    and every number: RecordNumber, month: time.YearMonth {
      if holds(account.held, number, month) { @answers.row((name, number))?.month == month }
    }
}

// A record's answer, if an invoice for this month should cover it.
spec fn State.to_cover(
  self,
  name: FamilyName,
  month: time.YearMonth,
  number: RecordNumber,
) -> Answer? {
  answer = try @answers.row((name, number))
  if answer.month <= month and @account(name).is_open(number) { answer } else { none }
}

spec fn State.answer_to(self, name: FamilyName, number: Int) -> Answer? {
  if 1 <= number <= Int.max_value() { @answers.row((name, number)) } else { none }
}

spec fn State.charge_of(self, name: FamilyName, number: Int) -> Int {
  if @answer_to(name, number)?.bill is some(bill) { bill.charge.units } else { 0 }
}

// A record's bill, if its call was made from this line.
spec fn State.bill_for(self, name: FamilyName, line: PhoneNumber, number: Int) -> Bill? {
  answer = try @answer_to(name, number)
  if answer.record.line == line { answer.bill } else { none }
}

// Whether `total` adds up its line's bills among the `priced` records.
spec fn State.is_line_total(self, name: FamilyName, priced: [Int], total: LineTotal) -> Bool {
  line = total.line
  total.calls == priced.count(number => @bill_for(name, line, number) is not none)
    and total.billed_seconds
      == priced.sum(number => @bill_for(name, line, number)?.billed_seconds else 0)
    and total.included_seconds
      == priced.sum(number => @bill_for(name, line, number)?.included_seconds else 0)
    and total.charge.units
      == priced.sum(number => @bill_for(name, line, number)?.charge.units else 0)
}

// Whether each line with a bill among the `priced` records is listed once, in order, and no other.
spec fn State.are_lines_of(self, name: FamilyName, priced: [Int], lines: [LineTotal]) -> Bool {
  (every total in lines { total.calls > 0 and @is_line_total(name, priced, total) })
    and (every line: PhoneNumber {
      priced.count(number => @bill_for(name, line, number) is not none) == 0
        or any total in lines { total.line == line }
    })
    and every i in 1..lines.size { lines[i - 1].line < lines[i].line }
}

spec fn State.is_invoice_for(
  self,
  plan: Plan,
  name: FamilyName,
  month: time.YearMonth,
  invoice: Invoice,
) -> Bool {
  priced = ranges.numbers(invoice.priced)
  invoice.family == name
    and invoice.month == month
    and ranges.is_tidy(invoice.priced, invoice.next_number)
    and ranges.is_tidy(invoice.unrated, invoice.next_number)
    and (every number: RecordNumber {
      answer = @to_cover(name, month, number)
      ranges.has(invoice.priced, number) == (answer?.bill is not none)
        and ranges.has(invoice.unrated, number) == (answer is not none and answer?.bill is none)
    })
    and invoice.late_calls == priced.count(number => @answer_to(name, number)?.month != month)
    and @are_lines_of(name, priced, invoice.lines)
    and invoice.charge.units == priced.sum(number => @charge_of(name, number))
    and invoice.brought_forward == @account(name).carried_forward
    and invoice.due + invoice.carried_forward == invoice.charge + invoice.brought_forward
    and invoice.due.units % 100 == 0
    and 0 <= invoice.carried_forward.units < 100
    and invoice.allowance_left == @left_for(plan, name, month)
    and invoice.waiting == @waiting.count_in(:under(name))
    and invoice.next_number == @next_number(name)
}

// Whether `account` is the family's, less what the invoice covers.
spec fn State.is_left_by(self, name: FamilyName, invoice: Invoice, account: Account) -> Bool {
  @is_sound_account(name, account)
    and account.carried_forward == invoice.carried_forward
    and every number: RecordNumber {
      account.is_open(number) == (@account(name).is_open(number) and not invoice.covers(number))
    }
}

// Whether a tally has sorted and added up just the open records that are numbered below `end`.
spec fn Tally.is_true_below(self, state: State, end: Int) -> Bool {
  priced = ranges.numbers(@priced)
  ranges.is_tidy(@priced, end)
    and ranges.is_tidy(@unrated, end)
    and ascends_below(@held, end)
    and (every number: RecordNumber {
      answer = state.to_cover(@family, @month, number)
      ranges.has(@priced, number) == (number < end and answer?.bill is not none)
        and ranges.has(@unrated, number)
          == (number < end and answer is not none and answer?.bill is none)
    })
    and (every number: RecordNumber, month: time.YearMonth {
      holds(@held, number, month)
        == (number < end
          and month > @month
          and state.account(@family).is_open(number)
          and state.answers.row((@family, number))?.month == month)
    })
    and @late_calls == priced.count(number => state.answer_to(@family, number)?.month != @month)
    and @has_true_lines(state)
    and @charge.units == priced.sum(number => state.charge_of(@family, number))
}

spec fn Tally.has_true_lines(self, state: State) -> Bool {
  priced = ranges.numbers(@priced)
  every line: PhoneNumber {
    match @lines.get(line) {
      some(total) =>
        total.line == line and total.calls > 0 and state.is_line_total(@family, priced, total)
      none => state.is_line_total(@family, priced, LineTotal { line })
    }
  }
}

proof fn nothing_is_open(state: State, tally: Tally, first: Int, end: Int) {
  require tally.is_true_below(state, first) and first <= end
  require every number in first..end { not state.account(tally.family).is_open(number) }
  claim tally.is_true_below(state, end)
}

// Each open record that has its answer is either on the invoice or held.
proof fn rest_is_held(state: State, tally: Tally, invoice: Invoice, left: Account) {
  require state.is_in_order() and state.is_sound_account(tally.family, state.account(tally.family))
  require left.next_number == state.next_number(tally.family) and left.held == tally.held
  require tally.is_true_below(state, left.next_number)
  require invoice.priced == tally.priced and invoice.unrated == tally.unrated
  require left.carried_forward == invoice.carried_forward
  claim state.is_left_by(tally.family, invoice, left)

  prove every number: RecordNumber {
    left.is_open(number)
      == (state.account(tally.family).is_open(number) and not invoice.covers(number))
  }
}

spec fn State.is_on_invoice(
  self,
  name: FamilyName,
  month: time.YearMonth,
  number: RecordNumber,
) -> Bool {
  @invoices.row((name, month)) is some(invoice) and invoice.covers(number)
}

// What's true of the accounts and invoices after every change.
spec fn State.books_balance(self) -> Bool {
  opaque

  @accounts_agree() and @invoices_are_disjoint() and @charges_are_true() and @money_adds_up()
}

// Whether the records that an account shows as open are just those that are on no invoice.
spec fn State.accounts_agree(self) -> Bool {
  (every name: FamilyName { @is_sound_account(name, @account(name)) })
    and (every name: FamilyName, number: RecordNumber {
      @account(name).is_open(number)
        != any month: time.YearMonth { @is_on_invoice(name, month, number) }
    })
    and every name: FamilyName {
      (@accounts.row(name) is not none)
        == any month: time.YearMonth { @invoices.row((name, month)) is not none }
    }
}

// No record is on two invoices.
spec fn State.invoices_are_disjoint(self) -> Bool {
  every name: FamilyName, one: time.YearMonth, other: time.YearMonth, number: RecordNumber {
    if @is_on_invoice(name, one, number) and @is_on_invoice(name, other, number) { one == other }
  }
}

// Each invoice's charge is the sum of those on the bills that it covers.
spec fn State.charges_are_true(self) -> Bool {
  every name: FamilyName, month: time.YearMonth {
    if @invoices.row((name, month)) is some(invoice) {
      invoice.family == name and invoice.month == month and @has_true_charge(invoice)
    }
  }
}

spec fn State.has_true_charge(self, invoice: Invoice) -> Bool {
  ranges.is_tidy(invoice.priced, @next_number(invoice.family))
    and invoice.charge.units
      == ranges.numbers(invoice.priced).sum(number => @charge_of(invoice.family, number))
}

// What a family's invoices have asked for, plus what's carried forward, is what they've charged.
spec fn State.money_adds_up(self) -> Bool {
  every name: FamilyName {
    @asked(name) + @account(name).carried_forward.units == @charged(name)
  }
}

spec fn State.asked(self, name: FamilyName) -> Int {
  @invoices.sum(invoice => if invoice.family == name { invoice.due.units } else { 0 })
}

spec fn State.charged(self, name: FamilyName) -> Int {
  @invoices.sum(invoice => if invoice.family == name { invoice.charge.units } else { 0 })
}

// That goes for a new store, and for one that was saved before there were invoices.
pub proof fn empty_books_balance(state: State) {
  require identical(state.accounts, State.new().accounts)
    and identical(state.invoices, State.new().invoices)
  claim state.books_balance()
}

// Whether a family isn't in the plan, and has no answer, waiting record or invoice.
spec fn State.is_stranger(self, plan: Plan, name: FamilyName) -> Bool {
  not plan.families.has(name)
    and (every number: RecordNumber { @answers.row((name, number)) is none })
    and @waiting.count_in(:under(name)) == 0
    and every month: time.YearMonth { @invoices.row((name, month)) is none }
}

spec fn State.has_books_of(self, earlier: State) -> Bool {
  identical(@accounts, earlier.accounts) and identical(@invoices, earlier.invoices)
}

// Whether all that pricing reads or writes is as it was.
spec fn State.has_pricing_of(self, earlier: State) -> Bool {
  identical(self, State { ..earlier, accounts: @accounts, invoices: @invoices })
}

spec fn State.keeps_invoices_of(self, earlier: State) -> Bool {
  every name: FamilyName, month: time.YearMonth {
    earlier.invoices.row((name, month)) is none
      or @invoices.row((name, month)) == earlier.invoices.row((name, month))
  }
}

// Whether `invoice` is the one new invoice since `earlier`, and its family's account shows it.
spec fn State.has_issued(self, earlier: State, invoice: Invoice) -> Bool {
  (name, key) = (invoice.family, (invoice.family, invoice.month))
  @has_pricing_of(earlier)
    and earlier.invoices.row(key) is none
    and @invoices.row(key) == invoice
    and @invoices.differs_only_at(earlier.invoices, key)
    and @accounts.differs_only_at(earlier.accounts, name)
    and @accounts.row(name) is some(account)
    and earlier.is_left_by(name, invoice, account)
}

// Whether each invoice among `outcomes` is saved under the month that was asked for, and no other
// has been issued since `earlier`.
spec fn State.saved_invoices(
  self,
  earlier: State,
  batch: [Submission],
  outcomes: [Outcome],
) -> Bool {
  outcomes.size <= batch.size
    and (every i in 0..outcomes.size {
      if batch[i] is :request(request) and outcomes[i] is :statement(:invoice(shown)) {
        @invoices.row((request.family, request.month)) == shown
      }
    })
    and every name: FamilyName, month: time.YearMonth {
      @invoices.row((name, month)) == earlier.invoices.row((name, month))
        or any i in 0..outcomes.size {
          batch[i] is :request(request)
            and request.ask is :invoice
            and request.family == name
            and request.month == month
        }
    }
}

proof fn issuing_keeps_accounts(earlier: State, later: State, plan: Plan, invoice: Invoice) {
  require earlier.accounts_agree() and earlier.invoices_are_disjoint()
  require earlier.is_invoice_for(plan, invoice.family, invoice.month, invoice)
  require later.has_issued(earlier, invoice)
  claim later.accounts_agree() and later.invoices_are_disjoint()

  prove every name: FamilyName, month: time.YearMonth, number: RecordNumber {
    later.is_on_invoice(name, month, number)
      == (earlier.is_on_invoice(name, month, number)
        or (name == invoice.family and month == invoice.month and invoice.covers(number)))
  }

  prove every number: RecordNumber {
    if invoice.covers(number) { earlier.account(invoice.family).is_open(number) }
  }
}

// New answers don't change what was invoiced.
proof fn pricing_keeps_books(earlier: State, later: State) {
  require earlier.is_in_order() and later.is_in_order() and earlier.books_balance()
  require later.keeps_answers_of(earlier) and later.has_books_of(earlier)
  claim later.books_balance()

  prove every name: FamilyName { earlier.next_number(name) <= later.next_number(name) } by {
    prove earlier.answers.row((name, later.next_number(name))) is none
  }

  prove every name: FamilyName, month: time.YearMonth {
    if earlier.invoices.row((name, month)) is some(invoice) { later.has_true_charge(invoice) }
  } by {
    if earlier.invoices.row((name, month)) is some(issued) {
      charge_is_fixed(earlier, later, issued)
    }
  }
}

proof fn charge_is_fixed(earlier: State, later: State, invoice: Invoice) {
  require earlier.is_in_order()
    and later.keeps_answers_of(earlier)
    and earlier.has_true_charge(invoice)
  require earlier.next_number(invoice.family) <= later.next_number(invoice.family)
  claim later.has_true_charge(invoice)
}
