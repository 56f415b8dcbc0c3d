// Draws up and issues invoices. Pricing does nothing for them: an invoice reads the answers that
// its family's account doesn't yet show as covered, and never those on earlier invoices.
part of state

// Where a family's most recently issued invoice left off. A family with none has the defaults.
data Account {
  next_number: RecordNumber = 1,  // No invoice has looked at this record, or any after it.
  held: List<Run> = [],           // The earlier ones that are left for a later month's invoice.
  carried_forward: Money = 0,
}

// Records that follow each other and share a month. An earlier month's invoice needn't read them.
data Run { first: RecordNumber, last: RecordNumber, month: time.YearMonth }

// What a request is shown: an invoice that's been issued, or a draft of one.
pub type Statement = invoice(Invoice) | draft(Invoice)

// How many ranges and lines it lists.
fn Statement.size(self) -> Int {
  match self {
    :invoice(shown) | :draft(shown) => shown.priced.size + shown.unrated.size + shown.lines.size
  }
}

// Replies to a request, and saves the invoice if that issues one. Returns none if nothing is known
// of its family.
pub fn State.ask(edit self, plan: Plan, request: Request) -> Statement? {
  spec key = (request.family, request.month)
  spec was_valid = (old self).is_in_order() and (old self).books_balance()

  // No request changes what a call costs, or an invoice that's been issued.
  claim @has_pricing_of(old self) and @keeps_invoices_of(old self)

  // A month that's been invoiced gets that invoice, and a draft saves nothing.
  claim if (old @invoices).row(key) is some(issued) {
    result == :invoice(issued) and identical(self, old self)
  }

  claim if request.ask is :draft or result is none { identical(self, old self) }

  // An invoice that's sent is saved, and no other is.
  claim if result is some(:invoice(shown)) { @invoices.row(key) == shown }
  claim @invoices.differs_only_at(old @invoices, key)

  // A new month gets the right invoice, which is saved if that's what was asked for.
  claim if was_valid and (old @invoices).row(key) is none {
    match result {
      some(:invoice(shown)) => request.ask is :invoice
        and @has_issued(old self, shown)
        and (old self).is_invoice_for(plan, key.0, key.1, shown)
      some(:draft(shown)) =>
        request.ask is :draft and (old self).is_invoice_for(plan, key.0, key.1, shown)
      none => true
    }
  }

  // It's refused just when nothing is known of its family.
  claim if was_valid { (result is none) == (old self).is_stranger(plan, key.0) }

  claim if was_valid { @books_balance() }

  (name, month) = (request.family, request.month)
  if @invoices.get((name, month)) is some(issued) { return :invoice(issued) }
  if not plan.families.has(name) and not @has_history(name) { return none }

  (invoice, account) = @draw_up(plan, name, month)
  if request.ask is :draft { return :draft(invoice) }

  @invoices.insert((name, month), invoice)
  @accounts.put(name, account)
  prove if was_valid { @accounts_agree() and @invoices_are_disjoint() } by {
    issuing_keeps_accounts(old self, self, plan, invoice)
  }

  prove if was_valid { @charges_are_true() }
  prove if was_valid { @money_adds_up() }
  :invoice(invoice)
}

// Whether a family has a saved record or an invoice.
fn State.has_history(self, name: FamilyName) -> Bool {
  @next_number(name) > 1 or @waiting.count_under(name) > 0 or @accounts.has(name)
}

fn State.account(self, name: FamilyName) -> Account { @accounts.get(name) else Account {} }

// How many answers and runs it takes to draw up an invoice.
fn State.work_for(self, name: FamilyName, month: time.YearMonth) -> Int {
  account = @account(name)
  held = account.held.sum(run => if run.month > month { 1 } else { run.last - run.first + 1 })
  held + @next_number(name) - account.next_number
}

// Returns the invoice that a month would get now, and the account that issuing it would leave.
fn State.draw_up(self, plan: Plan, name: FamilyName, month: time.YearMonth) -> (Invoice, Account) {
  spec is_sound = @is_in_order() and @is_sound_account(name, @account(name))
  claim if is_sound {
    @is_invoice_for(plan, name, month, result.0) and @is_left_by(name, result.0, result.1)
  }

  account = @account(name)
  next_number = @next_number(name)
  var tally = Tally { family: name, month }
  for done, run in account.held {
    invariant tally.family == name and tally.month == month
    invariant if is_sound { tally.is_true_below(self, end_of(account.held[..done])) }

    prove if is_sound { tally.is_true_below(self, run.first) } by {
      nothing_is_open(self, tally, end_of(account.held[..done]), run.first)
    }

    if run.month > month {
      hold(edit tally.held, run)
    } else {
      tally.add_range(self, run.first, run.last + 1)
    }
  }

  prove if is_sound { tally.is_true_below(self, account.next_number) } by {
    nothing_is_open(self, tally, end_of(account.held), account.next_number)
  }

  tally.add_range(self, account.next_number, next_number)

  spec full = tally
  lines = tally.sorted_lines(proof_only(self))
  owed = tally.charge + account.carried_forward
  carried_forward = remainder(owed)
  invoice = Invoice {
    family: name,
    month,
    priced: tally.priced,
    unrated: tally.unrated,
    late_calls: tally.late_calls,
    lines,
    charge: tally.charge,
    brought_forward: account.carried_forward,
    due: owed - carried_forward,
    carried_forward,
    allowance_left: @allowance(plan, name, month).total(),
    waiting: @waiting.count_under(name),
    next_number,
  }

  left = Account { next_number, held: tally.held, carried_forward }
  prove if is_sound { @is_left_by(name, invoice, left) } by {
    rest_is_held(self, full, invoice, left)
  }

  (invoice, left)
}

// Sorts a family's answers, in the order of their numbers, for one month's invoice.
data Tally {
  family: FamilyName,
  month: time.YearMonth,
  priced: Ranges = [],
  unrated: Ranges = [],
  held: List<Run> = [],
  late_calls: Size = 0,
  lines: Map<PhoneNumber, LineTotal> = Map(),
  charge: Money = 0,
}

fn Tally.add_range(edit self, state: State, first: RecordNumber, end: RecordNumber) {
  spec is_next = (old self).is_true_below(state, first)
    and first <= end
    and every number in first..end { state.account(old @family).is_open(number) }
  claim @family == old @family and @month == old @month
  claim if is_next { @is_true_below(state, end) }

  for number in first..end {
    invariant if is_next { @is_true_below(state, number) }

    answer = state.answers.get((@family, number))
      else panic("a record whose turn has passed has an answer")
    @add(proof_only(state), number, answer)
  }
}

fn Tally.add(edit self, state: ProofOnly<State>, number: RecordNumber, answer: Answer) {
  claim @family == old @family and @month == old @month
  claim if (old self).is_true_below(state, number)
      and state.answers.row((@family, number)) == answer
      and state.account(@family).is_open(number) {
    @is_true_below(state, number + 1)
  }

  if answer.month > @month {
    return hold(edit @held, Run { first: number, last: number, month: answer.month })
  }

  bill = answer.bill else return ranges.append(edit @unrated, number)

  ranges.append(edit @priced, number)
  if answer.month < @month { @late_calls += 1 }
  line = answer.record.line
  @lines.get_or_insert(line, LineTotal { line }).add(bill)
  @charge += bill.charge
}

fn Tally.sorted_lines(self, state: ProofOnly<State>) -> List<LineTotal> {
  claim if @has_true_lines(state) { state.are_lines_of(@family, ranges.numbers(@priced), result) }

  lines = @lines.keys().sorted()
  totals = lines.map(line => @lines[line])
  prove if @has_true_lines(state) {
    every i in 0..lines.size {
      totals[i].line == lines[i] and @lines.get(lines[i]) == totals[i]
    }
  }

  prove every line, _ in @lines { lines.has(line) }
  prove every i in 1..lines.size { lines[i - 1] < lines[i] }
  totals
}

fn hold(edit held: List<Run>, run: Run) {
  claim if ascends_below(old held, run.first) and run.first <= run.last {
    ascends_below(held, run.last + 1) and every number: RecordNumber, month: time.YearMonth {
      holds(held, number, month)
        == (holds(old held, number, month) or run.has(number) and month == run.month)
    }
  }

  if held.last() is some(previous)
      and previous.last == run.first - 1
      and previous.month == run.month {
    held[held.size - 1].last = run.last
  } else {
    held.push(run)
  }
}
