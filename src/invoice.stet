// What a client asks about a family's month, and the invoice that it gets.
import json { Json }
import time
import ./pricing { Bill }
import ./ranges { Ranges }
import ./records { FamilyName, PhoneNumber, RecordNumber }
import ./tariff { Money }

pub type Ask = invoice | draft

pub data Request is Json { ask: Ask, family: FamilyName, month: time.YearMonth }

// It's saved just as it's sent, so that asking again gets the same reply. README.md has its fields.
pub data Invoice is Json {
  family: FamilyName,
  month: time.YearMonth,
  priced: Ranges,
  unrated: Ranges,
  late_calls: Size,
  lines: List<LineTotal>,
  charge: Money,
  brought_forward: Money,
  due: Money,
  carried_forward: Money,
  allowance_left: Size,
  waiting: Size,
  next_number: RecordNumber,
}

pub spec fn Invoice.covers(self, number: Int) -> Bool {
  ranges.has(@priced, number) or ranges.has(@unrated, number)
}

// The priced calls that one line has on an invoice.
pub data LineTotal is Json {
  line: PhoneNumber,
  calls: Size = 0,
  billed_seconds: Size = 0,
  included_seconds: Size = 0,
  charge: Money = 0,
}

pub fn LineTotal.add(edit self, bill: Bill) {
  @calls += 1
  @billed_seconds += bill.billed_seconds
  @included_seconds += bill.included_seconds
  @charge += bill.charge
}

// The part of an amount that's too small to ask for: what's left when it's rounded down to 0.01.
pub fn remainder(amount: Money) -> Money { Money.units(amount.units.floor_mod(100)) }
