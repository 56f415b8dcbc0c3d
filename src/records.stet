// A call record, as the records department sends it. Each field's range is part of its type, so
// it's checked once, where it's read from a connection or from the disk.
import json { Json }
import time

pub const max_call_seconds = 7 * 24 * 60 * 60

pub type FamilyName = Text where is_name(it), "must be 1 to 64 letters, digits, - or _"
pub type PhoneNumber = Text where is_digits(it), "must be 1 to 32 digits"
pub type RecordNumber = Int where it >= 1  // Counts within a family.
pub type CallSeconds = Int where 0 <= it <= max_call_seconds

// The range leaves room for a call's length and a time zone's offset within the calendar.
pub type StartTime = time.Timestamp
  where 1970 <= time.date(it.moment()).year <= 9998, "must be in the years 1970 to 9998"

pub data Record is Json {
  family: FamilyName,
  number: RecordNumber,
  line: PhoneNumber,
  dialed: PhoneNumber,
  start: StartTime,
  seconds: CallSeconds,
}

// What makes a record the same one when it's sent again.
pub type RecordId = (FamilyName, RecordNumber)

pub fn Record.id(self) -> RecordId { (@family, @number) }

fn is_name(text: Str) -> Bool {
  1 <= text.size <= 64 and text.bytes.all(c => c.is_letter() or c.is_digit() or c is '-' | '_')
}

fn is_digits(text: Str) -> Bool { 1 <= text.size <= 32 and text.bytes.all(c => c.is_digit()) }
