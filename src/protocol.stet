// The lines that go each way, each of which is one JSON object. README.md describes them.
import format
import json { Json }
import time
import ./invoice { Invoice, Request }
import ./pricing { Bill }
import ./records { FamilyName, Record, RecordId, RecordNumber }
import ./state { Answer, Refusal, State, Statement, Submission }

pub type Input =
  | valid(Submission)
  | malformed(error: Text)  // It's a JSON object, but isn't a valid record or request.
  | foreign                 // The client may be speaking some other protocol.

pub type Reply =
  | priced(Priced)
  | unrated(Unrated)
  | waiting(Waiting)
  | still_waiting(Waiting)
  | invoice(Invoice)
  | draft(Invoice)
  | refused(Refused)
  | malformed(Malformed)
  | closing(Closing)

pub Reply is Json { tag = :member("status") }

pub data Priced {
  family: FamilyName,
  number: RecordNumber,
  month: time.YearMonth,
  bill: format.Flat<Bill>,
}

pub data Unrated { family: FamilyName, number: RecordNumber }
pub data Waiting { family: FamilyName, number: RecordNumber, missing: RecordNumber }

// A record is named by its number, and a request by its month.
pub data Refused {
  family: FamilyName,
  number: RecordNumber? = none,
  month: time.YearMonth? = none,
  reason: Refusal,
}

pub data Malformed { input_line: Int, error: Text }
pub data Closing { reason: ClosingReason }

pub type ClosingReason =
  | not_json
  | line_too_long
  | unfinished_line
  | idle
  | busy
  | store_down
  | shutdown

pub fn parse(line: [u8]) -> Input {
  if not line.trim_start().starts_with("\{") { return :foreign }

  // allow(mass-assignment): every field of a record is the sender's to set.
  record = json.decode<Record>(line) catch e { return parse_request(line, e) }
  :valid(:record(record))
}

// Reads a line that isn't a valid record. If it has no `ask`, it was meant to be one.
fn parse_request(line: [u8], record_error: json.Error) -> Input {
  request = json.decode<Request>(line) catch e {
    return :malformed(if has_ask(line) { "{e}" } else { "{record_error}" })
  }

  :valid(:request(request))
}

fn has_ask(line: [u8]) -> Bool {
  fields = json.parse(line) catch _ { return false }
  fields.root().get("ask") is not none
}

pub fn Reply.line(self) -> Text { "{json.encode(self)}\n" }

pub fn answered(answer: Answer) -> Reply {
  (family, number) = answer.record.id()
  bill = answer.bill else return :unrated(Unrated { family, number })
  :priced(Priced { family, number, month: answer.month, bill: format.Flat { value: bill } })
}

pub fn waiting(id: RecordId, missing: RecordNumber) -> Reply {
  :waiting(Waiting { family: id.0, number: id.1, missing })
}

// The last that's said of these records, when a connection or the server ends before their turn.
pub fn still_waiting(state: State, take ids: List<RecordId>) -> List<Waiting> {
  var list = List<Waiting>()
  list.reserve(ids.size)
  for (family, number) in take ids {
    missing = state.next_number(family)
    list.push(Waiting { family, number, missing })
  }

  list
}

pub fn still_waiting_lines(list: [Waiting]) -> Text {
  list.map(record => Reply.still_waiting(record).line()).join("")
}

pub fn refused(record: Record, reason: Refusal) -> Reply {
  :refused(Refused { family: record.family, number: record.number, reason })
}

pub fn statement(request: Request, outcome: Statement) -> Reply {
  match outcome {
    :invoice(issued) => :invoice(issued)
    :draft(draft) => :draft(draft)
    :unknown_family =>
      :refused(Refused { family: request.family, month: request.month, reason: :unknown_family })
  }
}

pub fn malformed(input_line: Int, problem: Str) -> Reply {
  :malformed(Malformed { input_line, error: problem })
}

pub fn closing(reason: ClosingReason) -> Reply { :closing(Closing { reason }) }
