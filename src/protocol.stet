// The lines that go each way, each of which is one JSON object. README.md describes them.
import format
import json { Json }
import time
import ./invoice { Invoice, Request }
import ./pricing { Bill }
import ./records { FamilyName, Record, RecordId, RecordNumber }
import ./state { Answer, Refusal, State, Statement, Submission }

pub type Input =
  | valid(Submission)
  | malformed(error: Text)  // It's a JSON object, but isn't a valid record or request.
  | foreign                 // The client may be speaking some other protocol.

type RecordReply =
  | priced(Priced)
  | unrated(Unrated)
  | waiting(Waiting)
  | still_waiting(Waiting)
  | refused(RefusedRecord)

type RequestReply = invoice(Invoice) | draft(Invoice) | refused(RefusedRequest)
type ConnectionReply = malformed(Malformed) | closing(Closing)

RecordReply is Json { tag = :member("status") }
RequestReply is Json { tag = :member("status") }
ConnectionReply is Json { tag = :member("status") }

data Priced {
  family: FamilyName,
  number: RecordNumber,
  month: time.YearMonth,
  bill: format.Flat<Bill>,
}

data Unrated { family: FamilyName, number: RecordNumber }
pub data Waiting { family: FamilyName, number: RecordNumber, missing: RecordNumber }
data RefusedRecord { family: FamilyName, number: RecordNumber, reason: Refusal }
data RefusedRequest { family: FamilyName, month: time.YearMonth, reason: Refusal }
data Malformed { input_line: Int, error: Text }
data Closing { reason: ClosingReason }

pub type ClosingReason =
  | not_json
  | line_too_long
  | unfinished_line
  | idle
  | busy
  | store_down
  | shutdown

pub fn parse(line: [u8]) -> Input {
  if not line.trim_start().starts_with("\{") { return :foreign }

  // allow(mass-assignment): every field of a record is the sender's to set.
  record = json.decode<Record>(line) catch e { return parse_request(line, e) }
  :valid(:record(record))
}

// Reads a line that isn't a valid record. If it has no `ask`, it was meant to be one.
fn parse_request(line: [u8], record_error: json.Error) -> Input {
  request = json.decode<Request>(line) catch e {
    return :malformed(if has_ask(line) { "{e}" } else { "{record_error}" })
  }

  :valid(:request(request))
}

fn has_ask(line: [u8]) -> Bool {
  fields = json.parse(line) catch _ { return false }
  fields.root().get("ask") is not none
}

// Each reply below is returned as its line, ready to send.
fn line_of<T: Json>(reply: T) -> Text { "{json.encode(reply)}\n" }

pub fn answered(answer: Answer) -> Text {
  (family, number) = answer.record.id()
  bill = answer.bill else return line_of(RecordReply.unrated(Unrated { family, number }))
  priced = Priced { family, number, month: answer.month, bill: format.Flat { value: bill } }
  line_of(RecordReply.priced(priced))
}

pub fn waiting(id: RecordId, missing: RecordNumber) -> Text {
  line_of(RecordReply.waiting(Waiting { family: id.0, number: id.1, missing }))
}

// The last that's said of these records, when a connection or the server ends before their turn.
pub fn still_waiting(state: State, take ids: List<RecordId>) -> List<Waiting> {
  var list = List<Waiting>()
  list.reserve(ids.size)
  for (family, number) in take ids {
    missing = state.next_number(family)
    list.push(Waiting { family, number, missing })
  }

  list
}

pub fn still_waiting_lines(list: [Waiting]) -> Text {
  list.map(record => line_of(RecordReply.still_waiting(record))).join("")
}

pub fn record_refused(id: RecordId, reason: Refusal) -> Text {
  line_of(RecordReply.refused(RefusedRecord { family: id.0, number: id.1, reason }))
}

pub fn statement(shown: Statement) -> Text {
  match shown {
    :invoice(issued) => line_of(RequestReply.invoice(issued))
    :draft(draft) => line_of(RequestReply.draft(draft))
  }
}

pub fn request_refused(request: Request) -> Text {
  refused = RefusedRequest { family: request.family, month: request.month, reason: :unknown_family }
  line_of(RequestReply.refused(refused))
}

pub fn malformed(input_line: Int, problem: Str) -> Text {
  line_of(ConnectionReply.malformed(Malformed { input_line, error: problem }))
}

pub fn closing(reason: ClosingReason) -> Text {
  line_of(ConnectionReply.closing(Closing { reason }))
}
