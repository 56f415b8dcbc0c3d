// The lines that go each way, each of which is one JSON object. README.md describes them.
import format
import json { Json }
import time
import ./pricing { Bill }
import ./records { FamilyName, Record, RecordId, RecordNumber }
import ./state { Answer, Refusal, State }

pub type Request =
  | record(Record)
  | malformed(error: Text)  // It's a JSON object, but isn't a valid record.
  | foreign                 // The client may be speaking some other protocol.

pub type Reply =
  | priced(Priced)
  | unrated(Unrated)
  | waiting(Waiting)
  | still_waiting(Waiting)
  | refused(Refused)
  | malformed(Malformed)
  | closing(Closing)

pub Reply is Json { tag = :member("status") }

pub data Priced {
  family: FamilyName,
  number: RecordNumber,
  month: time.YearMonth,
  bill: format.Flat<Bill>,
}

pub data Unrated { family: FamilyName, number: RecordNumber }
pub data Waiting { family: FamilyName, number: RecordNumber, missing: RecordNumber }
pub data Refused { family: FamilyName, number: RecordNumber, reason: Refusal }
pub data Malformed { input_line: Int, error: Text }
pub data Closing { reason: ClosingReason }

pub type ClosingReason =
  | not_json
  | line_too_long
  | unfinished_line
  | idle
  | busy
  | store_down
  | shutdown

pub fn parse(line: [u8]) -> Request {
  if not line.trim_start().starts_with("\{") { return :foreign }

  // allow(mass-assignment): every field of a record is the sender's to set.
  record = json.decode<Record>(line) catch e { return :malformed("{e}") }
  :record(record)
}

pub fn Reply.line(self) -> Text { "{json.encode(self)}\n" }

pub fn answered(answer: Answer) -> Reply {
  (family, number) = answer.record.id()
  bill = answer.bill else return :unrated(Unrated { family, number })
  :priced(Priced { family, number, month: answer.month, bill: format.Flat { value: bill } })
}

pub fn waiting(id: RecordId, missing: RecordNumber) -> Reply {
  :waiting(Waiting { family: id.0, number: id.1, missing })
}

// The last that's said of these records, when a connection or the server ends before their turn.
pub fn still_waiting_lines(state: State, ids: [RecordId]) -> Text {
  var lines = ""
  for (family, number) in ids {
    reply: Reply = :still_waiting(Waiting { family, number, missing: state.next_number(family) })
    lines.add(reply.line())
  }

  lines
}

pub fn refused(record: Record, reason: Refusal) -> Reply {
  :refused(Refused { family: record.family, number: record.number, reason })
}

pub fn malformed(input_line: Int, problem: Str) -> Reply {
  :malformed(Malformed { input_line, error: problem })
}

pub fn closing(reason: ClosingReason) -> Reply { :closing(Closing { reason }) }
