// What the scenario tests share. They run the real main on a simulated network, disk and clock.
import json
import server/scenarios {
  kill, send_sigterm, start, wait, write_bytes, write_bytes_until, write_file,
}
import ./helpers { friday_noon, landline, mobile, plan_json, record, saturday_noon }
import ./main
import ./records { CallSeconds, FamilyName, PhoneNumber, Record, RecordNumber }

with scenarios

const flags = ["--listen", "127.0.0.1:8090", "--plan", "plan.json"]

pub fn with_server(plan: Str = plan_json, scenario: fn()) {
  scenarios.run(main.main, settings: flags, files: [("plan.json", plan)], scenario)
}

pub fn restart_with(plan: Str) {
  kill()
  write_file("plan.json", plan)
  start([])
}

pub fn stop_after(delay: Duration) {
  wait(delay)
  send_sigterm()
}

pub fn line_of(sent: Record) -> Text { "{json.encode(sent)}\n" }

// A record's line. With these defaults, it's off-peak, at 0.0300 a minute.
pub fn call(
  family: FamilyName,
  number: RecordNumber,
  seconds: CallSeconds,
  dialed: PhoneNumber = landline,
  start_time: Str = saturday_noon,
) -> Text {
  line_of(record(family, number, seconds, dialed, start_time))
}

// The same at peak time to a mobile, at 0.1000 a minute.
pub fn peak_call(family: FamilyName, number: RecordNumber, seconds: CallSeconds) -> Text {
  call(family, number, seconds, mobile, friday_noon)
}

// A request's line, which needn't be valid.
pub fn ask(kind: Str, family: Str, month: Str) -> Text {
  json.object().put("ask", kind).put("family", family).put("month", month).finish() + "\n"
}

// Sends text on the named connection, which stays open. Returns all the replies of the next second.
pub fn send(connection: Str, text: Str) -> List<Text> {
  lines(write_bytes_until(connection, text, 1s, _ => false).bytes())
}

// Like `send`, but returns as soon as the replies pause, so it misses any that lags behind.
pub fn first_replies(connection: Str, text: Str) -> List<Text> {
  lines(write_bytes(connection, text, 1s).bytes())
}

// Sends text, and returns the first replies in a few words each.
pub fn talk(connection: Str, text: Str) -> List<Text> { summaries(first_replies(connection, text)) }

// Sends text, and returns the next second's replies in a few words each, apart from `waiting`.
pub fn final_replies(connection: Str, text: Str) -> List<Text> {
  summaries(without_waiting(send(connection, text)))
}

// Sends each piece after a pause, until the server closes the connection. Returns all its replies.
pub fn stream(connection: Str, pieces: [Text], pause: Duration) -> List<Text> {
  var heard = List<u8>()
  for index, piece in pieces {
    timeout = if index == pieces.size - 1 { 30s } else { pause }
    reply = write_bytes_until(connection, piece, timeout, _ => false)
    heard.append(reply.bytes())
    if reply.is_closed() { break }
  }

  lines(heard)
}

pub fn lines(bytes: [u8]) -> List<Text> { bytes.utf8_lossy().lines().map(line => line + "") }

// For each reply, the values that it has for these fields, whose names are separated by spaces.
pub fn pick(replies: [Text], names: Str) -> List<Text> {
  replies.map(line => {
    reply = json.parse(line) catch _ { return "not JSON: {line}" }
    names.words().filter_map(name => reply.root().get(name)?.json().replace("\"", "")).join(" ")
  })
}

pub fn summaries(replies: [Text]) -> List<Text> {
  pick(replies, "status family number input_line missing reason charge")
}

pub fn without_waiting(replies: [Text]) -> List<Text> {
  replies.filter(line => not line.contains(`"status":"waiting"`))
}
