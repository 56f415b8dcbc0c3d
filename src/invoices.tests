// These tests ask the real main for invoices, on a simulated network, disk and clock.
import json
import tasks
import server/scenarios { kill, start, write_bytes_until, write_file }
import ./helpers { plan_json, record }
import ./main
import ./records { CallSeconds, FamilyName, PhoneNumber, Record, RecordNumber }

with scenarios

const flags = ["--listen", "127.0.0.1:8090", "--plan", "plan.json"]

fn with_server(scenario: fn()) {
  scenarios.run(main.main, settings: flags, files: [("plan.json", plan_json)], scenario)
}

// Sends text on the named connection, and returns the lines that arrive within a second.
fn send(connection: Str, text: Str) -> List<Text> {
  write_bytes_until(connection, text, 1s, _ => false)
    .bytes()
    .utf8_lossy()
    .lines()
    .map(line => line + "")
}

fn ask(kind: Str, family: Str, month: Str) -> Text {
  json.object().put("ask", kind).put("family", family).put("month", month).finish() + "\n"
}

// The values that a reply has for some of these fields, which are separated by spaces.
fn fields(line: Str, names: Str) -> Text {
  reply = json.parse(line) catch _ { return "not JSON: {line}" }
  names.words().filter_map(name => reply.root().get(name)?.json().replace("\"", "")).join(" ")
}

fn pick(lines: [Text], names: Str) -> List<Text> { lines.map(line => fields(line, names)) }

const line_a = "447700900001"
const line_b = "447700900002"
const line_c = "447700900003"
const mobile = "447700900123"

// The ticket's records.
table Sample | family: FamilyName | number: RecordNumber | line: PhoneNumber | dialed: PhoneNumber
    | start: Str | seconds: CallSeconds {
  smith_1 | "smith" | 1 | line_a | mobile         | "2027-01-08T12:00:00Z" | 90
  smith_2 | "smith" | 2 | line_b | "442079460000" | "2027-01-08T17:59:00Z" | 95
  smith_3 | "smith" | 3 | line_a | "33140000000"  | "2027-01-09T12:00:00Z" | 60
  smith_4 | "smith" | 4 | line_a | mobile         | "2027-02-01T12:00:00Z" | 150
  smith_5 | "smith" | 5 | line_a | "12125550100"  | "2027-01-29T12:00:00Z" | 61
  smith_6 | "smith" | 6 | line_b | mobile         | "2027-01-29T20:00:00Z" | 45
  jones_1 | "jones" | 1 | line_c | mobile         | "2027-03-31T23:30:00Z" | 7
  jones_2 | "jones" | 2 | line_c | mobile         | "2027-03-31T22:59:58Z" | 5
}

fn calls(samples: [Sample]) -> Text {
  samples
    .map(each => Record {
      ..record(each.family, each.number, each.seconds, each.dialed, each.start),
      line: each.line,
    })
    .map(sent => "{json.encode(sent)}\n")
    .join("")
}

const smiths_january = `"family":"smith","month":"2027-01","priced":[[1,2]],"unrated":[[3,3]],`
  + `"late_calls":0,"lines":[`
  + `{"line":"447700900001","calls":1,"billed_seconds":90,"included_seconds":90,"charge":0.0000},`
  + `{"line":"447700900002","calls":1,"billed_seconds":96,"included_seconds":30,"charge":0.0480}],`
  + `"charge":0.0480,"brought_forward":0.0000,"due":0.0400,"carried_forward":0.0080,`
  + `"allowance_left":0,"waiting":1,"next_number":5}`

const smiths_february = `{"status":"invoice","family":"smith","month":"2027-02","priced":[[4,6]],`
  + `"unrated":[],"late_calls":2,"lines":[`
  + `{"line":"447700900001","calls":2,"billed_seconds":270,"included_seconds":120,"charge":0.8500},`
  + `{"line":"447700900002","calls":1,"billed_seconds":45,"included_seconds":0,"charge":0.0450}],`
  + `"charge":0.8950,"brought_forward":0.0080,"due":0.9000,"carried_forward":0.0030,`
  + `"allowance_left":0,"waiting":0,"next_number":7}`

const smiths_december = `{"status":"invoice","family":"smith","month":"2026-12","priced":[],`
  + `"unrated":[],"late_calls":0,"lines":[],`
  + `"charge":0.0000,"brought_forward":0.0030,"due":0.0000,"carried_forward":0.0030,`
  + `"allowance_left":120,"waiting":0,"next_number":7}`

const joneses_march = `{"status":"invoice","family":"jones","month":"2027-03","priced":[[2,2]],`
  + `"unrated":[],"late_calls":0,"lines":[`
  + `{"line":"447700900003","calls":1,"billed_seconds":5,"included_seconds":0,"charge":0.0050}],`
  + `"charge":0.0050,"brought_forward":0.0000,"due":0.0000,"carried_forward":0.0050,`
  + `"allowance_left":0,"waiting":0,"next_number":3}`

const joneses_april = `{"status":"invoice","family":"jones","month":"2027-04","priced":[[1,1]],`
  + `"unrated":[],"late_calls":0,"lines":[`
  + `{"line":"447700900003","calls":1,"billed_seconds":7,"included_seconds":0,"charge":0.0070}],`
  + `"charge":0.0070,"brought_forward":0.0050,"due":0.0100,"carried_forward":0.0020,`
  + `"allowance_left":0,"waiting":0,"next_number":3}`

test "the ticket's cases" {
  with_server(() => {
    // 1. A draft takes in the records that were sent before it.
    early = calls([:smith_1, :smith_2, :smith_3, :smith_4, :smith_6])
    first = send("a", early + ask("draft", "smith", "2027-01"))
    expect first[..2] == [
      `{"status":"waiting","family":"smith","number":6,"missing":5}`,
      `{"status":"draft",` + smiths_january,
    ]
    expect pick(first[2..], "number charge") == ["1 0.0000", "2 0.0480", "3", "4 0.0500"]

    // 2. An invoice leaves out those that were sent after it.
    january = `{"status":"invoice",` + smiths_january
    second = send("a", ask("invoice", "smith", "2027-01") + calls([:smith_5]))
    expect second[0] == january
    expect pick(second[1..], "number charge") == ["5 0.8000", "6 0.0450"]

    // 3. It's kept whole.
    kill()
    start([])
    expect send("b", ask("invoice", "smith", "2027-01") + ask("draft", "smith", "2027-01"))
      == [january, january]

    // 4. Late records go on the next one, whoever asks.
    expect tasks.map(["b", "c"], client => send(client, ask("invoice", "smith", "2027-02")))
      == [[smiths_february], [smiths_february]]

    // 5. Months may be invoiced in any order.
    expect send("b", ask("invoice", "smith", "2026-12")) == [smiths_december]

    // 6. A valid record is a record, even with `ask`.
    with_ask = calls([:jones_2]).replace("}", `,"ask":"invoice","month":"2027-03"}`)
    expect pick(send("b", calls([:jones_1]) + with_ask), "status charge")
      == ["priced 0.0070", "priced 0.0050"]
    expect send("b", ask("invoice", "jones", "2027-03")) == [joneses_march]

    // 7. A record keeps its month, and its family is still invoiced.
    kill()
    write_file("plan.json", plan_json.replace("jones", "green").replace("Europe/London", "UTC"))
    start([])
    expect send("d", ask("invoice", "jones", "2027-04")) == [joneses_april]

    // 8. Bad requests leave the connection open.
    expect send("d", ask("draft", "brown", "2027-01"))
      == [`{"status":"refused","family":"brown","month":"2027-01","reason":"unknown_family"}`]
    bad = [
      ask("invoice", "smith", "2027-13"),
      `{"ask":"invoice","family":"smith"}` + "\n",
      ask("bill", "smith", "2027-01"),
    ]
    expect pick(send("d", bad.join("")), "status") == ["malformed", "malformed", "malformed"]
    expect send("d", calls([:smith_2])) == [first[3]]
  })
}

test "requests get their replies in order, and so do malformed and refused ones" {
  with_server(() => {
    lines = [
      ask("bill", "smith", "2027-01"),
      ask("draft", "smith", "2027-02"),
      ask("draft", "smith", "2027-00"),
      ask("invoice", "brown", "2027-04"),
      calls([:smith_1]),
      `{"ask":"invoice","family":` + "\n",
      ask("invoice", "smith", "2027-07"),
      ask("draft", "smith jr", "2027-08"),
    ]
    expect pick(send("a", lines.join("")), "status input_line month") == [
      "malformed 1",
      "draft 2027-02",
      "malformed 3",
      "refused 2027-04",
      "malformed 6",
      "invoice 2027-07",
      "malformed 8",
      "priced 2027-01",
    ]
  })
}

test "a malformed request is told what's wrong with it as a request" {
  with_server(() => {
    month = each("2027-1", "2027-01-01", "27-01", "+027-01", "2027-13", "")
    expect pick(send("a", ask("invoice", "smith", month)), "error")
      == [`\month\: must be a year and month, such as 2026-01`]
    expect pick(send("a", `{"ask":null}` + "\n"), "error") == [`\ask\: is null`]
    expect pick(send("a", `{"family":"smith","month":"2027-01"}` + "\n"), "error")
      == [`\number\: is needed`]
  })
}

test "a request's other fields are ignored, even those of a record that isn't valid" {
  with_server(() => {
    line = calls([:smith_1]).replace(":90}", `:-1,"ask":"draft","month":"9999-12","x":1,"x":2}`)
    expect pick(send("a", line), "status month next_number") == ["draft 9999-12 1"]
  })
}
