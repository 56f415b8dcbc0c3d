// These scenario tests ask for invoices and drafts.
import tasks
import server/scenarios { send_sigterm, set_disk_fault, start }
import ./helpers { mobile, plan_json, record }
import ./records { CallSeconds, FamilyName, PhoneNumber, Record, RecordNumber }
import ./scene { ask, call, line_of, pick, restart_with, send, stop_after, stream, with_server }

with scenarios

const line_a = "447700900001"
const line_b = "447700900002"
const line_c = "447700900003"

// Calls that give an invoice all that it can show. The Smiths' are from both lines, with one that's
// unrated, one in February and two that come late. The Joneses' fall on each side of a month's end.
table Sample | family: FamilyName | number: RecordNumber | line: PhoneNumber | dialed: PhoneNumber
    | start: Str | seconds: CallSeconds {
  smith_1 | "smith" | 1 | line_a | mobile         | "2027-01-08T12:00:00Z" | 90
  smith_2 | "smith" | 2 | line_b | "442079460000" | "2027-01-08T17:59:00Z" | 95
  smith_3 | "smith" | 3 | line_a | "33140000000"  | "2027-01-09T12:00:00Z" | 60
  smith_4 | "smith" | 4 | line_a | mobile         | "2027-02-01T12:00:00Z" | 150
  smith_5 | "smith" | 5 | line_a | "12125550100"  | "2027-01-29T12:00:00Z" | 61
  smith_6 | "smith" | 6 | line_b | mobile         | "2027-01-29T20:00:00Z" | 45
  jones_1 | "jones" | 1 | line_c | mobile         | "2027-03-31T23:30:00Z" | 7
  jones_2 | "jones" | 2 | line_c | mobile         | "2027-03-31T22:59:58Z" | 5
}

fn calls(samples: [Sample]) -> Text {
  samples
    .map(each => Record {
      ..record(each.family, each.number, each.seconds, each.dialed, each.start),
      line: each.line,
    })
    .map(sent => line_of(sent))
    .join("")
}

const smiths_january = `"family":"smith","month":"2027-01","priced":[[1,2]],"unrated":[[3,3]],`
  + `"late_calls":0,"lines":[`
  + `{"line":"447700900001","calls":1,"billed_seconds":90,"included_seconds":90,"charge":0.0000},`
  + `{"line":"447700900002","calls":1,"billed_seconds":96,"included_seconds":30,"charge":0.0480}],`
  + `"charge":0.0480,"brought_forward":0.0000,"due":0.0400,"carried_forward":0.0080,`
  + `"allowance_left":0,"waiting":1,"next_number":5}`

const smiths_february = `{"status":"invoice","family":"smith","month":"2027-02","priced":[[4,6]],`
  + `"unrated":[],"late_calls":2,"lines":[`
  + `{"line":"447700900001","calls":2,"billed_seconds":270,"included_seconds":120,"charge":0.8500},`
  + `{"line":"447700900002","calls":1,"billed_seconds":45,"included_seconds":0,"charge":0.0450}],`
  + `"charge":0.8950,"brought_forward":0.0080,"due":0.9000,"carried_forward":0.0030,`
  + `"allowance_left":0,"waiting":0,"next_number":7}`

const smiths_december = `{"status":"invoice","family":"smith","month":"2026-12","priced":[],`
  + `"unrated":[],"late_calls":0,"lines":[],`
  + `"charge":0.0000,"brought_forward":0.0030,"due":0.0000,"carried_forward":0.0030,`
  + `"allowance_left":120,"waiting":0,"next_number":7}`

const joneses_march = `{"status":"invoice","family":"jones","month":"2027-03","priced":[[2,2]],`
  + `"unrated":[],"late_calls":0,"lines":[`
  + `{"line":"447700900003","calls":1,"billed_seconds":5,"included_seconds":0,"charge":0.0050}],`
  + `"charge":0.0050,"brought_forward":0.0000,"due":0.0000,"carried_forward":0.0050,`
  + `"allowance_left":0,"waiting":0,"next_number":3}`

const joneses_april = `{"status":"invoice","family":"jones","month":"2027-04","priced":[[1,1]],`
  + `"unrated":[],"late_calls":0,"lines":[`
  + `{"line":"447700900003","calls":1,"billed_seconds":7,"included_seconds":0,"charge":0.0070}],`
  + `"charge":0.0070,"brought_forward":0.0050,"due":0.0100,"carried_forward":0.0020,`
  + `"allowance_left":0,"waiting":0,"next_number":3}`

test "each record goes on one invoice, and what's left of a hundredth on the next, through restarts" {
  with_server(() => {
    // A draft takes in the records that were sent before it.
    early = calls([:smith_1, :smith_2, :smith_3, :smith_4, :smith_6])
    first = send("a", early + ask("draft", "smith", "2027-01"))
    expect first[..2] == [
      `{"status":"waiting","family":"smith","number":6,"missing":5}`,
      `{"status":"draft",` + smiths_january,
    ]
    expect pick(first[2..], "number charge") == ["1 0.0000", "2 0.0480", "3", "4 0.0500"]

    // An invoice leaves out those that were sent after it.
    january = `{"status":"invoice",` + smiths_january
    second = send("a", ask("invoice", "smith", "2027-01") + calls([:smith_5]))
    expect second[0] == january
    expect pick(second[1..], "number charge") == ["5 0.8000", "6 0.0450"]

    // It's kept whole.
    restart_with(plan_json)
    expect send("b", ask("invoice", "smith", "2027-01") + ask("draft", "smith", "2027-01"))
      == [january, january]

    // Late records go on the next one, whoever asks.
    expect tasks.map(["b", "c"], client => send(client, ask("invoice", "smith", "2027-02")))
      == [[smiths_february], [smiths_february]]

    // Months may be invoiced in any order.
    expect send("b", ask("invoice", "smith", "2026-12")) == [smiths_december]

    // A valid record is a record, even with `ask`.
    with_ask = calls([:jones_2]).replace("}", `,"ask":"invoice","month":"2027-03"}`)
    expect pick(send("b", calls([:jones_1]) + with_ask), "status charge")
      == ["priced 0.0070", "priced 0.0050"]
    expect send("b", ask("invoice", "jones", "2027-03")) == [joneses_march]

    // A record keeps its month, and its family is still invoiced.
    restart_with(plan_json.replace("jones", "green").replace("Europe/London", "UTC"))
    expect send("d", ask("invoice", "jones", "2027-04")) == [joneses_april]

    // Bad requests leave the connection open.
    expect send("d", ask("draft", "brown", "2027-01"))
      == [`{"status":"refused","family":"brown","month":"2027-01","reason":"unknown_family"}`]
    bad = [
      ask("invoice", "smith", "2027-13"),
      `{"ask":"invoice","family":"smith"}` + "\n",
      ask("bill", "smith", "2027-01"),
    ]
    expect pick(send("d", bad.join("")), "status") == ["malformed", "malformed", "malformed"]
    expect send("d", calls([:smith_2])) == [first[3]]
  })
}

test "requests get their replies in order, and so do malformed and refused ones" {
  with_server(() => {
    lines = [
      ask("bill", "smith", "2027-01"),
      ask("draft", "smith", "2027-02"),
      ask("draft", "smith", "2027-00"),
      ask("invoice", "brown", "2027-04"),
      calls([:smith_1]),
      `{"ask":"invoice","family":` + "\n",
      ask("invoice", "smith", "2027-07"),
      ask("draft", "smith jr", "2027-08"),
    ]
    expect pick(send("a", lines.join("")), "status input_line month") == [
      "malformed 1",
      "draft 2027-02",
      "malformed 3",
      "refused 2027-04",
      "malformed 6",
      "invoice 2027-07",
      "malformed 8",
      "priced 2027-01",
    ]
  })
}

test "a malformed line's reply waits for the requests before it, and for no record" {
  with_server(() => {
    (bad, draft) = ("\{}\n", ask("draft", "smith", "2027-01"))
    lines = [calls([:smith_2]), bad, draft, calls([:smith_3]), bad, bad, calls([:smith_4])]
    expect pick(send("a", lines.join("")), "status number input_line") == [
      "malformed 2",
      "waiting 2",
      "draft",
      "malformed 5",
      "malformed 6",
      "waiting 3",
      "waiting 4",
    ]
  })
}

test "a malformed request is told what's wrong with it as a request" {
  with_server(() => {
    month = each("2027-1", "2027-01-01", "27-01", "+027-01", "2027-13", "")
    expect pick(send("a", ask("invoice", "smith", month)), "error")
      == [`\month\: must be a year and month, such as 2026-01`]
    expect pick(send("a", `{"ask":null}` + "\n"), "error") == [`\ask\: is null`]
    expect pick(send("a", `{"family":"smith","month":"2027-01"}` + "\n"), "error")
      == [`\number\: is needed`]
  })
}

test "a request's other fields are ignored, even those of a record that isn't valid" {
  with_server(() => {
    line = calls([:smith_1]).replace(":90}", `:-1,"ask":"draft","month":"9999-12","x":1,"x":2}`)
    expect pick(send("a", line), "status month next_number") == ["draft 9999-12 1"]
  })
}

// One of the Joneses' calls in January, which costs 0.0070.
fn short_call(number: RecordNumber) -> Text { call("jones", number, 7, mobile) }

const money_fields = "priced brought_forward due carried_forward"

test "clients that ask for different months at once share out the records and the money" {
  with_server(() => {
    _ = send("a", short_call(1) + short_call(2))
    months = ["2027-01", "2027-02"]
    heard = simulate(only: [], () => {
      tasks.map(months, month => send(month, ask("invoice", "jones", month))[0])
    })

    expect pick(heard, money_fields).sorted()
      == ["[[1,2]] 0.0000 0.0100 0.0040", "[] 0.0040 0.0000 0.0040"]
  })
}

test "a record that races an invoice is on that one or the next, and each asker gets the same" {
  with_server(() => {
    _ = send("a", short_call(1) + short_call(3))
    january = ask("invoice", "jones", "2027-01")
    lines = [january, short_call(2), january]
    heard = simulate(only: [], () => tasks.map_index(3, i => send("client-{i}", lines[i])))
    expect heard[0] == heard[2]

    both = pick(heard[0] + send("b", ask("invoice", "jones", "2027-02")), money_fields)
    expect both == ["[[1,1]] 0.0000 0.0000 0.0070", "[[2,3]] 0.0070 0.0200 0.0010"]
      or both == ["[[1,3]] 0.0000 0.0200 0.0010", "[] 0.0010 0.0000 0.0010"]
  })
}

// This runs many times, each with a different fault inside `simulate`.
test "whatever fails, an invoice that's heard is kept, and each record is invoiced once" {
  with_server(() => {
    _ = send("early", short_call(1))
    january = ask("invoice", "jones", "2027-01")
    heard = simulate(() => tasks.map(["unlucky", "other"], client => send(client, january)))

    // If it wasn't saved, it's issued now, and covers one more record.
    _ = send("retry", short_call(2))
    again = send("retry", january + ask("invoice", "jones", "2027-02"))
    expect heard.join([]).all(line => line.contains("closing") or line == again[0])
    both = pick(again, money_fields)
    expect both == ["[[1,1]] 0.0000 0.0000 0.0070", "[[2,2]] 0.0070 0.0100 0.0040"]
      or both == ["[[1,2]] 0.0000 0.0100 0.0040", "[] 0.0040 0.0000 0.0040"]
  })
}

test "nobody hears of an invoice while it's still on its way to the disk" {
  with_server(() => {
    set_disk_fault(:slow(10s))
    expect send("a", ask("invoice", "jones", "2027-01")).is_empty()
    expect send("b", ask(each("invoice", "draft"), "jones", "2027-01")).is_empty()
  })
}

test "a full disk stops a new invoice, but not a draft or one that was issued" {
  with_server(() => {
    _ = send("a", short_call(1) + ask("invoice", "jones", "2027-01") + short_call(2))
    set_disk_fault(:full)
    reads = ask("invoice", "jones", "2027-01") + ask("draft", "jones", "2027-02")
    expect pick(send("a", reads), "status priced") == ["invoice [[1,1]]", "draft [[2,2]]"]
    expect pick(send("a", ask("invoice", "jones", "2027-02")), "status reason")
      == ["closing store_down"]

    set_disk_fault(:ok)
    expect pick(send("b", reads), "status priced") == ["invoice [[1,1]]", "draft [[2,2]]"]
  })
}

test "a shutdown answers the requests that it takes, and the rest have no effect" {
  with_server(() => {
    set_disk_fault(:slow(700ms))
    months = List.filled_by(30, i => "{2030 + i}-01")
    (heard, _) = tasks.all(
      () => stream("a", months.map(month => ask("invoice", "jones", month)), 300ms),
      () => stop_after(each(100ms, 1s, 2500ms)),
    )
    answered = heard.size - 1
    expect 0 < answered < months.size
    expect pick(heard, "status month reason")
      == months[..answered].map(month => "invoice {month}") + ["closing shutdown"]

    set_disk_fault(:ok)
    start([])
    expect pick(send("b", months.map(month => ask("draft", "jones", month)).join("")), "status")
      == List<Text>.filled(answered, "invoice") + List<Text>.filled(months.size - answered, "draft")
  })
}
