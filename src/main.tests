// These tests run the real main on a simulated network, disk and clock.
import json
import server/scenarios { power_loss, set_disk_fault, start, write_bytes }

with scenarios

fn with_server(scenario: fn()) {
  scenarios.run(main, settings: ["--listen", "127.0.0.1:8090"], scenario)
}

// The line for an off-peak call.
fn call(family: Str, number: Int, seconds: Int, dialed: Str = "442079460000") -> Text {
  record = json.object()
    .put("family", family)
    .put("number", number)
    .put("line", if family == "smith" { "447700900001" } else { "447700900003" })
    .put("dialed", dialed)
    .put("start", "2027-01-09T12:00:00Z")
    .put("seconds", seconds)
  "{record.finish()}\n"
}

// Sends text on the named connection, which stays open, and returns what arrives within a second.
fn send(connection: Str, text: Str) -> Text {
  write_bytes(connection, text, 1s).bytes().utf8_lossy()
}

// Sends text, and returns each reply in a few words.
fn talk(connection: Str, text: Str) -> List<Text> { send(connection, text).lines().map(summary) }

fn summary(line: Str) -> Text {
  reply = json.parse(line) catch _ { return "not JSON: {line}" }
  ["status", "family", "number", "input_line", "reason"]
    .map(name => reply.at(name).json().trim_chars("\"") + "")
    .filter(word => word != "" and word != "null")
    .join(" ")
}

test "a record that's sent again gets its first answer, even after a power failure" {
  with_server(() => {
    first = send("a", call("smith", 1, 60))
    expect summary(first) == "saved smith 1"
    expect send("a", call("smith", 1, 60)) == first

    power_loss()
    start([])
    expect talk("b", call("smith", 1, 61)) == ["refused smith 1 conflict"]
    expect send("b", call("smith", 1, 60)) == first
  })
}

test "a malformed record is told why, and the records after it go on" {
  with_server(() => {
    replies = send("a", call("smith", 1, -1) + call("smith", 1, 60)).lines().map(line => line + "")
    expect replies[0]
      == `{"status":"malformed","input_line":1,"error":"\"seconds\": must be 0 to 604800"}`
    expect replies[1..].map(reply => summary(reply)) == ["saved smith 1"]
  })
}

test "a line that isn't JSON closes the connection, and the lines after it aren't read" {
  with_server(() => {
    reply = write_bytes("stranger", "HELLO\n" + call("smith", 1, 60), 1s)
    expect summary(reply.bytes().utf8_lossy()) == "closing not_json"
    expect reply.is_closed()
    expect talk("a", call("smith", 1, 5)) == ["saved smith 1"]
  })
}

test "a line that's too long closes the connection" {
  with_server(() => {
    expect talk("a", "\{{" ".repeat(5_000)}}\n") == ["closing line_too_long"]
  })
}

test "a record that can't be saved gets no answer" {
  with_server(() => {
    set_disk_fault(:full)
    expect talk("a", call("smith", 1, 60)) == ["closing store_down"]

    set_disk_fault(:ok)
    expect talk("b", call("smith", 1, 5)) == ["saved smith 1"]
  })
}
