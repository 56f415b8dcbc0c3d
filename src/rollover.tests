// These tests roll minutes over in the real main, on a simulated network, disk and clock.
import json
import tasks
import server/scenarios { kill, start, write_file }
import ./helpers { plan_json, record, with_rollover }
import ./invoices { ask, pick, send }
import ./main
import ./records { CallSeconds, PhoneNumber, RecordNumber }

with scenarios

fn with_server(plan: Str, scenario: fn()) {
  flags = ["--listen", "127.0.0.1:8090", "--plan", "plan.json"]
  scenarios.run(main.main, settings: flags, files: [("plan.json", plan)], scenario)
}

fn from_january() -> Text { with_rollover(`"2027-01"`) }

fn restart_with(plan: Str) {
  kill()
  write_file("plan.json", plan)
  start([])
}

// One of the Smiths' calls, at noon.
fn call(
  number: RecordNumber,
  date: Str,
  seconds: CallSeconds,
  dialed: PhoneNumber = "447700900123",
) -> Text {
  "{json.encode(record("smith", number, seconds, dialed, "{date}T12:00:00Z"))}\n"
}

// Sends text, and returns these fields of each reply but `waiting`.
fn talk(
  connection: Str,
  text: Str,
  names: Str = "included_seconds charge allowance_left",
) -> List<Text> {
  pick(send(connection, text).filter(line => not line.contains(`"status":"waiting"`)), names)
}

test "the ticket's cases 1 to 5" {
  with_server(from_january(), () => {
    // 1. December's minutes don't roll over.
    expect talk("a", call(1, "2026-12-15", 20) + call(2, "2027-01-08", 90))
      == ["20 0.0000 100", "90 0.0000 30"]

    // 2. January's do.
    drafts = ask("draft", "smith", "2027-01") + ask("draft", "smith", "2027-02")
    expect talk("a", drafts, "allowance_left") == ["30", "150"]
    expect talk("a", call(3, "2027-02-01", 20)) == ["20 0.0000 130"]

    // 3. They went first, and their last 10 seconds lapse.
    restart_with(from_january())
    expect talk("b", call(4, "2027-03-01", 250)) == ["240 0.0166 0"]

    // 4. Records use them in the order of their numbers.
    expect talk("b", call(6, "2027-05-04", 170)).is_empty()
    expect talk("b", call(5, "2027-04-01", 100)) == ["100 0.0000 20", "140 0.0500 0"]

    // 5. A month with no calls rolls over whole.
    expect talk("b", call(7, "2027-07-01", 60, "12125550100")) == ["0 0.4000 240"]
    expect talk("b", ask("invoice", "smith", "2027-07"), "priced charge due allowance_left")
      == ["[[1,7]] 0.4666 0.4600 240"]
  })
}

test "the ticket's case 6: minutes that were used before rollover count as their own month's" {
  with_server(plan_json, () => {
    expect talk("a", call(1, "2027-01-08", 90) + call(2, "2027-02-01", 100))
      == ["90 0.0000 30", "100 0.0000 20"]

    restart_with(from_january())
    expect talk("b", call(2, "2027-02-01", 100)) == ["100 0.0000 20"]
    expect talk("b", call(3, "2027-02-02", 60)) == ["50 0.0166 0"]
  })
}

test "a late record is charged if the next month's calls have used its minutes" {
  with_server(from_january(), () => {
    expect talk("a", call(1, "2027-02-01", 120)) == ["120 0.0000 120"]
    expect talk("a", call(2, "2027-01-29", 120)) == ["0 0.2000 0"]
  })
}

test "an invoice doesn't stop its month's minutes from rolling over, or change when they do" {
  with_server(from_january(), () => {
    january = send("a", ask("invoice", "smith", "2027-01"))
    expect pick(january, "allowance_left") == ["120"]
    expect talk("a", call(1, "2027-02-01", 240)) == ["240 0.0000 0"]
    expect send("a", ask("draft", "smith", "2027-01")) == january
  })
}

test "clients that want the same month's minutes at once get them in the order of their numbers" {
  with_server(from_january(), () => {
    calls = [call(3, "2027-02-02", 200), call(2, "2027-01-08", 60), call(1, "2027-02-01", 100)]
    heard = simulate(only: [], () => tasks.map_index(3, i => talk("client-{i}", calls[i])))
    expect heard == [["120 0.1333 0"], ["20 0.0666 0"], ["100 0.0000 140"]]
  })
}

// This runs many times, each with a different fault inside `simulate`.
test "whatever fails, a call that draws on two months uses each one's seconds once" {
  with_server(from_january(), () => {
    heard = simulate(() => send("unlucky", call(1, "2027-02-01", 150)))

    again = send("retry", call(1, "2027-02-01", 150))
    expect pick(again, "included_seconds allowance_left") == ["150 90"]
    expect heard.all(line => line.contains("closing") or line == again[0])
    drafts = ["2027-01", "2027-02", "2027-03"].map(month => ask("draft", "smith", month))
    expect talk("retry", drafts.join(""), "allowance_left") == ["0", "90", "210"]
  })
}
