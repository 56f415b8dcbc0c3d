// These scenario tests roll minutes over from one month to the next.
import tasks
import server/scenarios
import ./helpers { mobile, plan_json, with_rollover }
import ./records { CallSeconds, PhoneNumber, RecordNumber }
import ./scene { ask, call, pick, restart_with, send, with_server, without_waiting }

with scenarios

fn from_january() -> Text { with_rollover(`"2027-01"`) }

// One of the Smiths' calls, at noon.
fn call_on(
  number: RecordNumber,
  date: Str,
  seconds: CallSeconds,
  dialed: PhoneNumber = mobile,
) -> Text {
  call("smith", number, seconds, dialed, "{date}T12:00:00Z")
}

// Sends records, and returns what each answer used, cost and left.
fn bills(connection: Str, text: Str) -> List<Text> {
  pick(without_waiting(send(connection, text)), "included_seconds charge allowance_left")
}

test "from rollover_from on, unused minutes pay first for the next month's calls, and then lapse" {
  with_server(from_january(), () => {
    // December's minutes don't roll over.
    expect bills("a", call_on(1, "2026-12-15", 20) + call_on(2, "2027-01-08", 90))
      == ["20 0.0000 100", "90 0.0000 30"]

    // January's do.
    drafts = ask("draft", "smith", "2027-01") + ask("draft", "smith", "2027-02")
    expect pick(send("a", drafts), "allowance_left") == ["30", "150"]
    expect bills("a", call_on(3, "2027-02-01", 20)) == ["20 0.0000 130"]

    // They went first, and their last 10 seconds lapse.
    restart_with(from_january())
    expect bills("b", call_on(4, "2027-03-01", 250)) == ["240 0.0166 0"]

    // Records use them in the order of their numbers.
    expect bills("b", call_on(6, "2027-05-04", 170)).is_empty()
    expect bills("b", call_on(5, "2027-04-01", 100)) == ["100 0.0000 20", "140 0.0500 0"]

    // A month with no calls rolls over whole.
    expect bills("b", call_on(7, "2027-07-01", 60, "12125550100")) == ["0 0.4000 240"]
    expect pick(send("b", ask("invoice", "smith", "2027-07")), "priced charge due allowance_left")
      == ["[[1,7]] 0.4666 0.4600 240"]
  })
}

test "minutes that were used before rollover count as their own month's" {
  with_server(plan_json, () => {
    expect bills("a", call_on(1, "2027-01-08", 90) + call_on(2, "2027-02-01", 100))
      == ["90 0.0000 30", "100 0.0000 20"]

    restart_with(from_january())
    expect bills("b", call_on(2, "2027-02-01", 100)) == ["100 0.0000 20"]
    expect bills("b", call_on(3, "2027-02-02", 60)) == ["50 0.0166 0"]
  })
}

test "a late record is charged if the next month's calls have used its minutes" {
  with_server(from_january(), () => {
    expect bills("a", call_on(1, "2027-02-01", 120)) == ["120 0.0000 120"]
    expect bills("a", call_on(2, "2027-01-29", 120)) == ["0 0.2000 0"]
  })
}

test "an invoice doesn't stop its month's minutes from rolling over, or change when they do" {
  with_server(from_january(), () => {
    january = send("a", ask("invoice", "smith", "2027-01"))
    expect pick(january, "allowance_left") == ["120"]
    expect bills("a", call_on(1, "2027-02-01", 240)) == ["240 0.0000 0"]
    expect send("a", ask("draft", "smith", "2027-01")) == january
  })
}

test "clients that want the same month's minutes at once get them in the order of their numbers" {
  with_server(from_january(), () => {
    calls = [
      call_on(3, "2027-02-02", 200),
      call_on(2, "2027-01-08", 60),
      call_on(1, "2027-02-01", 100),
    ]
    heard = simulate(only: [], () => tasks.map_index(3, i => bills("client-{i}", calls[i])))
    expect heard == [["120 0.1333 0"], ["20 0.0666 0"], ["100 0.0000 140"]]
  })
}

// This runs many times, each with a different fault inside `simulate`.
test "whatever fails, a call that draws on two months uses each one's seconds once" {
  with_server(from_january(), () => {
    heard = simulate(() => send("unlucky", call_on(1, "2027-02-01", 150)))

    again = send("retry", call_on(1, "2027-02-01", 150))
    expect pick(again, "included_seconds allowance_left") == ["150 90"]
    expect heard.all(line => line.contains("closing") or line == again[0])
    drafts = ["2027-01", "2027-02", "2027-03"].map(month => ask("draft", "smith", month))
    expect pick(send("retry", drafts.join("")), "allowance_left") == ["0", "90", "210"]
  })
}
