// These scenario tests restart the server with another plan.
import server/scenarios { checkpoint, power_loss, send_sigterm, start, write_file }
import ./helpers { friday_noon, plan_json, record }
import ./records { Record }
import ./scene {
  ask, call, line_of, lines, peak_call, pick, restart_with, send, summaries, talk, with_server,
}

with scenarios

test "a record that was taken in is still honored after its line or family leaves the plan" {
  with_server(() => {
    waiting = line_of(Record { ..record("smith", 2, 90), line: "447700900002" })
    expect talk("a", waiting) == ["waiting smith 2 1"]
    first = send("a", call("jones", 1, 60))

    power_loss()
    write_file("plan.json", plan_json.replace("jones", "brown").replace("900002", "900009"))
    start([])
    expect send("b", call("jones", 1, 60)) == first
    expect talk("b", call("jones", 2, 60)) == ["refused jones 2 unknown_family"]
    expect talk("b", call("smith", 1, 90) + waiting)
      == ["priced smith 1 0.0000", "priced smith 2 0.0300"]
  })
}

test "a family's records go on waiting while it's out of the plan, and are priced once it's back" {
  with_server(() => {
    (first, second) = (peak_call("smith", 1, 90), peak_call("smith", 2, 90))
    expect talk("a", second) == ["waiting smith 2 1"]

    restart_with(plan_json.replace("smith", "brown"))
    expect talk("b", first) == ["refused smith 1 unknown_family"]
    expect talk("b", second) == ["waiting smith 2 1"]
    since = checkpoint()
    send_sigterm()
    expect summaries(lines(since.output())[1..]) == ["still_waiting smith 2 1"]

    write_file("plan.json", plan_json)
    start([])
    expect talk("c", first) == ["priced smith 1 0.0000"]
    expect pick(send("c", second), "included_seconds charge") == ["30 0.1000"]
  })
}

test "an unrated record stays unrated after its prefix is added" {
  with_server(() => {
    (first, second) = (
      call("jones", 1, 60, "33140000000", friday_noon),
      call("jones", 2, 60, "33140000000", friday_noon),
    )
    expect talk("a", first) == ["unrated jones 1"]

    france = `{"prefix": "33", "name": "France", "peak_rate": 0.3, "off_peak_rate": 0.3, `
      + `"increments": {"first": 60, "next": 60}},`
    restart_with(plan_json.replace(`"destinations": [`, `"destinations": [` + france))
    expect talk("b", first) == ["unrated jones 1"]
    expect talk("b", second) == ["priced jones 2 0.3000"]
    expect pick(send("b", ask("invoice", "jones", "2027-01")), "priced unrated due")
      == ["[[2,2]] [[1,1]] 0.3000"]
  })
}

test "a record that waits through a change of prices pays the new ones, and what fills its gap is final" {
  with_server(() => {
    expect talk("a", peak_call("jones", 2, 60)) == ["waiting jones 2 1"]

    restart_with(plan_json.replace(`"peak_rate": 0.1,`, `"peak_rate": 0.2,`))
    expect talk("b", peak_call("jones", 1, 0)) == ["priced jones 1 0.0000"]
    expect talk("b", peak_call("jones", 2, 60)) == ["priced jones 2 0.2000"]
    expect talk("b", peak_call("jones", 1, 60)) == ["refused jones 1 conflict"]
  })
}

test "a new customer with an old name takes over its numbers, its used minutes and its calls" {
  with_server(() => {
    expect talk("a", peak_call("smith", 1, 600)) == ["priced smith 1 0.8000"]

    restart_with(plan_json.replace(`"447700900001", "447700900002"`, `"447700900009"`))
    expect talk("b", peak_call("smith", 1, 60).replace("900001", "900009"))
      == ["refused smith 1 conflict"]
    second = send("b", peak_call("smith", 2, 60).replace("900001", "900009"))
    expect pick(second, "included_seconds charge") == ["0 0.1000"]
    expect pick(send("b", ask("draft", "smith", "2027-01")), "lines") == [
      "[\{line:447700900001,calls:1,billed_seconds:600,included_seconds:120,charge:0.8000},"
        + "\{line:447700900009,calls:1,billed_seconds:60,included_seconds:0,charge:0.1000}]",
    ]
  })
}

test "a family that's renamed is a new one, so a call that's sent under both names is billed twice" {
  with_server(() => {
    line = peak_call("smith", 1, 600)
    expect pick(send("a", line), "included_seconds charge") == ["120 0.8000"]

    restart_with(plan_json.replace("smith", "smyth"))
    renamed = line.replace("smith", "smyth")
    expect pick(send("b", renamed), "included_seconds charge") == ["120 0.8000"]
    drafts = ask("draft", "smith", "2027-01") + ask("draft", "smyth", "2027-01")
    expect pick(send("b", drafts), "family charge") == ["smith 0.8000", "smyth 0.8000"]
  })
}
