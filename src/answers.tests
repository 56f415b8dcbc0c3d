// These scenario tests check what a record's answer is, and that it stays the same.
import server/scenarios { power_loss, start, write_bytes, write_file }
import ./helpers { landline, plan_json, record }
import ./scene { call, line_of, send, summaries, talk, with_server }

with scenarios

test "a record that's sent again gets its first answer, even after a power failure and new prices" {
  with_server(() => {
    first = send("a", call("smith", 1, 60))
    expect summaries(first) == ["priced smith 1 0.0000"]
    expect send("a", call("smith", 1, 60)) == first

    power_loss()
    write_file("plan.json", plan_json.replace("0.03", "0.09"))
    start([])
    expect talk("b", call("smith", 1, 61)) == ["refused smith 1 conflict"]
    expect send("b", call("smith", 1, 60)) == first

    // Just one of the two included minutes has been used.
    expect talk("b", call("smith", 2, 120)) == ["priced smith 2 0.0900"]
  })
}

test "a reply itemizes the charge" {
  with_server(() => {
    evening = call("smith", 1, 155, landline, "2027-01-08T17:59:00Z")
    expect write_bytes("a", evening, 1s).bytes().utf8_lossy()
      == `{"status":"priced","family":"smith","number":1,"month":"2027-01",`
        + `"prefix":"44","destination":"UK landline","billed_seconds":156,`
        + `"included_seconds":120,"allowance_left":0,"charge":0.0180,"items":[`
        + `{"offset":0,"band":"peak","seconds":60,"rounding_seconds":0,`
        + `"included_seconds":60,"rate":0.0600,"charge":0.0000},`
        + `{"offset":60,"band":"off_peak","seconds":95,"rounding_seconds":1,`
        + `"included_seconds":60,"rate":0.0300,"charge":0.0180}]}`
        + "\n"
  })
}

test "a record is the same one however it's written, and another if any of its fields differs" {
  with_server(() => {
    line = call("smith", 1, 77)
    first = send("a", line)
    expect send("a", line.replace("12:00:00Z", "17:30:00.000+05:30")) == first
    expect send("a", line.replace(":77}\n", ":77, \"note\": [1]}\r\n")) == first

    for (original, other) in [
      ("900001", "900002"),
      (landline, "4420"),
      (":00Z", ":00.5Z"),
      (":77}", ":78}"),
    ] {
      expect talk("a", line.replace(original, other)) == ["refused smith 1 conflict"]
    }
  })
}

test "a call to a number that no prefix matches is unrated, and takes its turn" {
  with_server(() => {
    expect talk("a", call("smith", 1, 60, "999") + call("smith", 2, 120))
      == ["unrated smith 1", "priced smith 2 0.0000"]
  })
}

test "a record that's refused doesn't use up its number" {
  with_server(() => {
    expect talk("a", call("brown", 1, 60)) == ["refused brown 1 unknown_family"]
    expect talk("a", call("smith", 1, 60).replace("smith", "jones"))
      == ["refused jones 1 unknown_line"]
    expect talk("a", call("jones", 1, 60)) == ["priced jones 1 0.0300"]
  })
}
