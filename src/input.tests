// These scenario tests send lines that are malformed, too long, too slow or at their limits.
import server/scenarios { send_sigterm, wait, write_bytes }
import ./helpers { landline }
import ./scene { call, first_replies, lines, peak_call, summaries, talk, with_server }

with scenarios

test "a silent client is closed, unless it's waiting for an answer" {
  with_server(() => {
    expect talk("done", call("jones", 1, 60)) == ["priced jones 1 0.0300"]
    expect talk("patient", call("jones", 3, 60)) == ["waiting jones 3 2"]
    wait(20m)
    expect talk("done", "") == ["closing idle"]
    expect talk("late", call("jones", 2, 60)) == ["priced jones 2 0.0300"]
    expect talk("patient", "") == ["priced jones 3 0.0300"]
  })
}

test "a malformed record is told why, and the records after it go on" {
  with_server(() => {
    replies =
      first_replies("a", call("jones", 1, 77).replace(":77}", ":-1}") + call("jones", 1, 60))
    expect replies[0]
      == `{"status":"malformed","input_line":1,"error":"\"seconds\": must be 0 to 604800"}`
    expect summaries(replies[1..]) == ["priced jones 1 0.0300"]
  })
}

test "a line that isn't JSON closes the connection, and the lines after it aren't read" {
  with_server(() => {
    reply = write_bytes("stranger", "HELLO\n" + call("jones", 1, 60), 1s)
    expect summaries(lines(reply.bytes())) == ["closing not_json"]
    expect reply.is_closed()
    expect talk("a", call("jones", 1, 5)) == ["priced jones 1 0.0150"]
  })
}

test "a line that's too long closes the connection" {
  with_server(() => {
    expect talk("a", "\{{" ".repeat(5_000)}}\n") == ["closing line_too_long"]
  })
}

// Opens connection "a", and has it be owed an answer in one run and not in the other.
fn open_owed_or_not() { expect talk("a", call("smith", each(1, 2), 60)).size == 1 }

test "a line may have 4,096 bytes and no more, whether or not an answer is owed" {
  with_server(() => {
    open_owed_or_not()
    (line, ending) = (call("jones", 1, 60).trim() + "", each("\n", "\r\n"))
    expect talk("a", line.pad_end(4_096) + ending) == ["priced jones 1 0.0300"]
    expect talk("a", line.pad_end(4_097) + ending) == ["closing line_too_long"]
  })
}

test "a line has 30 seconds to arrive, whether or not an answer is owed" {
  with_server(() => {
    open_owed_or_not()
    line = call("jones", 1, 60)
    expect talk("a", line[..10]).is_empty()
    wait(25s)
    expect talk("a", line[10..]) == ["priced jones 1 0.0300"]

    expect talk("a", line[..10]).is_empty()
    wait(25s)
    expect talk("a", line[10..20]).is_empty()
    wait(5s)
    expect talk("a", "") == ["closing idle"]
  })
}

test "half a line doesn't hold up an answer, or the list at a shutdown" {
  with_server(() => {
    expect talk("a", call("jones", 2, 60) + call("jones", 4, 60) + "\{")
      == ["waiting jones 2 1", "waiting jones 4 1"]
    expect talk("b", call("jones", 1, 60)) == ["priced jones 1 0.0300"]
    expect talk("a", "") == ["priced jones 2 0.0300"]
    send_sigterm()
    expect talk("a", "") == ["still_waiting jones 4 3", "closing shutdown"]
  })
}

test "a line may have spaces and tabs before its brace, but not a bracket" {
  with_server(() => {
    expect talk("a", " \t" + peak_call("jones", 1, 60)) == ["priced jones 1 0.1000"]
    expect talk("a", "[{peak_call("jones", 2, 60).trim()}]\n") == ["closing not_json"]
  })
}

test "an empty line closes the connection" {
  with_server(() => { expect talk("a", "\n") == ["closing not_json"] })
}

test "the records before a line that closes the connection are answered" {
  with_server(() => {
    expect talk("a", call("jones", 1, 60) + "HELLO\n")
      == ["priced jones 1 0.0300", "closing not_json"]
    expect talk("b", call("jones", 2, 60) + " ".repeat(5_000) + "\n")
      == ["priced jones 2 0.0300", "closing line_too_long"]
  })
}

test "records at the ends of their ranges are taken, and those past them aren't" {
  with_server(() => {
    earliest = call("jones", 1, 604_800, landline, "1970-01-01T00:00:00Z")
    latest = call("jones", 2, 604_800, landline, "9998-12-31T23:59:59.999Z")

    // Any week has 50 peak hours and 118 others.
    expect talk("a", earliest) == ["priced jones 1 392.4000"]
    expect talk("a", latest) == ["priced jones 2 392.4000"]
    expect talk("a", call("jones", Int.max_value(), 1)) == ["waiting jones {Int.max_value()} 3"]

    valid = call("jones", 3, 77)
    expect talk("b", valid.replace("2027", "1969")) == ["malformed 1"]
    expect talk("b", valid.replace("2027", "9999")) == ["malformed 2"]
    expect talk("b", valid.replace(":77}", ":604801}")) == ["malformed 3"]
    expect talk("b", valid.replace(":3,", ":0,")) == ["malformed 4"]
    expect talk("b", valid.replace(landline, "+44")) == ["malformed 5"]
  })
}
