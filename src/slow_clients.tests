// These scenario tests have a client stop reading. The server's sends to it then wait once 64 KB is
// unread. slow/stalled_reader.py does the same on real sockets.
import server/scenarios { wait, write_bytes_until }
import ./helpers { mobile }
import ./scene { ask, call, first_replies, lines, peak_call, send, summaries, talk, with_server }

with scenarios

fn send_without_reading(connection: Str, text: Str) {
  expect write_bytes_until(connection, text, 0s, _ => true).bytes().is_empty()
}

// Answers enough of the Smiths' calls to make their draft longer than a connection holds. Every
// other one is unrated, so each is a range of its own.
fn make_long_draft() {
  calls =
    List.filled_by(7_000, i => call("smith", i + 1, 60, if i % 2 == 0 { mobile } else { "999" }))
  for part in calls.chunks(100) {
    expect first_replies("setup", part.join("")).size == part.size
  }

  expect send("setup", ask("draft", "smith", "2027-01"))[0].size > 64 << 10
}

test "a client gets its answer at once, though the one that filled its gap reads nothing" {
  with_server(() => {
    make_long_draft()
    expect talk("a", peak_call("jones", 2, 60)) == ["waiting jones 2 1"]

    // B's connection is stuck on the draft before it collects its own answer, which would wake A
    // too.
    send_without_reading("b", peak_call("jones", 1, 60) + ask("draft", "smith", "2027-01"))

    // That's too soon for A's connection to have looked for itself.
    heard = write_bytes_until("a", "", 50ms, _ => false).bytes()
    expect summaries(lines(heard)) == ["priced jones 2 0.1000"]
  })
}

test "a client may leave its replies backed up for most of a minute" {
  with_server(() => {
    send_without_reading("a", peak_call("jones", 1, 60).repeat(1_000))
    wait(55s)
    expect summaries(send("a", "")) == List<Text>.filled(1_000, "priced jones 1 0.1000")
  })
}

test "a client that leaves them for longer is dropped with no closing, and can fetch its answer" {
  with_server(() => {
    send_without_reading("a", peak_call("jones", 1, 60).repeat(1_000))
    wait(80s)
    rest = write_bytes_until("a", "", 1s, _ => false)
    heard = lines(rest.bytes())
    expect rest.is_closed()
      and heard.size < 1_000
      and not heard.any(line => line.contains("closing"))
    expect talk("b", peak_call("jones", 1, 60)) == ["priced jones 1 0.1000"]
  })
}
