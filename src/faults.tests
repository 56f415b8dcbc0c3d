// These scenario tests price records through crashes, and on a disk that's slow or failing.
import server/scenarios { set_disk_fault }
import ./scene { call, final_replies, pick, send, talk, with_server }

with scenarios

// This runs many times, each with a different fault inside `simulate`: a crash, a power loss, a
// full disk or a failed sync, at each write and sync in turn.
test "whatever fails, no minute is used twice, and no answer changes" {
  with_server(() => {
    expect talk("early", call("smith", 2, 48)) == ["waiting smith 2 1"]
    heard = simulate(() => send("unlucky", call("smith", 1, 48)))

    again = send("retry", call("smith", 1, 48))
    expect pick(again, "allowance_left") == ["72"]
    expect heard.all(line => line.contains("closing") or line == again[0])
    expect talk("retry", call("smith", 3, 48)) == ["priced smith 3 0.0120"]
  })
}

test "whatever fails, a record that's said to be waiting isn't lost" {
  with_server(() => {
    heard = simulate(() => talk("unlucky", call("smith", 2, 90)))
    expect talk("retry", call("smith", 1, 90)) == ["priced smith 1 0.0000"]

    // Another call under its number shows whether it was kept, without sending it again.
    probe = talk("retry", call("smith", 2, 60))
    if heard.has("waiting smith 2 1") {
      expect probe == ["refused smith 2 conflict"]
    } else {
      expect probe == ["refused smith 2 conflict"] or probe == ["priced smith 2 0.0150"]
    }
  })
}

test "whatever fails, an answer that one client hears when another fills its gap is final" {
  with_server(() => {
    expect talk("early", call("smith", 2, 90)) == ["waiting smith 2 1"]
    heard = simulate(() => {
      _ = send("unlucky", call("smith", 1, 90))
      talk("early", "")
    })

    // If the gap was still open, a shorter call would fill it, and leave the second one free.
    was_filled = talk("retry", call("smith", 1, 30)) == ["refused smith 1 conflict"]
    answer = if was_filled { "priced smith 2 0.0300" } else { "priced smith 2 0.0000" }
    expect talk("retry", call("smith", 2, 90)) == [answer]

    // One of the faults is a graceful stop, which lists the record if its gap isn't yet filled.
    expect heard == ["still_waiting smith 2 1", "closing shutdown"]
      or heard.all(reply => reply.starts_with("closing") or (was_filled and reply == answer))
  })
}

test "a record that can't be saved gets no answer" {
  with_server(() => {
    set_disk_fault(:full)
    expect talk("a", call("jones", 1, 60)) == ["closing store_down"]

    set_disk_fault(:ok)
    expect talk("b", call("jones", 1, 5)) == ["priced jones 1 0.0150"]
  })
}

test "nobody hears of a record while it's still on its way to the disk" {
  with_server(() => {
    set_disk_fault(:slow(10s))
    line = call("jones", each(1, 2), 60)
    expect send("a", line).is_empty()
    expect send("b", line).is_empty()
  })
}

test "records that arrive together share a sync of the disk" {
  with_server(() => {
    set_disk_fault(:slow(100ms))
    var calls = ""
    for number in reverse 1..=100 { calls.add(call("jones", number, 60)) }
    expect final_replies("a", calls) == List.filled_by(100, i => "priced jones {i + 1} 0.0300")
  })
}
