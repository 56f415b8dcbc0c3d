// These scenario tests stop the server gracefully, whatever its clients and its disk are doing.
import tasks
import server/scenarios { checkpoint, close, send_sigterm, set_disk_fault, start }
import ./records { FamilyName }
import ./scene {
  call, final_replies, lines, send, stop_after, stream, summaries, talk, with_server,
}

with scenarios

test "a shutdown lists the waiting records, to their senders and to the operator, and keeps them" {
  with_server(() => {
    _ = send("a", [4, 1, 3, 4].map(number => call("smith", number, 60)).join(""))
    _ = send("gone", call("jones", 2, 60))
    _ = send("done", call("smith", 1, 60))
    close("gone")

    since = checkpoint()
    send_sigterm()
    expect since.exit_codes() == [0]
    expect checkpoint().at - since.at < 1_000
    expect talk("a", "")
      == ["still_waiting smith 3 2", "still_waiting smith 4 2", "closing shutdown"]
    expect talk("done", "") == ["closing shutdown"]
    expect since.output().lines() == [
      "stopped with 3 records waiting",
      `{"status":"still_waiting","family":"jones","number":2,"missing":1}`,
      `{"status":"still_waiting","family":"smith","number":3,"missing":2}`,
      `{"status":"still_waiting","family":"smith","number":4,"missing":2}`,
    ]

    start([])
    expect talk("b", call("smith", 2, 60) + call("smith", 5, 60))
      == ["priced smith 2 0.0000", "priced smith 5 0.0300"]
  })
}

test "a shutdown answers a record that's being saved, and doesn't list what that lets go" {
  with_server(() => {
    expect talk("a", call("jones", 2, 60)) == ["waiting jones 2 1"]
    set_disk_fault(:slow(300ms))
    since = checkpoint()
    (replies, _) =
      tasks.all(() => final_replies("a", call("jones", 1, 60)), () => stop_after(100ms))
    expect replies == ["priced jones 1 0.0300", "priced jones 2 0.0300", "closing shutdown"]
    expect since.output() == "stopped with 0 records waiting\n"
  })
}

// Streams the pieces on connection "a", and stops the server after `delay`.
fn replies_through_shutdown(pieces: [Text], pause: Duration, delay: Duration) -> List<Text> {
  (replies, _) = tasks.all(() => stream("a", pieces, pause), () => stop_after(delay))
  summaries(replies)
}

test "a client that goes on sending through a shutdown is told that it's a shutdown" {
  with_server(() => {
    set_disk_fault(:slow(700ms))
    calls = List.filled_by(60, i => call("jones", i + 1, 60))
    replies = replies_through_shutdown(calls, pause: 300ms, delay: 1s)
    expect replies.last() == "closing shutdown"
  })
}

test "a line that ends too late in a shutdown isn't taken, though no other client was active" {
  with_server(() => {
    line = call("jones", 1, 60)
    replies = replies_through_shutdown([line[..9], line[9..]], pause: 9s, delay: 1s)
    expect replies == ["closing shutdown"]
  })
}

test "a shutdown lists a client's waiting records while its last one is stuck on a slow disk" {
  with_server(() => {
    expect talk("a", call("smith", 2, 60)) == ["waiting smith 2 1"]
    set_disk_fault(:slow(12s))
    replies = replies_through_shutdown([call("jones", 1, 60)], pause: 0s, delay: 100ms)
    expect replies == ["still_waiting smith 2 1", "closing shutdown"]
  })
}

test "a shutdown takes a record that came before it, from a client that's owed an answer" {
  with_server(() => {
    set_disk_fault(:slow(500ms))
    calls = [call("jones", 2, 60), call("jones", 3, 60)]
    replies = replies_through_shutdown(calls, pause: 100ms, delay: 300ms)
    expect replies.last_items(3)
      == ["still_waiting jones 2 1", "still_waiting jones 3 1", "closing shutdown"]
  })
}

test "late in a shutdown, an answer's repeats follow the other answers and the list" {
  with_server(() => {
    waiting = [2, 2, 2, 3, 3, 5, 5].map(number => call("jones", number, 60))
    expect final_replies("a", waiting.join("")).is_empty()
    set_disk_fault(:slow(5s))
    replies = replies_through_shutdown([call("jones", 1, 60)], pause: 0s, delay: 100ms)
    expect replies
      == [1, 2, 3].map(number => "priced jones {number} 0.0300")
        + ["still_waiting jones 5 4"]
        + [2, 2, 3].map(number => "priced jones {number} 0.0300")
        + ["closing shutdown"]
  })
}

// What a client is doing when the server is stopped. It sends its family's records in 40 pieces,
// which may end partway through a line, and with `has_gap` it leaves out the first record.
data Traffic { has_gap: Bool, piece_size: PieceSize, pause: Tenths }
type PieceSize = Int where 1 <= it <= 300
type Tenths = Int where 1 <= it <= 20  // Of a second.
type ManyTenths = Int where 1 <= it <= 80

fn Traffic.pieces(self, family: FamilyName) -> List<Text> {
  calls = List.filled_by(120, i => call(family, i + if @has_gap { 2 } else { 1 }, 0)).join("")
  List.filled_by(40, i => calls[i * @piece_size..(i + 1) * @piece_size] + "")
}

fn Traffic.run(self, family: FamilyName) -> List<Text> {
  summaries(stream(family, @pieces(family), 100ms * @pause))
}

// The records that it has surely sent by then. A scene may add a tenth of a second to each pause.
fn Traffic.sent_before(self, family: FamilyName, time: ManyTenths) -> Int {
  @pieces(family).first_items(time.ceil_div(@pause + 1)).join("").count("\n")
}

test "whatever clients are sending, a shutdown saves what came before it, and accounts for all it saved" (
  traffic: [Traffic; 2],
  sync: Tenths,
  stop: ManyTenths,
) {
  families: List<FamilyName> = ["jones", "smith"]
  with_server(() => {
    for family in families { expect talk(family, "").is_empty() }
    set_disk_fault(:slow(100ms * sync), optional: true)
    since = checkpoint()
    (heard, _) = tasks.all(
      () => tasks.map_index(2, i => traffic[i].run(families[i])),
      () => stop_after(100ms * stop),
    )
    listed = summaries(lines(since.output())[1..])
    expect listed == heard.join([]).filter(reply => reply.starts_with("still_waiting"))

    set_disk_fault(:ok)
    start([])
    for i, family in families {
      saved = heard[i].count(reply => reply.starts_with("priced") or reply.starts_with("waiting"))
      account = if traffic[i].has_gap {
        ["waiting", "still_waiting"].flat_map(
          status => List.filled_by(saved, at => "{status} {family} {at + 2} 1")
        )
      } else {
        List.filled_by(saved, at => "priced {family} {at + 1} 0.0000")
      }

      expect heard[i] == account + ["closing shutdown"]
      expect saved >= traffic[i].sent_before(family, stop)

      // The next record wasn't saved, so another call can have its number.
      unsaved = saved + if traffic[i].has_gap { 2 } else { 1 }
      expect not talk("later", call(family, unsaved, 1))[0].starts_with("refused")
    }
  })
}

test "a shutdown lists the waiting records while the disk is full, and not one that wasn't saved" {
  with_server(() => {
    expect talk("a", call("jones", 2, 60)) == ["waiting jones 2 1"]
    set_disk_fault(:full)
    expect talk("b", call("jones", each(1, 3), 60)) == ["closing store_down"]

    since = checkpoint()
    send_sigterm()
    expect talk("a", "") == ["still_waiting jones 2 1", "closing shutdown"]
    expect since.output().lines() == [
      "stopped with 1 record waiting",
      `{"status":"still_waiting","family":"jones","number":2,"missing":1}`,
    ]
  })
}
