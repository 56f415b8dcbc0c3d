// These tests run the real main on a simulated network, disk and clock.
import json
import tasks
import server/scenarios {
  checkpoint, close, send_sigterm, wait, power_loss, run_command, set_disk_fault, start,
  write_bytes, write_bytes_until, write_file,
}
import ./helpers { landline, plan_json, record, with_rollover }
import ./model { Call, Model, Prices, Query }
import ./records { CallSeconds, FamilyName, PhoneNumber, Record, RecordId, RecordNumber }
import ./scene {
  call, final_replies, first_replies, line_of, lines, pick, send, stop_after, stream, summaries,
  talk, with_server,
}
import ./state { Submission }

with scenarios

test "a record that's sent again gets its first answer, even after a power failure and new prices" {
  with_server(() => {
    first = send("a", call("smith", 1, 60))
    expect summaries(first) == ["priced smith 1 0.0000"]
    expect send("a", call("smith", 1, 60)) == first

    power_loss()
    write_file("plan.json", plan_json.replace("0.03", "0.09"))
    start([])
    expect talk("b", call("smith", 1, 61)) == ["refused smith 1 conflict"]
    expect send("b", call("smith", 1, 60)) == first

    // Just one of the two included minutes has been used.
    expect talk("b", call("smith", 2, 120)) == ["priced smith 2 0.0900"]
  })
}

test "a reply itemizes the charge" {
  with_server(() => {
    evening = call("smith", 1, 155, landline, "2027-01-08T17:59:00Z")
    expect write_bytes("a", evening, 1s).bytes().utf8_lossy()
      == `{"status":"priced","family":"smith","number":1,"month":"2027-01",`
        + `"prefix":"44","destination":"UK landline","billed_seconds":156,`
        + `"included_seconds":120,"allowance_left":0,"charge":0.0180,"items":[`
        + `{"offset":0,"band":"peak","seconds":60,"rounding_seconds":0,`
        + `"included_seconds":60,"rate":0.0600,"charge":0.0000},`
        + `{"offset":60,"band":"off_peak","seconds":95,"rounding_seconds":1,`
        + `"included_seconds":60,"rate":0.0300,"charge":0.0180}]}`
        + "\n"
  })
}

test "a record waits for a gap in its family, even across a power failure, while others overtake it" {
  with_server(() => {
    expect talk("a", call("smith", 2, 90) + call("jones", 1, 60))
      == ["waiting smith 2 1", "priced jones 1 0.0300"]

    power_loss()
    start([])
    expect talk("b", call("smith", 1, 90)) == ["priced smith 1 0.0000"]
    expect talk("b", call("smith", 3, 90)) == ["priced smith 3 0.0450"]
    expect talk("b", call("smith", 2, 90)) == ["priced smith 2 0.0300"]
  })
}

test "a waiting record's answer follows the one that fills its gap" {
  with_server(() => {
    expect talk("a", call("smith", 3, 90)) == ["waiting smith 3 1"]
    expect talk("a", call("smith", 2, 90)) == ["waiting smith 2 1"]
    expect talk("a", call("smith", 1, 90))
      == ["priced smith 1 0.0000", "priced smith 2 0.0300", "priced smith 3 0.0450"]
  })
}

test "the answer goes to each client that sent the record, once for each time that it did" {
  with_server(() => {
    for client in ["a", "a", "b", "gone"] {
      expect talk(client, call("smith", 2, 90)) == ["waiting smith 2 1"]
    }

    close("gone")
    expect talk("c", call("smith", 1, 90)) == ["priced smith 1 0.0000"]
    expect talk("a", "") == ["priced smith 2 0.0300", "priced smith 2 0.0300"]
    expect talk("b", "") == ["priced smith 2 0.0300"]
  })
}

test "a silent client is closed, unless it's waiting for an answer" {
  with_server(() => {
    expect talk("done", call("jones", 1, 60)) == ["priced jones 1 0.0300"]
    expect talk("patient", call("jones", 3, 60)) == ["waiting jones 3 2"]
    wait(20m)
    expect talk("done", "") == ["closing idle"]
    expect talk("late", call("jones", 2, 60)) == ["priced jones 2 0.0300"]
    expect talk("patient", "") == ["priced jones 3 0.0300"]
  })
}

test "clients that send one family's records at once are charged as if they took turns" {
  with_server(() => {
    numbers: List<RecordNumber> = [3, 2, 1, 2]
    replies = simulate(only: [], () => {
      tasks.map_index(4, i => final_replies("client-{i}", call("smith", numbers[i], 90)))
    })

    expect replies == [
      ["priced smith 3 0.0450"],
      ["priced smith 2 0.0300"],
      ["priced smith 1 0.0000"],
      ["priced smith 2 0.0300"],
    ]
  })
}

// One of the Joneses' calls, as made by the family whose name and only line are `family`.
fn numbered_call(family: Int, number: RecordNumber) -> Text {
  call("jones", number, 60).replace("jones", "{family}").replace("447700900003", "{family}")
}

test "a client that's owed answers in over a thousand families gets each as its gap is filled" {
  families =
    List.filled_by(1_003, i => "\{\"name\":\"{i}\",\"included_minutes\":0,\"lines\":[\"{i}\"]},")
  plan = plan_json.replace(`"families": [`, `"families": [` + families.join(""))
  with_server(plan, () => {
    expect final_replies("a", List.filled_by(1_003, i => numbered_call(i, 2)).join("")).is_empty()

    for i in 0..6 {
      expect talk("a", call("jones", 1, 60)) == ["priced jones 1 0.0300"]
      expect talk("b", numbered_call(i, 1)) == ["priced {i} 1 0.0300"]
      expect talk("a", "") == ["priced {i} 2 0.0300"]
    }
  })
}

// This runs many times, each with a different fault inside `simulate`: a crash, a power loss, a
// full disk or a failed sync, at each write and sync in turn.
test "whatever fails, no minute is used twice, and no answer changes" {
  with_server(() => {
    expect talk("early", call("smith", 2, 48)) == ["waiting smith 2 1"]
    heard = simulate(() => send("unlucky", call("smith", 1, 48)))

    again = send("retry", call("smith", 1, 48))
    expect pick(again, "allowance_left") == ["72"]
    expect heard.all(line => line.contains("closing") or line == again[0])
    expect talk("retry", call("smith", 3, 48)) == ["priced smith 3 0.0120"]
  })
}

test "whatever fails, a record that's said to be waiting isn't lost" {
  with_server(() => {
    heard = simulate(() => talk("unlucky", call("smith", 2, 90)))
    expect talk("retry", call("smith", 1, 90)) == ["priced smith 1 0.0000"]

    // Another call under its number shows whether it was kept, without sending it again.
    probe = talk("retry", call("smith", 2, 60))
    if heard.has("waiting smith 2 1") {
      expect probe == ["refused smith 2 conflict"]
    } else {
      expect probe == ["refused smith 2 conflict"] or probe == ["priced smith 2 0.0150"]
    }
  })
}

test "whatever fails, an answer that one client hears when another fills its gap is final" {
  with_server(() => {
    expect talk("early", call("smith", 2, 90)) == ["waiting smith 2 1"]
    heard = simulate(() => {
      _ = send("unlucky", call("smith", 1, 90))
      talk("early", "")
    })

    // If the gap was still open, a shorter call would fill it, and leave the second one free.
    was_filled = talk("retry", call("smith", 1, 30)) == ["refused smith 1 conflict"]
    answer = if was_filled { "priced smith 2 0.0300" } else { "priced smith 2 0.0000" }
    expect talk("retry", call("smith", 2, 90)) == [answer]

    // One of the faults is a graceful stop, which lists the record if its gap isn't yet filled.
    expect heard == ["still_waiting smith 2 1", "closing shutdown"]
      or heard.all(reply => reply.starts_with("closing") or (was_filled and reply == answer))
  })
}

test "a record is the same one however it's written, and another if any of its fields differs" {
  with_server(() => {
    line = call("smith", 1, 77)
    first = send("a", line)
    expect send("a", line.replace("12:00:00Z", "17:30:00.000+05:30")) == first
    expect send("a", line.replace(":77}\n", ":77, \"note\": [1]}\r\n")) == first

    for (original, other) in [
      ("900001", "900002"),
      (landline, "4420"),
      (":00Z", ":00.5Z"),
      (":77}", ":78}"),
    ] {
      expect talk("a", line.replace(original, other)) == ["refused smith 1 conflict"]
    }
  })
}

test "a record that was taken in is still honored after its line or family leaves the plan" {
  with_server(() => {
    waiting = line_of(Record { ..record("smith", 2, 90), line: "447700900002" })
    expect talk("a", waiting) == ["waiting smith 2 1"]
    first = send("a", call("jones", 1, 60))

    power_loss()
    write_file("plan.json", plan_json.replace("jones", "brown").replace("900002", "900009"))
    start([])
    expect send("b", call("jones", 1, 60)) == first
    expect talk("b", call("jones", 2, 60)) == ["refused jones 2 unknown_family"]
    expect talk("b", call("smith", 1, 90) + waiting)
      == ["priced smith 1 0.0000", "priced smith 2 0.0300"]
  })
}

test "a call to a number that no prefix matches is unrated, and takes its turn" {
  with_server(() => {
    expect talk("a", call("smith", 1, 60, "999") + call("smith", 2, 120))
      == ["unrated smith 1", "priced smith 2 0.0000"]
  })
}

test "a record that's refused doesn't use up its number" {
  with_server(() => {
    expect talk("a", call("brown", 1, 60)) == ["refused brown 1 unknown_family"]
    expect talk("a", call("smith", 1, 60).replace("smith", "jones"))
      == ["refused jones 1 unknown_line"]
    expect talk("a", call("jones", 1, 60)) == ["priced jones 1 0.0300"]
  })
}

test "the server doesn't start with a bad plan" {
  scenarios.run(main, autostart: false, () => {
    write_file("plan.json", plan_json.replace("0.03", "-0.03"))
    ended = run_command("--listen 127.0.0.1:8090 --plan plan.json")
    expect ended.exit_code == 2
    expect ended.stderr == "error: \"plan.json\":7: off_peak_rate must be 0 to 1000000\n"
  })
}

test "with DATA_THERE=1, the server starts only on a folder that has a store" {
  with_server(() => {
    first = send("a", call("smith", 1, 60))
    send_sigterm()
    start(["DATA_THERE=1"])
    expect talk("b", call("smith", 1, 61)) == ["refused smith 1 conflict"]
    expect send("b", call("smith", 1, 60)) == first

    send_sigterm()
    ended = run_command("--listen 127.0.0.1:8090 --plan plan.json --data dtaa")
    expect ended.exit_code == 2 and ended.stderr.contains("DATA_THERE")
  })
}

test "the server doesn't start with a rollover_from that isn't a real month" {
  scenarios.run(main, autostart: false, () => {
    setting = each(
      `"2027-13"`,
      `"2027-01-01"`,
      "true",
      `"2027-00"`,
      `"2027-1"`,
      `""`,
      "202701",
      "null",
      "[]",
      `{"year":2027,"month":1}`,
    )
    write_file("plan.json", with_rollover(setting))
    ended = run_command("--listen 127.0.0.1:8090 --plan plan.json")
    expect ended.exit_code == 2
    expect ended.stderr.contains("rollover_from")
  })
}

test "a malformed record is told why, and the records after it go on" {
  with_server(() => {
    replies =
      first_replies("a", call("jones", 1, 77).replace(":77}", ":-1}") + call("jones", 1, 60))
    expect replies[0]
      == `{"status":"malformed","input_line":1,"error":"\"seconds\": must be 0 to 604800"}`
    expect summaries(replies[1..]) == ["priced jones 1 0.0300"]
  })
}

test "a line that isn't JSON closes the connection, and the lines after it aren't read" {
  with_server(() => {
    reply = write_bytes("stranger", "HELLO\n" + call("jones", 1, 60), 1s)
    expect summaries(lines(reply.bytes())) == ["closing not_json"]
    expect reply.is_closed()
    expect talk("a", call("jones", 1, 5)) == ["priced jones 1 0.0150"]
  })
}

test "a line that's too long closes the connection" {
  with_server(() => {
    expect talk("a", "\{{" ".repeat(5_000)}}\n") == ["closing line_too_long"]
  })
}

// Opens connection "a", and has it be owed an answer in one run and not in the other.
fn open_owed_or_not() { expect talk("a", call("smith", each(1, 2), 60)).size == 1 }

test "a line may have 4,096 bytes and no more, whether or not an answer is owed" {
  with_server(() => {
    open_owed_or_not()
    (line, ending) = (call("jones", 1, 60).trim() + "", each("\n", "\r\n"))
    expect talk("a", line.pad_end(4_096) + ending) == ["priced jones 1 0.0300"]
    expect talk("a", line.pad_end(4_097) + ending) == ["closing line_too_long"]
  })
}

test "a line has 30 seconds to arrive, whether or not an answer is owed" {
  with_server(() => {
    open_owed_or_not()
    line = call("jones", 1, 60)
    expect talk("a", line[..10]).is_empty()
    wait(25s)
    expect talk("a", line[10..]) == ["priced jones 1 0.0300"]

    expect talk("a", line[..10]).is_empty()
    wait(25s)
    expect talk("a", line[10..20]).is_empty()
    wait(5s)
    expect talk("a", "") == ["closing idle"]
  })
}

test "half a line doesn't hold up an answer, or the list at a shutdown" {
  with_server(() => {
    expect talk("a", call("jones", 2, 60) + call("jones", 4, 60) + "\{")
      == ["waiting jones 2 1", "waiting jones 4 1"]
    expect talk("b", call("jones", 1, 60)) == ["priced jones 1 0.0300"]
    expect talk("a", "") == ["priced jones 2 0.0300"]
    send_sigterm()
    expect talk("a", "") == ["still_waiting jones 4 3", "closing shutdown"]
  })
}

test "an empty line closes the connection" {
  with_server(() => { expect talk("a", "\n") == ["closing not_json"] })
}

test "a record that can't be saved gets no answer" {
  with_server(() => {
    set_disk_fault(:full)
    expect talk("a", call("jones", 1, 60)) == ["closing store_down"]

    set_disk_fault(:ok)
    expect talk("b", call("jones", 1, 5)) == ["priced jones 1 0.0150"]
  })
}

test "nobody hears of a record while it's still on its way to the disk" {
  with_server(() => {
    set_disk_fault(:slow(10s))
    line = call("jones", each(1, 2), 60)
    expect send("a", line).is_empty()
    expect send("b", line).is_empty()
  })
}

test "the records before a line that closes the connection are answered" {
  with_server(() => {
    expect talk("a", call("jones", 1, 60) + "HELLO\n")
      == ["priced jones 1 0.0300", "closing not_json"]
    expect talk("b", call("jones", 2, 60) + " ".repeat(5_000) + "\n")
      == ["priced jones 2 0.0300", "closing line_too_long"]
  })
}

test "records that arrive together share a sync of the disk" {
  with_server(() => {
    set_disk_fault(:slow(100ms))
    var calls = ""
    for number in reverse 1..=100 { calls.add(call("jones", number, 60)) }
    expect final_replies("a", calls) == List.filled_by(100, i => "priced jones {i + 1} 0.0300")
  })
}

test "a shutdown lists the waiting records, to their senders and to the operator, and keeps them" {
  with_server(() => {
    _ = send("a", [4, 1, 3, 4].map(number => call("smith", number, 60)).join(""))
    _ = send("gone", call("jones", 2, 60))
    _ = send("done", call("smith", 1, 60))
    close("gone")

    since = checkpoint()
    send_sigterm()
    expect since.exit_codes() == [0]
    expect checkpoint().at - since.at < 1_000
    expect talk("a", "")
      == ["still_waiting smith 3 2", "still_waiting smith 4 2", "closing shutdown"]
    expect talk("done", "") == ["closing shutdown"]
    expect since.output().lines() == [
      "stopped with 3 records waiting",
      `{"status":"still_waiting","family":"jones","number":2,"missing":1}`,
      `{"status":"still_waiting","family":"smith","number":3,"missing":2}`,
      `{"status":"still_waiting","family":"smith","number":4,"missing":2}`,
    ]

    start([])
    expect talk("b", call("smith", 2, 60) + call("smith", 5, 60))
      == ["priced smith 2 0.0000", "priced smith 5 0.0300"]
  })
}

test "a shutdown answers a record that's being saved, and doesn't list what that lets go" {
  with_server(() => {
    expect talk("a", call("jones", 2, 60)) == ["waiting jones 2 1"]
    set_disk_fault(:slow(300ms))
    since = checkpoint()
    (replies, _) =
      tasks.all(() => final_replies("a", call("jones", 1, 60)), () => stop_after(100ms))
    expect replies == ["priced jones 1 0.0300", "priced jones 2 0.0300", "closing shutdown"]
    expect since.output() == "stopped with 0 records waiting\n"
  })
}

// Streams the pieces on connection "a", and stops the server after `delay`.
fn replies_through_shutdown(pieces: [Text], pause: Duration, delay: Duration) -> List<Text> {
  (replies, _) = tasks.all(() => stream("a", pieces, pause), () => stop_after(delay))
  summaries(replies)
}

test "a client that goes on sending through a shutdown is told that it's a shutdown" {
  with_server(() => {
    set_disk_fault(:slow(700ms))
    calls = List.filled_by(60, i => call("jones", i + 1, 60))
    replies = replies_through_shutdown(calls, pause: 300ms, delay: 1s)
    expect replies.last() == "closing shutdown"
  })
}

test "a line that ends too late in a shutdown isn't taken, though no other client was active" {
  with_server(() => {
    line = call("jones", 1, 60)
    replies = replies_through_shutdown([line[..9], line[9..]], pause: 9s, delay: 1s)
    expect replies == ["closing shutdown"]
  })
}

test "a shutdown lists a client's waiting records while its last one is stuck on a slow disk" {
  with_server(() => {
    expect talk("a", call("smith", 2, 60)) == ["waiting smith 2 1"]
    set_disk_fault(:slow(12s))
    replies = replies_through_shutdown([call("jones", 1, 60)], pause: 0s, delay: 100ms)
    expect replies == ["still_waiting smith 2 1", "closing shutdown"]
  })
}

test "a shutdown takes a record that came before it, from a client that's owed an answer" {
  with_server(() => {
    set_disk_fault(:slow(500ms))
    calls = [call("jones", 2, 60), call("jones", 3, 60)]
    replies = replies_through_shutdown(calls, pause: 100ms, delay: 300ms)
    expect replies.last_items(3)
      == ["still_waiting jones 2 1", "still_waiting jones 3 1", "closing shutdown"]
  })
}

test "late in a shutdown, an answer's repeats follow the other answers and the list" {
  with_server(() => {
    waiting = [2, 2, 2, 3, 3, 5, 5].map(number => call("jones", number, 60))
    expect final_replies("a", waiting.join("")).is_empty()
    set_disk_fault(:slow(5s))
    replies = replies_through_shutdown([call("jones", 1, 60)], pause: 0s, delay: 100ms)
    expect replies
      == [1, 2, 3].map(number => "priced jones {number} 0.0300")
        + ["still_waiting jones 5 4"]
        + [2, 2, 3].map(number => "priced jones {number} 0.0300")
        + ["closing shutdown"]
  })
}

// What a client is doing when the server is stopped. It sends its family's records in 40 pieces,
// which may end partway through a line, and with `has_gap` it leaves out the first record.
data Traffic { has_gap: Bool, piece_size: PieceSize, pause: Tenths }
type PieceSize = Int where 1 <= it <= 300
type Tenths = Int where 1 <= it <= 20  // Of a second.
type ManyTenths = Int where 1 <= it <= 80

fn Traffic.pieces(self, family: FamilyName) -> List<Text> {
  calls = List.filled_by(120, i => call(family, i + if @has_gap { 2 } else { 1 }, 0)).join("")
  List.filled_by(40, i => calls[i * @piece_size..(i + 1) * @piece_size] + "")
}

fn Traffic.run(self, family: FamilyName) -> List<Text> {
  summaries(stream(family, @pieces(family), 100ms * @pause))
}

// The records that it has surely sent by then. A scene may add a tenth of a second to each pause.
fn Traffic.sent_before(self, family: FamilyName, time: ManyTenths) -> Int {
  @pieces(family).first_items(time.ceil_div(@pause + 1)).join("").count("\n")
}

test "whatever clients are sending, a shutdown saves what came before it, and accounts for all it saved" (
  traffic: [Traffic; 2],
  sync: Tenths,
  stop: ManyTenths,
) {
  families: List<FamilyName> = ["jones", "smith"]
  with_server(() => {
    for family in families { expect talk(family, "").is_empty() }
    set_disk_fault(:slow(100ms * sync), optional: true)
    since = checkpoint()
    (heard, _) = tasks.all(
      () => tasks.map_index(2, i => traffic[i].run(families[i])),
      () => stop_after(100ms * stop),
    )
    listed = summaries(lines(since.output())[1..])
    expect listed == heard.join([]).filter(reply => reply.starts_with("still_waiting"))

    set_disk_fault(:ok)
    start([])
    for i, family in families {
      saved = heard[i].count(reply => reply.starts_with("priced") or reply.starts_with("waiting"))
      account = if traffic[i].has_gap {
        ["waiting", "still_waiting"].flat_map(
          status => List.filled_by(saved, at => "{status} {family} {at + 2} 1")
        )
      } else {
        List.filled_by(saved, at => "priced {family} {at + 1} 0.0000")
      }

      expect heard[i] == account + ["closing shutdown"]
      expect saved >= traffic[i].sent_before(family, stop)

      // The next record wasn't saved, so another call can have its number.
      unsaved = saved + if traffic[i].has_gap { 2 } else { 1 }
      expect not talk("later", call(family, unsaved, 1))[0].starts_with("refused")
    }
  })
}

test "a shutdown lists the waiting records while the disk is full, and not one that wasn't saved" {
  with_server(() => {
    expect talk("a", call("jones", 2, 60)) == ["waiting jones 2 1"]
    set_disk_fault(:full)
    expect talk("b", call("jones", each(1, 3), 60)) == ["closing store_down"]

    since = checkpoint()
    send_sigterm()
    expect talk("a", "") == ["still_waiting jones 2 1", "closing shutdown"]
    expect since.output().lines() == [
      "stopped with 1 record waiting",
      `{"status":"still_waiting","family":"jones","number":2,"missing":1}`,
    ]
  })
}

test "records at the ends of their ranges are taken, and those past them aren't" {
  with_server(() => {
    earliest = call("jones", 1, 604_800, landline, "1970-01-01T00:00:00Z")
    latest = call("jones", 2, 604_800, landline, "9998-12-31T23:59:59.999Z")

    // Any week has 50 peak hours and 118 others.
    expect talk("a", earliest) == ["priced jones 1 392.4000"]
    expect talk("a", latest) == ["priced jones 2 392.4000"]
    expect talk("a", call("jones", Int.max_value(), 1)) == ["waiting jones {Int.max_value()} 3"]

    valid = call("jones", 3, 77)
    expect talk("b", valid.replace("2027", "1969")) == ["malformed 1"]
    expect talk("b", valid.replace("2027", "9999")) == ["malformed 2"]
    expect talk("b", valid.replace(":77}", ":604801}")) == ["malformed 3"]
    expect talk("b", valid.replace(":3,", ":0,")) == ["malformed 4"]
    expect talk("b", valid.replace(landline, "+44")) == ["malformed 5"]
  })
}

// With few clients and numbers, the steps often meet the same record. One that `is_altered` has
// another call under its number. A query is sent between the two records.
type Client = Int where 0 <= it < 3
type Number = Int where 1 <= it <= 4
data Pick { is_smith: Bool, number: Number, is_altered: Bool }

type Step =
  | send(Client, Pick, Query?, Pick?)
  | hang_up(Client)
  | lose_power
  | restart_with_other_plan

type Steps = List<Step> where it.size <= 24

// What the server should know. `owed` has each record that a client sent and has no answer to.
type Ledger {
  model: Model = Model(),
  records: Map<RecordId, Record> = Map(),
  owed: List<(Client, RecordId)> = [],
}

fn Ledger.missing(self, family: FamilyName) -> RecordNumber {
  @model.answers.count((id, _) => id.0 == family) + 1
}

fn Ledger.notice(self, status: Str, id: RecordId) -> Text {
  "\{\"status\":\"{status}\",\"family\":\"{id.0}\",\"number\":{id.1},"
    + "\"missing\":{@missing(id.0)}}"
}

// Takes in lines that arrive together, and returns what their sender is told before any answer.
fn Ledger.receive(edit self, prices: Prices, client: Client, batch: [Submission]) -> List<Text> {
  var statements = Deque<Text>()
  for line in batch {
    match line {
      :record(sent) => @save(prices, sent)
      :request(request) => {
        saved = @records.count((id, _) => id.0 == request.family)
        statements.push_back(@model.ask(prices, request, saved))
      }
    }
  }

  var notices = List<Text>()
  for line in batch {
    :record(sent) = line else {
      notices.push(statements.pop_front() else panic("each request has a statement"))
      continue
    }

    if @records[sent.id()] != sent {
      notices.push(
        "\{\"status\":\"refused\",\"family\":\"{sent.family}\",\"number\":{sent.number},"
          + `"reason":"conflict"}`
      )
      continue
    }

    @owed.push((client, sent.id()))
    if sent.number > @missing(sent.family) { notices.push(@notice("waiting", sent.id())) }
  }

  notices
}

fn Ledger.save(edit self, prices: Prices, sent: Record) {
  if not @records.has(sent.id()) { @records[sent.id()] = sent }
  while @records.get((sent.family, @missing(sent.family))) is some(due) {
    @model.price(prices, due)
  }
}

fn as_line(line: Submission) -> Text {
  match line {
    :record(sent) => line_of(sent)
    :request(request) => "{json.encode(request)}\n"
  }
}

fn Ledger.owed_to(self, client: Client) -> List<RecordId> {
  @owed.filter(((to, _)) => to == client).map(((_, id)) => id).sorted()
}

// Returns the answers that a client is due, which it's then no longer owed.
fn Ledger.deliver(edit self, client: Client) -> List<Text> {
  answers = @owed_to(client).filter_map(id => @model.answers.get((id.0, id.1)))
  @owed = @owed.filter(((to, id)) => to != client or id.1 >= @missing(id.0))
  answers
}

fn Ledger.still_waiting(self, ids: [RecordId]) -> List<Text> {
  Set.of(ids.filter(id => id.1 > @missing(id.0)))
    .keys()
    .sorted()
    .map(id => @notice("still_waiting", id))
}

// Only the order within a family is promised.
fn by_family(replies: [Text]) -> List<Text> { replies.sorted_by(line => line.contains("smith")) }

fn hear(client: Client, text: Str) -> List<Text> { first_replies("client-{client}", text) }

// Stops the server, and checks what it tells each client and the operator.
fn check_shutdown(ledger: Ledger) {
  since = checkpoint()
  send_sigterm()
  for client in 0..3 {
    expect hear(client, "")
      == ledger.still_waiting(ledger.owed_to(client)) + [`{"status":"closing","reason":"shutdown"}`]
  }

  listed = ledger.still_waiting(ledger.records.keys())
  expect lines(since.output())
    == ["stopped with {listed.size.with_noun("record", "records")} waiting"] + listed
  expect since.exit_codes() == [0]
}

test "every client is told just what the model says, through hang-ups, crashes and new plans" (
  plans: [Prices; 2],
  calls: [Call; 5],
  steps: Steps,
) {
  with_server(plans[0].json(), () => {
    var ledger = Ledger {}, plan = 0
    for client in 0..3 { expect hear(client, "").is_empty() }
    for step in steps {
      match step {
        :send(client, first, query, second) => {
          picks: List<Pick> = if second is some(other) { [first, other] } else { [first] }
          var batch = List<Submission>()
          for choice in picks {
            picked = calls[if choice.is_altered { 0 } else { choice.number }]
            batch.push(:record(picked.record(plans[0], choice.is_smith, choice.number)))
          }

          if query is some(asked) { batch.insert(1, :request(asked.request(plans[0]))) }
          notices = ledger.receive(plans[plan], client, batch)
          heard = hear(client, batch.map(line => as_line(line)).join(""))
          expect by_family(heard) == by_family(notices + ledger.deliver(client))
        }
        :hang_up(client) => {
          close("client-{client}")
          ledger.owed.retain(((to, _)) => to != client)
        }
        :lose_power => {
          power_loss()
          reconnect(edit ledger)
        }
        :restart_with_other_plan => {
          check_shutdown(ledger)
          plan = 1 - plan
          write_file("plan.json", plans[plan].json())
          reconnect(edit ledger)
        }
      }

      for client in 0..3 { expect by_family(hear(client, "")) == ledger.deliver(client) }
    }

    check_shutdown(ledger)
  })
}

// Starts the server again. Its clients are new ones, who are owed nothing.
fn reconnect(edit ledger: Ledger) {
  for client in 0..3 { close("client-{client}") }
  ledger.owed.clear()
  start([])
}
