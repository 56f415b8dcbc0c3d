// Sends one client the answers that the lookout says are ready, once for each time that it sent the
// record. When its connection ends, this also lists the records that are still waiting.
//
// Repeats could use up the whole of a shutdown's time. So late in one, they're held back until each
// of the client's records has been answered or listed once.
import tasks
import server/listener
import ./latest
import ./lookout { ClientId, Lookout }
import ./owed { OwedAnswer }
import ./protocol
import ./shutdown
import ./state { State }
import ./wire

const lines_per_write = 100

// However a connection ends, the lookout forgets what it was owed.
pub unique type Delivery { pub readonly client: ClientId, held_repeats: List<OwedAnswer> = [] }
  cleanup Lookout.leave(client)

pub fn Delivery.new() -> Delivery { Delivery { client: tasks.Notify.new() } }

// Sends every answer that's ready.
pub fn Delivery.send_answers(edit self, edit connection: listener.Connection) {
  loop {
    ready = latest.peek(state => Lookout.take_answered(@client, state, lines_per_write))
    if not ready.is_empty() { @send_with_repeats(edit connection, ready) }
    if ready.size < lines_per_write { return }
  }
}

// Sends the last answers, before a connection is closed for what its client sent.
pub fn Delivery.finish(edit self, edit connection: listener.Connection) {
  @send_answers(edit connection)
  @send_held_repeats(edit connection)
}

// Answers or lists every record that's owed, at a shutdown or when the client can send no more.
pub fn Delivery.finish_with_list(edit self, edit connection: listener.Connection) {
  as_cleanup(() => @send_answers_and_list(edit connection))  // This may outlast a shutdown's time.
  @send_held_repeats(edit connection)
}

fn Delivery.send_with_repeats(
  edit self,
  edit connection: listener.Connection,
  ready: [OwedAnswer],
) {
  lines = answer_lines(ready)
  var output = Output {}
  for index, owed in ready {
    output.add(edit connection, lines[index])
    var repeats = owed.times - 1
    while repeats > 0 and not shutdown.is_late() {
      output.add(edit connection, lines[index])
      repeats -= 1
    }

    if repeats > 0 {
      @held_repeats.push(OwedAnswer { id: owed.id, times: repeats })
    }
  }

  output.flush(edit connection)
}

fn Delivery.send_held_repeats(self, edit connection: listener.Connection) {
  for part in @held_repeats.chunks(lines_per_write) {
    // The end of a shutdown's time interrupts a wait for the store, which isn't at fault.
    lines = answer_lines(part) catch failure {
      if tasks.is_canceled() { return }
      fail failure
    }

    var output = Output {}
    for index, owed in part {
      for _ in 0..owed.times { output.add(edit connection, lines[index]) }
    }

    output.flush(edit connection)
  }
}

fn Delivery.send_answers_and_list(edit self, edit connection: listener.Connection) {
  loop {
    @send_answers(edit connection)
    waiting = latest.peek(state => still_waiting(@client, state)) else continue
    for part in waiting.chunks(lines_per_write) {
      wire.send(edit connection, protocol.still_waiting_lines(part))
    }

    return
  }
}

// Returns none if some of the records that the client is owed for may have their answers.
fn still_waiting(client: ClientId, state: Frozen<State>) -> List<protocol.Waiting>? {
  Lookout.catch_up(state)
  if Lookout.has_news(client) { return none }
  protocol.still_waiting(state, Lookout.owed_ids(client))
}

// Reads each one's line from the store. An answer never changes, so the latest version will do.
fn answer_lines(ready: [OwedAnswer]) -> List<Text> {
  latest.read(state => ready.map(owed => {
    answer = state.answer(owed.id) else panic("a record whose turn has passed has an answer")
    protocol.answered(answer)
  }))
}

// Lines that are collected to share a write.
type Output { lines: Text = "", count: Size = 0 }

fn Output.add(edit self, edit connection: listener.Connection, line: Str) {
  @lines.add(line)
  @count += 1
  if @count == lines_per_write {
    @flush(edit connection)
    _ = tasks.yield_now()  // A send to a fast reader never waits.
  }
}

fn Output.flush(edit self, edit connection: listener.Connection) {
  @count = 0
  wire.send(edit connection, replace(edit @lines, ""))
}
