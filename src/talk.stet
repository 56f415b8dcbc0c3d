// Handles one connection. A client only ever hears of what's safely on disk.
import error
import net
import server/listener
import server/rules
import server/store
import ./owed { Owed }
import ./plan { Plan }
import ./protocol { ClosingReason, Malformed, Reply }
import ./records { Record, RecordId }
import ./state { State, database }

const max_line_size = 4_096
const answers_per_write = 100
const idle_timeout = 10m

pub const options: listener.Options = listener.Options {
  idle_timeout,
  request_read_timeout: 30s,
  shutdown_timeout: 10s,
  files_per_connection: 0,
}

pub fn handle_connection(edit connection: listener.Connection, plan: Plan) {
  reason = serve_records(edit connection, plan) catch error.Error(failure) {
    Log.line("the store failed: {failure}")
    ClosingReason.store_down
  }

  connection.send(protocol.closing(reason).line())
}

fn serve_records(edit connection: listener.Connection, plan: Plan) -> ClosingReason {
  var owed = Owed(), input_line = 0
  loop {
    send_answers(edit connection, edit owed)
    line = read_line_or_answer(edit connection, owed) else continue
    input_line += 1
    reply: Reply? = match protocol.parse(line) {
      :record(record) => submit(plan, record, edit owed)
      :malformed(problem) => :malformed(Malformed { input_line, error: problem })
      :foreign => return :not_json
    }

    if reply is some(notice) { connection.send(notice.line()) }
  }
}

// Returns none if an answer that's owed may be ready first, as when another client fills a gap.
fn read_line_or_answer(edit connection: listener.Connection, owed: Owed) -> List<u8>? {
  // A client isn't idle while it waits for an answer. TCP keepalive drops a dead one.
  connection.idle_timeout = if owed.is_empty() { idle_timeout } else { forever }
  news = database.watch(state => owed.has_answered(state))
  connection.mark_idle()  // A shutdown doesn't wait for a connection that is between requests.
  connection.read_line_or(max_line_size, news.key, () => news.is_due())
}

// Returns what the client is to be told now, apart from the record's answer.
fn submit(plan: Plan, record: Record, edit owed: Owed) -> Reply? {
  refusal = database.change(rules.no_caller(), (state, _) => state.submit(plan, record))
  if refusal is some(reason) { return protocol.refused(record, reason) }

  owed.add(record.id())
  missing = database.state().next_number(record.family)
  if missing < record.number { protocol.waiting(record.id(), missing) } else { none }
}

fn send_answers(edit connection: listener.Connection, edit owed: Owed) {
  answered = owed.take_answered(database.state())
  for ids in answered.chunks(answers_per_write) {
    connection.send(store.read_state(database.state(), state => answer_lines(state, ids)))
  }
}

fn answer_lines(state: State, ids: [RecordId]) -> Text {
  var lines = ""
  for id in ids {
    answer = state.answer(id) else panic("a record whose turn has passed has an answer")
    lines.add(protocol.answered(answer).line())
  }

  lines
}

// The listener calls this whenever a connection ends, unless handle_connection returned normally.
pub fn send_goodbye(socket: net.Conn, end: listener.EndReason) {
  reason: ClosingReason = match end {
    :full => :busy
    :idle => :idle
    :draining => :shutdown
    :too_long => :line_too_long
    :stopped(_) | :closed | :aborted => return
  }

  _ = Net.write(socket, protocol.closing(reason).line())
}
