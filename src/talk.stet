// Handles one connection. A client only ever hears of what's safely on disk.
import error
import net
import tasks
import server/listener
import server/rules
import ./latest
import ./lookout { Lookout }
import ./owed { Debt }
import ./plan { Plan }
import ./protocol { ClosingReason }
import ./records { RecordId }
import ./shutdown
import ./state { Outcome, State, Submission, database }
import ./watchers { ClientId }

const max_line_size = 4_096
const max_batch_size = 500
const replies_per_write = 100

// A client may send this many bytes more while it isn't reading its replies.
const max_read_ahead = 32 << 20

pub const options: listener.Options = listener.Options {
  idle_timeout: 10m,
  request_read_timeout: 30s,
  shutdown_timeout: shutdown.timeout,
  files_per_connection: 0,
  memory_per_connection: 256 << 10,
  limits: tasks.Limits { cpu: :per_slice(10s), memory: 512 << 20 },
}

// However a connection ends, the lookout forgets what it was owed.
unique type Client {
  id: ClientId,

  // Late in a shutdown, an answer's repeats wait until every record has been accounted for once.
  put_off: List<Debt> = [],
} cleanup Lookout.leave(id)

pub fn handle_connection(edit connection: listener.Connection, plan: Plan) {
  reason = serve_records(edit connection, plan) catch error.Error(failure) {
    Log.line("the store failed: {failure}")
    ClosingReason.store_down
  }

  send(edit connection, protocol.closing(reason).line())
}

fn serve_records(edit connection: listener.Connection, plan: Plan) -> ClosingReason {
  var client = Client { id: tasks.Notify.new() }
  take_records(edit connection, plan, edit client) catch failure {
    end = match failure {
      listener.EndReason(reason) => reason
      // The end of a shutdown's time interrupts a wait for the store, which isn't at fault.
      error.Error(_) if tasks.is_canceled() => listener.EndReason.draining
      error.Error(store_failure) => fail store_failure
    }

    if end is :draining | :closed {
      as_cleanup(() => send_last_news(edit connection, edit client))
      send_put_off(edit connection, client)

      // A client that has closed only its sending side is still reading.
      if end is :closed and connection.buffered_size() > 0 { return :unfinished_line }
      connection.mark_idle()
    }

    fail end
  }

  send_answers(edit connection, edit client)
  send_put_off(edit connection, client)
  :not_json
}

// Returns at a line that isn't JSON.
fn take_records(edit connection: listener.Connection, plan: Plan, edit client: Client) {
  var input_line = 0
  loop {
    send_answers(edit connection, edit client)
    first = read_line_or_answer(edit connection, client.id) else continue
    shutdown.check_intake()
    batch = read_batch(edit connection, first, edit input_line)
    submit(edit connection, plan, batch, client.id)
    if batch.is_foreign { return }
  }
}

// The lines that arrived together, which share one sync of the disk.
type Batch {
  submissions: List<Submission> = [],
  is_foreign: Bool = false,  // Whether it ended at a line that isn't JSON.

  // The replies to the malformed lines, by how many submissions to deal with first. Such a line may
  // be a request, so its reply follows that of the last request before it.
  complaints: Map<Int, Text> = Map(),
}

fn Batch.complaints_after(self, count: Int) -> Str { @complaints.get(count) else "" }

// Parses `first`, and the whole lines that have already arrived after it.
fn read_batch(
  edit connection: listener.Connection,
  take first: List<u8>,
  edit input_line: Int,
) -> Batch {
  var batch = Batch {}, line = first, last_request = 0
  last_line = input_line + max_batch_size
  loop {
    input_line += 1
    match protocol.parse(line) {
      :valid(submission) => {
        batch.submissions.push(submission)
        if submission is :request(_) { last_request = batch.submissions.size }
      }
      :malformed(problem) => {
        complaint = protocol.malformed(input_line, problem).line()
        batch.complaints.get_or_insert(last_request, "").add(complaint)
      }
      :foreign => batch.is_foreign = true
    }

    if batch.is_foreign or input_line == last_line or not has_line(connection) { return batch }
    line = connection.read_line(max_line_size)
  }
}

// Returns none if an answer that's owed may be ready first, as when another client fills a gap.
fn read_line_or_answer(edit connection: listener.Connection, client: ClientId) -> List<u8>? {
  if not Lookout.is_owed(client) {
    connection.mark_idle()  // A shutdown doesn't wait for a connection that is between requests.
    return connection.read_line(max_line_size)
  }

  // A shutdown would cancel an idle session before it could list its records. So this one isn't
  // marked idle, and looks for a shutdown itself. It has no time limit, but TCP keepalive drops a
  // dead client.
  while not has_line(connection) and connection.buffered_size() <= max_line_size + 1 {
    shutdown.check_intake()
    event = connection.wait_for_more_input_or(client, shutdown.poll, () => Lookout.has_news(client))
    if event is :condition_met { return none }
    if event is :timed_out {
      if listener.is_draining() { fail listener.EndReason.draining }
      wake_for_answers()  // A change can be saved after its own connection has ended.
    }
  }

  connection.read_line(max_line_size)
}

// Wakes each connection that's owed an answer which has become ready.
fn wake_for_answers() { latest.peek(state => Lookout.catch_up(state)) }

// Whether the next line has all arrived, and isn't too long.
fn has_line(connection: listener.Connection) -> Bool {
  connection.buffered().first_items(max_line_size + 1).has('\n')
}

// Saves the batch, replies to its requests, and says which records were refused or have to wait.
fn submit(edit connection: listener.Connection, plan: Plan, batch: Batch, client: ClientId) {
  send(edit connection, batch.complaints_after(0))

  var done = 0
  while done < batch.submissions.size {
    shutdown.check_intake()
    rest = batch.submissions[done..]
    outcomes = database.change(rules.no_caller(), (state, _) => state.submit_some(plan, rest))
    wake_for_answers()

    var replies = ""
    for index, outcome in outcomes {
      if first_reply(rest[index], outcome, client) is some(reply) { replies.add(reply.line()) }

      done += 1
      replies.add(batch.complaints_after(done))
    }

    send(edit connection, replies)
  }
}

// A record that's accepted is owed its answer, and needs no other reply unless it has to wait.
fn first_reply(sent: Submission, outcome: Outcome, client: ClientId) -> protocol.Reply? {
  match (sent, outcome) {
    (:request(request), :statement(statement)) => protocol.statement(request, statement)
    (:record(record), :refused(reason)) => protocol.refused(record, reason)
    (:record(record), :accepted) => {
      Lookout.add(client, record.id())
      missing = latest.peek(state => state.next_number(record.family))
      if missing < record.number { protocol.waiting(record.id(), missing) } else { none }
    }
    else => panic("an outcome is of its submission's kind")
  }
}

fn send_answers(edit connection: listener.Connection, edit client: Client) {
  loop {
    answered = latest.peek(state => Lookout.take_answered(client.id, state, replies_per_write))
    client.put_off.append(pay(edit connection, answered, should_put_off: shutdown.is_late))
    if answered.size < replies_per_write { return }
  }
}

// Accounts for each record that the client is owed an answer to, when it can send no more.
fn send_last_news(edit connection: listener.Connection, edit client: Client) {
  loop {
    send_answers(edit connection, edit client)
    waiting = latest.peek(state => still_waiting(client.id, state)) else continue
    for part in waiting.chunks(replies_per_write) {
      send(edit connection, protocol.still_waiting_lines(part))
    }

    return
  }
}

// Returns none if some of the records that the client is owed for may have their answers.
fn still_waiting(client: ClientId, state: Frozen<State>) -> List<protocol.Waiting>? {
  Lookout.catch_up(state)
  if Lookout.has_news(client) { return none }
  protocol.still_waiting(state, Lookout.owed_ids(client))
}

// These get whatever is left of the shutdown's time.
fn send_put_off(edit connection: listener.Connection, client: Client) {
  _ = pay(edit connection, client.put_off, should_put_off: () => false) catch error.Error(failure) {
    if not tasks.is_canceled() { fail failure }
  }
}

// Sends each answer as often as it's owed, and at least once. Returns the repeats that it put off.
fn pay(
  edit connection: listener.Connection,
  debts: [Debt],
  should_put_off: fn() -> Bool,
) -> List<Debt> {
  var put_off = List<Debt>()
  for part in debts.chunks(replies_per_write) {
    // An answer never changes, so each part can read its own version of the store.
    answers = latest.read(state => part.map(debt => answer_line(state, debt.id)))
    var lines = "", line_count = 0
    for index, debt in part {
      for sent in 0..debt.times {
        if sent > 0 and should_put_off() {
          put_off.push(Debt { id: debt.id, times: debt.times - sent })
          break
        }

        lines.add(answers[index])
        line_count += 1
        if line_count % replies_per_write == 0 {
          send(edit connection, replace(edit lines, ""))
          _ = tasks.yield_now()  // A send to a fast reader never waits.
        }
      }
    }

    send(edit connection, lines)
  }

  put_off
}

fn answer_line(state: State, id: RecordId) -> Text {
  answer = state.answer(id) else panic("a record whose turn has passed has an answer")
  protocol.answered(answer).line()
}

fn send(edit connection: listener.Connection, lines: Str) {
  connection.send_while_reading(lines, max_read_ahead)
}

// The listener calls this whenever a connection ends, unless handle_connection returned normally.
pub fn send_goodbye(socket: net.Conn, end: listener.EndReason) {
  reason: ClosingReason = match end {
    :full => :busy
    :idle => :idle
    :draining => :shutdown
    :too_long => :line_too_long
    :stopped(_) | :closed | :aborted => return
  }

  _ = Net.write(socket, protocol.closing(reason).line())
}
