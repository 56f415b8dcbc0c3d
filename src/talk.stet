// Handles one connection. A client only ever hears of what's safely on disk.
import error
import net
import tasks
import server/listener
import server/rules
import ./delivery { Delivery }
import ./latest
import ./lookout { Lookout }
import ./plan { Plan }
import ./protocol { ClosingReason }
import ./shutdown
import ./state { Outcome, Submission, database }
import ./watchers { ClientId }
import ./wire

const max_batch_size = 500

pub const options: listener.Options = listener.Options {
  idle_timeout: 10m,
  request_read_timeout: 30s,
  shutdown_timeout: shutdown.timeout,
  files_per_connection: 0,
  memory_per_connection: 256 << 10,
  limits: tasks.Limits { cpu: :per_slice(10s), memory: 512 << 20 },
}

pub fn handle_connection(edit connection: listener.Connection, plan: Plan) {
  reason = serve_records(edit connection, plan) catch error.Error(failure) {
    Log.line("the store failed: {failure}")
    ClosingReason.store_down
  }

  wire.send(edit connection, protocol.closing(reason).line())
}

fn serve_records(edit connection: listener.Connection, plan: Plan) -> ClosingReason {
  var delivery = Delivery()
  take_records(edit connection, plan, edit delivery) catch failure {
    end = match failure {
      listener.EndReason(reason) => reason
      // The end of a shutdown's time interrupts a wait for the store, which isn't at fault.
      error.Error(_) if tasks.is_canceled() => listener.EndReason.draining
      error.Error(store_failure) => fail store_failure
    }

    if end is :draining | :closed {
      delivery.finish_with_list(edit connection)

      // A client that has closed only its sending side is still reading.
      if end is :closed and connection.buffered_size() > 0 { return :unfinished_line }
      connection.mark_idle()
    }

    fail end
  }

  delivery.finish(edit connection)
  :not_json
}

// Returns at a line that isn't JSON.
fn take_records(edit connection: listener.Connection, plan: Plan, edit delivery: Delivery) {
  var input_line = 0
  loop {
    delivery.send_answers(edit connection)
    first = read_line_or_answer(edit connection, delivery.client) else continue
    shutdown.check_intake()
    batch = read_batch(edit connection, first, edit input_line)
    submit(edit connection, plan, batch, delivery.client)
    if batch.is_foreign { return }
  }
}

// The lines that arrived together, which share one sync of the disk.
type Batch {
  submissions: List<Submission> = [],
  is_foreign: Bool = false,  // Whether it ended at a line that isn't JSON.

  // The replies to the malformed lines, by how many submissions to deal with first. Such a line may
  // be a request, so its reply follows that of the last request before it.
  complaints: Map<Int, Text> = Map(),
}

fn Batch.complaints_after(self, count: Int) -> Str { @complaints.get(count) else "" }

// Parses `first`, and the whole lines that have already arrived after it.
fn read_batch(
  edit connection: listener.Connection,
  take first: List<u8>,
  edit input_line: Int,
) -> Batch {
  var batch = Batch {}, line = first, last_request = 0
  last_line = input_line + max_batch_size
  loop {
    input_line += 1
    match protocol.parse(line) {
      :valid(submission) => {
        batch.submissions.push(submission)
        if submission is :request(_) { last_request = batch.submissions.size }
      }
      :malformed(problem) => {
        complaint = protocol.malformed(input_line, problem).line()
        batch.complaints.get_or_insert(last_request, "").add(complaint)
      }
      :foreign => batch.is_foreign = true
    }

    if batch.is_foreign or input_line == last_line or not wire.has_line(connection) { return batch }
    line = wire.read_line(edit connection)
  }
}

// Returns none if an answer that's owed may be ready first, as when another client fills a gap.
fn read_line_or_answer(edit connection: listener.Connection, client: ClientId) -> List<u8>? {
  if not Lookout.is_owed(client) {
    connection.mark_idle()  // A shutdown doesn't wait for a connection that is between requests.
    return wire.read_line(edit connection)
  }

  // A shutdown would cancel an idle session before it could list its records. So this one isn't
  // marked idle, and looks for a shutdown itself. It has no time limit, but TCP keepalive drops a
  // dead client.
  while wire.needs_input(connection) {
    shutdown.check_intake()
    event = connection.wait_for_more_input_or(client, shutdown.poll, () => Lookout.has_news(client))
    if event is :condition_met { return none }
    if event is :timed_out {
      if listener.is_draining() { fail listener.EndReason.draining }
      wake_for_answers()  // A change can be saved after its own connection has ended.
    }
  }

  wire.read_line(edit connection)
}

// Wakes each connection that's owed an answer which has become ready.
fn wake_for_answers() { latest.peek(state => Lookout.catch_up(state)) }

// Saves the batch, replies to its requests, and says which records were refused or have to wait.
fn submit(edit connection: listener.Connection, plan: Plan, batch: Batch, client: ClientId) {
  wire.send(edit connection, batch.complaints_after(0))

  var done = 0
  while done < batch.submissions.size {
    shutdown.check_intake()
    rest = batch.submissions[done..]
    outcomes = database.change(rules.no_caller(), (state, _) => state.submit_some(plan, rest))
    wake_for_answers()

    var replies = ""
    for index, outcome in outcomes {
      if first_reply(rest[index], outcome, client) is some(reply) { replies.add(reply.line()) }

      done += 1
      replies.add(batch.complaints_after(done))
    }

    wire.send(edit connection, replies)
  }
}

// A record that's accepted is owed its answer, and needs no other reply unless it has to wait.
fn first_reply(sent: Submission, outcome: Outcome, client: ClientId) -> protocol.Reply? {
  match (sent, outcome) {
    (:request(request), :statement(statement)) => protocol.statement(request, statement)
    (:record(record), :refused(reason)) => protocol.refused(record, reason)
    (:record(record), :accepted) => {
      Lookout.add(client, record.id())
      missing = latest.peek(state => state.next_number(record.family))
      if missing < record.number { protocol.waiting(record.id(), missing) } else { none }
    }
    else => panic("an outcome is of its submission's kind")
  }
}

// The listener calls this whenever a connection ends, unless handle_connection returned normally.
pub fn send_goodbye(socket: net.Conn, end: listener.EndReason) {
  reason: ClosingReason = match end {
    :full => :busy
    :idle => :idle
    :draining => :shutdown
    :too_long => :line_too_long
    :stopped(_) | :closed | :aborted => return
  }

  _ = Net.write(socket, protocol.closing(reason).line())
}
