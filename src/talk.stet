// Handles one connection. A client only ever hears of what's safely on disk.
import error
import net
import server/listener
import server/rules
import server/store
import ./plan { Plan }
import ./protocol { ClosingReason, Malformed, Reply }
import ./records { Record }
import ./state { database }

const max_line_size = 4_096

pub const options: listener.Options = listener.Options {
  idle_timeout: 10m,
  request_read_timeout: 30s,
  shutdown_timeout: 10s,
  files_per_connection: 0,
}

pub fn handle_connection(edit connection: listener.Connection, plan: Plan) {
  reason = serve_records(edit connection, plan) catch error.Error(failure) {
    Log.line("the store failed: {failure}")
    ClosingReason.store_down
  }

  connection.send(protocol.closing(reason).line())
}

fn serve_records(edit connection: listener.Connection, plan: Plan) -> ClosingReason {
  var input_line = 0
  loop {
    connection.mark_idle()  // A shutdown doesn't wait for a connection that is between requests.
    line = connection.read_line(max_line_size)
    input_line += 1
    reply: Reply = match protocol.parse(line) {
      :record(record) => submit(plan, record)
      :malformed(problem) => :malformed(Malformed { input_line, error: problem })
      :foreign => return :not_json
    }

    connection.send(reply.line())
  }
}

fn submit(plan: Plan, record: Record) -> Reply {
  refusal = database.change(rules.no_caller(), (state, _) => state.submit(plan, record))
  if refusal is some(reason) { return protocol.refused(record, reason) }

  store.read_state(database.state(), state => {
    answer = state.answer(record.id())
      else return protocol.waiting(record.id(), state.next_number(record.family))
    protocol.answered(answer)
  })
}

// The listener calls this whenever a connection ends, unless handle_connection returned normally.
pub fn send_goodbye(socket: net.Conn, end: listener.EndReason) {
  reason: ClosingReason = match end {
    :full => :busy
    :idle => :idle
    :draining => :shutdown
    :too_long => :line_too_long
    :stopped(_) | :closed | :aborted => return
  }

  _ = Net.write(socket, protocol.closing(reason).line())
}
