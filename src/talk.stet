// Handles one connection. A client only ever hears of what's safely on disk.
import error
import net
import server/listener
import server/rules
import ./protocol { ClosingReason, Malformed, Reply, Saved }
import ./records { Record }
import ./state { database }

const max_line_size = 4_096

pub const options: listener.Options = listener.Options {
  idle_timeout: 10m,
  request_read_timeout: 30s,
  shutdown_timeout: 10s,
  files_per_connection: 0,
}

pub fn handle_connection(edit connection: listener.Connection) {
  reason = serve_records(edit connection) catch error.Error(failure) {
    Log.line("the store failed: {failure}")
    ClosingReason.store_down
  }

  connection.send(protocol.closing(reason).line())
}

fn serve_records(edit connection: listener.Connection) -> ClosingReason {
  var input_line = 0
  loop {
    connection.mark_idle()  // A shutdown doesn't wait for a connection that is between requests.
    line = connection.read_line(max_line_size)
    input_line += 1
    reply: Reply = match protocol.parse(line) {
      :record(record) => submit(record)
      :malformed(problem) => :malformed(Malformed { input_line, error: problem })
      :foreign => return :not_json
    }

    connection.send(reply.line())
  }
}

fn submit(record: Record) -> Reply {
  match database.change(rules.no_caller(), (state, _) => state.submit(record)) {
    some(reason) => protocol.refused(record, reason)
    none => :saved(Saved { family: record.family, number: record.number })
  }
}

// The listener calls this whenever a connection ends, unless handle_connection returned normally.
pub fn send_goodbye(socket: net.Conn, end: listener.EndReason) {
  reason: ClosingReason = match end {
    :full => :busy
    :idle => :idle
    :draining => :shutdown
    :too_long => :line_too_long
    :stopped(_) | :closed | :aborted => return
  }

  _ = Net.write(socket, protocol.closing(reason).line())
}
