// Runs one connection from its start to its end. It takes turns at sending the answers that are
// ready (delivery.stet) and saving the lines that have arrived (batch.stet). A client only ever
// hears of what's safely on disk.
import error
import net
import tasks
import server/listener
import ./batch { Batch }
import ./delivery { Delivery }
import ./lookout { ClientId, Lookout, wake_for_answers }
import ./plan { Plan }
import ./protocol { ClosingReason }
import ./shutdown
import ./wire

pub const options: listener.Options = listener.Options {
  idle_timeout: 10m,
  request_read_timeout: 30s,
  shutdown_timeout: shutdown.timeout,
  files_per_connection: 0,
  memory_per_connection: 256 << 10,
  limits: tasks.Limits { cpu: :per_slice(10s), memory: 512 << 20 },
}

pub fn handle_connection(edit connection: listener.Connection, plan: Plan) {
  reason = serve(edit connection, plan) catch error.Error(failure) {
    Log.line("the store failed: {failure}")
    ClosingReason.store_down
  }

  wire.send(edit connection, protocol.closing(reason))
}

fn serve(edit connection: listener.Connection, plan: Plan) -> ClosingReason {
  var delivery = Delivery()
  take_lines(edit connection, plan, edit delivery) catch failure {
    end = match failure {
      listener.EndReason(reason) => reason
      // The end of a shutdown's time interrupts a wait for the store, which isn't at fault.
      error.Error(_) if tasks.is_canceled() => listener.EndReason.draining
      error.Error(store_failure) => fail store_failure
    }

    if end is :draining | :closed {
      delivery.finish_with_list(edit connection)

      // A client that has closed only its sending side is still reading.
      if end is :closed and connection.buffered_size() > 0 { return :unfinished_line }
      connection.mark_idle()
    }

    fail end
  }

  delivery.finish(edit connection)
  :not_json
}

// Returns at a line that isn't JSON.
fn take_lines(edit connection: listener.Connection, plan: Plan, edit delivery: Delivery) {
  var input_line = 0
  loop {
    delivery.send_answers(edit connection)
    first = read_line_or_answer(edit connection, delivery.client) else continue
    shutdown.check_intake()
    var batch = Batch.read(edit connection, first, edit input_line)
    batch.submit(edit connection, plan, delivery.client)
    if batch.is_foreign { return }
  }
}

// Returns none if an answer that's owed may be ready first, as when another client fills a gap.
fn read_line_or_answer(edit connection: listener.Connection, client: ClientId) -> List<u8>? {
  // The lookout catches up after each wait that times out, before the next one.
  claim before listener.Connection.wait_for_more_input_or(_, _, _, _) {
    after listener.Connection.wait_for_more_input_or returned :timed_out { Lookout.catch_up called }
  }

  if not Lookout.is_owed(client) {
    connection.mark_idle()  // A shutdown doesn't wait for a connection that is between requests.
    return wire.read_line(edit connection)
  }

  // A shutdown would cancel an idle session before it could list its records. So this one isn't
  // marked idle, and looks for a shutdown itself. It has no time limit, but TCP keepalive drops a
  // dead client.
  while wire.needs_input(connection) {
    shutdown.check_intake()
    event = connection.wait_for_more_input_or(client, shutdown.poll, () => Lookout.has_news(client))
    if event is :condition_met { return none }
    if event is :timed_out {
      if listener.is_draining() { fail listener.EndReason.draining }
      wake_for_answers()  // A change can be saved after its own connection has ended.
    }
  }

  wire.read_line(edit connection)
}

// The listener calls this whenever a connection ends, unless handle_connection returned normally.
pub fn send_goodbye(socket: net.Conn, end: listener.EndReason) {
  reason: ClosingReason = match end {
    :full => :busy
    :idle => :idle
    :draining => :shutdown
    :too_long => :line_too_long
    :stopped(_) | :closed | :aborted => return
  }

  _ = Net.write(socket, protocol.closing(reason))
}
