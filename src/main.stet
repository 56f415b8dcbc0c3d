// pricing --listen HOST:PORT --plan FILE [--data DIR]
//
// A server that prices and invoices phone call records. README.md describes its protocol.
import cli
import io
import net
import system
import tasks
import server/listener
import server/saved_state
import server/saved_state_disk
import ./latest
import ./plan { Plan, load }
import ./protocol
import ./shutdown
import ./state { database }
import ./talk

data Options is cli.Cli {
  listen: net.Address,  // where clients connect
  plan: cli.File,       // the prices and the families, as JSON
  data: cli.File?,      // the folder that holds the records (data by default)
}

fn serve(address: net.Address, plan: Plan) {
  has_listened = listener.serve(
    address.host,
    address.port,
    talk.options,
    port => Console.line("listening on {address.line_with_port(port)}"),
    connection => talk.handle_connection(edit connection, plan),
    talk.send_goodbye,
    background: shutdown.close_intake_in_time,
  )
  if not has_listened { tasks.quit(1) }
  list_waiting()
}

// Every connection has ended by now, so the list takes in all that any client was told. It waits
// for a slow reader, where Console.print would drop lines.
fn list_waiting() {
  waiting = latest.peek(state => protocol.still_waiting(state, state.waiting_ids()))
  io.write_stdout("stopped with {waiting.size.with_noun("record", "records")} waiting\n")
  for part in waiting.chunks(1_000) { io.write_stdout(protocol.still_waiting_lines(part)) }
}

// The exit code is 2 for a bad setting, 3 if the data is in use, 4 if it's damaged, and 1 for any
// other failure.
fn main() {
  system.private_file_modes()  // This machine's other users mustn't see who called whom.
  options = cli.read<Options>("pricing")
  plan = load(options.plan.path())
  data: Path = options.data?.path() else "data"
  with saved_state.Store = saved_state_disk.open_in(database, data) {
    database.upkeep().run(() => serve(options.listen, plan))
  }
}
