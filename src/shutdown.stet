// How a shutdown's time is spent. Connections go on taking records for the first part of it, and
// have the rest to tell their clients which of those are still waiting.
import tasks
import server/listener

pub const timeout = 10s
pub const poll = 500ms  // How often to look for a shutdown.
const intake_time = 3s

shared port Intake = Gate { is_open, close }
default Intake = Gate {}

type Gate { is_closed: Bool = false }

fn Gate.is_open(self) -> Bool { not @is_closed }

fn Gate.close(edit self) { @is_closed = true }

// This runs beside the connections, since any of them may be seconds late to notice a shutdown.
pub fn close_intake_in_time() {
  while not listener.is_draining() {
    if tasks.sleep(poll) is not :woke { return }
  }

  _ = tasks.sleep(intake_time)
  Intake.close()
}

// Whether it's too late in a shutdown to take more records.
pub fn is_late() -> Bool { not Intake.is_open() }

pub fn check_intake() {
  if is_late() { fail listener.EndReason.draining }
}
