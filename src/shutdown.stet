// How a shutdown's time is spent. Connections go on taking records for the first part of it, and
// have the rest to tell their clients which of those are still waiting.
import server/listener

pub const timeout = 10s
const intake_time = 3s

pub shared port Intake = Cutoff { is_past }
default Intake = Cutoff {}

// The connections share one, since under load each may be seconds late to notice the shutdown.
pub type Cutoff { noticed: MonotonicTime? = none }

fn Cutoff.is_past(edit self, now: MonotonicTime) -> Bool {
  noticed = @noticed else now
  @noticed = noticed
  now - noticed >= intake_time
}

// Fails once it's too late in a shutdown to take more records.
pub fn check_intake() {
  if listener.is_draining() and Intake.is_past(Clock.monotonic()) {
    fail listener.EndReason.draining
  }
}
