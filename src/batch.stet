// Reads the lines that arrived together, and saves them with one sync of the disk. It sends each
// line's first reply. A record's answer is left to delivery.stet, since it may have to wait.
import server/listener
import server/rules
import ./latest
import ./lookout { Lookout, wake_for_answers }
import ./plan { Plan }
import ./protocol
import ./shutdown
import ./state { Outcome, Submission, database }
import ./watchers { ClientId }
import ./wire

const max_batch_size = 500

pub type Batch {
  submissions: List<Submission> = [],
  pub readonly is_foreign: Bool = false,  // Whether it ended at a line that isn't JSON.

  // The replies to the malformed lines, by how many submissions to deal with first. Such a line may
  // be a request, so its reply follows that of the last request before it.
  complaints: Map<Int, Text> = Map(),
}

fn Batch.complaints_after(self, count: Int) -> Str { @complaints.get(count) else "" }

// Parses `first`, and the whole lines that have already arrived after it.
pub fn Batch.read(
  edit connection: listener.Connection,
  take first: List<u8>,
  edit input_line: Int,
) -> Batch {
  var batch = Batch {}, line = first, last_request = 0
  last_line = input_line + max_batch_size
  loop {
    input_line += 1
    match protocol.parse(line) {
      :valid(submission) => {
        batch.submissions.push(submission)
        if submission is :request(_) { last_request = batch.submissions.size }
      }
      :malformed(problem) => {
        complaint = protocol.malformed(input_line, problem)
        batch.complaints.get_or_insert(last_request, "").add(complaint)
      }
      :foreign => batch.is_foreign = true
    }

    if batch.is_foreign or input_line == last_line or not wire.has_line(connection) { return batch }
    line = wire.read_line(edit connection)
  }
}

// Saves the batch, replies to its requests, and says which records were refused or have to wait.
pub fn Batch.submit(self, edit connection: listener.Connection, plan: Plan, client: ClientId) {
  wire.send(edit connection, @complaints_after(0))

  var done = 0
  while done < @submissions.size {
    shutdown.check_intake()
    rest = @submissions[done..]
    outcomes = database.change(rules.no_caller(), (state, _) => state.submit_some(plan, rest))
    wake_for_answers()

    var replies = ""
    for outcome in outcomes {
      if first_reply(outcome, client) is some(reply) { replies.add(reply) }

      done += 1
      replies.add(@complaints_after(done))
    }

    wire.send(edit connection, replies)
  }
}

// A record that's accepted is owed its answer, and needs no other reply unless it has to wait.
fn first_reply(outcome: Outcome, client: ClientId) -> Text? {
  match outcome {
    :accepted(id) => {
      Lookout.add(client, id)
      missing = latest.peek(state => state.next_number(id.0))
      if missing < id.1 { protocol.waiting(id, missing) } else { none }
    }
    :record_refused(id, reason) => protocol.record_refused(id, reason)
    :statement(shown) => protocol.statement(shown)
    :request_refused(request) => protocol.request_refused(request)
  }
}
