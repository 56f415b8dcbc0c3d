// Reads the lines that arrived together, and saves them with one sync of the disk. It sends each
// line's first reply. A record's answer is left to delivery.stet, since it may have to wait.
import server/listener
import server/rules
import server/saved_state
import ./latest
import ./lookout { ClientId, Lookout, wake_for_answers }
import ./plan { Plan }
import ./protocol
import ./records { RecordId }
import ./shutdown
import ./state { Outcome, Submission, database }
import ./wire

const max_batch_size = 500

pub type Batch {
  submissions: List<Submission> = [],
  reply_queue: Deque<QueuedReply> = Deque(),
  pub readonly is_foreign: Bool = false,  // Whether it ended at a line that isn't JSON.
}

// Requests get their replies in the order that they were sent. A malformed line may have been meant
// as a request, so its reply queues among theirs.
type QueuedReply = request | malformed(reply: Text)

// Parses `first`, and the whole lines that have already arrived after it.
pub fn Batch.read(
  edit connection: listener.Connection,
  take first: List<u8>,
  edit input_line: Int,
) -> Batch {
  var batch = Batch {}, line = first
  last_line = input_line + max_batch_size
  loop {
    input_line += 1
    batch.add(line, input_line)
    if batch.is_foreign or input_line == last_line or not wire.has_line(connection) { return batch }
    line = wire.read_line(edit connection)
  }
}

fn Batch.add(edit self, line: [u8], input_line: Int) {
  match protocol.parse(line) {
    :valid(submission) => {
      if submission is :request(_) { @reply_queue.push_back(:request) }
      @submissions.push(submission)
    }
    :malformed(problem) =>
      @reply_queue.push_back(:malformed(protocol.malformed(input_line, problem)))
    :foreign => @is_foreign = true
  }
}

// Saves the batch, replies to its requests, and says which records were refused or have to wait.
pub fn Batch.submit(edit self, edit connection: listener.Connection, plan: Plan, client: ClientId) {
  // The lookout catches up with each change before the next send, which may wait for this client.
  claim before wire.send(_, _) {
    after saved_state.Database.change returned _ { Lookout.catch_up called }
  }

  wire.send(edit connection, @take_malformed())

  var done = 0
  while done < @submissions.size {
    shutdown.check_intake()
    rest = @submissions[done..]
    outcomes = database.change(rules.no_caller(), (state, _) => state.submit_some(plan, rest))
    wake_for_answers()
    done += outcomes.size

    var replies = ""
    for outcome in outcomes {
      match outcome {
        :accepted(id) => if owe_answer(client, id) is some(waiting) { replies.add(waiting) }
        :record_refused(id, reason) => replies.add(protocol.record_refused(id, reason))
        :statement(shown) => replies.add(@finish_request(protocol.statement(shown)))
        :request_refused(request) => replies.add(@finish_request(protocol.request_refused(request)))
      }
    }

    wire.send(edit connection, replies)
  }
}

// Takes a request off the queue. Returns its reply, and then those that were queued behind it.
fn Batch.finish_request(edit self, take reply: Text) -> Text {
  _ = @reply_queue.pop_front()
  reply + @take_malformed()
}

// Takes the replies that are ahead of the queue's first request.
fn Batch.take_malformed(edit self) -> Text {
  var replies = ""
  while @reply_queue.first() is some(:malformed(reply)) {
    replies.add(reply)
    _ = @reply_queue.pop_front()
  }

  replies
}

// Counts an accepted record's answer as owed. Returns the reply that says so if it has to wait.
fn owe_answer(client: ClientId, id: RecordId) -> Text? {
  Lookout.add(client, id)
  (family, number) = id
  missing = latest.peek(state => state.next_number(family))
  if missing < number { protocol.waiting(id, missing) } else { none }
}
