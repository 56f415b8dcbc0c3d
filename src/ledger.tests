// This scenario test compares all that three clients and the operator hear with a plain ledger of
// what the server should know. The ledger takes its answers and invoices from model.tests.
import json
import server/scenarios { checkpoint, close, send_sigterm, power_loss, start, write_file }
import ./model { Call, Model, Prices, Query }
import ./records { FamilyName, Record, RecordId, RecordNumber }
import ./scene { first_replies, line_of, lines, send, with_server }
import ./state { Submission }

with scenarios

// With few clients and numbers, the steps often meet the same record. One that `is_altered` has
// another call under its number. A query is sent between the two records.
type Client = Int where 0 <= it < 3
type Number = Int where 1 <= it <= 4
data Pick { is_smith: Bool, number: Number, is_altered: Bool }

type Step =
  | send(Client, Pick, Query?, Pick?)
  | hang_up(Client)
  | lose_power
  | restart_with_other_plan

type Steps = List<Step> where it.size <= 24

// What the server should know. `owed` has each record that a client sent and has no answer to.
type Ledger {
  model: Model = Model(),
  records: Map<RecordId, Record> = Map(),
  owed: List<(Client, RecordId)> = [],
}

fn Ledger.missing(self, family: FamilyName) -> RecordNumber {
  @model.answers.count((id, _) => id.0 == family) + 1
}

fn Ledger.notice(self, status: Str, id: RecordId) -> Text {
  "\{\"status\":\"{status}\",\"family\":\"{id.0}\",\"number\":{id.1},"
    + "\"missing\":{@missing(id.0)}}"
}

// Takes in lines that arrive together, and returns what their sender is told before any answer.
fn Ledger.receive(edit self, prices: Prices, client: Client, batch: [Submission]) -> List<Text> {
  var statements = Deque<Text>()
  for line in batch {
    match line {
      :record(sent) => @save(prices, sent)
      :request(request) => {
        saved = @records.count((id, _) => id.0 == request.family)
        statements.push_back(@model.ask(prices, request, saved))
      }
    }
  }

  var notices = List<Text>()
  for line in batch {
    :record(sent) = line else {
      notices.push(statements.pop_front() else panic("each request has a statement"))
      continue
    }

    if @records[sent.id()] != sent {
      notices.push(
        "\{\"status\":\"refused\",\"family\":\"{sent.family}\",\"number\":{sent.number},"
          + `"reason":"conflict"}`
      )
      continue
    }

    @owed.push((client, sent.id()))
    if sent.number > @missing(sent.family) { notices.push(@notice("waiting", sent.id())) }
  }

  notices
}

fn Ledger.save(edit self, prices: Prices, sent: Record) {
  if not @records.has(sent.id()) { @records[sent.id()] = sent }
  while @records.get((sent.family, @missing(sent.family))) is some(due) {
    @model.price(prices, due)
  }
}

fn as_line(line: Submission) -> Text {
  match line {
    :record(sent) => line_of(sent)
    :request(request) => "{json.encode(request)}\n"
  }
}

fn Ledger.owed_to(self, client: Client) -> List<RecordId> {
  @owed.filter(((to, _)) => to == client).map(((_, id)) => id).sorted()
}

// Returns the answers that a client is due, which it's then no longer owed.
fn Ledger.deliver(edit self, client: Client) -> List<Text> {
  answers = @owed_to(client).filter_map(id => @model.answers.get((id.0, id.1)))
  @owed = @owed.filter(((to, id)) => to != client or id.1 >= @missing(id.0))
  answers
}

fn Ledger.still_waiting(self, ids: [RecordId]) -> List<Text> {
  Set.of(ids.filter(id => id.1 > @missing(id.0)))
    .keys()
    .sorted()
    .map(id => @notice("still_waiting", id))
}

// Only the order within a family is promised.
fn by_family(replies: [Text]) -> List<Text> { replies.sorted_by(line => line.contains("smith")) }

fn hear(client: Client, text: Str) -> List<Text> { first_replies("client-{client}", text) }

// Stops the server, and checks what it tells each client and the operator.
fn check_shutdown(ledger: Ledger) {
  since = checkpoint()
  send_sigterm()
  for client in 0..3 {
    expect hear(client, "")
      == ledger.still_waiting(ledger.owed_to(client)) + [`{"status":"closing","reason":"shutdown"}`]
  }

  listed = ledger.still_waiting(ledger.records.keys())
  expect lines(since.output())
    == ["stopped with {listed.size.with_noun("record", "records")} waiting"] + listed
  expect since.exit_codes() == [0]
}

test "every client is told just what the model says, through hang-ups, crashes and new plans" (
  plans: [Prices; 2],
  calls: [Call; 5],
  steps: Steps,
) {
  with_server(plans[0].json(), () => {
    var ledger = Ledger {}, plan = 0
    for client in 0..3 { expect hear(client, "").is_empty() }
    for step in steps {
      match step {
        :send(client, first, query, second) => {
          picks: List<Pick> = if second is some(other) { [first, other] } else { [first] }
          var batch = List<Submission>()
          for choice in picks {
            picked = calls[if choice.is_altered { 0 } else { choice.number }]
            batch.push(:record(picked.record(plans[0], choice.is_smith, choice.number)))
          }

          if query is some(asked) { batch.insert(1, :request(asked.request(plans[0]))) }
          notices = ledger.receive(plans[plan], client, batch)
          heard = hear(client, batch.map(line => as_line(line)).join(""))
          expect by_family(heard) == by_family(notices + ledger.deliver(client))
        }
        :hang_up(client) => {
          close("client-{client}")
          ledger.owed.retain(((to, _)) => to != client)
        }
        :lose_power => {
          power_loss()
          reconnect(edit ledger)
        }
        :restart_with_other_plan => {
          check_shutdown(ledger)
          plan = 1 - plan
          write_file("plan.json", plans[plan].json())
          reconnect(edit ledger)
        }
      }

      for client in 0..3 { expect by_family(hear(client, "")) == ledger.deliver(client) }
    }

    check_shutdown(ledger)
  })
}

// Starts the server again. Its clients are new ones, who are owed nothing.
fn reconnect(edit ledger: Ledger) {
  for client in 0..3 { close("client-{client}") }
  ledger.owed.clear()
  start([])
}
