import system { FakeDisk, FakeEnv }
import tasks
import server/rules
import server/saved_state
import server/saved_state_disk
import ./helpers { record, sample_plan }
import ./latest
import ./state { database }

with Fs, Disk, FileInfo, FileControl = FakeDisk.new(), Env = FakeEnv.new()

type Client = Int where 0 <= it < 3
type Number = Int where 1 <= it <= 4
type Limit = Int where 1 <= it <= 3

type Step = send(Client, is_smith: Bool, Number) | collect(Client, Limit) | hang_up(Client)
type Steps = List<Step> where it.size <= 40

fn save(id: RecordId) {
  (plan, call) = (sample_plan(), record(id.0, id.1, 60))
  _ = database.change(rules.no_caller(), (state, _) => state.submit(plan, call))
}

fn is_ready(id: RecordId) -> Bool { latest.peek(state => id.1 < state.next_number(id.0)) }

test "clients get what a plain list says that they're owed, and leave nothing behind" (
  steps: Steps,
) {
  with saved_state.Store = saved_state_disk.open_in(database, "data") {
    clients = List.filled_by(3, _ => tasks.Notify.new())
    var lookout = LookoutState(), owed = List.filled_by(3, _ => List<RecordId>())
    for step in steps {
      match step {
        :send(client, is_smith, number) => {
          id: RecordId = (if is_smith { "smith" } else { "jones" }, number)
          save(id)
          lookout.add(clients[client], id)
          owed[client].push(id)
        }
        :collect(client, limit) => {
          ready = Set.of(owed[client].filter(id => is_ready(id)))
          answers = latest.peek(state => lookout.take_answered(clients[client], state, limit))
          expect answers.size == min(ready.size, limit)
          for answer in answers {
            expect ready.has(answer.id)
              and answer.times == owed[client].count(id => id == answer.id)
            expect owed[client].all(id => id.0 != answer.id.0 or id.1 >= answer.id.1)
            owed[client].retain(id => id != answer.id)
          }
        }
        :hang_up(client) => {
          lookout.leave(clients[client])
          owed[client].clear()
        }
      }

      latest.peek(state => lookout.catch_up(state))
      for at, client in clients {
        expect lookout.owed_ids(client) == Set.of(owed[at]).keys().sorted()
        expect lookout.has_news(client) or not owed[at].any(id => is_ready(id))
      }
    }

    for client in clients { lookout.leave(client) }
    expect lookout.inboxes.is_empty() and lookout.watchers.family_count() == 0
  }
}
