// The lookout knows which answers each client is owed, and wakes its connection when one is ready.
// All connections share it, so none of them has to search the store for its own answers.
//
// An answer is ready once its family's turn has passed its number. Say that client A sends the
// Joneses' record 2, and client B later fills the gap with record 1:
//
// 1. A's record is saved, and `add` puts it in A's inbox, as owed and as news of the Joneses.
// 2. A's connection calls `take_answered`, which finds nothing ready. So it drops the news, and
//    makes A a watcher of the Joneses' number 2. The connection sleeps until it `has_news`.
// 3. B's record is saved, both are priced, and the Joneses' turn moves to 3.
// 4. B's connection calls `wake_for_answers`. `catch_up` sees that the turn has passed A's number,
//    so it stops A's watch, gives it news of the Joneses again, and wakes it.
// 5. This time `take_answered` returns record 2, and delivery.stet reads its answer and sends it.
import tasks
import ./latest
import ./owed { Owed, OwedAnswer, is_each_family_in_order, times_in }
import ./records { FamilyName, RecordId, RecordNumber }
import ./state { State }
import ./watchers { Watchers }

// A client goes by the key that wakes its connection.
pub type ClientId = tasks.Notify

pub shared port Lookout = LookoutState {
  add,
  catch_up,
  has_news,
  is_owed,
  owed_ids,
  take_answered,
  leave,
}

default Lookout = LookoutState()

// Call this after each change to the store, before anything that can wait for a client.
// `take_answered` catches up too, but a connection gets to that only once it has sent its batch's
// replies. So without this, A's answer would wait for B to read them.
pub fn wake_for_answers() { latest.peek(state => Lookout.catch_up(state)) }

// What one client is owed. `news` has the families in which an answer may be ready.
data Inbox { owed: Owed = Owed(), news: Deque<FamilyName> = Deque() }

pub type LookoutState {
  inboxes: Map<ClientId, Inbox> = Map(),
  watchers: Watchers<ClientId> = Watchers(),
  moves_seen: Int = 0,  // What `State.moves` was when it last caught up.

  // The state at that time, and whether the store's history has been true every time.
  seen: ProofOnly<State?> = proof_only(none),
  was_history_true: ProofOnly<Bool> = proof_only(true),
}
  claim if @seen is some(seen) { seen.moves() returns _ and seen.moves() == @moves_seen }
  // Whatever is owed is in its client's news, or is watched for.
  claim every client: ClientId, id: RecordId {
    @times(client, id) == 0
      or @is_news(client, id.0)
      or (@watchers.number(id.0, client) is some(number) and number <= id.1)
  }
  // No turn had passed a number that's watched for, when it last caught up.
  claim if @was_history_true {
    every family: FamilyName, client: ClientId {
      if @watchers.number(family, client) is some(number) {
        @seen is some(seen) and number >= seen.next_number(family)
      }
    }
  }

// How many answers to this record a client is owed.
spec fn LookoutState.times(self, client: ClientId, id: RecordId) -> Int {
  if @inboxes.get(client) is some(inbox) { inbox.owed.times(id) } else { 0 }
}

spec fn LookoutState.is_news(self, client: ClientId, family: FamilyName) -> Bool {
  @inboxes.get(client) is some(inbox) and inbox.news.has(family)
}

// Whether the store's history has been true so far, up to and including `state`.
spec fn LookoutState.can_trust(self, state: State) -> Bool {
  @was_history_true and if @seen is some(seen) { state.remembers(seen) }
}

// Whether it has caught up with `state` since `earlier`, and needs only the history from there on.
spec fn LookoutState.has_seen(self, earlier: LookoutState, state: State) -> Bool {
  @seen is some(seen) and identical(seen, state) and @was_history_true == earlier.can_trust(state)
}

spec fn LookoutState.has_history_of(self, earlier: LookoutState) -> Bool {
  identical(@seen, earlier.seen) and @was_history_true == earlier.was_history_true
}

fn LookoutState.new() -> LookoutState {
  claim every client: ClientId, id: RecordId { result.times(client, id) == 0 }
  claim every state: State { result.can_trust(state) }

  LookoutState {}
}

// Counts one more answer to this record as owed.
pub fn LookoutState.add(edit self, client: ClientId, id: RecordId) {
  claim every to: ClientId, other: RecordId {
    @times(to, other)
      == (old self).times(to, other) + if to == client and other == id { 1 } else { 0 }
  }

  claim @has_history_of(old self)

  edit inbox = @inboxes.get_or_insert(client, Inbox {})
  inbox.owed.add(id)
  inbox.news.push_back(id.0)  // A repeat may have its answer, though no turn moves.
}

// Gives news to each client that's owed an answer which has become ready, and wakes it.
pub fn LookoutState.catch_up(edit self, state: Frozen<State>) {
  claim every client: ClientId, id: RecordId { @times(client, id) == (old self).times(client, id) }
  claim @has_seen(old self, state)

  moves = state.moves()
  families = @families_to_check(state)
  for family in families {
    invariant if (old self).can_trust(state) {
      every name: FamilyName, client: ClientId {
        if @watchers.number(name, client) is some(number) {
          _rest.has(name) or number >= state.next_number(name)
        }
      }
    }

    @tell_watchers(family, state.next_number(family))
  }

  @was_history_true = proof_only(@can_trust(state))
  @seen = proof_only(state)
  @moves_seen = moves
}

fn LookoutState.tell_watchers(edit self, family: FamilyName, turn: RecordNumber) {
  claim every client: ClientId, id: RecordId { @times(client, id) == (old self).times(client, id) }
  claim @has_history_of(old self)
  claim every name: FamilyName, client: ClientId {
    if @watchers.number(name, client) is some(number) {
      (old @watchers).number(name, client) == number and (name != family or number >= turn)
    }
  }

  clients = @watchers.passed(family, turn)
  for done, client in clients {
    invariant every name: FamilyName, other: ClientId {
      if @watchers.number(name, other) is some(number) {
        (old @watchers).number(name, other) == number
          and not (name == family and clients[..done].has(other))
      }
    }

    @watchers.remove(family, client)
    edit inbox = @inboxes.get(client) else continue
    inbox.news.push_back(family)
    client.wake_all()
  }
}

// Those that have moved, unless it's quicker to go through all that are watched.
fn LookoutState.families_to_check(self, state: State) -> Set<FamilyName> {
  claim if @can_trust(state) {
    every family: FamilyName, client: ClientId {
      if @watchers.number(family, client) is some(number) and number < state.next_number(family) {
        result.has(family)
      }
    }
  }

  if @watchers.family_count() > state.moves() - @moves_seen
      and state.moved_since(@moves_seen) is some(moved) {
    return moved
  }

  @watchers.families()
}

pub fn LookoutState.has_news(self, client: ClientId) -> Bool {
  // It's never false while an answer that's owed was ready when it last caught up.
  claim if @was_history_true and not result and @seen is some(seen) {
    every id: RecordId { @times(client, id) == 0 or id.1 >= seen.next_number(id.0) }
  }

  @inboxes.get(client) is some(inbox) and not inbox.news.is_empty()
}

pub fn LookoutState.is_owed(self, client: ClientId) -> Bool {
  claim result == any id: RecordId { @times(client, id) > 0 }

  @inboxes.get(client) is some(inbox) and not inbox.owed.is_empty()
}

// Lists each record once, by family and then by number.
pub fn LookoutState.owed_ids(self, client: ClientId) -> List<RecordId> {
  claim every id: RecordId { result.has(id) == (@times(client, id) > 0) }
  claim every i in 1..result.size { result[i - 1] < result[i] }

  if @inboxes.get(client) is some(inbox) { inbox.owed.ids() } else { [] }
}

// Removes and returns up to `limit` of a client's records that have their answers.
pub fn LookoutState.take_answered(
  edit self,
  client: ClientId,
  state: Frozen<State>,
  limit: Size,
) -> List<OwedAnswer> {
  // An answer is handed over only when it's ready, and as often as it was owed. The rest are still
  // owed, and so is all that other clients were.
  claim every answer in result { answer.id.1 < state.next_number(answer.id.0) }
  claim every to: ClientId, id: RecordId {
    @times(to, id) + (if to == client { times_in(result, id) } else { 0 })
      == (old self).times(to, id)
  }

  // It gets every one that's ready, unless it reaches the limit.
  claim result.size <= limit
  claim if (old self).can_trust(state) and result.size < limit {
    every id: RecordId { @times(client, id) == 0 or id.1 >= state.next_number(id.0) }
  }

  // Each family's are in order, and come before any of that family's that are left.
  claim is_each_family_in_order(result)
  claim every answer in result, number in 1..=answer.id.1 {
    @times(client, (answer.id.0, number)) == 0
  }

  claim @has_seen(old self, state)

  @catch_up(state)
  var answered = List<OwedAnswer>()
  edit inbox = @inboxes.get(client) else return answered
  while answered.size < limit and inbox.news.first() is some(family) {
    invariant is_each_family_in_order(answered)
    invariant every answer in answered, number: RecordNumber {
      number > answer.id.1 or inbox.owed.times((answer.id.0, number)) == 0
    }

    if inbox.owed.take_first_below(family, state.next_number(family)) is some(answer) {
      answered.push(answer)
      continue
    }

    if inbox.owed.first(family) is some(number) { @watchers.put(family, client, number) }
    inbox.news.pop_front()
  }

  answered
}

// Forgets a client whose connection has ended.
pub fn LookoutState.leave(edit self, client: ClientId) {
  claim every to: ClientId, id: RecordId {
    @times(to, id) == if to == client { 0 } else { (old self).times(to, id) }
  }

  claim @has_history_of(old self)

  inbox = @inboxes.swap_remove(client) else return
  for family in inbox.owed.families() { @watchers.remove(family, client) }
}
