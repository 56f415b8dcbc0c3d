// Knows what each connection is owed, and wakes it when an answer is ready. It follows the turns
// that move once for them all, so a connection looks only at the families where it has news.
import ./latest
import ./owed { OwedAnswer, Owed, is_each_family_in_order, times_in }
import ./records { FamilyName, RecordId, RecordNumber }
import ./state { State }
import ./watchers { ClientId, Watchers }

pub shared port Lookout = Roster {
  add,
  catch_up,
  has_news,
  is_owed,
  owed_ids,
  take_answered,
  leave,
}

default Lookout = Roster()

// Wakes each connection that's owed an answer which has become ready.
pub fn wake_for_answers() { latest.peek(state => Lookout.catch_up(state)) }

// `news` has the families in which an answer may be ready.
data Entry { owed: Owed = Owed(), news: Deque<FamilyName> = Deque() }

pub type Roster {
  entries: Map<ClientId, Entry> = Map(),
  watchers: Watchers = Watchers(),
  moves_seen: Int = 0,  // What `State.moves` was when it last caught up.

  // The state at that time, and whether the store's history has been true every time.
  seen: ProofOnly<State?> = proof_only(none),
  was_history_true: ProofOnly<Bool> = proof_only(true),
}
  claim if @seen is some(seen) { seen.moves() returns _ and seen.moves() == @moves_seen }
  // Whatever is owed is in its client's news, or is watched for.
  claim every client: ClientId, id: RecordId {
    @times(client, id) == 0
      or @is_news(client, id.0)
      or (@watchers.number(id.0, client) is some(number) and number <= id.1)
  }
  // No turn had passed a number that's watched for, when it last caught up.
  claim if @was_history_true {
    every family: FamilyName, client: ClientId {
      if @watchers.number(family, client) is some(number) {
        @seen is some(seen) and number >= seen.next_number(family)
      }
    }
  }

// How many answers to this record a client is owed.
spec fn Roster.times(self, client: ClientId, id: RecordId) -> Int {
  if @entries.get(client) is some(entry) { entry.owed.times(id) } else { 0 }
}

spec fn Roster.is_news(self, client: ClientId, family: FamilyName) -> Bool {
  @entries.get(client) is some(entry) and entry.news.has(family)
}

// Whether the store's history has been true so far, up to and including `state`.
spec fn Roster.can_trust(self, state: State) -> Bool {
  @was_history_true and if @seen is some(seen) { state.remembers(seen) }
}

// Whether it has caught up with `state` since `earlier`, and needs only the history from there on.
spec fn Roster.has_seen(self, earlier: Roster, state: State) -> Bool {
  @seen is some(seen) and identical(seen, state) and @was_history_true == earlier.can_trust(state)
}

spec fn Roster.has_history_of(self, earlier: Roster) -> Bool {
  identical(@seen, earlier.seen) and @was_history_true == earlier.was_history_true
}

fn Roster.new() -> Roster {
  claim every client: ClientId, id: RecordId { result.times(client, id) == 0 }
  claim every state: State { result.can_trust(state) }

  Roster {}
}

pub fn Roster.add(edit self, client: ClientId, id: RecordId) {
  claim every to: ClientId, other: RecordId {
    @times(to, other)
      == (old self).times(to, other) + if to == client and other == id { 1 } else { 0 }
  }

  claim @has_history_of(old self)

  edit entry = @entries.get_or_insert(client, Entry {})
  entry.owed.add(id)
  entry.news.push_back(id.0)  // A repeat may have its answer, though no turn moves.
}

// Gives news to each client that's owed an answer which has become ready, and wakes it.
pub fn Roster.catch_up(edit self, state: Frozen<State>) {
  claim every client: ClientId, id: RecordId { @times(client, id) == (old self).times(client, id) }
  claim @has_seen(old self, state)

  moves = state.moves()
  families = @families_to_check(state)
  for family in families {
    invariant if (old self).can_trust(state) {
      every name: FamilyName, client: ClientId {
        if @watchers.number(name, client) is some(number) {
          _rest.has(name) or number >= state.next_number(name)
        }
      }
    }

    @tell_watchers(family, state.next_number(family))
  }

  @was_history_true = proof_only(@can_trust(state))
  @seen = proof_only(state)
  @moves_seen = moves
}

fn Roster.tell_watchers(edit self, family: FamilyName, turn: RecordNumber) {
  claim every client: ClientId, id: RecordId { @times(client, id) == (old self).times(client, id) }
  claim @has_history_of(old self)
  claim every name: FamilyName, client: ClientId {
    if @watchers.number(name, client) is some(number) {
      (old @watchers).number(name, client) == number and (name != family or number >= turn)
    }
  }

  clients = @watchers.passed(family, turn)
  for done, client in clients {
    invariant every name: FamilyName, other: ClientId {
      if @watchers.number(name, other) is some(number) {
        (old @watchers).number(name, other) == number
          and not (name == family and clients[..done].has(other))
      }
    }

    @watchers.remove(family, client)
    edit entry = @entries.get(client) else continue
    entry.news.push_back(family)
    client.wake_all()
  }
}

// Those that have moved, unless it's quicker to go through all that are watched.
fn Roster.families_to_check(self, state: State) -> Set<FamilyName> {
  claim if @can_trust(state) {
    every family: FamilyName, client: ClientId {
      if @watchers.number(family, client) is some(number) and number < state.next_number(family) {
        result.has(family)
      }
    }
  }

  if @watchers.family_count() > state.moves() - @moves_seen
      and state.moved_since(@moves_seen) is some(moved) {
    return moved
  }

  @watchers.families()
}

pub fn Roster.has_news(self, client: ClientId) -> Bool {
  // It's never false while an answer that's owed was ready when it last caught up.
  claim if @was_history_true and not result and @seen is some(seen) {
    every id: RecordId { @times(client, id) == 0 or id.1 >= seen.next_number(id.0) }
  }

  @entries.get(client) is some(entry) and not entry.news.is_empty()
}

pub fn Roster.is_owed(self, client: ClientId) -> Bool {
  claim result == any id: RecordId { @times(client, id) > 0 }

  @entries.get(client) is some(entry) and not entry.owed.is_empty()
}

// Lists each record once, by family and then by number.
pub fn Roster.owed_ids(self, client: ClientId) -> List<RecordId> {
  claim every id: RecordId { result.has(id) == (@times(client, id) > 0) }
  claim every i in 1..result.size { result[i - 1] < result[i] }

  if @entries.get(client) is some(entry) { entry.owed.ids() } else { [] }
}

// Removes and returns up to `limit` of a client's records that have their answers.
pub fn Roster.take_answered(
  edit self,
  client: ClientId,
  state: Frozen<State>,
  limit: Size,
) -> List<OwedAnswer> {
  // An answer is handed over only when it's ready, and as often as it was owed. The rest are still
  // owed, and so is all that other clients were.
  claim every answer in result { answer.id.1 < state.next_number(answer.id.0) }
  claim every to: ClientId, id: RecordId {
    @times(to, id) + (if to == client { times_in(result, id) } else { 0 })
      == (old self).times(to, id)
  }

  // It gets every one that's ready, unless it reaches the limit.
  claim result.size <= limit
  claim if (old self).can_trust(state) and result.size < limit {
    every id: RecordId { @times(client, id) == 0 or id.1 >= state.next_number(id.0) }
  }

  // Each family's are in order, and come before any of that family's that are left.
  claim is_each_family_in_order(result)
  claim every answer in result, number in 1..=answer.id.1 {
    @times(client, (answer.id.0, number)) == 0
  }

  claim @has_seen(old self, state)

  @catch_up(state)
  var answered = List<OwedAnswer>()
  edit entry = @entries.get(client) else return answered
  while answered.size < limit and entry.news.first() is some(family) {
    invariant is_each_family_in_order(answered)
    invariant every answer in answered, number: RecordNumber {
      number > answer.id.1 or entry.owed.times((answer.id.0, number)) == 0
    }

    if entry.owed.take_first_below(family, state.next_number(family)) is some(answer) {
      answered.push(answer)
      continue
    }

    if entry.owed.first(family) is some(number) { @watchers.put(family, client, number) }
    entry.news.pop_front()
  }

  answered
}

// Forgets a client whose connection has ended.
pub fn Roster.leave(edit self, client: ClientId) {
  claim every to: ClientId, id: RecordId {
    @times(to, id) == if to == client { 0 } else { (old self).times(to, id) }
  }

  claim @has_history_of(old self)

  entry = @entries.swap_remove(client) else return
  for family in entry.owed.families() { @watchers.remove(family, client) }
}
