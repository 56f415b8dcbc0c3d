// Finds a connection's answers as they become ready. One that's owed answers in many families
// follows the turns that move, since going through them all at each record would hold everyone up.
import ./owed { Debt, Owed, is_each_family_in_order, times_in }
import ./records { FamilyName, RecordId }
import ./state { State }

// A connection with more families than this wakes when any turn moves, so few should have that
// many.
const few_families = 1_000

pub type Lookout {
  pub readonly owed: Owed = Owed(),
  moves_seen: Int = 0,             // What `State.moves` was at the last look.
  added: Set<FamilyName> = Set(),  // Since then. A repeat has its answer though no turn moves.

  // The state at the last look, and whether the store's history has been true at every look.
  seen: ProofOnly<State?> = proof_only(none),
  was_history_true: ProofOnly<Bool> = proof_only(true),
}
  claim if @seen is some(seen) { seen.moves() returns _ and seen.moves() == @moves_seen }
  // Whatever is owed wasn't ready at the last look, or is in a family that was added since.
  claim if @was_history_true {
    every id: RecordId {
      @owed.times(id) == 0
        or @added.has(id.0)
        or (@seen is some(seen) and id.1 >= seen.next_number(id.0))
    }
  }

// Whether the store's history has been true so far, up to and including `state`.
pub spec fn Lookout.can_trust(self, state: State) -> Bool {
  @was_history_true and if @seen is some(seen) { state.remembers(seen) }
}

pub fn Lookout.new() -> Lookout {
  claim every id: RecordId { result.owed.times(id) == 0 }
  claim every state: State { result.can_trust(state) }

  Lookout {}
}

pub fn Lookout.add(edit self, id: RecordId) {
  claim every other: RecordId {
    @owed.times(other) == (old @owed).times(other) + if other == id { 1 } else { 0 }
  }

  claim identical(@seen, old @seen) and @was_history_true == old @was_history_true

  @owed.add(id)
  _ = @added.add(id.0)
}

pub fn Lookout.should_look(self, state: State) -> Bool {
  // It's never false while an answer that's owed is ready.
  claim if @can_trust(state) and not result {
    every id: RecordId { @owed.times(id) == 0 or id.1 >= state.next_number(id.0) }
  }

  if @owed.family_count() <= few_families {
    @owed.has_answered(state)
  } else {
    state.moves() != @moves_seen or not @added.is_empty()
  }
}

// Removes the records that have their answers, and returns each family's in order.
pub fn Lookout.take_answered(edit self, state: State) -> List<Debt> {
  // Every answer that's ready is handed over as often as it was owed, and the rest are still owed.
  claim if (old self).can_trust(state) {
    every id: RecordId {
      if id.1 < state.next_number(id.0) {
        times_in(result, id) == (old @owed).times(id) and @owed.times(id) == 0
      } else {
        times_in(result, id) == 0 and @owed.times(id) == (old @owed).times(id)
      }
    }
  }

  claim is_each_family_in_order(result)

  // The next look needs only the history from this one on.
  claim @seen is some(seen)
    and identical(seen, state)
    and @was_history_true == (old self).can_trust(state)

  families = @families_to_check(state)
  moves = state.moves()
  @was_history_true = proof_only(@can_trust(state))
  @seen = proof_only(state)
  @moves_seen = moves
  @added = Set()

  var answered = List<Debt>()
  for family in families {
    turn = state.next_number(family)
    while @owed.take_first_below(family, turn) is some(debt) { answered.push(debt) }
  }

  answered
}

fn Lookout.families_to_check(self, state: State) -> Set<FamilyName> {
  claim if @can_trust(state) {
    every id: RecordId {
      if @owed.times(id) > 0 and id.1 < state.next_number(id.0) { result.has(id.0) }
    }
  }

  if @owed.family_count() > max(few_families, state.moves() - @moves_seen)
      and state.moved_since(@moves_seen) is some(moved) {
    return moved.union(@added)
  }

  @owed.families()
}
